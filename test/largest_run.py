#!/usr/bin/env python3
"""Starts, reports, stops and repeats runs of the largest kit, and then has a crowd pack at once."""
import random
import time
from collections import Counter, defaultdict
from concurrent.futures import ThreadPoolExecutor

from service import NEEDS, SPEC, call, hire, send, serve, sql, timed

POSITIONS, APPROVALS, BOXES = 1000, 20, 100
STOCK = 1000 * BOXES
DESCRIPTION = "\U0001F50C" * 200  # The longest there is, in bytes.


def add_largest_kit(engineer, buyer):
    """Each position has its own usual part, which has run out, and its own twenty substitutes."""
    call(buyer, "POST", "/parts", dict(sku="FIRST", spec=SPEC, stock=0), 201)
    kit = call(engineer, "POST", "/kits", dict(name="Synthesizer"), 201)["id"]
    position = dict(label="0" * 64, usual_part_id=1, requirements=NEEDS)
    call(engineer, "POST", f"/kits/{kit}/positions", position, 201)
    sql(f"""
        insert into part
          (sku, description, kind, value, ppm_below, ppm_above, rating, lead_spacing, stock)
        select lpad(n::text, 64, 'P'), repeat('{DESCRIPTION[0]}', 200), kind, value, 0, 0, rating,
          lead_spacing, case when n > {POSITIONS} then {STOCK} else 0 end
        from part, generate_series(2, {POSITIONS * (1 + APPROVALS)}) n order by n;
        insert into kit_position
          (kit_id, label, usual_part_id, kind, min_value, max_value, min_rating, lead_spacing)
        select kit_id, lpad(n::text, 64, 'R'), n, kind, min_value, max_value, min_rating, lead_spacing
        from kit_position, generate_series(2, {POSITIONS}) n order by n;
        analyze part, kit_position;
        insert into approval (position_id, revision, part_id, part_revision, approved_by)
        select id, 1, id + n * {POSITIONS}, 1, 1 from kit_position, generate_series(1, {APPROVALS}) n;
        analyze approval""")
    return kit


def figures(token, part):
    shown = call(token, "GET", f"/parts/{part}")
    return shown["stock"], shown["reserved"]


def correction(buyer, part, description):
    revision = call(buyer, "GET", f"/parts/{part}")["revision"]
    return dict(revision=revision, description=description, spec=SPEC)


def runs_of(token, kit):
    page = call(token, "GET", f"/runs?kit_id={kit}")
    runs = page["items"]
    while "next" in page:
        page = call(token, "GET", f"/runs?kit_id={kit}&after={page['next']}")
        runs += page["items"]
    return runs


def time_the_largest_runs(engineer, buyer, packer, kit):
    times = defaultdict(list)

    def clocked(name, *request, **options):
        start = time.monotonic()
        reply = call(*request, **options)
        times[name].append(time.monotonic() - start)
        return reply

    def withdraw(run, part):
        path = f"/positions/{part % POSITIONS or POSITIONS}/approvals"
        active = [item for item in call(engineer, "GET", path)["items"] if item["status"] == "active"]
        approval = next(item["id"] for item in active if item["part_id"] == part)
        return engineer, "DELETE", f"/approvals/{approval}", None, 204

    def correct(run, part):
        return buyer, "PUT", f"/parts/{part}", correction(buyer, part, f"run {run}")

    def revise(run, part):
        revision = call(engineer, "GET", "/positions/1")["revision"]
        needs = {**NEEDS, "max_value": str(1100 + run)}
        spare = POSITIONS * (1 + APPROVALS)
        body = dict(revision=revision, usual_part_id=spare, requirements=needs)
        return engineer, "PUT", "/positions/1", body

    endings = {
        "approval_withdrawn": withdraw,
        "part_corrected": correct,
        "stock_short": lambda run, part: (buyer, "PUT", f"/parts/{part}/stock", dict(stock=0)),
        "canceled": lambda run, part: (packer, "POST", f"/runs/{run}/cancel"),
        "packed": lambda run, part: (packer, "PUT", f"/runs/{run}/packed", dict(boxes=BOXES)),
        "position_changed": revise,
    }
    for number, (ending, request) in enumerate(2 * list(endings.items())):
        start = packer, "POST", f"/kits/{kit}/runs", dict(boxes=BOXES), 201
        started = clocked("start", *start, key=f"start {number}")
        assert len(started["lines"]) == POSITIONS
        run = started["id"]
        spoiled, other = [started["lines"][at]["part"]["id"] for at in (1 + number, 500)]
        stock, reserved = figures(buyer, other)
        assert reserved == BOXES

        report = packer, "PUT", f"/runs/{run}/packed", dict(boxes=1)
        reported = clocked("report", *report, key=f"report {number}")
        clocked(ending, *request(run, spoiled))
        ended = clocked("read", buyer, "GET", f"/runs/{run}")
        assert (ended["stopped_because"] or ended["status"]) == ending
        assert all(ended[kept] == started[kept] for kept in ["lines", "corrections", "correction_slip"])
        assert figures(buyer, other) == (stock - ended["packed_boxes"], 0)

        # These replies are too large for the library to keep.
        if number == 0:
            assert call(*start, key="start 0") == started and call(*report, key="report 0") == reported

    printed = timed(buyer, "GET", "/runs/1/packing-list.txt")
    assert printed.count("In place of:") == POSITIONS
    assert len(timed(buyer, "GET", f"/runs?part_id={other}")["items"]) == 2 * len(endings)

    # The last run was stopped, but its list still suits the kit.
    for boxes in [1, 2, 3]:
        repeat = packer, "POST", f"/runs/{run}/repeat", dict(boxes=boxes), 201
        repeated = clocked("repeat", *repeat, key=f"repeat {boxes}")
        assert repeated["lines"] == [{**line, "total": boxes} for line in started["lines"]]
        assert all(repeated[kept] == started[kept] for kept in ["corrections", "correction_slip"])
        run = repeated["id"]
    assert call(*repeat, key="repeat 3") == repeated and figures(buyer, other)[1] == 1 + 2 + 3
    assert call(*repeat[:-1], status=400, key="")["code"] == "odd_key"
    call(*withdraw(run, other))
    refused = clocked("refused repeat", packer, "POST", f"/runs/{run}/repeat", dict(boxes=1), 409)
    assert refused["code"] == "list_outdated" and figures(buyer, other)[1] == 0

    # The best time counts, since other scripts share the machine.
    for name, seconds in times.items():
        print(f"{min(seconds):.2f} to {max(seconds):.2f} s  {name}")
        assert min(seconds) < 2, (name, seconds)


def pack_in_a_crowd(engineer, buyer):
    """Eight packers work on two kits with the same parts, while others keep stopping their runs."""
    stocks = {}
    for sku in "ABC":
        stocks[call(buyer, "POST", "/parts", dict(sku=sku, spec=SPEC, stock=600), 201)["id"]] = 600
    kits = []
    for name, parts in [("Up", sorted(stocks)), ("Down", sorted(stocks, reverse=True))]:
        kits.append(call(engineer, "POST", "/kits", dict(name=name), 201)["id"])
        for part in parts:
            position = dict(label=f"R{part}", usual_part_id=part, requirements=NEEDS)
            call(engineer, "POST", f"/kits/{kits[-1]}/positions", position, 201)

    def pack(token):
        rng = random.Random(token)
        for _ in range(15):
            status, run = send(token, "POST", f"/kits/{rng.choice(kits)}/runs", dict(boxes=10))
            assert (status, run.get("code")) in [(201, None), (409, "shortage")], run
            if status == 201 and rng.random() < 0.3:
                status, run = send(token, "POST", f"/runs/{run['id']}/repeat", dict(boxes=10))
                refusals = [(409, "not_available"), (409, "list_outdated")]
                assert status == 201 or (status, run.get("code")) in refusals, run
            for total in sorted(rng.sample(range(11), 2)) if status == 201 else []:
                status, reply = send(token, "PUT", f"/runs/{run['id']}/packed", dict(boxes=total))
                assert (status, reply.get("code")) in [(200, None), (409, "run_ended")], reply

    def correct():
        for number in range(15):
            part = list(stocks)[number % 3]
            call(buyer, "PUT", f"/parts/{part}", correction(buyer, part, f"{number}"))
            time.sleep(0.1)

    def add_and_remove():
        for number in range(15):
            position = dict(label="X1", usual_part_id=min(stocks), requirements=NEEDS)
            added = call(engineer, "POST", f"/kits/{kits[number % 2]}/positions", position, 201)
            call(engineer, "DELETE", f"/positions/{added['id']}", status=204)
            time.sleep(0.1)

    with ThreadPoolExecutor(10) as pool:
        jobs = [pool.submit(pack, token) for token in [hire("packer") for _ in range(8)]]
        for job in jobs + [pool.submit(correct), pool.submit(add_and_remove)]:
            job.result()

    reserved = Counter()
    for kit in kits:
        runs = runs_of(buyer, kit)
        assert runs
        for run in runs:
            for line in call(buyer, "GET", f"/runs/{run['id']}")["lines"]:
                stocks[line["part"]["id"]] -= line["per_box"] * run["packed_boxes"]
                if run["status"] == "open":
                    reserved[line["part"]["id"]] += line["per_box"] * (10 - run["packed_boxes"])
    for part, stock in stocks.items():
        assert figures(buyer, part) == (stock, reserved[part])


def run():
    engineer, buyer, packer = hire("engineer"), hire("buyer"), hire("packer")
    time_the_largest_runs(engineer, buyer, packer, add_largest_kit(engineer, buyer))
    pack_in_a_crowd(engineer, buyer)


serve(run)
