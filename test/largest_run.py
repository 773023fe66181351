#!/usr/bin/env python3
"""Starts, reports, stops and repeats runs of the largest kit."""
import time
from collections import defaultdict

from large_tables import APPROVALS, BOXES, POSITIONS, add_kit_with_the_longest_list
from service import NEEDS, call, correction, figures, hire, serve, timed


def time_the_largest_runs(engineer, buyer, packer, kit):
    times = defaultdict(list)

    def clocked(name, *request, **options):
        start = time.monotonic()
        reply = call(*request, **options)
        times[name].append(time.monotonic() - start)
        return reply

    def withdraw(run, part):
        path = f"/positions/{part % POSITIONS or POSITIONS}/approvals"
        active = [item for item in call(engineer, "GET", path)["items"] if item["status"] == "active"]
        approval = next(item["id"] for item in active if item["part_id"] == part)
        return engineer, "DELETE", f"/approvals/{approval}", None, 204

    def correct(run, part):
        return buyer, "PUT", f"/parts/{part}", correction(buyer, part, f"run {run}")

    def revise(run, part):
        revision = call(engineer, "GET", "/positions/1")["revision"]
        needs = {**NEEDS, "max_value": str(1100 + run)}
        spare = POSITIONS * (1 + APPROVALS)
        body = dict(revision=revision, usual_part_id=spare, requirements=needs)
        return engineer, "PUT", "/positions/1", body

    endings = {
        "approval_withdrawn": withdraw,
        "part_corrected": correct,
        "stock_short": lambda run, part: (buyer, "PUT", f"/parts/{part}/stock", dict(stock=0)),
        "canceled": lambda run, part: (packer, "POST", f"/runs/{run}/cancel"),
        "packed": lambda run, part: (packer, "PUT", f"/runs/{run}/packed", dict(boxes=BOXES)),
        "position_changed": revise,
    }
    for number, (ending, request) in enumerate(2 * list(endings.items())):
        start = packer, "POST", f"/kits/{kit}/runs", dict(boxes=BOXES), 201
        started = clocked("start", *start, key=f"start {number}")
        assert len(started["lines"]) == POSITIONS
        run = started["id"]
        spoiled, other = [started["lines"][at]["part"]["id"] for at in (1 + number, 500)]
        stock, reserved = figures(buyer, other)
        assert reserved == BOXES

        report = packer, "PUT", f"/runs/{run}/packed", dict(boxes=1)
        reported = clocked("report", *report, key=f"report {number}")
        clocked(ending, *request(run, spoiled))
        ended = clocked("read", buyer, "GET", f"/runs/{run}")
        assert (ended["stopped_because"] or ended["status"]) == ending
        assert all(ended[kept] == started[kept] for kept in ["lines", "corrections", "correction_slip"])
        assert figures(buyer, other) == (stock - ended["packed_boxes"], 0)

        # These replies are too large for the library to keep.
        if number == 0:
            assert call(*start, key="start 0") == started and call(*report, key="report 0") == reported

    printed = timed(buyer, "GET", "/runs/1/packing-list.txt")
    assert printed.count("In place of:") == POSITIONS
    assert len(timed(buyer, "GET", f"/runs?part_id={other}")["items"]) == 2 * len(endings)

    # The last run was stopped, but its list still suits the kit.
    for boxes in [1, 2, 3]:
        repeat = packer, "POST", f"/runs/{run}/repeat", dict(boxes=boxes), 201
        repeated = clocked("repeat", *repeat, key=f"repeat {boxes}")
        assert repeated["lines"] == [{**line, "total": boxes} for line in started["lines"]]
        assert all(repeated[kept] == started[kept] for kept in ["corrections", "correction_slip"])
        run = repeated["id"]
    assert call(*repeat, key="repeat 3") == repeated and figures(buyer, other)[1] == 1 + 2 + 3
    assert call(*repeat[:-1], status=400, key="")["code"] == "odd_key"
    call(*withdraw(run, other))
    refused = clocked("refused repeat", packer, "POST", f"/runs/{run}/repeat", dict(boxes=1), 409)
    assert refused["code"] == "list_outdated" and figures(buyer, other)[1] == 0

    # The best time counts, since other scripts share the machine.
    for name, seconds in times.items():
        print(f"{min(seconds):.2f} to {max(seconds):.2f} s  {name}")
        assert min(seconds) < 2, (name, seconds)


def run():
    engineer, buyer, packer = hire("engineer"), hire("buyer"), hire("packer")
    time_the_largest_runs(engineer, buyer, packer, add_kit_with_the_longest_list(engineer, buyer))


serve(run)
