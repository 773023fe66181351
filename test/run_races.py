#!/usr/bin/env python3
"""Has a crowd pack at once on the built server.

How Postgres notices a race depends on the indexes that it picks, so the tables are large.
"""
import random
import time
from collections import Counter
from concurrent.futures import ThreadPoolExecutor

from large_tables import BOXES, add_kit_with_the_longest_list
from service import NEEDS, SPEC, call, correction, figures, hire, send, serve


def add_large_ended_runs(packer, kit):
    for _ in range(15):
        started = call(packer, "POST", f"/kits/{kit}/runs", dict(boxes=BOXES), 201)
        call(packer, "POST", f"/runs/{started['id']}/cancel")


def runs_of(token, kit):
    page = call(token, "GET", f"/runs?kit_id={kit}")
    runs = page["items"]
    while "next" in page:
        page = call(token, "GET", f"/runs?kit_id={kit}&after={page['next']}")
        runs += page["items"]
    return runs


def pack_in_a_crowd(engineer, buyer):
    """Eight packers work on two kits with the same parts, while others keep stopping their runs."""
    stocks = {}
    for sku in "ABC":
        stocks[call(buyer, "POST", "/parts", dict(sku=sku, spec=SPEC, stock=600), 201)["id"]] = 600
    kits = []
    for name, parts in [("Up", sorted(stocks)), ("Down", sorted(stocks, reverse=True))]:
        kits.append(call(engineer, "POST", "/kits", dict(name=name), 201)["id"])
        for part in parts:
            position = dict(label=f"R{part}", usual_part_id=part, requirements=NEEDS)
            call(engineer, "POST", f"/kits/{kits[-1]}/positions", position, 201)

    def pack(token):
        rng = random.Random(token)
        for _ in range(15):
            status, run = send(token, "POST", f"/kits/{rng.choice(kits)}/runs", dict(boxes=10))
            assert (status, run.get("code")) in [(201, None), (409, "shortage")], run
            if status == 201 and rng.random() < 0.3:
                status, run = send(token, "POST", f"/runs/{run['id']}/repeat", dict(boxes=10))
                refusals = [(409, "not_available"), (409, "list_outdated")]
                assert status == 201 or (status, run.get("code")) in refusals, run
            for total in sorted(rng.sample(range(11), 2)) if status == 201 else []:
                status, reply = send(token, "PUT", f"/runs/{run['id']}/packed", dict(boxes=total))
                assert (status, reply.get("code")) in [(200, None), (409, "run_ended")], reply

    def correct():
        for number in range(15):
            part = list(stocks)[number % 3]
            call(buyer, "PUT", f"/parts/{part}", correction(buyer, part, f"{number}"))
            time.sleep(0.1)

    def add_and_remove():
        for number in range(15):
            position = dict(label="X1", usual_part_id=min(stocks), requirements=NEEDS)
            added = call(engineer, "POST", f"/kits/{kits[number % 2]}/positions", position, 201)
            call(engineer, "DELETE", f"/positions/{added['id']}", status=204)
            time.sleep(0.1)

    with ThreadPoolExecutor(10) as pool:
        jobs = [pool.submit(pack, token) for token in [hire("packer") for _ in range(8)]]
        for job in jobs + [pool.submit(correct), pool.submit(add_and_remove)]:
            job.result()

    reserved = Counter()
    for kit in kits:
        runs = runs_of(buyer, kit)
        assert runs
        for run in runs:
            for line in call(buyer, "GET", f"/runs/{run['id']}")["lines"]:
                stocks[line["part"]["id"]] -= line["per_box"] * run["packed_boxes"]
                if run["status"] == "open":
                    reserved[line["part"]["id"]] += line["per_box"] * (10 - run["packed_boxes"])
    for part, stock in stocks.items():
        assert figures(buyer, part) == (stock, reserved[part])


def run():
    engineer, buyer = hire("engineer"), hire("buyer")
    add_large_ended_runs(hire("packer"), add_kit_with_the_longest_list(engineer, buyer))
    pack_in_a_crowd(engineer, buyer)


serve(run)
