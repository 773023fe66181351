#!/usr/bin/env python3
"""Has engineers and buyers race each other on the built server.

How Postgres notices a race depends on the indexes that it picks, so the tables are large.
"""
from concurrent.futures import ThreadPoolExecutor

from large_tables import add_kit_beside_a_catalog, add_kits_like
from service import NEEDS, SPEC, call, hire, send, serve


def race(tokens, path, body, code):
    """Everyone adds the same thing at once. One succeeds, and the others are told why they didn't."""
    with ThreadPoolExecutor(len(tokens)) as pool:
        replies = list(pool.map(lambda token: send(token, "POST", path, body), tokens))
    refusals = [(status, reply.get("code")) for status, reply in replies if status != 201]
    assert refusals == [(409, code)] * (len(tokens) - 1), (path, replies)
    return next(reply for status, reply in replies if status == 201)


def race_to_approve(engineers, positions):
    engineer = engineers[0]
    for position in positions[:30]:
        path = f"/positions/{position['id']}/approvals"
        approval = call(engineer, "GET", path)["items"][0]
        call(engineer, "DELETE", f"/approvals/{approval['id']}", status=204)
        again = dict(part_id=approval["part_id"], part_revision=1, revision=1)
        race(engineers, path, again, "already_approved")
        assert call(engineer, "POST", path, again, 409)["code"] == "already_approved"


def race_to_add_parts_kits_and_positions(engineers, buyers, usual):
    for number in range(30):
        race(buyers, "/parts", dict(sku=f"RACE-{number}", spec=SPEC, stock=0), "sku_taken")
        kit = race(engineers, "/kits", dict(name=f"Race {number}"), "name_taken")["id"]
        position = dict(label="R1", usual_part_id=usual, requirements=NEEDS)
        race(engineers, f"/kits/{kit}/positions", position, "label_taken")


def race_to_approve_and_correct(engineer, buyer, usual):
    kit = call(engineer, "POST", "/kits", dict(name="Moving target"), 201)["id"]
    position = dict(label="R1", usual_part_id=usual, requirements=NEEDS)
    position = call(engineer, "POST", f"/kits/{kit}/positions", position, 201)["id"]
    part = call(buyer, "POST", "/parts", dict(sku="MOVING", spec=SPEC, stock=0), 201)["id"]
    path = f"/positions/{position}/approvals"
    for seen in range(1, 101):
        approval = dict(part_id=part, part_revision=seen, revision=1)
        correction = dict(revision=seen, description=f"batch {seen}", spec=SPEC)
        with ThreadPoolExecutor(2) as pool:
            approving = pool.submit(send, engineer, "POST", path, approval)
            correcting = pool.submit(call, buyer, "PUT", f"/parts/{part}", correction)
        status, reply = approving.result()
        assert (status, reply.get("code")) in [(201, None), (409, "stale_part_revision")], reply
        assert correcting.result()["revision"] == seen + 1
        assert all(item["status"] == "canceled" for item in call(engineer, "GET", path)["items"])


def race_to_correct(buyers):
    part = call(buyers[0], "POST", "/parts", dict(sku="DISPUTED", spec=SPEC, stock=0), 201)["id"]
    for seen in range(1, 31):
        def correct(at):
            correction = dict(revision=seen, description=f"{seen} by {at}", spec=SPEC)
            return send(buyers[at], "PUT", f"/parts/{part}", correction, key=f"correct {seen}")

        with ThreadPoolExecutor(len(buyers)) as pool:
            replies = list(pool.map(correct, range(len(buyers))))
        saved = [reply for status, reply in replies if status == 200]
        refusals = {(status, reply["code"]) for status, reply in replies if status != 200}
        assert saved == [call(buyers[0], "GET", f"/parts/{part}")], replies
        assert saved[0]["revision"] == seen + 1 and refusals == {(409, "stale_part_revision")}, replies


def run():
    engineers, buyers = [hire("engineer") for _ in range(4)], [hire("buyer") for _ in range(5)]
    usual, kit, positions = add_kit_beside_a_catalog(engineers, buyers[0])
    race_to_approve(engineers, positions)

    add_kits_like(kit)
    race_to_add_parts_kits_and_positions(engineers, buyers[:4], usual)
    race_to_approve_and_correct(engineers[0], buyers[0], usual)
    race_to_correct(buyers)


serve(run)
