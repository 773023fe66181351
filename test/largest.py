#!/usr/bin/env python3
"""Runs the built server with the largest kit that its limits allow, beside a large catalog."""
import time

from large_tables import (
    APPROVALS, BOXES, CATALOG, KITS, POSITIONS, add_kit_beside_a_catalog, add_kits_like
)
from service import NEEDS, SPEC, call, hire, serve, sql, timed


def timed_get(token, path, status=200):
    return timed(token, "GET", path, status=status)


def best_time(token, path, status):
    times = []
    for _ in range(3):
        start = time.monotonic()
        call(token, "GET", path, status=status)
        times.append(time.monotonic() - start)
    return min(times)


def go_past_the_limits(engineer, usual, kit, positions):
    position = dict(label=f"R{POSITIONS}", usual_part_id=usual, requirements=NEEDS)
    refusal = call(engineer, "POST", f"/kits/{kit}/positions", position, 409)
    assert refusal["code"] == "too_many_positions"

    one_more = dict(part_id=usual + CATALOG, part_revision=1, revision=1)
    refusal = call(engineer, "POST", f"/positions/{positions[0]['id']}/approvals", one_more, 409)
    assert refusal["code"] == "too_many_approvals"


def search_the_whole_catalog(buyer, usual):
    found = timed_get(buyer, f"/parts/{usual}/substitutes?show=100")
    assert found["everywhere"]["found"] == 0
    assert [item["substitutes"]["found"] for item in found["positions"]["items"]] == [CATALOG] * 100


def list_a_substitute_for_every_position(packer, kit, positions):
    packed = timed_get(packer, f"/kits/{kit}/packing-list?boxes={BOXES}")
    labels = [label for line in packed["lines"] for label in line["positions"]]
    assert sorted(labels) == sorted(position["label"] for position in positions)
    assert all(line["total"] == BOXES for line in packed["lines"])

    printed = timed_get(packer, f"/kits/{kit}/packing-list.txt?boxes={BOXES}")
    assert printed.count("In place of:") == POSITIONS


def run_short_of_one_part(buyer, packer, usual, kit):
    call(buyer, "PUT", f"/parts/{usual + 1}/stock", dict(stock=BOXES - 1))
    short = timed_get(packer, f"/kits/{kit}/packing-list?boxes={BOXES}", 409)
    assert len(short["unfilled"]) == 1

    # A list takes more passes to check if its shortage goes from each position to the next. Each
    # may take its own spare, the one before, or one of the next few. The first spare is short.
    for order in ["id", "id desc"]:
        sql(f"""
            delete from approval;
            insert into approval (position_id, revision, part_id, part_revision, approved_by)
            select id, 1, {usual} + place + n, 1, 1
            from (select id, row_number() over (order by {order}) place from kit_position) placed,
              generate_series(-1, {APPROVALS} - 2) n
            where place + n between 1 and {POSITIONS}""")
        short = timed_get(packer, f"/kits/{kit}/packing-list?boxes={BOXES}", 409)
        assert len(short["unfilled"]) == 1


def search_for_parts_that_fit_everywhere(buyer, usual):
    """Nearly every part gets enough for all the positions, so each has to be tried in all of them."""
    sql(f"update part set stock = {POSITIONS} where id > {usual + POSITIONS}")
    found = timed_get(buyer, f"/parts/{usual}/substitutes?show=100")
    assert found["everywhere"]["found"] == CATALOG - POSITIONS


def read_beside_many_kits(buyer, usual, kit, positions):
    """Nothing limits the number of kits, so no read may slow down in proportion to it."""
    reads = [
        (f"/parts/{usual}/substitutes", 200),
        (f"/parts/{usual}/substitutes?kit_id={kit}", 200),
        (f"/kits/{kit}/packing-list?boxes={BOXES}", 409),
        (f"/kits/{kit}/positions", 200),
        (f"/positions/{positions[0]['id']}/approvals", 200),
        ("/parts?max_stock=0", 200),
        ("/kits", 200),
    ]
    with_one_kit = [best_time(buyer, *read) for read in reads]

    sql(f"update part set stock = {KITS * POSITIONS} where id > {usual + POSITIONS}")
    add_kits_like(kit)
    for read, before in zip(reads, with_one_kit):
        after = best_time(buyer, *read)
        assert after < 5 * before + 1, (read, before, after)

    found = timed_get(buyer, f"/parts/{usual}/substitutes?show=100")
    assert found["everywhere"]["found"] == CATALOG - POSITIONS


def lose_a_common_substitute(buyer, kit):
    """One part is approved for every position of five kits. It runs out, and is then corrected."""
    part = call(buyer, "POST", "/parts", dict(sku="COMMON", spec=SPEC, stock=1), 201)["id"]
    sql(f"""
        delete from approval where id in (select max(id) from approval group by position_id);
        insert into approval (position_id, revision, part_id, part_revision, approved_by)
        select id, 1, {part}, 1, 1 from kit_position order by kit_id limit {5 * POSITIONS};
        analyze approval""")
    timed(buyer, "PUT", f"/parts/{part}/stock", dict(stock=0))

    search = f"/parts/{part}/substitutes?show=100"
    for narrowed in ["", "&used_as=substitute", f"&used_as=substitute&kit_id={kit}"]:
        found = timed_get(buyer, search + narrowed)
        assert [item["used_as"] for item in found["positions"]["items"]] == ["substitute"] * 100
        assert found["everywhere"]["found"] == CATALOG - POSITIONS
    assert timed_get(buyer, search + "&used_as=usual")["positions"]["items"] == []

    timed(buyer, "PUT", f"/parts/{part}", dict(revision=1, description="wirewound", spec=SPEC))
    assert timed_get(buyer, search)["positions"]["items"] == []


def run():
    engineers, buyer, packer = [hire("engineer") for _ in range(4)], hire("buyer"), hire("packer")
    usual, kit, positions = add_kit_beside_a_catalog(engineers, buyer)

    # Each step starts from the stock and the approvals that the one before it left.
    go_past_the_limits(engineers[0], usual, kit, positions)
    search_the_whole_catalog(buyer, usual)
    list_a_substitute_for_every_position(packer, kit, positions)
    run_short_of_one_part(buyer, packer, usual, kit)
    search_for_parts_that_fit_everywhere(buyer, usual)
    read_beside_many_kits(buyer, usual, kit, positions)
    lose_a_common_substitute(buyer, kit)


serve(run)
