#!/usr/bin/env python3
"""Runs the built server with the largest kit that its limits allow, beside a large catalog."""
import time
from concurrent.futures import ThreadPoolExecutor

from service import NEEDS, SPEC, call, hire, send, serve, sql, timed

POSITIONS, APPROVALS, CATALOG, BOXES, KITS = 1000, 20, 100_000, 100, 50


def race(tokens, path, body, code):
    """Everyone adds the same thing at once. One succeeds, and the others are told why they didn't."""
    with ThreadPoolExecutor(len(tokens)) as pool:
        replies = list(pool.map(lambda token: send(token, "POST", path, body), tokens))
    refusals = [(status, reply.get("code")) for status, reply in replies if status != 201]
    assert refusals == [(409, code)] * (len(tokens) - 1), (path, replies)
    return next(reply for status, reply in replies if status == 201)


def timed_get(token, path, status=200):
    return timed(token, "GET", path, status=status)


def best_time(token, path, status):
    times = []
    for _ in range(3):
        start = time.monotonic()
        call(token, "GET", path, status=status)
        times.append(time.monotonic() - start)
    return min(times)


def race_to_add_the_rest(engineers, buyers, usual):
    for number in range(30):
        race(buyers, "/parts", dict(sku=f"RACE-{number}", spec=SPEC, stock=0), "sku_taken")
        kit = race(engineers, "/kits", dict(name=f"Race {number}"), "name_taken")["id"]
        position = dict(label="R1", usual_part_id=usual, requirements=NEEDS)
        race(engineers, f"/kits/{kit}/positions", position, "label_taken")


def race_to_approve_and_correct(engineer, buyer, usual):
    kit = call(engineer, "POST", "/kits", dict(name="Moving target"), 201)["id"]
    position = dict(label="R1", usual_part_id=usual, requirements=NEEDS)
    position = call(engineer, "POST", f"/kits/{kit}/positions", position, 201)["id"]
    part = call(buyer, "POST", "/parts", dict(sku="MOVING", spec=SPEC, stock=0), 201)["id"]
    path = f"/positions/{position}/approvals"
    for seen in range(1, 101):
        approval = dict(part_id=part, part_revision=seen, revision=1)
        correction = dict(revision=seen, description=f"batch {seen}", spec=SPEC)
        with ThreadPoolExecutor(2) as pool:
            approving = pool.submit(send, engineer, "POST", path, approval)
            correcting = pool.submit(call, buyer, "PUT", f"/parts/{part}", correction)
        status, reply = approving.result()
        assert (status, reply.get("code")) in [(201, None), (409, "stale_part_revision")], reply
        assert correcting.result()["revision"] == seen + 1
        assert all(item["status"] == "canceled" for item in call(engineer, "GET", path)["items"])


def race_to_correct(buyers):
    part = call(buyers[0], "POST", "/parts", dict(sku="DISPUTED", spec=SPEC, stock=0), 201)["id"]
    for seen in range(1, 31):
        def correct(at):
            correction = dict(revision=seen, description=f"{seen} by {at}", spec=SPEC)
            return send(buyers[at], "PUT", f"/parts/{part}", correction, key=f"correct {seen}")

        with ThreadPoolExecutor(len(buyers)) as pool:
            replies = list(pool.map(correct, range(len(buyers))))
        saved = [reply for status, reply in replies if status == 200]
        refusals = {(status, reply["code"]) for status, reply in replies if status != 200}
        assert saved == [call(buyers[0], "GET", f"/parts/{part}")], replies
        assert saved[0]["revision"] == seen + 1 and refusals == {(409, "stale_part_revision")}, replies


def lose_a_common_substitute(buyer, kit):
    """One part is approved for every position of five kits. It runs out, and is then corrected."""
    part = call(buyer, "POST", "/parts", dict(sku="COMMON", spec=SPEC, stock=1), 201)["id"]
    sql(f"""
        delete from approval where id in (select max(id) from approval group by position_id);
        insert into approval (position_id, revision, part_id, part_revision, approved_by)
        select id, 1, {part}, 1, 1 from kit_position order by kit_id limit {5 * POSITIONS};
        analyze approval""")
    timed(buyer, "PUT", f"/parts/{part}/stock", dict(stock=0))

    search = f"/parts/{part}/substitutes?show=100"
    for narrowed in ["", "&used_as=substitute", f"&used_as=substitute&kit_id={kit}"]:
        found = timed_get(buyer, search + narrowed)
        assert [item["used_as"] for item in found["positions"]["items"]] == ["substitute"] * 100
        assert found["everywhere"]["found"] == CATALOG - POSITIONS
    assert timed_get(buyer, search + "&used_as=usual")["positions"]["items"] == []

    timed(buyer, "PUT", f"/parts/{part}", dict(revision=1, description="wirewound", spec=SPEC))
    assert timed_get(buyer, search)["positions"]["items"] == []


def run():
    engineers = [hire("engineer") for _ in range(4)]
    engineer, buyer, packer = engineers[0], hire("buyer"), hire("packer")
    usual = call(buyer, "POST", "/parts", dict(sku="USUAL", spec=SPEC, stock=0), 201)["id"]
    kit = call(engineer, "POST", "/kits", dict(name="Synthesizer"), 201)["id"]

    def add_position(number, status=201):
        body = dict(label=f"R{number}", usual_part_id=usual, requirements=NEEDS)
        return call(engineers[number % 4], "POST", f"/kits/{kit}/positions", body, status)

    # Several engineers work on the kit at once.
    with ThreadPoolExecutor(4) as pool:
        positions = list(pool.map(add_position, range(POSITIONS)))
    assert add_position(POSITIONS, 409)["code"] == "too_many_positions"

    # Every part in the catalog fits, and has enough stock for one position. The positions compete
    # for the first thousand, so that the list needs every one of those. Nothing refers to these parts
    # yet, so the rules are left off while they're loaded, which saves over ten seconds.
    sql(f"""
        alter table part disable trigger user;
        insert into part
          (sku, description, kind, value, ppm_below, ppm_above, rating, lead_spacing, stock)
        select 'SPARE-' || n, repeat('x', 200), kind, value + n, 0, 0, rating, lead_spacing, {BOXES}
        from part, generate_series(1, {CATALOG}) n order by n;
        alter table part enable trigger user;
        analyze part, kit_position;
        insert into approval (position_id, revision, part_id, part_revision, approved_by)
        select kit_position.id, 1, {usual} + 1 + (substr(label, 2)::int + n * 37) % {POSITIONS}, 1, 1
        from kit_position, generate_series(1, {APPROVALS}) n;
        analyze approval""")
    one_more = dict(part_id=usual + CATALOG, part_revision=1, revision=1)
    refusal = call(engineer, "POST", f"/positions/{positions[0]['id']}/approvals", one_more, 409)
    assert refusal["code"] == "too_many_approvals"

    # How Postgres notices a race depends on the indexes that it picks, and so on the tables' sizes.
    for position in positions[:30]:
        path = f"/positions/{position['id']}/approvals"
        approval = call(engineer, "GET", path)["items"][0]
        call(engineer, "DELETE", f"/approvals/{approval['id']}", status=204)
        again = dict(part_id=approval["part_id"], part_revision=1, revision=1)
        race(engineers, path, again, "already_approved")
        assert call(engineer, "POST", path, again, 409)["code"] == "already_approved"

    found = timed_get(buyer, f"/parts/{usual}/substitutes?show=100")
    assert found["everywhere"]["found"] == 0
    assert [item["substitutes"]["found"] for item in found["positions"]["items"]] == [CATALOG] * 100

    packed = timed_get(packer, f"/kits/{kit}/packing-list?boxes={BOXES}")
    labels = [label for line in packed["lines"] for label in line["positions"]]
    assert sorted(labels) == sorted(position["label"] for position in positions)
    assert all(line["total"] == BOXES for line in packed["lines"])

    printed = timed_get(packer, f"/kits/{kit}/packing-list.txt?boxes={BOXES}")
    assert printed.count("In place of:") == POSITIONS

    call(buyer, "PUT", f"/parts/{usual + 1}/stock", dict(stock=BOXES - 1))
    short = timed_get(packer, f"/kits/{kit}/packing-list?boxes={BOXES}", 409)
    assert len(short["unfilled"]) == 1

    # A list takes more passes to check if its shortage goes from each position to the next. Each
    # may take its own spare, the one before, or one of the next few. The first spare is short.
    for order in ["id", "id desc"]:
        sql(f"""
            delete from approval;
            insert into approval (position_id, revision, part_id, part_revision, approved_by)
            select id, 1, {usual} + place + n, 1, 1
            from (select id, row_number() over (order by {order}) place from kit_position) placed,
              generate_series(-1, {APPROVALS} - 2) n
            where place + n between 1 and {POSITIONS}""")
        short = timed_get(packer, f"/kits/{kit}/packing-list?boxes={BOXES}", 409)
        assert len(short["unfilled"]) == 1

    # Now every part has enough for all the positions, so each has to be tried in all of them.
    sql(f"update part set stock = {POSITIONS} where id > {usual + POSITIONS}")
    found = timed_get(buyer, f"/parts/{usual}/substitutes?show=100")
    assert found["everywhere"]["found"] == CATALOG - POSITIONS

    # Nothing limits the number of kits, so no read may slow down in proportion to it.
    reads = [
        (f"/parts/{usual}/substitutes", 200),
        (f"/parts/{usual}/substitutes?kit_id={kit}", 200),
        (f"/kits/{kit}/packing-list?boxes={BOXES}", 409),
        (f"/kits/{kit}/positions", 200),
        (f"/positions/{positions[0]['id']}/approvals", 200),
        ("/parts?max_stock=0", 200),
        ("/kits", 200),
    ]
    with_one_kit = [best_time(buyer, *read) for read in reads]

    # A common part is used in every kit, and no two of its positions are quite alike.
    sql(f"""
        update part set stock = {KITS * POSITIONS} where id > {usual + POSITIONS};
        insert into kit (name, name_key) select n, n from generate_series(2, {KITS}) n;
        insert into kit_position
          (kit_id, label, usual_part_id, kind, min_value, max_value, min_rating, lead_spacing)
        select kit.id, label, usual_part_id, kind, min_value - kit.id, max_value + original.id,
          min_rating, lead_spacing
        from kit, kit_position original where kit.id <> {kit};
        analyze kit, kit_position""")
    for read, before in zip(reads, with_one_kit):
        after = best_time(buyer, *read)
        assert after < 5 * before + 1, (read, before, after)

    found = timed_get(buyer, f"/parts/{usual}/substitutes?show=100")
    assert found["everywhere"]["found"] == CATALOG - POSITIONS

    lose_a_common_substitute(buyer, kit)
    race_to_add_the_rest(engineers, [hire("buyer") for _ in range(4)], usual)
    race_to_approve_and_correct(engineer, buyer, usual)
    race_to_correct([hire("buyer") for _ in range(5)])


serve(run)
