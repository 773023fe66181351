"""Fills the database up to the service's limits, for the scripts about size and about races."""
from concurrent.futures import ThreadPoolExecutor

from service import NEEDS, SPEC, call, sql

POSITIONS, APPROVALS, CATALOG, BOXES, KITS = 1000, 20, 100_000, 100, 50
WIDEST_CHARACTER = "\U0001F50C"  # A description of these is the longest there is, in bytes.


def add_kit_beside_a_catalog(engineers, buyer):
    """Every position has the same usual part, which has run out. Returns it, the kit and its positions."""
    usual = call(buyer, "POST", "/parts", dict(sku="USUAL", spec=SPEC, stock=0), 201)["id"]
    kit = call(engineers[0], "POST", "/kits", dict(name="Synthesizer"), 201)["id"]

    def add_position(number):
        body = dict(label=f"R{number}", usual_part_id=usual, requirements=NEEDS)
        return call(engineers[number % len(engineers)], "POST", f"/kits/{kit}/positions", body, 201)

    # Several engineers work on the kit at once.
    with ThreadPoolExecutor(len(engineers)) as pool:
        positions = list(pool.map(add_position, range(POSITIONS)))

    # Every part in the catalog fits, and has enough stock for one position. The positions compete
    # for the first thousand, so that the list needs every one of those. Nothing refers to these parts
    # yet, so the rules are left off while they're loaded, which saves over ten seconds.
    sql(f"""
        alter table part disable trigger user;
        insert into part
          (sku, description, kind, value, ppm_below, ppm_above, rating, lead_spacing, stock)
        select 'SPARE-' || n, repeat('x', 200), kind, value + n, 0, 0, rating, lead_spacing, {BOXES}
        from part, generate_series(1, {CATALOG}) n order by n;
        alter table part enable trigger user;
        analyze part, kit_position;
        insert into approval (position_id, revision, part_id, part_revision, approved_by)
        select kit_position.id, 1, {usual} + 1 + (substr(label, 2)::int + n * 37) % {POSITIONS}, 1, 1
        from kit_position, generate_series(1, {APPROVALS}) n;
        analyze approval""")
    return usual, kit, positions


def add_kits_like(kit):
    """They all have its usual part, and no two of their positions are quite alike."""
    sql(f"""
        insert into kit (name, name_key) select n, n from generate_series(2, {KITS}) n;
        insert into kit_position
          (kit_id, label, usual_part_id, kind, min_value, max_value, min_rating, lead_spacing)
        select kit.id, label, usual_part_id, kind, min_value - kit.id, max_value + original.id,
          min_rating, lead_spacing
        from kit, kit_position original where kit.id <> {kit};
        analyze kit, kit_position""")


def add_kit_with_the_longest_list(engineer, buyer):
    """Each position has its own usual part, which has run out, and its own twenty substitutes."""
    call(buyer, "POST", "/parts", dict(sku="FIRST", spec=SPEC, stock=0), 201)
    kit = call(engineer, "POST", "/kits", dict(name="Synthesizer"), 201)["id"]
    position = dict(label="0" * 64, usual_part_id=1, requirements=NEEDS)
    call(engineer, "POST", f"/kits/{kit}/positions", position, 201)
    sql(f"""
        insert into part
          (sku, description, kind, value, ppm_below, ppm_above, rating, lead_spacing, stock)
        select lpad(n::text, 64, 'P'), repeat('{WIDEST_CHARACTER}', 200), kind, value, 0, 0, rating,
          lead_spacing, case when n > {POSITIONS} then {1000 * BOXES} else 0 end
        from part, generate_series(2, {POSITIONS * (1 + APPROVALS)}) n order by n;
        insert into kit_position
          (kit_id, label, usual_part_id, kind, min_value, max_value, min_rating, lead_spacing)
        select kit_id, lpad(n::text, 64, 'R'), n, kind, min_value, max_value, min_rating, lead_spacing
        from kit_position, generate_series(2, {POSITIONS}) n order by n;
        analyze part, kit_position;
        insert into approval (position_id, revision, part_id, part_revision, approved_by)
        select id, 1, id + n * {POSITIONS}, 1, 1 from kit_position, generate_series(1, {APPROVALS}) n;
        analyze approval""")
    return kit
