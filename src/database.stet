// The tables, and the rules that the database keeps whichever route writes to them.
import server/db
import server/db_rules
import server/idempotency_sql

pub type Migrations {}

// At startup the server runs any of these that it hasn't run before. To change a table, add a step
// at the end, and never edit one that has run.
pub Migrations is db.Schema {
  steps = [
    // Another app has another id, so neither starts on the other's database.
    db.app_id("719718b0ce027005"),
    idempotency_sql.create_table,
    db.step(
      "create_account",
      """
        create table account (
          id bigserial primary key,
          name text not null,
          role text not null check (role in ('packer', 'buyer', 'engineer')),
          token_hash bytea unique)
        """,
    ),

    // Values, ratings and lengths are in the steps that quantity.stet defines.
    db.step(
      "create_part",
      """
        create table part (
          id bigserial primary key,
          sku text not null,
          description text not null,
          kind text not null check (kind in ('resistor', 'capacitor', 'polarized_capacitor')),
          value bigint not null check (value >= 0),
          ppm_below integer not null check (ppm_below >= 0),
          ppm_above integer not null check (ppm_above >= 0),
          rating bigint not null check (rating >= 0),
          lead_spacing bigint not null check (lead_spacing >= 0),
          stock bigint not null check (stock >= 0));
        create unique index part_by_sku on part (lower(sku))
        """,
    ),
    db.step(
      "create_kit",
      "create table kit (id bigserial primary key, name text not null, name_key text not null unique)",
    ),
    db.step(
      "create_position",
      """
        create table kit_position (
          id bigserial primary key,
          kit_id bigint not null references kit,
          label text not null,
          usual_part_id bigint not null references part,
          kind text not null check (kind in ('resistor', 'capacitor', 'polarized_capacitor')),
          min_value bigint not null check (min_value >= 0),
          max_value bigint not null check (max_value >= min_value),
          min_rating bigint not null check (min_rating >= 0),
          lead_spacing bigint not null check (lead_spacing >= 0),
          revision bigint not null default 1);
        create unique index position_by_label on kit_position (kit_id, lower(label));
        create index position_by_part on kit_position (usual_part_id, id)
        """,
    ),
    db.step("index_part_values", "create index part_by_value on part (value)"),
    db.step(
      "create_approval",
      """
        create table approval (
          id bigserial primary key,
          position_id bigint not null references kit_position on delete cascade,
          revision bigint not null,
          part_id bigint not null references part,
          status text not null default 'active'
            check (status in ('active', 'withdrawn', 'canceled')),
          approved_by bigint not null references account,
          approved_at timestamptz not null default now(),
          ended_at timestamptz,
          check ((status = 'active') = (ended_at is null)));
        create unique index approved_once on approval (position_id, part_id) where status = 'active';
        create index approval_by_position on approval (position_id, id);
        create index approval_by_part on approval (part_id)
        """,
    ),
    db_rules.on_update("ended_approval_is_final", "approval", "old.status = 'active'"),

    // This is a second statement of the rule in fit.stet, for writes that don't go through that.
    db_rules.always(
      "approved_part_fits",
      "approval",
      """
        status <> 'active' or exists (
          select 1 from kit_position needs, part
          where needs.id = approval.position_id and part.id = approval.part_id
            and (part.kind = needs.kind
              or (part.kind = 'capacitor' and needs.kind = 'polarized_capacitor'))
            and part.value * (1 - part.ppm_below * 0.000001) >= needs.min_value
            and part.value * (1 + part.ppm_above * 0.000001) <= needs.max_value
            and part.rating >= needs.min_rating
            and part.lead_spacing = needs.lead_spacing)
        """,
    ),

    // Together, these refuse a change to a position that leaves one of its approvals active.
    db_rules.on_update(
      "changed_position_has_new_revision",
      "kit_position",
      """
        new.revision > old.revision
          or (new.revision = old.revision and new.usual_part_id = old.usual_part_id
            and new.kind = old.kind and new.min_value = old.min_value and new.max_value = old.max_value
            and new.min_rating = old.min_rating and new.lead_spacing = old.lead_spacing)
        """,
    ),
    db_rules.always(
      "approval_is_for_current_revision",
      "approval",
      """
        status <> 'active' or exists (
          select 1 from kit_position
          where kit_position.id = approval.position_id and kit_position.revision = approval.revision)
        """,
    ),

    // Engineers approve a part as it's described, so this holds even if the part would still fit.
    db_rules.on_update(
      "changed_part_has_no_approvals",
      "part",
      """
        (new.kind = old.kind and new.value = old.value
            and new.ppm_below = old.ppm_below and new.ppm_above = old.ppm_above
            and new.rating = old.rating and new.lead_spacing = old.lead_spacing)
          or not exists (select 1 from approval where part_id = new.id and status = 'active')
        """,
    ),

    // Otherwise an approval could be moved to what its engineer never saw.
    db_rules.on_update(
      "approval_keeps_its_subject",
      "approval",
      """
        new.position_id = old.position_id and new.revision = old.revision
          and new.part_id = old.part_id and new.approved_by = old.approved_by
        """,
    ),

    // A plain `lower` goes by the database's locale, and in Turkish it doesn't turn I into i.
    db.step(
      "compare_skus_as_ascii",
      `drop index part_by_sku; create unique index part_by_sku on part (lower(sku collate "C"))`,
    ),
    db.step(
      "compare_labels_as_ascii",
      """
        drop index position_by_label;
        create unique index position_by_label on kit_position (kit_id, lower(label collate "C"))
        """,
    ),

    // An older build would correct a part without giving it a new revision.
    db.step("add_part_revision", "alter table part add column revision bigint not null default 1")
      .block_rollback(),
    db_rules.on_update(
      "changed_part_has_new_revision",
      "part",
      """
        new.revision > old.revision
          or (new.revision = old.revision and new.description = old.description
            and new.kind = old.kind and new.value = old.value
            and new.ppm_below = old.ppm_below and new.ppm_above = old.ppm_above
            and new.rating = old.rating and new.lead_spacing = old.lead_spacing)
        """,
    ),

    // The default is only for those that are stored. A new one has to say what its engineer read.
    db.step(
      "add_approval_part_revision",
      """
        alter table approval add column part_revision bigint not null default 1;
        alter table approval alter column part_revision drop default
        """,
    ),
    db_rules.always(
      "approval_is_for_current_part_revision",
      "approval",
      """
        status <> 'active' or exists (
          select 1 from part
          where part.id = approval.part_id and part.revision = approval.part_revision)
        """,
    ),
    db_rules.on_update(
      "approval_keeps_its_part_revision",
      "approval",
      "new.part_revision = old.part_revision",
    ),

    // An older build would offer reserved parts, and wouldn't stop the runs that its changes spoil.
    db.step(
      "add_part_reserved",
      """
        alter table part add column reserved bigint not null default 0,
          add constraint reserved_is_in_stock check (reserved between 0 and stock)
        """,
    ).block_rollback(),

    // A pick has no foreign key to its position, since an engineer can still remove that.
    db.step(
      "create_run",
      """
        create table run (
          id bigserial primary key,
          kit_id bigint not null references kit,
          boxes bigint not null check (boxes > 0),
          packed_boxes bigint not null default 0 check (packed_boxes between 0 and boxes),
          status text not null default 'open'
            check (status in ('open', 'packed', 'canceled', 'stopped')),
          stopped_because text check (stopped_because in
            ('approval_withdrawn', 'part_corrected', 'position_changed', 'stock_short')),
          started_by bigint not null references account,
          started_at timestamptz not null default now(),
          ended_at timestamptz,
          check ((status = 'open') = (ended_at is null)),
          check ((status = 'packed') = (packed_boxes = boxes)),
          check ((status = 'stopped') = (stopped_because is not null)));
        create index run_by_kit on run (kit_id, id);
        create index run_by_status on run (status, id);
        create table run_pick (
          run_id bigint not null references run,
          position_id bigint not null,
          part_id bigint not null references part,
          primary key (run_id, position_id));
        create index pick_by_part on run_pick (part_id, run_id);
        create table run_list (
          run_id bigint primary key references run,
          lines text not null,
          corrections text not null,
          correction_slip text,
          printout text not null)
        """,
    ),

    // What each open run still needs. One rule from `part` straight to `run` would need no table,
    // but all of its writers would take turns, even a buyer who adds a part.
    db.step(
      "create_reservation",
      """
        create table reservation (
          run_id bigint not null references run,
          part_id bigint not null references part,
          per_box bigint not null check (per_box > 0),
          pieces bigint not null check (pieces >= 0),
          primary key (run_id, part_id));
        create index reservation_by_part on reservation (part_id, run_id)
        """,
    ),
    db_rules.always(
      "reserved_adds_up",
      "part",
      "reserved = (select coalesce(sum(pieces), 0) from reservation where part_id = part.id)",
    ),

    // If this joined the two tables on part_id, the whole run would be checked again for each pick.
    db_rules.always(
      "run_reserves_what_it_needs",
      "run",
      """
        (select coalesce(sum(per_box), 0) from reservation where run_id = run.id)
            = (select count(*) from run_pick where run_id = run.id and run.status = 'open')
          and not exists (
            select part_id, per_box, pieces from reservation where run_id = run.id
            except
            select part_id, count(*), count(*) * (run.boxes - run.packed_boxes) from run_pick
            where run_id = run.id group by part_id)
        """,
    ),
    db_rules.on_update(
      "run_only_moves_forward",
      "run",
      """
        old.status = 'open' and new.packed_boxes >= old.packed_boxes
          and new.kit_id = old.kit_id and new.boxes = old.boxes
        """,
    ),
    db_rules.on_update("run_list_is_final", "run_list", "false"),
    db_rules.on_delete("run_list_is_kept", "run_list", "false"),
    db_rules.on_update("run_pick_is_final", "run_pick", "false"),
    db_rules.on_delete("run_pick_is_kept", "run_pick", "false"),
  ]
}
