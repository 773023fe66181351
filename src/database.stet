// The tables, and the rules that the database keeps whichever route writes to them.
import server/db
import server/idempotency_sql

pub type Migrations {}

// At startup the server runs any of these that it hasn't run before. To change a table, add a step
// at the end, and never edit one that has run.
pub Migrations is db.Schema {
  steps = [
    // Another app has another id, so neither starts on the other's database.
    db.app_id("719718b0ce027005"),
    idempotency_sql.create_table,
    db.step(
      "create_account",
      """
        create table account (
          id bigserial primary key,
          name text not null,
          role text not null check (role in ('packer', 'buyer', 'engineer')),
          token_hash bytea unique)
        """,
    ),

    // Values, ratings and lengths are in the steps that quantity.stet defines.
    db.step(
      "create_part",
      """
        create table part (
          id bigserial primary key,
          sku text not null,
          description text not null,
          kind text not null check (kind in ('resistor', 'capacitor', 'polarized_capacitor')),
          value bigint not null check (value >= 0),
          ppm_below integer not null check (ppm_below >= 0),
          ppm_above integer not null check (ppm_above >= 0),
          rating bigint not null check (rating >= 0),
          lead_spacing bigint not null check (lead_spacing >= 0),
          stock bigint not null check (stock >= 0));
        create unique index part_by_sku on part (lower(sku))
        """,
    ),
    db.step(
      "create_kit",
      "create table kit (id bigserial primary key, name text not null, name_key text not null unique)",
    ),
    db.step(
      "create_position",
      """
        create table kit_position (
          id bigserial primary key,
          kit_id bigint not null references kit,
          label text not null,
          usual_part_id bigint not null references part,
          kind text not null check (kind in ('resistor', 'capacitor', 'polarized_capacitor')),
          min_value bigint not null check (min_value >= 0),
          max_value bigint not null check (max_value >= min_value),
          min_rating bigint not null check (min_rating >= 0),
          lead_spacing bigint not null check (lead_spacing >= 0),
          revision bigint not null default 1);
        create unique index position_by_label on kit_position (kit_id, lower(label));
        create index position_by_part on kit_position (usual_part_id, id)
        """,
    ),
    db.step("index_part_values", "create index part_by_value on part (value)"),
  ]
}
