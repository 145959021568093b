// The tables.
import server/db
import server/db_group
import server/idempotency_sql

pub type Migrations {}

// At startup the server runs any of these that it hasn't run before. To change a table, add a step
// at the end, and never edit one that has run.
pub Migrations is db.Schema {
  steps = [
    db.app_id("aa4ed852a928441d"),
    idempotency_sql.create_table,
    db.step(
      "create_account",
      """
        create table account (
          id bigserial primary key,
          name text not null,
          role text not null,
          token_hash bytea not null unique)
        """,
    ),
    db_group.create_table,
    db.step(
      "create_repeater_and_site",
      """
        create table repeater (
          id bigserial primary key,
          name text not null,
          output_hz bigint not null,
          offset_hz bigint not null,
          tone_hz numeric(4, 1) not null);
        create table site (
          id bigserial primary key,
          repeater_id bigint not null references repeater,
          location text not null,
          county text not null,
          county_key text not null,
          antenna text not null,
          link_path text not null,
          link_hz bigint not null,
          enabled boolean not null,
          input_hz bigint not null,
          offset_hz bigint not null,
          tone_hz numeric(4, 1) not null);
        create index site_by_repeater on site (repeater_id, id);
        create index site_by_county on site (county_key, repeater_id)
        """,
    ),
  ]
}
