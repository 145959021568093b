// The tables.
import server/db
import server/db_group
import server/db_rules
import server/idempotency_sql

pub type Migrations {}

// At startup the server runs any of these that it hasn't run before. To change a table, add a step
// at the end, and never edit one that has run.
pub Migrations is db.Schema {
  steps = [
    db.app_id("aa4ed852a928441d"),
    idempotency_sql.create_table,
    db.step(
      "create_account",
      """
        create table account (
          id bigserial primary key,
          name text not null,
          role text not null,
          token_hash bytea not null unique)
        """,
    ),
    db_group.create_table,
    db.step(
      "create_repeater_and_site",
      """
        create table repeater (
          id bigserial primary key,
          name text not null,
          output_hz bigint not null,
          offset_hz bigint not null,
          tone_hz numeric(4, 1) not null);
        create table site (
          id bigserial primary key,
          repeater_id bigint not null references repeater,
          location text not null,
          county text not null,
          county_key text not null,
          antenna text not null,
          link_path text not null,
          link_hz bigint not null,
          enabled boolean not null,
          input_hz bigint not null,
          offset_hz bigint not null,
          tone_hz numeric(4, 1) not null);
        create index site_by_repeater on site (repeater_id, id);
        create index site_by_county on site (county_key, repeater_id)
        """,
    ),

    // The server never breaks these. They're for someone who edits the tables by hand.
    db.step(
      "keep_links_apart",
      "alter table site add constraint links_are_apart unique (repeater_id, link_hz)",
    ),
    db_rules.always(
      "sites_follow_the_repeater",
      "repeater",
      """
        not exists (
          select 1 from site
          where site.repeater_id = repeater.id
            and (site.input_hz <> repeater.output_hz + repeater.offset_hz
              or site.offset_hz <> repeater.offset_hz
              or site.tone_hz <> repeater.tone_hz))
        """,
    ),
    db_rules.always(
      "has_an_enabled_site",
      "repeater",
      "exists (select 1 from site where site.repeater_id = repeater.id and site.enabled)",
    ),

    // Postgres can work out `linked.county_key` only for a county in printable ASCII. A key that
    // was left stale by hand is mended first, so that it can't stop the server from starting.
    db.step(
      "mend_county_keys",
      """
        update site set county_key = lower(btrim(county) collate "C")
        where county collate "C" ~ '^[ -~]*$' and county_key <> lower(btrim(county) collate "C")
        """,
    ),
    db.step(
      "keep_county_keys",
      """
        alter table site add constraint has_its_county_key check (
          county collate "C" !~ '^[ -~]*$' or county_key = lower(btrim(county) collate "C"))
        """,
    ),

    db.step(
      "add_needs_retuning",
      """
        alter table site
          add column needs_retuning boolean not null default false,
          add constraint is_tuned_or_disabled check (not needs_retuning or not enabled)
        """,
    ),

    // An older build would change links with no regard for a plan, so it mustn't start.
    db.step(
      "create_plan",
      """
        create table plan (
          repeater_id bigint primary key references repeater,
          output_hz bigint not null,
          offset_hz bigint not null,
          tone_hz numeric(4, 1) not null)
        """,
    ).block_rollback(),
    db.step("add_listed_link", "alter table site add column listed_link_hz bigint"),
    db.step("add_ready", "alter table site add column ready boolean not null default false"),

    // A cutover may swap two links, and their rows are saved one at a time.
    db.step(
      "keep_links_apart_at_commit",
      """
        alter table site
          drop constraint links_are_apart,
          add constraint links_are_apart unique (repeater_id, link_hz) deferrable initially deferred
        """,
    ),

    // Each stored key is a `unicode.name_key`, and this takes the rest of `linked.county_key`'s
    // steps. An older build would save keys that no search finds. So it mustn't start, and the last
    // constraint refuses those keys from one that's still running.
    db.step(
      "fold_county_keys",
      """
        alter table site drop constraint has_its_county_key;
        update site set county_key = normalize(
          btrim(regexp_replace(
            regexp_replace(
              regexp_replace(county_key collate "C", '\\u200b', '', 'g'),
              '[\\u2018\\u2019\\u02bb\\u02bc]', '''', 'g'),
            '[ \\t-\\r\\u0085\\u00a0\\u1680\\u2000-\\u200a\\u2028\\u2029\\u202f\\u205f\\u3000]+',
            ' ', 'g')),
          nfc)
        where county_key collate "C" ~ '[^ -~]|  ';
        set constraints all immediate;
        alter table site
          add constraint has_its_county_key check (
            county collate "C" !~ '^[ -~]*$'
              or county_key = lower(btrim(regexp_replace(county collate "C", ' +', ' ', 'g')))),
          add constraint has_a_folded_key check (
            county_key collate "C" !~ '  |[\\u200b\\u2018\\u2019\\u02bb\\u02bc]'
              and county_key collate "C"
                !~ '[\\t-\\r\\u0085\\u00a0\\u1680\\u2000-\\u200a\\u2028\\u2029\\u202f\\u205f\\u3000]')
        """,
    ).block_rollback(),
  ]
}
