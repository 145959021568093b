// Helpers for the scenes that start with what an earlier release saved.
import sql
import server/db { Schema }
import ./database
import ./scenes { with_saved }

// A release is known by a piece of the first migration that it didn't have.
pub table Release    | next_migration_has: Str {
  first              | "update site set county_key = lower("
  before_plans       | "add column needs_retuning"
  before_folded_keys | "update site set county_key = normalize("
}

pub fn Release.migrations(self) -> List<db.Step> {
  steps = database.Migrations.steps
  count = steps.find_where(
    step => step.statement().with_placeholders().contains(@next_migration_has)
  ) else panic("a migration is never edited")
  copy steps[..count]
}

// Saves a system whose tone is 100.0, with an enabled site for each link. It names only the columns
// that the first release had, so it suits the tables of any.
pub fn insert_system(
  links_hz: [Int],
  name: Str = "W7ABC",
  output_hz: Int = 146_940_000,
  offset_hz: Int = -600_000,
  county: Str = "King",
  county_key: Str = "king",
) -> Sql {
  """
    with added as (
      insert into repeater (name, output_hz, offset_hz, tone_hz)
      values ({name}, {output_hz}, {offset_hz}, 100.0) returning *)
    insert into site (
      repeater_id, location, county, county_key, antenna, link_path, link_hz, enabled, input_hz,
      offset_hz, tone_hz)
    select id, 'Hill', {county}, {county_key}, 'Whip', 'Yagi', link_hz, true,
      output_hz + offset_hz, offset_hz, tone_hz
    from added, unnest({links_hz}::int8[]) as link_hz
    """
}

// Starts with system 1 as it could be saved before the rules for links. Site 1's link is on the
// output, site 2's is on the input, and site 3's is on 420 Hz.
pub fn with_old_system(scene: fn()) {
  saved =
    insert_system([444_100_000, 449_100_000, 420], output_hz: 444_100_000, offset_hz: 5_000_000)
  with_saved(database.Migrations.steps, [saved], scene)
}
