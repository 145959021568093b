// Helpers for the tests that run the real server beside an empty database.
import csv
import json
import keys { FakeKeys }
import sql
import server/db { Schema }
import server/scenarios { Reply, TestClient, as_user }
import server/test_db
import ./database
import ./main

pub const admin_token: Str = "the admin's token for tests"
pub const test_settings: [Str] = ["ADMIN_TOKEN={admin_token}"]

// The test database accepts any client, so its password is empty.
pub fn test_keys() -> FakeKeys { FakeKeys.with_keys([("DATABASE_URL", "".bytes)]) }

// The database starts with `migrations` and `rows`, and the server runs any later migrations.
pub fn with_saved(migrations: [db.Step], rows: [Sql], scene: fn()) {
  test_db.run(main.main, migrations, settings: test_settings, inserts: rows, scene)
}

pub fn with_server(scene: fn()) { with_saved(database.Migrations.steps, [], scene) }

pub fn with_token(name: Str, token: Str) -> TestClient {
  as_user(name).with_header("authorization", "Bearer {token}")
}

pub fn admin() -> TestClient { with_token("admin", admin_token) }

pub fn enroll(name: Str, role: Str) -> TestClient {
  body = json.object().put("name", name).put("role", role).finish()
  with_token(name, admin().post("/accounts", body).text_at("token"))
}

pub fn site_json(
  link_hz: Int,
  county: Str = "King",
  enabled: Bool = true,
  needs_retuning: Bool = false,
) -> Text {
  var site = json.object()
    .put("location", "Bald Hill")
    .put("county", county)
    .put("antenna", "Four dipoles")
    .put("link_path", "Yagi to the main site")
    .put("link_hz", link_hz)
    .put("enabled", enabled)
  if needs_retuning { site = site.put("needs_retuning", true) }
  site.finish()
}

pub fn system_json(
  sites: [Text],
  name: Str = "W7ABC",
  output_hz: Int = 146_940_000,
  offset_hz: Int = -600_000,
  tone_hz: Str = "100.0",
) -> Text {
  `{"name":`
    + "{json.quote(name)},\"output_hz\":{output_hz},\"offset_hz\":{offset_hz},"
    + "\"tone_hz\":{tone_hz},\"sites\":[{sites.join(",")}]\}"
}

// Each of `links` is a site's id and its planned link. If there are none, the field is left out.
pub fn plan_json(
  links: [(Int, Int)],
  output_hz: Int = 442_200_000,
  offset_hz: Int = 5_000_000,
  tone_hz: Str = "67.0",
) -> Text {
  settings = "\"output_hz\":{output_hz},\"offset_hz\":{offset_hz},\"tone_hz\":{tone_hz}"
  if links.is_empty() { return "\{{settings}\}" }

  listed = links.map(((id, link_hz)) => "\{\"site_id\":{id},\"link_hz\":{link_hz}\}")
  "\{{settings},\"links\":[{listed.join(",")}]\}"
}

// Adds a system with a site for each link, and returns its path.
pub fn set_up_system(links_hz: [Int]) -> Text {
  body = system_json(links_hz.map(link_hz => site_json(link_hz)))
  "/systems/{admin().post("/systems", body).int_at("id")}"
}

// Returns a refusal's status and code.
pub fn refusal(reply: Reply) -> Text { "{reply.status()} {reply.text_at("code")}" }

// Returns each site's row of a listing, with only the cells that are under `headings`.
pub fn cells_under(headings: [Str], listing: Str) -> List<List<Text>> {
  rows = csv.rows(listing, ',')
  places = headings.map(
    wanted => rows[0].find_where(heading => heading == wanted) else panic("no such column")
  )
  rows[1..].map(row => places.map(at => copy row[at]))
}

// Downloads the listing, and returns each site's cell in one column.
pub fn listed(heading: Str) -> List<Text> {
  cells_under([heading], admin().get("/listing.csv").body).flat_map(cells => copy cells)
}
