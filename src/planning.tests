// Helpers for the tests of plans, marks and cutovers. They all work on system 1.
import server/scenarios { Reply }
import ./scenes { admin, plan_json, refusal, site_json }
import ./system_one { move_link, shown, with_system }

// ## The system and its plans

// The ids of sites A, B and C.
pub const a = 1
pub const b = 2
pub const c = 3

// A and B are enabled, and C isn't. B's link is on 447.2 MHz, which is the input of the pair that
// `plan_json` gives unless it's told another.
pub fn with_three_sites(scene: fn()) {
  sites = [site_json(420_100_000), site_json(447_200_000), site_json(420_300_000, enabled: false)]
  with_system(sites, scene)
}

// The same, with B's link on 420.2 MHz, so that a plan needn't list any site.
pub fn with_b_out_of_the_way(scene: fn()) {
  with_three_sites(() => {
    expect move_link(b, 420_200_000).status() == 200
    scene()
  })
}

// Plans 442.2 MHz and tone 67.0, and moves B's link off that pair's input.
pub fn new_pair_plan() -> Text { plan_json([(b, 420_200_000)]) }

// Plans the pair and the tone that are already on the air.
pub fn same_pair_plan(links: [(Int, Int)]) -> Text {
  plan_json(links, 444_100_000, 5_000_000, "100.0")
}

// ## Requests

pub fn put_plan(body: Str) -> Reply { admin().put("/systems/1/plan", body) }
pub fn post_cutover() -> Reply { admin().post("/systems/1/plan/cutover", "") }

pub fn patch_in_plan(site_id: Int, patch: Str) -> Reply {
  admin().patch("/systems/1/plan/sites/{site_id}", patch)
}

pub fn mark(site_id: Int, ready: Bool = true) -> Reply {
  patch_in_plan(site_id, "\{\"ready\":{ready}\}")
}

pub fn plan_and_mark(body: Str, site_ids: [Int]) {
  expect put_plan(body).status() == 200
  for id in site_ids { expect mark(id).status() == 200 }
}

// ## What the system shows

// Returns one field of each item in a list of the system's, with spaces between them.
pub fn column(list: Str, field: Str) -> Text {
  reply = shown()
  List.filled_by(reply.int_at("{list}.size"), at => reply.json_at("{list}.{at}.{field}")).join(" ")
}

pub fn planned_links() -> Text { column("plan.sites", "link_hz") }
pub fn marks() -> Text { column("plan.sites", "ready") }
pub fn retuning() -> Text { column("sites", "needs_retuning") }

// Tries the cutover, which has to be refused for this site and change nothing.
pub fn expect_to_be_held_up_by(site_id: Int) {
  before = shown().body
  reply = post_cutover()
  expect refusal(reply) == "409 site_not_ready"
  expect reply.text_at("error") == "site {site_id} isn't ready, so mark it or disable it first"
  expect shown().body == before
}
