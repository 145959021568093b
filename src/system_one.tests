// Helpers for the scenes that work on one system, whose id is 1.
import server/scenarios { Reply }
import ./scenes { admin, site_json, system_json, with_server }

// The system sends on 444.1 MHz and listens on 449.1 MHz, and its tone is 100.0. Each of `sites`
// is from `site_json`, and their ids count from 1.
pub fn with_system(sites: [Text], scene: fn()) {
  with_server(() => {
    body = system_json(sites, output_hz: 444_100_000, offset_hz: 5_000_000)
    expect admin().post("/systems", body).status() == 201
    scene()
  })
}

pub fn shown() -> Reply { admin().get("/systems/1") }
pub fn change_system(patch: Str) -> Reply { admin().patch("/systems/1", patch) }

pub fn add_link(link_hz: Int, enabled: Bool = true) -> Reply {
  admin().post("/systems/1/sites", site_json(link_hz, enabled: enabled))
}

pub fn change_site(site_id: Int, patch: Str) -> Reply {
  admin().patch("/systems/1/sites/{site_id}", patch)
}

pub fn move_link(site_id: Int, link_hz: Int) -> Reply {
  change_site(site_id, "\{\"link_hz\":{link_hz}\}")
}

pub fn remove_site(site_id: Int) -> Reply { admin().delete("/systems/1/sites/{site_id}") }
