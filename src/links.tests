// Tests of which frequencies a link may have, and of systems that were saved before those rules.
import keys
import server/scenarios
import ./old_data { with_old_system }
import ./scenes { admin, listed, refusal, site_json, system_json, test_keys }
import ./system_one {
  add_link, change_site, change_system, move_link, remove_site, shown, with_system,
}

with scenarios
with Keys, keys.KeyChecks = test_keys()

fn with_new_system(scene: fn()) {
  with_system([site_json(420_100_000), site_json(447_200_000, enabled: false)], scene)
}

fn shown_links() -> List<Int> {
  reply = shown()
  List.filled_by(reply.int_at("sites.size"), at => reply.int_at("sites.{at}.link_hz"))
}

fn expect_pair_to_be_blocked(patch: Str, site_id: Int) {
  before = shown().body
  reply = change_system(patch)
  expect refusal(reply) == "409 link_on_repeater_pair"
  expect reply.text_at("error") == "the link of site {site_id} is on that pair, so move it first"
  expect shown().body == before
}

// ## The repeater's own pair

test "a link can't be added on its repeater's output or input, or moved there" {
  with_new_system(() => {
    before = shown().body
    for link_hz in [444_100_000, 449_100_000] {
      expect refusal(add_link(link_hz)) == "409 link_on_repeater_pair"
      expect refusal(add_link(link_hz, enabled: false)) == "409 link_on_repeater_pair"
      expect refusal(move_link(1, link_hz)) == "409 link_on_repeater_pair"
      expect refusal(move_link(2, link_hz)) == "409 link_on_repeater_pair"
    }

    expect shown().body == before
    for link_hz in [449_125_000, 449_100_001, 444_099_999] {
      expect add_link(link_hz).status() == 201
    }
  })
}

test "a new system can't have a link on its own pair, but can on another system's" {
  with_new_system(() => {
    for link_hz in [146_340_000, 146_940_000] {
      body = system_json([site_json(link_hz)])
      expect refusal(admin().post("/systems", body)) == "409 link_on_repeater_pair"
    }

    expect admin().get("/systems").int_at("items.size") == 1
    expect admin().post("/systems", system_json([site_json(444_100_000)])).status() == 201
  })
}

test "a new pair that lands on a link is refused until that link has moved" {
  with_new_system(() => {
    assignment = `{"output_hz":442200000,"tone_hz":67.0}`
    expect_pair_to_be_blocked(assignment, 2)
    expect_pair_to_be_blocked(`{"output_hz":447200000,"offset_hz":-5000000}`, 2)

    expect move_link(2, 420_200_000).status() == 200
    expect change_system(assignment).status() == 200
    expect shown().body.count(`"input_hz":447200000,"offset_hz":5000000,"tone_hz":67.0}`) == 2
  })
}

test "of two sites that are in a pair's way, the lower id is given, whichever is on the output" {
  with_new_system(() => {
    expect add_link(442_200_000).int_at("id") == 3
    expect_pair_to_be_blocked(`{"output_hz":442200000}`, 2)
    expect_pair_to_be_blocked(`{"output_hz":447200000,"offset_hz":-5000000}`, 2)
  })
}

// ## The bands

test "a link in no band is refused in a new system, in a new site and in a change" {
  with_new_system(() => {
    before = shown().body
    for link_hz in [
      420, 420_100, 27_999_999, 42_010_000, 121_500_000, 419_999_999, 450_000_001, 1_239_999_999,
    ] {
      body = system_json([site_json(link_hz)])
      expect refusal(admin().post("/systems", body)) == "422 link_in_no_band"
      expect refusal(add_link(link_hz)) == "422 link_in_no_band"
      expect refusal(add_link(link_hz, enabled: false)) == "422 link_in_no_band"
      expect refusal(move_link(1, link_hz)) == "422 link_in_no_band"
    }

    expect shown().body == before and admin().get("/systems").int_at("items.size") == 1
  })
}

test "a link that's no radio frequency at all is malformed" {
  with_new_system(() => {
    for link_hz in [0, -420_100_000, 3_000_000_000_001] {
      expect admin().post("/systems", system_json([site_json(link_hz)])).status() == 400
      expect add_link(link_hz).status() == 400 and move_link(1, link_hz).status() == 400
    }
  })
}

test "a link may be on a band's edge, on another band than its repeater, or above 1300 MHz" {
  with_new_system(() => {
    for link_hz in [
      28_000_000, 420_000_000, 450_000_000, 1_300_000_000, 1_300_000_001, 5_800_000_000,
      3_000_000_000_000,
    ] {
      expect add_link(link_hz).status() == 201
    }
  })
}

// ## Systems that were saved earlier

test "an old system is shown, found, listed and removed with the links that it has" {
  with_old_system(() => {
    expect shown_links() == [444_100_000, 449_100_000, 420]
    expect admin().get("/systems?band=70cm&county=king").int_at("items.0.id") == 1
    expect listed("link_hz") == ["444100000", "449100000", "420"]

    expect remove_site(2).status() == 204
    expect admin().delete("/systems/1").status() == 204
  })
}

test "an old system accepts a change that leaves its pair and its links as they are" {
  with_old_system(() => {
    new_tone = `{"output_hz":444100000,"offset_hz":5000000,"tone_hz":103.5}`
    expect change_system(new_tone).status() == 200
    for at, link_hz in shown_links() {
      site_id = at + 1
      expect change_site(site_id, "\{\"antenna\":\"Dish\",\"link_hz\":{link_hz}\}").status() == 200
      expect change_site(site_id, `{"enabled":false}`).status() == 200
      expect change_site(site_id, `{"enabled":true}`).status() == 200
    }

    expect add_link(420_300_000).status() == 201
    expect shown_links() == [444_100_000, 449_100_000, 420, 420_300_000]
  })
}

test "an old system's links are mended one at a time, in any order, and can't go back" {
  site_ids = each([1, 2, 3], [1, 3, 2], [2, 1, 3], [2, 3, 1], [3, 1, 2], [3, 2, 1])
  with_old_system(() => {
    for id in site_ids {
      expect move_link(id, 420_000_000 + id * 100_000).status() == 200
    }

    expect refusal(move_link(1, 444_100_000)) == "409 link_on_repeater_pair"
    expect refusal(move_link(3, 420)) == "422 link_in_no_band"
    expect shown_links() == [420_100_000, 420_200_000, 420_300_000]
  })
}

test "an old link that's in no band can't move to another frequency that's in none" {
  with_old_system(() => {
    expect refusal(move_link(3, 420_100)) == "422 link_in_no_band"
  })
}

test "an old system's new pair is compared with every link, even if half of it is as it was" {
  with_old_system(() => {
    expect_pair_to_be_blocked(`{"offset_hz":-5000000}`, 1)
    expect change_system(`{"output_hz":443000000}`).status() == 200
    expect shown_links() == [444_100_000, 449_100_000, 420]
  })
}
