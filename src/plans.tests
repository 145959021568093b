// Tests of setting, changing and dropping a plan. Marks are in src/marks.tests, and the cutover is
// in src/cutover.tests.
import keys
import server/scenarios { Reply, kill, start }
import server/test_db
import ./old_data { with_old_system }
import ./planning {
  a, b, c, column, mark, marks, new_pair_plan, patch_in_plan, plan_and_mark, planned_links,
  put_plan, with_b_out_of_the_way, with_three_sites,
}
import ./scenes {
  admin, cells_under, enroll, plan_json, refusal, set_up_system, site_json, system_json, test_keys,
}
import ./system_one { add_link, change_site, change_system, move_link, remove_site, shown }

with scenarios
with Keys, keys.KeyChecks = test_keys()

// Returns each site's row of the listing, from its link on.
fn row_endings() -> List<Text> {
  headings = [
    "link_hz", "enabled", "needs_retuning", "planned_output_hz", "planned_offset_hz",
    "planned_input_hz", "planned_tone_hz", "planned_link_hz", "ready",
  ]

  cells_under(headings, admin().get("/listing.csv").body).map(cells => cells.join(","))
}

fn plan_link(site_id: Int, link_hz: Int) -> Reply {
  patch_in_plan(site_id, "\{\"link_hz\":{link_hz}\}")
}

fn unlist(site_id: Int) -> Reply { patch_in_plan(site_id, `{"link_hz":null}`) }

// ## The whole plan

test "a plan is shown to members, outlasts a restart, and changes nothing on the air" {
  with_three_sites(() => {
    before = shown()
    expect before.json_at("plan") == "null"

    saved = put_plan(new_pair_plan())
    expect saved.status() == 200
    plan = `{"band":"70cm","output_hz":442200000,"offset_hz":5000000,"input_hz":447200000,`
      + `"tone_hz":67.0,"sites":[{"site_id":1,"link_hz":420100000,"ready":false},`
      + `{"site_id":2,"link_hz":420200000,"ready":false},`
      + `{"site_id":3,"link_hz":420300000,"ready":false}]}`
    expect saved.body == before.body.replace(`"plan":null`, "\"plan\":{plan}")

    kill()
    start([])
    expect enroll("mel", "member").get("/systems/1").body == saved.body
  })
}

test "the listing shows a plan and its marks, and keeps the order of what's on the air" {
  with_three_sites(() => {
    _ = admin()
      .post("/systems", system_json([site_json(420_900_000)], "UHF", 443_000_000, 5_000_000))
    before = row_endings()
    expect before[1] == "420100000,yes,no,,,,,,"
    plan_and_mark(new_pair_plan(), [a])
    expect admin().get("/listing.csv").body.contains(",447200000,67.0,420100000,yes\r\n")
    expect row_endings() == [
      "420900000,yes,no,,,,,,",
      "420100000,yes,no,442200000,5000000,447200000,67.0,420100000,yes",
      "447200000,yes,no,442200000,5000000,447200000,67.0,420200000,no",
      "420300000,no,no,442200000,5000000,447200000,67.0,420300000,no",
    ]

    expect admin().delete("/systems/1/plan").status() == 204 and row_endings() == before
    expect put_plan(plan_json([], 146_940_000, -600_000)).status() == 200
    expect change_site(c, `{"needs_retuning":true}`).status() == 200
    expect row_endings()[3] == "420300000,no,yes,146940000,-600000,146340000,67.0,420300000,no"
  })
}

test "a plan that breaks a rule is refused, and leaves any earlier plan as it was" {
  has_a_plan = each(false, true)
  with_three_sites(() => {
    if has_a_plan { expect put_plan(new_pair_plan()).status() == 200 }
    before = shown().body
    only_b = [(b, 420_200_000)]
    for (body, expected) in [
      (plan_json([]), "409 link_on_repeater_pair"),
      (plan_json([(b, 442_200_000)]), "409 link_on_repeater_pair"),
      (plan_json([(b, 420_100_000)]), "409 link_frequency_taken"),
      (plan_json([(b, 420_300_000)]), "409 link_frequency_taken"),
      (plan_json([(b, 420_200_000), (c, 420_200_000)]), "409 link_frequency_taken"),
      (plan_json([(b, 420)]), "422 link_in_no_band"),
      (plan_json(only_b, tone_hz: "100.1"), "422 tone_not_standard"),
      (plan_json(only_b, output_hz: 162_550_000), "422 output_in_no_band"),
      (plan_json(only_b, offset_hz: 600_000), "422 offset_not_allowed"),
      (plan_json(only_b, output_hz: 445_000_001), "422 input_outside_band"),
      (plan_json([(b, 420_200_000), (4, 420_400_000)]), "404 no_such_site"),
    ] {
      expect refusal(put_plan(body)) == expected
    }

    for body in [
      plan_json([(b, 420_200_000), (b, 420_200_000)]),
      plan_json([(b, 420_200_000), (a, 420_400_000), (b, 420_500_000)]),
      plan_json([(b, 0)]),
      plan_json(only_b, output_hz: Int.max_value()),
      new_pair_plan().replace(`"tone_hz":67.0,`, ""),
      new_pair_plan().replace(`"tone_hz"`, `"name":"W7XYZ","tone_hz"`),
      new_pair_plan().replace(`,"link_hz":420200000`, ""),
    ] {
      expect put_plan(body).status() == 400
    }

    expect shown().body == before
  })
}

test "an old link gets no allowance in a plan, even if the pair and the link stay as they are" {
  with_old_system(() => {
    mended = [1, 2, 3].map(id => (id, 420_000_000 + id * 100_000))
    expect refusal(put_plan(plan_json(mended[..2], 444_100_000))) == "422 link_in_no_band"

    in_the_way = put_plan(plan_json(mended[2..], 444_100_000))
    expect refusal(in_the_way) == "409 link_on_repeater_pair"
    expect in_the_way.text_at("error").contains("site 1 ")
    expect put_plan(plan_json(mended, 444_100_000)).status() == 200
  })
}

test "a plan is only reached through its own system, and lists only that system's sites" {
  with_three_sites(() => {
    other_path = set_up_system([420_100_000])
    other = admin().get(other_path).body
    expect refusal(put_plan(plan_json([(b, 420_200_000), (4, 420_400_000)]))) == "404 no_such_site"
    expect put_plan(new_pair_plan()).status() == 200
    expect admin().get(other_path).body == other
    expect refusal(admin().delete("{other_path}/plan")) == "404 no_plan"
    expect refusal(admin().put("/systems/9/plan", plan_json([]))) == "404 no_such_system"
    expect refusal(admin().delete("/systems/9/plan")) == "404 no_such_system"
  })
}

test "a plan is dropped once, or goes with its system" {
  with_three_sites(() => {
    before = shown().body
    expect put_plan(new_pair_plan()).status() == 200
    expect admin().delete("/systems/1/plan").status() == 204
    expect shown().body == before
    expect refusal(admin().delete("/systems/1/plan")) == "404 no_plan"

    expect put_plan(new_pair_plan()).status() == 200
    expect admin().delete("/systems/1").status() == 204
    expect test_db.rows("select repeater_id from plan").is_empty()
  })
}

// ## One site's planned link

test "one site's planned link is changed by itself, until a PUT replaces the list" {
  with_three_sites(() => {
    plan_and_mark(new_pair_plan(), [b])
    before = shown().body
    changed = plan_link(a, 420_400_000)
    expect changed.status() == 200 and changed.body == shown().body
    expect changed.body
      == before.replace(`"site_id":1,"link_hz":420100000`, `"site_id":1,"link_hz":420400000`)
    expect planned_links() == "420400000 420200000 420300000" and marks() == "false true false"
    expect row_endings()[0] == "420100000,yes,no,442200000,5000000,447200000,67.0,420400000,no"
    expect put_plan(new_pair_plan()).body == before
  })
}

test "a planned link is judged as a PUT would judge it, and a refusal saves neither field" {
  was_ready = each(false, true)
  with_three_sites(() => {
    plan_and_mark(new_pair_plan(), [])
    before = mark(a, was_ready).body
    for (link_hz, expected) in [
      (420_200_000, "409 link_frequency_taken"),
      (420_300_000, "409 link_frequency_taken"),
      (442_200_000, "409 link_on_repeater_pair"),
      (447_200_000, "409 link_on_repeater_pair"),
      (420, "422 link_in_no_band"),
    ] {
      expect refusal(put_plan(plan_json([(a, link_hz), (b, 420_200_000)]))) == expected
      expect refusal(plan_link(a, link_hz)) == expected
      expect refusal(patch_in_plan(a, "\{\"link_hz\":{link_hz},\"ready\":{not was_ready}\}"))
        == expected
      expect shown().body == before
    }

    expect plan_link(a, 444_100_000).status() == 200
  })
}

test "a number lists a site, even if it's the link on the air, and null takes it off the list" {
  with_three_sites(() => {
    plan_and_mark(new_pair_plan(), [])
    expect plan_link(a, 420_100_000).status() == 200 and move_link(a, 420_150_000).status() == 200
    expect planned_links() == "420100000 420200000 420300000"

    unlisted = unlist(a)
    expect unlisted.status() == 200 and planned_links() == "420150000 420200000 420300000"
    again = unlist(a)
    expect again.status() == 200 and again.body == unlisted.body
    expect move_link(a, 420_175_000).status() == 200
    expect planned_links() == "420175000 420200000 420300000"
  })
}

test "a site stays listed if its link on the air wouldn't suit the plan" {
  with_three_sites(() => {
    plan_and_mark(new_pair_plan(), [])
    expect refusal(unlist(b)) == "409 link_on_repeater_pair"
    expect planned_links() == "420100000 420200000 420300000"

    expect plan_link(a, 420_400_000).status() == 200 and plan_link(c, 420_100_000).status() == 200
    expect refusal(unlist(a)) == "409 link_frequency_taken"
    expect planned_links() == "420400000 420200000 420100000"
  })
}

test "an old link can't come back into a plan by its site leaving the list" {
  with_old_system(() => {
    mended = [1, 2, 3].map(id => (id, 420_000_000 + id * 100_000))
    before = put_plan(plan_json(mended, 444_100_000)).body
    expect refusal(unlist(1)) == "409 link_on_repeater_pair"
    expect refusal(unlist(3)) == "422 link_in_no_band"
    expect refusal(plan_link(3, 420)) == "422 link_in_no_band"
    expect shown().body == before
  })
}

test "a planned link has to be well formed, from a trustee, and for a site in a plan" {
  with_three_sites(() => {
    _ = set_up_system([420_100_000])
    before = put_plan(new_pair_plan()).body
    for body in [
      `{}`,
      `{"link_hz":0}`,
      `{"link_hz":420400000,"ready":null}`,
      `{"link_hz":"420400000"}`,
      `{"link_hz":9223372036854775807}`,
    ] {
      expect patch_in_plan(a, body).status() == 400
    }

    body = `{"link_hz":420400000}`
    for client in [enroll("mel", "member"), enroll("cora", "coordinator")] {
      expect client.patch("/systems/1/plan/sites/1", body).status() == 403
    }

    expect refusal(patch_in_plan(4, body)) == "404 no_such_site"
    expect refusal(admin().patch("/systems/9/plan/sites/1", body)) == "404 no_such_system"
    expect shown().body == before

    expect admin().delete("/systems/1/plan").status() == 204
    for reply in [patch_in_plan(a, body), unlist(a), patch_in_plan(4, body)] {
      expect refusal(reply) == "404 no_plan"
    }

    expect patch_in_plan(a, `{}`).status() == 400
  })
}

// ## Changes on the air while there's a plan

test "a PATCH of the system leaves its plan alone, and may land on a planned link" {
  with_three_sites(() => {
    plan = put_plan(new_pair_plan()).json_at("plan")
    patch = `{"name":"W7XYZ","output_hz":420200000,"tone_hz":103.5}`
    expect change_system(patch).json_at("plan") == plan
  })
}

test "an unlisted site's planned link follows its link, and a listed site's doesn't" {
  with_three_sites(() => {
    expect put_plan(plan_json([(b, 420_200_000), (c, 420_300_000)])).status() == 200
    for id in [a, b, c] { expect move_link(id, 430_000_000 + id).status() == 200 }
    expect planned_links() == "430000001 420200000 420300000"

    // A new plan forgets what the last one listed.
    expect put_plan(plan_json([(a, 420_100_000)])).status() == 200
    expect planned_links() == "420100000 430000002 430000003"
  })
}

test "a link can't be added or moved where it would make the plan unlawful" {
  with_three_sites(() => {
    before = put_plan(new_pair_plan()).body
    for link_hz in [442_200_000, 420_200_000] {
      for reply in [add_link(link_hz), move_link(a, link_hz), move_link(c, link_hz)] {
        expect refusal(reply) == "409 clashes_with_plan"
      }
    }

    expect shown().body == before
    expect move_link(b, 442_200_000).status() == 200
    expect planned_links() == "420100000 420200000 420300000"
    expect refusal(add_link(447_200_000)) == "409 clashes_with_plan"

    expect remove_site(b).status() == 204
    expect add_link(420_200_000).status() == 201
    expect column("plan.sites", "site_id") == "1 3 4"
    expect planned_links() == "420100000 420300000 420200000"
    expect marks() == "false false false"
  })
}

test "a change that's unlawful on the air gets its own code, even if it also clashes" {
  with_three_sites(() => {
    expect put_plan(new_pair_plan()).status() == 200
    expect refusal(add_link(447_200_000)) == "409 link_frequency_taken"
    expect refusal(move_link(a, 420_300_000)) == "409 link_frequency_taken"
    expect refusal(change_site(a, `{"link_hz":420200000,"needs_retuning":true}`))
      == "409 site_not_ready"

    expect change_site(b, `{"enabled":false}`).status() == 200
    expect refusal(change_site(a, `{"link_hz":420200000,"enabled":false}`)) == "409 no_enabled_site"

    expect put_plan(plan_json([(b, 444_100_000)])).status() == 200
    expect refusal(move_link(a, 444_100_000)) == "409 link_on_repeater_pair"
  })
}

test "a dropped plan keeps no link from a frequency" {
  with_three_sites(() => {
    expect put_plan(new_pair_plan()).status() == 200
    expect admin().delete("/systems/1/plan").status() == 204
    expect add_link(442_200_000).status() == 201 and move_link(a, 420_200_000).status() == 200
  })
}

// ## Requests with two faults

test "a request with two faults is refused for the one that's checked first, and changes nothing" {
  with_b_out_of_the_way(() => {
    before = put_plan(plan_json([])).body
    expect refusal(change_site(a, `{"link_hz":420,"needs_retuning":true}`)) == "409 site_not_ready"
    expect refusal(change_system(`{"output_hz":420100000,"tone_hz":100.1}`))
      == "422 tone_not_standard"
    expect refusal(put_plan(plan_json([(9, 420_400_000)], tone_hz: "100.1"))) == "404 no_such_site"

    on_the_pair = put_plan(plan_json([(a, 420), (b, 442_200_000)]))
    expect refusal(on_the_pair) == "409 link_on_repeater_pair"
    expect on_the_pair.text_at("error").contains("site {b} ")
    expect shown().body == before
  })
}
