// Tests of plans, from the first PUT to the cutover.
import keys
import server/scenarios { Reply, kill, start }
import server/test_db
import ./old_data { Release, insert_system, with_old_system }
import ./planning {
  a, b, c, patch_in_plan, column, expect_to_be_held_up_by, mark, marks, new_pair_plan,
  plan_and_mark, planned_links, post_cutover, put_plan, retuning, same_pair_plan,
  with_b_out_of_the_way, with_three_sites,
}
import ./scenes {
  admin, cells_under, enroll, plan_json, refusal, set_up_system, site_json, system_json, test_keys,
  with_saved,
}
import ./system_one {
  add_link, change_site, change_system, move_link, remove_site, shown, with_system,
}

with scenarios
with Keys, keys.KeyChecks = test_keys()

// Returns each site's row of the listing, from its link on.
fn row_endings() -> List<Text> {
  headings = [
    "link_hz", "enabled", "needs_retuning", "planned_output_hz", "planned_offset_hz",
    "planned_input_hz", "planned_tone_hz", "planned_link_hz", "ready",
  ]

  cells_under(headings, admin().get("/listing.csv").body).map(cells => cells.join(","))
}

fn plan_link(site_id: Int, link_hz: Int) -> Reply {
  patch_in_plan(site_id, "\{\"link_hz\":{link_hz}\}")
}

fn unlist(site_id: Int) -> Reply { patch_in_plan(site_id, `{"link_hz":null}`) }

fn bands_found_on() -> List<Str> {
  ["2m", "70cm"].filter(band => admin().get("/systems?band={band}").int_at("items.size") == 1)
}

// ## The plan

test "a plan is shown to members, outlasts a restart, and changes nothing on the air" {
  with_three_sites(() => {
    before = shown()
    expect before.json_at("plan") == "null"

    saved = put_plan(new_pair_plan())
    expect saved.status() == 200
    plan = `{"band":"70cm","output_hz":442200000,"offset_hz":5000000,"input_hz":447200000,`
      + `"tone_hz":67.0,"sites":[{"site_id":1,"link_hz":420100000,"ready":false},`
      + `{"site_id":2,"link_hz":420200000,"ready":false},`
      + `{"site_id":3,"link_hz":420300000,"ready":false}]}`
    expect saved.body == before.body.replace(`"plan":null`, "\"plan\":{plan}")

    kill()
    start([])
    expect enroll("mel", "member").get("/systems/1").body == saved.body
  })
}

test "a plan that breaks a rule is refused, and leaves any earlier plan as it was" {
  has_a_plan = each(false, true)
  with_three_sites(() => {
    if has_a_plan { expect put_plan(new_pair_plan()).status() == 200 }
    before = shown().body
    only_b = [(b, 420_200_000)]
    for (body, expected) in [
      (plan_json([]), "409 link_on_repeater_pair"),
      (plan_json([(b, 442_200_000)]), "409 link_on_repeater_pair"),
      (plan_json([(b, 420_100_000)]), "409 link_frequency_taken"),
      (plan_json([(b, 420_300_000)]), "409 link_frequency_taken"),
      (plan_json([(b, 420_200_000), (c, 420_200_000)]), "409 link_frequency_taken"),
      (plan_json([(b, 420)]), "422 link_in_no_band"),
      (plan_json(only_b, tone_hz: "100.1"), "422 tone_not_standard"),
      (plan_json(only_b, output_hz: 162_550_000), "422 output_in_no_band"),
      (plan_json(only_b, offset_hz: 600_000), "422 offset_not_allowed"),
      (plan_json(only_b, output_hz: 445_000_001), "422 input_outside_band"),
      (plan_json([(b, 420_200_000), (4, 420_400_000)]), "404 no_such_site"),
    ] {
      expect refusal(put_plan(body)) == expected
    }

    for body in [
      plan_json([(b, 420_200_000), (b, 420_200_000)]),
      plan_json([(b, 420_200_000), (a, 420_400_000), (b, 420_500_000)]),
      plan_json([(b, 0)]),
      plan_json(only_b, output_hz: Int.max_value()),
      new_pair_plan().replace(`"tone_hz":67.0,`, ""),
      new_pair_plan().replace(`"tone_hz"`, `"name":"W7XYZ","tone_hz"`),
      new_pair_plan().replace(`,"link_hz":420200000`, ""),
    ] {
      expect put_plan(body).status() == 400
    }

    expect shown().body == before
  })
}

test "a plan is only reached through its own system, and lists only that system's sites" {
  with_three_sites(() => {
    other_path = set_up_system([420_100_000])
    other = admin().get(other_path).body
    expect refusal(put_plan(plan_json([(b, 420_200_000), (4, 420_400_000)]))) == "404 no_such_site"
    expect put_plan(new_pair_plan()).status() == 200
    expect admin().get(other_path).body == other
    expect refusal(admin().delete("{other_path}/plan")) == "404 no_plan"
    expect refusal(admin().put("/systems/9/plan", plan_json([]))) == "404 no_such_system"
    expect refusal(admin().delete("/systems/9/plan")) == "404 no_such_system"
  })
}

test "an unlisted site's planned link follows its link, and a listed site's doesn't" {
  with_three_sites(() => {
    expect put_plan(plan_json([(b, 420_200_000), (c, 420_300_000)])).status() == 200
    for id in [a, b, c] { expect move_link(id, 430_000_000 + id).status() == 200 }
    expect planned_links() == "430000001 420200000 420300000"

    // A new plan forgets what the last one listed.
    expect put_plan(plan_json([(a, 420_100_000)])).status() == 200
    expect planned_links() == "420100000 430000002 430000003"
  })
}

test "a PATCH of the system leaves its plan alone, and may land on a planned link" {
  with_three_sites(() => {
    plan = put_plan(new_pair_plan()).json_at("plan")
    patch = `{"name":"W7XYZ","output_hz":420200000,"tone_hz":103.5}`
    expect change_system(patch).json_at("plan") == plan
  })
}

test "a plan is dropped once, or goes with its system" {
  with_three_sites(() => {
    before = shown().body
    expect put_plan(new_pair_plan()).status() == 200
    expect admin().delete("/systems/1/plan").status() == 204
    expect shown().body == before
    expect refusal(admin().delete("/systems/1/plan")) == "404 no_plan"

    expect put_plan(new_pair_plan()).status() == 200
    expect admin().delete("/systems/1").status() == 204
    expect test_db.rows("select repeater_id from plan").is_empty()
  })
}

test "an old link gets no allowance in a plan, even if the pair and the link stay as they are" {
  with_old_system(() => {
    mended = [1, 2, 3].map(id => (id, 420_000_000 + id * 100_000))
    expect refusal(put_plan(plan_json(mended[..2], 444_100_000))) == "422 link_in_no_band"

    in_the_way = put_plan(plan_json(mended[2..], 444_100_000))
    expect refusal(in_the_way) == "409 link_on_repeater_pair"
    expect in_the_way.text_at("error").contains("site 1 ")
    expect put_plan(plan_json(mended, 444_100_000)).status() == 200
  })
}

// ## Links that change while there's a plan

test "a link can't be added or moved where it would make the plan unlawful" {
  with_three_sites(() => {
    before = put_plan(new_pair_plan()).body
    for link_hz in [442_200_000, 420_200_000] {
      for reply in [add_link(link_hz), move_link(a, link_hz), move_link(c, link_hz)] {
        expect refusal(reply) == "409 clashes_with_plan"
      }
    }

    expect shown().body == before
    expect move_link(b, 442_200_000).status() == 200
    expect planned_links() == "420100000 420200000 420300000"
    expect refusal(add_link(447_200_000)) == "409 clashes_with_plan"

    expect remove_site(b).status() == 204
    expect add_link(420_200_000).status() == 201
    expect column("plan.sites", "site_id") == "1 3 4"
    expect planned_links() == "420100000 420300000 420200000"
    expect marks() == "false false false"
  })
}

test "a change that's unlawful on the air gets its own code, even if it also clashes" {
  with_three_sites(() => {
    expect put_plan(new_pair_plan()).status() == 200
    expect refusal(add_link(447_200_000)) == "409 link_frequency_taken"
    expect refusal(move_link(a, 420_300_000)) == "409 link_frequency_taken"
    expect refusal(change_site(a, `{"link_hz":420200000,"needs_retuning":true}`))
      == "409 site_not_ready"

    expect change_site(b, `{"enabled":false}`).status() == 200
    expect refusal(change_site(a, `{"link_hz":420200000,"enabled":false}`)) == "409 no_enabled_site"

    expect put_plan(plan_json([(b, 444_100_000)])).status() == 200
    expect refusal(move_link(a, 444_100_000)) == "409 link_on_repeater_pair"
  })
}

test "a dropped plan keeps no link from a frequency" {
  with_three_sites(() => {
    expect put_plan(new_pair_plan()).status() == 200
    expect admin().delete("/systems/1/plan").status() == 204
    expect add_link(442_200_000).status() == 201 and move_link(a, 420_200_000).status() == 200
  })
}

// ## Ready sites

test "a site is marked and unmarked by itself, and only while there's a plan" {
  with_three_sites(() => {
    _ = set_up_system([420_100_000])
    expect refusal(mark(a)) == "404 no_plan"
    before = put_plan(new_pair_plan()).body
    expect mark(b).body == shown().body and marks() == "false true false"
    expect mark(b).status() == 200 and marks() == "false true false"
    expect mark(b, ready: false).body == before

    expect refusal(mark(4)) == "404 no_such_site"
    expect refusal(admin().patch("/systems/9/plan/sites/1", `{"ready":true}`))
      == "404 no_such_system"
    for body in [`{}`, `{"ready":null}`, `{"ready":"yes"}`, `{"ready":true,"enabled":false}`] {
      expect patch_in_plan(a, body).status() == 400
    }

    expect change_site(a, `{"ready":true}`).status() == 400
    expect shown().body == before
  })
}

test "a mark is lost when the planned pair, the planned tone or its planned link changes" {
  with_three_sites(() => {
    plan_and_mark(new_pair_plan(), [a, b, c])
    expect put_plan(new_pair_plan()).status() == 200
    expect change_site(a, `{"antenna":"Whip"}`).status() == 200
    expect marks() == "true true true"

    expect put_plan(plan_json([(b, 420_250_000)])).status() == 200
    expect marks() == "true false true"
    for link_hz in [420_150_000, 420_100_000] {
      expect move_link(a, link_hz).status() == 200 and marks() == "false false true"
    }

    expect put_plan(plan_json([(b, 420_250_000)], tone_hz: "71.9")).status() == 200
    expect marks() == "false false false"
  })
}

test "either half of a new pair clears every mark" {
  (output_hz, offset_hz) = each((442_300_000, 5_000_000), (442_200_000, -5_000_000))
  with_three_sites(() => {
    plan_and_mark(new_pair_plan(), [a, b, c])
    expect put_plan(plan_json([(b, 420_200_000)], output_hz, offset_hz)).status() == 200
    expect marks() == "false false false"
  })
}

test "a mark goes by the planned link's value, and not by whether it's listed" {
  with_three_sites(() => {
    plan_and_mark(new_pair_plan(), [a, b, c])
    expect put_plan(plan_json([(a, 420_100_000), (b, 420_200_000)])).status() == 200
    expect change_site(c, `{"link_hz":420300000,"enabled":true}`).status() == 200
    expect refusal(move_link(c, 442_200_000)) == "409 clashes_with_plan"
    expect marks() == "true true true"

    // A link that moves on the air costs its site the mark, even if it moves to the planned one.
    expect move_link(a, 420_150_000).status() == 200
    expect move_link(b, 420_200_000).status() == 200
    expect marks() == "false false true"

    expect mark(a).status() == 200 and mark(b).status() == 200
    expect put_plan(plan_json([])).status() == 200
    expect marks() == "false true true"
  })
}

test "a site that's added later isn't ready, and a dropped plan's marks don't come back" {
  with_three_sites(() => {
    plan_and_mark(new_pair_plan(), [a, b, c])
    expect add_link(420_400_000).status() == 201 and marks() == "true true true false"
    expect admin().delete("/systems/1/plan").status() == 204
    expect put_plan(new_pair_plan()).status() == 200 and marks() == "false false false false"
  })
}

test "the listing shows a plan and its marks, and keeps the order of what's on the air" {
  with_three_sites(() => {
    _ = admin()
      .post("/systems", system_json([site_json(420_900_000)], "UHF", 443_000_000, 5_000_000))
    before = row_endings()
    expect before[1] == "420100000,yes,no,,,,,,"
    plan_and_mark(new_pair_plan(), [a])
    expect admin().get("/listing.csv").body.contains(",447200000,67.0,420100000,yes\r\n")
    expect row_endings() == [
      "420900000,yes,no,,,,,,",
      "420100000,yes,no,442200000,5000000,447200000,67.0,420100000,yes",
      "447200000,yes,no,442200000,5000000,447200000,67.0,420200000,no",
      "420300000,no,no,442200000,5000000,447200000,67.0,420300000,no",
    ]

    expect admin().delete("/systems/1/plan").status() == 204 and row_endings() == before
    expect put_plan(plan_json([], 146_940_000, -600_000)).status() == 200
    expect change_site(c, `{"needs_retuning":true}`).status() == 200
    expect row_endings()[3] == "420300000,no,yes,146940000,-600000,146340000,67.0,420300000,no"
  })
}

// ## One site's planned link

test "one site's planned link is changed by itself, until a PUT replaces the list" {
  with_three_sites(() => {
    plan_and_mark(new_pair_plan(), [b])
    before = shown().body
    changed = plan_link(a, 420_400_000)
    expect changed.status() == 200 and changed.body == shown().body
    expect changed.body
      == before.replace(`"site_id":1,"link_hz":420100000`, `"site_id":1,"link_hz":420400000`)
    expect planned_links() == "420400000 420200000 420300000" and marks() == "false true false"
    expect row_endings()[0] == "420100000,yes,no,442200000,5000000,447200000,67.0,420400000,no"
    expect put_plan(new_pair_plan()).body == before
  })
}

test "a planned link is judged as a PUT would judge it, and a refusal saves neither field" {
  was_ready = each(false, true)
  with_three_sites(() => {
    plan_and_mark(new_pair_plan(), [])
    before = mark(a, was_ready).body
    for (link_hz, expected) in [
      (420_200_000, "409 link_frequency_taken"),
      (420_300_000, "409 link_frequency_taken"),
      (442_200_000, "409 link_on_repeater_pair"),
      (447_200_000, "409 link_on_repeater_pair"),
      (420, "422 link_in_no_band"),
    ] {
      expect refusal(put_plan(plan_json([(a, link_hz), (b, 420_200_000)]))) == expected
      expect refusal(plan_link(a, link_hz)) == expected
      expect refusal(patch_in_plan(a, "\{\"link_hz\":{link_hz},\"ready\":{not was_ready}\}"))
        == expected
      expect shown().body == before
    }

    expect plan_link(a, 444_100_000).status() == 200
  })
}

test "a number lists a site, even if it's the link on the air, and null takes it off the list" {
  with_three_sites(() => {
    plan_and_mark(new_pair_plan(), [])
    expect plan_link(a, 420_100_000).status() == 200 and move_link(a, 420_150_000).status() == 200
    expect planned_links() == "420100000 420200000 420300000"

    unlisted = unlist(a)
    expect unlisted.status() == 200 and planned_links() == "420150000 420200000 420300000"
    again = unlist(a)
    expect again.status() == 200 and again.body == unlisted.body
    expect move_link(a, 420_175_000).status() == 200
    expect planned_links() == "420175000 420200000 420300000"
  })
}

test "a site stays listed if its link on the air wouldn't suit the plan" {
  with_three_sites(() => {
    plan_and_mark(new_pair_plan(), [])
    expect refusal(unlist(b)) == "409 link_on_repeater_pair"
    expect planned_links() == "420100000 420200000 420300000"

    expect plan_link(a, 420_400_000).status() == 200 and plan_link(c, 420_100_000).status() == 200
    expect refusal(unlist(a)) == "409 link_frequency_taken"
    expect planned_links() == "420400000 420200000 420100000"
  })
}

test "an old link can't come back into a plan by its site leaving the list" {
  with_old_system(() => {
    mended = [1, 2, 3].map(id => (id, 420_000_000 + id * 100_000))
    before = put_plan(plan_json(mended, 444_100_000)).body
    expect refusal(unlist(1)) == "409 link_on_repeater_pair"
    expect refusal(unlist(3)) == "422 link_in_no_band"
    expect refusal(plan_link(3, 420)) == "422 link_in_no_band"
    expect shown().body == before
  })
}

test "a link and a mark are sent together, and the cutover uses that link" {
  with_three_sites(() => {
    plan_and_mark(new_pair_plan(), [])
    expect patch_in_plan(a, `{"link_hz":420400000,"ready":true}`).status() == 200
    expect marks() == "true false false"
    expect mark(b).status() == 200 and planned_links() == "420400000 420200000 420300000"
    expect post_cutover().status() == 200
    expect column("sites", "link_hz") == "420400000 420200000 420300000"
    expect retuning() == "false false true"
  })
}

test "a ready site loses its mark just when its planned link changes, unless it's marked again" {
  with_three_sites(() => {
    plan_and_mark(new_pair_plan(), [a, b, c])
    for (body, is_ready) in [
      (`{"link_hz":null}`, true),
      (`{"link_hz":420100000}`, true),
      (`{"link_hz":null}`, true),
      (`{"link_hz":420100000,"ready":false}`, false),
      (`{"link_hz":420400000,"ready":true}`, true),
      (`{"link_hz":420400000}`, true),
      (`{"link_hz":420500000,"ready":true}`, true),
      (`{"link_hz":null}`, false),
      (`{"link_hz":420400000}`, false),
      (`{"link_hz":null,"ready":true}`, true),
      (`{"link_hz":420400000}`, false),
    ] {
      expect patch_in_plan(a, body).status() == 200 and marks() == "{is_ready} true true"
    }

    expect_to_be_held_up_by(a)
  })
}

test "a planned link has to be well formed, from a trustee, and for a site in a plan" {
  with_three_sites(() => {
    _ = set_up_system([420_100_000])
    before = put_plan(new_pair_plan()).body
    for body in [
      `{}`,
      `{"link_hz":0}`,
      `{"link_hz":420400000,"ready":null}`,
      `{"link_hz":"420400000"}`,
      `{"link_hz":9223372036854775807}`,
    ] {
      expect patch_in_plan(a, body).status() == 400
    }

    body = `{"link_hz":420400000}`
    for client in [enroll("mel", "member"), enroll("cora", "coordinator")] {
      expect client.patch("/systems/1/plan/sites/1", body).status() == 403
    }

    expect refusal(patch_in_plan(4, body)) == "404 no_such_site"
    expect refusal(admin().patch("/systems/9/plan/sites/1", body)) == "404 no_such_system"
    expect shown().body == before

    expect admin().delete("/systems/1/plan").status() == 204
    for reply in [patch_in_plan(a, body), unlist(a), patch_in_plan(4, body)] {
      expect refusal(reply) == "404 no_plan"
    }

    expect patch_in_plan(a, `{}`).status() == 400
  })
}

// ## The cutover

test "the cutover waits for the enabled sites, and leaves a disabled one to be retuned" {
  with_three_sites(() => {
    expect refusal(post_cutover()) == "404 no_plan"
    plan_and_mark(new_pair_plan(), [])
    expect_to_be_held_up_by(a)
    expect mark(a).status() == 200
    expect_to_be_held_up_by(b)
    expect mark(b).status() == 200
    expect change_system(`{"name":"W7XYZ"}`).status() == 200

    done = post_cutover()
    expect done.status() == 200 and done.body == shown().body
    expect done.int_at("output_hz") == 442_200_000 and done.text_at("name") == "W7XYZ"
    expect done.body.count(`"input_hz":447200000,"offset_hz":5000000,"tone_hz":67.0}`) == 3
    expect column("sites", "link_hz") == "420100000 420200000 420300000"
    expect column("sites", "enabled") == "true true false"
    expect done.json_at("plan") == "null" and retuning() == "false false true"
    expect refusal(post_cutover()) == "404 no_plan"
    expect refusal(admin().post("/systems/9/plan/cutover", "")) == "404 no_such_system"

    expect refusal(change_site(c, `{"enabled":true}`)) == "409 site_not_ready"
    expect refusal(change_site(a, `{"needs_retuning":true}`)) == "409 site_not_ready"
    expect change_site(c, `{"enabled":true,"needs_retuning":false}`).status() == 200
  })
}

test "two links swap, and a site that nothing changes for needn't be ready" {
  with_three_sites(() => {
    expect change_site(c, `{"enabled":true}`).status() == 200
    plan_and_mark(same_pair_plan([(a, 447_200_000), (b, 420_100_000)]), [a])
    expect_to_be_held_up_by(b)
    expect mark(b).status() == 200 and post_cutover().status() == 200
    expect column("sites", "link_hz") == "447200000 420100000 420300000"
    expect retuning() == "false false false"
  })
}

test "a new output, offset or tone by itself holds up the cutover" {
  plan = each(
    plan_json([], 444_200_000, 5_000_000, "100.0"),
    plan_json([], 444_100_000, -5_000_000, "100.0"),
    plan_json([], 444_100_000, 5_000_000, "103.5"),
  )

  with_three_sites(() => {
    plan_and_mark(plan, [b])
    expect_to_be_held_up_by(a)
    expect change_site(a, `{"enabled":false}`).status() == 200 and post_cutover().status() == 200
    expect retuning() == "true false true"
  })
}

test "a site goes on needing retuning until a cutover that it's ready for" {
  with_three_sites(() => {
    expect change_site(c, `{"needs_retuning":true}`).status() == 200
    plan_and_mark(same_pair_plan([]), [])
    expect post_cutover().status() == 200 and retuning() == "false false true"
    plan_and_mark(same_pair_plan([]), [c])
    expect post_cutover().status() == 200 and retuning() == "false false false"
  })
}

test "the cutover goes by what's on the air by then" {
  with_three_sites(() => {
    plan_and_mark(same_pair_plan([]), [])
    expect change_system(`{"tone_hz":103.5}`).status() == 200
    expect_to_be_held_up_by(a)

    plan_and_mark(new_pair_plan(), [])
    expect move_link(b, 420_200_000).status() == 200
    expect change_system(`{"output_hz":442200000,"tone_hz":67.0}`).status() == 200
    expect post_cutover().status() == 200 and retuning() == "false false false"
  })
}

test "a system from before plans is upgraded, and is found on its new band only after the cutover" {
  saved = insert_system([420], output_hz: 444_100_000, offset_hz: 5_000_000)
  with_saved(Release.before_plans.migrations(), [saved], () => {
    expect shown().json_at("plan") == "null" and retuning() == "false"
    expect refusal(put_plan(plan_json([], 146_940_000, -600_000, "100.0"))) == "422 link_in_no_band"
    plan_and_mark(plan_json([(a, 444_100_000)], 146_940_000, -600_000, "100.0"), [a])
    expect bands_found_on() == ["70cm"]
    expect post_cutover().status() == 200
    expect bands_found_on() == ["2m"] and column("sites", "link_hz") == "444100000"
  })
}

// ## What happens to a site after it's marked

test "a cutover doesn't undo a pair and a tone that were assigned after the marks" {
  with_b_out_of_the_way(() => {
    plan_and_mark(same_pair_plan([(a, 420_400_000)]), [a, b])
    assigned = change_system(`{"output_hz":442200000,"tone_hz":103.5}`)
    expect assigned.status() == 200 and marks() == "false false false"
    expect assigned.int_at("plan.output_hz") == 444_100_000
    expect assigned.json_at("plan.tone_hz") == "100.0"
    expect_to_be_held_up_by(a)

    plan_and_mark(plan_json([(a, 420_400_000)], tone_hz: "103.5"), [a])
    expect post_cutover().status() == 200
    expect column("sites", "link_hz") == "420400000 420200000 420300000"
    expect retuning() == "false false false"
  })
}

test "a mark is lost just when its site's pair, tone or link on the air gets a different value" {
  with_b_out_of_the_way(() => {
    plan_and_mark(same_pair_plan([(a, 420_400_000)]), [a, b, c])
    expect change_system(`{"name":"W7XYZ"}`).status() == 200
    expect change_system(`{"output_hz":444100000,"tone_hz":100.0}`).status() == 200
    expect change_system(`{"tone_hz":100.1}`).status() == 422
    expect change_site(a, `{"antenna":"Whip","link_hz":420100000}`).status() == 200
    expect change_site(b, `{"enabled":false}`).status() == 200
    expect marks() == "true true true"

    expect move_link(a, 420_150_000).status() == 200 and marks() == "false true true"
    expect planned_links() == "420400000 420200000 420300000"
    for patch in [`{"offset_hz":-5000000}`, `{"offset_hz":5000000}`] {
      expect change_system(patch).status() == 200 and marks() == "false false false"
    }
  })
}

test "a cutover doesn't forget that a site was flagged after its mark" {
  is_marked_again = each(false, true)
  with_b_out_of_the_way(() => {
    plan_and_mark(plan_json([]), [a, b])
    expect change_site(b, `{"enabled":false,"needs_retuning":true}`).status() == 200
    expect marks() == "true false false"

    if is_marked_again { expect mark(b).status() == 200 }
    expect post_cutover().status() == 200 and retuning() == "false {not is_marked_again} true"
    if not is_marked_again {
      expect refusal(change_site(b, `{"enabled":true}`)) == "409 site_not_ready"
    }
  })
}

test "a PATCH that says a site needs retuning clears its mark, even if it was flagged already" {
  with_b_out_of_the_way(() => {
    plan_and_mark(plan_json([]), [])
    expect change_site(c, `{"needs_retuning":true}`).status() == 200
    expect mark(a).status() == 200 and mark(c).status() == 200
    expect change_site(c, `{"antenna":"Whip"}`).status() == 200
    expect change_site(a, `{"needs_retuning":false}`).status() == 200
    expect refusal(change_site(a, `{"needs_retuning":true}`)) == "409 site_not_ready"
    expect marks() == "true false true"

    expect change_site(c, `{"needs_retuning":true}`).status() == 200
    expect marks() == "true false false"
  })
}
