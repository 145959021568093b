// Tests of marking a site as ready for the plan, and of each way that it loses its mark.
import keys
import server/scenarios
import ./planning {
  a, b, c, column, expect_to_be_held_up_by, mark, marks, new_pair_plan, patch_in_plan,
  plan_and_mark, planned_links, post_cutover, put_plan, retuning, same_pair_plan,
  with_b_out_of_the_way, with_three_sites,
}
import ./scenes { admin, plan_json, refusal, set_up_system, test_keys }
import ./system_one { add_link, change_site, change_system, move_link, shown }

with scenarios
with Keys, keys.KeyChecks = test_keys()

// ## Marking a site

test "a site is marked and unmarked by itself, and only while there's a plan" {
  with_three_sites(() => {
    _ = set_up_system([420_100_000])
    expect refusal(mark(a)) == "404 no_plan"
    before = put_plan(new_pair_plan()).body
    expect mark(b).body == shown().body and marks() == "false true false"
    expect mark(b).status() == 200 and marks() == "false true false"
    expect mark(b, ready: false).body == before

    expect refusal(mark(4)) == "404 no_such_site"
    expect refusal(admin().patch("/systems/9/plan/sites/1", `{"ready":true}`))
      == "404 no_such_system"
    for body in [`{}`, `{"ready":null}`, `{"ready":"yes"}`, `{"ready":true,"enabled":false}`] {
      expect patch_in_plan(a, body).status() == 400
    }

    expect change_site(a, `{"ready":true}`).status() == 400
    expect shown().body == before
  })
}

test "a link and a mark are sent together, and the cutover uses that link" {
  with_three_sites(() => {
    plan_and_mark(new_pair_plan(), [])
    expect patch_in_plan(a, `{"link_hz":420400000,"ready":true}`).status() == 200
    expect marks() == "true false false"
    expect mark(b).status() == 200 and planned_links() == "420400000 420200000 420300000"
    expect post_cutover().status() == 200
    expect column("sites", "link_hz") == "420400000 420200000 420300000"
    expect retuning() == "false false true"
  })
}

// ## Changes to the plan

test "a mark is lost when the planned pair, the planned tone or its planned link changes" {
  with_three_sites(() => {
    plan_and_mark(new_pair_plan(), [a, b, c])
    expect put_plan(new_pair_plan()).status() == 200
    expect change_site(a, `{"antenna":"Whip"}`).status() == 200
    expect marks() == "true true true"

    expect put_plan(plan_json([(b, 420_250_000)])).status() == 200
    expect marks() == "true false true"
    for link_hz in [420_150_000, 420_100_000] {
      expect move_link(a, link_hz).status() == 200 and marks() == "false false true"
    }

    expect put_plan(plan_json([(b, 420_250_000)], tone_hz: "71.9")).status() == 200
    expect marks() == "false false false"
  })
}

test "either half of a new pair clears every mark" {
  (output_hz, offset_hz) = each((442_300_000, 5_000_000), (442_200_000, -5_000_000))
  with_three_sites(() => {
    plan_and_mark(new_pair_plan(), [a, b, c])
    expect put_plan(plan_json([(b, 420_200_000)], output_hz, offset_hz)).status() == 200
    expect marks() == "false false false"
  })
}

test "a mark goes by the planned link's value, and not by whether it's listed" {
  with_three_sites(() => {
    plan_and_mark(new_pair_plan(), [a, b, c])
    expect put_plan(plan_json([(a, 420_100_000), (b, 420_200_000)])).status() == 200
    expect change_site(c, `{"link_hz":420300000,"enabled":true}`).status() == 200
    expect refusal(move_link(c, 442_200_000)) == "409 clashes_with_plan"
    expect marks() == "true true true"

    // A link that moves on the air costs its site the mark, even if it moves to the planned one.
    expect move_link(a, 420_150_000).status() == 200
    expect move_link(b, 420_200_000).status() == 200
    expect marks() == "false false true"

    expect mark(a).status() == 200 and mark(b).status() == 200
    expect put_plan(plan_json([])).status() == 200
    expect marks() == "false true true"
  })
}

test "a PATCH that changes a site's planned link clears its mark, unless it marks it again" {
  with_three_sites(() => {
    plan_and_mark(new_pair_plan(), [a, b, c])
    for (body, is_ready) in [
      (`{"link_hz":null}`, true),
      (`{"link_hz":420100000}`, true),
      (`{"link_hz":null}`, true),
      (`{"link_hz":420100000,"ready":false}`, false),
      (`{"link_hz":420400000,"ready":true}`, true),
      (`{"link_hz":420400000}`, true),
      (`{"link_hz":420500000,"ready":true}`, true),
      (`{"link_hz":null}`, false),
      (`{"link_hz":420400000}`, false),
      (`{"link_hz":null,"ready":true}`, true),
      (`{"link_hz":420400000}`, false),
    ] {
      expect patch_in_plan(a, body).status() == 200 and marks() == "{is_ready} true true"
    }

    expect_to_be_held_up_by(a)
  })
}

test "a site that's added later isn't ready, and a dropped plan's marks don't come back" {
  with_three_sites(() => {
    plan_and_mark(new_pair_plan(), [a, b, c])
    expect add_link(420_400_000).status() == 201 and marks() == "true true true false"
    expect admin().delete("/systems/1/plan").status() == 204
    expect put_plan(new_pair_plan()).status() == 200 and marks() == "false false false false"
  })
}

// ## Changes on the air

test "a different pair or link on the air clears a mark, and a name or an antenna doesn't" {
  with_b_out_of_the_way(() => {
    plan_and_mark(same_pair_plan([(a, 420_400_000)]), [a, b, c])
    expect change_system(`{"name":"W7XYZ"}`).status() == 200
    expect change_system(`{"output_hz":444100000,"tone_hz":100.0}`).status() == 200
    expect change_system(`{"tone_hz":100.1}`).status() == 422
    expect change_site(a, `{"antenna":"Whip","link_hz":420100000}`).status() == 200
    expect change_site(b, `{"enabled":false}`).status() == 200
    expect marks() == "true true true"

    expect move_link(a, 420_150_000).status() == 200 and marks() == "false true true"
    expect planned_links() == "420400000 420200000 420300000"
    for patch in [`{"offset_hz":-5000000}`, `{"offset_hz":5000000}`] {
      expect change_system(patch).status() == 200 and marks() == "false false false"
    }
  })
}

test "a mark outlasts disabling its site, an empty PATCH and a malformed one" {
  with_b_out_of_the_way(() => {
    plan_and_mark(plan_json([]), [a])
    for (patch, status) in [
      (`{"enabled":false}`, 200),
      (`{"enabled":true}`, 200),
      (`{}`, 200),
      (`{"needs_retuning":null}`, 400),
    ] {
      expect change_site(a, patch).status() == status and marks() == "true false false"
    }
  })
}

test "a cutover doesn't undo a pair and a tone that were assigned after the marks" {
  with_b_out_of_the_way(() => {
    plan_and_mark(same_pair_plan([(a, 420_400_000)]), [a, b])
    assigned = change_system(`{"output_hz":442200000,"tone_hz":103.5}`)
    expect assigned.status() == 200 and marks() == "false false false"
    expect assigned.int_at("plan.output_hz") == 444_100_000
    expect assigned.json_at("plan.tone_hz") == "100.0"
    expect_to_be_held_up_by(a)

    plan_and_mark(plan_json([(a, 420_400_000)], tone_hz: "103.5"), [a])
    expect post_cutover().status() == 200
    expect column("sites", "link_hz") == "420400000 420200000 420300000"
    expect retuning() == "false false false"
  })
}

// ## Flagging a site as needing retuning

test "a PATCH that says a site needs retuning clears its mark, even if it was flagged already" {
  with_b_out_of_the_way(() => {
    plan_and_mark(plan_json([]), [])
    expect change_site(c, `{"needs_retuning":true}`).status() == 200
    expect mark(a).status() == 200 and mark(c).status() == 200
    expect change_site(c, `{"antenna":"Whip"}`).status() == 200
    expect change_site(a, `{"needs_retuning":false}`).status() == 200
    expect refusal(change_site(a, `{"needs_retuning":true}`)) == "409 site_not_ready"
    expect marks() == "true false true"

    expect change_site(c, `{"needs_retuning":true}`).status() == 200
    expect marks() == "true false false"
  })
}

test "a cutover doesn't forget that a site was flagged after its mark" {
  is_marked_again = each(false, true)
  with_b_out_of_the_way(() => {
    plan_and_mark(plan_json([]), [a, b])
    expect change_site(b, `{"enabled":false,"needs_retuning":true}`).status() == 200
    expect marks() == "true false false"

    if is_marked_again { expect mark(b).status() == 200 }
    expect post_cutover().status() == 200 and retuning() == "false {not is_marked_again} true"
    if not is_marked_again {
      expect refusal(change_site(b, `{"enabled":true}`)) == "409 site_not_ready"
    }
  })
}
