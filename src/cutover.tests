// Tests of putting a plan on the air.
import keys
import server/scenarios
import ./old_data { Release, insert_system }
import ./planning {
  a, b, c, column, expect_to_be_held_up_by, mark, marks, new_pair_plan, plan_and_mark, post_cutover,
  put_plan, retuning, same_pair_plan, with_b_out_of_the_way, with_three_sites,
}
import ./scenes { admin, plan_json, refusal, test_keys, with_saved }
import ./system_one { add_link, change_site, change_system, move_link, remove_site, shown }

with scenarios
with Keys, keys.KeyChecks = test_keys()

fn bands_found_on() -> List<Str> {
  ["2m", "70cm"].filter(band => admin().get("/systems?band={band}").int_at("items.size") == 1)
}

test "the cutover waits for the enabled sites, and leaves a disabled one to be retuned" {
  with_three_sites(() => {
    expect refusal(post_cutover()) == "404 no_plan"
    plan_and_mark(new_pair_plan(), [])
    expect_to_be_held_up_by(a)
    expect mark(a).status() == 200
    expect_to_be_held_up_by(b)
    expect mark(b).status() == 200
    expect change_system(`{"name":"W7XYZ"}`).status() == 200

    done = post_cutover()
    expect done.status() == 200 and done.body == shown().body
    expect done.int_at("output_hz") == 442_200_000 and done.text_at("name") == "W7XYZ"
    expect done.body.count(`"input_hz":447200000,"offset_hz":5000000,"tone_hz":67.0}`) == 3
    expect column("sites", "link_hz") == "420100000 420200000 420300000"
    expect column("sites", "enabled") == "true true false"
    expect done.json_at("plan") == "null" and retuning() == "false false true"
    expect refusal(post_cutover()) == "404 no_plan"
    expect refusal(admin().post("/systems/9/plan/cutover", "")) == "404 no_such_system"

    expect refusal(change_site(c, `{"enabled":true}`)) == "409 site_not_ready"
    expect refusal(change_site(a, `{"needs_retuning":true}`)) == "409 site_not_ready"
    expect change_site(c, `{"enabled":true,"needs_retuning":false}`).status() == 200
  })
}

test "two links swap, and a site that nothing changes for needn't be ready" {
  with_three_sites(() => {
    expect change_site(c, `{"enabled":true}`).status() == 200
    plan_and_mark(same_pair_plan([(a, 447_200_000), (b, 420_100_000)]), [a])
    expect_to_be_held_up_by(b)
    expect mark(b).status() == 200 and post_cutover().status() == 200
    expect column("sites", "link_hz") == "447200000 420100000 420300000"
    expect retuning() == "false false false"
  })
}

test "a new output, offset or tone by itself holds up the cutover" {
  plan = each(
    plan_json([], 444_200_000, 5_000_000, "100.0"),
    plan_json([], 444_100_000, -5_000_000, "100.0"),
    plan_json([], 444_100_000, 5_000_000, "103.5"),
  )

  with_three_sites(() => {
    plan_and_mark(plan, [b])
    expect_to_be_held_up_by(a)
    expect change_site(a, `{"enabled":false}`).status() == 200 and post_cutover().status() == 200
    expect retuning() == "true false true"
  })
}

test "a site goes on needing retuning until a cutover that it's ready for" {
  with_three_sites(() => {
    expect change_site(c, `{"needs_retuning":true}`).status() == 200
    plan_and_mark(same_pair_plan([]), [])
    expect post_cutover().status() == 200 and retuning() == "false false true"
    plan_and_mark(same_pair_plan([]), [c])
    expect post_cutover().status() == 200 and retuning() == "false false false"
  })
}

test "the cutover goes by what's on the air by then" {
  with_three_sites(() => {
    plan_and_mark(same_pair_plan([]), [])
    expect change_system(`{"tone_hz":103.5}`).status() == 200
    expect_to_be_held_up_by(a)

    plan_and_mark(new_pair_plan(), [])
    expect move_link(b, 420_200_000).status() == 200
    expect change_system(`{"output_hz":442200000,"tone_hz":67.0}`).status() == 200
    expect post_cutover().status() == 200 and retuning() == "false false false"
  })
}

test "a site that was flagged before the pair changed on the air stays flagged, though it was ready" {
  with_b_out_of_the_way(() => {
    expect change_site(c, `{"needs_retuning":true}`).status() == 200
    plan_and_mark(plan_json([]), [a, b, c])
    expect change_system(`{"output_hz":442200000,"tone_hz":67.0}`).status() == 200
    expect marks() == "false false false"
    expect post_cutover().status() == 200 and retuning() == "false false true"
  })
}

test "a site that's added on a removed one's link holds up the cutover under its own id" {
  with_b_out_of_the_way(() => {
    plan_and_mark(plan_json([]), [a])
    expect remove_site(b).status() == 204
    added_id = add_link(420_200_000).int_at("id")
    expect added_id == 4
    expect_to_be_held_up_by(added_id)

    expect remove_site(added_id).status() == 204 and post_cutover().status() == 200
    expect column("sites", "id") == "{a} {c}" and retuning() == "false true"
  })
}

test "a refused cutover doesn't use up its idempotency key, and a repeat leaves a newer plan alone" {
  with_b_out_of_the_way(() => {
    client = admin().with_header("idempotency-key", "k")
    plan_and_mark(plan_json([]), [a])
    expect refusal(client.post("/systems/1/plan/cutover", "")) == "409 site_not_ready"
    expect mark(b).status() == 200
    done = client.post("/systems/1/plan/cutover", "")
    expect done.status() == 200

    plan_and_mark(plan_json([], tone_hz: "71.9"), [a, b])
    repeat = client.post("/systems/1/plan/cutover", "")
    expect repeat.status() == 200 and repeat.body == done.body
    expect shown().json_at("tone_hz") == "67.0" and shown().json_at("plan.tone_hz") == "71.9"
    expect marks() == "true true false"
  })
}

test "a system from before plans is upgraded, and is found on its new band only after the cutover" {
  saved = insert_system([420], output_hz: 444_100_000, offset_hz: 5_000_000)
  with_saved(Release.before_plans.migrations(), [saved], () => {
    expect shown().json_at("plan") == "null" and retuning() == "false"
    expect refusal(put_plan(plan_json([], 146_940_000, -600_000, "100.0"))) == "422 link_in_no_band"
    plan_and_mark(plan_json([(a, 444_100_000)], 146_940_000, -600_000, "100.0"), [a])
    expect bands_found_on() == ["70cm"]
    expect post_cutover().status() == 200
    expect bands_found_on() == ["2m"] and column("sites", "link_hz") == "444100000"
  })
}
