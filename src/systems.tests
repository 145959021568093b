import keys
import server/scenarios { kill, start }
import server/test_db
import ./scenes {
  admin, set_up_system, enroll, refusal, site_json, system_json, test_keys, with_server,
}

with scenarios
with Keys, keys.KeyChecks = test_keys()

test "a new system is saved with its sites, and a member can read it after a restart" {
  with_server(() => {
    mel = enroll("mel", "member")
    added = admin().post("/systems", system_json([site_json(420_100_000)]))
    expect added.status() == 201
    expect added.body
      == `{"id":1,"name":"W7ABC","band":"2m","output_hz":146940000,`
        + `"offset_hz":-600000,"input_hz":146340000,"tone_hz":100.0,"sites":[{"id":1,`
        + `"location":"Bald Hill","county":"King","antenna":"Four dipoles",`
        + `"link_path":"Yagi to the main site","link_hz":420100000,"enabled":true,`
        + `"needs_retuning":false,"input_hz":146340000,"offset_hz":-600000,"tone_hz":100.0}],`
        + `"plan":null}`

    kill()
    start([])
    expect mel.get("/systems/1").body == added.body
    expect refusal(mel.get("/systems/2")) == "404 no_such_system"
  })
}

test "a new system that breaks a rule is refused, and nothing is saved" {
  with_server(() => {
    one: List<Text> = [site_json(420_100_000)]
    for (body, expected) in [
      (system_json(one, output_hz: 162_550_000), "422 output_in_no_band"),
      (system_json(one, offset_hz: 5_000_000), "422 offset_not_allowed"),
      (system_json(one, output_hz: 144_100_000), "422 input_outside_band"),
      (system_json(one, tone_hz: "100.1"), "422 tone_not_standard"),
      (system_json(one + one), "409 link_frequency_taken"),
      (system_json([]), "409 no_enabled_site"),
      (system_json([site_json(420_100_000, enabled: false)]), "409 no_enabled_site"),
    ] {
      expect refusal(admin().post("/systems", body)) == expected
    }

    for body in [
      system_json(one, name: " "),
      system_json(one, name: "x".repeat(101)),
      system_json(one, name: "a\u{0}b"),
      system_json(one, tone_hz: "100.04"),
      system_json(one, output_hz: Int.max_value()),
      system_json(one, offset_hz: Int.min_value()),
      system_json([site_json(0)]),
    ] {
      expect admin().post("/systems", body).status() == 400
    }

    expect test_db.rows("select id from repeater union all select id from site").is_empty()
  })
}

fn stored_settings() -> List<Text> {
  test_db.rows("select concat_ws(' ', input_hz, offset_hz, tone_hz) from site order by id")
    .map(row => row[0] else panic("concat_ws is never null"))
}

test "a new pair or tone is given once, and every site of that system follows" {
  with_server(() => {
    _ = admin().post("/systems", system_json([
      site_json(420_100_000),
      site_json(420_200_000, enabled: false),
    ]))
    _ = set_up_system([420_100_000])
    other = "146340000 -600000 100.0"

    expect admin().patch("/systems/1", `{"tone_hz":123}`).text_at("sites.1.tone_hz") == "123.0"
    expect stored_settings() == ["146340000 -600000 123.0", "146340000 -600000 123.0", other]

    moved = admin().patch("/systems/1", `{"output_hz":442500000,"offset_hz":5000000}`)
    expect moved.text_at("band") == "70cm" and moved.text_at("name") == "W7ABC"
    expect stored_settings() == ["447500000 5000000 123.0", "447500000 5000000 123.0", other]
    expect admin().get("/systems/1").body == moved.body
  })
}

test "a refused change to the repeater changes nothing" {
  with_server(() => {
    path = set_up_system([420_100_000, 420_200_000])
    before = admin().get(path).body
    for (body, expected) in [
      (`{"name":"Moved","output_hz":442500000}`, "422 offset_not_allowed"),
      (`{"output_hz":147960000,"offset_hz":600000}`, "422 input_outside_band"),
      (`{"output_hz":146820000,"tone_hz":99.9}`, "422 tone_not_standard"),
    ] {
      expect refusal(admin().patch(path, body)) == expected
    }

    for body in [`{"input_hz":146000000}`, `{"tone_hz":null}`, `{"sites":[]}`, `[]`] {
      expect admin().patch(path, body).status() == 400
    }

    expect admin().get(path).body == before
    expect refusal(admin().patch("/systems/2", `{"name":"W7XYZ"}`)) == "404 no_such_system"
  })
}

test "a system is removed with its sites, and no others" {
  with_server(() => {
    (path, other_path) = (set_up_system([420_100_000, 420_200_000]), set_up_system([420_100_000]))
    other = admin().get(other_path).body
    expect admin().delete(path).status() == 204
    expect refusal(admin().get(path)) == "404 no_such_system"
    expect refusal(admin().delete(path)) == "404 no_such_system"
    expect stored_settings().size == 1 and admin().get(other_path).body == other
  })
}
