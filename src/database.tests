import json
import keys
import sql
import server/scenarios
import server/test_db
import ./old_data { Release, insert_system }
import ./scenes {
  admin, listed, plan_json, refusal, set_up_system, test_keys, with_saved, with_server,
}

with scenarios
with Keys, keys.KeyChecks = test_keys()

// Returns whether the database saved a statement that didn't come from the server.
fn saves_by_hand(statement: Sql) -> Bool {
  with db.Pool = db.new_pool(), db.Db = test_db.of_scene() {
    db.transaction(tx => tx.execute(db.unchecked(statement))) catch _ { return false }
  }

  true
}

test "the database refuses an edit by hand that would put the sites out of step" {
  with_server(() => {
    path = set_up_system([420_100_000, 420_200_000])
    before = admin().get(path).body
    expect not saves_by_hand("update repeater set output_hz = 146820000")
    expect not saves_by_hand("update site set input_hz = input_hz + 1 where id = 2")
    expect not saves_by_hand("update site set offset_hz = 600000 where id = 2")
    expect not saves_by_hand("update site set tone_hz = 67.0 where id = 2")
    expect not saves_by_hand("update site set link_hz = 420100000 where id = 2")
    expect not saves_by_hand("update site set enabled = false")
    expect not saves_by_hand("update site set needs_retuning = true where id = 2")
    expect not saves_by_hand("delete from site")
    expect admin().get(path).body == before

    expect saves_by_hand("update site set enabled = false where id = 2")
  })
}

// The proofs say nothing of a system that's already invalid, so this rests on the check at each
// save.
test "a system that was given an unlisted tone by hand accepts only a change that mends it" {
  with_server(() => {
    path = set_up_system([420_100_000])
    expect saves_by_hand("""
      with changed as (update repeater set tone_hz = 100.1) update site set tone_hz = 100.1
      """)

    before = admin().get(path).body
    expect admin().patch("{path}/sites/1", `{"antenna":"Whip"}`).status() == 500
    expect admin().get(path).body == before

    expect admin().patch(path, `{"tone_hz":103.5}`).status() == 200
    expect admin().patch("{path}/sites/1", `{"antenna":"Whip"}`).status() == 200
  })
}

test "a plan that was made unlawful by hand never goes on the air, and can be dropped" {
  with_server(() => {
    path = set_up_system([420_100_000])
    _ = admin().put("{path}/plan", plan_json([]))
    expect saves_by_hand("update site set listed_link_hz = 447200000, ready = true")
    expect refusal(admin().post("{path}/plan/cutover", "")) == "409 link_on_repeater_pair"
    expect admin().patch("{path}/sites/1", `{"antenna":"Whip"}`).status() == 500
    expect refusal(admin().patch("{path}/plan/sites/1", `{"link_hz":447200000}`))
      == "409 link_on_repeater_pair"
    expect admin().delete("{path}/plan").status() == 204
    expect admin().patch("{path}/sites/1", `{"antenna":"Whip"}`).status() == 200
  })
}

test "a planned frequency that was put outside its limits by hand doesn't stop the listing" {
  with_server(() => {
    path = set_up_system([420_100_000])
    _ = admin().put("{path}/plan", plan_json([]))
    expect saves_by_hand("update plan set output_hz = 0")
    expect admin().get(path).status() == 500
    expect listed("planned_output_hz") == ["0"] and listed("planned_input_hz") == ["5000000"]
  })
}

fn count_in(county: Str) -> Int {
  admin().get("/systems?county={county.percent_encode()}").int_at("items.size")
}

test "the database refuses an edit by hand that would part a county from its key" {
  with_server(() => {
    _ = set_up_system([420_100_000])
    expect not saves_by_hand("update site set county = 'Pierce'")
    expect not saves_by_hand("update site set county_key = 'pierce'")
    expect not saves_by_hand("update site set county_key = 'King'")

    expect saves_by_hand("update site set county = ' Grays Harbor', county_key = 'grays harbor'")
    expect (count_in("GRAYS HARBOR"), count_in("King")) == (1, 0)
  })
}

test "the database refuses a key that an older build would make, and that no search would find" {
  with_server(() => {
    _ = set_up_system([420_100_000])
    for county in ["san  juan", "doña  ana", "san\u{a0}juan", "king\u{200b}", "mary\u{2019}s"] {
      expect not saves_by_hand("update site set county = {county}, county_key = {county}")
    }

    expect saves_by_hand("update site set county = 'San  Juan', county_key = 'san juan'")
  })
}

test "the database accepts the server's key for any county, and a search finds it" {
  with_server(() => {
    path = set_up_system([420_100_000])
    var printable_ascii = ""
    for byte in ' '..='~' { printable_ascii.push_char(Char(byte)) }
    for (county, searched) in [
      (printable_ascii[..], printable_ascii[..]),
      ("  St.  Mary's ", "ST.  MARY'S"),
      ("\tKing\n", "king"),
      ("\u{a0}King", "king"),           // a space that doesn't break
      ("\u{212a}ing", "king"),          // the Kelvin sign
      ("Don\u{303}a Ana", "DOÑA ANA"),  // an accent that's typed apart from its letter
    ] {
      changed = admin().patch("{path}/sites/1", json.object().put("county", county).finish())
      expect changed.text_at("county") == county and count_in(searched) == 1
    }
  })
}

test "a stale key that the database can't see blocks no edit, and is mended with its site" {
  with_server(() => {
    path = set_up_system([420_100_000, 420_200_000])
    expect saves_by_hand("update site set county = 'Doña Ana' where id = 2")
    expect admin().patch("{path}/sites/1", `{"antenna":"Whip"}`).status() == 200
    expect admin().patch("{path}/sites/2", `{}`).status() == 200
    expect count_in("doña ana") == 1
  })
}

test "an upgrade mends a key that was already stale" {
  saved = insert_system([420_100_000], county: "Pierce", county_key: "king")
  with_saved(Release.first.migrations(), [saved], () => {
    expect (count_in("Pierce"), count_in("King")) == (1, 0)
  })
}
