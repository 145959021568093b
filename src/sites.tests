import json
import keys
import server/scenarios
import ./scenes { admin, refusal, set_up_system, site_json, system_json, test_keys, with_server }

with scenarios
with Keys, keys.KeyChecks = test_keys()

test "a new site copies the shared settings, and can't be given its own" {
  with_server(() => {
    path = set_up_system([420_100_000])
    _ = admin().patch(path, `{"output_hz":147000000,"offset_hz":600000,"tone_hz":88.5}`)
    details = `"location":"Mt. Erie","county":"Skagit","antenna":"Whip","link_path":"Dish"`
      + `,"link_hz":420200000`

    for setting in [`"input_hz":147600000`, `"offset_hz":600000`, `"tone_hz":88.5`] {
      expect admin().post("{path}/sites", "\{{details},{setting}\}").status() == 400
      expect admin().patch("{path}/sites/1", "\{{setting}\}").status() == 400
    }

    added = admin().post("{path}/sites", "\{{details}\}")
    expect added.status() == 201
    expect added.body
      == `{"id":2,`
        + details
        + `,"enabled":true,"needs_retuning":false,`
        + `"input_hz":147600000,"offset_hz":600000,"tone_hz":88.5}`
    expect admin().get(path).json_at("sites.1") == added.body
  })
}

test "two links can't share a frequency, unless they're in different systems" {
  with_server(() => {
    (path, other_path) = (set_up_system([420_100_000, 420_200_000]), set_up_system([420_300_000]))
    expect admin().patch("{path}/sites/2", `{"enabled":false,"link_hz":420200000}`).status() == 200
    expect refusal(admin().post("{path}/sites", site_json(420_200_000)))
      == "409 link_frequency_taken"
    expect refusal(admin().patch("{path}/sites/1", `{"link_hz":420200000}`))
      == "409 link_frequency_taken"
    expect admin().post("{other_path}/sites", site_json(420_200_000)).status() == 201

    expect admin().delete("{path}/sites/2").status() == 204
    expect admin().patch("{path}/sites/1", `{"link_hz":420200000}`).int_at("link_hz") == 420_200_000
  })
}

test "the last enabled site can't be disabled or removed" {
  with_server(() => {
    path = set_up_system([420_100_000, 420_200_000])
    expect admin().patch("{path}/sites/2", `{"enabled":false}`).status() == 200
    before = admin().get(path).body
    expect refusal(admin().patch("{path}/sites/1", `{"enabled":false}`)) == "409 no_enabled_site"
    expect refusal(admin().delete("{path}/sites/1")) == "409 no_enabled_site"
    expect admin().get(path).body == before

    expect admin().patch("{path}/sites/2", `{"enabled":true}`).status() == 200
    expect admin().delete("{path}/sites/1").status() == 204
    expect admin().get(path).int_at("sites.size") == 1
  })
}

test "a patch that leaves out `enabled` doesn't enable a site" {
  with_server(() => {
    path = set_up_system([420_100_000, 420_200_000])
    before = admin().patch("{path}/sites/2", `{"enabled":false}`).body
    after = admin().patch("{path}/sites/2", `{"antenna":"Whip"}`).body
    expect after == before.replace("Four dipoles", "Whip") and after.contains(`"enabled":false`)
  })
}

test "a site that needs retuning can't be enabled, and an enabled one can't need it" {
  with_server(() => {
    path = set_up_system([420_100_000, 420_200_000])
    site = "{path}/sites/2"
    expect refusal(admin().patch(site, `{"needs_retuning":true}`)) == "409 site_not_ready"
    expect admin().patch(site, `{"enabled":false,"needs_retuning":true}`).status() == 200
    expect admin().patch(site, `{"antenna":"Whip"}`).json_at("needs_retuning") == "true"
    expect admin().patch(path, `{"tone_hz":67.0}`).json_at("sites.1.needs_retuning") == "true"
    expect refusal(admin().patch(site, `{"enabled":true}`)) == "409 site_not_ready"
    expect admin().patch(site, `{"enabled":true,"needs_retuning":false}`).status() == 200
  })
}

test "a new site may need retuning only if it's disabled" {
  with_server(() => {
    path = set_up_system([420_100_000])
    enabled = site_json(420_200_000, needs_retuning: true)
    disabled = site_json(420_200_000, enabled: false, needs_retuning: true)
    expect refusal(admin().post("{path}/sites", enabled)) == "409 site_not_ready"
    expect admin().post("{path}/sites", disabled).json_at("needs_retuning") == "true"

    first = site_json(420_100_000)
    expect refusal(admin().post("/systems", system_json([first, enabled]))) == "409 site_not_ready"
    added = admin().post("/systems", system_json([first, disabled]))
    expect added.json_at("sites.1.needs_retuning") == "true"
  })
}

test "a site is only reached through its own system" {
  with_server(() => {
    (path, _) =
      (set_up_system([420_100_000, 420_200_000]), set_up_system([420_300_000, 420_400_000]))
    expect refusal(admin().patch("{path}/sites/3", `{"link_hz":420500000}`)) == "404 no_such_site"
    expect refusal(admin().delete("{path}/sites/3")) == "404 no_such_site"
    expect refusal(admin().delete("/systems/9/sites/3")) == "404 no_such_system"
    expect refusal(admin().post("/systems/9/sites", site_json(420_500_000))) == "404 no_such_system"
  })
}

test "a site that isn't there gets 404, even if the patch is malformed too" {
  with_server(() => {
    path = set_up_system([420_100_000])
    for patch in [`{"needs_retuning":null}`, `{"tone_hz":67.0}`, `[]`, `{`] {
      expect admin().patch("{path}/sites/1", patch).status() == 400
      expect refusal(admin().patch("{path}/sites/2", patch)) == "404 no_such_site"
      expect refusal(admin().patch("/systems/9/sites/1", patch)) == "404 no_such_system"
    }
  })
}

test "each text has 1 to 100 characters, and isn't blank" {
  with_server(() => {
    path = set_up_system([420_100_000])
    for field in ["name", "location", "county", "antenna", "link_path"] {
      target = if field == "name" { copy path } else { "{path}/sites/1" }
      for text in ["x", "é".repeat(100)] {
        expect admin().patch(target, json.object().put(field, text).finish()).text_at(field) == text
      }

      for text in ["", " \t\n", "\u{a0}", "a\u{0}b", "x".repeat(101)] {
        expect admin().patch(target, json.object().put(field, text).finish()).status() == 400
      }
    }
  })
}
