// Tests of the whole server: who may call it, and what happens when calls race, repeat or crash.
import tasks
import server/access_test { Customer }
import server/scenarios { anonymous }
import ./scenes { admin, enroll, set_up_system, site_json, system_json, test_keys, with_server }

with scenarios
with Keys, keys.KeyChecks = test_keys()

test "only a trustee changes a system, and a stranger sees nothing" {
  with_server(() => {
    path = set_up_system([1, 2])
    before = admin().get(path).body
    (mel, cora) = (enroll("mel", "member"), enroll("cora", "coordinator"))
    tru = enroll("tru", "trustee")
    writes: List<(Text, Text, Text)> = [
      ("POST", "/systems", system_json([site_json(1)])),
      ("PATCH", path, `{"tone_hz":67.0}`),
      ("POST", "{path}/sites", site_json(3)),
      ("PATCH", "{path}/sites/1", `{"enabled":false}`),
      ("DELETE", "{path}/sites/2", ""),
      ("DELETE", path, ""),
    ]

    for target in ["/systems", "/systems/1", "/listing.csv", "/accounts"] {
      expect anonymous().get(target).status() == 401
    }

    for (method, target, body) in writes {
      expect [anonymous(), mel, cora].map(client => client.call(method, target, body).status())
        == [401, 403, 403]
    }

    expect admin().get(path).body == before
    expect writes.map(((method, target, body)) => tru.call(method, target, body).status())
      == [201, 200, 201, 200, 204, 204]
  })
}

fn set_up_people(name: Str) -> Customer {
  (trustee, coordinator) = (enroll("{name} t", "trustee"), enroll("{name} c", "coordinator"))
  member = enroll("{name} m", "member")
  sites = [site_json(1, enabled: false), site_json(2), site_json(3)]
  id = trustee.post("/systems", system_json(sites, name)).int_at("id")
  _ = trustee.patch("/systems/{id}", `{"output_hz":146820000}`)
  Customer {
    people: [trustee, coordinator, member],
    refused: [
      (member, "POST PUT PATCH DELETE /*"),
      (coordinator, "POST PUT PATCH DELETE /*"),
      (member, "GET /listing.csv"),
    ],
  }
}

// This finds each route by itself, so it covers those that are added later.
test "each route asks for its role" {
  set_time_limit(5m)
  access_test.run(with_server, set_up_people, [:shared("/*")])
}

test "when the last two enabled sites are taken away at once, one stays" {
  with_server(() => {
    path = set_up_system([1, 2])
    statuses = tasks.map_index(2, at => match at {
      0 => admin().patch("{path}/sites/1", `{"enabled":false}`).status()
      else => admin().delete("{path}/sites/2").status()
    })

    expect statuses == [200, 409] or statuses == [409, 204]
    expect admin().get(path).body.count(`"enabled":true`) == 1
  })
}

test "when several sites ask for one link frequency at once, one gets it" {
  with_server(() => {
    path = set_up_system([1])
    statuses = tasks.map_index(4, _ => admin().post("{path}/sites", site_json(2)).status())
    expect statuses.sorted() == [201, 409, 409, 409]
  })
}

test "a new pair, a new tone and a new site that come at once are all kept, and agree" {
  with_server(() => {
    path = set_up_system([1])
    statuses = tasks.map_index(3, at => match at {
      0 => admin().patch(path, `{"output_hz":146820000}`).status()
      1 => admin().post("{path}/sites", site_json(2)).status()
      else => admin().patch(path, `{"tone_hz":67.0}`).status()
    })

    expect statuses == [200, 201, 200]
    shared = `"input_hz":146220000,"offset_hz":-600000,"tone_hz":67.0}`
    expect admin().get(path).body.count(shared) == 2
  })
}

test "a retry doesn't add a system twice, even if a reply is lost" {
  with_server(() => {
    (client, body) = (admin().with_header("idempotency-key", "k"), system_json([site_json(1)]))
    _ = simulate(only: [:lost_reply], () => client.post("/systems", body))
    expect client.post("/systems", body).status() == 201
    expect admin().get("/systems").int_at("items.size") == 1
  })
}

test "whatever fails during a change of pair, the system is all old or all new" {
  set_time_limit(5m)
  with_server(() => {
    path = set_up_system([1, 2, 3])
    before = admin().get(path).body
    after = before.replace("146940000", "146820000").replace("146340000", "146220000")
    reply = simulate(() => admin().patch(path, `{"output_hz":146820000}`))
    now = admin().get(path).body
    expect now == after or (now == before and reply.end is not :status(200))
  })
}
