// Tests of the whole server: who may call it, and what happens when calls race, repeat or crash.
import keys
import tasks
import server/access_test { Customer }
import server/request_search
import server/scenarios { anonymous, wait }
import server/test_db
import ./old_data { insert_system }
import ./scenes {
  admin, enroll, plan_json, set_up_system, site_json, system_json, test_keys, with_saved,
  with_server,
}

with scenarios
with Keys, keys.KeyChecks = test_keys()

test "only a trustee changes a system, and a stranger sees nothing" {
  with_server(() => {
    path = set_up_system([420_100_000, 420_200_000])
    before = admin().get(path).body
    (mel, cora) = (enroll("mel", "member"), enroll("cora", "coordinator"))
    tru = enroll("tru", "trustee")
    writes: List<(Text, Text, Text)> = [
      ("POST", "/systems", system_json([site_json(420_100_000)])),
      ("PATCH", path, `{"tone_hz":67.0}`),
      ("POST", "{path}/sites", site_json(420_300_000)),
      ("PATCH", "{path}/sites/1", `{"enabled":false}`),
      ("DELETE", "{path}/sites/2", ""),
      ("PUT", "{path}/plan", plan_json([])),
      ("PATCH", "{path}/plan/sites/4", `{"ready":true}`),
      ("POST", "{path}/plan/cutover", ""),
      ("PUT", "{path}/plan", plan_json([])),
      ("DELETE", "{path}/plan", ""),
      ("DELETE", path, ""),
    ]

    for target in ["/systems", "/systems/1", "/listing.csv", "/accounts"] {
      expect anonymous().get(target).status() == 401
    }

    for (method, target, body) in writes {
      expect [anonymous(), mel, cora].map(client => client.call(method, target, body).status())
        == [401, 403, 403]
    }

    expect admin().get(path).body == before
    expect writes.map(((method, target, body)) => tru.call(method, target, body).status())
      == [201, 200, 201, 200, 204, 200, 200, 200, 200, 204, 204]
  })
}

fn set_up_people(name: Str) -> Customer {
  (trustee, coordinator) = (enroll("{name} t", "trustee"), enroll("{name} c", "coordinator"))
  member = enroll("{name} m", "member")
  sites = [
    site_json(420_100_000, enabled: false, needs_retuning: true),
    site_json(420_200_000),
    site_json(420_300_000),
  ]
  added = trustee.post("/systems", system_json(sites, name))
  (id, site_id) = (added.int_at("id"), added.int_at("sites.1.id"))
  _ = trustee.patch("/systems/{id}", `{"output_hz":146820000,"tone_hz":103.5}`)
  _ = trustee.post(
    "/systems/{id}/sites",
    site_json(420_500_000, enabled: false, needs_retuning: true),
  )
  _ = trustee.put("/systems/{id}/plan", plan_json([(site_id, 420_400_000)]))
  _ = trustee.patch("/systems/{id}/sites/{site_id}", `{"link_hz":420600000}`)
  _ = trustee.patch("/systems/{id}/plan/sites/{site_id}", `{"link_hz":420700000,"ready":true}`)
  Customer {
    people: [trustee, coordinator, member],
    refused: [
      (member, "POST PUT PATCH DELETE /*"),
      (coordinator, "POST PUT PATCH DELETE /*"),
      (member, "GET /listing.csv"),
      (member, "GET /accounts/*"),
      (coordinator, "GET /accounts/*"),
    ],
  }
}

// This finds each route by itself, so it covers those that are added later.
test "each route asks for its role" {
  set_time_limit(5m)
  access_test.run(with_server, set_up_people, [:shared("/*")])
}

// Each seed takes about 18 s, so a thorough run has 16 of the 128.
type Seed = request_search.Seed where it < 16

test "no request panics, gets a 500 or breaks a rule" (seed: Seed) {
  set_time_limit(10m)
  request_search.run(with_server, seed, set_up_people)
}

// Returns how many repeaters and how many sites are stored.
fn row_counts() -> (Int, Int) {
  (test_db.rows("select id from repeater").size, test_db.rows("select id from site").size)
}

// Makes the calls together, and has the test run again with them in other orders.
fn at_once<T: Owned>(count: Size, call: concurrent fn(Int) -> T) -> List<T> {
  simulate(only: [], () => tasks.map_index(count, call))
}

test "when the last two enabled sites are taken away at once, one stays" {
  with_server(() => {
    path = set_up_system([420_100_000, 420_200_000])
    statuses = at_once(2, at => match at {
      0 => admin().patch("{path}/sites/1", `{"enabled":false}`).status()
      else => admin().delete("{path}/sites/2").status()
    })

    expect statuses == [200, 409] or statuses == [409, 204]
    expect admin().get(path).body.count(`"enabled":true`) == 1
  })
}

test "when several sites ask for one link frequency at once, one gets it" {
  with_server(() => {
    path = set_up_system([420_100_000])
    statuses = at_once(4, _ => admin().post("{path}/sites", site_json(420_200_000)).status())
    expect statuses.sorted() == [201, 409, 409, 409]
  })
}

test "when a new pair and a link ask for one frequency at once, one gets it" {
  with_server(() => {
    path = set_up_system([420_100_000])
    statuses = at_once(3, at => match at {
      0 => admin().patch(path, `{"output_hz":146820000}`).status()
      1 => admin().post("{path}/sites", site_json(146_220_000)).status()
      else => admin().patch("{path}/sites/1", `{"link_hz":146820000}`).status()
    })

    expect statuses == [200, 409, 409] or statuses == [409, 201, 200]
  })
}

test "when a plan and a link ask for one frequency at once, one gets it" {
  with_server(() => {
    path = set_up_system([420_100_000])
    statuses = at_once(3, at => match at {
      0 => admin().put("{path}/plan", plan_json([])).status()
      1 => admin().post("{path}/sites", site_json(442_200_000)).status()
      else => admin().patch("{path}/sites/1", `{"link_hz":447200000}`).status()
    })

    expect statuses == [200, 409, 409] or statuses == [409, 201, 200]
  })
}

test "when several sites ask for one planned link at once, one gets it, and only that is marked" {
  with_server(() => {
    path = set_up_system([420_100_000, 420_200_000, 420_300_000])
    expect admin().put("{path}/plan", plan_json([])).status() == 200
    statuses = at_once(3, at => match at {
      2 => admin().patch("{path}/sites/3", `{"link_hz":420400000}`).status()
      else =>
        admin().patch("{path}/plan/sites/{at + 1}", `{"link_hz":420400000,"ready":true}`).status()
    })

    expect statuses.sorted() == [200, 409, 409]
    now = admin().get(path)
    for at, status in statuses {
      expect (now.int_at("plan.sites.{at}.link_hz") == 420_400_000) == (status == 200)
      expect now.json_at("plan.sites.{at}.ready") == "{status == 200 and at != 2}"
    }
  })
}

test "a new pair, a new tone and a new site that come at once are all kept, and agree" {
  with_server(() => {
    path = set_up_system([420_100_000])
    statuses = at_once(3, at => match at {
      0 => admin().patch(path, `{"output_hz":146820000}`).status()
      1 => admin().post("{path}/sites", site_json(420_200_000)).status()
      else => admin().patch(path, `{"tone_hz":67.0}`).status()
    })

    expect statuses == [200, 201, 200]
    shared = `"input_hz":146220000,"offset_hz":-600000,"tone_hz":67.0}`
    expect admin().get(path).body.count(shared) == 2
  })
}

test "a system that's read while it changes is all old or all new" {
  with_server(() => {
    path = set_up_system([420_100_000, 420_200_000])
    targets: List<Text> = [path, "/listing.csv"]
    before = targets.map(target => admin().get(target).body)
    seen = at_once(3, at => match at {
      0 => admin().patch(path, `{"output_hz":146820000}`).body
      else => admin().get(targets[at - 1]).body
    })

    for at, target in targets {
      after = admin().get(target).body
      expect after != before[at] and (seen[at + 1] == before[at] or seen[at + 1] == after)
    }
  })
}

test "a site that's added as its system is removed isn't left behind" {
  with_server(() => {
    path = set_up_system([420_100_000])
    statuses = at_once(2, at => match at {
      0 => admin().delete(path).status()
      else => admin().post("{path}/sites", site_json(420_200_000)).status()
    })

    expect statuses == [204, 201] or statuses == [204, 404]
    expect row_counts() == (0, 0)
  })
}

// System 1 has a plan that swaps its two links, and both sites are ready.
fn set_up_cutover() {
  path = set_up_system([420_100_000, 420_200_000])
  _ = admin().put("{path}/plan", plan_json([(1, 420_200_000), (2, 420_100_000)]))
  for id in [1, 2] {
    expect admin().patch("{path}/plan/sites/{id}", `{"ready":true}`).status() == 200
  }
}

test "of two cutovers at once, one is done" {
  with_server(() => {
    set_up_cutover()
    statuses = at_once(2, _ => admin().post("/systems/1/plan/cutover", "").status())
    expect statuses.sorted() == [200, 404]
    expect admin().get("/systems/1").int_at("sites.0.link_hz") == 420_200_000
  })
}

test "a cutover that races a new plan never puts on the air what the sites weren't marked for" {
  with_server(() => {
    set_up_cutover()
    statuses = at_once(2, at => match at {
      0 => admin().post("/systems/1/plan/cutover", "").status()
      else => admin().put("/systems/1/plan", plan_json([], tone_hz: "71.9")).status()
    })

    now = admin().get("/systems/1")
    expect statuses == [200, 200] or statuses == [409, 200]
    expect now.json_at("tone_hz") == if statuses[0] == 200 { "67.0" } else { "100.0" }
    expect now.json_at("plan.tone_hz") == "71.9" and not now.contains(`"ready":true`)
  })
}

test "a cutover that races a new planned link never puts that link on the air" {
  with_server(() => {
    set_up_cutover()
    statuses = at_once(2, at => match at {
      0 => admin().post("/systems/1/plan/cutover", "").status()
      else => admin().patch("/systems/1/plan/sites/1", `{"link_hz":420400000}`).status()
    })

    expect statuses == [200, 404] or statuses == [409, 200]
    expect admin().get("/systems/1").int_at("sites.0.link_hz")
      == if statuses[0] == 200 { 420_200_000 } else { 420_100_000 }
  })
}

test "a cutover that races a new tone never undoes it" {
  with_server(() => {
    set_up_cutover()
    statuses = at_once(2, at => match at {
      0 => admin().post("/systems/1/plan/cutover", "").status()
      else => admin().patch("/systems/1", `{"tone_hz":103.5}`).status()
    })

    expect statuses == [200, 200] or statuses == [409, 200]
    expect admin().get("/systems/1").json_at("tone_hz") == "103.5"
  })
}

test "a site that's flagged as the cutover comes stays flagged" {
  with_server(() => {
    set_up_cutover()
    statuses = at_once(2, at => match at {
      0 => admin().post("/systems/1/plan/cutover", "").status()
      else =>
        admin().patch("/systems/1/sites/2", `{"enabled":false,"needs_retuning":true}`).status()
    })

    expect statuses == [200, 200]
    expect admin().get("/systems/1").json_at("sites.1.needs_retuning") == "true"
  })
}

test "a site that's enabled as the cutover comes either holds it up or stays disabled" {
  with_server(() => {
    set_up_cutover()
    expect admin().post("/systems/1/sites", site_json(420_300_000, enabled: false)).status() == 201
    statuses = at_once(2, at => match at {
      0 => admin().post("/systems/1/plan/cutover", "").status()
      else => admin().patch("/systems/1/sites/3", `{"enabled":true}`).status()
    })

    expect statuses == [200, 409] or statuses == [409, 200]
  })
}

fn accounts_and_tones() -> List<List<Text?>> {
  test_db.rows("select name from account union all select tone_hz::text from repeater order by 1")
}

// The simulation holds up one statement or another, so the removal comes partway through the write.
test "once a trustee's removal is answered, nothing that they sent is saved" {
  set_time_limit(5m)
  (method, target, body): (Text, Text, Text) = each(
    ("POST", "/accounts", `{"name":"back again","role":"trustee"}`),
    ("PATCH", "/systems/1", `{"tone_hz":67.0}`),
  )

  with_server(() => {
    _ = set_up_system([420_100_000])
    leaver = enroll("leaver", "trustee")
    (at_removal, _) = simulate(
      only: [:slow],
      () => tasks.all(
        () => {
          wait(100ms)
          if admin().delete("/accounts/1").end is :status(204) {
            accounts_and_tones()
          } else {
            none
          }
        },
        () => leaver.call(method, target, body),
      ),
    )

    expect at_removal is none or at_removal == accounts_and_tones()
  })
}

test "when two trustees remove each other at once, one stays" {
  with_server(() => {
    trustees = [enroll("ann", "trustee"), enroll("bob", "trustee")]
    statuses = at_once(2, at => trustees[at].delete("/accounts/{2 - at}").status())
    expect statuses.sorted() == [204, 401]
    expect admin().get("/accounts").int_at("items.size") == 1
  })
}

test "when several systems ask for the last of the 200 places at once, one gets it" {
  all_but_one = List.filled(199, insert_system([420_100_000]))
  with_saved(database.Migrations.steps, all_but_one, () => {
    statuses =
      at_once(3, _ => admin().post("/systems", system_json([site_json(420_100_000)])).status())
    expect statuses.sorted() == [201, 409, 409] and row_counts() == (200, 200)
  })
}

test "a retry doesn't add a system twice, even if a reply is lost" {
  with_server(() => {
    (client, body) =
      (admin().with_header("idempotency-key", "k"), system_json([site_json(420_100_000)]))
    _ = simulate(only: [:lost_reply], () => client.post("/systems", body))
    expect client.post("/systems", body).status() == 201
    expect admin().get("/systems").int_at("items.size") == 1
  })
}

test "whatever fails during a change of pair, the system is all old or all new" {
  set_time_limit(5m)
  with_server(() => {
    path = set_up_system([420_100_000, 420_200_000, 420_300_000])
    before = admin().get(path).body
    after = before.replace("146940000", "146820000").replace("146340000", "146220000")
    reply = simulate(() => admin().patch(path, `{"output_hz":146820000}`))
    now = admin().get(path).body
    expect now == after or (now == before and reply.end is not :status(200))
  })
}

test "whatever fails as a planned link is sent with a mark, both are saved or neither is" {
  set_time_limit(5m)
  with_server(() => {
    path = set_up_system([420_100_000])
    before = admin().put("{path}/plan", plan_json([])).body
    after = before.replace(`420100000,"ready":false`, `420400000,"ready":true`)
    reply =
      simulate(() => admin().patch("{path}/plan/sites/1", `{"link_hz":420400000,"ready":true}`))
    now = admin().get(path).body
    expect after != before and (now == after or (now == before and reply.end is not :status(200)))
  })
}

test "whatever fails during a cutover, it's done whole or not at all" {
  set_time_limit(5m)
  with_server(() => {
    set_up_cutover()
    before = admin().get("/systems/1").body
    reply = simulate(() => admin().post("/systems/1/plan/cutover", ""))
    now = admin().get("/systems/1")
    if now.body == before {
      expect reply.end is not :status(200)
    } else {
      expect now.json_at("plan") == "null" and now.int_at("output_hz") == 442_200_000
      expect now.body.count(`"input_hz":447200000,"offset_hz":5000000,"tone_hz":67.0}`) == 2
      expect (now.int_at("sites.0.link_hz"), now.int_at("sites.1.link_hz"))
        == (420_200_000, 420_100_000)
    }
  })
}

test "whatever fails as a system is added, it's saved whole or not at all" {
  set_time_limit(5m)
  with_server(() => {
    reply = simulate(() => admin()
      .post("/systems", system_json([site_json(420_100_000), site_json(420_200_000)])))
    counts = row_counts()
    expect counts == (1, 2) or (counts == (0, 0) and reply.end is not :status(201))
  })
}

test "whatever fails as a system is removed, it goes whole or not at all" {
  set_time_limit(5m)
  with_server(() => {
    path = set_up_system([420_100_000, 420_200_000])
    reply = simulate(() => admin().delete(path))
    counts = row_counts()
    expect counts == (0, 0) or (counts == (1, 2) and reply.end is not :status(204))
  })
}
