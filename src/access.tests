// Tests that tokens stay secret, and that nobody learns what their role may not see.
import keys
import server/scenarios { anonymous, checkpoint, set_peer }
import server/two_worlds
import ./scenes {
  admin, admin_token, enroll, set_up_system, site_json, system_json, test_keys, with_server,
  with_token,
}

with scenarios
with Keys, keys.KeyChecks = test_keys()

test "nobody outside the club can tell that a system was added, even someone who has left" {
  set_time_limit(5m)
  two_worlds.run(with_server, worlds => {
    (mel, former) = (enroll("mel", "member"), enroll("former", "trustee"))
    expect admin().delete("/accounts/2").status() == 204
    _ = worlds.secretly(
      owner: mel,
      outsiders: [anonymous(), former],
      () => admin().post("/systems", system_json([site_json(420_100_000)])),
    )

    worlds.also_get(["/systems?county=King"])
  })
}

test "only a trustee can tell that an account was added" {
  set_time_limit(5m)
  two_worlds.run(with_server, worlds => {
    // The outsiders copy this request, since they couldn't guess a link that's in a band.
    _ = admin().post("{set_up_system([420_100_000])}/sites", site_json(420_200_000))
    outsiders = [enroll("mel", "member"), enroll("cora", "coordinator"), anonymous()]
    _ = worlds.secretly(
      owner: admin(),
      outsiders,
      () => admin().post("/accounts", `{"name":"Ann Example","role":"member"}`),
    )
  })
}

test "a token is shown once, and is never stored or logged" {
  with_server(() => {
    since = checkpoint()
    (trustee, body) =
      (admin().with_header("idempotency-key", "k"), `{"name":"Ann Example","role":"member"}`)
    token = trustee.post("/accounts", body).text_at("token")
    repeat = trustee.post("/accounts", body)
    expect repeat.status() == 409 and not repeat.contains(token)
    expect not admin().get("/accounts").contains(token)

    // It's used, refused, mistyped, and sent while the database is down.
    ann = with_token("ann", token)
    expect ann.get("/systems").status() == 200
    expect ann.get("/accounts").status() == 403
    expect with_token("ann", "{token}x").get("/systems").status() == 401
    set_peer("sql", :down)
    expect [ann, admin()].map(client => client.get("/systems").status()) == [503, 503]

    // The name shows that a text which is saved would be found.
    since.check_places_reached(
      [("a name", "Ann Example"), ("a token", token), ("ADMIN_TOKEN", admin_token)],
      """
        a name: peer sql
        a token: nowhere
        ADMIN_TOKEN: nowhere
        """,
    )
  })
}

test "a trustee who has been removed can't repeat a write to see its reply again" {
  with_server(() => {
    former = enroll("former", "trustee").with_header("idempotency-key", "k")
    body = system_json([site_json(420_100_000)])
    expect former.post("/systems", body).status() == 201
    expect admin().delete("/accounts/1").status() == 204
    expect former.post("/systems", body).status() == 401
  })
}
