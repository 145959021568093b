import json
import keys
import tasks
import server/scenarios { anonymous, wait }
import ./scenes { admin, enroll, test_keys, with_server, with_token }

with scenarios
with Keys, keys.KeyChecks = test_keys()

test "only a trustee adds accounts" {
  with_server(() => {
    body = `{"name":"eve","role":"trustee"}`
    expect anonymous().post("/accounts", body).status() == 401
    expect with_token("eve", "a guess at someone's token").post("/accounts", body).status() == 401
    expect enroll("mel", "member").post("/accounts", body).status() == 403
    expect enroll("cora", "coordinator").post("/accounts", body).status() == 403
    expect enroll("tru", "trustee").post("/accounts", body).status() == 201
  })
}

test "a removed account's token stops working" {
  with_server(() => {
    (tru, mel) = (enroll("tru", "trustee"), enroll("mel", "member"))
    expect tru.get("/accounts").json_at("items")
      == `[{"id":1,"name":"tru","role":"trustee"},{"id":2,"name":"mel","role":"member"}]`
    expect mel.get("/accounts").status() == 403
    expect mel.delete("/accounts/1").status() == 403

    expect admin().delete("/accounts/1").status() == 204
    expect tru.get("/accounts").status() == 401
    expect admin().delete("/accounts/1").status() == 404
    expect admin().get("/accounts").int_at("items.size") == 1
  })
}

test "an account outlives the trustee who added it" {
  with_server(() => {
    tru = enroll("tru", "trustee")
    token = tru.post("/accounts", `{"name":"cora","role":"coordinator"}`).text_at("token")
    expect admin().delete("/accounts/1").status() == 204
    expect tru.get("/listing.csv").status() == 401
    expect with_token("cora", token).get("/listing.csv").status() == 200
  })
}

test "an account has one of the three roles, and a name of 1 to 100 characters that may be blank" {
  with_server(() => {
    for (name, role, status) in [
      (" ", "member", 201),
      ("x".repeat(100), "member", 201),
      ("", "member", 400),
      ("x".repeat(101), "member", 400),
      ("Ann", "admin", 400),
    ] {
      body = json.object().put("name", name).put("role", role).finish()
      expect admin().post("/accounts", body).status() == status
    }
  })
}

test "a trustee who is removed can't get back in by finishing a request that had begun" {
  with_server(() => {
    leaver = enroll("leaver", "trustee").with_slow_body(1s)
    statuses = tasks.map_index(2, at => match at {
      0 => leaver.post("/accounts", `{"name":"back again","role":"trustee"}`).status()
      else => {
        wait(500ms)
        admin().delete("/accounts/1").status()
      }
    })

    expect statuses == [401, 204]
    expect admin().get("/accounts").json_at("items") == "[]"
  })
}
