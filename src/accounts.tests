import keys
import server/scenarios { anonymous }
import ./scenes { enroll, test_keys, with_server, with_token }

with scenarios
with Keys, keys.KeyChecks = test_keys()

test "only a trustee adds accounts" {
  with_server(() => {
    body = `{"name":"eve","role":"trustee"}`
    expect anonymous().post("/accounts", body).status() == 401
    expect with_token("eve", "a guess at someone's token").post("/accounts", body).status() == 401
    expect enroll("mel", "member").post("/accounts", body).status() == 403
    expect enroll("cora", "coordinator").post("/accounts", body).status() == 403
    expect enroll("tru", "trustee").post("/accounts", body).status() == 201
  })
}
