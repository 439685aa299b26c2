import keys { KeyChecks }
import server/scenarios { anonymous }
import ./scenes { add_member, coordinator, with_server }

with scenarios
with Keys, KeyChecks = scenes.fake_keys()

test "only coordinators hand out tokens, and a new token ends the last one" {
  with_server(() => {
    ani = add_member("ani")
    expect ani.get("/areas").status() == 200 and anonymous().get("/areas").status() == 401
    expect ani.post("/accounts", `{"name":"me","role":"coordinator"}`).status() == 403
    expect ani.post("/accounts/2/token", "").status() == 403
    expect coordinator().post("/accounts/2/token", "").status() == 201
    expect ani.get("/areas").status() == 401
  })
}

test "the first coordinator isn't given a second token, which would outlast a new ADMIN_TOKEN" {
  with_server(() => {
    expect scenes.refusal(coordinator().post("/accounts/1/token", "")) == "token_is_a_setting"
    expect coordinator().get("/shortfalls").status() == 200
  })
}
