import keys { KeyChecks }
import server/scenarios { anonymous }
import ./scenes { add_member, coordinator, with_server }

with scenarios
with Keys, KeyChecks = scenes.fake_keys()

test "only coordinators hand out tokens, and a new token ends the last one" {
  with_server(() => {
    ani = add_member("ani")
    expect ani.get("/areas").status() == 200 and anonymous().get("/areas").status() == 401
    expect ani.post("/accounts", `{"name":"me","role":"coordinator"}`).status() == 403
    expect ani.post("/accounts/2/token", "").status() == 403
    expect coordinator().post("/accounts/2/token", "").status() == 201
    expect ani.get("/areas").status() == 401
  })
}
