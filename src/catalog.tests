import keys { KeyChecks }
import server/scenarios
import ./scenes { add_member, coordinator, refusal, with_server }

with scenarios
with Keys, KeyChecks = scenes.fake_keys()

test "coordinators add areas, and members list them" {
  with_server(() => {
    ani = add_member("ani")
    expect ani.post("/areas", `{"name":"Tebet"}`).status() == 403
    expect coordinator().post("/areas", `{"name":"Tebet"}`).status() == 201
    expect refusal(coordinator().post("/areas", `{"name":"Tebet"}`)) == "name_taken"
    expect ani.get("/areas").json_at("items") == `[{"id":1,"name":"Tebet"}]`
  })
}
