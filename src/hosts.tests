import keys { KeyChecks }
import server/scenarios
import ./scenes { add_area, add_member, coordinator, refusal, volunteer, with_server }

with scenarios
with Keys, KeyChecks = scenes.fake_keys()

test "a member volunteers once, in a real area" {
  with_server(() => {
    (hadi, tebet) = (add_member("hadi"), add_area("Tebet"))
    expect volunteer(hadi, 99, 20).status() == 400 and volunteer(hadi, tebet, 0).status() == 400
    expect volunteer(hadi, tebet, 20).status() == 201
    expect refusal(volunteer(hadi, tebet, 30)) == "already_a_host"
  })
}

test "a host is listed for themselves and for coordinators" {
  with_server(() => {
    hadi = add_member("hadi")
    _ = volunteer(hadi, add_area("Tebet"), 20)
    expect hadi.get("/hosts").text_at("items.0.address") == "Jalan hadi 1"
    expect coordinator().get("/hosts").int_at("items.0.capacity") == 20
    expect add_member("ani").get("/hosts").int_at("items.size") == 0
  })
}
