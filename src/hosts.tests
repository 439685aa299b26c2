import keys { KeyChecks }
import server/scenarios { Reply, TestClient }
import ./scenes {
  Town, add_area, add_member, coordinator, group_field, in_area_1, refusal, reply_to, try_join,
  try_merge, volunteer, with_one_host, with_server,
}

with scenarios
with Keys, KeyChecks = scenes.fake_keys()

test "a member volunteers once, in a real area" {
  with_server(() => {
    (hadi, tebet) = (add_member("hadi"), add_area("Tebet"))
    expect volunteer(hadi, 99, 20).status() == 400 and volunteer(hadi, tebet, 0).status() == 400
    expect volunteer(hadi, tebet, 20).status() == 201
    expect refusal(volunteer(hadi, tebet, 30)) == "already_a_host"
  })
}

test "a host is listed for themselves and for coordinators" {
  with_server(() => {
    hadi = add_member("hadi")
    _ = volunteer(hadi, add_area("Tebet"), 20)
    expect hadi.get("/hosts").text_at("items.0.address") == "Jalan hadi 1"
    expect coordinator().get("/hosts").int_at("items.0.capacity") == 20
    expect add_member("ani").get("/hosts").int_at("items.size") == 0
  })
}

// ## Changing an entry

// Opens a group that picks up on day 5.
fn open(town: Town, member: TestClient, units: Int) -> Int {
  town.open(member, in_area_1(units), 6)
}

fn set_capacity(caller: TestClient, capacity: Int) -> Reply {
  caller.patch("/hosts/1", json.object().put("capacity", capacity).finish())
}

fn entry() -> Text { coordinator().get("/hosts").json_at("items.0") }

fn notice_count(member: TestClient) -> Int { member.get("/notices").int_at("items.size") }

test "more room lets a merger go ahead, and nobody is told of it" {
  with_one_host(capacity: 25, scene: town => {
    citra = add_member("citra")
    _ = open(town, citra, 22)
    _ = volunteer(town.indah, town.tebet, 100)
    expect group_field(open(town, add_member("budi"), 6), "host_id") == "2"
    expect refusal(try_merge(1, 2)) == "no_room"

    changed = set_capacity(town.hadi, 28)
    expect changed.status() == 200 and changed.body == entry()
    expect changed.int_at("capacity") == 28 and changed.text_at("address") == "Jalan hadi 1"
    expect scenes.suggested() == "[1,2]"
    expect try_merge(1, 2).text_at("status") == "done"
    expect group_field(1, "units") == "28" and group_field(1, "host_id") == "1"
    expect notice_count(citra) == 0
  })
}

test "a capacity goes no lower than the host's open and placed groups, whoever asks" {
  with_one_host(town => {
    citra = add_member("citra")
    for units in [22, 6, 9] { _ = open(town, citra, units) }
    _ = coordinator().post("/groups/1/place", "")
    _ = coordinator().post("/groups/3/cancel", "")

    (caller, before) = (if each(true, false) { town.hadi } else { coordinator() }, entry())
    expect refusal(set_capacity(caller, 27)) == "no_room" and entry() == before
    expect set_capacity(caller, 28).int_at("capacity") == 28
    expect refusal(try_join(town.indah, 2, in_area_1(1))) == "no_room"
  })
}

test "more room doesn't give a host a group that has none, until a coordinator looks" {
  with_one_host(town => {
    _ = open(town, add_member("budi"), 6)
    _ = volunteer(town.indah, town.tebet, 5)
    _ = town.hadi.post("/hosts/1/leave", "")
    expect town.indah.patch("/hosts/2", `{"capacity":6}`).status() == 200
    expect group_field(1, "host_id") == "null"
    expect coordinator().post("/groups/1/find-host", "").int_at("host_id") == 2
  })
}

test "a waiting merger goes by the capacity that its host has at the yes" {
  with_one_host(town => {
    ani = add_member("ani")
    _ = open(town, ani, 22)
    _ = volunteer(town.indah, town.tebet, 200)
    _ = open(town, ani, 6)
    expect try_merge(1, 2).text_at("status") == "asking"

    // The merger holds no room, so it doesn't keep the capacity up.
    expect set_capacity(town.hadi, 22).status() == 200
    (capacity, outcome) = each((27, "outdated"), (28, "done"))
    expect set_capacity(town.hadi, capacity).status() == 200
    expect reply_to(ani, 1, true).text_at("status") == outcome
  })
}
