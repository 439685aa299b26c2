import keys { KeyChecks }
import tasks
import server/scenarios { Reply, TestClient }
import ./scenes {
  Town, add_area, add_member, coordinator, group_field, in_area_1, refusal, reply_to, try_join,
  try_merge, volunteer, with_one_host, with_server, kinds, listed, addresses, merger_field,
  notice_count,
}

with scenarios
with Keys, KeyChecks = scenes.fake_keys()

test "a member volunteers once, in a real area" {
  with_server(() => {
    (hadi, tebet) = (add_member("hadi"), add_area("Tebet"))
    expect volunteer(hadi, 99, 20).status() == 400 and volunteer(hadi, tebet, 0).status() == 400
    expect volunteer(hadi, tebet, 20).status() == 201
    expect refusal(volunteer(hadi, tebet, 30)) == "already_a_host"
  })
}

test "a host is listed for themselves and for coordinators" {
  with_server(() => {
    hadi = add_member("hadi")
    _ = volunteer(hadi, add_area("Tebet"), 20)
    expect hadi.get("/hosts").text_at("items.0.address") == "Jalan hadi 1"
    expect coordinator().get("/hosts").int_at("items.0.capacity") == 20
    expect add_member("ani").get("/hosts").int_at("items.size") == 0
  })
}

// ## Changing an entry

fn set_capacity(caller: TestClient, capacity: Int) -> Reply {
  caller.patch("/hosts/1", json.object().put("capacity", capacity).finish())
}

fn set_address(caller: TestClient, address: Str = "Jalan Melati 8") -> Reply {
  caller.patch("/hosts/1", json.object().put("address", address).finish())
}

fn entry() -> Text { coordinator().get("/hosts").json_at("items.0") }

test "more room lets a merger go ahead, and nobody is told of it" {
  with_one_host(capacity: 25, scene: town => {
    citra = add_member("citra")
    _ = town.open(citra, in_area_1(22))
    _ = volunteer(town.indah, town.tebet, 100)
    expect group_field(town.open(add_member("budi"), in_area_1(6)), "host_id") == "2"
    expect refusal(try_merge(1, 2)) == "no_room"

    changed = set_capacity(town.hadi, 28)
    expect changed.status() == 200 and changed.body == entry()
    expect changed.int_at("capacity") == 28 and changed.text_at("address") == "Jalan hadi 1"
    expect scenes.suggested() == "[1,2]"
    expect try_merge(1, 2).text_at("status") == "done"
    expect group_field(1, "units") == "28" and group_field(1, "host_id") == "1"
    expect notice_count(citra) == 0
  })
}

test "a capacity goes no lower than the host's open and placed groups, whoever asks" {
  with_one_host(town => {
    citra = add_member("citra")
    for units in [22, 6, 9] { _ = town.open(citra, in_area_1(units)) }
    _ = coordinator().post("/groups/1/place", "")
    _ = coordinator().post("/groups/3/cancel", "")

    (caller, before) = (if each(true, false) { town.hadi } else { coordinator() }, entry())
    expect refusal(set_capacity(caller, 27)) == "no_room" and entry() == before
    expect set_capacity(caller, 28).int_at("capacity") == 28
    expect refusal(try_join(town.indah, 2, in_area_1(1))) == "no_room"
  })
}

test "more room doesn't give a host a group that has none, until a coordinator looks" {
  with_one_host(town => {
    _ = town.open(add_member("budi"), in_area_1(6))
    _ = volunteer(town.indah, town.tebet, 5)
    _ = town.hadi.post("/hosts/1/leave", "")
    expect town.indah.patch("/hosts/2", `{"capacity":6}`).status() == 200
    expect group_field(1, "host_id") == "null"
    expect coordinator().post("/groups/1/find-host", "").int_at("host_id") == 2
  })
}

test "a waiting merger goes through if its host kept room for it, and more room doesn't revive it" {
  with_one_host(town => {
    ani = add_member("ani")
    _ = town.open(ani, in_area_1(22))
    _ = volunteer(town.indah, town.tebet, 200)
    _ = town.open(ani, in_area_1(6))
    expect try_merge(1, 2).text_at("status") == "asking"

    // The merger holds no room, so it doesn't keep the capacity up.
    (capacity, status, outcome) =
      each((22, 404, "outdated"), (27, 404, "outdated"), (28, 200, "done"))
    expect set_capacity(town.hadi, capacity).status() == 200
    expect set_capacity(town.hadi, 29).status() == 200
    expect reply_to(ani, 1, true).status() == status
    expect merger_field(1, "status") == "\"{outcome}\""
  })
}

// The first is decided by `mergers.needs_more_than`, and the second by `merging.room_left`.
test "a lowered capacity ends a waiting merger just if it couldn't be started again" {
  with_one_host(town => {
    // Group 1 is ready, so the merger has to be at Hadi's. Only group 3 isn't there yet.
    ani = add_member("ani")
    for units in [22, 3] { _ = town.open(ani, in_area_1(units)) }
    _ = volunteer(town.indah, town.tebet, 200)
    _ = town.open(ani, in_area_1(6))
    expect scenes.try_merge_all([1, 2, 3]).text_at("status") == "asking"

    capacity = each(30, 31)
    expect set_capacity(town.hadi, capacity).status() == 200
    was_waiting = coordinator().post("/mergers/1/cancel", "").status() == 200
    expect was_waiting == (capacity == 31)
    expect was_waiting == (scenes.try_merge_all([1, 2, 3]).status() == 201)
  })
}

// Groups 1 and 2 have 10 units each, at Hadi's and at Indah's. Their merger would be at Hadi's, and
// is waiting for Ani.
fn with_merger_at_hadis(scene: fn(Town, TestClient)) {
  with_one_host(town => {
    ani = add_member("ani")
    _ = town.newcomer(in_area_1(8))
    _ = volunteer(town.indah, town.tebet, 200)
    _ = town.newcomer(in_area_1(8))
    for id in [1, 2] {
      expect try_join(ani, id, in_area_1(2)).int_at("host_id") == id
    }

    merger = try_merge(1, 2)
    expect merger.text_at("status") == "asking" and merger.int_at("host_id") == 1
    scene(town, ani)
  })
}

test "a capacity that leaves no room for a waiting merger ends it at once, so another is suggested" {
  with_merger_at_hadis((town, ani) => {
    expect set_capacity(town.hadi, 20).status() == 200 and merger_field(1, "status") == `"asking"`
    expect set_capacity(town.hadi, 19).status() == 200 and merger_field(1, "status") == `"outdated"`
    expect merger_field(1, "reason") == `"no_room"`
    expect ani.get("/questions").int_at("items.size") == 0
    expect listed(ani, "/orders", "units") == "2 2" and kinds(ani) == ""
    expect scenes.suggested() == "[1,2]"
    expect coordinator().get("/products/1/suggestions").int_at("items.0.host_id") == 2
  })
}

test "a capacity that's too low is refused for the units that the host already has" {
  with_merger_at_hadis((town, _) => {
    refused = set_capacity(town.hadi, 9)
    expect refusal(refused) == "no_room" and merger_field(1, "status") == `"asking"`
    expect refused.contains("below the units that this host already has")
  })
}

test "a merger whose host fills up with other orders waits until one of its groups changes" {
  with_merger_at_hadis((town, _) => {
    expect town.try_open(add_member("dewi"), in_area_1(190)).int_at("host_id") == 2
    expect town.try_open(add_member("eko"), in_area_1(81)).int_at("host_id") == 1
    expect merger_field(1, "status") == `"asking"`
    expect set_address(town.hadi).status() == 200 and merger_field(1, "status") == `"asking"`

    expect try_join(add_member("fitri"), 1, in_area_1(1)).status() == 201
    expect merger_field(1, "status") == `"outdated"` and merger_field(1, "reason") == `"no_room"`
  })
}

test "a lowered capacity ends just the mergers that don't fit at that host's, each judged alone" {
  with_one_host(town => {
    ani = add_member("ani")
    for _ in 0..2 { _ = town.open(ani, in_area_1(10)) }
    _ = volunteer(town.indah, town.tebet, 200)
    for units in [3, 4, 5, 5] { _ = town.open(ani, in_area_1(units)) }
    for (one, other) in [(1, 3), (2, 4), (5, 6)] { _ = try_merge(one, other) }
    expect listed(coordinator(), "/mergers", "host_id") == "2 1 1"

    expect set_capacity(coordinator(), 24).status() == 200
    expect listed(coordinator(), "/mergers", "status") == `"asking" "asking" "asking"`
    expect set_capacity(coordinator(), 23).status() == 200
    expect listed(coordinator(), "/mergers", "status") == `"asking" "outdated" "asking"`
  })
}

// ## A new address

test "a host corrects their address and keeps their groups, and each order gets one notice" {
  with_one_host(town => {
    (citra, budi) = (add_member("citra"), add_member("budi"))
    _ = coordinator().post("/groups/{town.open(citra, in_area_1(22))}/place", "")
    _ = try_join(citra, town.open(budi, in_area_1(6)), in_area_1(2))

    // The second time, nothing is different.
    for _ in 0..2 {
      changed = set_address(town.hadi)
      expect changed.status() == 200 and changed.body == entry()
      expect changed.body
        == `{"id":1,"member_id":2,"area_id":1,"address":"Jalan Melati 8","capacity":100}`
      for id in [1, 2] {
        expect group_field(id, "host_id") == "1" and group_field(id, "host_left_at") == "null"
      }

      expect addresses(citra) == `"Jalan Melati 8" "Jalan Melati 8"`
      expect addresses(budi) == `"Jalan Melati 8"`
      expect kinds(citra) == `"new_address" "new_address" "placed"`
      expect kinds(budi) == `"new_address"` and kinds(town.hadi) == ""
    }

    expect listed(citra, "/notices", "new_terms.group_id") == "2 1 1"
    for field in ["old_terms", "new_terms"] {
      expect listed(budi, "/notices", field)
        == `{"group_id":2,"units":6,"unit_price":70000,"pickup_on":"2027-03-06","host_id":1,"area_id":1}`
    }

    expect set_address(town.hadi, "jalan Melati 8").status() == 200 and notice_count(budi) == 2
  })
}

test "nobody is told of a new address if their group is canceled, or at another host's" {
  with_one_host(town => {
    (citra, budi) = (add_member("citra"), add_member("budi"))
    _ = coordinator().post("/groups/{town.open(budi, in_area_1(6))}/cancel", "")
    _ = town.indah.post("/hosts", `{"area_id":1,"address":"Jalan Mawar 1","capacity":200}`)
    expect group_field(town.open(citra, in_area_1(6)), "host_id") == "2"

    expect set_address(coordinator()).text_at("address") == "Jalan Melati 8"
    expect kinds(budi) == `"canceled"` and kinds(citra) == ""
    expect addresses(budi) == "null" and addresses(citra) == `"Jalan Mawar 1"`
  })
}

test "address and capacity change together, and whoever joins later isn't told" {
  with_one_host(town => {
    (citra, budi) = (add_member("citra"), add_member("budi"))
    _ = town.open(citra, in_area_1(22))
    changed = town.hadi.patch("/hosts/1", `{"address":"Jalan Melati 8","capacity":30}`)
    expect changed.text_at("address") == "Jalan Melati 8" and changed.int_at("capacity") == 30

    expect refusal(try_join(budi, 1, in_area_1(9))) == "no_room"
    expect try_join(budi, 1, in_area_1(8)).status() == 201
    expect addresses(budi) == `"Jalan Melati 8"`
    expect kinds(budi) == "" and kinds(citra) == `"new_address"`
  })
}

test "a new address doesn't disturb a waiting merger" {
  with_one_host(town => {
    ani = add_member("ani")
    for name in ["budi", "citra"] {
      _ = try_join(ani, town.open(add_member(name), in_area_1(6)), in_area_1(2))
    }

    expect try_merge(1, 2).text_at("status") == "asking"
    expect set_address(town.hadi).status() == 200
    expect merger_field(1, "status") == `"asking"`
    expect reply_to(ani, 1, true).text_at("status") == "done"
    expect listed(ani, "/orders", "units") == "4" and addresses(ani) == `"Jalan Melati 8"`
  })
}

// ## Changes that are refused

test "only a valid change, by a current host or a coordinator, alters an entry" {
  with_one_host(town => {
    (budi, before) = (add_member("budi"), entry())
    _ = town.open(budi, in_area_1(6))
    _ = volunteer(town.indah, town.menteng, 20)
    invalid: List<Text> = [
      `{"capacity":10001}`,
      `{"address":""}`,
      `{"address":null}`,
      `{"capacity":null}`,
      `{"area_id":1}`,
      `{"area_id":null}`,
      `{"id":1}`,
      `{"address":"Jalan Melati 8","capacity":0}`,
      `{"address":"Jalan\u0000Melati"}`,
      `{"address":{}}`,
      `{"capacity":"30"}`,
      json.object().put("address", "é".repeat(501)).finish(),
      "null",
      "[]",
      "",
    ]

    for body in invalid { expect town.hadi.patch("/hosts/1", body).status() == 400 }
    for other in [budi, town.indah] { expect set_address(other).status() == 404 }
    expect refusal(town.hadi.patch("/hosts/1", `{"address":"Jalan Melati 8","capacity":5}`))
      == "no_room"
    expect town.hadi.patch("/hosts/1", "\{}").body == before
    expect entry() == before and kinds(budi) == ""

    largest = json.object().put("address", "é".repeat(500)).put("capacity", 10_000).finish()
    expect town.hadi.patch("/hosts/1", largest).status() == 200

    // Volunteering again makes another entry.
    _ = town.hadi.post("/hosts/1/leave", "")
    _ = volunteer(town.hadi, town.tebet, 20)
    for caller in [town.hadi, coordinator()] {
      for body in [`{"address":"Jalan Melati 8"}`, `{}`, `{"capacity":0}`] {
        expect caller.patch("/hosts/1", body).status() == 404
      }
    }
  })
}

test "once a placed purchase's day has come, only a coordinator can change its address" {
  set_time_limit(120s)
  (days_late, by_coordinator) = (each(-1, 0, 1), each(true, false))
  with_one_host(town => {
    // The purchase that comes due is neither the host's first group nor their last.
    ani = add_member("ani")
    for (units, day) in [(1, 8), (20, 2), (20, 8)] { _ = town.open(ani, in_area_1(units), day) }
    for id in [2, 3] { _ = coordinator().post("/groups/{id}/place", "") }
    scenes.skip_days(2 + days_late)

    before = (entry(), addresses(ani), kinds(ani))
    caller = if by_coordinator { coordinator() } else { town.hadi }
    reply = caller.patch("/hosts/1", `{"address":"Jalan Melati 8","capacity":50}`)
    if days_late < 0 or by_coordinator {
      expect reply.status() == 200 and notice_count(ani) == 5
      expect addresses(ani) == `"Jalan Melati 8" "Jalan Melati 8" "Jalan Melati 8"`
    } else {
      expect is_sent_to_a_coordinator(reply) and (entry(), addresses(ani), kinds(ani)) == before
    }
  })
}

test "a host with a delivery due can change their capacity, and their address once it's over" {
  with_one_host(town => {
    ani = add_member("ani")
    _ = coordinator().post("/groups/{town.open(ani, in_area_1(20))}/place", "")
    scenes.skip_days(5)
    expect set_capacity(town.hadi, 50).int_at("capacity") == 50
    expect town.hadi.patch("/hosts/1", `{"address":"Jalan hadi 1","capacity":60}`).status() == 200
    expect refusal(set_address(town.hadi)) == "delivery_due"

    ending = each("deliver", "cancel")
    expect coordinator().post("/groups/1/{ending}", "").status() == 200
    if ending == "deliver" { scenes.skip_days(1) }
    told = kinds(ani)
    expect town.hadi.patch("/hosts/1", `{"address":"Jalan Melati 8","capacity":1}`).status() == 200
    expect kinds(ani) == told and addresses(ani) == "null"
  })
}

// ## After the delivery is marked

// Citra's purchase of 22 units is placed at Jalan Melati 3, and its pickup day has begun.
fn on_pickup_day(scene: fn(Town, TestClient)) {
  with_one_host(town => {
    _ = set_address(town.hadi, "Jalan Melati 3")
    citra = town.newcomer(in_area_1(22), day: 1)
    expect coordinator().post("/groups/1/place", "").status() == 200
    scenes.skip_days(1)
    scene(town, citra)
  })
}

fn is_sent_to_a_coordinator(reply: Reply) -> Bool {
  refusal(reply) == "delivery_due" and reply.contains("Ask a coordinator")
}

test "a delivered purchase keeps its address for the day, and only a coordinator can change it" {
  on_pickup_day((town, citra) => {
    before_marking = set_address(town.hadi)
    expect town.hadi.post("/groups/1/deliver", "").status() == 200
    expect listed(citra, "/orders", "status") == `"delivered"`
    expect addresses(citra) == `"Jalan Melati 3"`
    for reply in [before_marking, set_address(town.hadi)] { expect is_sent_to_a_coordinator(reply) }
    expect set_capacity(town.hadi, 1).status() == 200

    expect set_address(coordinator()).status() == 200
    expect addresses(citra) == `"Jalan Melati 8"` and kinds(citra) == `"new_address" "placed"`

    scenes.skip_days(1)
    expect addresses(citra) == "null"
    expect set_address(town.hadi, "Jalan Melati 9").status() == 200
    expect addresses(citra) == "null" and kinds(citra) == `"new_address" "placed"`
  })
}

test "a delivered purchase shows its address until midnight in Jakarta, even if its host leaves" {
  on_pickup_day((town, citra) => {
    _ = town.hadi.post("/groups/1/deliver", "")
    expect town.hadi.post("/hosts/1/leave", "").status() == 200
    expect volunteer(town.hadi, town.tebet, 100).status() == 201
    expect town.hadi.patch("/hosts/2", `{"address":"Jalan Mawar 1"}`).status() == 200

    scenarios.move_clock(7h + 55m)
    expect addresses(citra) == `"Jalan Melati 3"` and kinds(citra) == `"placed"`
    scenarios.move_clock(5m)
    expect addresses(citra) == "null"
  })
}

test "nobody can change the address of a host who has marked a delivery and left" {
  with_one_host(town => {
    _ = set_address(town.hadi, "Jalan Melati 3")
    ani = town.newcomer(in_area_1(20), day: 1)
    expect coordinator().post("/groups/1/place", "").status() == 200
    scenes.skip_days(1)
    expect town.hadi.post("/groups/1/deliver", "").status() == 200
    expect town.hadi.post("/hosts/1/leave", "").json_at("groups") == "[]"

    expect set_address(coordinator()).status() == 404
    expect addresses(ani) == `"Jalan Melati 3"` and kinds(ani) == `"placed"`
  })
}

test "a delivery that's marked after its day hides the address at once, and frees the host" {
  on_pickup_day((town, citra) => {
    scenes.skip_days(1)
    expect addresses(citra) == `"Jalan Melati 3"`
    _ = town.hadi.post("/groups/1/deliver", "")
    expect set_address(town.hadi).status() == 200
    expect addresses(citra) == "null" and kinds(citra) == `"placed"`
  })
}

// ## Races and retries

type Delay = Int where 0 <= it <= 20

// Requests that start a little apart overlap in many ways. Returns the status.
fn after(delay: Delay, send: fn() -> Reply) -> Int {
  _ = tasks.sleep(1ms * delay)
  send().status()
}

test "a join and a lower capacity never both get the last of the room" (delays: [Delay; 2]) {
  with_one_host(town => {
    _ = town.open(add_member("citra"), in_area_1(22))
    statuses = tasks.all(
      () => after(delays[0], () => try_join(town.indah, 1, in_area_1(8))),
      () => after(delays[1], () => set_capacity(town.hadi, 29)),
    )
    expect statuses is (201, 409) | (409, 200)
  })
}

test "a merger that's started as its host lowers their capacity isn't left waiting for that room" (
  delays: [Delay; 2],
) {
  with_merger_at_hadis((town, _) => {
    _ = coordinator().post("/mergers/1/cancel", "")
    statuses = tasks.all(
      () => after(delays[0], () => try_merge(1, 2)),
      () => after(delays[1], () => set_capacity(town.hadi, 19)),
    )
    expect statuses == (201, 200)
    newest = coordinator().get("/mergers")
    expect (newest.int_at("items.0.host_id"), newest.text_at("items.0.status")) is (1, "outdated")
      | (2, "asking")
  })
}

test "changes that are sent at once are all kept, and one new address is told once" (
  delays: [Delay; 3],
) {
  with_one_host(town => {
    citra = add_member("citra")
    _ = town.open(citra, in_area_1(22))
    statuses = tasks.map_index(3, i => after(delays[i], () => match i {
      0 => set_address(town.hadi)
      1 => set_address(coordinator())
      else => set_capacity(town.hadi, 30)
    }))

    expect statuses == [200, 200, 200] and kinds(citra) == `"new_address"`
    expect listed(town.hadi, "/hosts", "capacity") == "30"
      and addresses(citra) == `"Jalan Melati 8"`
  })
}

test "whatever fails during a change of address, it's never saved without its notices" {
  set_time_limit(5m)
  with_one_host(town => {
    citra = add_member("citra")
    for units in [22, 6] { _ = town.open(citra, in_area_1(units)) }

    _ = simulate(() => set_address(town.hadi))
    expect notice_count(citra) == if entry().contains("Jalan Melati 8") { 2 } else { 0 }
    expect set_address(town.hadi).status() == 200 and notice_count(citra) == 2
  })
}

test "a retry with its key doesn't undo a later change" {
  with_one_host(town => {
    citra = add_member("citra")
    _ = town.open(citra, in_area_1(22))
    retrying = town.hadi.with_header("idempotency-key", "k")
    first = set_address(retrying)
    _ = set_address(coordinator(), "Jalan Melati 9")

    expect set_address(retrying).body == first.body
    expect addresses(citra) == `"Jalan Melati 9"` and notice_count(citra) == 2
  })
}
