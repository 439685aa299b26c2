import keys { KeyChecks }
import tasks
import server/scenarios { TestClient }
import ./scenes {
  Town, add_member, coordinator, order, refusal, try_join, volunteer, with_town, addresses,
  in_area_1, kinds,
}

with scenarios
with Keys, KeyChecks = scenes.fake_keys()

test "a new host takes over at the same price and date, and members are told" {
  with_town(town => {
    ani = add_member("ani")
    id = town.open(ani, order(15))
    expect town.indah.post("/hosts/1/leave", "").status() == 404
    expect town.hadi.post("/hosts/1/leave", "").int_at("groups.0.host_id") == 2
    expect town.hadi.post("/hosts/1/leave", "").status() == 404
    expect town.hadi.get("/groups/{id}/orders").status() == 403
    expect town.indah.get("/groups?host_id=2").int_at("items.0.id") == id

    terms = ani.get("/orders")
    expect terms.text_at("items.0.address") == "Jalan indah 1"
    expect terms.int_at("items.0.unit_price") == 65_000
    expect terms.text_at("items.0.pickup_on") == "2027-03-10"

    told = ani.get("/notices")
    expect told.text_at("items.0.kind") == "new_host"
    expect told.int_at("items.0.old_terms.area_id") == town.tebet
    expect told.int_at("items.0.new_terms.area_id") == town.menteng
  })
}

test "a group that nobody suits waits for a volunteer" {
  with_town(town => {
    (ani, budi) = (add_member("ani"), add_member("budi"))
    id = town.open(ani, order(9))
    _ = try_join(budi, id, order(1, [town.tebet]))
    expect refusal(coordinator().post("/groups/{id}/find-host", "")) == "has_host"
    expect coordinator().post("/hosts/1/leave", "").json_at("groups.0.host_id") == "null"
    expect ani.get("/notices").text_at("items.0.kind") == "host_lost"
    expect refusal(coordinator().post("/groups/{id}/place", "")) == "no_host"
    expect refusal(coordinator().post("/groups/{id}/find-host", "")) == "no_room"

    _ = volunteer(budi, town.tebet, 10)
    expect ani.post("/groups/{id}/find-host", "").status() == 403
    expect coordinator().post("/groups/{id}/find-host", "").int_at("host_id") == 3
    expect coordinator().post("/groups/{id}/place", "").status() == 200
  })
}

test "a placed purchase has the first pick, and coordinators see what remains short" {
  with_town(town => {
    ani = add_member("ani")
    _ = town.indah.post("/hosts/2/leave", "")
    (short, full) = (town.open(ani, order(8), day: 4), town.open(ani, order(10)))
    _ = volunteer(town.indah, town.menteng, 20)
    untouched = town.open(ani, order(5, [town.menteng]), day: 8)
    _ = coordinator().post("/groups/{full}/place", "")

    left = town.hadi.post("/hosts/1/leave", "")
    expect left.json_at("groups.0.host_id") == "null" and left.int_at("groups.1.host_id") == 3

    expect coordinator().get("/shortfalls").int_at("items.1.id") == untouched
    listed = coordinator().get("/shortfalls?host_left=true")
    expect listed.int_at("items.size") == 1 and listed.int_at("items.0.id") == short
    expect listed.int_at("items.0.units_short") == 2
    expect ani.get("/shortfalls").status() == 403
  })
}

test "shortfalls are listed by date, and can be filtered by product" {
  scenes.with_one_host(town => {
    oil = scenes.add_offer(scenes.add_product("Minyak"), `{"minimum":20,"base_price":70000}`)
    _ = town.newcomer(in_area_1(6))
    _ = town.newcomer(in_area_1(6), day: 3, offer_id: oil)
    citra = town.newcomer(in_area_1(6), day: 4)
    _ = town.open(citra, in_area_1(20))

    for (query, ids) in [("", "2 3 1"), ("?product_id=1", "3 1"), ("?product_id=99", "")] {
      expect scenes.listed(coordinator(), "/shortfalls{query}", "id") == ids
    }
  })
}

test "once its day has passed, a placed purchase with no host can only be canceled" {
  scenes.with_one_host(town => {
    ani = town.newcomer(in_area_1(20), day: 1)
    expect coordinator().post("/groups/1/place", "").status() == 200
    expect town.hadi.post("/hosts/1/leave", "").json_at("groups.0.host_id") == "null"
    scenes.skip_days(2)
    expect volunteer(town.indah, town.tebet, 100).status() == 201

    expect refusal(coordinator().post("/groups/1/find-host", "")) == "not_open"
    expect refusal(coordinator().post("/groups/1/deliver", "")) == "no_host"
    expect scenes.listed(ani, "/orders", "status") == `"placed"` and addresses(ani) == "null"
    expect scenes.listed(coordinator(), "/shortfalls", "id") == "1"

    expect coordinator().post("/groups/1/cancel", "").status() == 200
    expect kinds(ani) == `"canceled" "host_lost" "placed"`
  })
}

test "a host with an overdue delivery is still given new groups" {
  scenes.with_one_host(town => {
    _ = town.newcomer(in_area_1(20), day: 1)
    expect coordinator().post("/groups/1/place", "").status() == 200
    expect volunteer(town.indah, town.tebet, 50).status() == 201
    scenes.skip_days(2)

    expect refusal(coordinator().post("/hosts/1/leave", "")) == "delivery_due"
    expect town.try_open(add_member("budi"), in_area_1(6), day: 7).int_at("host_id") == 1
  })
}

test "a host can't leave with an overdue delivery" {
  with_town(town => {
    id = town.open(add_member("ani"), order(10), day: 1)
    _ = coordinator().post("/groups/{id}/place", "")
    scenes.skip_days(2)
    expect refusal(town.hadi.post("/hosts/1/leave", "")) == "delivery_due"
    _ = town.hadi.post("/groups/{id}/deliver", "")
    expect town.hadi.post("/hosts/1/leave", "").int_at("groups.size") == 0
  })
}

test "when two hosts leave at once, neither is left with the other's group" {
  with_town(town => {
    ani = add_member("ani")
    for _ in 0..2 { _ = town.open(ani, order(5)) }
    statuses = tasks.map_index(2, i => coordinator().post("/hosts/{i + 1}/leave", "").status())
    expect statuses == [200, 200]
    listed = ani.get("/groups")
    expect listed.json_at("items.0.host_id") == "null"
      and listed.json_at("items.1.host_id") == "null"
  })
}

test "a group that has just lapsed is canceled when its host leaves, and not moved" {
  with_town(town => {
    ani = add_member("ani")
    _ = town.open(ani, order(1), day: 1)
    scenarios.move_clock(24h)
    left = town.hadi.post("/hosts/1/leave", "")
    expect left.text_at("groups.0.status") == "canceled"
    expect left.json_at("groups.0.host_left_at") != "null"
    expect ani.get("/notices").text_at("items.0.kind") == "canceled"
  })
}

test "a member hears first of a lapsed group, and then of the others from the most urgent" {
  scenes.with_one_host(town => {
    ani = add_member("ani")
    for (units, day) in [(1, 4), (1, 3), (20, 5), (1, 3), (1, 1)] {
      _ = town.open(ani, in_area_1(units), day)
    }

    _ = coordinator().post("/groups/3/place", "")
    scenarios.move_clock(24h)
    expect town.hadi.post("/hosts/1/leave", "").status() == 200
    expect scenes.listed(ani, "/notices", "old_terms.group_id") == "1 4 2 3 5 3"
  })
}

// ## A second order of picking

// Ani and Budi have placed groups 1 and 2 at Hadi's, of 20 units each. Only hers accepts area 2.
fn with_two_purchases(scene: fn(Town, TestClient, TestClient)) {
  scenes.with_one_host(town => {
    ani = town.newcomer(order(20, [1, 2], latest: 9))
    budi = town.newcomer(in_area_1(20))
    for id in [1, 2] {
      expect coordinator().post("/groups/{id}/place", "").status() == 200
    }

    scene(town, ani, budi)
  })
}

// Hadi leaves. Returns the new hosts of groups 1 and 2.
fn successors(town: Town) -> [Text; 2] {
  left = town.hadi.post("/hosts/1/leave", "")
  [left.json_at("groups.0.host_id"), left.json_at("groups.1.host_id")]
}

test "a group with another choice doesn't take the only room that suits a later one" {
  with_two_purchases((town, ani, budi) => {
    _ = volunteer(town.indah, 1, 30)
    _ = volunteer(add_member("joko"), 2, 30)
    expect successors(town) == ["3", "2"]
    for member in [ani, budi] { expect kinds(member) == `"new_host" "placed"` }
    expect addresses(ani) == `"Jalan joko 1"` and addresses(budi) == `"Jalan indah 1"`
  })
}

test "the first picks stand if the other order would only swap who has no host" {
  with_two_purchases((town, _, budi) => {
    _ = volunteer(town.indah, 1, 30)
    expect successors(town) == ["2", "null"] and kinds(budi) == `"host_lost" "placed"`
  })
}

test "the first picks stand if they give every group a host" {
  with_two_purchases((town, _, _) => {
    _ = volunteer(town.indah, 1, 40)
    _ = volunteer(add_member("joko"), 2, 30)
    expect successors(town) == ["2", "2"]
  })
}

// ## Leaving around the pickup day

// Budi's purchase is placed at Hadi's for day 5, and Indah could take it over.
fn with_purchase(scene: fn(Town, TestClient)) {
  scenes.with_one_host(town => {
    budi = add_member("budi")
    _ = town.open(budi, in_area_1(20))
    expect coordinator().post("/groups/1/place", "").status() == 200
    expect volunteer(town.indah, town.tebet, 50).status() == 201
    scene(town, budi)
  })
}

test "a host can't leave on the pickup day until the purchase is delivered" {
  with_purchase((town, budi) => {
    scenes.skip_days(5)
    told = budi.get("/notices").body
    expect refusal(town.hadi.post("/hosts/1/leave", "")) == "delivery_due"
    expect addresses(budi) == `"Jalan hadi 1"` and budi.get("/notices").body == told

    expect town.hadi.post("/groups/1/deliver", "").status() == 200
    expect town.hadi.post("/hosts/1/leave", "").status() == 200
  })
}

test "a host may leave the day before the pickup, and a coordinator may move them on the day" {
  with_purchase((town, budi) => {
    is_own_request = each(true, false)
    scenes.skip_days(if is_own_request { 4 } else { 5 })
    caller = if is_own_request { town.hadi } else { coordinator() }
    expect caller.post("/hosts/1/leave", "").status() == 200
    expect addresses(budi) == `"Jalan indah 1"`
    expect budi.get("/notices").text_at("items.0.kind") == "new_host"
  })
}

test "a coordinator can't make a host leave after the pickup day" {
  with_purchase((_, budi) => {
    scenes.skip_days(6)
    expect refusal(coordinator().post("/hosts/1/leave", "")) == "delivery_due"
    expect addresses(budi) == `"Jalan hadi 1"`
  })
}

type Asker = the_host | a_coordinator | the_host_as_coordinator

test "once a placed purchase's day has come, only a coordinator can change where it's collected" {
  set_time_limit(120s)
  (asker, days_late, has_successor) = (each(Asker.all), each(-1, 0, 1), each(true, false))
  with_town(town => {
    ani = add_member("ani")
    host =
      add_member("joko", if asker == :the_host_as_coordinator { "coordinator" } else { "member" })
    _ = volunteer(host, town.tebet, 30)
    _ = town.hadi.post("/hosts/1/leave", "")

    // The purchase that comes due is neither the host's first group nor their last.
    for (units, day) in [(1, 8), (10, 2), (10, 8)] {
      _ = town.open(ani, order(units, [1]), day: day)
    }

    for id in [2, 3] {
      expect coordinator().post("/groups/{id}/place", "").int_at("host_id") == 3
    }

    if has_successor { _ = volunteer(town.hadi, town.tebet, 30) }

    scenes.skip_days(2 + days_late)
    before = ["/orders", "/notices"].map(path => copy ani.get(path).body)
    caller = if asker == :a_coordinator { coordinator() } else { host }
    reply = caller.post("/hosts/3/leave", "")
    if days_late < 0 or (days_late == 0 and asker != :the_host) {
      expect reply.json_at("groups.1.host_id") == if has_successor { "4" } else { "null" }
    } else {
      expect ["/orders", "/notices"].map(path => copy ani.get(path).body) == before
      expect refusal(reply) == "delivery_due"
    }
  })
}
