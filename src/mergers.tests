import json
import keys { KeyChecks }
import tasks
import server/scenarios { TestClient }
import ./scenes {
  OrderBody, add_member, coordinator, on_day, order, refusal, reply_to, try_join, try_merge,
  with_town, group_field, in_area_1, try_merge_all, notice_count,
}

with scenarios
with Keys, KeyChecks = scenes.fake_keys()

test "two short groups merge, and their members see the new terms" {
  with_town(town => {
    (ani, budi) = (add_member("ani"), add_member("budi"))
    first = town.open(ani, order(7, [town.tebet]), day: 7)
    second = town.open(budi, order(8))
    expect ani.post("/mergers", `{"group_ids":[1,2]}`).status() == 403
    merger = try_merge(second, first)
    expect coordinator().get("/mergers/{merger.int_at("id")}").int_at("unit_price") == 65_000

    terms = budi.get("/orders")
    expect terms.int_at("items.size") == 1 and terms.int_at("items.0.group_id") == first
    expect terms.int_at("items.0.total_price") == 8 * 65_000
    expect terms.text_at("items.0.address") == "Jalan hadi 1"

    told = budi.get("/notices")
    expect told.text_at("items.0.kind") == "merged"
    expect told.json_at("items.0.old_terms")
      == `{"group_id":2,"units":8,"unit_price":70000,"pickup_on":"2027-03-10","host_id":2,"area_id":2}`
    expect told.json_at("items.0.new_terms")
      == `{"group_id":1,"units":8,"unit_price":65000,"pickup_on":"2027-03-08","host_id":1,"area_id":1}`
    expect ani.get("/notices").int_at("items.0.new_terms.unit_price") == 65_000

    emptied = ani.get("/groups/{second}")
    expect emptied.int_at("merged_into") == first and emptied.int_at("units") == 0
    expect emptied.text_at("status") == "merged"
    expect town.try_open(budi, order(20, [town.menteng])).status() == 201
    expect coordinator().post("/groups/{first}/place", "").int_at("units") == 15
  })
}

test "a refused merger says why, and changes nothing" {
  with_town(town => {
    (ani, budi) = (add_member("ani"), add_member("budi"))
    oil = scenes.add_offer(scenes.add_product("Minyak"))
    first = town.open(ani, order(7, [town.tebet]))
    expect refusal(try_merge(first, first)) == "not_a_pair"
    expect try_merge(first, 99).status() == 404
    expect refusal(try_merge(first, town.open(budi, order(1, [town.menteng]), offer_id: oil)))
      == "not_a_pair"
    expect refusal(try_merge(first, town.open(budi, order(9, [town.menteng])))) == "area_unsuitable"
    ready = town.open(budi, order(10, [town.tebet]))
    expect refusal(try_merge(first, town.open(budi, order(4)))) == "no_room"
    _ = try_join(budi, first, order(3))
    expect refusal(try_merge(first, ready)) == "not_short"
    expect coordinator().get("/mergers").int_at("items.size") == 0
    expect notice_count(ani) == 0
  })
}

test "a merger gives a host to a group that had lost theirs" {
  with_town(town => {
    first = town.open(add_member("ani"), order(3, [town.menteng]))
    _ = town.open(town.indah, order(14, [town.menteng]))
    second = town.open(add_member("budi"), order(4))
    expect town.hadi.post("/hosts/1/leave", "").json_at("groups.0.host_id") == "null"
    _ = town.indah.delete("/groups/2/order")

    expect try_merge(first, second).int_at("host_id") == 2
    listed = coordinator().get("/shortfalls?host_left=true")
    expect listed.int_at("items.0.id") == first and listed.int_at("items.0.units_short") == 3
  })
}

test "a group that two coordinators merge at once goes into only one of them" {
  with_town(town => {
    ids = ["ani", "budi", "citra"].map(name => town.open(add_member(name), order(5)))
    statuses = tasks.map_index(2, i => try_merge(ids[i], ids[2]).status())
    expect statuses.sorted() == [201, 409]
    listed = coordinator().get("/groups")
    expect listed.int_at("items.size") == 2
    expect listed.int_at("items.0.units") + listed.int_at("items.1.units") == 15
  })
}

test "mergers are listed with the newest first, and can be filtered by status" {
  scenes.with_one_host(town => {
    for _ in 0..2 { _ = town.newcomer(in_area_1(4)) }
    _ = town.open(town.newcomer(in_area_1(4)), in_area_1(4))
    expect try_merge(1, 2).text_at("status") == "done"
    expect try_merge(3, 4).text_at("status") == "asking"

    expect scenes.listed(coordinator(), "/mergers", "id") == "2 1"
    for (status, ids) in [("done", "1"), ("asking", "2"), ("declined", "")] {
      expect scenes.listed(coordinator(), "/mergers?status={status}", "id") == ids
    }

    expect coordinator().get("/mergers?status=waiting").status() == 400
  })
}

fn limits_of(member: TestClient) -> (Text, Text) {
  orders = member.get("/orders")
  (orders.json_at("items.0.areas"), orders.text_at("items.0.latest_on"))
}

test "a merger keeps every area that was shared, so a host there can take over later" {
  scenes.with_one_host(town => {
    areas = [town.tebet, town.menteng, scenes.add_area("Cikini")]
    (ani, budi, citra) = (add_member("ani"), add_member("budi"), add_member("citra"))
    for member in [budi, citra] { _ = town.open(member, order(6, areas, latest: 9)) }
    _ = try_join(ani, 1, order(2, areas, latest: 9))
    _ = try_join(ani, 2, order(3, areas, latest: 7))
    expect try_merge(1, 2).text_at("status") == "asking"

    expect reply_to(ani, 1, true).text_at("status") == "done"
    expect ani.get("/orders").int_at("items.0.units") == 5
    expect limits_of(ani) == ("[1,2,3]", on_day(7))
    for member in [budi, citra] { expect limits_of(member) == ("[1,2,3]", on_day(9)) }

    successor = scenes.volunteer(town.indah, areas[2], 50).int_at("id")
    left = town.hadi.post("/hosts/1/leave", "")
    expect left.int_at("groups.0.units") == 17 and left.int_at("groups.0.host_id") == successor
  })
}

fn far_off(areas: [Int]) -> OrderBody { OrderBody { units: 1, areas, latest_on: "9999-12-31" } }

test "orders with the most areas and the furthest date come through a merger whole" {
  with_town(town => {
    _ = town.hadi.post("/hosts/1/leave", "")
    for id in 3..=51 { _ = scenes.add_area("area {id}") }
    (lower, upper) = (List.filled_by(50, i => i + 1), List.filled_by(50, i => 51 - i))

    // Ani stays, Budi moves, Citra's two orders agree and Dewi's differ.
    (ani, budi) = (add_member("ani"), add_member("budi"))
    (citra, dewi) = (add_member("citra"), add_member("dewi"))
    (first, second) = (town.open(ani, far_off(lower)), town.open(budi, far_off(upper)))
    for member in [citra, dewi] { _ = try_join(member, first, far_off(lower)) }
    _ = try_join(citra, second, far_off(lower))
    _ = try_join(dewi, second, far_off(upper))
    _ = try_merge(first, second)
    _ = reply_to(citra, 1, true)
    expect reply_to(dewi, 1, true).text_at("status") == "done"

    for (member, areas) in [(ani, lower), (budi, upper), (citra, lower), (dewi, copy lower[1..])] {
      expect limits_of(member) == (json.encode(areas), "9999-12-31")
    }
  })
}

// ## More than two groups

test "a merger takes two to five different groups" {
  scenes.with_discount_at_30(town => {
    for _ in 0..6 { _ = town.newcomer(in_area_1(4)) }
    wrong: List<List<Int>> = [[], [1], [1, 2, 3, 4, 5, 6]]
    for ids in wrong { expect try_merge_all(ids).status() == 400 }
    expect refusal(try_merge_all([2, 1, 2])) == "not_a_pair"
    expect try_merge_all([1, 2, 99]).status() == 404
    _ = town.newcomer(in_area_1(4), offer_id: scenes.add_offer(scenes.add_product("Minyak")))
    expect refusal(try_merge_all([1, 2, 7])) == "not_a_pair"

    expect try_merge_all([6, 3, 2, 5, 4]).json_at("group_ids") == "[2,3,4,5,6]"
    expect group_field(2, "units") == "20" and group_field(1, "units") == "4"
    for id in 3..=6 { expect group_field(id, "merged_into") == "2" }
  })
}

test "three groups merge when no two of them can wait for the same date" {
  scenes.with_discount_at_30(town => {
    cheaper = scenes.add_offer(town.rice, `{"minimum":22,"base_price":68000}`)
    (offer_id, price) = each((town.offer_id, 70_000), (cheaper, 68_000))
    members = [
      town.newcomer(in_area_1(7, latest: 3), day: 3),
      town.newcomer(in_area_1(7, latest: 4), day: 4),
      town.newcomer(in_area_1(8, latest: 5), day: 5, offer_id: offer_id),
    ]
    if offer_id == town.offer_id {
      for (one, other) in [(1, 2), (1, 3), (2, 3)] {
        expect refusal(try_merge(one, other)) == "date_too_late"
      }

      suggestion = coordinator().get("/products/1/suggestions")
      expect scenes.suggested() == "[1,2,3]" and suggestion.int_at("items.0.units") == 22
      expect suggestion.int_at("items.0.unit_price") == 70_000
      expect suggestion.text_at("items.0.pickup_on") == on_day(3)
    }

    expect try_merge_all([1, 2, 3]).text_at("status") == "done"
    merged = coordinator().get("/groups/1")
    expect merged.int_at("units") == 22 and merged.text_at("pickup_on") == on_day(3)
    expect merged.int_at("offer_id") == offer_id and merged.int_at("unit_price") == price
    for member in members {
      told = member.get("/notices")
      expect told.int_at("items.size") == 1 and told.text_at("items.0.kind") == "merged"
    }
  })
}

test "two larger mergers that share a group can be started at once, and only one is made" {
  scenes.with_discount_at_30(town => {
    for _ in 0..5 { _ = town.newcomer(in_area_1(4)) }
    sets = [[1, 2, 5], [3, 4, 5]]
    expect tasks.map_index(2, i => try_merge_all(sets[i]).status()).sorted() == [201, 409]
    listed = coordinator().get("/groups")
    expect listed.int_at("items.size") == 3
    expect [0, 1, 2].map(i => listed.int_at("items.{i}.units")).sorted() == [4, 4, 12]
  })
}

// ## Joining a ready group

test "a ready group takes in an older one, and its members are told only if their price changes" {
  scenes.with_discount_at_30(town => {
    (units, price) = each((6, 70_000), (8, 65_000))
    (budi, citra) = (town.newcomer(in_area_1(units), day: 3), town.newcomer(in_area_1(22)))
    expect scenes.suggested() == "[2,1]"
    suggestion = coordinator().get("/products/1/suggestions")
    expect suggestion.int_at("items.0.units") == 22 + units
    expect suggestion.int_at("items.0.unit_price") == price
    expect suggestion.text_at("items.0.pickup_on") == on_day(5)

    merger = try_merge(1, 2)
    expect merger.text_at("status") == "done" and merger.json_at("group_ids") == "[2,1]"
    expect merger.int_at("first_id") == 2 and merger.int_at("second_id") == 1

    merged = coordinator().get("/groups/2")
    expect merged.int_at("units") == 22 + units and merged.text_at("pickup_on") == on_day(5)
    expect group_field(1, "merged_into") == "2"
    for member in [budi, citra] {
      expect member.get("/orders").int_at("items.0.unit_price") == price
    }

    expect notice_count(budi) == 1 and budi.get("/notices").text_at("items.0.kind") == "merged"
    expect notice_count(citra) == if units == 8 { 1 } else { 0 }
    expect coordinator().post("/groups/2/place", "").status() == 200
  })
}

test "a ready group's terms have to suit the others, even if other terms would" {
  scenes.with_discount_at_30(town => {
    citra = town.newcomer(order(22, [1, 2], latest: 9))
    _ = scenes.volunteer(town.indah, 2, 100)
    _ = town.newcomer(in_area_1(6, latest: 4), day: 3)
    _ = town.newcomer(
      in_area_1(6),
      offer_id: scenes.add_offer(town.rice, `{"minimum":40,"base_price":68000}`),
    )
    _ = town.newcomer(order(6, [2], latest: 9))
    _ = town.newcomer(in_area_1(20))
    before = coordinator().get("/groups").body

    expect [2, 3, 4, 5].map(id => refusal(try_merge(1, id)))
      == ["date_too_late", "price_would_rise", "area_unsuitable", "not_short"]
    expect refusal(try_merge_all([1, 2, 2])) == "not_a_pair"
    expect refusal(try_merge_all([4, 5, 1])) == "not_short"
    expect coordinator().get("/groups").body == before and notice_count(citra) == 0
    expect coordinator().get("/mergers").int_at("items.size") == 0
    expect scenes.suggested() == ""
  })
}

test "a ready group isn't moved to a host with more room" {
  scenes.with_discount_at_30(town => {
    _ = town.newcomer(in_area_1(22))
    _ = scenes.volunteer(town.indah, 1, 100)
    _ = town.newcomer(in_area_1(6))
    expect group_field(2, "host_id") == "2" and refusal(try_merge(1, 2)) == "no_room"
    expect scenes.suggested() == ""

    _ = town.hadi.post("/hosts/1/leave", "")
    expect try_merge(1, 2).text_at("status") == "done" and group_field(1, "units") == "28"
  }, capacity: 25)
}

test "a ready group takes in nobody while it has no host, or once it's placed" {
  scenes.with_discount_at_30(town => {
    _ = town.newcomer(in_area_1(22))
    _ = town.hadi.post("/hosts/1/leave", "")
    _ = scenes.volunteer(town.indah, 1, 100)
    _ = town.newcomer(in_area_1(6))
    expect refusal(try_merge(1, 2)) == "no_host"
    expect scenes.suggested() == ""

    _ = coordinator().post("/groups/1/find-host", "")
    _ = coordinator().post("/groups/1/place", "")
    expect refusal(try_merge(1, 2)) == "not_open"
  })
}
