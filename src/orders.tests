import keys { KeyChecks }
import tasks
import server/scenarios { TestClient }
import ./scenes {
  add_member, coordinator, reply_to, order, refusal, try_join, with_town, Town, group_field,
  in_area_1, kinds, on_day, try_merge, with_one_host, merger_field, notice_count,
}

with scenarios
with Keys, KeyChecks = scenes.fake_keys()

test "a member sees the discount that a neighbor's order earns them" {
  with_town(town => {
    (ani, budi) = (add_member("ani"), add_member("budi"))
    id = town.open(ani, order(4))
    expect ani.get("/orders").int_at("items.0.total_price") == 280_000
    expect try_join(budi, id, order(11)).int_at("units") == 15

    terms = ani.get("/orders")
    expect terms.int_at("items.size") == 1 and terms.int_at("items.0.total_price") == 260_000
    expect terms.text_at("items.0.address") == "Jalan hadi 1"
    expect refusal(try_join(budi, id, order(1))) == "already_joined"
    expect try_join(budi, 99, order(1)).status() == 404
  })
}

test "a withdrawal frees the host's room, but can't take away a discount" {
  with_town(town => {
    (ani, budi, citra) = (add_member("ani"), add_member("budi"), add_member("citra"))
    id = town.open(ani, order(10))
    _ = try_join(budi, id, order(5))
    _ = try_join(citra, id, order(5))
    expect refusal(try_join(town.indah, id, order(1))) == "no_room"

    expect citra.delete("/groups/{id}/order").status() == 204
    expect citra.get("/orders").int_at("items.size") == 0
    expect refusal(budi.delete("/groups/{id}/order")) == "price_would_rise"
    expect try_join(town.indah, id, order(1)).status() == 201
  })
}

test "a discount that a merger earns locks in its orders, until there are units to spare" {
  scenes.with_discount_at_30(town => {
    (ani, budi) = (town.newcomer(in_area_1(15)), town.newcomer(in_area_1(15)))
    merger = try_merge(1, 2)
    expect merger.text_at("status") == "done" and merger.int_at("unit_price") == 65_000
    for member in [ani, budi] {
      expect refusal(member.delete("/groups/1/order")) == "price_would_rise"
    }

    expect try_join(add_member("citra"), 1, in_area_1(15)).status() == 201
    expect budi.delete("/groups/1/order").status() == 204
    expect scenes.listed(ani, "/orders", "unit_price") == "65000" and kinds(ani) == `"merged"`
  })
}

test "only the host and coordinators see who is in a group" {
  with_town(town => {
    ani = add_member("ani")
    path = "/groups/{town.open(ani, order(4))}/orders"
    expect town.hadi.get(path).json_at("items") == `[{"member_id":4,"name":"ani","units":4}]`
    expect coordinator().get(path).int_at("items.size") == 1
    expect ani.get(path).status() == 403 and town.indah.get(path).status() == 403
  })
}

test "of three members who want a host's last room at once, one gets it" {
  with_town(town => {
    members = [add_member("ani"), add_member("budi"), add_member("citra")]
    ids = [0, 1, 2].map(_ => town.open(town.indah, order(5, [town.tebet])))
    statuses = tasks.map_index(3, i => try_join(members[i], ids[i], order(5)).status())
    expect statuses.sorted() == [201, 409, 409]
  })
}

test "a member has a quota of open orders" {
  set_time_limit(120s)
  with_town(town => {
    ani = add_member("ani")
    _ = scenes.volunteer(ani, town.tebet, 1000)
    for _ in 0..100 { _ = town.open(ani, order(1)) }
    expect refusal(town.try_open(ani, order(1))) == "too_many_orders"
    expect ani.delete("/groups/1/order").status() == 204
    expect town.try_open(ani, order(1)).status() == 201
  })
}

// ## Withdrawing from a merged group

fn withdraw_from_first(member: TestClient) {
  expect member.delete("/groups/1/order").status() == 204
}

fn first_group_is(units: Int, day: Int) -> Bool {
  group_field(1, "units") == "{units}" and group_field(1, "pickup_on") == "\"{on_day(day)}\""
}

// Expects the member's newest notice to move their units, in group 1 at Hadi's, between these days.
fn expect_new_date(member: TestClient, units: Int, from: Int, to: Int) {
  told = member.get("/notices")
  expect told.text_at("items.0.kind") == "new_date"
  for (field, day) in [("old_terms", from), ("new_terms", to)] {
    expect told.json_at("items.0.{field}")
      == json.object()
        .put("group_id", 1)
        .put("units", units)
        .put("unit_price", 70_000)
        .put("pickup_on", on_day(day))
        .put("host_id", 1)
        .put("area_id", 1)
        .finish()
  }
}

test "each withdrawal that leaves a merged group short gives it the latest date that suits the rest" {
  with_one_host(town => {
    ani = town.newcomer(in_area_1(8, latest: 1), day: 1)
    budi = town.newcomer(in_area_1(6, latest: 20), day: 20)
    citra = town.newcomer(in_area_1(6))
    expect scenes.try_merge_all([1, 2, 3]).text_at("status") == "done" and first_group_is(20, 1)

    withdraw_from_first(ani)
    expect first_group_is(12, 5) and kinds(ani) == `"merged"`
    for member in [budi, citra] { expect_new_date(member, 6, from: 1, to: 5) }

    withdraw_from_first(citra)
    expect first_group_is(6, 20) and kinds(citra) == `"new_date" "merged"`
    expect kinds(budi) == `"new_date" "new_date" "merged"`
    expect_new_date(budi, 6, from: 5, to: 20)

    scenes.skip_days(1)
    scenarios.wait(90s)
    expect budi.get("/orders").text_at("items.0.status") == "open"
  })
}

test "a merged group keeps its date for as long as it has its minimum" {
  with_one_host(town => {
    (ani, dewi) = (town.newcomer(in_area_1(18), day: 3), add_member("dewi"))
    _ = try_join(dewi, 1, in_area_1(2))
    budi = town.newcomer(in_area_1(6), day: 8)
    expect try_merge(1, 2).text_at("status") == "done" and first_group_is(26, 3)

    withdraw_from_first(dewi)
    expect first_group_is(24, 3) and [ani, dewi, budi].map(kinds) == ["", "", `"merged"`]
    withdraw_from_first(ani)
    expect first_group_is(6, 8) and [ani, dewi, budi].map(kinds) == ["", "", `"new_date" "merged"`]
    expect_new_date(budi, 6, from: 3, to: 8)
  })
}

test "a date comes back from a group that was merged in indirectly, and only if it's later" {
  with_one_host(town => {
    ani = town.newcomer(in_area_1(8), day: 1)
    budi = town.newcomer(in_area_1(14), day: 2)
    citra = town.newcomer(in_area_1(4), day: 8)
    dewi = town.newcomer(in_area_1(2), day: 4)
    _ = scenes.try_merge_all([2, 3, 4])
    _ = try_join(town.indah, 2, in_area_1(1, latest: 3))

    // Group 2 is short again, but Indah can't wait for any of its later dates.
    for member in [citra, dewi] { _ = member.delete("/groups/2/order") }
    expect try_merge(1, 2).text_at("status") == "done" and first_group_is(23, 1)

    withdraw_from_first(ani)
    expect first_group_is(15, 2)
    withdraw_from_first(town.indah)
    expect first_group_is(14, 8) and kinds(budi) == `"new_date" "new_date" "merged" "merged"`

    // The last member's withdrawal tells nobody.
    withdraw_from_first(budi)
    expect first_group_is(0, 8) and notice_count(budi) == 4
  })
}

test "when two members withdraw at once, the one who remains is told of each date in turn" {
  with_one_host(town => {
    leavers = [1, 5].map(day => town.newcomer(in_area_1(7, latest: day), day))
    budi = town.newcomer(in_area_1(6, latest: 20), day: 20)
    _ = scenes.try_merge_all([1, 2, 3])
    expect tasks.map_index(2, i => leavers[i].delete("/groups/1/order").status()) == [204, 204]

    expect first_group_is(6, 20)
    told_of_day_5 = kinds(leavers[1]) == `"new_date" "merged"`
    expect_new_date(budi, 6, from: if told_of_day_5 { 5 } else { 1 }, to: 20)
    expect notice_count(budi) == if told_of_day_5 { 3 } else { 2 }
  })
}

// Group 1 is short for day 1, with 6 units of Budi's, 2 of Citra's and 1 of Dewi's. Only Dewi keeps
// it from a former date of day 8. Citra has group 3 for day 5, and their merger is waiting for her.
fn with_second_merger(units_in_third: Int, scene: fn(TestClient, TestClient, TestClient)) {
  with_one_host(town => {
    (ani, budi) = (town.newcomer(in_area_1(14), day: 1), town.newcomer(in_area_1(6), day: 8))
    (citra, dewi) = (add_member("citra"), add_member("dewi"))
    _ = try_merge(1, 2)
    _ = try_join(citra, 1, in_area_1(2))
    _ = try_join(dewi, 1, in_area_1(1, latest: 5))
    withdraw_from_first(ani)
    _ = town.open(citra, in_area_1(units_in_third))
    expect try_merge(1, 3).text_at("status") == "asking" and first_group_is(9, 1)
    scene(budi, citra, dewi)
  })
}

test "a waiting merger that would stay short can't take back the time that a withdrawal has given" {
  with_second_merger(3, (budi, _, dewi) => {
    withdraw_from_first(dewi)
    expect first_group_is(8, 8) and kinds(budi) == `"new_date" "merged"`
    expect merger_field(2, "status") == `"outdated"`
    expect merger_field(2, "reason") == `"less_time_to_fill"`
  })
}

test "a waiting merger that reaches its minimum keeps its date through a withdrawal's new one" {
  with_second_merger(12, (budi, citra, dewi) => {
    withdraw_from_first(dewi)
    expect first_group_is(8, 8)
    expect merger_field(2, "status") == `"asking"` and merger_field(2, "reason") == "null"
    expect reply_to(citra, 2, true).text_at("status") == "done" and first_group_is(20, 1)
    expect kinds(budi) == `"merged" "new_date" "merged"`
  })
}

test "a waiting merger ends as its date comes, even if all of its groups have moved to later ones" {
  with_second_merger(12, (_, citra, dewi) => {
    withdraw_from_first(dewi)
    scenarios.move_clock(24h)
    if each(true, false) {
      expect reply_to(citra, 2, true).text_at("status") == "outdated"
    } else {
      scenarios.wait(90s)
    }

    expect merger_field(2, "status") == `"outdated"` and merger_field(2, "reason") == `"not_open"`
    expect first_group_is(8, 8)
    expect scenes.suggested() == "[1,3]"
  })
}

test "a withdrawal that also completes a merger tells of its new date first" {
  with_one_host(town => {
    citra = town.newcomer(in_area_1(14))
    (ani, budi) = (town.newcomer(in_area_1(14), day: 1), town.newcomer(in_area_1(6), day: 8))
    _ = try_merge(2, 3)
    _ = try_join(citra, 2, in_area_1(1, latest: 5))
    _ = ani.delete("/groups/2/order")
    expect try_merge(1, 2).text_at("status") == "asking"

    expect citra.delete("/groups/2/order").status() == 204 and first_group_is(20, 1)
    expect kinds(budi) == `"merged" "new_date" "merged"`
    expect budi.get("/notices").text_at("items.1.new_terms.pickup_on") == on_day(8)
  })
}
