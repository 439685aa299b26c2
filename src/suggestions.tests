import keys { KeyChecks }
import server/scenarios { TestClient }
import ./scenes {
  add_member, coordinator, order, reply_to, try_join, try_merge, with_town, in_area_1, suggested,
}

with scenarios
with Keys, KeyChecks = scenes.fake_keys()

test "suggested mergers can all be made in order, on the terms that were shown" {
  with_town(town => {
    _ = town.open(town.hadi, order(10))  // This one isn't short.
    for (name, units) in [("ani", 8), ("budi", 7), ("citra", 6), ("dewi", 4)] {
      _ = town.open(add_member(name), order(units))
    }

    path = "/products/{town.rice}/suggestions"
    expect town.hadi.get(path).status() == 403
    expect coordinator().get("/products/99/suggestions").status() == 404

    listed = coordinator().get(path)
    expect listed.int_at("items.size") == 2
    for i in 0..2 {
      made =
        try_merge(listed.int_at("items.{i}.group_ids.0"), listed.int_at("items.{i}.group_ids.1"))
      for field in ["offer_id", "unit_price", "pickup_on", "host_id", "area_id"] {
        expect made.json_at(field) == listed.json_at("items.{i}.{field}")
      }
    }

    expect coordinator().get("/shortfalls").int_at("items.size") == 0
  })
}

test "a pair isn't suggested while it's waiting, or while someone who said no is in both" {
  with_town(town => {
    (ani, budi) = (add_member("ani"), add_member("budi"))
    (first, second) = (town.open(ani, order(3)), town.open(ani, order(2)))
    _ = try_join(budi, second, order(1))
    path = "/products/{town.rice}/suggestions"
    expect coordinator().get(path).json_at("items.0.members_to_ask") == "[4]"
    expect coordinator().get(path).int_at("items.0.units_short") == 4

    id = try_merge(first, second).int_at("id")
    expect coordinator().get(path).int_at("items.size") == 0
    _ = reply_to(ani, id, false)
    expect coordinator().get(path).int_at("items.size") == 0
    _ = ani.delete("/groups/{second}/order")
    expect coordinator().get(path).json_at("items.0.members_to_ask") == "[]"
  })
}

// Groups 1 to `count` have 4 units each. Ani has one more in each of the last two, and has said no
// to their merger.
fn with_last_two_declined(count: Int, scene: fn(TestClient)) {
  scenes.with_one_host(town => {
    ani = add_member("ani")
    for _ in 0..count { _ = town.newcomer(in_area_1(4)) }
    for id in [count - 1, count] { _ = try_join(ani, id, in_area_1(1)) }
    _ = try_merge(count - 1, count)
    expect reply_to(ani, 1, false).text_at("status") == "declined"
    scene(ani)
  })
}

test "a no still counts once one of its groups has merged into another" {
  with_last_two_declined(3, ani => {
    expect suggested() == "[1,2]" and try_merge(1, 2).text_at("status") == "done"
    expect suggested() == ""

    expect try_merge(1, 3).text_at("status") == "asking"
    expect coordinator().post("/mergers/3/cancel", "").status() == 200 and suggested() == ""
    expect ani.delete("/groups/3/order").status() == 204 and suggested() == "[1,3]"
  })
}

test "a no follows both of its groups, through several mergers" {
  with_last_two_declined(5, _ => {
    for (one, other) in [(2, 4), (1, 2), (3, 5)] {
      expect try_merge(one, other).text_at("status") == "done"
    }

    expect suggested() == "" and try_merge(1, 3).text_at("status") == "asking"
  })
}

test "the short group with the earliest date is the first to choose a ready one, and then the oldest" {
  scenes.with_discount_at_30(town => {
    for (units, day) in [(1, 5), (1, 4), (1, 4), (1, 5), (20, 6), (20, 3), (29, 5)] {
      _ = town.newcomer(in_area_1(units), day)
    }

    expect suggested() == "[7,2] [5,3] [6,1]"
    expect coordinator().get("/products/1/suggestions?limit=2").int_at("items.size") == 2
  })
}

test "a ready group isn't suggested while it waits, or with a group that its member said no to" {
  scenes.with_discount_at_30(town => {
    ani = town.newcomer(in_area_1(3))
    _ = town.newcomer(in_area_1(20))
    _ = try_join(ani, 2, in_area_1(1))
    expect coordinator().get("/products/1/suggestions").json_at("items.0.members_to_ask") == "[4]"

    _ = try_merge(1, 2)
    _ = town.newcomer(in_area_1(2), day: 6)
    expect suggested() == ""
    _ = reply_to(ani, 1, false)
    expect suggested() == "[2,3]"
    _ = ani.delete("/groups/2/order")
    expect suggested() == "[2,1]"
  })
}

test "the four kinds of suggestion come in order" {
  scenes.with_discount_at_30(town => {
    for name in ["Cikini", "Senen"] { _ = scenes.add_area(name) }
    for area_id in 2..=4 { _ = scenes.volunteer(add_member("host"), area_id, 100) }
    sizes: List<List<Int>> = [[4, 4], [20, 5], [7, 7, 7], [10, 10]]
    for at, in_area in sizes {
      for units in in_area { _ = town.newcomer(order(units, [at + 1], latest: 9)) }
    }

    expect suggested() == "[8,9] [5,6,7] [3,4] [1,2]"
    for limit in 1..=3 {
      expect coordinator().get("/products/1/suggestions?limit={limit}").int_at("items.size")
        == limit
    }
  })
}
