import keys { KeyChecks }
import server/scenarios
import ./scenes { add_member, coordinator, order, reply_to, try_join, try_merge, with_town }

with scenarios
with Keys, KeyChecks = scenes.fake_keys()

test "suggested mergers can all be made in order, on the terms that were shown" {
  with_town(town => {
    _ = town.open(town.hadi, order(10))  // This one isn't short.
    for (name, units) in [("ani", 8), ("budi", 7), ("citra", 6), ("dewi", 4)] {
      _ = town.open(add_member(name), order(units))
    }

    path = "/products/{town.rice}/suggestions"
    expect town.hadi.get(path).status() == 403
    expect coordinator().get("/products/99/suggestions").status() == 404

    suggested = coordinator().get(path)
    expect suggested.int_at("items.size") == 2
    for i in 0..2 {
      made = try_merge(
        suggested.int_at("items.{i}.group_ids.0"),
        suggested.int_at("items.{i}.group_ids.1"),
      )
      for field in ["offer_id", "unit_price", "pickup_on", "host_id", "area_id"] {
        expect made.json_at(field) == suggested.json_at("items.{i}.{field}")
      }
    }

    expect coordinator().get("/shortfalls").int_at("items.size") == 0
  })
}

test "a pair isn't suggested while it's waiting, or while someone who said no is in both" {
  with_town(town => {
    (ani, budi) = (add_member("ani"), add_member("budi"))
    (first, second) = (town.open(ani, order(3)), town.open(ani, order(2)))
    _ = try_join(budi, second, order(1))
    path = "/products/{town.rice}/suggestions"
    expect coordinator().get(path).json_at("items.0.members_to_ask") == "[4]"
    expect coordinator().get(path).int_at("items.0.units_short") == 4

    id = try_merge(first, second).int_at("id")
    expect coordinator().get(path).int_at("items.size") == 0
    _ = reply_to(ani, id, false)
    expect coordinator().get(path).int_at("items.size") == 0
    _ = ani.delete("/groups/{second}/order")
    expect coordinator().get(path).json_at("items.0.members_to_ask") == "[]"
  })
}
