import keys { KeyChecks }
import tasks
import server/scenarios
import ./scenes { add_member, coordinator, order, refusal, try_join, with_town }

with scenarios
with Keys, KeyChecks = scenes.fake_keys()

test "a member sees the discount that a neighbor's order earns them" {
  with_town(town => {
    (ani, budi) = (add_member("ani"), add_member("budi"))
    id = town.open(ani, order(4))
    expect ani.get("/orders").int_at("items.0.total_price") == 280_000
    expect try_join(budi, id, order(11)).int_at("units") == 15

    terms = ani.get("/orders")
    expect terms.int_at("items.size") == 1 and terms.int_at("items.0.total_price") == 260_000
    expect terms.text_at("items.0.address") == "Jalan hadi 1"
    expect refusal(try_join(budi, id, order(1))) == "already_joined"
    expect try_join(budi, 99, order(1)).status() == 404
  })
}

test "a withdrawal frees the host's room, but can't take away a discount" {
  with_town(town => {
    (ani, budi, citra) = (add_member("ani"), add_member("budi"), add_member("citra"))
    id = town.open(ani, order(10))
    _ = try_join(budi, id, order(5))
    _ = try_join(citra, id, order(5))
    expect refusal(try_join(town.indah, id, order(1))) == "no_room"

    expect citra.delete("/groups/{id}/order").status() == 204
    expect citra.get("/orders").int_at("items.size") == 0
    expect refusal(budi.delete("/groups/{id}/order")) == "price_would_rise"
    expect try_join(town.indah, id, order(1)).status() == 201
  })
}

test "only the host and coordinators see who is in a group" {
  with_town(town => {
    ani = add_member("ani")
    path = "/groups/{town.open(ani, order(4))}/orders"
    expect town.hadi.get(path).json_at("items") == `[{"member_id":4,"name":"ani","units":4}]`
    expect coordinator().get(path).int_at("items.size") == 1
    expect ani.get(path).status() == 403 and town.indah.get(path).status() == 403
  })
}

test "of three members who want a host's last room at once, one gets it" {
  with_town(town => {
    members = [add_member("ani"), add_member("budi"), add_member("citra")]
    ids = [0, 1, 2].map(_ => town.open(town.indah, order(5, [town.tebet])))
    statuses = tasks.map_index(3, i => try_join(members[i], ids[i], order(5)).status())
    expect statuses.sorted() == [201, 409, 409]
  })
}

test "a member has a quota of open orders" {
  set_time_limit(120s)
  with_town(town => {
    ani = add_member("ani")
    _ = scenes.volunteer(ani, town.tebet, 1000)
    for _ in 0..100 { _ = town.open(ani, order(1)) }
    expect refusal(town.try_open(ani, order(1))) == "too_many_orders"
    expect ani.delete("/groups/1/order").status() == 204
    expect town.try_open(ani, order(1)).status() == 201
  })
}
