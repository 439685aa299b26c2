import keys { KeyChecks }
import server/scenarios { becomes_true }
import ./scenes { add_member, coordinator, order, refusal, skip_days, try_join, with_town }

with scenarios
with Keys, KeyChecks = scenes.fake_keys()

test "a purchase goes ahead only with enough units, and its orders are then fixed" {
  with_town(town => {
    (ani, budi) = (add_member("ani"), add_member("budi"))
    id = town.open(ani, order(9))
    expect refusal(coordinator().post("/groups/{id}/place", "")) == "short"
    _ = try_join(budi, id, order(1))
    expect ani.post("/groups/{id}/place", "").status() == 403
    expect coordinator().post("/groups/{id}/place", "").text_at("status") == "placed"
    expect refusal(budi.delete("/groups/{id}/order")) == "not_open"
    expect refusal(try_join(town.indah, id, order(1))) == "not_open"
  })
}

test "a placed purchase takes up its host's room until it's delivered" {
  with_town(town => {
    ani = add_member("ani")
    id = town.open(ani, order(20, [town.tebet]), day: 3)
    expect refusal(town.hadi.post("/groups/{id}/deliver", "")) == "not_placed"
    _ = coordinator().post("/groups/{id}/place", "")
    expect refusal(town.hadi.post("/groups/{id}/deliver", "")) == "too_early"

    skip_days(2)
    expect refusal(town.try_open(ani, order(1, [town.tebet]))) == "no_room"
    expect town.indah.post("/groups/{id}/deliver", "").status() == 403
    expect town.hadi.post("/groups/{id}/deliver", "").text_at("status") == "delivered"
    expect ani.get("/orders").json_at("items.0.address") == "null"
    expect refusal(coordinator().post("/groups/{id}/cancel", "")) == "finished"
    expect town.try_open(ani, order(20, [town.tebet])).status() == 201
  })
}

test "a coordinator can cancel a group, which frees its host's room" {
  with_town(town => {
    ani = add_member("ani")
    id = town.open(ani, order(20, [town.tebet]))
    expect ani.post("/groups/{id}/cancel", "").status() == 403
    expect coordinator().post("/groups/{id}/cancel", "").text_at("status") == "canceled"
    expect town.try_open(ani, order(20, [town.tebet])).status() == 201
  })
}

test "a group that isn't placed before its pickup day lapses" {
  with_town(town => {
    ani = add_member("ani")
    (due, later) = (town.open(ani, order(10), day: 3), town.open(ani, order(1), day: 4))
    skip_days(2)
    expect refusal(coordinator().post("/groups/{due}/place", "")) == "not_open"
    expect becomes_true(2m, () => ani.get("/groups/{due}").text_at("status") == "canceled")
    expect ani.get("/groups/{later}").text_at("status") == "open"
  })
}
