import json { Json }
import keys { KeyChecks }
import tasks
import server/scenarios { TestClient }
import ./scenes {
  Town, add_member, coordinator, order, refusal, reply_to, try_join, try_merge, in_area_1,
  merger_field, notice_count,
}

with scenarios
with Keys, KeyChecks = scenes.fake_keys()

// Ani has 3 units in group 1 and 2 in group 2, and Budi has 4 and 6. Merger 1 is waiting for both.
fn with_question(scene: fn(Town, TestClient, TestClient)) {
  scenes.with_town(town => {
    (ani, budi) = (add_member("ani"), add_member("budi"))
    _ = try_join(budi, town.open(ani, order(3)), order(4))
    _ = try_join(budi, town.open(ani, order(2, latest: 11)), order(6))
    expect try_merge(1, 2).text_at("status") == "asking"
    scene(town, ani, budi)
  })
}

test "orders are added together once everyone in both groups has said yes" {
  with_question((town, ani, budi) => {
    asked = ani.get("/questions")
    expect asked.int_at("items.size") == 1 and asked.int_at("items.0.units") == 5
    expect asked.int_at("items.0.unit_price") == 65_000
      and merger_field(1, "waiting_for") == "[4,5]"
    expect reply_to(town.hadi, 1, true).status() == 404
    expect reply_to(coordinator(), 1, true).status() == 404
    expect ani.post("/mergers/1/answer", "\{}").status() == 400

    expect reply_to(ani, 1, true).text_at("status") == "asking"
      and merger_field(1, "waiting_for") == "[5]"
    expect ani.get("/orders").int_at("items.size") == 2
    expect reply_to(budi, 1, true).text_at("status") == "done"

    terms = ani.get("/orders")
    expect terms.int_at("items.size") == 1 and terms.int_at("items.0.total_price") == 5 * 65_000
    expect terms.text_at("items.0.latest_on") == "2027-03-12"
    expect ani.get("/questions").int_at("items.size") == 0
  })
}

test "one no ends the merger, even after a yes, and every order stands" {
  with_question((_, ani, budi) => {
    _ = reply_to(ani, 1, true)
    expect reply_to(ani, 1, false).text_at("status") == "declined"
    expect reply_to(budi, 1, true).status() == 404
    expect ani.get("/groups/1").int_at("units") == 7 and ani.get("/groups/2").int_at("units") == 8
  })
}

test "a yes only covers the units that were asked about" {
  with_question((town, ani, budi) => {
    _ = try_join(town.indah, 2, order(1))
    _ = try_join(town.indah, 1, order(1))
    expect merger_field(1, "waiting_for") == "[3,4,5]"
    _ = reply_to(town.indah, 1, true)
    _ = reply_to(ani, 1, true)

    _ = town.indah.delete("/groups/1/order")
    _ = try_join(town.indah, 1, order(2))
    expect reply_to(budi, 1, true).text_at("status") == "asking"
      and merger_field(1, "waiting_for") == "[3]"
    expect reply_to(town.indah, 1, true).text_at("status") == "done"
    expect ani.get("/groups/1").int_at("units") == 18
  })
}

test "a member who wants only one of their orders withdraws the other" {
  with_question((town, ani, budi) => {
    _ = try_join(town.indah, 1, order(2))
    _ = reply_to(budi, 1, true)
    _ = ani.delete("/groups/2/order")
    expect merger_field(1, "status") == `"done"` and ani.get("/orders").int_at("items.0.units") == 3
  })
}

test "a member who withdraws from the target has their other order moved into it by a yes" {
  with_question((town, ani, budi) => {
    _ = try_join(town.indah, 1, order(2))
    _ = try_join(town.hadi, 2, order(1))
    _ = reply_to(budi, 1, true)
    expect ani.delete("/groups/1/order").status() == 204 and merger_field(1, "status") == `"asking"`
    expect reply_to(ani, 1, true).text_at("status") == "done"
    terms = ani.get("/orders")
    expect terms.int_at("items.0.group_id") == 1 and terms.int_at("items.0.units") == 2
  })
}

test "a merger is dropped once its terms can't be kept" {
  with_question((town, ani, _) => {
    reason = match each(0..5) {
      0 => {
        _ = ani.delete("/groups/1/order")
        "price_would_rise"
      }
      1 => {
        _ = try_join(town.indah, 1, order(1, [town.tebet]))
        "area_unsuitable"
      }
      2 => {
        _ = try_join(town.indah, 1, order(3))
        "not_short"
      }
      3 => {
        _ = coordinator().post("/groups/2/cancel", "")
        "not_open"
      }
      else => {
        _ = town.indah.post("/hosts/2/leave", "")
        "no_host"
      }
    }

    expect merger_field(1, "status") == `"outdated"` and merger_field(1, "reason") == "\"{reason}\""
    expect ani.get("/questions").int_at("items.size") == 0
  })
}

test "a host who has filled up while members were asked isn't overfilled" {
  with_question((town, ani, budi) => {
    _ = reply_to(ani, 1, true)
    _ = town.open(town.indah, order(6, [town.menteng]))
    expect reply_to(budi, 1, true).text_at("status") == "outdated"
      and merger_field(1, "reason") == `"no_room"`
  })
}

test "a group is in one merger at a time, until a coordinator cancels that" {
  with_question((town, ani, _) => {
    third = town.open(town.indah, order(3))
    expect refusal(try_merge(2, third)) == "merger_pending"
    expect ani.post("/mergers/1/cancel", "").status() == 403
    expect coordinator().post("/mergers/1/cancel", "").text_at("status") == "canceled"
    expect refusal(coordinator().post("/mergers/1/cancel", "")) == "not_pending"
    expect try_merge(2, third).text_at("status") == "done"
  })
}

test "when the last two members answer at once, the groups merge once" {
  with_question((_, ani, budi) => {
    members = [ani, budi]
    statuses = tasks.map_index(2, i => reply_to(members[i], 1, true).text_at("status"))
    expect statuses.sorted() == ["asking", "done"] and ani.get("/groups/1").int_at("units") == 15
  })
}

// ## Withdrawing while a merger waits

// Budi and Citra have 6 units each, in groups 1 and 2. Ani, who is member 4, has 2 in the first and
// 3 in the second, and merger 1 is waiting for her.
fn with_ani_asked(scene: fn(TestClient)) {
  scenes.with_one_host(town => {
    ani = add_member("ani")
    _ = try_join(ani, town.open(add_member("budi"), in_area_1(6)), in_area_1(2))
    _ = try_join(ani, town.open(add_member("citra"), in_area_1(6)), in_area_1(3))
    expect try_merge(1, 2).text_at("status") == "asking"
    scene(ani)
  })
}

// Dewi is member 7.
fn add_dewi_to_both() -> TestClient {
  dewi = add_member("dewi")
  for id in [1, 2] { expect try_join(dewi, id, in_area_1(1)).status() == 201 }
  dewi
}

data OwnOrder is Json { group_id: Int, units: Int }

// Returns the group and the units of each of a member's orders.
fn orders_of(member: TestClient) -> List<(Int, Int)> {
  orders = json.decode<List<OwnOrder>>(member.get("/orders").json_at("items"))
  orders.map(each => (each.group_id, each.units))
}

fn units_in(group_id: Int) -> Int { coordinator().get("/groups/{group_id}").int_at("units") }

test "a member who withdraws from the target is still asked, so a repeat costs them nothing" {
  with_ani_asked(ani => {
    expect ani.delete("/groups/1/order").status() == 204
    expect merger_field(1, "status") == `"asking"` and merger_field(1, "waiting_for") == "[4]"
    asked = ani.get("/questions")
    expect asked.int_at("items.0.first_group_id") == 1 and asked.int_at("items.0.first_units") == 0
    expect asked.int_at("items.0.second_units") == 3 and asked.int_at("items.0.units") == 3
    expect asked.json_at("items.0.has_agreed") == "false"

    expect refusal(ani.delete("/groups/1/order")) == "not_a_member" and orders_of(ani) == [(2, 3)]
    expect reply_to(ani, 1, true).text_at("status") == "done"
    expect units_in(1) == 15 and orders_of(ani) == [(1, 3)]
  })
}

test "a member who has withdrawn from the target can say no" {
  with_ani_asked(ani => {
    _ = ani.delete("/groups/1/order")
    expect reply_to(ani, 1, false).text_at("status") == "declined"
    expect units_in(1) == 6 and units_in(2) == 9
  })
}

test "someone else's yes doesn't complete a merger between a withdrawal and its repeat" {
  with_ani_asked(ani => {
    dewi = add_dewi_to_both()
    _ = reply_to(ani, 1, true)
    _ = ani.delete("/groups/1/order")
    expect reply_to(dewi, 1, true).text_at("status") == "asking"
      and merger_field(1, "waiting_for") == "[4]"
    expect refusal(ani.delete("/groups/1/order")) == "not_a_member"

    expect ani.delete("/groups/2/order").status() == 204 and merger_field(1, "status") == `"done"`
    expect units_in(1) == 14 and orders_of(ani) == []
  })
}

test "withdrawing from the other group completes a merger, and a repeat finds that group closed" {
  with_ani_asked(ani => {
    expect ani.delete("/groups/2/order").status() == 204 and merger_field(1, "status") == `"done"`
    expect refusal(ani.delete("/groups/2/order")) == "not_open"
    expect units_in(1) == 14 and orders_of(ani) == [(1, 2)]
  })
}

test "a yes from before a withdrawal doesn't count, even for the same total" {
  with_ani_asked(ani => {
    _ = add_dewi_to_both()
    _ = reply_to(ani, 1, true)
    _ = ani.delete("/groups/1/order")
    _ = try_join(ani, 1, in_area_1(2))
    expect merger_field(1, "waiting_for") == "[4,7]"
    expect ani.get("/questions").int_at("items.0.first_units") == 2

    // Nor does one from between two withdrawals.
    _ = ani.delete("/groups/1/order")
    expect reply_to(ani, 1, true).status() == 200 and merger_field(1, "waiting_for") == "[7]"
    _ = try_join(ani, 1, in_area_1(2))
    expect ani.delete("/groups/1/order").status() == 204
      and merger_field(1, "waiting_for") == "[4,7]"
  })
}

test "a member who withdraws from the target and then joins the other group is asked" {
  with_ani_asked(ani => {
    dewi = add_member("dewi")
    _ = try_join(dewi, 1, in_area_1(1))
    expect dewi.delete("/groups/1/order").status() == 204
      and merger_field(1, "waiting_for") == "[4]"
    _ = try_join(dewi, 2, in_area_1(1))
    expect reply_to(ani, 1, true).text_at("status") == "asking"
      and merger_field(1, "waiting_for") == "[7]"
    expect refusal(dewi.delete("/groups/1/order")) == "not_a_member"
  })
}

test "a withdrawal, its repeat and the last other yes can all arrive at once" {
  with_ani_asked(ani => {
    dewi = add_dewi_to_both()
    statuses = tasks.map_index(3, i => {
      if i == 0 { reply_to(dewi, 1, true).status() } else { ani.delete("/groups/1/order").status() }
    })

    expect statuses.sorted() == [200, 204, 409]
    expect merger_field(1, "waiting_for") == "[4]" and orders_of(ani) == [(2, 3)]
  })
}

// ## More than two groups

// Groups 1 to 3 were opened with 5 units each. Ani, who is member 4, has 2 more in the second and 4
// in the third, and merger 1 is waiting for her.
fn with_three_waiting(scene: fn(Town, TestClient)) {
  scenes.with_discount_at_30(town => {
    ani = add_member("ani")
    for _ in 0..3 { _ = town.newcomer(in_area_1(5)) }
    _ = try_join(ani, 2, in_area_1(2))
    _ = try_join(ani, 3, in_area_1(4))
    expect scenes.try_merge_all([3, 1, 2]).text_at("status") == "asking"
    expect merger_field(1, "group_ids") == "[1,2,3]" and merger_field(1, "waiting_for") == "[4]"
    scene(town, ani)
  })
}

test "a member who is in several groups gets one question, even with no order in the target" {
  with_three_waiting((_, ani) => {
    asked = ani.get("/questions")
    expect asked.int_at("items.size") == 1 and asked.int_at("items.0.units") == 6
    expect asked.int_at("items.0.first_units") == 0 and asked.int_at("items.0.second_units") == 2
    expect asked.json_at("items.0.orders") == `[{"group_id":2,"units":2},{"group_id":3,"units":4}]`

    expect reply_to(ani, 1, true).text_at("status") == "done"
    expect units_in(1) == 21 and orders_of(ani) == [(1, 6)]
  })
}

test "one no leaves all of the groups apart, and her two aren't suggested together" {
  with_three_waiting((town, ani) => {
    path = "/products/{town.rice}/suggestions"
    expect coordinator().get(path).int_at("items.size") == 0
    expect reply_to(ani, 1, false).text_at("status") == "declined"
    expect [1, 2, 3].map(units_in) == [5, 7, 9]

    suggested = coordinator().get(path)
    expect suggested.int_at("items.size") == 1 and suggested.json_at("items.0.group_ids") == "[1,3]"
    _ = coordinator().post("/groups/1/cancel", "")
    expect coordinator().get(path).int_at("items.size") == 0
  })
}

test "the third group waits too, and its changes reach the merger" {
  with_three_waiting((town, ani) => {
    _ = town.newcomer(in_area_1(1))
    expect refusal(try_merge(3, 4)) == "merger_pending"
    if each(true, false) {
      _ = try_join(town.indah, 3, in_area_1(11))
      expect merger_field(1, "reason") == `"not_short"` and [1, 2, 3].map(units_in) == [5, 7, 20]
    } else {
      _ = ani.delete("/groups/3/order")
      expect merger_field(1, "status") == `"done"`
        and units_in(1) == 17
        and orders_of(ani) == [(1, 2)]
    }
  })
}

test "a member who withdraws from the target is asked about an order in the third group" {
  with_three_waiting((town, ani) => {
    for id in [1, 3] { _ = try_join(town.indah, id, in_area_1(1)) }
    _ = reply_to(town.indah, 1, true)
    expect town.indah.delete("/groups/1/order").status() == 204
    expect reply_to(ani, 1, true).text_at("status") == "asking"
      and merger_field(1, "waiting_for") == "[3]"
    expect refusal(town.indah.delete("/groups/1/order")) == "not_a_member"

    asked = town.indah.get("/questions")
    expect asked.int_at("items.0.first_units") == 0 and asked.int_at("items.0.second_units") == 0
    expect asked.json_at("items.0.orders") == `[{"group_id":3,"units":1}]`
    expect reply_to(town.indah, 1, true).text_at("status") == "done" and units_in(1) == 22
  })
}

// ## A ready target

// Budi opened group 1 with 4 units, and Citra group 2. Ani, who is member 4, has 3 more in the
// first and 2 in the second, and merger 1 is waiting for her.
fn with_ready_waiting(citras_units: Int, scene: fn(Town, TestClient, TestClient)) {
  scenes.with_discount_at_30(town => {
    ani = add_member("ani")
    _ = town.newcomer(in_area_1(4))
    citra = town.newcomer(in_area_1(citras_units))
    _ = try_join(ani, 1, in_area_1(3))
    _ = try_join(ani, 2, in_area_1(2))
    expect try_merge(1, 2).text_at("status") == "asking"
    scene(town, ani, citra)
  })
}

test "a ready group can be placed while it waits, which ends the merger at once" {
  with_ready_waiting(20, (_, ani, _) => {
    expect coordinator().post("/groups/2/place", "").int_at("units") == 22
    expect merger_field(1, "status") == `"outdated"` and merger_field(1, "reason") == `"not_open"`
    expect ani.get("/questions").int_at("items.size") == 0 and units_in(1) == 7
  })
}

test "a member who withdraws from a ready target is still asked" {
  with_ready_waiting(20, (_, ani, _) => {
    expect ani.delete("/groups/2/order").status() == 204 and merger_field(1, "status") == `"asking"`
    asked = ani.get("/questions")
    expect asked.int_at("items.0.first_group_id") == 2 and asked.int_at("items.0.first_units") == 0
    expect asked.int_at("items.0.units") == 3
    expect refusal(ani.delete("/groups/2/order")) == "not_a_member"

    expect reply_to(ani, 1, true).text_at("status") == "done"
    expect units_in(2) == 27 and orders_of(ani) == [(2, 3)]
  })
}

test "a merger is dropped if its ready group falls short, or its short one fills up" {
  with_ready_waiting(18, (town, ani, _) => {
    reason = if each(true, false) {
      _ = ani.delete("/groups/2/order")
      "short"
    } else {
      _ = try_join(town.indah, 1, in_area_1(13))
      "not_short"
    }

    expect merger_field(1, "status") == `"outdated"` and merger_field(1, "reason") == "\"{reason}\""
  })
}

test "a short target that fills up doesn't go on as a ready one" {
  with_three_waiting((town, _) => {
    _ = try_join(town.indah, 1, in_area_1(15))
    expect merger_field(1, "status") == `"outdated"` and merger_field(1, "reason") == `"not_short"`
  })
}

test "a ready group waits for one merger at a time, and tells a member whose units change" {
  with_ready_waiting(20, (town, ani, citra) => {
    _ = town.newcomer(in_area_1(1))
    expect refusal(try_merge(3, 2)) == "merger_pending"
    expect ani.get("/questions").json_at("items.0.orders")
      == `[{"group_id":2,"units":2},{"group_id":1,"units":3}]`

    expect reply_to(ani, 1, true).text_at("status") == "done" and orders_of(ani) == [(2, 5)]
    expect notice_count(ani) == 2
    expect notice_count(citra) == 0
  })
}

test "a ready group is placed even if the last yes arrives at the same moment" {
  with_ready_waiting(20, (_, ani, _) => {
    place_at = each(0, 1)
    statuses = tasks.map_index(2, i => {
      if i == place_at {
        coordinator().post("/groups/2/place", "").status()
      } else {
        reply_to(ani, 1, true).status()
      }
    })

    expect statuses[place_at] == 200 and scenes.group_field(2, "status") == `"placed"`
    outcome = (statuses[1 - place_at], merger_field(1, "status"), units_in(2), units_in(1))
    expect outcome == (200, `"done"`, 29, 0) or outcome == (404, `"outdated"`, 22, 7)
  })
}
