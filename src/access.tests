// Plays a scene in two worlds that differ only in something private, and fails if an outsider is
// sent anything different, by any route.
import keys { KeyChecks }
import server/scenarios { TestClient }
import server/two_worlds
import ./scenes { Town, add_member, coordinator, order, reply_to, try_join, try_merge, with_server }

with scenarios
with Keys, KeyChecks = scenes.fake_keys()

// Budi and Dewi have a group each, at Hadi's. Budi's id is between Ani's and Citra's.
data Street { ani: TestClient, citra: TestClient, outsiders: List<TestClient> }

fn set_up_street() -> Street {
  town = scenes.set_up_town()
  (ani, budi, citra) = (add_member("ani"), add_member("budi"), add_member("citra"))
  _ = town.open(budi, order(2, [town.tebet]))
  _ = town.open(add_member("dewi"), order(2, [town.tebet]))
  Street { ani, citra, outsiders: [budi, town.indah] }
}

test "a neighbor can't tell who made an order, even in their own group" {
  set_time_limit(5m)
  two_worlds.run(with_server, worlds => {
    Street { ani, citra, outsiders } = set_up_street()
    _ = worlds.secretly_either(
      ani,
      outsiders,
      () => try_join(ani, 1, order(3)),
      () => try_join(citra, 1, order(3)),
    )
    expect try_merge(1, 2).text_at("status") == "done"
  })
}

test "a neighbor can't tell an order's units or limits, beyond the group's total" {
  set_time_limit(5m)
  two_worlds.run(with_server, worlds => {
    Street { ani, citra, outsiders } = set_up_street()
    _ = worlds.secretly_either(
      ani,
      outsiders,
      () => {
        _ = try_join(citra, 1, order(1))
        try_join(ani, 1, scenes.in_area_1(4))
      },
      () => {
        _ = try_join(citra, 1, order(3))
        try_join(ani, 1, order(2))
      },
    )
    expect try_merge(1, 2).text_at("status") == "done"
  })
}

test "a neighbor who isn't asked can't tell how a member answered" {
  set_time_limit(5m)
  two_worlds.run(with_server, worlds => {
    Street { ani, citra, outsiders } = set_up_street()
    for member in [ani, citra] {
      for id in [1, 2] { _ = try_join(member, id, order(1)) }
    }

    expect try_merge(1, 2).text_at("status") == "asking"
    _ = worlds.secretly(ani, outsiders, () => reply_to(ani, 1, true))

    // The search doesn't find arguments for this route by itself.
    for outsider in outsiders {
      expect outsider.post("/groups/1/deliver", "").status() == 403
    }
  })
}
