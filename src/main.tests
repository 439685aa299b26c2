// Tests of the whole server: who may do what, and what holds whatever is sent or goes wrong.
import keys { KeyChecks }
import tasks
import server/access_test { Customer }
import server/request_search
import server/scenarios { TestClient }
import server/test_db
import ./scenes {
  add_member, coordinator, order, reply_to, try_join, try_merge, with_server, notice_count,
}

with scenarios
with Keys, KeyChecks = scenes.fake_keys()

// Each member has an area and an offer of their own.
data Shop { area_id: Int, offer_id: Int }

fn Shop.open(self, member: TestClient, units: Int, day: Int = 9) -> Int {
  scenes.try_open_group(member, order(units, [@area_id]), day, @offer_id).int_at("id")
}

// A member who hosts in an area of their own, with a purchase that's due today, a group that has
// no host and a question to answer. It sends each kind of write, as an example for the searches.
fn set_up_member(name: Str) -> Customer {
  // A new token signs its account out, so the first and last examples of that are on spare ones.
  _ = add_member("spare")
  (member, neighbor) = (add_member(name), add_member("neighbor of {name}"))
  _ = add_member("spare")
  area_id = scenes.add_area("area {member.get("/areas").int_at("items.size")}")
  rice = scenes.add_product("rice {area_id}")
  offer_id = scenes.add_offer(rice)
  shop = Shop { area_id, offer_id }

  // Each member's set-up takes a day.
  tomorrow = area_id
  leaver = scenes.volunteer(neighbor, area_id, 60).int_at("id")
  purchases = [10, 10].map(units => shop.open(member, units, day: tomorrow))
  short = [3, 4, 2, 1].map(units => shop.open(member, units))
  _ = try_join(neighbor, short[0], order(1, [area_id]))
  _ = neighbor.post("/hosts/{leaver}/leave", "")

  // A host's address is shown to whoever picks up there, so it doesn't have the member's name.
  host_id = scenes.volunteer(TestClient { ..member, name: "Melati" }, area_id, 60).int_at("id")
  for id in purchases + short[..2] { _ = coordinator().post("/groups/{id}/find-host", "") }
  for id in purchases { _ = coordinator().post("/groups/{id}/place", "") }
  expect member.patch("/hosts/{host_id}", `{"address":"Jalan Mawar 1","capacity":70}`).status()
    == 200
  scenarios.move_clock(24h)
  expect member.post("/groups/{purchases[0]}/deliver", "").status() == 200

  _ = reply_to(member, try_merge(short[0], short[1]).int_at("id"), true)
  _ = coordinator().post("/mergers/{try_merge(short[2], short[3]).int_at("id")}/cancel", "")
  _ = try_merge(short[0], short[2])

  shared = shop.open(neighbor, 9)
  _ = try_join(member, shared, order(1, [area_id]))
  _ = coordinator().post("/groups/{shop.open(member, 1)}/cancel", "")
  _ = member.delete("/groups/{shop.open(member, 1)}/order")

  Customer {
    people: [member, neighbor],
    staff: [coordinator()],
    staff_only: [
      "/accounts/*",
      "POST /areas",
      "POST /products/*",
      "/products/:id/suggestions",
      "/groups/:id/place",
      "/groups/:id/cancel",
      "/groups/:id/find-host",
      "/shortfalls",
      "/mergers/* except /mergers/:id/answer",
    ],
  }
}

test "each route keeps members apart" {
  set_time_limit(5m)
  access_test.run(with_server, set_up_member, [
    // The catalog and the groups' totals are for everyone, and anyone may join any group.
    :shared("GET /areas"),
    :shared("GET /products/*"),
    :shared("GET /groups"),
    :shared("GET /groups/:id"),
    :shared_input("POST /groups/:id/order", "id"),
    :shared_input("POST /groups/:id/order", "areas"),
    :shared("POST /groups"),  // Its ids are all from the catalog, and it replies with the totals.
    :shared_input("POST /hosts", "area_id"),
    :shared_table("buying_group"),
  ])
}

// If this gets several times slower, the search is struggling to make some route save a change.
test "no sequence of requests breaks a rule or gets a 500" (seed: request_search.Seed) {
  set_time_limit(5m)
  request_search.run(with_server, seed, set_up_member)
}

test "whatever fails during a merger of three groups, it's made once and no unit is lost" {
  set_time_limit(5m)
  scenes.with_town(town => {
    (ani, budi) = (add_member("ani"), add_member("budi"))
    _ = town.open(ani, order(6))
    _ = try_join(budi, town.open(ani, order(2)), order(7))
    _ = town.open(town.indah, order(1))
    _ = scenes.try_merge_all([1, 2, 3])

    retrying = ani.with_header("idempotency-key", "k")
    _ = simulate(() => reply_to(retrying, 1, true))
    expect reply_to(retrying, 1, true).text_at("status") == "done"
    expect test_db.rows("select group_id, units from member_order order by member_id")
      == [["1", "1"], ["1", "8"], ["1", "7"]]
    expect notice_count(budi) == 1
  })
}
