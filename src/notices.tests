import keys { KeyChecks }
import tasks
import server/scenarios { TestClient }
import server/test_db
import ./samples
import ./scenes { add_member, coordinator, order, try_join, with_town }

with scenarios
with Keys, KeyChecks = scenes.fake_keys()

test "each member is told of their own order, latest first" {
  with_town(town => {
    (ani, budi) = (add_member("ani"), add_member("budi"))
    id = town.open(ani, order(9))
    _ = try_join(budi, id, order(6))
    _ = coordinator().post("/groups/{id}/place", "")
    _ = coordinator().post("/groups/{id}/cancel", "")

    told = budi.get("/notices")
    expect told.int_at("items.size") == 2
    expect told.text_at("items.0.kind") == "canceled" and told.text_at("items.1.kind") == "placed"
    expect told.int_at("items.1.new_terms.units") == 6
    expect told.int_at("items.1.new_terms.unit_price") == 65_000

    first_page = budi.get("/notices?limit=1")
    second_page = budi.get("/notices?limit=1&after={first_page.text_at("next").percent_encode()}")
    expect first_page.int_at("items.0.id") == 2 and second_page.int_at("items.0.id") == 1
    expect town.indah.get("/notices").int_at("items.size") == 0
  })
}

// Sends member 4 a notice about a group, in a transaction that then takes more round trips, as one
// does that has other members to tell.
fn send_slowly(group_id: Int, round_trips: Int) {
  group = samples.group_of(group_id, [(4, samples.order(1))])
  with db.Pool = db.new_pool(), db.Db = test_db.of_scene() {
    db.transaction(tx => {
      send(edit tx, :placed, group, group)
      for _ in 0..round_trips { _ = tx.one<Int>("select 1") }
    })
  }
}

// Returns the number and the group of each of the member's notices, oldest first.
fn listed(member: TestClient) -> List<(Int, Int)> {
  notices = json.decode<List<Notice>>(member.get("/notices").json_at("items"))
  notices.reversed().map(notice => (notice.id, notice.new_terms.group_id))
}

test "a notice keeps its number when a slower one is saved after it" {
  with_town(_ => {
    ani = add_member("ani")
    (_, seen) = tasks.all(
      () => send_slowly(1, 100),
      () => {
        _ = listed(ani)
        send_slowly(2, 0)
        listed(ani)
      },
    )

    expect listed(ani).size == 2 and listed(ani)[..seen.size] == seen
  })
}

type RoundTrips = Int where 0 <= it <= 60

test "however their saves overlap, a member's notices are only ever added to" (
  senders: [RoundTrips; 4],
) {
  with_town(_ => {
    ani = add_member("ani")
    views = tasks.map_index(senders.size, at => {
      send_slowly(at, senders[at])
      listed(ani)
    })

    all = listed(ani)
    expect all.map(notice => notice.0) == [1, 2, 3, 4]
    expect all.map(notice => notice.1).sorted() == [0, 1, 2, 3]
    for seen in views { expect seen == all[..seen.size] }
  })
}
