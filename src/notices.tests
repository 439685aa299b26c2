import keys { KeyChecks }
import tasks
import server/db { Schema }
import server/scenarios
import server/test_db
import ./database
import ./main
import ./samples
import ./scenes { add_member, coordinator, order, try_join, with_town }

with scenarios
with Keys, KeyChecks = scenes.fake_keys()

test "each member is told of their own order, latest first" {
  with_town(town => {
    (ani, budi) = (add_member("ani"), add_member("budi"))
    id = town.open(ani, order(9))
    _ = try_join(budi, id, order(6))
    _ = coordinator().post("/groups/{id}/place", "")
    _ = coordinator().post("/groups/{id}/cancel", "")

    told = budi.get("/notices")
    expect told.int_at("items.size") == 2
    expect told.text_at("items.0.kind") == "canceled" and told.text_at("items.1.kind") == "placed"
    expect told.int_at("items.1.new_terms.units") == 6
    expect told.int_at("items.1.new_terms.unit_price") == 65_000

    first_page = budi.get("/notices?limit=1")
    second_page = budi.get("/notices?limit=1&after={first_page.text_at("next").percent_encode()}")
    expect first_page.int_at("items.0.id") == 2 and second_page.int_at("items.0.id") == 1
    expect town.indah.get("/notices").int_at("items.size") == 0
  })
}

// Sends the first coordinator a notice about a group, in a transaction that then takes more round
// trips, as one does that has other members to tell.
fn send_slowly(group_id: Int, round_trips: Int) {
  group = samples.group_of(group_id, [(1, samples.order(1))])
  with db.Pool = db.new_pool(), db.Db = test_db.of_scene() {
    db.transaction(tx => {
      send(edit tx, [News { kind: :placed, before: group, after: group }])
      for _ in 0..round_trips { _ = tx.one<Int>("select 1") }
    })
  }
}

// Returns the number and the group of each of their notices, oldest first.
fn listed() -> List<(Int, Int)> {
  notices = json.decode<List<Notice>>(coordinator().get("/notices").json_at("items"))
  notices.reversed().map(notice => (notice.id, notice.new_terms.group_id))
}

test "a notice keeps its number when a slower one is saved after it" {
  scenes.with_server(() => {
    (_, seen) = tasks.all(
      () => send_slowly(1, 100),
      () => {
        _ = listed()
        send_slowly(2, 0)
        listed()
      },
    )

    expect listed().size == 2 and listed()[..seen.size] == seen
  })
}

type RoundTrips = Int where 0 <= it <= 60

test "however their saves overlap, a member's notices are only ever added to" (
  senders: [RoundTrips; 4],
) {
  scenes.with_server(() => {
    views = tasks.map_index(senders.size, at => {
      send_slowly(at, senders[at])
      listed()
    })

    all = listed()
    expect all.map(notice => notice.0) == [1, 2, 3, 4]
    expect all.map(notice => notice.1).sorted() == [0, 1, 2, 3]
    for seen in views { expect seen == all[..seen.size] }
  })
}

test "notices from before numbers were stored keep theirs, and new ones follow" {
  steps = database.Migrations.steps[..32]  // those before number_notices
  old_rows: Sql = """
    insert into account (name, role) values ('spare', 'member');
    insert into notice (member_id, kind, old_terms, new_terms)
    select 1 + n % 2, 'placed', terms, terms
    from generate_series(1, 4) n, jsonb_build_object(
      'group_id', n, 'units', 1, 'unit_price', 70000, 'pickup_on', '2027-03-10') terms
    """
  test_db.run(main.main, steps, inserts: [old_rows], () => {
    send_slowly(5, 0)
    expect listed() == [(1, 2), (2, 4), (3, 5)]
  })
}
