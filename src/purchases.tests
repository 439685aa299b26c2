import keys { KeyChecks }
import sql
import server/db { Schema }
import server/scenarios { becomes_true }
import server/test_db
import ./database
import ./main
import ./scenes {
  add_member, coordinator, order, refusal, skip_days, try_join, with_town, notice_count,
}

with scenarios
with Keys, KeyChecks = scenes.fake_keys()

test "a purchase goes ahead only with enough units, and its orders are then fixed" {
  with_town(town => {
    (ani, budi) = (add_member("ani"), add_member("budi"))
    id = town.open(ani, order(9))
    expect refusal(coordinator().post("/groups/{id}/place", "")) == "short"
    _ = try_join(budi, id, order(1))
    expect ani.post("/groups/{id}/place", "").status() == 403
    expect coordinator().post("/groups/{id}/place", "").text_at("status") == "placed"
    expect refusal(budi.delete("/groups/{id}/order")) == "not_open"
    expect refusal(try_join(town.indah, id, order(1))) == "not_open"
  })
}

test "a placed purchase takes up its host's room until it's delivered" {
  with_town(town => {
    ani = add_member("ani")
    id = town.open(ani, order(20, [town.tebet]), day: 2)
    expect refusal(town.hadi.post("/groups/{id}/deliver", "")) == "not_placed"
    _ = coordinator().post("/groups/{id}/place", "")
    expect refusal(town.hadi.post("/groups/{id}/deliver", "")) == "too_early"

    skip_days(2)
    expect refusal(town.try_open(ani, order(1, [town.tebet]))) == "no_room"
    expect town.indah.post("/groups/{id}/deliver", "").status() == 403
    expect town.hadi.post("/groups/{id}/deliver", "").text_at("status") == "delivered"
    expect ani.get("/orders").text_at("items.0.address") == "Jalan hadi 1"
    expect refusal(coordinator().post("/groups/{id}/cancel", "")) == "finished"
    expect town.try_open(ani, order(20, [town.tebet])).status() == 201
  })
}

test "a coordinator can cancel a group, which frees its host's room" {
  with_town(town => {
    ani = add_member("ani")
    id = town.open(ani, order(20, [town.tebet]))
    expect ani.post("/groups/{id}/cancel", "").status() == 403
    expect coordinator().post("/groups/{id}/cancel", "").text_at("status") == "canceled"
    expect town.try_open(ani, order(20, [town.tebet])).status() == 201
  })
}

test "a group that isn't placed before its pickup day lapses" {
  with_town(town => {
    ani = add_member("ani")
    (due, later) = (town.open(ani, order(10), day: 2), town.open(ani, order(1), day: 3))
    skip_days(2)
    expect refusal(coordinator().post("/groups/{due}/place", "")) == "not_open"
    expect becomes_true(2m, () => ani.get("/groups/{due}").text_at("status") == "canceled")
    expect ani.get("/groups/{later}").text_at("status") == "open"
  })
}

// 300 members have a group of one unit each, for day 1. Together they fill the only host.
const full_host: Sql = """
  insert into account (name, role) select 'member', 'member' from generate_series(1, 300);
  insert into area (name) values ('Tebet');
  insert into product (name) values ('Beras');
  insert into offer values (1, 1, 10, 70000, '[]');
  insert into host values (1, 1, 1, 'Jalan Melati', 300);
  with groups as (
    insert into buying_group (product_id, offer_id, pickup_on, host_id, area_id, units, unit_price)
    select 1, 1, '2027-03-02', 1, 1, 1, 70000 from generate_series(1, 300) returning id),
  orders as (
    insert into member_order select id, id + 1, 1, array[1], '2027-03-20' from groups returning *)
  insert into pledge (group_id, member_id, units, areas, latest_on) select * from orders
  """

fn with_full_host(scene: fn()) {
  test_db.run(main.main, database.Migrations.steps, inserts: [full_host], scene)
}

test "hundreds of groups that lapse on the same night soon free their host's room" {
  with_full_host(() => {
    scenarios.move_clock(24h)
    scenarios.wait(90s)
    body = `{"offer_id":1,"pickup_on":"2027-03-10","order":{"units":300,"areas":[1],"latest_on":"2027-03-10"}}`
    expect coordinator().post("/groups", body).status() == 201
  })
}

test "however many groups lapse at once, just those are canceled, and each member is told once" {
  set_time_limit(120s)
  due = each(0, 100, 101, 299)
  with_full_host(() => {
    with db.Pool = db.new_pool(), db.Db = test_db.of_scene() {
      db.transaction(
        tx => tx.execute("update buying_group set pickup_on = '2027-03-03' where id > {due}")
      )
    }

    scenarios.move_clock(24h)
    scenarios.wait(90s)
    canceled = test_db.rows("select id + 1 from buying_group where status = 'canceled' order by id")
    expect canceled.map(row => row[0]) == List.filled_by(due, at => some("{at + 2}"))
    expect test_db.rows("select member_id from notice order by member_id") == canceled
  })
}

test "lapsed groups that are too large for one batch are all canceled, and their members told" {
  with_town(town => {
    ani = add_member("ani")
    for name in ["budi", "citra", "dewi"] {
      _ = scenes.volunteer(add_member(name), town.tebet, 10_000)
      _ = town.open(ani, order(10_000), day: 1)
    }

    scenes.skip_days(1)
    scenarios.wait(10s)
    expect ani.get("/groups?status=canceled").int_at("items.size") == 3
    expect notice_count(ani) == 3
  })
}
