// No route should be able to break the database's rules, so these tests write to it directly.
import keys { KeyChecks }
import sql
import server/scenarios
import server/test_db
import ./scenes { add_member, order, with_town }

with scenarios
with Keys, KeyChecks = scenes.fake_keys()

fn expect_refused(rule: Str, statement: sql.Statement) {
  with db.Pool = db.new_pool(), db.Db = test_db.of_scene() {
    reason = {
      db.transaction(tx => tx.execute(statement))
      "it was saved"
    } catch e {
      if e.cause is :constraint(name) { name } else { "{e}" }
    }

    expect reason.contains(rule)
  }
}

test "the database refuses a write that breaks a rule" {
  with_town(town => {
    _ = town.open(add_member("ani"), order(4, [town.tebet]))
    expect_refused("offer_is_final", "update offer set base_price = 1")
    expect_refused("price_never_rises", "update buying_group set unit_price = 70001")
    expect_refused("units_add_up", "update buying_group set units = 5")
    expect_refused("units_add_up", "delete from {access.all_orders()}")
    expect_refused("limits_are_kept", "update buying_group set host_id = 2, area_id = 2")
    expect_refused("limits_are_kept", "update buying_group set pickup_on = '2027-03-21'")
    expect_refused("goes_ahead_with_enough", "update buying_group set status = 'placed'")
    expect_refused("combined_with_consent", "update {access.all_orders()} set areas = array[1, 2]")
    expect_refused("host_has_room", "update {access.all_hosts()} set capacity = 3")
    expect_refused("host_has_room", "update {access.all_hosts()} set left_at = now()")
  })
}

test "the database refuses a merger that raises a price or leaves units behind" {
  with_town(town => {
    ani = add_member("ani")
    _ = town.open(ani, order(4))
    _ = town.open(ani, order(15))
    expect_refused("merger_keeps_price", "update buying_group set merged_into = 1 where id = 2")
    expect_refused("merged_is_empty", "update buying_group set status = 'merged' where id = 2")
  })
}
