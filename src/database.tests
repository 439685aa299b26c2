// No route should be able to break the database's rules, so these tests write to it directly.
import keys { KeyChecks }
import sql
import server/scenarios
import server/test_db
import ./scenes { add_member, order, with_town }

with scenarios
with Keys, KeyChecks = scenes.fake_keys()

// Sends these in one transaction. Returns the rule that refused them, or "saved".
fn outcome(statements: [sql.Statement]) -> Text {
  with db.Pool = db.new_pool(), db.Db = test_db.of_scene() {
    db.transaction(tx => {
      for statement in statements { tx.execute(statement) }
    }) catch e {
      return if e.cause is :constraint(name) {
        name
      } else {
        "{e}".trim_prefix("it broke the rule ")
      }
    }
  }

  "saved"
}

fn expect_refused(rule: Str, statement: sql.Statement) { expect outcome([statement]) == rule }

test "the database refuses a write that breaks a rule" {
  with_town(town => {
    _ = town.open(add_member("ani"), order(4, [town.tebet]))
    expect_refused("offer_is_final", "update offer set base_price = 1")
    expect_refused("price_never_rises", "update buying_group set unit_price = 70001")
    expect_refused("units_add_up", "update buying_group set units = 5")
    expect_refused("units_add_up", "delete from {access.all_orders()}")
    expect_refused("limits_are_kept", "update buying_group set host_id = 2, area_id = 2")
    expect_refused("limits_are_kept", "update buying_group set pickup_on = '2027-03-21'")
    expect_refused("goes_ahead_with_enough", "update buying_group set status = 'placed'")
    expect_refused("combined_with_consent", "update {access.all_orders()} set areas = array[1, 2]")
    expect_refused("host_has_room", "update {access.all_hosts()} set capacity = 3")
    expect_refused("host_has_room", "update {access.all_hosts()} set left_at = now()")
  })
}

test "the database refuses a merger that raises a price or leaves units behind" {
  with_town(town => {
    ani = add_member("ani")
    _ = town.open(ani, order(4))
    _ = town.open(ani, order(15))
    expect_refused("merger_keeps_price", "update buying_group set merged_into = 1 where id = 2")
    expect_refused("merged_is_empty", "update buying_group set status = 'merged' where id = 2")
  })
}

test "the database takes only the price that a group's offer gives for its units" {
  with_town(town => {
    ani = add_member("ani")
    _ = town.open(ani, order(14))
    _ = town.open(ani, order(15))
    expect_refused("price_is_the_offers", "update buying_group set unit_price = 65000 where id = 1")
    expect_refused("price_is_the_offers", "update buying_group set unit_price = 64999 where id = 2")

    _ = scenes.add_offer(town.rice, `{"minimum":10,"base_price":80000}`)
    expect_refused("price_is_the_offers", "update buying_group set offer_id = 2 where id = 1")
    expect outcome([
      "update buying_group set units = 0, offer_id = 2, unit_price = 80000 where id = 1",
      "update buying_group set units = 14 where id = 1",
    ]) == "open_price_never_rises"
  })
}
