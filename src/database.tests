// No route should be able to break the database's rules, so these tests write to it directly.
import keys { KeyChecks }
import sql
import server/db { Schema }
import server/scenarios { TestClient }
import server/tables
import server/test_db
import ./main
import ./samples { on_day }
import ./scenes { Town, add_member, order, try_join, try_merge, with_town }

with scenarios
with Keys, KeyChecks = scenes.fake_keys()

// Sends these in one transaction. Returns the rule that refused them, or "saved".
fn outcome(statements: [sql.Statement]) -> Text {
  with db.Pool = db.new_pool(), db.Db = test_db.of_scene() {
    db.transaction(tx => {
      for statement in statements { tx.execute(statement) }
    }) catch e {
      return if e.cause is :constraint(name) {
        name
      } else {
        "{e}".trim_prefix("it broke the rule ")
      }
    }
  }

  "saved"
}

// This rule is a foreign key, whose refusal doesn't give its name.
const pledge_has_order: Str = "a link to another record doesn't allow this change"

fn expect_refused(rule: Str, statement: sql.Statement) { expect outcome([statement]) == rule }

test "the database refuses a write that breaks a rule" {
  with_town(town => {
    _ = town.open(add_member("ani"), order(4, [town.tebet]))
    expect_refused("offer_is_final", "update offer set base_price = 1")
    expect_refused("price_never_rises", "update buying_group set unit_price = 70001")
    expect_refused("units_add_up", "update buying_group set units = 5")
    expect outcome(["delete from {access.all_pledges()}", "delete from {access.all_orders()}"])
      == "units_add_up"
    expect_refused("limits_are_kept", "update buying_group set host_id = 2, area_id = 2")
    expect_refused("limits_are_kept", "update buying_group set pickup_on = '2027-03-21'")
    expect_refused("goes_ahead_with_enough", "update buying_group set status = 'placed'")
    expect_refused("combined_with_consent", "update {access.all_orders()} set areas = array[1, 2]")
    expect_refused("host_has_room", "update {access.all_hosts()} set capacity = 3")
    expect_refused("host_has_room", "update {access.all_hosts()} set left_at = now()")
  })
}

test "the database refuses a merger that raises a price or leaves units behind" {
  with_town(town => {
    ani = add_member("ani")
    _ = town.open(ani, order(4))
    _ = town.open(ani, order(15))
    expect_refused("merger_keeps_price", "update buying_group set merged_into = 1 where id = 2")
    expect_refused("merged_is_empty", "update buying_group set status = 'merged' where id = 2")
  })
}

test "the database takes only the price that a group's offer gives for its units" {
  with_town(town => {
    ani = add_member("ani")
    _ = town.open(ani, order(14))
    _ = town.open(ani, order(15))
    expect_refused("price_is_the_offers", "update buying_group set unit_price = 65000 where id = 1")
    expect_refused("price_is_the_offers", "update buying_group set unit_price = 64999 where id = 2")

    _ = scenes.add_offer(town.rice, `{"minimum":10,"base_price":80000}`)
    expect_refused("price_is_the_offers", "update buying_group set offer_id = 2 where id = 1")
    expect outcome([
      "update buying_group set units = 0, offer_id = 2, unit_price = 80000 where id = 1",
      "update buying_group set units = 14 where id = 1",
    ]) == "open_price_never_rises"
  })
}

// Ani, who is member 4, has 3 units in group 1. Budi and Citra, who are 5 and 6, have 3 and 2 in
// group 2. All of them accept only Tebet.
fn with_two_groups(scene: fn(Town, TestClient)) {
  with_town(town => {
    (ani, budi, citra) = (add_member("ani"), add_member("budi"), add_member("citra"))
    _ = town.open(ani, order(3, [1]))
    _ = try_join(citra, town.open(budi, order(3, [1])), order(2, [1]))
    scene(town, budi)
  })
}

// Merges group 2 into group 1, as merger 9. It's up to `orders` to write group 1's orders, and the
// group's total is made to match them.
fn merge_by_hand(orders: [sql.Statement], moves_pledges: Bool = true) -> Text {
  var statements: List<sql.Statement> = [
    """
      insert into merger (id, first_id, second_id, offer_id, unit_price, pickup_on, host_id, area_id, status)
      values (9, 1, 2, 1, 70000, '2027-03-10', 1, 1, 'done')
      """,
    "insert into merger_group values (9, 1), (9, 2)",
    "update buying_group set status = 'merged', merged_into = 1, units = 0 where id = 2",
    "delete from {access.all_orders()} where group_id = 2",
  ]
  if moves_pledges {
    statements.push(
      "update {access.all_pledges()} set group_id = 1, merger_id = 9, moved_from = 2 where group_id = 2"
    )
  }

  statements.extend(orders)
  statements.push(recount())
  outcome(statements)
}

fn recount() -> sql.Statement {
  """
    update buying_group set units = (
      select coalesce(sum(units), 0) from {access.all_orders()} where group_id = buying_group.id)
    """
}

fn add_order(member_id: Int, units: Int, areas: [Int] = [1], latest: Int = 19) -> sql.Statement {
  """
    insert into {access.all_orders()} (group_id, member_id, units, areas, latest_on)
    values (1, {member_id}, {units}, {areas}::bigint[], {on_day(latest)})
    """
}

fn add_pledge(member_id: Int, units: Int, areas: [Int] = [1]) -> sql.Statement {
  """
    insert into {access.all_pledges()} (group_id, member_id, units, areas, latest_on)
    values (1, {member_id}, {units}, {areas}::bigint[], '2027-03-20')
    """
}

test "the database takes a merger only if it moves every order, as it was made" {
  with_two_groups((_, _) => {
    budi = add_order(5, 3)
    expect merge_by_hand([]) == pledge_has_order
    expect merge_by_hand([], moves_pledges: false) == "order_is_not_replaced"
    expect merge_by_hand([budi]) == pledge_has_order
    expect merge_by_hand([budi, add_order(6, 1)]) == "order_is_as_pledged"
    expect merge_by_hand([budi, add_order(6, 4)]) == "order_is_as_pledged"
    expect merge_by_hand([add_order(5, 2), add_order(6, 3)]) == "order_is_as_pledged"
    expect merge_by_hand([budi, add_order(6, 2, areas: [1, 2])]) == "order_is_as_pledged"
    expect merge_by_hand([budi, add_order(6, 2, latest: 20)]) == "order_is_as_pledged"
    expect merge_by_hand([budi, add_order(6, 2), add_order(2, 1)]) == "order_is_as_pledged"
    expect merge_by_hand([budi, add_order(6, 2)]) == "saved"
  })
}

test "the database lets an order change groups only by a merger" {
  with_two_groups((_, _) => {
    expect outcome([
      "delete from {access.all_orders()} where member_id = 6",
      "update {access.all_pledges()} set group_id = 1 where member_id = 6",
      add_order(6, 2),
      recount(),
    ]) == "pledge_follows_its_group"
  })
}

test "orders from before there were pledges get theirs, and can still merge" {
  steps = Migrations.steps[..22]  // those before create_pledge
  old_rows: Sql = """
    insert into account (name, role) values ('ani', 'member');
    insert into area (name) values ('Tebet');
    insert into product (name) values ('Beras');
    insert into offer values (1, 1, 10, 70000, '[]');
    insert into host values (1, 1, 1, 'Jalan Melati', 20);
    with groups as (
      insert into buying_group
      select n, 1, 1, 'open', '2027-03-10', 1, 1, n, 70000 from generate_series(1, 2) n)
    insert into member_order select n, n, n, array[1], '2027-03-20' from generate_series(1, 2) n
    """
  test_db.run(main.main, steps, inserts: [old_rows], () => {
    expect try_merge(1, 2).text_at("status") == "done"
    expect test_db.rows("select group_id, units from pledge order by member_id")
      == [["1", "1"], ["1", "2"]]
  })
}

// The service itself can only write its caller's answers.
type AnyAnswers {}
AnyAnswers is tables.Shared { name = "answer" }

fn budi_answers(merger_id: Int, units: Int, agrees: Bool) -> sql.Statement {
  """
    insert into {AnyAnswers.rows()} (merger_id, member_id, units, agrees)
    values ({merger_id}, 5, {units}, {agrees})
    """
}

test "the database adds two orders together only with a yes to that merger and that total" {
  with_two_groups((_, budi) => {
    _ = try_join(budi, 1, order(3, [1]))
    citra = add_order(6, 2)
    combine: sql.Statement =
      "update {access.all_orders()} set units = 6 where group_id = 1 and member_id = 5"
    remove: sql.Statement = "delete from {access.all_orders()} where member_id = 5"

    expect merge_by_hand([citra]) == "order_is_as_pledged"
    expect merge_by_hand([citra, combine]) == "combined_with_consent"
    expect merge_by_hand([citra, remove, add_order(5, 6)]) == "order_is_not_replaced"

    // A yes to an earlier merger satisfies combined_with_consent.
    earlier: sql.Statement = """
      insert into merger (id, first_id, second_id, offer_id, unit_price, pickup_on, host_id, area_id, status)
      values (8, 1, 2, 1, 70000, '2027-03-10', 1, 1, 'done')
      """
    expect outcome([earlier, budi_answers(8, 6, true)]) == "saved"
    rule = "orders_joined_with_consent"
    expect merge_by_hand([citra, combine]) == rule
    expect merge_by_hand([citra, combine, budi_answers(9, 6, false)]) == rule
    expect merge_by_hand([citra, combine, budi_answers(9, 5, true)]) == rule
    expect outcome([combine, add_pledge(5, 3), recount()]) == rule

    as_if_moved: sql.Statement = """
      insert into {access.all_pledges()} (group_id, member_id, units, areas, latest_on, merger_id)
      values (1, 2, 3, array[1], '2027-03-20', 8)
      """
    expect outcome([add_order(2, 6), as_if_moved, as_if_moved, recount()])
      == "pledge_begins_unmoved"
    expect merge_by_hand([citra, combine, budi_answers(9, 6, true)]) == "saved"
  })
}

test "the database refuses an order that's replaced along with its pledges" {
  with_two_groups((_, budi) => {
    _ = try_join(budi, 1, order(3, [1]))
    expect outcome([
      "delete from {access.all_pledges()} where member_id = 5",
      "delete from {access.all_orders()} where member_id = 5",
      add_order(5, 6),
      add_pledge(5, 6),
      recount(),
    ]) == "order_is_not_replaced"
  })
}

fn set_status(status: Str) -> sql.Statement { "update buying_group set status = {status}" }

test "the database lets a purchase go ahead only with a host, and then keeps it as it was" {
  with_town(town => {
    _ = try_join(add_member("budi"), town.open(town.indah, order(10)), order(1))
    no_host: sql.Statement = "update buying_group set host_id = null, area_id = null"
    (place, deliver) = (set_status("placed"), set_status("delivered"))
    expect outcome([no_host, place]) == "goes_ahead_with_host"
    expect_refused("closed_group_is_fixed", deliver)
    expect outcome([place]) == "saved"

    expect_refused("closed_group_is_fixed", set_status("open"))
    expect_refused("closed_group_is_fixed", "update buying_group set pickup_on = '2027-03-11'")
    expect outcome([
      "delete from {access.all_pledges()} where member_id = 4",
      "delete from {access.all_orders()} where member_id = 4",
      recount(),
    ]) == "closed_group_is_fixed"
    expect outcome([no_host, deliver]) == "goes_ahead_with_host"
    expect outcome([deliver]) == "saved"
    expect_refused("closed_group_is_fixed", set_status("canceled"))
    expect_refused(
      "group_begins_open",
      """
        insert into buying_group (product_id, offer_id, status, pickup_on, unit_price)
        values (1, 1, 'canceled', '2027-03-10', 70000)
        """,
    )
  })
}

test "the database keeps a ready group's id, offer and date, and its host as it takes in units" {
  with_town(town => {
    _ = town.open(add_member("ani"), order(10))
    _ = scenes.add_offer(town.rice)
    rule = "ready_group_keeps_terms"
    expect_refused(rule, "update buying_group set offer_id = 2")
    expect_refused(rule, "update buying_group set pickup_on = '2027-03-09'")
    expect outcome([
      "delete from {access.all_pledges()}",
      "delete from {access.all_orders()}",
      "update buying_group set status = 'merged', units = 0",
    ]) == rule

    new_order = [add_order(2, 1, [1, 2]), add_pledge(2, 1, [1, 2])]
    move: List<sql.Statement> = ["update buying_group set host_id = 2, area_id = 2, units = 11"]
    expect outcome(new_order + move) == rule
    expect outcome(["update buying_group set host_id = 2, area_id = 2"]) == "saved"
  })
}

test "the database lets a ready group change its date only to a later one, as it falls short" {
  (leaver, day) = (each(4, 5), each(8, 10))
  with_town(town => {
    _ = try_join(add_member("ani"), town.open(town.indah, order(8)), order(2))
    _ = try_join(add_member("budi"), 1, order(1))
    withdraw: List<sql.Statement> = [
      "delete from {access.all_pledges()} where member_id = {leaver}",
      "delete from {access.all_orders()} where member_id = {leaver}",
    ]
    move: sql.Statement = """
      update buying_group set pickup_on = {on_day(day)}, units = (select sum(units) from {access.all_orders()})
      """

    // It's short without Ani, who is member 4, but not without Budi.
    expect outcome(withdraw + [move])
      == if (leaver, day) == (4, 10) { "saved" } else { "ready_group_keeps_terms" }
  })
}

test "a token that was stored for the first coordinator is dropped, and the others are kept" {
  steps = Migrations.steps[..31]  // those before admin_has_no_stored_token
  old_rows: Sql = """
    update account set token_hash = 'one';
    insert into account (name, role, token_hash) values ('ani', 'member', 'two')
    """
  test_db.run(main.main, steps, inserts: [old_rows], () => {
    expect test_db.rows("select id from account where token_hash is not null") == [["2"]]
  })
}

// ## Several steps in one commit

// Opens groups 1 to 3, each with one unit for one of three members. The `cheap` one is at
// Rp 70,000, and the others at Rp 80,000.
fn with_three_groups(owners: [Int; 3], cheap: Int, scene: fn()) {
  with_town(town => {
    members = [add_member("ani"), town.hadi, town.indah]
    dear = scenes.add_offer(town.rice, `{"minimum":10,"base_price":80000}`)
    for at, owner in owners {
      offer_id = if at + 1 == cheap { town.offer_id } else { dear }
      _ = town.open(members[owner], order(1, [1]), offer_id: offer_id)
    }

    scene()
  })
}

// Moves group `second` into `first`, and leaves it on the dear offer, as an empty group may be.
fn move_group(first: Int, second: Int, names_target_last: Bool) -> List<sql.Statement> {
  target: Int? = if names_target_last { none } else { first }
  [
    """
      insert into merger (id, first_id, second_id, offer_id, unit_price, pickup_on, host_id, area_id, status)
      values ({second}, {first}, {second}, 1, 70000, '2027-03-10', 1, 1, 'done')
      """,
    "insert into merger_group values ({second}, {first}), ({second}, {second})",
    """
      update buying_group
      set status = 'merged', merged_into = {target}, units = 0, offer_id = 2, unit_price = 80000
      where id = {second}
      """,
    "update buying_group set merged_into = {first} where id = {second} and merged_into is null",
    "update {access.all_pledges()} set group_id = {first}, merger_id = {second}, moved_from = {second} where group_id = {second}",
  ]
}

// Makes these mergers in one commit, and gives each member the orders that their pledges add up to.
fn merge_all(pairs: [(Int, Int)], names_target_last: Bool = false) -> Text {
  statements = pairs.flat_map(((first, second)) => move_group(first, second, names_target_last))
  with_orders_as_pledged(statements)
}

fn with_orders_as_pledged(take statements: List<sql.Statement>) -> Text {
  statements.push("""
    delete from {access.all_orders()}
    where group_id in (select id from buying_group where status = 'merged')
    """)
  statements.push("""
    insert into {access.all_orders()} (group_id, member_id, units, areas, latest_on)
    select group_id, member_id, sum(units), array[1], min(latest_on) from {access.all_pledges()}
    group by group_id, member_id on conflict do nothing
    """)
  statements.push(recount())
  outcome(statements)
}

test "the database doesn't let a second merger hide that two orders were added together" {
  with_three_groups([1, 0, 0], 1, () => {
    expect merge_all([(2, 3), (1, 2)]) == "pledge_moves_once"
  })
}

test "the database doesn't let a merged group's price be raised before it names its target" {
  with_three_groups([0, 1, 2], 2, () => {
    expect merge_all([(1, 2)]) == "merger_keeps_price"
    expect merge_all([(1, 2)], names_target_last: true) == "merged_into_is_fixed"
  })
}

// Finishes merger 9, of groups 1 to 3, by moving these groups into the first.
fn finish_by_hand(sources: [Int], starts_done: Bool) -> Text {
  status: Str = if starts_done { "done" } else { "asking" }
  var statements: List<sql.Statement> = [
    """
      insert into merger (id, first_id, second_id, offer_id, unit_price, pickup_on, host_id, area_id, status)
      values (9, 1, 2, 1, 70000, '2027-03-10', 1, 1, {status})
      """,
    "insert into merger_group values (9, 1), (9, 2), (9, 3)",
    "update buying_group set status = 'merged', merged_into = 1, units = 0 where id = any({sources})",
    """
      update {access.all_pledges()} set group_id = 1, merger_id = 9, moved_from = group_id
      where group_id = any({sources})
      """,
  ]
  if not starts_done { statements.push("update merger set status = 'done'") }
  with_orders_as_pledged(statements)
}

test "the database takes a merger only with all of its groups" {
  with_three_groups([0, 1, 2], 1, () => {
    expect finish_by_hand([2], starts_done: true) == "merger_begins_whole"
    expect finish_by_hand([3], starts_done: false) == "merger_ends_whole"
    expect finish_by_hand([2, 3], starts_done: false) == "saved"
  })
}

test "the database needs a yes to add together two orders that both move" {
  with_three_groups([1, 0, 0], 1, () => {
    expect finish_by_hand([2, 3], starts_done: false) == "orders_joined_with_consent"
  })
}

test "a merger that an older build left waiting is shown with its groups, and can be finished" {
  steps = Migrations.steps[..36]  // those before create_merger_group
  old_rows: Sql = """
    insert into account (name, role) values ('ani', 'member');
    insert into area (name) values ('Tebet');
    insert into product (name) values ('Beras');
    insert into offer values (1, 1, 10, 70000, '[]');
    insert into host values (1, 1, 1, 'Jalan Melati', 20);
    with groups as (
      insert into buying_group
      select n, 1, 1, 'open', '2027-03-10', 1, 1, n, 70000 from generate_series(1, 2) n
    ), pledges as (
      insert into pledge (group_id, member_id, units, areas, latest_on)
      select n, 2, n, array[1], '2027-03-20' from generate_series(1, 2) n)
    insert into member_order select n, 2, n, array[1], '2027-03-20' from generate_series(1, 2) n;
    insert into merger values (1, 1, 2, 1, 70000, '2027-03-10', 1, 1)
    """
  test_db.run(main.main, steps, inserts: [old_rows], () => {
    waiting = scenes.coordinator().get("/mergers/1")
    expect waiting.json_at("group_ids") == "[1,2]" and waiting.json_at("waiting_for") == "[2]"
    expect scenes.reply_to(scenes.sign_in("ani", 2), 1, true).text_at("status") == "done"
    expect test_db.rows("select group_id, units from member_order") == [["1", "3"]]
  })
}

data MemberPrice is sql.Row { member_id: Int, unit_price: Int }

// Returns the price of every order, by member and then from the cheapest.
fn member_prices() -> List<MemberPrice> {
  with db.Pool = db.new_pool(), db.Db = test_db.of_scene() {
    db.all<MemberPrice>("""
      select member_id, unit_price from {access.all_orders()} join buying_group on id = group_id
      order by member_id, unit_price
      """)
  }
}

test "however a commit makes its mergers, it's saved only if nobody pays more or loses an order" {
  set_time_limit(120s)
  plans: List<List<(Int, Int)>> = [[(1, 3)], [(1, 2), (1, 3)], [(2, 3), (1, 2)]]
  (pairs, names_target_last) = (plans[each(0..3)], each(false, true))
  with_three_groups(each([0, 1, 2], [1, 0, 0], [0, 1, 0]), each(1..4), () => {
    before = member_prices()
    _ = merge_all(pairs, names_target_last)
    after = member_prices()
    expect after.size == before.size
    for at, order in after {
      expect order.member_id == before[at].member_id and order.unit_price <= before[at].unit_price
    }
  })
}
