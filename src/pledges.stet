// A pledge is an order as its member made it. Only they add or remove one, and a merger only says
// which group it's in now. The database holds each order to its pledges, which is how it can tell a
// lost order from a withdrawn one. Nothing here depends on what group_store saves.
import server/db { Tx }
import server/http { SignedIn }
import ./access
import ./group { Order }

pub fn add(member: SignedIn<Text>, edit tx: Tx, group_id: Int, order: Order) {
  tx.execute("""
    insert into {access.own_pledges(member)} (group_id, member_id, units, areas, latest_on)
    values (
      {group_id}, {access.account_id(member)}, {order.units},
      {order.limits.areas}::bigint[], {order.limits.latest_on})
    """)
}

// An order that a merger has combined has several pledges, and they're withdrawn together.
pub fn withdraw(member: SignedIn<Text>, edit tx: Tx, group_id: Int) {
  tx.execute("delete from {access.own_pledges(member)} where group_id = {group_id}")
}

pub fn follow_merger(edit tx: Tx, merger_id: Int, from_ids: [Int], to_id: Int) {
  tx.execute("""
    update {access.all_pledges()} set group_id = {to_id}, merger_id = {merger_id}, moved_from = group_id
    where group_id = any({from_ids})
    """)
}
