// Proves that a refusal to join or withdraw tells a member nothing about the other orders in a
// group, beyond their total. Nothing calls this code.
import time { Date }
import ./group { Group, Order }
import ./refusals { Refusal }

pub type Request = join(Order) | withdraw

fn refusal_of(take group: Group, member_id: Int, request: Request, today: Date) -> Refusal? {
  match request {
    :join(order) => group.join(member_id, order, today) catch refusal { return refusal }
    :withdraw => group.withdraw(member_id, today) catch refusal { return refusal }
  }

  none
}

pub fn other_orders_change_no_refusal(
  group: Group,
  orders: Map<Int, Order>,
  member_id: Int,
  request: Request,
  today: Date,
) -> Bool fails nothing {
  claim result

  other = Group { ..group, orders }
  looks_the_same =
    other.units() == group.units() and orders.get(member_id) == group.orders.get(member_id)
  not looks_the_same
    or refusal_of(group, member_id, request, today) == refusal_of(other, member_id, request, today)
}
