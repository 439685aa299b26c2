// Puts together what the target takes in.
part of merging

// ## Orders

fn all_orders(groups: [Group]) -> Map<Int, Order> {
  claim maps.sum(result, order => order.units) == units_in(groups)
  claim every member_id: Int { units_of(result, member_id) == total_of(groups, member_id) }
  claim every group in groups { keeps_limits(group.orders, result) }
  claim keeps_shared_limits(groups, result) and keeps_sole_orders(groups, result)

  var orders = Map<Int, Order>()
  for group in groups { orders = pooled(orders, group.orders) }
  orders
}

fn pooled(first: Map<Int, Order>, second: Map<Int, Order>) -> Map<Int, Order> {
  claim maps.sum(result, order => order.units)
    == maps.sum(first, order => order.units) + maps.sum(second, order => order.units)
  claim every member_id: Int {
    units_of(result, member_id) == units_of(first, member_id) + units_of(second, member_id)
  }

  claim keeps_limits(first, result) and keeps_limits(second, result)
  claim takes_nothing_away(first, second, result) and takes_nothing_away(second, first, result)

  var orders = copy first
  for member_id, order in second {
    invariant maps.sum(orders, each => each.units)
        + _rest.entry_list().sum(entry => entry.value.units)
      == maps.sum(first, each => each.units) + maps.sum(second, each => each.units)

    orders[member_id] = if orders.get(member_id) is some(own) {
      added_together(own, order)
    } else {
      order
    }
  }

  orders
}

// Returns one order for the units of both, within the limits of both.
fn added_together(one: Order, other: Order) -> Order {
  Order { units: one.units + other.units, limits: one.limits.shared_with(other.limits) }
}

// ## Former dates

fn all_dates(groups: [Group]) -> List<Date> {
  claim are_dates_of(result, groups)

  var dates = Set<Date>()
  for group in groups {
    dates.extend(group.former_dates)
    dates.add(group.pickup_on)
  }

  dates.keys()
}
