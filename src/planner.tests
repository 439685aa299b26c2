import ./group { Group }
import ./samples { group_of, on_day, order, rice }

fn proposed_for(groups: [Group], hosts: [Host] = []) -> Terms {
  terms = terms_for(groups, hosts, on_day(0))
  expect terms_for(groups.reversed(), hosts, on_day(0)) == terms
  terms
}

fn proposed(one: Group, other: Group, hosts: [Host] = []) -> Terms {
  proposed_for([one, other], hosts)
}

test "the larger group's host stays if they can, then the other's, and then a new one steps in" {
  (small, large) = (group_of(1, [(1, order(4))]), group_of(2, [(2, order(6))]))
  full_small = Group { ..small, host: Host { id: 1, area_id: 1, room: 5 } }
  full_large = Group { ..large, host: Host { id: 2, area_id: 1, room: 3 } }
  spare = Host { id: 9, area_id: 2, room: 10 }

  expect proposed(small, large, [spare]).host.id == 2
  expect proposed(small, full_large, [spare]).host.id == 1
  expect proposed(full_small, full_large, [spare]).host.id == 9
  expect proposed(full_small, full_large, [Host { ..spare, room: 9 }]) fails :no_room
}

test "groups meet in an area that all of their members accept" {
  west = group_of(1, [(1, order(5, areas: [1, 3]))])
  east = Group { ..group_of(2, [(2, order(5, areas: [2, 3]))]), host: none }
  expect proposed(west, east, [Host { id: 9, area_id: 3, room: 10 }]).host.id == 9
  expect proposed(group_of(1, [(1, order(5, areas: [1]))]), east) fails :area_unsuitable
}

test "a purchase that can go ahead takes the earlier date, and one that's still short the later" {
  soon = Group { ..group_of(1, [(1, order(4, latest: 9))]), pickup_on: on_day(4) }
  expect proposed(soon, group_of(2, [(2, order(6))])).pickup_on == on_day(4)
  expect proposed(soon, group_of(2, [(2, order(5))])).pickup_on == on_day(9)

  late = Group { ..group_of(2, [(2, order(5))]), pickup_on: on_day(10) }
  expect proposed(soon, late) fails :date_too_late
}

test "the offer that's cheaper for the combined units wins, unless it's out of reach" {
  flat = Offer { id: 2, minimum: 10, base_price: 68_000, discounts: [] }
  other = Group { ..group_of(2, [(2, order(7))]), offer: flat }
  expect proposed(group_of(1, [(1, order(7))]), other).unit_price == 68_000
  expect proposed(group_of(1, [(1, order(8))]), other).unit_price == 65_000

  // The one offer would cost the other group more, and the other would need 86 more units.
  wholesale = Group { ..other, offer: Offer { ..flat, minimum: 100 } }
  expect proposed(group_of(1, [(1, order(7))]), wholesale) fails :price_would_rise
  expect proposed(group_of(1, [(1, order(8))]), wholesale).offer == rice()
}

test "among several groups' hosts and equal offers, larger groups come first, and then older ones" {
  var groups = List<Group>()
  for at, units in [2, 3, 3, 1] {
    group = group_of(at + 1, [(at, order(units))])
    groups.push(Group { ..group, offer: Offer { ..rice(), id: at + 1 } })
  }

  expect proposed_for(groups).offer.id == 2
  for id in [2, 3, 1, 4] {
    expect proposed_for(groups).host.id == id
    groups[id - 1].host = Host { id, area_id: 1, room: 5 }
  }

  expect proposed_for(groups) fails :no_room
}

test "several groups take the earliest date if they can go ahead, and otherwise the latest" {
  var groups =
    [6, 4, 8].map(day => Group { ..group_of(day, [(day, order(3))]), pickup_on: on_day(day) })
  expect proposed_for(groups).pickup_on == on_day(8)
  groups[0].orders[1] = order(1)
  expect proposed_for(groups).pickup_on == on_day(4)
}
