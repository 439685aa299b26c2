import ./samples { group_of, on_day, order, rice }

fn terms(unit_price: Rupiah = 70_000, day: Int = 9, area_id: Int = 1, room: Size = 12) -> Terms {
  Terms { offer: rice(), unit_price, pickup_on: on_day(day), host: Host { id: 1, area_id, room } }
}

fn merged(
  first: Group,
  second: Group,
  on: Terms = terms(),
  consents: Consents = Consents {},
) -> Group {
  merge([first, second], on, consents, on_day(0))
}

fn agreed(totals: [(Int, Int)]) -> Consents { Consents { agreed: Map.of_pairs(totals) } }

test "two short groups earn the discount together" {
  group = merged(group_of(1, [(1, order(8))]), group_of(2, [(2, order(7))]))
  expect group.id == 1 and group.units() == 15 and group.unit_price() == 65_000
  expect group.host?.room == 5
}

test "only open groups for one product can merge, and a ready one only as the target" {
  (first, second) = (group_of(1, [(1, order(8))]), group_of(2, [(2, order(7))]))
  expect merged(first, first) fails :not_a_pair
  expect merged(first, Group { ..second, product_id: 2 }) fails :not_a_pair
  expect merged(first, Group { ..second, status: :canceled }) fails :not_open
  expect merge([first, second], terms(), Consents {}, on_day(9)) fails :not_open
  expect merged(first, group_of(2, [(2, order(10))])) fails :not_short
}

test "terms are refused if they're worse for anyone, or don't fit the host" {
  first = group_of(1, [(1, order(5))])
  second = group_of(2, [(2, order(4)), (3, order(1, areas: [1], latest: 11))])
  cheaper = Group { ..second, offer: Offer { ..rice(), base_price: 69_999 } }
  wholesale = Offer { ..rice(), minimum: 16, discounts: [] }

  expect merged(first, second, terms(day: 11, room: 5)).units() == 10
  expect merged(first, cheaper) fails :price_would_rise
  expect merged(first, second, terms(unit_price: 65_000)) fails :price_would_rise
  expect merged(first, second, terms(area_id: 2)) fails :area_unsuitable
  expect merged(first, second, terms(day: 12)) fails :date_too_late
  expect merged(first, second, terms(room: 4)) fails :no_room
  expect merged(first, second, Terms { ..terms(), offer: wholesale }) fails :further_from_minimum
}

test "groups that are still short together keep their time to fill" {
  (first, second) = (group_of(1, [(1, order(2))]), group_of(2, [(2, order(2))]))
  expect merged(first, second, terms(day: 8)) fails :less_time_to_fill
}

test "a member's two orders are added only with their consent, and keep both sets of limits" {
  first = group_of(1, [(1, order(3, areas: [1, 2], latest: 11))])
  second = group_of(2, [(1, order(4, areas: [3, 1], latest: 14))])
  expect merged(first, second) fails :consent_needed
  expect merged(first, second, consents: agreed([(1, 6), (2, 7)])) fails :consent_needed

  group = merged(first, second, consents: agreed([(1, 7)]))
  expect group.orders.values() == [order(7, areas: [1], latest: 11)]
}

test "a member's orders in three groups are added with one yes, whichever groups they're in" {
  groups = [
    group_of(1, [(1, order(5))]),
    group_of(2, [(2, order(2, areas: [1, 2, 3], latest: 14))]),
    group_of(3, [(2, order(1, areas: [3, 1])), (3, order(1))]),
    group_of(4, [(2, order(3, areas: [1, 3, 4], latest: 11))]),
  ]
  expect merge(groups, terms(), agreed([(2, 3)]), on_day(0)) fails :consent_needed
  expect merge(groups, terms(room: 6), agreed([(2, 6)]), on_day(0)) fails :no_room
  expect merge([groups[0], groups[1], groups[1]], terms(), Consents {}, on_day(0)) fails :not_a_pair

  group = merge(groups, terms(), agreed([(2, 6)]), on_day(0))
  expect group.orders.values() == [order(5), order(6, areas: [1, 3], latest: 11), order(1)]
}

test "a ready target only merges on its own terms, and only while it's ready" {
  (ready, short) = (group_of(1, [(1, order(10))]), group_of(2, [(2, order(5))]))
  own = Terms { ..terms(), target_is_ready: true }
  expect merged(ready, short, own).unit_price() == 65_000
  expect merged(ready, short) fails :not_short
  expect merged(ready, Group { ..ready, id: 2 }, own) fails :not_short
  expect merged(group_of(1, [(1, order(9))]), short, own) fails :short

  expect merged(ready, short, Terms { ..own, pickup_on: on_day(8) }) fails :not_short
  expect merged(ready, short, Terms { ..own, offer: Offer { ..rice(), id: 2 } }) fails :not_short
  expect merged(ready, short, Terms {
    ..own,
    host: Host { id: 2, area_id: 1, room: 12 },
  }) fails :not_short
}
