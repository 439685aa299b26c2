import ./samples { group_of, on_day, order }

test "joining earns everyone the discount, and uses the host's room" {
  var group = group_of(1, [(1, order(3))])
  group.join(2, order(12, latest: 9), on_day(8))
  expect group.units() == 15 and group.unit_price() == 65_000 and group.host?.room == 0
}

test "a member can only join an open group that suits them and has room" {
  var group = group_of(1, [(1, order(3))])
  expect group.join(2, order(1), on_day(9)) fails :not_open
  expect group.join(1, order(1), on_day(0)) fails :already_joined
  expect group.join(2, order(1, areas: [2]), on_day(0)) fails :area_unsuitable
  expect group.join(2, order(1, latest: 8), on_day(0)) fails :date_too_late
  expect group.join(2, order(13), on_day(0)) fails :no_room
  group.host = none
  expect group.join(2, order(1), on_day(0)) fails :no_host
}

test "a member can't withdraw units that the others' discount needs" {
  var group = group_of(1, [(1, order(14)), (2, order(1)), (3, order(1))])
  group.withdraw(3, on_day(0))
  expect group.withdraw(2, on_day(0)) fails :price_would_rise
  expect group.withdraw(3, on_day(0)) fails :not_a_member
}

test "the last member may always withdraw, which cancels the group" {
  var group = group_of(1, [(1, order(15))])
  group.withdraw(1, on_day(0))
  expect group.status == :canceled
}

test "a new host's room isn't given to two groups" {
  var hosts =
    Vacancies.of([Host { id: 7, area_id: 2, room: 9 }, Host { id: 8, area_id: 3, room: 99 }])
  var first = group_of(1, [(1, order(5))]), second = group_of(2, [(2, order(5))])
  first.replace_host(edit hosts)
  second.replace_host(edit hosts)
  expect first.host == Host { id: 7, area_id: 2, room: 4 } and second.host is none
}
