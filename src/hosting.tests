import ./group { Status }
import ./samples { group_of, on_day, order }

// Its pickup is on day 9.
fn purchase(status: Status) -> Group { Group { ..group_of(1, [(1, order(10))]), status } }

// Returns whether the host may leave, whether a coordinator may make them, and then the same for a
// change of address. The host also has a group that's open.
fn allowed(status: Status, day: Int) -> [Bool; 4] {
  (groups, today) = ([purchase(:open), purchase(status)], on_day(day))
  [
    may_leave(groups, today, is_coordinator: false),
    may_leave(groups, today, is_coordinator: true),
    may_change_address(groups, today, is_coordinator: false),
    may_change_address(groups, today, is_coordinator: true),
  ]
}

test allowed {
  :open, 10     => [true, true, true, true]
  :placed, 8    => [true, true, true, true]
  :placed, 9    => [false, true, false, true]
  :placed, 10   => [false, false, false, true]
  :delivered, 9 => [true, true, false, true]
}

test "a group takes up room until it's delivered" {
  groups = [purchase(:open), purchase(:placed), purchase(:delivered)]
  expect room_taken(groups, on_day(each(8, 9, 10))) == 20
}
