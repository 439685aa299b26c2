// What a host's groups let them do: how much room they have to keep, and who may move a pickup
// around its day. Nothing here reads the database.
//
// Each function takes groups whose members may yet come to the host's house, as
// `group_store.has_pickups` finds them. Delivered ones don't bear on a departure.
import time { Date }
import ./group { Group }

type Who = host_or_coordinator | coordinator | nobody

// From a placed purchase's pickup day on, the goods may be in the host's house. A coordinator can
// find out where they are, so on the day itself they may still make the host leave. Once they're
// delivered, some members may have yet to collect.
table Stage | takes_room: Bool | may_leave: Who       | may_change_address: Who {
  not_due   | true             | :host_or_coordinator | :host_or_coordinator
  due_today | true             | :coordinator         | :coordinator
  overdue   | true             | :nobody              | :coordinator
  delivered | false            | :host_or_coordinator | :coordinator
}

fn Stage.of(group: Group, today: Date) -> Stage {
  if group.status == :delivered { return :delivered }
  if group.status != :placed or today < group.pickup_on { return :not_due }
  if today == group.pickup_on { :due_today } else { :overdue }
}

fn Who.includes(self, is_coordinator: Bool) -> Bool {
  match self {
    :host_or_coordinator => true
    :coordinator => is_coordinator
    :nobody => false
  }
}

pub fn may_leave(groups: [Group], today: Date, is_coordinator: Bool) -> Bool {
  groups.all(each => Stage.of(each, today).may_leave.includes(is_coordinator))
}

pub fn may_change_address(groups: [Group], today: Date, is_coordinator: Bool) -> Bool {
  groups.all(each => Stage.of(each, today).may_change_address.includes(is_coordinator))
}

pub fn room_taken(groups: [Group], today: Date) -> Int {
  groups.sum(each => if Stage.of(each, today).takes_room { each.units() } else { 0 })
}
