// A plain record of three members' orders and hosting, and of what they may do, for
// promises.tests. It's written from NOTES.md and README.md, and calls none of the service's code.
import json { Json }
import ./scenes { OrderBody, on_day }

// Offer 1 is the usual one, and these are 2 and 3.
pub const other_offers: [Str] = [
  `{"minimum":8,"base_price":68000}`,
  `{"minimum":8,"base_price":75000,"discounts":[{"from_units":9,"unit_price":60000}]}`,
]

pub fn minimum(offer_id: Int) -> Int {
  if offer_id == 1 { 10 } else { 8 }
}

pub fn price(offer_id: Int, units: Int) -> Int {
  match offer_id {
    1 => if units < 15 { 70_000 } else { 65_000 }
    2 => 68_000
    else => if units < 9 { 75_000 } else { 60_000 }
  }
}

// An order as its member made it, with the lowest price that they've been shown for it.
pub data Promise {
  member: Int,
  group_id: Int,
  units: Int,
  areas: List<Int>,
  latest_on: Text,
  price: Int,
}

pub data Host { id: Int, member: Int, area_id: Int, address: Text, capacity: Int }

pub data ShownGroup {
  id: Int,
  status: Text,
  offer_id: Int,
  units: Int,
  unit_price: Int,
  pickup_on: Text,
  host_id: Int?,
  area_id: Int?,
  merged_into: Int?,
}

pub ShownGroup is Json

pub fn ShownGroup.is_active(self) -> Bool { @status == "open" or @status == "placed" }

pub data ShownMerger {
  id: Int,
  status: Text,
  reason: Text?,
  group_ids: List<Int>,
  first_id: Int,
  second_id: Int,
  offer_id: Int,
  unit_price: Int,
  pickup_on: Text,
  host_id: Int,
  area_id: Int,
}

pub ShownMerger is Json

pub data Model {
  today: Int = 0,
  hosts: List<Host>,  // those who haven't left
  departed: List<Host> = [],
  promises: List<Promise> = [],
  agreed: Map<(Int, Int), Int> = Map(),  // by member and merger, with 0 units for a no
  withdrawn: Set<(Int, Int)> = Set(),  // the same, from its target while it waited
  began_ready: Set<(Int, Int)> = Set(),  // by merger and group
  former_dates: Map<Int, List<Text>> = Map(),  // by merged group
  groups: Map<Int, ShownGroup> = Map(),  // as they were last shown, but for a withdrawal's new date
  mergers: List<ShownMerger> = [],  // the same, oldest first
}

pub fn Model.promises_in(self, group_id: Int) -> List<Promise> {
  @promises.filter(each => each.group_id == group_id)
}

pub fn Model.units_of(self, member: Int, group_id: Int) -> Int {
  @promises_in(group_id).filter(each => each.member == member).sum(each => each.units)
}

// Returns the units that a member is asked about, or none if they aren't asked.
pub fn Model.total_asked(self, member: Int, merger: ShownMerger) -> Int? {
  held = merger.group_ids.filter(id => @units_of(member, id) > 0)
  would_move = held.any(id => id != merger.first_id)
  if held.size > 1 or (would_move and @withdrawn.has((member, merger.id))) {
    held.sum(id => @units_of(member, id))
  } else {
    none
  }
}

// Returns the date that a group has to move to, now that someone has withdrawn from it.
fn Model.date_regained(self, group: ShownGroup) -> Text? {
  left = @promises_in(group.id)
  if left.is_empty() or left.sum(each => each.units) >= minimum(group.offer_id) { return none }
  (try @former_dates.get(group.id))
    .filter(day => day > group.pickup_on and left.all(each => day <= each.latest_on))
    .max()
}

pub fn Model.withdraw(edit self, member: Int, group_id: Int) {
  @promises.retain(each => each.member != member or each.group_id != group_id)
  if @date_regained(@groups[group_id]) is some(day) { @groups[group_id].pickup_on = day }
  for merger in @mergers {
    if merger.status != "asking" or merger.first_id != group_id { continue }
    @withdrawn.add((member, merger.id))
    _ = @agreed.swap_remove((member, merger.id))
  }
}

pub fn Model.all_agree(self, merger: ShownMerger) -> Bool {
  [0, 1, 2].all(member => {
    total = @total_asked(member, merger)
    total is none or total == @agreed.get((member, merger.id))
  })
}

pub fn Model.host_of(self, member: Int) -> Host? {
  @hosts.first_where(host => host.member == member)
}

pub fn Model.hosts_group(self, member: Int, group: ShownGroup) -> Bool {
  @host_of(member) is some(host) and group.host_id == host.id
}

pub fn Model.room(self, host: Host) -> Int {
  hosted = @groups.values().filter(group => group.is_active() and group.host_id == host.id)
  host.capacity - hosted.sum(group => group.units)
}

// Its members may still come to its host's house.
pub fn Model.has_pickups(self, group: ShownGroup) -> Bool {
  group.is_active() or (group.status == "delivered" and group.pickup_on == on_day(@today))
}

pub fn Model.address_of(self, group: ShownGroup) -> Text? {
  if not @has_pickups(group) { return none }
  (@hosts + @departed).first_where(host => group.host_id == host.id).map(host => copy host.address)
}

// ## What has to be accepted

pub fn Model.can_open(self, order: OrderBody, day: Int) -> Bool {
  on_day(day) <= order.latest_on and @hosts.any(host => @can_take(host, order))
}

fn Model.can_take(self, host: Host, order: OrderBody) -> Bool {
  order.areas.has(host.area_id) and order.units <= @room(host)
}

pub fn Model.can_join(self, member: Int, group: ShownGroup, order: OrderBody) -> Bool {
  group.status == "open"
    and @units_of(member, group.id) == 0
    and group.pickup_on <= order.latest_on
    and @hosts.any(host => group.host_id == host.id and @can_take(host, order))
}

pub fn Model.can_withdraw(self, member: Int, group: ShownGroup) -> Bool {
  left = group.units - @units_of(member, group.id)
  group.status == "open"
    and left < group.units
    and (left == 0 or price(group.offer_id, left) == group.unit_price)
}

pub fn Model.can_leave(self, host_id: Int, by_coordinator: Bool) -> Bool {
  not @groups.any(
    (_, group) => group.host_id == host_id
      and group.status == "placed"
      and (group.pickup_on < on_day(@today)
        or (group.pickup_on == on_day(@today) and not by_coordinator))
  )
}

pub fn Model.can_change_host(self, was: Host, new: Host, by_coordinator: Bool) -> Bool {
  has_day_come = @groups.any(
    (_, group) => group.host_id == was.id
      and group.status != "open"
      and @has_pickups(group)
      and group.pickup_on <= on_day(@today)
  )
  @room(new) >= 0 and (new.address == was.address or by_coordinator or not has_day_come)
}

fn Model.has_room(self, host: Host, groups: [ShownGroup]) -> Bool {
  groups.filter(group => group.host_id != host.id).sum(group => group.units) <= @room(host)
}

// Returns the mergers as they have to be, now that this host's entry has changed.
pub fn Model.mergers_after_change(self, was: Host, new: Host) -> List<ShownMerger> {
  @mergers.map(merger => {
    is_ruled_out = merger.status == "asking"
      and merger.host_id == new.id
      and new.capacity < was.capacity
      and not @has_room(new, merger.group_ids.map(id => @groups[id]))
    if is_ruled_out {
      ShownMerger { ..merger, status: "outdated", reason: "no_room" }
    } else {
      merger
    }
  })
}

// Everyone in these groups accepts the host's area, and the host has room for all of them.
fn Model.can_host(self, host: Host, groups: [ShownGroup]) -> Bool {
  groups.all(group => @promises_in(group.id).all(each => each.areas.has(host.area_id)))
    and @has_room(host, groups)
}

pub fn Model.can_find_host(self, group: ShownGroup) -> Bool {
  group.is_active()
    and group.host_id is none
    and on_day(@today) <= group.pickup_on
    and @hosts.any(host => @can_host(host, [group]))
}

fn Model.areas_for(self, group: ShownGroup) -> List<Int> {
  [1, 2, 3].filter(id => @promises_in(group.id).all(each => each.areas.has(id)))
}

// Returns the host that each group gets, if any, when they pick in this order.
fn Model.picks(self, groups: [ShownGroup]) -> Map<Int, Int> {
  var rooms = Map.of(@hosts, host => (host.id, @room(host))), picks = Map<Int, Int>()
  for group in groups {
    host = @hosts
        .filter(each => @areas_for(group).has(each.area_id) and group.units <= rooms[each.id])
        .min_by(each => (group.area_id != each.area_id, -rooms[each.id], each.id))
      else continue
    rooms[host.id] -= group.units
    picks[group.id] = host.id
  }

  picks
}

// Returns the groups whose host has just left, each with the host that it has to get.
pub fn Model.successors(self) -> List<(Int, Int?)> {
  groups = @groups.values().filter(
    group => group.is_active() and group.host_id is some(id) and @hosts.all(host => host.id != id)
  )
  first = @picks(groups.sorted_by(each => (each.status != "placed", each.pickup_on[..], each.id)))
  second = @picks(groups.sorted_by(each => (@areas_for(each).size, -each.units, each.id)))
  is_better = groups.all(each => second.has(each.id) or not first.has(each.id))
    and groups.any(each => second.has(each.id) and not first.has(each.id))
  groups.map(each => (each.id, if is_better { second.get(each.id) } else { first.get(each.id) }))
}

pub fn ShownGroup.is_ready(self) -> Bool { @status == "open" and @units >= minimum(@offer_id) }

pub fn ShownGroup.can_be_placed(self) -> Bool {
  @status == "open" and @host_id is not none and @units >= minimum(@offer_id)
}

pub fn Model.can_deliver(self, group: ShownGroup) -> Bool {
  group.status == "placed" and group.host_id is not none and group.pickup_on <= on_day(@today)
}

fn Model.is_fair(self, groups: [ShownGroup], offer_id: Int, day: Str) -> Bool {
  units = groups.sum(group => group.units)
  lacking = minimum(offer_id) - units
  groups.all(group => {
    lacked = minimum(group.offer_id) - group.units
    group.status == "open"
      and lacking <= lacked
      and (lacking <= 0 or group.pickup_on <= day)
      and @promises_in(group.id)
        .all(each => day <= each.latest_on and price(offer_id, units) <= each.price)
  })
}

pub fn Model.is_waiting(self, id: Int) -> Bool {
  @mergers.any(each => each.status == "asking" and each.group_ids.has(id))
}

// Returns the groups' ids as a merger shows them.
pub fn target_first(groups: [ShownGroup]) -> List<Int> {
  groups.sorted_by(group => (not group.is_ready(), group.id)).map(group => group.id)
}

pub fn Model.can_merge(self, groups: [ShownGroup]) -> Bool {
  if Set.of(groups.map(group => group.id)).size < groups.size { return false }
  if groups.any(group => @is_waiting(group.id)) { return false }
  match groups.filter(group => group.is_ready()) {
    [] => groups.any(
      priced => groups.any(dated => @is_fair(groups, priced.offer_id, dated.pickup_on))
    ) and @hosts.any(host => @can_host(host, groups))
    [ready] => @is_fair(groups, ready.offer_id, ready.pickup_on)
      and @hosts.any(host => ready.host_id == host.id and @can_host(host, groups))
    else => false
  }
}

// Its groups are ready just if they were when it was started.
pub fn Model.keeps_readiness(self, merger: ShownMerger) -> Bool {
  merger.group_ids.all(id => @groups[id].is_ready() == @began_ready.has((merger.id, id)))
}

pub fn Model.can_keep_terms(self, merger: ShownMerger) -> Bool {
  groups = merger.group_ids.map(id => @groups[id])
  @keeps_readiness(merger)
    and on_day(@today) < merger.pickup_on
    and @is_fair(groups, merger.offer_id, merger.pickup_on)
    and price(merger.offer_id, groups.sum(group => group.units)) <= merger.unit_price
    and @hosts.any(host => host.id == merger.host_id and @can_host(host, groups))
}

pub fn Model.who_said_no(self, merger: ShownMerger) -> Int? {
  [0, 1, 2].first_where(member => @agreed.get((member, merger.id)) == 0)
}

// Returns the group that now has this one's orders.
fn Model.home_of(self, id: Int) -> Int {
  if @groups[id].merged_into is some(target) { @home_of(target) } else { id }
}

// Someone who is now in two of these groups said no to a merger that had both, or groups that they
// have since taken in.
pub fn Model.is_declined(self, ids: [Int]) -> Bool {
  @mergers.any(merger => {
    member = @who_said_no(merger) else return false
    homes = merger.group_ids.map(id => @home_of(id))
    ids.count(id => homes.has(id) and @units_of(member, id) > 0) >= 2
  })
}

pub fn Model.can_suggest(self, ids: [Int]) -> Bool {
  groups = ids.map(id => @groups[id])
  ids == target_first(groups) and not @is_declined(ids) and @can_merge(groups)
}
