// A plain record of three members' orders and hosting, for promises.tests. It's written from
// NOTES.md, and imports none of the service's code.
import json { Json }

// Offer 1 is the usual one, and these are 2 and 3.
pub const other_offers: [Str] = [
  `{"minimum":8,"base_price":68000}`,
  `{"minimum":8,"base_price":75000,"discounts":[{"from_units":9,"unit_price":60000}]}`,
]

pub fn minimum(offer_id: Int) -> Int {
  if offer_id == 1 { 10 } else { 8 }
}

pub fn price(offer_id: Int, units: Int) -> Int {
  match offer_id {
    1 => if units < 15 { 70_000 } else { 65_000 }
    2 => 68_000
    else => if units < 9 { 75_000 } else { 60_000 }
  }
}

// An order as its member made it, with the lowest price that they've been shown for it.
pub data Promise {
  member: Int,
  group_id: Int,
  units: Int,
  areas: List<Int>,
  latest_on: Text,
  price: Int,
}

pub data Host { id: Int, member: Int, area_id: Int, capacity: Int }

pub data ShownGroup {
  id: Int,
  status: Text,
  offer_id: Int,
  units: Int,
  unit_price: Int,
  pickup_on: Text,
  host_id: Int?,
  area_id: Int?,
  merged_into: Int?,
}

pub ShownGroup is Json

pub fn ShownGroup.is_active(self) -> Bool { @status == "open" or @status == "placed" }

pub data ShownMerger { id: Int, status: Text, first_id: Int, second_id: Int }
pub ShownMerger is Json

pub data Model {
  today: Int = 1,     // in March
  hosts: List<Host>,  // those who haven't left
  promises: List<Promise> = [],
  agreed: Map<(Int, Int), Int> = Map(),  // the total of each yes, by member and merger
  groups: Map<Int, ShownGroup> = Map(),  // as they were last shown
  mergers: List<ShownMerger> = [],       // the same, oldest first
}

pub fn Model.promises_in(self, group_id: Int) -> List<Promise> {
  @promises.filter(each => each.group_id == group_id)
}

pub fn Model.units_of(self, member: Int, group_id: Int) -> Int {
  @promises_in(group_id).filter(each => each.member == member).sum(each => each.units)
}

pub fn Model.total_in_both(self, member: Int, merger: ShownMerger) -> Int? {
  (one, other) = (@units_of(member, merger.first_id), @units_of(member, merger.second_id))
  if one > 0 and other > 0 { one + other } else { none }
}

pub fn Model.all_agree(self, merger: ShownMerger) -> Bool {
  [0, 1, 2].all(member => {
    total = @total_in_both(member, merger)
    total is none or total == @agreed.get((member, merger.id))
  })
}

pub fn Model.host_of(self, member: Int) -> Host? {
  @hosts.first_where(host => host.member == member)
}

pub fn Model.hosts_group(self, member: Int, group: ShownGroup) -> Bool {
  @host_of(member) is some(host) and group.host_id == host.id
}

pub fn Model.room(self, host: Host) -> Int {
  hosted = @groups.values().filter(group => group.is_active() and group.host_id == host.id)
  host.capacity - hosted.sum(group => group.units)
}
