// A buying group, and the rules for joining and leaving one. Nothing here reads the database.
import json { Json }
import maps
import sql { Row }
import time { Date }
import ./pickup { Host, Limits }
import ./pricing { Offer, Rupiah, Units }
import ./refusals { Refusal }
import ./vacancies { Vacancies }

pub type Status = open | placed | delivered | canceled | merged
pub Status is Json, Row

pub data Order { units: Units, limits: Limits }

pub data Group {
  id: Int,
  product_id: Int,
  status: Status,
  offer: Offer,
  pickup_on: Date,
  host: Host?,
  orders: Map<Int, Order>,        // by member
  former_dates: List<Date> = [],  // its own, and those of all that it took in, before each merger
}

pub fn Group.units(self) -> Size { Size(maps.sum(@orders, order => order.units)) }

pub fn Group.unit_price(self) -> Rupiah { @offer.unit_price(@units()) }

// A group closes as its pickup day begins.
pub fn Group.is_open(self, today: Date) -> Bool { @status == :open and today < @pickup_on }

// A group that's under way needs a host, and can still be given a different one.
pub fn Group.is_under_way(self, today: Date) -> Bool {
  @is_open(today) or (@status == :placed and today <= @pickup_on)
}

// Returns the limits that every member's allow, or none if there are no members.
pub fn Group.common_limits(self) -> Limits? {
  claim (result is none) == @orders.is_empty()
  claim if result is some(common) {
    every area_id: Int {
      common.areas.has(area_id) == every _, order in @orders { order.limits.areas.has(area_id) }
    }
  }

  claim if result is some(common) {
    every _, order in @orders { common.latest_on <= order.limits.latest_on }
      and any _, order in @orders { common.latest_on == order.limits.latest_on }
  }

  var common: Limits? = none
  for _, order in @orders {
    common = if common is some(so_far) { so_far.shared_with(order.limits) } else { order.limits }
  }

  common
}

pub fn Group.common_areas(self) -> List<Int> { @common_limits()?.areas else [] }

// Every member can come to the group's host, on the group's day.
pub spec fn Group.suits_everyone(self) -> Bool {
  @host is some(host) and every _, order in @orders { order.limits.allow(host.area_id, @pickup_on) }
}

// It's still the same purchase, on the same day and at the same host.
pub spec fn Group.keeps_terms_of(self, former: Group) -> Bool {
  @id == former.id
    and @product_id == former.product_id
    and @offer == former.offer
    and @pickup_on == former.pickup_on
    and @host?.id == former.host?.id
    and @host?.area_id == former.host?.area_id
}

pub fn Group.join(edit self, member_id: Int, take order: Order, today: Date) {
  claim succeeds
    == ((old self).is_open(today)
      and not (old @orders).has(member_id)
      and old @host is some(host)
      and (old order).limits.allow(host.area_id, old @pickup_on)
      and (old order).units <= host.room)
  claim if succeeds { @orders.get(member_id) == old order }
  claim every other: Int {
    other == member_id or @orders.get(other) == (old @orders).get(other)
  }

  claim if (old self).suits_everyone() { @suits_everyone() }
  claim @unit_price() <= (old self).unit_price()
  claim @keeps_terms_of(old self) and @status == old @status

  if not @is_open(today) { fail Refusal.not_open }
  if @orders.has(member_id) { fail Refusal.already_joined }
  edit host = @host else fail Refusal.no_host
  if not order.limits.areas.has(host.area_id) { fail Refusal.area_unsuitable }
  if order.limits.latest_on < @pickup_on { fail Refusal.date_too_late }
  if order.units > host.room { fail Refusal.no_room }

  host.room -= order.units
  @orders[member_id] = order
}

// Every member can wait until this day.
fn Group.can_wait_until(self, day: Date) -> Bool {
  @orders.all((_, order) => day <= order.limits.latest_on)
}

// The last member to withdraw cancels the group. One who leaves it short gives the others back the
// time to fill that a merger took from them.
pub fn Group.withdraw(edit self, member_id: Int, today: Date) {
  claim succeeds
    == ((old self).is_open(today)
      and (old @orders).get(member_id) is some(order)
      and ((old @orders).size == 1
        or @offer.unit_price((old self).units() - order.units) == (old self).unit_price()))
  claim if succeeds { not @orders.has(member_id) }
  claim every other: Int {
    other == member_id or @orders.get(other) == (old @orders).get(other)
  }

  claim if (old self).suits_everyone() { @suits_everyone() }
  claim @orders.is_empty() or @unit_price() <= (old self).unit_price()
  claim @keeps_terms_of(Group { ..old self, pickup_on: @pickup_on })
  claim @status == if succeeds and @orders.is_empty() { :canceled } else { old @status }

  // If a member's date changes, it's later, and within their limits.
  claim @pickup_on == old @pickup_on
    or (@pickup_on > old @pickup_on
      and every _, order in @orders { @pickup_on <= order.limits.latest_on })

  // Only a group that's left short moves, to the latest of its former dates that suits everyone.
  claim @former_dates == old @former_dates
  claim if succeeds and 0 < @units() < @offer.minimum {
    (@pickup_on == old @pickup_on or @former_dates.has(@pickup_on)) and every day in @former_dates {
      day <= @pickup_on or any _, order in @orders { order.limits.latest_on < day }
    }
  } else {
    @pickup_on == old @pickup_on
  }

  if not @is_open(today) { fail Refusal.not_open }
  units = @orders.get(member_id)?.units else fail Refusal.not_a_member
  if @orders.size > 1 and @offer.unit_price(@units() - units) > @unit_price() {
    fail Refusal.price_would_rise
  }

  _ = @orders.swap_remove(member_id)
  if edit @host is some(host) { host.room += units }
  if @orders.is_empty() {
    @status = :canceled
  } else if @units() < @offer.minimum {
    latest = @former_dates.filter(day => @can_wait_until(day)).max()
    if latest is some(day) and day > @pickup_on { @pickup_on = day }
  }
}

// Moves the group to one of `hosts`, whose room it then uses, or leaves it with none if nobody
// suits. `hosts` doesn't include the one who is leaving.
pub fn Group.replace_host(edit self, edit hosts: Vacancies) {
  // The orders, the price list and the date stay as they were.
  claim identical(self, Group { ..old self, host: @host })
  claim if @host is some(host) {
    every _, order in @orders { order.limits.areas.has(host.area_id) }
  }

  claim if @host is some(host) { (old hosts).has(Host { ..host, room: host.room + @units() }) }

  // The next group can't be given the same room.
  claim if @host is some(host) {
    hosts.follow(old hosts, host, @units())
  } else {
    identical(hosts, old hosts)
  }

  // A group is only left without a host if nobody could take it.
  claim if @host is none and not @orders.is_empty() {
    every host: Host {
      not (old hosts).has(host)
        or host.room < @units()
        or any _, order in @orders { not order.limits.areas.has(host.area_id) }
    }
  }

  @host = hosts.fill(@common_areas(), @units(), usual_area: @host?.area_id)
}

// Records that the purchase goes ahead. From now on its orders and its price are fixed.
pub fn Group.place(edit self, today: Date) {
  claim succeeds == ((old self).is_open(today) and @host is not none and @units() >= @offer.minimum)
  claim identical(self, Group { ..old self, status: if succeeds { :placed } else { old @status } })

  if not @is_open(today) { fail Refusal.not_open }
  if @host is none { fail Refusal.no_host }
  if @offer.shortfall(@units()) > 0 { fail Refusal.short }
  @status = :placed
}

// This frees the host's room, so it has to wait for the pickup day.
pub fn Group.mark_delivered(edit self, today: Date) {
  claim succeeds == (old @status == :placed and @host is not none and @pickup_on <= today)
  claim identical(self, Group {
    ..old self,
    status: if succeeds { :delivered } else { old @status },
  })

  if @status != :placed { fail Refusal.not_placed }
  if @host is none { fail Refusal.no_host }
  if today < @pickup_on { fail Refusal.too_early }
  @status = :delivered
}

pub fn Group.cancel(edit self) {
  if @status is not (:open | :placed) { fail Refusal.finished }
  @status = :canceled
}
