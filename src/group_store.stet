// Loads groups and hosts for the rules to work on, and saves what the rules made of them.
//
// To avoid deadlocks, a transaction locks rows in this order: its caller's answer, groups from the
// newest to the oldest, mergers, and then members' notice counts.
import error
import sql { Row }
import time { Date }
import server/db { Tx }
import ./access
import ./catalog
import ./group { Group, Order, Status }
import ./pickup { Host, Limits }
import ./pricing { Offer, Units }
import ./refusals { Refusal }

fn host_rooms() -> sql.Rows<Host> {
  """
    select id, area_id, capacity - (
      select coalesce(sum(units), 0) from buying_group
      where host_id = host.id and status in ('open', 'placed')
    )::bigint as room
    from {access.all_hosts()} where left_at is null
    """
}

pub fn hosts_in(edit tx: Tx, areas: [Int]) -> List<Host> {
  tx.all<Host>("select * from {host_rooms()} hosts where area_id = any({areas})")
}

// Returns the hosts whose area suits every member of at least one of these groups.
pub fn hosts_for(edit tx: Tx, groups: [Group]) -> List<Host> {
  hosts_in(edit tx, Set.of(groups.flat_map(each => each.common_areas())).keys())
}

pub fn find_host(edit tx: Tx, id: Int) -> Host? { tx.find<Host>(host_rooms(), id) }

data GroupRow is Row {
  id: Int,
  product_id: Int,
  status: Status,
  offer_id: Int,
  pickup_on: Date,
  host_id: Int?,
  former_dates: List<Date>,
}

data OrderRow is Row {
  group_id: Int,
  member_id: Int,
  units: Units,
  areas: List<Int>,
  latest_on: Date,
}

// Returns the groups that meet a condition on buying_group, by pickup date and then by age.
pub fn load_all(edit tx: Tx, condition: sql.Fragment<Group>) -> List<Group> {
  rows = tx.all<GroupRow>("select * from buying_group where {condition} order by pickup_on, id")
  offers = catalog.offers_by_id(edit tx, rows.map(found => found.offer_id))
  host_ids = rows.filter_map(found => found.host_id)
  hosts = Map.of(
    tx.all<Host>("select * from {host_rooms()} hosts where id = any({host_ids})"),
    host => (host.id, host),
  )

  var groups = Map.of(
    rows,
    found => (
      found.id,
      Group {
        id: found.id,
        product_id: found.product_id,
        status: found.status,
        offer: offers[found.offer_id],
        pickup_on: found.pickup_on,
        host: if found.host_id is some(id) { hosts.get(id) } else { none },
        orders: Map(),
        former_dates: found.former_dates,
      },
    ),
  )

  orders = tx.all<OrderRow>("""
    select * from {access.all_orders()} where group_id = any({groups.keys()})
    order by group_id, member_id
    """)
  for found in orders {
    limits = Limits { areas: found.areas, latest_on: found.latest_on }
    groups[found.group_id].orders[found.member_id] = Order { units: found.units, limits }
  }

  groups.values()
}

// Returns the groups that a host has yet to receive.
pub fn hosted_by(edit tx: Tx, host_id: Int) -> List<Group> {
  load_all(edit tx, "host_id = {host_id} and status in ('open', 'placed')")
}

pub type Pickups {}

// The members of such a group may yet come to its host's house. Marking a delivery doesn't say that
// they all have, so that group counts until its day ends.
pub fn has_pickups(today: Date) -> sql.Fragment<Pickups> {
  "(status in ('open', 'placed') or (status = 'delivered' and pickup_on >= {today}))"
}

// Returns the groups whose members rely on this host's address.
pub fn collected_from(edit tx: Tx, host_id: Int, today: Date) -> List<Group> {
  load_all(edit tx, "host_id = {host_id} and {has_pickups(today)}")
}

// Fails with 404 if there's no such group.
pub fn load(edit tx: Tx, id: Int) -> Group {
  var found = load_all(edit tx, "id = {id}")
  error.found(found.pop())
}

// Adds a group that has no orders yet, and returns its id.
pub fn add(edit tx: Tx, offer_id: Int, pickup_on: Date, host: Host) -> Int {
  tx.execute_one<Int>("""
    insert into buying_group (product_id, offer_id, unit_price, pickup_on, host_id, area_id)
    select product_id, id, base_price, {pickup_on}, {host.id}, {host.area_id}
    from offer where id = {offer_id} returning id
    """)
    else fail error.bad_request("There's no such offer.")
}

// Applies a rule to a group, and saves the result. Fails with 409 if the rule refuses. Returns
// the group as it was and as it is.
pub fn change(edit tx: Tx, id: Int, rule: pure fn(edit Group) fails Refusal) -> (Group, Group) {
  before = load(edit tx, id)
  var after = copy before
  rule(edit after) catch refusal { fail refusal.error() }
  save(edit tx, before, after)
  (before, after)
}

// Call this before changing several groups in any other order.
pub fn lock(edit tx: Tx, ids: [Int]) {
  _ = tx.all<Int>(
    "select id from buying_group where id = any({ids}) order by id desc for no key update"
  )
}

pub fn save(edit tx: Tx, before: Group, after: Group) {
  tx.must_change("""
    update buying_group set
      status = {after.status}, offer_id = {after.offer.id}, pickup_on = {after.pickup_on},
      host_id = {after.host?.id}, area_id = {after.host?.area_id},
      units = {after.units()}, unit_price = {after.unit_price()},
      former_dates = {after.former_dates}::date[]
    where id = {after.id}
    """)

  gone = before.orders.keys().filter(member_id => not after.orders.has(member_id))
  if not gone.is_empty() {
    tx.execute(
      "delete from {access.all_orders()} where group_id = {after.id} and member_id = any({gone})"
    )
  }

  var changed = List<OrderRow>()
  for member_id, order in after.orders {
    if before.orders.get(member_id) == order { continue }
    Limits { areas, latest_on } = order.limits
    changed.push(OrderRow { group_id: after.id, member_id, units: order.units, areas, latest_on })
  }

  _ = tx.insert_all(access.all_orders(), changed, on_conflict: """
    (group_id, member_id) do update
    set units = excluded.units, areas = excluded.areas, latest_on = excluded.latest_on
    """)
}

// Saves just these groups' hosts, in one statement however many there are.
pub fn save_hosts(edit tx: Tx, groups: [Group]) {
  ids = groups.map(each => each.id)
  host_ids = groups.map(each => each.host?.id)
  area_ids = groups.map(each => each.host?.area_id)
  tx.execute("""
    update buying_group set host_id = moved.host_id, area_id = moved.area_id
    from unnest({ids}::bigint[], {host_ids}::bigint[], {area_ids}::bigint[]) moved (id, host_id, area_id)
    where buying_group.id = moved.id
    """)
}
