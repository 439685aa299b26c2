// The routes that open and show groups.
import error
import json { Json }
import sql { Row }
import time { Date }
import server/db { Page, Tx }
import server/http { Created, SignedIn }
import server/verbs { Verbs }
import ./api { Paging }
import ./catalog
import ./group { Order, Status }
import ./group_store
import ./orders { NewOrder }
import ./pickup
import ./refusals { Refusal }

pub fn add_routes(edit router: http.Router<Text>) {
  router.change("POST /groups", open)
  router.read("GET /groups", list_groups)
  router.query("GET /groups/:id", show_group)
}

// What any member may know of a group. It doesn't say who is in it, or where its host lives.
pub data GroupView {
  id: Int,
  product_id: Int,
  offer_id: Int,
  status: Status,
  units: Int,
  units_short: Int,
  unit_price: Int,
  pickup_on: Date,
  host_id: Int?,
  area_id: Int?,
  host_left_at: Moment?,  // when a host last left this group
  merged_into: Int?,
}

pub GroupView is Json { writes_null = true }
pub GroupView is Row

pub fn views() -> sql.Rows<GroupView> {
  """
    select buying_group.*, greatest(offer.minimum - units, 0) as units_short
    from buying_group join offer on offer.id = offer_id
    """
}

pub fn view(edit tx: Tx, id: Int) -> GroupView { error.found(tx.find<GroupView>(views(), id)) }

pub fn view_all(edit tx: Tx, ids: [Int]) -> List<GroupView> {
  tx.all<GroupView>("select * from {views()} views where id = any({ids}) order by id")
}

fn show_group(_: SignedIn<Text>, edit tx: Tx, id: Int) -> GroupView { view(edit tx, id) }

data Filter is http.Query {
  product_id: Int? = none,
  area_id: Int? = none,
  host_id: Int? = none,
  status: Status = :open,
}

fn list_groups(_: SignedIn<Text>, filter: Filter, paging: Paging) -> Page<GroupView> {
  var rows = views().where("status = {filter.status}")
  if filter.product_id is some(id) { rows = rows.where("product_id = {id}") }
  if filter.area_id is some(id) { rows = rows.where("area_id = {id}") }
  if filter.host_id is some(id) { rows = rows.where("host_id = {id}") }
  db.page<GroupView>(rows, "id", paging.page())
}

data NewGroup is Json { offer_id: Int, pickup_on: Date, order: NewOrder }

// A group begins with its first member's order, and a host who suits them.
fn open(member: SignedIn<Text>, edit tx: Tx, new: NewGroup) -> Created<GroupView> {
  today = api.today()
  if new.pickup_on <= today {
    fail error.bad_request("The pickup date has to be after today.")
  }

  order = new.order.checked(edit tx, member)
  hosts = group_store.hosts_in(edit tx, order.limits.areas)
  host =
    pickup.choose_host(hosts, order.limits.areas, order.units) else fail Refusal.no_room.error()

  id = group_store.add(edit tx, new.offer_id, new.pickup_on, host)
  orders.add(member, edit tx, id, order, today)
  Created(view(edit tx, id))
}
