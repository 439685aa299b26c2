// Members join groups, withdraw from them, and see their terms.
import error
import json { Json }
import sql { Row }
import time { Date }
import server/db { Page, Tx }
import server/http { Created, MaybeStaff, SignedIn }
import server/row
import server/verbs { Verbs }
import ./access
import ./api { Paging }
import ./catalog
import ./group { Group, Order, Status }
import ./group_store
import ./groups { GroupView }
import ./mergers
import ./notices { News }
import ./pickup { Limits }
import ./pledges
import ./pricing { Units }
import ./questions

pub fn add_routes(edit router: http.Router<Text>) {
  router.change("POST /groups/:id/order", join)
  router.change("DELETE /groups/:id/order", withdraw)
  router.query("GET /groups/:id/orders", list_pickups)
  router.read("GET /orders", list_own_orders)
}

const max_open_orders = 100

pub type Areas = List<Int> where 1 <= it.size <= 50
pub data NewOrder { units: Units, areas: Areas, latest_on: Date }
pub NewOrder is Json

// Fails if an area doesn't exist, or if the member has used up their quota.
pub fn NewOrder.checked(self, edit tx: Tx, member: SignedIn<Text>) -> Order {
  catalog.check_areas(edit tx, @areas)
  open_orders = row.required(tx.one<Int>("""
    select count(*) from {access.own_orders(member)}
    join buying_group on id = group_id where status = 'open'
    """))
  if open_orders >= max_open_orders {
    fail error.conflict("You have too many orders in open groups.", code: "too_many_orders")
  }

  Order { units: @units, limits: Limits { areas: Set.of(@areas).keys(), latest_on: @latest_on } }
}

pub fn add(member: SignedIn<Text>, edit tx: Tx, id: Int, order: Order, today: Date) {
  _ = group_store.change(edit tx, id, group => group.join(access.account_id(member), order, today))
  pledges.add(member, edit tx, id, order)
}

fn join(member: SignedIn<Text>, edit tx: Tx, id: Int, new: NewOrder) -> Created<GroupView> {
  order = new.checked(edit tx, member)
  mergers.change_orders(edit tx, id, locked => {
    add(member, edit locked, id, order, api.today())
    []
  })

  Created(groups.view(edit tx, id))
}

fn withdraw(member: SignedIn<Text>, edit tx: Tx, id: Int) {
  // If the date changes, that's the first news that those who remain are sent.
  claim if succeeds { notices.send.calls.size == 1 }
  claim before notices.send(_, news) {
    last group_store.change(_, _, _) returned changed
      and if changed.1.pickup_on != changed.0.pickup_on {
        news.size > 0
          and news[0].kind == :new_date
          and not news[0].only_if_changed
          and news[0].before.pickup_on == changed.0.pickup_on
          and identical(news[0].before.orders, changed.1.orders)
          and identical(news[0].after, changed.1)
      }
  }

  today = api.today()
  questions.ask_after_withdrawal(member, edit tx, id)
  mergers.change_orders(edit tx, id, locked => remove(member, edit locked, id, today))
}

// Returns what the caller has to tell those who remain.
fn remove(member: SignedIn<Text>, edit tx: Tx, id: Int, today: Date) -> List<News> {
  (was, after) =
    group_store.change(edit tx, id, group => group.withdraw(access.account_id(member), today))
  pledges.withdraw(member, edit tx, id)
  if after.pickup_on == was.pickup_on { return [] }
  [News { kind: :new_date, before: Group { ..after, pickup_on: was.pickup_on }, after }]
}

data OwnOrder is Row {
  group_id: Int,
  product_id: Int,
  status: Status,
  units: Int,
  areas: List<Int>,
  latest_on: Date,
  unit_price: Int,
  total_price: Int,
  pickup_on: Date,
  area_id: Int?,
  address: Text?,  // only while there may be something to pick up
}

OwnOrder is Json { writes_null = true }

fn list_own_orders(member: SignedIn<Text>, paging: Paging) -> Page<OwnOrder> {
  rows: sql.Rows<OwnOrder> = """
    select group_id, product_id, status, member_order.units, areas, latest_on, unit_price,
      member_order.units * unit_price as total_price, pickup_on, buying_group.area_id, address
    from {access.own_orders(member)}
    join buying_group on buying_group.id = group_id
    left join {access.all_hosts()} on host.id = host_id and {group_store.has_pickups(api.today())}
    """
  db.page<OwnOrder>(rows, "group_id desc", paging.page())
}

data Pickup is Json, Row { member_id: Int, name: Text, units: Int }

// Tells the host who will come for how many units.
fn list_pickups(user: MaybeStaff<Text>, edit tx: Tx, id: Int, paging: Paging) -> Page<Pickup> {
  claim if succeeds { access.check_runs_group(group_id: id) returned _ }

  access.check_runs_group(user, edit tx, id)
  rows: sql.Rows<Pickup> = """
    select member_id, name, units from {access.all_orders()}
    join {access.account_names()} account on account.id = member_id where group_id = {id}
    """
  tx.page<Pickup>(rows, "member_id", paging.page())
}
