// The routes that start and show mergers.
import error
import json { Json }
import sql { Row }
import time { Date }
import server/db { Page, Tx }
import server/http { Created, Staff }
import server/row
import server/verbs { Verbs }
import ./api { Paging }
import ./group { Group }
import ./group_store
import ./merging { Candidate }
import ./notices
import ./planner
import ./refusals { Refusal }

pub fn add_routes(edit router: http.Router<Text>) {
  router.change("POST /mergers", start)
  router.read("GET /mergers", list_mergers)
  router.query("GET /mergers/:id", show_merger)
}

// The second group's orders move into the first, which is the older.
data Merger is Row {
  id: Int,
  first_id: Int,
  second_id: Int,
  offer_id: Int,
  unit_price: Int,
  pickup_on: Date,
  host_id: Int,
  area_id: Int,
}

Merger is Json { writes_null = true }

fn views() -> sql.Rows<Merger> { "select * from merger" }

fn view(edit tx: Tx, id: Int) -> Merger { error.found(tx.find<Merger>(views(), id)) }

fn show_merger(_: Staff<Text>, edit tx: Tx, id: Int) -> Merger { view(edit tx, id) }

fn list_mergers(_: Staff<Text>, paging: Paging) -> Page<Merger> {
  db.page<Merger>(views(), "id desc", paging.page())
}

data NewMerger is Json { group_ids: [Int; 2] }

fn start(_: Staff<Text>, edit tx: Tx, new: NewMerger) -> Created<Merger> {
  [one, other] = new.group_ids
  first = group_store.load(edit tx, min(one, other))
  second = group_store.load(edit tx, max(one, other))
  if first.id == second.id or first.product_id != second.product_id {
    fail Refusal.not_a_pair.error()
  }

  (hosts, today) = (group_store.hosts_in(edit tx, first.common_areas()), api.today())
  terms = planner.propose(
    Candidate.of(first, today),
    Candidate.of(second, today),
    hosts,
  ) catch refusal {
    fail refusal.error()
  }

  id = row.required(tx.execute_one<Int>("""
    insert into merger (first_id, second_id, offer_id, unit_price, pickup_on, host_id, area_id)
    values (
      {first.id}, {second.id}, {terms.offer.id}, {terms.unit_price}, {terms.pickup_on},
      {terms.host.id}, {terms.host.area_id})
    returning id
    """))
  merged = merging.merge(first, second, terms, Map(), today) catch refusal { fail refusal.error() }
  save_merged(edit tx, first, second, merged)
  Created(view(edit tx, id))
}

fn save_merged(edit tx: Tx, first: Group, second: Group, merged: Group) {
  tx.must_change("update buying_group set merged_into = {first.id} where id = {second.id}")
  group_store.save(edit tx, second, Group { ..second, status: :merged, host: none, orders: Map() })
  group_store.save(edit tx, first, merged)

  // If the second group had lost a host, coordinators go on seeing that.
  tx.execute("""
    update buying_group
    set host_left_at = greatest(host_left_at, (select host_left_at from buying_group where id = {second.id}))
    where id = {first.id}
    """)
  notices.send(edit tx, :merged, first, merged)
  notices.send(edit tx, :merged, second, merged)
}
