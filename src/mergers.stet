// A merger, from when a coordinator starts it until it's done or dropped.
import error
import json { Json }
import sql { Row }
import time { Date }
import server/db { Page, Tx }
import server/http { Created, Staff }
import server/row
import server/verbs { Verbs }
import ./access
import ./api { Paging }
import ./catalog
import ./group { Group }
import ./group_store
import ./merging { Terms }
import ./notices { News }
import ./planner
import ./pledges
import ./pricing { Rupiah }
import ./questions
import ./refusals { Refusal }

pub fn add_routes(edit router: http.Router<Text>) {
  router.change("POST /mergers", start)
  router.read("GET /mergers", list_mergers)
  router.query("GET /mergers/:id", show_merger)
  router.change("POST /mergers/:id/cancel", cancel)
}

// ## Showing mergers

pub type Status = asking | done | declined | outdated | canceled
pub Status is Json, Row

// The first group is the target, which takes in the others' orders.
pub data Merger {
  id: Int,
  status: Status,
  reason: Refusal?,        // why it's outdated
  waiting_for: List<Int>,  // the members who have yet to agree
  group_ids: List<Int>,
  first_id: Int,
  second_id: Int,
  offer_id: Int,
  unit_price: Rupiah,
  pickup_on: Date,
  host_id: Int,
  area_id: Int,
}

Merger is Json { writes_null = true }
Merger is Row

fn views() -> sql.Rows<Merger> {
  """
    select shown.*, array(
      select member_id from {questions.all()} question
      where merger_id = shown.id and not has_agreed order by member_id
    ) as waiting_for, array(
      select group_id from merger_group
      where merger_id = shown.id order by group_id <> shown.first_id, group_id
    ) as group_ids
    from merger shown
    """
}

pub fn view(edit tx: Tx, id: Int) -> Merger { error.found(tx.find<Merger>(views(), id)) }

fn show_merger(_: Staff<Text>, edit tx: Tx, id: Int) -> Merger { view(edit tx, id) }

data Filter is http.Query { status: Status? = none }

fn list_mergers(_: Staff<Text>, filter: Filter, paging: Paging) -> Page<Merger> {
  var rows = views()
  if filter.status is some(status) { rows = rows.where("status = {status}") }
  db.page<Merger>(rows, "id desc", paging.page())
}

// ## Starting and canceling

type GroupIds = List<Int> where 2 <= it.size <= 5
data NewMerger is Json { group_ids: GroupIds }

// If nobody is in several of the groups, they merge at once.
fn start(_: Staff<Text>, edit tx: Tx, new: NewMerger) -> Created<Merger> {
  ids = new.group_ids.sorted()
  var groups = ids.map(id => group_store.load(edit tx, id))
  groups.sort_by(each => merging.target_first(each.id, each.offer.shortfall(each.units())))
  (first, second) = (groups[0], groups[1])
  if Set.of(ids).size < ids.size or groups.any(each => each.product_id != first.product_id) {
    fail Refusal.not_a_pair.error()
  }

  if not pending(edit tx, ids).is_empty() { fail Refusal.merger_pending.error() }

  (hosts, today) = (group_store.hosts_in(edit tx, first.common_areas()), api.today())
  terms = planner.terms_for(groups, hosts, today) catch refusal { fail refusal.error() }

  id = row.required(tx.execute_one<Int>("""
    insert into merger (first_id, second_id, offer_id, unit_price, pickup_on, host_id, area_id, target_is_ready)
    values (
      {first.id}, {second.id}, {terms.offer.id}, {terms.unit_price}, {terms.pickup_on},
      {terms.host.id}, {terms.host.area_id}, {terms.target_is_ready})
    returning id
    """))
  tx.execute("insert into merger_group (merger_id, group_id) select {id}, unnest({ids}::bigint[])")
  news = advance(edit tx, id)
  notices.send(edit tx, news)
  Created(view(edit tx, id))
}

fn cancel(_: Staff<Text>, edit tx: Tx, id: Int) -> Merger {
  if view(edit tx, id).status != :asking { fail Refusal.not_pending.error() }
  end(edit tx, id, :canceled)
  view(edit tx, id)
}

// ## While a merger waits

// Returns the mergers that are waiting for answers, and involve any of these groups.
fn pending(edit tx: Tx, group_ids: [Int]) -> List<Int> {
  tx.all<Int>("""
    select distinct id from merger join merger_group on merger_id = id
    where status = 'asking' and group_id = any({group_ids})
    """)
}

// Runs `change`, which changes this group's orders and returns its news. That may complete the
// group's waiting merger or rule it out, so the merger is then tried again. The members are told
// of both, in that order.
pub fn change_orders<E>(edit tx: Tx, group_id: Int, change: fn(edit Tx) -> List<News> fails E) {
  // A merger changes its other groups too, and they all have to be locked in order.
  waiting = pending(edit tx, [group_id])
  for id in waiting {
    group_ids = tx.all<Int>("select group_id from merger_group where merger_id = {id}")
    group_store.lock(edit tx, group_ids)
  }

  var news = change(edit tx)
  news.append(waiting.flat_map(id => advance(edit tx, id)))
  notices.send(edit tx, news)
}

// What can rule out a waiting merger, with no need to load its groups.
pub type Event =
  | group_closed(group_id: Int)  // it's been placed or canceled
  | day_came(today: Date)        // a merger's groups may all have later days than its own by now
  | host_left(host_id: Int)
  | capacity_lowered(host_id: Int, room: Int)  // with the room that they have left

// Marks the waiting mergers that an event has ruled out as outdated.
pub fn end_ruled_out(edit tx: Tx, event: Event) {
  (is_ruled_out, reason): (sql.Fragment<Merger>, Refusal) = match event {
    :group_closed(id) =>
      ("id in (select merger_id from merger_group where group_id = {id})", :not_open)
    :day_came(today) => ("pickup_on <= {today}", :not_open)
    :host_left(id) => ("host_id = {id}", :no_host)
    :capacity_lowered(id, room) => ("host_id = {id} and {needs_more_than(room)}", :no_room)
  }

  ids = tx.all<Int>("select id from merger where status = 'asking' and {is_ruled_out} order by id")
  for id in ids { end(edit tx, id, :outdated, reason) }
}

// A merger needs room for the units that aren't at its host's already. This is the rule of
// `merging.room_left`, and the two have to agree. It's in SQL because a host may have thousands of
// mergers waiting, whose groups would take too long to load.
fn needs_more_than(room: Int) -> sql.Fragment<Merger> {
  """
    {room} < (
      select sum(units)::bigint from merger_group join buying_group on buying_group.id = group_id
      where merger_id = merger.id and buying_group.host_id is distinct from merger.host_id)
    """
}

// ## Finishing

// A merger as it was started.
data Proposal is Row {
  target_id: Int,
  source_ids: List<Int>,  // the other groups, ascending
  offer_id: Int,
  unit_price: Rupiah,
  pickup_on: Date,
  host_id: Int,
  target_is_ready: Bool,
}

// Tries a waiting merger's terms on its groups as they are now. It's done if they still hold and
// everyone has agreed, and it's outdated if they don't hold. Returns what the caller has to tell
// the members.
pub fn advance(edit tx: Tx, id: Int) -> List<News> {
  // What's saved is what `merge` made of those groups.
  claim before save_merged(_, loaded, saved) {
    last merging.merge(given, _, _, _) returned made
      and identical(given, loaded)
      and identical(made, saved)
  }

  merger = load_proposal(edit tx, id)
  terms = load_terms(edit tx, merger)
  groups =
    ([merger.target_id] + merger.source_ids).map(group_id => group_store.load(edit tx, group_id))
  given = load_consents(edit tx, id)

  merged = merging.merge(groups, terms, given, api.today()) catch refusal {
    if refusal != :consent_needed { end(edit tx, id, :outdated, refusal) }
    return []
  }

  save_merged(edit tx, groups, merged)
  pledges.follow_merger(edit tx, id, from_ids: merger.source_ids, to_id: merged.id)
  end(edit tx, id, :done)
  groups.map(before => News {
    kind: :merged,
    before,
    after: merged,
    only_if_changed: terms.target_is_ready,
  })
}

pub fn end(edit tx: Tx, id: Int, status: Status, reason: Refusal? = none) {
  tx.must_change("update merger set status = {status}, reason = {reason} where id = {id}")
}

fn load_proposal(edit tx: Tx, id: Int) -> Proposal {
  row.required(tx.one<Proposal>("""
    select *, first_id as target_id, array(
      select group_id from merger_group
      where merger_id = merger.id and group_id <> merger.first_id order by group_id
    ) as source_ids
    from merger where id = {id}
    """))
}

fn load_terms(edit tx: Tx, merger: Proposal) -> Terms {
  Proposal { offer_id, unit_price, pickup_on, host_id, target_is_ready, .. } = merger
  host = group_store.find_host(edit tx, host_id) else panic("a departure ends its host's mergers")
  offer = catalog.offers_by_id(edit tx, [offer_id])[offer_id]
  Terms { offer, unit_price, pickup_on, host, target_is_ready }
}

data Consent is Row { member_id: Int, units: Int }

fn load_consents(edit tx: Tx, id: Int) -> merging.Consents {
  given = tx.all<Consent>("select * from {access.all_answers()} where merger_id = {id} and agrees")
  withdrawn = tx.all<Int>("select member_id from {access.all_withdrawals()} where merger_id = {id}")
  merging.Consents {
    agreed: Map.of(given, consent => (consent.member_id, consent.units)),
    withdrawn: Set.of(withdrawn),
  }
}

fn save_merged(edit tx: Tx, groups: [Group], merged: Group) {
  ids = groups.map(each => each.id)
  group_store.lock(edit tx, ids)
  for source in groups[1..] {
    tx.must_change("update buying_group set merged_into = {merged.id} where id = {source.id}")
    group_store.save(edit tx, source, Group {
      ..source,
      status: :merged,
      host: none,
      orders: Map(),
      former_dates: [],
    })
  }

  group_store.save(edit tx, groups[0], merged)

  // If another of the groups had lost a host, coordinators go on seeing that.
  tx.execute("""
    update buying_group
    set host_left_at = (select max(host_left_at) from buying_group where id = any({ids}))
    where id = {merged.id}
    """)
}
