// Hosts leave, their groups get new ones, and coordinators see which groups still need help.
import error
import json { Json }
import time { Date }
import server/db { Page, Tx }
import server/http { MaybeStaff, Staff }
import server/verbs { Verbs }
import ./access
import ./api { Paging }
import ./group { Group }
import ./group_store
import ./groups { GroupView }
import ./handover
import ./hosting
import ./mergers
import ./notices { News }
import ./pickup { Host }
import ./purchases
import ./refusals { Refusal }
import ./vacancies { Vacancies }

pub fn add_routes(edit router: http.Router<Text>) {
  router.change("POST /hosts/:id/leave", leave)
  router.change("POST /groups/:id/find-host", find_host)
  router.read("GET /shortfalls", list_shortfalls)
}

data Departure is Json { groups: List<GroupView> }

// A host can leave even if nobody can take over. A group then waits, with its orders as they were.
fn leave(user: MaybeStaff<Text>, edit tx: Tx, id: Int) -> Departure {
  // Once a placed purchase's day has come, only a coordinator can change where it's collected.
  claim before handover.new_hosts(moving, _) {
    user.staff is not none or any api.today() returned day {
      every group in moving { group.status != :placed or day < group.pickup_on }
    }
  }

  claim never uses Group.replace_host except [handover.new_hosts]

  managed = access.hosts_managed_by(user)
  _ = error.found(tx.one<Int>("select id from {managed} where id = {id}"))
  today = api.today()
  hosted = group_store.hosted_by(edit tx, id)
  if not hosting.may_leave(hosted, today, is_coordinator: user.staff is not none) {
    fail Refusal.delivery_due.error()
  }

  tx.must_change("update {managed} set left_at = now() where id = {id}")
  ids = hosted.map(each => each.id)
  group_store.lock(edit tx, ids)
  mergers.end_ruled_out(edit tx, :host_left(id))
  canceled = cancel_lapsed(edit tx, hosted, today)
  moved = hand_over(edit tx, hosted.filter(each => each.is_under_way(today)))
  tx.execute("update buying_group set host_left_at = now() where id = any({ids})")
  notices.send(edit tx, canceled + moved)
  Departure { groups: groups.view_all(edit tx, ids) }
}

// A group whose day has just come may not have been canceled yet, and needs no new host. Returns
// what the caller has to tell the members.
fn cancel_lapsed(edit tx: Tx, hosted: [Group], today: Date) -> List<News> {
  lapsed = hosted.filter(each => not each.is_under_way(today))
  lapsed.map(each => purchases.cancel_group(edit tx, each.id))
}

// Gives each group its new host, or none. Returns what the caller has to tell the members, with the
// most urgent first.
fn hand_over(edit tx: Tx, moving: [Group]) -> List<News> {
  picks = handover.new_hosts(moving, Vacancies.of(group_store.hosts_for(edit tx, moving)))
  news = handover.most_urgent_first(moving).map(at => news_of_move(moving[at], picks[at]))
  group_store.save_hosts(edit tx, news.map(each => each.after))
  news
}

fn news_of_move(before: Group, host: Host?) -> News {
  News {
    kind: if host is none { :host_lost } else { :new_host },
    before,
    after: Group { ..before, host },
  }
}

// Looks again for a group that has no host, as when someone new has volunteered.
fn find_host(_: Staff<Text>, edit tx: Tx, id: Int) -> GroupView {
  before = group_store.load(edit tx, id)
  if not before.is_under_way(api.today()) { fail Refusal.not_open.error() }
  if before.host is not none { fail Refusal.has_host.error() }

  var hosts = Vacancies.of(group_store.hosts_in(edit tx, before.common_areas()))
  var after = copy before
  after.replace_host(edit hosts)
  if after.host is none { fail Refusal.no_room.error() }
  group_store.save_hosts(edit tx, [after])
  notices.send(edit tx, [News { kind: :new_host, before, after }])
  groups.view(edit tx, id)
}

data Filter is http.Query { product_id: Int? = none, host_left: Bool = false }

// Lists the groups that are short of units or of a host, with the most urgent first.
fn list_shortfalls(_: Staff<Text>, filter: Filter, paging: Paging) -> Page<GroupView> {
  var rows =
    groups.views().where("status in ('open', 'placed') and (units_short > 0 or host_id is null)")
  if filter.product_id is some(id) { rows = rows.where("product_id = {id}") }
  if filter.host_left { rows = rows.where("host_left_at is not null") }
  db.page<GroupView>(rows, "pickup_on, id", paging.page())
}
