// Hosts leave, their groups get new ones, and coordinators see which groups still need help.
import error
import json { Json }
import server/db { Page, Tx }
import server/http { MaybeStaff, Staff }
import server/verbs { Verbs }
import ./access
import ./api { Paging }
import ./group { Group }
import ./group_store
import ./groups { GroupView }
import ./handover
import ./hosting
import ./mergers
import ./notices { News }
import ./purchases
import ./refusals { Refusal }
import ./vacancies { Vacancies }

pub fn add_routes(edit router: http.Router<Text>) {
  router.change("POST /hosts/:id/leave", leave)
  router.change("POST /groups/:id/find-host", find_host)
  router.read("GET /shortfalls", list_shortfalls)
}

data Departure is Json { groups: List<GroupView> }

// A host can leave even if nobody can take over. A group then waits, with its orders as they were.
fn leave(user: MaybeStaff<Text>, edit tx: Tx, id: Int) -> Departure {
  // Once a placed purchase's day has come, only a coordinator can change where it's collected.
  claim before handover.new_hosts(moving, _) {
    user.staff is not none or any api.today() returned day {
      every group in moving { group.status != :placed or day < group.pickup_on }
    }
  }

  claim never uses Group.replace_host except [handover.new_hosts]

  managed = access.hosts_managed_by(user)
  _ = error.found(tx.one<Int>("select id from {managed} where id = {id}"))
  today = api.today()
  hosted = group_store.hosted_by(edit tx, id)
  if not hosting.may_leave(hosted, today, is_coordinator: user.staff is not none) {
    fail Refusal.delivery_due.error()
  }

  tx.must_change("update {managed} set left_at = now() where id = {id}")
  ids = hosted.map(each => each.id)
  group_store.lock(edit tx, ids)
  mergers.host_left(edit tx, id)
  lapsed = hosted.filter(each => not each.is_under_way(today))
  canceled = lapsed.map(each => purchases.cancel_group(edit tx, each.id))

  // Purchases that are going ahead have the first pick, and then those that are due soonest.
  var under_way = hosted.filter(each => each.is_under_way(today))
  under_way.sort_by(each => each.status != :placed)
  picks = handover.new_hosts(under_way, Vacancies.of(group_store.hosts_for(edit tx, under_way)))
  var moved = List<News>()
  for at, before in under_way {
    after = Group { ..before, host: picks[at] }
    moved.push(News {
      kind: if after.host is none { :host_lost } else { :new_host },
      before,
      after,
    })
  }

  group_store.save_hosts(edit tx, moved.map(each => each.after))
  tx.execute("update buying_group set host_left_at = now() where id = any({ids})")
  notices.send(edit tx, canceled + moved)
  Departure {
    groups: tx.all<GroupView>(
      "select * from {groups.views()} views where id = any({ids}) order by id"
    ),
  }
}

// Looks again for a group that has no host, as when someone new has volunteered.
fn find_host(_: Staff<Text>, edit tx: Tx, id: Int) -> GroupView {
  before = group_store.load(edit tx, id)
  if not before.is_under_way(api.today()) { fail Refusal.not_open.error() }
  if before.host is not none { fail Refusal.has_host.error() }

  var hosts = Vacancies.of(group_store.hosts_in(edit tx, before.common_areas()))
  var after = copy before
  after.replace_host(edit hosts)
  if after.host is none { fail Refusal.no_room.error() }
  group_store.save_hosts(edit tx, [after])
  notices.send(edit tx, [News { kind: :new_host, before, after }])
  groups.view(edit tx, id)
}

data Filter is http.Query { product_id: Int? = none, host_left: Bool = false }

// Lists the groups that are short of units or of a host, with the most urgent first.
fn list_shortfalls(_: Staff<Text>, filter: Filter, paging: Paging) -> Page<GroupView> {
  var rows =
    groups.views().where("status in ('open', 'placed') and (units_short > 0 or host_id is null)")
  if filter.product_id is some(id) { rows = rows.where("product_id = {id}") }
  if filter.host_left { rows = rows.where("host_left_at is not null") }
  db.page<GroupView>(rows, "pickup_on, id", paging.page())
}
