// How a group ends: it's placed with the supplier and delivered, or it's canceled.
import tasks
import server/db { Tx }
import server/http { MaybeStaff, Staff }
import server/verbs { Verbs }
import ./access
import ./api
import ./group_store
import ./groups { GroupView }
import ./mergers
import ./notices { News }

pub fn add_routes(edit router: http.Router<Text>) {
  router.change("POST /groups/:id/place", place)
  router.change("POST /groups/:id/deliver", mark_delivered)
  router.change("POST /groups/:id/cancel", cancel)
  router.background(keep_canceling_lapsed)
}

fn place(_: Staff<Text>, edit tx: Tx, id: Int) -> GroupView {
  today = api.today()
  (before, after) = group_store.change(edit tx, id, group => group.place(today))
  mergers.end_ruled_out(edit tx, :group_closed(id))
  notices.send(edit tx, [News { kind: :placed, before, after }])
  groups.view(edit tx, id)
}

fn mark_delivered(user: MaybeStaff<Text>, edit tx: Tx, id: Int) -> GroupView {
  claim before group_store.change(_, changed_id, _) {
    access.check_runs_group(group_id: changed_id) returned _
  }

  access.check_runs_group(user, edit tx, id)
  today = api.today()
  _ = group_store.change(edit tx, id, group => group.mark_delivered(today))
  groups.view(edit tx, id)
}

fn cancel(_: Staff<Text>, edit tx: Tx, id: Int) -> GroupView {
  news = cancel_group(edit tx, id)
  notices.send(edit tx, [news])
  groups.view(edit tx, id)
}

// Returns what the caller has to tell the members.
pub fn cancel_group(edit tx: Tx, id: Int) -> News {
  (before, after) = group_store.change(edit tx, id, group => group.cancel())
  mergers.end_ruled_out(edit tx, :group_closed(id))
  News { kind: :canceled, before, after }
}

// A group that wasn't placed before its pickup day is canceled, which frees its host's room. A
// day's groups all lapse at once, so this only rests when there are none left.
fn keep_canceling_lapsed() {
  loop {
    canceled = db.transaction(tx => cancel_some_lapsed(edit tx))
    if canceled == 0 and tasks.sleep(1m) != :woke { return }
  }
}

// Takes a batch, to keep its transaction short and its notices few, and returns its size. If
// another copy of the server takes the same one, one of the two is run again.
fn cancel_some_lapsed(edit tx: Tx) -> Size {
  today = api.today()
  lapsed = tx.all<Int>("""
    select id from (
      select id, sum(units) over (order by id) - units as units_ahead
      from buying_group where status = 'open' and pickup_on <= {today}
      order by id limit 100
    ) batch where units_ahead < 10000 order by id
    """)
  group_store.lock(edit tx, lapsed)
  news = lapsed.map(id => cancel_group(edit tx, id))
  mergers.end_ruled_out(edit tx, :day_came(today))
  notices.send(edit tx, news)
  lapsed.size
}
