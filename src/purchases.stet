// How a group ends: it's placed with the supplier and delivered, or it's canceled.
import tasks
import server/db { Tx }
import server/http { MaybeStaff, Staff }
import server/verbs { Verbs }
import ./access
import ./api
import ./group_store
import ./groups { GroupView }
import ./mergers

pub fn add_routes(edit router: http.Router<Text>) {
  router.change("POST /groups/:id/place", place)
  router.change("POST /groups/:id/deliver", mark_delivered)
  router.change("POST /groups/:id/cancel", cancel)
  router.background(keep_canceling_lapsed)
}

fn place(_: Staff<Text>, edit tx: Tx, id: Int) -> GroupView {
  today = api.today()
  group_store.change(edit tx, id, group => group.place(today), notice: :placed)
  groups.view(edit tx, id)
}

fn mark_delivered(user: MaybeStaff<Text>, edit tx: Tx, id: Int) -> GroupView {
  claim before group_store.change(_, changed_id, _, _) {
    access.check_runs_group(group_id: changed_id) returned _
  }

  access.check_runs_group(user, edit tx, id)
  today = api.today()
  group_store.change(edit tx, id, group => group.mark_delivered(today))
  groups.view(edit tx, id)
}

fn cancel(_: Staff<Text>, edit tx: Tx, id: Int) -> GroupView {
  cancel_group(edit tx, id)
  groups.view(edit tx, id)
}

pub fn cancel_group(edit tx: Tx, id: Int) {
  group_store.change(edit tx, id, group => group.cancel(), notice: :canceled)
  mergers.group_changed(edit tx, id)
}

// A group that wasn't placed before its pickup day is canceled, which frees its host's room. A
// day's groups all lapse at once, so this only rests when there are none left.
fn keep_canceling_lapsed() {
  loop {
    canceled = db.transaction(tx => cancel_some_lapsed(edit tx))
    if canceled == 0 and tasks.sleep(1m) != :woke { return }
  }
}

// Takes a batch, to keep its transaction short, and returns its size. If another copy of the server
// takes the same one, one of the two is run again.
fn cancel_some_lapsed(edit tx: Tx) -> Size {
  lapsed = tx.all<Int>("""
    select id from buying_group where status = 'open' and pickup_on <= {api.today()}
    order by id limit 100
    """)
  for id in lapsed { cancel_group(edit tx, id) }
  lapsed.size
}
