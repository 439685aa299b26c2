// Tells members what has happened to their orders, with their terms before and after.
import json { Json }
import sql { Row }
import time { Date }
import server/db { Page, Tx }
import server/http { SignedIn }
import server/verbs { Verbs }
import ./access
import ./api { Paging }
import ./group { Group }

pub fn add_routes(edit router: http.Router<Text>) { router.read("GET /notices", list_notices) }

pub type Kind = placed | canceled | new_host | host_lost | merged | new_address | new_date
pub Kind is Json, Row

data Terms {
  group_id: Int,
  units: Int,
  unit_price: Int,
  pickup_on: Date,
  host_id: Int?,
  area_id: Int?,
}

Terms is Json {
  is_saved = true
  writes_null = true
}

// Returns the terms of each of the group's members.
fn terms_by_member(group: Group) -> Map<Int, Terms> {
  unit_price = group.unit_price()
  Map.of_pairs(
    group.orders.map(
      (member_id, order) => (
        member_id,
        Terms {
          group_id: group.id,
          units: order.units,
          unit_price,
          pickup_on: group.pickup_on,
          host_id: group.host?.id,
          area_id: group.host?.area_id,
        },
      )
    )
  )
}

data NewNotice is Row {
  member_id: Int,
  kind: Kind,
  old_terms: json.AsText<Terms>,
  new_terms: json.AsText<Terms>,
}

// What has happened to a group. Every member of `before` is now in `after`.
pub data News {
  kind: Kind,
  before: Group,
  after: Group,
  only_if_changed: Bool = false,  // leaves out the members whose terms are the same
}

// Leaves a notice for each member of these groups. That locks the member's count, so a transaction
// sends all of its news in one call, once it has changed its groups and mergers.
pub fn send(edit tx: Tx, news: [News]) {
  var notices = news.flat_map(each => for_members(each))
  notices.sort_by_int(notice => notice.member_id)
  _ = tx.insert_all(access.all_notices(), notices)
}

fn for_members(news: News) -> List<NewNotice> {
  current = terms_by_member(news.after)
  terms_by_member(news.before)
    .filter((member_id, former) => not news.only_if_changed or former != current[member_id])
    .map((member_id, former) => NewNotice {
      member_id,
      kind: news.kind,
      old_terms: json.AsText(former),
      new_terms: json.AsText(current[member_id]),
    })
}

data NoticeRow is Row { id: Int, sent_at: Moment, sent: NewNotice }
data Notice is Json { id: Int, sent_at: Moment, kind: Kind, old_terms: Terms, new_terms: Terms }

// The database numbers each member's notices from 1. The table's own id would tell them how many of
// their group were sent one first, and so something of who is in it.
fn list_notices(member: SignedIn<Text>, paging: Paging) -> Page<Notice> {
  rows: sql.Rows<NoticeRow> = """
    select number as id, sent_at, member_id, kind, old_terms, new_terms
    from {access.own_notices(member)}
    """
  page = db.page<NoticeRow>(rows, "id desc", paging.page())
  items = page.items.map(found => Notice {
    id: found.id,
    sent_at: found.sent_at,
    kind: found.sent.kind,
    old_terms: found.sent.old_terms.value,
    new_terms: found.sent.new_terms.value,
  })

  Page { items, next: page.next }
}
