// Someone who is in several of a merger's groups is asked whether to add their orders together.
// Someone who has withdrawn from its target is asked before another of their orders moves into it.
import error
import json { Json }
import sql { Row }
import time { Date }
import server/db { Page, Tx }
import server/http { SignedIn }
import server/verbs { Verbs }
import ./access
import ./api { Paging }
import ./mergers
import ./notices

pub fn add_routes(edit router: http.Router<Text>) {
  router.read("GET /questions", list_questions)
  router.change("POST /mergers/:id/answer", answer)
}

pub data Part is Json { group_id: Int, units: Int }

// `units` is the sum of the member's `orders`, and the rest are the terms that it would be on.
// `first_units` and `second_units` are 0 where they have no order in that group.
pub data Question {
  merger_id: Int,
  member_id: Int,
  first_group_id: Int,
  first_units: Int,
  second_group_id: Int,
  second_units: Int,
  orders: json.AsText<List<Part>>,
  units: Int,
  unit_price: Int,
  pickup_on: Date,
  area_id: Int,
  has_agreed: Bool,
}

pub Question is Json, Row

// Questions aren't stored. They follow from the withdrawals and from the orders as they are now, so
// a member whose orders have changed since they agreed is asked again.
pub fn all() -> sql.Rows<Question> {
  """
    select merger.id as merger_id, held.member_id,
      merger.first_id as first_group_id,
      coalesce(sum(held.units) filter (where held.group_id = merger.first_id), 0)::bigint as first_units,
      merger.second_id as second_group_id,
      coalesce(sum(held.units) filter (where held.group_id = merger.second_id), 0)::bigint as second_units,
      jsonb_agg(
        jsonb_build_object('group_id', held.group_id, 'units', held.units)
        order by held.group_id <> merger.first_id, held.group_id
      ) as orders,
      sum(held.units)::bigint as units, merger.unit_price, merger.pickup_on, merger.area_id,
      coalesce(sum(held.units) = (
        select answer.units from {access.all_answers()}
        where answer.merger_id = merger.id and answer.member_id = held.member_id and answer.agrees
      ), false) as has_agreed
    from merger
    join merger_group on merger_group.merger_id = merger.id
    join {access.all_orders()} held on held.group_id = merger_group.group_id
    where merger.status = 'asking'
    group by merger.id, held.member_id
    having count(*) > 1 or (bool_or(held.group_id <> merger.first_id) and exists (
      select 1 from {access.all_withdrawals()}
      where withdrawal.merger_id = merger.id and withdrawal.member_id = held.member_id))
    """
}

// A merger would give the member's other order the id of the group that they're leaving, where a
// repeat of their request would withdraw it too. So it has to wait for a new yes from them.
pub fn ask_after_withdrawal(member: SignedIn<Text>, edit tx: Tx, group_id: Int) {
  id = tx.one<Int>("select id from merger where status = 'asking' and first_id = {group_id}")
    else return
  tx.execute("delete from {access.own_answers(member)} where merger_id = {id}")
  tx.execute("""
    insert into {access.own_withdrawals(member)} (merger_id, member_id)
    values ({id}, {access.account_id(member)}) on conflict do nothing
    """)
}

fn own(member: SignedIn<Text>) -> sql.Rows<Question> {
  all().where("member_id = {access.account_id(member)}")
}

fn list_questions(member: SignedIn<Text>, paging: Paging) -> Page<Question> {
  db.page<Question>(own(member), "merger_id", paging.page())
}

data Answer is Json { combine: Bool }
data Outcome is Json { status: mergers.Status }

// A member can change a yes to a no for as long as the merger is waiting for others.
fn answer(member: SignedIn<Text>, edit tx: Tx, id: Int, given: Answer) -> Outcome {
  question = error.found(tx.one<Question>("select * from {own(member)} own where merger_id = {id}"))
  tx.execute("""
    insert into {access.own_answers(member)} (merger_id, member_id, units, agrees)
    values ({id}, {question.member_id}, {question.units}, {given.combine})
    on conflict (merger_id, member_id) do update set units = excluded.units, agrees = excluded.agrees
    """)

  if given.combine {
    news = mergers.advance(edit tx, id)
    notices.send(edit tx, news)
  } else {
    mergers.end(edit tx, id, :declined)
  }

  Outcome { status: mergers.view(edit tx, id).status }
}
