// Proposes mergers among a product's open groups, for a coordinator to start.
import json { Json }
import sql { Row }
import time { Date }
import server/db { Tx }
import server/http { Staff }
import server/verbs { Verbs }
import ./access
import ./api
import ./catalog
import ./group { Group }
import ./group_store
import ./merging { Candidate }
import ./suggesting { Plan }
import ./pickup { Host, Limits }
import ./pricing { Rupiah }

pub fn add_routes(edit router: http.Router<Text>) {
  router.read("GET /products/:id/suggestions", suggest)
}

type Limit = Int where 1 <= it <= 100
data Wanted is http.Query { limit: Limit = 20 }

data Suggestion {
  group_ids: List<Int>,
  units: Int,
  units_short: Int,
  offer_id: Int,
  unit_price: Int,
  pickup_on: Date,
  host_id: Int,
  area_id: Int,
  members_to_ask: List<Int>,
}

data Suggestions is Json { items: List<Suggestion> }

// What there is to choose from, at one moment.
data Market {
  short: List<Group>,
  ready: List<Candidate>,
  hosts: List<Host>,
  kept_apart: Set<(Int, Int)>,
}

fn suggest(_: Staff<Text>, request: http.Request, id: Int, wanted: Wanted) -> Suggestions {
  today = api.today()
  market = db.snapshot(tx => load(edit tx, id, today))
  plans = request.compute(() => market.plans(today, wanted.limit))
  db.snapshot(tx => Suggestions { items: plans.map(plan => describe(edit tx, plan)) })
}

fn is_free_to_merge(product_id: Int, today: Date) -> sql.Fragment<Group> {
  """
    product_id = {product_id} and status = 'open' and pickup_on > {today}
    and id not in (
      select group_id from merger_group join merger on merger.id = merger_id where merger.status = 'asking')
    """
}

fn load(edit tx: Tx, product_id: Int, today: Date) -> Market {
  catalog.check_product(edit tx, product_id)
  short = group_store.load_all(edit tx, """
    {is_free_to_merge(product_id, today)}
    and units < (select minimum from offer where offer.id = buying_group.offer_id)
    """)

  kept_apart = load_kept_apart(edit tx, product_id)
  hosts = group_store.hosts_for(edit tx, short)
  Market { short, ready: load_ready(edit tx, product_id, today, hosts), hosts, kept_apart }
}

data KeptApart is Row { first_id: Int, second_id: Int }

// Two of a declined merger's groups are kept apart while the member who said no is in both. An open
// group counts as each of its parts: itself, and all that it has taken in.
fn load_kept_apart(edit tx: Tx, product_id: Int) -> Set<(Int, Int)> {
  pairs = tx.all<KeptApart>("""
    with recursive part as (
      select id, id as whole_id from buying_group where product_id = {product_id} and status = 'open'
      union all
      select source.id, part.whole_id from part join buying_group source on source.merged_into = part.id
    ), held as (
      select answer.merger_id, part.whole_id as group_id from {access.all_answers()}
      join merger_group on merger_group.merger_id = answer.merger_id
      join part on part.id = merger_group.group_id
      join {access.all_orders()}
        on member_order.group_id = part.whole_id and member_order.member_id = answer.member_id
      where not answer.agrees)
    select one.group_id as first_id, other.group_id as second_id
    from held one join held other on other.merger_id = one.merger_id and one.group_id < other.group_id
    """)
  Set.of(pairs.map(pair => (pair.first_id, pair.second_id)))
}

data ReadyRow is Row {
  id: Int,
  offer_id: Int,
  units: Size,
  unit_price: Rupiah,
  pickup_on: Date,
  host_id: Int?,
}

// Returns the ready groups that are at one of these hosts'. They may have very many orders, which
// aren't loaded: a ready group keeps its area and date, and those suit all of its members.
fn load_ready(edit tx: Tx, product_id: Int, today: Date, hosts: [Host]) -> List<Candidate> {
  rows = tx.all<ReadyRow>("""
    select * from buying_group where {is_free_to_merge(product_id, today)}
    and units >= (select minimum from offer where offer.id = buying_group.offer_id) order by id
    """)
  offers = catalog.offers_by_id(edit tx, Set.of(rows.map(found => found.offer_id)).keys())
  by_id = Map.of(hosts, host => (host.id, host))
  rows.filter_map(found => {
    ReadyRow { id, units, unit_price, pickup_on, .. } = found
    host = try by_id.get(try found.host_id)
    limits = Limits { areas: [host.area_id], latest_on: pickup_on }
    offer = offers[found.offer_id]
    some(Candidate {
      id,
      product_id,
      offer,
      units,
      unit_price,
      shortfall: 0,
      pickup_on,
      host,
      limits,
    })
  })
}

fn Market.plans(self, today: Date, limit: Int) -> List<Plan> {
  candidates = merging.candidates_for(@short, today) catch _ {
    panic("only open groups are loaded")
  }

  suggesting.choose_mergers(candidates, @ready, @hosts, @kept_apart, limit)
}

fn describe(edit tx: Tx, plan: Plan) -> Suggestion {
  Plan { group_ids, units, terms } = plan
  Suggestion {
    group_ids,
    units,
    units_short: terms.offer.shortfall(units),
    offer_id: terms.offer.id,
    unit_price: terms.unit_price,
    pickup_on: terms.pickup_on,
    host_id: terms.host.id,
    area_id: terms.host.area_id,
    members_to_ask: tx.all<Int>("""
      select member_id from {access.all_orders()} where group_id = any({group_ids})
      group by member_id having count(*) > 1 order by member_id
      """),
  }
}
