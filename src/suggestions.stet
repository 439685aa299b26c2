// Proposes mergers among a product's short groups, for a coordinator to start.
import json { Json }
import sql { Row }
import time { Date }
import server/db { Tx }
import server/http { Staff }
import server/verbs { Verbs }
import ./access
import ./api
import ./catalog
import ./group { Group }
import ./group_store
import ./merging { Candidate, Consents }
import ./pairing
import ./pickup { Host }

pub fn add_routes(edit router: http.Router<Text>) {
  router.read("GET /products/:id/suggestions", suggest)
}

type Limit = Int where 1 <= it <= 100
data Wanted is http.Query { limit: Limit = 20 }

data Suggestion {
  group_ids: [Int; 2],
  units: Int,
  units_short: Int,
  offer_id: Int,
  unit_price: Int,
  pickup_on: Date,
  host_id: Int,
  area_id: Int,
  members_to_ask: List<Int>,
}

data Suggestions is Json { items: List<Suggestion> }

// What there is to choose from, at one moment.
data Market { groups: List<Group>, hosts: List<Host>, declined: Set<(Int, Int)> }

fn suggest(_: Staff<Text>, request: http.Request, id: Int, wanted: Wanted) -> Suggestions {
  today = api.today()
  market = db.snapshot(tx => load(edit tx, id, today))
  request.compute(() => Suggestions { items: market.suggestions(today, wanted.limit) })
}

data Declined is Row { first_id: Int, second_id: Int }

fn load(edit tx: Tx, product_id: Int, today: Date) -> Market {
  catalog.check_product(edit tx, product_id)
  groups = group_store.load_all(edit tx, """
    product_id = {product_id} and status = 'open' and pickup_on > {today}
    and units < (select minimum from offer where offer.id = buying_group.offer_id)
    and id not in (select group_id from merger_group join merger on merger.id = merger_id where merger.status = 'asking')
    """)

  // Two of a declined merger's groups aren't put together while the member who said no is in both.
  declined = tx.all<Declined>("""
    with held as (
      select answer.merger_id, merger_group.group_id from {access.all_answers()}
      join merger_group on merger_group.merger_id = answer.merger_id
      join {access.all_orders()}
        on member_order.group_id = merger_group.group_id and member_order.member_id = answer.member_id
      join buying_group on buying_group.id = merger_group.group_id
      where not answer.agrees and product_id = {product_id} and status = 'open')
    select one.group_id as first_id, other.group_id as second_id
    from held one join held other on other.merger_id = one.merger_id and one.group_id < other.group_id
    """)

  Market {
    hosts: group_store.hosts_for(edit tx, groups),
    declined: Set.of(declined.map(pair => (pair.first_id, pair.second_id))),
    groups,
  }
}

fn Market.suggestions(self, today: Date, limit: Int) -> List<Suggestion> {
  candidates = @groups.map(each => Candidate.of(each, today)) catch _ {
    panic("only open, short groups are loaded")
  }

  pairing.pair_up(candidates, @hosts, @declined, limit).map(pair => {
    (first, second, terms) = (@groups[pair.first], @groups[pair.second], pair.terms)
    units = first.units() + second.units()
    Suggestion {
      group_ids: [min(first.id, second.id), max(first.id, second.id)],
      units,
      units_short: terms.offer.shortfall(units),
      offer_id: terms.offer.id,
      unit_price: terms.unit_price,
      pickup_on: terms.pickup_on,
      host_id: terms.host.id,
      area_id: terms.host.area_id,
      members_to_ask: merging.still_to_ask([first, second], Consents {}).keys(),
    }
  })
}
