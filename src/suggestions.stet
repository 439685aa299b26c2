// Proposes mergers among a product's short groups, for a coordinator to start.
import json { Json }
import sql { Row }
import time { Date }
import server/db { Tx }
import server/http { Staff }
import server/verbs { Verbs }
import ./access
import ./api
import ./catalog
import ./group { Group }
import ./group_store
import ./merging { Candidate, Consents }
import ./pairing
import ./pickup { Host }

pub fn add_routes(edit router: http.Router<Text>) {
  router.read("GET /products/:id/suggestions", suggest)
}

type Limit = Int where 1 <= it <= 100
data Wanted is http.Query { limit: Limit = 20 }

data Suggestion {
  group_ids: [Int; 2],
  units: Int,
  units_short: Int,
  offer_id: Int,
  unit_price: Int,
  pickup_on: Date,
  host_id: Int,
  area_id: Int,
  members_to_ask: List<Int>,
}

data Suggestions is Json { items: List<Suggestion> }

// What there is to choose from, at one moment.
data Market { groups: List<Group>, hosts: List<Host>, declined: Set<(Int, Int)> }

fn suggest(_: Staff<Text>, request: http.Request, id: Int, wanted: Wanted) -> Suggestions {
  today = api.today()
  market = db.snapshot(tx => load(edit tx, id, today))
  request.compute(() => Suggestions { items: market.suggestions(today, wanted.limit) })
}

data Declined is Row { first_id: Int, second_id: Int }

fn load(edit tx: Tx, product_id: Int, today: Date) -> Market {
  catalog.check_product(edit tx, product_id)
  groups = group_store.load_all(edit tx, """
    product_id = {product_id} and status = 'open' and pickup_on > {today}
    and units < (select minimum from offer where offer.id = buying_group.offer_id)
    and id not in (select unnest(array[first_id, second_id]) from merger where status = 'asking')
    """)

  // A pair isn't suggested again while the member who said no is still in both groups.
  declined = tx.all<Declined>("""
    select first_id, second_id from merger
    join {access.all_answers()} on answer.merger_id = merger.id and not answer.agrees
    join {access.all_orders()} one on one.group_id = first_id and one.member_id = answer.member_id
    join {access.all_orders()} other on other.group_id = second_id and other.member_id = answer.member_id
    where first_id = any({groups.map(each => each.id)})
    """)

  Market {
    hosts: group_store.hosts_for(edit tx, groups),
    declined: Set.of(declined.map(pair => (pair.first_id, pair.second_id))),
    groups,
  }
}

fn Market.suggestions(self, today: Date, limit: Int) -> List<Suggestion> {
  candidates = @groups.map(each => Candidate.of(each, today)) catch _ {
    panic("only open, short groups are loaded")
  }

  pairing.pair_up(candidates, @hosts, @declined, limit).map(pair => {
    (first, second, terms) = (@groups[pair.first], @groups[pair.second], pair.terms)
    units = first.units() + second.units()
    Suggestion {
      group_ids: [min(first.id, second.id), max(first.id, second.id)],
      units,
      units_short: terms.offer.shortfall(units),
      offer_id: terms.offer.id,
      unit_price: terms.unit_price,
      pickup_on: terms.pickup_on,
      host_id: terms.host.id,
      area_id: terms.host.area_id,
      members_to_ask: merging.still_to_ask([first, second], Consents {}).keys(),
    }
  })
}
