// Sums up groups for the checks, and for the searches in planner.stet and suggesting.stet.
part of merging

// A group that may merge, summed up so that trying it with many others is cheap.
pub data Candidate {
  id: Int,
  product_id: Int,
  offer: Offer,
  units: Size,
  unit_price: Rupiah,
  shortfall: Size,
  pickup_on: Date,
  host: Host?,
  limits: Limits,
}

pub fn Candidate.of(group: Group, today: Date) -> Candidate {
  claim succeeds == group.is_open(today)
  claim if succeeds { result.sums_up(group) }

  if not group.is_open(today) { fail Refusal.not_open }
  units = group.units()
  Candidate {
    id: group.id,
    product_id: group.product_id,
    offer: group.offer,
    units,
    unit_price: group.unit_price(),
    shortfall: group.offer.shortfall(units),
    pickup_on: group.pickup_on,
    host: group.host,
    limits: group.common_limits() else panic("an open group has members"),
  }
}

pub fn candidates_for(groups: [Group], today: Date) -> List<Candidate> {
  claim succeeds == every group in groups { group.is_open(today) }
  claim if succeeds {
    result.size == groups.size and every at in 0..groups.size { result[at].sums_up(groups[at]) }
  }

  groups.map(each => Candidate.of(each, today))
}

// The rules take borrowed candidates, so that a search can try many sets without copying them.
pub fn borrowed(candidates: [Candidate]) -> List<read Candidate> {
  claim result.size == candidates.size
    and every at in 0..result.size { identical(result[at], candidates[at]) }

  var groups = List<read Candidate>()
  for each in candidates { groups.push(each) }
  groups
}

pub fn total_units(groups: [read Candidate]) -> Size { groups.sum(each => each.units) }
