// A supplier's price list, and the quantity discount.
import json { Json }

pub type Units = Int where 1 <= it <= 10_000
pub type Rupiah = Int where 1 <= it <= 1_000_000_000

pub data Discount { from_units: Units, unit_price: Rupiah }
pub Discount is Json { is_saved = true }

pub type Discounts = List<Discount> where it.size <= 20

// A purchase goes ahead with `minimum` units or more. An offer never changes once it's made.
pub data Offer { id: Int, minimum: Units, base_price: Rupiah, discounts: Discounts }
pub Offer is Json

// Returns the price of each unit, when a group orders this many in all.
pub fn Offer.unit_price(self, units: Int) -> Rupiah {
  // It's the lowest price that so many units have earned.
  claim result <= @base_price
  claim every discount in @discounts {
    if discount.from_units <= units { result <= discount.unit_price }
  }

  claim result == @base_price or any discount in @discounts {
    discount.from_units <= units and result == discount.unit_price
  }

  var price: Rupiah = @base_price
  for discount in @discounts {
    if discount.from_units <= units { price = min(price, discount.unit_price) }
  }

  price
}

pub proof fn more_units_never_cost_more(offer: Offer, fewer: Int, more: Int) {
  require fewer <= more
  claim offer.unit_price(more) <= offer.unit_price(fewer)
}

// Returns how many more units a group needs before it can go ahead.
pub fn Offer.shortfall(self, units: Size) -> Size {
  claim (result == 0) == (units >= @minimum)
  claim result == 0 or units + result == @minimum

  max(@minimum - units, 0)
}

// Returns whether each discount asks for more units than the price before it, and is cheaper. The
// first has to start above the minimum, so a member of a short group is always free to withdraw.
pub fn are_in_steps(minimum: Units, base_price: Rupiah, discounts: [Discount]) -> Bool {
  var last = Discount { from_units: minimum, unit_price: base_price }
  for next in discounts {
    if next.from_units <= last.from_units or next.unit_price >= last.unit_price { return false }
    last = next
  }

  true
}
