// Small values for the tests of the rules.
import time { Date }
import ./group { Group, Order }
import ./pickup { Host, Limits }
import ./pricing { Discount, Offer, Units }

// Every test counts days from day 0, which is 2027-03-01, when a scene's clock starts.
pub fn on_day(day: Int) -> Date {
  Date.of(2027, 3, 1 + day) else panic("March has no such day")
}

// 10 units go ahead at Rp 70,000 each, and 15 at Rp 65,000.
pub fn rice() -> Offer {
  discount = Discount { from_units: 15, unit_price: 65_000 }
  Offer { id: 1, minimum: 10, base_price: 70_000, discounts: [discount] }
}

pub fn order(units: Units, areas: [Int] = [1, 2], latest: Int = 19) -> Order {
  Order { units, limits: Limits { areas, latest_on: on_day(latest) } }
}

// An open group for day 9. Its host has the group's id, lives in area 1 and has room for 12
// more.
pub fn group_of(id: Int, orders: [(Int, Order)]) -> Group {
  Group {
    id,
    product_id: 1,
    status: :open,
    offer: rice(),
    pickup_on: on_day(9),
    host: Host { id, area_id: 1, room: 12 },
    orders: Map.of_pairs(orders),
  }
}
