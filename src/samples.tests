// Small values for the tests of the rules.
import time { Date }
import ./group { Group, Order }
import ./pickup { Host, Limits }
import ./pricing { Discount, Offer, Units }

pub fn march(day: Int) -> Date { Date.of(2027, 3, day) else panic("March has no such day") }

// 10 units go ahead at Rp 70,000 each, and 15 at Rp 65,000.
pub fn rice() -> Offer {
  discount = Discount { from_units: 15, unit_price: 65_000 }
  Offer { id: 1, minimum: 10, base_price: 70_000, discounts: [discount] }
}

pub fn order(units: Units, areas: [Int] = [1, 2], latest: Int = 20) -> Order {
  Order { units, limits: Limits { areas, latest_on: march(latest) } }
}

// An open group for March 10. Its host has the group's id, lives in area 1 and has room for 12
// more.
pub fn group_of(id: Int, orders: [(Int, Order)]) -> Group {
  Group {
    id,
    product_id: 1,
    status: :open,
    offer: rice(),
    pickup_on: march(10),
    host: Host { id, area_id: 1, room: 12 },
    orders: Map.of_pairs(orders),
  }
}
