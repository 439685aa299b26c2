fn from(from_units: Units, unit_price: Rupiah) -> Discount { Discount { from_units, unit_price } }

test "a discount starts at exactly its quantity" {
  rice = Offer { id: 1, minimum: 10, base_price: 900, discounts: [from(15, 800), from(30, 700)] }
  expect [1, 14, 15, 29, 30].map(units => rice.unit_price(units)) == [900, 900, 800, 800, 700]
  expect rice.shortfall(9) == 1 and rice.shortfall(10) == 0 and rice.shortfall(11) == 0
}

test "discounts have to go up in units and down in price" {
  expect are_in_steps(10, 900, []) and are_in_steps(10, 900, [from(11, 899), from(12, 898)])
  expect not are_in_steps(10, 900, [from(10, 800)])
  expect not are_in_steps(10, 900, [from(15, 900)])
  expect not are_in_steps(10, 900, [from(30, 700), from(15, 800)])
}
