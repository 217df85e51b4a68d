import ./helpers { purchase }

// Settles a purchase of 10 lb for 50.00. The lines given start at line 5.
pub fn settle_lines(lines: Str) -> Account { settle(sheet.read(purchase(unit: "lb") + lines)) }

test "a section that was divided isn't sold, even if it has a price" {
  account = settle_lines("""
    cut carcass:
      loin = 9
      drip = 0.25
    cut loin:
      chops = 8
      drip = 0.5
    prices:
      loin = 5
      chops = 7
    """)
  expect account.costing.products
    == [costing.Product { name: "chops", weight: 8, price: 7, cost: 50 }]
  expect account.drip == 0.75 and account.unexplained == 1.25
}

test "a carcass may be sold whole" {
  expect settle_lines("prices:\ncarcass = 6").costing.products[0].cost == 50
}
