import ./helpers { step }

// Cuts a carcass into these pieces, and lists their prices in the same order.
fn cost_pieces(
  pieces: [(Str, Weight, Fate)],
  cost: Money,
  own_costs: [(Str, Money)] = [],
) -> Costing {
  var stock = Stock(1000), prices = Map<Text, Listing>(), made = List<(Str, Weight)>()
  for line, (name, weight, fate) in pieces {
    prices[name] = Listing { line, fate }
    made.insert(0, (name, weight))  // The order of cutting shouldn't matter.
  }

  _ = stock.apply(step(["carcass"], made))
  var spending = Ledger(cost)
  for (name, own_cost) in own_costs {
    work = step([name], [(name, stock.weight_of(name))], added_costs: [own_cost])
    spending.apply(work, ledger.Basis { takers: work.pieces })
  }

  allocate(stock, prices, spending)
}

fn costs(pieces: [(Str, Weight, Fate)], cost: Money, own_costs: [(Str, Money)] = []) -> Text {
  cost_pieces(pieces, cost, own_costs).products
    .map(product => "{product.name} {product.cost}")
    .join(", ")
}

test "cost follows sales value, and waste carries none" {
  costing =
    cost_pieces([("steak", 10, :sold(30)), ("bone", 50, :discarded), ("mince", 20, :sold(5))], 200)
  expect costing.products == [
    Product { name: "steak", weight: 10, price: 30, cost: 150 },
    Product { name: "mince", weight: 20, price: 5, cost: 50 },
  ]
  expect costing.waste == [Piece { name: "bone", weight: 50 }]
}

test "a spare cent goes to the largest remainder, and then to the first in the price list" {
  expect costs([("a", 1, :sold(1)), ("b", 2, :sold(1))], 1) == "a 0.33, b 0.67"
  expect costs([("c", 1, :sold(1)), ("a", 1, :sold(1)), ("b", 1, :sold(1))], 1)
    == "c 0.34, a 0.33, b 0.33"
}

test "sales values aren't rounded before the cost is shared" {
  expect costs([("a", 0.001, :sold(0.01)), ("b", 0.003, :sold(0.01))], 100) == "a 25.00, b 75.00"
}

test "a product that is given away gets no spare cent" {
  expect costs([("free", 9, :sold(0)), ("a", 1, :sold(1)), ("b", 1, :sold(1))], 0.01)
    == "free 0.00, a 0.01, b 0.00"
}

test "what can't be costed is refused" {
  expect allocate(Stock(10), Map(), Ledger(5)) fails :no_price("carcass")
  expect costs([("bone", 1, :discarded), ("free", 1, :sold(0))], 5) fails :no_sales_value
  expect costs([("gold", 1000, :sold(90_000_000_000_000_000))], 5) fails :too_large
}

test "the largest sales value and cost that fit are still shared exactly" {
  dearest: Money = 92_233_720_368_547_758.07
  expect costs([("a", 0.001, :sold(dearest)), ("b", 0.001, :sold(dearest))], dearest)
    == "a 46116860184273879.04, b 46116860184273879.03"
  expect costs([("a", 0.002, :sold(46_116_860_184_273_879.04))], 5) fails :too_large
}

test "the shared cost follows sales value less own cost, or 0 where that's negative" {
  pieces: List<(Str, Weight, Fate)> = [("a", 1, :sold(30)), ("b", 1, :sold(30))]
  expect costs(pieces, 20, [("b", 20)]) == "a 15.00, b 25.00"
  expect costs(pieces, 20, [("b", 30)]) == "a 20.00, b 30.00"
  expect costs(pieces, 20, [("b", 45)]) == "a 20.00, b 45.00"
}

test "plain sales value is used only if own cost leaves nothing of any product's" {
  expect costs([("a", 1, :sold(1)), ("b", 1, :sold(3))], 20, [("a", 1), ("b", 9)])
    == "a 6.00, b 24.00"

  // The sales value of a is 1.001, which would leave nothing if it were rounded.
  expect costs([("a", 1.001, :sold(1)), ("b", 1, :sold(3))], 20, [("a", 1), ("b", 9)])
    == "a 21.00, b 9.00"
}

test "a product that is given away keeps its own cost, but something has to sell" {
  expect costs([("free", 1, :sold(0)), ("a", 1, :sold(1))], 5, [("free", 2)]) == "free 2.00, a 5.00"
  expect costs([("free", 1, :sold(0))], 5, [("free", 2)]) fails :no_sales_value
}

test "the largest own cost that fits is taken off exactly" {
  expect costs([("a", 1, :sold(1)), ("b", 1, :sold(1))], 0.07, [("a", 92_233_720_368_547_758)])
    == "a 92233720368547758.00, b 0.07"
}
