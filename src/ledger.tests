import ./helpers { step }

// Takes a step with additions of these costs, in which no piece is waste.
fn Ledger.take_step(edit self, names: [Str], costs: [Money], pieces: [(Str, Weight)]) {
  next = step(names, pieces, added_costs: costs)
  @apply(next, Basis { takers: next.pieces })
}

fn Ledger.costs_of(self, names: [Str]) -> Text { names.map(name => "{@own_cost(name)}").join(" ") }

fn split(cost: Money, pieces: [(Str, Weight)]) -> Text {
  var costs = Ledger(100)
  costs.take_step(["carcass"], [cost], pieces)
  costs.costs_of(["a", "b", "c"])
}

test "added cost is split by weight, and then follows the meat" {
  var costs = Ledger(100)
  costs.take_step(["carcass"], [6, 2], [("bacon", 3), ("trim", 1)])
  expect costs.costs_of(["bacon", "trim"]) == "6.00 2.00"
  costs.take_step(["bacon"], [], [("rashers", 2), ("trim", 1)])
  expect costs.costs_of(["bacon", "rashers", "trim"]) == "0.00 4.00 4.00"
  costs.take_step(["trim"], [4], [("sausages", 3), ("trim", 1)])
  expect costs.costs_of(["rashers", "sausages", "trim"]) == "4.00 6.00 2.00"
  expect costs.spent == 112 and costs.shared_cost == 100
}

test "a spare cent goes to the largest remainder, and then to the first listed" {
  expect split(1, [("a", 1), ("b", 2)]) == "0.33 0.67 0.00"
  expect split(1, [("c", 1), ("a", 1), ("b", 1)]) == "0.33 0.33 0.34"
  expect split(0.01, [("a", 0), ("b", 1), ("c", 1)]) == "0.00 0.01 0.00"
}

test "a name listed twice is one piece, at its first place" {
  expect split(0.01, [("a", 3), ("b", 2), ("b", 2)]) == "0.00 0.01 0.00"
  expect split(0.01, [("b", 0), ("a", 1), ("b", 1)]) == "0.00 0.01 0.00"
}

test "cost with no weight left to take it is shared by all" {
  var costs = Ledger(100)
  costs.take_step(["carcass"], [4], [("mix", 1), ("leg", 3)])
  costs.take_step(["mix"], [2], [("sausages", 0)])
  expect costs.shared_cost == 103 and costs.costs_of(["mix", "sausages", "leg"]) == "0.00 0.00 3.00"
  costs.take_step(["leg"], [], [])
  expect costs.shared_cost == 106 and costs.spent == 106
}

test "the purchase and all additions have to fit" {
  var costs = Ledger(92_233_720_368_547_758.05)
  costs.take_step(["carcass"], [0.01], [("a", 1)])
  expect costs.take_step(["a"], [0.01, 0.01], [("b", 1)]) fails TooCostly {}
  costs.take_step(["a"], [0.01], [("b", 1)])
  expect costs.own_cost("b") == 0.02
}

// Returns the costs of the part and of the rest, for a piece that carries `cost`.
fn divide(cost: Money, part: cutting.Part, whole: Weight) -> Text {
  var costs = Ledger(0)
  costs.take_step(["carcass"], [cost], [("rest", whole)])
  next = step([], [("part", part)], parts: [(part, "rest")])
  costs.apply(next, Basis { wholes: Map.of_pairs([("rest", whole)]), takers: next.pieces })
  costs.costs_of(["part", "rest"])
}

test "a part takes its share of the cost by weight, rounded half up" {
  expect divide(4.02, 2, 8) == "1.01 3.01"
  expect divide(4.02, 6, 8) == "3.02 1.00"
  expect divide(0.01, 0.499, 1) == "0.00 0.01"
  expect divide(0.01, 0.5, 1) == "0.01 0.00"
  expect divide(4.02, 8, 8) == "4.02 0.00"
}

test "the largest cost and weights that fit are divided exactly" {
  expect divide(92_233_720_368_547_758.07, 9_223_372_036_854_775.806, 9_223_372_036_854_775.807)
    == "92233720368547758.06 0.01"
}
