import ./helpers { step }

// A carcass of 100, cut into a loin of 60, a leg of 30 and 10 of trim.
fn broken_down() -> Stock {
  var stock = Stock(100)
  _ = stock.apply(step(["carcass"], [("loin", 60), ("leg", 30), ("trim", 10)]))
  stock
}

test "weight that is missing beyond the drip is unexplained" {
  var stock = broken_down()
  expect stock.apply(step(["loin"], [("chops", 57)], drip: 1))
    == Balance { sources: 60, pieces: 57, drip: 1, unexplained: 2 }
  expect stock.drip == 1 and stock.unexplained == 2
}

test "trim from several cuts is pooled, and only the ground meat counts" {
  var stock = broken_down()
  _ = stock.apply(step(["loin"], [("chops", 50), ("trim", 6), ("fat", 4)]))
  expect stock.weight_of("trim") == 16
  _ = stock.apply(step(["trim", "fat"], [("mince", 20)]))
  expect stock.on_hand == Map<Text, Weight>.of_pairs([("leg", 30), ("chops", 50), ("mince", 20)])
}

test "a piece may keep its source's name" {
  var stock = broken_down()
  _ = stock.apply(step(["trim"], [("mince", 7), ("trim", 3)]))
  expect stock.weight_of("trim") == 3
}

test "a source can't be used twice" {
  var stock = broken_down()
  expect stock.apply(step(["carcass"], [("loin", 1)])) fails :not_on_hand("carcass")
  expect stock.apply(step(["trim", "trim"], [("mince", 20)])) fails :named_twice("trim")
}

test "a piece that weighs nothing is on hand until it is used up" {
  var stock = broken_down()
  _ = stock.apply(step(["trim"], [("fat", 0)]))
  expect stock.on_hand.get("fat") == 0 and not stock.on_hand.has("trim")
  expect stock.apply(step(["fat"], []))
    == Balance { sources: 0, pieces: 0, drip: 0, unexplained: 0 }
  expect stock.apply(step(["fat"], [])) fails :not_on_hand("fat")
}

test "pieces and drip may equal their source, but not outweigh it" {
  var stock = broken_down()
  expect stock.apply(step(["leg"], [("a", 15), ("b", 15.001)])) fails :pieces_too_heavy(30)
  expect stock.apply(step(["leg"], [("a", 29)], drip: 1.001)) fails :drip_too_heavy(1)
  expect stock.apply(step(["leg"], [("a", 29)], drip: 1)).unexplained == 0
}

test "pieces too heavy to add up are refused like any others" {
  heaviest: Weight = 9_223_372_036_854_775.807
  var stock = Stock(heaviest)
  expect stock.apply(step(["carcass"], [("a", heaviest), ("b", heaviest)])) fails :pieces_too_heavy(
    _
  )
}

test "additions count beside the sources, and aren't left on hand" {
  var stock = broken_down()
  expect stock.apply(step(["trim"], [("sausages", 12)], drip: 0.25, added_weights: [1, 0, 2]))
    == Balance { sources: 10, added: 3, pieces: 12, drip: 0.25, unexplained: 0.75 }
  expect stock.added == 3 and stock.on_hand.keys().sorted() == ["leg", "loin", "sausages"]
}

test "pieces and drip may equal their source and additions, but not outweigh them" {
  var stock = broken_down()
  too_much_ham = step(["leg"], [("ham", 32.001)], added_weights: [2])
  expect stock.apply(too_much_ham) fails :pieces_too_heavy(32)
  too_much_drip = step(["leg"], [("ham", 31)], drip: 1.001, added_weights: [2])
  expect stock.apply(too_much_drip) fails :drip_too_heavy(1)
  expect stock.apply(step(["leg"], [("ham", 31)], drip: 1, added_weights: [2])).unexplained == 0
  expect stock.added == 2
}

test "the weight that was bought and added has to fit, even if it was lost on the way" {
  var stock = Stock(9_223_372_036_854_775.805)
  _ = stock.apply(step(["carcass"], [("a", 1)], added_weights: [0.001]))
  expect stock.apply(step(["a"], [], added_weights: [0.001, 0.001])) fails :additions_too_heavy
  expect stock.apply(step(["a"], [], added_weights: [0.001])).unexplained == 1.001
}

test "a step uses just its part, and the rest pools with any more" {
  var stock = broken_down()
  expect stock.apply(step(["trim"], [("mince", 16), ("leg", 1)], drip: 0.25, parts: [(8, "leg")]))
    == Balance { sources: 18, pieces: 17, drip: 0.25, unexplained: 0.75 }
  expect stock.on_hand == Map<Text, Weight>.of_pairs([("loin", 60), ("leg", 23), ("mince", 16)])
}

test "pieces and drip are checked against the part" {
  var stock = broken_down()
  expect stock.apply(step([], [("a", 8.001)], parts: [(8, "leg")])) fails :pieces_too_heavy(8)
  too_much_drip = step([], [("a", 7)], drip: 1.001, parts: [(8, "leg")])
  expect stock.apply(too_much_drip) fails :drip_too_heavy(1)
}

test "a part may be all that there is, which leaves nothing, but not more" {
  var stock = broken_down()
  _ = stock.apply(step([], [], parts: [(9.999, "trim")]))
  expect stock.apply(step([], [("trim", 0.002)], parts: [(0.002, "trim")])) fails :part_too_heavy(
    "trim",
    0.002,
    0.001,
  )
  _ = stock.apply(step([], [], parts: [(0.001, "trim")]))
  expect not stock.on_hand.has("trim")
}

test "a step names a piece only once, whole or in part" {
  var stock = broken_down()
  part: Part = each(3, 30)
  expect stock.apply(step(["trim"], [], parts: [(part, "trim")])) fails :named_twice("trim")
  expect stock.apply(step([], [], parts: [(2, "trim"), (part, "trim")])) fails :named_twice("trim")
}
