import ./account { settle_lines }
import ./helpers { step }

// Lists each product's own cost, for lines that follow a purchase of 10 lb for 50.00.
fn own_costs(lines: Str) -> Text {
  settle_lines(lines).costing.products
    .map(product => "{product.name} {product.own_cost}")
    .join(", ")
}

test "a piece that is marked discard takes added cost only if a later step uses it" {
  first = "cut carcass:\n+ labour = 0 for 10\nleg = 5\nfat = 5\n"
  prices = "prices:\nleg = 9\nlard = 1\nfat = discard"
  expect own_costs("{first}{prices}") == "leg 10.00"
  expect own_costs("{first}grind fat:\nlard = 1\nfat = 4\n{prices}") == "leg 5.00, lard 5.00"
  expect own_costs("{first}grind fat:\nlard = 1\nfat = 4\ngrind fat:\nlard = 1\n{prices}")
    == "leg 5.00, lard 5.00"

  spoiled = settle_lines("{first}grind fat:\nfat = 5\n{prices}")
  expect spoiled.added_cost == 10 and spoiled.added_cost_shared == 5
}

test "meat that is held back takes some of a batch's cost, unless it was set aside earlier" {
  batch = "+ rusk = 0 for 8\nsausages = 6\n"
  prices = "prices:\nsausages = 9\nmince = 5"
  expect own_costs("grind carcass:\n{batch}mince = 2\n{prices}") == "sausages 6.00, mince 2.00"
  expect own_costs("cut carcass:\ntrim = 6\nmince = 2\ngrind trim:\n{batch}{prices}")
    == "sausages 8.00, mince 0.00"
}

test "meat that is held back by taking a part pays for none of the batch" {
  expect own_costs(
    "grind 6 of carcass:\n+ rusk = 0 for 8\nsausages = 6\nprices:\nsausages = 9\ncarcass = 5"
  ) == "sausages 8.00, carcass 0.00"
}

test "a part's share of cost goes by what there was before the step" {
  first = "cut carcass:\n+ cure = 0 for 10\nham = 10\n"
  expect own_costs("{first}cut 4 of ham:\nslices = 3\nham = 1\nprices:\nham = 9\nslices = 9")
    == "ham 7.00, slices 3.00"
}

test "a rest that is discarded takes no added cost" {
  first = "cut carcass:\n+ labour = 0 for 10\nleg = 5\nfat = 5\ngrind 2 of fat:\nlard = 2\n"
  prices = "prices:\nleg = 9\nlard = 1\nfat = discard"
  expect own_costs("{first}{prices}") == "leg 7.14, lard 2.86"
  settled = settle_lines("{first}{prices}")
  expect settled.added_cost_shared == 0
    and settled.costing.products.sum(product => product.cost) == 60

  // Whatever a later step uses of the rest isn't waste.
  expect own_costs("{first}grind 1 of fat:\nlard = 1\n{prices}") == "leg 6.25, lard 3.75"
  expect own_costs("{first}grind fat:\nlard = 1\n{prices}") == "leg 5.00, lard 5.00"
}

test "the last part of a discarded piece takes all the cost that remains" {
  first = "cut carcass:\n+ cure = 0 for 1\nfat = 10\n"
  parts = "cut 1 of fat:\na = 1\ncut 1 of fat:\nb = 1\ncut 1 of fat:\nc = 1\n"
  expect own_costs("{first}{parts}prices:\na = 1\nb = 1\nc = 1\nfat = discard")
    == "a 0.33, b 0.34, c 0.33"
}

test "a part of a discarded piece is a share of only what is on hand at its step" {
  first = "cut carcass:\n+ cure = 0 for 6\nfat = 3\nleg = 7\ncut 2 of fat:\na = 2\n"
  second = "cut 3 of leg:\nfat = 3\ncut 3 of fat:\nb = 3\n"
  expect own_costs("{first}{second}prices:\na = 1\nb = 1\nleg = 9\nfat = discard")
    == "a 1.20, b 2.40, leg 2.40"
}

test "a discarded piece that is listed twice keeps its first place in a tie" {
  first = "cut carcass:\n+ cure = 0 for 0.01\nfat = 4\nleg = 1\nfat = 4\n"
  expect own_costs("{first}cut 1 of fat:\nlard = 1\nprices:\nleg = 9\nlard = 1\nfat = discard")
    == "leg 0.00, lard 0.01"
}

test "a discarded piece may be used again and again, at the largest weight" {
  again = "cut 9000000000000000 of fat:\nfat = 9000000000000000\n"
  first = "cut carcass:\n+ water = 9000000000000000 for 2\nfat = 9000000000000001\n"
  last = "cut 2 of fat:\nlard = 1\nprices:\nlard = 1\nfat = discard"
  expect own_costs("{first}{again.repeat(3)}{last}") == "lard 2.00"
}

test "just the pieces that a step takes a part of are weighed before it" {
  var stock = Stock(100)
  _ = stock.apply(step(["carcass"], [("loin", 60), ("leg", 30), ("trim", 10)]))
  grind = step(["trim"], [("mince", 16), ("leg", 1)], parts: [(8, "leg")])
  expect weigh_before(grind, stock).on_hand == Map<Text, Weight>.of_pairs([("leg", 30)])
}
