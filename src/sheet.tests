const purchase_lines = "purchase:\nunit = kg\nweight = 10\ncost = 50\n"

fn problem_in(text: Str) -> Text {
  _ = read(text) catch problem {
    return if problem.line is some(line) { "{line}: {problem.message}" } else { problem.message }
  }

  "no problem"
}

// The text starts on line 5.
fn problem_after_purchase(text: Str) -> Text { problem_in("{purchase_lines}{text}") }

test "a sheet is read, with each name in its first spelling" {
  sheet = read("""
    Prices:
      Épaule = 12.5
      bone = Discard
    PURCHASE:
      Cost = 50
      Weight = 10
      Unit = LB
    Cut Carcass:
      épaule = 6
      Drip = 0.1
      BONE = 3
      drip = 0.2
    grind bone+ÉPAULE:
    """)
  expect sheet.purchase == Purchase { unit: :lb, weight: 10, cost: 50 }
  expect sheet.prices.keys() == ["Épaule", "bone"]
  expect sheet.prices.values()
    == [Listing { line: 2, fate: :sold(12.5) }, Listing { line: 3, fate: :discarded }]
  pieces: List<Piece> = [Piece { name: "Épaule", weight: 6 }, Piece { name: "bone", weight: 3 }]
  expect sheet.steps == [
    WrittenStep { line: 8, verb: :cut, step: Step { sources: ["carcass"], pieces, drip: 0.3 } },
    WrittenStep { line: 13, verb: :grind, step: Step { sources: ["bone", "Épaule"], pieces: [] } },
  ]
}

test "there is one purchase, with one unit, weight and cost" {
  expect problem_in("") == `there is no "purchase:" section`
  expect problem_after_purchase("purchase:") == "5: there is already a purchase"
  expect problem_after_purchase("cost = 60") == "5: the cost is given twice"
  expect problem_after_purchase("loin = 6")
    == `5: expected "unit", "weight" or "cost", but found "loin"`
  expect problem_in("purchase:\nunit = kg\nweight = 1") == "1: the purchase has no cost"
  expect problem_in(purchase_lines.replace("kg", "st"))
    == `2: expected "kg" or "lb", but found "st"`
  expect problem_in(purchase_lines.replace("10", "0"))
    == `3: expected a weight above 0, but found "0"`
  expect problem_in(purchase_lines.replace("50", "$50"))
    == `4: expected a cost such as 944.88, with up to 2 decimals, but found "$50"`
}

test "an unknown heading is refused" {
  expect problem_after_purchase(each("cut:", "chop loin:", "prices today:", "purchase 2:", ":"))
    == `5: expected "purchase:", "cut NAME:", "grind NAME + NAME:" or "prices:"`
}

test "mistakes in a step" {
  expect problem_after_purchase("grind trim +:") == `5: expected a name on each side of "+"`
  expect problem_after_purchase("cut carcass:\nloin = -1")
    == `6: expected a weight such as 12.5, with up to 3 decimals, but found "-1"`
  expect problem_after_purchase("cut carcass:\nfat + sinew = 1")
    == `6: expected a name without "+", but found "fat + sinew"`
  expect problem_after_purchase("cut carcass:\ndrip = 9000000000000000\ndrip = 9000000000000000")
    == "7: the drip is too large to add up"
}

test "mistakes in the price list" {
  expect problem_after_purchase("prices:\nloin = 1\nprices:\nLoin = discard")
    == `8: "loin" is already listed on line 6`
  expect problem_after_purchase("prices:\nloin = 1.005")
    == `6: expected "discard" or a price such as 12.50, with up to 2 decimals, but found "1.005"`
}

test "a price that is left blank isn't taken for waste or for 0" {
  expect problem_after_purchase("prices:\nloin ={each("", " # ask Sam")}")
    == `6: expected "discard" or a price such as 12.50, with up to 2 decimals, but found ""`
}

test "a name can't contain a plus or an equals sign" {
  expect problem_after_purchase("prices:\nfat + sinew = 1")
    == `6: expected a name without "+", but found "fat + sinew"`
  expect problem_after_purchase("cut carcass:\nloin = 2 = 3")
    == `6: expected a weight such as 12.5, with up to 3 decimals, but found "2 = 3"`
}

test "only drip itself is drip" {
  name = each("dripping", "drip tray", "beef drip")
  expect read("{purchase_lines}cut carcass:\n{name} = 2").steps[0].step
    == Step { sources: ["carcass"], pieces: [Piece { name, weight: 2 }] }
}

test "a comment runs from the first # to the end of its line" {
  expect read("{purchase_lines}cut carcass: # lot #4\n# rib = 1 # sold\nloin = 2").steps[0].step
    == Step { sources: ["carcass"], pieces: [Piece { name: "loin", weight: 2 }] }
}
