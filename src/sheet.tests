import ./helpers { problem_of, purchase }

fn problem_in(text: Str) -> Text { problem_of(() => read(text)) }

// The text starts on line 5.
fn problem_after_purchase(text: Str) -> Text { problem_in("{purchase()}{text}") }

fn whole(names: [Str]) -> List<Source> { names.map(name => Source { name }) }

test "a sheet is read, with each name in its first spelling" {
  sheet = read("""
    Prices:
      Épaule = 12.5
      bone = Discard
    PURCHASE:
      Cost = 50
      Weight = 10
      Unit = LB
    Cut Carcass:
      épaule = 6
      Drip = 0.1
      BONE = 3
      drip = 0.2
    grind bone+ÉPAULE:
    """)
  expect sheet.purchase == Purchase { unit: :lb, weight: 10, cost: 50 }
  expect sheet.prices.keys() == ["Épaule", "bone"]
  expect sheet.prices.values()
    == [Listing { line: 2, fate: :sold(12.5) }, Listing { line: 3, fate: :discarded }]
  pieces: List<Piece> = [Piece { name: "Épaule", weight: 6 }, Piece { name: "bone", weight: 3 }]
  expect sheet.steps == [
    WrittenStep {
      line: 8,
      verb: :cut,
      step: Step { sources: whole(["carcass"]), pieces, drip: 0.3 },
    },
    WrittenStep {
      line: 13,
      verb: :grind,
      step: Step { sources: whole(["bone", "Épaule"]), pieces: [] },
    },
  ]
}

test "there is one purchase, with one unit, weight and cost" {
  expect problem_in("") == `there is no "purchase:" section`
  expect problem_after_purchase("purchase:") == "5: there is already a purchase"
  expect problem_after_purchase("cost = 60") == "5: the cost is given twice"
  expect problem_after_purchase("loin = 6")
    == `5: expected "unit", "weight" or "cost", but found "loin"`
  expect problem_in("purchase:\nunit = kg\nweight = 1") == "1: the purchase has no cost"
  expect problem_in(purchase(unit: "st")) == `2: expected "kg" or "lb", but found "st"`
  expect problem_in(purchase(weight: "0")) == `3: expected a weight above 0, but found "0"`
  expect problem_in(purchase(cost: "$50"))
    == `4: expected a cost such as 944.88, with up to 2 decimals, but found "$50"`
}

test "an unknown heading is refused" {
  expect problem_after_purchase(each("cut:", "chop loin:", "prices today:", "purchase 2:", ":"))
    == `5: expected "purchase:", "cut NAME:", "grind NAME + NAME:" or "prices:"`
}

test "mistakes in a step" {
  expect problem_after_purchase("grind trim +:") == `5: expected a name on each side of "+"`
  expect problem_after_purchase("cut carcass:\nloin = -1")
    == `6: expected a weight such as 12.5, with up to 3 decimals, but found "-1"`
  expect problem_after_purchase("cut carcass:\nfat + sinew = 1")
    == `6: expected a name without "+", but found "fat + sinew"`
  expect problem_after_purchase("cut carcass:\ndrip = 9000000000000000\ndrip = 9000000000000000")
    == "7: the drip is too large to add up"
}

test "mistakes in the price list" {
  expect problem_after_purchase("prices:\nloin = 1\nprices:\nLoin = discard")
    == `8: "loin" is already listed on line 6`
  expect problem_after_purchase("prices:\nloin = 1.005")
    == `6: expected "discard" or a price such as 12.50, with up to 2 decimals, but found "1.005"`
}

test "a price that is left blank isn't taken for waste or for 0" {
  expect problem_after_purchase("prices:\nloin ={each("", " # ask Sam")}")
    == `6: expected "discard" or a price such as 12.50, with up to 2 decimals, but found ""`
}

test "a name can't contain a plus or an equals sign" {
  expect problem_after_purchase("prices:\nfat + sinew = 1")
    == `6: expected a name without "+", but found "fat + sinew"`
  expect problem_after_purchase("cut carcass:\nloin = 2 = 3")
    == `6: expected a weight such as 12.5, with up to 3 decimals, but found "2 = 3"`
}

test "only drip itself is drip" {
  name = each("dripping", "drip tray", "beef drip")
  expect read("{purchase()}cut carcass:\n{name} = 2").steps[0].step
    == Step { sources: whole(["carcass"]), pieces: [Piece { name, weight: 2 }] }
}

test "a comment runs from the first # to the end of its line" {
  expect read("{purchase()}cut carcass: # lot #4\n# rib = 1 # sold\nloin = 2").steps[0].step
    == Step { sources: whole(["carcass"]), pieces: [Piece { name: "loin", weight: 2 }] }
}

fn additions_in(lines: Str) -> List<Addition> {
  read("{purchase()}grind carcass:\n{lines}").steps[0].step.additions
}

test "an addition has a whole cost or a price, in any capitals and spacing" {
  expect additions_in(
    "+ casings = 0.15 for 9.80\nmix = 1\n+Dry \tRusk=1.1  AT\u{a0}2.350 # new\n+ casings = 0 For 0"
  )
    == [
      Addition { line: 6, label: "casings", weight: 0.15, cost: 9.8 },
      Addition { line: 8, label: "Dry Rusk", weight: 1.1, cost: 2.59 },
      Addition { line: 9, label: "casings", weight: 0, cost: 0 },
    ]
}

test "the cost at a price is rounded half up" {
  lines = "+ a = 0.499 at 0.01\n+ b = 0.5 at 0.01\n+ c = 2.5 at 0.01\n+ d = 0 at 5\n+ e = 1 at 92233720368547758.07"
  expect additions_in(lines).map(addition => addition.cost.units) == [0, 1, 3, 0, Int.max_value()]
  expect problem_after_purchase("cut carcass:\n+ gold = 1.001 at 92233720368547758.07")
    == "6: the addition's cost is too large to work out"
}

test "an addition's name is only a label" {
  step = read("{purchase()}cut carcass:\n+ FAT = 1 for 1\n+ drip = 2 for 1\nfat = 3").steps[0].step
  expect step.additions.map(addition => addition.label) == ["FAT", "drip"]
  expect step.pieces == [Piece { name: "fat", weight: 3 }] and step.drip == 0
}

test "any other form of addition is refused" {
  value = each("", "1", "1 for", "for 2", "1for2", "1 at2", "1 per 2", "1 kg for 2", "1 for 2 at 3")
  expect problem_after_purchase("cut carcass:\n+ rusk = {value}")
    == "6: expected \"WEIGHT for COST\" or \"WEIGHT at PRICE\", but found \"{value}\""
}

test "mistakes in an addition's name and numbers" {
  expect problem_after_purchase("cut carcass:\n+ = 1 for 2") == `6: expected a name after "+"`
  expect problem_after_purchase("cut carcass:\n+ salt + pepper = 1 for 2")
    == `6: expected a name without "+", but found "salt + pepper"`
  expect problem_after_purchase("cut carcass:\n+ rusk = 1.0005 for 2")
    == `6: expected a weight such as 12.5, with up to 3 decimals, but found "1.0005"`
  expect problem_after_purchase("cut carcass:\n+ rusk = 1 {each("for", "at")} 2.355")
    == `6: expected a cost or a price such as 2.35, with up to 2 decimals, but found "2.355"`
  expect problem_after_purchase("cut carcass:\nrusk = 1 for 2")
    == `6: expected a weight such as 12.5, with up to 3 decimals, but found "1 for 2"`
}

test "an addition outside a step is refused" {
  expect problem_in("+ rusk = 1 for 2") == `1: expected a heading first, such as "purchase:"`
  expect problem_after_purchase("+ rusk = 1 for 2")
    == "5: an addition has to be in a cut or a grind"
  expect problem_after_purchase("prices:\n+ rusk = {each("1 for 2", "2")}")
    == "6: an addition has to be in a cut or a grind"
}

fn sources_in(heading: Str) -> List<Source> {
  read("{purchase()}prices:\nFat = 1\ngrind {heading}:").steps[0].step.sources
}

test "a source may be a part, in any capitals and spacing" {
  expect sources_in("trim+8 of fat + .5 \tOF\u{a0}Eye  of round+2.5000 Of 2 of hearts") == [
    Source { name: "trim" },
    Source { name: "Fat", part: 8 },
    Source { name: "Eye of round", part: 0.5 },
    Source { name: "2 of hearts", part: 2.5 },
  ]
}

test "any other source is a name" {
  name = each(
    "eye of round",
    "109 rib",
    "8",
    "of fat",
    "8 offal",
    "8of fat",
    "2 legs of lamb",
    "1/2 of loin",
    "1.2.3 of fat",
    ". of fat",
  )
  expect sources_in(name) == [Source { name }]
}

test "mistakes in a part" {
  zero = each("0", "0.000")
  expect problem_after_purchase("grind {zero} of fat:")
    == "5: expected a weight above 0, but found \"{zero}\""

  unfit = each("1.0005", "9223372036854775.808")
  expect problem_after_purchase("grind {unfit} of fat:")
    == "5: expected a weight such as 12.5, with up to 3 decimals, but found \"{unfit}\""
  expect problem_after_purchase("grind 8 of + fat:") == `5: expected a name after "of"`
}

const every_kind_of_line = """
  purchase:
  unit = kg
  weight = 10
  cost = 50
  cut carcass:
  + cure = 0 for 2
  trim = 5
  cut ham = 5
  grind 2 of trim + cut ham:
  mince 80:20 = 7
  prices:
  trim = discard
  mince 80:20 = 8
  """

test "a heading with an entry on its line is refused, wherever it is" {
  lines = every_kind_of_line.lines()
  for heading in lines.filter(line => line.ends_with(":")) {
    spaced = "\t\u{200b}{heading.replace(" ", "\u{a0}").replace(":", " :")}\t"
    for entry in lines.filter(line => line.has('=')) {
      for joined in ["{heading}{entry}", "{heading.upper_ascii()} {entry} # new", spaced + entry] {
        for at in 0..=lines.size {
          var typed = lines.map(line => Text(line))
          typed.insert(at, joined)
          expect problem_in(typed.join("\n"))
            == "{at + 1}: a heading needs a line of its own, so start a new line after \":\""
        }
      }
    }
  }
}

test "a name may have a colon or begin with a heading's word, if it doesn't do both" {
  name = each("mince 80:20", "cut ham", "grind", "cutlet 80:20", "cut-offs: lean", "first cut: rib")
  written = read("{purchase()}cut carcass:\n{name} = 2 # cut: thin\nprices: # x = 1\n{name} = 3")
  expect written.steps[0].step.pieces == [Piece { name, weight: 2 }]
  expect written.prices.keys() == [name]
}
