import ./account { settle_lines }
import ./helpers { problem_of }

// The lines follow a purchase of 10 lb, and start at line 5.
fn problem_in(lines: Str) -> Text { problem_of(() => settle_lines(lines)) }

test "a source has to be on hand" {
  expect problem_in("cut loin:\ncut carcass:\nloin = 1")
    == `5: there is no piece called "loin" above this line`
  expect problem_in("cut carcass:\ntrim = 1\ngrind trim:\ngrind trim:")
    == `8: "trim" was already used up on line 7`
  expect problem_in("cut carcass + Carcass:") == `5: "carcass" is named twice as a source`
}

test "a part needs a piece that is still on hand" {
  expect problem_in("cut 2 of loin:") == `5: there is no piece called "loin" above this line`
  expect problem_in("cut 4 of carcass:\ncut 6 of carcass:\ncut 1 of carcass:")
    == `7: "carcass" was already used up on line 6`
}

test "a step can't add weight" {
  expect problem_in("cut carcass:\na = 5\nb = 5.001")
    == "5: the pieces weigh 10.001 lb, but their source is only 10.000 lb"
  expect problem_in("cut carcass:\na = 9000000000000000\nb = 9000000000000000")
    == "5: the pieces weigh too much to add up, but their source is only 10.000 lb"
  expect problem_in("cut carcass:\na = 9.5\ndrip = 0.6")
    == "5: the drip is 0.600 lb, but the pieces leave only 0.500 lb of their source"
}

test "a step can't give out more than its source and additions" {
  expect problem_in("cut carcass:\na = 11.001\n+ rusk = 1 for 2")
    == "5: the pieces weigh 11.001 lb, but their source and additions are only 11.000 lb"
  expect problem_in("cut carcass:\na = 10.5\n+ rusk = 1 for 2\ndrip = 0.6")
    == "5: the drip is 0.600 lb, but the pieces leave only 0.500 lb of their source and additions"
}

test "additions that are too large to add up are refused" {
  expect problem_in("cut carcass:\n+ water = 9223372036854765.808 for 0")
    == "5: the weight that was bought and added is too large to add up"
  expect problem_in("cut carcass:\n+ gold = 0 for 92233720368547708.08")
    == "5: the cost of what was bought and added is too large to add up"
}

test "trim that is cut after the grinding still needs a price" {
  steps = "cut carcass:\ntrim = 1\nleg = 9\ngrind trim:\nmince = 1\ncut leg:\ntrim = 9\n"
  expect problem_in("{steps}prices:\nmince = 4")
    == `10: "trim" is left after cutting, so it needs a price or "discard" under "prices:"`
}

test "the rest of a piece needs a price, unless nothing is left" {
  first = "cut carcass:\nfat = 10\n"
  last = "of fat:\nlard = 9\nprices:\nlard = 1"
  expect problem_in("{first}grind 10 {last}") == "no problem"
  expect problem_in("{first}grind 9.999 {last}")
    == `5: "fat" is left after cutting, so it needs a price or "discard" under "prices:"`
}

test "the cost needs something to carry it" {
  expect problem_in("prices:\ncarcass = {each("discard", "0")}")
    == "nothing has any sales value, so nothing can carry the cost"
  expect problem_in("prices:\ncarcass = 90000000000000000")
    == "a sales value is too large to work out"
}

const part_help = `; write a part as in "8 of fat", with no unit`

test "every near miss of a part is refused, with help" {
  number = each("8", "0.5", "8,5", "1/2", "1.2.3", "-8", "about 8")
  unit = each("", "kg", "lb ", " kg ", " Pounds ", " lbs. ", "% ")
  source = "{number}{unit}{each("of", "OF", "Of", "oF")} {each("fat", "eye of round")}"
  expect problem_in("cut carcass:\nfat = 5\neye of round = 4\ntrim = 1\ngrind trim + {source}:")
    == "9: there is no piece called \"{source}\" above this line{part_help}"
}

test "an unknown source gets that help only if it has a digit before an of and a space" {
  (source, help) = each(
    ("eye of round", ""),
    ("109 rib", ""),
    ("8 offal", ""),
    ("8 kg of", ""),
    ("leg of 2 lambs", ""),
    ("leg of 2 OF lamb", part_help),
    ("8,5 of fat", part_help),
  )
  expect problem_in("cut {source}:")
    == "5: there is no piece called \"{source}\" above this line{help}"
}

test "a piece that is named like a near miss of a part is treated like any other" {
  twice = "cut carcass:\n2 legs of lamb = 10\ncut 2 legs of lamb:\ncut 2 legs of lamb:"
  expect problem_in(twice) == `8: "2 legs of lamb" was already used up on line 7`
}
