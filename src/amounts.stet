// Exact weights and sums of money, and how they are read from text.
import decimal

// A weight is in whichever unit the carcass was bought. The signed types are for arithmetic, since
// the library's Decimal methods don't take a type with a range.
pub type SignedWeight = Decimal(3)
pub type Weight = SignedWeight where it >= 0

pub type SignedMoney = Decimal(2)
pub type Money = SignedMoney where it >= 0

// Whether `share` is less than a cent away from `part / whole` of `total`.
pub spec fn is_fair_share(share: SignedMoney, total: SignedMoney, part: Int, whole: Int) -> Bool {
  -whole < share.units * whole - total.units * part < whole
}

// Returns none for anything but a plain number that fits exactly. Nothing is rounded, since
// `decimal.read` is proved to give a number's exact value or none.
pub fn read_weight(text: Str) -> Weight? {
  claim if result is some(weight) { decimal.read(text, 3) == weight.units }

  if not is_plain_number(text) { return none }
  Weight.of(try SignedWeight.read(text))
}

// Returns none for anything but a plain number of whole cents that fits.
pub fn read_money(text: Str) -> Money? {
  claim if result is some(money) { decimal.read(text, 2) == money.units }

  if not is_plain_number(text) { return none }
  Money.of(try SignedMoney.read(text))
}

// Returns what a weight costs at a price, rounded half up to the cent, or none if that's too large.
pub fn cost_at(weight: Weight, price: Money) -> Money? {
  spec cents = (weight.units * price.units + 500) / 1000
  claim (result is none) == (cents > Int.max_value())
  claim if result is some(cost) { cost.units == cents }

  Money.of(try SignedMoney(price).mul(SignedWeight(weight), :half_up))
}

// `part / whole` of a cost, rounded half up to the cent.
pub spec fn rounded_share(
  cost: SignedMoney,
  part: SignedWeight,
  whole: SignedWeight,
) -> SignedMoney {
  claim if cost >= 0 and 0 <= part <= whole { 0 <= result <= cost }
  claim if cost >= 0 and 0 < part == whole { result == cost }

  if whole <= 0 { return 0 }
  SignedMoney.units((2 * cost.units * part.units + whole.units) / (2 * whole.units))
}

pub fn share_by_weight(cost: Money, part: Weight, whole: Weight) -> Money {
  proved require part <= whole and whole > 0
  claim never panics
  claim result == rounded_share(cost, part, whole)

  SignedMoney(cost).mul_div(part.units, whole.units, :half_up) else never
}

// Whether this is written as a number, even one that's too large or has too many decimals.
pub fn is_number(text: Str) -> Bool {
  is_plain_number(text) and text.count(".") <= 1 and text.bytes.any(byte => byte.is_digit())
}

// The library also reads signs and exponents, which on a cutting sheet can only be typing slips.
fn is_plain_number(text: Str) -> Bool { text.bytes.all(byte => byte.is_digit() or byte == '.') }

test "plain numbers are read exactly" {
  expect read_weight("12") == 12 and read_weight(".5") == 0.5 and read_weight("0.001") == 0.001
  expect read_money("0") == 0 and read_money("944.88") == 944.88 and read_money("1.500") == 1.5
}

test "a number is never rounded" {
  expect read_weight("1.0005") is none
  expect read_money("1.005") is none
}

test "anything else is refused" {
  text = each("", ".", "-1", "+1", "1e3", "1,200", "1.2.3", "1 2", "$5", "99999999999999999999")
  expect read_weight(text) is none and read_money(text) is none
}

test "what is printed reads back the same" (weight: Weight, money: Money) {
  expect read_weight("{weight}") == weight and read_money("{money}") == money
}
