// Writes exact numbers for people. This is the only place where anything is rounded.
import big { Nat }
import ./ratio { Fraction, Ratio, is_digits }

part proofs/figures

// Reads a figure back, in units of its last place. It's none unless it has just that many decimals.
pub spec fn units_shown(text: [u8], decimals: Int) -> Int? {
  point = text.size - decimals - 1
  if decimals > 0 and (point < 1 or text[point] != '.') { return none }
  digits = if decimals > 0 { text[..point] + text[point + 1..] } else { text }
  if is_digits(digits) { value_of_digits(digits, 10) } else { none }
}

// Whether the text is a sign such as '<', and then a figure of so many units.
pub spec fn shows_bound(text: [u8], sign: u8, units: Int, decimals: Int) -> Bool {
  text.first() == sign and units_shown(text[1..], decimals) == units
}

// Whether `value` rounds to so many units of its last place. A half goes up.
pub spec fn rounds_to(value: Fraction, units: Int, decimals: Int) -> Bool {
  error = units * value.bottom - value.top * big.power(10, decimals)
  -value.bottom < 2 * error <= value.bottom
}

pub spec fn shows(text: [u8], value: Fraction, decimals: Int) -> Bool {
  if value.top == 0 {
    text == "0"
  } else if rounds_to(value, 0, decimals) {
    shows_bound(text, '<', 1, decimals)
  } else {
    units_shown(text, decimals) is some(units) and rounds_to(value, units, decimals)
  }
}

// Only an exact 0 is written as 0. A trace is written as in "<0.001".
pub fn amount(value: Ratio, decimals: u8) -> Text {
  claim shows(result, value.exact(), decimals)

  // A trace is never shown as nothing.
  claim if result == "0" or units_shown(result, decimals) == 0 { value.is_zero() }

  if value.is_zero() { return "0" }
  nonzero_amount(rounded(value, units_in_one(decimals)), decimals)
}

// Whether `value` has so many whole units of its last place, and not one more.
pub spec fn rounds_down_to(value: Fraction, units: Int, decimals: Int) -> Bool {
  0 <= value.top * big.power(10, decimals) - units * value.bottom < value.bottom
}

// This is like `amount`, but is never above the value.
pub fn amount_rounded_down(value: Ratio, decimals: u8) -> Text {
  claim if value.is_zero() {
    result == "0"
  } else if rounds_down_to(value.exact(), 0, decimals) {
    shows_bound(result, '<', 1, decimals)
  } else {
    units_shown(result, decimals) is some(units) and rounds_down_to(value.exact(), units, decimals)
  }

  if value.is_zero() { return "0" }
  division = value.numerator.mul(units_in_one(decimals)).div_rem(value.denominator)
    else panic("a denominator isn't 0")
  nonzero_amount(division.quotient, decimals)
}

// Writes an amount that wasn't 0 before it was rounded to `units`.
fn nonzero_amount(units: Nat, decimals: u8) -> Text {
  if units.is_zero() {
    "<{with_point(Nat.from_u64(1), decimals)}"
  } else {
    with_point(units, decimals)
  }
}

// Only the whole is written as 100%. Nearly all of it is written as in ">99.999%".
pub fn percent(share: Ratio, decimals: u8) -> Text {
  spec figure = result.bytes[..result.size - 1]
  spec exact = share.exact().times(Fraction { top: 100, bottom: 1 })
  spec all_units = 100 * big.power(10, decimals)
  spec is_part = share.numerator.value() < share.denominator.value()
  claim result.bytes.last() == '%'
  claim if is_part and rounds_to(exact, all_units, decimals) {
    shows_bound(figure, '>', all_units - 1, decimals)
  } else {
    shows(figure, exact, decimals)
  }

  // A trace is never shown as nothing, and nearly all is never shown as 100%.
  claim if figure == "0" or units_shown(figure, decimals) == 0 { share.is_zero() }
  claim if is_part and units_shown(figure, decimals) is some(units) { units < all_units }

  hundred = Nat.from_u64(100).mul(units_in_one(decimals))
  nearest = rounded(share, hundred)
  proof rounds_one_way(exact, nearest.value(), all_units, decimals)
  prove if is_part { nearest.value() <= all_units }
  if share.numerator.compare(share.denominator) < 0 and nearest.compare(hundred) == 0 {
    just_under = hundred.checked_sub(Nat.from_u64(1)) else panic("100 is more than 1")
    return ">{with_point(just_under, decimals)}%"
  }

  percentage = share.mul(Ratio.whole(100))
  digits = amount(percentage, decimals)
  proof shows_either_form(digits, percentage, exact, decimals)
  proof rounds_one_way(exact, nearest.value(), units_shown(digits, decimals) else 0, decimals)
  text = "{digits}%"
  prove text.bytes[..text.size - 1] == digits.bytes
  text
}

fn units_in_one(decimals: u8) -> Nat { Nat.from_u64(10).pow(decimals) }

// Returns the whole number that's nearest to `value * factor`. A half goes up.
fn rounded(value: Ratio, factor: Nat) -> Nat {
  spec error = result.value() * value.denominator.value() - value.numerator.value() * factor.value()
  claim -value.denominator.value() < 2 * error <= value.denominator.value()

  division =
    value.numerator.mul(factor).div_rem(value.denominator) else panic("a denominator isn't 0")
  is_half_or_more = division.remainder.add(division.remainder).compare(value.denominator) >= 0
  division.quotient.add(Nat.from_u64(if is_half_or_more { 1 } else { 0 }))
}

fn with_point(units: Nat, decimals: u8) -> Text {
  claim units_shown(result, decimals) == units.value()

  proof zeros_add_nothing(units.value(), Int(decimals) + 1)
  var digits = units.decimal().pad_start(Int(decimals) + 1, '0')
  if decimals > 0 { digits.insert(digits.size - decimals, ".") }
  digits
}
