// Writes exact numbers for people. This is the only place where anything is rounded.
import big { Nat }
import ./ratio { Ratio }

// Only an exact 0 is written as 0. A trace is written as in "<0.001".
pub fn amount(value: Ratio, decimals: u8) -> Text {
  if value.is_zero() { return "0" }
  units = rounded(value, units_in_one(decimals))
  if units.is_zero() {
    "<{with_point(Nat.from_u64(1), decimals)}"
  } else {
    with_point(units, decimals)
  }
}

// Only the whole is written as 100%. Nearly all of it is written as in ">99.999%".
pub fn percent(share: Ratio, decimals: u8) -> Text {
  hundred = Nat.from_u64(100).mul(units_in_one(decimals))
  if share.numerator.compare(share.denominator) < 0 and rounded(share, hundred) == hundred {
    just_under = hundred.checked_sub(Nat.from_u64(1)) else panic("100 is more than 1")
    return ">{with_point(just_under, decimals)}%"
  }

  "{amount(share.mul(Ratio.whole(100)), decimals)}%"
}

fn units_in_one(decimals: u8) -> Nat { Nat.from_u64(10).pow(decimals) }

// Returns the whole number that's nearest to `value * factor`. A half goes up.
fn rounded(value: Ratio, factor: Nat) -> Nat {
  spec error = result.value() * value.denominator.value() - value.numerator.value() * factor.value()
  claim -value.denominator.value() < 2 * error <= value.denominator.value()

  division =
    value.numerator.mul(factor).div_rem(value.denominator) else panic("a denominator isn't 0")
  is_half_or_more = division.remainder.add(division.remainder).compare(value.denominator) >= 0
  division.quotient.add(Nat.from_u64(if is_half_or_more { 1 } else { 0 }))
}

fn with_point(units: Nat, decimals: u8) -> Text {
  var digits = units.decimal().pad_start(Int(decimals) + 1, '0')
  if decimals > 0 { digits.insert(digits.size - decimals, ".") }
  digits
}
