// Exact fractions of any size, which are never negative.
//
// Every quantity in the program is one of these. A float can't tell a loop that lets out one part
// in 10^20 from a loop that lets out nothing.
import big { Nat }
import system

part proofs/ratio

// Every fraction is made in lowest terms, so `==` compares values.
pub type Ratio { pub readonly numerator: Nat, pub readonly denominator: Nat }
  claim @denominator.value() > 0

// Whether this is the same number as `numerator / denominator`.
pub spec fn Ratio.equals(self, numerator: Int, denominator: Int) -> Bool {
  @numerator.value() * denominator == numerator * @denominator.value()
}

// A fraction as it's worked at school, with nothing canceled. Claims use it to say what's right.
pub spec data Fraction { top: Int, bottom: Int }

pub spec fn Ratio.exact(self) -> Fraction {
  Fraction { top: @numerator.value(), bottom: @denominator.value() }
}

// A bottom of 0 is ruled out, since 0/0 would pass for any number.
pub spec fn Ratio.is_exactly(self, fraction: Fraction) -> Bool {
  fraction.bottom > 0 and @equals(fraction.top, fraction.bottom)
}

pub spec fn Ratio.is_above(self, other: Ratio) -> Bool { @exact().minus(other.exact()).top > 0 }

pub spec fn Fraction.plus(self, other: Fraction) -> Fraction {
  Fraction { top: @top * other.bottom + other.top * @bottom, bottom: @bottom * other.bottom }
}

pub spec fn Fraction.minus(self, other: Fraction) -> Fraction {
  Fraction { top: @top * other.bottom - other.top * @bottom, bottom: @bottom * other.bottom }
}

pub spec fn Fraction.times(self, other: Fraction) -> Fraction {
  Fraction { top: @top * other.top, bottom: @bottom * other.bottom }
}

pub spec fn Fraction.over(self, other: Fraction) -> Fraction {
  Fraction { top: @top * other.bottom, bottom: @bottom * other.top }
}

pub spec fn exact_sum(terms: [Fraction]) -> Fraction {
  last = terms.last() else return Fraction { top: 0, bottom: 1 }
  exact_sum(terms[..terms.size - 1]).plus(last)
}

// The sum of just the terms at these positions.
pub spec fn sum_at(terms: [Fraction], positions: [Size]) -> Fraction {
  exact_sum(terms_at(terms, positions))
}

pub spec fn terms_at(terms: [Fraction], positions: [Size]) -> [Fraction] {
  positions.map(at => terms.get(at) else Fraction { top: 0, bottom: 1 })
}

pub fn Ratio.whole(number: u64) -> Ratio {
  claim result.numerator.value() == number, result.denominator.value() == 1

  Ratio { numerator: Nat.from_u64(number), denominator: Nat.from_u64(1) }
}

// Returns none if the denominator is 0.
pub fn Ratio.of(numerator: Nat, denominator: Nat) -> Ratio? {
  claim (result is none) == (denominator.value() == 0)
  claim if result is some(ratio) { ratio.equals(numerator.value(), denominator.value()) }

  if denominator.is_zero() { return none }
  in_lowest_terms(numerator, denominator)
}

fn in_lowest_terms(numerator: Nat, denominator: Nat) -> Ratio {
  proved require denominator.value() > 0
  claim result.equals(numerator.value(), denominator.value())

  common = numerator.gcd(denominator)
  Ratio {
    numerator: divide_exactly(numerator, common),
    denominator: divide_exactly(denominator, common),
  }
}

pub fn divide_exactly(multiple: Nat, factor: Nat) -> Nat {
  claim factor.value() > 0, result.value() * factor.value() == multiple.value()

  division = multiple.div_rem(factor) else panic("a factor isn't 0")
  if not division.remainder.is_zero() { panic("a factor leaves no remainder") }
  take division.quotient
}

pub fn Ratio.is_zero(self) -> Bool { @numerator.is_zero() }

// Returns a number below 0, 0 or above 0, as this is less than `other`, equal to it or more.
pub fn Ratio.compare(self, other: Ratio) -> Int {
  claim result.sign() == @exact().minus(other.exact()).top.sign()

  @numerator.mul(other.denominator).compare(other.numerator.mul(@denominator))
}

// Finding common factors is what takes the time, so `add` and `mul` look for them before the
// numbers grow (Knuth, The Art of Computer Programming, 4.5.1). The result is in lowest terms.
pub fn Ratio.add(self, other: Ratio) -> Ratio {
  claim result.is_exactly(@exact().plus(other.exact()))

  common = @denominator.gcd(other.denominator)
  only_mine = divide_exactly(@denominator, common)
  only_theirs = divide_exactly(other.denominator, common)
  total = in_lowest_terms(@numerator.mul(only_theirs).add(other.numerator.mul(only_mine)), common)
  Ratio {
    numerator: total.numerator,
    denominator: total.denominator.mul(only_mine).mul(only_theirs),
  }
}

// Returns none if `other` is the larger.
pub fn Ratio.checked_sub(self, other: Ratio) -> Ratio? {
  spec exact = @exact().minus(other.exact())
  claim if result is some(left) { left.is_exactly(exact) } else { exact.top < 0 }

  difference = try @numerator.mul(other.denominator).checked_sub(other.numerator.mul(@denominator))
  in_lowest_terms(difference, @denominator.mul(other.denominator))
}

pub fn Ratio.mul(self, other: Ratio) -> Ratio {
  claim result.is_exactly(@exact().times(other.exact()))

  left = in_lowest_terms(@numerator, other.denominator)
  right = in_lowest_terms(other.numerator, @denominator)
  Ratio {
    numerator: left.numerator.mul(right.numerator),
    denominator: left.denominator.mul(right.denominator),
  }
}

// Returns none if `divisor` is 0.
pub fn Ratio.checked_div(self, divisor: Ratio) -> Ratio? {
  claim (result is none) == divisor.is_zero()
  claim if result is some(quotient) { quotient.is_exactly(@exact().over(divisor.exact())) }

  Ratio.of(@numerator.mul(divisor.denominator), @denominator.mul(divisor.numerator))
}

pub fn sum(ratios: [Ratio]) -> Ratio {
  claim result.is_exactly(exact_sum(ratios.map(ratio => ratio.exact())))

  var total = Ratio.whole(0)
  for i, ratio in ratios {
    invariant total.is_exactly(exact_sum(ratios[..i].map(done => done.exact())))

    // The first term is the whole sum so far.
    prove if i == 0 {
      exact_sum(ratios[..i + 1].map(done => done.exact())) == ratio.exact()
    }

    // Many sums have just one term, and adding that to 0 would look for common factors again.
    total = if i == 0 { ratio } else { total.add(ratio) }
  }

  total
}

// The number that a text stands for. It's none if the text isn't a number.
pub spec fn written(text: Str) -> Fraction? {
  if text.cut('/') is (above, some(below)) {
    if not is_digits(above) or not is_digits(below) or value_of_digits(below, 10) == 0 {
      return none
    }

    return Fraction { top: value_of_digits(above, 10), bottom: value_of_digits(below, 10) }
  }

  (whole, after_point) = text.cut('.')
  decimals = after_point else ""
  if not is_digits(whole + decimals) { return none }
  Fraction { top: value_of_digits(whole + decimals, 10), bottom: big.power(10, decimals.size) }
}

pub spec fn is_digits(text: [u8]) -> Bool {
  text.size > 0 and every c in text { '0' <= c <= '9' }
}

// Reads a number such as 12, 0.25, .25 or 1/3, with any number of digits.
pub fn parse(text: Str) -> Ratio? {
  claim (result is none) == (written(text) is none)
  claim if result is some(number) and written(text) is some(exact) { number.is_exactly(exact) }

  if text.cut('/') is (above, some(below)) {
    return Ratio.of(try parse_digits(above), try parse_digits(below))
  }

  (whole, after_point) = text.cut('.')
  decimals = after_point else ""
  Ratio.of(try parse_digits("{whole}{decimals}"), Nat.from_u64(10).pow(decimals.size))
}

fn parse_digits(digits: Str) -> Nat? { Nat.parse_decimal(digits, system.no_limit) }
