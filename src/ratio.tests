type Divisor = u16 where it > 0

fn fraction(numerator: u64, denominator: u64) -> Ratio? {
  Ratio.of(Nat.from_u64(numerator), Nat.from_u64(denominator))
}

test "arithmetic agrees with the school rules" (p: u16, q: Divisor, r: u16, s: Divisor) {
  (a, b, c, d) = (u64(p), u64(q), u64(r), u64(s))
  left = fraction(a, b) else panic("b isn't 0")
  right = fraction(c, d) else panic("d isn't 0")

  expect left.add(right) == fraction(a * d + c * b, b * d)
  expect left.mul(right) == fraction(a * c, b * d)
  expect left.checked_div(right) == fraction(a * d, b * c)
  expect left.checked_sub(right)
    == if a * d < c * b { none } else { fraction(a * d - c * b, b * d) }
}

// The values are proved, but not that `gcd` is right, or that a result is in lowest terms.
test "long results are in lowest terms" (factors: [[u64; 2]; 6]) {
  numbers = factors.map(limbs => Nat.from_limbs(limbs).add(Nat.from_u64(1)))
  [a, b, c, d, common, crossed] = numbers else panic("there are six")
  left = Ratio.of(a.mul(crossed), b.mul(common)) else panic("no factor is 0")
  right = Ratio.of(c, d.mul(common).mul(crossed)) else panic("no factor is 0")

  for answer in [left, right, left.add(right), left.mul(right)] {
    expect euclid(answer.numerator, answer.denominator) == Nat.from_u64(1)
  }

  expect left.add(right).checked_sub(right) == left
  expect left.mul(right).checked_div(right) == left
}

fn euclid(a: Nat, b: Nat) -> Nat {
  division = a.div_rem(b) else return a
  euclid(b, division.remainder)
}

test "equal values are ==" {
  expect fraction(6, 8) == fraction(3, 4)
  expect fraction(0, 8) == Ratio.whole(0)
  expect fraction(1, 0) is none
}

test "reads whole numbers, decimals and fractions" {
  expect parse("12") == Ratio.whole(12)
  expect parse("0.1") == fraction(1, 10)
  expect parse("12.") == Ratio.whole(12)
  expect parse(".25") == fraction(1, 4)
  expect parse("007.500") == fraction(15, 2)
  expect parse("2/6") == fraction(1, 3)
}

test "keeps every digit of a very long number" {
  zeros = "0".repeat(6000)
  tiny = parse("0.{zeros}1") else panic("it's a number")
  expect Ratio.whole(1).checked_div(tiny) == parse("1{zeros}0")
}

test "refuses what isn't a number of 0 or more" {
  text =
    each("", ".", "-1", "+1", "1.-2", "1.2.3", "1/0", "1/", "/2", "1/2/3", "0.5/2", "1e3", "nan")
  expect parse(text) is none
}
