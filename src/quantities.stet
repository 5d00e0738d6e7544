// The kinds of number in a layout file, and how each may be written.
import ./ratio { Fraction, Ratio }

pub table Quantity | description: Str                                   | advice: Str? {
  rate             | "an amount per hour, such as 2.5"                  | none
  fraction         | "a fraction from 0 to 1, such as 0.25, 25% or 1/4" | none
  bin_limit        | "a share from 0% to 100%"                          | percent_advice
}

const percent_advice = "write a percentage, with its %, or a fraction such as 1/20"

// The number that a text stands for. All but a rate may end in %, and are at most 1. A bin's limit
// with no % or / could be a percentage whose % was forgotten, so it has to be zero.
pub spec fn written_number(text: Str, quantity: Quantity) -> Fraction? {
  if quantity == :rate { return ratio.written(text) }
  fraction = if text.ends_with("%") {
    (try ratio.written(text[..text.size - 1])).over(Fraction { top: 100, bottom: 1 })
  } else {
    try ratio.written(text)
  }

  is_marked = text.ends_with("%") or text.has('/')
  if quantity == :bin_limit and not is_marked and fraction.top != 0 { return none }
  if fraction.top <= fraction.bottom { fraction } else { none }
}

pub fn read_number(text: Str, quantity: Quantity) -> Ratio? {
  spec written = written_number(text, quantity)
  claim (result is none) == (written is none)
  claim if result is some(number) and written is some(exact) { number.is_exactly(exact) }

  match (quantity, text.strip_suffix("%")) {
    (:rate, _) => ratio.parse(text)
    (:fraction | :bin_limit, some(digits)) => read_percentage(digits)
    (:fraction, none) => read_fraction(text)
    (:bin_limit, none) => read_limit_without_percent(text)
  }
}

// Without a /, this could be a percentage whose % was forgotten. Only zero is the same either way.
fn read_limit_without_percent(text: Str) -> Ratio? {
  share = try read_fraction(text)
  if text.has('/') or share.is_zero() { share } else { none }
}

fn read_fraction(text: Str) -> Ratio? {
  fraction = try ratio.parse(text)
  proof ratio.over_one_in_either_form(fraction, ratio.written(text) else fraction.exact())
  at_most_one(fraction)
}

fn read_percentage(digits: Str) -> Ratio? {
  (percentage, hundred) = (try ratio.parse(digits), Ratio.whole(100))
  fraction = percentage.checked_div(hundred) else panic("100 isn't 0")
  spec top = ratio.written(digits) else percentage.exact()
  proof ratio.quotients_agree(percentage, hundred, top, hundred.exact())
  proof ratio.over_one_in_either_form(fraction, top.over(hundred.exact()))
  at_most_one(fraction)
}

fn at_most_one(take fraction: Ratio) -> Ratio? {
  if fraction.numerator.compare(fraction.denominator) <= 0 { fraction } else { none }
}
