part of figures

proof fn zeros_add_nothing(number: Int, width: Int) {
  require number >= 0
  claim value_of_digits(decimal(number).pad_start(width, '0'), 10) == number
  claim is_digits(decimal(number).pad_start(width, '0'))
}

proof fn rounds_one_way(value: Fraction, units: Int, other: Int, decimals: Int) {
  require rounds_to(value, units, decimals)
  claim rounds_to(value, other, decimals) == (other == units)
}

// A figure doesn't depend on what has been canceled in its value.
proof fn shows_either_form(text: [u8], ratio: Ratio, value: Fraction, decimals: Int) {
  require ratio.is_exactly(value), shows(text, ratio.exact(), decimals)
  claim shows(text, value, decimals)

  rounds_in_either_form(ratio, value, 0, decimals)
}

proof fn rounds_in_either_form(ratio: Ratio, value: Fraction, units: Int, decimals: Int) {
  require ratio.is_exactly(value)
  claim rounds_to(ratio.exact(), units, decimals) == rounds_to(value, units, decimals)
}
