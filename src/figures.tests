import ./samples { number }

test "an amount is rounded to the nearest, and a half goes up" {
  expect amount(number("2/3"), 3) == "0.667"
  expect amount(number("1.0005"), 3) == "1.001"
  expect amount(number("1.00049999999999999999999"), 3) == "1.000"
  expect amount(number("9.9996"), 3) == "10.000"
  expect amount(number("2.5"), 0) == "3"
  expect amount(number("100000000000000000000000.25"), 1) == "100000000000000000000000.3"
}

test "a trace isn't shown as nothing" {
  expect amount(number("0"), 3) == "0"
  expect amount(number("0.00049"), 3) == "<0.001"
  expect amount(number("0.0005"), 3) == "0.001"
  expect amount(number("0.4"), 0) == "<1"
  expect percent(number("0"), 2) == "0%"
  expect percent(number("0.000001"), 2) == "<0.01%"
}

test "nearly all isn't shown as all" {
  expect percent(number("1"), 2) == "100.00%"
  expect percent(number("0.99995"), 2) == ">99.99%"
  expect percent(number("0.99994"), 2) == "99.99%"
  expect percent(number("0.999"), 0) == ">99%"
  expect percent(number("1/3"), 2) == "33.33%"
}

test "a number with that many decimals is written as it was read" (whole: u32, thousandths: u16) {
  text = "{Int(whole) + 1}.{(Int(thousandths) % 1000).zero_pad(3)}"
  expect amount(number(text), 3) == text
}

test "an amount that's rounded down is never above its value, and a trace still shows" {
  expect amount_rounded_down(number("2/3"), 3) == "0.666"
  expect amount_rounded_down(number("9.99999999999999999999999"), 3) == "9.999"
  expect amount_rounded_down(number("10"), 3) == "10.000"
  expect amount_rounded_down(number("0.001"), 3) == "0.001"
  expect amount_rounded_down(number("0.0009"), 3) == "<0.001"
  expect amount_rounded_down(number("0.9"), 0) == "<1"
  expect amount_rounded_down(number("0"), 3) == "0"
}
