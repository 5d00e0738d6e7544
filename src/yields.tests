import ./samples { line_of, number }
import ./solver

fn tally_of(network: Network) -> Tally {
  :steady(flows) = solver.settle(network) else panic("the network has no trap")
  Tally.new(network, flows)
}

// One machine sends these fractions round again, to bin 2 and to bin 3.
fn sorted(rate: Str, again: Str, kept: Str, lost: Str) -> Tally {
  tally_of(line_of(1, [(0, 1, rate), (1, 1, again), (1, 2, kept), (1, 3, lost)]))
}

test "recovery is out of the supply, and not out of what the machine handles" {
  tally = sorted("10", "0.5", "0.4", "0.1")
  expect tally.inflow(1) == number("20") and tally.on_belt(1) == number("10")
  expect recovery([tally], 2, Set.of([0])) == number("0.8")
    and recovery([tally], 3, Set.of([0])) == number("0.2")
  expect tally.supply() == number("10") and tally.binned() == number("10")
}

test "the supply is that of all the feeds, and a bin holds what all its belts bring" {
  tally = tally_of(line_of(1, [(0, 1, "6"), (0, 2, "2"), (1, 2, "0.5"), (1, 3, "0.5")]))
  expect recovery([tally], 2, Set.of([0])) == number("5/8")
}

test "purity is out of all that the bin holds" {
  tallies = [
    sorted("10", "0.5", "0.4", "0.1"),
    sorted("3", "0", "1/3", "2/3"),
    sorted("1", "0", "1", "0"),
  ]
  expect content(tallies, bin: 2, materials: Set.of([0])) == number("8/10")
  expect content(tallies, bin: 3, materials: Set.of([1])) == number("2/4")
  expect content(tallies, bin: 3, materials: Set.of([2])) == number("0")
}

test "an empty bin has no purity, and a material with no supply has no recovery" {
  expect content([sorted("1", "0", "1", "0")], bin: 3, materials: Set.of([0])) is none
  expect recovery([sorted("0", "0", "1", "0")], bin: 2, materials: Set.of([0])) is none
}

test "several materials count by their amounts, and one with no supply changes nothing" {
  tallies = [
    sorted("10", "0.5", "0.4", "0.1"),
    sorted("3", "0", "1/3", "2/3"),
    sorted("1", "0", "1", "0"),
    sorted("0", "0", "1", "0"),
    sorted("0", "0", "0", "1"),
  ]
  expect content(tallies, bin: 2, materials: Set.of([1, 3, 0])) == number("9/10")
  expect recovery(tallies, bin: 2, materials: Set.of([1, 3, 0])) == number("9/13")
  expect recovery(tallies, bin: 2, materials: Set.of([3, 4])) is none
}
