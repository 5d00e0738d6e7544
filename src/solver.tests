import ./samples { Sketch, line_of, number }

// What each belt carries per hour.
fn rates(network: Network) -> List<Ratio> {
  :steady(flows) = settle(network) else panic("the network has no trap")
  flows.parts.map(part => Ratio.of(part, flows.scale) else panic("the scale isn't 0"))
}

fn numbers(texts: [Str]) -> List<Ratio> { texts.map(text => number(text)) }

test "a line with no loop splits its feed" {
  network = line_of(1, [(0, 1, "10"), (1, 2, "0.7"), (1, 3, "0.3")])
  expect rates(network) == numbers(["10", "7", "3"])
}

// Machine 1 takes in x = 10 + 0.8 * 0.25 * x, so x is 12.5.
test "material that comes round again is counted on each pass" {
  network = line_of(2, [(0, 1, "10"), (1, 2, "0.8"), (1, 3, "0.2"), (2, 1, "0.25"), (2, 4, "0.75")])
  expect rates(network) == numbers(["10", "10", "2.5", "2.5", "7.5"])
}

test "a loop that lets out 4 parts in 10^401 gets the exact answer" {
  nines = "9".repeat(400)
  zeros = "0".repeat(400)
  network = line_of(2, [
    (0, 1, "4"),
    (1, 2, "1"),
    (2, 1, "0.{nines}6"),
    (2, 3, "0.{zeros}1"),
    (2, 4, "0.{zeros}3"),
  ])
  expect rates(network) == numbers(["4", "1{zeros}0", "{nines}6", "1", "3"])
}

test "a closed loop that nothing reaches stays empty" {
  network = line_of(3, [(0, 1, "5"), (1, 2, "0"), (1, 4, "1"), (2, 3, "1"), (3, 2, "1")])
  expect rates(network) == numbers(["5", "0", "5", "0", "0"])
}

test "a trap is refused, however little reaches it" {
  network = line_of(2, [(0, 1, "5"), (1, 2, "0.000000001"), (1, 3, "0.999999999"), (2, 2, "1")])
  expect settle(network) is :trapped([_])
}

fn to_float(numerator: Nat, denominator: Nat) -> F64 {
  numerator.to_integer().divide_to_float(denominator.to_integer()) else panic("it's finite")
}

// Starts the plant empty, and lets it run. Returns what each belt carries in the last pass.
fn run_plant(network: Network, passes: Int) -> List<F64> {
  amounts = network.belts.map(belt => to_float(belt.amount.numerator, belt.amount.denominator))
  var carried = List.filled(amounts.size, 0.0), input = List.filled(network.stations.size, 0.0)
  for _ in 0..passes {
    for edit amount in input { amount = 0.0 }
    for b, belt in network.belts { input[belt.to] += carried[b] }
    for b, belt in network.belts {
      carried[b] = if belt.from == 0 { amounts[b] } else { amounts[b] * input[belt.from] }
    }
  }

  carried
}

test "agrees with a plant that's left running" (sketch: Sketch) {
  network = sketch.network()

  // The slowest loop that a sketch can have takes some 400 passes to lose two thirds of its load.
  carried = run_plant(network, 12_000)
  match settle(network) {
    :steady(flows) => for b, part in flows.parts {
      expect (to_float(part, flows.scale) - carried[b]).abs() < 1e-6
    }
    // A trap goes on filling.
    :trapped(_) => expect run_plant(network, 12_600).sum() > carried.sum() + 1.0
  }
}
