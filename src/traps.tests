import ./samples { Sketch, line_of }

fn trapping_machines(network: Network) -> List<List<Int>> {
  find(network).map(trap => trap.machines.keys())
}

// Machine 1 sends half to a bin, and half to machines 2 and 3, which feed each other.
fn half_trapped() -> Network {
  line_of(3, [(0, 1, "5"), (1, 4, "0.5"), (1, 3, "0.5"), (2, 3, "1"), (3, 2, "1"), (3, 4, "0")])
}

test "names the loop and the way into it, and ignores an outlet that takes nothing" {
  expect find(half_trapped()) == [Trap { machines: Set.of([2, 3]), route: [0, 2] }]
}

test "finds each separate trap, even of one machine" {
  network = line_of(3, [(0, 1, "5"), (1, 3, "0.5"), (1, 2, "0.5"), (2, 2, "1"), (3, 3, "1")])
  expect trapping_machines(network) == [[2], [3]]
}

test "a loop that drains very slowly is no trap" {
  nines = "9".repeat(400)
  zeros = "0".repeat(399)
  expect find(line_of(1, [(0, 1, "5"), (1, 1, "0.{nines}"), (1, 2, "0.{zeros}1")])) == []
}

test "a closed loop that nothing reaches is no trap" {
  expect find(line_of(2, [(0, 1, "5"), (1, 2, "0"), (1, 3, "1"), (2, 2, "1")])) == []
  expect find(line_of(1, [(0, 1, "0"), (1, 1, "1")])) == []
}

test "the check refuses a false trap" {
  (machines, route): (List<Int>, List<Int>) = each(
    ([1, 2, 3], [0]),     // Machine 1 has a way out.
    ([1, 2, 3, 4], [0]),  // Station 4 is a bin.
    ([2, 3], [2]),        // The route doesn't start at a feed.
    ([2, 3], [0, 3]),     // It has a gap.
    ([2, 3], [0]),        // It stops short.
    ([2, 3], []),
  )
  expect not is_real(half_trapped(), Trap { machines: Set.of(machines), route })
}

test "the check refuses a group that's more than one loop" {
  // Machine 1 leads into two loops: that of 2 and 3, and that of 4 alone.
  network = line_of(4, [
    (0, 1, "5"),
    (1, 2, "0.5"),
    (1, 4, "0.5"),
    (2, 3, "1"),
    (3, 2, "1"),
    (3, 1, "0"),
    (4, 4, "1"),
  ])
  expect all_lead_to_each_other(network, Set.of([2, 3]))
  expect all_lead_to_each_other(network, Set.of([4]))

  machines: List<Int> = each([1, 2, 3, 4], [2, 3, 4, 1], [2, 3, 4], [4, 2, 3])
  expect is_real(network, Trap { machines: Set.of(machines), route: [0, 1] })
  expect not all_lead_to_each_other(network, Set.of(machines))
}

// The stations that material at `start` can get to, in order.
fn reachable_from(network: Network, start: Int) -> List<Int> {
  var reached: List<Int> = [start]
  for _ in network.stations {
    for belt in network.belts {
      if reached.has(belt.from) and not belt.amount.is_zero() { reached.push_unique(belt.to) }
    }
  }

  reached.sorted()
}

test "a machine is named if material reaches it and can always come back" (sketch: Sketch) {
  network = sketch.network()
  var expected = List<List<Int>>()
  for station in reachable_from(network, 0) {
    onward = reachable_from(network, station)
    always_returns = onward.all(next => reachable_from(network, next).has(station))
    if network.stations[station] == :machine and always_returns { expected.push_unique(onward) }
  }

  expect trapping_machines(network) == expected
}
