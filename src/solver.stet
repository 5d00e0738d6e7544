// Works out one material's steady flow, exactly.
//
// It doesn't send the material round again and again, which would take as long as the slowest loop
// does to drain. It takes the machines out of the network one at a time, and joins each one's
// sources straight to its targets. That's Gaussian elimination on a sparse matrix.
import big { Nat }
import ./network { Flows, Network, steady_flow_is_conserved }
import ./ratio { Ratio }
import ./traps { Trap }

pub type Outcome = steady(Flows) | trapped(List<Trap>)

pub fn settle(network: Network) -> Outcome {
  claim if result is :steady(flows) {
    network.is_steady(flows) and network.supply(flows) == network.binned(flows)
  }

  claim if result is :trapped(found) {
    found.size > 0 and every trap in found {
      traps.is_real(network, trap) and traps.is_one_loop(network, trap.machines)
    }
  }

  found = traps.find(network)
  if not found.is_empty() { return :trapped(found) }

  flows = belt_flows(network, throughputs(network))
  if not network.accepts(flows) { panic("a network with no trap has a steady flow") }
  proof steady_flow_is_conserved(network, flows)
  :steady(flows)
}

// The links among the stations that are still in the network. `shares[a][b]` is how much reaches b
// for each unit that passes through a, directly or by way of machines that have been taken out.
type Links { shares: List<Map<Int, Ratio>>, sources: List<Set<Int>> }

// A machine's throughput is the sum of each source's throughput times its factor.
type Equation { machine: Int, factors: List<(Int, Ratio)> }

fn Links.of(network: Network) -> Links {
  var links = Links {
    shares: List.filled(network.stations.size, Map<Int, Ratio>()),
    sources: List.filled(network.stations.size, Set<Int>()),
  }

  for belt in network.belts {
    if network.stations[belt.to] == :machine and not belt.amount.is_zero() {
      links.add(belt.from, belt.to, belt.amount)
    }
  }

  links
}

fn Links.add(edit self, from: Int, to: Int, share: Ratio) {
  edit total = @shares[from].get_or_insert(to, Ratio.whole(0))
  total = total.add(share)
  @sources[to].add(from)
}

// How many links it may add to take this machine out.
fn Links.cost_to_remove(self, machine: Int) -> Int {
  @sources[machine].size * @shares[machine].size
}

fn Links.remove(edit self, machine: Int) -> Equation {
  returning = @shares[machine].swap_remove(machine) else Ratio.whole(0)
  escaping = Ratio.whole(1).checked_sub(returning) else panic("fractions add up to 1")
  @sources[machine].swap_remove(machine)

  targets = replace(edit @shares[machine], Map())
  for target, _ in targets { @sources[target].swap_remove(machine) }

  var factors = List<(Int, Ratio)>()
  for source in replace(edit @sources[machine], Set()) {
    share = @shares[source].swap_remove(machine) else panic("a source has a share")

    // What arrives passes through 1 / escaping times. If nothing escapes, this is a closed loop.
    // It isn't a trap, so none of the material reaches it, and its throughput is 0.
    factor = share.checked_div(escaping) else continue
    for target, onward in targets { @add(source, target, factor.mul(onward)) }
    factors.push((source, factor))
  }

  Equation { machine, factors }
}

// Returns what each station's belts are a multiple of: a machine's whole input, or 1 for a feed.
fn throughputs(network: Network) -> List<Ratio> {
  var links = Links.of(network), machines = List<Int>(), equations = List<Equation>()
  for station, kind in network.stations {
    if kind == :machine { machines.push(station) }
  }

  // Any order gives the same answer, but taking the cheapest first keeps the links few.
  while machines.find_min_by(machine => links.cost_to_remove(machine)) is some(cheapest) {
    equations.push(links.remove(machines.swap_remove(cheapest)))
  }

  // An equation names only feeds, and machines that were taken out after its own.
  var known = network.stations.map(kind => Ratio.whole(if kind == :feed { 1 } else { 0 }))
  for equation in reverse equations {
    terms = equation.factors.map(((source, factor)) => known[source].mul(factor))
    known[equation.machine] = ratio.sum(terms)
  }

  known
}

fn belt_flows(network: Network, throughput: [Ratio]) -> Flows {
  rates = network.belts.map(belt => throughput[belt.from].mul(belt.amount))

  // This is the least common multiple of their denominators.
  var scale = Nat.from_u64(1)
  for rate in rates {
    scale = scale.mul(ratio.divide_exactly(rate.denominator, rate.denominator.gcd(scale)))
  }

  parts = rates.map(rate => rate.numerator.mul(ratio.divide_exactly(scale, rate.denominator)))
  Flows { parts, scale }
}
