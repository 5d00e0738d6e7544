// What a steady flow comes to: the amounts per hour, and each bin's purity and recovery.
//
// An inflow is what enters a station, which for a machine is the user's "load". A supply is what
// the feeds bring. Each is worked out by a function, and defined by the `exact_` spec of that name.
import big { Nat }
import ./network { Belt, Flows, Network, carried, steady_flow_is_conserved }
import ./ratio { Fraction, Ratio, exact_sum, sum_at, terms_at }

part proofs/yields

// One material's steady flow, added up. The report can't be given a flow that isn't steady.
pub type Tally {
  pub readonly network: Network,
  pub readonly flows: Flows,
  inflow_parts: List<Nat>,
  supply_parts: Nat,
}
  claim @network.is_steady(@flows)
  claim @supply_parts.value() == @network.supply(@flows)
  claim @inflow_parts.size == @network.stations.size
  claim every station, parts in @inflow_parts { parts.value() == @network.inflow(@flows, station) }

pub fn Tally.new(take network: Network, take flows: Flows) -> Tally {
  proved require network.is_steady(flows)
  claim result.network == network, result.flows == flows

  inflow_parts = network.inflows(flows)
  supply_parts = total(network.belts, flows.parts, belt => network.stations.get(belt.from) == :feed)
  Tally { network, flows, inflow_parts, supply_parts }
}

fn total(belts: [Belt], parts: [Nat], counts: pure fn(Belt) -> Bool) -> Nat {
  require parts.size == belts.size
  claim result.value() == carried(belts, parts, counts)

  var sum = Nat.zero()
  for b, belt in belts {
    invariant sum.value() == carried(belts[..b], parts, counts)

    if counts(belt) { sum = sum.add(parts[b]) }
  }

  sum
}

fn Tally.per_hour(self, parts: Nat) -> Ratio {
  claim result.equals(parts.value(), @flows.scale.value())

  Ratio.of(parts, @flows.scale) else panic("the scale isn't 0")
}

pub fn Tally.on_belt(self, belt: Size) -> Ratio {
  require belt < @network.belts.size
  claim result.equals(@flows.parts[belt].value(), @flows.scale.value())

  // That's what its feed brings, or its fraction of what `inflow` gives for its machine.
  spec from = @network.belts[belt].from
  spec amount = @network.belts[belt].amount.exact()
  claim result.is_exactly(
    if @network.stations[from] == :feed { amount } else { amount.times(@exact_inflow(from)) }
  )

  @per_hour(@flows.parts[belt])
}

// What the belts into a station bring per hour.
pub spec fn Tally.exact_inflow(self, station: Int) -> Fraction {
  Fraction { top: @network.inflow(@flows, station), bottom: @flows.scale.value() }
}

pub fn Tally.inflow(self, station: Size) -> Ratio {
  require station < @network.stations.size
  claim result.is_exactly(@exact_inflow(station))

  @per_hour(@inflow_parts[station])
}

// What the feeds bring per hour.
pub spec fn Tally.exact_supply(self) -> Fraction {
  Fraction { top: @network.supply(@flows), bottom: @flows.scale.value() }
}

pub fn Tally.supply(self) -> Ratio {
  claim result.equals(@network.supply(@flows), @flows.scale.value())

  @per_hour(@supply_parts)
}

// This is added up from the belts into the bins, so that the report shows a real balance.
pub fn Tally.binned(self) -> Ratio {
  // It comes to just what was fed in.
  claim result.equals(@network.supply(@flows), @flows.scale.value())

  proof steady_flow_is_conserved(@network, @flows)
  @per_hour(total(@network.belts, @flows.parts, belt => @network.stations.get(belt.to) == :bin))
}

// What the belts into a station bring of these materials per hour.
pub spec fn exact_inflow_of(tallies: [Tally], station: Int, materials: Set<Size>) -> Fraction {
  sum_at(tallies.map(tally => tally.exact_inflow(station)), materials.keys())
}

// What they bring of all the materials.
pub spec fn exact_whole_inflow(tallies: [Tally], station: Int) -> Fraction {
  exact_sum(tallies.map(tally => tally.exact_inflow(station)))
}

// What the feeds bring of these materials per hour.
pub spec fn exact_supply_of(tallies: [Tally], materials: Set<Size>) -> Fraction {
  sum_at(tallies.map(tally => tally.exact_supply()), materials.keys())
}

// What they bring of all the materials.
pub spec fn exact_whole_supply(tallies: [Tally]) -> Fraction {
  exact_sum(tallies.map(tally => tally.exact_supply()))
}

pub fn inflow_of(tallies: [Tally], station: Size, materials: Set<Size>) -> Ratio {
  claim result.is_exactly(exact_inflow_of(tallies, station, materials))

  amounts = materials.map(m => tallies[m].inflow(station))
  sum = ratio.sum(amounts)
  spec inflows = tallies.map(tally => tally.exact_inflow(station))
  proof ratio.sums_agree(amounts, terms_at(inflows, materials.keys()), sum)
  sum
}

pub fn whole_inflow(tallies: [Tally], station: Size) -> Ratio {
  claim result.is_exactly(exact_whole_inflow(tallies, station))

  amounts = tallies.map(tally => tally.inflow(station))
  sum = ratio.sum(amounts)
  proof ratio.sums_agree(amounts, tallies.map(tally => tally.exact_inflow(station)), sum)
  sum
}

// How much of all that's in this bin is these materials. For those that the bin wants, that's its
// purity. It's none if the bin is empty.
pub fn content(tallies: [Tally], bin: Size, materials: Set<Size>) -> Ratio? {
  spec inflows = tallies.map(tally => tally.exact_inflow(bin))
  claim (result is none) == (exact_whole_inflow(tallies, bin).top == 0)
  claim (result is none) == every inflow in inflows { inflow.top == 0 }
  claim if result is some(share) {
    share.is_exactly(
      exact_inflow_of(tallies, bin, materials).over(exact_whole_inflow(tallies, bin))
    )
  }

  // No bin is more than pure, and one with any trace of another material is less.
  claim if result is some(share) { share.numerator.value() <= share.denominator.value() }
  claim if result is some(share) {
    (share.numerator.value() == share.denominator.value())
      == every material, inflow in inflows { materials.has(material) or inflow.top == 0 }
  }

  proof ratio.sum_is_zero(inflows)
  proof ratio.sum_covers_terms(inflows, materials.keys())
  (part, whole) = (inflow_of(tallies, bin, materials), whole_inflow(tallies, bin))
  proof ratio.shares_agree(
    part,
    whole,
    exact_inflow_of(tallies, bin, materials),
    exact_whole_inflow(tallies, bin),
  )
  part.checked_div(whole)
}

// How much of these materials' combined supply ends up in this bin. It's none if there's no supply.
pub fn recovery(tallies: [Tally], bin: Size, materials: Set<Size>) -> Ratio? {
  require materials.all(m => tallies[m].network.stations.get(bin) == :bin)
  claim (result is none) == (exact_supply_of(tallies, materials).top == 0)
  claim if result is some(share) {
    share.is_exactly(
      exact_inflow_of(tallies, bin, materials).over(exact_supply_of(tallies, materials))
    )
  }

  // However often the materials go round, no bin recovers more than was supplied.
  claim if result is some(share) { share.numerator.value() <= share.denominator.value() }

  proof bin_holds_part_of_supply(tallies, bin, materials)
  (part, whole) = (inflow_of(tallies, bin, materials), supply_of(tallies, materials))
  proof ratio.shares_agree(
    part,
    whole,
    exact_inflow_of(tallies, bin, materials),
    exact_supply_of(tallies, materials),
  )
  part.checked_div(whole)
}

fn supply_of(tallies: [Tally], materials: Set<Size>) -> Ratio {
  claim result.is_exactly(exact_supply_of(tallies, materials))

  amounts = materials.map(m => tallies[m].supply())
  sum = ratio.sum(amounts)
  spec supplies = tallies.map(tally => tally.exact_supply())
  proof ratio.sums_agree(amounts, terms_at(supplies, materials.keys()), sum)
  sum
}

pub fn whole_supply(tallies: [Tally]) -> Ratio {
  claim result.is_exactly(exact_whole_supply(tallies))

  amounts = tallies.map(tally => tally.supply())
  sum = ratio.sum(amounts)
  proof ratio.sums_agree(amounts, tallies.map(tally => tally.exact_supply()), sum)
  sum
}
