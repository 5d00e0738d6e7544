// What a steady flow comes to: the amounts per hour, and each bin's purity and recovery.
import big { Nat }
import ./network { Belt, Flows, Load, Network, carried, steady_flow_is_conserved }
import ./ratio { Fraction, Ratio, exact_sum }

// One material's steady flow, added up. The report can't be given a flow that isn't steady.
pub type Tally {
  pub readonly network: Network,
  pub readonly flows: Flows,
  loads: List<Load>,
  supply: Nat,
}
  claim @network.is_steady(@flows)
  claim @supply.value() == @network.fed(@flows)
  claim @loads.size == @network.stations.size
  claim every station, load in @loads { load.inflow.value() == @network.inflow(@flows, station) }

pub fn Tally.new(take network: Network, take flows: Flows) -> Tally {
  proved require network.is_steady(flows)
  claim result.network == network, result.flows == flows

  loads = network.loads(flows)
  supply = total(network.belts, flows.parts, belt => network.stations.get(belt.from) == :feed)
  Tally { network, flows, loads, supply }
}

fn total(belts: [Belt], parts: [Nat], counts: pure fn(Belt) -> Bool) -> Nat {
  require parts.size == belts.size
  claim result.value() == carried(belts, parts, counts)

  var sum = Nat.zero()
  for b, belt in belts {
    invariant sum.value() == carried(belts[..b], parts, counts)

    if counts(belt) { sum = sum.add(parts[b]) }
  }

  sum
}

fn Tally.per_hour(self, parts: Nat) -> Ratio {
  claim result.equals(parts.value(), @flows.scale.value())

  Ratio.of(parts, @flows.scale) else panic("the scale isn't 0")
}

pub fn Tally.on_belt(self, belt: Size) -> Ratio {
  require belt < @network.belts.size
  claim result.equals(@flows.parts[belt].value(), @flows.scale.value())

  // That's what its feed brings, or its fraction of what `entering` gives for its machine.
  spec from = @network.belts[belt].from
  spec amount = @network.belts[belt].amount.exact()
  claim result.is_exactly(
    if @network.stations[from] == :feed { amount } else { amount.times(@inflow(from)) }
  )

  @per_hour(@flows.parts[belt])
}

// What the belts into a station bring per hour.
pub spec fn Tally.inflow(self, station: Int) -> Fraction {
  Fraction { top: @network.inflow(@flows, station), bottom: @flows.scale.value() }
}

pub fn Tally.entering(self, station: Size) -> Ratio {
  require station < @network.stations.size
  claim result.is_exactly(@inflow(station))

  @per_hour(@loads[station].inflow)
}

pub fn Tally.fed(self) -> Ratio {
  claim result.equals(@network.fed(@flows), @flows.scale.value())

  @per_hour(@supply)
}

// This is added up from the belts into the bins, so that the report shows a real balance.
pub fn Tally.binned(self) -> Ratio {
  // It comes to just what was fed in.
  claim result.equals(@network.fed(@flows), @flows.scale.value())

  proof steady_flow_is_conserved(@network, @flows)
  @per_hour(total(@network.belts, @flows.parts, belt => @network.stations.get(belt.to) == :bin))
}

// How much of the material's supply ends up in this bin. It's none if there's no supply.
pub fn Tally.recovery(self, bin: Size) -> Ratio? {
  require @network.stations.get(bin) == :bin
  claim (result is none) == (@network.fed(@flows) == 0)
  claim if result is some(share) {
    share.equals(@network.inflow(@flows, bin), @network.fed(@flows))
  }

  // However often the material goes round, no bin recovers more than was supplied.
  claim if result is some(share) { share.numerator.value() <= share.denominator.value() }

  proof steady_flow_is_conserved(@network, @flows)
  prove @network.inflow(@flows, bin) <= @network.binned(@flows)
  Ratio.of(@loads[bin].inflow, @supply)
}

// How much of all that's in this bin is the wanted material. It's none if the bin is empty.
pub fn purity(tallies: [Tally], bin: Size, wanted: Size) -> Ratio? {
  require wanted < tallies.size
  spec inflows = tallies.map(tally => tally.inflow(bin))
  claim (result is none) == every inflow in inflows { inflow.top == 0 }
  claim if result is some(share) { share.is_exactly(inflows[wanted].over(exact_sum(inflows))) }

  // No bin is more than pure, and one with any trace of another material is less.
  claim if result is some(share) { share.numerator.value() <= share.denominator.value() }
  claim if result is some(share) {
    (share.numerator.value() == share.denominator.value())
      == every material, inflow in inflows { material == wanted or inflow.top == 0 }
  }

  contents = tallies.map(tally => tally.entering(bin))
  total = ratio.sum(contents)
  proof ratio.sums_agree(contents, inflows, total)
  proof ratio.quotients_agree(contents[wanted], total, inflows[wanted], exact_sum(inflows))
  proof ratio.sum_covers_term(inflows, wanted)
  contents[wanted].checked_div(total)
}
