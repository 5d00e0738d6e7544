// The plant as one material sees it, and what it means for that material's flow to be steady.
//
// Materials don't affect each other, so each has a network of its own. They all number the
// stations and the belts in the same way.
import big { Nat }
import ./ratio { Ratio }

part proofs/network

// A station is anything that a belt starts or ends at.
pub type Kind = feed | machine | bin

// On a belt from a feed, `amount` is how much arrives per hour. On one from a machine, it's the
// fraction of the machine's input that takes this belt, and a machine's fractions add up to 1.
pub data Belt { from: Size, to: Size, amount: Ratio }

pub data Network { stations: List<Kind>, belts: List<Belt> }
  where every belt in belts {
    belt.from < stations.size
      and belt.to < stations.size
      and stations[belt.from] != :bin
      and stations[belt.to] != :feed
  }

// Belt b carries `parts[b] / scale` per hour. With one denominator, flows add up as whole numbers.
pub data Flows { parts: List<Nat>, scale: Nat }

// The total that's carried by the belts that `counts` picks, in parts.
pub spec fn carried(belts: [Belt], parts: [Nat], counts: fn(Belt) -> Bool) -> Int {
  range_list(0, min(belts.size, parts.size))
    .sum(b => if counts(belts[b]) { parts[b].value() } else { 0 })
}

pub spec fn Network.inflow(self, flows: Flows, station: Int) -> Int {
  carried(@belts, flows.parts, belt => belt.to == station)
}

pub spec fn Network.outflow(self, flows: Flows, station: Int) -> Int {
  carried(@belts, flows.parts, belt => belt.from == station)
}

// What enters the plant, and what leaves it.
pub spec fn Network.supply(self, flows: Flows) -> Int {
  carried(@belts, flows.parts, belt => @stations.get(belt.from) == :feed)
}

pub spec fn Network.binned(self, flows: Flows) -> Int {
  carried(@belts, flows.parts, belt => @stations.get(belt.to) == :bin)
}

// Each feed's belt carries what arrives, each other belt carries its fraction of all that enters
// its machine, and nothing builds up in a machine.
pub spec fn Network.is_steady(self, flows: Flows) -> Bool {
  flows.parts.size == @belts.size
    and flows.scale.value() > 0
    and (every b, belt in @belts {
      belt.amount.equals(
        flows.parts[b].value(),
        if @stations[belt.from] == :feed { flows.scale.value() } else { @inflow(flows, belt.from) },
      )
    })
    and every station, kind in @stations {
      if kind == :machine { @inflow(flows, station) == @outflow(flows, station) }
    }
}

// For each material, what enters the plant equals what leaves it.
pub proof fn steady_flow_is_conserved(network: Network, flows: Flows) {
  require network.is_steady(flows)
  claim network.supply(flows) == network.binned(flows)

  is_machine = network.stations.map(kind => kind == :machine)
  machines_balance_together(network, flows, is_machine, is_machine.size)
  prove network.supply(flows) + group_outflow(network, flows, is_machine, is_machine.size)
    == carried(network.belts, flows.parts, _ => true)
  prove network.binned(flows) + group_inflow(network, flows, is_machine, is_machine.size)
    == carried(network.belts, flows.parts, _ => true)
}

// What enters each station, in parts.
pub fn Network.inflows(self, flows: Flows) -> List<Nat> {
  require flows.parts.size == @belts.size
  claim result.size == @stations.size
  claim every station, parts in result { parts.value() == @inflow(flows, station) }

  @totals_by(flows, belt => belt.to)
}

// What leaves each station, in parts.
fn Network.outflows(self, flows: Flows) -> List<Nat> {
  require flows.parts.size == @belts.size
  claim result.size == @stations.size
  claim every station, parts in result { parts.value() == @outflow(flows, station) }

  @totals_by(flows, belt => belt.from)
}

// Adds what each belt carries to the total of the station at one of its ends.
fn Network.totals_by(self, flows: Flows, end: pure fn(Belt) -> Size) -> List<Nat> {
  require flows.parts.size == @belts.size
  claim result.size == @stations.size
  claim every station, total in result {
    total.value() == carried(@belts, flows.parts, belt => end(belt) == station)
  }

  var totals = List.filled(@stations.size, Nat.zero())
  for b, belt in @belts {
    // Each total is that of the belts so far, and the lemma takes it one belt further.
    invariant every station, total in totals {
      total.value() == carried(@belts[..b], flows.parts, done => end(done) == station)
    }

    proof one_more_belt(@belts, flows.parts, b, @stations.size, end)
    totals[end(belt)] = totals[end(belt)].add(flows.parts[b])
  }

  totals
}

// Checks a solver's answer, exactly.
pub fn Network.accepts(self, flows: Flows) -> Bool {
  claim result == @is_steady(flows)

  if flows.parts.size != @belts.size or flows.scale.is_zero() { return false }
  inflows = @inflows(flows)
  for b, belt in @belts {
    whole = if @stations[belt.from] == :feed { flows.scale } else { inflows[belt.from] }
    due = belt.amount.numerator.mul(whole)
    if due.compare(flows.parts[b].mul(belt.amount.denominator)) != 0 { return false }
  }

  for station, outflow in @outflows(flows) {
    if @stations[station] == :machine and inflows[station].compare(outflow) != 0 { return false }
  }

  true
}
