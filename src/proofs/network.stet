part of network

// What enters, or leaves, the stations of a group that are numbered below `end`.
pub spec fn group_inflow(network: Network, flows: Flows, group: [Bool], end: Int) -> Int {
  carried(network.belts, flows.parts, belt => belt.to < end and group.get(belt.to) == true)
}

pub spec fn group_outflow(network: Network, flows: Flows, group: [Bool], end: Int) -> Int {
  carried(network.belts, flows.parts, belt => belt.from < end and group.get(belt.from) == true)
}

// Each machine passes on all that it takes in, so any group of machines does too.
pub proof fn machines_balance_together(network: Network, flows: Flows, group: [Bool], end: Int) {
  require network.is_steady(flows), 0 <= end <= group.size, group.size == network.stations.size
  require every station, is_member in group {
    if is_member { network.stations[station] == :machine }
  }

  decreases end
  claim group_inflow(network, flows, group, end) == group_outflow(network, flows, group, end)

  if end > 0 {
    last = end - 1
    machines_balance_together(network, flows, group, last)
    prove group_inflow(network, flows, group, end)
      == group_inflow(network, flows, group, last)
        + if group[last] { network.inflow(flows, last) } else { 0 }
    prove group_outflow(network, flows, group, end)
      == group_outflow(network, flows, group, last)
        + if group[last] { network.outflow(flows, last) } else { 0 }
  }
}

proof fn one_more_belt(
  belts: [Belt],
  parts: [Nat],
  b: Int,
  station_count: Int,
  end: fn(Belt) -> Size,
) {
  require 0 <= b < belts.size, parts.size == belts.size
  claim every station in 0..station_count {
    carried(belts[..b + 1], parts, belt => end(belt) == station)
      == carried(belts[..b], parts, belt => end(belt) == station)
        + if end(belts[b]) == station { parts[b].value() } else { 0 }
  }
}
