part of traps

// Suppose that the flow is steady. Nothing leaves a closed group of machines, and they balance, so
// nothing enters it either.
proof fn nothing_enters(network: Network, machines: Set<Int>, flows: Flows, b: Int) {
  require network.is_steady(flows), is_closed(network, machines), 0 <= b < network.belts.size
  require not machines.has(network.belts[b].from), machines.has(network.belts[b].to)
  claim flows.parts[b].value() == 0

  belts = network.belts
  group = range_list(0, network.stations.size).map(station => machines.has(station))
  machines_balance_together(network, flows, group, group.size)
  prove every i, belt in belts {
    if machines.has(belt.from) and not machines.has(belt.to) { flows.parts[i].value() == 0 }
  }

  inward =
    carried(belts, flows.parts, belt => machines.has(belt.to) and not machines.has(belt.from))
  prove group_inflow(network, flows, group, group.size)
    == group_outflow(network, flows, group, group.size) + inward
  prove flows.parts[b].value() <= inward
}

// But every belt of the route carries something, so the route can't have entered the group.
proof fn route_stays_outside(network: Network, trap: Trap, flows: Flows, step: Int) {
  require network.is_steady(flows), is_real(network, trap), 0 <= step < trap.route.size
  decreases step
  claim flows.parts[trap.route[step]].value() > 0
  claim not trap.machines.has(network.belts[trap.route[step]].to)

  b = trap.route[step]
  belt = network.belts[b]
  if step > 0 {
    route_stays_outside(network, trap, flows, step - 1)
    prove network.inflow(flows, belt.from) >= flows.parts[trap.route[step - 1]].value()
  }

  prove flows.parts[b].value() > 0
  if trap.machines.has(belt.to) { nothing_enters(network, trap.machines, flows, b) }
}

proof fn routes_join(network: Network, middle: Int) {
  claim every from: Int, to: Int {
    if leads_to(network, from, middle) and leads_to(network, middle, to) {
      leads_to(network, from, to)
    }
  }
}
