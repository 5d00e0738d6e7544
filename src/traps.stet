// Finds the loops that a material reaches and can never leave.
import graph
import ./network {
  Belt, Flows, Network, carried, group_inflow, group_outflow, machines_balance_together,
}

part proofs/traps

// `machines` pass the material among themselves forever. `route` is the belts that take it there.
pub data Trap { machines: Set<Int>, route: List<Int> }

// Returns every trap, in the order of their first machines.
pub fn find(network: Network) -> List<Trap> {
  claim every trap in result {
    is_real(network, trap) and is_one_loop(network, trap.machines)
  }

  traps = search(network)
  if not traps.all(trap => is_real(network, trap)) { panic("the search finds only real traps") }
  if not traps.all(trap => all_lead_to_each_other(network, trap.machines)) {
    panic("a trap is just one loop")
  }

  traps
}

// No layout is refused that could have settled.
pub proof fn trap_rules_out_steady_flow(network: Network, trap: Trap, flows: Flows) {
  require is_real(network, trap)
  claim not network.is_steady(flows)

  if network.is_steady(flows) {
    route_stays_outside(network, trap, flows, trap.route.size - 1)
  }
}

pub fn is_real(network: Network, trap: Trap) -> Bool {
  is_closed(network, trap.machines)
    and is_route_from_feed(network, trap.route)
    and trap.machines.has(network.belts[trap.route[trap.route.size - 1]].to)
}

// Whether these are all machines, and none of them sends anything to any other station.
fn is_closed(network: Network, machines: Set<Int>) -> Bool {
  machines.all(machine => network.stations.get(machine) == :machine) and network.belts.all(belt => {
    belt.amount.is_zero() or not machines.has(belt.from) or machines.has(belt.to)
  })
}

// Whether these belts run end to end from a feed, and each takes some of the material.
fn is_route_from_feed(network: Network, route: [Int]) -> Bool {
  belts = network.belts
  route.size > 0
    and route.all(b => 0 <= b < belts.size and not belts[b].amount.is_zero())
    and network.stations[belts[route[0]].from] == :feed
    and every step in 1..route.size { belts[route[step - 1]].to == belts[route[step]].from }
}

// Material in any of these machines can get to every other. So a machine that only leads into a
// loop isn't one of them, and nor are those of a second loop.
pub spec fn is_one_loop(network: Network, machines: Set<Int>) -> Bool {
  every from in machines {
    every to in machines { leads_to(network, from, to) }
  }
}

// Some material can get from one station to the other: no fence around `from` keeps it all in,
// unless `to` is inside it too.
pub spec fn leads_to(network: Network, from: Int, to: Int) -> Bool {
  opaque
  every fenced: Set<Int> {
    if keeps_in(network, fenced) and fenced.has(from) { fenced.has(to) }
  }
}

pub spec fn keeps_in(network: Network, fenced: Set<Int>) -> Bool {
  every belt in network.belts {
    if fenced.has(belt.from) and not belt.amount.is_zero() { fenced.has(belt.to) }
  }
}

// This shares nothing with the search, which it checks.
fn all_lead_to_each_other(network: Network, machines: Set<Int>) -> Bool {
  claim if result { is_one_loop(network, machines) }

  if machines.is_empty() { return false }
  outlets = network.belts.filter(belt => not belt.amount.is_zero() and machines.has(belt.from))
  hub = machines.key_at(0)

  // If the hub leads to each machine and each leads back, any two are joined by way of it.
  proof routes_join(network, hub)
  follow(network, outlets, hub, :downstream).has_all(machines)
    and follow(network, outlets, hub, :upstream).has_all(machines)
}

type Direction = downstream | upstream

spec fn lies(network: Network, direction: Direction, start: Int, end: Int) -> Bool {
  if direction == :downstream {
    leads_to(network, start, end)
  } else {
    leads_to(network, end, start)
  }
}

// Returns the stations that these belts lead to from `start`, or those that they lead from.
fn follow(network: Network, belts: [Belt], start: Int, direction: Direction) -> Set<Int> {
  proved require every belt in belts { leads_to(network, belt.from, belt.to) }
  claim every station in result { lies(network, direction, start, station) }

  var neighbors = Map<Int, List<Int>>()
  for belt in belts {
    invariant every near, ends in neighbors {
      every far in ends { lies(network, direction, near, far) }
    }

    (near, far) = if direction == :downstream { (belt.from, belt.to) } else { (belt.to, belt.from) }
    neighbors.get_or_insert(near, []).push(far)
  }

  var reached = Set.of([start]), visited = 0
  while visited < reached.size {
    near = reached.key_at(visited)
    proof routes_join(network, near)
    if neighbors.get(near) is some(ends) { reached.extend(ends) }
    visited += 1
  }

  reached
}

// Among the belts that take any of the material, a trap is a strongly connected group of machines
// that a feed leads to, and that no belt leads out of.
fn search(network: Network) -> List<Trap> {
  var used = List<Int>(), feeds = List<Int>()
  for b, belt in network.belts {
    if not belt.amount.is_zero() { used.push(b) }
  }

  for station, kind in network.stations {
    if kind == :feed { feeds.push(station) }
  }

  edges = used.map(b => (Int(network.belts[b].from), Int(network.belts[b].to)))
  links = graph.Network.from_edges(network.stations.size, edges) else panic("belts join stations")
  routes = links.shortest_paths(feeds, List.filled(edges.size, u32(1)))
  groups = links.graph.strongly_connected_components()

  var has_way_out = List.filled(groups.count, false)
  for (from, to) in edges {
    if groups.labels[from] != groups.labels[to] { has_way_out[groups.labels[from]] = true }
  }

  var traps = List<Trap>()
  for group, members in groups.to_lists().map(members => members.sorted()) {
    if has_way_out[group] or network.stations[members[0]] != :machine { continue }

    // A group that no feed leads to stays empty, so it traps nothing.
    distances = members.filter_map(machine => routes.cost(machine).map(cost => (cost, machine)))
    (_, entrance) = distances.min() else continue
    path = routes.path(entrance) else panic("a station with a distance has a path")
    traps.push(Trap { machines: Set.of(members), route: path.edges.map(edge => used[edge]) })
  }

  traps.sorted_by(trap => trap.machines.keys())
}
