part of yields

proof fn bin_holds_part_of_supply(tallies: [Tally], bin: Size, materials: Set<Size>) {
  require every m in materials.keys() {
    m < tallies.size and tallies[m].network.stations.get(bin) == :bin
  }

  claim ratio.is_part_of(
    exact_inflow_of(tallies, bin, materials),
    exact_supply_of(tallies, materials),
  )

  prove every m in materials.keys() {
    ratio.is_part_of(tallies[m].exact_inflow(bin), tallies[m].exact_supply())
  } by {
    bin_holds_part_of_one_supply(tallies[m], bin)
  }

  ratio.smaller_terms_smaller_sum(
    terms_at(tallies.map(tally => tally.exact_inflow(bin)), materials.keys()),
    terms_at(tallies.map(tally => tally.exact_supply()), materials.keys()),
  )
}

proof fn bin_holds_part_of_one_supply(tally: Tally, bin: Size) {
  require tally.network.stations.get(bin) == :bin
  claim ratio.is_part_of(tally.exact_inflow(bin), tally.exact_supply())

  steady_flow_is_conserved(tally.network, tally.flows)

  // One bin holds no more than all of them do.
  prove tally.network.inflow(tally.flows, bin) <= tally.network.binned(tally.flows)
}
