// Runs every material through a layout.
import ./layout { Layout }
import ./network { Network }
import ./solver
import ./traps { Trap }
import ./yields { Tally }

pub data TrappedMaterial { material: Size, trap: Trap }

// A layout that can never settle, with every trap of every material.
pub data Unsettled { traps: List<TrappedMaterial> }

// Some of the material reaches a group of machines that it can never leave.
pub spec fn is_trapped(network: Network) -> Bool {
  any trap: Trap { traps.is_real(network, trap) }
}

// The trap is one of the material that it names, and is just one loop.
pub spec fn TrappedMaterial.is_in(self, layout: Layout) -> Bool {
  layout.materials.get(@material) is some(material)
    and traps.is_real(material.network, @trap)
    and traps.is_one_loop(material.network, @trap.machines)
}

// Returns a tally for each material.
pub fn simulate(layout: Layout) -> List<Tally> {
  claim fails == any material in layout.materials { is_trapped(material.network) }
  claim if succeeds {
    result.size == layout.materials.size
      and every m, tally in result { tally.network == layout.materials[m].network }
  }

  // All that enters a machine that's off leaves by its rest outlet, and nothing by any other.
  claim if succeeds {
    every tally in result {
      every b, belt in layout.belts {
        if layout.stations[belt.from].is_off {
          tally.flows.parts[b].value()
            == if belt.share is :rest { tally.network.inflow(tally.flows, belt.from) } else { 0 }
        }
      }
    }
  }

  // A refusal names every material that's trapped, and nothing but its traps.
  claim if fails Unsettled(refusal) {
    (every named in refusal.traps { named.is_in(layout) })
      and every m, material in layout.materials {
        if is_trapped(material.network) {
          any named in refusal.traps { named.material == m }
        }
      }
  }

  var tallies = List<Tally>(), trapped = List<TrappedMaterial>()
  for index, material in layout.materials {
    invariant every m in 0..index {
      if is_trapped(layout.materials[m].network) {
        any named in trapped { named.material == m }
      }
    }

    invariant if trapped.is_empty() {
      tallies.size == index
        and every m, tally in tallies { tally.network == layout.materials[m].network }
    }

    match take solver.settle(material.network) {
      :steady(flows) => {
        prove every trap: Trap { not traps.is_real(material.network, trap) } by {
          traps.trap_rules_out_steady_flow(material.network, trap, flows)
        }

        tallies.push(Tally.new(material.network, flows))
      }
      :trapped(found) =>
        trapped.append(found.map(trap => TrappedMaterial { material: index, trap }))
    }
  }

  if not trapped.is_empty() { fail Unsettled { traps: trapped } }
  tallies
}
