// Runs every material through a layout.
import ./layout { Layout }
import ./solver
import ./traps { Trap }
import ./yields { Tally }

pub data TrappedMaterial { material: Size, trap: Trap }

// A layout that can never settle, with every trap of every material.
pub data Unsettled { traps: List<TrappedMaterial> }

// Returns a tally for each material.
pub fn simulate(layout: Layout) -> List<Tally> {
  claim if succeeds { result.size == layout.materials.size }

  var tallies = List<Tally>(), trapped = List<TrappedMaterial>()
  for index, material in layout.materials {
    match take solver.settle(material.network) {
      :steady(flows) => tallies.push(Tally.new(material.network, flows))
      :trapped(found) =>
        trapped.append(found.map(trap => TrappedMaterial { material: index, trap }))
    }
  }

  if not trapped.is_empty() { fail Unsettled { traps: trapped } }
  tallies
}
