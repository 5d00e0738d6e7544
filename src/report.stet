// Words the results for the engineer.
import unicode
import ./figures
import ./layout { Layout }
import ./plant { TrappedMaterial }
import ./ratio { Ratio }
import ./yields { Tally }

// This stands for a figure that doesn't exist, such as the purity of an empty bin.
const no_figure = "-"

pub fn results(layout: Layout, tallies: [Tally], decimals: u8) -> Text {
  yield_table(layout, tallies, decimals)
}

fn yield_table(layout: Layout, tallies: [Tally], decimals: u8) -> Text {
  var rows: List<List<Text>> = [["Bin", "Wants", "Per hour", "Purity", "Recovery"]]
  for bin, station in layout.stations {
    if station.kind != :bin { continue }
    total = figures.amount(ratio.sum(tallies.map(tally => tally.entering(bin))), decimals)
    if station.wanted is some(wanted) {
      purity = percent(yields.purity(tallies, bin, wanted), decimals)
      recovery = percent(tallies[wanted].recovery(bin), decimals)
      rows.push([station.name, layout.materials[wanted].name, total, purity, recovery])
    } else {
      rows.push([station.name, no_figure, total, no_figure, no_figure])
    }
  }

  section("YIELD", rows, name_columns: 2)
}

fn percent(share: Ratio?, decimals: u8) -> Text {
  share.map(known => figures.percent(known, decimals)) else no_figure
}

// The first row is the heading. The columns of names come first, and figures fill the others.
fn section(title: Str, rows: [List<Text>], name_columns: Size) -> Text {
  var alignments = List.filled(name_columns, unicode.Align.left)
  alignments.grow_to(rows[0].size, :right)
  "{title}\n{unicode.format_table(rows, alignments)}"
}

// Says which material is trapped, by which machines, and how it gets there.
pub fn trap(layout: Layout, trapped: TrappedMaterial) -> Text {
  material = layout.materials[trapped.material].name
  machines = trapped.trap.machines.map(machine => layout.stations[machine].name)
  route = trapped.trap.route.map(b => layout.belts[b])
  stops = [route[0].from] + route.map(belt => belt.to)
  way_in = stops.map(stop => layout.stations[stop].name).join(" -> ")
  "{material} can never leave the loop of {machines.join(", ")} (it gets there by {way_in})"
}
