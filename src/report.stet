// Words the results, or a trap's refusal, for the engineer.
import unicode
import ./figures
import ./layout { Layout, total_heading }
import ./limits { Capacity, Verdict }
import ./measures { LimitKind }
import ./network { Kind }
import ./plant { TrappedMaterial }
import ./ratio { Ratio }
import ./yields { Tally }

// This stands for a figure that doesn't exist, such as the purity of an empty bin.
const no_figure = "-"

type Row = List<Text>

pub fn results(
  layout: Layout,
  tallies: [Tally],
  verdicts: [Verdict],
  capacity: Capacity,
  decimals: u8,
) -> Text {
  var sections = List<Text>()
  if switched_off_line(layout) is some(line) { sections.push("{line}\n") }
  sections.push(yield_table(layout, tallies, decimals))
  sections.push(belt_table(layout, tallies, decimals))
  sections.push(machine_table(layout, tallies, decimals))
  sections.push(balance_table(layout, tallies, decimals))
  if not verdicts.is_empty() { sections.push(limit_table(layout, verdicts, decimals)) }
  if highest_feed_line(layout, capacity, decimals) is some(line) { sections.push("{line}\n") }
  sections.join("\n")
}

// The lines that say why a layout can never settle.
pub fn trap_refusal(layout: Layout, traps: [TrappedMaterial]) -> List<Text> {
  var lines = List<Text>()
  if switched_off_line(layout) is some(line) { lines.push(line) }
  for trapped in traps { lines.push(trap_line(layout, trapped)) }
  lines
}

// Says which material is trapped, by which machines, and how it gets there.
fn trap_line(layout: Layout, trapped: TrappedMaterial) -> Text {
  material = layout.materials[trapped.material].name
  machines = trapped.trap.machines.map(machine => layout.stations[machine].name)
  route = trapped.trap.route.map(b => layout.belts[b])
  stops = [route[0].from] + route.map(belt => belt.to)
  way_in = stops.map(stop => layout.stations[stop].name).join(" -> ")
  "{material} can never leave the loop of {machines.join(", ")} (it gets there by {way_in})"
}

// This begins a report or a trap's refusal. It's none if every machine is running.
fn switched_off_line(layout: Layout) -> Text? {
  machines = layout.stations.filter(station => station.is_off).map(station => station.name)
  if machines.is_empty() { none } else { "Switched off: {machines.join(", ")}" }
}

fn yield_table(layout: Layout, tallies: [Tally], decimals: u8) -> Text {
  var rows: List<Row> = [["Bin", "Wants", "Per hour", "Purity", "Recovery"]]
  for bin, station in layout.stations {
    if station.kind != :bin { continue }
    total = figures.amount(yields.whole_inflow(tallies, bin), decimals)
    if station.wanted.is_empty() {
      rows.push([station.name, no_figure, total, no_figure, no_figure])
    } else {
      purity = figure_cell(yields.content(tallies, bin, station.wanted), :percent, decimals)
      recovery = figure_cell(yields.recovery(tallies, bin, station.wanted), :percent, decimals)
      rows.push([station.name, material_list(layout, station.wanted), total, purity, recovery])
    }
  }

  section("YIELD", rows, name_columns: 2)
}

fn belt_table(layout: Layout, tallies: [Tally], decimals: u8) -> Text {
  var rows: List<Row> = [material_heading(["From", "Outlet", "To"], layout)]
  for b, belt in layout.belts {
    from = layout.stations[belt.from].name
    to = layout.stations[belt.to].name
    amounts = tallies.map(tally => tally.on_belt(b))
    rows.push(material_row([from, belt.outlet else no_figure, to], amounts, decimals))
  }

  section("BELTS, per hour", rows, name_columns: 3)
}

fn machine_table(layout: Layout, tallies: [Tally], decimals: u8) -> Text {
  rows = station_rows(layout, tallies, :machine, decimals)
  section(
    "MACHINE LOADS, per hour, counting every pass",
    [material_heading(["Machine"], layout)] + rows,
    name_columns: 1,
  )
}

fn balance_table(layout: Layout, tallies: [Tally], decimals: u8) -> Text {
  var rows: List<Row> = [material_heading(["Bin"], layout)]
  rows.append(station_rows(layout, tallies, :bin, decimals))
  rows.push(material_row(["Total out"], tallies.map(tally => tally.binned()), decimals))
  rows.push(material_row(["Total in"], tallies.map(tally => tally.supply()), decimals))
  section("BALANCE, per hour", rows, name_columns: 1)
}

fn limit_table(layout: Layout, verdicts: [Verdict], decimals: u8) -> Text {
  var rows: List<Row> = [["Verdict", "Name", "Measure", "Must be", "Limit", "Actual"]]
  for Verdict { limit, actual, is_met } in verdicts {
    unit = unit_of(limit.kind)
    rows.push([
      if is_met { "met" } else { "MISSED" },
      layout.stations[limit.station].name,
      measure_words(layout, limit.kind),
      limit.kind.direction().words,
      figure_cell(limit.bound, unit, decimals),
      figure_cell(actual, unit, decimals),
    ])
  }

  section("LIMITS", rows, name_columns: 4)
}

fn measure_words(layout: Layout, kind: LimitKind<Size>) -> Text {
  match kind {
    :bin_share(share, _) => match share {
      :purity | :recovery => share.word()
      :content_of(materials) | :recovery_of(materials) =>
        "{share.word()} of {material_list(layout, materials)}"
    }
    :machine_load(:whole) => "load"
    :machine_load(:of(materials)) => "load of {material_list(layout, materials)}"
  }
}

table unit_of(kind: LimitKind<Size>) -> Unit {
  :bin_share(_, _) => :percent
  :machine_load(_) => :per_hour
}

fn highest_feed_line(layout: Layout, capacity: Capacity, decimals: u8) -> Text? {
  match capacity {
    :unrated => none
    :unlimited => "Highest feed: no limit"
    :limited(highest) => {
      per_hour = figures.amount_rounded_down(highest.per_hour, decimals)
      machines = highest.machines.map(machine => layout.stations[machine].name)
      "Highest feed: {per_hour} per hour, set by {machines.join(", ")}"
    }
  }
}

// What enters each station of one kind.
fn station_rows(layout: Layout, tallies: [Tally], kind: Kind, decimals: u8) -> List<Row> {
  var rows = List<Row>()
  for number, station in layout.stations {
    if station.kind != kind { continue }
    rows.push(material_row([station.name], tallies.map(tally => tally.inflow(number)), decimals))
  }

  rows
}

fn material_heading(take labels: Row, layout: Layout) -> Row {
  proved require not labels.has("Total")
  claim not result[..result.size - 1].has("Total")

  labels + layout.materials.map(material => material.name) + [total_heading]
}

// The total is added up before anything is rounded.
fn material_row(take labels: Row, amounts: [Ratio], decimals: u8) -> Row {
  total = figures.amount(ratio.sum(amounts), decimals)
  labels + amounts.map(amount => figures.amount(amount, decimals)) + [total]
}

fn material_list(layout: Layout, materials: Set<Size>) -> Text {
  materials.map(m => layout.materials[m].name).join(",")
}

type Unit = per_hour | percent

fn figure_cell(figure: Ratio?, unit: Unit, decimals: u8) -> Text {
  value = figure else return no_figure
  match unit {
    :per_hour => figures.amount(value, decimals)
    :percent => figures.percent(value, decimals)
  }
}

// The first row is the heading. The columns of names come first, and figures fill the others.
fn section(title: Str, rows: [Row], name_columns: Size) -> Text {
  var alignments = List.filled(name_columns, unicode.Align.left)
  alignments.grow_to(rows[0].size, :right)
  "{title}\n{unicode.format_table(rows, alignments)}"
}
