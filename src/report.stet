// Words the results for the engineer.
import unicode
import ./figures
import ./layout { Layout, total_heading }
import ./limits { Verdict }
import ./measures { LimitKind }
import ./network { Kind }
import ./plant { TrappedMaterial }
import ./ratio { Ratio }
import ./yields { Tally }

// This stands for a figure that doesn't exist, such as the purity of an empty bin.
const no_figure = "-"

type Row = List<Text>

pub fn results(layout: Layout, tallies: [Tally], verdicts: [Verdict], decimals: u8) -> Text {
  var sections: List<Text> = [
    yield_table(layout, tallies, decimals),
    belt_table(layout, tallies, decimals),
    machine_table(layout, tallies, decimals),
    balance_table(layout, tallies, decimals),
  ]
  if switched_off_line(layout) is some(line) { sections.insert(0, "{line}\n") }
  if not verdicts.is_empty() { sections.push(limit_table(layout, verdicts, decimals)) }
  if verdicts.any(verdict => verdict.limit.kind is :machine_load(_)) {
    sections.push(highest_feed_line(layout, tallies, verdicts, decimals))
  }

  sections.join("\n")
}

// This begins a report or a trap's refusal. It's none if every machine is running.
pub fn switched_off_line(layout: Layout) -> Text? {
  machines = layout.stations.filter(station => station.is_off).map(station => station.name)
  if machines.is_empty() { none } else { "Switched off: {machines.join(", ")}" }
}

fn yield_table(layout: Layout, tallies: [Tally], decimals: u8) -> Text {
  var rows: List<Row> = [["Bin", "Wants", "Per hour", "Purity", "Recovery"]]
  for bin, station in layout.stations {
    if station.kind != :bin { continue }
    total = figures.amount(yields.whole_inflow(tallies, bin), decimals)
    if station.wanted.is_empty() {
      rows.push([station.name, no_figure, total, no_figure, no_figure])
    } else {
      purity = percent(yields.content(tallies, bin, station.wanted), decimals)
      recovery = percent(yields.recovery(tallies, bin, station.wanted), decimals)
      rows.push([station.name, material_list(layout, station.wanted), total, purity, recovery])
    }
  }

  section("YIELD", rows, name_columns: 2)
}

fn belt_table(layout: Layout, tallies: [Tally], decimals: u8) -> Text {
  var rows: List<Row> = [material_heading(["From", "Outlet", "To"], layout)]
  for b, belt in layout.belts {
    from = layout.stations[belt.from].name
    to = layout.stations[belt.to].name
    amounts = tallies.map(tally => tally.on_belt(b))
    rows.push(material_row([from, belt.outlet else no_figure, to], amounts, decimals))
  }

  section("BELTS, per hour", rows, name_columns: 3)
}

fn machine_table(layout: Layout, tallies: [Tally], decimals: u8) -> Text {
  rows = station_rows(layout, tallies, :machine, decimals)
  section(
    "MACHINE LOADS, per hour, counting every pass",
    [material_heading(["Machine"], layout)] + rows,
    name_columns: 1,
  )
}

fn balance_table(layout: Layout, tallies: [Tally], decimals: u8) -> Text {
  var rows: List<Row> = [material_heading(["Bin"], layout)]
  rows.append(station_rows(layout, tallies, :bin, decimals))
  rows.push(material_row(["Total out"], tallies.map(tally => tally.binned()), decimals))
  rows.push(material_row(["Total in"], tallies.map(tally => tally.supply()), decimals))
  section("BALANCE, per hour", rows, name_columns: 1)
}

fn limit_table(layout: Layout, verdicts: [Verdict], decimals: u8) -> Text {
  var rows: List<Row> = [["Verdict", "Name", "Measure", "Must be", "Limit", "Actual"]]
  for Verdict { limit, actual, is_met } in verdicts {
    rows.push([
      if is_met { "met" } else { "MISSED" },
      layout.stations[limit.station].name,
      measure_words(layout, limit.kind),
      limit.kind.direction().words,
      measured(limit.kind, limit.bound, decimals),
      actual.map(value => measured(limit.kind, value, decimals)) else no_figure,
    ])
  }

  section("LIMITS", rows, name_columns: 4)
}

fn measure_words(layout: Layout, kind: LimitKind<Size>) -> Text {
  match kind {
    :bin_share(share, _) => match share {
      :purity | :recovery => share.word()
      :content_of(materials) | :recovery_of(materials) =>
        "{share.word()} of {material_list(layout, materials)}"
    }
    :machine_load(:whole) => "load"
    :machine_load(:of(materials)) => "load of {material_list(layout, materials)}"
  }
}

fn measured(kind: LimitKind<Size>, value: Ratio, decimals: u8) -> Text {
  match kind {
    :bin_share(_, _) => figures.percent(value, decimals)
    :machine_load(_) => figures.amount(value, decimals)
  }
}

fn highest_feed_line(layout: Layout, tallies: [Tally], verdicts: [Verdict], decimals: u8) -> Text {
  supply = ratio.sum(tallies.map(tally => tally.supply()))
  highest = limits.highest_feed(verdicts, supply) else return "Highest feed: no limit\n"
  per_hour = figures.amount_rounded_down(highest.per_hour, decimals)
  machines = highest.machines.map(machine => layout.stations[machine].name)
  "Highest feed: {per_hour} per hour, set by {machines.join(", ")}\n"
}

// What enters each station of one kind.
fn station_rows(layout: Layout, tallies: [Tally], kind: Kind, decimals: u8) -> List<Row> {
  var rows = List<Row>()
  for number, station in layout.stations {
    if station.kind != kind { continue }
    rows.push(material_row([station.name], tallies.map(tally => tally.inflow(number)), decimals))
  }

  rows
}

fn material_heading(take labels: Row, layout: Layout) -> Row {
  proved require not labels.has("Total")
  claim not result[..result.size - 1].has("Total")

  labels + layout.materials.map(material => material.name) + [total_heading]
}

// The total is added up before anything is rounded.
fn material_row(take labels: Row, amounts: [Ratio], decimals: u8) -> Row {
  total = figures.amount(ratio.sum(amounts), decimals)
  labels + amounts.map(amount => figures.amount(amount, decimals)) + [total]
}

fn material_list(layout: Layout, materials: Set<Size>) -> Text {
  materials.map(m => layout.materials[m].name).join(",")
}

fn percent(share: Ratio?, decimals: u8) -> Text {
  share.map(known => figures.percent(known, decimals)) else no_figure
}

// The first row is the heading. The columns of names come first, and figures fill the others.
fn section(title: Str, rows: [Row], name_columns: Size) -> Text {
  var alignments = List.filled(name_columns, unicode.Align.left)
  alignments.grow_to(rows[0].size, :right)
  "{title}\n{unicode.format_table(rows, alignments)}"
}

// Says which material is trapped, by which machines, and how it gets there.
pub fn trap(layout: Layout, trapped: TrappedMaterial) -> Text {
  material = layout.materials[trapped.material].name
  machines = trapped.trap.machines.map(machine => layout.stations[machine].name)
  route = trapped.trap.route.map(b => layout.belts[b])
  stops = [route[0].from] + route.map(belt => belt.to)
  way_in = stops.map(stop => layout.stations[stop].name).join(" -> ")
  "{material} can never leave the loop of {machines.join(", ")} (it gets there by {way_in})"
}
