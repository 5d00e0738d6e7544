// Judges the steady flow against the layout's limits. Nothing here is rounded.
import ./layout { Layout, Limit }
import ./ratio { Fraction, Ratio }
import ./yields { Tally, inflow_of, supply_of, whole_inflow }

// `actual` is none if the figure doesn't exist, such as the content of an empty bin.
pub data Verdict { limit: Limit, actual: Ratio?, is_met: Bool }

// The figure that a limit is about, if it exists.
pub spec fn exact_figure(layout: Layout, tallies: [Tally], limit: Limit) -> Fraction? {
  station = try layout.stations.get(limit.station)
  materials = if limit.materials.is_empty() { station.wanted } else { limit.materials }
  part = inflow_of(tallies, limit.station, materials)
  whole = whole_inflow(tallies, limit.station)
  match limit.measure {
    :purity | :content => share_of(part, whole)
    :recovery => share_of(part, supply_of(tallies, materials))
    :load => if limit.materials.is_empty() { whole } else { part }
  }
}

pub spec fn share_of(part: Fraction, whole: Fraction) -> Fraction? {
  if whole.top == 0 { none } else { part.over(whole) }
}

pub spec fn satisfies(figure: Fraction, limit: Limit) -> Bool {
  excess = figure.minus(limit.bound.exact()).top
  match limit.direction {
    :at_least => excess >= 0
    :at_most => excess <= 0
  }
}

pub fn judge(layout: Layout, tallies: [Tally], limit: Limit) -> Verdict {
  spec figure = exact_figure(layout, tallies, limit)
  claim result.is_met == (figure is some(exact) and satisfies(exact, limit))
  claim identical(result.limit, limit), is_figure(result.actual, figure)

  actual = measure(layout, tallies, limit)
  is_met = actual is some(value) and match limit.direction {
    :at_least => value.compare(limit.bound) >= 0
    :at_most => value.compare(limit.bound) <= 0
  }

  Verdict { limit, actual, is_met }
}

pub spec fn is_figure(actual: Ratio?, figure: Fraction?) -> Bool {
  if figure is some(exact) {
    actual is some(value) and value.is_exactly(exact)
  } else {
    actual is none
  }
}

fn measure(layout: Layout, tallies: [Tally], limit: Limit) -> Ratio? {
  claim is_figure(result, exact_figure(layout, tallies, limit))

  station = limit.station
  wanted = layout.stations[station].wanted
  materials = if limit.materials.is_empty() { wanted } else { limit.materials }
  match limit.measure {
    :purity | :content => yields.content(tallies, station, materials)
    :recovery => yields.recovery(tallies, station, materials)
    :load if limit.materials.is_empty() => yields.all_entering(tallies, station)
    :load => yields.entering(tallies, station, materials)
  }
}
