// Judges the steady flow against the layout's limits. Nothing here is rounded.
import ./layout { Layout, Limit }
import ./ratio { Fraction, Ratio }
import ./yields { Tally, exact_inflow_of, exact_supply_of, exact_whole_inflow }

part proofs/limits

// `actual` is none if the figure doesn't exist, such as the content of an empty bin.
pub data Verdict { limit: Limit, actual: Ratio?, is_met: Bool }

// The figure that a limit is about, if it exists.
pub spec fn exact_figure(layout: Layout, tallies: [Tally], limit: Limit) -> Fraction? {
  at = limit.station
  station = try layout.stations.get(at)
  match limit.kind {
    :bin_share(:purity, _) => exact_content(tallies, at, station.wanted)
    :bin_share(:recovery, _) => exact_recovery(tallies, at, station.wanted)
    :bin_share(:content_of(materials), _) => exact_content(tallies, at, materials)
    :bin_share(:recovery_of(materials), _) => exact_recovery(tallies, at, materials)
    :machine_load(:whole) => exact_whole_inflow(tallies, at)
    :machine_load(:of(materials)) => exact_inflow_of(tallies, at, materials)
  }
}

pub spec fn exact_content(tallies: [Tally], bin: Int, materials: Set<Size>) -> Fraction? {
  share_of(exact_inflow_of(tallies, bin, materials), exact_whole_inflow(tallies, bin))
}

pub spec fn exact_recovery(tallies: [Tally], bin: Int, materials: Set<Size>) -> Fraction? {
  share_of(exact_inflow_of(tallies, bin, materials), exact_supply_of(tallies, materials))
}

pub spec fn share_of(part: Fraction, whole: Fraction) -> Fraction? {
  if whole.top == 0 { none } else { part.over(whole) }
}

pub spec fn satisfies(figure: Fraction, limit: Limit) -> Bool {
  excess = figure.minus(limit.bound.exact()).top
  match limit.kind {
    :bin_share(_, :at_least) => excess >= 0
    :bin_share(_, :at_most) | :machine_load(_) => excess <= 0
  }
}

pub spec fn meets(layout: Layout, tallies: [Tally], limit: Limit) -> Bool {
  exact_figure(layout, tallies, limit) is some(figure) and satisfies(figure, limit)
}

pub fn judge(layout: Layout, tallies: [Tally], limit: Limit) -> Verdict {
  spec figure = exact_figure(layout, tallies, limit)
  claim result.is_met == meets(layout, tallies, limit)
  claim identical(result.limit, limit), is_figure(result.actual, figure)

  actual = measure(layout, tallies, limit)
  proof judged_in_either_form(actual, figure, limit)
  is_met = actual is some(value) and match limit.kind.direction() {
    :at_least => value.compare(limit.bound) >= 0
    :at_most => value.compare(limit.bound) <= 0
  }

  Verdict { limit, actual, is_met }
}

pub spec fn is_figure(actual: Ratio?, figure: Fraction?) -> Bool {
  if figure is some(exact) {
    actual is some(value) and value.is_exactly(exact)
  } else {
    actual is none
  }
}

fn measure(layout: Layout, tallies: [Tally], limit: Limit) -> Ratio? {
  claim is_figure(result, exact_figure(layout, tallies, limit))

  station = limit.station
  wanted = layout.stations[station].wanted
  match limit.kind {
    :bin_share(:purity, _) => yields.content(tallies, station, wanted)
    :bin_share(:recovery, _) => yields.recovery(tallies, station, wanted)
    :bin_share(:content_of(materials), _) => yields.content(tallies, station, materials)
    :bin_share(:recovery_of(materials), _) => yields.recovery(tallies, station, materials)
    :machine_load(:whole) => yields.whole_inflow(tallies, station)
    :machine_load(:of(materials)) => yields.inflow_of(tallies, station, materials)
  }
}

// How much the line may be fed. It's `unrated` if no limit is on a load, and `unlimited` if every
// limited load is 0.
pub type Capacity = unrated | unlimited | limited(HighestFeed)

pub fn capacity(tallies: [Tally], verdicts: [Verdict]) -> Capacity {
  if not verdicts.any(verdict => verdict.limit.kind is :machine_load(_)) { return :unrated }
  highest = highest_feed(verdicts, yields.whole_supply(tallies)) else return :unlimited
  :limited(highest)
}

// The greatest total supply that meets every load limit, and the machines that it fills.
pub data HighestFeed { per_hour: Ratio, machines: List<Size> }

// Scaling the feeds from `supply` to `feed` scales each load by the same factor. This is above 0 if
// that takes the load over its limit, and is 0 if it's just at it.
pub spec fn Verdict.overload(self, load: Ratio, supply: Ratio, feed: Ratio) -> Int {
  load.exact().times(feed.exact()).minus(@limit.bound.exact().times(supply.exact())).top
}

pub spec fn Verdict.is_missed_at(self, supply: Ratio, feed: Ratio) -> Bool {
  @limit.kind is :machine_load(_) and @actual is some(load) and @overload(load, supply, feed) > 0
}

pub spec fn Verdict.is_full_at(self, supply: Ratio, feed: Ratio) -> Bool {
  @is_loaded() and @actual is some(load) and @overload(load, supply, feed) == 0
}

pub spec fn Verdict.is_loaded(self) -> Bool {
  @limit.kind is :machine_load(_) and @actual is some(load) and not load.is_zero()
}

// `supply` is today's total, at which the verdicts were reached. Returns none if there's no limit.
pub fn highest_feed(verdicts: [Verdict], supply: Ratio) -> HighestFeed? {
  claim (result is none) == every verdict in verdicts { not verdict.is_loaded() }

  // It's safe to run at, and nothing higher is.
  claim if result is some(highest) {
    every verdict in verdicts { not verdict.is_missed_at(supply, highest.per_hour) }
  }

  claim every feed: Ratio {
    if result is some(highest) and feed.is_above(highest.per_hour) {
      any verdict in verdicts { verdict.is_missed_at(supply, feed) }
    }
  }

  // Each machine that it fills is named once, in the order of the file, and no other is.
  claim if result is some(HighestFeed { per_hour, machines }) {
    (every i in 1..machines.size { machines[i - 1] < machines[i] }) and every machine: Size {
      machines.has(machine) == any verdict in verdicts {
        verdict.limit.station == machine and verdict.is_full_at(supply, per_hour)
      }
    }
  }

  allowances = verdicts.map(verdict => verdict.feed_allowed(supply))
  per_hour = try lowest(allowances)
  var machines = Set<Size>()
  for v, allowance in allowances {
    invariant every machine: Size {
      machines.has(machine) == any verdict in verdicts[..v] {
        verdict.limit.station == machine and verdict.is_full_at(supply, per_hour)
      }
    }

    if allowance is some(feed) and feed.compare(per_hour) == 0 {
      machines.add(verdicts[v].limit.station)
    }
  }

  HighestFeed { per_hour, machines: machines.keys().sorted() }
}

// The total supply that takes this load just to its limit. It's none if no supply would.
fn Verdict.feed_allowed(self, supply: Ratio) -> Ratio? {
  claim (result is not none) == @is_loaded()
  claim every feed: Ratio {
    if result is some(allowed) {
      @is_missed_at(supply, feed) == feed.is_above(allowed)
        and @is_full_at(supply, feed) == feed.is_exactly(allowed.exact())
    }
  }

  if @limit.kind is not :machine_load(_) { return none }
  (load, scaled_bound) = (try @actual, @limit.bound.mul(supply))
  allowed = try scaled_bound.checked_div(load)
  spec exact_bound = @limit.bound.exact().times(supply.exact())
  proof ratio.quotients_agree(scaled_bound, load, exact_bound, load.exact())
  proof overloaded_above(self, load, supply, allowed)
  allowed
}

spec fn is_lowest(least: Ratio?, allowances: [Ratio?]) -> Bool {
  value = least else return every allowance in allowances { allowance is none }
  (any allowance in allowances { identical(allowance, least) }) and every allowance in allowances {
    if allowance is some(feed) { not value.is_above(feed) }
  }
}

fn lowest(allowances: [Ratio?]) -> Ratio? {
  claim is_lowest(result, allowances)

  var least: Ratio? = none
  for allowance in allowances {
    feed = allowance else continue
    if least is some(earlier) and earlier.compare(feed) <= 0 { continue }
    proof ratio.order_is_transitive(feed, least else feed)
    least = feed
  }

  least
}
