// A small plant, its file and its whole report, worked out by Cramer's rule in whole numbers.
// It uses none of the program's code, so that a mistake there can't be in both.
// src/command/exact_model.tests compares the command with it.
import random

// Stations 0 to 2 are bins, 3 to 5 are machines, and 6 and 7 are feeds.
const names: List<Text> = ["bales", "cullet", "waste", "screen", "eddy", "optic", "kerb", "trade"]
const materials: List<Text> = ["PET", "glass"]

pub type Target = Int where 0 <= it <= 5
pub type Decimals = Int where 0 <= it <= 6

// Rates and fractions are picked from these, in thousandths. The extremes make slow loops, traces
// and bins that are nearly pure.
const rates = [2500, 40_000, 1000, 333, 1, 0]
const fractions = [500, 333, 999, 1, 1000, 0]
pub type Pick = Int where 0 <= it <= 5

// These are all the ways to list some of the materials.
const listings: List<List<Int>> = [[0], [1], [0, 1], [1, 0]]
pub type Listing = Int where 0 <= it <= 3

fn listed(listing: Listing, comma: Str) -> Text {
  listings[listing].map(m => materials[m]).join(comma)
}

fn total_of(listing: Listing, amounts: [i128; 2]) -> i128 { listings[listing].sum(m => amounts[m]) }

pub data Feed { to: Target, rates: [Pick; 2] }
pub data Machine { to: Target, fractions: [Pick; 2], rest_to: Target, is_rest_first: Bool }

// A limit is on one of the three bins, or of the three machines if it's on a load.
pub type Subject = Int where 0 <= it <= 2

pub type Measure =
  | purity
  | recovery
  | content_of(Listing)
  | recovery_of(Listing)
  | load
  | load_of(Listing)

pub data Limit { subject: Subject, measure: Measure, is_floor: Bool, bound: Pick }

// `seed` shuffles the stations in the file, and scatters the limits among its lines.
// `off` has the machines that the command line names, in its order, and may repeat one.
pub data Plant {
  wants: [Listing?; 3],
  machines: [Machine; 3],
  feeds: [Feed; 2],
  limits: List<Limit>,
  seed: u16,
  off: [Subject?; 3],
}

fn Limit.is_load(self) -> Bool { @measure is :load | :load_of(_) }

fn Limit.station(self) -> Int {
  if @is_load() { 3 + @subject } else { @subject }
}

fn Limit.thousandths(self) -> Int {
  if @is_load() { rates[@bound] } else { fractions[@bound] }
}

// Unless it's zero, a bin's limit needs a % or a /.
fn Limit.number(self) -> Text {
  if @is_load() or @thousandths() == 0 { return with_point(@thousandths(), 3) }
  if @bound % 2 == 0 { "{with_point(@thousandths(), 1)}%" } else { "{@thousandths()}/1000" }
}

fn Limit.direction(self) -> Str {
  if @is_floor and not @is_load() { "at least" } else { "at most" }
}

fn Measure.words(self, comma: Str) -> Text {
  match self {
    :purity => "purity"
    :recovery => "recovery"
    :content_of(listing) => "content of {listed(listing, comma)}"
    :recovery_of(listing) => "recovery of {listed(listing, comma)}"
    :load => "load"
    :load_of(listing) => "load of {listed(listing, comma)}"
  }
}

// This leaves out the limits that would be mistakes, as their bin wants nothing.
fn Plant.valid_limits(self) -> List<Limit> {
  @limits.filter(
    limit => limit.measure is not (:purity | :recovery) or @wants[limit.subject] is not none
  )
}

data Belt { from: Int, outlet: Text, to: Int, thousandths: [Int; 2] }

fn is_bin(station: Int) -> Bool { station < 3 }
fn is_feed(station: Int) -> Bool { station >= 6 }
fn is_machine(station: Int) -> Bool { 3 <= station < 6 }

fn Plant.stations(self) -> List<Int> {
  var order = List.filled_by(names.size, station => Int(station)), rng = random.new(u64(@seed))
  rng.shuffle(edit order)
  order
}

fn Plant.belts_from(self, from: Int) -> List<Belt> {
  if is_bin(from) { return [] }
  if is_feed(from) {
    Feed { to, rates: [first, second] } = @feeds[from - 6]
    return [Belt { from, outlet: "-", to, thousandths: [rates[first], rates[second]] }]
  }

  machine = @machines[from - 3]
  (first, second) = (fractions[machine.fractions[0]], fractions[machine.fractions[1]])
  picked = Belt { from, outlet: "picked", to: machine.to, thousandths: [first, second] }
  rest = Belt {
    from,
    outlet: "left",
    to: machine.rest_to,
    thousandths: [1000 - first, 1000 - second],
  }

  if machine.is_rest_first { [rest, picked] } else { [picked, rest] }
}

fn Plant.is_off(self, station: Int) -> Bool { @off.any(named => named == station - 3) }

// The belts as the line runs, where `belts_from` has them as they're written.
fn Plant.belts(self) -> List<Belt> {
  @stations().flat_map(station => @belts_from(station)).map(belt => {
    if not @is_off(belt.from) { return belt }
    Belt { ..belt, thousandths: if belt.outlet == "left" { [1000, 1000] } else { [0, 0] } }
  })
}

pub fn Plant.options(self) -> Text {
  @off.filter_map(named => named.map(machine => "--off {names[3 + machine]} ")).join("")
}

// The line that begins a report or a trap's refusal, if any machine is off.
pub fn Plant.switched_off(self) -> Text? {
  off = @stations().filter(station => @is_off(station)).map(machine => names[machine])
  if off.is_empty() { none } else { "Switched off: {off.join(", ")}" }
}

pub fn Plant.file(self) -> Text {
  var lines = @file_without_limits().lines().map(line => "{line}\n"), rng = random.new(u64(@seed))
  limits = @valid_limits()
  places = limits.map(_ => rng.below(lines.size + 1)).sorted()
  for i, limit in limits {
    terms = "{limit.measure.words(", ")} {limit.direction()} {limit.number()}"
    lines.insert(places[i] + i, "limit {names[limit.station()]}: {terms}\n")
  }

  lines.join("")
}

fn Plant.file_without_limits(self) -> Text {
  var file = ""
  for station in @stations() {
    if is_bin(station) {
      wants = @wants[station].map(wanted => " wants {listed(wanted, ", ")}") else ""
      file.add("bin {names[station]}{wants}\n")
    } else if is_machine(station) {
      file.add("machine {names[station]}\n")
    }

    for belt in @belts_from(station) {
      [pet, glass] = belt.thousandths
      to = names[belt.to]
      file.add(match belt.outlet {
        "-" => "feed {names[station]} -> {to}: PET {pet}/1000, glass {with_point(glass, 3)}\n"
        "left" => "  left -> {to}: rest\n"
        _ if pet == 0 => "  picked -> {to}: glass {glass}/1000\n"
        else => "  picked -> {to}: glass {with_point(glass, 1)}%, PET {with_point(pet, 3)}\n"
      })
    }
  }

  file
}

// The stations that a material can get to from `starts`, in the order of the file.
fn Plant.reached(self, material: Int, starts: [Int]) -> List<Int> {
  var reached = Set.of(starts)
  belts = @belts()
  for _ in names {
    for belt in belts {
      if reached.has(belt.from) and belt.thousandths[material] > 0 { reached.add(belt.to) }
    }
  }

  @stations().filter(station => reached.has(station))
}

pub data Loop { material: Text, machines: List<Text> }

// A machine traps a material if that gets there, and comes back from wherever it goes next.
pub fn Plant.traps(self) -> List<Loop> {
  var loops = List<Loop>()
  for m, material in materials {
    for station in @reached(m, [6, 7]) {
      onward = @reached(m, [station])
      if is_machine(station) and onward.all(next => @reached(m, [next]).has(station)) {
        loops.push_unique(Loop { material, machines: onward.map(machine => names[machine]) })
      }
    }
  }

  loops
}

// Whether some of the material really travels along these stations, from a feed into the loop.
pub fn Plant.is_way_in(self, trap: Loop, stops: [Text]) -> Bool {
  m = materials.find(trap.material) else panic("a loop's material is known")
  names[6..].has(stops[0])
    and trap.machines.has(stops[stops.size - 1])
    and every i in 1..stops.size {
      @belts().any(belt => {
        names[belt.from] == stops[i - 1] and names[belt.to] == stops[i] and belt.thousandths[m] > 0
      })
    }
}

fn determinant(rows: [[i128; 3]; 3]) -> i128 {
  [[a, b, c], [d, e, f], [g, h, i]] = rows
  a * (e * i - f * h) - b * (d * i - f * g) + c * (d * h - e * g)
}

// Belt b carries `parts[b] / scale` thousandths per hour.
data Solution { parts: List<i128>, scale: i128 }

// What enters a machine is what the feeds bring it, plus its share of what enters each machine.
fn Plant.solve(self, material: Int) -> Solution {
  reached = @reached(material, [6, 7])
  var matrix: [[i128; 3]; 3] = [[1000, 0, 0], [0, 1000, 0], [0, 0, 1000]], fed = [i128(0); 3]
  for belt in @belts() {
    if not is_machine(belt.to) or not reached.has(belt.from) { continue }
    if is_feed(belt.from) {
      fed[belt.to - 3] += belt.thousandths[material]
    } else {
      matrix[belt.to - 3][belt.from - 3] -= belt.thousandths[material]
    }
  }

  scale = determinant(matrix)
  parts = @belts().map(belt => {
    if is_feed(belt.from) { return scale * belt.thousandths[material] }
    var replaced = copy matrix
    for row in 0..3 { replaced[row][belt.from - 3] = fed[row] }
    determinant(replaced) * belt.thousandths[material]
  })

  Solution { parts, scale }
}

// Both materials' flows, over one scale, with how to print them.
data Flows { belts: List<Belt>, parts: [List<i128>; 2], scale: i128, decimals: Int }

fn Flows.carried(self, counts: fn(Belt) -> Bool) -> [i128; 2] {
  var totals = [i128(0); 2]
  for b, belt in @belts {
    if counts(belt) {
      for m in 0..2 { totals[m] += @parts[m][b] }
    }
  }

  totals
}

fn Flows.cells(self, counts: fn(Belt) -> Bool) -> Text {
  [pet, glass] = @carried(counts)
  [pet, glass, pet + glass].map(parts => amount(parts, @scale, @decimals)).join(" ")
}

// The report of a plant with no trap, with one space between columns.
pub fn Plant.report(self, decimals: Int) -> List<Text> {
  (pet, glass) = (@solve(0), @solve(1))
  flows = Flows {
    belts: @belts(),
    parts: [pet.parts.map(part => part * glass.scale), glass.parts.map(part => part * pet.scale)],
    scale: pet.scale * glass.scale * 1000,
    decimals,
  }

  bins = @stations().filter(station => is_bin(station))
  machines = @stations().filter(station => is_machine(station))
  supply = flows.carried(belt => is_feed(belt.from))

  var lines: List<Text> = if @switched_off() is some(line) { [line, ""] } else { [] }
  lines.append(["YIELD", "Bin Wants Per hour Purity Recovery"])
  for bin in bins {
    held = flows.carried(belt => belt.to == bin)
    whole = held[0] + held[1]
    total = amount(whole, flows.scale, decimals)
    if @wants[bin] is some(wanted) {
      purity = percent(total_of(wanted, held), whole, decimals)
      recovery = percent(total_of(wanted, held), total_of(wanted, supply), decimals)
      lines.push("{names[bin]} {listed(wanted, ",")} {total} {purity} {recovery}")
    } else {
      lines.push("{names[bin]} - {total} - -")
    }
  }

  lines.append(["", "BELTS, per hour", "From Outlet To PET glass Total"])
  for belt in flows.belts {
    cells = flows.cells(other => other == belt)
    lines.push("{names[belt.from]} {belt.outlet} {names[belt.to]} {cells}")
  }

  lines.append(["", "MACHINE LOADS, per hour, counting every pass", "Machine PET glass Total"])
  for machine in machines {
    lines.push("{names[machine]} {flows.cells(belt => belt.to == machine)}")
  }

  lines.append(["", "BALANCE, per hour", "Bin PET glass Total"])
  for bin in bins {
    lines.push("{names[bin]} {flows.cells(belt => belt.to == bin)}")
  }

  lines.push("Total out {flows.cells(belt => is_bin(belt.to))}")
  lines.push("Total in {flows.cells(belt => is_feed(belt.from))}")

  limits = @valid_limits()
  if not limits.is_empty() {
    lines.append(["", "LIMITS", "Verdict Name Measure Must be Limit Actual"])
    lines.append(limits.map(limit => @limit_row(flows, limit)))
  }

  loads = limits.filter(limit => limit.is_load())
  if not loads.is_empty() {
    lines.append(["", "Highest feed: {@highest_feed(flows, loads)}"])
  }

  lines
}

fn Plant.highest_feed(self, flows: Flows, limits: [Limit]) -> Text {
  loaded = limits.map(limit => (limit, @figure(flows, limit).0)).filter(((_, load)) => load > 0)
  tightest = loaded.filter(((limit, load)) => {
    loaded.all(
      ((other, other_load)) => other_load * limit.thousandths() <= load * other.thousandths()
    )
  })

  (first, first_load) = tightest.first() else return "no limit"
  supply = flows.carried(belt => is_feed(belt.from)).sum()
  units = supply * first.thousandths() * one(flows.decimals) / (1000 * first_load)
  figure: Text = if first.thousandths() == 0 {
    "0"
  } else if units == 0 {
    "<{with_point(1, flows.decimals)}"
  } else {
    with_point(units, flows.decimals)
  }

  machines = @stations().filter(station => tightest.any(((limit, _)) => limit.station() == station))
  "{figure} per hour, set by {machines.map(machine => names[machine]).join(", ")}"
}

// A limit's figure, as a top and a bottom. The bottom is 0 if there's no such figure.
fn Plant.figure(self, flows: Flows, limit: Limit) -> (i128, i128) {
  held = flows.carried(belt => belt.to == limit.station())
  supply = flows.carried(belt => is_feed(belt.from))
  listing = match limit.measure {
    :purity | :recovery => @wants[limit.subject] else panic("the limit is valid")
    :content_of(named) | :recovery_of(named) | :load_of(named) => named
    :load => return (held[0] + held[1], flows.scale)
  }

  bottom = match limit.measure {
    :purity | :content_of(_) => held[0] + held[1]
    :recovery | :recovery_of(_) => total_of(listing, supply)
    :load | :load_of(_) => flows.scale
  }

  (total_of(listing, held), bottom)
}

fn Plant.limit_row(self, flows: Flows, limit: Limit) -> Text {
  (top, bottom) = @figure(flows, limit)
  excess = 1000 * top - bottom * limit.thousandths()
  is_met = bottom > 0 and if limit.direction() == "at least" { excess >= 0 } else { excess <= 0 }
  figures = if limit.is_load() {
    "{amount(limit.thousandths(), 1000, flows.decimals)} {amount(top, bottom, flows.decimals)}"
  } else {
    "{percent(limit.thousandths(), 1000, flows.decimals)} {percent(top, bottom, flows.decimals)}"
  }

  verdict = if is_met { "met" } else { "MISSED" }
  "{verdict} {names[limit.station()]} {limit.measure.words(",")} {limit.direction()} {figures}"
}

fn one(decimals: Int) -> i128 { i128(Int.pow(10, decimals)) }

fn nearest(top: i128, bottom: i128, decimals: Int) -> i128 {
  (2 * top * one(decimals) + bottom) / (2 * bottom)
}

// Writes so many units of the last decimal place.
pub fn with_point(units: i128, decimals: Int) -> Text {
  if decimals == 0 { return "{units}" }
  "{units / one(decimals)}.{Int(units % one(decimals)).zero_pad(decimals)}"
}

fn amount(top: i128, bottom: i128, decimals: Int) -> Text {
  if top == 0 { return "0" }
  units = nearest(top, bottom, decimals)
  if units == 0 { "<{with_point(1, decimals)}" } else { with_point(units, decimals) }
}

fn percent(part: i128, whole: i128, decimals: Int) -> Text {
  if whole == 0 { return "-" }
  if part < whole and nearest(100 * part, whole, decimals) == 100 * one(decimals) {
    return ">{with_point(100 * one(decimals) - 1, decimals)}%"
  }

  "{amount(100 * part, whole, decimals)}%"
}
