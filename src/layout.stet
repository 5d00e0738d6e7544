// Joins the lines of a file into a plant, and refuses one whose parts don't fit together.
import unicode
import ./figures
import ./measures { LimitKind }
import ./network { Kind, Network }
import ./ratio { Fraction, Ratio, exact_sum }
import ./syntax { Line, Mistake, Share }

part layout_rules, switching, proofs/switching

// Everything is in the order of the file.
pub type Layout {
  pub readonly stations: List<Station>,
  pub readonly belts: List<Belt>,
  pub readonly materials: List<Material>,
  pub readonly limits: List<Limit>,
  station_numbers: Numbers,
}
  claim every material in @materials {
    is_network_of(material.network, material.name, @stations, @belts)
  }
  claim has_one_rest_each(@belts), have_own_names(@stations)
  claim is_index_of(@station_numbers, @stations), has_every_name(@station_numbers, @stations)
  claim every number, station in @stations {
    if station.is_off { is_switchable(@stations, @belts, number) }
  }
  claim differ_beyond_capitals(@materials.map(material => material.name))
  claim every material in @materials { not is_total(material.name) }

pub data Station {
  name: Text,
  kind: Kind,
  line: Int,
  wanted: Set<Size> = Set(),
  is_off: Bool = false,
}

// A feed's belt has no outlet, and its share lists what arrives.
pub data Belt { from: Size, outlet: Text?, to: Size, share: Share, line: Int }

pub data Material { name: Text, network: Network }

pub data Limit { station: Size, kind: LimitKind<Size>, bound: Ratio }

// The number of each station, or of each material, by its name.
type Numbers = Map<Text, Size>

// Only the first mistake that's found is reported, so the order of these steps decides which it is.
pub fn read(file: [u8]) -> Layout {
  claim if syntax.read(file) returns lines {
    if succeeds { result.is_described_by(lines) }
  }

  claim if succeeds { are_all_on(result.stations) }
  claim if syntax.read(file) fails Mistake(_) { fails }

  lines = syntax.read(file)
  materials = number_materials(lines)
  if materials.is_empty() {
    fail Mistake { line: none, message: "the layout has no feed" }
  }

  names = materials.keys()
  check_material_names(names, lines)
  (stations, numbers) = read_stations(lines, materials)
  belts = read_belts(lines, stations, numbers, materials)
  check_repeated_outlets(stations, belts)
  outlets = belts_by_station(stations, belts)
  Layout {
    stations,
    belts,
    materials: names.map(name => Material {
      name,
      network: checked_network(name, stations, belts, outlets),
    }),
    limits: read_limits(lines, stations, numbers, materials),
    station_numbers: numbers,
  }
}

// The feeds say which materials there are, so that a misspelled one elsewhere is caught.
fn number_materials(lines: [Line]) -> Numbers {
  claim is_numbered_in_order(result)
  claim every name: Text {
    result.has(name) == any line in lines { feeds(line, name) }
  }

  var materials = Map<Text, Size>()
  for at, line in lines {
    invariant every name: Text {
      materials.has(name) == any done in lines[..at] { feeds(done, name) }
    }

    :feed(_, _, rates) = line.statement else continue
    for name, _ in rates {
      invariant every other: Text {
        materials.has(other)
          == ((any done in lines[..at] { feeds(done, other) })
            or (rates.has(other) and not _rest.has(other)))
      }

      if not materials.has(name) { materials[name] = materials.size }
    }
  }

  materials
}

// The report heads each material's column with its name, and their sum's with this. So no material
// may have this name, which would most likely be a spreadsheet's sum anyway.
pub const total_heading = "Total"

// Refuses the first name that's the total's, or an earlier material's, if capitals are ignored.
fn check_material_names(names: [Text], lines: [Line]) {
  claim if succeeds { differ_beyond_capitals(names) }
  claim if succeeds {
    every name in names { not is_total(name) }
  }

  total = ignoring_capitals(total_heading)
  var spellings = Map<Text, Text>()
  for at, name in names {
    invariant every done in names[..at] { spellings.has(ignoring_capitals(done)) }

    key = ignoring_capitals(name)
    if key == total {
      fail at_first_feed(lines, name, "{name} looks like a sum, so it can't be a material")
    }

    if spellings.get(key) is some(first) {
      fail at_first_feed(lines, name, "the materials {first} and {name} differ only in capitals")
    }

    spellings[key] = name
  }
}

// A mistake on the line of the first feed that lists this material.
fn at_first_feed(lines: [Line], material: Str, message: Str) -> Mistake {
  feed = lines.first_where(line => line.statement is :feed(_, _, rates) and rates.has(material))
    else panic("every material comes from a feed")
  Mistake { line: feed.number, message }
}

// Names that differ only in capitals give the same text. Turkish pairs ı with I, and İ with i,
// which name_key doesn't, so here all four are one letter.
fn ignoring_capitals(name: Str) -> Text {
  unicode.name_key(name).replace("ı", "i").replace("i\u{307}", "i")
}

fn find_material(materials: Numbers, name: Str, line: Int) -> Size {
  materials.get(name) else fail Mistake { line, message: "no feed has a material named {name}" }
}

fn find_materials(materials: Numbers, names: Set<Text>, line: Int) -> Set<Size> {
  proved require is_numbered_in_order(materials)
  claim if succeeds { stand_for(result, names, materials.keys()) }

  var numbers = Set<Size>()
  for name in names { numbers.add(find_material(materials, name, line)) }
  numbers
}

// Returns the stations, and the number of each by its name.
fn read_stations(lines: [Line], materials: Numbers) -> (List<Station>, Numbers) {
  proved require is_numbered_in_order(materials)
  claim if succeeds {
    are_declared(result.0, lines, materials.keys())
      and have_own_names(result.0)
      and are_all_on(result.0)
  }

  claim if succeeds {
    is_index_of(result.1, result.0) and has_every_name(result.1, result.0)
  }

  var stations = List<Station>(), numbers = Map<Text, Size>()
  for Line { number: line, statement } in lines {
    invariant have_own_names(stations),
      is_index_of(numbers, stations),
      has_every_name(numbers, stations)

    station = match statement {
      :feed(name, _, _) => Station { name, kind: :feed, line }
      :machine(name) => Station { name, kind: :machine, line }
      :bin(name, wanted) => Station {
        name,
        kind: :bin,
        line,
        wanted: find_materials(materials, wanted, line),
      }
      :outlet(_, _, _) | :limit(_) => continue
    }

    if numbers.get(station.name) is some(earlier) {
      first = stations[earlier].line
      fail Mistake { line, message: "the name {station.name} is already used on line {first}" }
    }

    numbers[station.name] = stations.size
    stations.push(station)
  }

  (stations, numbers)
}

fn read_belts(
  lines: [Line],
  stations: [Station],
  numbers: Numbers,
  materials: Numbers,
) -> List<Belt> {
  proved require is_index_of(numbers, stations)
  claim if succeeds { are_drawn(result, lines, stations) }
  claim if succeeds {
    every belt in result {
      if belt.outlet is not none { lists_only(belt, materials.keys()) }
    }
  }

  var belts = List<Belt>(), latest: Size? = none
  for at, Line { number: line, statement } in lines {
    // The belts so far are those of the lines so far, and `latest` owns any outlet that comes next.
    invariant are_drawn(belts, lines[..at], stations)
    invariant if latest is some(machine) {
      open_machine(lines[..at]) is some(name) and is_named(stations, machine, name)
    }

    // Each outlet's materials were looked up as it was added.
    invariant every belt in belts {
      if belt.outlet is not none { lists_only(belt, materials.keys()) }
    }

    match statement {
      :feed(name, target, rates) => {
        from = numbers.get(name) else panic("every station has a number")
        to = find_target(stations, numbers, target, line)
        belts.push(Belt { from, outlet: none, to, share: :listed(rates), line })
        latest = none
      }
      :machine(name) => latest = some(numbers.get(name) else panic("every station has a number"))
      :bin(_, _) => latest = none
      :outlet(name, target, share) => {
        from = latest else fail Mistake { line, message: "the outlet {name} isn't under a machine" }
        to = find_target(stations, numbers, target, line)
        if share is :listed(fractions) {
          for material, _ in fractions { _ = find_material(materials, material, line) }
        }

        belts.push(Belt { from, outlet: name, to, share, line })
      }
      :limit(_) => {}  // A limit may stand among a machine's outlets.
    }
  }

  belts
}

fn find_station(numbers: Numbers, name: Str, line: Int) -> Size {
  numbers.get(name) else fail Mistake { line, message: "no machine or bin is named {name}" }
}

fn find_target(stations: [Station], numbers: Numbers, name: Str, line: Int) -> Size {
  target = find_station(numbers, name, line)
  if stations[target].kind == :feed {
    fail Mistake { line, message: "{name} is a feed, and a belt has to lead to a machine or a bin" }
  }

  target
}

fn read_limits(
  lines: [Line],
  stations: [Station],
  numbers: Numbers,
  materials: Numbers,
) -> List<Limit> {
  proved require is_index_of(numbers, stations), is_numbered_in_order(materials)
  claim if succeeds { are_stated(result, lines, stations, materials.keys()) }

  var limits = List<Limit>()
  for Line { number: line, statement } in lines {
    :limit(written) = statement else continue
    station = find_station(numbers, written.name, line)
    if misfit(written.kind, stations[station]) is some(message) { fail Mistake { line, message } }
    kind = with_material_numbers(written.kind, materials, line)
    limits.push(Limit { station, kind, bound: written.bound })
  }

  limits
}

// Says why the station can't have this kind of limit, or returns none if it can.
fn misfit(kind: LimitKind<Text>, station: Station) -> Text? {
  match station.kind {
    :feed => "{station.name} is a feed, and a limit has to be on a machine or a bin"
    :machine if kind is :bin_share(share, _) =>
      "{station.name} is a machine, which has no {share.word()}"
    :bin if kind is :machine_load(_) => "{station.name} is a bin, which has no load"
    :bin
      if kind is :bin_share(share, _)
        and share is :purity | :recovery
        and station.wanted.is_empty() => "{station.name} wants nothing, so it has no {share.word()}"
    :machine | :bin => none
  }
}

fn with_material_numbers(kind: LimitKind<Text>, materials: Numbers, line: Int) -> LimitKind<Size> {
  proved require is_numbered_in_order(materials)
  claim if succeeds { is_same_kind(result, kind, materials.keys()) }

  match kind {
    :bin_share(:purity, direction) => :bin_share(:purity, direction)
    :bin_share(:recovery, direction) => :bin_share(:recovery, direction)
    :bin_share(:content_of(names), direction) =>
      :bin_share(:content_of(find_materials(materials, names, line)), direction)
    :bin_share(:recovery_of(names), direction) =>
      :bin_share(:recovery_of(find_materials(materials, names, line)), direction)
    :machine_load(:whole) => :machine_load(:whole)
    :machine_load(:of(names)) => :machine_load(:of(find_materials(materials, names, line)))
  }
}

// Refuses an outlet that has the name of an earlier one of its machine, or takes the rest again.
fn check_repeated_outlets(stations: [Station], belts: [Belt]) {
  claim if succeeds { has_one_rest_each(belts) }

  var outlet_lines = Map<(Size, Text?), Int>(), rest_lines = Map<Size, Int>()
  for b, Belt { from, outlet, share, line, .. } in belts {
    invariant every done in belts[..b] {
      if done.share is :rest { rest_lines.has(done.from) }
    }

    machine = stations[from].name
    namesake = outlet_lines.put((from, outlet), line)
    other_rest = if share is :rest { rest_lines.put(from, line) } else { none }

    // If it repeats two outlets, it's the earlier one that's reported.
    if namesake is some(first) and first <= (other_rest else first) {
      fail Mistake { line, message: "{machine} has an outlet of this name on line {first}" }
    }

    if other_rest is some(first) {
      fail Mistake { line, message: "the rest of {machine} is already taken on line {first}" }
    }
  }
}

fn belts_by_station(stations: [Station], belts: [Belt]) -> List<List<Belt>> {
  claim is_grouped(result, belts, stations.size)

  var outlets = List.filled(stations.size, List<Belt>())
  for belt in belts { outlets[belt.from].push(belt) }
  outlets
}

// One material's network, unless `check_splits` refuses how a machine splits it.
fn checked_network(
  material: Str,
  stations: [Station],
  belts: [Belt],
  outlets: [List<Belt>],
) -> Network {
  proved require is_grouped(outlets, belts, stations.size), are_all_on(stations)
  claim if succeeds { is_network_of(result, material, stations, belts) }

  rests = check_splits(material, stations, outlets)
  Network {
    stations: stations.map(station => station.kind),
    belts: belts.map(belt => network.Belt {
      from: belt.from,
      to: belt.to,
      amount: if belt.share is :rest { rests[belt.from] } else { listed_amount(belt, material) },
    }),
  }
}

// A belt has none of a material that it doesn't list.
fn listed_amount(belt: Belt, material: Str) -> Ratio {
  claim result.exact() == listed(belt, material)

  if belt.share is :listed(amounts) and amounts.get(material) is some(amount) { return amount }
  Ratio.whole(0)
}

// Refuses the first machine that doesn't pass on exactly all of this material. Returns the fraction
// that each station leaves for its rest outlet.
fn check_splits(material: Str, stations: [Station], outlets: [List<Belt>]) -> List<Ratio> {
  claim if succeeds {
    result.size == stations.size and every number, rest in result {
      if stations[number].kind == :machine { is_rest_of(rest, outlets[number], material) }
    }
  }

  var rests = List<Ratio>()
  for number, station in stations {
    invariant rests.size == number
    invariant every done, rest in rests {
      if stations[done].kind == :machine { is_rest_of(rest, outlets[done], material) }
    }

    if station.kind == :machine {
      check_has_outlets(station, outlets[number])
      rests.push(check_fractions(material, station, outlets[number]))
    } else {
      rests.push(Ratio.whole(0))
    }
  }

  rests
}

fn check_has_outlets(machine: Station, outlets: [Belt]) {
  claim succeeds == (outlets.size > 0)

  if outlets.is_empty() {
    fail Mistake { line: machine.line, message: "{machine.name} has no outlets" }
  }
}

// Refuses fractions that add up to more than 1, or to less if no outlet takes the rest. Returns the
// fraction that they leave over.
fn check_fractions(material: Str, machine: Station, outlets: [Belt]) -> Ratio {
  claim succeeds == is_all_taken(outlets, material)
  claim if succeeds { result.is_exactly(unlisted(outlets, material)) }

  line = machine.line
  fractions = outlets.map(outlet => listed_amount(outlet, material))
  total = ratio.sum(fractions)
  proof ratio.sums_agree(fractions, outlets.map(outlet => listed(outlet, material)), total)
  subject = "the fractions of {material} at {machine.name}"
  rest = Ratio.whole(1).checked_sub(total) else {
    excess = total.checked_sub(Ratio.whole(1)) else panic("the total is more than 1")
    fail Mistake { line, message: "{subject} are {figures.percent(excess, 3)} over 100%" }
  }

  if not rest.is_zero() and not outlets.any(outlet => outlet.share is :rest) {
    fail Mistake {
      line,
      message: "{subject} are {figures.percent(rest, 3)} short of 100%, and no outlet takes the rest",
    }
  }

  rest
}
