// Joins the lines of a file into a plant, and refuses one whose parts don't fit together.
import ./figures
import ./network { Kind, Network }
import ./ratio { Ratio }
import ./syntax { Line, Mistake, Share }

// Everything is in the order of the file. Each material's network numbers the stations and the
// belts as these lists do.
pub data Layout { stations: List<Station>, belts: List<Belt>, materials: List<Material> }

pub data Station { name: Text, kind: Kind, line: Int, wanted: Size? = none }

// A feed's belt has no outlet, and its share lists what arrives.
pub data Belt { from: Size, outlet: Text?, to: Size, share: Share, line: Int }

pub data Material { name: Text, network: Network }

// The number of each station, or of each material, by its name.
type Numbers = Map<Text, Size>

pub fn read(file: [u8]) -> Layout {
  lines = syntax.read(file)
  materials = number_materials(lines)
  if materials.is_empty() {
    fail Mistake { line: none, message: "the layout has no feed" }
  }

  stations = read_stations(lines, materials)
  belts = read_belts(lines, stations, materials)
  outlets = belts_by_station(stations, belts)
  Layout {
    stations,
    belts,
    materials: materials.keys()
      .map(name => Material { name, network: network_of(name, stations, outlets) }),
  }
}

// The feeds say which materials there are, so that a misspelled one elsewhere is caught.
fn number_materials(lines: [Line]) -> Numbers {
  var materials = Map<Text, Size>()
  for line in lines {
    :feed(_, _, rates) = line.statement else continue
    for name, _ in rates {
      if not materials.has(name) { materials[name] = materials.size }
    }
  }

  materials
}

fn find_material(materials: Numbers, name: Str, line: Int) -> Size {
  materials.get(name) else fail Mistake { line, message: "no feed has a material named {name}" }
}

fn read_stations(lines: [Line], materials: Numbers) -> List<Station> {
  var stations = List<Station>(), first_lines = Map<Text, Int>()
  for Line { number: line, statement } in lines {
    station = match statement {
      :feed(name, _, _) => Station { name, kind: :feed, line }
      :machine(name) => Station { name, kind: :machine, line }
      :bin(name, none) => Station { name, kind: :bin, line }
      :bin(name, some(wanted)) => Station {
        name,
        kind: :bin,
        line,
        wanted: find_material(materials, wanted, line),
      }
      :outlet(_, _, _) => continue
    }

    if first_lines.get(station.name) is some(first) {
      fail Mistake { line, message: "the name {station.name} is already used on line {first}" }
    }

    first_lines[station.name] = line
    stations.push(station)
  }

  stations
}

fn read_belts(lines: [Line], stations: [Station], materials: Numbers) -> List<Belt> {
  var numbers = Map<Text, Size>()
  for number, station in stations { numbers[station.name] = number }

  var belts = List<Belt>(), latest: Size? = none
  for Line { number: line, statement } in lines {
    match statement {
      :feed(name, target, rates) => {
        from = numbers.get(name) else panic("every station has a number")
        to = find_target(stations, numbers, target, line)
        belts.push(Belt { from, outlet: none, to, share: :listed(rates), line })
        latest = none
      }
      :machine(name) => latest = numbers.get(name)
      :bin(_, _) => latest = none
      :outlet(name, target, share) => {
        from = latest else fail Mistake { line, message: "the outlet {name} isn't under a machine" }
        to = find_target(stations, numbers, target, line)
        if share is :listed(fractions) {
          for material, _ in fractions { _ = find_material(materials, material, line) }
        }

        belts.push(Belt { from, outlet: name, to, share, line })
      }
    }
  }

  belts
}

fn find_target(stations: [Station], numbers: Numbers, name: Str, line: Int) -> Size {
  target = numbers.get(name)
    else fail Mistake { line, message: "no machine or bin is named {name}" }
  if stations[target].kind == :feed {
    fail Mistake { line, message: "{name} is a feed, and a belt has to lead to a machine or a bin" }
  }

  target
}

// A station's belts follow it in the file, so joining these lists gives `belts` again.
fn belts_by_station(stations: [Station], belts: [Belt]) -> List<List<Belt>> {
  var outlets = List.filled(stations.size, List<Belt>())
  for belt in belts {
    machine = stations[belt.from].name
    for earlier in outlets[belt.from] {
      if earlier.outlet == belt.outlet {
        fail Mistake {
          line: belt.line,
          message: "{machine} has an outlet of this name on line {earlier.line}",
        }
      }

      if earlier.share is :rest and belt.share is :rest {
        fail Mistake {
          line: belt.line,
          message: "the rest of {machine} is already taken on line {earlier.line}",
        }
      }
    }

    outlets[belt.from].push(belt)
  }

  outlets
}

fn network_of(material: Str, stations: [Station], outlets: [List<Belt>]) -> Network {
  var belts = List<network.Belt>()
  for number, station in stations {
    amounts = match station.kind {
      :machine => fractions_of(material, station, outlets[number])
      :feed | :bin => outlets[number].map(belt => listed_amount(belt, material))
    }

    for i, belt in outlets[number] {
      belts.push(network.Belt { from: belt.from, to: belt.to, amount: amounts[i] })
    }
  }

  Network { stations: stations.map(station => station.kind), belts }
}

// A belt has none of a material that it doesn't list.
fn listed_amount(belt: Belt, material: Str) -> Ratio {
  if belt.share is :listed(amounts) and amounts.get(material) is some(amount) { return amount }
  Ratio.whole(0)
}

// Returns each outlet's fraction of the material. They add up to exactly 1.
fn fractions_of(material: Str, machine: Station, outlets: [Belt]) -> List<Ratio> {
  line = machine.line
  if outlets.is_empty() {
    fail Mistake { line, message: "{machine.name} has no outlets" }
  }

  var fractions = outlets.map(outlet => listed_amount(outlet, material))
  total = ratio.sum(fractions)
  subject = "the fractions of {material} at {machine.name}"
  rest = Ratio.whole(1).checked_sub(total) else {
    excess = total.checked_sub(Ratio.whole(1)) else panic("the total is more than 1")
    fail Mistake { line, message: "{subject} are {figures.percent(excess, 3)} over 100%" }
  }

  if outlets.find_where(outlet => outlet.share is :rest) is some(last_resort) {
    fractions[last_resort] = rest
  } else if not rest.is_zero() {
    fail Mistake {
      line,
      message: "{subject} are {figures.percent(rest, 3)} short of 100%, and no outlet takes the rest",
    }
  }

  fractions
}
