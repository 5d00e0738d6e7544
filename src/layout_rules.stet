// What a layout has to be, as its claims state it. None of this is built into the program.
part of layout

// The network has the layout's stations and belts, under the same numbers. Each belt has the amount
// of the material that it lists, or else the rest, and each machine passes on all that it gets.
// The rest of a machine that's off is everything.
pub spec fn is_network_of(
  network: Network,
  material: Str,
  stations: [Station],
  belts: [Belt],
) -> Bool {
  network.stations == stations.map(station => station.kind)
    and network.belts.size == belts.size
    and (every b, belt in belts {
      network.belts[b].from == belt.from and network.belts[b].to == belt.to and match belt.share {
        :listed(_) if stations[belt.from].is_off => network.belts[b].amount.equals(0, 1)
        :rest if stations[belt.from].is_off => network.belts[b].amount.equals(1, 1)
        :listed(_) => network.belts[b].amount.is_exactly(listed(belt, material))
        :rest => if stations[belt.from].kind == :machine {
          network.belts[b].amount.is_exactly(unlisted(belts_from(belts, belt.from), material))
        }
      }
    })
    and every number, station in stations {
      if station.kind == :machine { is_all_taken(belts_from(belts, number), material) }
    }
}

pub spec fn belts_from(belts: [Belt], station: Int) -> [Belt] {
  belts.filter(belt => belt.from == station)
}

pub spec fn listed(belt: Belt, material: Str) -> Fraction {
  match belt.share {
    :listed(amounts) if amounts.has(material) => amounts[material].exact()
    :listed(_) | :rest => Fraction { top: 0, bottom: 1 }
  }
}

// What a machine's outlets leave of a material. It's negative if they list more than all of it.
pub spec fn unlisted(outlets: [Belt], material: Str) -> Fraction {
  Fraction { top: 1, bottom: 1 }.minus(exact_sum(outlets.map(outlet => listed(outlet, material))))
}

pub spec fn is_all_taken(outlets: [Belt], material: Str) -> Bool {
  left = unlisted(outlets, material).top
  left == 0 or (left > 0 and any outlet in outlets { outlet.share is :rest })
}

// The outlets take all of the material, and this is the fraction that they don't list.
spec fn is_rest_of(rest: Ratio, outlets: [Belt], material: Str) -> Bool {
  rest.is_exactly(unlisted(outlets, material)) and is_all_taken(outlets, material)
}

pub spec fn are_all_on(stations: [Station]) -> Bool {
  every station in stations { not station.is_off }
}

// Only a machine with a rest outlet can be off.
pub spec fn is_switchable(stations: [Station], belts: [Belt], number: Int) -> Bool {
  stations.get(number) is some(station)
    and station.kind == :machine
    and any belt in belts { belt.from == number and belt.share is :rest }
}

pub spec fn names_switchable(name: Str, stations: [Station], belts: [Belt]) -> Bool {
  any number, station in stations {
    station.name == name and is_switchable(stations, belts, number)
  }
}

pub spec fn has_one_rest_each(belts: [Belt]) -> Bool {
  every b, belt in belts {
    every earlier in belts[..b] {
      if belt.share is :rest and earlier.share is :rest { belt.from != earlier.from }
    }
  }
}

spec fn is_grouped(outlets: [List<Belt>], belts: [Belt], station_count: Int) -> Bool {
  outlets.size == station_count and every station in 0..station_count {
    identical(outlets[station][..], belts_from(belts, station))
  }
}

// The layout has just what these lines say, in their order, with each name standing for one thing.
pub spec fn Layout.is_described_by(self, lines: [Line]) -> Bool {
  names = @materials.map(material => material.name)
  are_declared(@stations, lines, names)
    and have_own_names(@stations)
    and are_drawn(@belts, lines, @stations)
    and are_stated(@limits, lines, @stations, names)
    and (every name: Text {
      names.has(name) == any line in lines { feeds(line, name) }
    })
    and (every m, name in names { not names[..m].has(name) })
    and every belt in @belts {
      if belt.outlet is not none { lists_only(belt, names) }
    }
}

pub spec fn feeds(line: Line, material: Str) -> Bool {
  line.statement is :feed(_, _, rates) and rates.has(material)
}

// There's a station for each line of a feed, a machine or a bin.
pub spec fn are_declared(stations: [Station], lines: [Line], materials: [Text]) -> Bool {
  line = lines.last() else return stations.is_empty()
  above = lines[..lines.size - 1]
  if line.statement is :outlet(_, _, _) | :limit(_) {
    return are_declared(stations, above, materials)
  }

  stations.last() is some(station)
    and declares(line, station, materials)
    and are_declared(stations[..stations.size - 1], above, materials)
}

pub spec fn declares(line: Line, station: Station, materials: [Text]) -> Bool {
  station.line == line.number and match line.statement {
    :feed(name, _, _) => station.kind == :feed and station.name == name
    :machine(name) => station.kind == :machine and station.name == name
    :bin(name, wanted) =>
      station.kind == :bin and station.name == name and stand_for(station.wanted, wanted, materials)
    :outlet(_, _, _) | :limit(_) => false
  }
}

// These are the numbers of the named materials, in the order that they were written.
pub spec fn stand_for(numbers: Set<Size>, names: Set<Text>, materials: [Text]) -> Bool {
  numbers.size == names.size
    and every i, number in numbers.keys() { materials.get(number) == names.keys()[i] }
}

pub spec fn have_own_names(stations: [Station]) -> Bool {
  every s, station in stations {
    every earlier in stations[..s] { earlier.name != station.name }
  }
}

// No two of the names are the same if capitals are ignored, by Unicode's default rules.
pub spec fn differ_beyond_capitals(names: [Text]) -> Bool {
  every n, name in names {
    every earlier in names[..n] { unicode.name_key(earlier) != unicode.name_key(name) }
  }
}

// The name is Total, in any capitals.
pub spec fn is_total(name: Str) -> Bool { unicode.name_key(name) == unicode.name_key("Total") }

// There's a belt for each line of a feed or an outlet.
pub spec fn are_drawn(belts: [Belt], lines: [Line], stations: [Station]) -> Bool {
  line = lines.last() else return belts.is_empty()
  above = lines[..lines.size - 1]
  if line.statement is :machine(_) | :bin(_, _) | :limit(_) {
    return are_drawn(belts, above, stations)
  }

  belts.last() is some(belt)
    and draws(line, open_machine(above), belt, stations)
    and are_drawn(belts[..belts.size - 1], above, stations)
}

pub spec fn draws(line: Line, machine: Text?, belt: Belt, stations: [Station]) -> Bool {
  belt.line == line.number and match line.statement {
    :feed(name, target, rates) => is_named(stations, belt.from, name)
      and is_named(stations, belt.to, target)
      and belt.outlet is none
      and belt.share is :listed(amounts)
      and identical(amounts, rates)
    :outlet(name, target, share) => machine is some(source)
      and is_named(stations, belt.from, source)
      and is_named(stations, belt.to, target)
      and belt.outlet == name
      and identical(belt.share, share)
    :machine(_) | :bin(_, _) | :limit(_) => false
  }
}

// The machine that an outlet belongs to, if it comes right after these lines.
pub spec fn open_machine(lines: [Line]) -> Text? {
  line = try lines.last()
  match line.statement {
    :machine(name) => name
    :outlet(_, _, _) | :limit(_) => open_machine(lines[..lines.size - 1])
    :feed(_, _, _) | :bin(_, _) => none
  }
}

// There's a limit for each line that states one, even if it repeats another.
pub spec fn are_stated(
  limits: [Limit],
  lines: [Line],
  stations: [Station],
  materials: [Text],
) -> Bool {
  line = lines.last() else return limits.is_empty()
  above = lines[..lines.size - 1]
  :limit(written) = line.statement else return are_stated(limits, above, stations, materials)
  limits.last() is some(limit)
    and states(written, limit, stations, materials)
    and are_stated(limits[..limits.size - 1], above, stations, materials)
}

pub spec fn states(
  written: syntax.Limit,
  limit: Limit,
  stations: [Station],
  materials: [Text],
) -> Bool {
  is_named(stations, limit.station, written.name)
    and is_same_kind(limit.kind, written.kind, materials)
    and identical(limit.bound, written.bound)
    and has_measure(stations[limit.station], limit)
}

// They have the same measure, materials and direction.
pub spec fn is_same_kind(
  kind: LimitKind<Size>,
  written: LimitKind<Text>,
  materials: [Text],
) -> Bool {
  match kind {
    :bin_share(share, direction) => written is :bin_share(named, stated)
      and direction == stated
      and match share {
        :purity => named is :purity
        :recovery => named is :recovery
        :content_of(numbers) => named is :content_of(names) and stand_for(numbers, names, materials)
        :recovery_of(numbers) =>
          named is :recovery_of(names) and stand_for(numbers, names, materials)
      }
    :machine_load(:whole) => written is :machine_load(:whole)
    :machine_load(:of(numbers)) =>
      written is :machine_load(:of(names)) and stand_for(numbers, names, materials)
  }
}

// Only a machine has a load. The other measures are a bin's, and need some material to be about.
pub spec fn has_measure(station: Station, limit: Limit) -> Bool {
  match limit.kind {
    :machine_load(_) => station.kind == :machine
    :bin_share(:purity | :recovery, _) => station.kind == :bin and station.wanted.size > 0
    :bin_share(:content_of(_) | :recovery_of(_), _) => station.kind == :bin
  }
}

// Looking up a name gives the station that has it.
spec fn is_index_of(numbers: Numbers, stations: [Station]) -> Bool {
  every name, number in numbers { is_named(stations, number, name) }
}

spec fn has_every_name(numbers: Numbers, stations: [Station]) -> Bool {
  every station in stations { numbers.has(station.name) }
}

pub spec fn is_named(stations: [Station], number: Int, name: Str) -> Bool {
  stations.get(number) is some(station) and station.name == name
}

pub spec fn lists_only(belt: Belt, materials: [Text]) -> Bool {
  if belt.share is :listed(amounts) {
    every name, _ in amounts { materials.has(name) }
  }
}

spec fn is_numbered_in_order(numbers: Numbers) -> Bool {
  every i, entry in numbers.entry_list() { entry.value == i }
}
