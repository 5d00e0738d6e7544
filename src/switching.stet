// Switches machines off, so that everything rides past them.
part of layout

// Why a name can't be switched off.
pub table Obstacle | words: Str {
  unknown          | "no machine has that name"
  feed             | "it's a feed, not a machine"
  bin              | "it's a bin, not a machine"
  no_rest          | "it has no outlet that takes the rest"
}

pub data NotSwitchable { name: Text, obstacle: Obstacle }

// The belts keep the shares that the file gives them. It's the networks that say how the line runs.
pub fn Layout.switch_off(edit self, names: [Text]) {
  spec spelled = names.map(name => syntax.as_it_looks(name))
  claim succeeds == every name in spelled { names_switchable(name, old @stations, @belts) }
  claim if fails { identical(self, old self) }

  // Just the named machines go off. By the layout's own claims, that settles every network.
  claim @stations.size == (old @stations).size
  claim if succeeds {
    every s, before in old @stations {
      identical(@stations[s], Station {
        ..before,
        is_off: before.is_off or spelled.has(before.name),
      })
    }
  }

  claim identical(@belts, old @belts), identical(@limits, old @limits)
  claim @materials.map(material => material.name) == (old @materials).map(material => material.name)

  if names.is_empty() { return }

  machines = find_switchable(@stations, @station_numbers, @belts, names)
  for machine in machines { @stations[machine].is_off = true }
  for m, edit material in @materials {
    invariant every done, known in @materials {
      known.name == (old @materials)[done].name
        and is_network_of(
          known.network,
          known.name,
          if done < m { @stations } else { old @stations },
          @belts,
        )
    }

    spec before = material.network
    material.network = riding_past(material.network, @stations, @belts)
    proof still_network_of(
      before,
      material.network,
      material.name,
      old @stations,
      @stations,
      @belts,
    )
  }
}

// Returns the numbers of the named machines, or fails at the first that can't be switched off.
fn find_switchable(
  stations: [Station],
  numbers: Numbers,
  belts: [Belt],
  names: [Text],
) -> List<Size> {
  spec spelled = names.map(name => syntax.as_it_looks(name))
  proved require have_own_names(stations)
  proved require is_index_of(numbers, stations), has_every_name(numbers, stations)
  claim succeeds == every name in spelled { names_switchable(name, stations, belts) }
  claim if succeeds {
    result.size == names.size and every i, machine in result {
      is_named(stations, machine, spelled[i]) and is_switchable(stations, belts, machine)
    }
  }

  with_rest = Set.of(belts.filter(belt => belt.share is :rest).map(belt => belt.from))
  var machines = List<Size>()
  for at, name in names {
    invariant machines.size == at,
      every i, machine in machines {
        is_named(stations, machine, spelled[i]) and is_switchable(stations, belts, machine)
      }

    number = numbers.get(syntax.as_it_looks(name))
      else fail NotSwitchable { name, obstacle: :unknown }
    match stations[number].kind {
      :feed => fail NotSwitchable { name, obstacle: :feed }
      :bin => fail NotSwitchable { name, obstacle: :bin }
      :machine if not with_rest.has(number) => fail NotSwitchable { name, obstacle: :no_rest }
      :machine => machines.push(number)
    }
  }

  machines
}

// The same network, except that each machine that's off sends everything down its rest outlet.
fn riding_past(take running: Network, stations: [Station], belts: [Belt]) -> Network {
  claim rides_past(result, old running, stations, belts)

  var changed = take running.belts
  for b, belt in belts {
    if stations[belt.from].is_off {
      changed[b].amount = Ratio.whole(if belt.share is :rest { 1 } else { 0 })
    }
  }

  Network { stations: running.stations, belts: changed }
}
