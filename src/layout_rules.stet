// What a layout has to be, as its claims state it. None of this is built into the program.
part of layout

// The network has the layout's stations and belts, under the same numbers. Each belt has the amount
// of the material that it lists, or else the rest, and each machine passes on all that it gets.
pub spec fn is_network_of(
  network: Network,
  material: Str,
  stations: [Station],
  belts: [Belt],
) -> Bool {
  network.stations == stations.map(station => station.kind)
    and network.belts.size == belts.size
    and (every b, belt in belts {
      network.belts[b].from == belt.from and network.belts[b].to == belt.to and match belt.share {
        :listed(_) => network.belts[b].amount.is_exactly(listed(belt, material))
        :rest => if stations[belt.from].kind == :machine {
          network.belts[b].amount.is_exactly(unlisted(belts_from(belts, belt.from), material))
        }
      }
    })
    and every number, station in stations {
      if station.kind == :machine { is_all_taken(belts_from(belts, number), material) }
    }
}

pub spec fn belts_from(belts: [Belt], station: Int) -> [Belt] {
  belts.filter(belt => belt.from == station)
}

pub spec fn listed(belt: Belt, material: Str) -> Fraction {
  match belt.share {
    :listed(amounts) if amounts.has(material) => amounts[material].exact()
    :listed(_) | :rest => Fraction { top: 0, bottom: 1 }
  }
}

// What a machine's outlets leave of a material. It's negative if they list more than all of it.
pub spec fn unlisted(outlets: [Belt], material: Str) -> Fraction {
  Fraction { top: 1, bottom: 1 }.minus(exact_sum(outlets.map(outlet => listed(outlet, material))))
}

pub spec fn is_all_taken(outlets: [Belt], material: Str) -> Bool {
  left = unlisted(outlets, material).top
  left == 0 or (left > 0 and any outlet in outlets { outlet.share is :rest })
}

pub spec fn has_one_rest_each(belts: [Belt]) -> Bool {
  every b, belt in belts {
    every earlier in belts[..b] {
      if belt.share is :rest and earlier.share is :rest { belt.from != earlier.from }
    }
  }
}

spec fn is_grouped(outlets: [List<Belt>], belts: [Belt], station_count: Int) -> Bool {
  outlets.size == station_count and every station in 0..station_count {
    identical(outlets[station][..], belts_from(belts, station))
  }
}
