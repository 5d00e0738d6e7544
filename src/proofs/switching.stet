part of layout

// A machine that's off gives its rest outlet all, and its others none. Nothing else has changed.
spec fn rides_past(after: Network, before: Network, stations: [Station], belts: [Belt]) -> Bool {
  after.stations == before.stations
    and after.belts.size == before.belts.size
    and every b, belt in belts {
      if b < after.belts.size {
        after.belts[b].from == before.belts[b].from
          and after.belts[b].to == before.belts[b].to
          and if stations.get(belt.from) is some(station) and station.is_off {
            after.belts[b].amount.equals(if belt.share is :rest { 1 } else { 0 }, 1)
          } else {
            identical(after.belts[b].amount, before.belts[b].amount)
          }
      }
    }
}

// A network keeps up with its layout as more machines go off.
proof fn still_network_of(
  before: Network,
  after: Network,
  material: Str,
  were: [Station],
  stations: [Station],
  belts: [Belt],
) {
  require is_network_of(before, material, were, belts), rides_past(after, before, stations, belts)
  require stations.size == were.size,
    every s, station in stations {
      station.kind == were[s].kind and (station.is_off or not were[s].is_off)
    }

  claim is_network_of(after, material, stations, belts)
}
