// Networks for the tests of several modules.
import ./network { Belt, Kind, Network }
import ./ratio { Ratio }

pub fn number(text: Str) -> Ratio { ratio.parse(text) else panic("a test's number is valid") }

// Station 0 is the feed, the machines follow it, and the last two stations are bins.
pub fn line_of(machine_count: Size, belts: [(Int, Int, Str)]) -> Network {
  var stations: List<Kind> = [:feed]
  stations.grow_by(machine_count, :machine)
  stations.grow_by(2, :bin)
  Network {
    stations,
    belts: belts.map(((from, to, amount)) => Belt { from, to, amount: number(amount) }),
  }
}
