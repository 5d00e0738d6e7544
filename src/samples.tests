// Numbers, spaces and networks for the tests of several modules.
import ./network { Belt, Kind, Network }
import ./ratio { Ratio }

pub type Digit = Int where 1 <= it <= 9

pub const spaces: List<Text> = [" ", "\t", "\u{a0}", "\u{2003}", "\u{202f}", "\u{3000}"]

pub fn number(text: Str) -> Ratio { ratio.parse(text) else panic("a test's number is valid") }

// Station 0 is the feed, the machines follow it, and the last two stations are bins.
pub fn line_of(machine_count: Size, belts: [(Int, Int, Str)]) -> Network {
  var stations: List<Kind> = [:feed]
  stations.grow_by(machine_count, :machine)
  stations.grow_by(2, :bin)
  Network {
    stations,
    belts: belts.map(((from, to, amount)) => Belt { from, to, amount: number(amount) }),
  }
}

// A generated line has five machines. With so few, its belts often form loops.
pub type Machine = Int where 1 <= it <= 5
pub type Target = Int where 1 <= it <= 7
pub type Weight = Int where 0 <= it <= 3

// A machine sends weight / 3 of its input to `first`, and the rest to `second`.
pub data Split { first: Target, weight: Weight, second: Target }
pub data Sketch { feeds: [(Machine, Weight); 2], splits: [Split; 5] }

pub fn Sketch.network(self) -> Network {
  var belts = List<(Int, Int, Str)>()
  for (machine, rate) in @feeds { belts.push((0, machine, ["0", "1", "2", "3"][rate])) }
  thirds = ["0", "1/3", "2/3", "1"]
  for i, split in @splits {
    belts.push((i + 1, split.first, thirds[split.weight]))
    belts.push((i + 1, split.second, thirds[3 - split.weight]))
  }

  line_of(5, belts)
}
