// Compares the command with a second model, which follows one batch through the plant.
//
// The program and the exact model in src/model.tests both solve equations for a steady flow, and
// both find traps from how the belts join. So they could share a wrong idea of either. This model
// has no equations and no search. It just moves material along, and sees what ends in each bin and
// what's still going round. It uses floats, so it checks only purity, recovery and what's trapped.
import server/scenarios { run_command }
import ../main { with_tool }

// A generated plant has two materials, three machines and two bins. Stations 0 to 2 are the
// machines, and bin 3 + m wants material m. Each machine sends some thirds of each material to
// `first`, and the rest to `second`.
type Station = Int where 0 <= it <= 4
type Thirds = Int where 0 <= it <= 3
data Separator { first: Station, thirds: [Thirds; 2], second: Station }
data Design { rates: [Thirds; 2], machines: [Separator; 3] }

fn Design.file(self) -> Text {
  var file = "feed in -> s0: m0 {@rates[0]}, m1 {@rates[1]}\nbin s3 wants m0\nbin s4 wants m1\n"
  for i, machine in @machines {
    file.add("machine s{i}\n")
    file.add("a -> s{machine.first}: m1 {machine.thirds[1]}/3, m0 {machine.thirds[0]}/3\n")
    file.add("b -> s{machine.second}: rest\n")
  }

  file
}

// Drops an hour's supply into the empty plant, and returns where it is a long time later.
fn Design.follow(self, material: Int) -> [F64; 5] {
  var held = [F64(@rates[material]), 0.0, 0.0, 0.0, 0.0]
  for _ in 0..2000 {
    for i, machine in @machines {
      load = replace(edit held[i], 0.0)
      held[machine.first] += load * F64(machine.thirds[material]) / 3.0
      held[machine.second] += load * F64(3 - machine.thirds[material]) / 3.0
    }
  }

  held
}

fn shows_share(cell: Str, part: F64, whole: F64) -> Bool {
  if whole == 0.0 { return cell == "-" }
  cell.trim_suffix("%").to_float() is some(shown) and (shown - 100.0 * part / whole).abs() < 1e-6
}

test "the command agrees with following a batch through the plant" (design: Design) with scenarios {
  held = [design.follow(0), design.follow(1)]
  is_stuck = held.map(places => places[..3].sum() > 1e-9)
  with_tool(() => {
    run = run_command("-d 7 -", input: design.file())
    for m in 0..2 {
      expect run.stderr.contains("m{m} can never leave") == is_stuck[m]
    }

    if is_stuck.has(true) {
      expect run.exit_code == 1 and run.stdout == ""
      return
    }

    expect run.exit_code == 0
    for m in 0..2 {
      bin = 3 + m
      cells = run.stdout.lines()[2 + m].words().list()
      expect shows_share(cells[3], held[m][bin], held[0][bin] + held[1][bin])
      expect shows_share(cells[4], held[m][bin], F64(design.rates[m]))
    }
  })
}
