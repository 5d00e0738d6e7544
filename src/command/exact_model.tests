// Compares the command with the exact model in src/model.tests, on generated plants.
import server/scenarios { run_command }
import ../main { with_tool }
import ../model { Decimals, Plant }
import ./answers { plain_lines }

fn compare_with_model(plant: Plant, decimals: Decimals) {
  loops = plant.traps()
  with_tool(() => {
    run = run_command("{plant.options()}-d {decimals} -", input: plant.file())
    if loops.is_empty() {
      expected = plant.report(decimals)
      is_missed = expected.any(line => line.starts_with("MISSED"))
      expect run.exit_code == (if is_missed { 4 } else { 0 }) and run.stderr == ""
      expect plain_lines(run.stdout) == expected
      return
    }

    expect run.exit_code == 1 and run.stdout == ""
    opening = plant.switched_off().map(line => "sortline: {line}\n") else ""
    expect run.stderr.starts_with(opening)
    refusals = run.stderr[opening.size..].lines()
    expect refusals.size == loops.size
    for i, line in refusals {
      (sentence, way_in) = line.cut_text(" (it gets there by ")
      machines = loops[i].machines.join(", ")
      expect sentence == "sortline: {loops[i].material} can never leave the loop of {machines}"

      // There may be several ways in, and any will do.
      stops = (way_in else "").trim_suffix(")").split_text(" -> ").map(stop => "{stop}")
      expect plant.is_way_in(loops[i], stops)
    }
  })
}

test "every cell and every refusal agrees with an exact model" (plant: Plant, decimals: Decimals)
    with scenarios {
  compare_with_model(Plant { ..plant, off: [none, none, none] }, decimals)
}

test "with machines off, every cell and every refusal agrees with the model" (
  plant: Plant,
  decimals: Decimals,
) with scenarios {
  compare_with_model(plant, decimals)
}
