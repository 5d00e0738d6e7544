// Running a line with --off. The traps that it can cause are in traps.tests, in this folder.
import server/scenarios { CommandResult, run_command, write_file }
import ../main { with_tool }
import ./answers { refusal, rows, saved_report }

const eddy_line = """
  feed tip -> eddy: cans 2, PET 8
  machine eddy
    thrown -> metals: cans 90%, PET 1%
    passed -> optical: rest
  machine optical
    ejected -> bales: PET 90%, cans 10%
    passed -> residue: rest
  bin metals wants cans
  bin bales wants PET
  bin residue
  """

test "everything rides past a machine that's off, and the report says so first" with scenarios {
  with_tool(() => {
    write_file("plant.line", eddy_line)
    run = run_command("--off eddy plant.line")
    expect run.stdout.starts_with("Switched off: eddy\n")
    expect rows(run, "BELTS").has("eddy thrown metals 0 0 0")
    expect rows(run, "BELTS").has("eddy passed optical 2.000 8.000 10.000")
    expect run == saved_report("eddy_off")
  })
}

test "limits and the highest feed are judged on the line as it then runs" with scenarios {
  file = """
    feed tip -> optical: PET 9, film 3
    machine optical
      ejected -> bales: PET 80%, film 10%
      passed -> scavenger: rest
    machine scavenger
      again -> optical: PET 1/2, film 1/3
      out -> residue: rest
    bin bales wants PET
    bin residue
    limit bales: recovery at least 85%
    limit optical: load at most 14
    limit scavenger: load at most 5
    """
  with_tool(() => {
    run = run_command("--off scavenger -", input: file)
    expect rows(run, "LIMITS").has("MISSED bales recovery at least 85.000% 80.000%")
    expect run.stdout.ends_with("\nHighest feed: 13.333 per hour, set by scavenger\n")
    expect run == saved_report("off_with_limits", exit_code: 4)
  })
}

test "a machine that's off still counts what comes round to it again" with scenarios {
  file = """
    feed tip -> screen: PET 6, glass 4
    machine screen
      unders -> cullet: glass 75%
      overs -> optical: rest
    machine optical
      ejected -> bales: PET 1/2
      again -> screen: PET 1/4, glass 1/2
      out -> residue: rest
    bin cullet wants glass
    bin bales wants PET
    bin residue
    limit screen: load at most 20
    limit optical: load of glass at most 9
    """
  with_tool(() => {
    run = run_command("--off screen -", input: file)
    expect rows(run, "MACHINE LOADS").has("screen 8.000 8.000 16.000")
    expect run == saved_report("off_in_loop")
  })
}

const magnet_line = """
  feed tip -> magnet: steel 1, cans 2, PET 7
  machine magnet
    on -> eddy: rest
    lifted -> metals: steel 100%
  machine eddy
    thrown -> metals: cans 3/4
    passed -> air: rest
  machine air
    light -> bales: PET 1, cans 1/2
    heavy -> residue: steel 1, cans 1/2
  bin metals wants steel, cans
  bin bales wants PET
  bin residue
  """

test "machines that are off are named once each, in the order of the file" with scenarios {
  with_tool(() => {
    run = run_command("--off eddy --decimals 1 --off magnet --off eddy -", input: magnet_line)
    expect run.stdout.starts_with("Switched off: magnet, eddy\n")
    expect run == saved_report("two_off")
  })
}

test "a name that can't be switched off leaves no report, and exits with 2" with scenarios {
  (file, options, message) = each(
    (magnet_line, "--off eddy --off air", "air: it has no outlet that takes the rest"),
    (eddy_line, "--off metals", "metals: it's a bin, not a machine"),
    (eddy_line, "--off tip --off metals", "tip: it's a feed, not a machine"),
    (eddy_line, "--off Eddy", "Eddy: no machine has that name"),
  )
  with_tool(() => {
    expect run_command("{options} -", input: file)
      == CommandResult { exit_code: 2, stderr: "sortline: can't switch off {message}\n" }
  })
}

test "a mistake in the file is refused first, even in a machine that's off" with scenarios {
  file = eddy_line.replace("passed -> optical", "lost -> residue: cans 20%\npassed -> optical")
  with_tool(() => {
    expect run_command("--off {each("eddy", "metals")} -", input: file)
      == refusal(2, "the fractions of cans at eddy are 10.000% over 100%")
  })
}

test "a machine whose name starts with a dash can be switched off" with scenarios {
  name = each("-d", "--help", "-")
  with_tool(() => {
    run = run_command("--off {name} -", input: eddy_line.replace("eddy", name))
    expect run.exit_code == 0 and run.stdout.starts_with("Switched off: {name}\n\nYIELD\n")
  })
}
