// The command line and the exit codes. These tests, and those of each rule in src/command/, run the
// real main on a simulated machine.
import server/scenarios { CommandResult, run_command, start_command, write_file }

// By hand: the screen takes in x = 9 + x / 10 of PET, so x = 10, and 8 of it is baled.
pub const small_line = """
  feed infeed -> screen: PET 9, glass 20  # tonnes
  machine screen
    overs  -> bales: PET 80%, glass 1/10
    again  -> screen: PET 0.1
    unders -> residue: rest
  bin bales wants PET
  bin residue
  bin spare wants glass
  """

pub const small_line_report = """
  YIELD
  Bin      Wants  Per hour   Purity  Recovery
  bales    PET      10.000  80.000%   88.889%
  residue  -        19.000        -         -
  spare    glass         0        -        0%

  BELTS, per hour
  From    Outlet  To         PET   glass   Total
  infeed  -       screen   9.000  20.000  29.000
  screen  overs   bales    8.000   2.000  10.000
  screen  again   screen   1.000       0   1.000
  screen  unders  residue  1.000  18.000  19.000

  MACHINE LOADS, per hour, counting every pass
  Machine     PET   glass   Total
  screen   10.000  20.000  30.000

  BALANCE, per hour
  Bin          PET   glass   Total
  bales      8.000   2.000  10.000
  residue    1.000  18.000  19.000
  spare          0       0       0
  Total out  9.000  20.000  29.000
  Total in   9.000  20.000  29.000

  """

// The small line is on the disk, as line.txt.
pub fn with_tool(scene: fn()) {
  scenarios.run(main, autostart: false, files: [("line.txt", small_line)], scene)
}

test "reports on a file, or on standard input" with scenarios {
  with_tool(() => {
    expect run_command("line.txt") == CommandResult { stdout: small_line_report }
    expect run_command("-", input: small_line) == CommandResult { stdout: small_line_report }
  })
}

test "rounds to the decimals that are asked for" with scenarios {
  with_tool(() => {
    expect run_command("-d 0 line.txt").stdout.contains(" 89%")
    expect run_command("--decimals 25 line.txt").stdout.contains(" 88.8888888888888888888888889%")
    expect run_command("--decimals -1 line.txt").exit_code == 2
  })
}

test "the help shows the format" with scenarios {
  with_tool(() => {
    help = run_command("--help").stdout
    expect help.contains("bin bales wants PET") and help.contains("wants glass, cans")
    expect help.contains("--off NAME")

    sample = help.split_text("\n\n").get(1) else panic("the help has a sample")
    run = run_command("-", input: sample)
    expect run.exit_code == 0 and run.stdout.count("\nmet ") == 6
  })
}

test "input that can't be used exits with 2" with scenarios {
  with_tool(() => {
    expect run_command("x")
      == CommandResult { exit_code: 2, stderr: "sortline: \"x\": no such file or folder\n" }
    expect run_command("-", input: "")
      == CommandResult { exit_code: 2, stderr: "sortline: the layout has no feed\n" }
    expect run_command("-", input: "\nfeed a -> b: PET 1")
      == CommandResult { exit_code: 2, stderr: "sortline: line 2: no machine or bin is named b\n" }
    expect run_command("").exit_code == 2
  })
}

test "a reader that goes away ends the tool with 141" with scenarios {
  limit = each("", "\nlimit screen: load at most 1")
  with_tool(() => {
    write_file("line.txt", "{small_line}{limit}")
    process = start_command("line.txt")
    process.close_output()
    expect process.wait_for_exit(1m) == 141
  })
}
