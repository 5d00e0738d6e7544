// Running a line with --off. The traps that it can cause are in traps.tests, in this folder.
import server/scenarios { CommandResult, run_command, write_file }
import ../main { with_tool }
import ./answers { refusal }

const eddy_line = """
  feed tip -> eddy: cans 2, PET 8
  machine eddy
    thrown -> metals: cans 90%, PET 1%
    passed -> optical: rest
  machine optical
    ejected -> bales: PET 90%, cans 10%
    passed -> residue: rest
  bin metals wants cans
  bin bales wants PET
  bin residue
  """

test "everything rides past a machine that's off, and the report says so first" with scenarios {
  stdout = """
    Switched off: eddy

    YIELD
    Bin      Wants  Per hour   Purity  Recovery
    metals   cans          0        -        0%
    bales    PET       7.400  97.297%   90.000%
    residue  -         2.600        -         -

    BELTS, per hour
    From     Outlet   To        cans    PET   Total
    tip      -        eddy     2.000  8.000  10.000
    eddy     thrown   metals       0      0       0
    eddy     passed   optical  2.000  8.000  10.000
    optical  ejected  bales    0.200  7.200   7.400
    optical  passed   residue  1.800  0.800   2.600

    MACHINE LOADS, per hour, counting every pass
    Machine   cans    PET   Total
    eddy     2.000  8.000  10.000
    optical  2.000  8.000  10.000

    BALANCE, per hour
    Bin         cans    PET   Total
    metals         0      0       0
    bales      0.200  7.200   7.400
    residue    1.800  0.800   2.600
    Total out  2.000  8.000  10.000
    Total in   2.000  8.000  10.000

    """
  with_tool(() => {
    write_file("plant.line", eddy_line)
    expect run_command("--off eddy plant.line") == CommandResult { stdout }
  })
}

test "limits and the highest feed are judged on the line as it then runs" with scenarios {
  file = """
    feed tip -> optical: PET 9, film 3
    machine optical
      ejected -> bales: PET 80%, film 10%
      passed -> scavenger: rest
    machine scavenger
      again -> optical: PET 1/2, film 1/3
      out -> residue: rest
    bin bales wants PET
    bin residue
    limit bales: recovery at least 85%
    limit optical: load at most 14
    limit scavenger: load at most 5
    """
  stdout = """
    Switched off: scavenger

    YIELD
    Bin      Wants  Per hour   Purity  Recovery
    bales    PET       7.500  96.000%   80.000%
    residue  -         4.500        -         -

    BELTS, per hour
    From       Outlet   To           PET   film   Total
    tip        -        optical    9.000  3.000  12.000
    optical    ejected  bales      7.200  0.300   7.500
    optical    passed   scavenger  1.800  2.700   4.500
    scavenger  again    optical        0      0       0
    scavenger  out      residue    1.800  2.700   4.500

    MACHINE LOADS, per hour, counting every pass
    Machine      PET   film   Total
    optical    9.000  3.000  12.000
    scavenger  1.800  2.700   4.500

    BALANCE, per hour
    Bin          PET   film   Total
    bales      7.200  0.300   7.500
    residue    1.800  2.700   4.500
    Total out  9.000  3.000  12.000
    Total in   9.000  3.000  12.000

    LIMITS
    Verdict  Name       Measure   Must be     Limit   Actual
    MISSED   bales      recovery  at least  85.000%  80.000%
    met      optical    load      at most    14.000   12.000
    met      scavenger  load      at most     5.000    4.500

    Highest feed: 13.333 per hour, set by scavenger

    """
  with_tool(() => {
    expect run_command("--off scavenger -", input: file) == CommandResult { exit_code: 4, stdout }
  })
}

test "a machine that's off still counts what comes round to it again" with scenarios {
  file = """
    feed tip -> screen: PET 6, glass 4
    machine screen
      unders -> cullet: glass 75%
      overs -> optical: rest
    machine optical
      ejected -> bales: PET 1/2
      again -> screen: PET 1/4, glass 1/2
      out -> residue: rest
    bin cullet wants glass
    bin bales wants PET
    bin residue
    limit screen: load at most 20
    limit optical: load of glass at most 9
    """
  stdout = """
    Switched off: screen

    YIELD
    Bin      Wants  Per hour    Purity  Recovery
    cullet   glass         0         -        0%
    bales    PET       4.000  100.000%   66.667%
    residue  -         6.000         -         -

    BELTS, per hour
    From     Outlet   To         PET  glass   Total
    tip      -        screen   6.000  4.000  10.000
    screen   unders   cullet       0      0       0
    screen   overs    optical  8.000  8.000  16.000
    optical  ejected  bales    4.000      0   4.000
    optical  again    screen   2.000  4.000   6.000
    optical  out      residue  2.000  4.000   6.000

    MACHINE LOADS, per hour, counting every pass
    Machine    PET  glass   Total
    screen   8.000  8.000  16.000
    optical  8.000  8.000  16.000

    BALANCE, per hour
    Bin          PET  glass   Total
    cullet         0      0       0
    bales      4.000      0   4.000
    residue    2.000  4.000   6.000
    Total out  6.000  4.000  10.000
    Total in   6.000  4.000  10.000

    LIMITS
    Verdict  Name     Measure        Must be   Limit  Actual
    met      screen   load           at most  20.000  16.000
    met      optical  load of glass  at most   9.000   8.000

    Highest feed: 11.250 per hour, set by optical

    """
  with_tool(() => {
    expect run_command("--off screen -", input: file) == CommandResult { stdout }
  })
}

const magnet_line = """
  feed tip -> magnet: steel 1, cans 2, PET 7
  machine magnet
    on -> eddy: rest
    lifted -> metals: steel 100%
  machine eddy
    thrown -> metals: cans 3/4
    passed -> air: rest
  machine air
    light -> bales: PET 1, cans 1/2
    heavy -> residue: steel 1, cans 1/2
  bin metals wants steel, cans
  bin bales wants PET
  bin residue
  """

test "machines that are off are named once each, in the order of the file" with scenarios {
  stdout = """
    Switched off: magnet, eddy

    YIELD
    Bin      Wants       Per hour  Purity  Recovery
    metals   steel,cans         0       -        0%
    bales    PET              8.0   87.5%    100.0%
    residue  -                2.0       -         -

    BELTS, per hour
    From    Outlet  To       steel  cans  PET  Total
    tip     -       magnet     1.0   2.0  7.0   10.0
    magnet  on      eddy       1.0   2.0  7.0   10.0
    magnet  lifted  metals       0     0    0      0
    eddy    thrown  metals       0     0    0      0
    eddy    passed  air        1.0   2.0  7.0   10.0
    air     light   bales        0   1.0  7.0    8.0
    air     heavy   residue    1.0   1.0    0    2.0

    MACHINE LOADS, per hour, counting every pass
    Machine  steel  cans  PET  Total
    magnet     1.0   2.0  7.0   10.0
    eddy       1.0   2.0  7.0   10.0
    air        1.0   2.0  7.0   10.0

    BALANCE, per hour
    Bin        steel  cans  PET  Total
    metals         0     0    0      0
    bales          0   1.0  7.0    8.0
    residue      1.0   1.0    0    2.0
    Total out    1.0   2.0  7.0   10.0
    Total in     1.0   2.0  7.0   10.0

    """
  with_tool(() => {
    expect run_command("--off eddy --decimals 1 --off magnet --off eddy -", input: magnet_line)
      == CommandResult { stdout }
  })
}

test "a name that can't be switched off leaves no report, and exits with 2" with scenarios {
  (file, options, message) = each(
    (magnet_line, "--off eddy --off air", "air: it has no outlet that takes the rest"),
    (eddy_line, "--off metals", "metals: it's a bin, not a machine"),
    (eddy_line, "--off tip --off metals", "tip: it's a feed, not a machine"),
    (eddy_line, "--off Eddy", "Eddy: no machine has that name"),
  )
  with_tool(() => {
    expect run_command("{options} -", input: file)
      == CommandResult { exit_code: 2, stderr: "sortline: can't switch off {message}\n" }
  })
}

test "a mistake in the file is refused first, even in a machine that's off" with scenarios {
  file = eddy_line.replace("passed -> optical", "lost -> residue: cans 20%\npassed -> optical")
  with_tool(() => {
    expect run_command("--off {each("eddy", "metals")} -", input: file)
      == refusal(2, "the fractions of cans at eddy are 10.000% over 100%")
  })
}

test "a machine whose name starts with a dash can be switched off" with scenarios {
  name = each("-d", "--help", "-")
  with_tool(() => {
    run = run_command("--off {name} -", input: eddy_line.replace("eddy", name))
    expect run.exit_code == 0 and run.stdout.starts_with("Switched off: {name}\n\nYIELD\n")
  })
}
