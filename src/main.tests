// These tests run the real main on a simulated machine.
import server/scenarios { CommandResult, run_command, start_command, write_file }
import ./model { Decimals, Plant }

// By hand: the screen takes in x = 9 + x / 10 of PET, so x = 10, and 8 of it is baled.
const small_line = """
  feed infeed -> screen: PET 9, glass 20  # tonnes
  machine screen
    overs  -> bales: PET 80%, glass 1/10
    again  -> screen: PET 0.1
    unders -> residue: rest
  bin bales wants PET
  bin residue
  bin spare wants glass
  """

const small_line_report = """
  YIELD
  Bin      Wants  Per hour   Purity  Recovery
  bales    PET      10.000  80.000%   88.889%
  residue  -        19.000        -         -
  spare    glass         0        -        0%

  BELTS, per hour
  From    Outlet  To         PET   glass   Total
  infeed  -       screen   9.000  20.000  29.000
  screen  overs   bales    8.000   2.000  10.000
  screen  again   screen   1.000       0   1.000
  screen  unders  residue  1.000  18.000  19.000

  MACHINE LOADS, per hour, counting every pass
  Machine     PET   glass   Total
  screen   10.000  20.000  30.000

  BALANCE, per hour
  Bin          PET   glass   Total
  bales      8.000   2.000  10.000
  residue    1.000  18.000  19.000
  spare          0       0       0
  Total out  9.000  20.000  29.000
  Total in   9.000  20.000  29.000

  """

fn refusal(line: Int, message: Str) -> CommandResult {
  CommandResult { exit_code: 2, stderr: "sortline: line {line}: {message}\n" }
}

fn bad_share(line: Int, number: Str) -> CommandResult {
  advice = "write a percentage, with its %, or a fraction such as 1/20"
  refusal(line, "'{number}' isn't a share from 0% to 100%; {advice}")
}

fn with_tool(scene: fn()) {
  scenarios.run(main, autostart: false, files: [("line.txt", small_line)], scene)
}

test "reports on a file, or on standard input" with scenarios {
  with_tool(() => {
    expect run_command("line.txt") == CommandResult { stdout: small_line_report }
    expect run_command("-", input: small_line) == CommandResult { stdout: small_line_report }
  })
}

test "rounds to the decimals that are asked for" with scenarios {
  with_tool(() => {
    expect run_command("-d 0 line.txt").stdout.contains(" 89%")
    expect run_command("--decimals 25 line.txt").stdout.contains(" 88.8888888888888888888888889%")
    expect run_command("--decimals -1 line.txt").exit_code == 2
  })
}

test "a layout that traps is refused, with every material and loop, and no report" with scenarios {
  trapping = """
    feed infeed -> screen: PET 1, film 1, wire 1
    machine screen
      overs  -> blower: film 1%
      snags  -> drum: wire 1
      unders -> bales: rest
    machine blower
      lifted -> cyclone: film 1
      fallen -> bales: rest
    machine cyclone
      out -> blower: rest
    machine drum
      out -> drum: rest
    bin bales wants PET
    """
  with_tool(() => {
    expect run_command("-", input: trapping) == CommandResult {
      exit_code: 1,
      stderr: """
        sortline: film can never leave the loop of blower, cyclone (it gets there by infeed -> screen -> blower)
        sortline: wire can never leave the loop of drum (it gets there by infeed -> screen -> drum)

        """,
    }
  })
}

test "input that can't be used exits with 2" with scenarios {
  with_tool(() => {
    expect run_command("x")
      == CommandResult { exit_code: 2, stderr: "sortline: \"x\": no such file or folder\n" }
    expect run_command("-", input: "")
      == CommandResult { exit_code: 2, stderr: "sortline: the layout has no feed\n" }
    expect run_command("-", input: "\nfeed a -> b: PET 1")
      == CommandResult { exit_code: 2, stderr: "sortline: line 2: no machine or bin is named b\n" }
    expect run_command("").exit_code == 2
  })
}

// Read as part of the comment, the outlet would vanish, and `rest` would quietly take its PET.
test "a comment that ends at a lone CR doesn't hide the next line" with scenarios {
  file = small_line.replace("machine screen\n", "machine screen  # the first\r")
  with_tool(() => {
    expect run_command("-", input: file) == CommandResult {
      exit_code: 2,
      stderr: "sortline: line 2: this holds a line break that isn't LF or CR LF\n",
    }
  })
}

// The comment is "СОРТ В… уточнить" in Windows-1251, where В… has the bytes of U+0085 in UTF-8.
test "a comment in another encoding isn't refused for a line break that isn't there"
    with scenarios {
  sort: [u8] = [0xd1, 0xce, 0xd0, 0xd2]
  to_check: [u8] = [0xf3, 0xf2, 0xee, 0xf7, 0xed, 0xe8, 0xf2, 0xfc]
  (above, some(below)) = small_line.cut_text("\nbin residue") else panic("the line has that bin")
  with_tool(() => {
    write_file("line.txt", concat([
      above,
      " # ",
      sort,
      " \u{85} ",
      to_check,
      "\nbin residue",
      below,
    ]))
    expect run_command("line.txt") == CommandResult { stdout: small_line_report }
  })
}

// Half of the material goes to each bin, so the first recovers 50%.
test "a material that two feeds type differently has one supply" with scenarios {
  (name, retyped) = each(("Gl\u{e4}ser", "Gla\u{308}ser"), ("PET", "PET\u{200b}"))
  file = """
    feed kerb -> kept: {name} 1
    feed trade -> lost: {retyped} 1
    bin kept wants {name}
    bin lost
    """
  with_tool(() => {
    expect run_command("-", input: file).stdout.lines()[2].words().list()
      == ["kept", name, "1.000", "100.000%", "50.000%"]
  })
}

test "a # for pounds or a resin code doesn't drop the rest of its line" with scenarios {
  pounds = "bin bales wants PET\nfeed tip -> bales: PET 900#, glass 100#\n"
  outlet = """
    feed tip -> screen: PET 10, glass 1
    machine screen
      #1 -> bales: PET 80%
      unders -> residue: rest
    bin bales wants PET
    bin residue
    """
  resin_code = "feed tip -> bales: PET 9, glass 1\n# One bin.\n\nbin bales wants PET #1\n"
  (file, line) = each((pounds, 2), (outlet, 3), (resin_code, 4))
  message = "a name or a number can't hold a #; put a space on each side of a comment's #"
  with_tool(() => {
    expect run_command("-", input: file) == refusal(line, message)
  })
}

// README.md warns of this, since it's also how pounds may be written.
test "a # after a space comments out the end of a list" with scenarios {
  start = "bin bales wants PET\nfeed tip -> bales: PET 900"
  with_tool(() => {
    run = run_command("-", input: "{start} #, glass 100 #")
    expect run.exit_code == 0 and run == run_command("-", input: start)
  })
}

test "comments are skipped, whatever follows their first #" with scenarios {
  file = """
    \u{feff}## Screens
    feed tip -> screen: PET 10, glass 2\t#tonnes
    machine screen #
      #again -> screen: PET 10%
      overs -> bales: PET 80%, glass 1/4 # resin #1, 900#
      unders -> residue: rest
    # 2 bins
    bin bales wants PET
    bin residue
    """
  stdout = """
    YIELD
    Bin      Wants  Per hour   Purity  Recovery
    bales    PET       8.500  94.118%   80.000%
    residue  -         3.500        -         -

    BELTS, per hour
    From    Outlet  To          PET  glass   Total
    tip     -       screen   10.000  2.000  12.000
    screen  overs   bales     8.000  0.500   8.500
    screen  unders  residue   2.000  1.500   3.500

    MACHINE LOADS, per hour, counting every pass
    Machine     PET  glass   Total
    screen   10.000  2.000  12.000

    BALANCE, per hour
    Bin           PET  glass   Total
    bales       8.000  0.500   8.500
    residue     2.000  1.500   3.500
    Total out  10.000  2.000  12.000
    Total in   10.000  2.000  12.000

    """
  with_tool(() => {
    expect run_command("-", input: file) == CommandResult { stdout }
  })
}

test "a material that's fed with other capitals isn't counted as two" with scenarios {
  two_feeds = """
    bin bales wants PET
    feed kerb -> bales: PET 1
    feed shops -> residue: pet 1
    feed depot -> residue: pet 2
    bin residue
    """
  one_feed = "bin metals\nfeed tip -> metals: Étain 1, alu 3, étain 2\n"
  with_tool(() => {
    expect run_command("-", input: two_feeds)
      == refusal(3, "the materials PET and pet differ only in capitals")
    expect run_command("-", input: one_feed)
      == refusal(2, "the materials Étain and étain differ only in capitals")
  })
}

test "a feed whose name is forgotten isn't read as an outlet" with scenarios {
  file = """
    feed tip -> screen: PET 1
    machine screen
      overs -> bales: PET 0.2
      unders -> residue: rest
    feed -> screen: PET 0.5
    bin bales wants PET
    bin residue
    """
  with_tool(() => {
    expect run_command("-", input: file)
      == refusal(5, "a feed needs a name, and an outlet can't be named feed")
  })
}

test "names that are only like those refused are accepted" with scenarios {
  file = """
    feed kerb -> feed: PET 3
    feed shops -> Bales: PTE 1
    machine feed
      Feed -> bales: PET 1/2
      feed_back -> feed: PET 1/4
      out -> Bales: rest
    bin bales wants PET
    bin Bales wants PET
    """
  stdout = """
    YIELD
    Bin    Wants  Per hour    Purity  Recovery
    bales  PET       2.000  100.000%   66.667%
    Bales  PET       2.000   50.000%   33.333%

    BELTS, per hour
    From   Outlet     To       PET    PTE  Total
    kerb   -          feed   3.000      0  3.000
    shops  -          Bales      0  1.000  1.000
    feed   Feed       bales  2.000      0  2.000
    feed   feed_back  feed   1.000      0  1.000
    feed   out        Bales  1.000      0  1.000

    MACHINE LOADS, per hour, counting every pass
    Machine    PET  PTE  Total
    feed     4.000    0  4.000

    BALANCE, per hour
    Bin          PET    PTE  Total
    bales      2.000      0  2.000
    Bales      1.000  1.000  2.000
    Total out  3.000  1.000  4.000
    Total in   3.000  1.000  4.000

    """
  with_tool(() => {
    expect run_command("-", input: file) == CommandResult { stdout }
  })
}

test "a sum that's pasted into a feed isn't counted as a material" with scenarios {
  one_feed = "bin bales wants PET\nfeed tip -> bales: PET 9, film 1, Total 10\n"
  three_feeds = """
    feed kerb -> bales: PET 9
    bin bales wants PET
    feed shops -> bales: TOTAL 0, film 1
    feed depot -> bales: TOTAL 2
    """
  with_tool(() => {
    expect run_command("-", input: one_feed)
      == refusal(2, "Total looks like a sum, so it can't be a material")
    expect run_command("-", input: three_feeds)
      == refusal(3, "TOTAL looks like a sum, so it can't be a material")
  })
}

test "Totals and Sum are materials, and anything else may be named Total" with scenarios {
  file = """
    feed TOTAL -> total: PET 6, Totals 1, Sum 1
    machine total
      Total -> Total: PET 1/2, Sum 1
      out -> residue: rest
    bin Total wants PET
    bin residue
    """
  stdout = """
    YIELD
    Bin      Wants  Per hour   Purity  Recovery
    Total    PET       4.000  75.000%   50.000%
    residue  -         4.000        -         -

    BELTS, per hour
    From   Outlet  To         PET  Totals    Sum  Total
    TOTAL  -       total    6.000   1.000  1.000  8.000
    total  Total   Total    3.000       0  1.000  4.000
    total  out     residue  3.000   1.000      0  4.000

    MACHINE LOADS, per hour, counting every pass
    Machine    PET  Totals    Sum  Total
    total    6.000   1.000  1.000  8.000

    BALANCE, per hour
    Bin          PET  Totals    Sum  Total
    Total      3.000       0  1.000  4.000
    residue    3.000   1.000      0  4.000
    Total out  6.000   1.000  1.000  8.000
    Total in   6.000   1.000  1.000  8.000

    """
  with_tool(() => {
    expect run_command("-", input: file) == CommandResult { stdout }
  })
}

test "a bin that wants several materials counts them together" with scenarios {
  file = """
    feed tip -> screen: news 6, OCC 2, film 2
    machine screen
      flats -> paper: news 90%, OCC 50%, film 5%
      rounds -> residue: rest
    bin paper wants OCC, news
    bin residue
    """
  stdout = """
    YIELD
    Bin      Wants     Per hour   Purity  Recovery
    paper    OCC,news     6.500  98.462%   80.000%
    residue  -            3.500        -         -

    BELTS, per hour
    From    Outlet  To        news    OCC   film   Total
    tip     -       screen   6.000  2.000  2.000  10.000
    screen  flats   paper    5.400  1.000  0.100   6.500
    screen  rounds  residue  0.600  1.000  1.900   3.500

    MACHINE LOADS, per hour, counting every pass
    Machine   news    OCC   film   Total
    screen   6.000  2.000  2.000  10.000

    BALANCE, per hour
    Bin         news    OCC   film   Total
    paper      5.400  1.000  0.100   6.500
    residue    0.600  1.000  1.900   3.500
    Total out  6.000  2.000  2.000  10.000
    Total in   6.000  2.000  2.000  10.000

    """
  with_tool(() => {
    expect run_command("-", input: file) == CommandResult { stdout }
  })
}

test "a mistake in a limit, or a trap, leaves no report to judge" with scenarios {
  unwanting = "feed tip -> residue: PET 1\nlimit residue: purity at least 90%\nbin residue\n"
  trapping = """
    feed tip -> drum: film 1
    machine drum
      again -> drum: rest
    limit drum: load at most 5
    """
  with_tool(() => {
    expect run_command("-", input: unwanting)
      == refusal(2, "residue wants nothing, so it has no purity")
    expect run_command("-", input: trapping) == CommandResult {
      exit_code: 1,
      stderr: "sortline: film can never leave the loop of drum (it gets there by tip -> drum)\n",
    }
  })
}

test "a missed limit still gets the whole report, and exits with 4" with scenarios {
  file = """
    feed tip -> screen: news 6, OCC 3, film 1, trash 2
    machine screen
      flats -> paper: news 3/4, OCC 1/2, film 20%, trash 2.5%
      rounds -> residue: rest
    bin paper wants news, OCC
    bin residue
    limit paper: recovery at least 66.7%
    limit paper: content of trash, film at most 4%
    limit paper: recovery of news at least 70%
    limit residue: content of news,OCC at most 1/2
    """
  stdout = """
    YIELD
    Bin      Wants     Per hour  Purity  Recovery
    paper    news,OCC       6.3   96.0%     66.7%
    residue  -              5.8       -         -

    BELTS, per hour
    From    Outlet  To       news  OCC  film  trash  Total
    tip     -       screen    6.0  3.0   1.0    2.0   12.0
    screen  flats   paper     4.5  1.5   0.2    0.1    6.3
    screen  rounds  residue   1.5  1.5   0.8    2.0    5.8

    MACHINE LOADS, per hour, counting every pass
    Machine  news  OCC  film  trash  Total
    screen    6.0  3.0   1.0    2.0   12.0

    BALANCE, per hour
    Bin        news  OCC  film  trash  Total
    paper       4.5  1.5   0.2    0.1    6.3
    residue     1.5  1.5   0.8    2.0    5.8
    Total out   6.0  3.0   1.0    2.0   12.0
    Total in    6.0  3.0   1.0    2.0   12.0

    LIMITS
    Verdict  Name     Measure                Must be   Limit  Actual
    MISSED   paper    recovery               at least  66.7%   66.7%
    met      paper    content of trash,film  at most    4.0%    4.0%
    met      paper    recovery of news       at least  70.0%   75.0%
    MISSED   residue  content of news,OCC    at most   50.0%   52.2%

    """
  with_tool(() => {
    expect run_command("--decimals 1 -", input: file) == CommandResult { exit_code: 4, stdout }
    expect run_command("--decimals 1 -", input: file.replace("least 70%", "least 0.7"))
      == bad_share(9, "0.7")
  })
}

// The bale is 10% film, so it would meet a limit of 100% or 50% where 1% or 0.5% was meant.
test "a limit whose % is forgotten doesn't pass a bad bale" with scenarios {
  (lines, line, number) = each(
    ("bin bales wants PET", 3, "1"),
    ("limit bales: purity at least 90%\nbin bales wants PET", 4, "0.5"),
  )
  file =
    "feed tip -> bales: PET 9, film 1\n{lines}\nlimit bales: content of film at most {number}\n"
  with_tool(() => {
    expect run_command("-", input: file) == bad_share(line, number)
  })
}

test "a bin's limit may be a percentage, a fraction or zero, and a load's needs no %"
    with scenarios {
  file = """
    feed tip -> screen: PET 9, film 1, glass 0
    machine screen
      overs -> bales: PET 1, film 0.5
      unders -> residue: rest
    bin bales wants PET
    bin residue
    limit bales: content of film at most 0.5%
    limit bales: purity at least 18/19
    limit bales: content of glass at most 0
    limit residue: recovery of PET at most 0.0
    limit screen: load of film at most 1
    limit screen: load at most 12.5
    """
  stdout = """
    YIELD
    Bin      Wants  Per hour   Purity  Recovery
    bales    PET       9.500  94.737%  100.000%
    residue  -         0.500        -         -

    BELTS, per hour
    From    Outlet  To         PET   film  glass   Total
    tip     -       screen   9.000  1.000      0  10.000
    screen  overs   bales    9.000  0.500      0   9.500
    screen  unders  residue      0  0.500      0   0.500

    MACHINE LOADS, per hour, counting every pass
    Machine    PET   film  glass   Total
    screen   9.000  1.000      0  10.000

    BALANCE, per hour
    Bin          PET   film  glass   Total
    bales      9.000  0.500      0   9.500
    residue        0  0.500      0   0.500
    Total out  9.000  1.000      0  10.000
    Total in   9.000  1.000      0  10.000

    LIMITS
    Verdict  Name     Measure           Must be     Limit   Actual
    MISSED   bales    content of film   at most    0.500%   5.263%
    met      bales    purity            at least  94.737%  94.737%
    met      bales    content of glass  at most        0%       0%
    met      residue  recovery of PET   at most        0%       0%
    met      screen   load of film      at most     1.000    1.000
    met      screen   load              at most    12.500   10.000

    Highest feed: 10.000 per hour, set by screen

    """
  with_tool(() => {
    expect run_command("-", input: file) == CommandResult { exit_code: 4, stdout }
  })
}

// The bales are exactly 80% pure, and the screen's load is exactly 30.
test "exact values decide a verdict, whatever the decimals" with scenarios {
  (limit, exit_code) = each(
    ("bales: purity at least 4/5", 0),
    ("bales: purity at most 80%", 0),
    ("screen: load at most 30", 0),
    ("bales: purity at least 80.000000000000000000000000000001%", 4),
    ("bales: purity at most 79.999999999999999999999999999999%", 4),
    ("screen: load at most 29.999999999999999999999999999999", 4),
  )
  with_tool(() => {
    for decimals in [0, 3, 255] {
      run = run_command("-d {decimals} -", input: "{small_line}\nlimit {limit}")
      expect run.exit_code == exit_code and run.stderr == ""
      expect run.stdout.contains(if exit_code == 0 { "\nmet " } else { "\nMISSED " })
    }
  })
}

test "limits stand anywhere, are met by equality, and may allow a higher feed" with scenarios {
  file = """
    limit bales: purity at least 80%
    feed tip -> screen: PET 9, glass 20
    machine screen
      overs -> bales: PET 80%, glass 1/10
      limit screen: load at most 40
      limit -> screen: PET 0.1
      unders -> residue: rest
    bin bales wants PET
    bin residue
    limit residue: recovery of PET at most 1/9
    limit screen: load of PET at most 15
    """
  stdout = """
    YIELD
    Bin      Wants  Per hour   Purity  Recovery
    bales    PET      10.000  80.000%   88.889%
    residue  -        19.000        -         -

    BELTS, per hour
    From    Outlet  To         PET   glass   Total
    tip     -       screen   9.000  20.000  29.000
    screen  overs   bales    8.000   2.000  10.000
    screen  limit   screen   1.000       0   1.000
    screen  unders  residue  1.000  18.000  19.000

    MACHINE LOADS, per hour, counting every pass
    Machine     PET   glass   Total
    screen   10.000  20.000  30.000

    BALANCE, per hour
    Bin          PET   glass   Total
    bales      8.000   2.000  10.000
    residue    1.000  18.000  19.000
    Total out  9.000  20.000  29.000
    Total in   9.000  20.000  29.000

    LIMITS
    Verdict  Name     Measure          Must be     Limit   Actual
    met      bales    purity           at least  80.000%  80.000%
    met      screen   load             at most    40.000   30.000
    met      residue  recovery of PET  at most   11.111%  11.111%
    met      screen   load of PET      at most    15.000   10.000

    Highest feed: 38.666 per hour, set by screen

    """
  with_tool(() => {
    expect run_command("-", input: file) == CommandResult { stdout }
  })
}

test "machines that tie for the highest feed are named once each, in their order" with scenarios {
  file = """
    feed kerb -> a: PET 4
    feed shops -> a: film 2
    feed clean -> bales: PET 4
    machine a
      on -> b: rest
    machine b
      back -> a: PET 1/2, film 3/4
      out -> bales: rest
    bin bales wants PET
    limit b: load of film at most 6
    limit b: load at most 12
    limit a: load of film, PET at most 12
    limit a: load at most 16
    """
  stdout = """
    YIELD
    Bin    Wants  Per hour   Purity  Recovery
    bales  PET      10.000  80.000%  100.000%

    BELTS, per hour
    From   Outlet  To       PET   film   Total
    kerb   -       a      4.000      0   4.000
    shops  -       a          0  2.000   2.000
    clean  -       bales  4.000      0   4.000
    a      on      b      8.000  8.000  16.000
    b      back    a      4.000  6.000  10.000
    b      out     bales  4.000  2.000   6.000

    MACHINE LOADS, per hour, counting every pass
    Machine    PET   film   Total
    a        8.000  8.000  16.000
    b        8.000  8.000  16.000

    BALANCE, per hour
    Bin          PET   film   Total
    bales      8.000  2.000  10.000
    Total out  8.000  2.000  10.000
    Total in   8.000  2.000  10.000

    LIMITS
    Verdict  Name  Measure           Must be   Limit  Actual
    MISSED   b     load of film      at most   6.000   8.000
    MISSED   b     load              at most  12.000  16.000
    MISSED   a     load of film,PET  at most  12.000  16.000
    met      a     load              at most  16.000  16.000

    Highest feed: 7.500 per hour, set by a, b

    """
  with_tool(() => {
    expect run_command("-", input: file) == CommandResult { exit_code: 4, stdout }
  })
}

test "a figure that doesn't exist misses its limit, and an idle machine limits no feed"
    with scenarios {
  file = """
    feed tip -> bales: PET 5, PP 0
    machine spare
      out -> empty: rest
    bin bales wants PP, PET
    bin empty wants PET
    limit empty: content of PP at most 1%
    limit empty: recovery at most 0
    limit bales: recovery of PP at least 0
    limit bales: recovery at least 100%
    limit spare: load at most 0
    """
  stdout = """
    YIELD
    Bin    Wants   Per hour    Purity  Recovery
    bales  PP,PET     5.000  100.000%  100.000%
    empty  PET            0         -        0%

    BELTS, per hour
    From   Outlet  To       PET  PP  Total
    tip    -       bales  5.000   0  5.000
    spare  out     empty      0   0      0

    MACHINE LOADS, per hour, counting every pass
    Machine  PET  PP  Total
    spare      0   0      0

    BALANCE, per hour
    Bin          PET  PP  Total
    bales      5.000   0  5.000
    empty          0   0      0
    Total out  5.000   0  5.000
    Total in   5.000   0  5.000

    LIMITS
    Verdict  Name   Measure         Must be      Limit    Actual
    MISSED   empty  content of PP   at most     1.000%         -
    met      empty  recovery        at most         0%        0%
    MISSED   bales  recovery of PP  at least        0%         -
    met      bales  recovery        at least  100.000%  100.000%
    met      spare  load            at most          0         0

    Highest feed: no limit

    """
  with_tool(() => {
    expect run_command("-", input: file) == CommandResult { exit_code: 4, stdout }
  })
}

test "a highest feed that's only a trace isn't rounded up" with scenarios {
  file = """
    feed tip -> drum: film 1
    machine drum
      out -> residue: film 1/1000000
      again -> drum: rest
    bin residue
    limit drum: load at most 900
    """
  stdout = """
    YIELD
    Bin      Wants  Per hour  Purity  Recovery
    residue  -         1.000       -         -

    BELTS, per hour
    From  Outlet  To             film       Total
    tip   -       drum          1.000       1.000
    drum  out     residue       1.000       1.000
    drum  again   drum     999999.000  999999.000

    MACHINE LOADS, per hour, counting every pass
    Machine         film        Total
    drum     1000000.000  1000000.000

    BALANCE, per hour
    Bin         film  Total
    residue    1.000  1.000
    Total out  1.000  1.000
    Total in   1.000  1.000

    LIMITS
    Verdict  Name  Measure  Must be    Limit       Actual
    MISSED   drum  load     at most  900.000  1000000.000

    Highest feed: <0.001 per hour, set by drum

    """
  with_tool(() => {
    expect run_command("-", input: file) == CommandResult { exit_code: 4, stdout }
  })
}

// The feeds bring `thousandths` per hour between them, always in the same proportions.
fn rated_line(thousandths: Int, tenths_back: [Digit; 2], ratings: [u8; 3]) -> Text {
  """
    feed kerb -> a: PET {3 * thousandths}/7000, film {thousandths}/7000
    feed shops -> b: film {2 * thousandths}/7000
    feed clean -> bales: PET {thousandths}/7000
    machine a
      on -> b: rest
    machine b
      back -> a: PET 0.{tenths_back[0]}, film 0.{tenths_back[1]}
      out -> bales: rest
    bin bales
    limit a: load at most {ratings[0]}
    limit b: load at most {ratings[1]}
    limit b: load of film at most {ratings[2]}
    """
}

test "run at its highest feed, a line meets its ratings, and just above it misses one" (
  tenths_back: [Digit; 2],
  ratings: [u8; 3],
  today: Digit,
) with scenarios {
  with_tool(() => {
    run = run_command("-", input: rated_line(1000 * today, tenths_back, ratings))
    (_, some(ending)) = run.stdout.cut_text("Highest feed: ") else panic("there's a load limit")
    highest = ending.cut(' ').0.replace(".", "").to_int() else panic("it's a plain figure")
    expect run_command("-", input: rated_line(highest, tenths_back, ratings)).exit_code == 0
    expect run_command("-", input: rated_line(highest + 1, tenths_back, ratings)).exit_code == 4
  })
}

test "a rating of 0 allows no feed, and an idle machine doesn't tie with it" with scenarios {
  file = """
    machine idle
      out -> residue: rest
    {small_line}
    limit idle: load at most 0
    limit screen: load at most 0
    """
  with_tool(() => {
    run = run_command("-", input: file)
    expect run.exit_code == 4
    expect run.stdout.ends_with("\n\nHighest feed: 0 per hour, set by screen\n")
  })
}

const eddy_line = """
  feed tip -> eddy: cans 2, PET 8
  machine eddy
    thrown -> metals: cans 90%, PET 1%
    passed -> optical: rest
  machine optical
    ejected -> bales: PET 90%, cans 10%
    passed -> residue: rest
  bin metals wants cans
  bin bales wants PET
  bin residue
  """

test "everything rides past a machine that's off, and the report says so first" with scenarios {
  stdout = """
    Switched off: eddy

    YIELD
    Bin      Wants  Per hour   Purity  Recovery
    metals   cans          0        -        0%
    bales    PET       7.400  97.297%   90.000%
    residue  -         2.600        -         -

    BELTS, per hour
    From     Outlet   To        cans    PET   Total
    tip      -        eddy     2.000  8.000  10.000
    eddy     thrown   metals       0      0       0
    eddy     passed   optical  2.000  8.000  10.000
    optical  ejected  bales    0.200  7.200   7.400
    optical  passed   residue  1.800  0.800   2.600

    MACHINE LOADS, per hour, counting every pass
    Machine   cans    PET   Total
    eddy     2.000  8.000  10.000
    optical  2.000  8.000  10.000

    BALANCE, per hour
    Bin         cans    PET   Total
    metals         0      0       0
    bales      0.200  7.200   7.400
    residue    1.800  0.800   2.600
    Total out  2.000  8.000  10.000
    Total in   2.000  8.000  10.000

    """
  with_tool(() => {
    write_file("plant.line", eddy_line)
    expect run_command("--off eddy plant.line") == CommandResult { stdout }
  })
}

test "limits and the highest feed are judged on the line as it then runs" with scenarios {
  file = """
    feed tip -> optical: PET 9, film 3
    machine optical
      ejected -> bales: PET 80%, film 10%
      passed -> scavenger: rest
    machine scavenger
      again -> optical: PET 1/2, film 1/3
      out -> residue: rest
    bin bales wants PET
    bin residue
    limit bales: recovery at least 85%
    limit optical: load at most 14
    limit scavenger: load at most 5
    """
  stdout = """
    Switched off: scavenger

    YIELD
    Bin      Wants  Per hour   Purity  Recovery
    bales    PET       7.500  96.000%   80.000%
    residue  -         4.500        -         -

    BELTS, per hour
    From       Outlet   To           PET   film   Total
    tip        -        optical    9.000  3.000  12.000
    optical    ejected  bales      7.200  0.300   7.500
    optical    passed   scavenger  1.800  2.700   4.500
    scavenger  again    optical        0      0       0
    scavenger  out      residue    1.800  2.700   4.500

    MACHINE LOADS, per hour, counting every pass
    Machine      PET   film   Total
    optical    9.000  3.000  12.000
    scavenger  1.800  2.700   4.500

    BALANCE, per hour
    Bin          PET   film   Total
    bales      7.200  0.300   7.500
    residue    1.800  2.700   4.500
    Total out  9.000  3.000  12.000
    Total in   9.000  3.000  12.000

    LIMITS
    Verdict  Name       Measure   Must be     Limit   Actual
    MISSED   bales      recovery  at least  85.000%  80.000%
    met      optical    load      at most    14.000   12.000
    met      scavenger  load      at most     5.000    4.500

    Highest feed: 13.333 per hour, set by scavenger

    """
  with_tool(() => {
    expect run_command("--off scavenger -", input: file) == CommandResult { exit_code: 4, stdout }
  })
}

test "a machine that's off still counts what comes round to it again" with scenarios {
  file = """
    feed tip -> screen: PET 6, glass 4
    machine screen
      unders -> cullet: glass 75%
      overs -> optical: rest
    machine optical
      ejected -> bales: PET 1/2
      again -> screen: PET 1/4, glass 1/2
      out -> residue: rest
    bin cullet wants glass
    bin bales wants PET
    bin residue
    limit screen: load at most 20
    limit optical: load of glass at most 9
    """
  stdout = """
    Switched off: screen

    YIELD
    Bin      Wants  Per hour    Purity  Recovery
    cullet   glass         0         -        0%
    bales    PET       4.000  100.000%   66.667%
    residue  -         6.000         -         -

    BELTS, per hour
    From     Outlet   To         PET  glass   Total
    tip      -        screen   6.000  4.000  10.000
    screen   unders   cullet       0      0       0
    screen   overs    optical  8.000  8.000  16.000
    optical  ejected  bales    4.000      0   4.000
    optical  again    screen   2.000  4.000   6.000
    optical  out      residue  2.000  4.000   6.000

    MACHINE LOADS, per hour, counting every pass
    Machine    PET  glass   Total
    screen   8.000  8.000  16.000
    optical  8.000  8.000  16.000

    BALANCE, per hour
    Bin          PET  glass   Total
    cullet         0      0       0
    bales      4.000      0   4.000
    residue    2.000  4.000   6.000
    Total out  6.000  4.000  10.000
    Total in   6.000  4.000  10.000

    LIMITS
    Verdict  Name     Measure        Must be   Limit  Actual
    met      screen   load           at most  20.000  16.000
    met      optical  load of glass  at most   9.000   8.000

    Highest feed: 11.250 per hour, set by optical

    """
  with_tool(() => {
    expect run_command("--off screen -", input: file) == CommandResult { stdout }
  })
}

const magnet_line = """
  feed tip -> magnet: steel 1, cans 2, PET 7
  machine magnet
    on -> eddy: rest
    lifted -> metals: steel 100%
  machine eddy
    thrown -> metals: cans 3/4
    passed -> air: rest
  machine air
    light -> bales: PET 1, cans 1/2
    heavy -> residue: steel 1, cans 1/2
  bin metals wants steel, cans
  bin bales wants PET
  bin residue
  """

test "machines that are off are named once each, in the order of the file" with scenarios {
  stdout = """
    Switched off: magnet, eddy

    YIELD
    Bin      Wants       Per hour  Purity  Recovery
    metals   steel,cans         0       -        0%
    bales    PET              8.0   87.5%    100.0%
    residue  -                2.0       -         -

    BELTS, per hour
    From    Outlet  To       steel  cans  PET  Total
    tip     -       magnet     1.0   2.0  7.0   10.0
    magnet  on      eddy       1.0   2.0  7.0   10.0
    magnet  lifted  metals       0     0    0      0
    eddy    thrown  metals       0     0    0      0
    eddy    passed  air        1.0   2.0  7.0   10.0
    air     light   bales        0   1.0  7.0    8.0
    air     heavy   residue    1.0   1.0    0    2.0

    MACHINE LOADS, per hour, counting every pass
    Machine  steel  cans  PET  Total
    magnet     1.0   2.0  7.0   10.0
    eddy       1.0   2.0  7.0   10.0
    air        1.0   2.0  7.0   10.0

    BALANCE, per hour
    Bin        steel  cans  PET  Total
    metals         0     0    0      0
    bales          0   1.0  7.0    8.0
    residue      1.0   1.0    0    2.0
    Total out    1.0   2.0  7.0   10.0
    Total in     1.0   2.0  7.0   10.0

    """
  with_tool(() => {
    expect run_command("--off eddy --decimals 1 --off magnet --off eddy -", input: magnet_line)
      == CommandResult { stdout }
  })
}

test "a name that can't be switched off leaves no report, and exits with 2" with scenarios {
  (file, options, message) = each(
    (magnet_line, "--off eddy --off air", "air: it has no outlet that takes the rest"),
    (eddy_line, "--off metals", "metals: it's a bin, not a machine"),
    (eddy_line, "--off tip --off metals", "tip: it's a feed, not a machine"),
    (eddy_line, "--off Eddy", "Eddy: no machine has that name"),
  )
  with_tool(() => {
    expect run_command("{options} -", input: file)
      == CommandResult { exit_code: 2, stderr: "sortline: can't switch off {message}\n" }
  })
}

test "a mistake in the file is refused first, even in a machine that's off" with scenarios {
  file = eddy_line.replace("passed -> optical", "lost -> residue: cans 20%\npassed -> optical")
  with_tool(() => {
    expect run_command("--off {each("eddy", "metals")} -", input: file)
      == refusal(2, "the fractions of cans at eddy are 10.000% over 100%")
  })
}

test "switching a machine off can close a loop, or open one" with scenarios {
  drum = "feed tip -> drum: film 1\nbin bales\nmachine drum\n"
  draining = "{drum}out -> bales: film 1%\nagain -> drum: rest"
  trapping = "{drum}again -> drum: film 1\nout -> bales: rest"
  trap = "sortline: film can never leave the loop of drum (it gets there by tip -> drum)\n"
  with_tool(() => {
    expect run_command("-", input: draining).exit_code == 0
    expect run_command("--off drum -", input: draining)
      == CommandResult { exit_code: 1, stderr: "sortline: Switched off: drum\n{trap}" }
    expect run_command("-", input: trapping) == CommandResult { exit_code: 1, stderr: trap }
    expect run_command("--off drum -", input: trapping).exit_code == 0
  })
}

test "a trap's refusal begins with every machine that's off, even one outside the loop"
    with scenarios {
  file = """
    feed tip -> magnet: steel 1, PET 9
    machine magnet
      lifted -> metals: steel 100%
      on -> optical: rest
    machine optical
      ejected -> bales: PET 0.9, steel 0.1
      again -> optical: rest
    bin metals wants steel
    bin bales wants PET
    """
  stderr = """
    sortline: Switched off: magnet, optical
    sortline: steel can never leave the loop of optical (it gets there by tip -> magnet -> optical)
    sortline: PET can never leave the loop of optical (it gets there by tip -> magnet -> optical)

    """
  with_tool(() => {
    expect run_command("--off optical --off magnet --off optical -", input: file)
      == CommandResult { exit_code: 1, stderr }
  })
}

test "a machine whose name starts with a dash can be switched off" with scenarios {
  name = each("-d", "--help", "-")
  with_tool(() => {
    run = run_command("--off {name} -", input: eddy_line.replace("eddy", name))
    expect run.exit_code == 0 and run.stdout.starts_with("Switched off: {name}\n\nYIELD\n")
  })
}

test "the help shows the format" with scenarios {
  with_tool(() => {
    help = run_command("--help").stdout
    expect help.contains("bin bales wants PET") and help.contains("wants glass, cans")
    expect help.contains("--off NAME")

    sample = help.split_text("\n\n").get(1) else panic("the help has a sample")
    run = run_command("-", input: sample)
    expect run.exit_code == 0 and run.stdout.count("\nmet ") == 6
  })
}

test "a reader that goes away ends the tool with 141" with scenarios {
  limit = each("", "\nlimit screen: load at most 1")
  with_tool(() => {
    write_file("line.txt", "{small_line}{limit}")
    process = start_command("line.txt")
    process.close_output()
    expect process.wait_for_exit(1m) == 141
  })
}

// A generated plant has two materials, three machines and two bins. Stations 0 to 2 are the
// machines, and bin 3 + m wants material m. Each machine sends some thirds of each material to
// `first`, and the rest to `second`.
type Station = Int where 0 <= it <= 4
type Thirds = Int where 0 <= it <= 3
data Separator { first: Station, thirds: [Thirds; 2], second: Station }
data Design { rates: [Thirds; 2], machines: [Separator; 3] }

fn Design.file(self) -> Text {
  var file = "feed in -> s0: m0 {@rates[0]}, m1 {@rates[1]}\nbin s3 wants m0\nbin s4 wants m1\n"
  for i, machine in @machines {
    file.add("machine s{i}\n")
    file.add("a -> s{machine.first}: m1 {machine.thirds[1]}/3, m0 {machine.thirds[0]}/3\n")
    file.add("b -> s{machine.second}: rest\n")
  }

  file
}

// Drops an hour's supply into the empty plant, and returns where it is a long time later.
fn Design.follow(self, material: Int) -> [F64; 5] {
  var held = [F64(@rates[material]), 0.0, 0.0, 0.0, 0.0]
  for _ in 0..2000 {
    for i, machine in @machines {
      load = replace(edit held[i], 0.0)
      held[machine.first] += load * F64(machine.thirds[material]) / 3.0
      held[machine.second] += load * F64(3 - machine.thirds[material]) / 3.0
    }
  }

  held
}

fn shows_share(cell: Str, part: F64, whole: F64) -> Bool {
  if whole == 0.0 { return cell == "-" }
  cell.trim_suffix("%").to_float() is some(shown) and (shown - 100.0 * part / whole).abs() < 1e-6
}

test "the command agrees with following a batch through the plant" (design: Design) with scenarios {
  held = [design.follow(0), design.follow(1)]
  is_stuck = held.map(places => places[..3].sum() > 1e-9)
  with_tool(() => {
    run = run_command("-d 7 -", input: design.file())
    for m in 0..2 {
      expect run.stderr.contains("m{m} can never leave") == is_stuck[m]
    }

    if is_stuck.has(true) {
      expect run.exit_code == 1 and run.stdout == ""
      return
    }

    expect run.exit_code == 0
    for m in 0..2 {
      bin = 3 + m
      cells = run.stdout.lines()[2 + m].words().list()
      expect shows_share(cells[3], held[m][bin], held[0][bin] + held[1][bin])
      expect shows_share(cells[4], held[m][bin], F64(design.rates[m]))
    }
  })
}

test "every cell and every refusal agrees with an exact model" (plant: Plant, decimals: Decimals)
    with scenarios {
  compare_with_model(Plant { ..plant, off: [none, none, none] }, decimals)
}

test "with machines off, every cell and every refusal agrees with the model" (
  plant: Plant,
  decimals: Decimals,
) with scenarios {
  compare_with_model(plant, decimals)
}

fn compare_with_model(plant: Plant, decimals: Decimals) {
  loops = plant.traps()
  with_tool(() => {
    run = run_command("{plant.options()}-d {decimals} -", input: plant.file())
    if loops.is_empty() {
      expected = plant.report(decimals)
      is_missed = expected.any(line => line.starts_with("MISSED"))
      expect run.exit_code == (if is_missed { 4 } else { 0 }) and run.stderr == ""
      expect run.stdout.lines().map(line => line.words().list().join(" ")) == expected
      return
    }

    expect run.exit_code == 1 and run.stdout == ""
    opening = plant.switched_off().map(line => "sortline: {line}\n") else ""
    expect run.stderr.starts_with(opening)
    refusals = run.stderr[opening.size..].lines()
    expect refusals.size == loops.size
    for i, line in refusals {
      (complaint, way_in) = line.cut_text(" (it gets there by ")
      machines = loops[i].machines.join(", ")
      expect complaint == "sortline: {loops[i].material} can never leave the loop of {machines}"

      // There may be several ways in, and any will do.
      stops = (way_in else "").trim_suffix(")").split_text(" -> ").map(stop => "{stop}")
      expect plant.is_way_in(loops[i], stops)
    }
  })
}

// The models above have only two materials, and two outlets to a machine. Here one machine has any
// number of both. Material m goes round once more on average, and then ends in bin m or the waste.
data Stream { tens: Digit, tenths_kept: Digit }
type Digit = Int where 1 <= it <= 9
type Streams = List<Stream> where 1 <= it.size <= 12

fn wide_plant(streams: [Stream]) -> Text {
  var rates = List<Text>(), halves = List<Text>(), outlets = "", bins = ""
  for m, stream in streams {
    rates.push("m{m} {10 * stream.tens}")
    halves.push("m{m} 50%")
    outlets.add("o{m} -> b{m}: m{m} {stream.tenths_kept}/20\n")
    bins.add("bin b{m} wants m{m}\n")
  }

  """
    feed in -> drum: {rates.join(", ")}
    machine drum
    again -> drum: {halves.join(", ")}
    {outlets}left -> waste: rest
    {bins}bin waste wants m0
    """
}

fn with_total(label: Str, amounts: [Int]) -> Text {
  "{label} {amounts.map(amount => "{amount}").join(" ")} {amounts.sum()}"
}

test "every material counts, however many there are" (streams: Streams) with scenarios {
  fed = streams.map(stream => 10 * stream.tens)
  kept = streams.map(stream => stream.tens * stream.tenths_kept)
  lost = streams.map(stream => stream.tens * (10 - stream.tenths_kept))
  with_tool(() => {
    run = run_command("-d 0 -", input: wide_plant(streams))
    rows = run.stdout.lines().map(line => line.words().list().join(" "))
    expect run.exit_code == 0
    for m, stream in streams {
      expect rows[2 + m] == "b{m} m{m} {kept[m]} 100% {10 * stream.tenths_kept}%"
      only_this = List.filled_by(kept.size, other => if other == m { kept[m] } else { 0 })
      expect rows.has(with_total("drum o{m} b{m}", only_this))
      expect rows.has(with_total("b{m}", only_this))
    }

    purity = (200 * lost[0] + lost.sum()) / (2 * lost.sum())
    recovery = 100 - 10 * streams[0].tenths_kept
    shown_purity = if purity == 0 { "<1" } else { "{purity}" }
    expect rows[2 + streams.size] == "waste m0 {lost.sum()} {shown_purity}% {recovery}%"
    expect rows.has(with_total("drum again drum", fed))
    expect rows.has(with_total("drum", fed.map(amount => 2 * amount)))
    expect rows.last_items(3)
      == [with_total("waste", lost), with_total("Total out", fed), with_total("Total in", fed)]
  })
}
