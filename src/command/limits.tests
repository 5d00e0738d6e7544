// How a limit is written and judged, and the exit code when one is missed.
import server/scenarios { CommandResult, run_command }
import ../main { small_line, with_tool }
import ./answers { refusal, rows, saved_report }

fn bad_share(line: Int, number: Str) -> CommandResult {
  advice = "write a percentage, with its %, or a fraction such as 1/20"
  refusal(line, "'{number}' isn't a share from 0% to 100%; {advice}")
}

test "a missed limit still gets the whole report, and exits with 4" with scenarios {
  file = """
    feed tip -> screen: news 6, OCC 3, film 1, trash 2
    machine screen
      flats -> paper: news 3/4, OCC 1/2, film 20%, trash 2.5%
      rounds -> residue: rest
    bin paper wants news, OCC
    bin residue
    limit paper: recovery at least 66.7%
    limit paper: content of trash, film at most 4%
    limit paper: recovery of news at least 70%
    limit residue: content of news,OCC at most 1/2
    """
  with_tool(() => {
    run = run_command("--decimals 1 -", input: file)
    expect rows(run, "LIMITS").has("MISSED paper recovery at least 66.7% 66.7%")
    expect rows(run, "LIMITS").has("MISSED residue content of news,OCC at most 50.0% 52.2%")
    expect run == saved_report("missed_limit", exit_code: 4)
    expect run_command("--decimals 1 -", input: file.replace("least 70%", "least 0.7"))
      == bad_share(9, "0.7")
  })
}

// The bale is 10% film, so it would meet a limit of 100% or 50% where 1% or 0.5% was meant.
test "a limit whose % is forgotten doesn't pass a bad bale" with scenarios {
  (lines, line, number) = each(
    ("bin bales wants PET", 3, "1"),
    ("limit bales: purity at least 90%\nbin bales wants PET", 4, "0.5"),
  )
  file =
    "feed tip -> bales: PET 9, film 1\n{lines}\nlimit bales: content of film at most {number}\n"
  with_tool(() => {
    expect run_command("-", input: file) == bad_share(line, number)
  })
}

test "a bin's limit may be a percentage, a fraction or zero, and a load's needs no %"
    with scenarios {
  file = """
    feed tip -> screen: PET 9, film 1, glass 0
    machine screen
      overs -> bales: PET 1, film 0.5
      unders -> residue: rest
    bin bales wants PET
    bin residue
    limit bales: content of film at most 0.5%
    limit bales: purity at least 18/19
    limit bales: content of glass at most 0
    limit residue: recovery of PET at most 0.0
    limit screen: load of film at most 1
    limit screen: load at most 12.5
    """
  with_tool(() => {
    run = run_command("-", input: file)
    expect rows(run, "LIMITS").has("MISSED bales content of film at most 0.500% 5.263%")
    expect rows(run, "LIMITS").has("met bales purity at least 94.737% 94.737%")
    expect rows(run, "LIMITS").has("met bales content of glass at most 0% 0%")
    expect rows(run, "LIMITS").has("met screen load of film at most 1.000 1.000")
    expect run == saved_report("limit_numbers", exit_code: 4)
  })
}

// The bales are exactly 80% pure, and the screen's load is exactly 30.
test "exact values decide a verdict, whatever the decimals" with scenarios {
  (limit, exit_code) = each(
    ("bales: purity at least 4/5", 0),
    ("bales: purity at most 80%", 0),
    ("screen: load at most 30", 0),
    ("bales: purity at least 80.000000000000000000000000000001%", 4),
    ("bales: purity at most 79.999999999999999999999999999999%", 4),
    ("screen: load at most 29.999999999999999999999999999999", 4),
  )
  with_tool(() => {
    for decimals in [0, 3, 255] {
      run = run_command("-d {decimals} -", input: "{small_line}\nlimit {limit}")
      expect run.exit_code == exit_code and run.stderr == ""
      expect run.stdout.contains(if exit_code == 0 { "\nmet " } else { "\nMISSED " })
    }
  })
}

test "limits stand anywhere, are met by equality, and may allow a higher feed" with scenarios {
  file = """
    limit bales: purity at least 80%
    feed tip -> screen: PET 9, glass 20
    machine screen
      overs -> bales: PET 80%, glass 1/10
      limit screen: load at most 40
      limit -> screen: PET 0.1
      unders -> residue: rest
    bin bales wants PET
    bin residue
    limit residue: recovery of PET at most 1/9
    limit screen: load of PET at most 15
    """
  with_tool(() => {
    run = run_command("-", input: file)
    expect rows(run, "BELTS").has("screen limit screen 1.000 0 1.000")
    expect rows(run, "LIMITS").has("met bales purity at least 80.000% 80.000%")
    expect run.stdout.ends_with("\nHighest feed: 38.666 per hour, set by screen\n")
    expect run == saved_report("limits_anywhere")
  })
}

test "a figure that doesn't exist misses its limit, and an idle machine limits no feed"
    with scenarios {
  file = """
    feed tip -> bales: PET 5, PP 0
    machine spare
      out -> empty: rest
    bin bales wants PP, PET
    bin empty wants PET
    limit empty: content of PP at most 1%
    limit empty: recovery at most 0
    limit bales: recovery of PP at least 0
    limit bales: recovery at least 100%
    limit spare: load at most 0
    """
  with_tool(() => {
    run = run_command("-", input: file)
    expect rows(run, "LIMITS").has("MISSED empty content of PP at most 1.000% -")
    expect rows(run, "LIMITS").has("MISSED bales recovery of PP at least 0% -")
    expect run.stdout.ends_with("\nHighest feed: no limit\n")
    expect run == saved_report("missing_figures", exit_code: 4)
  })
}

test "a mistake in a limit leaves no report to judge" with scenarios {
  file = "feed tip -> residue: PET 1\nlimit residue: purity at least 90%\nbin residue\n"
  with_tool(() => {
    expect run_command("-", input: file) == refusal(2, "residue wants nothing, so it has no purity")
  })
}
