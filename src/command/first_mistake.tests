// Which mistake is reported, when there are several.
import server/scenarios { run_command }
import ../main { with_tool }
import ./answers { refusal }

test "fractions that fall short come before a wrong name after --off" with scenarios {
  file = """
    feed tip -> splitter: PET 3
    machine splitter
      left -> a: PET 0.333
      middle -> a: PET 0.333
      right -> b: PET 0.333
    bin a
    bin b
    """
  with_tool(() => {
    message = "the fractions of PET at splitter are 0.100% short of 100%"
    expect run_command("--off nowhere -", input: file)
      == refusal(2, "{message}, and no outlet takes the rest")
  })
}

test "a second rest comes before a machine with no outlets, or a limit's unknown name"
    with scenarios {
  file = """
    limit nowhere: load at most 1
    feed tip -> screen: PET 1
    machine idle
    machine screen
      overs -> bales: rest
      unders -> bales: rest
    bin bales wants PET
    """
  with_tool(() => {
    expect run_command("-", input: file)
      == refusal(6, "the rest of screen is already taken on line 5")
  })
}

// Each case has two mistakes, in the lines that follow these three.
const start = "feed in -> m: PET 6, glass 2\nbin a\nmachine m\n"

test "of two mistakes in a layout, it's always the same one that's reported" with scenarios {
  (lines, reported) = each(
    ("feed f -> a: Total 1\nbin", "5: expected 'bin NAME'"),
    ("feed f -> a: pet 1, Total 1", "4: the materials PET and pet"),
    ("feed f -> a: Total 1, pet 1", "4: Total looks like a sum"),
    ("bin a\nfeed f -> a: pet 1", "5: the materials PET and pet"),
    ("bin a wants PP", "4: no feed has a material named PP"),
    ("bin a\nbin b wants PP", "4: the name a is already used"),
    ("x -> nowhere: rest\nbin a", "5: the name a is already used"),
    ("x -> a: rest\nx -> a: PET 1\ny -> nowhere: PET 1", "6: no machine or bin is named nowhere"),
    ("x -> a: rest\nx -> a: rest", "5: m has an outlet of this name"),
    ("x -> a: rest\ny -> a: PET 1\ny -> a: rest", "6: the rest of m is already taken"),
    ("y -> a: PET 1\nx -> a: rest\ny -> a: rest", "6: m has an outlet of this name"),
    ("x -> a: glass 1\nmachine idle", "3: the fractions of PET at m"),
    ("x -> a: PET 1\nmachine idle", "5: idle has no outlets"),
    ("limit nowhere: load at most 1", "3: m has no outlets"),
    ("limit a,b: load at least x", "4: a load takes only 'at most'"),
    ("limit a,b: load at most x", "4: 'x' isn't an amount"),
    ("limit m: load of PET, PET at least 1", "4: PET is listed twice"),
    ("x -> a: rest\nlimit a: load of PP at most 1", "5: a is a bin"),
    ("bin b#\rc", "4: this holds a line break"),
  )
  with_tool(() => {
    run = run_command("-", input: "{start}{lines}")
    expect run.exit_code == 2 and run.stderr.starts_with("sortline: line {reported}")
  })
}
