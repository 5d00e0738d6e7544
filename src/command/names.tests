// Which names are the same, and which are refused as likely slips.
import server/scenarios { run_command }
import ../main { with_tool }
import ./answers { refusal, rows, saved_report }

// Half of the material goes to each bin, so the first recovers 50%.
test "a material that two feeds type differently has one supply" with scenarios {
  (name, retyped) = each(("Gl\u{e4}ser", "Gla\u{308}ser"), ("PET", "PET\u{200b}"))
  file = """
    feed kerb -> kept: {name} 1
    feed trade -> lost: {retyped} 1
    bin kept wants {name}
    bin lost
    """
  with_tool(() => {
    expect run_command("-", input: file).stdout.lines()[2].words().list()
      == ["kept", name, "1.000", "100.000%", "50.000%"]
  })
}

test "an accent or an invisible character makes no new name, even after --off" with scenarios {
  file = """
    feed kerb -> s\u{e9}p: Gl\u{e4}ser 3
    feed shops -> residue: Gla\u{308}ser 1
    machine s\u{e9}\u{200b}p
      out -> cullet: rest
      lost -> residue: Gl\u{e4}ser 1/3
    bin cullet wants Gla\u{308}ser
    bin residue
    """
  with_tool(() => {
    run = run_command("--off se\u{301}p -", input: file)
    expect run.stdout.starts_with("Switched off: sép\n")
    expect rows(run, "YIELD").has("cullet Gläser 3.000 100.000% 75.000%")
    expect run == saved_report("retyped_names")
  })
}

test "a material that's fed with other capitals isn't counted as two" with scenarios {
  two_feeds = """
    bin bales wants PET
    feed kerb -> bales: PET 1
    feed shops -> residue: pet 1
    feed depot -> residue: pet 2
    bin residue
    """
  one_feed = "bin metals\nfeed tip -> metals: Étain 1, alu 3, étain 2\n"
  with_tool(() => {
    expect run_command("-", input: two_feeds)
      == refusal(3, "the materials PET and pet differ only in capitals")
    expect run_command("-", input: one_feed)
      == refusal(2, "the materials Étain and étain differ only in capitals")
  })
}

test "a feed whose name is forgotten isn't read as an outlet" with scenarios {
  file = """
    feed tip -> screen: PET 1
    machine screen
      overs -> bales: PET 0.2
      unders -> residue: rest
    feed -> screen: PET 0.5
    bin bales wants PET
    bin residue
    """
  with_tool(() => {
    expect run_command("-", input: file)
      == refusal(5, "a feed needs a name, and an outlet can't be named feed")
  })
}

test "names that are only like those refused are accepted" with scenarios {
  file = """
    feed kerb -> feed: PET 3
    feed shops -> Bales: PTE 1
    machine feed
      Feed -> bales: PET 1/2
      feed_back -> feed: PET 1/4
      out -> Bales: rest
    bin bales wants PET
    bin Bales wants PET
    """
  with_tool(() => {
    run = run_command("-", input: file)
    expect rows(run, "BELTS").has("feed Feed bales 2.000 0 2.000")
    expect rows(run, "YIELD").has("bales PET 2.000 100.000% 66.667%")
    expect rows(run, "YIELD").has("Bales PET 2.000 50.000% 33.333%")
    expect run == saved_report("similar_names")
  })
}

test "a sum that's pasted into a feed isn't counted as a material" with scenarios {
  one_feed = "bin bales wants PET\nfeed tip -> bales: PET 9, film 1, Total 10\n"
  three_feeds = """
    feed kerb -> bales: PET 9
    bin bales wants PET
    feed shops -> bales: TOTAL 0, film 1
    feed depot -> bales: TOTAL 2
    """
  with_tool(() => {
    expect run_command("-", input: one_feed)
      == refusal(2, "Total looks like a sum, so it can't be a material")
    expect run_command("-", input: three_feeds)
      == refusal(3, "TOTAL looks like a sum, so it can't be a material")
  })
}

test "Totals and Sum are materials, and anything else may be named Total" with scenarios {
  file = """
    feed TOTAL -> total: PET 6, Totals 1, Sum 1
    machine total
      Total -> Total: PET 1/2, Sum 1
      out -> residue: rest
    bin Total wants PET
    bin residue
    """
  with_tool(() => {
    run = run_command("-", input: file)
    expect rows(run, "BELTS").has("TOTAL - total 6.000 1.000 1.000 8.000")
    expect rows(run, "BELTS").has("total Total Total 3.000 0 1.000 4.000")
    expect run == saved_report("named_total")
  })
}
