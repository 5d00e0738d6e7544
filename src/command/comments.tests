// Where lines and comments end. No part of a layout may be dropped unseen.
import server/scenarios { CommandResult, run_command, write_file }
import ../main { small_line, small_line_report, with_tool }
import ./answers { refusal, rows, saved_report }

test "comments are skipped, whatever follows their first #" with scenarios {
  file = """
    \u{feff}## Screens
    feed tip -> screen: PET 10, glass 2\t#tonnes
    machine screen #
      #again -> screen: PET 10%
      overs -> bales: PET 80%, glass 1/4 # resin #1, 900#
      unders -> residue: rest
    # 2 bins
    bin bales wants PET
    bin residue
    """
  with_tool(() => {
    run = run_command("-", input: file)
    expect rows(run, "BELTS").size == 3
    expect rows(run, "BELTS").has("screen overs bales 8.000 0.500 8.500")
    expect run == saved_report("comments")
  })
}

test "a # for pounds or a resin code doesn't drop the rest of its line" with scenarios {
  pounds = "bin bales wants PET\nfeed tip -> bales: PET 900#, glass 100#\n"
  outlet = """
    feed tip -> screen: PET 10, glass 1
    machine screen
      #1 -> bales: PET 80%
      unders -> residue: rest
    bin bales wants PET
    bin residue
    """
  resin_code = "feed tip -> bales: PET 9, glass 1\n# One bin.\n\nbin bales wants PET #1\n"
  (file, line) = each((pounds, 2), (outlet, 3), (resin_code, 4))
  message = "a name or a number can't hold a #; put a space on each side of a comment's #"
  with_tool(() => {
    expect run_command("-", input: file) == refusal(line, message)
  })
}

// README.md warns of this, since it's also how pounds may be written.
test "a # after a space comments out the end of a list" with scenarios {
  start = "bin bales wants PET\nfeed tip -> bales: PET 900"
  with_tool(() => {
    run = run_command("-", input: "{start} #, glass 100 #")
    expect run.exit_code == 0 and run == run_command("-", input: start)
  })
}

// Read as part of the comment, the outlet would vanish, and `rest` would quietly take its PET.
test "a comment that ends at a lone CR doesn't hide the next line" with scenarios {
  file = small_line.replace("machine screen\n", "machine screen  # the first\r")
  with_tool(() => {
    expect run_command("-", input: file) == CommandResult {
      exit_code: 2,
      stderr: "sortline: line 2: this holds a line break that isn't LF or CR LF\n",
    }
  })
}

test "a lone CR doesn't hide a machine's only listed outlet" with scenarios {
  file = """
    feed tip -> screen: PET 1
    machine screen # the first\r  overs -> bales: PET 80%
      unders -> residue: rest
    bin bales wants PET
    bin residue
    """
  with_tool(() => {
    expect run_command("-", input: file)
      == refusal(2, "this holds a line break that isn't LF or CR LF")
  })
}

// The comment is "СОРТ В… уточнить" in Windows-1251, where В… has the bytes of U+0085 in UTF-8.
test "a comment in another encoding isn't refused for a line break that isn't there"
    with scenarios {
  sort: [u8] = [0xd1, 0xce, 0xd0, 0xd2]
  to_check: [u8] = [0xf3, 0xf2, 0xee, 0xf7, 0xed, 0xe8, 0xf2, 0xfc]
  (above, some(below)) = small_line.cut_text("\nbin residue") else panic("the line has that bin")
  with_tool(() => {
    write_file("line.txt", concat([
      above,
      " # ",
      sort,
      " \u{85} ",
      to_check,
      "\nbin residue",
      below,
    ]))
    expect run_command("line.txt") == CommandResult { stdout: small_line_report }
  })
}
