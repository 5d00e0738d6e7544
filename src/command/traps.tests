// The refusal of a layout in which a material can never leave a loop.
import server/scenarios { CommandResult, run_command }
import ../main { with_tool }
import ./answers { rows, saved_report }

test "a layout that traps is refused, with every material and loop, and no report" with scenarios {
  trapping = """
    feed infeed -> screen: PET 1, film 1, wire 1
    machine screen
      overs  -> blower: film 1%
      snags  -> drum: wire 1
      unders -> bales: rest
    machine blower
      lifted -> cyclone: film 1
      fallen -> bales: rest
    machine cyclone
      out -> blower: rest
    machine drum
      out -> drum: rest
    bin bales wants PET
    """
  with_tool(() => {
    expect run_command("-", input: trapping) == CommandResult {
      exit_code: 1,
      stderr: """
        sortline: film can never leave the loop of blower, cyclone (it gets there by infeed -> screen -> blower)
        sortline: wire can never leave the loop of drum (it gets there by infeed -> screen -> drum)

        """,
    }
  })
}

test "just the loop's own machines are named, in the order of the file" with scenarios {
  file = """
    feed tip -> screen: PET 1, film 1
    machine screen
      light -> chute: film 1%
      out -> bales: rest
    machine chute
      on -> blower: rest
    machine cyclone
      back -> blower: rest
    machine blower
      on -> cyclone: rest
    bin bales wants PET
    """
  with_tool(() => {
    way_in = "tip -> screen -> chute -> blower"
    expect run_command("-", input: file) == CommandResult {
      exit_code: 1,
      stderr: "sortline: film can never leave the loop of cyclone, blower (it gets there by {way_in})\n",
    }
  })
}

test "a closed loop that nothing reaches is no trap, and is shown as empty" with scenarios {
  file = """
    feed tip -> screen: PET 5, film 0
    machine screen
      snags -> drum: PET 0, film 1
      out -> bales: rest
    machine drum
      again -> drum: rest
    bin bales wants PET
    bin spare wants film
    """
  with_tool(() => {
    run = run_command("-", input: file)
    expect rows(run, "MACHINE LOADS").has("drum 0 0 0")
    expect run == saved_report("unreached_loop")
  })
}

test "a trap leaves no report to judge a limit by" with scenarios {
  trapping = """
    feed tip -> drum: film 1
    machine drum
      again -> drum: rest
    limit drum: load at most 5
    """
  with_tool(() => {
    expect run_command("-", input: trapping) == CommandResult {
      exit_code: 1,
      stderr: "sortline: film can never leave the loop of drum (it gets there by tip -> drum)\n",
    }
  })
}

test "switching a machine off can close a loop, or open one" with scenarios {
  drum = "feed tip -> drum: film 1\nbin bales\nmachine drum\n"
  draining = "{drum}out -> bales: film 1%\nagain -> drum: rest"
  trapping = "{drum}again -> drum: film 1\nout -> bales: rest"
  trap = "sortline: film can never leave the loop of drum (it gets there by tip -> drum)\n"
  with_tool(() => {
    expect run_command("-", input: draining).exit_code == 0
    expect run_command("--off drum -", input: draining)
      == CommandResult { exit_code: 1, stderr: "sortline: Switched off: drum\n{trap}" }
    expect run_command("-", input: trapping) == CommandResult { exit_code: 1, stderr: trap }
    expect run_command("--off drum -", input: trapping).exit_code == 0
  })
}

test "a trap's refusal begins with every machine that's off, even one outside the loop"
    with scenarios {
  file = """
    feed tip -> magnet: steel 1, PET 9
    machine magnet
      lifted -> metals: steel 100%
      on -> optical: rest
    machine optical
      ejected -> bales: PET 0.9, steel 0.1
      again -> optical: rest
    bin metals wants steel
    bin bales wants PET
    """
  stderr = """
    sortline: Switched off: magnet, optical
    sortline: steel can never leave the loop of optical (it gets there by tip -> magnet -> optical)
    sortline: PET can never leave the loop of optical (it gets there by tip -> magnet -> optical)

    """
  with_tool(() => {
    expect run_command("--off optical --off magnet --off optical -", input: file)
      == CommandResult { exit_code: 1, stderr }
  })
}
