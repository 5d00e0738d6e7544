// The greatest supply that meets every load limit, and the machines that set it.
import server/scenarios { run_command }
import ../main { small_line, with_tool }
import ../samples { Digit }
import ./answers { saved_report }

test "machines that tie for the highest feed are named once each, in their order" with scenarios {
  file = """
    feed kerb -> a: PET 4
    feed shops -> a: film 2
    feed clean -> bales: PET 4
    machine a
      on -> b: rest
    machine b
      back -> a: PET 1/2, film 3/4
      out -> bales: rest
    bin bales wants PET
    limit b: load of film at most 6
    limit b: load at most 12
    limit a: load of film, PET at most 12
    limit a: load at most 16
    """
  with_tool(() => {
    run = run_command("-", input: file)
    expect run.stdout.ends_with("\nHighest feed: 7.500 per hour, set by a, b\n")
    expect run == saved_report("tied_machines", exit_code: 4)
  })
}

test "a highest feed that's only a trace isn't rounded up" with scenarios {
  file = """
    feed tip -> drum: film 1
    machine drum
      out -> residue: film 1/1000000
      again -> drum: rest
    bin residue
    limit drum: load at most 900
    """
  with_tool(() => {
    run = run_command("-", input: file)
    expect run.stdout.ends_with("\nHighest feed: <0.001 per hour, set by drum\n")
    expect run == saved_report("trace_feed", exit_code: 4)
  })
}

test "a rating of 0 allows no feed, and an idle machine doesn't tie with it" with scenarios {
  file = """
    machine idle
      out -> residue: rest
    {small_line}
    limit idle: load at most 0
    limit screen: load at most 0
    """
  with_tool(() => {
    run = run_command("-", input: file)
    expect run.exit_code == 4
    expect run.stdout.ends_with("\n\nHighest feed: 0 per hour, set by screen\n")
  })
}

// The feeds bring `thousandths` per hour between them, always in the same proportions.
fn rated_line(thousandths: Int, tenths_back: [Digit; 2], ratings: [u8; 3]) -> Text {
  """
    feed kerb -> a: PET {3 * thousandths}/7000, film {thousandths}/7000
    feed shops -> b: film {2 * thousandths}/7000
    feed clean -> bales: PET {thousandths}/7000
    machine a
      on -> b: rest
    machine b
      back -> a: PET 0.{tenths_back[0]}, film 0.{tenths_back[1]}
      out -> bales: rest
    bin bales
    limit a: load at most {ratings[0]}
    limit b: load at most {ratings[1]}
    limit b: load of film at most {ratings[2]}
    """
}

test "run at its highest feed, a line meets its ratings, and just above it misses one" (
  tenths_back: [Digit; 2],
  ratings: [u8; 3],
  today: Digit,
) with scenarios {
  with_tool(() => {
    run = run_command("-", input: rated_line(1000 * today, tenths_back, ratings))
    (_, some(ending)) = run.stdout.cut_text("Highest feed: ") else panic("there's a load limit")
    highest = ending.cut(' ').0.replace(".", "").to_int() else panic("it's a plain figure")
    expect run_command("-", input: rated_line(highest, tenths_back, ratings)).exit_code == 0
    expect run_command("-", input: rated_line(highest + 1, tenths_back, ratings)).exit_code == 4
  })
}
