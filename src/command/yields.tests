// The figures of a report: purity, recovery and what each belt carries.
import server/scenarios { run_command }
import ../main { with_tool }
import ../samples { Digit }
import ./answers { plain_lines, rows, saved_report }

test "a bin that wants several materials counts them together" with scenarios {
  file = """
    feed tip -> screen: news 6, OCC 2, film 2
    machine screen
      flats -> paper: news 90%, OCC 50%, film 5%
      rounds -> residue: rest
    bin paper wants OCC, news
    bin residue
    """
  with_tool(() => {
    run = run_command("-", input: file)
    expect rows(run, "YIELD").has("paper OCC,news 6.500 98.462% 80.000%")
    expect run == saved_report("several_wanted")
  })
}

test "a loop that drains very slowly gets exact figures, and a trace still shows" with scenarios {
  file = """
    feed tip -> a: PET 4, film 0.000001
    machine a
      on -> b: rest
    machine b
      kept -> bales: PET 0.00000000000000000003, film 1
      lost -> residue: PET 0.00000000000000000001
      back -> a: rest
    bin bales wants PET
    bin residue
    """
  with_tool(() => {
    run = run_command("-", input: file)
    expect rows(run, "YIELD").has("bales PET 3.000 >99.999% 75.000%")
    expect rows(run, "BELTS").has("b kept bales 3.000 <0.001 3.000")
    expect run == saved_report("slow_loop")
  })
}

test "a half is rounded up, and a total is added up before it's rounded" with scenarios {
  file = """
    feed tip -> screen: PET 10., film 5/2
    machine screen
      overs -> bales: PET .25, film 100%
      unders -> residue: rest
    bin bales wants PET
    bin residue
    """
  with_tool(() => {
    run = run_command("-d 0 -", input: file.replace("\n", "\r\n"))
    expect rows(run, "BELTS").has("screen overs bales 3 3 5")
    expect run == saved_report("halves")
  })
}

// The two models have only two materials, and two outlets to a machine. Here one machine has any
// number of both. Material m goes round once more on average, and then ends in bin m or the waste.
data Stream { tens: Digit, tenths_kept: Digit }
type Streams = List<Stream> where 1 <= it.size <= 12

fn wide_plant(streams: [Stream]) -> Text {
  var rates = List<Text>(), halves = List<Text>(), outlets = "", bins = ""
  for m, stream in streams {
    rates.push("m{m} {10 * stream.tens}")
    halves.push("m{m} 50%")
    outlets.add("o{m} -> b{m}: m{m} {stream.tenths_kept}/20\n")
    bins.add("bin b{m} wants m{m}\n")
  }

  """
    feed in -> drum: {rates.join(", ")}
    machine drum
    again -> drum: {halves.join(", ")}
    {outlets}left -> waste: rest
    {bins}bin waste wants m0
    """
}

fn with_total(label: Str, amounts: [Int]) -> Text {
  "{label} {amounts.map(amount => "{amount}").join(" ")} {amounts.sum()}"
}

test "every material counts, however many there are" (streams: Streams) with scenarios {
  fed = streams.map(stream => 10 * stream.tens)
  kept = streams.map(stream => stream.tens * stream.tenths_kept)
  lost = streams.map(stream => stream.tens * (10 - stream.tenths_kept))
  with_tool(() => {
    run = run_command("-d 0 -", input: wide_plant(streams))
    lines = plain_lines(run.stdout)
    expect run.exit_code == 0
    for m, stream in streams {
      expect lines[2 + m] == "b{m} m{m} {kept[m]} 100% {10 * stream.tenths_kept}%"
      only_this = List.filled_by(kept.size, other => if other == m { kept[m] } else { 0 })
      expect lines.has(with_total("drum o{m} b{m}", only_this))
      expect lines.has(with_total("b{m}", only_this))
    }

    purity = (200 * lost[0] + lost.sum()) / (2 * lost.sum())
    recovery = 100 - 10 * streams[0].tenths_kept
    shown_purity = if purity == 0 { "<1" } else { "{purity}" }
    expect lines[2 + streams.size] == "waste m0 {lost.sum()} {shown_purity}% {recovery}%"
    expect lines.has(with_total("drum again drum", fed))
    expect lines.has(with_total("drum", fed.map(amount => 2 * amount)))
    expect lines.last_items(3)
      == [with_total("waste", lost), with_total("Total out", fed), with_total("Total in", fed)]
  })
}
