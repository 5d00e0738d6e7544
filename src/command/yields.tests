// The figures of a report: purity, recovery and what each belt carries.
import server/scenarios { CommandResult, run_command }
import ../main { with_tool }
import ../samples { Digit }

test "a bin that wants several materials counts them together" with scenarios {
  file = """
    feed tip -> screen: news 6, OCC 2, film 2
    machine screen
      flats -> paper: news 90%, OCC 50%, film 5%
      rounds -> residue: rest
    bin paper wants OCC, news
    bin residue
    """
  stdout = """
    YIELD
    Bin      Wants     Per hour   Purity  Recovery
    paper    OCC,news     6.500  98.462%   80.000%
    residue  -            3.500        -         -

    BELTS, per hour
    From    Outlet  To        news    OCC   film   Total
    tip     -       screen   6.000  2.000  2.000  10.000
    screen  flats   paper    5.400  1.000  0.100   6.500
    screen  rounds  residue  0.600  1.000  1.900   3.500

    MACHINE LOADS, per hour, counting every pass
    Machine   news    OCC   film   Total
    screen   6.000  2.000  2.000  10.000

    BALANCE, per hour
    Bin         news    OCC   film   Total
    paper      5.400  1.000  0.100   6.500
    residue    0.600  1.000  1.900   3.500
    Total out  6.000  2.000  2.000  10.000
    Total in   6.000  2.000  2.000  10.000

    """
  with_tool(() => {
    expect run_command("-", input: file) == CommandResult { stdout }
  })
}

// The two models have only two materials, and two outlets to a machine. Here one machine has any
// number of both. Material m goes round once more on average, and then ends in bin m or the waste.
data Stream { tens: Digit, tenths_kept: Digit }
type Streams = List<Stream> where 1 <= it.size <= 12

fn wide_plant(streams: [Stream]) -> Text {
  var rates = List<Text>(), halves = List<Text>(), outlets = "", bins = ""
  for m, stream in streams {
    rates.push("m{m} {10 * stream.tens}")
    halves.push("m{m} 50%")
    outlets.add("o{m} -> b{m}: m{m} {stream.tenths_kept}/20\n")
    bins.add("bin b{m} wants m{m}\n")
  }

  """
    feed in -> drum: {rates.join(", ")}
    machine drum
    again -> drum: {halves.join(", ")}
    {outlets}left -> waste: rest
    {bins}bin waste wants m0
    """
}

fn with_total(label: Str, amounts: [Int]) -> Text {
  "{label} {amounts.map(amount => "{amount}").join(" ")} {amounts.sum()}"
}

test "every material counts, however many there are" (streams: Streams) with scenarios {
  fed = streams.map(stream => 10 * stream.tens)
  kept = streams.map(stream => stream.tens * stream.tenths_kept)
  lost = streams.map(stream => stream.tens * (10 - stream.tenths_kept))
  with_tool(() => {
    run = run_command("-d 0 -", input: wide_plant(streams))
    rows = run.stdout.lines().map(line => line.words().list().join(" "))
    expect run.exit_code == 0
    for m, stream in streams {
      expect rows[2 + m] == "b{m} m{m} {kept[m]} 100% {10 * stream.tenths_kept}%"
      only_this = List.filled_by(kept.size, other => if other == m { kept[m] } else { 0 })
      expect rows.has(with_total("drum o{m} b{m}", only_this))
      expect rows.has(with_total("b{m}", only_this))
    }

    purity = (200 * lost[0] + lost.sum()) / (2 * lost.sum())
    recovery = 100 - 10 * streams[0].tenths_kept
    shown_purity = if purity == 0 { "<1" } else { "{purity}" }
    expect rows[2 + streams.size] == "waste m0 {lost.sum()} {shown_purity}% {recovery}%"
    expect rows.has(with_total("drum again drum", fed))
    expect rows.has(with_total("drum", fed.map(amount => 2 * amount)))
    expect rows.last_items(3)
      == [with_total("waste", lost), with_total("Total out", fed), with_total("Total in", fed)]
  })
}
