import ./model { with_point }
import ./samples { number, spaces }

fn statements(text: Str) -> List<Statement> { read(text).map(line => line.statement) }

fn amounts(pairs: [(Str, Str)]) -> Map<Text, Ratio> {
  Map.of(pairs, ((material, text)) => ("{material}", number(text)))
}

fn names(list: [Text]) -> Set<Text> { Set.of(list) }

fn limit(name: Str, kind: LimitKind<Text>, bound: Str) -> Statement {
  :limit(Limit { name, kind, bound: number(bound) })
}

// What's wrong with a line that's read by itself, or "none".
fn problem_in(line: Str) -> Text {
  _ = read(line) catch mistake { return mistake.message }
  "none"
}

test "reads each kind of line" {
  expect statements("feed infeed -> screen: PET 2.5, glass 0")
    == [:feed("infeed", "screen", amounts([("PET", "2.5"), ("glass", "0")]))]
  expect statements("machine screen") == [:machine("screen")]
  expect statements("  overs->bales:PET 12.5%,glass 1/3 , film 1") == [
    :outlet("overs", "bales", :listed(amounts([("PET", "1/8"), ("glass", "1/3"), ("film", "1")]))),
  ]
  expect statements("unders -> residue: rest") == [:outlet("unders", "residue", :rest)]
  expect statements("bin bales wants PET\nbin Müll")
    == [:bin("bales", names(["PET"])), :bin("Müll", Set())]
}

test "no word is reserved, except feed as an outlet's name" {
  outlet = each("machine", "bin", "limit", "rest", "Feed", "feed_back")
  expect statements("{outlet} -> bin: rest 1")
    == [:outlet(outlet, "bin", :listed(amounts([("rest", "1")])))]
  expect statements("feed feed -> feed: feed 1\nmachine feed\nbin feed wants feed") == [
    :feed("feed", "feed", amounts([("feed", "1")])),
    :machine("feed"),
    :bin("feed", names(["feed"])),
  ]
  expect statements("bin wants wants machine") == [:bin("wants", names(["machine"]))]
}

test "says what form a line should have" {
  expect problem_in("machine big screen") == "expected 'machine NAME'"
  expect problem_in("bin a wants") == "expected 'bin NAME' or 'bin NAME wants MATERIAL, ...'"
  expect problem_in(each("feed a", "feed a -> b")) == "expected '{feed_form}'"
  expect problem_in(each("a -> b", "-> b: rest", "a b -> c: rest")) == "expected '{outlet_form}'"
  expect problem_in("screen a") == "expected a feed, a machine, a bin, a limit or '{outlet_form}'"
}

// Each row is the ways to type one letter. No row looks like another.
const letters = [
  ["P", "P", "P"],
  ["p", "p", "p"],
  ["2", "2", "2"],
  ["²", "²", "²"],
  ["u", "u", "u"],
  ["\u{fc}", "u\u{308}", "u\u{200d}\u{308}"],
  ["\u{c5}", "A\u{30a}", "\u{212b}"],
  ["\u{1ec7}", "e\u{323}\u{302}", "e\u{302}\u{323}"],
  ["\u{d55c}", "\u{1112}\u{1161}\u{11ab}", "\u{d558}\u{11ab}"],
]

const invisibles = [
  "",
  "\u{ad}",
  "\u{200b}",
  "\u{200c}",
  "\u{2060}",
  "\u{3164}",
  "\u{fe0f}",
  "\u{feff}",
]

type Letter = Int where 0 <= it <= 8
type Way = Int where 0 <= it <= 2
type Invisible = Int where 0 <= it <= 7
data Keystroke { letter: Letter, way: Way, before: Invisible, after: Invisible }
type Typing = List<Keystroke> where it.size > 0

fn typed(typing: Typing) -> Text {
  typing
    .map(key => "{invisibles[key.before]}{letters[key.letter][key.way]}{invisibles[key.after]}")
    .join("")
}

fn as_seen(typing: Typing) -> Text { typing.map(key => letters[key.letter][0]).join("") }

test "a name is what she sees, wherever it stands and however it's typed" (typing: Typing) {
  (text, name) = (typed(typing), as_seen(typing))
  file = """
    feed {text} -> {text}: {text} 1
    machine {text}
    {text} -> {text}: {text} 1
    bin {text}
    bin {text} wants {text}
    limit {text}: load of {text} at most 1
    """
  expect statements(file) == [
    :feed(name, name, amounts([(name, "1")])),
    :machine(name),
    :outlet(name, name, :listed(amounts([(name, "1")]))),
    :bin(name, Set()),
    :bin(name, names([name])),
    limit(name, :machine_load(:of(names([name]))), "1"),
  ]
  expect problem_in("feed a -> b: {name} 1, {text} 2") == "{name} is listed twice"
  expect problem_in("bin a wants {name}, {text}") == "{name} is listed twice"
}

test "an invisible character is no name, and doesn't disguise a bad one" {
  invisible = each(invisibles[1..])
  expect problem_in("bin {invisible}") == "a name is missing"
  expect problem_in("bin a-{invisible}>b").starts_with("'a->b' isn't a name")
}

// Under a machine or not, and whether or not its amounts could be fractions.
test "a feed with no name is told so, however the word is typed" (
  hidden: [Invisible; 3],
  is_spaced: Bool,
) {
  word = "{invisibles[hidden[0]]}fe{invisibles[hidden[1]]}ed{invisibles[hidden[2]]}"
  space = if is_spaced { each(spaces) } else { "" }
  above = each("machine m", "bin m")
  list = each("PET 0.5", "PET 900", "rest")
  expect read("{above}\n{space}{word}{space}->m: {list}") fails Mistake { line: some(2), message }
    and message.starts_with("a feed needs a name")
}

test "refuses a bad name" {
  expect problem_in("a -> : rest") == "a name is missing"
  name = each("b c", "b,c", "b->c", "b\u{1b}c", "b\u{202e}c")
  expect problem_in("a -> {name}: rest").starts_with("'{name}' isn't a name")
}

test "refuses a bad number" {
  rate = each("-1", "5%", "lots")
  expect problem_in("feed a -> b: PET {rate}") == "'{rate}' isn't an amount per hour, such as 2.5"
  fraction = each("90", "100.1%", "4/3", "-0.5", "%", "1/0")
  expect problem_in("a -> b: PET {fraction}")
    == "'{fraction}' isn't a fraction from 0 to 1, such as 0.25, 25% or 1/4"
}

test "refuses a bad list, such as one with a decimal comma" {
  list = each("", "PET", "PET 2,5", "PET 2,", "PET 2 glass 3")
  expect problem_in("feed a -> b: {list}").starts_with("expected a material and an amount per hour")
  expect problem_in("feed a -> b: PET 1, PET 2") == "PET is listed twice"
}

test "a bin wants its materials in the order written, however they're spaced" {
  comma = each(",", ", ", " ,", "\t,\u{a0}")
  expect statements("bin paper wants news{comma}wants{comma}OCC") is [:bin("paper", wanted)]
    and wanted.keys() == ["news", "wants", "OCC"]
}

test "refuses a bad list of wanted materials" {
  expect problem_in("bin a wants {each("PET,", ",PET", "PET,,PP", ",")}") == "a name is missing"
  expect problem_in("bin a wants PET PP").starts_with("'PET PP' isn't a name")
  expect problem_in("bin a wants PET, PP, PET") == "PET is listed twice"
}

test "reads each kind of limit" {
  expect statements("""
    limit paper: purity at least 95%
    limit paper:recovery at most .5%
    limit paper : content of film,trash at most 2%  # the buyer's terms
      limit residue: recovery of PET at least 1/20
    limit screen: load at most 13
    limit screen: load of film , PET at  most 4/3
    """)
    == [
      limit("paper", :bin_share(:purity, :at_least), "0.95"),
      limit("paper", :bin_share(:recovery, :at_most), "0.005"),
      limit("paper", :bin_share(:content_of(names(["film", "trash"])), :at_most), "0.02"),
      limit("residue", :bin_share(:recovery_of(names(["PET"])), :at_least), "0.05"),
      limit("screen", :machine_load(:whole), "13"),
      limit("screen", :machine_load(:of(names(["film", "PET"]))), "4/3"),
    ]
}

test "a limit's own words can be names in it" {
  word = each("limit", "load", "purity", "of", "at", "most", "least", "1")
  expect statements("limit {word}: load of {word} at most 1")
    == [limit(word, :machine_load(:of(names([word]))), "1")]
  expect statements("limit a: content of at, least, 1 at most 0")
    == [limit("a", :bin_share(:content_of(names(["at", "least", "1"])), :at_most), "0")]
}

test "refuses a limit of the wrong form" {
  rest = each(
    "",
    "a:",
    "a load at most 1",
    ": load at most 1",
    "a b: load at most 1",
    "a: load 1",
    "a: load most 1",
    "a: load at best 1",
    "a: load at most",
    "a: purity at least 95 %",
  )
  expect problem_in("limit {rest}") == "expected '{limit_form}'"
}

test "refuses a measure that doesn't exist" {
  measure =
    each("", "Load", "yield", "content", "content of", "load of", "load PET", "purity of PET")
  expect problem_in("limit a: {measure} at most 1").starts_with("a measure is ")
}

test "refuses a limit's bad direction, list or number" {
  load = each("load", "load of PET")
  expect problem_in("limit a: {load} at least 1") == "a load takes only 'at most'"
  expect problem_in("limit a: {load} at most 5%").starts_with("'5%' isn't an amount per hour")
  expect problem_in("limit a: load of PET, PET at most 1") == "PET is listed twice"
  expect problem_in("limit a: load of PET, at most 1") == "a name is missing"
  expect problem_in("limit a: load of PET PP at most 1").starts_with("'PET PP' isn't a name")

  share = each("purity", "recovery", "content of PET", "recovery of PET")
  bound = each("95", "100.1%", "-1", "0,5", "1/0", "4/3")
  expect problem_in("limit a: {share} at most {bound}").starts_with("'{bound}' isn't a share")
}

type Thousandths = Int where 0 <= it <= 1000

test "a bin's limit is the share that she meant, or she's told to write its %" (
  meant: Thousandths,
) {
  measure = each("purity", "recovery", "content of PET", "recovery of PET")
  start = "limit a: {measure} {each(Direction.all).words}"
  (percent, decimal) = (with_point(meant, 1), with_point(meant, 3))
  unmarked = [percent, percent.trim_suffix("0"), percent.trim_suffix(".0"), decimal, decimal[1..]]
  for written in ["{percent}%", "{meant}/1000", "{meant}/10%"] {
    expect statements("{start} {written}") is [:limit(stated)] and stated.bound == number(decimal)
  }

  // A % or a / elsewhere on the line is no part of the number.
  comment = each("", " # 1/2 or 50%")
  for written in unmarked {
    if number(written).is_zero() {
      expect statements("{start} {written}{comment}") is [:limit(stated)] and stated.bound.is_zero()
    } else {
      expect problem_in("{start} {written}{comment}").contains("write a percentage, with its %")
    }
  }
}
