import ./samples { line_of }

// Lines 1 to 3, before those that a test adds.
const start = "feed in -> m: PET 6, glass 2\nbin a wants glass\nbin b\n"

// The mistake in a layout of `start` with these lines, as "LINE: MESSAGE", or "none".
fn mistake_with(lines: Str) -> Text {
  _ = read("{start}{lines}") catch mistake { return "{mistake.line else 0}: {mistake.message}" }
  "none"
}

test "gives each material its own network" {
  layout = read("""
    feed in -> m: PET 6, glass 2
    machine m
      again -> m: PET 25%
      out   -> b: rest
      fines -> a: glass 0.9, PET 1/20
    bin a wants glass
    bin b
    """)
  expect layout.stations.map(station => station.name) == ["in", "m", "a", "b"]
  expect layout.stations.map(station => station.wanted.keys()) == [[], [], [1], []]
  expect layout.belts.map(belt => belt.outlet else "") == ["", "again", "out", "fines"]
  expect layout.materials == [
    Material {
      name: "PET",
      network: line_of(1, [(0, 1, "6"), (1, 1, "0.25"), (1, 3, "0.7"), (1, 2, "0.05")]),
    },
    Material {
      name: "glass",
      network: line_of(1, [(0, 1, "2"), (1, 1, "0"), (1, 3, "0.1"), (1, 2, "0.9")]),
    },
  ]
}

test "fractions have to add up to exactly 1" {
  expect mistake_with("machine m\nx -> a: PET 0.1, glass 1/3\ny -> b: PET 0.9, glass 2/3") == "none"
  expect mistake_with("machine m\nx -> a: PET 0.6\ny -> b: PET 0.5\nz -> b: rest")
    == "4: the fractions of PET at m are 10.000% over 100%"
  expect mistake_with("machine m\nx -> a: PET 0.999999999999999999999, glass 1")
    == "4: the fractions of PET at m are <0.001% short of 100%, and no outlet takes the rest"
  expect mistake_with("machine m\nx -> a: PET 1")
    == "4: the fractions of glass at m are 100.000% short of 100%, and no outlet takes the rest"
}

test "refuses a name that's unknown, or used twice" {
  expect mistake_with("") == "1: no machine or bin is named m"
  expect mistake_with("machine m\nx -> a: pet 1") == "5: no feed has a material named pet"
  expect mistake_with("bin m wants pet") == "4: no feed has a material named pet"
  expect mistake_with("bin m wants glass, PP") == "4: no feed has a material named PP"
  expect mistake_with("machine a") == "4: the name a is already used on line 2"
  expect mistake_with("machine m\nx -> a: PET 1\nx -> b: rest")
    == "6: m has an outlet of this name on line 5"
}

// Each row is one material, written with different capitals. No two rows are the same material.
const spellings = [
  ["PET", "pet", "Pet"],
  ["PTE", "pte", "ptE"],
  ["ÉTAIN", "étain", "Étain"],
  ["ETAIN", "etain", "Etain"],
  ["WEISSGLAS", "weißglas", "WEIẞGLAS"],
  ["ΧΑΛΚΌΣ", "χαλκός", "Χαλκός"],
  ["KAĞIT", "kağıt", "Kağıt"],
  ["PLASTİK", "plastik", "PLASTIK"],
]

type Row = Int where 0 <= it <= 7
type Column = Int where 0 <= it <= 2
data Mention { row: Row, column: Column, starts_feed: Bool }
type Mentions = List<Mention> where it.size > 0

fn Mention.name(self) -> Text { spellings[@row][@column] }

test "each material has one spelling, or the first line with a second is refused" (
  mentions: Mentions,
) {
  var file = "bin b", line = 1, in_feed = Set<Text>()
  var firsts = Map<Row, Text>(), clash: Mistake? = none
  for mention in mentions {
    name = mention.name()
    if line == 1 or mention.starts_feed or in_feed.has(name) {
      line += 1
      in_feed = Set()
      file.add("\nfeed f{line} -> b: {name} 1")
    } else {
      file.add(", {name} 1")
    }

    in_feed.add(name)
    first = firsts.get_or_insert(mention.row, name)
    if first != name and clash is none {
      clash = Mistake { line, message: "the materials {first} and {name} differ only in capitals" }
    }
  }

  if clash is some(expected) {
    expect read(file) fails Mistake { line: at, message }
      and at == expected.line
      and message == expected.message
  } else {
    expect read(file).materials.map(material => material.name) == firsts.values()
  }
}

// A name is made of the letters of "total", with or without something on either side.
data NearTotal { capitals: [Bool; 5], is_hidden: Bool, affix: Affix, amount: u8 }
type Affix = absent | plural | prefix

fn NearTotal.name(self) -> Text {
  word =
    List.filled_by(5, i => "{(if @capitals[i] { "TOTAL" } else { "total" })[i..i + 1]}").join("")
  match @affix {
    :absent => word
    :plural => "{word}s"
    :prefix => "Sub{word}"
  }
}

test "the first feed that lists a total is refused, however it's typed" (entries: List<NearTotal>) {
  var file = "bin b\nfeed first -> b: PET 1", first: Mistake? = none, names = Set<Text>()
  for i, entry in entries {
    // The longer words are numbered, so that no two differ only in capitals.
    name = if entry.affix == :absent or i == 0 { entry.name() } else { "{entry.name()}{i}" }
    typed = if entry.is_hidden { "{name[..2]}\u{200b}{name[2..]}" } else { name }
    file.add("\nfeed f{i} -> b: PET 1, {typed} {entry.amount}")
    names.add(name)
    if entry.affix == :absent and first is none {
      first = Mistake { line: 3 + i, message: "{name} looks like a sum, so it can't be a material" }
    }
  }

  if first is some(expected) {
    expect read(file) fails Mistake { line, message }
      and line == expected.line
      and message == expected.message
  } else {
    expect read(file).materials[1..].map(material => material.name) == names.keys()
  }
}

test "capitals tell feeds, machines, bins and outlets apart" {
  expect mistake_with("""
    feed IN -> M: PET 1
    machine m
      x -> a: PET 1
      X -> A: rest
    machine M
      x -> m: rest
    bin A
    """)
    == "none"
}

test "refuses belts that make no sense" {
  expect mistake_with("machine m") == "4: m has no outlets"
  expect mistake_with("machine m\nbin c\nx -> a: rest") == "6: the outlet x isn't under a machine"
  expect mistake_with("machine m\nfeed f -> a: PET 1\nx -> a: rest")
    == "6: the outlet x isn't under a machine"
  expect mistake_with("machine m\nx -> in: rest")
    == "5: in is a feed, and a belt has to lead to a machine or a bin"
  expect mistake_with("machine m\nx -> a: rest\ny -> b: rest")
    == "6: the rest of m is already taken on line 5"
}

test "refuses a layout with no feed" {
  expect read(each("", "bin a")) fails Mistake { line: none, message: "the layout has no feed" }
}

test "a limit can stand on any line, and changes no network" {
  lines = "{start}machine m\nx -> a: PET 1/3\ny -> b: rest".lines().map(line => "{line}")
  at = each(0..=lines.size)
  layout = read((lines[..at] + ["limit m: load of glass, PET at most 9"] + lines[at..]).join("\n"))
  expect layout.materials == read(lines.join("\n")).materials
  expect layout.limits is [limit]
    and limit.station == 3
    and limit.kind is :machine_load(:of(materials))
    and materials.keys() == [1, 0]
}

test "refuses a limit on what the layout doesn't have" {
  (limit, message) = each(
    ("M: load", "no machine or bin is named M"),
    ("x: load", "no machine or bin is named x"),
    ("m: load of PET, pet", "no feed has a material named pet"),
    ("b: content of PP", "no feed has a material named PP"),
    ("in: load", "in is a feed, and a limit has to be on a machine or a bin"),
    ("in: content of PET", "in is a feed, and a limit has to be on a machine or a bin"),
    ("m: purity", "m is a machine, which has no purity"),
    ("m: content of PET", "m is a machine, which has no content"),
    ("m: recovery of PET", "m is a machine, which has no recovery"),
    ("a: load", "a is a bin, which has no load"),
    ("a: load of PET", "a is a bin, which has no load"),
    ("b: purity", "b wants nothing, so it has no purity"),
    ("b: recovery", "b wants nothing, so it has no recovery"),
  )
  expect mistake_with("machine m\nlimit {limit} at most 1/2\nx -> a: rest") == "5: {message}"
}

// n has an outlet that's named rest, but none that takes the rest.
const two_machines = """
  feed in -> m: PET 6, glass 2
  machine m
    again -> m: PET 25%
    out   -> n: rest
    fines -> a: glass 1
  machine n
    rest  -> a: PET 1/3
    other -> b: PET 2/3, glass 1
  bin a
  bin b
  """

test "a machine that's off sends everything down its rest outlet, and the others are as before" {
  var layout = read(two_machines)
  layout.switch_off(["m"])
  past_m: List<(Int, Int, Str)> = [(1, 1, "0"), (1, 2, "1"), (1, 3, "0")]
  expect layout.stations.map(station => station.is_off) == [false, true, false, false, false]
  expect layout.materials.map(material => material.network) == [
    line_of(2, [(0, 1, "6")] + past_m + [(2, 3, "1/3"), (2, 4, "2/3")]),
    line_of(2, [(0, 1, "2")] + past_m + [(2, 3, "0"), (2, 4, "1")]),
  ]
}

test "only a machine with a rest outlet can be switched off, and a refusal changes nothing" {
  (wrong, reason) = each(
    ("M", Obstacle.unknown),
    ("", Obstacle.unknown),
    ("m,n", Obstacle.unknown),
    ("out", Obstacle.unknown),
    ("PET", Obstacle.unknown),
    ("in", Obstacle.feed),
    ("a", Obstacle.bin),
    ("n", Obstacle.no_rest),
  )
  var layout = read(two_machines)
  expect layout.switch_off(["m", wrong, "later"]) fails NotSwitchable { name, obstacle }
    and name == wrong
    and obstacle == reason
  expect layout == read(two_machines)
}

test "a machine is switched off by its name, however that's typed" {
  written = each("s\u{e9}p", "se\u{301}p", "s\u{e9}\u{200b}p")
  typed = each("s\u{e9}p", "se\u{301}p", "s\u{e9}\u{200b}p")
  var layout = read("feed in -> {written}: PET 1\nmachine {written}\nout -> a: rest\nbin a")
  layout.switch_off([typed])
  expect layout.stations[1].is_off
}
