// Reads the statement on each line of a layout file, by itself. README.md describes the format.
import unicode
import ./measures { BinShare, Direction, LimitKind, Listed, Load }
import ./quantities { Quantity, read_number }
import ./ratio { Ratio }
import ./source

// `line` is none if the mistake is in the file as a whole.
pub data Mistake { line: Int?, message: Text }

pub data Line { number: Int, statement: Statement }

// Rates and fractions are listed by material.
pub type Statement =
  | feed(name: Text, target: Text, rates: Map<Text, Ratio>)
  | machine(name: Text)
  | outlet(name: Text, target: Text, share: Share)
  | bin(name: Text, wanted: Set<Text>)
  | limit(Limit)

// `rest` is whatever the machine's other outlets don't take, of every material.
pub type Share = listed(Map<Text, Ratio>) | rest

pub data Limit { name: Text, kind: LimitKind<Text>, bound: Ratio }

// A mistake whose line isn't known yet.
type Problem { message: Text }

// Returns the lines that say something, or fails at the first mistake.
pub fn read(file: [u8]) -> List<Line> {
  claim if succeeds {
    every line in result {
      if line.statement is :outlet(name, _, _) { name != "feed" }
    }
  }

  var lines = List<Line>(), number = 0
  for bytes in source.without_byte_order_mark(file).split('\n') {
    number += 1
    text = source.statement_text(bytes) catch e {
      fail Mistake { line: number, message: e.message }
    }

    if unicode.trim(text).is_empty() { continue }
    statement = read_statement(text) catch e { fail Mistake { line: number, message: e.message } }
    lines.push(Line { number, statement })
  }

  lines
}

fn read_statement(text: Str) -> Statement {
  (head, after_arrow) = text.cut_text("->")
  if after_arrow is some(tail) { return read_belt(head, tail) }

  words = unicode.words(head)
  match words {
    ["machine", name] => :machine(read_name(name))
    ["bin", name] => :bin(read_name(name), Set())
    ["bin", name, "wants", _, ..] => :bin(read_name(name), read_materials(words[3..]))
    ["limit", ..] => :limit(read_limit(head))
    ["machine", ..] => fail expected("machine NAME")
    ["bin", ..] => fail Problem { message: "expected 'bin NAME' or 'bin NAME wants MATERIAL, ...'" }
    ["feed", ..] => fail expected(feed_form)
    else => fail Problem {
      message: "expected a feed, a machine, a bin, a limit or '{outlet_form}'",
    }
  }
}

const feed_form = "feed NAME -> TARGET: MATERIAL AMOUNT, ..."
const outlet_form = "OUTLET -> TARGET: MATERIAL FRACTION, ..."
const limit_form = "limit NAME: MEASURE at least|most NUMBER"

fn expected(form: Str) -> Problem { Problem { message: "expected '{form}'" } }

// `head` and `tail` are the two sides of the arrow.
fn read_belt(head: Str, tail: Str) -> Statement {
  (target, after_colon) = tail.cut(':')
  match (unicode.words(head).list(), after_colon) {
    (["feed", name], some(list)) =>
      :feed(read_name(name), read_name(target), read_list(list, :rate))
    ([name], some(list)) => :outlet(read_outlet_name(name), read_name(target), read_share(list))
    (["feed", ..], _) => fail expected(feed_form)
    else => fail expected(outlet_form)
  }
}

// A feed whose name was forgotten has the form of an outlet.
fn read_outlet_name(text: Str) -> Text {
  name = read_name(text)
  if name == "feed" {
    fail Problem { message: "a feed needs a name, and an outlet can't be named feed" }
  }

  name
}

fn read_share(list: Str) -> Share {
  if unicode.trim(list) == "rest" { :rest } else { :listed(read_list(list, :fraction)) }
}

fn read_list(list: Str, quantity: Quantity) -> Map<Text, Ratio> {
  var by_material = Map<Text, Ratio>()
  for item in list.split(',') {
    [word, number] = unicode.words(item).list() else fail Problem {
      message: "expected a material and {quantity.description}, but found '{unicode.trim(item)}'",
    }

    material = read_name(word)
    if by_material.has(material) { fail listed_twice(material) }
    by_material[material] = read_number(number, quantity) else fail bad_number(number, quantity)
  }

  by_material
}

// The direction and the number are found from the end, since a material may be named `at`.
fn read_limit(text: Str) -> Limit {
  // A bin's limit is zero, or else its number says what it's out of.
  claim if succeeds and result.kind is :bin_share(_, _) and not result.bound.is_zero() {
    text.cut(':') is (_, some(terms))
      and unicode.words(terms).last() is some(last)
      and (last.ends_with("%") or last.has('/'))
  }

  (head, some(tail)) = text.cut(':') else fail expected(limit_form)
  [_, name] = unicode.words(head) else fail expected(limit_form)
  words = unicode.words(tail)
  (direction, number) = match words.last_items(3) {
    ["at", "least", last] => (Direction.at_least, last)
    ["at", "most", last] => (Direction.at_most, last)
    else => fail expected(limit_form)
  }

  kind = read_limit_kind(words[..words.size - 3], direction)
  quantity: Quantity = match kind {
    :bin_share(_, _) => :bin_limit
    :machine_load(_) => :rate
  }

  bound = read_number(number, quantity) else fail bad_number(number, quantity)
  Limit { name: read_name(name), kind, bound }
}

fn read_limit_kind(measure: [Str], direction: Direction) -> LimitKind<Text> {
  load: Load<Text> = match measure {
    ["load"] => :whole
    ["load", "of", _, ..] => :of(read_materials(measure[2..]))
    else => return :bin_share(read_bin_share(measure), direction)
  }

  if direction != :at_most { fail Problem { message: "a load takes only 'at most'" } }
  :machine_load(load)
}

fn read_bin_share(measure: [Str]) -> BinShare<Text> {
  match measure {
    ["purity"] => :purity
    ["recovery"] => :recovery
    ["content", "of", _, ..] => :content_of(read_materials(measure[2..]))
    ["recovery", "of", _, ..] => :recovery_of(read_materials(measure[2..]))
    else => fail Problem {
      message: "a measure is purity, recovery, load, or 'content|recovery|load of MATERIAL, ...'",
    }
  }
}

// Reads a list such as "news, mixed,OCC" from its words.
fn read_materials(words: [Str]) -> Listed<Text> {
  var materials = Set<Text>()
  list = words.join(" ")
  for item in list.split(',') {
    material = read_name(item)
    if not materials.add(material) { fail listed_twice(material) }
  }

  materials
}

fn listed_twice(material: Str) -> Problem { Problem { message: "{material} is listed twice" } }

fn bad_number(text: Str, quantity: Quantity) -> Problem {
  advice = quantity.advice.map(words => "; {words}") else ""
  Problem { message: "'{text}' isn't {quantity.description}{advice}" }
}

// Names are printed as they are, so one may hold nothing that a terminal would act on.
fn read_name(text: Str) -> Text {
  name = as_it_looks(unicode.trim(text))
  if name.is_empty() { fail Problem { message: "a name is missing" } }
  if name.contains("->")
      or name.chars.any(c => c.is_space() or c.is_unsafe_to_print() or c is ',' | ':') {
    fail Problem {
      message: "'{name}' isn't a name, which is one word with no comma, colon or arrow",
    }
  }

  name
}

// Gives one spelling to text that differs only in invisible characters, or in how its accents were
// typed. Marks that turn text around are kept, to be refused, since they do change how it looks.
pub fn as_it_looks(text: Str) -> Text {
  var visible = ""
  for c in text.chars {
    if not unicode.is_default_ignorable(c) or c.is_unsafe_to_print() { visible.push_char(c) }
  }

  unicode.nfc(visible)
}
