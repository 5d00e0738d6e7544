// These tests read whole files, so that they see which line is refused.
import ./samples { spaces }
import ./syntax { Line, Mistake, read }

test "skips comments, blank lines and what Windows adds, and counts every line" {
  expect read("\u{feff}# A plant\r\n\r\n\tmachine a  # the first\r\n")
    == [Line { number: 3, statement: :machine("a") }]
  expect read("machine a\n\nmachine\n") fails Mistake { line: some(3), .. }
  expect read([0x0a, 0xff]) fails Mistake { line: some(2), message: "this isn't UTF-8 text" }
}

const digits: List<Text> = ["0", "1", "2", "3", "4", "5", "6", "7", "8", "9"]

// None of these is a space, though the UTF-8 of à ends in the same byte as a no-break space's.
const other_marks: List<Text> = ["x", "à", "\u{200b}", "/", ":", "²", "\u{661}"]

const sample_lines = [
  "feed tip -> screen: PET 90, glass 1/3",
  "machine m2",
  "  overs->bales:PET 12.5%",
  "bin bales wants PET",
  "limit m: load of A,B at most 2",
]

fn outcome(file: Str) -> (List<Line>, Mistake?) {
  lines = read(file) catch mistake { return ([], mistake) }
  (lines, none)
}

test "a # anywhere in a line begins a comment by the rule, or else that line is refused" {
  (above, line) = each(("", 1), ("\u{feff}", 1), ("bin waste # a\r\n", 2))
  statement = each(sample_lines)
  for at in 0..=statement.size {
    for before in spaces + digits + other_marks + [""] {
      for after in spaces + digits + other_marks + ["", "#", "#1", " 900#"] {
        (left, right) = ("{statement[..at]}{before}", "{after}{statement[at..]}")
        file = "{above}{left}#{right}"
        is_set_apart = left == "" or spaces.any(space => left.ends_with(space))
        if is_set_apart and not digits.any(digit => right.starts_with(digit)) {
          expect outcome(file) == outcome("{above}{left}")
        } else {
          expect read(file) fails Mistake { line: some(refused), message }
            and refused == line
            and message.ends_with("put a space on each side of a comment's #")
        }
      }
    }
  }
}

// The first two end a line. The others are the rest of Unicode's line breaks, at which one editor
// starts a new line and another doesn't.
const line_breaks = ["\n", "\r\n", "\r", "\u{b}", "\u{c}", "\u{85}", "\u{2028}", "\u{2029}"]
type LineBreak = Int where 0 <= it <= 7
type Comment = absent | utf8 | latin1

// A line as she sees it. With no statement and no comment, it's blank.
data SeenLine { has_statement: Bool, comment: Comment, end: LineBreak }

// Whether there's a comment in Latin-1 anywhere between the LFs on either side of this line.
fn shares_line_with_latin1(seen: [SeenLine], at: Size) -> Bool {
  start = seen[..at].find_last_where(line => line.end <= 1).map(i => i + 1) else 0
  end = seen[at..].find_where(line => line.end <= 1).map(i => at + i + 1) else seen.size
  seen[start..end].any(line => line.comment == :latin1)
}

test "every statement that she can see is read, or the file is refused" (seen: List<SeenLine>) {
  var file = List<u8>(), expected = List<Line>(), number = 1
  var has_text = false, has_broken = false, is_comment = false, first_in_doubt: Int? = none
  for i, line in seen {
    if line.has_statement {
      file.extend("machine m{i} ")
      if not is_comment { expected.push(Line { number, statement: :machine("m{i}") }) }
    }

    if line.comment != :absent { is_comment = true }

    // In a comment that isn't UTF-8, she sees the bytes of the last three breaks as letters.
    ends_in_letters = line.end >= 5 and is_comment and shares_line_with_latin1(seen, i)
    if line.has_statement or line.comment != :absent or ends_in_letters {
      // After text and a break since the last LF, it's open to doubt whether this is a new line.
      if has_broken and first_in_doubt is none { first_in_doubt = number }
      has_text = true
    }

    if has_text and not ends_in_letters { has_broken = true }

    match line.comment {
      :absent => {}
      :utf8 => file.extend("# für Müll…")
      :latin1 => file.extend([0x23, 0xfc, 0x85, 0xe2])
    }

    file.extend(line_breaks[line.end])
    if line.end <= 1 {
      number += 1
      has_text = false
      has_broken = false
      is_comment = false
    }
  }

  if first_in_doubt is some(doubtful) {
    expect read(file) fails Mistake { line: some(at), .. } and at == doubtful
  } else {
    expect read(file) == expected
  }
}

test "in a comment that isn't UTF-8, only CR, VT and FF can be stray line breaks" (
  before: List<u8>,
  after: List<u8>,
) {
  (left, right) = (before.filter(byte => byte != '\n'), after.filter(byte => byte != '\n'))
  comment = concat([left, each(line_breaks[2..]), right, "."])
  is_broken = comment.any(byte => byte is '\r' | 0x0b | 0x0c) or comment.utf8() is not none
  file = concat(["machine a # ", comment, each("", "\r"), "\nmachine b"])
  if is_broken {
    expect read(file) fails Mistake { line: some(1), message } and message.contains("line break")
  } else {
    expect read(file) == read("machine a\nmachine b")
  }
}
