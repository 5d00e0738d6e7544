// Finds the text of a line that's left for the grammar to read. This module knows about encodings,
// line breaks and comments, and nothing about statements.
import unicode

pub table Flaw | message: Str {
  not_utf8     | "this isn't UTF-8 text"
  inner_break  | "this holds a line break that isn't LF or CR LF"
  stray_hash   | "a name or a number can't hold a #; put a space on each side of a comment's #"
}

pub fn without_byte_order_mark(file: [u8]) -> [u8] { file.strip_prefix("\u{feff}") else file }

// `line` is the bytes between two LFs. Its comment may be in any encoding, and the rest is UTF-8.
pub fn statement_text(line: [u8]) -> Str {
  (before_comment, comment) = line.cut('#')
  text = before_comment.utf8() else fail Flaw.not_utf8
  if has_inner_break(text, comment) { fail Flaw.inner_break }
  if comment is some(after) and not begins_comment(text, after) { fail Flaw.stray_hash }
  text
}

// `before` and `after` are the two sides of a line's first #. People also write one for pounds, as
// in 900#, and in resin codes, as in PET #1.
fn begins_comment(before: Str, after: [u8]) -> Bool {
  is_set_apart = before.is_empty() or (before.chars.next_back() is some(last) and last.is_space())
  is_set_apart and after.first() is not some('0'..='9')
}

// Whether a line break has text on both sides. Editors disagree on whether it starts a new line, so
// what follows it could be a statement or more of a comment.
fn has_inner_break(before_comment: Str, comment: [u8]?) -> Bool {
  after = comment else return has_break(unicode.trim(before_comment))

  // The # is itself text, for a break on either side of it.
  (_, unindented) = unicode.split_prefix_where(before_comment, c => c.is_space())
  has_break(unindented) or has_text_after_break(after)
}

fn has_break(text: Str) -> Bool { text.chars.any(c => role_of(c, :utf8) == :line_break) }

fn has_text_after_break(comment: [u8]) -> Bool {
  encoding: Encoding = if comment.utf8() is none { :unknown } else { :utf8 }
  var has_broken = false
  for c in comment.utf8_lossy().chars {
    match role_of(c, encoding) {
      :line_break => has_broken = true
      :text => if has_broken { return true }
      :space => {}
    }
  }

  false
}

type Encoding = utf8 | unknown
type Role = text | space | line_break

// In an unknown encoding, bytes that happen to spell one of Unicode's own line breaks are some
// other characters.
fn role_of(c: Char, encoding: Encoding) -> Role {
  match c {
    '\r' | '\u{b}' | '\u{c}' => :line_break
    '\u{85}' | '\u{2028}' | '\u{2029}' => if encoding == :utf8 { :line_break } else { :text }
    else => if c.is_space() { :space } else { :text }
  }
}
