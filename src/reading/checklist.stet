// Recognizes the items of a checklist, such as "- [x] Safari" and "1. [ ] Chrome". In a code block
// an item needs a list mark, since "[]" is often code.
import unicode

const digits = ascii_set_where(c => c.is_digit())
const blanks = ascii_set(" \t")

// Returns the text after a "-", "*", "+", "1." or "1)", or none if it doesn't begin with one.
fn after_list_mark(text: Str) -> Str? {
  number_size = text.skip(0, digits)
  marks: [Str] = if number_size == 0 { ["-", "*", "+"] } else { [".", ")"] }
  rest = text[number_size..]
  mark = try marks.first_where(mark => rest.starts_with(mark))
  unicode.trim(rest.trim_prefix(mark))
}

// Returns the text after an item's box, or none if the line isn't an item whose box holds one of
// these.
fn after_box(line: Str, contents: [Str], in_code: Bool) -> Str? {
  var item = unicode.trim(line)
  if in_code and after_list_mark(item) is none { return none }
  while after_list_mark(item) is some(rest) { item = rest }

  (inside, text) = (try item.strip_prefix("[")).cut(']')
  if contents.has(unicode.trim(inside)) { (try text).trim_start() } else { none }
}

// The text after the unticked box that a line begins with, or none for any other line.
pub fn unticked_text(line: Str, in_code: Bool = false) -> Str? { after_box(line, [""], in_code) }

pub fn begins_unticked(line: Str, in_code: Bool = false) -> Bool {
  unticked_text(line, in_code) is not none
}

// Whether a text has an unticked box anywhere. Such a box needs a blank in it, since "[]" is often
// code.
pub fn has_unticked_box(text: Str) -> Bool {
  text.split('[').list()[1..].any(rest => {
    size = rest.skip(0, blanks)
    size > 0 and rest.get(size) == ']'
  })
}

// Whether a line is indented, and isn't blank or the start of another item.
pub fn is_wrapped(line: Str) -> Bool {
  text = unicode.trim(line)
  if text.is_empty() or line.starts_with(text) { return false }

  // The mark has to be a word of its own, since "2.1.0" and "+1" begin with one too.
  has_mark = unicode.words(text).first() is some(word) and after_list_mark(word) == ""
  not has_mark and after_box(text, ["", "x", "X"], in_code: false) is none
}

// Drops a ticked item's marks and box, and leaves any other line as it is.
pub fn without_tick(line: Str, in_code: Bool = false) -> Str {
  var rest = line
  while after_box(rest, ["x", "X"], in_code) is some(text) { rest = text }
  rest
}
