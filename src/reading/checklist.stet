// Recognizes the items of a checklist, such as "- [x] Safari" and "1. [ ] Chrome". In a code block
// an item needs a list mark, since "[]" is often code.
import unicode

const digits = ascii_set_where(c => c.is_digit())

// Returns the text after a "-", "*", "+", "1." or "1)", or none if it doesn't begin with one.
fn after_list_mark(text: Str) -> Str? {
  number_size = text.skip(0, digits)
  marks: [Str] = if number_size == 0 { ["-", "*", "+"] } else { [".", ")"] }
  rest = text[number_size..]
  mark = try marks.first_where(mark => rest.starts_with(mark))
  unicode.trim(rest.trim_prefix(mark))
}

// Returns the text after an item's box, or none if the line isn't an item whose box holds one of
// these.
fn after_box(line: Str, contents: [Str], in_code: Bool) -> Str? {
  var item = unicode.trim(line)
  if in_code and after_list_mark(item) is none { return none }
  while after_list_mark(item) is some(rest) { item = rest }

  (inside, text) = (try item.strip_prefix("[")).cut(']')
  if contents.has(unicode.trim(inside)) { (try text).trim_start() } else { none }
}

// The text of an unticked item, or none for any other line.
pub fn unticked_text(line: Str, in_code: Bool = false) -> Str? { after_box(line, [""], in_code) }

pub fn is_unticked(line: Str, in_code: Bool = false) -> Bool {
  unticked_text(line, in_code) is not none
}

// Drops a ticked item's marks and box, and leaves any other line as it is.
pub fn without_tick(line: Str, in_code: Bool = false) -> Str {
  var rest = line
  while after_box(rest, ["x", "X"], in_code) is some(text) { rest = text }
  rest
}
