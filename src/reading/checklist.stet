// The rules for a checklist's items, such as "- [x] Safari" and "1. [ ] Chrome". A ticked item is
// read without its box. An unticked one isn't what its writer is saying, so it only mentions facts.
//
// Where an unticked box counts depends on the kind of text that it's in:
// - In ordinary text it counts anywhere in a line. That's `unticked_item_in_text`.
// - In a code block it has to begin a line and follow a list mark, since "[ ]" is often code.
//   That's `unticked_item_in_code`.
// - In a trace it has to begin a line, since an error may say "expected [ ] to be full". That's
//   `begins_with_unticked_box`.
import unicode
import ./fences
import ./quotes { is_quote }
import ./traces { find_error }

const digits = ascii_set_where(c => c.is_digit())
const blanks = ascii_set(" \t")

// A line of an unticked item. Facts are read from `text`, which leaves out the marks before a box,
// since "1.2." would look like a version. A `frame` is under the item's error, and names no facts.
pub type ItemLine = words(written: Str, text: Str) | frame(Str)

// The lines of the unticked item that `first` begins, if any. It may take in some of those `below`.
pub fn unticked_item_in_text(first: Str, below: [Str]) -> List<ItemLine>? {
  text = try unticked_text(first)
  var item: List<ItemLine> = [:words(first, text)]
  var has_error = find_error(text) is not none, is_unbroken = true
  for written in below {
    is_unbroken = is_unbroken and is_wrapped(written)

    // An error that's left unticked isn't reported by the frames under it either.
    if has_error and as_frame(written) is some(frame) {
      item.push(:frame(frame))
    } else if is_unbroken {
      item.push(:words(written, written))
      has_error = has_error or find_error(written.trim()) is not none
    } else {
      break
    }
  }

  item
}

// In a code block, an item has just one line.
pub fn unticked_item_in_code(line: Str) -> ItemLine? {
  :words(line, try after_unticked_box(line, in_code: true))
}

// Whether an unticked box comes first in a line, apart from any list marks. Use this for a line
// that may be a trace's or code, where a later box makes no item.
pub fn begins_with_unticked_box(line: Str) -> Bool { after_unticked_box(line) is not none }

// Drops a ticked item's marks and box, and leaves any other line as it is.
pub fn without_tick(line: Str, in_code: Bool = false) -> Str {
  var rest = line
  while after_box(rest, ["x", "X"], in_code) is some(text) { rest = text }
  rest
}

// The text of a line that has an unticked box anywhere but inside an error.
fn unticked_text(line: Str) -> Str? {
  if after_unticked_box(line) is some(text) { return text }

  (before, _, after) = find_error(line.trim()) else (line, "", "")
  if has_unticked_box_anywhere(before) or has_unticked_box_anywhere(after) { line } else { none }
}

// Such a box needs a blank in it, since "[]" is often code even outside a block.
fn has_unticked_box_anywhere(text: Str) -> Bool {
  text.split('[').list()[1..].any(rest => {
    size = rest.skip(0, blanks)
    size > 0 and rest.get(size) == ']'
  })
}

// Whether a line is indented, and isn't blank or the start of another item or of a code block.
fn is_wrapped(line: Str) -> Bool {
  text = unicode.trim(line)
  if text.is_empty() or line.starts_with(text) { return false }

  // The mark has to be a word of its own, since "2.1.0" and "+1" begin with one too.
  has_mark = unicode.words(text).first() is some(word) and after_list_mark(word) == ""
  not has_mark
    and after_box(text, ["", "x", "X"], in_code: false) is none
    and fences.block_after(line, []) is none
}

// Returns none unless the line is a stack frame that's neither quoted nor another unticked item.
fn as_frame(written: Str) -> Str? {
  line = without_tick(written)
  if is_quote(line) or begins_with_unticked_box(line) { return none }
  if traces.is_frame(line.trim()) { line.trim() } else { none }
}

fn after_unticked_box(line: Str, in_code: Bool = false) -> Str? { after_box(line, [""], in_code) }

// Returns the text after an item's box, or none if the line isn't an item whose box holds one of
// these.
fn after_box(line: Str, contents: [Str], in_code: Bool) -> Str? {
  var item = unicode.trim(line)
  if in_code and after_list_mark(item) is none { return none }
  while after_list_mark(item) is some(rest) { item = rest }

  (inside, text) = (try item.strip_prefix("[")).cut(']')
  if contents.has(unicode.trim(inside)) { (try text).trim_start() } else { none }
}

// Returns the text after a "-", "*", "+", "1." or "1)", or none if it doesn't begin with one.
fn after_list_mark(text: Str) -> Str? {
  number_size = text.skip(0, digits)
  marks: [Str] = if number_size == 0 { ["-", "*", "+"] } else { [".", ")"] }
  rest = text[number_size..]
  mark = try marks.first_where(mark => rest.starts_with(mark))
  unicode.trim(rest.trim_prefix(mark))
}
