// Recognizes the items of a checklist, such as "- [x] Safari" and "- [ ] Chrome".
import unicode

// Returns the text after an item's box, or none if the line isn't an item with one of these boxes.
fn after_box(line: Str, boxes: [Str]) -> Str? {
  text = unicode.trim(line)
  item = try (text.strip_prefix("- ") else text.strip_prefix("* "))
  box = try boxes.first_where(box => item.starts_with(box))
  item.trim_prefix(box).trim_start()
}

// The text of an unticked item, or none for any other line.
pub fn unticked_text(line: Str) -> Str? { after_box(line, ["[ ]"]) }

pub fn is_unticked(line: Str) -> Bool { unticked_text(line) is not none }

// Drops a ticked item's bullet and box, and leaves any other line as it is.
pub fn without_tick(line: Str) -> Str {
  var rest = line
  while after_box(rest, ["[x]", "[X]"]) is some(text) { rest = text }
  rest
}
