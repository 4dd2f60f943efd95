// Finds the text that Markdown hides, from "<!--" to the next "-->", such as a template's hints.
import ./checklist { begins_with_unticked_box, without_tick }
import ./fences
import ./quotes { is_quote }
import ./traces

pub const opening = "<!--"
pub const closing = "-->"

// `hidden` has what was between each pair of marks, and `shown` has the lines without any of it.
pub data Split { shown: List<Text> = [], hidden: List<Text> = [] }

pub fn split(lines: [Str]) -> Split {
  last_closing = lines.find_last_where(line => line.contains(closing)) else 0

  var found = Split {}, at = 0
  while at < lines.size {
    // This keeps each mark that's never closed from searching to the comment's end.
    (line, size) = first_line(lines[at..max(at, last_closing) + 1], edit found.hidden)
    at += size

    code_size = fences.block_after(line, lines[at..])?.1 else 0
    found.shown.push(line)
    for code in lines[at..at + code_size] { found.shown.push(code) }
    at += code_size
  }

  found
}

// Returns the first line without its hidden text, and how many lines it takes with it.
fn first_line(lines: [Str], edit hidden: List<Text>) -> (Text, Size) {
  var shown = "", rest = lines[0], size = 1, stage = Stage.blank
  while rest.cut_text(opening) is (before, some(after)) {
    shown.add(before)
    reached = stage.after(before)
    is_further = Int(reached) > Int(stage)
    if is_further { stage = reached }

    if is_further and verbatim_size(shown, after) is some(end) {
      shown.add("{opening}{after[..end]}")
      rest = after[end..]
    } else if until_closing(after, lines[size..]) is some((inside, following, extra_lines)) {
      hidden.push(inside)
      rest = following
      size += extra_lines
    } else {
      return ("{shown}{opening}{after}", size)
    }
  }

  (shown + rest, size)
}

// What a line has shown so far, where a label such as "Warning: " isn't yet text. Only its first
// text, its first error or that error's message can put a mark in a code block, a quote or a trace,
// so it's searched for those three times at most, however many marks it has.
type Stage = blank | text | error | message

fn Stage.after(self, piece: Str) -> Stage {
  error = if self is :error { some(piece) } else { traces.cut_error(piece)?.1 }
  if error is some(text) {
    return if traces.has_message(text) { :message } else { :error }
  }

  if traces.has_message(without_tick(piece)) { :text } else { :blank }
}

// If the opening mark between two parts of a line stands in a code block, a quote or a trace,
// returns how much of `after` does too.
fn verbatim_size(before: Str, after: Str) -> Size? {
  start = copy without_tick(before + opening).trim()
  line = "{start}{after.trim_end()}"
  if is_quote(line) or fences.block_after(line, []) is not none { return after.size }

  // An unticked item has no trace.
  if begins_with_unticked_box(line) { return none }

  // An error that's only known by how it ends, as "x is not defined" is, may be a hint's example.
  (_, error, rest) = try traces.find_error(line)
  has_begun = traces.find_error(start) is some((_, begun, _))
    and begun.strip_suffix(opening) is some(written)
    and traces.has_message(written)
  is_past_frame = traces.is_frame(start.trim_suffix(opening).trim())
  is_in_frame = error == line and traces.is_frame(line) and not is_past_frame
  if has_begun or is_in_frame { after.trim_end().size - rest.size } else { none }
}

// Returns the text before the next closing mark, what follows the mark on its line, and how many of
// the `next` lines it took to reach it.
fn until_closing(first: Str, next: [Str]) -> (Text, Str, Size)? {
  var inside = "", line = first, size = 0
  loop {
    (before, after) = line.cut_text(closing)
    inside.add(before)
    if after is some(following) { return (inside, following, size) }

    line = try next.get(size)
    inside.push('\n')
    size += 1
  }
}
