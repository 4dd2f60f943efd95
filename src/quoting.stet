// Tells a quote of the thread, which adds nothing, from a quote of something else. People paste
// errors as quotes, and one that isn't recognized as a trace still mustn't be folded.
import ./state { State }

// Other writers wait for the search, so it reads only this many bytes of a thread. A quote that it
// doesn't reach is shown.
const search_budget = 1 << 20
const cost_of_a_read = 1 << 10

// Whether each of these quoted passages is found in the prose of a thread's comments.
pub fn is_from_thread(state: State, issue: Int, passages: [Text]) -> Bool {
  claim if passages.is_empty() { result }
  claim if result { has_all(state, issue, passages) }

  if passages.is_empty() { return true }

  var missing = Set.of(lines_of(passages)), spent = 0
  for row in state.comments.all().under(issue) {
    invariant is_rest_found(state, issue, passages, missing)

    if missing.is_empty() or spent > search_budget { break }

    // A correction changes no words, so it mustn't change which quotes are found.
    if not row.value().first_reading().has_prose { continue }

    content = state.contents.get(row.key()) else panic("every comment has its text")
    prove state.contents.row((issue, row.key().1)) == content
    for line in lines_of(content.parts.prose) {
      invariant is_rest_found(state, issue, passages, missing)

      _ = missing.swap_remove(line)
    }

    spent += content.body.size + cost_of_a_read
  }

  missing.is_empty()
}

// Whether a thread's prose has every line of these passages.
pub spec fn has_all(state: State, issue: Int, passages: [Text]) -> Bool {
  every line: Text {
    if is_line_of(passages, line) { has_line(state, issue, line) }
  }
}

spec fn is_rest_found(state: State, issue: Int, passages: [Text], missing: Set<Text>) -> Bool {
  every line: Text {
    if is_line_of(passages, line) { missing.has(line) or has_line(state, issue, line) }
  }
}

spec fn has_line(state: State, issue: Int, line: Text) -> Bool {
  any number: Int {
    state.contents.row((issue, number)) is some(content) and is_line_of(content.parts.prose, line)
  }
}

spec fn is_line_of(passages: [Text], wanted: Text) -> Bool {
  any passage in passages {
    any line in passage.lines() { not line.is_blank() and line.trim() == wanted }
  }
}

// Code is compared line by line, since quoting it loses its indentation.
fn lines_of(passages: [Text]) -> List<Text> {
  claim every line: Text { result.has(line) == is_line_of(passages, line) }

  var lines = List<Text>()
  for passage in passages {
    for line in passage.lines() {
      if not line.is_blank() { lines.push(line.trim()) }
    }
  }

  lines
}
