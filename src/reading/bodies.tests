// Helpers for the tests that write a comment's body, and look at what the reader finds in it.
import ../fact { Fact }
import ./comment_text { Findings, Parts, separate }

pub fn parts_of(body: Str) -> Parts { separate(body, "").parts }
pub fn facts_of(body: Str) -> List<Fact> { separate(body, "").facts }

pub const crash = "TypeError: x is null\n  at open (/app/menu.js:10:5)"

// What a line of a comment, or of a checklist, may say.
pub table Line | written: Str {
  blank        | ""
  fence        | "```"
  quote        | "> Same on Linux"
  error        | "TypeError: x is null"
  ending       | "open is not a function"
  frame        | "at open (menu.js:1:2)"
  agreement    | "Me too"
  platform     | "iOS 17"
  version      | "2.1.0"
  sentences    | "Thanks. Same on Chrome! Also on v3"
  prose        | "It flickers in Safari"
  unticked     | "- [ ] Edge"
}

pub fn is_in_code(before: [Line]) -> Bool { before.count(line => line is :fence) % 2 == 1 }

// The last line is ended too, or it wouldn't count as a line if it were empty.
pub fn amid(before: [Line], line: Str, after: [Line]) -> Text {
  lines = before.map(other => other.written) + [line] + after.map(other => other.written)
  "{lines.join("\n")}\n"
}

pub fn reports_in(found: Findings) -> List<Fact> {
  found.facts.filter(fact => fact.stance is :reported)
}
