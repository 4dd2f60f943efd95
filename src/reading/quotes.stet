// Recognizes quoted lines.
import ./checklist { without_tick }

pub fn is_quote(line: Str) -> Bool {
  text = line.trim_start()
  text.starts_with(">") and not text.starts_with(">=")
}

// Drops the marks of a quote, however deeply it's nested.
pub fn unquoted(line: Str) -> Str {
  var rest = line.trim_start()
  while is_quote(rest) { rest = rest.trim_prefix(">").trim_start() }
  rest
}

// A quoted line's text, without the further quotes that it may begin with, even as ticked items.
pub fn innermost(line: Str) -> Str {
  var rest = line
  while is_quote(without_tick(rest)) { rest = unquoted(without_tick(rest)) }
  rest
}
