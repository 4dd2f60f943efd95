// Recognizes a code block by the backticks or tildes around it.
import ./checklist { without_tick }

const languages = """
  js javascript jsx mjs ts typescript tsx vue svelte astro html xml svg css scss sass less json
  json5 jsonc yaml yml toml md markdown mdx graphql diff sh bash zsh shell shell-session console
  powershell text txt plain plaintext log output python py java kotlin swift ruby php go rust c c++
  cpp c#
  """

// If `fence` opens a block, returns its code, and how many of the `lines` after it the block takes.
// The closing fence may be missing. Ticked items are read without their boxes.
pub fn block_after(fence: Str, lines: [Str]) -> (List<Str>, Size)? {
  (marks, first_line) = try opening(without_tick(fence))
  var code = first_line.lines()
  for at, written in lines {
    line = without_tick(written, in_code: true)
    if line.trim().ends_with(marks) {
      // Someone who starts the code on a fence's line may end it on one too, as in a chat.
      last_line = line.trim().trim_end_chars(ascii_set("`~"))
      if last_line.is_empty() or not first_line.is_empty() {
        return (code + last_line.lines(), at + 1)
      }
    }

    code.push(line)
  }

  (code, lines.size)
}

// Returns an opening fence's marks, and the text after them unless that's a language's name. A line
// that has its mark again is inline code.
fn opening(line: Str) -> (Str, Str)? {
  text = line.trim()
  size = max(text.skip(0, "`"), text.skip(0, "~"))
  if size < 3 { return none }

  (marks, rest) = (text[..size], text[size..].trim())
  if rest.contains(marks[..1]) { return none }

  is_language = languages.words().any(name => name.equals_no_case_ascii(rest))
  (marks, if is_language { "" } else { rest })
}
