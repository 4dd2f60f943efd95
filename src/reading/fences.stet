// Recognizes the lines of backticks or tildes around a code block, as Markdown does.

// `text` is what follows the marks, unless that's a language's name. People often start a block's
// first line there.
pub data Fence { marks: Str, text: Str }

const languages = """
  js javascript jsx mjs ts typescript tsx vue svelte astro html xml svg css scss sass less json
  json5 jsonc yaml yml toml md markdown mdx graphql diff sh bash zsh shell shell-session console
  powershell text txt plain plaintext log python py java kotlin swift ruby php go rust c c++ cpp c#
  """

// Returns none if the line doesn't open a block. One that has its mark again is inline code.
pub fn opening(line: Str) -> Fence? {
  trimmed = line.trim()
  size = max(trimmed.skip(0, "`"), trimmed.skip(0, "~"))
  if size < 3 { return none }

  (marks, rest) = (trimmed[..size], trimmed[size..].trim())
  if rest.contains(marks[..1]) { return none }

  is_language = languages.words().any(name => name.equals_no_case_ascii(rest))
  Fence { marks, text: if is_language { "" } else { rest } }
}

pub fn Fence.is_closed_by(self, line: Str) -> Bool {
  trimmed = line.trim()
  trimmed.starts_with(@marks) and trimmed.bytes.all(c => c == @marks[0])
}
