// Recognizes error traces, and gives the same name to the same error on different machines.
import codec
import sha256
import ../version { Version }

// These are compared with a line in lower case. A label runs to its colon, and the message follows.
const label_openings: List<Text> = [
  "uncaught ",
  "unhandled ",
  "error: ",
  "error ts",
  "warning: ",
  "panic: ",
  "fatal error",
  "npm err",
  "traceback (",
  "exception in thread",
  "caused by: ",
  "[vue warn]",
]

const error_openings: List<Text> = label_openings + [
  "segmentation fault",
  "cannot read propert",
  "cannot find module",
  "module not found",
  "maximum call stack",
]

const error_endings: List<Text> = [" is not a function", " is not defined", " is not iterable"]

// These labels need no colon.
const bare_labels: List<Text> = [
  "uncaught",
  "uncaught (in promise)",
  "unhandled",
  "unhandled runtime error",
  "fatal error",
  "npm err!",
  "npm error",
  "[vue warn]",
]

// Whether a whole line belongs to a trace.
pub fn is_trace_line(line: Str) -> Bool {
  lower = line.lower_ascii()
  find_error_class(line) == 0
    or is_frame(line)
    or error_openings.any(opening => lower.starts_with(opening))
    or error_endings.any(ending => lower.ends_with(ending))
}

// Returns the text before a line's error, the error and the text after it.
pub fn find_error(line: Str) -> (Str, Str, Str)? {
  cut = cut_error(line)
  if cut is some((before, _, _)) and not is_trace_line(before) { return cut }
  if is_trace_line(line) { ("", line, "") } else { none }
}

// Finds an error in the middle of a line, and returns the text before it, the error and the text
// after it. The error runs to the end of the line, unless it's in backticks.
pub fn cut_error(line: Str) -> (Str, Str, Str)? {
  start = try find_error_class(line)
  (before, rest) = (line[..start], line[start..])
  if not before.ends_with("`") { return (before, rest, "") }

  (message, after) = rest.cut('`')
  (before.trim_suffix("`"), message, after else "")
}

// Whether the start of an error has more than labels, such as "Uncaught TypeError: ".
pub fn has_message(error: Str) -> Bool {
  var rest = error
  while rest.cut(':') is (label, some(after)) and is_label("{label.trim()}: ") { rest = after }
  not rest.is_blank() and not bare_labels.has(rest.trim().lower_ascii())
}

fn is_label(text: Str) -> Bool {
  lower = text.lower_ascii()
  find_error_class(text) == 0 or label_openings.any(opening => lower.starts_with(opening))
}

const class_chars = ascii_set_where(c => c.is_letter() or c.is_digit() or c == '.')

// Where a name such as "TypeError: " or "java.io.IOException: " begins.
fn find_error_class(line: Str) -> Size? {
  var start = 0
  for at, c in line.bytes {
    if class_chars.has(c) { continue }

    word = line.bytes[start..at]
    is_class = word.ends_with("Error") or word.ends_with("Exception")
    if is_class and line.bytes[at..].starts_with(": ") { return start }
    start = at + 1
  }

  none
}

// Whether a line is a stack frame, as V8, Java, Firefox, Safari or Python prints one.
pub fn is_frame(line: Str) -> Bool {
  if line.starts_with(`File "`) { return line.contains(`", line `) }

  place = line.trim_suffix(")")
  has_position = without_position(place) != place or place.ends_with("<anonymous>")
  has_position and (line.starts_with("at ") or (line.has('@') and not line.has(' ')))
}

// Drops the ":12:34" from the end of a place in a file.
fn without_position(place: Str) -> Str {
  var rest = place
  while rest.cut_last(':') is (before, some(digits)) and digits.to_u64() is not none {
    rest = before
  }

  rest
}

// A trace's name is the start of its first line, and a hash of all its lines without the parts that
// depend on the machine.
pub fn name(text: Str) -> Text {
  lines = text.lines().filter(line => not line.is_blank()).map(line => essence(line.trim()))
  whole = lines.join("\n")
  "{whole.cut('\n').0.first_bytes(120)} #{codec.hex(sha256.sha256(whole)[..8])}"
}

fn essence(line: Str) -> Text {
  if not is_frame(line) {
    message = line.trim_prefix("Uncaught ").trim_prefix("(in promise) ")
    return message.words().map(word => if is_address(word) { "0x" } else { word }).join(" ")
  }

  (outer, frame) = cut_outer_functions(line)

  // A path with spaces goes on in the words after its node_modules, until a "(" starts another.
  var kept = List<Text>(), is_in_package = false
  for written in frame.words() {
    if written.starts_with("(") { is_in_package = false }

    word = written.trim_chars(ascii_set(`(),"`))
    if word.to_u64() is none { kept.push(without_location(word, is_in_package)) }
    is_in_package = is_in_package or word.split_in(separators).any(is_node_modules)
  }

  "{outer}{kept.join(" ")}"
}

// Firefox puts the functions around a nested one before it, as in "open/onKey@menu.js:1:2". Those
// look like folders, so this cuts them off the rest of the frame.
fn cut_outer_functions(frame: Str) -> (Str, Str) {
  function = frame.cut('@').0
  is_path = function.starts_with("/") or function.find_in(ascii_set(" :\\")) is not none
  slash = function.find_last('/') else return ("", frame)
  if is_path { ("", frame) } else { (frame[..slash + 1], frame[slash + 1..]) }
}

// Shorter numbers in hex are often error codes, which tell one error from another.
fn is_address(word: Str) -> Bool {
  word.strip_prefix("0x") is some(digits)
    and digits.size > 8
    and digits.parse_digits(16) is not none
}

const separators = ascii_set("/\\")

// Cuts a place down to what tells frames apart. Of its query, that's each value that's a version,
// and the file that a bundler's loader is given after the last "!".
fn without_location(word: Str, starts_in_package: Bool) -> Text {
  (path, rest) = without_position(word).cut('?')
  var kept = short_path(path, starts_in_package)
  query = rest else return kept

  for parameter in query.split_in(ascii_set("&?!#")) {
    value = parameter.cut('=').1 else parameter
    if Version.parse(value) is not none { kept.add("?{value}") }
  }

  if query.cut_last('!').1?.cut('?').0 is some(loaded) and not loaded.is_empty() {
    kept.add("?!{short_path(loaded, starts_in_package: false)}")
  }

  kept
}

// Cuts a path down to its file's name, without a bundler's hash, and the folders that tell frames
// apart. A part with an @ in it is one, since it may name a function, a package or a version.
fn short_path(written: Str, starts_in_package: Bool) -> Text {
  path = without_host(written.replace("@https:", "@http:"))
  var parts = path.split_in(separators).list()
  file = parts.pop() else ""

  folders = parts.filter(part => part.has('@') or is_folder(part))
  first_in_package = match folders.find_last_where(is_node_modules) {
    some(at) => at + 1
    none => if starts_in_package { 0 } else { folders.size }
  }

  is_index = without_hashes(file.cut('.').0) == "index"
  var kept = List<Str>()
  for at, folder in folders {
    if folder.has('@')
        or Version.parse(folder) is not none
        or at >= first_in_package
        or (is_index and at == folders.size - 1) {
      kept.push(folder)
    }
  }

  "{kept.join("/")}/{without_hashes(file)}"
}

// Drops a URL's host, unless it has an @, as the package in "webpack://@acme/ui/menu.js" does.
fn without_host(path: Str) -> Text {
  (scheme, some(address)) = path.cut_text("//") else return path
  (host, some(rest)) = address.cut('/') else return path
  is_url = scheme.is_empty() or scheme.ends_with(":")
  if is_url and not host.has('@') { "{scheme}/{rest}" } else { path }
}

// A scheme or a drive isn't one.
fn is_folder(part: Str) -> Bool {
  not part.is_empty() and part != "." and not part.ends_with(":")
}

// Firefox's "open@" may come before it.
fn is_node_modules(part: Str) -> Bool { part == "node_modules" or part.ends_with("@node_modules") }

fn without_hashes(file: Str) -> Text {
  file.split_in(ascii_set(".-")).filter(piece => not is_hash(piece)).join(".")
}

fn is_hash(piece: Str) -> Bool {
  piece.size >= 8 and piece.bytes.all(c => c.to_digit(16) is not none)
}
