test "errors and their frames are trace lines" {
  expect is_trace_line(
    each(
      "TypeError: x is null",
      "Uncaught (in promise) Timeout",
      "java.io.IOException: closed",
      "menu.open is not a function",
      "at open (/app/menu.js:10:5)",
      "at Array.map (<anonymous>)",
      "open@https://example.com/menu.js:10:5",
      `File "/app/menu.py", line 3, in open`,
    )
  )
}

test "prose about errors isn't a trace" {
  expect not is_trace_line(
    each("", "Same error: on Linux", "at least it starts", "Error:", "@ann", "I get TypeError: x")
  )
}

expect cut_error("Same, TypeError: x is null") == some(("Same, ", "TypeError: x is null", ""))
expect cut_error("Same `TypeError: x` on iOS") == some(("Same ", "TypeError: x", " on iOS"))
expect cut_error("Même problème") is none

test "the same error has the same name on every machine" {
  (mine, theirs) = each(
    (
      "TypeError: x\n  at open (/home/ann/menu.js:10:5)",
      "Uncaught TypeError: x\n\nat open (C:\\bo\\menu.js:99:1)",
    ),
    (
      "at https://a.example/main.0a1b2c3d.js?v=1:1:2",
      "at http://localhost:3000/main.ffee0011.js:3:4",
    ),
    ("open@https://a.example/menu.js:1:2", "open@http://localhost:3000/js/menu.js:3:4"),
    (`File "/a/menu.py", line 3, in open`, `File "/b/menu.py", line 41, in open`),
    ("panic: bad pointer 0x7ffe12345678", "panic: bad pointer 0x7ffe87654321"),
  )
  expect name(mine) == name(theirs)
}

test "another message, function, file or package version is another trace" {
  original = "Error: code 418 0x80070005\nat open (/app/acme-ui@2.0.0/menu.js:1:2)"
  (from, to) =
    each(("418", "425"), ("0005", "0002"), ("open", "close"), ("menu", "modal"), ("2.0.0", "2.1.0"))
  expect name(original.replace(from, to)) != name(original)
}

expect name("Uncaught TypeError: x\nat a.js:1:2").starts_with("TypeError: x #")

table Engine    | frame: Str                                 | nests_by: Str {
  v8            | "at NAME (https://FOLDER/ui.js:LINE:5)"    | "."
  java          | "at NAME(Ui.java:LINE)"                    | "$"
  python        | `File "/FOLDER/ui.py", line LINE, in NAME` | "."
  firefox       | "NAME@https://FOLDER/ui.js:LINE:5"         | "/"
  firefox_short | "NAME/<@ui.js:LINE:5"                      | "/"
}

type Function = open | close | render

data Frame { outermost: Function, inner: List<Function>, folder: u8, line: u16 }

fn Frame.written_by(self, engine: Engine) -> Text {
  function = ([@outermost] + @inner).map(part => part.name).join(engine.nests_by)
  engine.frame.replace("NAME", function).replace("FOLDER", "f{@folder}").replace("LINE", "{@line}")
}

test "in every engine, two frames are the same just if their functions are" (
  engine: Engine,
  mine: Frame,
  other: Frame,
) {
  theirs = Frame { ..other, inner: each(mine.inner, other.inner) }
  is_same_function = mine.outermost == theirs.outermost and mine.inner == theirs.inner
  expect (name(mine.written_by(engine)) == name(theirs.written_by(engine))) == is_same_function
}

// Node begins a crash with the file's path, which has an @ but names no function.
expect name("/home/ann/@acme/ui.js:1") == name("/home/bo/app/@acme/ui.js:2")
