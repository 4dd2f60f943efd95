import server/scenarios { anonymous }
import ../scenes {
  Cast, notified_comments, open_issue, say, sign_up, with_server, with_unfixed_issue,
}

test "errors and their frames are trace lines" {
  expect is_trace_line(
    each(
      "TypeError: x is null",
      "Uncaught (in promise) Timeout",
      "java.io.IOException: closed",
      "menu.open is not a function",
      "at open (/app/menu.js:10:5)",
      "at Array.map (<anonymous>)",
      "open@https://example.com/menu.js:10:5",
      `File "/app/menu.py", line 3, in open`,
    )
  )
}

test "prose about errors isn't a trace" {
  expect not is_trace_line(
    each("", "Same error: on Linux", "at least it starts", "Error:", "@ann", "I get TypeError: x")
  )
}

expect cut_error("Same, TypeError: x is null") == some(("Same, ", "TypeError: x is null", ""))
expect cut_error("Same `TypeError: x` on iOS") == some(("Same ", "TypeError: x", " on iOS"))
expect cut_error("Même problème") is none

test "the same error has the same name on every machine" {
  (mine, theirs) = each(
    (
      "TypeError: x\n  at open (/home/ann/menu.js:10:5)",
      "Uncaught TypeError: x\n\nat open (C:\\bo\\menu.js:99:1)",
    ),
    (
      "at https://a.example/main.0a1b2c3d.js?v=1:1:2",
      "at http://localhost:3000/main.ffee0011.js:3:4",
    ),
    ("open@https://a.example/menu.js:1:2", "open@http://localhost:3000/js/menu.js:3:4"),
    (`File "/a/menu.py", line 3, in open`, `File "/b/menu.py", line 41, in open`),
    ("panic: bad pointer 0x7ffe12345678", "panic: bad pointer 0x7ffe87654321"),
  )
  expect name(mine) == name(theirs)
}

test "another message, function, file or package version is another trace" {
  original = "Error: code 418 0x80070005\nat open (/app/acme-ui@2.0.0/menu.js:1:2)"
  (from, to) =
    each(("418", "425"), ("0005", "0002"), ("open", "close"), ("menu", "modal"), ("2.0.0", "2.1.0"))
  expect name(original.replace(from, to)) != name(original)
}

expect name("Uncaught TypeError: x\nat a.js:1:2").starts_with("TypeError: x #")

table Engine    | frame: Str                                 | nests_by: Str {
  v8            | "at NAME (https://FOLDER/ui.js:LINE:5)"    | "."
  java          | "at NAME(Ui.java:LINE)"                    | "$"
  python        | `File "/FOLDER/ui.py", line LINE, in NAME` | "."
  firefox       | "NAME@https://FOLDER/ui.js:LINE:5"         | "/"
  firefox_short | "NAME/<@ui.js:LINE:5"                      | "/"
}

type Function = open | close | render

data Frame { outermost: Function, inner: List<Function>, folder: u8, line: u16 }

fn Frame.written_by(self, engine: Engine) -> Text {
  function = ([@outermost] + @inner).map(part => part.name).join(engine.nests_by)
  engine.frame.replace("NAME", function).replace("FOLDER", "f{@folder}").replace("LINE", "{@line}")
}

test "in every engine, two frames are the same just if their functions are" (
  engine: Engine,
  mine: Frame,
  other: Frame,
) {
  theirs = Frame { ..other, inner: each(mine.inner, other.inner) }
  is_same_function = mine.outermost == theirs.outermost and mine.inner == theirs.inner
  expect (name(mine.written_by(engine)) == name(theirs.written_by(engine))) == is_same_function
}

// Node begins a crash with the file's path, which has an @ but names no function.
expect name("/home/ann/@acme/ui.js:1") == name("/home/bo/app/@acme/ui.js:2")

// Where a path starts on one machine. None of this tells frames apart.
table Root  | written: Str                | separator: Str {
  unix      | "/"                         | "/"
  relative  | "./"                        | "/"
  windows   | `C:\`                       | `\`
  escaped   | `D:\\`                      | `\\`
  site      | "https://bob.example/"      | "/"
  local     | "http://localhost:3000/"    | "/"
  numbered  | "http://10.1/"              | "/"
  no_scheme | "//cdn.example/"            | "/"
  file      | "file:///"                  | "/"
  bundled   | "webpack://node_modules/./" | "/"
}

table Folder   | written: Str       | always_counts: Bool {
  src          | "src"              | false
  menu         | "Menu"             | false
  index        | "index"            | false
  year         | "2024"             | false
  packages     | "node_modules"     | false
  not_packages | "old_node_modules" | false
  scope        | "@acme"            | true
  release      | "2.0.0"            | true
  prerelease   | "2.1.0-rc.1"       | true
  major        | "v3"               | true
}

table File | written: Str        | is_index: Bool {
  menu     | "menu.js"           | false
  indexer  | "indexer.js"        | false
  helpers  | "index-utils.js"    | false
  index    | "index.js"          | true
  types    | "index.d.ts"        | true
  bare     | "index"             | true
  hashed   | "index-0a1b2c3d.js" | true
}

table Style | frame: Str {
  v8        | "at open (PLACE:1:2)"
  anonymous | "at PLACE?v=3/4:1:2"
  python    | `File "PLACE", line 1, in open`
}

data Place { root: Root, folders: List<Folder> }

fn Place.name_with(self, file: File, style: Style) -> Text {
  path = (@folders.map(folder => folder.written) + [file.written]).join(@root.separator)
  name(style.frame.replace("PLACE", "{@root.written}{path}"))
}

// The owner's rule, a folder at a time.
fn Place.counted(self, file: File) -> List<Folder> {
  var counted = List<Folder>()
  for at, folder in @folders {
    is_in_package = @folders[..at].has(:packages) and not @folders[at..].has(:packages)
    holds_index = file.is_index and at == @folders.size - 1
    if folder.always_counts or is_in_package or holds_index { counted.push(folder) }
  }

  counted
}

test "two frames in one file are the same just if the folders that count are" (
  style: Style,
  file: File,
  mine: Place,
  other: Place,
  changed: u8,
) {
  // Paths that are drawn apart seldom come close, so some are made from mine.
  at = Int(changed) % (mine.folders.size + 1)
  near = mine.folders[..at]
    + other.folders.first_items(1)
    + mine.folders[min(at + 1, mine.folders.size)..]
  theirs = Place { ..other, folders: each(other.folders, near, mine.folders, mine.counted(file)) }
  expect (mine.name_with(file, style) == theirs.name_with(file, style))
    == (mine.counted(file) == theirs.counted(file))
}

test "a folder counts after a function's @, or in a path with spaces" {
  frame = each(
    "open@https://a.example/node_modules/FOLDER/ui.js:1:2",
    "open/<@node_modules/FOLDER/ui.js:1:2",
    "open@https://a.example/FOLDER/index.js:1:2",
    "at open (/My App/node_modules/acme-ui/My Parts/FOLDER/ui.js:1:2)",
    "at open (/My App/FOLDER/index.js:1:2)",
  )
  expect name(frame.replace("FOLDER", "Menu")) != name(frame.replace("FOLDER", "Dialog"))
}

expect name("open@https://a.example/index.js:1:2") == name("open@http://localhost/index.js:3:4")

// webpack names a function by its module's path, which says nothing of the bundle's folders.
expect name("at ./node_modules/ui/a.js (/bob/main.js:1:2)")
  == name("at ./node_modules/ui/a.js (/cyd/main.js:1:2)")

table Parameter | written: Str              | version: Str {
  release       | "v=2.0.0"                 | "2.0.0"
  other_key     | "ver=2.0.0"               | "2.0.0"
  next_release  | "v=2.1.0"                 | "2.1.0"
  no_key        | "2.1.0"                   | "2.1.0"
  prerelease    | "version=v3.0.0-rc.1"     | "v3.0.0-rc.1"
  anchored      | "v=2.1.0#top"             | "2.1.0"
  time          | "t=1736400000000"         | ""
  hash          | "v=8f3a21bc"              | ""
  flag          | "vue"                     | ""
  version_key   | "v2=on"                   | ""
  path          | "from=/app/2.0.0/menu.js" | ""
}

// What a bundler's loader is given, after a "!".
table Loaded     | written: Str                   | counted: Str {
  menu           | "./src/Menu.vue"               | "Menu.vue"
  menu_elsewhere | "/home/cyd/Menu.vue"           | "Menu.vue"
  dialog         | "./src/Dialog.vue"             | "Dialog.vue"
  menu_index     | "./src/Menu/index.vue"         | "Menu/index.vue"
  dialog_index   | "./src/Dialog/index.vue"       | "Dialog/index.vue"
  packaged       | "./node_modules/acme/Menu.vue" | "acme/Menu.vue"
}

data Query { parameters: List<Parameter>, loads: List<(Loaded, Parameter?)> }

fn Query.written(self) -> Text {
  var text = "?{@parameters.map(parameter => parameter.written).join("&")}"
  for (file, parameter) in @loads {
    text.add("!{file.written}")
    if parameter is some(own) { text.add("?{own.written}") }
  }

  text
}

// The owner's rule: the versions, and the file after the last "!".
fn Query.counted(self) -> (List<Str>, Str?) {
  all = @parameters + @loads.filter_map(((_, parameter)) => parameter)
  versions = all.map(parameter => parameter.version).filter(version => not version.is_empty())
  (versions, @loads.last()?.0.counted)
}

fn name_at(frame: Str, file: File, query: Str) -> Text {
  name(frame.replace("PLACE", "https://a.example/{file.written}{query}"))
}

test "two frames are the same just if their files are, and what counts of their queries is" (
  mine: Query,
  other: Query,
) {
  file = each(File.menu, File.indexer)
  frame = each("at open (PLACE:1:2)", "open/<@PLACE:1:2", `File "PLACE", line 1, in open`)
  theirs = each(
    other,
    mine,
    Query { ..mine, parameters: other.parameters },
    Query { ..mine, loads: other.loads },
  )
  (my_name, their_name) =
    (name_at(frame, :menu, mine.written()), name_at(frame, file, theirs.written()))
  expect (my_name == their_name) == (file is :menu and mine.counted() == theirs.counted())
  expect (my_name == name_at(frame, :menu, ""))
    == (mine.counted().0.is_empty() and mine.loads.is_empty())
}

test "a Firefox trace from another function isn't folded" with scenarios {
  with_server(() => {
    ann = sign_up("ann")
    _ = open_issue(ann, "TypeError: x is null\nopenMenu/<@https://a.example/ui.js:10:5")
    other = say(ann, "TypeError: x is null\ncloseDialog/<@https://a.example/ui.js:99:5")
    expect other.text_at("shown_for") == "new_facts"
  })
}

// Has Bob and then Cyd report the same crash, each in their own place, and returns Cyd's comment.
fn second_crash(cast: Cast, bobs_place: Str, cyds_place: Str) -> scenarios.Reply {
  _ = say(cast.bob, "TypeError: x is null\nat open ({bobs_place}:1:2)")
  say(cast.cyd, "TypeError: x is null\nat open ({cyds_place}:1:2)")
}

test "a trace from another release, package or component isn't folded" with scenarios {
  (bobs, cyds) = each(
    ("https://cdn.example/acme-ui/2.0.0/menu.js", "https://cdn.example/acme-ui/2.1.0/menu.js"),
    ("/app/node_modules/acme-ui/menu.js", "/app/node_modules/popper/menu.js"),
    ("/app/src/Menu/index.js", "/app/src/Dialog/index.js"),
    ("https://cdn.example/menu.js?v=2.0.0", "https://cdn.example/menu.js?v=2.1.0"),
    (
      "https://cdn.example/menu.js?lang=en&ver=2.0.0",
      "https://cdn.example/menu.js?lang=en&ver=2.1.0",
    ),
    (
      "webpack-internal:///./node_modules/vue-loader/lib/index.js?!./src/Menu.vue?vue&type=script",
      "webpack-internal:///./node_modules/vue-loader/lib/index.js?!./src/Dialog.vue?vue&type=script",
    ),
  )
  with_unfixed_issue(cast => {
    expect second_crash(cast, bobs, cyds).json_at("shown_for") == `"new_facts"`
    expect notified_comments() == [1, 2, 3]
    expect not anonymous().get("/issues/1/tally").contains("2.1.0")
  })
}

test "the same trace from another machine is folded" with scenarios {
  (bobs, cyds) = each(
    (
      "/bob/app/node_modules/acme-ui/Menu/index.js",
      `C:\cyd\shop\node_modules\acme-ui\Menu\index.js`,
    ),
    ("/bob/app/menu.js", "/cyd/shop/menu.js"),
    ("https://bob.example/index.js", "https://cyd.example/index.js"),
    ("https://cdn.example/menu.js", "https://cdn.example/menu.js?t=1736400000000"),
    ("https://cdn.example/menu.js?v=8f3a21bc", "https://cdn.example/menu.js?v=0c77d1e4"),
    ("https://cdn.example/menu.js?v=2.0.0&t=1", "https://cdn.example/menu.js?v=2.0.0&t=2"),
  )
  with_unfixed_issue(cast => {
    expect second_crash(cast, bobs, cyds).json_at("folded") == "true"
    expect notified_comments() == [1, 2]
  })
}
