import server/scenarios
import ../fact { Fact }
import ../scenes {
  facts_at, notified_comments, open_issue, people, rows, say, sign_up, with_issue, with_server,
  with_unfixed_issue,
}
import ./bodies { amid, crash, facts_of, is_in_code, Line, parts_of, reports_in }
import ./comment_text { Findings, Parts, separate }
import ./sentences

expect after_unticked_box(each("- [ ] iOS", "\t * [ ]iOS ", "[ ] iOS", "- [] iOS")) == "iOS"

expect without_tick(each("- [x] iOS", "  * [X]iOS", "- [x] - [x] iOS", "-[x] iOS", "+ [x] iOS"))
  == "iOS"

test "a line that doesn't begin with a box is left alone" {
  line = each(" - iOS", "- [y] iOS", "a - [ ] iOS", "1 [ ] iOS", ". [ ] iOS", "[xx] iOS", "- [")
  expect not begins_with_unticked_box(line) and without_tick(line) == line
}

table Indent | written: Str {
  flush      | ""
  indented   | " \t"
  pasted     | "\u{a0}\u{a0}"
}

table ListMark | written: Str {
  dash         | "-"
  star         | "*"
  plus         | "+"
  dotted       | "1."
  bracketed    | "12)"
}

table Padding | written: Str {
  tight       | ""
  space       | " "
  wide        | " \t "
}

// How an item is written, up to its text.
data Bullet { indent: Indent, marks: List<(ListMark, Padding)>, inside: (Padding, Padding) }

fn Bullet.with_box(self, tick: Str) -> Text {
  marks = @marks.map(((mark, padding)) => "{mark.written}{padding.written}").join("")
  "{@indent.written}{marks}[{@inside.0.written}{tick}{@inside.1.written}]"
}

// In a code block, an item needs a list mark.
fn Bullet.is_item_after(self, before: [Line]) -> Bool {
  not @marks.is_empty() or not is_in_code(before)
}

test "wherever an unticked item stands, it's prose, and reports nothing" (
  before: List<Line>,
  bullet: Bullet,
  item: Line,
  after: List<Line>,
) {
  if not bullet.is_item_after(before) { return }

  line = "{bullet.with_box("")} {item.written}"
  listed = separate(amid(before, "{line}\n", after), "")
  left_out = separate(amid(before, "\n", after), "")
  expect reports_in(listed) == reports_in(left_out)
  expect listed.agrees == left_out.agrees and listed.stock == left_out.stock
  expect listed.parts.agreement == left_out.parts.agreement
  expect sentences.split(line).all(sentence => listed.parts.prose.has(sentence))
  expect facts_of(line) == facts_of("- [ ] {item.written}")
}

// Each has a box at its "_", and says something at its "%". A number right after a platform would
// be that platform's version.
table Layout | written: Str {
  after_tick | "[x] Safari _ on %"
  field      | "Browser: [x] Safari, [] Edge_on %"
  trailing   | "Same on Firefox. % _"
  row        | "| % | _ |"
  nested     | "Firefox [_] on %"
  past_error | "Same `RangeError: y` on _ %"
}

// An error would run on over a box after it, or make a trace of its whole line.
type Remark = Line where it is :blank | :agreement | :platform | :version | :sentences | :prose
type Blanks = Padding where it is not :tight

// Expects lines to be prose, and the rest of the comment to be read as it would be without them.
fn expect_unsaid(before: [Line], lines: Str, after: Str) {
  above = if is_in_code(before) { before + [Line.fence] } else { copy before }
  listed = separate(amid(above, "\n{lines}\n{after}", []), "")
  left_out = separate(amid(above, "\n\n{after}", []), "")
  expect reports_in(listed) == reports_in(left_out)
  expect listed.agrees == left_out.agrees and listed.stock == left_out.stock
  expect Parts { ..listed.parts, prose: [] } == Parts { ..left_out.parts, prose: [] }
  expect listed.parts.prose.size > left_out.parts.prose.size
}

test "wherever its box stands, an unticked line is prose, and only mentions what it names" (
  before: List<Line>,
  layout: Layout,
  inside: Blanks,
  remark: Remark,
  next: Line,
) {
  line = layout.written.replace("_", "[{inside.written}]").replace("%", remark.written)
  expect_unsaid(before, line, if next is :frame { "" } else { next.written })
  expect facts_of(remark.written).all(fact => facts_of(line).has(fact.as_mention()))
}

// An item's further lines. Some only look as if they began with a list mark.
table Wrapped | written: Str {
  agreement   | "still broken on Chrome"
  version     | "2.1.0 too"
  plus_one    | "+1 on Linux"
  bold        | "**iOS** as well"
  quote       | "> Same on Opera"
  error       | "RangeError: y"
  frame       | "at close (menu.js:3:4)"
}

// What ends an item.
table Stop   | written: Str {
  unindented | "Same on Firefox"
  blank      | " \t\n  Same on Firefox"
  fence      | "  ```\n  TypeError: x is null\n  ```\n  Same on Firefox"
  listed     | "  - Same on Firefox\n  and on v3"
  numbered   | "\t2. Same on Firefox"
  ticked     | "  [x] Same on Firefox"
  tight      | "  -[x] Same on Firefox"
}

type Indented = Indent where it is not :flush

test "an unticked item takes in the indented lines under it, and no others" (
  before: List<Line>,
  below: List<(Indented, Wrapped)>,
  stop: Stop,
) {
  first = each("- [ ] Edge", "  Edge [ ]", "[] TypeError: z")
  item = "{first}{below.map(((indent, line)) => "\n{indent.written}{line.written}").join("")}"
  expect_unsaid(before, item, stop.written)

  mentions = facts_of(item)
  for (_, line) in below {
    named = facts_of(line.written).filter(fact => fact.kind is not :trace)
    expect named.all(fact => mentions.has(fact.as_mention()))
  }
}

test "a box in a trace, a code block, a quote or hidden text makes no item" {
  body = each(
    "Same on iOS, TypeError: expected _ to be full\n  at open (menu.js:1:2)",
    "Same `TypeError: _ is empty` on iOS",
    "TypeError: x\nCaused by: _\n  at open (menu.js:1:2)\n  Same on iOS",
    "```\nTypeError: x\nitems = _\n```\n  Same on iOS",
    "> Chrome _\n  Same on iOS",
    "Same on iOS <!-- Chrome _ -->",
  )
  (boxed, plain) = (separate(body.replace("_", "[ ]"), ""), separate(body.replace("_", "()"), ""))
  expect reports_in(boxed).has(facts_of("iOS")[0])
  expect boxed.parts.traces == plain.parts.traces.map(text => text.replace("()", "[ ]"))
  expect boxed.parts.quotes == plain.parts.quotes.map(text => text.replace("()", "[ ]"))
}

test "wherever a ticked item stands, it's read as its text alone" (
  before: List<Line>,
  bullet: Bullet,
  is_capital: Bool,
  item: Line,
  after: List<Line>,
) {
  if not bullet.is_item_after(before) { return }

  line = "{bullet.with_box(if is_capital { "X" } else { "x" })} {item.written}"
  expect separate(amid(before, line, after), "") == separate(amid(before, item.written, after), "")
}

test "in a code block, brackets with no list mark are code, even in a quote" (bullet: Bullet) {
  line = "{Bullet { ..bullet, marks: [] }.with_box(each("", "x"))} = open()"
  expect parts_of("```\n{line}\nclose()\n```") == Parts { prose: ["{line}\nclose()"] }
  expect parts_of("```\n{crash}\n{line}\n```") == Parts { traces: ["{crash}\n{line}"] }
  expect separate("> ```\n> {line}\n> ```", "").quoted_prose == [line.trim()]
}

test "a block with an unticked box and no list mark is prose, whatever else it lists" (
  bullet: Bullet,
) {
  line = "{Bullet { ..bullet, marks: [] }.with_box("")} {each("Chrome", "Same on 2.1.0", "")}"
  code = "{each("", "OS: Linux\n")}{line}{each("", "\nMe too")}"
  expect separate("```\n{code}\n```", "") == Findings { parts: Parts { prose: [code] } }
}

test "an unticked error isn't a trace, and nor are its frames" {
  expect separate("- [ ] {crash}", "") == Findings {
    parts: Parts { prose: ["- [ ] TypeError: x is null", "at open (/app/menu.js:10:5)"] },
  }

  expect facts_of("{each("Any [ ] ", "- [ ] Any\n  ")}TypeError: y\nat open (menu.js:1:2)")
    .is_empty()
  expect facts_of("- [ ] RangeError: y\n- [x] {crash}") == facts_of(crash)
}

test "a quoted checklist keeps its boxes, and only mentions its facts" {
  items = "- [x] 2.0.0\n- [ ] iOS\n- [x] > 3.0.0"
  quote = items.lines().map(line => "> {line}").join("\n")
  expect parts_of(quote) == Parts { quotes: [items] }
  expect facts_of(quote) == facts_of("2.0.0\niOS\n3.0.0").map(Fact.as_mention)
}

test "a box that's left unticked counts nobody and folds no report" with scenarios {
  with_server(() => {
    checklist = "- [x] Safari\n- [ ] Chrome\n- [ ] Firefox"
    _ = open_issue(sign_up("ann"), "The menu jumps on 2.0.0.\n\n{checklist}")
    expect rows() == ["2.0.0 1: Safari 1"]
    expect people("?version=2.0.0&platform=Safari") == `["ann"]`

    first = say(sign_up("bob"), "Same on Firefox")
    expect first.text_at("shown_for") == "new_facts"
    expect facts_at(first, "new_facts") == ["platform Firefox"]
    expect say(sign_up("cyd"), "Firefox too").json_at("folded") == "true"
    expect notified_comments() == [1, 2]
  })
}

test "a ticked item is read without its box, and all of an unticked one is prose" with scenarios {
  with_unfixed_issue(cast => {
    expect say(cast.bob, "- [x] 2.0.0\n* [X] Safari").json_at("folded") == "true"
    expect people("?version=2.0.0&platform=Safari") == `["ann","bob"]`

    unticked = say(cast.cyd, "- [ ] Same on Linux. Also on 1.9.0")
    expect unticked.json_at("folded") == "false"
    expect facts_at(unticked) == ["?platform Linux", "?version 1.9.0"]
    expect people() == `["ann","bob"]`
  })
}

test "an unticked box counts nobody, whatever marks come before it" with scenarios {
  box = each("1. [ ]", "+ [ ]", "12) [ ]", "[ ]", "- []", "-  [  ]", "- - [ ]")
  with_unfixed_issue(cast => {
    item = say(cast.bob, "{box} Chrome")
    expect item.json_at("folded") == "false" and facts_at(item) == ["?platform Chrome"]
    expect people() == `["ann"]`

    first = say(cast.cyd, "Same on Chrome")
    expect first.text_at("shown_for") == "new_facts"
    expect facts_at(first, "new_facts") == ["platform Chrome"]
    expect notified_comments() == [1, 2, 3]
  })
}

test "an unticked box counts nobody, wherever it is in its line or its item" with scenarios {
  body = each(
    "[x] Safari [ ] Chrome",
    "Browser: [x] Safari [ ] Chrome",
    "Chrome [ ]",
    "| Chrome | [ ] |",
    "- [ ] I checked that it is\n  broken on Chrome",
  )
  with_issue(cast => {
    item = say(cast.bob, body)
    expect not item.json_at("facts").contains("reported") and item.json_at("folded") == "false"
    expect people() == `["ann"]`

    first = say(cast.cyd, "Same on Chrome")
    expect first.text_at("shown_for") == "new_facts"
    expect facts_at(first, "new_facts") == ["platform Chrome"]
    expect notified_comments() == [1, 2, 3]
  })
}

test "empty brackets, or an item above an unindented line, don't undo a report" with scenarios {
  body = each("Same on Chrome when items is []", "- [ ] Firefox\nSame on Chrome")
  with_issue(cast => {
    _ = say(cast.bob, body)
    expect people("?platform=Chrome") == `["bob"]`
  })
}

test "a ticked box counts, whatever marks come before it" with scenarios {
  with_unfixed_issue(cast => {
    expect say(cast.bob, "1. [x] 2.0.0\n+ [ X] Safari").json_at("folded") == "true"
    expect people("?version=2.0.0&platform=Safari") == `["ann","bob"]`
  })
}
