import server/scenarios { anonymous }
import ../scenes {
  facts_at, open_issue, people, rows, say, sign_up, with_issue, with_server, with_unfixed_issue,
}
import ./bodies { amid, crash, facts_of, is_in_code, Line, parts_of, reports_in }
import ./comment_text { Parts, separate }

fn hint(lines: [Line]) -> Text { "<!--{lines.map(line => line.written).join("\n")}-->" }

// Each has room for hidden text at its "_", which isn't in a quote, a code block or a trace.
table Host    | written: Str {
  alone       | "_"
  field       | "Browser: _ Safari"
  twice       | "_Same on _ Firefox_"
  mid_word    | "Same on Fire_fox"
  ticked      | "- [x] _ Firefox"
  in_box      | "- [_] Firefox"
  unticked    | "_ - [ ] TypeError: y _"
  quote       | "_> Firefox"
  code        | "_```\nopen(Firefox)\n```\n_"
  inline_code | "```open``` _ Firefox"
  error       | "Same, _ RangeError: y\n_at open (menu.js:1:2) _\nat main (app.js:1:2)"
  ending      | "_close is not defined _"
  past_error  | "Same `RangeError: y <!--` _ on Firefox, Error: _"
  not_a_start | "Same _ > _ warning: _"
  opening     | "Uncaught _ in JSON"
  class       | "Same `RangeError: _ y` on Firefox"
  labels      | "- [x] Warning: _ Uncaught _ RangeError: _ _"
}

test "wherever hidden text stands, it's prose, and the rest is read as if it weren't there" (
  before: List<Line>,
  host: Host,
  hidden: List<Line>,
  after: List<Line>,
) {
  above = if is_in_code(before) { before + [Line.fence] } else { before }
  hinted = separate(amid(above, host.written.replace("_", hint(hidden)), after), "")
  left_out = separate(amid(above, host.written.replace("_", ""), after), "")
  expect reports_in(hinted) == reports_in(left_out)
  expect hinted.agrees == left_out.agrees and hinted.stock == left_out.stock
  expect Parts { ..hinted.parts, prose: [] } == Parts { ..left_out.parts, prose: [] }
  expect Set.of(hinted.parts.prose) == Set.of(left_out.parts.prose + parts_of(hint(hidden)).prose)
}

table ErrorLabel | written: Str {
  error          | "Error: "
  lower_case     | "error:  "
  warning        | "Warning: "
  class          | "java.io.IOException: "
  uncaught       | "Uncaught TypeError: "
  promise        | "Uncaught (in promise) Error: "
  rejection      | "Unhandled promise rejection: "
  compiler       | "error TS2345: "
  panic          | "panic: "
  fatal          | "FATAL ERROR: "
  thread         | "Exception in thread \"main\" java.lang.Error: "
  cause          | "Caused by: "
  vue            | "[Vue warn]: "
}

test "whatever labels an error has, a hint before its message is hidden" (
  labels: List<(ErrorLabel, Bool)>,
  hidden: List<Line>,
) {
  start = labels.map(((label, has_hint)) => "{label.written}{if has_hint { "_" } else { "" }}")
  line = "{start.join("")}{each("", "Uncaught ", "npm ERR! ")}_{each("", " x is null")}"
  hinted = separate(line.replace("_", hint(hidden)), "")
  left_out = separate(line.replace("_", ""), "")
  expect reports_in(hinted) == reports_in(left_out) and hinted.agrees == left_out.agrees
  expect hinted.parts.traces == left_out.parts.traces and not hinted.parts.prose.is_empty()
}

test "a hint after a whole frame is hidden, even if it begins like a frame" {
  expect reports_in(separate("{crash} <!-- at main (app.js:1:2)\nChrome -->", ""))
    == facts_of(crash)
}

test "hidden text mentions what it would as unticked items" (hidden: List<Line>) {
  found = separate(hint(hidden), "")
  expect found.facts == facts_of(hidden.map(line => "- [ ] {line.written}").join("\n"))
  expect not found.parts.prose.is_empty()
}

// Each has a "_" that's in a code block, a quote or a trace.
table Verbatim | written: Str {
  code         | "```\n<div>_\n```"
  fence_line   | "~~~ _\n~~~"
  quote        | "> Same _"
  ticked_quote | "1. [x] > _"
  late_quote   | "<!-- a --> > _"
  error        | "Same here, SyntaxError: unexpected _"
  late_error   | "Same <!-- a --> here, SyntaxError: unexpected _"
  inline_error | "Same `SyntaxError: unexpected _` on Linux"
  opening      | "Uncaught token _ in JSON"
  no_label     | "Cannot find module _"
  colon        | "SyntaxError: unexpected token: _"
  late_message | "SyntaxError: <!-- a --> <!-- b --> unexpected _"
  late_warning | "Warning: <!-- a --> unexpected _"
  quoted_label | "> Error: _"
  frame        | "TypeError: y\nat open (_/menu.js:1:2)"
}

test "nothing is hidden from inside a code block, a quote or a trace" {
  verbatim = each(Verbatim.all).written
  body = "{verbatim.replace("_", "<!--")}\nSame on Chrome\n-->"
  plain = "{verbatim.replace("_", "<")}\nSame on Chrome\n-->"
  (marked, unmarked) = (separate(body, ""), separate(plain, ""))
  expect reports_in(marked).has(facts_of("Chrome")[0])
  expect marked.parts.traces == unmarked.parts.traces.map(text => text.replace("<", "<!--"))
  expect marked.parts.quotes == unmarked.parts.quotes.map(text => text.replace("<", "<!--"))
}

test "a mark that's never closed hides nothing" {
  body = each("<!--", "--> <!--", "<!-->", "<!-- iOS --> <!--")
  expect reports_in(separate("{body}\nSame on Chrome", "")) == facts_of("Chrome")
}

test "a quote mentions a trace between the marks" {
  expect facts_of("> <!--\n> TypeError: y\n> -->") == facts_of("> TypeError: y")
}

test "a template's hints count nobody, and fold no report" with scenarios {
  body = """
    The menu jumps.
    Version: <!-- e.g. 1.0.0 --> 2.0.0
    Browser: <!-- e.g. Chrome --> Safari
    """
  with_server(() => {
    _ = open_issue(sign_up("ann"), body)
    expect anonymous().get("/issues/1/comments/1").text_at("body") == body
    expect rows() == ["2.0.0 1: Safari 1"]
    expect people("?version=2.0.0&platform=Safari") == `["ann"]`

    first = say(sign_up("bob"), "Same on Chrome")
    expect first.text_at("shown_for") == "new_facts"
    expect facts_at(first, "new_facts") == ["platform Chrome"]
  })
}

test "a hint of several lines only mentions its platforms, and has no trace" with scenarios {
  body = """
    <!-- Give your browser and error, such as
    Firefox
    TypeError: x is null -->
    Same on Safari
    """
  with_unfixed_issue(cast => {
    hinted = say(cast.bob, body)
    expect hinted.json_at("folded") == "false"
    expect facts_at(hinted) == ["?platform Firefox", "platform Safari"]
    expect rows() == ["2.0.0 1: Safari 1", "unspecified 1: Safari 1"]
    expect people("?version=unspecified&platform=Safari") == `["bob"]`
    expect say(cast.cyd, "Firefox too").text_at("shown_for") == "new_facts"
  })
}

test "a hint after a label, or a box in code, counts nobody and folds no report" with scenarios {
  body = each("Error: <!-- e.g.\nSame on Chrome\n-->", "```\n[ ] Chrome\n```")
  with_issue(cast => {
    unsaid = say(cast.bob, body)
    expect unsaid.json_at("folded") == "false" and unsaid.json_at("parts.traces") == "[]"
    expect not unsaid.json_at("facts").contains("reported") and people() == `["ann"]`

    first = say(cast.cyd, "Same on Chrome")
    expect first.text_at("shown_for") == "new_facts"
    expect facts_at(first, "new_facts") == ["platform Chrome"]
  })
}
