import ./bodies { crash, facts_of, parts_of }

test "a comment is separated into its five parts" {
  body = "> It jumps\r\n> > on Linux\r\n\r\nSame on 2.1.0. Only in a modal!\n{crash}\nThanks"
  expect parts_of(body) == Parts {
    agreement: ["Same on 2.1.0.", "Thanks"],
    quotes: ["It jumps\non Linux"],
    traces: [crash],
    prose: ["Only in a modal!"],
  }

  expect facts_of(body) == [
    Fact { kind: :version, name: "2.1.0", stance: :reported },
    Fact { kind: :trace, name: traces.name(crash), stance: :reported },
    Fact { kind: :platform, name: "Linux", stance: :mentioned },
  ]
}

test "a fact that's quoted and repeated is reported once" {
  expect facts_of("> On iOS\nSame on iOS. iOS!")
    == [Fact { kind: :platform, name: "iOS", stance: :reported }]
}

test "a trace is the same however it's pasted" {
  body = each(
    "```js\n{crash}\n```",
    "~~~\n{crash}",
    "Same here: Uncaught {crash}",
    "+1\nUncaught {crash}",
  )
  expect facts_of(body) == facts_of(crash) and parts_of(body).prose.is_empty()
}

test "a quoted trace is mentioned" {
  quoted = "```\n{crash}\n```".lines().map(line => "> {line}").join("\n")
  expect facts_of(quoted) == facts_of(crash).map(Fact.as_mention)
}

test "the words around a trace are still read" {
  expect facts_of("Same `TypeError: x is not defined` on iOS").map(fact => fact.kind)
    == [:platform, :trace]
  expect parts_of("{crash}\nat least when zoomed").prose == ["at least when zoomed"]
}

table Piece | written: Str {
  newline   | "\n"
  space     | " "
  fence     | "```"
  quote     | ">"
  error     | "TypeError: "
  frame     | "at é/a.js:1"
  tick      | "`"
  stop      | ". "
  question  | "?"
  comma     | ","
  agreement | "same"
  emoji     | "👍"
  platform  | "iOS"
  number    | "2.1"
  ticked    | "- [x] "
  unticked  | "- [ ] "
  box       | "[x]"
  hide      | "<!--"
  unhide    | "-->"
}

test "a word of the writer's own is never lost or taken for agreement" (
  before: List<Piece>,
  after: List<Piece>,
) {
  (start, end) =
    (before.map(piece => piece.written).join(""), after.map(piece => piece.written).join(""))
  parts = parts_of("{start} zoomed {end}")
  expect (parts.prose + parts.quotes + parts.traces).any(text => text.contains("zoomed"))
}

test "any text can be separated" (body: Text, library: Text) {
  facts = separate(body, library).facts
  expect Set.of(facts.map(Fact.as_mention)).size == facts.size
}
