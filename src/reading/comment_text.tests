import ./bodies { crash, facts_of, parts_of, reports_in }

test "a comment is separated into its five parts" {
  body = "> It jumps\r\n> > on Linux\r\n\r\nSame on 2.1.0. Only in a modal!\n{crash}\nThanks"
  expect parts_of(body) == Parts {
    agreement: ["Same on 2.1.0.", "Thanks"],
    quotes: ["It jumps\non Linux"],
    traces: [crash],
    prose: ["Only in a modal!"],
  }

  expect facts_of(body) == [
    Fact { kind: :version, name: "2.1.0", stance: :reported },
    Fact { kind: :trace, name: traces.name(crash), stance: :reported },
    Fact { kind: :platform, name: "Linux", stance: :mentioned },
  ]
}

test "a fact that's quoted and repeated is reported once" {
  expect facts_of("> On iOS\nSame on iOS. iOS!")
    == [Fact { kind: :platform, name: "iOS", stance: :reported }]
}

test "a trace is the same however it's pasted" {
  body = each(
    "```js\n{crash}\n```",
    "~~~\n{crash}",
    "Same here: Uncaught {crash}",
    "+1\nUncaught {crash}",
  )
  expect facts_of(body) == facts_of(crash) and parts_of(body).prose.is_empty()
}

test "a quoted trace is mentioned" {
  quoted = "```\n{crash}\n```".lines().map(line => "> {line}").join("\n")
  expect facts_of(quoted) == facts_of(crash).map(Fact.as_mention)
}

test "the words around a trace are still read" {
  expect facts_of("Same `TypeError: x is not defined` on iOS").map(fact => fact.kind)
    == [:platform, :trace]
  expect parts_of("{crash}\nat least when zoomed").prose == ["at least when zoomed"]
}

table Piece | written: Str {
  newline   | "\n"
  space     | " "
  fence     | "```"
  quote     | ">"
  error     | "TypeError: "
  frame     | "at é/a.js:1"
  tick      | "`"
  stop      | ". "
  question  | "?"
  comma     | ","
  agreement | "same"
  emoji     | "👍"
  platform  | "iOS"
  number    | "2.1"
  ticked    | "- [x] "
  unticked  | "- [ ] "
  box       | "[x]"
  hide      | "<!--"
  unhide    | "-->"
}

test "a word of the writer's own is never lost or taken for agreement" (
  before: List<Piece>,
  after: List<Piece>,
) {
  (start, end) =
    (before.map(piece => piece.written).join(""), after.map(piece => piece.written).join(""))
  parts = parts_of("{start} zoomed {end}")
  expect (parts.prose + parts.quotes + parts.traces).any(text => text.contains("zoomed"))
}

test "any text can be separated" (body: Text, library: Text) {
  facts = separate(body, library).facts
  expect Set.of(facts.map(Fact.as_mention)).size == facts.size
}

// Each has room for a subject at its "_". Some are questions even without their mark.
table Question | written: Str                  | needs_mark: Bool {
  bare         | "_"                           | true
  echo         | "Still broken on _"           | true
  addressed    | "Same on _, guys"             | true
  listed       | "Also on _, Linux, and v3"    | true
  inverted     | "Is this still broken on _"   | false
  greeted      | "Hi is it happening on _ too" | false
  polite       | "Is it the same on _, please" | false
  request      | "Please confirm on _"         | false
}

table Mark | written: Str {
  plain    | "?"
  spaced   | " ?"
  urgent   | "?!"
  trailing | "?..."
  pleading | "?🙏"
  wide     | "？"
}

table Wrapping | opening: Str | closing: Str {
  bare         | ""           | ""
  bold         | "**"         | "**"
  italic       | "_"          | "_"
  aside        | "("          | ")"
}

table Gap | written: Str {
  space   | " "
  pasted  | "\u{a0}"
  newline | "\n"
}

test "however a question is written, it reports nothing, and the report after it stands" (
  question: Question,
  is_of_version: Bool,
  mark: Mark?,
  wrapping: Wrapping,
  gap: Gap,
) {
  subject = if is_of_version { "2.1.0" } else { "Windows" }
  ending = mark?.written else if question.needs_mark { "?" } else { "" }
  asked = "{wrapping.opening}{question.written.replace("_", subject)}{ending}{wrapping.closing}"

  alone = separate(asked, "")
  expect reports_in(alone).is_empty() and not alone.agrees
  expect alone.facts.any(fact => fact.name == subject)

  // Without a mark, only the end of its line says where a question stops.
  between = if ending.is_empty() { "\n" } else { gap.written }
  expect reports_in(separate("{asked}{between}Same on Safari", "")) == facts_of("Safari")
}

table Verb | written: Str {
  is_so    | "Is"
  are      | "are"
  was      | "WAS"
  has      | "Has"
  does     | "Does"
  did      | "Did"
}

// What a question may have after its verb.
table Phrase | written: Str {
  version    | " 2.1.0"
  platform   | " iOS 17"
  either     | " Chrome/Edge"
  agreement  | " affected"
  lasting    | " still"
  courtesy   | " any news"
  unknown    | " zooming"
  comma      | ","
  semicolon  | ";"
  contrast   | " but"
  aside      | " (really?)"
}

fn Verb.followed_by(self, phrases: [Phrase]) -> Text {
  "{@written}{phrases.map(phrase => phrase.written).join("")}"
}

test "whatever is between its verb and its mark, a question only mentions what it names" (
  verb: Verb,
  phrases: List<Phrase>,
  mark: Mark,
  wrapping: Wrapping,
  gap: Gap,
) {
  words = verb.followed_by(phrases)
  asked = "{wrapping.opening}{words}{mark.written}{wrapping.closing}"
  alone = separate(asked, "")
  expect Set.of(alone.facts) == Set.of(facts_of(words).map(Fact.as_mention))
  expect not alone.agrees and not alone.stock.persists
  expect reports_in(separate("Same on Linux. {asked}{gap.written}Same on Safari", ""))
    == facts_of("Linux, Safari")
}

test "a question is one even if it has an error in it" (verb: Verb, phrases: List<Phrase>) {
  error = each("TypeError: x is null", "`TypeError: x is null`, too")
  asked = separate("{verb.followed_by(phrases)} with {error}?", "")
  expect reports_in(asked).map(fact => fact.kind) == [:trace] and not asked.agrees
}

test "a sentence that lacks the verb or the mark may report" {
  said = separate(
    each(
      "Has been broken on 2.1.0, too.",
      "Is broken on 2.1.0, see https://a.example/?b",
      "Has been broken on 2.1.0. TypeError: x?",
      "Still broken on 2.1.0, is there any news?",
      "Having it on 2.1.0, any news?",
      "Is it fixed? Still broken on 2.1.0",
    ),
    "",
  )
  expect reports_in(said).has(facts_of("2.1.0")[0])
    and said.agrees
    and not said.parts.prose.has("?")
}

test "however it's worded, thanks for a version don't report it" {
  thanks = each("Thanks", "Thank you", "Thx", "Cheers", "Thanks in advance", "🙏")
  to = each("", " all", ", team,")
  (before, after) = each(("", ""), ("", " 👍"), ("+1\n", ""), ("Same here, ", "!"))
  expect facts_of("{before}{thanks}{to} for version 2.1.0{after}")
    == facts_of("2.1.0").map(Fact.as_mention)
  expect facts_of("{before}{thanks}{to} same for 2.1.0{after}") == facts_of("2.1.0")
}
