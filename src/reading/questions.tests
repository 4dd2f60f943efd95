import server/scenarios
import ../fact { Fact }
import ../samples { short_name }
import ../scenes { facts_at, people, say, with_issue }
import ./bodies { facts_of, reports_in }
import ./comment_text { separate }
import ./traces

// Each has room for a subject at its "_". Some are questions even without their mark.
table Question | written: Str                  | needs_mark: Bool {
  bare         | "_"                           | true
  echo         | "Still broken on _"           | true
  addressed    | "Same on _, guys"             | true
  listed       | "Also on _, Linux, and v3"    | true
  inverted     | "Is this still broken on _"   | false
  greeted      | "Hi is it happening on _ too" | false
  polite       | "Is it the same on _, please" | false
  request      | "Please confirm on _"         | false
}

table Mark | written: Str {
  plain    | "?"
  spaced   | " ?"
  urgent   | "?!"
  trailing | "?..."
  pleading | "?🙏"
  wide     | "？"
}

table Wrapping | opening: Str | closing: Str {
  bare         | ""           | ""
  bold         | "**"         | "**"
  italic       | "_"          | "_"
  aside        | "("          | ")"
}

table Gap | written: Str {
  space   | " "
  pasted  | "\u{a0}"
  newline | "\n"
}

test "however a question is written, it reports nothing, and the report after it stands" (
  question: Question,
  is_of_version: Bool,
  mark: Mark?,
  wrapping: Wrapping,
  gap: Gap,
) {
  subject = if is_of_version { "2.1.0" } else { "Windows" }
  ending = mark?.written else if question.needs_mark { "?" } else { "" }
  asked = "{wrapping.opening}{question.written.replace("_", subject)}{ending}{wrapping.closing}"

  alone = separate(asked, "")
  expect reports_in(alone).is_empty() and not alone.agrees
  expect alone.facts.any(fact => fact.name == subject)

  // Without a mark, only the end of its line says where a question stops.
  between = if ending.is_empty() { "\n" } else { gap.written }
  expect reports_in(separate("{asked}{between}Same on Safari", "")) == facts_of("Safari")
}

table Verb | written: Str {
  is_so    | "Is"
  are      | "are"
  was      | "WAS"
  has      | "Has"
  does     | "Does"
  did      | "Did"
}

// What a question may have after its verb.
table Phrase | written: Str {
  version    | " 2.1.0"
  platform   | " iOS 17"
  either     | " Chrome/Edge"
  agreement  | " affected"
  lasting    | " still"
  courtesy   | " any news"
  unknown    | " zooming"
  comma      | ","
  semicolon  | ";"
  contrast   | " but"
  aside      | " (really?)"
}

fn Verb.followed_by(self, phrases: [Phrase]) -> Text {
  "{@written}{phrases.map(phrase => phrase.written).join("")}"
}

test "whatever is between its verb and its mark, a question only mentions what it names" (
  verb: Verb,
  phrases: List<Phrase>,
  mark: Mark,
  wrapping: Wrapping,
  gap: Gap,
) {
  words = verb.followed_by(phrases)
  asked = "{wrapping.opening}{words}{mark.written}{wrapping.closing}"
  alone = separate(asked, "")
  expect Set.of(alone.facts) == Set.of(facts_of(words).map(Fact.as_mention))
  expect not alone.agrees and not alone.stock.persists
  expect reports_in(separate("Same on Linux. {asked}{gap.written}Same on Safari", ""))
    == facts_of("Linux, Safari")
}

test "a question is one even if it has an error in it" (verb: Verb, phrases: List<Phrase>) {
  error = each("TypeError: x is null", "`TypeError: x is null`, too")
  asked = separate("{verb.followed_by(phrases)} with {error}?", "")
  expect reports_in(asked).map(fact => fact.kind) == [:trace] and not asked.agrees
}

test "a sentence that lacks the verb or the mark may report" {
  said = separate(
    each(
      "Has been broken on 2.1.0, too.",
      "Is broken on 2.1.0, see https://a.example/?b",
      "Has been broken on 2.1.0. TypeError: x?",
      "Still broken on 2.1.0, is there any news?",
      "Having it on 2.1.0, any news?",
      "Is it fixed? Still broken on 2.1.0",
    ),
    "",
  )
  expect reports_in(said).has(facts_of("2.1.0")[0])
    and said.agrees
    and not said.parts.prose.has("?")
}

test "the answer to a question on its line is a report" {
  expect sentences.read("**Which browser?** Safari", "@acme/ui").facts.map(short_name)
    == ["platform Safari"]
  expect sentences.read("Version?: 2.1.0", "@acme/ui").facts.map(short_name) == ["version 2.1.0"]
  expect sentences.read("Fixed (right?) in 2.1.0", "@acme/ui").facts.map(short_name)
    == ["?version 2.1.0"]
}

test "a question with a comma folds no platform's first report" with scenarios {
  with_issue(cast => {
    _ = say(cast.bob, "Is iOS affected, or just Safari?")
    expect say(cast.cyd, "Same on iOS").json_at("shown_for") == `"new_facts"`
  })
}

test "a question about an error reports the error, and nothing else" with scenarios {
  with_issue(cast => {
    asked = say(cast.bob, "Does Chrome throw TypeError: x is null?")
    expect facts_at(asked) == ["?platform Chrome", "trace {traces.name("TypeError: x is null?")}"]
    expect asked.json_at("parts.traces") == `["TypeError: x is null?"]`
    expect asked.json_at("agrees") == "false" and people("?platform=Chrome") == "[]"
  })
}
