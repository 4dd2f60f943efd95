// Cuts a sentence into phrases, and says what each means. That may depend on the words beside it.
import ../fact { Fact, Kind, are_textual }
import ../version { Version }
import ./vocabulary

// What a phrase means. vocabulary.stet explains most of these.
pub type Term =
  | agreement
  | persistence
  | courtesy
  | thanks
  | doubt
  | asking
  | filler
  | pause
  | facts(List<Fact>)
  | unknown

// `start` is the position of its first word in its sentence.
pub data Phrase { term: Term, start: Size }

// A sentence's words, and the phrases that they make.
pub data Phrasing { words: List<Text>, phrases: List<Phrase> }

// `library` has the words of the library's name, if that's known.
pub fn phrases_of(text: Str, library: [Text]) -> Phrasing {
  claim every phrase in result.phrases {
    if phrase.term is :facts(facts) { are_textual(facts) }
  }

  fields = vocabulary.fields_of(text)
  var words = List<Text>(), left_in_field = List<Int>()
  for field in take fields {
    for at in 0..field.size { left_in_field.push(field.size - at) }
    words.append(field)
  }

  var phrases = List<Phrase>(), at = 0, is_thanking = false
  while at < words.size {
    follows_unknown = phrases.last()?.term == :unknown
    (term, size) = first_term(words[at..], left_in_field[at], library, follows_unknown)

    // People give thanks for what helped them, so "Thanks for 2.1.0" doesn't report a bug in 2.1.0.
    // Only filler and pauses may come before the "for", since "Thanks, same for 2.1.0" does.
    is_thanked_for = is_thanking and words[at] == "for"
    is_thanking = term is :thanks or (is_thanking and term is :filler | :pause)

    phrases.push(Phrase { term: if is_thanked_for { :doubt } else { term }, start: at })
    at += size
  }

  Phrasing { words, phrases }
}

// Reads a text that's just one version, which may follow the library's name.
pub fn whole_version(text: Str, library: Str) -> Version? {
  var words = vocabulary.words_of(text)
  number = try words.pop()
  if words.is_empty() or words == vocabulary.words_of(library) {
    Version.parse(number)
  } else {
    none
  }
}

// Reads a text that's just one platform. The facts are that platform, and then any version of it.
pub fn whole_platform(text: Str) -> List<Fact>? {
  [Phrase { term: :facts(facts), .. }] = phrases_of(text, []).phrases else return none
  if facts.first()?.kind == :platform { facts } else { none }
}

// Returns the term that `words` begins with, and how many words it takes. The first `in_field` of
// them are in one field. A platform's number may be in the next, as in "Safari (17.2)".
fn first_term(
  words: [Text],
  in_field: Int,
  library: [Text],
  follows_unknown: Bool,
) -> (Term, Size) {
  require 1 <= in_field <= words.size
  claim if result.0 is :facts(facts) { are_textual(facts) }

  if not library.is_empty() and words.first_items(library.size) == library {
    return (:filler, library.size)
  }

  if Version.parse(words[0]) is some(version) {
    fact = report(:version, version.name())
    return (
      :facts([if is_our_version(words, follows_unknown) { fact } else { fact.as_mention() }]),
      1,
    )
  }

  (meaning, size) = vocabulary.look_up(words[..in_field])
  term: Term = match meaning {
    some(:platform(name)) => {
      platform = report(:platform, name)
      number_at = if words.get(size) == "version" { size + 1 } else { size }
      if words.get(number_at) is some(next) and platform_version(next) is some(number) {
        return (:facts([platform, report(:platform_version, "{name} {number}")]), number_at + 1)
      }

      :facts([platform])
    }
    some(:agreement) => :agreement
    some(:persistence) => :persistence
    some(:courtesy) => :courtesy
    some(:thanks) => :thanks
    some(:doubt) => :doubt
    some(:asking) => :asking
    some(:filler) => :filler
    some(:pause) => :pause
    none => :unknown
  }

  (term, size)
}

fn report(kind: Kind, name: Str) -> Fact { Fact { kind, name, stance: :reported } }

// Whether the version that `words` begins with is surely the library's. It may be another
// package's, as in "webpack 5.88.0", or an amount, as in "for 2.5 seconds".
fn is_our_version(words: [Text], follows_unknown: Bool) -> Bool {
  require not words.is_empty()

  is_amount =
    words[0].to_float() is not none and words.size > 1 and vocabulary.look_up(words[1..]).0 is none
  not follows_unknown and not is_amount
}

// Reads the number after a platform's name. Zeros at its end are dropped, so 17.0 is 17.
fn platform_version(word: Str) -> Text? {
  if word.has('-') { return Version.parse(word)?.name() }
  if word.size > 64 { return none }

  var numbers = word.trim_prefix("v").split('.').list()
  if numbers.any(digits => digits.to_u64() is none) { return none }
  while numbers.size > 1 and numbers.last()?.to_u64() == 0 { _ = numbers.pop() }

  numbers.join(".")
}
