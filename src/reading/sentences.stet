// Reads one sentence of a comment: whether it's stock, and which facts it states.
import ../fact { Fact, Kind, are_textual }
import ../version { Version }
import ./vocabulary

// A stock sentence says nothing beyond its agreement and the facts that it reports. `persists`
// is true if it agrees with a word such as "still".
pub data Sentence { is_stock: Bool, agrees: Bool, persists: Bool, facts: List<Fact> }

// Splits a line after each full stop, "!" or "?" that a space follows.
pub fn split(line: Str) -> List<Str> {
  var sentences = List<Str>(), start = 0
  for at in 1..line.size {
    if line[at] == ' ' and line[at - 1] is '.' | '!' | '?' {
      sentences.push(line[start..at].trim())
      start = at
    }
  }

  sentences.push(line[start..].trim())
  sentences.filter(sentence => not sentence.is_empty())
}

// `library` is the name of the library that the threads are about, or "" if that isn't known.
pub fn read(text: Str, library: Str) -> Sentence {
  claim are_textual(result.facts)

  terms = terms_of(vocabulary.fields_of(text), vocabulary.words_of(library))
  clauses = terms.split_where(term => term is :pause).list()
  tones = tones_of(clauses)

  // A clause with no tone takes the last one, as in "works on Chrome, Firefox and Safari". At the
  // start it takes the next, as in "on Chrome, it works".
  var facts = List<Fact>(), tone = tones.filter_map(own => own).first() else Tone.agreeing
  var persists = false
  for at, clause in clauses {
    invariant are_textual(facts)

    tone = tones[at] else tone
    if tone is :agreeing and clause.has(:persistence) { persists = true }
    for term in clause {
      :facts(named) = term else continue
      facts += named.map(fact => if tone is :doubting { fact.as_mention() } else { fact })
    }

    // What follows a plain question is its answer, as in a template's "**Which browser?** Safari".
    if clause.last() == :asking and not clause.has(:doubt) { tone = :agreeing }
  }

  is_stock = not terms.any(term => term is :unknown | :doubt)
    and terms.any(term => term is :agreement | :persistence | :courtesy | :thanks | :facts(_))
    and facts.all(fact => fact.stance is :reported)

  Sentence { is_stock, agrees: tones.has(:agreeing), persists, facts }
}

// Whether a line's last sentence begins with a verb such as "is", and has a question mark.
pub fn ends_in_question(line: Str) -> Bool {
  split(line).last() is some(last) and question_end(vocabulary.words_of(last)) is not none
}

// Where a sentence's last question mark is, if it begins with a verb such as "is". Words may
// follow, since `split` doesn't cut "**Is it new?** Yes" in two.
fn question_end(words: [Text]) -> Size? {
  if not vocabulary.question_verbs.has(try words.first()) { return none }
  words.find_last_where(word => word == "?")
}

// Reads a text that's just one version, which may follow the library's name.
pub fn whole_version(text: Str, library: Str) -> Version? {
  var words = vocabulary.words_of(text)
  number = try words.pop()
  if words.is_empty() or words == vocabulary.words_of(library) {
    Version.parse(number)
  } else {
    none
  }
}

// Reads a text that's just one platform. The facts are that platform, and then any version of it.
pub fn whole_platform(text: Str) -> List<Fact>? {
  [:facts(facts)] = terms_of(vocabulary.fields_of(text), []) else return none
  if facts.first()?.kind == :platform { facts } else { none }
}

type Term =
  | agreement
  | persistence
  | courtesy
  | thanks
  | doubt
  | asking
  | filler
  | pause
  | facts(List<Fact>)
  | unknown

type Tone = agreeing | doubting

fn tones_of(clauses: [[Term]]) -> List<Tone?> {
  var tones = clauses.map(tone_of), is_asked = false
  for at, clause in reverse clauses {
    if is_asked { tones[at] = :doubting }

    // A clause that says nothing itself carries on the one before, as in "Same on iOS, guys?"
    is_asked = (is_asked or clause.last() == :asking)
      and clause.all(term => term is :asking | :filler | :facts(_))
  }

  tones
}

fn tone_of(clause: [Term]) -> Tone? {
  if clause.any(term => term is :doubt | :asking) { return :doubting }
  if clause.any(term => term is :agreement | :persistence) { :agreeing } else { none }
}

fn terms_of(fields: [List<Text>], library: [Text]) -> List<Term> {
  claim every term in result {
    if term is :facts(facts) { are_textual(facts) }
  }

  words = fields.flat_map(field => copy field)
  left_in_field = fields.flat_map(field => List.filled_by(field.size, at => field.size - at))

  // A question is one clause, so its mark puts all of it in doubt.
  first_pause = question_end(words) else 0

  var terms = List<Term>(), at = 0, is_thanking = false
  while at < words.size {
    (term, size) =
      first_term(words[at..], left_in_field[at], library, follows_unknown: terms.last() == :unknown)
    if is_thanking and words[at] == "for" {
      terms.push(:doubt)
    } else {
      terms.push(if term is :pause and at < first_pause { :filler } else { term })
    }

    if words[at] == "?" and at >= first_pause { terms.push(:pause) }

    is_thanking = term is :thanks or (is_thanking and term is :filler | :pause)
    at += size
  }

  terms
}

// Returns the term that `words` begins with, and how many words it takes. The first `in_field` of
// them are in one field. A platform's number may be in the next, as in "Safari (17.2)".
fn first_term(
  words: [Text],
  in_field: Int,
  library: [Text],
  follows_unknown: Bool,
) -> (Term, Size) {
  require 1 <= in_field <= words.size
  claim if result.0 is :facts(facts) { are_textual(facts) }

  if not library.is_empty() and words.first_items(library.size) == library {
    return (:filler, library.size)
  }

  if Version.parse(words[0]) is some(version) {
    fact = report(:version, version.name())
    return (
      :facts([if is_our_version(words, follows_unknown) { fact } else { fact.as_mention() }]),
      1,
    )
  }

  (meaning, size) = vocabulary.look_up(words[..in_field])
  term: Term = match meaning {
    some(:platform(name)) => {
      platform = report(:platform, name)
      number_at = if words.get(size) == "version" { size + 1 } else { size }
      if words.get(number_at) is some(next) and platform_version(next) is some(number) {
        return (:facts([platform, report(:platform_version, "{name} {number}")]), number_at + 1)
      }

      :facts([platform])
    }
    some(:agreement) => :agreement
    some(:persistence) => :persistence
    some(:courtesy) => :courtesy
    some(:thanks) => :thanks
    some(:doubt) => :doubt
    some(:asking) => :asking
    some(:filler) => :filler
    some(:pause) => :pause
    none => :unknown
  }

  (term, size)
}

fn report(kind: Kind, name: Str) -> Fact { Fact { kind, name, stance: :reported } }

// Whether the version that `words` begins with is surely the library's. It may be another
// package's, as in "webpack 5.88.0", or an amount, as in "for 2.5 seconds".
fn is_our_version(words: [Text], follows_unknown: Bool) -> Bool {
  require not words.is_empty()

  is_amount =
    words[0].to_float() is not none and words.size > 1 and vocabulary.look_up(words[1..]).0 is none
  not follows_unknown and not is_amount
}

// Reads the number after a platform's name. Zeros at its end are dropped, so 17.0 is 17.
fn platform_version(word: Str) -> Text? {
  if word.has('-') { return Version.parse(word)?.name() }
  if word.size > 64 { return none }

  var numbers = word.trim_prefix("v").split('.').list()
  if numbers.any(digits => digits.to_u64() is none) { return none }
  while numbers.size > 1 and numbers.last()?.to_u64() == 0 { _ = numbers.pop() }

  numbers.join(".")
}
