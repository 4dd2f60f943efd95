// Reads one sentence of a comment: whether it's stock, and which facts it states.
import ../fact { Fact, are_textual }
import ./phrases { Term }
import ./questions
import ./vocabulary

// A stock sentence says nothing beyond its agreement and the facts that it reports. `persists`
// is true if it agrees with a word such as "still".
pub data Sentence { is_stock: Bool, agrees: Bool, persists: Bool, facts: List<Fact> }

// Splits a line after each full stop, "!" or "?" that a space follows.
pub fn split(line: Str) -> List<Str> {
  var sentences = List<Str>(), start = 0
  for at in 1..line.size {
    if line[at] == ' ' and line[at - 1] is '.' | '!' | '?' {
      sentences.push(line[start..at].trim())
      start = at
    }
  }

  sentences.push(line[start..].trim())
  sentences.filter(sentence => not sentence.is_empty())
}

// `library` is the name of the library that the threads are about, or "" if that isn't known.
pub fn read(text: Str, library: Str) -> Sentence {
  claim are_textual(result.facts)

  terms = questions.with_clause_ends(phrases.phrases_of(text, vocabulary.words_of(library)))
  clauses = terms.split_where(term => term is :pause).list()
  asked = questions.which_ask(clauses)
  tones = List.filled_by(clauses.size, at => tone_of(clauses[at], asked[at]))

  // A clause with no tone takes the last one, as in "works on Chrome, Firefox and Safari". At the
  // start it takes the next, as in "on Chrome, it works".
  var facts = List<Fact>(), tone = tones.filter_map(own => own).first() else Tone.agreeing
  var persists = false
  for at, clause in clauses {
    invariant are_textual(facts)

    tone = tones[at] else tone
    if tone is :agreeing and clause.has(:persistence) { persists = true }
    for term in clause {
      :facts(named) = term else continue
      facts += named.map(fact => if tone is :doubting { fact.as_mention() } else { fact })
    }

    if questions.is_answered_next(clause) { tone = :agreeing }
  }

  is_stock = not terms.any(term => term is :unknown | :doubt)
    and terms.any(term => term is :agreement | :persistence | :courtesy | :thanks | :facts(_))
    and facts.all(fact => fact.stance is :reported)

  Sentence { is_stock, agrees: tones.has(:agreeing), persists, facts }
}

type Tone = agreeing | doubting

// Returns none if the clause doesn't itself say whether its writer has the bug.
fn tone_of(clause: [Term], is_asked: Bool) -> Tone? {
  if is_asked or clause.has(:doubt) { return :doubting }
  if clause.any(term => term is :agreement | :persistence) { :agreeing } else { none }
}
