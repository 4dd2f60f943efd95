// Decides which parts of a sentence ask. Those only mention their facts, and don't agree.
// - A clause asks if it has a question mark, or a phrase such as "is it". A question mark ends it.
// - A sentence that begins with a verb such as "is" is one clause up to its last question mark.
// vocabulary.stet lists those phrases and verbs.
import ./phrases { Phrasing, Term }
import ./sentences
import ./vocabulary

// A sentence's terms, with a pause after each question, and none inside one that begins with a
// verb.
pub fn with_clause_ends(take sentence: Phrasing) -> List<Term> {
  claim every term in result {
    if term is :facts(_) {
      any phrase in (old sentence).phrases { phrase.term == term }
    }
  }

  Phrasing { words, phrases } = take sentence
  first_clause_end = verb_question_end(words) else 0

  var terms = List<Term>()
  for phrase in take phrases {
    is_inside = phrase.start < first_clause_end
    is_mark = words[phrase.start] == "?"
    terms.push(if is_inside and phrase.term is :pause { :filler } else { take phrase.term })
    if is_mark and not is_inside { terms.push(:pause) }
  }

  terms
}

// For each of a sentence's clauses, whether it asks.
pub fn which_ask(clauses: [[Term]]) -> List<Bool> {
  var asked = clauses.map(clause => clause.has(:asking)), reaches_back = false
  for at, clause in reverse clauses {
    if reaches_back { asked[at] = true }

    // A clause that says nothing itself carries on the one before, as in "Same on iOS, guys?"
    reaches_back = (reaches_back or clause.last() == :asking)
      and clause.all(term => term is :asking | :filler | :facts(_))
  }

  asked
}

// What follows a plain question is its answer, as in a template's "**Which browser?** Safari".
pub fn is_answered_next(clause: [Term]) -> Bool {
  clause.last() == :asking and not clause.has(:doubt)
}

// What's left of a line to read as sentences, given the text `before` and `after` its error. An
// error that runs to the line's end takes any question mark with it. So a question that begins with
// a verb, such as "Does Chrome throw TypeError: x?", gets its mark back.
pub fn without_error(line: Str, before: Str, after: Str) -> Text {
  has_lost_mark = after.is_empty() and line.trim().ends_with("?")
  if has_lost_mark and ends_in_verb_question("{before}?") {
    "{before}?"
  } else {
    "{before}{after.trim()}"
  }
}

fn ends_in_verb_question(line: Str) -> Bool {
  sentences.split(line).last() is some(last)
    and verb_question_end(vocabulary.words_of(last)) is not none
}

// Where a sentence's last question mark is, if it begins with a verb such as "is". Words may
// follow, since `sentences.split` doesn't cut "**Is it new?** Yes" in two.
fn verb_question_end(words: [Text]) -> Size? {
  if not vocabulary.question_verbs.has(try words.first()) { return none }
  words.find_last_where(word => word == "?")
}
