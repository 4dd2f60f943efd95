// Works out which comments are promoted when an earlier one is deleted or corrected. A comment is
// promoted if that leaves it as the first with one of its facts, or as the first copy of its prose.
import ../fact { Fact }
import ../folding { first_with, is_unseen }
import ../invariants { prose_counts }
import ../state { CommentId, Comments, Notification }

// A comment that's promoted, and the facts that it gains. An heir to prose may gain none.
pub data Heir { id: CommentId, facts: List<Fact> }

// The comments that are promoted, in the thread's order, now that the one at `id` has been deleted
// or corrected. `former_facts` are those that it had, and `prose_heir` is the repeat, if any, whose
// prose now counts in its place.
pub fn heirs(
  comments: Comments,
  id: CommentId,
  former_facts: [Fact],
  prose_heir: CommentId? = none,
) -> List<Heir> {
  claim every heir in result {
    (heir.id == prose_heir or not heir.facts.is_empty()) and every fact: Fact {
      heir.facts.has(fact) == inherits(comments, id, former_facts, heir.id, fact)
    }
  }

  claim every later: CommentId {
    if later == prose_heir or any fact: Fact { inherits(comments, id, former_facts, later, fact) } {
      any heir in result { heir.id == later }
    }
  }

  claim every j in 0..result.size {
    every i in 0..j { result[i].id != result[j].id }
  }

  var gained = inherited_facts(comments, id, former_facts)
  if prose_heir is some(repeat) and not gained.has(repeat) { gained[repeat] = [] }
  gained.map((later, facts) => Heir { id: later, facts }).sorted_by(heir => heir.id)
}

// The later comments that will stop being the first with a fact once the one at `id` is given these
// facts. They're the ones that would inherit a fact if it had them, and were then deleted.
pub fn overtaken(comments: Comments, id: CommentId, facts: [Fact]) -> List<CommentId> {
  claim every later: CommentId {
    result.has(later) == any fact: Fact { inherits(comments, id, facts, later, fact) }
  }

  inherited_facts(comments, id, facts).keys()
}

// For each later comment, the facts that it takes over from one at `id` that had `former_facts`.
fn inherited_facts(
  comments: Comments,
  id: CommentId,
  former_facts: [Fact],
) -> Map<CommentId, List<Fact>> {
  claim every _, facts in result { not facts.is_empty() }
  claim every later: CommentId {
    every fact: Fact {
      is_listed(result, later, fact) == inherits(comments, id, former_facts, later, fact)
    }
  }

  lost = Set.of(former_facts + former_facts.map(Fact.as_mention)).keys()
  prove every fact: Fact {
    lost.has(fact) == former_facts.any(own => own == fact or own.as_mention() == fact)
  }

  var gained = Map<CommentId, List<Fact>>()
  for at, fact in lost {
    invariant every later: CommentId {
      every other: Fact {
        is_listed(gained, later, other)
          == (lost[..at].has(other) and inherits(comments, id, former_facts, later, other))
      }
    }

    first = first_with(comments, id.0, fact) else continue
    next = comments.get(first) else panic("the index has just found it")

    // A comment that reports a fact gains nothing by becoming its first mention too.
    if first.1 > id.1 and next.facts.has(fact) { gained.get_or_insert(first, []).push(fact) }
  }

  gained
}

spec fn is_listed(gained: Map<CommentId, List<Fact>>, id: CommentId, fact: Fact) -> Bool {
  gained.get(id) is some(facts) and facts.has(fact)
}

// Whether `later` comes after `id`, and is the first with a fact that `former_facts` contains too.
pub spec fn inherits(
  comments: Comments,
  id: CommentId,
  former_facts: [Fact],
  later: CommentId,
  fact: Fact,
) -> Bool {
  later.0 == id.0
    and later.1 > id.1
    and former_facts.any(own => own == fact or own.as_mention() == fact)
    and comments.row(later) is some(comment)
    and comment.facts.has(fact)
    and is_unseen(comments, later, fact)
}

// The rest of this file says what a promotion is, by comparing the comments before and after a
// change. The claims on deleting and correcting hold the code above to it.

pub spec fn is_promoted(before: Comments, after: Comments, id: CommentId) -> Bool {
  gains_prose(before, after, id) or any fact: Fact { gains(before, after, id, fact) }
}

// Whether a change has left a comment as the first with one of its facts.
pub spec fn gains(before: Comments, after: Comments, id: CommentId, fact: Fact) -> Bool {
  after.row(id) is some(comment)
    and comment.facts.has(fact)
    and is_unseen(after, id, fact)
    and not is_unseen(before, id, fact)
}

// Whether a change has made a repeat's prose count.
pub spec fn gains_prose(before: Comments, after: Comments, id: CommentId) -> Bool {
  before.row(id) is some(was)
    and after.row(id) is some(now)
    and not prose_counts(was)
    and prose_counts(now)
}

pub spec fn tells_of_promotion(before: Comments, after: Comments, news: Notification) -> Bool {
  news.cause is :promoted
    and (not news.new_facts.is_empty() or gains_prose(before, after, news.comment))
    and every fact: Fact {
      news.new_facts.has(fact) == gains(before, after, news.comment, fact)
    }
}
