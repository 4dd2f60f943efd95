// Decides which comments are folded. That's never stored. It's worked out from the comments that
// exist now, so folding can't lose one, and deleting one can't leave another wrongly folded.
import ./fact { Fact }
import ./invariants { prose_counts }
import ./state { Comment, CommentId, Comments }

// Whether a comment contains a fact. A report counts as a mention too, but not the other way round.
pub spec fn contains(comments: Comments, id: CommentId, fact: Fact) -> Bool {
  comments.row(id) is some(comment) and any own in comment.facts {
    own.kind == fact.kind
      and own.name == fact.name
      and (own.stance is :reported or fact.stance is :mentioned)
  }
}

// Whether no earlier comment of the same thread contains a fact.
pub spec fn is_unseen(comments: Comments, id: CommentId, fact: Fact) -> Bool {
  every earlier: CommentId {
    if earlier.0 == id.0 and earlier.1 < id.1 { not contains(comments, earlier, fact) }
  }
}

// Whether a change has left a comment as the first with one of its facts. That's a promotion.
pub spec fn gains(before: Comments, after: Comments, id: CommentId, fact: Fact) -> Bool {
  after.row(id) is some(comment)
    and comment.facts.has(fact)
    and is_unseen(after, id, fact)
    and not is_unseen(before, id, fact)
}

// Whether a change has made a repeat's prose count. That's a promotion too.
pub spec fn gains_prose(before: Comments, after: Comments, id: CommentId) -> Bool {
  before.row(id) is some(was)
    and after.row(id) is some(now)
    and not prose_counts(was)
    and prose_counts(now)
}

// The first comment of a thread that contains a fact.
pub fn first_with(comments: Comments, issue: Int, fact: Fact) -> CommentId? {
  claim if result is some(first) { first.0 == issue and contains(comments, first, fact) }
  claim every id: CommentId {
    if id.0 == issue and contains(comments, id, fact) { result is some(first) and first.1 <= id.1 }
  }

  comments.all_with_key(it => it.fact, fact.key_in(issue)).limit(1).keys().first()
}

fn is_new(comments: Comments, id: CommentId, fact: Fact) -> Bool {
  claim result == is_unseen(comments, id, fact)

  not (first_with(comments, id.0, fact) is some(first) and first.1 < id.1)
}

// The facts that a comment is the first in its thread to contain.
pub fn new_facts(comments: Comments, id: CommentId, comment: Comment) -> List<Fact> {
  claim every fact: Fact {
    result.has(fact) == (comment.facts.has(fact) and is_unseen(comments, id, fact))
  }

  comment.facts.filter(fact => is_new(comments, id, fact))
}

// Whether a comment adds something, which is when maintainers hear of it.
pub fn is_news(comments: Comments, id: CommentId, comment: Comment) -> Bool {
  claim if comments.row(id) == comment { result == invariants.adds_something(comments, id) }

  comment.origin is :opening
    or comment.has_new_prose()
    or comment.facts.any(fact => is_new(comments, id, fact))
}

// Whether `heir` came after `deleted`, and is the first with a fact that they both had.
pub spec fn inherits(
  comments: Comments,
  id: CommentId,
  deleted: Comment,
  heir: CommentId,
  fact: Fact,
) -> Bool {
  heir.0 == id.0
    and heir.1 > id.1
    and deleted.facts.any(own => own == fact or own.as_mention() == fact)
    and comments.row(heir) is some(comment)
    and comment.facts.has(fact)
    and is_unseen(comments, heir, fact)
}

// The comments that have become the first with a fact now that `deleted` is gone from `id`, or has
// been corrected, in the thread's order, each with those facts.
pub fn heirs(comments: Comments, id: CommentId, deleted: Comment) -> List<(CommentId, List<Fact>)> {
  claim every entry in result {
    not entry.1.is_empty() and every fact: Fact {
      entry.1.has(fact) == inherits(comments, id, deleted, entry.0, fact)
    }
  }

  claim every heir: CommentId {
    every fact: Fact {
      if inherits(comments, id, deleted, heir, fact) {
        any entry in result { entry.0 == heir }
      }
    }
  }

  claim every j in 0..result.size {
    every i in 0..j { result[i].0 != result[j].0 }
  }

  lost = Set.of(deleted.facts + deleted.facts.map(Fact.as_mention)).keys()
  prove every fact: Fact {
    lost.has(fact) == deleted.facts.any(own => own == fact or own.as_mention() == fact)
  }

  var gained = Map<CommentId, List<Fact>>()
  for at, fact in lost {
    invariant every _, facts in gained { not facts.is_empty() }
    invariant every heir: CommentId {
      every other: Fact {
        is_listed(gained, heir, other)
          == (lost[..at].has(other) and inherits(comments, id, deleted, heir, other))
      }
    }

    first = first_with(comments, id.0, fact) else continue
    next = comments.get(first) else panic("the index has just found it")

    // A comment that reports a fact gains nothing by becoming its first mention too.
    if first.1 > id.1 and next.facts.has(fact) { gained.get_or_insert(first, []).push(fact) }
  }

  gained.map((heir, facts) => (heir, facts)).sorted_by(((heir, _)) => heir)
}

// The later comments that will stop being the first with a fact once `corrected` is saved at `id`.
// They're the ones that would inherit a fact if it were there, and were then deleted.
pub fn overtaken(comments: Comments, id: CommentId, corrected: Comment) -> List<CommentId> {
  claim every later: CommentId {
    result.has(later) == any fact: Fact { inherits(comments, id, corrected, later, fact) }
  }

  heirs(comments, id, corrected).map(((later, _)) => later)
}

spec fn is_listed(gained: Map<CommentId, List<Fact>>, heir: CommentId, fact: Fact) -> Bool {
  gained.get(heir) is some(facts) and facts.has(fact)
}

// Why a comment is shown. The first that applies is given.
pub type Reason = opening | new_facts | prose | maintainer | unfolded

// Returns none if the comment is folded.
pub fn reason_shown(comments: Comments, id: CommentId, comment: Comment) -> Reason? {
  // A comment with an unseen fact is never folded.
  claim every fact in comment.facts {
    if is_unseen(comments, id, fact) { result is not none }
  }

  // Nor is one whose prose counts, or that a maintainer has unfolded.
  claim if prose_counts(comment) or comment.is_unfolded { result is not none }

  // A member's other replies are all folded.
  claim if comment.origin is :member and result is not none {
    prose_counts(comment)
      or comment.is_unfolded
      or any fact in comment.facts { is_unseen(comments, id, fact) }
  }

  if comment.origin is :opening { return :opening }
  if comment.facts.any(fact => is_new(comments, id, fact)) { return :new_facts }
  if comment.has_new_prose() { return :prose }
  if comment.origin is :maintainer { return :maintainer }
  if comment.is_unfolded { return :unfolded }
  none
}

pub fn is_folded(comments: Comments, id: CommentId, comment: Comment) -> Bool {
  claim result
    == (comment.origin is :member
      and not prose_counts(comment)
      and not comment.is_unfolded
      and every fact in comment.facts { not is_unseen(comments, id, fact) })

  reason_shown(comments, id, comment) is none
}
