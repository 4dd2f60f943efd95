// Decides which comments are folded. That's never stored. It's worked out from the comments that
// exist now, so folding can't lose one, and deleting one can't leave another wrongly folded.
import ./fact { Fact }
import ./invariants { prose_counts }
import ./state { Comment, CommentId, Comments }

// Whether a comment contains a fact. A report counts as a mention too, but not the other way round.
pub spec fn contains(comments: Comments, id: CommentId, fact: Fact) -> Bool {
  comments.row(id) is some(comment) and any own in comment.facts {
    own.kind == fact.kind
      and own.name == fact.name
      and (own.stance is :reported or fact.stance is :mentioned)
  }
}

// Whether no earlier comment of the same thread contains a fact.
pub spec fn is_unseen(comments: Comments, id: CommentId, fact: Fact) -> Bool {
  every earlier: CommentId {
    if earlier.0 == id.0 and earlier.1 < id.1 { not contains(comments, earlier, fact) }
  }
}

// The first comment of a thread that contains a fact.
pub fn first_with(comments: Comments, issue: Int, fact: Fact) -> CommentId? {
  claim if result is some(first) { first.0 == issue and contains(comments, first, fact) }
  claim every id: CommentId {
    if id.0 == issue and contains(comments, id, fact) { result is some(first) and first.1 <= id.1 }
  }

  comments.all_with_key(it => it.fact, fact.key_in(issue)).limit(1).keys().first()
}

fn is_new(comments: Comments, id: CommentId, fact: Fact) -> Bool {
  claim result == is_unseen(comments, id, fact)

  not (first_with(comments, id.0, fact) is some(first) and first.1 < id.1)
}

// The facts that a comment is the first in its thread to contain.
pub fn new_facts(comments: Comments, id: CommentId, comment: Comment) -> List<Fact> {
  claim every fact: Fact {
    result.has(fact) == (comment.facts.has(fact) and is_unseen(comments, id, fact))
  }

  comment.facts.filter(fact => is_new(comments, id, fact))
}

// Whether a comment adds something, which is when maintainers hear of it.
pub fn is_news(comments: Comments, id: CommentId, comment: Comment) -> Bool {
  claim if comments.row(id) == comment { result == invariants.adds_something(comments, id) }

  comment.origin is :opening
    or comment.has_new_prose()
    or comment.facts.any(fact => is_new(comments, id, fact))
}

// Why a comment is shown. The first that applies is given.
pub type Reason = opening | new_facts | prose | maintainer | unfolded

// Returns none if the comment is folded.
pub fn reason_shown(comments: Comments, id: CommentId, comment: Comment) -> Reason? {
  // A comment with an unseen fact is never folded.
  claim every fact in comment.facts {
    if is_unseen(comments, id, fact) { result is not none }
  }

  // Nor is one whose prose counts, or that a maintainer has unfolded.
  claim if prose_counts(comment) or comment.is_unfolded { result is not none }

  // A member's other replies are all folded.
  claim if comment.origin is :member and result is not none {
    prose_counts(comment)
      or comment.is_unfolded
      or any fact in comment.facts { is_unseen(comments, id, fact) }
  }

  if comment.origin is :opening { return :opening }
  if comment.facts.any(fact => is_new(comments, id, fact)) { return :new_facts }
  if comment.has_new_prose() { return :prose }
  if comment.origin is :maintainer { return :maintainer }
  if comment.is_unfolded { return :unfolded }
  none
}

pub fn is_folded(comments: Comments, id: CommentId, comment: Comment) -> Bool {
  claim result
    == (comment.origin is :member
      and not prose_counts(comment)
      and not comment.is_unfolded
      and every fact in comment.facts { not is_unseen(comments, id, fact) })

  reason_shown(comments, id, comment) is none
}
