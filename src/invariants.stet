// What's true of all the stored data at once. It's true of a new server, and `State.rules` has
// every change prove that it stays true.
import ./folding
import ./repeats
import ./state { Comment, CommentId, Comments, State }

pub proof fn hold_at_the_start() { claim is_numbered(State {}) and has_right_news(State {}) }

// Whether no comment's number is above its issue's `last_comment`.
pub spec fn is_numbered(state: State) -> Bool {
  every id: CommentId {
    if state.comments.row(id) is not none {
      state.issues.row(id.0) is some(issue) and id.1 <= issue.last_comment
    }
  }
}

// Whether each new comment has a higher number than all those that its thread already had. That's
// why a lower number can stand for "earlier" in the claims on folding.
pub spec fn adds_at_the_end(before: State, after: State) -> Bool {
  every new: CommentId {
    every other: CommentId {
      if before.comments.row(new) is none
          and after.comments.row(new) is not none
          and before.comments.row(other) is not none
          and other.0 == new.0 {
        other.1 < new.1
      }
    }
  }
}

// Whether each new repeat is a member's reply, and names a comment that its own thread already had,
// with the same author and the same body.
pub spec fn has_true_repeats(before: State, after: State) -> Bool {
  every id: CommentId {
    if before.comments.row(id) is none
        and after.comments.row(id) is some(comment)
        and comment.repeats is some(number) {
      comment.origin is :member
        and after.contents.row(id) is some(content)
        and repeats.is_match(before, (id.0, number), comment.author, content.body)
    }
  }
}

// Whether each new orphan is a repeat that has just lost an earlier comment of its own thread, with
// the same author and the same body.
pub spec fn has_true_orphans(before: State, after: State) -> Bool {
  every id: CommentId {
    if after.comments.row(id) is some(comment)
        and comment.is_orphan
        and before.comments.row(id)?.is_orphan != true {
      comment.repeats is not none and any gone: CommentId {
        after.comments.row(gone) is none and repeats.is_earlier_copy(before, gone, id)
      }
    }
  }
}

// Whether the comments that have a notification are just those that add something.
pub spec fn has_right_news(state: State) -> Bool {
  every id: CommentId { is_notified(state, id) == adds_something(state.comments, id) }
}

pub spec fn is_notified(state: State, id: CommentId) -> Bool {
  any number: Int { state.notifications.row(number)?.comment == id }
}

pub spec fn adds_something(comments: Comments, id: CommentId) -> Bool {
  comments.row(id) is some(comment)
    and (comment.origin is :opening
      or prose_counts(comment)
      or any fact in comment.facts { folding.is_unseen(comments, id, fact) })
}

pub spec fn prose_counts(comment: Comment) -> Bool {
  comment.has_prose and (comment.repeats is none or comment.is_orphan)
}

// Adding a comment at the end of its thread doesn't change what the others add.
pub proof fn last_takes_nothing(before: Comments, after: Comments, id: CommentId) {
  require every other: CommentId { other == id or after.row(other) == before.row(other) }
  require every other: CommentId {
    if other.0 == id.0 and other.1 >= id.1 { before.row(other) is none }
  }

  claim every other: CommentId {
    other == id or adds_something(after, other) == adds_something(before, other)
  }
}
