// Deletes a comment, and promotes those that it leaves as the first with a fact or with its prose.
import error
import ../fact { Fact }
import ../folding
import ../invariants { has_right_news, is_notified }
import ../repeats
import ../state { Comment, CommentId, Comments, State }
import ./notifications
import ./promotions { gains, gains_prose, inherits, is_promoted, tells_of_promotion }

pub fn delete(edit state: State, id: CommentId, now: Moment) {
  claim succeeds == ((old state).comments.row(id) is not none)
  claim state.comments.row(id) is none

  // Nothing changes in any other comment, except that a later copy of this one may be orphaned.
  claim every other: CommentId {
    other == id
      or state.comments.row(other) == (old state).comments.row(other)
      or (repeats.is_earlier_copy(old state, id, other)
        and is_orphaned((old state).comments.row(other), state.comments.row(other)))
  }

  // A comment that came second to this one with a fact is now first, and so it's shown.
  claim every next: CommentId {
    every fact: Fact {
      if is_next_with(old state.comments, id, next, fact) {
        folding.is_unseen(state.comments, next, fact)
      }
    }
  }

  // Each comment that's promoted gets one new notification, which lists the facts that it gained.
  spec last = old state.last_notification
  claim every heir: CommentId {
    if is_promoted(old state.comments, state.comments, heir) {
      any number: Int {
        last < number <= state.last_notification
          and state.notifications.row(number)?.comment == heir
      }
    }
  }

  claim every j in last + 1..state.last_notification + 1 {
    every i in last + 1..j {
      state.notifications.row(i)?.comment != state.notifications.row(j)?.comment
    }
  }

  // No other comment gets one, and only the deleted comment loses any.
  claim if succeeds {
    every number: Int {
      was = (old state).notifications.row(number)
      kept = if was?.comment == id { none } else { was }
      if last < number <= state.last_notification {
        kept is none
          and state.notifications.row(number) is some(news)
          and tells_of_promotion(old state.comments, state.comments, news)
      } else {
        state.notifications.row(number) == kept
      }
    }
  }

  claim if has_right_news(old state) { has_right_news(state) }

  deleted = error.found(state.comments.get(id))
  content = state.contents.get(id) else panic("every comment has its text")
  state.comments.remove(id)
  state.contents.remove(id)
  notifications.withdraw(edit state, id)
  prose_heir = repeats.orphan_next_copy(edit state, id, deleted.author, content.body)

  prove every heir: CommentId {
    every fact: Fact {
      inherits(state.comments, id, deleted.facts, heir, fact)
        == gains(old state.comments, state.comments, heir, fact)
    }
  }

  prove every other: CommentId {
    gains_prose(old state.comments, state.comments, other) == (prose_heir == other)
  }

  heirs = promotions.heirs(state.comments, id, deleted.facts, prose_heir)
  prove every heir in heirs {
    prose_heir == heir.id or gains(old state.comments, state.comments, heir.id, heir.facts[0])
  }

  notifications.notify_of_heirs(edit state, heirs, now)

  prove every other: CommentId {
    is_notified(state, other)
      == ((other != id and is_notified(old state, other))
        or is_promoted(old state.comments, state.comments, other))
  }
}

spec fn is_orphaned(before: Comment?, after: Comment?) -> Bool {
  before is some(repeat)
    and repeat.repeats is not none
    and after == Comment { ..repeat, is_orphan: true }
}

// Whether no comment before `next` contains a fact, unless it's `first`.
spec fn is_next_with(comments: Comments, first: CommentId, next: CommentId, fact: Fact) -> Bool {
  every earlier: CommentId {
    if earlier.0 == next.0 and earlier.1 < next.1 and folding.contains(comments, earlier, fact) {
      earlier == first
    }
  }
}
