// The changes by which a maintainer overrules the service: unfolding a comment, and correcting how
// it was read.
import error
import ../fact { Fact }
import ../folding
import ../invariants { adds_something, has_right_news, is_notified }
import ../state { Comment, CommentId, Comments, Correction, Notification, Person, Reading, State }
import ./notifications
import ./promotions { gains, inherits, tells_of_promotion }

pub fn unfold(edit state: State, id: CommentId) {
  claim succeeds == ((old state).comments.row(id) is not none)
  claim if succeeds { state.comments.row(id)?.is_unfolded == true }
  claim if has_right_news(old state) { has_right_news(state) }

  if not state.comments.update(id, comment => { comment.is_unfolded = true }) {
    fail error.not_found()
  }
}

// Gives a comment another reading. To take a correction back, give it its first.
pub fn correct(edit state: State, id: CommentId, reading: Reading, by: Person, now: Moment) {
  claim succeeds == ((old state).comments.row(id) is not none)
  claim state.comments.differs_only_at(old state.comments, id)
  claim identical(state.contents, old state.contents)

  // The comment gets the reading, and keeps its first. If it's read so already, nothing changes.
  spec is_change =
    (old state).comments.row(id) is some(saved) and not says_the_same(saved.reading(), reading)
  claim if not is_change { identical(state, old state) }
  claim if is_change and (old state).comments.row(id) is some(before) {
    state.comments.row(id) is some(after) and is_corrected(before, after, reading, by, now)
  }

  // Its own notifications go, and so do those of the comments that no longer add anything.
  spec last = old state.last_notification
  claim if is_change and has_right_news(old state) {
    every number: Int {
      if number <= last {
        state.notifications.row(number)
          == if (old state).notifications.row(number) is some(news)
              and news.comment != id
              and adds_something(state.comments, news.comment) {
                some(news)
              } else {
                none
              }
      }
    }
  }

  // It gets a new one if it adds something. After that come the promotions, one for each heir.
  claim if is_change and adds_something(state.comments, id) {
    state.notifications.row(last + 1) is some(news)
      and tells_of_correction(state.comments, id, by, news)
  }

  claim if is_change {
    first_promotion = if adds_something(state.comments, id) { last + 2 } else { last + 1 }
    every number in first_promotion..state.last_notification + 1 {
      state.notifications.row(number) is some(news)
        and tells_of_promotion(old state.comments, state.comments, news)
        and news.comment != id
    }
  }

  claim every heir: CommentId {
    every fact: Fact {
      if gains(old state.comments, state.comments, heir, fact) {
        any number: Int {
          last < number <= state.last_notification
            and state.notifications.row(number)?.comment == heir
        }
      }
    }
  }

  claim every j in last + 1..state.last_notification + 1 {
    every i in last + 1..j {
      state.notifications.row(i)?.comment != state.notifications.row(j)?.comment
    }
  }

  claim if has_right_news(old state) { has_right_news(state) }

  was = error.found(state.comments.get(id))
  if reading.is_same_as(was.reading()) { return }

  comment = read_as(was, reading, by, now)
  overtaken = promotions.overtaken(state.comments, id, comment.facts)
  state.comments.put(id, comment)

  prove every heir: CommentId {
    every fact: Fact {
      inherits(state.comments, id, was.facts, heir, fact)
        == gains(old state.comments, state.comments, heir, fact)
    }
  }

  // No other comment can have stopped adding something, so the rest of the thread needn't be read.
  prove every other: CommentId {
    if other != id
        and adds_something(old state.comments, other)
        and not adds_something(state.comments, other) {
      overtaken.has(other)
    }
  }

  notifications.withdraw_stale(edit state, overtaken)
  notifications.withdraw(edit state, id)
  notifications.notify_if_news(edit state, id, comment, :corrected, now, corrected_by: by.id)

  prove if has_right_news(old state) {
    every other: CommentId {
      is_notified(state, other)
        == (adds_something(state.comments, other)
          and (other == id or adds_something(old state.comments, other)))
    }
  }

  spec before_heirs = state
  heirs = promotions.heirs(state.comments, id, was.facts)
  prove every heir in heirs {
    heir.id != id and gains(old state.comments, state.comments, heir.id, heir.facts[0])
  }

  notifications.notify_of_heirs(edit state, heirs, now)

  prove every other: CommentId {
    is_notified(state, other)
      == (is_notified(before_heirs, other)
        or any fact: Fact { gains(old state.comments, state.comments, other, fact) })
  }
}

spec fn says_the_same(one: Reading, other: Reading) -> Bool {
  one.agrees == other.agrees
    and one.has_prose == other.has_prose
    and every fact: Fact { one.facts.has(fact) == other.facts.has(fact) }
}

// Whether `after` is `before` with another reading. If that's its first, no sign is left that it
// was ever corrected.
spec fn is_corrected(
  before: Comment,
  after: Comment,
  reading: Reading,
  by: Person,
  now: Moment,
) -> Bool {
  first = before.correction?.first else before.reading()
  if says_the_same(reading, first) {
    after == Comment {
      ..before,
      facts: first.facts,
      agrees: first.agrees,
      has_prose: first.has_prose,
      correction: none,
    }
  } else {
    after == Comment {
      ..before,
      facts: reading.facts,
      agrees: reading.agrees,
      has_prose: reading.has_prose,
      correction: Correction { by, at: now, first },
    }
  }
}

spec fn tells_of_correction(
  comments: Comments,
  id: CommentId,
  by: Person,
  news: Notification,
) -> Bool {
  news.comment == id
    and news.cause is :corrected
    and news.corrected_by == by.id
    and comments.row(id) is some(comment)
    and every fact: Fact {
      news.new_facts.has(fact)
        == (comment.facts.has(fact) and folding.is_unseen(comments, id, fact))
    }
}

fn read_as(comment: Comment, reading: Reading, by: Person, now: Moment) -> Comment {
  claim is_corrected(comment, result, reading, by, now)

  first = comment.first_reading()
  is_restored = reading.is_same_as(first)
  Reading { facts, agrees, has_prose } = if is_restored { first } else { reading }
  correction = if is_restored { none } else { some(Correction { by, at: now, first }) }
  Comment { ..comment, facts, agrees, has_prose, correction }
}
