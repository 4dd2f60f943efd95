// The changes that can be made to a thread.
import error
import ./drafts { Draft }
import ./fact { Fact }
import ./folding
import ./invariants { adds_something, has_right_news, is_notified, is_numbered }
import ./quoting
import ./repeats
import ./state {
  Comment, CommentId, Comments, Content, Correction, Issue, Notification, Origin, Person, Reading,
  State, Title,
}
import ./still_broken { may_be_first_report }
import ./threads/notifications
import ./threads/promotions { gains, gains_prose, inherits, is_promoted, tells_of_promotion }

// Returns the new issue's number. The draft is its first comment.
pub fn open(edit state: State, title: Title, draft: Draft, author: Person, now: Moment) -> Int {
  // The issue is a new one, so it has no fix yet, and the draft is saved with just its own facts.
  claim succeeds
    and (old state).issues.row(result) is none
    and state.comments.differs_only_at(old state.comments, (result, 1))
    and state.comments.row((result, 1)) is some(saved)
    and saved.origin is :opening
    and saved.author == author
    and saved.facts == draft.found.facts
    and state.contents.row((result, 1)) == Content { body: draft.body, parts: draft.found.parts }

  number = state.issues.size() + 1
  state.issues.insert(number, Issue { title, author, opened_at: now })
  _ = post(edit state, number, draft, author, :opening, now)
  number
}

pub fn post(
  edit state: State,
  issue_number: Int,
  draft: Draft,
  author: Person,
  origin: Origin,
  now: Moment,
) -> CommentId {
  claim succeeds == ((old state).issues.row(issue_number) is not none)

  // The comment is saved whole, whether or not it's folded, and no other is touched.
  claim if succeeds {
    result.0 == issue_number
      and (old state).comments.row(result) is none
      and state.comments.differs_only_at(old state.comments, result)
      and state.comments.row(result) is some(saved)
      and draft.found.facts.all(fact => saved.facts.has(fact))
      and state.contents.row(result) == Content { body: draft.body, parts: draft.found.parts }
  }

  // Nothing is made up. A stray fact would fold its real first report, and the wrong writer or
  // agreement would put someone in the table.
  spec fixed_in = (old state).issues.row(issue_number)?.fixed_in
  claim if succeeds and state.comments.row(result) is some(saved) {
    saved.author == author
      and saved.origin == origin
      and saved.agrees == draft.found.agrees
      and not saved.is_unfolded
      and not saved.is_orphan
      and every fact in saved.facts {
        draft.found.facts.has(fact) or still_broken.is_due(draft.found, fixed_in, fact)
      }
  }

  // Each supposedly fixed version that it reports gets its `still_broken` fact.
  claim if succeeds and state.comments.row(result) is some(saved) and fixed_in is some(fix) {
    every version in draft.found.facts {
      if still_broken.is_report_since(version, fix) {
        any fact in saved.facts { still_broken.is_fact_for(draft.found, fix, version, fact) }
      }
    }
  }

  // However such a report is worded, it's shown and notified if it may be the first.
  claim if succeeds and state.comments.row(result) is some(saved) and fixed_in is some(fix) {
    every version in draft.found.facts {
      is_repeat = saved.repeats is not none
      if may_be_first_report(
        old state.comments,
        issue_number,
        draft.found,
        is_repeat,
        version,
        fix,
      ) {
        not folding.is_folded(state.comments, result, saved)
          and state.notifications.row(state.last_notification)?.comment == result
      }
    }
  }

  // A mention of `still_broken` counts as prose, and so does a quote from outside the thread. So
  // does "still broken" with no version, while the issue has a fix.
  claim if succeeds and state.comments.row(result) is some(saved) {
    mentions_still_broken = any fact in saved.facts {
      fact.kind is :still_broken and fact.stance is :mentioned
    }

    quotes_outside = not quoting.has_all(old state, issue_number, draft.found.quoted_prose)
    doubts_fix = fixed_in is not none
      and draft.found.stock.persists
      and every fact in draft.found.facts {
        if fact.kind is :version { fact.stance is :mentioned }
      }

    if not draft.found.parts.prose.is_empty()
        or mentions_still_broken
        or quotes_outside
        or doubts_fix {
      saved.has_prose
    } else {
      not saved.has_prose or not draft.found.quoted_prose.is_empty()
    }
  }

  // Nobody else's comment, and none in another thread, makes it a repeat.
  claim invariants.has_true_repeats(old state, state)

  // Maintainers are notified if it adds something, and only then.
  claim if succeeds and state.comments.row(result) is some(saved) {
    if adds_something(state.comments, result) {
      state.last_notification == old state.last_notification + 1
        and (old state).notifications.row(state.last_notification) is none
        and state.notifications.differs_only_at(old state.notifications, state.last_notification)
        and state.notifications.row(state.last_notification) is some(news)
        and news.comment == result
        and news.cause is :posted
        and every fact: Fact {
          news.new_facts.has(fact)
            == (saved.facts.has(fact) and folding.is_unseen(state.comments, result, fact))
        }
    } else {
      identical(state.notifications, old state.notifications)
    }
  }

  // It keeps every other comment's notifications right too.
  claim if is_numbered(old state) and has_right_news(old state) { has_right_news(state) }

  var issue = error.found(state.issues.get(issue_number))
  issue.last_comment += 1
  id = (issue_number, issue.last_comment)
  facts = draft.found.facts + still_broken.facts_at_posting(draft.found, issue.fixed_in)
  comment = Comment {
    author,
    origin,
    posted_at: now,
    facts,
    agrees: draft.found.agrees,
    has_prose: not draft.found.parts.prose.is_empty()
      or still_broken.may_doubt_fix(draft.found, facts, issue.fixed_in)
      or not quoting.is_from_thread(state, issue_number, draft.found.quoted_prose),
    repeats: if origin is :member {
      repeats.first_match(state, issue_number, author, draft.body)
    } else {
      none
    },
  }

  state.issues.put(issue_number, issue)
  state.comments.insert(id, comment)
  state.contents.insert(id, Content { body: draft.body, parts: draft.found.parts })
  notifications.notify_if_news(edit state, id, comment, :posted, now)

  prove if fixed_in is some(fix) {
    every version in draft.found.facts {
      is_repeat = comment.repeats is not none
      if may_be_first_report(
        old state.comments,
        issue_number,
        draft.found,
        is_repeat,
        version,
        fix,
      ) {
        comment.has_new_prose()
          or any fact in comment.facts { folding.is_unseen(state.comments, id, fact) }
      }
    }
  }

  // This ties the step above to the notification. Without it, the proof takes a long search.
  prove if comment.has_new_prose()
      or any fact in comment.facts { folding.is_unseen(state.comments, id, fact) } {
    state.notifications.row(state.last_notification)?.comment == id
  }

  // It comes last in its thread, so it takes no fact from another comment.
  prove if is_numbered(old state) {
    every other: CommentId {
      other == id
        or adds_something(state.comments, other) == adds_something(old state.comments, other)
    }
  } by {
    invariants.last_takes_nothing(old state.comments, state.comments, id)
  }

  prove every other: CommentId {
    other == id or is_notified(state, other) == is_notified(old state, other)
  }

  prove if has_right_news(old state) {
    is_notified(state, id) == adds_something(state.comments, id)
  }

  id
}

pub fn unfold(edit state: State, id: CommentId) {
  claim succeeds == ((old state).comments.row(id) is not none)
  claim if succeeds { state.comments.row(id)?.is_unfolded == true }
  claim if has_right_news(old state) { has_right_news(state) }

  if not state.comments.update(id, comment => { comment.is_unfolded = true }) {
    fail error.not_found()
  }
}

// Gives a comment another reading. To take a correction back, give it its first.
pub fn correct(edit state: State, id: CommentId, reading: Reading, by: Person, now: Moment) {
  claim succeeds == ((old state).comments.row(id) is not none)
  claim state.comments.differs_only_at(old state.comments, id)
  claim identical(state.contents, old state.contents)

  // The comment gets the reading, and keeps its first. If it's read so already, nothing changes.
  spec is_change =
    (old state).comments.row(id) is some(saved) and not says_the_same(saved.reading(), reading)
  claim if not is_change { identical(state, old state) }
  claim if is_change and (old state).comments.row(id) is some(before) {
    state.comments.row(id) is some(after) and is_corrected(before, after, reading, by, now)
  }

  // Its own notifications go, and so do those of the comments that no longer add anything.
  spec last = old state.last_notification
  claim if is_change and has_right_news(old state) {
    every number: Int {
      if number <= last {
        state.notifications.row(number)
          == if (old state).notifications.row(number) is some(news)
              and news.comment != id
              and adds_something(state.comments, news.comment) {
                some(news)
              } else {
                none
              }
      }
    }
  }

  // It gets a new one if it adds something. After that come the promotions, one for each heir.
  claim if is_change and adds_something(state.comments, id) {
    state.notifications.row(last + 1) is some(news)
      and tells_of_correction(state.comments, id, by, news)
  }

  claim if is_change {
    first_promotion = if adds_something(state.comments, id) { last + 2 } else { last + 1 }
    every number in first_promotion..state.last_notification + 1 {
      state.notifications.row(number) is some(news)
        and tells_of_promotion(old state.comments, state.comments, news)
        and news.comment != id
    }
  }

  claim every heir: CommentId {
    every fact: Fact {
      if gains(old state.comments, state.comments, heir, fact) {
        any number: Int {
          last < number <= state.last_notification
            and state.notifications.row(number)?.comment == heir
        }
      }
    }
  }

  claim every j in last + 1..state.last_notification + 1 {
    every i in last + 1..j {
      state.notifications.row(i)?.comment != state.notifications.row(j)?.comment
    }
  }

  claim if has_right_news(old state) { has_right_news(state) }

  was = error.found(state.comments.get(id))
  if reading.is_same_as(was.reading()) { return }

  comment = read_as(was, reading, by, now)
  overtaken = promotions.overtaken(state.comments, id, comment.facts)
  state.comments.put(id, comment)

  prove every heir: CommentId {
    every fact: Fact {
      inherits(state.comments, id, was.facts, heir, fact)
        == gains(old state.comments, state.comments, heir, fact)
    }
  }

  // No other comment can have stopped adding something, so the rest of the thread needn't be read.
  prove every other: CommentId {
    if other != id
        and adds_something(old state.comments, other)
        and not adds_something(state.comments, other) {
      overtaken.has(other)
    }
  }

  notifications.withdraw_stale(edit state, overtaken)
  notifications.withdraw(edit state, id)
  notifications.notify_if_news(edit state, id, comment, :corrected, now, corrected_by: by.id)

  prove if has_right_news(old state) {
    every other: CommentId {
      is_notified(state, other)
        == (adds_something(state.comments, other)
          and (other == id or adds_something(old state.comments, other)))
    }
  }

  spec before_heirs = state
  heirs = promotions.heirs(state.comments, id, was.facts)
  prove every heir in heirs {
    heir.id != id and gains(old state.comments, state.comments, heir.id, heir.facts[0])
  }

  notifications.notify_of_heirs(edit state, heirs, now)

  prove every other: CommentId {
    is_notified(state, other)
      == (is_notified(before_heirs, other)
        or any fact: Fact { gains(old state.comments, state.comments, other, fact) })
  }
}

spec fn says_the_same(one: Reading, other: Reading) -> Bool {
  one.agrees == other.agrees
    and one.has_prose == other.has_prose
    and every fact: Fact { one.facts.has(fact) == other.facts.has(fact) }
}

// Whether `after` is `before` with another reading. If that's its first, no sign is left that it
// was ever corrected.
spec fn is_corrected(
  before: Comment,
  after: Comment,
  reading: Reading,
  by: Person,
  now: Moment,
) -> Bool {
  first = before.correction?.first else before.reading()
  if says_the_same(reading, first) {
    after == Comment {
      ..before,
      facts: first.facts,
      agrees: first.agrees,
      has_prose: first.has_prose,
      correction: none,
    }
  } else {
    after == Comment {
      ..before,
      facts: reading.facts,
      agrees: reading.agrees,
      has_prose: reading.has_prose,
      correction: Correction { by, at: now, first },
    }
  }
}

spec fn tells_of_correction(
  comments: Comments,
  id: CommentId,
  by: Person,
  news: Notification,
) -> Bool {
  news.comment == id
    and news.cause is :corrected
    and news.corrected_by == by.id
    and comments.row(id) is some(comment)
    and every fact: Fact {
      news.new_facts.has(fact)
        == (comment.facts.has(fact) and folding.is_unseen(comments, id, fact))
    }
}

fn read_as(comment: Comment, reading: Reading, by: Person, now: Moment) -> Comment {
  claim is_corrected(comment, result, reading, by, now)

  first = comment.first_reading()
  is_restored = reading.is_same_as(first)
  Reading { facts, agrees, has_prose } = if is_restored { first } else { reading }
  correction = if is_restored { none } else { some(Correction { by, at: now, first }) }
  Comment { ..comment, facts, agrees, has_prose, correction }
}

pub fn delete(edit state: State, id: CommentId, now: Moment) {
  claim succeeds == ((old state).comments.row(id) is not none)
  claim state.comments.row(id) is none

  // Nothing changes in any other comment, except that a later copy of this one may be orphaned.
  claim every other: CommentId {
    other == id
      or state.comments.row(other) == (old state).comments.row(other)
      or (repeats.is_earlier_copy(old state, id, other)
        and is_orphaned((old state).comments.row(other), state.comments.row(other)))
  }

  // A comment that came second to this one with a fact is now first, and so it's shown.
  claim every next: CommentId {
    every fact: Fact {
      if is_next_with(old state.comments, id, next, fact) {
        folding.is_unseen(state.comments, next, fact)
      }
    }
  }

  // Each comment that's promoted gets one new notification, which lists the facts that it gained.
  spec last = old state.last_notification
  claim every heir: CommentId {
    if is_promoted(old state.comments, state.comments, heir) {
      any number: Int {
        last < number <= state.last_notification
          and state.notifications.row(number)?.comment == heir
      }
    }
  }

  claim every j in last + 1..state.last_notification + 1 {
    every i in last + 1..j {
      state.notifications.row(i)?.comment != state.notifications.row(j)?.comment
    }
  }

  // No other comment gets one, and only the deleted comment loses any.
  claim if succeeds {
    every number: Int {
      was = (old state).notifications.row(number)
      kept = if was?.comment == id { none } else { was }
      if last < number <= state.last_notification {
        kept is none
          and state.notifications.row(number) is some(news)
          and tells_of_promotion(old state.comments, state.comments, news)
      } else {
        state.notifications.row(number) == kept
      }
    }
  }

  claim if has_right_news(old state) { has_right_news(state) }

  deleted = error.found(state.comments.get(id))
  content = state.contents.get(id) else panic("every comment has its text")
  state.comments.remove(id)
  state.contents.remove(id)
  notifications.withdraw(edit state, id)
  prose_heir = repeats.orphan_next_copy(edit state, id, deleted.author, content.body)

  prove every heir: CommentId {
    every fact: Fact {
      inherits(state.comments, id, deleted.facts, heir, fact)
        == gains(old state.comments, state.comments, heir, fact)
    }
  }

  prove every other: CommentId {
    gains_prose(old state.comments, state.comments, other) == (prose_heir == other)
  }

  heirs = promotions.heirs(state.comments, id, deleted.facts, prose_heir)
  prove every heir in heirs {
    prose_heir == heir.id or gains(old state.comments, state.comments, heir.id, heir.facts[0])
  }

  notifications.notify_of_heirs(edit state, heirs, now)

  prove every other: CommentId {
    is_notified(state, other)
      == ((other != id and is_notified(old state, other))
        or is_promoted(old state.comments, state.comments, other))
  }
}

spec fn is_orphaned(before: Comment?, after: Comment?) -> Bool {
  before is some(repeat)
    and repeat.repeats is not none
    and after == Comment { ..repeat, is_orphan: true }
}

// Whether no comment before `next` contains a fact, unless it's `first`.
spec fn is_next_with(comments: Comments, first: CommentId, next: CommentId, fact: Fact) -> Bool {
  every earlier: CommentId {
    if earlier.0 == next.0 and earlier.1 < next.1 and folding.contains(comments, earlier, fact) {
      earlier == first
    }
  }
}
