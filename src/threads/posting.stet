// Opens an issue, and adds a comment to a thread.
import error
import ../drafts { Draft }
import ../fact { Fact }
import ../folding
import ../invariants { adds_something, has_right_news, is_notified, is_numbered }
import ../quoting
import ../repeats
import ../state { Comment, CommentId, Content, Issue, Origin, Person, State, Title }
import ../still_broken { may_be_first_report }
import ./notifications

// Returns the new issue's number. The draft is its first comment.
pub fn open(edit state: State, title: Title, draft: Draft, author: Person, now: Moment) -> Int {
  // The issue is a new one, so it has no fix yet, and the draft is saved with just its own facts.
  claim succeeds
    and (old state).issues.row(result) is none
    and state.comments.differs_only_at(old state.comments, (result, 1))
    and state.comments.row((result, 1)) is some(saved)
    and saved.origin is :opening
    and saved.author == author
    and saved.facts == draft.found.facts
    and state.contents.row((result, 1)) == Content { body: draft.body, parts: draft.found.parts }

  number = state.issues.size() + 1
  state.issues.insert(number, Issue { title, author, opened_at: now })
  _ = post(edit state, number, draft, author, :opening, now)
  number
}

pub fn post(
  edit state: State,
  issue_number: Int,
  draft: Draft,
  author: Person,
  origin: Origin,
  now: Moment,
) -> CommentId {
  claim succeeds == ((old state).issues.row(issue_number) is not none)

  // The comment is saved whole, whether or not it's folded, and no other is touched.
  spec found = draft.found
  claim if succeeds {
    result.0 == issue_number
      and (old state).comments.row(result) is none
      and state.comments.differs_only_at(old state.comments, result)
      and state.comments.row(result) is some(saved)
      and found.facts.all(fact => saved.facts.has(fact))
      and state.contents.row(result) == Content { body: draft.body, parts: found.parts }
  }

  // Nothing is made up. A stray fact would fold its real first report, and the wrong writer or
  // agreement would put someone in the table.
  spec fixed_in = (old state).issues.row(issue_number)?.fixed_in
  claim if succeeds and state.comments.row(result) is some(saved) {
    saved.author == author
      and saved.origin == origin
      and saved.agrees == found.agrees
      and not saved.is_unfolded
      and not saved.is_orphan
      and every fact in saved.facts {
        found.facts.has(fact) or still_broken.is_due(found, fixed_in, fact)
      }
  }

  // Each supposedly fixed version that it reports gets its `still_broken` fact.
  claim if succeeds and state.comments.row(result) is some(saved) and fixed_in is some(fix) {
    every version in found.facts {
      if still_broken.is_report_since(version, fix) {
        any fact in saved.facts { still_broken.is_fact_for(found, fix, version, fact) }
      }
    }
  }

  // However such a report is worded, it's shown and notified if it may be the first.
  claim if succeeds and state.comments.row(result) is some(saved) and fixed_in is some(fix) {
    every version in found.facts {
      is_repeat = saved.repeats is not none
      if may_be_first_report(old state.comments, issue_number, found, is_repeat, version, fix) {
        not folding.is_folded(state.comments, result, saved)
          and state.notifications.row(state.last_notification)?.comment == result
      }
    }
  }

  // A mention of `still_broken` counts as prose, and so does a quote from outside the thread. So
  // does "still broken" with no version, while the issue has a fix.
  claim if succeeds and state.comments.row(result) is some(saved) {
    mentions_still_broken = any fact in saved.facts {
      fact.kind is :still_broken and fact.stance is :mentioned
    }

    quotes_outside = not quoting.has_all(old state, issue_number, found.quoted_prose)
    doubts_fix = fixed_in is not none and found.stock.persists and every fact in found.facts {
      if fact.kind is :version { fact.stance is :mentioned }
    }

    if not found.parts.prose.is_empty() or mentions_still_broken or quotes_outside or doubts_fix {
      saved.has_prose
    } else {
      not saved.has_prose or not found.quoted_prose.is_empty()
    }
  }

  // Nobody else's comment, and none in another thread, makes it a repeat.
  claim invariants.has_true_repeats(old state, state)

  // Maintainers are notified if it adds something, and only then.
  claim if succeeds and state.comments.row(result) is some(saved) {
    if adds_something(state.comments, result) {
      state.last_notification == old state.last_notification + 1
        and (old state).notifications.row(state.last_notification) is none
        and state.notifications.differs_only_at(old state.notifications, state.last_notification)
        and state.notifications.row(state.last_notification) is some(news)
        and news.comment == result
        and news.cause is :posted
        and every fact: Fact {
          news.new_facts.has(fact)
            == (saved.facts.has(fact) and folding.is_unseen(state.comments, result, fact))
        }
    } else {
      identical(state.notifications, old state.notifications)
    }
  }

  // It keeps every other comment's notifications right too.
  claim if is_numbered(old state) and has_right_news(old state) { has_right_news(state) }

  var issue = error.found(state.issues.get(issue_number))
  issue.last_comment += 1
  id = (issue_number, issue.last_comment)
  facts = draft.found.facts + still_broken.facts_at_posting(draft.found, issue.fixed_in)
  comment = Comment {
    author,
    origin,
    posted_at: now,
    facts,
    agrees: draft.found.agrees,
    has_prose: not draft.found.parts.prose.is_empty()
      or still_broken.may_doubt_fix(draft.found, facts, issue.fixed_in)
      or not quoting.is_from_thread(state, issue_number, draft.found.quoted_prose),
    repeats: if origin is :member {
      repeats.first_match(state, issue_number, author, draft.body)
    } else {
      none
    },
  }

  state.issues.put(issue_number, issue)
  state.comments.insert(id, comment)
  state.contents.insert(id, Content { body: draft.body, parts: draft.found.parts })
  notifications.notify_if_news(edit state, id, comment, :posted, now)

  prove if fixed_in is some(fix) {
    every version in found.facts {
      is_repeat = comment.repeats is not none
      if may_be_first_report(old state.comments, issue_number, found, is_repeat, version, fix) {
        comment.has_new_prose()
          or any fact in comment.facts { folding.is_unseen(state.comments, id, fact) }
      }
    }
  }

  // This ties the step above to the notification. Without it, the proof takes a long search.
  prove if comment.has_new_prose()
      or any fact in comment.facts { folding.is_unseen(state.comments, id, fact) } {
    state.notifications.row(state.last_notification)?.comment == id
  }

  // It comes last in its thread, so it takes no fact from another comment.
  prove if is_numbered(old state) {
    every other: CommentId {
      other == id
        or adds_something(state.comments, other) == adds_something(old state.comments, other)
    }
  } by {
    invariants.last_takes_nothing(old state.comments, state.comments, id)
  }

  // The others keep their notifications too, so only its own is left to be right.
  prove every other: CommentId {
    other == id or is_notified(state, other) == is_notified(old state, other)
  }

  prove if has_right_news(old state) {
    is_notified(state, id) == adds_something(state.comments, id)
  }

  id
}
