// Saves and withdraws notifications, so that the comments that have one are just those that add
// something. inbox.stet shows them to the maintainers.
import ../folding
import ../invariants { adds_something, is_notified }
import ../state { Cause, Comment, CommentId, Comments, Notification, State }
import ./promotions { Heir }

// Gives a comment that has just been saved at `id` a notification, if it adds something.
pub fn notify_if_news(
  edit state: State,
  id: CommentId,
  comment: Comment,
  cause: Cause,
  now: Moment,
  corrected_by: Text? = none,
) {
  if not folding.is_news(state.comments, id, comment) { return }

  new_facts = folding.new_facts(state.comments, id, comment)
  notify(edit state, Notification { comment: id, cause, new_facts, at: now, corrected_by })
}

fn notify(edit state: State, take notification: Notification) {
  state.last_notification += 1
  state.notifications.insert(state.last_notification, notification)
}

pub fn withdraw(edit state: State, id: CommentId) {
  claim every number: Int {
    was = (old state).notifications.row(number)
    state.notifications.row(number) == if was?.comment == id { none } else { was }
  }

  numbers = state.notifications.all_with_key(it => it.comment, id).keys()
  prove every number: Int {
    numbers.has(number) == (state.notifications.row(number)?.comment == id)
  }

  for at, gone in numbers {
    invariant every number: Int {
      state.notifications.row(number)
        == if numbers[..at].has(number) { none } else { (old state).notifications.row(number) }
    }

    state.notifications.remove(gone)
  }
}

// Withdraws the notifications of those among these comments that no longer add anything.
pub fn withdraw_stale(edit state: State, ids: [CommentId]) {
  claim every number: Int {
    was = (old state).notifications.row(number)
    state.notifications.row(number) == if is_stale(state.comments, ids, was) { none } else { was }
  }

  for id in ids {
    comment = state.comments.get(id) else panic("a correction removes no comment")
    if not folding.is_news(state.comments, id, comment) { withdraw(edit state, id) }
  }
}

spec fn is_stale(comments: Comments, ids: [CommentId], row: Notification?) -> Bool {
  row is some(news) and ids.has(news.comment) and not adds_something(comments, news.comment)
}

pub fn notify_of_heirs(edit state: State, heirs: [Heir], now: Moment) {
  claim has_news_of(old state, state, heirs)
  claim every id: CommentId {
    is_notified(state, id) == (is_notified(old state, id) or any heir in heirs { heir.id == id })
  }

  for heir in heirs {
    notify(edit state, Notification {
      comment: heir.id,
      cause: :promoted,
      new_facts: heir.facts,
      at: now,
    })
  }
}

// Whether a change has added a notification for each heir in turn, and touched no other.
spec fn has_news_of(before: State, after: State, heirs: [Heir]) -> Bool {
  first = before.last_notification + 1
  after.last_notification == before.last_notification + heirs.size and every number: Int {
    if first <= number <= after.last_notification {
      before.notifications.row(number) is none
        and after.notifications.row(number) is some(news)
        and news.cause is :promoted
        and news.comment == heirs[number - first].id
        and news.new_facts == heirs[number - first].facts
    } else {
      after.notifications.row(number) == before.notifications.row(number)
    }
  }
}
