// These tests break each rule in `State.rules` on purpose. The routes never do, so nothing else
// would notice if a rule were weakened or removed.
import ./samples { correct_by, open_by, post_by }
import ./threads/deleting
import ./threads/revising

// Ann has opened an issue, and Bo has agreed.
fn short_thread() -> State {
  var state = State {}
  open_by(edit state, "ann", "The menu jumps")
  post_by(edit state, "bo", "+1")
  state
}

fn is_allowed(user_id: Str, make_edit: fn(edit State)) -> Bool {
  is_allowed_on(short_thread(), user_id, make_edit)
}

// Returns whether the rules let `user_id` make this edit. Mia is a maintainer.
fn is_allowed_on(before: State, user_id: Str, make_edit: fn(edit State)) -> Bool {
  role = if user_id == "mia" { access.maintainer_role } else { access.member_role }
  var after = copy before, tx = saved_state.fake_tx(user_id, Moment.epoch(), role)
  make_edit(edit after)
  saved_state.run_rules(before, after, edit tx)
  tx.broken_rule is none
}

test "an issue is never removed" {
  expect not is_allowed("mia", state => state.issues.remove(1))
}

test "only a maintainer says where an issue is fixed" {
  name = each("ann", "mia")
  allowed = is_allowed(name, state => {
    _ = state.issues.update(1, issue => { issue.fixed_in = Version.parse("2.1.0") })
  })

  expect allowed == (name == "mia")
}

test "nobody comments in another's name" {
  expect is_allowed("bo", state => post_by(edit state, "bo", "+1"))
  expect not is_allowed("mia", state => post_by(edit state, "bo", "+1"))
}

// Saves Bo's reply again under another number.
fn copy_reply(edit state: State, number: Int) {
  state.comments.put((1, number), state.comments.get((1, 2)) else panic("Bo has agreed"))
  state.contents.put((1, number), state.contents.get((1, 2)) else panic("Bo has agreed"))
}

fn set_last_comment(edit state: State, number: Int) {
  _ = state.issues.update(1, issue => { issue.last_comment = number })
}

test "a new comment's number is the highest so far" {
  number = each(0, 3, 4)
  allowed = is_allowed("bo", state => {
    copy_reply(edit state, number)
    set_last_comment(edit state, 3)
  })

  expect allowed == (number == 3)
  expect not is_allowed("mia", state => set_last_comment(edit state, 1))
}

test "only its author or a maintainer deletes a comment" {
  name = each("ann", "bo", "mia")
  allowed = is_allowed(name, state => {
    state.comments.remove((1, 2))
    state.contents.remove((1, 2))
  })

  expect allowed == (name != "ann")
}

test "a comment keeps its words for as long as it exists" {
  expect not is_allowed("mia", state => state.contents.remove((1, 2)))
  expect not is_allowed("bo", state => {
    _ = state.contents.update((1, 2), content => { content.body = "-1" })
  })
}

fn edit_reply(edit state: State, change: fn(edit Comment)) {
  _ = state.comments.update((1, 2), change)
}

test "only its author or a maintainer leaves a comment an orphan" {
  name = each("ann", "bo", "mia")
  allowed = is_allowed(name, state => edit_reply(edit state, reply => { reply.is_orphan = true }))
  expect allowed == (name != "ann")
}

test "an orphan stays one" {
  var before = short_thread()
  edit_reply(edit before, reply => { reply.is_orphan = true })
  expect not is_allowed_on(before, each("bo", "mia"), state => {
    edit_reply(edit state, reply => { reply.is_orphan = false })
  })
}

test "orphaning a comment lets its author change nothing else" {
  expect not is_allowed("bo", state => edit_reply(edit state, reply => {
    reply.is_orphan = true
    reply.is_unfolded = true
  }))
}

test "otherwise, a comment changes only when a maintainer unfolds or corrects it" {
  name = each("bo", "mia")
  may_unfold =
    is_allowed(name, state => edit_reply(edit state, reply => { reply.is_unfolded = true }))
  expect may_unfold == (name == "mia")
  expect not is_allowed(name, state => edit_reply(edit state, reply => { reply.has_prose = true }))
  expect not is_allowed(name, state => edit_reply(edit state, reply => { reply.origin = :opening }))
  expect not is_allowed(name, state => edit_reply(edit state, reply => { reply.repeats = 1 }))
  expect is_allowed(name, state => correct_by(edit state, name, (1, 2), has_prose: true))
    == (name == "mia")
}

test "a correction keeps the first reading" {
  expect not is_allowed("mia", state => {
    correct_by(edit state, "mia", (1, 2), has_prose: true)
    edit_reply(edit state, reply => { reply.correction = none })
  })
}

test "a correction names the maintainer who made it" {
  expect not is_allowed("mia", state => correct_by(edit state, "olive", (1, 2), has_prose: true))
  expect not is_allowed("bo", state => {
    post_by(edit state, "bo", "+1")
    correct_by(edit state, each("bo", "mia"), (1, 3), has_prose: true)
  })
}

test "nobody alters a correction and leaves it in another's name, and no member takes it back" {
  var before = short_thread()
  correct_by(edit before, "olive", (1, 2), has_prose: true)
  expect not is_allowed_on(before, "mia", state => {
    edit_reply(edit state, reply => { reply.agrees = false })
  })

  expect not is_allowed_on(before, "bo", state => {
    correct_by(edit state, "bo", (1, 2), has_prose: false)
  })
}

test "only a maintainer saves a new comment as unfolded" {
  name = each("bo", "mia")
  allowed = is_allowed(name, state => {
    post_by(edit state, name, "+1")
    _ = state.comments.update((1, 3), reply => { reply.is_unfolded = true })
  })

  expect allowed == (name == "mia")
}

// What a route might do to the replies in one change.
type Edit = post | unfold(u8) | delete(u8)

fn Edit.make(self, edit state: State, name: Str) {
  replies = state.comments.all().keys()[1..]
  match self {
    :post => post_by(edit state, name, "+1")
    :unfold(_) | :delete(_) if replies.is_empty() => {}
    :unfold(choice) => revising.unfold(edit state, replies[Int(choice) % replies.size])
    :delete(choice) =>
      deleting.delete(edit state, replies[Int(choice) % replies.size], Moment.epoch())
  }
}

test "whatever a change does, only a maintainer's may leave a comment unfolded" (
  edits: List<Edit>,
) {
  name = each("bo", "mia")
  var has_unfolded = false
  allowed = is_allowed(name, state => {
    for step in edits {
      step.make(edit state, name) catch e { panic("couldn't edit: {e}") }
    }

    has_unfolded = state.comments.all().values().any(comment => comment.is_unfolded)
  })

  expect allowed == (name == "mia" or not has_unfolded)
}

test "not even a maintainer folds a comment again" {
  var before = short_thread()
  edit_reply(edit before, reply => { reply.is_unfolded = true })
  expect not is_allowed_on(before, "mia", state => {
    edit_reply(edit state, reply => { reply.is_unfolded = false })
  })
}

test "a notification goes with its comment" {
  stray = Notification { comment: (1, 3), cause: :posted, new_facts: [], at: Moment.epoch() }
  expect not is_allowed("mia", state => {
    state.notifications.put(2, stray)
    state.last_notification = 2
  })

  expect not is_allowed("mia", state => {
    state.comments.remove((1, 1))
    state.contents.remove((1, 1))
  })
}

test "a notification gets a new number, and never changes" {
  number = each(0, 1, 2, 3)
  news = Notification { comment: (1, 2), cause: :posted, new_facts: [], at: Moment.epoch() }
  allowed = is_allowed("mia", state => {
    state.notifications.put(number, news)
    state.last_notification = 2
  })

  expect allowed == (number == 2)
  expect not is_allowed("mia", state => { state.last_notification = 0 })
}

test "nobody marks another's notifications as read" {
  expect is_allowed("mia", state => state.last_read.put("mia", 1))
  expect not is_allowed("mia", state => state.last_read.put("olive", 1))
}

test "a member opens at most 500 issues" {
  (name, count) = (each("bo", "mia"), each(500, 501))
  allowed = is_allowed(name, state => for _ in 0..count { open_by(edit state, name, "Help") })
  expect allowed == (count == 500 or name == "mia")
}

test "a member has at most 1,000 comments" {
  (name, count) = (each("cy", "mia"), each(1_000, 1_001))
  allowed = is_allowed(name, state => for _ in 0..count { post_by(edit state, name, "+1") })
  expect allowed == (count == 1_000 or name == "mia")
}

test "only maintainers add to a thread of 5,000 comments" {
  var before = State {}
  open_by(edit before, "ann", "The menu jumps")
  for _ in 2..5_000 { post_by(edit before, "ann", "+1") }

  for (name, has_room) in [("bo", true), ("cy", false), ("mia", true)] {
    expect is_allowed_on(before, name, state => post_by(edit state, name, "+1")) == has_room
    post_by(edit before, name, "+1")
  }
}
