// These tests break each rule in `State.rules` on purpose. The routes never do, so nothing else
// would notice if a rule were weakened or removed.

// Returns whether the rules let `user_id` make this edit, starting from a State in which Ann has
// opened one issue.
fn is_allowed(user_id: Str, make_edit: fn(edit State)) -> Bool {
  var before = State {}
  add_issue(edit before, "ann", 1)
  var after = copy before, tx = saved_state.fake_tx(user_id, Moment.epoch())
  make_edit(edit after)
  saved_state.run_rules(before, after, edit tx)
  tx.broken_rule is none
}

fn person(name: Str) -> Person { Person { id: name, name } }

fn add_issue(edit state: State, author: Str, number: Int) {
  state.issues.put(number, Issue {
    title: "Menu jumps",
    author: person(author),
    opened_at: Moment.epoch(),
  })
}

test "an issue is never removed" {
  expect not is_allowed("ann", state => state.issues.remove(1))
}

test "a member opens at most 500 issues" {
  expect is_allowed("ann", state => for n in 2..=500 { add_issue(edit state, "ann", n) })
  expect not is_allowed("ann", state => for n in 2..=501 { add_issue(edit state, "ann", n) })
}
