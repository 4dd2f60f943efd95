import ./samples { open_by, post_by }
import ./state { State }

fn reason_at(state: State, id: CommentId) -> Reason? {
  reason_shown(state.comments, id, state.comments.get(id) else panic("it wasn't posted"))
}

// Why the last of these replies is shown, in a thread that's opened on 2.0.0 and Chrome.
fn last_reason(replies: [Str]) -> Reason? {
  var state = State {}
  open_by(edit state, "ann", "The menu jumps on 2.0.0 in Chrome")
  for body in replies { post_by(edit state, "bo", body) }
  reason_at(state, (1, replies.size + 1))
}

test "agreement, quotes and known facts are folded" {
  expect last_reason([
    each("+1", "Same on v2, Google Chrome", "> The menu jumps on 2.0.0 in Chrome\nMe too"),
  ]) is none
  expect last_reason(["TypeError: x\nat f (/a/f.js:1:1)", "+1 TypeError: x\nat f (/b/f.js:2:2)"])
    is none
}

test "an unseen version, platform or trace is shown, even in a quote" {
  body = each("Same on 2.0.1", "+1 Firefox", "Same in Chrome 120", "Same: TypeError: x is null")
  expect last_reason(["{each("", "> ")}{body}"]) == :new_facts
}

test "prose is shown, even if it's been said before, unless it's a repeat" {
  expect last_reason(["Only when zoomed", "Only when zoomed."]) == :prose
  expect last_reason(["Only when zoomed", "Only when zoomed"]) is none
}

test "a mention doesn't hide the first report" {
  mention = each("Fixed in 2.1.0", "Does it happen on 2.1.0?", "> 2.1.0")
  expect last_reason([mention, "Same on 2.1.0"]) == :new_facts
  expect last_reason([mention, "> {mention}\nThanks"]) is none
}

test "a fact from another thread is still unseen" {
  var state = State {}
  open_by(edit state, "ann", "It crashes on iOS")
  open_by(edit state, "ann", "+1")
  post_by(edit state, "bo", "Same on iOS", issue: 2)
  expect reason_at(state, (2, 1)) == :opening and reason_at(state, (2, 2)) == :new_facts
}
