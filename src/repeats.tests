import server/scenarios { Reply, TestClient, anonymous }
import ./samples { open_by, post_by }
import ./scenes { open_issue, say, sign_in_as, sign_up, with_server }
import ./threads

fn repeats_of(state: State, id: CommentId) -> Int? {
  (state.comments.get(id) else panic("it wasn't posted")).repeats
}

// What the second of two replies by Bo repeats.
fn second_repeats(first: Str, second: Str) -> Int? {
  var state = State {}
  open_by(edit state, "ann", "The menu jumps")
  for body in [first, second] { post_by(edit state, "bo", body) }
  repeats_of(state, (1, 3))
}

test "spaces, tabs and line breaks at either end are ignored" {
  (before, after) = (each("", " ", "\t", "\r\n \n"), each("", "  ", "\t", "\r", "\n"))
  padded = "{before}Only when\nzoomed{after}"
  expect second_repeats("Only when\nzoomed", padded) == 2
  expect second_repeats(padded, "Only when\nzoomed") == 2
}

test "any other difference counts" {
  other = each(
    "only when\nzoomed",
    "Only  when\nzoomed",
    "Only when\r\nzoomed",
    "Only when \nzoomed",
    "Only when\nzoomed.",
    "Only when\nzoomed\u{a0}",
    "\u{c}Only when\nzoomed",
  )
  expect second_repeats("Only when\nzoomed", other) is none
}

test "long bodies are compared to their ends" {
  long = "a".repeat(65_535)
  expect second_repeats("{long}b", "{long}b") == 2
  expect second_repeats("{long}b", "{long}c") is none
}

test "only my own comment in the same thread makes mine a repeat" {
  var state = State {}
  for _ in 0..2 { open_by(edit state, "bo", "The menu jumps") }
  post_by(edit state, "bo", "Only when zoomed", issue: 2)
  post_by(edit state, "cy", "Only when zoomed")
  for _ in 0..2 { post_by(edit state, "bo", "Only when zoomed") }
  expect [(2, 1), (2, 2), (1, 2), (1, 3)].all(id => repeats_of(state, id) is none)
  expect repeats_of(state, (1, 4)) == 3
}

test "a repeat keeps its number, and a later one names the first copy that's left" {
  var state = State {}
  open_by(edit state, "ann", "The menu jumps")
  for _ in 0..3 { post_by(edit state, "bo", "+1") }
  threads.delete(edit state, (1, 2), Moment.epoch())
  post_by(edit state, "bo", "+1")
  expect [3, 4, 5].map(number => repeats_of(state, (1, number))) == [2, 2, 3]
}

test "a repeat goes by its writer's role when it's posted" with scenarios {
  with_server(() => {
    (olive, max) = (sign_in_as("olive"), sign_up("max"))
    _ = open_issue(olive, "The menu jumps")
    _ = olive.put("/maintainers/max", "")
    for _ in 0..2 {
      expect say(max, "Looking into it").json_at("repeats") == "null"
    }

    _ = olive.delete("/maintainers/max")
    expect say(max, "Looking into it").int_at("repeats") == 2
    _ = olive.put("/maintainers/max", "")
    expect anonymous().get("/issues/1/comments/4").int_at("repeats") == 2
  })
}
