import json
import server/scenarios { Reply, anonymous, power_loss, start }
import ./folding
import ./samples { open_by, post_by }
import ./scenes {
  comment, facts_at, inbox, notified_comments, open_issue, people, say, sign_in_as, sign_up,
  with_issue, with_server,
}
import ./threads/deleting

fn repeats_of(state: State, id: CommentId) -> Int? {
  (state.comments.get(id) else panic("it wasn't posted")).repeats
}

// What the second of two replies by Bo repeats.
fn second_repeats(first: Str, second: Str) -> Int? {
  var state = State {}
  open_by(edit state, "ann", "The menu jumps")
  for body in [first, second] { post_by(edit state, "bo", body) }
  repeats_of(state, (1, 3))
}

test "spaces, tabs and line breaks at either end are ignored" {
  (before, after) = (each("", " ", "\t", "\r\n \n"), each("", "  ", "\t", "\r", "\n"))
  padded = "{before}Only when\nzoomed{after}"
  expect second_repeats("Only when\nzoomed", padded) == 2
  expect second_repeats(padded, "Only when\nzoomed") == 2
}

test "any other difference counts" {
  other = each(
    "only when\nzoomed",
    "Only  when\nzoomed",
    "Only when\r\nzoomed",
    "Only when \nzoomed",
    "Only when\nzoomed.",
    "Only when\nzoomed\u{a0}",
    "\u{c}Only when\nzoomed",
  )
  expect second_repeats("Only when\nzoomed", other) is none
}

test "long bodies are compared to their ends" {
  long = "a".repeat(65_535)
  expect second_repeats("{long}b", "{long}b") == 2
  expect second_repeats("{long}b", "{long}c") is none
}

test "only my own comment in the same thread makes mine a repeat" {
  var state = State {}
  for _ in 0..2 { open_by(edit state, "bo", "The menu jumps") }
  post_by(edit state, "bo", "Only when zoomed", issue: 2)
  post_by(edit state, "cy", "Only when zoomed")
  for _ in 0..2 { post_by(edit state, "bo", "Only when zoomed") }
  expect [(2, 1), (2, 2), (1, 2), (1, 3)].all(id => repeats_of(state, id) is none)
  expect repeats_of(state, (1, 4)) == 3
}

test "a repeat keeps its number, and a later one names the first copy that's left" {
  var state = State {}
  open_by(edit state, "ann", "The menu jumps")
  for _ in 0..3 { post_by(edit state, "bo", "+1") }
  deleting.delete(edit state, (1, 2), Moment.epoch())
  post_by(edit state, "bo", "+1")
  expect [3, 4, 5].map(number => repeats_of(state, (1, number))) == [2, 2, 3]
}

test "a repeat goes by its writer's role when it's posted" with scenarios {
  with_server(() => {
    (olive, max) = (sign_in_as("olive"), sign_up("max"))
    _ = open_issue(olive, "The menu jumps")
    _ = olive.put("/maintainers/max", "")
    for _ in 0..2 {
      expect say(max, "Looking into it").json_at("repeats") == "null"
    }

    _ = olive.delete("/maintainers/max")
    expect say(max, "Looking into it").int_at("repeats") == 2
    _ = olive.put("/maintainers/max", "")
    expect comment(4).int_at("repeats") == 2
  })
}

// Why a comment is shown, or "folded", and then what it repeats.
fn standing(view: Reply) -> Text {
  is_folded = view.json_at("folded") == "true"
  "{if is_folded { "folded" } else { view.text_at("shown_for") }} {view.json_at("repeats")}"
}

const blocking = "Same here, this is blocking us"

test "a repeat is saved whole, folded and not notified, before and after a restart" with scenarios {
  with_issue(cast => {
    bodies: List<Text> = [blocking, blocking, "  {blocking}\n"]
    expect bodies.map(body => standing(say(cast.bob, body)))
      == ["prose null", "folded 2", "folded 2"]

    for has_restarted in [false, true] {
      if has_restarted {
        power_loss()
        start([])
      }

      expect [2, 3, 4].map(n => standing(comment(n))) == ["prose null", "folded 2", "folded 2"]
      for at, body in bodies {
        expect comment(at + 2).text_at("body") == body
        expect comment(at + 2).json_at("has_prose") == "true"
      }

      tally = anonymous().get("/issues/1/tally")
      expect tally.int_at("people") == 2 and tally.int_at("folded_comments") == 2
      expect notified_comments() == [1, 2]
    }

    expect standing(say(cast.bob, blocking)) == "folded 2"
  })
}

test "a change of case, writer or issue makes it no repeat" with scenarios {
  with_issue(cast => {
    expect standing(say(cast.bob, blocking)) == "prose null"
    expect standing(say(cast.bob, blocking.lower_ascii())) == "prose null"
    expect standing(say(cast.cyd, blocking)) == "prose null"
    expect notified_comments() == [1, 2, 3, 4]

    _ = open_issue(cast.olive, "The dialog jumps")
    elsewhere = cast.bob.post("/issues/2/comments", json.object().put("body", blocking).finish())
    expect standing(elsewhere) == "prose null" and notified_comments() == [1, 2, 3, 4, 2]
  })
}

test "a reply can repeat the opening report, and be unfolded" with scenarios {
  with_issue(cast => {
    expect standing(say(sign_in_as("ann"), "The menu jumps on 2.0.0 in Safari")) == "folded 1"
    expect notified_comments() == [1]
    expect standing(cast.olive.post("/issues/1/comments/2/unfold", "")) == "unfolded 1"
    expect notified_comments() == [1]
  })
}

test "a repeat puts nobody in the table who wouldn't be there" with scenarios {
  with_issue(cast => {
    expect standing(say(cast.bob, "Works on 1.9.0")) == "new_facts null"
    again = say(cast.bob, "Works on 1.9.0")
    expect standing(again) == "folded 2" and notified_comments() == [1, 2]
    expect facts_at(again) == ["?version 1.9.0"]
    expect people() == `["ann"]`
  })
}

test "a maintainer's comment is never a repeat, and a member's agreement can be" with scenarios {
  with_issue(cast => {
    for _ in 0..2 {
      expect standing(say(cast.max, "Looking into it")) == "prose null"
    }

    expect standing(say(cast.bob, "+1")) == "folded null"
    expect standing(say(cast.bob, "+1")) == "folded 4"
    expect notified_comments() == [1, 2, 3]
  })
}

test "a comment that was deleted can be posted again" with scenarios {
  with_issue(cast => {
    _ = say(cast.bob, "Zooming triggers it")
    _ = cast.bob.delete("/issues/1/comments/2")
    expect standing(say(cast.bob, "Zooming triggers it")) == "prose null"
      and notified_comments() == [1, 3]
  })
}

test "a repeat that's the first report on a fixed version is shown and notified" with scenarios {
  body = each("Still broken on 2.0.5", "It flickers with 2.0.5")
  with_issue(cast => {
    _ = say(cast.bob, body)
    _ = cast.olive.put("/issues/1/fix", `{"version":"2.0.5"}`)
    again = say(cast.bob, body)
    expect standing(again) == "new_facts 2"
    expect again.text_at("new_facts.0.name") == "2.0.5, though fixed in 2.0.5"
    expect standing(say(cast.bob, body)) == "folded 2" and notified_comments() == [1, 2, 3]
  })
}

test "deleting the first copy promotes a repeat for its facts, or for its prose" with scenarios {
  with_issue(cast => {
    for body in ["It flickers on iOS", "Only when zoomed"] {
      for _ in 0..3 { _ = say(cast.bob, body) }
    }

    for number in [2, 5] { _ = cast.bob.delete("/issues/1/comments/{number}") }
    expect [3, 4, 6].map(n => standing(comment(n))) == ["new_facts 2", "folded 2", "prose 5"]
    expect notified_comments() == [1, 3, 6]
  })
}

const zooming = "Zooming triggers it"

test "deleting the first copy of prose shows the next, before and after a restart" with scenarios {
  with_issue(cast => {
    for _ in 0..3 { _ = say(cast.bob, zooming) }
    expect cast.bob.delete("/issues/1/comments/2").status() == 204
    for has_restarted in [false, true] {
      if has_restarted {
        power_loss()
        start([])
      }

      expect [3, 4].map(n => standing(comment(n))) == ["prose 2", "folded 2"]
      expect inbox(cast.olive) == ["3 bob promoted"]
    }

    _ = cast.bob.delete("/issues/1/comments/3")
    expect standing(comment(4)) == "prose 2" and inbox(cast.olive) == ["4 bob promoted"]
  })
}

test "a deletion's promotions come in the thread's order, if the one for a fact is first"
    with scenarios {
  with_issue(cast => {
    _ = say(cast.bob, "{zooming} on Chrome")
    _ = say(cast.cyd, "Same on Chrome")
    _ = say(cast.bob, "{zooming} on Chrome")
    expect [3, 4].map(n => standing(comment(n))) == ["folded null", "folded 2"]

    _ = cast.bob.delete("/issues/1/comments/2")
    expect [3, 4].map(n => standing(comment(n))) == ["new_facts null", "prose 2"]
    expect inbox(cast.olive) == ["3 cyd promoted [platform Chrome]", "4 bob promoted"]
  })
}

test "a deletion's promotions come in the thread's order, if the one for prose is first"
    with scenarios {
  with_issue(cast => {
    for _ in 0..2 { _ = say(cast.bob, "{zooming} on Chrome") }
    _ = say(cast.cyd, "Same on Chrome")
    _ = cast.olive.post("/issues/1/comments/3/correction", `{"facts":[]}`)
    _ = cast.bob.delete("/issues/1/comments/2")
    expect inbox(cast.olive) == ["3 bob promoted", "4 cyd promoted [platform Chrome]"]
  })
}

test "an orphan with no prose is shown if a correction gives it some" with scenarios {
  with_issue(cast => {
    for _ in 0..2 { _ = say(cast.bob, "+1") }
    _ = cast.bob.delete("/issues/1/comments/2")
    expect standing(comment(3)) == "folded 2"
    power_loss()
    start([])

    path = "/issues/1/comments/3/correction"
    expect standing(cast.max.post(path, `{"has_prose":true}`)) == "prose 2"
    expect inbox(cast.olive) == ["3 bob corrected"]
    expect standing(cast.max.delete(path)) == "folded 2" and inbox(cast.olive).is_empty()
  })
}

test "the next copy is promoted even if it was unfolded" with scenarios {
  with_issue(cast => {
    for _ in 0..2 { _ = say(cast.bob, zooming) }
    expect standing(cast.olive.post("/issues/1/comments/3/unfold", "")) == "unfolded 2"
    _ = cast.olive.delete("/issues/1/comments/2")
    expect standing(comment(3)) == "prose 2" and inbox(cast.olive) == ["3 bob promoted"]
  })
}

test "deleting a later copy shows no other" with scenarios {
  with_issue(cast => {
    for _ in 0..3 { _ = say(cast.bob, zooming) }
    _ = cast.bob.delete("/issues/1/comments/3")
    expect standing(comment(4)) == "folded 2" and inbox(cast.olive) == ["2 bob posted"]
  })
}

test "the next copy gets one notification for its prose and facts, or none without" with scenarios {
  (body, shown, expected) = each(
    ("Zooming triggers it on Chrome", "new_facts 2", "3 bob promoted [platform Chrome]"),
    ("+1", "folded 2", ""),
  )
  with_issue(cast => {
    for _ in 0..2 { _ = say(cast.bob, body) }
    _ = cast.bob.delete("/issues/1/comments/2")
    expect standing(comment(3)) == shown and inbox(cast.olive).join(", ") == expected
  })
}

test "correcting the first copy's prose away shows no other" with scenarios {
  with_issue(cast => {
    for _ in 0..2 { _ = say(cast.bob, zooming) }
    _ = cast.olive.post("/issues/1/comments/2/correction", `{"has_prose":false}`)
    expect [2, 3].map(n => standing(comment(n))) == ["folded null", "folded 2"]
    expect inbox(cast.olive).is_empty()
  })
}

test "a repeat stays folded behind any earlier copy, whichever it names" with scenarios {
  with_issue(cast => {
    for _ in 0..3 { _ = say(cast.bob, zooming) }
    _ = cast.bob.delete("/issues/1/comments/2")
    _ = say(cast.bob, zooming)
    _ = cast.max.delete("/issues/1/comments/3")
    expect [4, 5].map(n => standing(comment(n))) == ["prose 2", "folded 3"]
    expect inbox(cast.olive) == ["4 bob promoted"]
  })
}

test "a correction shows a repeat only for an unseen fact, until it's taken back" with scenarios {
  with_issue(cast => {
    for body in ["It flickers on iOS", "+1"] {
      for _ in 0..2 { _ = say(cast.bob, body) }
    }

    path = "/issues/1/comments/5/correction"
    expect standing(cast.max.post(path, `{"has_prose":true}`)) == "folded 4"
      and notified_comments() == [1, 2]
    linux = `{"facts":[{"kind":"platform","name":"Linux","stance":"reported"}]}`
    expect standing(cast.max.post(path, linux)) == "new_facts 4"
      and notified_comments() == [1, 2, 5]
    expect standing(cast.max.delete(path)) == "folded 4" and notified_comments() == [1, 2]

    _ = cast.max.post("/issues/1/comments/2/correction", `{"facts":[]}`)
    expect standing(comment(3)) == "new_facts 2" and notified_comments() == [1, 2, 3]
    _ = cast.max.delete("/issues/1/comments/2/correction")
    expect standing(comment(3)) == "folded 2" and notified_comments() == [1, 2]
  })
}

type Writer = bo | cy
type Idea = zooming | scrolling

// A writer may be a maintainer for a while, and a deletion picks among the replies that are left.
type Click = post(Writer, Idea) | post_as_maintainer(Writer, Idea) | delete(u8)

test "whatever is posted and deleted, a member's words are shown and notified in their first copy" (
  clicks: List<Click>,
) {
  var state = State {}
  open_by(edit state, "ann", "The menu jumps")
  for click in clicks {
    replies = state.comments.all().keys()[1..]
    match click {
      :post(writer, idea) => post_by(edit state, writer.name, idea.name)
      :post_as_maintainer(writer, idea) =>
        post_by(edit state, writer.name, idea.name, origin: :maintainer)
      :delete(_) if replies.is_empty() => {}
      :delete(choice) =>
        deleting.delete(edit state, replies[Int(choice) % replies.size], Moment.epoch())
    }

    var said = Set<(Text, Text)>()
    for (id, reply) in state.comments.all().to_list() {
      words = (reply.author.name, (state.contents.get(id) else panic("it was posted")).body)
      is_heard = not said.has(words) or reply.origin is :maintainer
      expect folding.is_folded(state.comments, id, reply) == not is_heard
      expect state.notifications.count_by(it => it.comment, id) == if is_heard { 1 } else { 0 }
      said.add(words)
    }
  }
}
