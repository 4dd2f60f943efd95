// Tests of the whole server. Each feature's own scenes are beside its routes.
import json
import tasks
import server/access_test { Customer }
import server/request_search
import server/scenarios { Reply, TestClient }
import ./fact { Fact }
import ./scenes { inbox, notified_comments, open_issue, say, sign_in_as, sign_up, with_server }

// The generated requests are variations on these.
fn correct_every_field(maintainer: TestClient, crash: Reply) {
  facts: List<Fact> = [
    Fact { kind: :platform, name: "Safari", stance: :mentioned },
    Fact { kind: :platform_version, name: "iOS 17", stance: :reported },
    Fact { kind: :trace, name: crash.text_at("facts.0.name"), stance: :reported },
  ]
  for flag in [true, false] {
    body = json.object().put("facts", facts).put("agrees", flag).put("has_prose", flag).finish()
    _ = maintainer.post("/issues/1/comments/{crash.int_at("number")}/correction", body)
  }
}

fn set_up_customer(name: Str) -> Customer {
  (member, spare) = (sign_up(name), sign_in_as(name))
  olive = sign_in_as("olive")
  issue = open_issue(member, "The menu jumps on 2.0.0").int_at("number")
  _ = olive.put("/issues/{issue}/fix", `{"version":"2.1.0"}`)
  for _ in 0..2 { _ = say(member, "Same on 2.1.0, iOS") }
  correct_every_field(olive, say(member, "TypeError: x is null"))

  Customer {
    people: [member],
    staff: [olive],
    staff_only: [
      "/maintainers/*", "/notifications/*", "/issues/:issue/fix",
      "/issues/:issue/comments/:number/unfold", "/issues/:issue/comments/:number/correction",
    ],
    leavers: [(spare, spare.new_request("POST", "/logout", ""))],
  }
}

// This fails if a generated request breaks a rule in state.stet, causes a panic or gets a 500.
test "no sequence of requests breaks a rule" (seed: request_search.Seed) with scenarios {
  request_search.run(with_server, seed, set_up_customer)
}

// Threads are public, so this is only about roles and credentials.
test "members are kept out of the maintainers' routes" with scenarios {
  set_time_limit(5m)
  access_test.run(with_server, set_up_customer, [:shared("/*"), :shared_reply("GET /issues/*")])
}

test "of several first reports at once, just one is shown and notified" with scenarios {
  with_server(() => {
    people = ["ann", "bo", "cy"].map(sign_up)
    _ = open_issue(people[0], "The menu jumps")
    replies = simulate(only: [], () => tasks.map_index(4, i => say(people[i % 3], "Same on iOS")))

    olive = sign_in_as("olive")
    expect replies.count(reply => reply.json_at("folded") == "false") == 1
    expect inbox(olive).size == 1
    expect olive.get("/issues/1/tally").json_at("platforms.0") == `{"platform":"iOS","people":3}`
  })
}

test "of several clicks at once, just each writer's first is shown and notified" with scenarios {
  with_server(() => {
    people = ["bo", "cy"].map(sign_up)
    _ = open_issue(sign_up("ann"), "The menu jumps")
    replies =
      simulate(only: [], () => tasks.map_index(5, i => say(people[i % 2], "Only when zoomed")))

    firsts = ["bo", "cy"].map(name => {
      own = replies.filter(reply => reply.text_at("author") == name)
      first = own.map(reply => reply.int_at("number")).min() else panic("each has replied")
      for reply in own {
        is_first = reply.int_at("number") == first
        expect reply.json_at("repeats") == if is_first { "null" } else { "{first}" }
        expect reply.json_at("folded") == "{not is_first}"
      }

      first
    })

    expect notified_comments()[1..] == firsts.sorted()
  })
}

test "whatever fails, a comment that's sent again is notified once" with scenarios {
  with_server(() => {
    ann = sign_up("ann")
    _ = open_issue(ann, "The menu jumps")
    _ = simulate(() => say(ann, "Only when zoomed"))

    again = say(ann, "Only when zoomed")
    expect again.json_at("repeats") == if again.int_at("number") == 2 { "null" } else { "2" }
    expect notified_comments() == [1, 2]
  })
}

test "a report that races with the deletion of the earlier ones is shown and notified"
    with scenarios {
  with_server(() => {
    (ann, bo) = (sign_up("ann"), sign_up("bo"))
    _ = open_issue(ann, "The menu jumps")
    for _ in 0..2 { _ = say(ann, "Same on iOS") }
    _ = simulate(only: [], () => tasks.map_index(3, i => if i == 0 {
      say(bo, "iOS too")
    } else {
      ann.delete("/issues/1/comments/{i + 1}")
    }))

    news = inbox(sign_in_as("olive"))
    expect news.size == 1 and news[0].starts_with("4 bo ")
    expect bo.get("/issues/1/comments/4").text_at("shown_for") == "new_facts"
  })
}

test "however clicks race with deleting the first copy, just one copy is shown and notified"
    with scenarios {
  with_server(() => {
    (bo, olive) = (sign_up("bo"), sign_in_as("olive"))
    _ = open_issue(sign_up("ann"), "The menu jumps")
    for _ in 0..2 { _ = say(bo, "Only when zoomed") }
    _ = simulate(only: [], () => tasks.map_index(4, i => match i {
      0 => bo.delete("/issues/1/comments/2")
      1 => olive.delete("/issues/1/comments/3")
      else => say(bo, "Only when zoomed")
    }))

    shown = bo.get("/issues/1/comments")
    expect shown.int_at("items.size") == 2 and shown.int_at("items.1.number") == 4
    expect notified_comments() == [1, 4]
  })
}

test "however corrections race with posts, just the first report is shown and notified"
    with scenarios {
  with_server(() => {
    (ann, olive, max) = (sign_up("ann"), sign_in_as("olive"), sign_up("max"))
    _ = olive.put("/maintainers/max", "")
    _ = open_issue(ann, "The menu jumps")
    _ = say(ann, "Same on iOS")
    path = "/issues/1/comments/2/correction"
    _ = simulate(only: [], () => tasks.map_index(4, i => match i {
      0 => olive.post(path, `{"facts":[]}`)
      1 => max.post(path, `{"agrees":false}`)
      else => say(ann, "iOS too")
    }))

    // Neither correction has undone the other.
    corrected = ann.get("/issues/1/comments/2")
    expect corrected.json_at("facts") == "[]" and corrected.json_at("agrees") == "false"
    shown = ann.get("/issues/1/comments")
    expect shown.int_at("items.size") == 2 and shown.int_at("items.1.number") == 3
    expect notified_comments() == [1, 3]
  })
}

test "whatever fails, a correction is saved with all that follows from it, or not at all"
    with scenarios {
  with_server(() => {
    (ann, olive) = (sign_up("ann"), sign_in_as("olive"))
    _ = open_issue(ann, "The menu jumps")
    for _ in 0..2 { _ = say(ann, "Same on iOS") }
    reply = simulate(() => olive.post("/issues/1/comments/2/correction", `{"facts":[]}`))

    is_saved = ann.get("/issues/1/comments/2").json_at("correction") != "null"
    expect is_saved or reply.end is not :status(200)
    expect notified_comments() == [1, if is_saved { 3 } else { 2 }]
  })
}

fn report_and_delete(ann: TestClient) -> (Reply, Reply) {
  posted = say(ann.with_header("idempotency-key", "post"), "iOS too")
  (posted, ann.with_header("idempotency-key", "delete").delete("/issues/1/comments/1"))
}

test "whatever fails, an acknowledged comment is kept and a retry repeats nothing" with scenarios {
  with_server(() => {
    ann = sign_up("ann")
    _ = open_issue(ann, "The menu jumps on iOS")
    (first_try, _) = simulate(() => report_and_delete(ann))
    if first_try.end is :status(201) {
      expect ann.get("/issues/1/comments/2").text_at("body") == "iOS too"
    }

    (posted, deleted) = report_and_delete(ann)
    expect posted.int_at("number") == 2 and deleted.status() == 204
    expect notified_comments() == [2]
  })
}
