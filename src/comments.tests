import server/scenarios { anonymous, power_loss, start }
import ./scenes {
  broken_fix, comment, facts_at, open_issue, people, say, sign_in_as, sign_up, with_issue,
  with_server,
}

test "a comment is saved as it was written, with its parts" with scenarios {
  with_server(() => {
    _ = open_issue(sign_up("ann"), "The menu jumps")
    body = "> The menu jumps\r\n\r\n  Same on iOS.  Only when zoomed "
    expect say(sign_up("bo"), body).status() == 201
    power_loss()
    start([])

    comment = anonymous().get("/issues/1/comments/2")
    expect comment.text_at("body") == body and comment.text_at("author") == "bo"
    expect comment.json_at("parts")
      == `{"agreement":["Same on iOS."],"quotes":["The menu jumps"],"traces":[],"prose":["Only when zoomed"]}`
    expect facts_at(comment) == ["platform iOS"]
  })
}

// Other tests write facts by their short names.
test "a fact is sent as its kind, its name and its stance" with scenarios {
  facts = [
    `{"kind":"version","name":"2.1.0","stance":"reported"}`,
    `{"kind":"platform","name":"iOS","stance":"mentioned"}`,
    `{"kind":"platform_version","name":"iOS 17","stance":"mentioned"}`,
    `{"kind":"still_broken","name":"2.1.0, though fixed in 2.1.0","stance":"reported"}`,
  ]
  sent = "[{facts.join(",")}]"
  with_issue(cast => {
    posted = say(cast.bob, "Still broken on 2.1.0. Works on iOS 17")
    expect posted.json_at("facts") == sent and posted.json_at("new_facts") == sent
    expect cast.olive.get("/notifications").json_at("items.1.new_facts") == sent
  })
}

test "a thread is listed in pages, oldest first" with scenarios {
  with_server(() => {
    ann = sign_up("ann")
    for body in ["First thread", "Second thread"] { _ = open_issue(ann, body) }
    for body in ["Only when zoomed", "+1", "And in a modal"] { _ = say(ann, body) }

    first = ann.get("/issues/1/comments?limit=2")
    expect first.text_at("items.0.body") == "First thread" and first.int_at("items.size") == 2
    second = ann.get("/issues/1/comments?limit=2&from={first.text_at("next")}")
    expect second.text_at("items.0.body") == "And in a modal" and second.json_at("next") == "null"
    expect ann.get("/issues/3/comments").status() == 404
  })
}

test "a comment needs a member, an issue and a body within the limits" with scenarios {
  with_server(() => {
    ann = sign_up("ann")
    expect say(ann, "+1").status() == 404
    _ = open_issue(ann, "The menu jumps")
    expect say(anonymous(), "+1").status() == 401
    for body in [" \n", "a".repeat(65_537)] { expect say(ann, body).status() == 400 }

    versions = List.filled_by(65, minor => "v1.{minor}")
    expect say(ann, versions.join(" ")).contains("too_many_facts")
    expect say(ann, versions[1..].join(" ")).status() == 201
    expect say(ann, "```\nInstalled packages\n{versions.join("\n")}\n```").status() == 201
  })
}

test "a folded comment leaves the thread, and can still be read" with scenarios {
  with_server(() => {
    _ = open_issue(sign_up("ann"), "The menu jumps")
    first = say(sign_up("bo"), "Same on iOS")
    expect first.text_at("shown_for") == "new_facts" and first.text_at("new_facts.0.name") == "iOS"
    expect say(sign_up("cy"), "iOS too!").json_at("folded") == "true"
    expect say(sign_in_as("olive"), "Confirmed").text_at("shown_for") == "maintainer"

    expect not anonymous().get("/issues/1/comments").contains("iOS too!")
    folded = anonymous().get("/issues/1/comments?folded=true")
    expect folded.int_at("items.size") == 1 and folded.text_at("items.0.body") == "iOS too!"
  })
}

test "only a maintainer unfolds a comment" with scenarios {
  with_server(() => {
    (ann, olive) = (sign_up("ann"), sign_in_as("olive"))
    _ = open_issue(ann, "The menu jumps")
    _ = say(ann, "+1")
    expect ann.post("/issues/1/comments/2/unfold", "").status() == 403
    expect olive.post("/issues/1/comments/3/unfold", "").status() == 404
    expect olive.post("/issues/1/comments/2/unfold", "").text_at("shown_for") == "unfolded"
    expect ann.get("/issues/1/comments").text_at("items.1.body") == "+1"
  })
}

test "deleting the first report of a fact promotes the next comment that has it" with scenarios {
  with_server(() => {
    (ann, bo) = (sign_up("ann"), sign_up("bo"))
    _ = open_issue(ann, "The menu jumps")
    for body in ["Same on iOS", "+1", "iOS too", "iOS as well"] { _ = say(bo, body) }

    expect ann.delete("/issues/1/comments/2").status() == 403
    expect bo.delete("/issues/1/comments/2").status() == 204
    expect bo.get("/issues/1/comments/2").status() == 404
    shown = ann.get("/issues/1/comments")
    expect shown.int_at("items.size") == 2 and shown.text_at("items.1.body") == "iOS too"

    expect sign_in_as("olive").delete("/issues/1/comments/4").status() == 204
    expect ann.get("/issues/1/comments/5").text_at("new_facts.0.name") == "iOS"
  })
}

test "a fact is unseen again once its last report is deleted" with scenarios {
  with_server(() => {
    ann = sign_up("ann")
    _ = open_issue(ann, "The menu jumps on iOS")
    expect ann.delete("/issues/1/comments/1").status() == 204
    again = say(ann, "Same on iOS")
    expect again.text_at("shown_for") == "new_facts" and again.int_at("number") == 2
  })
}

test "a version may follow the library's name, in a comment and in a correction" with scenarios {
  with_issue(cast => {
    start(["LIBRARY=acme-ui"])
    posted = say(cast.bob, "Still on acme-ui@2.1.0")
    expect facts_at(posted) == ["version 2.1.0", broken_fix]
    expect posted.json_at("has_prose") == "false" and people("?version=2.1.0") == `["bob"]`

    older = `{"facts":[{"kind":"version","name":"acme-ui@2.0.0","stance":"reported"}]}`
    corrected = cast.olive.post("/issues/1/comments/2/correction", older)
    expect facts_at(corrected) == ["version 2.0.0"] and corrected.json_at("folded") == "true"
  })
}

test "if the library's name isn't known, a version after it is only mentioned" with scenarios {
  with_issue(cast => {
    posted = say(cast.bob, "Still on acme-ui@2.1.0")
    expect facts_at(posted) == ["?version 2.1.0"] and posted.json_at("has_prose") == "true"
    expect people("?version=unspecified") == `["bob"]`
  })
}
