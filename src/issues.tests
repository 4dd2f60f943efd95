import server/scenarios { anonymous, kill, start }
import ./scenes { open_issue, say, sign_in_as, sign_up, with_server }

test "a member opens an issue, which anyone can read after a crash" with scenarios {
  with_server(() => {
    expect open_issue(sign_up("ann"), "It jumps").int_at("number") == 1
    kill()
    start([])
    issue = anonymous().get("/issues/1")
    expect issue.text_at("title") == "Menu jumps" and issue.text_at("author") == "ann"
    expect anonymous().get("/issues/2").status() == 404
  })
}

test "an issue needs a member and a title" with scenarios {
  with_server(() => {
    expect open_issue(anonymous(), "It jumps").status() == 401
    expect sign_up("ann").post("/issues", `{"title":" ","body":"It jumps"}`).status() == 400
  })
}

test "issues are listed newest first" with scenarios {
  with_server(() => {
    for name in ["ann", "bo"] { _ = open_issue(sign_up(name), "It jumps") }
    page = anonymous().get("/issues")
    expect page.int_at("items.0.number") == 2 and page.int_at("items.1.number") == 1
  })
}

test "only a maintainer announces or withdraws a fix" with scenarios {
  with_server(() => {
    (ann, olive) = (sign_up("ann"), sign_in_as("olive"))
    _ = open_issue(ann, "It jumps")
    expect ann.put("/issues/1/fix", `{"version":"2.1.0"}`).status() == 403
    expect olive.put("/issues/1/fix", `{"version":"soon"}`).status() == 400
    expect olive.put("/issues/1/fix", `{"version":"v2.1"}`).text_at("fixed_in") == "2.1.0"
    expect olive.delete("/issues/1/fix").json_at("fixed_in") == "null"
    expect not say(ann, "Same on 2.1.0").contains("still_broken")
  })
}

test "the first report on a fixed version is news, even if that version was seen" with scenarios {
  with_server(() => {
    (ann, olive) = (sign_up("ann"), sign_in_as("olive"))
    _ = open_issue(ann, "It jumps on 2.10.0")
    _ = olive.put("/issues/1/fix", `{"version":"2.9.0"}`)
    for body in ["Fixed in 2.10.0", "2.10.0 is out!", "Thanks for 2.10.0"] { _ = say(olive, body) }
    expect not say(ann, "Same on 2.8.0 and 2.9.0-rc.1").contains("still_broken")

    news = `[{"kind":"still_broken","name":"2.10.0, though fixed in 2.9.0","stance":"reported"}]`
    expect say(ann, "Still broken in 2.10.0").json_at("new_facts") == news
    expect say(ann, "Same on 2.10.0").json_at("folded") == "true"
    inbox = olive.get("/notifications")
    expect inbox.int_at("items.size") == 3 and inbox.json_at("items.2.new_facts") == news

    // A second try at the fix can fail too.
    _ = olive.put("/issues/1/fix", `{"version":"2.10.0"}`)
    expect say(ann, "Same on 2.10.0").text_at("new_facts.0.kind") == "still_broken"
  })
}
