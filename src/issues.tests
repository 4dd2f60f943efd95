import server/scenarios { anonymous, kill, start }
import ./scenes { open_issue, say, sign_in_as, sign_up, with_server }

test "a member opens an issue, which anyone can read after a crash" with scenarios {
  with_server(() => {
    expect open_issue(sign_up("ann"), "It jumps").int_at("number") == 1
    kill()
    start([])
    issue = anonymous().get("/issues/1")
    expect issue.text_at("title") == "Menu jumps" and issue.text_at("author") == "ann"
    expect anonymous().get("/issues/2").status() == 404
  })
}

test "an issue needs a member and a title" with scenarios {
  with_server(() => {
    expect open_issue(anonymous(), "It jumps").status() == 401
    expect sign_up("ann").post("/issues", `{"title":" ","body":"It jumps"}`).status() == 400
  })
}

test "a title has up to 256 characters, however many bytes they take" with scenarios {
  with_server(() => {
    ann = sign_up("ann")
    title = "é".repeat(256)
    opened = ann.post("/issues", json.object().put("title", title).put("body", "Help").finish())
    expect opened.status() == 201 and opened.text_at("title") == title

    too_long = json.object().put("title", "{title}é").put("body", "Help").finish()
    expect ann.post("/issues", too_long).status() == 400
  })
}

test "issues are listed newest first" with scenarios {
  with_server(() => {
    for name in ["ann", "bo"] { _ = open_issue(sign_up(name), "It jumps") }
    page = anonymous().get("/issues")
    expect page.int_at("items.0.number") == 2 and page.int_at("items.1.number") == 1
  })
}

test "only a maintainer announces or withdraws a fix" with scenarios {
  with_server(() => {
    (ann, olive) = (sign_up("ann"), sign_in_as("olive"))
    _ = open_issue(ann, "It jumps")
    expect ann.put("/issues/1/fix", `{"version":"2.1.0"}`).status() == 403
    expect olive.put("/issues/1/fix", `{"version":"soon"}`).status() == 400
    expect olive.put("/issues/1/fix", `{"version":"v2.1"}`).text_at("fixed_in") == "2.1.0"
    expect olive.delete("/issues/1/fix").json_at("fixed_in") == "null"
    expect not say(ann, "Same on 2.1.0").contains("still_broken")
  })
}
