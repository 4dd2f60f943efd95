import server/scenarios { anonymous, kill, start }
import ./scenes { open_issue, sign_up, with_server }

test "a member opens an issue, which anyone can read after a crash" with scenarios {
  with_server(() => {
    expect open_issue(sign_up("ann"), "It jumps").int_at("number") == 1
    kill()
    start([])
    issue = anonymous().get("/issues/1")
    expect issue.text_at("title") == "Menu jumps" and issue.text_at("author") == "ann"
    expect anonymous().get("/issues/2").status() == 404
  })
}

test "an issue needs a member and a title" with scenarios {
  with_server(() => {
    expect open_issue(anonymous(), "It jumps").status() == 401
    expect sign_up("ann").post("/issues", `{"title":" ","body":"It jumps"}`).status() == 400
  })
}

test "issues are listed newest first" with scenarios {
  with_server(() => {
    for name in ["ann", "bo"] { _ = open_issue(sign_up(name), "It jumps") }
    page = anonymous().get("/issues")
    expect page.int_at("items.0.number") == 2 and page.int_at("items.1.number") == 1
  })
}
