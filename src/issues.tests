import server/scenarios { anonymous, kill, start }
import ./scenes { sign_up, with_server }

test "a member opens an issue, which anyone can read after a crash" with scenarios {
  with_server(() => {
    expect sign_up("ann").post("/issues", `{"title":"Menu jumps"}`).int_at("number") == 1
    kill()
    start([])
    issue = anonymous().get("/issues/1")
    expect issue.text_at("title") == "Menu jumps" and issue.text_at("author") == "ann"
    expect anonymous().get("/issues/2").status() == 404
  })
}

test "an issue needs a member and a title" with scenarios {
  with_server(() => {
    expect anonymous().post("/issues", `{"title":"Menu jumps"}`).status() == 401
    expect sign_up("ann").post("/issues", `{"title":" "}`).status() == 400
  })
}
