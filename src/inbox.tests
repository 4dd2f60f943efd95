import server/scenarios
import ./scenes { open_issue, say, sign_in_as, sign_up, unread, with_server }

test "maintainers hear only of the comments that add something" with scenarios {
  with_server(() => {
    (ann, olive) = (sign_up("ann"), sign_in_as("olive"))
    _ = open_issue(ann, "The menu jumps on 2.0.0")
    for body in ["+1", "Same on 2.0.0, iOS", "iOS too", "Only when zoomed"] { _ = say(ann, body) }
    _ = say(olive, "I'll look into it")
    _ = olive.post("/issues/1/comments/2/unfold", "")

    expect unread(olive)
      == ["1 ann posted [version 2.0.0]", "3 ann posted [platform iOS]", "5 ann posted"]
    expect ann.get("/notifications").status() == 403
  })
}

test "a deleted comment's notification gives way to those that it promotes" with scenarios {
  with_server(() => {
    ann = sign_up("ann")
    _ = open_issue(ann, "The menu jumps")
    for body in ["Same on v2, iOS, Safari", "Safari on iOS too", "v2 on iOS", "v2"] {
      _ = say(ann, body)
    }

    _ = ann.delete("/issues/1/comments/2")
    expect unread(sign_in_as("olive")) == [
      "1 ann posted",
      "3 ann promoted [platform iOS] [platform Safari]",
      "4 ann promoted [version 2.0.0]",
    ]
  })
}

test "each maintainer has their own place, until they're dismissed" with scenarios {
  with_server(() => {
    (ann, mia, olive) = (sign_up("ann"), sign_up("mia"), sign_in_as("olive"))
    _ = olive.put("/maintainers/mia", "")
    _ = open_issue(ann, "The menu jumps")
    expect mia.put("/notifications/read", `{"through":2}`).status() == 400
    expect mia.put("/notifications/read", `{"through":1}`).status() == 204
    _ = say(ann, "Same on iOS")
    expect unread(mia) == ["2 ann posted [platform iOS]"] and unread(olive).size == 2

    _ = olive.delete("/maintainers/mia")
    expect mia.get("/notifications").status() == 403
  })
}
