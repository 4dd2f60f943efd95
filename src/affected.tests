import server/scenarios { anonymous }
import ./scenes { open_issue, people, rows, say, sign_in_as, sign_up, with_server }

fn table_at(query: Str) -> TableView {
  json.decode<TableView>(anonymous().get("/issues/1/tally{query}").body)
}

test "each person counts once in a cell, a row, a column and the total" with scenarios {
  with_server(() => {
    (ann, bo) = (sign_up("ann"), sign_up("bo"))
    _ = open_issue(ann, "The menu jumps on 2.9.0 in Safari")
    for body in ["Same on 2.9, Safari 17", "v2.9.0 Safari 18 too", "2.10.0 on Safari/Edge"] {
      _ = say(bo, body)
    }

    for _ in 0..2 { _ = say(ann, "+1") }

    shown = table_at("")
    expect rows()
      == ["2.10.0 1: Edge 1, Safari 1", "2.9.0 2: Safari 2", "unspecified 1: unspecified 1"]
    expect shown.people == 2 and shown.folded_comments == 2
    expect shown.platforms[0] == Cell { platform: "Safari", people: 2 }
    expect people("?version=2.9.0&platform=Safari") == `["ann","bo"]`
    expect people("?platform=Edge") == `["bo"]`
  })
}

test "a person leaves a cell with their last comment in it" with scenarios {
  with_server(() => {
    _ = open_issue(sign_up("ann"), "The menu jumps")
    bo = sign_up("bo")
    for _ in 0..2 { _ = say(bo, "Same on iOS") }
    _ = bo.delete("/issues/1/comments/2")
    expect people("?platform=iOS") == `["bo"]`
    _ = bo.delete("/issues/1/comments/3")
    expect people("?platform=iOS") == "[]"
  })
}

test "quoting, asking and explaining put nobody under a fact" with scenarios {
  with_server(() => {
    _ = open_issue(sign_up("ann"), "The menu jumps on iOS")
    _ = say(sign_up("bo"), "> The menu jumps on iOS\n+1")
    _ = say(sign_up("cy"), "It works for me on iOS")
    _ = say(sign_in_as("olive"), "The iOS scroll lock is to blame")
    expect people("?platform=iOS") == `["ann"]` and people() == `["ann","bo"]`
  })
}

test "rows come in pages, and say whether they're supposedly fixed" with scenarios {
  with_server(() => {
    _ = open_issue(sign_up("ann"), "Broken on v1, v3 and v2")
    _ = sign_in_as("olive").put("/issues/1/fix", `{"version":"2.0.0"}`)
    first = table_at("?limit=2").versions
    expect first.items.map(row => row.supposedly_fixed) == [true, true] and first.next == "1.0.0"
    second = table_at("?from=1.0.0").versions
    expect second.items.map(row => row.supposedly_fixed) == [false] and second.next is none
  })
}

test "a cell is found by the short name of its version" with scenarios {
  with_server(() => {
    _ = open_issue(sign_up("ann"), "The menu jumps on v2")
    expect people("?version=v2") == `["ann"]`
  })
}

test "whatever words put someone in a cell, the same words find them there" with scenarios {
  with_server(() => {
    _ = open_issue(sign_up("ann"), "The menu jumps on 1.0.0 in Edge")
    for at, (version, platform) in [
      ("2.0", "safari"),
      ("V3", "Mac OS X"),
      ("4.0.0-RC.1", "node.js"),
      ("5.1.0", "Google Chrome"),
    ] {
      _ = say(sign_up("user{at}"), "Same on {version} in {platform}")
      query = "?version={version}&platform={platform.percent_encode()}"
      expect people(query) == "[\"user{at}\"]"
    }

    expect people(each("?version=soon", "?platform=Edge+Legacy")) == "[]"
  })
}
