import server/scenarios { anonymous, kill, start }
import ./reading/traces
import ./scenes {
  broken_fix, comment, facts_at, inbox, notified_comments, open_issue, people, say, sign_in_as,
  sign_up, with_issue, with_server, with_unfixed_issue,
}

test "a member opens an issue, which anyone can read after a crash" with scenarios {
  with_server(() => {
    expect open_issue(sign_up("ann"), "It jumps").int_at("number") == 1
    kill()
    start([])
    issue = anonymous().get("/issues/1")
    expect issue.text_at("title") == "Menu jumps" and issue.text_at("author") == "ann"
    expect anonymous().get("/issues/2").status() == 404
  })
}

test "an issue needs a member and a title" with scenarios {
  with_server(() => {
    expect open_issue(anonymous(), "It jumps").status() == 401
    expect sign_up("ann").post("/issues", `{"title":" ","body":"It jumps"}`).status() == 400
  })
}

test "a title has up to 256 characters, however many bytes they take" with scenarios {
  with_server(() => {
    ann = sign_up("ann")
    title = "é".repeat(256)
    opened = ann.post("/issues", json.object().put("title", title).put("body", "Help").finish())
    expect opened.status() == 201 and opened.text_at("title") == title

    too_long = json.object().put("title", "{title}é").put("body", "Help").finish()
    expect ann.post("/issues", too_long).status() == 400
  })
}

test "issues are listed newest first" with scenarios {
  with_server(() => {
    for name in ["ann", "bo"] { _ = open_issue(sign_up(name), "It jumps") }
    page = anonymous().get("/issues")
    expect page.int_at("items.0.number") == 2 and page.int_at("items.1.number") == 1
  })
}

test "only a maintainer announces or withdraws a fix" with scenarios {
  with_server(() => {
    (ann, olive) = (sign_up("ann"), sign_in_as("olive"))
    _ = open_issue(ann, "It jumps")
    expect ann.put("/issues/1/fix", `{"version":"2.1.0"}`).status() == 403
    expect olive.put("/issues/1/fix", `{"version":"soon"}`).status() == 400
    expect olive.put("/issues/1/fix", `{"version":"v2.1"}`).text_at("fixed_in") == "2.1.0"
    expect olive.delete("/issues/1/fix").json_at("fixed_in") == "null"
    expect not say(ann, "Same on 2.1.0").contains("still_broken")
  })
}

test "the first report on a fixed version is news, even if that version was seen" with scenarios {
  with_server(() => {
    (ann, olive) = (sign_up("ann"), sign_in_as("olive"))
    _ = open_issue(ann, "It jumps on 2.10.0")
    _ = olive.put("/issues/1/fix", `{"version":"2.9.0"}`)
    for body in ["Fixed in 2.10.0", "2.10.0 is out!", "Thanks for 2.10.0"] { _ = say(olive, body) }
    expect not say(ann, "Same on 2.8.0 and 2.9.0-rc.1").contains("still_broken")

    news = "still_broken 2.10.0, though fixed in 2.9.0"
    expect facts_at(say(ann, "Still broken in 2.10.0"), "new_facts") == [news]
    expect say(ann, "Same on 2.10.0").json_at("folded") == "true"
    expect inbox(olive).size == 2 and inbox(olive)[1] == "6 ann posted [{news}]"

    // A second try at the fix can fail too.
    _ = olive.put("/issues/1/fix", `{"version":"2.10.0"}`)
    expect say(ann, "Same on 2.10.0").text_at("new_facts.0.kind") == "still_broken"
  })
}

test "talk of a fixed version doesn't use up its first report" with scenarios {
  talk = each(
    "Same here on 2.0.0. Looking forward to 2.1.0!",
    "+1, waiting for 2.1.0",
    "Any ETA for 2.1.0",
    "I had the same problem. After updating to 2.1.0 the menu stays put.",
  )
  with_issue(cast => {
    mention = say(cast.bob, talk)
    first = say(cast.cyd, "Still broken on 2.1.0")
    expect first.text_at("shown_for") == "new_facts"
    expect facts_at(first, "new_facts") == [broken_fix]
    expect mention.json_at("folded") == "false"
    expect facts_at(mention).has("?{broken_fix}") and not facts_at(mention).has(broken_fix)
    expect say(cast.dee, "Same on 2.1.0").json_at("folded") == "true"
    expect notified_comments() == [1, 2, 3]
  })
}

test "asking whether a fixed version is broken doesn't use up its first report" with scenarios {
  question = each(
    "**Is this still broken on 2.1.0?**",
    "Still broken on 2.1.0, guys?",
    "Is this still broken on 2.1.0",
    "Please confirm on 2.1.0",
  )
  with_issue(cast => {
    _ = say(cast.bob, question)
    expect say(cast.cyd, "Still broken on 2.1.0").text_at("shown_for") == "new_facts"
    expect notified_comments() == [1, 2, 3]
    expect people("?version=2.1.0") == `["cyd"]`
  })
}

test "a question with a comma doesn't use up a fixed version's first report" with scenarios {
  question = each(
    "Is 2.1.0 affected, too?",
    "Is 2.1.0 still affected, any news?",
    "Has it been confirmed on 2.1.0, too?",
  )
  with_issue(cast => {
    expect facts_at(say(cast.bob, question)) == ["?version 2.1.0"]
    expect people() == `["ann"]`

    first = say(cast.cyd, "Still broken on 2.1.0, any update?")
    expect first.text_at("shown_for") == "new_facts"
    expect facts_at(first, "new_facts") == ["version 2.1.0", broken_fix]
    expect notified_comments() == [1, 2, 3]
  })
}

test "a question with a comma folds no platform's first report" with scenarios {
  with_issue(cast => {
    _ = say(cast.bob, "Is iOS affected, or just Safari?")
    expect say(cast.cyd, "Same on iOS").json_at("shown_for") == `"new_facts"`
  })
}

test "thanks for a fixed version don't use up its first report" with scenarios {
  with_issue(cast => {
    _ = say(cast.bob, "Thank you for 2.1.0 👍")
    expect say(cast.cyd, "Still broken on 2.1.0").text_at("shown_for") == "new_facts"
    expect notified_comments() == [1, 2, 3]
    expect people("?version=2.1.0") == `["cyd"]`
  })
}

test "a report that its writer didn't make doesn't use up a fixed version's first" with scenarios {
  unsaid = each("[ ] Still broken on 2.1.0", "<!-- Still broken on 2.1.0 -->")
  with_issue(cast => {
    expect facts_at(say(cast.bob, unsaid)) == ["?version 2.1.0"]

    first = say(cast.cyd, "Still broken on 2.1.0")
    expect first.text_at("shown_for") == "new_facts"
    expect facts_at(first, "new_facts") == ["version 2.1.0", broken_fix]
    expect notified_comments() == [1, 2, 3]
  })
}

test "a fixed version is reported only with agreement, which may be another sentence"
    with scenarios {
  with_issue(cast => {
    _ = say(cast.bob, "2.1.0 is out!")
    bare = say(cast.cyd, "Version: 2.1.0")
    expect facts_at(bare) == ["version 2.1.0", "?{broken_fix}"]
    expect bare.json_at("new_facts") == "[]" and bare.text_at("shown_for") == "prose"
    expect people("?version=2.1.0") == `["bob","cyd"]`

    first = say(cast.dee, "Same here.\nVersion: 2.1.0")
    expect first.text_at("shown_for") == "new_facts"
    expect facts_at(first, "new_facts") == [broken_fix]
    expect notified_comments() == [1, 2, 3, 4]
  })
}

test "a plain report on a fixed version may have prose beside it" with scenarios {
  with_issue(cast => {
    expect facts_at(say(cast.bob, "Still broken on 2.1.0. Zooming triggers it.")).has(broken_fix)
    expect say(cast.cyd, "Same on 2.1.0").json_at("folded") == "true"
  })
}

test "deleting the first report on a fixed version promotes a report, and not a mention"
    with scenarios {
  with_issue(cast => {
    _ = say(cast.bob, "Still broken on 2.1.0")
    _ = say(cast.cyd, "+1, waiting for 2.1.0")
    expect say(cast.dee, "Same on 2.1.0").json_at("folded") == "true"

    _ = cast.bob.delete("/issues/1/comments/2")
    expect cast.dee.get("/issues/1/comments/4").text_at("shown_for") == "new_facts"
    expect notified_comments() == [1, 3, 3, 4]
    expect inbox(cast.olive).last() == "4 dee promoted [{broken_fix}]"
  })
}

test "asking for news of a version that isn't supposedly fixed is folded" with scenarios {
  with_issue(cast => {
    expect say(cast.bob, "Any ETA for 2.0.0").json_at("folded") == "true"
  })
}

test "saying with no version that a fixed bug is still there is prose" with scenarios {
  with_issue(cast => {
    question = "Does 2.1.0 fix it for you?"
    _ = say(cast.olive, question)
    (bobs, cyds) = (say(cast.bob, "> {question}\n\nStill broken"), say(cast.cyd, "Not fixed"))
    expect bobs.json_at("shown_for") == `"prose"` and cyds.json_at("shown_for") == `"prose"`
    expect facts_at(bobs) == ["?version 2.1.0"] and facts_at(cyds).is_empty()
    expect anonymous().get("/issues/1/tally").int_at("versions.items.size") == 2
    expect people("?version=2.0.0") == `["ann"]`
    expect people("?version=unspecified") == `["bob","cyd"]`

    first = say(cast.dee, "Still broken on 2.1.0")
    expect facts_at(first, "new_facts") == ["version 2.1.0", broken_fix]
    expect first.json_at("folded") == "false"
    expect say(cast.cyd, "Not fixed").json_at("folded") == "true"
    expect notified_comments() == [1, 3, 4, 5]
  })
}

test "other agreement is folded on a fixed issue" with scenarios {
  with_issue(cast => {
    for body in [
      "+1",
      "Still broken on 2.0.0",
      "Is it still broken?",
      "Same on Safari, any news?",
    ] {
      expect say(cast.bob, body).json_at("folded") == "true"
    }

    expect notified_comments() == [1]
  })
}

test "saying that a bug is still there is prose only if there's a fix by then" with scenarios {
  with_unfixed_issue(cast => {
    expect say(cast.bob, "Still broken").json_at("folded") == "true"
    _ = cast.olive.put("/issues/1/fix", `{"version":"2.1.0"}`)
    expect comment(2).json_at("folded") == "true"
    expect say(cast.cyd, "Still broken on Safari").json_at("shown_for") == `"prose"`
    expect notified_comments() == [1, 3]
  })
}

test "a version may follow the library's name, in a comment and in a correction" with scenarios {
  with_issue(cast => {
    start(["LIBRARY=acme-ui"])
    posted = say(cast.bob, "Still on acme-ui@2.1.0")
    expect facts_at(posted) == ["version 2.1.0", broken_fix]
    expect posted.json_at("has_prose") == "false" and people("?version=2.1.0") == `["bob"]`

    older = `{"facts":[{"kind":"version","name":"acme-ui@2.0.0","stance":"reported"}]}`
    corrected = cast.olive.post("/issues/1/comments/2/correction", older)
    expect facts_at(corrected) == ["version 2.0.0"] and corrected.json_at("folded") == "true"
  })
}

test "if the library's name isn't known, a version after it is only mentioned" with scenarios {
  with_issue(cast => {
    posted = say(cast.bob, "Still on acme-ui@2.1.0")
    expect facts_at(posted) == ["?version 2.1.0"] and posted.json_at("has_prose") == "true"
    expect people("?version=unspecified") == `["bob"]`
  })
}

test "a question about an error reports the error, and nothing else" with scenarios {
  with_issue(cast => {
    asked = say(cast.bob, "Does Chrome throw TypeError: x is null?")
    expect facts_at(asked) == ["?platform Chrome", "trace {traces.name("TypeError: x is null?")}"]
    expect asked.json_at("parts.traces") == `["TypeError: x is null?"]`
    expect asked.json_at("agrees") == "false" and people("?platform=Chrome") == "[]"
  })
}

test "what someone is thanked for is only mentioned, and a report may follow" with scenarios {
  with_issue(cast => {
    thanks = say(cast.cyd, "Thanks for the iOS build, same on Firefox")
    expect facts_at(thanks) == ["?platform iOS", "platform Firefox"]
    expect people("?platform=iOS") == "[]" and people("?platform=Firefox") == `["cyd"]`
  })
}
