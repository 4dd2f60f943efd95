import error
import server/scenarios { anonymous }
import ./folding
import ./samples { open_by, post_by, short_name }
import ./scenes {
  broken_fix, comment, facts_at, inbox, notified_comments, open_issue, people, say, sign_in_as,
  sign_up, with_issue, with_server, with_unfixed_issue,
}
import ./state { State }
import ./tally

test "the first report on a fixed version is news, even if that version was seen" with scenarios {
  with_server(() => {
    (ann, olive) = (sign_up("ann"), sign_in_as("olive"))
    _ = open_issue(ann, "It jumps on 2.10.0")
    _ = olive.put("/issues/1/fix", `{"version":"2.9.0"}`)
    for body in ["Fixed in 2.10.0", "2.10.0 is out!", "Thanks for 2.10.0"] { _ = say(olive, body) }
    expect not say(ann, "Same on 2.8.0 and 2.9.0-rc.1").contains("still_broken")

    news = "still_broken 2.10.0, though fixed in 2.9.0"
    expect facts_at(say(ann, "Still broken in 2.10.0"), "new_facts") == [news]
    expect say(ann, "Same on 2.10.0").json_at("folded") == "true"
    expect inbox(olive).size == 2 and inbox(olive)[1] == "6 ann posted [{news}]"

    // A second try at the fix can fail too.
    _ = olive.put("/issues/1/fix", `{"version":"2.10.0"}`)
    expect say(ann, "Same on 2.10.0").text_at("new_facts.0.kind") == "still_broken"
  })
}

test "talk of a fixed version doesn't use up its first report" with scenarios {
  talk = each(
    "Same here on 2.0.0. Looking forward to 2.1.0!",
    "+1, waiting for 2.1.0",
    "Any ETA for 2.1.0",
    "I had the same problem. After updating to 2.1.0 the menu stays put.",
  )
  with_issue(cast => {
    mention = say(cast.bob, talk)
    first = say(cast.cyd, "Still broken on 2.1.0")
    expect first.text_at("shown_for") == "new_facts"
    expect facts_at(first, "new_facts") == [broken_fix]
    expect mention.json_at("folded") == "false"
    expect facts_at(mention).has("?{broken_fix}") and not facts_at(mention).has(broken_fix)
    expect say(cast.dee, "Same on 2.1.0").json_at("folded") == "true"
    expect notified_comments() == [1, 2, 3]
  })
}

test "asking whether a fixed version is broken doesn't use up its first report" with scenarios {
  question = each(
    "**Is this still broken on 2.1.0?**",
    "Still broken on 2.1.0, guys?",
    "Is this still broken on 2.1.0",
    "Please confirm on 2.1.0",
  )
  with_issue(cast => {
    _ = say(cast.bob, question)
    expect say(cast.cyd, "Still broken on 2.1.0").text_at("shown_for") == "new_facts"
    expect notified_comments() == [1, 2, 3]
    expect people("?version=2.1.0") == `["cyd"]`
  })
}

test "a question with a comma doesn't use up a fixed version's first report" with scenarios {
  question = each(
    "Is 2.1.0 affected, too?",
    "Is 2.1.0 still affected, any news?",
    "Has it been confirmed on 2.1.0, too?",
  )
  with_issue(cast => {
    expect facts_at(say(cast.bob, question)) == ["?version 2.1.0"]
    expect people() == `["ann"]`

    first = say(cast.cyd, "Still broken on 2.1.0, any update?")
    expect first.text_at("shown_for") == "new_facts"
    expect facts_at(first, "new_facts") == ["version 2.1.0", broken_fix]
    expect notified_comments() == [1, 2, 3]
  })
}

test "thanks for a fixed version don't use up its first report" with scenarios {
  with_issue(cast => {
    _ = say(cast.bob, "Thank you for 2.1.0 👍")
    expect say(cast.cyd, "Still broken on 2.1.0").text_at("shown_for") == "new_facts"
    expect notified_comments() == [1, 2, 3]
    expect people("?version=2.1.0") == `["cyd"]`
  })
}

test "a report that its writer didn't make doesn't use up a fixed version's first" with scenarios {
  unsaid = each("[ ] Still broken on 2.1.0", "<!-- Still broken on 2.1.0 -->")
  with_issue(cast => {
    expect facts_at(say(cast.bob, unsaid)) == ["?version 2.1.0"]

    first = say(cast.cyd, "Still broken on 2.1.0")
    expect first.text_at("shown_for") == "new_facts"
    expect facts_at(first, "new_facts") == ["version 2.1.0", broken_fix]
    expect notified_comments() == [1, 2, 3]
  })
}

test "a fixed version is reported only with agreement, which may be another sentence"
    with scenarios {
  with_issue(cast => {
    _ = say(cast.bob, "2.1.0 is out!")
    bare = say(cast.cyd, "Version: 2.1.0")
    expect facts_at(bare) == ["version 2.1.0", "?{broken_fix}"]
    expect bare.json_at("new_facts") == "[]" and bare.text_at("shown_for") == "prose"
    expect people("?version=2.1.0") == `["bob","cyd"]`

    first = say(cast.dee, "Same here.\nVersion: 2.1.0")
    expect first.text_at("shown_for") == "new_facts"
    expect facts_at(first, "new_facts") == [broken_fix]
    expect notified_comments() == [1, 2, 3, 4]
  })
}

test "a plain report on a fixed version may have prose beside it" with scenarios {
  with_issue(cast => {
    expect facts_at(say(cast.bob, "Still broken on 2.1.0. Zooming triggers it.")).has(broken_fix)
    expect say(cast.cyd, "Same on 2.1.0").json_at("folded") == "true"
  })
}

test "deleting the first report on a fixed version promotes a report, and not a mention"
    with scenarios {
  with_issue(cast => {
    _ = say(cast.bob, "Still broken on 2.1.0")
    _ = say(cast.cyd, "+1, waiting for 2.1.0")
    expect say(cast.dee, "Same on 2.1.0").json_at("folded") == "true"

    _ = cast.bob.delete("/issues/1/comments/2")
    expect cast.dee.get("/issues/1/comments/4").text_at("shown_for") == "new_facts"
    expect notified_comments() == [1, 3, 3, 4]
    expect inbox(cast.olive).last() == "4 dee promoted [{broken_fix}]"
  })
}

test "asking for news of a version that isn't supposedly fixed is folded" with scenarios {
  with_issue(cast => {
    expect say(cast.bob, "Any ETA for 2.0.0").json_at("folded") == "true"
  })
}

test "saying with no version that a fixed bug is still there is prose" with scenarios {
  with_issue(cast => {
    question = "Does 2.1.0 fix it for you?"
    _ = say(cast.olive, question)
    (bobs, cyds) = (say(cast.bob, "> {question}\n\nStill broken"), say(cast.cyd, "Not fixed"))
    expect bobs.json_at("shown_for") == `"prose"` and cyds.json_at("shown_for") == `"prose"`
    expect facts_at(bobs) == ["?version 2.1.0"] and facts_at(cyds).is_empty()
    expect anonymous().get("/issues/1/tally").int_at("versions.items.size") == 2
    expect people("?version=2.0.0") == `["ann"]`
    expect people("?version=unspecified") == `["bob","cyd"]`

    first = say(cast.dee, "Still broken on 2.1.0")
    expect facts_at(first, "new_facts") == ["version 2.1.0", broken_fix]
    expect first.json_at("folded") == "false"
    expect say(cast.cyd, "Not fixed").json_at("folded") == "true"
    expect notified_comments() == [1, 3, 4, 5]
  })
}

test "other agreement is folded on a fixed issue" with scenarios {
  with_issue(cast => {
    for body in [
      "+1",
      "Still broken on 2.0.0",
      "Is it still broken?",
      "Same on Safari, any news?",
    ] {
      expect say(cast.bob, body).json_at("folded") == "true"
    }

    expect notified_comments() == [1]
  })
}

test "saying that a bug is still there is prose only if there's a fix by then" with scenarios {
  with_unfixed_issue(cast => {
    expect say(cast.bob, "Still broken").json_at("folded") == "true"
    _ = cast.olive.put("/issues/1/fix", `{"version":"2.1.0"}`)
    expect comment(2).json_at("folded") == "true"
    expect say(cast.cyd, "Still broken on Safari").json_at("shown_for") == `"prose"`
    expect notified_comments() == [1, 3]
  })
}

// What people write about a release without plainly saying that it has the bug.
table Talk     | written: Str {
  hope         | "Looking forward to 2.1.0!"
  eager        | "+1, waiting for 2.1.0."
  relief       | "After updating to 2.1.0 the menu stays put."
  notice       | "2.1.0 is out!"
  cheers       | "Hello, 2.1.0 🙏"
  thanks       | "Thanks for 2.1.0!"
  eta          | "Any ETA for 2.1.0"
  question     | "Still broken on 2.1.0?"
  quote        | "> Still broken on 2.1.0"
  past_trouble | "I had the same problem before."
}

test "no prose or thanks hides the first plain report on a fixed version" (
  earlier: List<(Talk, List<Talk>)>,
) {
  var state = State {}
  open_by(edit state, "ann", "The menu jumps on 2.0.0")
  expect state.issues.update(1, issue => { issue.fixed_in = Version.parse("2.1.0") })
  for (first, rest) in earlier {
    post_by(edit state, "bo", ([first] + rest).map(talk => talk.written).join("\n"))
  }

  post_by(edit state, "cy", "Still broken on 2.1.0")
  (id, comment) = state.comments.all().reversed().limit(1).to_list()[0]
  expect folding.reason_shown(state.comments, id, comment) == :new_facts

  news = state.notifications.get(state.last_notification) else panic("opening an issue is news")
  expect news.comment == id and news.new_facts.map(short_name).has(broken_fix)
}

table Lasting  | written: Str {
  still        | "Still happening"
  persists     | "The issue persists"
  not_fixed    | "NOT FIXED"
  isnt_fixed   | "It isn’t fixed"
  not_resolved | "This is not resolved"
}

// A line with no prose, which may have room at its "_" for words that the bug has lasted.
table Remark | written: Str            | says_it: Bool | reports_version: Bool {
  bare       | "_"                     | true          | false
  polite     | "Hi, _, any news?"      | true          | false
  second     | "Thanks! _."            | true          | false
  ticked     | "- [x] _"               | true          | false
  platform   | "_ on Safari 17.2"      | true          | false
  version    | "_ on 2.0.0"            | true          | true
  asked      | "_?"                    | false         | false
  asked_late | "Same here, _?"         | false         | false
  quoted     | "> _ on 2.0.0"          | false         | false
  crash      | "TypeError: _"          | false         | false
  me_too     | "+1, broken for me too" | false         | false
  field      | "Version: 2.0.0"        | false         | true
}

test "stock words are prose just if they say that a fixed bug has lasted, and report no version" (
  first: Remark,
  second: Remark?,
  lasting: Lasting,
  has_fix: Bool,
) {
  remarks: List<Remark> = if second is some(other) { [first, other] } else { [first] }
  body = remarks.map(remark => remark.written.replace("_", lasting.written)).join("\n\n")

  // Ann has said it all before, so it has no unseen fact.
  var state = State {}
  open_by(edit state, "ann", body)
  if has_fix {
    expect state.issues.update(1, issue => { issue.fixed_in = Version.parse("2.1.0") })
  }

  post_by(edit state, "bo", body)

  is_news = has_fix
    and remarks.any(remark => remark.says_it)
    and not remarks.any(remark => remark.reports_version)
  (anns, bos) = (error.found(state.comments.get((1, 1))), error.found(state.comments.get((1, 2))))
  expect folding.is_folded(state.comments, (1, 2), bos) == not is_news
  expect state.notifications.count_by(it => it.comment, (1, 2)) == if is_news { 1 } else { 0 }
  expect bos.facts == anns.facts and tally.report_of(bos)?.person == "bo"
}
