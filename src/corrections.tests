import server/scenarios { anonymous, power_loss, start, wait }
import ./fact { Kind }
import ./scenes { broken_fix, comment, facts_at, inbox, people, say, with_issue }

// The first reply, which is Bob's in every scene.
const bobs = "/issues/1/comments/2/correction"

test "a maintainer folds prose that adds nothing" with scenarios {
  with_issue(cast => {
    posted = say(cast.bob, "Same here, this is blocking us")
    folded = cast.olive.post(bobs, `{"has_prose":false}`)
    expect folded.status() == 200 and folded.json_at("folded") == "true"
    expect ["body", "parts"].all(path => folded.json_at(path) == posted.json_at(path))
    expect inbox(cast.olive).is_empty() and inbox(cast.max).is_empty()
    expect people() == `["ann","bob"]`
    expect say(cast.cyd, "> Same here, this is blocking us\n\n+1").json_at("folded") == "true"

    _ = cast.olive.post("/issues/1/comments/2/unfold", "")
    again = cast.olive.post(bobs, `{"agrees":false}`)
    expect again.text_at("shown_for") == "unfolded"
    expect again.json_at("agrees") == "false" and again.json_at("has_prose") == "false"
    expect again.json_at("correction.first") == `{"facts":[],"agrees":true,"has_prose":true}`
    expect cast.olive.delete(bobs).text_at("shown_for") == "prose"
    expect cast.olive.post(bobs, `{"has_prose":false}`).text_at("shown_for") == "unfolded"
  })
}

test "only a maintainer corrects a comment, and the others hear of it" with scenarios {
  with_issue(cast => {
    _ = say(cast.bob, "+1")
    for (client, path, status) in [
      (anonymous(), bobs, 401),
      (cast.bob, bobs, 403),
      (cast.olive, "/issues/1/comments/9/correction", 404),
    ] {
      expect client.post(path, `{"has_prose":true}`).status() == status
      expect client.delete(path).status() == status
    }

    expect comment(2).json_at("folded") == "true" and comment(2).json_at("correction") == "null"
    expect cast.olive.post(bobs, `{"has_prose":true}`).text_at("shown_for") == "prose"
    expect inbox(cast.max) == ["2 bob corrected"] and inbox(cast.olive).is_empty()
  })
}

test "a correction names its latest maker, until the first reading is back" with scenarios {
  with_issue(cast => {
    posted = say(cast.bob, "+1")
    first = cast.olive.post(bobs, `{"has_prose":true}`)
    wait(1m)
    expect cast.max.post(bobs, each("\{}", `{"has_prose":true}`)).body == first.body

    second = cast.max.post(bobs, `{"agrees":false}`)
    expect second.text_at("correction.by") == "max"
    expect second.text_at("correction.at") > first.text_at("correction.at")
    expect inbox(cast.olive) == ["2 bob corrected"] and inbox(cast.max).is_empty()
    expect cast.max.post(bobs, `{"agrees":true,"has_prose":false}`).body == posted.body
  })
}

test "an opening report and a maintainer's reply can be corrected, and stay shown" with scenarios {
  with_issue(cast => {
    opening = cast.olive.post("/issues/1/comments/1/correction", `{"has_prose":false}`)
    expect opening.text_at("shown_for") == "opening"
    expect cast.max.get("/notifications").text_at("items.0.cause") == "corrected"

    _ = say(cast.max, "Confirmed")
    expect cast.olive.post(bobs, `{"agrees":false}`).text_at("shown_for") == "maintainer"
    expect cast.olive.post(bobs, `{"has_prose":true}`).text_at("shown_for") == "prose"
    expect people() == `["ann"]` and inbox(cast.max).is_empty()
  })
}

fn reports(kind: Kind, names: [Str]) -> List<Fact> {
  names.map(name => Fact { kind, name, stance: :reported })
}

fn with_facts(facts: List<Fact>) -> Text { json.object().put("facts", facts).finish() }

test "a correction frees a first report, and taking it back folds that again" with scenarios {
  with_issue(cast => {
    posted = say(cast.bob, "+1, any ETA for 2.1.0")
    for member in [cast.cyd, cast.dee] {
      expect say(member, "Still broken on 2.1.0").json_at("folded") == "true"
    }

    corrected =
      cast.olive.post(bobs, `{"facts":[{"kind":"version","name":"2.1.0","stance":"mentioned"}]}`)
    expect facts_at(corrected) == ["?version 2.1.0"]
    expect corrected.text_at("shown_for") == "new_facts"
    expect corrected.text_at("correction.by") == "olive"
    expect facts_at(corrected, "correction.first.facts") == ["version 2.1.0", broken_fix]
    expect comment(3).json_at("folded") == "false" and comment(4).json_at("folded") == "true"
    expect people("?version=unspecified") == `["bob"]`
    expect people("?version=2.1.0") == `["cyd","dee"]`
    promotion = "3 cyd promoted [version 2.1.0] [{broken_fix}]"
    expect inbox(cast.max) == ["2 bob corrected [?version 2.1.0]", promotion]
    expect inbox(cast.olive) == [promotion]

    restored = cast.olive.delete(bobs)
    expect restored.status() == 200 and restored.body == posted.body
    expect restored.json_at("correction") == "null" and comment(3).json_at("folded") == "true"
    expect people("?version=2.1.0") == `["bob","cyd","dee"]`
    expect inbox(cast.max) == ["2 bob corrected [version 2.1.0] [{broken_fix}]"]
    expect inbox(cast.olive).is_empty()

    before = cast.max.get("/notifications").body
    expect cast.olive.delete(bobs).status() == 200
    expect cast.max.get("/notifications").body == before
  })
}

test "a fact that's corrected away is unseen again" with scenarios {
  with_issue(cast => {
    _ = say(cast.bob, "Same here\n\nSent from my iPhone")
    expect cast.olive.post(bobs, `{"has_prose":false}`).text_at("shown_for") == "new_facts"
    expect cast.olive.post(bobs, `{"facts":[]}`).json_at("folded") == "true"
    expect say(cast.cyd, "Same on iPhone").text_at("shown_for") == "new_facts"
    for maintainer in [cast.olive, cast.max] {
      expect inbox(maintainer) == ["3 cyd posted [platform iPhone]"]
    }
  })
}

test "a corrected report folds a later one, until it's deleted" with scenarios {
  with_issue(cast => {
    expect facts_at(say(cast.bob, "2.1.5 did not fix it")) == ["?version 2.1.5"]
    expect say(cast.cyd, "Still broken on 2.1.5").json_at("folded") == "false"

    corrected = cast.olive.post(bobs, with_facts(reports(:version, ["v2.1.5"])))
    expect facts_at(corrected) == ["version 2.1.5", "still_broken 2.1.5, though fixed in 2.1.0"]
    both = "[version 2.1.5] [still_broken 2.1.5, though fixed in 2.1.0]"
    expect comment(3).json_at("folded") == "true" and inbox(cast.max) == ["2 bob corrected {both}"]
    expect people("?version=2.1.5") == `["bob","cyd"]`

    _ = cast.bob.delete("/issues/1/comments/2")
    expect comment(3).json_at("folded") == "false"
    for maintainer in [cast.olive, cast.max] {
      expect inbox(maintainer) == ["3 cyd promoted {both}"]
    }
  })
}

test "a later comment that still adds something keeps its notification" with scenarios {
  with_issue(cast => {
    posted = say(cast.bob, "Same on iOS 17.1 and 17.2")
    _ = say(cast.cyd, "Zooming in Chrome triggers it on iOS 17.2")
    expect say(cast.dee, "Same on Chrome").json_at("folded") == "true"
    cyds_news = cast.olive.get("/notifications").json_at("items.2")

    facts = reports(:platform_version, ["ios 17.1", "iOS 17.2"])
    sent_back = json.decode<Fact>(posted.json_at("facts.3"))
    expect sent_back.kind is :still_broken
    corrected = cast.olive.post(bobs, with_facts(facts + [sent_back]))
    expect facts_at(corrected)
      == ["platform iOS", "platform_version iOS 17.1", "platform_version iOS 17.2"]
    expect cast.max.post(bobs, with_facts(facts.reversed())).body == corrected.body

    for has_restarted in [false, true] {
      if has_restarted {
        power_loss()
        start([])
      }

      expect comment(2).body == corrected.body and comment(2).text_at("correction.by") == "olive"
      expect not anonymous().get("/issues/1/tally").contains("17.2.0")
      expect facts_at(comment(3), "new_facts") == ["platform Chrome"]
      expect comment(4).json_at("folded") == "true"
      expect cast.olive.get("/notifications").json_at("items.1") == cyds_news
      expect inbox(cast.olive).size == 1
      expect inbox(cast.max) == [
        "3 cyd posted [platform Chrome] [platform_version iOS 17.2]",
        "2 bob corrected [platform iOS] [platform_version iOS 17.1] [platform_version iOS 17.2]",
      ]
    }
  })
}

test "a list with a bad fact, or too many, changes nothing" with scenarios {
  versions = List.filled_by(65, minor => "1.{minor}.0")
  with_issue(cast => {
    posted = say(cast.bob, "+1")
    others_trace = say(cast.cyd, "TypeError: x is null").text_at("facts.0.name")
    for facts in [
      reports(:platform, ["Netscape"]),
      reports(:version, ["latest"]),
      reports(:trace, [others_trace]),
      reports(:version, versions.map(name => name[..])),
    ] {
      body = json.object().put("facts", facts).put("has_prose", true).finish()
      expect cast.olive.post(bobs, body).status() == 400
    }

    expect comment(2).body == posted.body
  })
}

test "a trace that was corrected away can be given again" with scenarios {
  with_issue(cast => {
    trace_name = say(cast.bob, "TypeError: x is null").text_at("facts.0.name")
    _ = cast.olive.post(bobs, `{"facts":[],"agrees":true}`)
    again = cast.olive.post(bobs, with_facts(reports(:trace, [trace_name])))
    expect facts_at(again, "new_facts") == ["trace {trace_name}"]
  })
}

test "only a list of facts goes by the present fix" with scenarios {
  with_issue(cast => {
    posted = say(cast.bob, "Still broken on 2.1.0")
    _ = cast.olive.put("/issues/1/fix", `{"version":"2.0.5"}`)
    expect cast.olive.post(bobs, `{"has_prose":true}`).json_at("facts") == posted.json_at("facts")
    expect facts_at(cast.olive.post(bobs, "\{\"facts\":{posted.json_at("facts")}}"))
      == ["version 2.1.0", "still_broken 2.1.0, though fixed in 2.0.5"]
    expect cast.olive.delete(bobs).body == posted.body
  })
}

test "dropping a platform from a hopeful comment doesn't fold a real report" with scenarios {
  with_issue(cast => {
    posted = say(cast.bob, "+1, waiting for 2.1.0 on iOS")
    expect say(cast.cyd, "Still broken on 2.1.0").json_at("folded") == "false"

    facts = json.decode<List<Fact>>(posted.json_at("facts"))
    corrected = cast.olive.post(bobs, with_facts(facts.filter(fact => fact.name != "iOS")))
    expect facts_at(corrected) == ["version 2.1.0", "?{broken_fix}"]
    expect comment(3).json_at("folded") == "false"
    expect inbox(cast.olive) == ["3 cyd posted [{broken_fix}]"]

    bare = cast.olive.post(bobs, with_facts(reports(:version, ["2.1.0"])))
    expect facts_at(bare) == ["version 2.1.0", broken_fix]
    expect comment(3).json_at("folded") == "true" and inbox(cast.olive).is_empty()
  })
}
