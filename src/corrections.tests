import server/scenarios { Reply, TestClient, anonymous, wait }
import ./fact { Fact }
import ./scenes { open_issue, say, sign_in_as, sign_up, with_server }

// Olive and Max are maintainers.
data Cast { bob: TestClient, cyd: TestClient, dee: TestClient, olive: TestClient, max: TestClient }

// Runs a scene on an issue that Ann has opened, and that's said to be fixed in 2.1.0.
fn with_issue(scene: fn(Cast)) {
  with_server(() => {
    (olive, max) = (sign_in_as("olive"), sign_up("max"))
    _ = olive.put("/maintainers/max", "")
    _ = open_issue(sign_up("ann"), "The menu jumps on 2.0.0 in Safari")
    _ = olive.put("/issues/1/fix", `{"version":"2.1.0"}`)
    scene(Cast { bob: sign_up("bob"), cyd: sign_up("cyd"), dee: sign_up("dee"), olive, max })
  })
}

// The first reply, which is Bob's in every scene.
const bobs = "/issues/1/comments/2/correction"

fn comment(number: Int) -> Reply { anonymous().get("/issues/1/comments/{number}") }

fn people(query: Str) -> Text {
  anonymous().get("/issues/1/affected{query}").json_at("people")
}

// The names of a list of facts, with a "?" before each that's only mentioned.
fn names_at(reply: Reply, path: Str) -> List<Text> {
  facts = json.decode<List<Fact>>(reply.json_at(path)) catch e { panic("they aren't facts: {e}") }
  facts.map(fact => if fact.stance is :mentioned { "?{fact.name}" } else { fact.name })
}

// Each notification after Ann's, as its author, its cause and its facts.
fn inbox(maintainer: TestClient) -> List<Text> {
  page = maintainer.get("/notifications")
  all = List.filled_by(page.int_at("items.size"), at => {
    facts = names_at(page, "items.{at}.new_facts").map(name => " [{name}]").join("")
    "{page.text_at("items.{at}.author")} {page.text_at("items.{at}.cause")}{facts}"
  })

  all[1..]
}

test "a maintainer folds prose that adds nothing" with scenarios {
  with_issue(cast => {
    posted = say(cast.bob, "Same here, this is blocking us")
    folded = cast.olive.post(bobs, `{"has_prose":false}`)
    expect folded.status() == 200 and folded.json_at("folded") == "true"
    expect ["body", "parts"].all(path => folded.json_at(path) == posted.json_at(path))
    expect inbox(cast.olive).is_empty() and inbox(cast.max).is_empty()
    expect people("") == `["ann","bob"]`
    expect say(cast.cyd, "> Same here, this is blocking us\n\n+1").json_at("folded") == "true"

    _ = cast.olive.post("/issues/1/comments/2/unfold", "")
    again = cast.olive.post(bobs, `{"agrees":false}`)
    expect again.text_at("shown_for") == "unfolded"
    expect again.json_at("agrees") == "false" and again.json_at("has_prose") == "false"
    expect again.json_at("correction.first") == `{"facts":[],"agrees":true,"has_prose":true}`
    expect cast.olive.delete(bobs).text_at("shown_for") == "prose"
    expect cast.olive.post(bobs, `{"has_prose":false}`).text_at("shown_for") == "unfolded"
  })
}

test "only a maintainer corrects a comment, and the others hear of it" with scenarios {
  with_issue(cast => {
    _ = say(cast.bob, "+1")
    for (client, path, status) in [
      (anonymous(), bobs, 401),
      (cast.bob, bobs, 403),
      (cast.olive, "/issues/1/comments/9/correction", 404),
    ] {
      expect client.post(path, `{"has_prose":true}`).status() == status
      expect client.delete(path).status() == status
    }

    expect comment(2).json_at("folded") == "true" and comment(2).json_at("correction") == "null"
    expect cast.olive.post(bobs, `{"has_prose":true}`).text_at("shown_for") == "prose"
    expect inbox(cast.max) == ["bob corrected"] and inbox(cast.olive).is_empty()
  })
}

test "a correction names its latest maker, until the first reading is back" with scenarios {
  with_issue(cast => {
    posted = say(cast.bob, "+1")
    first = cast.olive.post(bobs, `{"has_prose":true}`)
    wait(1m)
    expect cast.max.post(bobs, each("\{}", `{"has_prose":true}`)).body == first.body

    second = cast.max.post(bobs, `{"agrees":false}`)
    expect second.text_at("correction.by") == "max"
    expect second.text_at("correction.at") > first.text_at("correction.at")
    expect inbox(cast.olive) == ["bob corrected"] and inbox(cast.max).is_empty()
    expect cast.max.post(bobs, `{"agrees":true,"has_prose":false}`).body == posted.body
  })
}

test "an opening report and a maintainer's reply can be corrected, and stay shown" with scenarios {
  with_issue(cast => {
    opening = cast.olive.post("/issues/1/comments/1/correction", `{"has_prose":false}`)
    expect opening.text_at("shown_for") == "opening"
    expect cast.max.get("/notifications").text_at("items.0.cause") == "corrected"

    _ = say(cast.max, "Confirmed")
    expect cast.olive.post(bobs, `{"agrees":false}`).text_at("shown_for") == "maintainer"
    expect cast.olive.post(bobs, `{"has_prose":true}`).text_at("shown_for") == "prose"
    expect people("") == `["ann"]` and inbox(cast.max).is_empty()
  })
}
