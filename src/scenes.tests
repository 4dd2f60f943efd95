// Helpers for the tests that run the real server on a simulated network, disk and clock.
import json
import server/scenarios { Reply, TestClient, anonymous, as_user }
import ./fact { Fact }
import ./main
import ./samples { short_name }

// Olive is the owner.
pub fn with_server(scene: fn()) {
  scenarios.run(main.main, settings: ["OWNER_NAME=olive", "OWNER_PASSWORD=olive password"], scene)
}

pub fn sign_up(name: Str) -> TestClient { enter("/join", name) }
pub fn sign_in_as(name: Str) -> TestClient { enter("/login", name) }

fn enter(path: Str, name: Str) -> TestClient {
  as_user(name).with_login(anonymous().post(path, "name={name}&password={name}+password", :form))
}

pub fn open_issue(author: TestClient, body: Str) -> Reply {
  author.post("/issues", json.object().put("title", "Menu jumps").put("body", body).finish())
}

// Comments on the first issue.
pub fn say(author: TestClient, body: Str) -> Reply {
  author.post("/issues/1/comments", json.object().put("body", body).finish())
}

pub fn comment(number: Int) -> Reply { anonymous().get("/issues/1/comments/{number}") }

// The short names of the facts at a path in a reply.
pub fn facts_at(reply: Reply, path: Str = "facts") -> List<Text> {
  facts = json.decode<List<Fact>>(reply.json_at(path)) catch e { panic("they aren't facts: {e}") }
  facts.map(short_name)
}

// The short name of the fact that reports that a fix in 2.1.0 didn't work.
pub const broken_fix = "still_broken 2.1.0, though fixed in 2.1.0"

// A maintainer's unread notifications, each as in "3 cyd promoted [platform iOS] [version 2.0.0]".
// That's its comment's number and author, its cause and its new facts.
pub fn unread(maintainer: TestClient) -> List<Text> {
  page = maintainer.get("/notifications")
  List.filled_by(page.int_at("items.size"), at => {
    item = "items.{at}"
    (author, cause) = (page.text_at("{item}.author"), page.text_at("{item}.cause"))
    facts = facts_at(page, "{item}.new_facts").map(name => " [{name}]").join("")
    "{page.int_at("{item}.comment")} {author} {cause}{facts}"
  })
}

// Those after the first, which is for the opening report.
pub fn inbox(maintainer: TestClient) -> List<Text> { unread(maintainer)[1..] }

// The number of the comment that each of Olive's notifications is about.
pub fn notified_comments() -> List<Int> {
  page = sign_in_as("olive").get("/notifications")
  List.filled_by(page.int_at("items.size"), at => page.int_at("items.{at}.comment"))
}

// Who is affected by the first issue, as JSON.
pub fn people(query: Str = "") -> Text {
  anonymous().get("/issues/1/affected{query}").json_at("people")
}

// The rows of its table, each as in "2.0.0 3: Safari 2, Edge 1". The numbers count people.
pub fn rows() -> List<Text> {
  tally = anonymous().get("/issues/1/tally")
  List.filled_by(tally.int_at("versions.items.size"), at => {
    row = "versions.items.{at}"
    cells = List.filled_by(tally.int_at("{row}.platforms.size"), column => {
      cell = "{row}.platforms.{column}"
      "{tally.text_at("{cell}.platform")} {tally.int_at("{cell}.people")}"
    })

    "{tally.text_at("{row}.version")} {tally.int_at("{row}.people")}: {cells.join(", ")}"
  })
}

// Olive and Max are maintainers.
pub data Cast {
  bob: TestClient,
  cyd: TestClient,
  dee: TestClient,
  olive: TestClient,
  max: TestClient,
}

// Runs a scene on an issue that Ann has opened, and that has no fix.
pub fn with_unfixed_issue(scene: fn(Cast)) {
  with_server(() => {
    (olive, max) = (sign_in_as("olive"), sign_up("max"))
    _ = olive.put("/maintainers/max", "")
    _ = open_issue(sign_up("ann"), "The menu jumps on 2.0.0 in Safari")
    scene(Cast { bob: sign_up("bob"), cyd: sign_up("cyd"), dee: sign_up("dee"), olive, max })
  })
}

// The same, once the issue is said to be fixed in 2.1.0.
pub fn with_issue(scene: fn(Cast)) {
  with_unfixed_issue(cast => {
    _ = cast.olive.put("/issues/1/fix", `{"version":"2.1.0"}`)
    scene(cast)
  })
}
