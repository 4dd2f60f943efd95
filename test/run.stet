// Runs the built server on real sockets and files, with the largest comments and a full thread.
import exec
import json { Json }
import settings
import tasks
import unix
import web

data Login is Json { name: Text, password: Text }
data Joined is Json { token: Text }
data Numbered is Json { number: Int }
data Listing is Json { items: List<Numbered> }
data Comment is Json { body: Text }
data Repeat is Json { repeats: Int?, folded: Bool }
data Fact { kind: Text, name: Text, stance: Text }
data Changes is Json { facts: List<Fact> }
data Tally is Json { people: Int, folded_comments: Int }

const longest_body = 65_536
const longest_request = 400_000
const bytes_per_fact = 54
const most_facts = 64
const most_comments = 5_000
const most_by_member = 1_000
const crowd = 20

// Starts the server, and waits until it says that it's ready.
fn start() -> exec.Child {
  program = settings.program("PROGRAM") else panic("PROGRAM isn't set")
  options = exec.Start {
    output: :pipe,
    error: :inherit,
    overrides: exec.any_environment(),
    settings: [
      exec.EnvVar { name: "OWNER_NAME", value: "olive" },
      exec.EnvVar { name: "OWNER_PASSWORD", value: "a long password" },
    ],
  }

  :started(server) = exec.start(program, options) else panic("the server didn't start")
  if Exec.stream(server, :output)?.next() is none { panic("the server didn't start") }
  server
}

fn join(url: Url, name: Str, path: Url = "/join") -> web.Client {
  var client = web.Client { site: web.site(url) }
  login = Login { name, password: "a long password" }
  token = client.post_json<Joined>(path, json.encode(login)).token
  client.auth = web.bearer_from_secret(copy token, url)
  client
}

fn post(author: web.Client, issue: Int, body: Str) {
  saved = author.post_json<Comment>("/issues/{issue}/comments", json.encode(Comment { body }))
  if saved.body != body { panic("a comment's words were changed") }
}

// Has the crowd fill issue 1 with the same reply, which names as many facts as a comment may.
fn fill_thread(url: Url) {
  platforms = "Windows macOS Linux Android iOS Chrome Firefox Safari"
  versions = List.filled_by(most_facts - platforms.words().count(), minor => "v1.{minor}")
  body = "Same on {versions.join(" ")} {platforms}"
  people = List.filled_by(crowd, n => join(url, "user{n}"))
  _ = tasks.map_index(crowd, n => {
    for _ in n + 1..most_comments by crowd { post(people[n], 1, body) }
  })
}

// Gives the first reply other facts, in as long a list as a request can hold. That promotes the
// next.
fn correct_first_reply(url: Url) {
  olive = join(url, "olive", "/login")
  facts = List.filled_by(longest_request / bytes_per_fact, n => Fact {
    kind: "version",
    name: "v2.{n % most_facts}",
    stance: "reported",
  })

  _ = olive.post_json<Numbered>("/issues/1/comments/2/correction", json.encode(Changes { facts }))
}

// Has a member fill their quota with long comments that differ only at the end. Returns the last.
fn fill_quota(author: web.Client) -> Text {
  var body = ""
  for n in 1..most_by_member {
    body = "{"a".repeat(longest_body - 4)}{n.zero_pad(3)}"
    post(author, 3, body)
  }

  body
}

fn main() {
  url = settings.url("URL") else panic("URL isn't set")
  var server = start()
  ann = join(url, "ann")
  for _ in 0..3 {
    _ = ann.post_json<Numbered>("/issues", `{"title":"Menu jumps","body":"It jumps"}`)
  }

  for piece in ["a\n", "\u{1}", "> a\n", "at a.js:1\n", "+1 ", "- [x] ", "- [ ] iOS\n", "1. "] {
    post(ann, 2, piece.repeat(longest_body / piece.size))
  }

  for piece in ["<!--\n", "a<!---->", "Error: <!--\n-->", "Error: <!---->", "> <!--a-->\n"] {
    post(ann, 2, piece.repeat(longest_body / piece.size))
  }

  for piece in ["[", "a [ ", " a [ ]\n", "Is a, ", "Is a?, "] {
    post(ann, 2, piece.repeat(longest_body / piece.size))
  }

  post(ann, 2, "[ ] a{"\n Error: a".repeat(longest_body / 10 - 1)}")
  post(ann, 2, "at a.js?{"v=1.0&!a?".repeat(longest_body / 9 - 2)}:1")
  post(ann, 2, "at {"node_modules/v1 a/".repeat(longest_body / 19)}index.js:1")
  fill_thread(url)
  if ann.get_json<Listing>("/issues/1/comments").items.size != 2 { panic("the thread is wrong") }
  correct_first_reply(url)
  bob = join(url, "bob")
  last_body = fill_quota(bob)

  // It's all really on the disk.
  _ = exec.stop(server, :kill, 0s)
  server = start()
  tally = ann.get_json<Tally>("/issues/1/tally")
  if tally != (Tally { people: crowd + 1, folded_comments: most_comments - 3 }) {
    panic("the tally is wrong")
  }

  if ann.get_json<Listing>("/issues/1/comments").items.size != 3 { panic("the thread is wrong") }

  again =
    bob.post_json<Repeat>("/issues/3/comments", json.encode(Comment { body: "{last_body}\n" }))
  if again != (Repeat { repeats: most_by_member, folded: true }) { panic("a repeat was missed") }

  _ = bob.request("/issues/3/comments/{most_by_member}", web.Request { method: "DELETE" })
  promoted = bob.get_json<Repeat>("/issues/3/comments/{most_by_member + 1}")
  if promoted != (Repeat { ..again, folded: false }) { panic("the next copy wasn't shown") }

  // On Windows, :term is a kill.
  stopped = exec.stop(server, :term, 10s)
  if stopped is not :exited(0) and Process.system() is not :windows {
    panic("the server didn't stop cleanly")
  }
}
