// Compares a thread with a plain model, from each comment's text to the notifications and the
// table. Unlike the code, the model stores which comments are shown, and calls none of it.
import ./samples { open_by, post_by }
import ./tally

table Subject | written: Str {
  old_version | "1.0.0"
  new_version | "2.0.0"
  ios         | "iOS"
  linux       | "Linux"
  crash       | "TypeError: x"
}

// How a comment begins. Only the first says in the writer's own stock words that they have the bug.
table Opener    | written: Str {
  me_too        | "Me too"
  thanks        | "Hi, thanks!"
  asks_for_news | "Any ETA"
  asks_if_same  | "Same here?"
  quotes_me_too | "> Me too"
  tells_a_story | "I had the same trouble"
}

type Writer = ann | bo | cy

data Post {
  writer: Writer,
  opener: Opener,
  reports: List<Subject>,
  uses_checklist: Bool,
  reports_in_prose: Subject?,
  leaves_unticked: Subject?,
  quotes: Subject?,
  has_prose: Bool,
}

type Step = post(Post) | delete(u8) | unfold(u8) | fix_in_new_version

fn Post.body(self) -> Text {
  var lines: List<Text> = [@opener.written]
  for subject in @reports {
    lines.push(if @uses_checklist { "- [x] {subject.written}" } else { subject.written })
  }

  if @leaves_unticked is some(subject) { lines.push("- [ ] Same with {subject.written}") }
  if @reports_in_prose is some(subject) { lines.push("It flickers with {subject.written}") }
  if @quotes is some(subject) { lines.push("> {subject.written}") }
  if @has_prose { lines.push("Only when zoomed") }
  lines.join("\n\n")
}

fn Post.names(self, subject: Subject) -> Bool {
  @reports.has(subject) or @reports_in_prose == subject
}

// A fact here is a text, which begins with "?" if it's only mentioned.
data Entry { number: Int, post: Post, facts: Set<Text>, is_shown: Bool }
data News { comment: Int, facts: Set<Text> }

data Model {
  entries: List<Entry> = [],
  news: List<News> = [],
  last: Int = 1,
  is_fixed: Bool = false,
}

fn Model.unseen_at(self, at: Int) -> Set<Text> {
  @entries[at].facts.filter(fact => {
    not @entries[..at].any(
      earlier => earlier.facts.has(fact) or earlier.facts.has(fact.trim_prefix("?"))
    )
  })
}

fn Model.announce(edit self, at: Int, facts: Set<Text>) {
  @entries[at].is_shown = true
  @news.push(News { comment: @entries[at].number, facts })
}

fn Model.add(edit self, new: Post) {
  var facts = Set<Text>()
  for subject in Subject.all {
    if new.names(subject) {
      facts.add(subject.written)
    } else if new.quotes == subject or (new.leaves_unticked == subject and subject is not :crash) {
      facts.add("?{subject.written}")
    }
  }

  var is_prose = new.has_prose
    or new.opener is :tells_a_story
    or new.reports_in_prose is not none
    or new.leaves_unticked is not none
  if @is_fixed and new.names(:new_version) {
    if new.opener is :me_too and new.reports.has(:new_version) {
      facts.add("2.0.0, though fixed in 2.0.0")
    } else {
      facts.add("?2.0.0, though fixed in 2.0.0")
      is_prose = true
    }
  }

  @last += 1
  @entries.push(Entry { number: @last, post: new, facts, is_shown: false })
  unseen = @unseen_at(@entries.size - 1)
  if is_prose or not unseen.is_empty() { @announce(@entries.size - 1, unseen) }
}

fn Model.remove(edit self, gone: Int) {
  before = copy self
  entry = @entries.remove(gone)
  @news.retain(news => news.comment != entry.number)
  for at in gone..@entries.size {
    gained = @unseen_at(at).difference(before.unseen_at(at + 1))
    if not gained.is_empty() { @announce(at, gained) }
  }
}

fn Model.people(self, version: Subject, platform: Subject) -> Int {
  Writer.all.count(
    writer => @entries.any(
      entry => entry.post.writer == writer
        and entry.post.names(version)
        and entry.post.names(platform)
    )
  )
}

fn label(fact: Fact) -> Text {
  name = fact.name.cut_text(" #").0
  if fact.stance is :mentioned { "?{name}" } else { name }
}

fn expect_same(state: State, model: Model) {
  replies = state.comments.all().after((1, 1)).to_list()
  expect replies.map(((id, comment)) => (id.1, not folding.is_folded(state.comments, id, comment)))
    == model.entries.map(entry => (entry.number, entry.is_shown))
  for entry in model.entries {
    expect state.contents.get((1, entry.number))?.body == entry.post.body()
  }

  notifications = state.notifications.all().after(1).values()
  expect notifications.map(sent => News {
    comment: sent.comment.1,
    facts: Set.of(sent.new_facts.map(label)),
  }) == model.news

  reports = replies.filter_map(((_, comment)) => tally.report_of(comment))
  for version in [Subject.old_version, Subject.new_version] {
    cells = tally.row(reports, version.written)
    for platform in [Subject.ios, Subject.linux] {
      expect (cells.get(platform.written)?.size else 0) == model.people(version, platform)
    }
  }
}

test "a thread agrees with a plain model" (steps: List<Step>) {
  var state = State {}, model = Model {}
  open_by(edit state, "ann", "The menu jumps")
  for step in steps {
    match step {
      :post(new) => {
        post_by(edit state, new.writer.name, new.body())
        model.add(new)
      }
      :delete(_) | :unfold(_) if model.entries.is_empty() => {}
      :delete(choice) => {
        at = Int(choice) % model.entries.size
        delete(edit state, (1, model.entries[at].number), Moment.epoch())
        model.remove(at)
      }
      :unfold(choice) => {
        at = Int(choice) % model.entries.size
        unfold(edit state, (1, model.entries[at].number))
        model.entries[at].is_shown = true
      }
      :fix_in_new_version => {
        expect state.issues.update(1, issue => { issue.fixed_in = Version.parse("2.0.0") })
        model.is_fixed = true
      }
    }

    expect_same(state, model)
  }
}

// What people write about a release without plainly saying that it has the bug.
table Talk     | written: Str {
  hope         | "Looking forward to 2.1.0!"
  eager        | "+1, waiting for 2.1.0."
  relief       | "After updating to 2.1.0 the menu stays put."
  notice       | "2.1.0 is out!"
  cheers       | "Hello, 2.1.0 🙏"
  thanks       | "Thanks for 2.1.0!"
  eta          | "Any ETA for 2.1.0"
  question     | "Still broken on 2.1.0?"
  quote        | "> Still broken on 2.1.0"
  past_trouble | "I had the same problem before."
}

test "no prose or thanks hides the first plain report on a fixed version" (
  earlier: List<(Talk, List<Talk>)>,
) {
  var state = State {}
  open_by(edit state, "ann", "The menu jumps on 2.0.0")
  expect state.issues.update(1, issue => { issue.fixed_in = Version.parse("2.1.0") })
  for (first, rest) in earlier {
    post_by(edit state, "bo", ([first] + rest).map(talk => talk.written).join("\n"))
  }

  post_by(edit state, "cy", "Still broken on 2.1.0")
  (id, comment) = state.comments.all().reversed().limit(1).to_list()[0]
  expect folding.reason_shown(state.comments, id, comment) == :new_facts

  news = state.notifications.get(state.last_notification) else panic("opening an issue is news")
  expect news.comment == id and news.new_facts.map(label).has("2.1.0, though fixed in 2.1.0")
}
