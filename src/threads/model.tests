// Compares two threads with a plain model, from each comment's text to the notifications and the
// table. Unlike the code, the model stores which comments are shown, and calls none of it.
import error
import json { Json }
import server/scenarios { TestClient, anonymous, kill, start }
import ../fact { Fact, Kind, Stance }
import ../folding
import ../given_facts { Given }
import ../reading/traces
import ../samples { open_by, person, post_by }
import ../scenes { open_issue, people, sign_in_as, sign_up, with_server }
import ../state { CommentId, Origin, Reading, State }
import ../tally
import ../version { Version }
import ./deleting
import ./revising

table Subject | written: Str   | kind: Kind {
  old_version | "1.0.0"        | :version
  new_version | "2.0.0"        | :version
  ios         | "iOS"          | :platform
  linux       | "Linux"        | :platform
  crash       | "TypeError: x" | :trace
}

// How a comment begins. Only the first two say in the writer's own stock words that they have the
// bug.
table Opener    | written: Str             | agrees: Bool {
  me_too        | "Me too"                 | true
  not_fixed     | "Not fixed"              | true
  thanks        | "Hi, thanks!"            | false
  asks_for_news | "Any ETA"                | false
  asks_if_same  | "Same here?"             | false
  quotes_me_too | "> Me too"               | false
  quotes_prose  | "> Only when zoomed"     | false
  tells_a_story | "I had the same trouble" | true
}

// Olive is a maintainer.
type Writer = ann | bo | cy | olive

// What a writer leaves at the ends of a body.
table Padding | before: Str | after: Str {
  bare        | ""          | ""
  spaces      | " "         | "  "
  lines       | "\r\n"      | "\t\n"
}

data Post {
  writer: Writer,
  padding: Padding,
  opener: Opener,
  reports: List<Subject>,
  uses_checklist: Bool,
  reports_in_prose: Subject?,
  leaves_unticked: Subject?,
  leaves_hidden: Subject?,
  quotes: Subject?,
  has_prose: Bool,
}

// What Olive sends as a correction. Any list of facts also says, with each stance in
// `still_broken`, that 2.0.0 is broken though it was fixed in 1.0.0.
data Edit {
  facts: List<(Subject, Stance)>?,
  still_broken: List<Stance>,
  agrees: Bool?,
  has_prose: Bool?,
}

const given_still_broken = "2.0.0, though fixed in 1.0.0"

fn Edit.given_facts(self) -> List<Fact>? {
  named = (try @facts).map(((subject, stance)) => {
    name = if subject is :crash { traces.name(subject.written) } else { copy subject.written }
    Fact { kind: subject.kind, name, stance }
  })

  named
    + @still_broken.map(stance => Fact { kind: :still_broken, name: given_still_broken, stance })
}

type IssueNumber = Int where 1 <= it <= 2

// Few drawn posts have no prose, so `agree` is there to make more that could be folded. `paste`
// posts an earlier comment again, as its own writer unless another is given.
type Step =
  | post(Post)
  | agree(Writer, List<Subject>)
  | paste(u8, Writer?, Padding)
  | delete(u8)
  | unfold(u8)
  | correct(u8, Edit)
  | take_back(u8)
  | fix_in_old_version
  | fix_in_new_version
  | withdraw_fix

// A step as the code takes it, once the model has picked the comment that it's about.
type Action =
  | post(Post)
  | delete(Int)
  | unfold(Int)
  | correct(Int, Edit)
  | take_back(Int)
  | set_fix(Text?)

fn Post.plain(writer: Writer, opener: Opener, reports: List<Subject>) -> Post {
  Post {
    writer,
    padding: :bare,
    opener,
    reports,
    uses_checklist: false,
    reports_in_prose: none,
    leaves_unticked: none,
    leaves_hidden: none,
    quotes: none,
    has_prose: false,
  }
}

fn Post.body(self) -> Text { "{@padding.before}{@words()}{@padding.after}" }

fn Post.words(self) -> Text {
  var lines: List<Text> = [@opener.written]
  for subject in @reports {
    lines.push(if @uses_checklist { "- [x] {subject.written}" } else { subject.written })
  }

  if @leaves_unticked is some(subject) { lines.push("- [ ] Same with {subject.written}") }
  if @leaves_hidden is some(subject) { lines.push("<!-- Same with\n{subject.written} -->") }
  if @reports_in_prose is some(subject) { lines.push("It flickers with {subject.written}") }
  if @quotes is some(subject) { lines.push("> {subject.written}") }
  if @has_prose { lines.push("Only when zoomed") }
  lines.join("\n\n")
}

fn Post.names(self, subject: Subject) -> Bool {
  @reports.has(subject) or @reports_in_prose == subject
}

const versions: List<Subject> = [:old_version, :new_version]
const platforms: List<Subject> = [:ios, :linux]

// A fact here is a text, which begins with "?" if it's only mentioned.
data Sense { facts: Set<Text>, agrees: Bool, has_prose: Bool }

// A pinned entry is shown whatever it adds.
data Entry {
  number: Int,
  post: Post,
  repeats: Int?,
  first: Sense,
  sense: Sense,
  is_pinned: Bool,
  is_shown: Bool,
}

fn Entry.is_counted(self) -> Bool {
  reports_something = @sense.facts.any(fact => not fact.starts_with("?"))
  @number == 1
    or @sense.agrees
    or (@post.writer is not :olive and (reports_something or not @sense.has_prose))
}

// Whether it belongs in a row or a column of the table. None stands for any.
fn Entry.is_under(self, subjects: [Subject], wanted: Text?) -> Bool {
  name = wanted else return true
  named = subjects.filter(subject => @sense.facts.has(subject.written))
  if named.is_empty() {
    name == "unspecified"
  } else {
    named.any(subject => subject.written == name)
  }
}

data News { issue: Int, comment: Int, cause: Text, facts: Set<Text> }

data Thread { issue: Int, entries: List<Entry> = [], last: Int = 0, fix: Subject? = none }

// The threads share only the list of notifications.
data Model { threads: List<Thread> = [], news: List<News> = [] }

fn Thread.unseen_at(self, at: Int) -> Set<Text> {
  @entries[at].sense.facts.filter(fact => {
    not @entries[..at].any(
      earlier => earlier.sense.facts.has(fact) or earlier.sense.facts.has(fact.trim_prefix("?"))
    )
  })
}

fn Post.is_copy_of(self, other: Post) -> Bool {
  @writer == other.writer and @words() == other.words()
}

// A repeat's prose counts once no earlier copy of it remains.
fn Thread.prose_counts(self, at: Int) -> Bool {
  entry = @entries[at]
  has_earlier_copy = @entries[..at].any(earlier => earlier.post.is_copy_of(entry.post))
  entry.sense.has_prose and (entry.repeats is none or not has_earlier_copy)
}

fn Thread.adds_something(self, at: Int) -> Bool {
  @entries[at].number == 1 or @prose_counts(at) or not @unseen_at(at).is_empty()
}

fn Thread.is_fixed_in(self, version: Subject) -> Bool {
  @fix is some(fix) and Int(version) >= Int(fix)
}

fn Thread.announce(edit self, at: Int, cause: Str, facts: Set<Text>, edit news: List<News>) {
  @entries[at].is_shown = true
  news.push(News { issue: @issue, comment: @entries[at].number, cause, facts })
}

fn Thread.add(edit self, new: Post, edit news: List<News>) {
  var facts = Set<Text>()
  for subject in Subject.all {
    is_unsaid = new.leaves_unticked == subject or new.leaves_hidden == subject
    if new.names(subject) {
      facts.add(subject.written)
    } else if new.quotes == subject or (is_unsaid and subject is not :crash) {
      facts.add("?{subject.written}")
    }
  }

  var is_prose = new.has_prose
    or new.opener is :tells_a_story
    or (new.opener is :quotes_prose and not @entries.any(entry => entry.post.has_prose))
    or new.reports_in_prose is not none
    or new.leaves_unticked is not none
    or new.leaves_hidden is not none
    or (new.opener is :not_fixed and @fix is not none and not versions.any(it => new.names(it)))
  for version in versions {
    fix = @fix else break
    if not new.names(version) or not @is_fixed_in(version) { continue }

    still_broken = "{version.written}, though fixed in {fix.written}"
    if new.opener is :me_too | :not_fixed and new.reports.has(version) {
      facts.add(still_broken)
    } else {
      facts.add("?{still_broken}")
      is_prose = true
    }
  }

  @last += 1
  sense = Sense { facts, agrees: new.opener.agrees, has_prose: is_prose }
  is_pinned = new.writer is :olive
  original = @entries.first_where(entry => entry.post.is_copy_of(new))
  repeats = if new.writer is :olive { none } else { original?.number }
  @entries.push(Entry {
    number: @last,
    post: new,
    repeats,
    first: sense,
    sense,
    is_pinned,
    is_shown: is_pinned,
  })

  at = @entries.size - 1
  if @adds_something(at) { @announce(at, "posted", @unseen_at(at), edit news) }
}

fn Thread.silence(edit self, at: Int, edit news: List<News>) {
  @entries[at].is_shown = @entries[at].is_pinned
  news.retain(sent => (sent.issue, sent.comment) != (@issue, @entries[at].number))
}

fn Thread.edited(self, sense: Sense, changes: Edit) -> Sense {
  var facts = if changes.facts is none { copy sense.facts } else { Set<Text>() }
  given = changes.facts else []
  for (subject, _) in given {
    if not given.has((subject, :reported)) {
      facts.add("?{subject.written}")
      continue
    }

    facts.add(subject.written)
    if versions.has(subject) and @is_fixed_in(subject) and @fix is some(fix) {
      name = "{subject.written}, though fixed in {fix.written}"
      is_mention =
        name == given_still_broken and Set.of(changes.still_broken).keys() == [:mentioned]
      facts.add(if is_mention { "?{name}" } else { name })
    }
  }

  Sense {
    facts,
    agrees: changes.agrees else sense.agrees,
    has_prose: changes.has_prose else sense.has_prose,
  }
}

fn Thread.reread(edit self, changed: Int, sense: Sense, edit news: List<News>) {
  if sense == @entries[changed].sense { return }

  before = copy self
  @entries[changed].sense = sense
  @silence(changed, edit news)
  if @adds_something(changed) {
    @announce(changed, "corrected", @unseen_at(changed), edit news)
  }

  for at in changed + 1..@entries.size {
    gained = @unseen_at(at).difference(before.unseen_at(at))
    if not gained.is_empty() { @announce(at, "promoted", gained, edit news) }
    if not @adds_something(at) { @silence(at, edit news) }
  }
}

fn Thread.remove(edit self, gone: Int, edit news: List<News>) {
  before = copy self
  entry = @entries.remove(gone)
  news.retain(sent => (sent.issue, sent.comment) != (@issue, entry.number))
  for at in gone..@entries.size {
    gained = @unseen_at(at).difference(before.unseen_at(at + 1))
    gained_prose = @prose_counts(at) and not before.prose_counts(at + 1)
    if gained_prose or not gained.is_empty() { @announce(at, "promoted", gained, edit news) }
  }
}

// Returns none if the step needs a comment, and there's none left.
fn Thread.follow(edit self, step: Step, edit news: List<News>) -> Action? {
  match step {
    :post(new) => {
      @add(new, edit news)
      :post(new)
    }
    :agree(writer, subjects) => @follow(:post(Post.plain(writer, :me_too, subjects)), edit news)
    :paste(_, _, _) | :delete(_) | :unfold(_) | :correct(_, _) | :take_back(_)
      if @entries.is_empty() => none
    :paste(choice, writer, padding) => {
      earlier = @entries[Int(choice) % @entries.size].post
      @follow(:post(Post { ..earlier, writer: writer else earlier.writer, padding }), edit news)
    }
    :delete(choice) => {
      at = Int(choice) % @entries.size
      number = @entries[at].number
      @remove(at, edit news)
      :delete(number)
    }
    :unfold(choice) => {
      at = Int(choice) % @entries.size
      @entries[at].is_pinned = true
      @entries[at].is_shown = true
      :unfold(@entries[at].number)
    }
    :correct(choice, drawn) => {
      at = Int(choice) % @entries.size
      entry = @entries[at]

      // A trace that the comment never had would be refused, which corrections.tests covers.
      had_crash = entry.first.facts.any(fact => fact.ends_with(Subject.crash.written))
      facts =
        drawn.facts.map(all => all.filter(((subject, _)) => had_crash or subject is not :crash))
      changes = Edit { ..drawn, facts }
      @reread(at, @edited(entry.sense, changes), edit news)
      :correct(entry.number, changes)
    }
    :take_back(choice) => {
      // Few comments are corrected, so it goes on to one that is, if there's any.
      from = Int(choice) % @entries.size
      at = from + (@entries[from..].find_where(entry => entry.sense != entry.first) else 0)
      @reread(at, @entries[at].first, edit news)
      :take_back(@entries[at].number)
    }
    :fix_in_old_version => @set_fix(:old_version)
    :fix_in_new_version => @set_fix(:new_version)
    :withdraw_fix => @set_fix(none)
  }
}

fn Thread.set_fix(edit self, fix: Subject?) -> Action {
  @fix = fix
  :set_fix(fix?.written)
}

fn Thread.people(self, version: Text?, platform: Text?) -> Set<Text> {
  counted = @entries.filter(
    entry => entry.is_counted()
      and entry.is_under(versions, version)
      and entry.is_under(platforms, platform)
  )
  Set.of(counted.map(entry => copy entry.post.writer.name))
}

// The first issue is opened with no facts, so that each is still to be reported there.
fn Model.new(second_opening: Post) -> Model {
  var model = Model {}
  for at, opening in [Post.plain(:ann, :tells_a_story, []), second_opening] {
    var thread = Thread { issue: at + 1 }
    thread.add(opening, edit model.news)
    model.threads.push(thread)
  }

  model
}

fn Model.follow(edit self, issue: IssueNumber, step: Step) -> Action? {
  @threads[issue - 1].follow(step, edit @news)
}

fn label(fact: Fact) -> Text {
  name = fact.name.cut_text(" #").0
  if fact.stance is :mentioned { "?{name}" } else { name }
}

fn sense_of(reading: Reading) -> Sense {
  Sense {
    facts: Set.of(reading.facts.map(label)),
    agrees: reading.agrees,
    has_prose: reading.has_prose,
  }
}

// The first reading, if that isn't the present one.
fn Entry.corrected_from(self) -> Sense? {
  if @sense == @first { none } else { @first }
}

// The table's rows and columns, and none for all of them together.
const rows: List<Text?> = ["1.0.0", "2.0.0", "unspecified", none]
const columns: List<Text?> = ["iOS", "Linux", "unspecified", none]

fn expect_same_thread(state: State, thread: Thread) {
  saved = state.comments.all().under(thread.issue).to_list()
  expect saved.map(((id, comment)) => (id.1, not folding.is_folded(state.comments, id, comment)))
    == thread.entries.map(entry => (entry.number, entry.is_shown))
  expect saved.map(((_, comment)) => sense_of(comment.reading()))
    == thread.entries.map(entry => entry.sense)
  expect saved.map(((_, comment)) => comment.correction.map(made => sense_of(made.first)))
    == thread.entries.map(Entry.corrected_from)
  expect saved.map(((_, comment)) => comment.repeats) == thread.entries.map(entry => entry.repeats)
  for entry in thread.entries {
    expect state.contents.get((thread.issue, entry.number))?.body == entry.post.body()
  }

  reports = tally.reports_in(state.comments, thread.issue)
  for version in rows {
    cells = tally.row(reports, version)
    for platform in columns {
      people = thread.people(version, platform)
      expect tally.affected(reports, version, platform) == people
      if platform is some(name) { expect (cells.get(name)?.size else 0) == people.size }
    }
  }
}

fn expect_same(state: State, model: Model) {
  for thread in model.threads { expect_same_thread(state, thread) }
  expect state.notifications.all().values().map(sent => News {
    issue: sent.comment.0,
    comment: sent.comment.1,
    cause: sent.cause.name,
    facts: Set.of(sent.new_facts.map(label)),
  }) == model.news
}

fn Model.opened(self) -> State {
  var state = State {}
  for thread in @threads {
    opening = thread.entries[0].post
    open_by(edit state, opening.writer.name, opening.body())
  }

  state
}

fn Action.apply(self, edit state: State, issue: Int) {
  match self {
    :post(new) => {
      origin: Origin = if new.writer is :olive { :maintainer } else { :member }
      post_by(edit state, new.writer.name, new.body(), issue, origin)
    }
    :delete(number) => deleting.delete(edit state, (issue, number), Moment.epoch())
    :unfold(number) => revising.unfold(edit state, (issue, number))
    :correct(number, changes) => {
      comment = error.found(state.comments.get((issue, number)))
      facts = changes.given_facts().map(
        given => given_facts.complete(
          Given(given, ""),
          comment.first_reading().facts,
          state.issues.get(issue)?.fixed_in,
        )
      )
      reading = Reading {
        facts: facts else comment.facts,
        agrees: changes.agrees else comment.agrees,
        has_prose: changes.has_prose else comment.has_prose,
      }

      revising.correct(edit state, (issue, number), reading, person("olive"), Moment.epoch())
    }
    :take_back(number) => {
      first = error.found(state.comments.get((issue, number))).first_reading()
      revising.correct(edit state, (issue, number), first, person("olive"), Moment.epoch())
    }
    :set_fix(name) => {
      expect state.issues.update(issue, row => { row.fixed_in = name.map(Version.named) })
    }
  }
}

test "two threads agree with a plain model" (
  second_opening: Post,
  steps: List<(IssueNumber, Step)>,
) {
  var model = Model(second_opening), state = model.opened()
  expect_same(state, model)
  for (issue, step) in steps {
    action = model.follow(issue, step) else continue
    action.apply(edit state, issue)
    expect_same(state, model)
  }
}

fn notified(state: State) -> Set<CommentId> {
  Set.of(state.notifications.all().values().map(sent => sent.comment))
}

// Folding and the table are worked out from the comments alone.
test "whatever came between, corrections that are taken back leave the comments as they'd have been" (
  second_opening: Post,
  steps: List<(IssueNumber, Step)>,
) {
  var model = Model(second_opening), state = model.opened(), uncorrected = model.opened()
  for (issue, step) in steps {
    action = model.follow(issue, step) else continue
    action.apply(edit state, issue)
    if action is not :correct(_, _) | :take_back(_) { action.apply(edit uncorrected, issue) }
  }

  for (issue, number) in state.comments.all().keys() {
    Action.take_back(number).apply(edit state, issue)
  }

  expect state.comments.all().to_list() == uncorrected.comments.all().to_list()
  expect notified(state) == notified(uncorrected)
}

// The parts of the replies that the model knows about.
data Listed is Json {
  number: Int,
  body: Text,
  facts: List<Fact>,
  agrees: Bool,
  has_prose: Bool,
  correction: Corrected?,
  repeats: Int?,
  folded: Bool,
  new_facts: List<Fact>,
}

data Corrected { first: Reading }
data Notified is Json { issue: Int, comment: Int, cause: Text, new_facts: List<Fact> }
data Counted is Json { platform: Text, people: Int }

data TableRow is Json {
  version: Text,
  supposedly_fixed: Bool,
  people: Int,
  platforms: List<Counted>,
}

fn expect_same_comments(thread: Thread) {
  for folded in [false, true] {
    page = anonymous().get("/issues/{thread.issue}/comments?folded={folded}")
    listed = json.decode<List<Listed>>(page.json_at("items"))
    expect listed.map(item => item.number)
      == thread.entries.filter(entry => entry.is_shown != folded).map(entry => entry.number)
    for item in listed {
      at = thread.entries.find_where(entry => entry.number == item.number) else panic("it's listed")
      expect item.folded == folded and item.body == thread.entries[at].post.body()
      expect item.repeats == thread.entries[at].repeats
      expect Set.of(item.new_facts.map(label)) == thread.unseen_at(at)
      expect sense_of(Reading { facts: item.facts, agrees: item.agrees, has_prose: item.has_prose })
        == thread.entries[at].sense
      expect item.correction.map(made => sense_of(made.first))
        == thread.entries[at].corrected_from()
    }
  }
}

// A row's cells as the server orders them, with the most people first.
fn Thread.cells(self, version: Text?) -> List<Counted> {
  all = columns
    .filter_map(name => name)
    .map(platform => Counted { platform, people: @people(version, platform).size })
  all.filter(cell => cell.people > 0).sorted_by(cell => (-cell.people, cell.platform[..]))
}

fn expect_same_table(thread: Thread) {
  shown = anonymous().get("/issues/{thread.issue}/tally")
  expect shown.int_at("people") == thread.people(none, none).size
  expect shown.int_at("folded_comments") == thread.entries.count(entry => not entry.is_shown)
  expect shown.json_at("platforms") == json.encode(thread.cells(none))

  all_rows = ["2.0.0", "1.0.0", "unspecified"].map(version => TableRow {
    version,
    supposedly_fixed: versions.any(
      subject => subject.written == version and thread.is_fixed_in(subject)
    ),
    people: thread.people(version, none).size,
    platforms: thread.cells(version),
  })

  expect shown.json_at("versions.items") == json.encode(all_rows.filter(row => row.people > 0))

  cell = anonymous().get("/issues/{thread.issue}/affected?version=2.0.0&platform=iOS")
  expect json.decode<List<Text>>(cell.json_at("people")).sorted()
    == thread.people("2.0.0", "iOS").keys().sorted()
}

fn inbox_of(maintainer: TestClient) -> List<News> {
  items = json.decode<List<Notified>>(maintainer.get("/notifications?limit=200").json_at("items"))
  items.map(item => News {
    issue: item.issue,
    comment: item.comment,
    cause: item.cause,
    facts: Set.of(item.new_facts.map(label)),
  })
}

fn Model.is_by_olive(self, news: News) -> Bool {
  news.cause == "corrected"
    or @threads[news.issue - 1].entries.any(
      entry => entry.number == news.comment and entry.post.writer is :olive
    )
}

data Sent is Json { facts: List<Fact>?, agrees: Bool?, has_prose: Bool? }

fn Edit.body(self) -> Text {
  json.encode(Sent { facts: @given_facts(), agrees: @agrees, has_prose: @has_prose })
}

// A thread this short fits on one page.
type FewSteps = List<(IssueNumber, Step)> where it.size <= 40

// Mia is a maintainer who never writes or corrects, so she hears of everything.
test "the routes agree with the plain model" (second_opening: Post, steps: FewSteps)
    with scenarios {
  with_server(() => {
    (olive, mia) = (sign_in_as("olive"), sign_up("mia"))
    clients = Writer.all.map(writer => if writer is :olive { olive } else { sign_up(writer.name) })
    expect olive.put("/maintainers/mia", "").status() == 204

    var model = Model(second_opening)
    for thread in model.threads {
      opening = thread.entries[0].post
      expect open_issue(clients[Int(opening.writer)], opening.body()).int_at("number")
        == thread.issue
    }

    for (issue, step) in steps {
      path = "/issues/{issue}"
      (reply, status) = match model.follow(issue, step) else continue {
        :post(new) => (
          clients[Int(new.writer)].post(
            "{path}/comments",
            json.object().put("body", new.body()).finish(),
          ),
          201,
        )
        :delete(number) => (mia.delete("{path}/comments/{number}"), 204)
        :unfold(number) => (mia.post("{path}/comments/{number}/unfold", ""), 200)
        :correct(number, changes) =>
          (olive.post("{path}/comments/{number}/correction", changes.body()), 200)
        :take_back(number) => (olive.delete("{path}/comments/{number}/correction"), 200)
        :set_fix(some(name)) =>
          (mia.put("{path}/fix", json.object().put("version", name).finish()), 200)
        :set_fix(none) => (mia.delete("{path}/fix"), 200)
      }

      expect reply.status() == status
      expect_same_comments(model.threads[issue - 1])
      expect_same_table(model.threads[issue - 1])
      expect inbox_of(mia) == model.news
    }

    // The indexes that folding reads are built again at a start.
    kill()
    start([])
    for thread in model.threads {
      expect_same_comments(thread)
      expect_same_table(thread)
    }

    expect inbox_of(olive) == model.news.filter(news => not model.is_by_olive(news))
  })
}
