// The routes for issues.
import error
import json { Json }
import server/http { Anyone, Created, Reply, Request, Response, SignedIn, Staff }
import server/verbs { Verbs }
import ./access
import ./comments
import ./paging { Page }
import ./state { Body, database, Issue, State, Title }
import ./threads/posting
import ./version { Version }

pub fn add_routes(edit router: http.Router<Text>) {
  router.write("POST /issues", open)
  router.read("GET /issues", list)
  router.read("GET /issues/:issue", show)
  router.write("PUT /issues/:issue/fix", announce_fix)
  router.write("DELETE /issues/:issue/fix", withdraw_fix)
}

data IssueView { number: Int, title: Text, author: Text, opened_at: Moment, fixed_in: Text? }
IssueView is Json { writes_null = true }

fn view(number: Int, issue: Issue) -> IssueView {
  IssueView {
    number,
    title: issue.title,
    author: issue.author.name,
    opened_at: issue.opened_at,
    fixed_in: issue.fixed_in?.name(),
  }
}

fn find_view(state: State, number: Int) -> IssueView {
  view(number, error.found(state.issues.get(number)))
}

data NewIssue is Json { title: Title, body: Body }

fn open(caller: SignedIn<Text>, request: Request, new: NewIssue) -> Response {
  report = comments.draft(new.body)
  database.write(request, caller, (state, tx) => {
    number = posting.open(edit state, new.title, report, access.caller_of(tx), tx.now)
    Created(find_view(state, number)).respond()
  })
}

fn list(_: Anyone, request: Request, wanted: paging.Wanted) -> Page<IssueView> {
  database.read(request, state => {
    paging.reply(
      state.issues.all()
        .reversed()
        .page(wanted.from, wanted.limit, (number, issue) => view(number, issue))
    )
  })
}

fn show(_: Anyone, issue: Int) -> IssueView { find_view(database.state(), issue) }

data Fix is Json { version: Text }

fn announce_fix(caller: Staff<Text>, request: Request, issue: Int, fix: Fix) -> Response {
  version = error.check_field("version", Version.parse(fix.version), "must be like 2.1.0")
  set_fix(caller, request, issue, version)
}

fn withdraw_fix(caller: Staff<Text>, request: Request, issue: Int) -> Response {
  set_fix(caller, request, issue, none)
}

fn set_fix(caller: Staff<Text>, request: Request, number: Int, version: Version?) -> Response {
  database.write(request, caller, (state, _) => {
    var issue = error.found(state.issues.get(number))
    issue.fixed_in = version
    state.issues.put(number, issue)
    http.json_of(200, view(number, issue))
  })
}
