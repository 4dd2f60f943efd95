// The routes for issues.
import error
import json { Json }
import server/http { Anyone, Created, Reply, Request, Response, SignedIn }
import server/verbs { Verbs }
import ./access
import ./state { database, Issue, Title }

pub fn add_routes(edit router: http.Router<Text>) {
  router.write("POST /issues", open)
  router.read("GET /issues/:issue", show)
}

data IssueView { number: Int, title: Text, author: Text, opened_at: Moment }
IssueView is Json { writes_null = true }

fn view(number: Int, issue: Issue) -> IssueView {
  IssueView { number, title: issue.title, author: issue.author.name, opened_at: issue.opened_at }
}

data NewIssue is Json { title: Title }

fn open(caller: SignedIn<Text>, request: Request, new: NewIssue) -> Response {
  database.write(request, caller, (state, tx) => {
    number = state.issues.size() + 1
    issue = Issue { title: new.title, author: access.caller_of(tx), opened_at: tx.now }
    state.issues.insert(number, issue)
    Created(view(number, issue)).respond()
  })
}

fn show(_: Anyone, issue: Int) -> IssueView {
  view(issue, error.found(database.state().issues.get(issue)))
}
