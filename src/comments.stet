// The routes for comments.
import error
import json { Json }
import settings
import server/http { Anyone, Created, Reply, Request, Response, SignedIn, Staff }
import server/verbs { Verbs }
import ./access
import ./drafts { Draft }
import ./fact { Fact }
import ./folding
import ./paging { Page }
import ./reading/comment_text { Parts }
import ./state { Body, Comment, CommentId, database, Reading, State }
import ./threads/deleting
import ./threads/posting
import ./threads/revising

pub fn add_routes(edit router: http.Router<Text>) {
  router.write("POST /issues/:issue/comments", post)
  router.read("GET /issues/:issue/comments", list)
  router.read("GET /issues/:issue/comments/:number", show)
  router.write("DELETE /issues/:issue/comments/:number", delete)
  router.write("POST /issues/:issue/comments/:number/unfold", unfold)
}

// The library that the threads are about. Its name is "" if the operator gave none.
pub data Library { name: Text }

pub fn library_name() -> Text { settings.Given<Library>.get().name }

// Call this before a change and not in it, since other writers wait for a change.
pub fn draft(body: Body) -> Draft { Draft(body, library_name()) }

pub data CorrectionView { by: Text, at: Moment, first: Reading }

pub data CommentView {
  number: Int,
  author: Text,
  posted_at: Moment,
  body: Text,
  parts: Parts,
  facts: List<Fact>,
  agrees: Bool,
  has_prose: Bool,
  correction: CorrectionView?,
  repeats: Int?,
  new_facts: List<Fact>,
  folded: Bool,
  shown_for: folding.Reason?,
}

pub CommentView is Json { writes_null = true }

fn view(state: State, id: CommentId, comment: Comment) -> CommentView {
  content = state.contents.get(id) else panic("every comment has its text")
  shown_for = folding.reason_shown(state.comments, id, comment)
  CommentView {
    number: id.1,
    author: comment.author.name,
    posted_at: comment.posted_at,
    body: content.body,
    parts: content.parts,
    facts: comment.facts,
    agrees: comment.agrees,
    has_prose: comment.has_prose,
    correction: comment.correction.map(made => CorrectionView {
      by: made.by.name,
      at: made.at,
      first: made.first,
    }),
    repeats: comment.repeats,
    new_facts: folding.new_facts(state.comments, id, comment),
    folded: shown_for is none,
    shown_for,
  }
}

pub fn find_view(state: State, id: CommentId) -> CommentView {
  view(state, id, error.found(state.comments.get(id)))
}

data NewComment is Json { body: Body }

fn post(caller: SignedIn<Text>, request: Request, issue: Int, new: NewComment) -> Response {
  written = draft(new.body)
  database.write(request, caller, (state, tx) => {
    id = posting.post(
      edit state,
      issue,
      written,
      access.caller_of(tx),
      access.origin_of(tx),
      tx.now,
    )
    Created(find_view(state, id)).respond()
  })
}

// A thread lists the comments that are shown, or with `?folded=true` all the others.
data Filter is http.Query { folded: Bool = false }

fn list(
  _: Anyone,
  request: Request,
  issue: Int,
  filter: Filter,
  wanted: paging.Wanted,
) -> Page<CommentView> {
  database.read(request, state => {
    if not state.issues.has(issue) { fail error.not_found() }

    rows = state.comments.all().under(issue)
    paging.reply(rows.page(wanted.from, wanted.limit, (id, comment) => {
      if folding.is_folded(state.comments, id, comment) != filter.folded { return none }
      view(state, id, comment)
    }))
  })
}

fn show(_: Anyone, request: Request, issue: Int, number: Int) -> CommentView {
  database.read(request, state => find_view(state, (issue, number)))
}

fn delete(caller: SignedIn<Text>, request: Request, issue: Int, number: Int) -> Response {
  database.write(request, caller, (state, tx) => {
    comment = error.found(state.comments.get((issue, number)))
    if not access.may_delete(tx, comment) { fail error.forbidden("it's someone else's comment") }

    deleting.delete(edit state, (issue, number), tx.now)
    http.empty(204)
  })
}

fn unfold(caller: Staff<Text>, request: Request, issue: Int, number: Int) -> Response {
  database.write(request, caller, (state, _) => {
    revising.unfold(edit state, (issue, number))
    http.json_of(200, find_view(state, (issue, number)))
  })
}
