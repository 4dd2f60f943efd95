// The routes by which maintainers correct how a comment was read.
import error
import json { Json }
import server/http { Request, Response, Staff }
import server/verbs { Verbs }
import ./access
import ./comments { find_view, library_name }
import ./fact { Fact }
import ./given_facts { Given }
import ./state { database, Reading }
import ./threads/revising

pub fn add_routes(edit router: http.Router<Text>) {
  router.write("POST /issues/:issue/comments/:number/correction", correct)
  router.write("DELETE /issues/:issue/comments/:number/correction", restore)
}

// Whatever is left out stays as it is.
data Changes is Json { facts: List<Fact>?, agrees: Bool?, has_prose: Bool? }

fn correct(
  caller: Staff<Text>,
  request: Request,
  issue: Int,
  number: Int,
  changes: Changes,
) -> Response {
  given = changes.facts.map(facts => Given(facts, library_name()))
  database.write(request, caller, (state, tx) => {
    comment = error.found(state.comments.get((issue, number)))
    fixed_in = error.found(state.issues.get(issue)).fixed_in
    reading = Reading {
      facts: match given {
        some(list) => given_facts.complete(list, comment.first_reading().facts, fixed_in)
        none => comment.facts
      },
      agrees: changes.agrees else comment.agrees,
      has_prose: changes.has_prose else comment.has_prose,
    }

    revising.correct(edit state, (issue, number), reading, access.caller_of(tx), tx.now)
    http.json_of(200, find_view(state, (issue, number)))
  })
}

fn restore(caller: Staff<Text>, request: Request, issue: Int, number: Int) -> Response {
  database.write(request, caller, (state, tx) => {
    first = error.found(state.comments.get((issue, number))).first_reading()
    revising.correct(edit state, (issue, number), first, access.caller_of(tx), tx.now)
    http.json_of(200, find_view(state, (issue, number)))
  })
}
