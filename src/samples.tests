// Helpers that need no server. Most work on a State.
import ./drafts { Draft }
import ./fact { Fact }
import ./state { CommentId, Origin, Person, Reading, State }
import ./threads/posting
import ./threads/revising

// How tests write the facts that they expect. "platform iOS" is a report, and "?platform iOS" is a
// mention.
pub fn short_name(fact: Fact) -> Text {
  "{if fact.stance is :mentioned { "?" } else { "" }}{fact.kind.name} {fact.name}"
}

pub fn person(name: Str) -> Person { Person { id: name, name } }

pub fn open_by(edit state: State, author: Str, body: Str) {
  _ = posting.open(
    edit state,
    "Menu jumps",
    Draft(body, ""),
    person(author),
    Moment.epoch(),
  ) catch e {
    panic("couldn't open an issue: {e}")
  }
}

pub fn post_by(
  edit state: State,
  author: Str,
  body: Str,
  issue: Int = 1,
  origin: Origin = :member,
) {
  _ = posting.post(
    edit state,
    issue,
    Draft(body, ""),
    person(author),
    origin,
    Moment.epoch(),
  ) catch e {
    panic("couldn't post: {e}")
  }
}

pub fn correct_by(edit state: State, maintainer: Str, id: CommentId, has_prose: Bool) {
  comment = state.comments.get(id) else panic("it wasn't posted")
  reading = Reading { ..comment.reading(), has_prose }
  revising.correct(edit state, id, reading, person(maintainer), Moment.epoch()) catch e {
    panic("couldn't correct: {e}")
  }
}
