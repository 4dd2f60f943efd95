// Finds the comment that a member's reply repeats, and marks the repeat that a deletion leaves as
// the first copy. Both are saved with the reply, so that folding reads no bodies.
import sha256
import ./state { Comment, CommentId, Person, State }

const padding = ascii_set(" \t\r\n")

// What a body is found by, within one issue's thread.
pub type BodyKey = (Int, [u8; 32])

pub fn key_in(issue: Int, body: Str) -> BodyKey { (issue, sha256.sha256(body.trim_chars(padding))) }

// The number of the first comment in a thread that has this author and this body.
pub fn first_match(state: State, issue: Int, author: Person, body: Str) -> Int? {
  claim if result is some(number) { is_match(state, (issue, number), author, body) }

  own = state.comments.all_with_key(it => it.author, author.id).keys().filter(id => id.0 == issue)
  (first, last) = (try own.first(), try own.last())

  // Other writers wait for the search, so it reads no body but one that has the same hash.
  copies = state.contents.all_with_key(it => it.body, key_in(issue, body)).from(first).through(last)
  copy_ids = Set.of(copies.keys())
  for id in own {
    if not copy_ids.has(id) { continue }

    content = state.contents.get(id) else panic("the index has just found it")
    if content.body.trim_chars(padding) == body.trim_chars(padding) { return id.1 }
  }

  none
}

// If the comment that's gone was the first copy of its words, and the next is a repeat, that
// becomes an orphan. Returns it if it has prose, which now counts. One with none is marked too,
// since a correction may give it some.
pub fn orphan_next_copy(
  edit state: State,
  gone: CommentId,
  author: Person,
  body: Str,
) -> CommentId? {
  next = (gone.0, try first_match(state, gone.0, author, body))
  comment = state.comments.get(next) else panic("the search has just found it")
  if next.1 < gone.1 or comment.repeats is none or comment.is_orphan { return none }

  state.comments.put(next, Comment { ..comment, is_orphan: true })
  if comment.has_prose { next } else { none }
}

// Whether two comments of one thread, in this order, have the same author and the same body.
pub spec fn is_earlier_copy(state: State, earlier: CommentId, id: CommentId) -> Bool {
  earlier.0 == id.0
    and earlier.1 < id.1
    and state.comments.row(earlier) is some(comment)
    and state.contents.row(earlier) is some(content)
    and is_match(state, id, comment.author, content.body)
}

// Whether a comment has this author, and this body apart from padding at either end.
pub spec fn is_match(state: State, id: CommentId, author: Person, body: Str) -> Bool {
  state.comments.row(id)?.author.id == author.id
    and state.contents.row(id) is some(content)
    and content.body.trim_chars(padding) == body.trim_chars(padding)
}
