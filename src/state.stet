// The stored data, and the rules that every change to it has to follow.
import json { Json }
import server/saved_state { Tx }
import server/store
import ./access
import ./fact { Fact, FactKey }
import ./invariants
import ./reading/comment_text { Parts }
import ./repeats { BodyKey }
import ./version { Version }

pub type Title = Text where not it.is_blank() and it.char_count() <= 256
pub type Body = Text where not it.is_blank() and it.size <= 65_536

// An account's name never changes, so rows keep it beside the id.
pub data Person { id: Text, name: Text }

// `last_comment` is the highest number that a comment has had, so none is used twice.
pub data Issue {
  title: Title,
  author: Person,
  opened_at: Moment,
  last_comment: Int = 0,
  fixed_in: Version? = none,
}

pub data IssueIndexes { author: store.Index<Text> }

pub IssueIndexes is store.Indexes<Int, Issue> {
  fn add_keys(edit self, _number: Int, issue: Issue) { @author.add(issue.author.id) }
}

// An issue's number, and the comment's number in its thread.
pub type CommentId = (Int, Int)

// Whether a comment is the report that opens its issue, and if not, who wrote it.
pub type Origin = opening | member | maintainer

// What a comment is taken to say.
pub data Reading { facts: List<Fact>, agrees: Bool, has_prose: Bool }
pub Reading is Json

// The order of the facts doesn't matter.
pub fn Reading.is_same_as(self, other: Reading) -> Bool {
  @agrees == other.agrees
    and @has_prose == other.has_prose
    and @facts.all(fact => other.facts.has(fact))
    and other.facts.all(fact => @facts.has(fact))
}

// `by` and `at` are of the latest correction, and `first` is the reading made at posting.
pub data Correction { by: Person, at: Moment, first: Reading }

// A comment with its present reading. Its text is in a Content.
pub data Comment {
  author: Person,
  origin: Origin,
  posted_at: Moment,
  facts: List<Fact>,
  agrees: Bool,
  has_prose: Bool,
  is_unfolded: Bool = false,
  correction: Correction? = none,
  repeats: Int? = none,     // the number of a comment, which may have been deleted since
  is_orphan: Bool = false,  // whether it's a repeat whose earlier copies have all been deleted
}

pub fn Comment.reading(self) -> Reading {
  Reading { facts: @facts, agrees: @agrees, has_prose: @has_prose }
}

pub fn Comment.first_reading(self) -> Reading { @correction?.first else @reading() }

// While an earlier copy remains, a repeat's prose can be read there.
pub fn Comment.has_new_prose(self) -> Bool { @has_prose and (@repeats is none or @is_orphan) }

pub data CommentIndexes { author: store.Index<Text>, fact: store.Index<FactKey> }

pub CommentIndexes is store.Indexes<CommentId, Comment> {
  fn add_keys(edit self, id: CommentId, comment: Comment) {
    claim every key: FactKey {
      @fact.has(key)
        == ((old @fact).has(key)
          or comment.facts.any(
            fact => key == fact.key_in(id.0) or key == fact.as_mention().key_in(id.0)
          ))
    }

    claim every key: Text {
      @author.has(key) == ((old @author).has(key) or key == comment.author.id)
    }

    @author.add(comment.author.id)
    for fact in comment.facts {
      @fact.add(fact.key_in(id.0))
      if fact.stance is :reported { @fact.add(fact.as_mention().key_in(id.0)) }
    }
  }
}

pub type Comments = store.Table<CommentId, Comment, store.InMemory, CommentIndexes>

pub data Content { body: Body, parts: Parts }

pub data ContentIndexes { body: store.Index<BodyKey> }

pub ContentIndexes is store.Indexes<CommentId, Content> {
  fn add_keys(edit self, id: CommentId, content: Content) {
    @body.add(repeats.key_in(id.0, content.body))
  }
}

// A comment is `promoted` when a change to an earlier one leaves it as the first to contain a fact,
// or as the first copy of its prose.
pub type Cause = posted | promoted | corrected

pub data Notification {
  comment: CommentId,
  cause: Cause,
  new_facts: List<Fact>,
  at: Moment,
  corrected_by: Text? = none,  // the id of a maintainer, who needn't be told
}

pub data NotificationIndexes { comment: store.Index<CommentId> }

pub NotificationIndexes is store.Indexes<Int, Notification> {
  fn add_keys(edit self, _number: Int, notification: Notification) {
    @comment.add(notification.comment)
  }
}

pub type State {
  // Issues are public and people cite them, so they're numbered from 1. None is ever removed.
  pub issues: store.Table<Int, Issue, store.InMemory, IssueIndexes> = store.Table(),
  pub comments: Comments = store.Table(),
  pub contents: store.Table<CommentId, Content, store.OnDisk, ContentIndexes> = store.Table(),
  pub notifications: store.Table<Int, Notification, store.InMemory, NotificationIndexes> =
    store.Table(),
  pub last_notification: Int = 0,
  pub last_read: store.Table<Text, Int> = store.Table(),  // a notification's number, by maintainer
}

pub State is store.Tables

pub const database = saved_state.Database<State>.new()

pub State is saved_state.Stored {
  keeps_members = true

  fn rules(before: State, after: State, edit tx: Tx) {
    // A new table won't compile until it's listed here.
    State { issues, comments, contents, notifications, last_notification, last_read } = after
    is_maintainer = tx.role >= access.maintainer_role

    issues_stay = issues.all_changes(before.issues, (_, _, issue) => issue is not none)
    kept_issues_stay = tx.keeps_rule("an issue is never removed", issues_stay)
    proved require kept_issues_stay

    fixed_by_right = issues.all_changes(
      before.issues,
      (_, was, now) => is_maintainer or was?.fixed_in == now?.fixed_in,
    )
    kept_fixed_by_right =
      tx.keeps_rule("only a maintainer says where an issue is fixed", fixed_by_right)
    proved require kept_fixed_by_right

    true_author =
      comments.all_new_values(before.comments, comment => comment.author.id, id => id == tx.user_id)
    kept_true_author = tx.keeps_rule("nobody comments in another's name", true_author)
    proved require kept_true_author

    counts_up = issues.all_changes(
      before.issues,
      (number, _, _) => last_comment_of(after, number) >= last_comment_of(before, number),
    )
      and comments.all_changes(before.comments, ((issue, number), was, _) => {
        was is not none or last_comment_of(before, issue) < number <= last_comment_of(after, issue)
      })

    kept_counts_up = tx.keeps_rule("a new comment's number is the highest so far", counts_up)
    proved require kept_counts_up

    deleted_by_right = comments.all_changes(before.comments, (_, was, now) => {
      now is not none or was?.author.id == tx.user_id or is_maintainer
    })

    kept_deleted_by_right =
      tx.keeps_rule("only its author or a maintainer deletes a comment", deleted_by_right)
    proved require kept_deleted_by_right

    words_stay = comments.all_changes(
      before.comments,
      (id, _, _) => comments.has(id) == contents.has(id),
    ) and contents.all_changes(before.contents, (id, was, _) => was is none or not comments.has(id))
    kept_words_stay =
      tx.keeps_rule("a comment keeps its words for as long as it exists", words_stay)
    proved require kept_words_stay

    // Whoever may delete a repeat's earlier copies may leave it an orphan, and it then stays one.
    orphaned_by_right = comments.all_changes(before.comments, (_, was, now) => {
      (some(old_comment), some(comment)) = (was, now) else return true
      comment.is_orphan == old_comment.is_orphan
        or (comment.is_orphan and (is_maintainer or comment.author.id == tx.user_id))
    })

    kept_orphaned_by_right = tx.keeps_rule(
      "only its author or a maintainer leaves a comment an orphan, and it stays one",
      orphaned_by_right,
    )
    proved require kept_orphaned_by_right

    revised_by_right = comments.all_changes(before.comments, (_, was, now) => {
      (some(old_comment), some(comment)) = (was, now) else return true
      if is_maintainer {
        is_revision(old_comment, comment)
      } else {
        is_unrevised(old_comment, comment)
      }
    })

    kept_revised_by_right = tx.keeps_rule(
      "otherwise, a comment changes only when a maintainer unfolds or corrects it",
      revised_by_right,
    )
    proved require kept_revised_by_right

    true_corrector = comments.all_changes(before.comments, (_, was, now) => {
      correction = now?.correction else return true
      (was?.correction == correction and was?.reading() == now?.reading())
        or (is_maintainer and correction.by.id == tx.user_id)
    })

    kept_true_corrector =
      tx.keeps_rule("a correction names the maintainer who made it", true_corrector)
    proved require kept_true_corrector

    starts_right = comments.all_changes(
      before.comments,
      (_, was, now) => is_maintainer or was is not none or now?.is_unfolded != true,
    )
    kept_starts_right =
      tx.keeps_rule("only a maintainer saves a new comment as unfolded", starts_right)
    proved require kept_starts_right

    no_stray_news = notifications.all_new_values(
      before.notifications,
      notification => notification.comment,
      id => comments.has(id),
    )
      and comments.all_changes(
        before.comments,
        (id, _, now) => now is not none or notifications.count_by(it => it.comment, id) == 0,
      )
    tx.guard_rule("a notification goes with its comment", no_stray_news)

    // A maintainer's place is a number, so they would miss a notification that's saved below it.
    news_comes_last = last_notification >= before.last_notification
      and notifications.all_changes(before.notifications, (number, _, now) => {
        now is none or before.last_notification < number <= last_notification
      })

    kept_news_comes_last =
      tx.keeps_rule("a notification gets a new number, and never changes", news_comes_last)
    proved require kept_news_comes_last

    own_place = last_read.all_changes(before.last_read, (id, _, _) => id == tx.user_id)
    kept_own_place = tx.keeps_rule("nobody marks another's notifications as read", own_place)
    proved require kept_own_place

    // A maintainer can still answer in a thread that others have filled.
    if not is_maintainer { guard_quotas(before, after, edit tx) }

    // These are proved, and aren't checked as the server runs.
    if not tx.skips_proof {
      proved require if invariants.is_numbered(before) {
        invariants.is_numbered(after) and invariants.adds_at_the_end(before, after)
      }

      proved require if invariants.is_numbered(before) and invariants.has_right_news(before) {
        invariants.has_right_news(after)
      }

      proved require invariants.has_true_repeats(before, after)
      proved require invariants.has_true_orphans(before, after)
    }
  }
}

// Whether a comment is as it was. `is_orphan` has a rule of its own, so it's left out.
fn is_unrevised(was: Comment, now: Comment) -> Bool {
  now == Comment { ..was, is_orphan: now.is_orphan }
}

// Whether a comment has at most been unfolded or read anew, and has kept its first reading. This
// leaves out `is_orphan` too.
fn is_revision(was: Comment, now: Comment) -> Bool {
  now.first_reading() == was.first_reading()
    and now == Comment {
      ..was,
      facts: now.facts,
      agrees: now.agrees,
      has_prose: now.has_prose,
      correction: now.correction,
      is_unfolded: was.is_unfolded or now.is_unfolded,
      is_orphan: now.is_orphan,
    }
}

fn last_comment_of(state: State, issue: Int) -> Int { state.issues.get(issue)?.last_comment else 0 }

// A request may break these rules, and then gets 409 with the message.
fn guard_quotas(before: State, after: State, edit tx: Tx) {
  State { issues, comments, .. } = after

  few_issues = issues.all_new_values(
    before.issues,
    issue => issue.author.id,
    author => issues.count_by(it => it.author, author) <= 500,
  )
  tx.guard_rule(
    "a member opens at most 500 issues",
    few_issues,
    message: "You have too many issues.",
  )

  few_comments = comments.all_new_values(
    before.comments,
    comment => comment.author.id,
    author => comments.count_by(it => it.author, author) <= 1_000,
  )
  tx.guard_rule(
    "a member has at most 1,000 comments",
    few_comments,
    message: "You have too many comments.",
  )

  has_room = comments.all_changes(
    before.comments,
    ((issue, _), was, _) => was is not none or comments.count_under(issue) <= 5_000,
  )
  tx.guard_rule("a thread takes at most 5,000 comments", has_room, message: "This thread is full.")
}
