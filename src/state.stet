// The stored data, and the rules that every change to it has to follow.
import server/saved_state { Tx }
import server/store

pub type Title = Text where not it.is_blank() and it.char_count() <= 256

// An account's name never changes, so rows keep it beside the id.
pub data Person { id: Text, name: Text }

pub data Issue { title: Title, author: Person, opened_at: Moment }

pub data IssueIndexes { author: store.Index<Text> }

pub IssueIndexes is store.Indexes<Int, Issue> {
  fn add_keys(edit self, _number: Int, issue: Issue) { @author.add(issue.author.id) }
}

pub type State {
  // Issues are public and people cite them, so they're numbered from 1. None is ever removed.
  pub issues: store.Table<Int, Issue, store.InMemory, IssueIndexes> = store.Table(),
}

pub State is store.Tables

pub const database = saved_state.Database<State>.new()

pub State is saved_state.Stored {
  keeps_members = true

  fn rules(before: State, after: State, edit tx: Tx) {
    State { issues } = after  // A new table won't compile until it's listed here.

    issues_stay = issues.all_changes(before.issues, (_, _, issue) => issue is not none)
    tx.guard_rule("an issue is never removed", issues_stay)

    has_few_issues = issues.all_new_values(
      before.issues,
      issue => issue.author.id,
      author => { issues.count_by(it => it.author, author) <= 500 },
    )

    tx.guard_rule(
      "a member opens at most 500 issues",
      has_few_issues,
      message: "You have opened too many issues.",
    )
  }
}
