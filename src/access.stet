// Who may do what. Anyone may read issues and comments, and any member may add them.
import server/saved_state { Tx }
import ./state { Comment, Origin, Person }

// Roles, each of which includes those below it.
pub const member_role = 0
pub const maintainer_role = 1
pub const owner_role = 2

// The member that a signed-in route's change is made for.
pub fn caller_of(tx: Tx) -> Person {
  claim result.id == tx.user_id

  member = tx.members.get(tx.user_id) else panic("an account is never removed")
  Person { id: tx.user_id, name: member.name }
}

pub fn is_owner(tx: Tx) -> Bool { tx.role >= owner_role }

pub fn origin_of(tx: Tx) -> Origin {
  if tx.role >= maintainer_role { :maintainer } else { :member }
}

pub fn may_delete(tx: Tx, comment: Comment) -> Bool {
  comment.author.id == tx.user_id or tx.role >= maintainer_role
}
