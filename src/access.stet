// Who may do what. Anyone may read issues and comments, and any member may add them.
import server/saved_state { Tx }
import ./state { Person }

// The member that a signed-in route's change is made for.
pub fn caller_of(tx: Tx) -> Person {
  claim result.id == tx.user_id

  member = tx.members.get(tx.user_id) else panic("an account is never removed")
  Person { id: tx.user_id, name: member.name }
}
