// The roles at the mill. Each may do all that the ones before it may.
import server/http
import server/verbs

// Accounts are saved with their role's `rank`. The owner is a manager who comes from the server's
// settings, and who alone can dismiss a manager.
pub table Role | rank: Int {
  grower       | 0
  operator     | 1
  manager      | 2
  owner        | 3
}

pub fn with_rank(rank: Int) -> Role {
  Role.all.first_where(role => role.rank == rank) else panic("only these ranks are given out")
}

// A handler takes one of these first, to refuse anyone of a lower rank with 403.
pub type Operator = verbs.HasRole<Text, 1>
pub type Manager = http.Staff<Text>  // main sets `staff_role` to the manager's rank.
