// The roles at the mill. Each may do all that the ones before it may.
import server/http
import server/members { Members }
import server/verbs

// Members are saved with their role's `rank`. An owner is a manager who comes from the server's
// settings, and who alone can dismiss a manager. Later owners have ranks above the one here.
pub table Role | rank: Int {
  grower       | 0
  operator     | 1
  manager      | 2
  owner        | 3
}

pub fn with_rank(rank: Int) -> Role {
  if rank >= Role.owner.rank { return :owner }
  Role.all.first_where(role => role.rank == rank) else panic("only these ranks are given out")
}

// A new owner outranks everyone. Nobody can lower the newest one's rank, so none is given out
// twice.
pub fn new_owner_rank(everyone: Members) -> Int {
  var rank = Role.owner.rank, from = ""
  loop {
    page = everyone.list(from, 1_000)
    for member in page.items { rank = max(rank, member.role + 1) }
    from = page.next else return rank
  }
}

// A handler takes one of these first, to refuse anyone of a lower rank with 403.
pub type Operator = verbs.HasRole<Text, 1>
pub type Manager = http.Staff<Text>  // main sets `staff_role` to the manager's rank.
