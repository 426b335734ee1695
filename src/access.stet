// Who may do what. A handler's first parameter names the lowest role that may call it.
import json { Json }
import server/http

// A role may do all that the lower ones may. Accounts store the rank, so it mustn't change.
pub table Role | rank: Int {
  customer     | 0
  agent        | 1
  manager      | 2
  admin        | 3
}

pub Role is Json

pub fn role_ranked(rank: Int) -> Role {
  Role.all.first_where(role => role.rank == rank) else panic("an account's rank comes from a Role")
}

// main sets `staff_role` to a manager's rank.
pub type Manager = http.Staff<Text>
