// Who may do what. A handler's first parameter names the lowest role that may call it.
import server/http

// A role may do all that the lower ones may. Accounts store the rank, so it mustn't change.
pub table Role | rank: Int {
  customer     | 0
  agent        | 1
  manager      | 2
  admin        | 3
}

// main sets `staff_role` to a manager's rank.
pub type Manager = http.Staff<Text>
