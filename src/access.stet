// Who may do what. A handler's first parameter names the lowest role that may call it.
import error
import json { Json }
import server/http { SignedIn }
import server/verbs

// A role may do all that the lower ones may. Accounts store the rank, so it mustn't change.
pub table Role | rank: Int {
  customer     | 0
  agent        | 1
  manager      | 2
  admin        | 3
}

pub Role is Json

pub fn role_ranked(rank: Int) -> Role {
  Role.all.first_where(role => role.rank == rank) else panic("an account's rank comes from a Role")
}

pub type Agent = verbs.HasRole<Text, 1>

// main sets `staff_role` to a manager's rank.
pub type Manager = http.Staff<Text>

// Customers deal with their own shipments and charges, and staff with everyone's.
pub fn may_act_for(caller: SignedIn<Text>, customer: Str) -> Bool {
  caller.id == customer or caller.role >= Role.agent.rank
}

// A list is of the caller's own rows, unless it names another customer.
pub data Whose is http.Query { customer: Text? }

pub fn customer_to_list(caller: SignedIn<Text>, whose: Whose) -> Text {
  claim if succeeds and caller.role == Role.customer.rank { result == caller.id }

  customer = whose.customer else caller.id
  if not may_act_for(caller, customer) { fail error.forbidden() }
  customer
}
