// Who may do what. A handler's first parameter names the lowest role that may call it.
import error
import json { Json }
import server/http { SignedIn }
import server/saved_state { Tx }
import server/verbs
import ./sailing { Sailing }
import ./shipment { starting_booking_limit }
import ./state { State }

// A role may do all that the lower ones may. Accounts store the rank, so it mustn't change.
pub table Role | rank: Int {
  customer     | 0
  agent        | 1
  manager      | 2
  admin        | 3
}

pub Role is Json

pub fn role_ranked(rank: Int) -> Role {
  Role.all.first_where(role => role.rank == rank) else panic("an account's rank comes from a Role")
}

pub type Agent = verbs.HasRole<Text, 1>

// main sets `staff_role` to a manager's rank.
pub type Manager = http.Staff<Text>

// Customers deal with their own shipments and charges, and staff with everyone's.
pub fn may_act_for(caller: SignedIn<Text>, customer: Str) -> Bool {
  caller.id == customer or caller.role >= Role.agent.rank
}

// A list is of the caller's own rows, unless it names another customer.
pub data Whose is http.Query { customer: Text? }

pub fn customer_to_list(caller: SignedIn<Text>, whose: Whose) -> Text {
  claim if succeeds and caller.role == Role.customer.rank { result == caller.id }

  customer = whose.customer else caller.id
  if not may_act_for(caller, customer) { fail error.forbidden() }
  customer
}

// The store's rules about who may change what. `State.rules` runs these after every change, in case
// a route lets the wrong caller in. They're checked, and not proved.
pub fn guard_changes(before: State, after: State, edit tx: Tx) {
  is_staff = tx.role >= Role.agent.rank
  is_manager = tx.role >= Role.manager.rank

  tx.guard_rule(
    "only a manager changes the segregation table",
    is_manager or after.segregation == before.segregation,
  )

  tx.guard_rule(
    "only a manager schedules sailings",
    after.sailings.all_changes(before.sailings, (_, earlier, later) => {
      is_departure = earlier is some(was) and later == Sailing { ..was, has_departed: true }
      is_manager or (is_staff and is_departure)
    }),
  )

  tx.guard_rule(
    "a customer changes only their own shipments",
    after.shipments.all_changes(before.shipments, (_, _, later) => {
      is_staff or later?.customer == tx.user_id
    }),
  )

  tx.guard_rule(
    "only a manager changes a booking limit",
    after.booking_limits.all_changes(before.booking_limits, (id, earlier, later) => {
      is_joining = id == tx.user_id and earlier is none and later == starting_booking_limit
      is_manager or is_joining
    }),
  )

  tx.guard_rule(
    "only staff correct a shipment, and in their own name",
    after.corrections.all_new_values(
      before.corrections,
      row => row.by,
      by => is_staff and by == tx.user_id,
    ),
  )

  tx.guard_rule(
    "only a manager sets limits and prices",
    after.containers.all_changes(before.containers, (_, earlier, later) => {
      is_manager or (earlier?.limits == later?.limits and earlier?.price == later?.price)
    }),
  )

  tx.guard_rule(
    "only a manager labels containers",
    after.containers.all_changes(before.containers, (_, earlier, later) => {
      is_manager or earlier?.label == later?.label
    }),
  )

  tx.guard_rule(
    "only staff pack containers",
    after.containers.all_changes(before.containers, (_, _, _) => is_staff),
  )
}
