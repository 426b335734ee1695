// Proves that looking up a shipment tells a customer only about their own cargo. None of this runs.
part of shipments

type Outcome = shown(ShipmentView) | refused(error.Error)

fn outcome(state: State, caller: SignedIn<Text>, id: Str) -> Outcome {
  :shown(look_up(state, caller, id) catch refusal { return :refused(refusal) })
}

spec fn own_booking(state: State, customer: Str, id: Str) -> Shipment? {
  if state.shipments.row(id)?.customer == customer { state.shipments.row(id) } else { none }
}

spec fn has_same_parts(one: State, other: State, id: Str) -> Bool {
  every container: Text {
    (a, b) = (one.containers.row(container), other.containers.row(container))
    a?.lots.get(id) == b?.lots.get(id)
      and if a?.lots.get(id) is not none {
        a?.sailing == b?.sailing
          and one.billed.row((container, id)) == other.billed.row((container, id))
      }
  }
}

// Take any two stores that agree on whether that shipment is the customer's, and if it is, on its
// booking, where its parts are and what they've been billed. The reply or the refusal is the same,
// whatever the other shipments, the costs and the estimates are.
pub proof fn shows_only_own_cargo(one: State, other: State, caller: SignedIn<Text>, id: Str) {
  require caller.role == access.Role.customer.rank
  require own_booking(one, caller.id, id) == own_booking(other, caller.id, id)
  require own_booking(one, caller.id, id) is none or has_same_parts(one, other, id)

  claim identical(outcome(one, caller, id), outcome(other, caller, id))

  if own_booking(one, caller.id, id) is not none {
    same_members_sorted(holders(one, id), holders(other, id), (a, b) => a < b)
    prove identical(parts_of(one, id), parts_of(other, id))
  }
}
