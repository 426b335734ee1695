// The rules that every change to a bill has to follow.
part of state

fn guard_bills(before: State, after: State, edit tx: Tx) {
  kept_charges = tx.keeps_rule("an issued charge never changes", charges_stand(before, after))
  proved require kept_charges

  kept_owners =
    tx.keeps_rule("a charge goes to the shipment's customer", charges_go_to_owners(before, after))
  proved require kept_owners

  tx.guard_rule(
    "a shipment is charged once for a container, and then only adjusted",
    charges_only_once(before, after),
  )

  kept_totals = tx.keeps_rule(
    "what's billed changes only by a charge or an adjustment",
    passes_totals_check(before, after),
  )
  proved require kept_totals

  tx.guard_rule(
    "a container's charges are its shares, and add up to its cost",
    bills_are_right(before, after),
  )
  tx.guard_rule(
    "a shipment's latest line shows its chargeable weight",
    weights_are_shown(before, after),
  )
  tx.guard_rule("no cargo sails unbilled", departures_are_billed(before, after))
}

fn charges_stand(before: State, after: State) -> Bool {
  after.charges.all_old_rows(before.charges, _ => false)
}

fn charges_go_to_owners(before: State, after: State) -> Bool {
  after.charges.all_new_values(
    before.charges,
    line => (line.shipment, line.customer),
    ((id, customer)) => after.shipments.get(id)?.customer == customer,
  )
}

fn charges_only_once(before: State, after: State) -> Bool {
  after.charges.all_changes(before.charges, (_, _, later) => {
    line = later else return true
    count = after.charges.count_by(it => it.charge_for, (line.container, line.shipment))

    // A bill that's older than this rule may have several charges.
    if line.kind == :charge { count == 1 } else { count >= 1 }
  })
}

fn passes_totals_check(before: State, after: State) -> Bool {
  after.charges.totals_match(
    before.charges,
    key: line => (line.container, line.shipment),
    amount: line => line.amount.units,
    totals: after.billed,
    totals_before: before.billed,
    total: total => total.units,
  )
}

// Checks each container whose row changed, or any of whose charges did.
fn bills_are_right(before: State, after: State) -> Bool {
  var touched = Set<Text>()
  _ = after.containers.all_changes(before.containers, (id, _, _) => {
    touched.add(id)
    true
  })

  _ = after.billed.all_changes(before.billed, ((id, _), _, _) => {
    touched.add(id)
    true
  })

  touched.all(id => after.is_billed_in_full(id))
}

fn State.is_billed_in_full(self, id: Str) -> Bool {
  container = @containers.get(id) else return false
  totals = @billed.all().under(id).values()
  if not container.is_issued { return totals.is_empty() }

  totals.sum() == container.price.cost
    and totals.size == container.lots.size
    and container.shares().all(share => @billed.get((id, share.shipment)) == share.amount)
}

// Checks each issued container whose cargo or price changed. Any other's lines may be older than
// this rule, and a new class changes no weight.
fn weights_are_shown(before: State, after: State) -> Bool {
  after.containers.all_changes(before.containers, (id, earlier, later) => {
    (some(was), some(now)) = (earlier, later) else return true
    if not was.is_issued or (has_same_cargo(was, now) and was.price == now.price) { return true }
    after.shipments_charged_for(id).all(shipment => {
      after.shown_weight(id, shipment) == now.price.chargeable_weight(now.cargo_of(shipment))
    })
  })
}

fn has_same_cargo(one: Container, other: Container) -> Bool {
  one.lots.size == other.lots.size and one.lots.all((id, lot) => lot.cargo == other.cargo_of(id))
}

fn departures_are_billed(before: State, after: State) -> Bool {
  after.sailings.all_changes(before.sailings, (id, _, later) => {
    if later?.has_departed != true { return true }
    aboard = after.containers.all_with_key(it => it.sailing, id).values()
    aboard.all(container => container.is_issued or container.lots.is_empty())
  })
}
