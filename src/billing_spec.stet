// What the claims in billing.stet mean. None of this runs.
//
// Three terms tie `billed` to the lines:
// - `billed_is_sum_of_lines` is about the whole store, and is part of `is_valid`.
// - `billed_moved_by_new_lines` is about one change, and holds even if the store wasn't valid.
// - `passes_totals_check` is the rule that tests the second as each change is saved. Each route
//   has to prove it, so the function that the route calls claims it too.
part of state

// Each total that's billed has moved by just what its new lines add up to.
spec fn State.billed_moved_by_new_lines(self, before: State) -> Bool {
  @billed.has_same_origin(before.billed) and every key: (Text, Text) {
    added = @charges.sum_change(before.charges, line => if (line.container, line.shipment) == key {
      line.amount.units
    } else {
      0
    })

    added == (@billed.row(key)?.units else 0) - (before.billed.row(key)?.units else 0)
  }
}

// A proof can carry `billed_moved_by_new_lines` from one step of a change to the next, as from a
// move's unload to its load. It can't do that with the check, so this turns one into the other.
proof fn new_lines_pass_totals_check(before: State, after: State) {
  require after.billed_moved_by_new_lines(before)

  claim passes_totals_check(before, after)
}

// The lines that were issued still stand, and each new one goes to its shipment's customer.
spec fn State.only_adds_lines_to(self, before: State) -> Bool {
  every id: Text {
    if before.charges.row(id) is some(line) {
      @charges.row(id) == line
    } else if @charges.row(id) is some(added) {
      before.shipments.row(added.shipment)?.customer == added.customer
    }
  }
}
