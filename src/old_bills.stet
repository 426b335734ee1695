// What billing.stet does only for the sake of bills that older builds wrote.
part of state

// An older build added no line if only a weight changed. So a bill may still show weight for a
// shipment that left a container while it owed nothing, and this gives it a line with a weight of
// 0. A shipment that's still inside is put right when its share is billed.
fn State.repair_old_bill(edit self, stamp: Stamp, id: Str, container: Container, reason: Reason) {
  claim @only_adds_lines_to(old self)
  claim @billed_moved_by_new_lines(old self)
  claim if (old self).billed_is_sum_of_lines() { @billed_is_sum_of_lines() }
  claim every key: (Text, Text) { @billed.row(key) == (old @billed).row(key) }

  for shipment in @shipments_charged_for(id).keys() {
    invariant @only_adds_lines_to(old self)

    has_left = not container.lots.has(shipment) and not @billed.has((id, shipment))
    if has_left and @shown_weight(id, shipment) != 0 {
      @credit_in_full(stamp, id, shipment, reason)
    }
  }
}

// An older build charged a shipment again when it came back to a container, so a charge may be
// later than that adjustment. Returns the latest one's id, if it is.
fn State.repeated_charge_after(self, adjustment: Text, container: Str, shipment: Str) -> Text? {
  charge = try @latest_charge_id(container, shipment)
  if charge > adjustment { charge } else { none }
}
