// The rules that every change to a shipment or its corrections has to follow.
part of state

fn guard_shipments(before: State, after: State, edit tx: Tx) {
  kept_limits = tx.keeps_rule(
    "no booking takes an account past its limit",
    bookings_are_within_limits(before, after),
  )
  proved require kept_limits

  kept_bookings =
    tx.keeps_rule("a booking is never rewritten or removed", bookings_stand(before, after))
  proved require kept_bookings

  kept_sizes = tx.keeps_rule(
    "a shipment's weight and volume change only by a correction",
    size_changes_are_recorded(before, after),
  )
  proved require kept_sizes

  kept_classes = tx.keeps_rule(
    "a shipment's class changes only by a correction",
    class_changes_are_recorded(before, after),
  )
  proved require kept_classes

  kept_corrections = tx.keeps_rule("a correction never changes", corrections_stand(before, after))
  proved require kept_corrections

  kept_cancellations = tx.keeps_rule("a cancellation is final", cancellations_stand(before, after))
  proved require kept_cancellations
}

fn bookings_are_within_limits(before: State, after: State) -> Bool {
  after.shipments.all_new_values(
    before.shipments,
    row => row.customer,
    customer => {
      after.shipments.count_by(it => it.customer, customer) <= after.booking_limit(customer)
    },
  )
}

fn bookings_stand(before: State, after: State) -> Bool {
  after.shipments.all_changes(before.shipments, (_, earlier, later) => {
    was = earlier else return true
    now = later else return false
    Shipment { class, actual, waiting, is_canceled, .. } = now
    now == Shipment { ..was, class, actual, waiting, is_canceled }
  })
}

// How far each shipment is from its booking has moved by the differences in its new corrections.
fn size_changes_are_recorded(before: State, after: State) -> Bool {
  weights_match = after.corrections.totals_match(
    before.corrections,
    key: row => row.shipment,
    amount: row => row.grams_added(),
    totals: after.shipments,
    totals_before: before.shipments,
    total: row => row.actual.weight_kg.units - row.booked.weight_kg.units,
  )

  volumes_match = after.corrections.totals_match(
    before.corrections,
    key: row => row.shipment,
    amount: row => row.liters_added(),
    totals: after.shipments,
    totals_before: before.shipments,
    total: row => row.actual.volume_m3.units - row.booked.volume_m3.units,
  )

  weights_match and volumes_match
}

fn class_changes_are_recorded(before: State, after: State) -> Bool {
  after.shipments.all_changes(before.shipments, (id, earlier, later) => {
    now = later else return true
    was = earlier?.class else now.booked_class
    now.class == was or adds_correction(before, after, row => {
      row.shipment == id and row.was.class == was and row.now.class == now.class
    })
  })
}

fn adds_correction(before: State, after: State, matches: fn(Correction) -> Bool) -> Bool {
  not after.corrections.all_changes(before.corrections, (_, _, later) => {
    not (later is some(row) and matches(row))
  })
}

fn corrections_stand(before: State, after: State) -> Bool {
  after.corrections.all_old_rows(before.corrections, _ => false)
}

fn cancellations_stand(before: State, after: State) -> Bool {
  after.shipments.all_changes(before.shipments, (_, earlier, later) => {
    earlier?.is_canceled != true or later?.is_canceled == true
  })
}
