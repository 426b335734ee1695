// The stored data, and the rules that every change has to follow.
part scheduling, scheduling_spec, segregating, segregating_spec, packing, packing_spec
part correcting, correcting_spec, billing, billing_spec, old_bills, validity

import error
import server/saved_state { Tx }
import server/store
import ./access
import ./cargo { Amount, Cargo, CubicMeters, Kilograms }
import ./charge { Charge, Reason }
import ./container { Container, Lot, not_loaded, Share }
import ./container_label { check_plain_label, is_plain_label }
import ./correction { Correction, Goods }
import ./pricing { Money, Price }
import ./sailing { departed, has_four_digit_year, Sailing, Voyage }
import ./segregation { GoodsClass, Grid, NamedPairs, Segregation }
import ./shipment { BookingLimit, max_booking_limit, Shipment }
import ./short_text { ShortText, spelling_key }

pub data SailingIndexes {
  departure: store.Index<Moment>,
  still_to_depart: store.Index<Moment>,
  voyage: store.Index<Voyage>,  // of those still to depart, which old data may repeat
}

pub SailingIndexes is store.Indexes<Text, Sailing> {
  fn add_keys(edit self, _id: Text, sailing: Sailing) {
    @departure.add(sailing.departs_at)
    if not sailing.has_departed {
      @still_to_depart.add(sailing.departs_at)
      @voyage.add(sailing.voyage())
    }
  }
}

pub data ShipmentIndexes { customer: store.Index<Text>, waiting_for: store.Index<Text> }

pub ShipmentIndexes is store.Indexes<Text, Shipment> {
  fn add_keys(edit self, _id: Text, shipment: Shipment) {
    @customer.add(shipment.customer)
    if shipment.needs_packing() { @waiting_for.add(shipment.sailing) }
  }
}

pub data ContainerIndexes {
  sailing: store.Index<Text>,
  shipment: store.Index<Text>,
  label: store.Index<(Text, Text)>,  // by sailing and `spelling_key`, which old data may repeat
}

pub ContainerIndexes is store.Indexes<Text, Container> {
  fn add_keys(edit self, _id: Text, container: Container) {
    claim every id: Text {
      @sailing.has(id) == ((old @sailing).has(id) or id == container.sailing)
    }

    claim every id: Text {
      @shipment.has(id) == ((old @shipment).has(id) or container.lots.has(id))
    }

    claim every key: (Text, Text) {
      @label.has(key)
        == ((old @label).has(key) or key == (container.sailing, spelling_key(container.label)))
    }

    @sailing.add(container.sailing)
    @label.add((container.sailing, spelling_key(container.label)))
    for shipment, _ in container.lots { @shipment.add(shipment) }
  }
}

pub data ChargeIndexes {
  customer: store.Index<Text>,
  container: store.Index<Text>,
  charge_for: store.Index<(Text, Text)>,      // by container and shipment, without the adjustments
  adjustment_for: store.Index<(Text, Text)>,  // the same, with only the adjustments
}

pub ChargeIndexes is store.Indexes<Text, Charge> {
  fn add_keys(edit self, _id: Text, line: Charge) {
    @customer.add(line.customer)
    @container.add(line.container)
    match line.kind {
      :charge => @charge_for.add((line.container, line.shipment))
      :adjustment => @adjustment_for.add((line.container, line.shipment))
    }
  }
}

pub data CorrectionIndexes { shipment: store.Index<Text> }

pub CorrectionIndexes is store.Indexes<Text, Correction> {
  fn add_keys(edit self, _id: Text, correction: Correction) { @shipment.add(correction.shipment) }
}

pub type State {
  pub readonly segregation: Frozen<Segregation> = Frozen.of(Segregation {}),
  pub sailings: store.Table<Text, Sailing, store.InMemory, SailingIndexes> = store.Table(),
  pub shipments: store.Table<Text, Shipment, store.InMemory, ShipmentIndexes> = store.Table(),
  pub readonly containers: store.Table<Text, Container, store.InMemory, ContainerIndexes> =
    store.Table(),
  pub readonly charges: store.Table<Text, Charge, store.InMemory, ChargeIndexes> = store.Table(),

  // What the charges add up to, by container and shipment.
  pub readonly billed: store.Table<(Text, Text), Money> = store.Table(),

  // By member. The first admin starts with no row, as do accounts that are older than this table.
  pub booking_limits: store.Table<Text, BookingLimit> = store.Table(),

  pub readonly corrections: store.Table<Text, Correction, store.InMemory, CorrectionIndexes> =
    store.Table(),
}

pub State is store.Tables

pub fn State.sailing(self, id: Str) -> Sailing {
  @sailings.get(id) else fail error.not_found("there's no such sailing")
}

pub fn State.container(self, id: Str) -> Container {
  @containers.get(id) else fail error.not_found("there's no such container")
}

pub fn State.shipment(self, id: Str) -> Shipment {
  @shipments.get(id) else fail error.not_found("there's no such shipment")
}

pub fn State.booking_limit(self, member: Str) -> BookingLimit {
  @booking_limits.get(member) else max_booking_limit
}

pub const database = saved_state.Database<State>.new()

pub State is saved_state.Stored {
  keeps_members = true

  // This runs after every change, whichever route made it. If a rule is broken, nothing is saved.
  fn rules(before: State, after: State, edit tx: Tx) {
    // A new table won't compile until it's listed here.
    State {
      segregation: _,
      sailings,
      shipments,
      containers,
      charges,
      billed: _,
      booking_limits: _,
      corrections,
    } = after

    access.guard_changes(before, after, edit tx)

    // A sailing that's older than this rule may keep its times.
    times_are_readable = sailings.all_new_values(
      before.sailings,
      sailing => (sailing.cutoff_at, sailing.departs_at),
      ((cutoff_at, departs_at)) => has_four_digit_year(cutoff_at)
        and has_four_digit_year(departs_at),
    )
    kept_times_are_readable = tx.keeps_rule("a new time has a four-digit year", times_are_readable)
    proved require kept_times_are_readable

    // Sailings that are older than this rule may go on repeating each other.
    voyages_differ = sailings.all_changes(before.sailings, (id, earlier, later) => {
      now = later else return true
      (earlier is some(was) and was.voyage() == now.voyage()) or after.is_voyage_free(id, now)
    })

    kept_voyages_differ =
      tx.keeps_rule("no sailing is made to repeat one that's still to sail", voyages_differ)
    proved require kept_voyages_differ

    stays_departed = sailings.all_old_rows(before.sailings, was => not was.has_departed)
    kept_stays_departed = tx.keeps_rule("a departure is final", stays_departed)
    proved require kept_stays_departed

    within_limit = shipments.all_new_values(
      before.shipments,
      row => row.customer,
      customer => {
        shipments.count_by(it => it.customer, customer) <= after.booking_limit(customer)
      },
    )

    kept_within_limit = tx.keeps_rule("no booking takes an account past its limit", within_limit)
    proved require kept_within_limit

    booking_stands = shipments.all_changes(before.shipments, (_, earlier, later) => {
      was = earlier else return true
      now = later else return false
      Shipment { class, actual, waiting, is_canceled, .. } = now
      now == Shipment { ..was, class, actual, waiting, is_canceled }
    })

    kept_booking_stands = tx.keeps_rule("a booking is never rewritten or removed", booking_stands)
    proved require kept_booking_stands

    sizes_are_recorded = size_changes_are_recorded(before, after)
    kept_sizes_are_recorded = tx.keeps_rule(
      "a shipment's weight and volume change only by a correction",
      sizes_are_recorded,
    )
    proved require kept_sizes_are_recorded

    classes_are_recorded = shipments.all_changes(before.shipments, (id, earlier, later) => {
      now = later else return true
      was = earlier?.class else now.booked_class
      now.class == was or adds_correction(before, after, row => {
        row.shipment == id and row.was.class == was and row.now.class == now.class
      })
    })

    kept_classes_are_recorded =
      tx.keeps_rule("a shipment's class changes only by a correction", classes_are_recorded)
    proved require kept_classes_are_recorded

    corrections_stand = corrections.all_old_rows(before.corrections, _ => false)
    kept_corrections_stand = tx.keeps_rule("a correction never changes", corrections_stand)
    proved require kept_corrections_stand

    stays_canceled = shipments.all_changes(before.shipments, (_, earlier, later) => {
      earlier?.is_canceled != true or later?.is_canceled == true
    })

    kept_stays_canceled = tx.keeps_rule("a cancellation is final", stays_canceled)
    proved require kept_stays_canceled

    container_stands = containers.all_changes(before.containers, (_, earlier, later) => {
      later is some(now) and (now.is_issued or earlier?.is_issued != true)
    })

    kept_container_stands =
      tx.keeps_rule("a container is never removed or unissued", container_stands)
    proved require kept_container_stands

    // A container that's older than this rule may keep its label.
    labels_are_plain =
      containers.all_new_values(before.containers, row => row.label, label => is_plain_label(label))
    kept_labels_are_plain = tx.keeps_rule("a new label is plain", labels_are_plain)
    proved require kept_labels_are_plain

    // Containers that are older than this rule may go on sharing a label.
    labels_differ = containers.all_changes(before.containers, (id, earlier, later) => {
      now = later else return true
      (earlier?.sailing == now.sailing and earlier?.label == now.label)
        or after.is_label_free(id, now.sailing, now.label)
    })

    kept_labels_differ =
      tx.keeps_rule("no container is given the label of another on its sailing", labels_differ)
    proved require kept_labels_differ

    sailed_only_loses = nothing_is_added_to_departed(before, after)
    kept_sailed_only_loses =
      tx.keeps_rule("nothing is added to a ship that has left", sailed_only_loses)
    proved require kept_sailed_only_loses

    tx.guard_rule("no container holds incompatible goods", goods_are_compatible(before, after))
    tx.guard_rule("no cargo is lost or counted twice", cargo_is_accounted_for(before, after))

    charges_stand = charges.all_old_rows(before.charges, _ => false)
    kept_charges_stand = tx.keeps_rule("an issued charge never changes", charges_stand)
    proved require kept_charges_stand

    goes_to_owner = charges.all_new_values(
      before.charges,
      line => (line.shipment, line.customer),
      ((id, customer)) => shipments.get(id)?.customer == customer,
    )
    kept_goes_to_owner = tx.keeps_rule("a charge goes to the shipment's customer", goes_to_owner)
    proved require kept_goes_to_owner

    tx.guard_rule(
      "a shipment is charged once for a container, and then only adjusted",
      charges_only_once(before, after),
    )

    is_itemized = passes_totals_check(before, after)
    kept_is_itemized =
      tx.keeps_rule("what's billed changes only by a charge or an adjustment", is_itemized)
    proved require kept_is_itemized

    tx.guard_rule(
      "a container's charges are its shares, and add up to its cost",
      bills_are_right(before, after),
    )

    tx.guard_rule(
      "a shipment's latest line shows its chargeable weight",
      weights_are_shown(before, after),
    )

    tx.guard_rule("no cargo sails unbilled", departures_are_billed(before, after))

    // Only the tests skip this, to break the rules on purpose.
    if not tx.skips_proof {
      proved require if before.is_valid() { after.is_valid() }
    }
  }
}

// How far each shipment is from its booking has moved by the differences in its new corrections.
fn size_changes_are_recorded(before: State, after: State) -> Bool {
  weights_match = after.corrections.totals_match(
    before.corrections,
    key: row => row.shipment,
    amount: row => row.grams_added(),
    totals: after.shipments,
    totals_before: before.shipments,
    total: row => row.actual.weight_kg.units - row.booked.weight_kg.units,
  )

  volumes_match = after.corrections.totals_match(
    before.corrections,
    key: row => row.shipment,
    amount: row => row.liters_added(),
    totals: after.shipments,
    totals_before: before.shipments,
    total: row => row.actual.volume_m3.units - row.booked.volume_m3.units,
  )

  weights_match and volumes_match
}

fn departures_are_billed(before: State, after: State) -> Bool {
  after.sailings.all_changes(before.sailings, (id, _, later) => {
    if later?.has_departed != true { return true }
    aboard = after.containers.all_with_key(it => it.sailing, id).values()
    aboard.all(container => container.is_issued or container.lots.is_empty())
  })
}

fn charges_only_once(before: State, after: State) -> Bool {
  after.charges.all_changes(before.charges, (_, _, later) => {
    line = later else return true
    count = after.charges.count_by(it => it.charge_for, (line.container, line.shipment))

    // A bill that's older than this rule may have several charges.
    if line.kind == :charge { count == 1 } else { count >= 1 }
  })
}

// Checks each issued container whose cargo or price changed. Any other's lines may be older than
// this rule, and a new class changes no weight.
fn weights_are_shown(before: State, after: State) -> Bool {
  after.containers.all_changes(before.containers, (id, earlier, later) => {
    (some(was), some(now)) = (earlier, later) else return true
    if not was.is_issued or (has_same_cargo(was, now) and was.price == now.price) { return true }
    after.shipments_charged_for(id).all(shipment => {
      after.shown_weight(id, shipment) == now.price.chargeable_weight(now.cargo_of(shipment))
    })
  })
}

fn has_same_cargo(one: Container, other: Container) -> Bool {
  one.lots.size == other.lots.size and one.lots.all((id, lot) => lot.cargo == other.cargo_of(id))
}

fn passes_totals_check(before: State, after: State) -> Bool {
  after.charges.totals_match(
    before.charges,
    key: line => (line.container, line.shipment),
    amount: line => line.amount.units,
    totals: after.billed,
    totals_before: before.billed,
    total: total => total.units,
  )
}

fn goods_are_compatible(before: State, after: State) -> Bool {
  is_new_table = after.segregation != before.segregation
  if is_new_table and not after.containers_against(after.segregation).is_empty() { return false }

  // A container that has sailed may be against today's table.
  after.containers.all_changes(before.containers, (_, _, later) => {
    now = later else return true
    after.sailings.get(now.sailing)?.has_departed == true or now.obeys(after.segregation)
  })
}

// Cargo that missed the ship can still be taken out, or its container rolled to another. What did
// sail may be measured and found larger.
fn nothing_is_added_to_departed(before: State, after: State) -> Bool {
  claim if after.adds_nothing_to_departed(before) { result }

  after.containers.all_changes(before.containers, (id, earlier, later) => {
    now = later else return true
    if after.sailings.get(now.sailing)?.has_departed != true { return true }
    was = earlier else return false
    was.sailing == now.sailing and now.lots.all((shipment, lot) => {
      held = was.lots.get(shipment)?.cargo else return false
      (lot.cargo.weight_kg <= held.weight_kg and lot.cargo.volume_m3 <= held.volume_m3)
        or adds_correction(before, after, row => {
          row.container == id and row.shipment == shipment and row.now.cargo == lot.cargo
        })
    })
  })
}

fn adds_correction(before: State, after: State, matches: fn(Correction) -> Bool) -> Bool {
  not after.corrections.all_changes(before.corrections, (_, _, later) => {
    not (later is some(row) and matches(row))
  })
}

// Recounts each shipment whose row changed, or whose lot did in any container.
fn cargo_is_accounted_for(before: State, after: State) -> Bool {
  var touched = Set<Text>()
  _ = after.shipments.all_changes(before.shipments, (id, _, _) => {
    touched.add(id)
    true
  })

  _ = after.containers.all_changes(before.containers, (_, earlier, later) => {
    (was, now) = (earlier?.lots else Map(), later?.lots else Map())
    for id, lot in was {
      if now.get(id) != lot { touched.add(id) }
    }

    for id, lot in now {
      if was.get(id) != lot { touched.add(id) }
    }

    true
  })

  touched.all(id => after.adds_up(id))
}

fn State.adds_up(self, shipment_id: Str) -> Bool {
  shipment = @shipments.get(shipment_id) else return false
  var weight: Kilograms = shipment.waiting.weight_kg
  var volume: CubicMeters = shipment.waiting.volume_m3
  for row in @containers.all_with_key(it => it.shipment, shipment_id) {
    lot = row.value().lots.get(shipment_id)
      else panic("the index lists the containers that hold it")
    if lot.class != shipment.class { return false }
    weight += lot.cargo.weight_kg
    volume += lot.cargo.volume_m3
  }

  weight == shipment.actual.weight_kg and volume == shipment.actual.volume_m3
}

// Checks each container whose row changed, or any of whose charges did.
fn bills_are_right(before: State, after: State) -> Bool {
  var touched = Set<Text>()
  _ = after.containers.all_changes(before.containers, (id, _, _) => {
    touched.add(id)
    true
  })

  _ = after.billed.all_changes(before.billed, ((id, _), _, _) => {
    touched.add(id)
    true
  })

  touched.all(id => after.is_billed_in_full(id))
}

fn State.is_billed_in_full(self, id: Str) -> Bool {
  container = @containers.get(id) else return false
  totals = @billed.all().under(id).values()
  if not container.is_issued { return totals.is_empty() }

  totals.sum() == container.price.cost
    and totals.size == container.lots.size
    and container.shares().all(share => @billed.get((id, share.shipment)) == share.amount)
}
