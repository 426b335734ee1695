// The stored data. Its parts have the changes to it, and the rules that every change has to follow.
part scheduling, scheduling_spec, segregating, segregating_spec, packing, packing_spec
part correcting, correcting_spec, billing, billing_spec, old_bills, validity
part sailing_rules, shipment_rules, container_rules, billing_rules

import error
import server/saved_state { Tx }
import server/store
import ./access
import ./cargo { Amount, Cargo, CubicMeters, Kilograms }
import ./charge { Charge, Reason }
import ./container { Container, Lot, not_loaded, Share }
import ./container_label { check_plain_label, is_plain_label }
import ./correction { Correction, Goods }
import ./pricing { Money, Price }
import ./sailing { departed, has_four_digit_year, Sailing, Voyage }
import ./segregation { GoodsClass, Grid, NamedPairs, Segregation }
import ./shipment { BookingLimit, max_booking_limit, Shipment }
import ./short_text { ShortText, spelling_key }

pub data SailingIndexes {
  departure: store.Index<Moment>,
  still_to_depart: store.Index<Moment>,
  voyage: store.Index<Voyage>,  // of those still to depart, which old data may repeat
}

pub SailingIndexes is store.Indexes<Text, Sailing> {
  fn add_keys(edit self, _id: Text, sailing: Sailing) {
    @departure.add(sailing.departs_at)
    if not sailing.has_departed {
      @still_to_depart.add(sailing.departs_at)
      @voyage.add(sailing.voyage())
    }
  }
}

pub data ShipmentIndexes { customer: store.Index<Text>, waiting_for: store.Index<Text> }

pub ShipmentIndexes is store.Indexes<Text, Shipment> {
  fn add_keys(edit self, _id: Text, shipment: Shipment) {
    @customer.add(shipment.customer)
    if shipment.needs_packing() { @waiting_for.add(shipment.sailing) }
  }
}

pub data ContainerIndexes {
  sailing: store.Index<Text>,
  shipment: store.Index<Text>,
  label: store.Index<(Text, Text)>,  // by sailing and `spelling_key`, which old data may repeat
}

pub ContainerIndexes is store.Indexes<Text, Container> {
  fn add_keys(edit self, _id: Text, container: Container) {
    claim every id: Text {
      @sailing.has(id) == ((old @sailing).has(id) or id == container.sailing)
    }

    claim every id: Text {
      @shipment.has(id) == ((old @shipment).has(id) or container.lots.has(id))
    }

    claim every key: (Text, Text) {
      @label.has(key)
        == ((old @label).has(key) or key == (container.sailing, spelling_key(container.label)))
    }

    @sailing.add(container.sailing)
    @label.add((container.sailing, spelling_key(container.label)))
    for shipment, _ in container.lots { @shipment.add(shipment) }
  }
}

pub data ChargeIndexes {
  customer: store.Index<Text>,
  container: store.Index<Text>,
  charge_for: store.Index<(Text, Text)>,      // by container and shipment, without the adjustments
  adjustment_for: store.Index<(Text, Text)>,  // the same, with only the adjustments
}

pub ChargeIndexes is store.Indexes<Text, Charge> {
  fn add_keys(edit self, _id: Text, line: Charge) {
    @customer.add(line.customer)
    @container.add(line.container)
    match line.kind {
      :charge => @charge_for.add((line.container, line.shipment))
      :adjustment => @adjustment_for.add((line.container, line.shipment))
    }
  }
}

pub data CorrectionIndexes { shipment: store.Index<Text> }

pub CorrectionIndexes is store.Indexes<Text, Correction> {
  fn add_keys(edit self, _id: Text, correction: Correction) { @shipment.add(correction.shipment) }
}

pub type State {
  pub readonly segregation: Frozen<Segregation> = Frozen.of(Segregation {}),
  pub sailings: store.Table<Text, Sailing, store.InMemory, SailingIndexes> = store.Table(),
  pub shipments: store.Table<Text, Shipment, store.InMemory, ShipmentIndexes> = store.Table(),
  pub readonly containers: store.Table<Text, Container, store.InMemory, ContainerIndexes> =
    store.Table(),
  pub readonly charges: store.Table<Text, Charge, store.InMemory, ChargeIndexes> = store.Table(),

  // What the charges add up to, by container and shipment.
  pub readonly billed: store.Table<(Text, Text), Money> = store.Table(),

  // By member. The first admin starts with no row, as do accounts that are older than this table.
  pub booking_limits: store.Table<Text, BookingLimit> = store.Table(),

  pub readonly corrections: store.Table<Text, Correction, store.InMemory, CorrectionIndexes> =
    store.Table(),
}

pub State is store.Tables

pub fn State.sailing(self, id: Str) -> Sailing {
  @sailings.get(id) else fail error.not_found("there's no such sailing")
}

pub fn State.container(self, id: Str) -> Container {
  @containers.get(id) else fail error.not_found("there's no such container")
}

pub fn State.shipment(self, id: Str) -> Shipment {
  @shipments.get(id) else fail error.not_found("there's no such shipment")
}

pub fn State.booking_limit(self, member: Str) -> BookingLimit {
  @booking_limits.get(member) else max_booking_limit
}

pub const database = saved_state.Database<State>.new()

pub State is saved_state.Stored {
  keeps_members = true

  // This runs after every change, whichever route made it. If a rule is broken, nothing is saved.
  //
  // A rule that's only checked is a `guard_rule`. One that's also proved takes two lines, since a
  // `proved require` never runs: `keeps_rule` checks it, and the next line has every route prove
  // that the check passes. A helper for the pair would report every failed proof at its own line.
  fn rules(before: State, after: State, edit tx: Tx) {
    // A new table won't compile until it's listed here, as a reminder to give it rules.
    State {
      segregation: _,
      sailings: _,
      shipments: _,
      containers: _,
      charges: _,
      billed: _,
      booking_limits: _,
      corrections: _,
    } = after

    access.guard_changes(before, after, edit tx)
    guard_sailings(before, after, edit tx)
    guard_shipments(before, after, edit tx)
    guard_containers(before, after, edit tx)
    guard_bills(before, after, edit tx)

    // Only the tests skip this, to break the rules on purpose.
    if not tx.skips_proof {
      proved require if before.is_valid() { after.is_valid() }
    }
  }
}
