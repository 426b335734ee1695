// The stored data, and the rules that every change has to follow.
part packing

import error
import server/saved_state { Tx }
import server/store
import ./access { Role }
import ./cargo { Amount, Cargo, CubicMeters, Kilograms }
import ./container { Container, Lot }
import ./pricing { Price }
import ./sailing { Sailing }
import ./segregation { GoodsClass, Segregation }
import ./shipment { Shipment }

pub data SailingIndexes { departure: store.Index<Moment> }

pub SailingIndexes is store.Indexes<Text, Sailing> {
  fn add_keys(edit self, _id: Text, sailing: Sailing) { @departure.add(sailing.departs_at) }
}

pub data ShipmentIndexes { customer: store.Index<Text>, waiting_for: store.Index<Text> }

pub ShipmentIndexes is store.Indexes<Text, Shipment> {
  fn add_keys(edit self, _id: Text, shipment: Shipment) {
    @customer.add(shipment.customer)
    if shipment.needs_packing() { @waiting_for.add(shipment.sailing) }
  }
}

pub data ContainerIndexes { sailing: store.Index<Text>, shipment: store.Index<Text> }

pub ContainerIndexes is store.Indexes<Text, Container> {
  fn add_keys(edit self, _id: Text, container: Container) {
    @sailing.add(container.sailing)
    for shipment, _ in container.lots { @shipment.add(shipment) }
  }
}

pub type State {
  pub segregation: Frozen<Segregation> = Frozen.of(Segregation {}),
  pub sailings: store.Table<Text, Sailing, store.InMemory, SailingIndexes> = store.Table(),
  pub shipments: store.Table<Text, Shipment, store.InMemory, ShipmentIndexes> = store.Table(),
  pub readonly containers: store.Table<Text, Container, store.InMemory, ContainerIndexes> =
    store.Table(),
}

pub State is store.Tables

pub const database = saved_state.Database<State>.new()

pub State is saved_state.Stored {
  keeps_members = true

  // This runs after every change, whichever route made it. If a rule is broken, nothing is saved.
  fn rules(before: State, after: State, edit tx: Tx) {
    // A new table won't compile until it's listed here.
    State { segregation, sailings, shipments, containers } = after
    is_staff = tx.role >= Role.agent.rank
    is_manager = tx.role >= Role.manager.rank

    tx.guard_rule(
      "only a manager changes the segregation table",
      is_manager or segregation == before.segregation,
    )

    tx.guard_rule(
      "only a manager schedules sailings",
      sailings.all_changes(before.sailings, (_, _, _) => is_manager),
    )

    only_own = shipments.all_changes(before.shipments, (_, _, now) => {
      is_staff or now?.customer == tx.user_id
    })

    tx.guard_rule("a customer changes only their own shipments", only_own)

    booking_stands = shipments.all_changes(before.shipments, (_, earlier, later) => {
      was = earlier else return true
      now = later else return false
      now == Shipment { ..was, waiting: now.waiting, is_canceled: now.is_canceled }
    })

    tx.guard_rule("a booking is never rewritten or removed", booking_stands)

    terms_by_managers = containers.all_changes(before.containers, (_, earlier, later) => {
      is_manager or (earlier?.limits == later?.limits and earlier?.price == later?.price)
    })

    tx.guard_rule("only a manager sets limits and prices", terms_by_managers)

    tx.guard_rule(
      "only staff pack containers",
      containers.all_changes(before.containers, (_, _, _) => is_staff),
    )
    tx.guard_rule("no container holds incompatible goods", goods_are_compatible(before, after))
    tx.guard_rule("no cargo is lost or counted twice", cargo_is_accounted_for(before, after))
  }
}

fn goods_are_compatible(before: State, after: State) -> Bool {
  if after.segregation != before.segregation {
    return after.containers_against(after.segregation).is_empty()
  }

  after.containers.all_changes(before.containers, (_, _, later) => {
    later is some(container) and container.obeys(after.segregation)
  })
}

// Recounts each shipment whose row changed, or whose lot did in any container.
fn cargo_is_accounted_for(before: State, after: State) -> Bool {
  after.shipments.all_changes(before.shipments, (id, _, _) => after.adds_up(id))
    and after.containers.all_changes(before.containers, (_, earlier, later) => {
      (was, now) = (earlier?.lots else Map(), later?.lots else Map())
      was.all((id, lot) => now.get(id) == lot or after.adds_up(id))
        and now.all((id, lot) => was.get(id) == lot or after.adds_up(id))
    })
}

fn State.adds_up(self, shipment_id: Str) -> Bool {
  shipment = @shipments.get(shipment_id) else return false
  var weight: Kilograms = shipment.waiting.weight_kg
  var volume: CubicMeters = shipment.waiting.volume_m3
  for row in @containers.all_with_key(it => it.shipment, shipment_id) {
    lot = row.value().lots.get(shipment_id)
      else panic("the index lists the containers that hold it")
    if lot.class != shipment.class { return false }
    weight += lot.cargo.weight_kg
    volume += lot.cargo.volume_m3
  }

  weight == shipment.booked.weight_kg and volume == shipment.booked.volume_m3
}
