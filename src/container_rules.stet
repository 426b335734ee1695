// The rules that every change to a container or its cargo has to follow.
part of state

fn guard_containers(before: State, after: State, edit tx: Tx) {
  kept_containers =
    tx.keeps_rule("a container is never removed or unissued", containers_stand(before, after))
  proved require kept_containers

  kept_plain = tx.keeps_rule("a new label is plain", new_labels_are_plain(before, after))
  proved require kept_plain

  kept_distinct = tx.keeps_rule(
    "no container is given the label of another on its sailing",
    new_labels_differ(before, after),
  )
  proved require kept_distinct

  kept_departed = tx.keeps_rule(
    "nothing is added to a ship that has left",
    nothing_is_added_to_departed(before, after),
  )
  proved require kept_departed

  // What these two check is proved through `is_valid`.
  tx.guard_rule("no container holds incompatible goods", goods_are_compatible(before, after))
  tx.guard_rule("no cargo is lost or counted twice", sizes_and_classes_match_parts(before, after))
}

fn containers_stand(before: State, after: State) -> Bool {
  after.containers.all_changes(before.containers, (_, earlier, later) => {
    later is some(now) and (now.is_issued or earlier?.is_issued != true)
  })
}

// A container that's older than this rule may keep its label.
fn new_labels_are_plain(before: State, after: State) -> Bool {
  after.containers.all_new_values(
    before.containers,
    row => row.label,
    label => is_plain_label(label),
  )
}

// Containers that are older than this rule may go on sharing a label.
fn new_labels_differ(before: State, after: State) -> Bool {
  after.containers.all_changes(before.containers, (id, earlier, later) => {
    now = later else return true
    (earlier?.sailing == now.sailing and earlier?.label == now.label)
      or after.is_label_free(id, now.sailing, now.label)
  })
}

// Cargo that missed the ship can still be taken out, or its container rolled to another. What did
// sail may be measured and found larger.
fn nothing_is_added_to_departed(before: State, after: State) -> Bool {
  claim if after.adds_nothing_to_departed(before) { result }

  after.containers.all_changes(before.containers, (id, earlier, later) => {
    now = later else return true
    if after.sailings.get(now.sailing)?.has_departed != true { return true }
    was = earlier else return false
    was.sailing == now.sailing and now.lots.all((shipment, lot) => {
      held = was.lots.get(shipment)?.cargo else return false
      (lot.cargo.weight_kg <= held.weight_kg and lot.cargo.volume_m3 <= held.volume_m3)
        or adds_correction(before, after, row => {
          row.container == id and row.shipment == shipment and row.now.cargo == lot.cargo
        })
    })
  })
}

fn goods_are_compatible(before: State, after: State) -> Bool {
  is_new_table = after.segregation != before.segregation
  if is_new_table and not after.containers_against(after.segregation).is_empty() { return false }

  // A container that has sailed may be against today's table.
  after.containers.all_changes(before.containers, (_, _, later) => {
    now = later else return true
    after.sailings.get(now.sailing)?.has_departed == true or now.obeys(after.segregation)
  })
}

// Checks each shipment whose row changed, or whose lot did in any container.
fn sizes_and_classes_match_parts(before: State, after: State) -> Bool {
  var touched = Set<Text>()
  _ = after.shipments.all_changes(before.shipments, (id, _, _) => {
    touched.add(id)
    true
  })

  _ = after.containers.all_changes(before.containers, (_, earlier, later) => {
    (was, now) = (earlier?.lots else Map(), later?.lots else Map())
    for id, lot in was {
      if now.get(id) != lot { touched.add(id) }
    }

    for id, lot in now {
      if was.get(id) != lot { touched.add(id) }
    }

    true
  })

  touched.all(id => after.parts_match_size_and_class(id))
}

// What waits and what's packed add up to that shipment's `actual`, and each lot has its class.
fn State.parts_match_size_and_class(self, shipment_id: Str) -> Bool {
  shipment = @shipments.get(shipment_id) else return false
  var weight: Kilograms = shipment.waiting.weight_kg
  var volume: CubicMeters = shipment.waiting.volume_m3
  for row in @containers.all_with_key(it => it.shipment, shipment_id) {
    lot = row.value().lots.get(shipment_id)
      else panic("the index lists the containers that hold it")
    if lot.class != shipment.class { return false }
    weight += lot.cargo.weight_kg
    volume += lot.cargo.volume_m3
  }

  weight == shipment.actual.weight_kg and volume == shipment.actual.volume_m3
}
