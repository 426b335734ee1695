// The changes that correct a shipment. Each returns the id of its correction. Like those in
// packing.stet, one that fails saves nothing.
part of state

// Replaces the weight and volume of a shipment's part in that container, or with none, of its
// waiting part.
pub fn State.measure(
  edit self,
  edit tx: Tx,
  shipment_id: Str,
  container_id: Str?,
  was: Amount,
  now: Amount,
  note: Label,
) -> Text {
  var shipment = @shipment(shipment_id)
  part = if container_id is some(id) {
    @container(id).cargo_of(shipment_id)
  } else {
    shipment.waiting
  }

  check_not_canceled(shipment)
  if part.is_empty() {
    fail if container_id is none { nothing_waiting() } else { not_loaded() }
  }

  if part != was.cargo() {
    fail error.conflict("that part is now {part.weight_kg} kg and {part.volume_m3} m3", "stale")
  }

  measured = now.cargo()
  shipment.actual = shipment.actual.replacing(part, measured)
  var unloaded = List<Text>()
  if container_id is some(id) {
    stays = @measure_packed(Stamp(edit tx), id, shipment_id, measured)
    if not stays {
      shipment.waiting = shipment.waiting.plus(measured)
      unloaded.push(id)
    }
  } else {
    shipment.waiting = measured
  }

  @shipments.put(shipment_id, shipment)

  id = tx.new_id()
  @corrections.insert(id, Correction {
    shipment: shipment_id,
    kind: :measured,
    container: container_id,
    was: Goods { class: shipment.class, cargo: part },
    now: Goods { class: shipment.class, cargo: measured },
    unloaded,
    note,
    by: tx.user_id,
    at: tx.now,
  })

  id
}

// Changes just the container and its bills. Returns false if the part had to be taken out.
fn State.measure_packed(
  edit self,
  stamp: Stamp,
  id: Str,
  shipment_id: Str,
  measured: Cargo,
) -> Bool {
  var container = @container(id)
  part = container.cargo_of(shipment_id)
  if part == measured { return true }

  is_over = container.overload_from(shipment_id, measured) is not none
  if is_over and @sailing(container.sailing).takes_cargo(stamp.now) {
    container.unload(shipment_id, part)
    @save_container(stamp, id, container, :cargo_removed)
    return false
  }

  container.remeasure(shipment_id, measured)
  @save_container(stamp, id, container, :cargo_remeasured)
  true
}

// Changes the class of every part of a shipment.
pub fn State.reclassify(
  edit self,
  edit tx: Tx,
  shipment_id: Str,
  class: GoodsClass,
  note: Label,
) -> Text {
  shipment = @shipment(shipment_id)
  check_not_canceled(shipment)
  check_listed(@segregation, class)

  unloaded = @unload_clashes(Stamp(edit tx), shipment_id, class)
  @set_class(shipment_id, class)

  id = tx.new_id()
  @corrections.insert(id, Correction {
    shipment: shipment_id,
    kind: :reclassified,
    container: none,
    was: Goods { class: shipment.class, cargo: shipment.actual },
    now: Goods { class, cargo: shipment.actual },
    unloaded,
    note,
    by: tx.user_id,
    at: tx.now,
  })

  id
}

// Takes a shipment out of each container that couldn't sail with it as that class, and returns
// their ids. A clash needs another shipment, so this never empties one.
fn State.unload_clashes(
  edit self,
  stamp: Stamp,
  shipment_id: Str,
  class: GoodsClass,
) -> List<Text> {
  var unloaded = List<Text>()
  for id in @containers.all_with_key(it => it.shipment, shipment_id).keys() {
    container = @container(id)
    sailing = @sailing(container.sailing)
    if sailing.has_departed or not container.clashes_with(shipment_id, class, @segregation) {
      continue
    }

    if not sailing.takes_cargo(stamp.now) { fail incompatible() }
    _ = @unload(stamp, id, shipment_id, none)
    unloaded.push(id)
  }

  unloaded
}

// No share depends on a class, so the bills stay as they are.
fn State.set_class(edit self, shipment_id: Str, class: GoodsClass) {
  for id in @containers.all_with_key(it => it.shipment, shipment_id).keys() {
    var container = @container(id)
    container.reclassify(shipment_id, class)
    @containers.put(id, container)
  }

  @shipments.put(shipment_id, Shipment { ..@shipment(shipment_id), class })
}
