// The changes that correct a shipment. Each returns the id of its correction. Like those in
// packing.stet, one that fails saves nothing.
part of state

// Replaces the weight and volume of a shipment's waiting part.
pub fn State.measure(
  edit self,
  edit tx: Tx,
  shipment_id: Str,
  was: Amount,
  now: Amount,
  note: Label,
) -> Text {
  var shipment = @shipment(shipment_id)
  (part, measured) = (shipment.waiting, now.cargo())
  check_not_canceled(shipment)
  if part.is_empty() { fail nothing_waiting() }
  if part != was.cargo() {
    fail error.conflict("that part is now {part.weight_kg} kg and {part.volume_m3} m3", "stale")
  }

  shipment.actual = shipment.actual.replacing(part, measured)
  shipment.waiting = measured
  @shipments.put(shipment_id, shipment)

  id = tx.new_id()
  @corrections.insert(id, Correction {
    shipment: shipment_id,
    kind: :measured,
    container: none,
    was: Goods { class: shipment.class, cargo: part },
    now: Goods { class: shipment.class, cargo: measured },
    unloaded: [],
    note,
    by: tx.user_id,
    at: tx.now,
  })

  id
}
