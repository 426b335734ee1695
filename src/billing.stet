// Keeps the customers' bills in step with the containers.
part of state

// Saves a container whose cargo or price has changed, and brings its charges up to date.
fn State.save_container(edit self, edit tx: Tx, id: Str, container: Container, reason: Reason) {
  claim identical(@containers.row(id), some(container))
  claim @containers.differs_only_at(old @containers, id)

  @containers.put(id, container)
  if not container.is_issued { return }

  for (_, shipment) in @billed.all().under(id).keys() {
    if container.lots.has(shipment) { continue }
    @bill(edit tx, id, Share { shipment, chargeable_kg: 0, amount: 0 }, reason)
    @billed.remove((id, shipment))
  }

  for share in container.shares() { @bill(edit tx, id, share, reason) }
}

fn State.bill(edit self, edit tx: Tx, container: Str, share: Share, reason: Reason) {
  Share { shipment, chargeable_kg, amount: total } = share
  (kind, amount) = charge.correction(@billed.get((container, shipment)), total) else return
  customer = @shipments.get(shipment)?.customer else panic("a shipment is never removed")
  line = Charge {
    customer,
    shipment,
    container,
    kind,
    reason,
    amount,
    total,
    chargeable_kg,
    issued_at: tx.now,
  }

  @charges.insert(tx.new_id(), line)
  @billed.put((container, shipment), total)
}

// Issues a container's charges, if that hasn't been done.
pub fn State.issue(edit self, edit tx: Tx, id: Str) {
  claim if succeeds and (old self).is_valid() { @is_valid() }

  var container = @container(id)
  container.issue()
  @save_container(edit tx, id, container, :issued)
}
