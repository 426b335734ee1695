// Keeps the customers' bills in step with the containers.
part of state

// What all the lines that one change issues have in common.
pub type Stamp { id: Text, now: Moment }

pub fn Stamp.new(edit tx: Tx) -> Stamp { Stamp { id: tx.new_id(), now: tx.now } }

// A customer's lines sort in the order that they were issued. This doesn't take a new id for each,
// since those count up, and the gaps would tell a customer how many other shipments were billed.
fn State.next_charge_id(self, stamp: Stamp, customer: Str) -> Text {
  number = @charges.count_by(it => it.customer, customer) + 1
  "{stamp.id}-{customer}-{number.zero_pad(10)}"
}

// The shipments that have lines for that container, including those that have left it.
fn State.shipments_charged_for(self, container: Str) -> Set<Text> {
  Set.of(@charges.all_by(it => it.charge_for).under(container).map(row => row.value().shipment))
}

// The chargeable weight on a shipment's latest line for that container.
fn State.shown_weight(self, container: Str, shipment: Str) -> Kilograms? {
  // On an old bill, a second charge may come after an adjustment.
  ids = @charges.all_with_key(it => it.charge_for, (container, shipment)).keys()
    + @charges
      .all_with_key(it => it.adjustment_for, (container, shipment))
      .reversed()
      .limit(1)
      .keys()
  @charges.read(try ids.max(), line => line.chargeable_kg)
}

// An old bill may still show weight for a shipment that has left that container. Returns the keys
// that those shipments had in `billed`.
fn State.left_without_a_line(self, container: Str) -> List<(Text, Text)> {
  claim every key in result { key.0 == container }

  left = @shipments_charged_for(container).keys().filter(shipment => {
    not @billed.has((container, shipment)) and @shown_weight(container, shipment) != 0
  })

  left.map(shipment => (container, shipment))
}

// Saves a container whose cargo or price has changed, and brings its charges up to date.
fn State.save_container(edit self, stamp: Stamp, id: Str, container: Container, reason: Reason) {
  claim identical(@containers.row(id), some(container))
  claim @containers.differs_only_at(old @containers, id)
  claim @only_adds_lines_to(old self)
  claim @billed_moved_by_new_lines(old self)
  claim if (old self).billed_is_sum_of_lines() { @billed_is_sum_of_lines() }
  claim if (old self).bills_shares()
      and (container.is_issued or (old @containers).row(id)?.is_issued != true) {
    @bills_shares()
  }

  @containers.put(id, container)
  if not container.is_issued { return }

  keys = @billed.all().under(id).keys() + @left_without_a_line(id)
  for done, (_, shipment) in keys {
    invariant @only_adds_lines_to(old self)
    invariant @billed_moved_by_new_lines(old self)
    invariant if (old self).billed_is_sum_of_lines() { @billed_is_sum_of_lines() }
    invariant every key: (Text, Text) {
      is_removed = keys[..done].has(key) and not container.lots.has(key.1)
      @billed.row(key) == if is_removed { none } else { (old @billed).row(key) }
    }

    if container.lots.has(shipment) { continue }
    @bill(stamp, id, Share { shipment, chargeable_kg: 0, amount: 0 }, reason)
    @billed.remove((id, shipment))
  }

  shares = container.shares()
  for done, share in shares {
    invariant @only_adds_lines_to(old self)
    invariant @billed_moved_by_new_lines(old self)
    invariant if (old self).billed_is_sum_of_lines() { @billed_is_sum_of_lines() }
    invariant every at in 0..done { @billed.row((id, shares[at].shipment)) == shares[at].amount }
    invariant every key: (Text, Text) {
      if key.0 != id {
        @billed.row(key) == (old @billed).row(key)
      } else {
        container.lots.has(key.1) or @billed.row(key) is none
      }
    }

    @bill(stamp, id, share, reason)
  }
}

fn State.bill(edit self, stamp: Stamp, container: Str, share: Share, reason: Reason) {
  claim @billed.row((container, share.shipment)) == share.amount
  claim every key: (Text, Text) {
    (key.0 == container and key.1 == share.shipment) or @billed.row(key) == (old @billed).row(key)
  }

  claim @only_adds_lines_to(old self)
  claim @billed_moved_by_new_lines(old self)
  claim if (old self).billed_is_sum_of_lines() { @billed_is_sum_of_lines() }

  // The claims about the store only add up amounts, and the customer reads the rest of a line too.
  claim every id: Text {
    if (old @charges).row(id) is none and @charges.row(id) is some(line) {
      line.total == share.amount and line.chargeable_kg == share.chargeable_kg
    }
  }

  Share { shipment, chargeable_kg, amount: total } = share
  billed = @billed.get((container, shipment))
  if billed == total and @shown_weight(container, shipment) == chargeable_kg { return }

  // `billed` forgets a shipment that leaves the container, so it can't tell if one has come back.
  is_first = @charges.count_by(it => it.charge_for, (container, shipment)) == 0
  customer = @shipments.get(shipment)?.customer else panic("a shipment is never removed")
  line = Charge {
    customer,
    shipment,
    container,
    kind: if is_first { :charge } else { :adjustment },
    reason,
    amount: total - (billed else 0),
    total,
    chargeable_kg,
    issued_at: stamp.now,
  }

  @charges.insert(@next_charge_id(stamp, line.customer), line)
  @billed.put((container, shipment), total)
}

// Issues a container's charges, if that hasn't been done.
pub fn State.issue(edit self, stamp: Stamp, id: Str) {
  claim if succeeds and (old self).is_valid() { @is_valid() }
  claim succeeds == ((old @containers).row(id) is some(was) and was.lots.size > 0)
  claim if succeeds { @containers.row(id)?.is_issued == true }

  var container = @container(id)
  was_issued = container.is_issued
  container.issue()
  if not was_issued { @save_container(stamp, id, container, :issued) }
}
