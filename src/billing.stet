// Keeps the customers' bills in step with the containers.
part of state

// What all the lines that one change issues have in common.
pub type Stamp { id: Text, now: Moment }

pub fn Stamp.new(edit tx: Tx) -> Stamp { Stamp { id: tx.new_id(), now: tx.now } }

// Issues a container's charges, if that hasn't been done.
pub fn State.issue(edit self, stamp: Stamp, id: Str) {
  claim if succeeds and (old self).is_valid() { @is_valid() }
  claim succeeds == ((old @containers).row(id) is some(was) and was.lots.size > 0)
  claim if succeeds { @containers.row(id)?.is_issued == true }
  claim if succeeds { passes_totals_check(old self, self) }

  var container = @container(id)
  was_issued = container.is_issued
  container.issue()
  if not was_issued { @save_container(stamp, id, container, :issued) }
  proof new_lines_pass_totals_check(old self, self)
}

// Saves a container whose cargo or price has changed, and brings its charges up to date.
fn State.save_container(edit self, stamp: Stamp, id: Str, container: Container, reason: Reason) {
  claim identical(@containers.row(id), some(container))
  claim @containers.differs_only_at(old @containers, id)
  claim @only_adds_lines_to(old self)
  claim @billed_moved_by_new_lines(old self)
  claim if (old self).billed_is_sum_of_lines() { @billed_is_sum_of_lines() }
  claim if (old self).bills_shares()
      and (container.is_issued or (old @containers).row(id)?.is_issued != true) {
    @bills_shares()
  }

  @containers.put(id, container)
  if not container.is_issued { return }

  @credit_those_who_left(stamp, id, container, reason)
  @repair_old_bill(stamp, id, container, reason)
  @bill_shares(stamp, id, container, reason)
}

// Credits each shipment that's billed for that container and is no longer in it.
fn State.credit_those_who_left(
  edit self,
  stamp: Stamp,
  id: Str,
  container: Container,
  reason: Reason,
) {
  claim @only_adds_lines_to(old self)
  claim @billed_moved_by_new_lines(old self)
  claim if (old self).billed_is_sum_of_lines() { @billed_is_sum_of_lines() }
  claim every key: (Text, Text) {
    has_left = key.0 == id and not container.lots.has(key.1)
    @billed.row(key) == if has_left { none } else { (old @billed).row(key) }
  }

  keys = @billed.all().under(id).keys()
  for done, (_, shipment) in keys {
    invariant @only_adds_lines_to(old self)
    invariant @billed_moved_by_new_lines(old self)
    invariant if (old self).billed_is_sum_of_lines() { @billed_is_sum_of_lines() }
    invariant every key: (Text, Text) {
      is_removed = keys[..done].has(key) and not container.lots.has(key.1)
      @billed.row(key) == if is_removed { none } else { (old @billed).row(key) }
    }

    if not container.lots.has(shipment) { @credit_in_full(stamp, id, shipment, reason) }
  }
}

fn State.bill_shares(edit self, stamp: Stamp, id: Str, container: Container, reason: Reason) {
  claim @only_adds_lines_to(old self)
  claim @billed_moved_by_new_lines(old self)
  claim if (old self).billed_is_sum_of_lines() { @billed_is_sum_of_lines() }
  claim every share in container.shares() { @billed.row((id, share.shipment)) == share.amount }
  claim every key: (Text, Text) {
    (key.0 == id and container.lots.has(key.1)) or @billed.row(key) == (old @billed).row(key)
  }

  shares = container.shares()
  for done, share in shares {
    invariant every at in 0..done { @billed.row((id, shares[at].shipment)) == shares[at].amount }
    invariant every key: (Text, Text) {
      (key.0 == id and container.lots.has(key.1)) or @billed.row(key) == (old @billed).row(key)
    }

    @bill(stamp, id, share, reason)
  }
}

// Brings a shipment's bill for that container to nothing, with a weight of 0.
fn State.credit_in_full(edit self, stamp: Stamp, container: Str, shipment: Str, reason: Reason) {
  @bill(stamp, container, Share { shipment, chargeable_kg: 0, amount: 0 }, reason)
  @billed.remove((container, shipment))
}

// Adds a line, unless that shipment's bill already shows this amount and weight.
fn State.bill(edit self, stamp: Stamp, container: Str, share: Share, reason: Reason) {
  claim @billed.row((container, share.shipment)) == share.amount
  claim every key: (Text, Text) {
    (key.0 == container and key.1 == share.shipment) or @billed.row(key) == (old @billed).row(key)
  }

  claim @only_adds_lines_to(old self)
  claim @billed_moved_by_new_lines(old self)
  claim if (old self).billed_is_sum_of_lines() { @billed_is_sum_of_lines() }

  // The claims about the store only add up amounts, and the customer reads the rest of a line too.
  claim every id: Text {
    if (old @charges).row(id) is none and @charges.row(id) is some(line) {
      line.total == share.amount and line.chargeable_kg == share.chargeable_kg
    }
  }

  Share { shipment, chargeable_kg, amount: total } = share
  billed = @billed.get((container, shipment))
  if billed == total and @shown_weight(container, shipment) == chargeable_kg { return }

  // `billed` forgets a shipment that leaves the container, so it can't tell if one has come back.
  is_first = @charges.count_by(it => it.charge_for, (container, shipment)) == 0
  customer = @shipments.get(shipment)?.customer else panic("a shipment is never removed")
  line = Charge {
    customer,
    shipment,
    container,
    kind: if is_first { :charge } else { :adjustment },
    reason,
    amount: total - (billed else 0),
    total,
    chargeable_kg,
    issued_at: stamp.now,
  }

  @charges.insert(@next_charge_id(stamp, line.customer), line)
  @billed.put((container, shipment), total)
}

// A customer's lines sort in the order that they were issued. This doesn't take a new id for each,
// since those count up, and the gaps would tell a customer how many other shipments were billed.
fn State.next_charge_id(self, stamp: Stamp, customer: Str) -> Text {
  number = @charges.count_by(it => it.customer, customer) + 1
  "{stamp.id}-{customer}-{number.zero_pad(10)}"
}

// The chargeable weight on a shipment's latest line for that container.
fn State.shown_weight(self, container: Str, shipment: Str) -> Kilograms? {
  @charges.read(try @latest_line_id(container, shipment), line => line.chargeable_kg)
}

// A shipment's charge comes first, and its adjustments follow.
fn State.latest_line_id(self, container: Str, shipment: Str) -> Text? {
  adjustments = @charges.all_with_key(it => it.adjustment_for, (container, shipment))
  adjustment =
    adjustments.reversed().limit(1).keys().max() else return @latest_charge_id(container, shipment)
  @repeated_charge_after(adjustment, container, shipment) else adjustment
}

fn State.latest_charge_id(self, container: Str, shipment: Str) -> Text? {
  @charges.all_with_key(it => it.charge_for, (container, shipment)).keys().max()
}

// The shipments that have lines for that container, including those that have left it.
fn State.shipments_charged_for(self, container: Str) -> Set<Text> {
  Set.of(@charges.all_by(it => it.charge_for).under(container).map(row => row.value().shipment))
}
