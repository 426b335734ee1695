// The changes to containers. Each runs inside one change to the store, so it checks and acts on the
// same rows, and one that fails saves nothing.
part of state

// A departure issues the charges for all of a sailing's containers at once, so this bounds that
// work.
const max_containers_per_sailing = 100

// Fails unless that sailing can take another container.
fn State.check_berth(self, sailing_id: Str, now: Moment) {
  check_open(@sailing(sailing_id), now)
  if @containers.count_by(it => it.sailing, sailing_id) >= max_containers_per_sailing {
    fail error.conflict(
      "a sailing takes at most {max_containers_per_sailing} containers",
      "too_many_containers",
    )
  }
}

// Whether that sailing has no container with a matching label, apart from the one with that id.
fn State.is_label_free(self, id: Str, sailing_id: Str, label: Str) -> Bool {
  // The routes and the rule that checks them both rely on this.
  claim result == @can_label(id, sailing_id, label)

  ids = @containers.all_with_key(it => it.label, (sailing_id, spelling_key(label))).keys()
  ids.all(other => other == id)
}

fn State.check_label(self, id: Str, container: Container) {
  if not @is_label_free(id, container.sailing, container.label) {
    fail error.conflict("another container on that sailing has this label", "duplicate_label")
  }
}

// Returns the new container's id.
pub fn State.add_container(edit self, edit tx: Tx, take container: Container) -> Text {
  proved require container.lots.is_empty()

  claim if succeeds and (old self).is_valid() { @is_valid() }
  claim if succeeds { identical(@containers.row(result), some(old container)) }

  check_plain_label(container.label)
  @check_berth(container.sailing, tx.now)
  id = tx.new_id()
  @check_label(id, container)
  @containers.insert(id, container)
  id
}

// This corrects a typo, so it works after the ship has left.
pub fn State.set_label(edit self, id: Str, label: ShortText) {
  claim if succeeds and (old self).is_valid() { @is_valid() }
  claim if succeeds { @has_relabeled(old self, id, label) }
  claim succeeds
    == ((old @containers).row(id) is some(was)
      and (was.label == label
        or (is_plain_label(label) and (old self).can_label(id, was.sailing, label))))

  // An old container may keep a label that isn't plain. Any other such label gets 400 even if the
  // id is wrong, so this first look at the row mustn't fail with 404 as the second does.
  if @containers.get(id)?.label == label { return }

  check_plain_label(label)
  var container = @container(id)
  container.set_label(label)
  @check_label(id, container)
  @containers.put(id, container)
}

pub fn State.set_limits(edit self, id: Str, limits: Amount) {
  claim if succeeds and (old self).is_valid() { @is_valid() }
  claim if succeeds { @containers.row(id)?.limits == limits }

  var container = @container(id)
  container.set_limits(limits)
  @containers.put(id, container)
}

pub fn State.set_price(edit self, stamp: Stamp, id: Str, price: Price) {
  claim if succeeds and (old self).is_valid() { @is_valid() }
  claim if succeeds { @containers.row(id)?.price == price }
  claim if succeeds { passes_totals_check(old self, self) }

  var container = @container(id)
  if container.price == price { return }

  container.set_price(price)
  @save_container(stamp, id, container, :price_changed)
  proof new_lines_pass_totals_check(old self, self)
}

// Puts a part of a shipment's waiting cargo in a container, or all of it if no part is given.
pub fn State.load(edit self, stamp: Stamp, container_id: Str, shipment_id: Str, wanted: Cargo?) {
  claim if succeeds and (old self).is_valid() { @is_valid() }
  claim if succeeds { @only_adds_lines_to(old self) }
  claim if succeeds { @billed_moved_by_new_lines(old self) }
  claim if succeeds { passes_totals_check(old self, self) }
  claim if succeeds { @keeps_cargo_of(old self) }
  claim if succeeds {
    piece = wanted else (old self).cargo_at(none, shipment_id)
    @has_moved(old self, shipment_id, piece, from: none, to: container_id)
  }

  claim if (old self).is_valid() {
    piece = wanted else (old self).cargo_at(none, shipment_id)
    succeeds
      == ((old self).can_give_waiting(shipment_id, piece)
        and (old self).can_take(container_id, shipment_id, piece, stamp.now))
  }

  var container = @container(container_id), shipment = @shipment(shipment_id)
  check_not_canceled(shipment)
  if shipment.waiting.is_empty() { fail nothing_waiting() }

  @check_may_carry(container.sailing, shipment, stamp.now)
  check_listed(@segregation, shipment.class)

  piece = wanted else shipment.waiting
  shipment.waiting = shipment.waiting.minus(piece)
  container.load(shipment_id, Lot { class: shipment.class, cargo: piece }, @segregation)
  @shipments.put(shipment_id, shipment)
  @save_container(stamp, container_id, container, :cargo_added)
  proof new_lines_pass_totals_check(old self, self)
}

// Takes a part of a shipment out of a container to wait again, or all of it if no part is given.
// Returns what was taken out.
pub fn State.unload(
  edit self,
  stamp: Stamp,
  container_id: Str,
  shipment_id: Str,
  wanted: Cargo?,
) -> Cargo {
  claim if succeeds and (old self).is_valid() { @is_valid() }
  claim if succeeds { @only_adds_lines_to(old self) }
  claim if succeeds { @billed_moved_by_new_lines(old self) }
  claim if succeeds { passes_totals_check(old self, self) }
  claim if succeeds { @keeps_cargo_of(old self) }
  claim if succeeds {
    result == (wanted else (old self).cargo_at(container_id, shipment_id))
      and @has_moved(old self, shipment_id, result, from: container_id, to: none)
  }

  claim if (old self).is_valid() {
    piece = wanted else (old self).cargo_at(container_id, shipment_id)
    succeeds == (old self).can_give(container_id, shipment_id, piece)
  }

  var container = @container(container_id), shipment = @shipment(shipment_id)
  piece = wanted else container.cargo_of(shipment_id)
  container.unload(shipment_id, piece)
  shipment.waiting = shipment.waiting.plus(piece)
  @shipments.put(shipment_id, shipment)
  has_left = not @sailing(container.sailing).takes_cargo(stamp.now)
  reason: Reason = if has_left { :cargo_missed_ship } else { :cargo_removed }
  @save_container(stamp, container_id, container, reason)
  proof new_lines_pass_totals_check(old self, self)
  piece
}

// Moves a shipment's cargo from one container to another, or a part of it.
pub fn State.move(
  edit self,
  stamp: Stamp,
  from_id: Str,
  to_id: Str,
  shipment_id: Str,
  wanted: Cargo?,
) {
  proved require wanted != cargo.nothing

  claim if succeeds and (old self).is_valid() { @is_valid() }
  claim if succeeds { @only_adds_lines_to(old self) }
  claim if succeeds { passes_totals_check(old self, self) }
  claim if succeeds { @keeps_cargo_of(old self) }
  claim if succeeds { @adds_nothing_to_departed(old self) }
  claim if succeeds {
    piece = wanted else (old self).cargo_at(from_id, shipment_id)
    @has_moved(old self, shipment_id, piece, from: from_id, to: to_id)
  }

  claim if (old self).is_valid() {
    piece = wanted else (old self).cargo_at(from_id, shipment_id)
    succeeds
      == (from_id != to_id
        and (old self).can_give(from_id, shipment_id, piece)
        and (old self).can_take(to_id, shipment_id, piece, stamp.now))
  }

  error.check(from_id != to_id, "the cargo has to move to another container", "same_container")
  piece = @unload(stamp, from_id, shipment_id, wanted)
  prove @can_give_waiting(shipment_id, piece)
  prove identical(@containers.row(to_id), (old @containers).row(to_id))
  prove @can_take(to_id, shipment_id, piece, stamp.now)
    == (old self).can_take(to_id, shipment_id, piece, stamp.now)
  @load(stamp, to_id, shipment_id, piece)
  proof new_lines_pass_totals_check(old self, self)
}

// Puts a whole container on another sailing. Its cargo and price are the same, so its charges are
// too.
pub fn State.roll(edit self, tx: Tx, id: Str, sailing_id: Str) {
  claim if succeeds and (old self).is_valid() { @is_valid() }
  claim if succeeds { @keeps_cargo_of(old self) }
  claim if succeeds { @has_rolled(old self, id, sailing_id) }
  claim succeeds == (old self).can_roll(id, sailing_id, tx.now)

  var container = @container(id)
  if container.sailing == sailing_id { return }

  @check_berth(sailing_id, tx.now)
  for shipment_id, _ in container.lots {
    @check_may_carry(sailing_id, @shipment(shipment_id), tx.now)
  }

  container.roll_to(sailing_id, @segregation)
  @check_label(id, container)
  @containers.put(id, container)
}

fn check_not_canceled(shipment: Shipment) {
  if shipment.is_canceled {
    fail error.conflict("that shipment was canceled", "canceled")
  }
}

fn nothing_waiting() -> error.Error {
  error.conflict("all of that shipment is already packed", "nothing_waiting")
}

// Cargo travels on the sailing that was booked, or on a later one between the same ports.
fn State.check_may_carry(self, sailing_id: Str, shipment: Shipment, now: Moment) {
  (sailing, booked) = (@sailing(sailing_id), @sailing(shipment.sailing))
  check_open(sailing, now)
  if not sailing.has_route_of(booked) {
    fail error.conflict("that sailing is between other ports", "wrong_route")
  }

  // If the booked ship is delayed, its cargo can take one that overtakes it.
  if sailing.departs_at < min(shipment.booked_departure, booked.departs_at) {
    fail error.conflict("that sailing is earlier than the one that was booked", "too_early")
  }
}

fn check_open(sailing: Sailing, now: Moment) {
  if not sailing.takes_cargo(now) { fail departed() }
}
