// The changes that correct a shipment. Each returns the id of its correction. Like those in
// packing.stet, one that fails saves nothing.
part of state

// Replaces the weight and volume of a shipment's part in that container, or with none, of its
// waiting part.
pub fn State.measure(
  edit self,
  edit tx: Tx,
  shipment_id: Str,
  container_id: Str?,
  was: Amount,
  now: Amount,
  note: ShortText,
) -> Text {
  claim if succeeds and (old self).is_valid() { @is_valid() }
  claim if succeeds { passes_totals_check(old self, self) }
  claim if succeeds {
    @has_measured(old self, shipment_id, container_id, now.cargo())
  }

  claim if (old self).is_valid() {
    succeeds == (old self).can_measure(shipment_id, container_id, was.cargo(), now.cargo(), tx.now)
  }

  var shipment = @shipment(shipment_id)
  part = if container_id is some(id) {
    @container(id).cargo_of(shipment_id)
  } else {
    shipment.waiting
  }

  check_not_canceled(shipment)
  if part.is_empty() {
    fail if container_id is none { nothing_waiting() } else { not_loaded() }
  }

  if part != was.cargo() {
    fail error.conflict("that part is now {part.weight_kg} kg and {part.volume_m3} m3", "stale")
  }

  measured = now.cargo()
  shipment.actual = shipment.actual.replacing(part, measured)
  var unloaded = List<Text>()
  if container_id is some(id) {
    stays = @measure_packed(Stamp(edit tx), id, shipment_id, measured)
    if not stays {
      shipment.waiting = shipment.waiting.plus(measured)
      unloaded.push(id)
    }
  } else {
    shipment.waiting = measured
  }

  @shipments.put(shipment_id, shipment)

  id = tx.new_id()
  @corrections.insert(id, Correction {
    shipment: shipment_id,
    kind: :measured,
    container: container_id,
    was: Goods { class: shipment.class, cargo: part },
    now: Goods { class: shipment.class, cargo: measured },
    unloaded,
    note,
    by: tx.user_id,
    at: tx.now,
  })

  proof new_lines_pass_totals_check(old self, self)
  id
}

// Changes just the container and its bills. Returns false if the part had to be taken out.
fn State.measure_packed(
  edit self,
  stamp: Stamp,
  id: Str,
  shipment_id: Str,
  measured: Cargo,
) -> Bool {
  claim if succeeds and (old self).is_segregated() { @is_segregated() }
  claim if succeeds and (old self).has_right_classes() { @has_right_classes() }
  claim if succeeds and (old self).bills_shares() { @bills_shares() }
  claim if succeeds and (old self).billed_is_sum_of_lines() { @billed_is_sum_of_lines() }
  claim if succeeds { @only_adds_lines_to(old self) }
  claim if succeeds { @billed_moved_by_new_lines(old self) }
  claim if succeeds { @containers.differs_only_at(old @containers, id) }
  claim if succeeds { result == (old self).would_fit(id, shipment_id, measured) }
  claim if succeeds {
    @cargo_at(id, shipment_id) == if result { measured } else { cargo.nothing }
  }

  claim if succeeds { @differs_only_in_lot(old self, id, shipment_id) }

  var container = @container(id)
  part = container.cargo_of(shipment_id)
  if part == measured { return true }

  is_over = container.overload_from(shipment_id, measured) is not none
  if is_over and @sailing(container.sailing).takes_cargo(stamp.now) {
    container.unload(shipment_id, part)
    @save_container(stamp, id, container, :cargo_removed)
    return false
  }

  container.remeasure(shipment_id, measured)
  @save_container(stamp, id, container, :cargo_remeasured)
  true
}

// A new class clashes in these containers, whose time has come but whose departure isn't recorded.
pub data TooLateToUnload { containers: List<Text> }

// Changes the class of every part of a shipment.
pub fn State.reclassify(
  edit self,
  edit tx: Tx,
  shipment_id: Str,
  class: GoodsClass,
  note: ShortText,
) -> Text {
  claim if succeeds and (old self).is_valid() { @is_valid() }
  claim if succeeds { passes_totals_check(old self, self) }
  claim if succeeds { @shipments.row(shipment_id)?.class == class }
  claim if succeeds {
    @corrections.row(result) is some(recorded)
      and @has_left(old self, shipment_id, recorded.unloaded)
      and every id: Text {
        recorded.unloaded.has(id) == (old self).would_clash(id, shipment_id, class)
      }
  }

  claim if (old self).is_valid() {
    succeeds == (old self).can_reclassify(shipment_id, class, tx.now)
  }

  claim if fails TooLateToUnload(refusal) {
    identical(self, old self)
      and @are_too_late_to_unload(refusal.containers, shipment_id, class, (old tx).now)
  }

  shipment = @shipment(shipment_id)
  check_not_canceled(shipment)
  check_listed(@segregation, class)

  Clashes { containers: unloaded, too_late } = @find_clashes(shipment_id, class, tx.now)
  if not too_late.is_empty() { fail TooLateToUnload { containers: too_late } }

  // A clash takes another shipment, so this never unloads a container's last cargo.
  @unload_from(Stamp(edit tx), unloaded, shipment_id)
  @reclassify_packed(shipment_id, class)
  @shipments.put(shipment_id, Shipment { ..@shipment(shipment_id), class })

  id = tx.new_id()
  @corrections.insert(id, Correction {
    shipment: shipment_id,
    kind: :reclassified,
    container: none,
    was: Goods { class: shipment.class, cargo: shipment.actual },
    now: Goods { class, cargo: shipment.actual },
    unloaded,
    note,
    by: tx.user_id,
    at: tx.now,
  })

  proof new_lines_pass_totals_check(old self, self)
  id
}

// The ids of the containers that couldn't sail with a shipment in its new class, in order.
// `too_late` has those of them that can no longer be unloaded.
data Clashes { containers: List<Text>, too_late: List<Text> }

fn State.find_clashes(self, shipment_id: Str, class: GoodsClass, now: Moment) -> Clashes {
  proved require @segregation.classes.has(class)

  claim if @is_segregated() { succeeds }
  claim if succeeds {
    every id: Text {
      result.containers.has(id) == @would_clash(id, shipment_id, class)
    }
  }

  claim if succeeds {
    every at, id in result.containers { not result.containers[..at].has(id) }
  }

  claim if succeeds {
    @are_too_late_to_unload(result.too_late, shipment_id, class, now)
  }

  claim if succeeds {
    result.too_late.is_empty() == @can_unload_clashes(shipment_id, class, now)
  }

  var clashing = List<Text>(), too_late = List<Text>()
  ids = @containers.all_with_key(it => it.shipment, shipment_id).keys()
  for done, id in ids {
    invariant every other: Text {
      clashing.has(other) == (ids[..done].has(other) and @would_clash(other, shipment_id, class))
    }

    invariant every at, other in clashing { not clashing[..at].has(other) }
    invariant every other: Text {
      too_late.has(other) == (clashing.has(other) and not @can_still_unload(other, now))
    }

    container = @container(id)
    sailing = @sailing(container.sailing)
    if not sailing.has_departed and container.clashes_with(shipment_id, class, @segregation) {
      if not sailing.takes_cargo(now) { too_late.push(id) }
      clashing.push(id)
    }
  }

  Clashes { containers: clashing, too_late }
}

// Takes all of a shipment out of each of those containers.
fn State.unload_from(edit self, stamp: Stamp, ids: [Text], shipment_id: Str) {
  proved require every at, id in ids { not ids[..at].has(id) }

  claim if succeeds and (old self).is_valid() { @is_valid() }
  claim if succeeds { @only_adds_lines_to(old self) }
  claim if succeeds { @billed_moved_by_new_lines(old self) }
  claim if succeeds { @keeps_bookings_of(old self) }
  claim if succeeds { @has_unloaded(old self, shipment_id, ids) }
  claim if (old self).is_valid() and (old self).is_never_alone(shipment_id, ids) { succeeds }

  for done, id in ids {
    invariant if (old self).is_valid() { @is_valid() }
    invariant @only_adds_lines_to(old self)
    invariant @billed_moved_by_new_lines(old self)
    invariant @keeps_bookings_of(old self)
    invariant @has_unloaded(old self, shipment_id, ids[..done])

    _ = @unload(stamp, id, shipment_id, none)
  }
}

// No share depends on a class, so the bills stay as they are.
fn State.reclassify_packed(edit self, shipment_id: Str, class: GoodsClass) {
  claim succeeds
  claim if (old self).has_all_cargo() { @has_all_cargo() }
  claim if (old self).bills_shares() { @bills_shares() }
  claim every id: Text { @has_reclassified(old self, id, shipment_id, class) }

  ids = @containers.all_with_key(it => it.shipment, shipment_id).keys()
  for done, id in ids {
    invariant if (old self).has_all_cargo() { @has_all_cargo() }
    invariant if (old self).bills_shares() { @bills_shares() }
    invariant every other: Text {
      if ids[..done].has(other) {
        @has_reclassified(old self, other, shipment_id, class)
      } else {
        identical(@containers.row(other), (old @containers).row(other))
      }
    }

    var container = @container(id)
    container.reclassify(shipment_id, class)
    @containers.put(id, container)
  }
}
