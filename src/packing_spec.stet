// What the claims in packing.stet mean. None of this runs.
part of state

// Every shipment has the same weight and volume as it had, counting what waits and what's packed.
// This is the harm to rule out, stated as a total. `has_moved` and `has_rolled` say where the cargo
// went, and it's claimed beside them so that a slip in one of those can't hide a loss.
spec fn State.keeps_cargo_of(self, before: State) -> Bool {
  every id: Text {
    (was, now) = (before.waiting(id), @waiting(id))
    grams_packed =
      @containers.sum_change(before.containers, box => box.cargo_of(id).weight_kg.units)
    liters_packed =
      @containers.sum_change(before.containers, box => box.cargo_of(id).volume_m3.units)
    grams_packed == was.weight_kg.units - now.weight_kg.units
      and liters_packed == was.volume_m3.units - now.volume_m3.units
  }
}

spec fn State.waiting(self, id: Str) -> Cargo { @shipments.row(id)?.waiting else cargo.nothing }

// What that container holds of a shipment, or with none, what's waiting of it.
spec fn State.cargo_at(self, place: Str?, shipment: Str) -> Cargo {
  id = place else return @waiting(shipment)
  @containers.row(id)?.cargo_of(shipment) else cargo.nothing
}

// Just that piece of that shipment has gone from one place to the other. All other cargo is where
// it was, and every container has the same sailing, limits and price.
spec fn State.has_moved(
  self,
  before: State,
  shipment: Str,
  piece: Cargo,
  from: Str?,
  to: Str?,
) -> Bool {
  before.cargo_at(from, shipment).is_sum_of(@cargo_at(from, shipment), piece)
    and @cargo_at(to, shipment).is_sum_of(before.cargo_at(to, shipment), piece)
    and every place: Text?, id: Text {
      (id == shipment and (place == from or place == to))
        or @cargo_at(place, id) == before.cargo_at(place, id)
    }
    and every id: Text {
      if before.containers.row(id) is some(was) {
        @containers.row(id) is some(now) and now.has_terms_of(was)
      } else {
        @containers.row(id) is none
      }
    }
}

// That container is on that sailing, and nothing else has changed, not even a charge.
spec fn State.has_rolled(self, before: State, id: Str, sailing: Str) -> Bool {
  @differs_only_in_label_or_sailing(before, id)
    and @containers.row(id)?.sailing == sailing
    and @containers.row(id)?.label == before.containers.row(id)?.label
}

// That container has that label, and nothing else has changed.
spec fn State.has_relabeled(self, before: State, id: Str, label: Str) -> Bool {
  @differs_only_in_label_or_sailing(before, id)
    and @containers.row(id)?.label == label
    and @containers.row(id)?.sailing == before.containers.row(id)?.sailing
}

// That container has the same cargo, limits and price, and the rest of the store is as it was.
spec fn State.differs_only_in_label_or_sailing(self, before: State, id: Str) -> Bool {
  before.containers.row(id) is some(was)
    and @containers.row(id) is some(now)
    and identical(now.lots, was.lots)
    and (now.limits, now.price, now.is_issued) == (was.limits, was.price, was.is_issued)
    and @containers.differs_only_at(before.containers, id)
    and identical(self, State { ..before, containers: @containers })
}

// Each container whose departure is recorded was already on that ship, and holds no more than it
// did.
spec fn State.adds_nothing_to_departed(self, before: State) -> Bool {
  every id: Text {
    if @containers.row(id) is some(now) and @sailings.row(now.sailing)?.has_departed == true {
      before.containers.row(id) is some(was)
        and was.sailing == now.sailing
        and every shipment, lot in now.lots {
          was.lots.get(shipment) is some(held)
            and lot.cargo.weight_kg <= held.cargo.weight_kg
            and lot.cargo.volume_m3 <= held.cargo.volume_m3
        }
    }
  }
}

// That sailing hasn't left, goes between the ports that were booked, and leaves no sooner than the
// booked one was or is now due to.
spec fn State.can_carry(self, sailing_id: Str, shipment_id: Str, now: Moment) -> Bool {
  @is_loading(sailing_id, now)
    and @sailings.row(sailing_id) is some(sailing)
    and @shipments.row(shipment_id) is some(shipment)
    and @sailings.row(shipment.sailing) is some(booked)
    and (sailing.origin, sailing.destination) == (booked.origin, booked.destination)
    and (sailing.departs_at >= shipment.booked_departure or sailing.departs_at >= booked.departs_at)
}

spec fn State.is_loading(self, sailing_id: Str, now: Moment) -> Bool {
  @sailings.row(sailing_id) is some(sailing)
    and not sailing.has_departed
    and now < sailing.departs_at
}

spec fn State.can_give_waiting(self, shipment_id: Str, piece: Cargo) -> Bool {
  @shipments.row(shipment_id) is some(shipment)
    and not shipment.is_canceled
    and shipment.waiting != cargo.nothing
    and shipment.waiting.can_spare(piece)
}

spec fn State.can_give(self, container_id: Str, shipment_id: Str, piece: Cargo) -> Bool {
  @containers.row(container_id) is some(container) and container.can_give(shipment_id, piece)
}

spec fn State.can_take(
  self,
  container_id: Str,
  shipment_id: Str,
  piece: Cargo,
  now: Moment,
) -> Bool {
  @containers.row(container_id) is some(container)
    and @shipments.row(shipment_id) is some(shipment)
    and @can_carry(container.sailing, shipment_id, now)
    and container.has_room_for(shipment_id, piece)
    and container.could_hold(shipment_id, shipment.class, @segregation)
}

// No other container on that sailing has a label that matches.
spec fn State.can_label(self, id: Str, sailing_id: Str, label: Str) -> Bool {
  every other_id: Text {
    if other_id != id and @containers.row(other_id) is some(other) {
      other.sailing != sailing_id or spelling_key(other.label) != spelling_key(label)
    }
  }
}

// Rolling a container to the sailing that it's on changes nothing, so it's always allowed.
spec fn State.can_roll(self, id: Str, sailing_id: Str, now: Moment) -> Bool {
  container = @containers.row(id) else return false
  container.sailing == sailing_id
    or (@is_loading(sailing_id, now)
      and @containers.rows_with(it => it.sailing, sailing_id).size() < 100
      and container.is_safe_under(@segregation)
      and @can_label(id, sailing_id, container.label)
      and every shipment_id, _ in container.lots { @can_carry(sailing_id, shipment_id, now) })
}
