// What the claims in correcting.stet mean. None of this runs.
part of state

// That container would be within its limits if that shipment's part were this size.
spec fn State.would_fit(self, id: Str, shipment: Str, measured: Cargo) -> Bool {
  @containers.row(id) is some(container) and container.would_fit(shipment, measured)
}

spec fn State.can_still_unload(self, id: Str, now: Moment) -> Bool {
  @containers.row(id) is some(container) and @is_loading(container.sailing, now)
}

spec fn State.can_measure(
  self,
  shipment_id: Str,
  place: Str?,
  was: Cargo,
  measured: Cargo,
  now: Moment,
) -> Bool {
  @shipments.row(shipment_id) is some(shipment)
    and not shipment.is_canceled
    and @cargo_at(place, shipment_id) == was
    and shipment.actual.weight_kg.units - was.weight_kg.units + measured.weight_kg.units
      <= 1_000_000_000
    and shipment.actual.volume_m3.units - was.volume_m3.units + measured.volume_m3.units
      <= 10_000_000
    and if place is some(id) {
      @would_fit(id, shipment_id, measured)
        or (@can_still_unload(id, now) and @can_give(id, shipment_id, was))
    }
}

// That part has its new size, and has gone to wait only if it wouldn't fit. All other cargo is as
// it was.
spec fn State.has_measured(
  self,
  before: State,
  shipment: Str,
  place: Str?,
  measured: Cargo,
) -> Bool {
  is_unloaded = place is some(id) and not before.would_fit(id, shipment, measured)
  is_corrected = if is_unloaded {
    @cargo_at(place, shipment) == cargo.nothing
      and @waiting(shipment).is_sum_of(before.waiting(shipment), measured)
  } else {
    @cargo_at(place, shipment) == measured
  }

  is_corrected and every other: Text?, id: Text {
    (id == shipment and (other == place or (is_unloaded and other is none)))
      or @cargo_at(other, id) == before.cargo_at(other, id)
  }
}

// That container holds some of that shipment, and couldn't sail with it as that class.
spec fn State.would_clash(self, id: Str, shipment: Str, class: GoodsClass) -> Bool {
  @containers.row(id) is some(container)
    and container.lots.has(shipment)
    and @sailings.row(container.sailing)?.has_departed == false
    and not container.could_hold(shipment, class, @segregation)
}

spec fn State.can_reclassify(self, shipment: Str, class: GoodsClass, now: Moment) -> Bool {
  @shipments.row(shipment)?.is_canceled == false
    and @segregation.classes.has(class)
    and @can_unload_clashes(shipment, class, now)
}

spec fn State.can_unload_clashes(self, shipment: Str, class: GoodsClass, now: Moment) -> Bool {
  every id: Text {
    if @would_clash(id, shipment, class) { @can_still_unload(id, now) }
  }
}

// Those are just the containers where that class would clash and it's too late to unload.
spec fn State.are_too_late_to_unload(
  self,
  ids: [Text],
  shipment: Str,
  class: GoodsClass,
  now: Moment,
) -> Bool {
  every id: Text {
    ids.has(id) == (@would_clash(id, shipment, class) and not @can_still_unload(id, now))
  }
}

// Each of those containers holds that shipment and another.
spec fn State.is_never_alone(self, shipment: Str, ids: [Text]) -> Bool {
  every id in ids {
    @containers.row(id) is some(container)
      and container.lots.has(shipment)
      and container.lots.size > 1
  }
}

// That shipment has left just those containers, and all other packed cargo is as it was.
spec fn State.has_left(self, before: State, shipment: Str, unloaded: [Text]) -> Bool {
  every container: Text, id: Text {
    has_left = id == shipment and unloaded.has(container)
    @cargo_at(container, id)
      == if has_left { cargo.nothing } else { before.cargo_at(container, id) }
  }
}

// Nothing about that container has changed, except perhaps that shipment's lot.
spec fn State.differs_only_in_lot(self, before: State, id: Str, shipment: Str) -> Bool {
  before.containers.row(id) is some(was)
    and @containers.row(id) is some(now)
    and now.has_terms_of(was)
    and every other: Text {
      other == shipment or now.lots.get(other) == was.lots.get(other)
    }
}

spec fn State.has_unloaded(self, before: State, shipment: Str, ids: [Text]) -> Bool {
  every id: Text {
    if ids.has(id) {
      @differs_only_in_lot(before, id, shipment) and @containers.row(id)?.lots.get(shipment) is none
    } else {
      identical(@containers.row(id), before.containers.row(id))
    }
  }
}

spec fn State.has_reclassified(
  self,
  before: State,
  id: Str,
  shipment: Str,
  class: GoodsClass,
) -> Bool {
  if before.containers.row(id)?.lots.get(shipment) is some(was) {
    @differs_only_in_lot(before, id, shipment)
      and @containers.row(id)?.lots.get(shipment) == Lot { ..was, class }
  } else {
    identical(@containers.row(id), before.containers.row(id))
  }
}

// Nothing about any shipment has changed, except how much of it waits.
spec fn State.keeps_bookings_of(self, before: State) -> Bool {
  every id: Text {
    @shipments.row(id).map(row => Shipment { ..row, waiting: row.actual })
      == before.shipments.row(id).map(row => Shipment { ..row, waiting: row.actual })
  }
}
