// What's true of the whole store at all times. None of this runs. `State.rules` has every route
// prove that it keeps `is_valid` true.
part of state

spec fn State.is_valid(self) -> Bool {
  @is_segregated() and @has_booked_classes() and @has_all_cargo()
}

pub proof fn new_store_is_valid() { claim State {}.is_valid() }

// Every container is on a sailing, and holds no incompatible goods unless that has left.
spec fn State.is_segregated(self) -> Bool {
  opaque
  every id: Text {
    if @containers.row(id) is some(container) {
      @sailings.row(container.sailing) is some(sailing)
        and (sailing.has_departed or container.is_safe_under(@segregation))
    }
  }
}

// Whatever is in a container was booked, and as that class of goods.
spec fn State.has_booked_classes(self) -> Bool {
  opaque
  every container: Text, id: Text {
    if @containers.row(container)?.lots.get(id) is some(lot) {
      @shipments.row(id)?.class == lot.class
    }
  }
}

// What waits of a shipment and what all the containers hold of it add up to what was booked.
spec fn State.has_all_cargo(self) -> Bool {
  opaque
  every id: Text {
    (booked, waiting) = (@shipments.row(id)?.booked else cargo.nothing, @waiting(id))
    grams_packed = @containers.sum(box => box.cargo_of(id).weight_kg.units)
    liters_packed = @containers.sum(box => box.cargo_of(id).volume_m3.units)
    waiting.weight_kg.units + grams_packed == booked.weight_kg.units
      and waiting.volume_m3.units + liters_packed == booked.volume_m3.units
  }
}
