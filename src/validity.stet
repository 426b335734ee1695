// What's true of the whole store at all times. None of this runs. `State.rules` has every route
// prove that it keeps `is_valid` true.
part of state

spec fn State.is_valid(self) -> Bool {
  @is_segregated()
    and @has_right_classes()
    and @has_all_cargo()
    and @has_all_corrections()
    and @bills_shares()
    and @billed_is_sum_of_lines()
}

pub proof fn new_store_is_valid() { claim State {}.is_valid() }

// Every container is on a sailing, and holds no incompatible goods unless that has left.
spec fn State.is_segregated(self) -> Bool {
  opaque
  every id: Text {
    if @containers.row(id) is some(container) {
      @sailings.row(container.sailing) is some(sailing)
        and (sailing.has_departed or container.is_safe_under(@segregation))
    }
  }
}

// Whatever is in a container was booked, and has its shipment's present class.
spec fn State.has_right_classes(self) -> Bool {
  opaque
  every container: Text, id: Text {
    if @containers.row(container)?.lots.get(id) is some(lot) {
      @shipments.row(id)?.class == lot.class
    }
  }
}

// What waits of a shipment and what all the containers hold of it add up to its `actual`.
spec fn State.has_all_cargo(self) -> Bool {
  opaque
  every id: Text {
    (actual, waiting) = (@shipments.row(id)?.actual else cargo.nothing, @waiting(id))
    grams_packed = @containers.sum(box => box.cargo_of(id).weight_kg.units)
    liters_packed = @containers.sum(box => box.cargo_of(id).volume_m3.units)
    waiting.weight_kg.units + grams_packed == actual.weight_kg.units
      and waiting.volume_m3.units + liters_packed == actual.volume_m3.units
  }
}

// A shipment's `actual` is what was booked plus the differences in its corrections.
spec fn State.has_all_corrections(self) -> Bool {
  opaque
  every id: Text {
    booked = @shipments.row(id)?.booked else cargo.nothing
    actual = @shipments.row(id)?.actual else cargo.nothing
    grams_added = @corrections.sum(row => if row.shipment == id { row.grams_added() } else { 0 })
    liters_added = @corrections.sum(row => if row.shipment == id { row.liters_added() } else { 0 })
    actual.weight_kg.units == booked.weight_kg.units + grams_added
      and actual.volume_m3.units == booked.volume_m3.units + liters_added
  }
}

spec fn State.bills_shares(self) -> Bool {
  opaque
  every id: Text { @bills_shares_of(id) }
}

// Once a container is issued, each shipment inside is billed its share. No other is billed for it.
spec fn State.bills_shares_of(self, id: Str) -> Bool {
  if @containers.row(id) is some(container) and container.is_issued {
    every shipment: Text {
      container.lots.has(shipment) or @billed.row((id, shipment)) is none
    } and every share in container.shares() { @billed.row((id, share.shipment)) == share.amount }
  } else {
    every shipment: Text { @billed.row((id, shipment)) is none }
  }
}

// What a shipment is billed for a container is what its lines add up to.
spec fn State.billed_is_sum_of_lines(self) -> Bool {
  opaque
  every container: Text, shipment: Text {
    @cents_charged(container, shipment) == (@billed.row((container, shipment))?.units else 0)
  }
}

// The total of the charges and adjustments that the customer sees.
spec fn State.cents_charged(self, container: Str, shipment: Str) -> Int {
  @charges.sum(line => if line.container == container and line.shipment == shipment {
    line.amount.units
  } else {
    0
  })
}

// What the lines on the bills come to, stated without the code that works out the shares.
pub proof fn charges_are_right(state: State, id: Text, container: Container) {
  require state.is_valid() and identical(state.containers.row(id), some(container))

  // Nobody pays for a container before it's issued, or once their cargo has left it.
  claim every shipment: Text {
    (container.is_issued and container.lots.has(shipment)) or state.cents_charged(id, shipment) == 0
  }

  // Together they pay its cost, to the cent.
  claim if container.is_issued {
    container.lots.keys().sum(shipment => state.cents_charged(id, shipment))
      == container.price.cost.units
  }

  // Each pays their own share of it, to within a cent, and nobody is paid to ship.
  claim if container.is_issued {
    every shipment, lot in container.lots {
      state.billed.row((id, shipment)) is some(total)
        and total.units == state.cents_charged(id, shipment)
        and total >= 0
        and container.price.is_fair(
          total,
          lot.cargo,
          container.lots.values().map(each => each.cargo),
        )
    }
  }

  // Nobody pays less than a minimum that the cost is enough for.
  claim if container.is_issued and container.price.covers_minimums(container.lots.size) {
    every shipment, _ in container.lots {
      state.cents_charged(id, shipment) >= container.price.minimum.units
    }
  }

  if container.is_issued {
    prove state.bills_shares_of(id)
    (shares, shipments) = (container.shares(), container.lots.keys())
    prove every share in shares {
      state.cents_charged(id, share.shipment) == share.amount.units
    }

    sum_same(shares, share => state.cents_charged(id, share.shipment), share => share.amount.units)
    prove shipments.sum(shipment => state.cents_charged(id, shipment))
      == shares.sum(share => state.cents_charged(id, share.shipment))
    prove every at in 0..shares.size {
      shares[at].shipment == shipments[at]
        and state.billed.row((id, shipments[at])) == shares[at].amount
    }
  }
}
