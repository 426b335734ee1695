// What's true of the whole store at all times. None of this runs. `State.rules` has every route
// prove that it keeps `is_valid` true.
part of state

spec fn State.is_valid(self) -> Bool { @is_segregated() }

pub proof fn new_store_is_valid() { claim State {}.is_valid() }

// Every container is on a sailing, and holds no incompatible goods unless that has left.
spec fn State.is_segregated(self) -> Bool {
  every id: Text {
    if @containers.row(id) is some(container) {
      @sailings.row(container.sailing) is some(sailing)
        and (sailing.has_departed or container.is_safe_under(@segregation))
    }
  }
}
