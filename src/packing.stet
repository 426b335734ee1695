// The changes to containers. Each runs inside one change to the store, so it checks and acts on the
// same rows, and one that fails saves nothing.
part of state

pub fn State.sailing(self, id: Str) -> Sailing {
  @sailings.get(id) else fail error.not_found("there's no such sailing")
}

pub fn State.container(self, id: Str) -> Container {
  @containers.get(id) else fail error.not_found("there's no such container")
}

// Returns the new container's id.
pub fn State.add_container(edit self, edit tx: Tx, take container: Container) -> Text {
  check_open(@sailing(container.sailing), tx.now)
  id = tx.new_id()
  @containers.insert(id, container)
  id
}

pub fn State.set_limits(edit self, id: Str, limits: Amount) {
  var container = @container(id)
  container.set_limits(limits)
  @containers.put(id, container)
}

pub fn State.set_price(edit self, id: Str, price: Price) {
  var container = @container(id)
  container.set_price(price)
  @containers.put(id, container)
}

fn check_open(sailing: Sailing, now: Moment) {
  if not sailing.takes_cargo(now) { fail error.conflict("that sailing has left", "departed") }
}
