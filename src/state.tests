// These tests break each rule in `State.rules` on purpose. The routes never do, so nothing else
// would notice if a rule were weakened or removed.

import tasks

// Returns the name of the rule that refuses this edit by someone in that role, if any does.
fn broken_rule<E>(before: State, role: access.Role, make_edit: fn(edit State) fails E) -> Text? {
  var after = copy before, tx = saved_state.fake_tx("someone", Moment.epoch(), role.rank)
  make_edit(edit after)
  saved_state.run_rules(before, after, edit tx)
  tx.broken_rule.map(broken => "{broken.text()}")
}

fn a_sailing() -> Sailing {
  at = Moment.epoch() + 24h * 365 * 100
  Sailing { vessel: "Aurora", origin: "CNSHA", destination: "NLRTM", cutoff_at: at, departs_at: at }
}

test "only a manager schedules sailings" {
  expect broken_rule(State {}, :manager, state => state.sailings.put("s", a_sailing())) is none
  expect broken_rule(State {}, :agent, state => state.sailings.put("s", a_sailing()))
    == "only a manager schedules sailings"
}

test "a new time has a four-digit year" {
  ages = 24h * 365 * 9_000
  odd = each(
    Sailing { ..a_sailing(), cutoff_at: Moment.epoch() - ages },
    Sailing { ..a_sailing(), departs_at: Moment.epoch() + ages },
  )

  for id in ["s", "new"] {
    expect broken_rule(packed(), :manager, state => state.sailings.put(id, odd))
      == "a new time has a four-digit year"
  }
}

test "no sailing is made to repeat one that's still to sail" {
  (twin, rule) = (
    Sailing { ..a_sailing(), vessel: "au-rora" },
    "no sailing is made to repeat one that's still to sail",
  )
  var before = packed()
  before.sailings.put("t", Sailing { ..twin, departs_at: twin.departs_at + 1s })
  for id in ["t", "new"] {
    expect broken_rule(before, :manager, state => state.sailings.put(id, twin)) == rule
  }

  // A pair that's older than the rule can still get a new cutoff.
  var repeated = copy before
  repeated.sailings.put("t", twin)
  closed = Sailing { ..twin, cutoff_at: Moment.epoch() }
  expect broken_rule(repeated, :manager, state => state.sailings.put("t", closed)) is none

  before.depart(a_stamp(), "s")
  expect broken_rule(before, :manager, state => state.sailings.put("t", twin)) is none
}

test "only a manager changes the segregation table" {
  new_table = Frozen.of(Segregation { classes: Set.of(["general"]) })
  expect broken_rule(State {}, :manager, state => state.segregation = new_table) is none
  expect broken_rule(State {}, :agent, state => state.segregation = new_table)
    == "only a manager changes the segregation table"
}

fn tons(count: u8) -> Cargo {
  Cargo { weight_kg: Kilograms(1_000) * count, volume_m3: CubicMeters(1) * count }
}

fn a_shipment(customer: Str, class: Str = "general") -> Shipment {
  Shipment {
    customer,
    sailing: "s",
    booked_departure: a_sailing().departs_at,
    description: "tea",
    booked_class: class,
    class,
    booked: tons(2),
    actual: tons(2),
    waiting: tons(2),
    booked_at: Moment.epoch(),
  }
}

test "a customer changes only their own shipments" {
  expect broken_rule(State {}, :customer, state => state.shipments.put("x", a_shipment("someone")))
    is none
  expect broken_rule(State {}, :customer, state => state.shipments.put("x", a_shipment("ann")))
    == "a customer changes only their own shipments"
}

test "no booking takes an account past its limit" {
  var before = State {}
  before.shipments.put("x", Shipment { ..a_shipment("someone"), is_canceled: true })
  before.shipments.put("y", a_shipment("ann"))
  before.booking_limits.put("someone", 2)
  expect broken_rule(before, :customer, state => state.shipments.put("z", a_shipment("someone")))
    is none

  before.booking_limits.put("someone", each(0, 1))
  expect broken_rule(before, :admin, state => state.shipments.put("z", a_shipment("someone")))
    == "no booking takes an account past its limit"
}

test "only a manager changes a booking limit" {
  rule = "only a manager changes a booking limit"
  expect broken_rule(State {}, :customer, state => state.booking_limits.put("someone", 20)) is none
  expect broken_rule(State {}, :agent, state => state.booking_limits.put("someone", 21)) == rule
  expect broken_rule(State {}, :agent, state => state.booking_limits.put("ann", 20)) == rule

  var stopped = State {}
  stopped.booking_limits.put("someone", 0)
  expect broken_rule(stopped, :manager, state => state.booking_limits.put("someone", 21)) is none
  expect broken_rule(stopped, :agent, state => state.booking_limits.put("someone", 20)) == rule
  expect broken_rule(stopped, :agent, state => state.booking_limits.remove("someone")) == rule
}

test "a booking is never rewritten or removed" {
  var booked = State {}
  booked.shipments.put("x", a_shipment("ann"))
  rule = "a booking is never rewritten or removed"
  expect broken_rule(booked, :admin, state => state.shipments.remove("x")) == rule
  expect broken_rule(booked, :admin, state => state.shipments.put("x", a_shipment("ann", "acid")))
    == rule
  expect broken_rule(booked, :customer, state => state.shipments.put("x", a_shipment("someone")))
    == rule
}

fn a_container(label: Str = "box", sailing: Str = "s") -> Container {
  Container(
    label,
    sailing,
    Amount { weight_kg: 9_000, volume_m3: 9 },
    Price { cost: 100, kg_per_m3: 1_000 },
  )
}

// Two fake changes at the same moment would make the same ids, so each is a little later.
fn a_tx(user: Str = "someone") -> Tx {
  _ = tasks.sleep(1s)
  saved_state.fake_tx(user, Clock.now())
}

fn a_stamp() -> Stamp {
  var tx = a_tx()
  Stamp(edit tx)
}

fn set_price(edit state: State, price: Price) { state.set_price(a_stamp(), "c", price) }

test "only a manager sets limits and prices" {
  var before = State {}
  before.containers.put("c", a_container())
  (free, rule) = (Price { cost: 0, kg_per_m3: 1_000 }, "only a manager sets limits and prices")
  expect broken_rule(before, :manager, state => set_price(edit state, free)) is none
  expect broken_rule(before, :agent, state => set_price(edit state, free)) == rule
  expect broken_rule(before, :agent, state => state.containers.put("d", a_container("other")))
    == rule
}

// Container "c" holds a ton of Ann's acid, "x". Another ton of it waits, and so does Bo's base,
// "y".
fn packed() -> State {
  var state = State {}
  state.segregation = a_table([])
  state.sailings.put("s", a_sailing())
  state.shipments.put("x", a_shipment("ann", "acid"))
  state.shipments.put("y", a_shipment("bo", "base"))
  state.containers.put("c", a_container())
  load(edit state, "x", tons(1))
  state
}

fn a_table(incompatible: [(GoodsClass, GoodsClass)]) -> Frozen<Segregation> {
  Frozen.of(Segregation { classes: Set.of(["acid", "base"]), incompatible: Set.of(incompatible) })
}

fn load(edit state: State, shipment: Str, piece: Cargo) {
  state.load(a_stamp(), "c", shipment, piece)
}

test "only a manager labels containers" {
  expect broken_rule(packed(), :manager, state => state.set_label("c", "other")) is none
  expect broken_rule(packed(), :agent, state => state.set_label("c", "other"))
    == "only a manager labels containers"
}

test "only staff pack containers" {
  var before = packed()
  before.shipments.put("z", a_shipment("someone", "acid"))
  expect broken_rule(before, :agent, state => load(edit state, "z", tons(1))) is none
  expect broken_rule(before, :customer, state => load(edit state, "z", tons(1)))
    == "only staff pack containers"
}

test "no container is given the label of another on its sailing" {
  (twin, rule) = (a_container("B-O X"), "no container is given the label of another on its sailing")
  expect broken_rule(packed(), :manager, state => state.containers.put("d", twin)) == rule

  for other in [a_container("other"), a_container("B-O X", "t")] {
    var before = packed()
    expect broken_rule(before, :manager, state => state.containers.put("d", other)) is none
    before.containers.put("d", other)
    expect broken_rule(before, :manager, state => state.containers.put("d", twin)) == rule
  }

  // A pair that's older than the rule can still be loaded.
  var repeated = packed()
  repeated.containers.put("d", twin)
  expect broken_rule(repeated, :agent, state => load(edit state, "x", tons(1))) is none
}

test "a new label is plain" {
  for id in ["c", "new"] {
    var before = State {}
    before.containers.put("c", a_container())
    expect broken_rule(before, :manager, state => state.containers.put(id, a_container("box/")))
      == "a new label is plain"
  }

  // A container that's older than the rule can still be loaded.
  var odd = packed(), container = packed().container("c")
  container.set_label("box/")
  odd.containers.put("c", container)
  expect broken_rule(odd, :agent, state => load(edit state, "x", tons(1))) is none
}

test "no container holds incompatible goods" {
  (strict, rule) = (a_table([("acid", "base")]), "no container holds incompatible goods")
  var before = packed(), mixed = packed()
  load(edit mixed, "y", tons(1))
  expect broken_rule(mixed, :manager, state => state.segregation = strict) == rule

  before.segregation = strict
  expect broken_rule(before, :agent, state => {
    state = copy mixed
    state.segregation = strict
  }) == rule
}

test "a departure is final" {
  var sailed = packed()
  expect broken_rule(sailed, :agent, state => state.depart(a_stamp(), "s")) is none
  sailed.depart(a_stamp(), "s")
  expect broken_rule(sailed, :admin, state => state.sailings.put("s", a_sailing()))
    == "a departure is final"
}

// Loads as a route would that forgot to look at the sailing.
fn stow(edit state: State, id: Str, piece: Cargo) {
  var container = state.container("c"), shipment = state.shipment(id)
  shipment.waiting = shipment.waiting.minus(piece)
  container.load(id, Lot { class: shipment.class, cargo: piece }, state.segregation)
  state.shipments.put(id, shipment)
  state.save_container(a_stamp(), "c", container, :cargo_added)
}

test "nothing is added to a ship that has left" {
  rule = "nothing is added to a ship that has left"
  var sailed = packed()
  sailed.depart(a_stamp(), "s")
  expect broken_rule(sailed, :admin, state => state.containers.put("d", a_container("other")))
    == rule

  // The container already holds some of "x", and none of "y".
  for id in ["x", "y"] {
    expect broken_rule(packed(), :agent, state => stow(edit state, id, tons(1))) is none
    expect broken_rule(sailed, :agent, state => stow(edit state, id, tons(1))) == rule
  }

  // Half of it missed the ship. Neither its weight nor its volume can be made up with other cargo.
  half = Cargo { weight_kg: 500, volume_m3: 0.5 }
  expect broken_rule(sailed, :agent, state => _ = state.unload(a_stamp(), "c", "x", half)) is none
  for other in [Cargo { ..half, weight_kg: 500.001 }, Cargo { ..half, volume_m3: 0.501 }] {
    expect broken_rule(sailed, :agent, state => {
      _ = state.unload(a_stamp(), "c", "x", half)
      stow(edit state, "x", other)
    }) == rule
  }
}

test "no cargo is lost or counted twice" {
  rule = "no cargo is lost or counted twice"
  expect broken_rule(packed(), :agent, state => state.containers.put("c", a_container())) == rule
  var twin = packed().container("c")
  twin.roll_to("t", a_table([]))
  expect broken_rule(packed(), :manager, state => state.containers.put("d", twin)) == rule
  expect broken_rule(packed(), :agent, state => state.shipments.put("x", a_shipment("ann", "acid")))
    == rule
}

test "a packed part has its shipment's class" {
  var mislabeled = packed().container("c")
  mislabeled.reclassify("x", "base")
  expect broken_rule(packed(), :agent, state => state.containers.put("c", mislabeled))
    == "no cargo is lost or counted twice"
}

// The same with a ton of each shipment in the container, and each charged 50.
fn issued() -> State {
  var state = packed()
  load(edit state, "y", tons(1))
  state.issue(a_stamp(), "c")
  state
}

test "an issued charge never changes" {
  (before, rule) = (issued(), "an issued charge never changes")
  (id, line) = before.charges.all().to_list()[0]
  expect broken_rule(before, :admin, state => state.charges.remove(id)) == rule
  expect broken_rule(before, :admin, state => state.charges.put(id, Charge { ..line, amount: 1 }))
    == rule
}

test "a charge goes to the shipment's customer" {
  line = Charge { ..issued().charges.all().values()[0], customer: "cy", amount: 0 }
  expect broken_rule(issued(), :admin, state => state.charges.put("new", line))
    == "a charge goes to the shipment's customer"
}

test "a shipment is charged once for a container, and then only adjusted" {
  rule = "a shipment is charged once for a container, and then only adjusted"
  again = Charge { ..issued().charges.all().values()[0], amount: 0 }
  adjustment = Charge { ..again, kind: :adjustment }
  expect broken_rule(issued(), :admin, state => state.charges.put("new", again)) == rule
  expect broken_rule(packed(), :admin, state => state.charges.put("new", adjustment)) == rule

  // A bill that's older than the rule can still be adjusted.
  var charged_twice = issued()
  charged_twice.charges.put(charged_twice.next_charge_id(a_stamp(), "ann"), again)
  expect broken_rule(charged_twice, :agent, state => load(edit state, "x", tons(1))) is none
}

test "what's billed changes only by a charge or an adjustment" {
  rule = "what's billed changes only by a charge or an adjustment"
  line = Charge { ..issued().charges.all().values()[0], kind: :adjustment }
  expect broken_rule(issued(), :admin, state => state.charges.put("again", line)) == rule
  expect broken_rule(issued(), :admin, state => state.billed.put(("c", "x"), 49)) == rule
}

fn bill(edit state: State, amounts: [(Text, Money)]) {
  for (shipment, amount) in amounts {
    state.bill(a_stamp(), "c", Share { shipment, chargeable_kg: 1_000, amount }, :price_changed)
  }
}

test "a container's charges are its shares, and add up to its cost" {
  rule = "a container's charges are its shares, and add up to its cost"
  expect broken_rule(issued(), :admin, state => set_price(edit state, Price {
    cost: 7,
    kg_per_m3: 1,
  })) is none

  expect broken_rule(issued(), :admin, state => bill(edit state, [("x", 50.01)])) == rule
  expect broken_rule(issued(), :admin, state => bill(edit state, [("x", 51), ("y", 49)])) == rule
  expect broken_rule(packed(), :admin, state => bill(edit state, [("x", 100)])) == rule
}

test "a shipment's latest line shows its chargeable weight" {
  rule = "a shipment's latest line shows its chargeable weight"
  var reweighed = issued().container("c")
  reweighed.set_price(Price { cost: 100, kg_per_m3: 2_000 })
  expect broken_rule(issued(), :admin, state => state.containers.put("c", reweighed)) == rule

  // All or half of "y" leaves a container that costs nothing, and gets no line.
  var free = issued()
  set_price(edit free, Price { cost: 0, kg_per_m3: 1_000 })
  for piece in [tons(1), Cargo { weight_kg: 500, volume_m3: 0.5 }] {
    expect broken_rule(free, :agent, state => {
      _ = state.unload(a_stamp(), "c", "y", piece)
      state.charges = copy free.charges
    }) == rule
  }
}

test "an old bill's latest line may be a second charge" {
  var state = issued()
  load(edit state, "x", tons(1))
  expect state.shown_weight("c", "x") == 2_000
  state.charges.put(state.next_charge_id(a_stamp(), "ann"), state.charges.all().values()[0])
  expect state.shown_weight("c", "x") == 1_000
}

test "no cargo sails unbilled" {
  sailed = Sailing { ..a_sailing(), has_departed: true }
  expect broken_rule(issued(), :agent, state => state.sailings.put("s", sailed)) is none
  expect broken_rule(packed(), :agent, state => state.sailings.put("s", sailed))
    == "no cargo sails unbilled"
}

test "a cancellation is final" {
  var before = State {}
  before.shipments.put("x", Shipment { ..a_shipment("someone"), is_canceled: true })
  expect broken_rule(before, :customer, state => state.shipments.put("x", a_shipment("someone")))
    == "a cancellation is final"
}

test "a container is never removed or unissued" {
  rule = "a container is never removed or unissued"
  var before = issued(), unissued = packed()
  before.containers.put("d", a_container("other"))
  expect broken_rule(before, :admin, state => state.containers.remove("d")) == rule

  load(edit unissued, "y", tons(1))
  expect broken_rule(before, :admin, state => {
    bill(edit state, [("x", 0), ("y", 0)])
    for id in ["x", "y"] { state.billed.remove(("c", id)) }
    state.containers.put("c", unissued.container("c"))
  }) == rule
}

// Finds that a ton of "x" is two.
fn measure(edit state: State, container: Str? = none, by: Str = "someone") {
  var tx = a_tx(by)
  (was, now) =
    (Amount { weight_kg: 1_000, volume_m3: 1 }, Amount { weight_kg: 2_000, volume_m3: 2 })
  _ = state.measure(edit tx, "x", container, was, now, "heavy")
}

fn measured() -> State {
  var state = packed()
  measure(edit state)
  state
}

test "a shipment's weight and volume change only by a correction" {
  rule = "a shipment's weight and volume change only by a correction"
  expect broken_rule(packed(), :agent, state => measure(edit state)) is none
  again = measured().corrections.all().values()[0]
  expect broken_rule(measured(), :agent, state => state.corrections.put("new", again)) == rule

  actual = each(Cargo { ..tons(2), weight_kg: 2_000.001 }, Cargo { ..tons(2), volume_m3: 1.999 })
  changed = Shipment { ..a_shipment("bo", "base"), actual, waiting: actual }
  for id in ["y", "new"] {
    expect broken_rule(packed(), :agent, state => state.shipments.put(id, changed)) == rule
  }
}

test "a correction never changes" {
  var before = packed()
  found = measured().corrections.all().values()[0]
  confirmed = Correction { ..found, now: found.was }
  before.corrections.put("k", confirmed)
  (reworded, rule) = (Correction { ..confirmed, note: "other" }, "a correction never changes")
  expect broken_rule(before, :admin, state => state.corrections.remove("k")) == rule
  expect broken_rule(before, :admin, state => state.corrections.put("k", reworded)) == rule
}

test "only staff correct a shipment, and in their own name" {
  rule = "only staff correct a shipment, and in their own name"
  expect broken_rule(packed(), :admin, state => measure(edit state, by: "another")) == rule

  var own = packed()
  own.shipments.put("x", Shipment { ..own.shipment("x"), customer: "someone" })
  expect broken_rule(own, :customer, state => measure(edit state)) == rule
}

test "only measuring raises what a departed container holds" {
  var sailed = packed()
  sailed.depart(a_stamp(), "s")
  expect broken_rule(sailed, :agent, state => measure(edit state, "c")) is none

  // Neither measuring the waiting part nor measuring the packed one excuses a load.
  place: Str? = each(none, "c")
  expect broken_rule(sailed, :agent, state => {
    measure(edit state, place)
    stow(edit state, "x", tons(1))
  }) == "nothing is added to a ship that has left"
}

fn reclassify(edit state: State, shipment: Str, class: Str) {
  var tx = a_tx()
  _ = state.reclassify(edit tx, shipment, class, "mislabeled")
}

test "a shipment's class changes only by a correction" {
  rule = "a shipment's class changes only by a correction"
  expect broken_rule(packed(), :agent, state => reclassify(edit state, "y", "acid")) is none

  changed = Shipment { ..a_shipment("bo", "base"), class: "acid" }
  for id in ["y", "new"] {
    expect broken_rule(packed(), :agent, state => {
      reclassify(edit state, "y", "base")
      state.shipments.put(id, changed)
    }) == rule
  }
}
