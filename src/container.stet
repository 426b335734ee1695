// A container on a sailing, and the cargo in it.
import error
import server/store
import ./cargo { Amount, Cargo, CubicMeters, Kilograms }
import ./pricing { Money, Price }
import ./segregation { GoodsClass, Grid, Segregation }
import ./short_text { ShortText }

// All that a container holds of one shipment.
pub data Lot { class: GoodsClass, cargo: Cargo } where not cargo.is_empty()

// Each change to a container rewrites it whole, so this bounds that work.
const max_lots = 200

pub type Container {
  pub readonly label: ShortText,
  pub readonly sailing: Text,
  pub readonly limits: Amount,
  pub readonly price: Price,
  pub readonly lots: Map<Text, Lot> = Map(),  // by shipment, in the order that they were loaded
  pub readonly is_issued: Bool = false,       // whether its customers have been charged
}
  claim @lots.values().sum(lot => lot.cargo.weight_kg.units) <= @limits.weight_kg.units
  claim @lots.values().sum(lot => lot.cargo.volume_m3.units) <= @limits.volume_m3.units

  // Once there's a cost to charge, there's always somebody to share it.
  claim not (@is_issued and @lots.size == 0) or @price.cost == 0

pub Container is store.Row
pub Container is Equal

pub fn Container.new(label: ShortText, sailing: Str, limits: Amount, price: Price) -> Container {
  Container { label, sailing, limits, price }
}

pub fn Container.weight(self) -> Kilograms { @lots.values().sum(lot => lot.cargo.weight_kg) }
pub fn Container.volume(self) -> CubicMeters { @lots.values().sum(lot => lot.cargo.volume_m3) }

pub fn Container.cargo_of(self, shipment: Str) -> Cargo {
  // The claims about cargo rely on this, so they wouldn't notice a mistake in it.
  claim if @lots.has(shipment) { result == @lots[shipment].cargo } else { result.weight_kg == 0 }

  @lots.get(shipment)?.cargo else cargo.nothing
}

fn Container.loads(self) -> List<Cargo> {
  // The claims on `shares` rely on this, so they wouldn't notice a mistake in it.
  claim result.size == @lots.size
  claim every at, shipment in @lots.keys() { result[at] == @lots.get(shipment)?.cargo }

  @lots.values().map(lot => lot.cargo)
}

// One shipment's part of a container's cost.
pub data Share { shipment: Text, chargeable_kg: Kilograms, amount: Money }

// There's one for each lot, in the same order.
pub fn Container.shares(self) -> List<Share> {
  claim result.map(share => share.shipment) == @lots.keys()
  claim if @is_issued or @lots.size > 0 {
    result.sum(share => share.amount.units) == @price.cost.units
  }

  claim every at, share in result {
    @price.is_fair(share.amount, @loads()[at], @loads()) and share.amount >= 0
  }

  claim if @price.covers_minimums(@lots.size) {
    every share in result { share.amount >= @price.minimum }
  }

  claim every at, share in result {
    share.chargeable_kg == @price.chargeable_weight(@loads()[at])
  }

  (shipments, loads) = (@lots.keys(), @loads())
  amounts = @price.divide(loads)
  List.filled_by(amounts.size, at => {
    Share {
      shipment: shipments[at],
      chargeable_kg: @price.chargeable_weight(loads[at]),
      amount: amounts[at],
    }
  })
}

// The table lists the class of each shipment inside, and doesn't keep any two of them apart.
pub spec fn Container.is_safe_under(self, segregation: Segregation) -> Bool {
  every id: Text {
    if @lots.get(id) is some(lot) { @could_hold(id, lot.class, segregation) }
  }
}

// The table states that rule for a list of classes, and the two say the same.
pub proof fn safety_is_the_tables_rule(container: Container, segregation: Segregation) {
  claim container.is_safe_under(segregation)
    == segregation.is_safe(container.lots.values().map(lot => lot.class))
}

// The table lists that class, and doesn't keep it apart from any other shipment inside.
pub spec fn Container.could_hold(
  self,
  shipment: Str,
  class: GoodsClass,
  segregation: Segregation,
) -> Bool {
  segregation.classes.has(class) and every id: Text {
    if id != shipment and @lots.get(id) is some(other) {
      not segregation.incompatible.has((class, other.class))
        and not segregation.incompatible.has((other.class, class))
    }
  }
}

pub spec fn Container.has_room_for(self, shipment: Str, piece: Cargo) -> Bool {
  grams = @lots.values().sum(lot => lot.cargo.weight_kg.units)
  liters = @lots.values().sum(lot => lot.cargo.volume_m3.units)
  grams + piece.weight_kg.units <= @limits.weight_kg.units
    and liters + piece.volume_m3.units <= @limits.volume_m3.units
    and (@lots.size < 200 or @lots.has(shipment))
}

// It would be within its limits if that shipment's lot were this size.
pub spec fn Container.would_fit(self, shipment: Str, measured: Cargo) -> Bool {
  held = @cargo_of(shipment)
  other_grams = @lots.values().sum(lot => lot.cargo.weight_kg.units) - held.weight_kg.units
  other_liters = @lots.values().sum(lot => lot.cargo.volume_m3.units) - held.volume_m3.units
  other_grams + measured.weight_kg.units <= @limits.weight_kg.units
    and other_liters + measured.volume_m3.units <= @limits.volume_m3.units
}

// That piece is inside, and isn't the last cargo left to pay an issued cost.
pub spec fn Container.can_give(self, shipment: Str, piece: Cargo) -> Bool {
  @lots.get(shipment) is some(lot)
    and lot.cargo.can_spare(piece)
    and not (@is_issued and @price.cost != 0 and @lots.size == 1 and piece == lot.cargo)
}

pub fn Container.obeys(self, segregation: Segregation) -> Bool {
  claim result == @is_safe_under(segregation)

  segregation.allows(@lots.values().map(lot => lot.class))
}

pub fn Container.obeys_grid(self, grid: Grid) -> Bool {
  claim result == @is_safe_under(grid.segregation)

  grid.allows(@lots.values().map(lot => lot.class))
}

// Only the cargo differs.
pub spec fn Container.has_terms_of(self, other: Container) -> Bool {
  @label == other.label
    and @sailing == other.sailing
    and @limits == other.limits
    and @price == other.price
    and @is_issued == other.is_issued
}

// Adds to whatever the container already holds of that shipment.
pub fn Container.load(edit self, shipment: Str, lot: Lot, segregation: Segregation) {
  claim if succeeds { @is_safe_under(segregation) }
  claim if (old self).is_safe_under(segregation) {
    succeeds
      == ((old self).has_room_for(shipment, lot.cargo)
        and (old self).could_hold(shipment, lot.class, segregation))
  }

  claim if succeeds {
    @cargo_of(shipment).is_sum_of((old self).cargo_of(shipment), lot.cargo)
  }

  claim every other: Text {
    other == shipment or @lots.get(other) == (old @lots).get(other)
  }

  spare_weight = @limits.weight_kg - @weight()
  if lot.cargo.weight_kg > spare_weight {
    fail error.conflict("the container can take only {spare_weight} kg more", "over_weight")
  }

  spare_volume = @limits.volume_m3 - @volume()
  if lot.cargo.volume_m3 > spare_volume {
    fail error.conflict("the container can take only {spare_volume} m3 more", "over_volume")
  }

  if @lots.size >= max_lots and not @lots.has(shipment) {
    fail error.conflict("a container holds at most {max_lots} shipments", "too_many_shipments")
  }

  var lots = copy @lots
  lots[shipment] = Lot { class: lot.class, cargo: @cargo_of(shipment).plus(lot.cargo) }
  if not segregation.allows(lots.values().map(each => each.class)) { fail incompatible() }

  @lots = lots
}

pub fn Container.unload(edit self, shipment: Str, piece: Cargo) {
  claim succeeds == (old self).can_give(shipment, piece)
  claim if succeeds {
    (old self).cargo_of(shipment).is_sum_of(@cargo_of(shipment), piece)
  }

  claim if @lots.get(shipment) is some(left) { (old @lots).get(shipment)?.class == left.class }
  claim every other: Text {
    other == shipment or @lots.get(other) == (old @lots).get(other)
  }

  lot = @lots.get(shipment) else fail not_loaded()
  left = lot.cargo.minus(piece)
  if left.is_empty() and @lots.size == 1 and @is_issued and @price.cost != 0 {
    fail error.conflict(
      "nobody would be left to share the cost, so roll the container or have its cost set to 0",
      "last_cargo",
    )
  }

  if left.is_empty() {
    @lots.retain((id, _) => id != shipment)
  } else {
    @lots[shipment] = Lot { class: lot.class, cargo: left }
  }
}

// Returns the refusal for the limit that would be broken if that shipment's lot were this size.
pub fn Container.overload_from(self, shipment: Str, measured: Cargo) -> error.Error? {
  claim (result is none) == @would_fit(shipment, measured)

  held = @cargo_of(shipment)
  most_weight = @limits.weight_kg - @weight() + held.weight_kg
  if measured.weight_kg > most_weight {
    return error.conflict("the container can take only {most_weight} kg of it", "over_weight")
  }

  most_volume = @limits.volume_m3 - @volume() + held.volume_m3
  if measured.volume_m3 > most_volume {
    return error.conflict("the container can take only {most_volume} m3 of it", "over_volume")
  }

  none
}

// The lot keeps its place in the loading order.
pub fn Container.remeasure(edit self, shipment: Str, measured: Cargo) {
  require @lots.has(shipment)

  claim succeeds == (old self).would_fit(shipment, measured)
  claim @lots.keys() == (old @lots).keys()

  if @overload_from(shipment, measured) is some(refusal) { fail refusal }
  @lots[shipment] = Lot { ..@lots[shipment], cargo: measured }
}

// Whether the table keeps that class apart from any other shipment inside.
pub fn Container.clashes_with(
  self,
  shipment: Str,
  class: GoodsClass,
  segregation: Segregation,
) -> Bool {
  claim if segregation.classes.has(class) {
    result == not @could_hold(shipment, class, segregation)
  }

  @lots.any((id, lot) => id != shipment and segregation.keeps_apart(class, lot.class))
}

// This doesn't look at the table, since goods that have sailed may turn out to be against it.
pub fn Container.reclassify(edit self, shipment: Str, class: GoodsClass) {
  require @lots.has(shipment)

  claim @lots.keys() == (old @lots).keys()
  claim @shares() == (old self).shares()

  @lots[shipment] = Lot { ..@lots[shipment], class }
}

// It may have been packed under an older segregation table.
pub fn Container.roll_to(edit self, sailing: Str, segregation: Segregation) {
  claim if succeeds { @is_safe_under(segregation) }

  if not @obeys(segregation) { fail incompatible() }
  @sailing = sailing
}

pub fn Container.set_label(edit self, label: ShortText) { @label = label }

pub fn Container.set_limits(edit self, limits: Amount) {
  if @weight() > limits.weight_kg or @volume() > limits.volume_m3 {
    fail error.conflict("the container already holds more than that", "already_over")
  }

  @limits = limits
}

pub fn Container.set_price(edit self, price: Price) {
  if @is_issued and @lots.is_empty() and price.cost != 0 { fail nobody_to_charge() }
  @price = price
}

pub fn Container.issue(edit self) {
  if @lots.is_empty() { fail nobody_to_charge() }
  @is_issued = true
}

pub fn not_loaded() -> error.Error {
  error.conflict("that shipment isn't in the container", "not_loaded")
}

fn nobody_to_charge() -> error.Error {
  error.conflict("the container is empty, so there's nobody to charge", "empty")
}

fn incompatible() -> error.Error {
  error.conflict("the segregation table doesn't allow these goods together", "incompatible")
}
