// A container on a sailing, and the cargo in it.
import error
import json { Json }
import server/store
import ./cargo { Amount, Cargo, CubicMeters, Kilograms }
import ./sailing { Label }
import ./segregation { GoodsClass, Segregation }

pub type Money = Decimal(2)
pub type Cost = Money where 0 <= it <= 1_000_000_000

// What a cubic meter counts as, in kilograms. Ocean freight usually takes 1,000.
pub type VolumeFactor = Int where 1 <= it <= 10_000

pub data Price is Json { cost: Cost, kg_per_m3: VolumeFactor }

// All that a container holds of one shipment.
pub data Lot { class: GoodsClass, cargo: Cargo } where not cargo.is_empty()

// Each change to a container rewrites it whole, so this bounds that work.
const max_lots = 200

pub type Container {
  pub readonly label: Label,
  pub readonly sailing: Text,
  pub readonly limits: Amount,
  pub readonly price: Price,
  pub readonly lots: Map<Text, Lot> = Map(),  // by shipment, in the order that they were loaded
}

pub Container is store.Row
pub Container is Equal

pub fn Container.new(label: Label, sailing: Str, limits: Amount, price: Price) -> Container {
  Container { label, sailing, limits, price }
}

pub fn Container.weight(self) -> Kilograms { @lots.values().sum(lot => lot.cargo.weight_kg) }
pub fn Container.volume(self) -> CubicMeters { @lots.values().sum(lot => lot.cargo.volume_m3) }

pub fn Container.cargo_of(self, shipment: Str) -> Cargo {
  @lots.get(shipment)?.cargo else cargo.nothing
}

pub fn Container.obeys(self, segregation: Segregation) -> Bool {
  segregation.allows(@lots.values().map(lot => lot.class))
}

// Adds to whatever the container already holds of that shipment.
pub fn Container.load(edit self, shipment: Str, lot: Lot, segregation: Segregation) {
  spare_weight = @limits.weight_kg - @weight()
  if lot.cargo.weight_kg > spare_weight {
    fail error.conflict("the container can take only {spare_weight} kg more", "over_weight")
  }

  spare_volume = @limits.volume_m3 - @volume()
  if lot.cargo.volume_m3 > spare_volume {
    fail error.conflict("the container can take only {spare_volume} m3 more", "over_volume")
  }

  if @lots.size >= max_lots and not @lots.has(shipment) {
    fail error.conflict("a container holds at most {max_lots} shipments", "too_many_shipments")
  }

  var lots = copy @lots
  lots[shipment] = Lot { class: lot.class, cargo: @cargo_of(shipment).plus(lot.cargo) }
  if not segregation.allows(lots.values().map(each => each.class)) {
    fail error.conflict("the segregation table doesn't allow these goods together", "incompatible")
  }

  @lots = lots
}

pub fn Container.unload(edit self, shipment: Str, piece: Cargo) {
  lot = @lots.get(shipment)
    else fail error.conflict("that shipment isn't in the container", "not_loaded")
  left = lot.cargo.minus(piece)
  if left.is_empty() {
    @lots.retain((id, _) => id != shipment)
  } else {
    @lots[shipment] = Lot { class: lot.class, cargo: left }
  }
}

pub fn Container.set_limits(edit self, limits: Amount) {
  if @weight() > limits.weight_kg or @volume() > limits.volume_m3 {
    fail error.conflict("the container already holds more than that", "already_over")
  }

  @limits = limits
}

pub fn Container.set_price(edit self, price: Price) { @price = price }
