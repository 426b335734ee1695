// A container on a sailing, and the cargo in it.
import error
import json { Json }
import server/store
import ./cargo { Amount, Cargo, CubicMeters, Kilograms }
import ./sailing { Label }
import ./segregation { GoodsClass }

pub type Money = Decimal(2)
pub type Cost = Money where 0 <= it <= 1_000_000_000

// What a cubic meter counts as, in kilograms. Ocean freight usually takes 1,000.
pub type VolumeFactor = Int where 1 <= it <= 10_000

pub data Price is Json { cost: Cost, kg_per_m3: VolumeFactor }

// All that a container holds of one shipment.
pub data Lot { class: GoodsClass, cargo: Cargo } where not cargo.is_empty()

pub type Container {
  pub readonly label: Label,
  pub readonly sailing: Text,
  pub readonly limits: Amount,
  pub readonly price: Price,
  pub readonly lots: Map<Text, Lot> = Map(),  // by shipment, in the order that they were loaded
}

pub Container is store.Row
pub Container is Equal

pub fn Container.new(label: Label, sailing: Str, limits: Amount, price: Price) -> Container {
  Container { label, sailing, limits, price }
}

pub fn Container.weight(self) -> Kilograms { @lots.values().sum(lot => lot.cargo.weight_kg) }
pub fn Container.volume(self) -> CubicMeters { @lots.values().sum(lot => lot.cargo.volume_m3) }

pub fn Container.set_limits(edit self, limits: Amount) {
  if @weight() > limits.weight_kg or @volume() > limits.volume_m3 {
    fail error.conflict("the container already holds more than that", "already_over")
  }

  @limits = limits
}

pub fn Container.set_price(edit self, price: Price) { @price = price }
