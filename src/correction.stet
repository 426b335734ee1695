// What an agent found a shipment to be at the warehouse. Once it's recorded, it never changes.
import json { Json }
import ./cargo { Cargo }
import ./segregation { GoodsClass }
import ./short_text { ShortText }

pub type Kind = measured | reclassified

pub Kind is Json

pub data Goods is Json { class: GoodsClass, cargo: Cargo }

// `was` and `now` are of the part that was measured, or the whole shipment that was reclassified.
pub data Correction {
  shipment: Text,
  kind: Kind,
  container: Text?,  // where the measured part was, unless it was waiting
  was: Goods,
  now: Goods,
  unloaded: List<Text>,  // the containers that the shipment had to leave
  note: ShortText,
  by: Text,
  at: Moment,
}

pub fn Correction.grams_added(self) -> Int {
  @now.cargo.weight_kg.units - @was.cargo.weight_kg.units
}

pub fn Correction.liters_added(self) -> Int {
  @now.cargo.volume_m3.units - @was.cargo.volume_m3.units
}
