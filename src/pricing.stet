// How a container's cost is divided among the shipments in it.
import json { Json }
import ./cargo { Cargo, Kilograms }

pub type Money = Decimal(2)
pub type Cost = Money where 0 <= it <= 1_000_000_000

// What a cubic meter counts as, in kilograms. Ocean freight usually takes 1,000.
pub type VolumeFactor = Int where 1 <= it <= 10_000

pub data Price is Json { cost: Cost, kg_per_m3: VolumeFactor }

// A liter at so many kilograms to the cubic meter is that many grams, so this never rounds.
pub fn Price.chargeable_weight(self, load: Cargo) -> Kilograms {
  max(load.weight_kg, Kilograms.units(load.volume_m3.units * @kg_per_m3))
}

// Each share is rounded down to the cent. The cents that are left go to the shares that lost the
// most by that, and to the earlier of two that lost the same.
pub fn Price.divide(self, loads: [Cargo]) -> List<Money> {
  require loads.all(load => not load.is_empty())

  if loads.is_empty() { return [] }
  cost: Money = @cost
  weights = loads.map(load => @chargeable_weight(load).units)
  cost.split_by_weights(weights) else panic("every load has some weight")
}
