// How a container's cost is divided among the shipments in it.
import json { Json }
import ./cargo { Cargo, Kilograms }

pub type Money = Decimal(2)
pub type Cost = Money where 0 <= it <= 1_000_000_000

// What a cubic meter counts as, in kilograms. Ocean freight usually takes 1,000.
pub type VolumeFactor = Int where 1 <= it <= 10_000

// `minimum` is the least that each shipment pays, so long as the cost is enough for that.
pub data Price is Json { cost: Cost, kg_per_m3: VolumeFactor, minimum: Cost = 0 }

spec fn Price.chargeable_grams(self, load: Cargo) -> Int {
  by_volume = load.volume_m3.units * @kg_per_m3
  if by_volume > load.weight_kg.units { by_volume } else { load.weight_kg.units }
}

// Says that `amount` is less than a cent from that load's exact proportion of the cost.
pub spec fn Price.is_fair(self, amount: Money, load: Cargo, loads: [Cargo]) -> Bool {
  whole = loads.sum(each => @chargeable_grams(each))
  -whole < amount.units * whole - @cost.units * @chargeable_grams(load) < whole
}

// A liter at so many kilograms to the cubic meter is that many grams, so this never rounds.
pub fn Price.chargeable_weight(self, load: Cargo) -> Kilograms {
  claim result.units == @chargeable_grams(load)

  max(load.weight_kg, Kilograms.units(load.volume_m3.units * @kg_per_m3))
}

// Each share is rounded down to the cent. The cents that are left go to the shares that lost the
// most by that, and to the earlier of two that lost the same.
pub fn Price.divide(self, loads: [Cargo]) -> List<Money> {
  require loads.all(load => not load.is_empty())

  claim result.size == loads.size
  claim if not loads.is_empty() { result.sum(amount => amount.units) == @cost.units }
  claim every at in 0..loads.size { @is_fair(result[at], loads[at], loads) }

  // Nobody is paid to ship.
  claim every amount in result { amount >= 0 }

  if loads.is_empty() { return [] }
  cost: Money = @cost
  weights = loads.map(load => @chargeable_weight(load).units)
  cost.split_by_weights(weights) else panic("every load has some weight")
}
