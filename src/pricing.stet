// How a container's cost is divided among the shipments in it.
import json { Json }
import ./cargo { Cargo, Kilograms }

pub type Money = Decimal(2)
pub type Cost = Money where 0 <= it <= 1_000_000_000

// What a cubic meter counts as, in kilograms. Ocean freight usually takes 1,000.
pub type VolumeFactor = Int where 1 <= it <= 10_000

// `minimum` is the least that each shipment pays, so long as the cost is enough for that.
pub data Price is Json { cost: Cost, kg_per_m3: VolumeFactor, minimum: Cost = 0 }

spec fn Price.chargeable_grams(self, load: Cargo) -> Int {
  by_volume = load.volume_m3.units * @kg_per_m3
  if by_volume > load.weight_kg.units { by_volume } else { load.weight_kg.units }
}

// Says that `amount` is less than a cent from that load's exact proportion of the cost.
pub spec fn Price.is_fair(self, amount: Money, load: Cargo, loads: [Cargo]) -> Bool {
  whole = loads.sum(each => @chargeable_grams(each))
  -whole < amount.units * whole - @cost.units * @chargeable_grams(load) < whole
}

// A liter at so many kilograms to the cubic meter is that many grams, so this never rounds.
pub fn Price.chargeable_weight(self, load: Cargo) -> Kilograms {
  claim result.units == @chargeable_grams(load)

  max(load.weight_kg, Kilograms.units(load.volume_m3.units * @kg_per_m3))
}

// Those who would pay less than the minimum pay that, and the others divide what's left. Each of
// their shares is rounded down to the cent. The cents that are left go to the shares that lost the
// most by that, and to the earlier of two that lost the same.
pub fn Price.divide(self, loads: [Cargo]) -> List<Money> {
  require loads.all(load => not load.is_empty())

  claim result.size == loads.size
  claim if not loads.is_empty() { result.sum(amount => amount.units) == @cost.units }
  claim every at in 0..loads.size { @is_fair(result[at], loads[at], loads) }

  // Nobody is paid to ship.
  claim every amount in result { amount >= 0 }

  if loads.is_empty() { return [] }
  weights = loads.map(load => @chargeable_weight(load).units)
  if i128(@minimum.units) * weights.size > @cost.units { return divide_equally(@cost, weights) }

  // Those who pay the minimum have no weight in the rest of the cost.
  sharing = weights.map(weight => if @pays_minimum(weight, weights) { 0 } else { weight })
  left = Money.units(@cost.units - @minimum.units * sharing.count(weight => weight == 0))
  shares = left.split_by_weights(sharing) else panic("the heaviest is never below the minimum")
  List.filled_by(shares.size, at => if sharing[at] == 0 { @minimum } else { shares[at] })
}

// If this weight's share were just the minimum, each lighter one would pay the minimum too, and
// each heavier one more in proportion. Where that comes to more than the cost, its share is below
// the minimum. So this finds the same shipments as raising them round by round does.
fn Price.pays_minimum(self, weight: Int, weights: [Int]) -> Bool {
  @minimum > 0
    and i128(@minimum.units) * weights.sum(other => max(other, weight)) > i128(@cost.units) * weight
}

// For a cost that's too low for everyone to pay the minimum. The odd cents go to the heaviest, so
// that nobody pays less than someone lighter, and to the earlier of two that weigh the same.
fn divide_equally(cost: Cost, weights: [Int]) -> List<Money> {
  (each, odd) = (cost.units / weights.size, cost.units % weights.size)
  heaviest_first = List.filled_by(weights.size, at => at).sorted_by(at => -weights[at])
  var amounts = List.filled(weights.size, Money.units(each))
  for at in heaviest_first[..odd] { amounts[at] = Money.units(each + 1) }
  amounts
}
