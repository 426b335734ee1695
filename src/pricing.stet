// How a container's cost is divided among the shipments in it.
part pricing_spec

import json { Json }
import ./cargo { Cargo, Kilograms }

pub type Money = Decimal(2)
pub type Cost = Money where 0 <= it <= 1_000_000_000

// What a cubic meter counts as, in kilograms. Ocean freight usually takes 1,000.
pub type VolumeFactor = Int where 1 <= it <= 10_000

// `minimum` is the least that each shipment pays, so long as the cost is enough for that.
pub data Price is Json { cost: Cost, kg_per_m3: VolumeFactor, minimum: Cost = 0 }

// A liter at so many kilograms to the cubic meter is that many grams, so this never rounds.
pub fn Price.chargeable_weight(self, load: Cargo) -> Kilograms {
  claim result.units == @chargeable_grams(load)

  max(load.weight_kg, Kilograms.units(load.volume_m3.units * @kg_per_m3))
}

// Those who would pay less than the minimum pay that, and the others divide what's left. Each of
// their shares is rounded down to the cent. The cents that are left go to the shares that lost the
// most by that, and to the earlier of two that lost the same.
pub fn Price.divide(self, loads: [Cargo]) -> List<Money> {
  require loads.all(load => not load.is_empty())

  claim never panics
  claim terminates
  claim result.size == loads.size
  claim if not loads.is_empty() { result.sum(amount => amount.units) == @cost.units }
  claim every at in 0..loads.size { @is_fair(result[at], loads[at], loads) }

  // Nobody is paid to ship, or pays less than a minimum that the cost is enough for.
  claim every amount in result { amount >= 0 }
  claim if @covers_minimums(loads.size) {
    every amount in result { amount >= @minimum }
  }

  // A minimum of 0 has no effect.
  claim if @minimum == 0 and not loads.is_empty() {
    Money(@cost).split_by_weights(loads.map(load => @chargeable_weight(load).units)) == result
  }

  claim if @minimum == 0 {
    whole = loads.sum(load => @chargeable_grams(load))
    every at, load in loads {
      is_near(result[at], @cost.units * @chargeable_grams(load), whole)
    }
  }

  // std doesn't claim who gets an odd cent, so the tests check that this holds without the cent.
  claim every a in 0..loads.size, b in 0..loads.size {
    if @chargeable_grams(loads[a]) < @chargeable_grams(loads[b]) {
      result[a].units <= result[b].units + 1
    }
  }

  if loads.is_empty() { return [] }
  weights = loads.map(load => @chargeable_weight(load).units)
  prove weights == loads.map(load => @chargeable_grams(load))
  if i128(@minimum.units) * weights.size > @cost.units {
    divide_equally(@cost, weights)
  } else {
    @divide_by_weight(weights)
  }
}

fn Price.divide_by_weight(self, weights: [Int]) -> List<Money> {
  proved require weights.size > 0, @covers_minimums(weights.size), are_chargeable(weights)

  claim never panics
  claim terminates
  claim result.size == weights.size
  claim result.sum(amount => amount.units) == @cost.units
  claim every at in 0..weights.size { @is_share(result[at], weights[at], weights) }
  claim every amount in result { amount >= @minimum }
  claim if @minimum == 0 { Money(@cost).split_by_weights(weights) == result }
  claim every a in 0..weights.size, b in 0..weights.size {
    if weights[a] < weights[b] { result[a].units <= result[b].units + 1 }
  }

  // Those who pay the minimum have no weight in the rest of the cost.
  sharing = weights.map(weight => if @pays_minimum(weight, weights) { 0 } else { weight })
  prove sharing == weights.map(weight => if @is_raised(weight, weights) { 0 } else { weight })
  prove sharing.count(weight => weight == 0) == @raised_count(weights)
  prove sharing.sum() == @shared_grams(weights)

  left = Money.units(@cost.units - @minimum.units * sharing.count(weight => weight == 0))
  prove left.units == @shared_cents(weights)
  proof heaviest_is_not_raised(self, weights)

  shares = left.split_by_weights(sharing) else panic("the heaviest is never below the minimum")
  prove every at in 0..weights.size {
    @is_raised(weights[at], weights) == @is_below_minimum(weights[at], weights)
  } by {
    raises_just_those_below(self, weights[at], weights)
  }

  prove every at in 0..weights.size {
    if sharing[at] == 0 { shares[at] == 0 } else { shares[at] >= @minimum }
  }

  amounts = List.filled_by(shares.size, at => if sharing[at] == 0 { @minimum } else { shares[at] })
  prove every at in 0..weights.size {
    amounts[at].units == shares[at].units + if sharing[at] == 0 { @minimum.units } else { 0 }
  }

  proof raising_adds_up(amounts, shares, sharing, @minimum.units)
  prove if @minimum == 0 { sharing == weights and amounts == shares }
  amounts
}

// If this weight's share were just the minimum, each lighter one would pay the minimum too, and
// each heavier one more in proportion. Where that comes to more than the cost, its share is below
// the minimum. So this finds the same shipments as raising them round by round does.
fn Price.pays_minimum(self, weight: Int, weights: [Int]) -> Bool {
  proved require are_chargeable(weights), weights.has(weight)

  claim never panics
  claim result == @is_raised(weight, weights)

  if @minimum == 0 { return false }
  grams = weights.sum(other => i128(max(other, weight)))
  grams * @minimum.units > i128(weight) * @cost.units
}

// For a cost that's too low for everyone to pay the minimum. The odd cents go to the heaviest, so
// that nobody pays less than someone lighter, and to the earlier of two that weigh the same.
fn divide_equally(cost: Cost, weights: [Int]) -> List<Money> {
  proved require weights.size > 0, are_chargeable(weights)

  claim never panics
  claim terminates
  claim result.size == weights.size
  claim result.sum(amount => amount.units) == cost.units
  claim every amount in result { is_near(amount, cost.units, weights.size) }
  claim every a in 0..weights.size, b in 0..weights.size {
    if weights[a] < weights[b] { result[a] <= result[b] }
  }

  (each, odd) = (cost.units / weights.size, cost.units % weights.size)
  var amounts = List.filled(weights.size, Money.units(each))

  // This doesn't sort, since the store's rules can't be proved to return if they reach a sort.
  var waiting = copy weights  // It's 0 for those who have had their cent.
  for done in 0..odd {
    invariant amounts.sum(amount => amount.units) == each * weights.size + done
    invariant every at in 0..weights.size {
      if waiting[at] == 0 {
        amounts[at].units == each + 1
      } else {
        amounts[at].units == each and waiting[at] == weights[at]
      }
    }

    // Whoever has had a cent is no lighter than anyone who's still waiting.
    invariant every a in 0..weights.size, b in 0..weights.size {
      waiting[a] != 0 or waiting[b] <= weights[a]
    }

    heaviest = waiting.find_max_by(weight => weight) else panic("there's a weight")
    amounts[heaviest] = Money.units(each + 1)
    waiting[heaviest] = 0
  }

  amounts
}
