// What the claims in pricing.stet mean. None of this runs.
part of pricing

spec fn Price.chargeable_grams(self, load: Cargo) -> Int {
  by_volume = load.volume_m3.units * @kg_per_m3
  if by_volume > load.weight_kg.units { by_volume } else { load.weight_kg.units }
}

// The most is the largest volume at the largest factor.
spec fn are_chargeable(weights: [Int]) -> Bool {
  every grams in weights { 0 < grams <= 100_000_000_000 }
}

// The cost is enough for that many shipments to each pay the minimum.
pub spec fn Price.covers_minimums(self, count: Int) -> Bool {
  @minimum.units * count <= @cost.units
}

// Says that `amount` is that load's share of the cost, apart from who gets an odd cent.
pub spec fn Price.is_fair(self, amount: Money, load: Cargo, loads: [Cargo]) -> Bool {
  opaque
  if @covers_minimums(loads.size) {
    @is_share(amount, @chargeable_grams(load), loads.map(each => @chargeable_grams(each)))
  } else {
    is_near(amount, @cost.units, loads.size)
  }
}

// It's exactly the minimum, or less than a cent from that weight's proportion of what's left.
spec fn Price.is_share(self, amount: Money, weight: Int, weights: [Int]) -> Bool {
  if @is_below_minimum(weight, weights) {
    amount == @minimum
  } else {
    is_near(amount, @shared_cents(weights) * weight, @shared_grams(weights))
  }
}

// The amount is less than a cent from `cents / divisor`.
spec fn is_near(amount: Money, cents: Int, divisor: Int) -> Bool {
  -divisor < amount.units * divisor - cents < divisor
}

// At the rate that's paid by those who aren't raised, that weight would pay less than the minimum.
spec fn Price.is_below_minimum(self, weight: Int, weights: [Int]) -> Bool {
  @shared_cents(weights) * weight < @minimum.units * @shared_grams(weights)
}

// What's left once those who are raised have paid, and the weight that it's divided among.
spec fn Price.shared_cents(self, weights: [Int]) -> Int {
  @cost.units - @minimum.units * @raised_count(weights)
}

spec fn Price.shared_grams(self, weights: [Int]) -> Int {
  weights.sum(weight => if @is_raised(weight, weights) { 0 } else { weight })
}

spec fn Price.raised_count(self, weights: [Int]) -> Int {
  weights.count(weight => @is_raised(weight, weights))
}

// This is the code's shortcut, and `raises_just_those_below` shows that it's right.
spec fn Price.is_raised(self, weight: Int, weights: [Int]) -> Bool {
  @minimum.units * sum_at_least(weight, weights) > @cost.units * weight
}

spec fn sum_at_least(least: Int, weights: [Int]) -> Int {
  weights.sum(weight => max(weight, least))
}

proof fn raises_just_those_below(price: Price, weight: Int, weights: [Int]) {
  require price.covers_minimums(weights.size)
  require weights.has(weight), every each in weights { each > 0 }

  claim price.is_raised(weight, weights) == price.is_below_minimum(weight, weights)

  (count, grams) = (price.raised_count(weights), price.shared_grams(weights))
  if price.is_raised(weight, weights) {
    // Just those up to the heaviest that's raised are, and even that one is below the minimum.
    heaviest = largest(weights.filter(each => price.is_raised(each, weights)))
    prove price.is_raised(heaviest, weights) and weight <= heaviest
    prove every each in weights { price.is_raised(each, weights) == (each <= heaviest) } by {
      if each <= heaviest { raises_lighter_too(price, each, heaviest, weights) }
    }

    sum_replacing(weights, each => price.is_raised(each, weights), heaviest)
    sum_same(
      weights,
      each => if price.is_raised(each, weights) { heaviest } else { each },
      each => max(each, heaviest),
    )
    prove price.is_below_minimum(heaviest, weights)
  } else {
    sum_replacing(weights, each => price.is_raised(each, weights), weight)
    prove sum_at_least(weight, weights) >= weight * count + grams
  }
}

proof fn heaviest_is_not_raised(price: Price, weights: [Int]) {
  require weights.size > 0, price.covers_minimums(weights.size), are_chargeable(weights)

  claim price.shared_grams(weights) > 0

  heaviest = largest(weights)
  sum_bounds(weights, each => max(each, heaviest), heaviest, heaviest)
  prove not price.is_raised(heaviest, weights)
}

spec fn largest(weights: [Int]) -> Int {
  claim weights.size == 0 or weights.has(result)
  claim every weight in weights { weight <= result }

  last = weights.last() else return 0
  if weights.size == 1 { last } else { max(largest(weights[..weights.size - 1]), last) }
}

proof fn sum_replacing(weights: [Int], is_replaced: fn(Int) -> Bool, new: Int) {
  claim weights.sum(each => if is_replaced(each) { new } else { each })
    == new * weights.count(each => is_replaced(each))
      + weights.sum(each => if is_replaced(each) { 0 } else { each })

  if weights.size > 0 { sum_replacing(weights[1..], is_replaced, new) }
}

proof fn raises_lighter_too(price: Price, light: Int, heavy: Int, weights: [Int]) {
  require 0 < light <= heavy, price.is_raised(heavy, weights)

  claim price.is_raised(light, weights)

  sum_le(weights, each => light * max(each, heavy), each => heavy * max(each, light))
}

proof fn raising_adds_up(amounts: [Money], shares: [Money], sharing: [Int], minimum: Int) {
  require amounts.size == sharing.size, shares.size == sharing.size
  require every at, weight in sharing {
    amounts[at].units == shares[at].units + if weight == 0 { minimum } else { 0 }
  }

  claim amounts.sum(amount => amount.units)
    == shares.sum(share => share.units) + minimum * sharing.count(weight => weight == 0)

  if sharing.size > 0 {
    raising_adds_up(amounts[1..], shares[1..], sharing[1..], minimum)
  }
}
