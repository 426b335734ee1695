import ./cargo { PositiveWeight, Volume, Weight }
import ./model

fn load_of(weight_kg: Weight, volume_m3: Volume) -> Cargo { Cargo { weight_kg, volume_m3 } }
fn ocean(cost: Cost) -> Price { Price { cost, kg_per_m3: 1_000 } }

test "dense cargo is charged by its weight, and bulky cargo by its volume" {
  expect ocean(1).chargeable_weight(load_of(1_200, 1)) == 1_200
  expect ocean(1).chargeable_weight(load_of(300, 2.5)) == 2_500
  expect Price { cost: 1, kg_per_m3: 167 }.chargeable_weight(load_of(0.001, 0.003)) == 0.501
  expect ocean(1_000).divide([load_of(3_000, 1), load_of(10, 1)]) == [750, 250]
}

test "an odd cent goes to the share that was rounded down most, and then to the earliest" {
  (one, two) = (load_of(1_000, 1), load_of(2_000, 1))
  expect ocean(1).divide([one, two]) == [0.33, 0.67]
  expect ocean(100).divide([one, one, one]) == [33.34, 33.33, 33.33]
  expect ocean(0.01).divide([one, one, one]) == [0.01, 0, 0]
  expect ocean(0).divide([one, two]) == [0, 0] and ocean(5).divide([]) == []
}

test "the largest cost divides among the largest and smallest loads" {
  (most, least) = (load_of(1_000_000, 10_000), load_of(0.001, 0.001))
  price = Price { cost: 1_000_000_000, kg_per_m3: 10_000 }
  expect price.divide([most, least]) == [999_999_900, 100]
}

// Divides among dense loads of so many kilograms.
fn shares(cost: Cost, minimum: Cost, weights: [Weight]) -> List<Money> {
  Price { cost, kg_per_m3: 1, minimum }.divide(weights.map(kg => load_of(kg, 0.001)))
}

test "a share that's below the minimum is raised, which may take others below it" {
  expect shares(1_000, 50, [10, 3_000, 1_000]) == [50, 712.50, 237.50]
  expect shares(1_000, 100, [100, 1_050, 8_850]) == [100, 100, 800]
  expect shares(1_000, 100, [7_790, 1_100, 1_010, 100]) == [700, 100, 100, 100]
  expect shares(1_000, 50, [10, 1_000, 1_000, 1_000]) == [50, 316.67, 316.67, 316.66]
  expect shares(1_000, 50, [10]) == [1_000] and shares(1_000, 50, []) == []

  // It goes by chargeable weight.
  price = Price { ..ocean(1_000), minimum: 50 }
  expect price.divide([load_of(10, 1), load_of(20, 0.01)]) == [950, 50]
}

test "a share is compared with the minimum before it's rounded" {
  // The first share is 9.9 cents in both. With no minimum it rounds up to 10, but raising it to 10
  // takes a little from the others, which changes who gets the odd cent.
  expect shares(1, 0, [9_900, 20_545, 69_555]) == [0.10, 0.20, 0.70]
  expect shares(1, 0.10, [9_900, 20_545, 69_555]) == [0.10, 0.21, 0.69]
}

test "a cost that's too low for the minimums is divided equally, with odd cents to the heaviest" {
  weights: List<Weight> = [10, 3_000, 1_000]
  expect shares(150.01, 50, weights) == [50, 50.01, 50]
  expect shares(150, 50, weights) == [50, 50, 50]
  expect shares(149.99, 50, weights) == [49.99, 50, 50]
  expect shares(100, 50, weights) == [33.33, 33.34, 33.33]
  expect shares(0, 50, weights) == [0, 0, 0]
  expect shares(0.02, 50, [1, 2, 2, 2]) == [0, 0.01, 0.01, 0]
  expect shares(10, 1_000_000_000, [1]) == [10]
}

test "the largest minimums work among the largest and smallest loads" {
  (most, least) = (load_of(1_000_000, 10_000), load_of(0.001, 0.001))
  loads = List.filled(199, most) + [least]
  price = Price { cost: 1_000_000_000, kg_per_m3: 10_000, minimum: each(5_000_000, 1_000_000_000) }
  expect price.divide(loads) == List.filled(200, Money(5_000_000))
}

fn check_against_model(cost: Cost, minimum: Cost, weights: [Weight]) {
  amounts = shares(cost, minimum, weights)
  expect amounts.map(amount => amount.units)
    == model.divide(cost.units, minimum.units, weights.map(kg => i128(kg.units)))

  // Whatever the model says, nobody pays less than someone lighter.
  by_weight = List.filled_by(weights.size, at => (weights[at], amounts[at])).sorted()
  expect by_weight.map(((_, amount)) => amount).is_sorted()
}

test "every small division agrees with the model, and is in order of weight" {
  set_time_limit(2m)
  for number in 0..5 * 5 * 5 * 5 {
    grams = [1, 5, 25, 125].map(place => [0, 1, 2, 3, 7][number / place % 5]).filter(g => g > 0)
    for cost in 0..=30 {
      for minimum in 0..=8 {
        check_against_model(
          Money.units(cost),
          Money.units(minimum),
          grams.map(g => Kilograms.units(g)),
        )
      }
    }
  }
}

type Percent = Int where 0 <= it <= 110

// A minimum that's near an equal share takes the most rounds.
test "any division agrees with the model, and is in order of weight" (
  cost: Cost,
  of_equal_share: Percent,
  weights: List<PositiveWeight>,
) {
  minimum = min(cost.units * of_equal_share / 100 / max(weights.size, 1), cost.units)
  check_against_model(cost, Money.units(minimum), weights.map(kg => kg))
}

test "a full container agrees with the model, and is in order of weight" {
  weights: List<Weight> = List.filled_by(200, at => Kilograms.units(1 + (at * 37 % 150).pow(4)))
  check_against_model(2_400.07, each(0, 0.01, 5, 11.99, 12, 12.01), weights)
}
