import ./cargo { Volume, Weight }

fn load_of(weight_kg: Weight, volume_m3: Volume) -> Cargo { Cargo { weight_kg, volume_m3 } }
fn ocean(cost: Cost) -> Price { Price { cost, kg_per_m3: 1_000 } }

test "dense cargo is charged by its weight, and bulky cargo by its volume" {
  expect ocean(1).chargeable_weight(load_of(1_200, 1)) == 1_200
  expect ocean(1).chargeable_weight(load_of(300, 2.5)) == 2_500
  expect Price { cost: 1, kg_per_m3: 167 }.chargeable_weight(load_of(0.001, 0.003)) == 0.501
  expect ocean(1_000).divide([load_of(3_000, 1), load_of(10, 1)]) == [750, 250]
}

test "an odd cent goes to the share that was rounded down most, and then to the earliest" {
  (one, two) = (load_of(1_000, 1), load_of(2_000, 1))
  expect ocean(1).divide([one, two]) == [0.33, 0.67]
  expect ocean(100).divide([one, one, one]) == [33.34, 33.33, 33.33]
  expect ocean(0.01).divide([one, one, one]) == [0.01, 0, 0]
  expect ocean(0).divide([one, two]) == [0, 0] and ocean(5).divide([]) == []
}

test "the largest cost divides among the largest and smallest loads" {
  (most, least) = (load_of(1_000_000, 10_000), load_of(0.001, 0.001))
  price = Price { cost: 1_000_000_000, kg_per_m3: 10_000 }
  expect price.divide([most, least]) == [999_999_900, 100]
}
