fn a_table() -> Segregation {
  Segregation {
    classes: Set.of(["acid", "base", "food", "fireworks"]),
    incompatible: Set.of([("acid", "base"), ("fireworks", "fireworks")]),
  }
}

test "an incompatible pair is refused in either order, whatever comes between" {
  expect a_table().allows([]) and a_table().allows(["acid", "food", "acid"])
  expect not a_table().allows(["acid", "food", "base"])
  expect not a_table().allows(["base", "food", "acid"])
}

test "a class that's paired with itself travels one shipment to a container" {
  expect a_table().allows(["fireworks", "food"])
  expect not a_table().allows(["fireworks", "food", "fireworks"])
}

expect not a_table().allows(["Acid"])
