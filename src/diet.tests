test "a need is the same however it's typed" {
  label = each("gluten-free", "Gluten Free", " GLUTEN_FREE ", "gluten - free")
  expect Need(label) == Need("gluten-free")
  expect "{Need(label)}" == "gluten-free"
}

test "a blank need isn't read" { expect Need.read(each("", "  ", "-")) is none }

test "a need isn't met by a label that only resembles it" {
  expect not Need("nut-free").is_met_by([Need("peanut-free"), Need("nut"), Need("nut-fre")])
}

test "vegan food is vegetarian, and nothing else is inferred" {
  expect Need("vegetarian").is_met_by([Need("vegan")])
  expect not Need("vegan").is_met_by([Need("vegetarian")])
  expect not Need("dairy-free").is_met_by([Need("vegan")])
}
