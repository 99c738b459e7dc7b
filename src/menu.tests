import ./samples { dish, needs }

test "a dish has to suit every one of a guest's needs" {
  squash = dish("Squash", :main, suits: "vegan gluten-free")
  expect squash.is_edible_with([])
  expect squash.is_edible_with(needs("vegetarian gluten-free"))
  expect not squash.is_edible_with(needs("vegan nut-free"))
}

test "a dish with no labels is only for guests with no needs" {
  expect dish("Turkey", :main).is_edible_with([])
  expect not dish("Turkey", :main).is_edible_with(needs("gluten-free"))
}
