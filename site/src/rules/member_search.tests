test "a whole name is offered first, and Enter adds nothing once it's a member's" {
  var plant = Plant()
  rub = plant.add("Rub", :seasoning([]))
  for name in ["Oat milk", "Milk", "Salt", "Coconut milk"] {
    _ = plant.add_ingredient(name, "", name)
  }

  offered = offered_members(plant, rub, " milk")
  expect plant.names(offered) == ["Milk", "Coconut milk", "Oat milk"]
  expect enter_adds_first(plant, rub, " milk")

  plant.add_member(rub, offered[0])
  expect plant.names(offered_members(plant, rub, " milk")) == ["Coconut milk", "Oat milk"]
  expect not enter_adds_first(plant, rub, " milk") and enter_adds_first(plant, rub, "mil")
}
