import ./sample { declaring }
import ./saves { plant_from_backup, plant_from_save }

const salt = 1
const rub = 2
const chips = 3
const mix = 4
const fryer = 5

fn small_plant() -> Plant {
  var plant = Plant()
  _ = plant.add_ingredient("Salt", "Saltworks", "Sea salt")
  _ = plant.add("Rub", :seasoning([salt]))
  _ = plant.add("Chips", :product([salt, rub]))
  _ = plant.add("Mix", :product([chips]))
  _ = plant.add("Fryer", :fryer([chips]))
  plant
}

test "each kind is offered only what it can hold, and never what it's a part of" {
  plant = small_plant()
  expect plant.possible_members(salt) == []
  expect plant.possible_members(rub) == [salt]
  expect plant.possible_members(chips) == [salt, rub]
  expect plant.possible_members(mix) == [salt, rub, chips]
  expect plant.possible_members(fryer) == [chips, mix]
}

test "a removed item leaves its recipes and fryers, and its id isn't used again" {
  var plant = small_plant()
  plant.remove(chips)
  expect plant.ids(:product) == [mix]
  expect plant.recipe(mix).is_empty() and plant.fried_in(fryer).is_empty()
  plant.remove(fryer)
  expect plant.add("Kettle", :fryer([])) == 6
}

test "a name is found whatever its case" {
  expect small_plant().find_named("CHIPS") == chips
  expect small_plant().find_named("Chip") is none
}

test "a plant reads back, unless a recipe is circular, repeats a part or has a wrong one" {
  var plant = small_plant()
  expect plant_from_save(json.encode(plant)) == plant
  plant.set_members(chips, [salt, each(mix, chips, salt, fryer, 99)])
  expect plant_from_save(json.encode(plant)) is none
}

test "a label that declares nothing is saved, and isn't the same as no label" {
  var plant = small_plant()
  plant.set_label(chips, declaring())
  plant.set_label(mix, declaring(contains: [:milk], may_contain: [:soy]))
  expect plant_from_backup(json.encode(plant)) == plant
  plant.remove_label(mix)
  expect plant.labels.keys() == [chips]
}

test "a deleted product takes its label with it, and no other" {
  var plant = small_plant()
  for id in [chips, mix] { plant.set_label(id, declaring()) }
  plant.remove(chips)
  expect plant.labels.keys() == [mix]
}

test "only a product can have a label, even in a save that was edited by hand" {
  var plant = small_plant()
  id = each(salt, rub, fryer, 6)
  plant.set_label(id, declaring())
  expect plant == small_plant()
  plant.set_label(chips, declaring())
  saved = json.encode(plant)
  expect plant_from_save(saved.replace(`"labels":[[3,`, `"labels":[[` + "{id},")) is none
}

test "a pause is saved, and resuming leaves the plant as it was" {
  var plant = small_plant()
  expect not plant.is_paused(chips)
  plant.set_paused(chips, true)
  expect plant.items.keys().filter(id => plant.is_paused(id)) == [chips]
  expect plant_from_backup(json.encode(plant)) == plant
  plant.set_paused(chips, false)
  expect json.encode(plant) == json.encode(small_plant())
}

test "a product stays paused through changes to its name, its recipe and its label" {
  var plant = small_plant()
  plant.set_paused(chips, true)
  plant.rename(chips, "Crisps")
  plant.remove_member(chips, salt)
  plant.add_member(chips, salt)
  plant.remove(rub)
  plant.set_label(chips, declaring())
  expect plant.items[chips] == Item { name: "Crisps", body: :product([salt]), is_paused: true }
}

test "only a product can be paused, even in a save that was edited by hand" {
  var plant = small_plant()
  plant.set_paused(each(salt, rub, fryer, 6), true)
  expect plant == small_plant()
  plant.set_paused(mix, true)
  expect plant_from_save(json.encode(plant).replace(`"product":[3]`, `"fryer":[3]`)) is none
}
