import ./model { steps_from }
import ./plants { add_read, tangled_plant }

fn milk_signs(plant: Plant, product: Id) -> List<Sign> {
  review(plant, product, Set()).signs(:milk)
}

test "milk goes through a seasoning, two fryers and a mix" {
  var plant = Plant()
  whey = add_read(edit plant, "Whey", marks: [(:milk, :definite)])
  corn = add_read(edit plant, "Corn")
  dust = plant.add("Dust", :seasoning([whey]))
  puffs = plant.add("Puffs", :product([corn, dust]))
  twice_fried = plant.add("Twice fried", :product([corn]))
  chips = plant.add("Chips", :product([corn]))
  mix = plant.add("Mix", :product([chips]))
  baked = plant.add("Baked", :product([corn]))
  first = plant.add("First", :fryer([puffs, twice_fried]))
  second = plant.add("Second", :fryer([twice_fried, chips]))

  expect milk_signs(plant, puffs) == [:contains]
  expect milk_signs(plant, mix) == [:oil]
  expect milk_signs(plant, baked) == [:clear]
  expect review(plant, puffs, Set()).signs(:egg) == [:clear]
  expect review(plant, mix, Set()).findings[0].route
    == [whey, dust, puffs, first, twice_fried, second, chips, mix]
}

test "a product isn't clear with no recipe, an empty seasoning or a doubted ingredient" {
  var plant = Plant()
  corn = add_read(edit plant, "Corn")
  empty = plant.add("Empty", :product([]))
  rub = plant.add("Rub", :seasoning([]))
  rubbed = plant.add("Rubbed", :product([corn, rub]))
  plain = plant.add("Plain", :product([corn]))
  expect milk_signs(plant, each(empty, rubbed)) == [:unknown]
  expect review(plant, plain, Set.of([corn])).signs(:milk) == [:unknown]
}

test "the signs agree with a model that spreads each ingredient forward" (links: List<(u8, u8)>) {
  plant = tangled_plant(links)
  (whey, flavoring, unread) = (1, 2, 4)
  for product in plant.ids(:product) {
    var expected = List<Sign>()
    for (source, deliberate, contact) in [
      (whey, Sign.contains, Sign.oil),
      (flavoring, Sign.may_contain, Sign.may_oil),
    ] {
      if steps_from(plant, source, false).has(product) {
        expected.push(deliberate)
      } else if steps_from(plant, source, true).has(product) {
        expected.push(contact)
      }
    }

    if expected.is_empty() {
      expected.push(if steps_from(plant, unread, true).has(product) { :unknown } else { :clear })
    }

    expect milk_signs(plant, product) == expected
  }
}
