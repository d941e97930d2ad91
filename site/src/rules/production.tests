import ./model
import ./plants { generated_plant, with_pauses }

test "a paused product is made for as long as anything above it is, however far up" {
  var plant = Plant()
  plain = plant.add("Plain", :product([]))
  seasoned = plant.add("Seasoned", :product([plain]))
  mix = plant.add("Mix", :product([seasoned]))
  tub = plant.add("Tub", :product([plain]))
  for id in [plain, seasoned, tub] { plant.set_paused(id, true) }
  expect idle_products(plant) == Set.of([tub])
  plant.set_paused(mix, true)
  expect idle_products(plant) == Set.of([plain, seasoned, mix, tub])
  plant.set_paused(tub, false)
  expect idle_products(plant) == Set.of([seasoned, mix])
}

test "the idle products are as the model says" (seed: Int, pauses: u8) {
  plant = with_pauses(generated_plant(seed, products: 8), pauses)
  expect idle_products(plant)
    == Set.of(plant.items.keys().filter(id => not model.is_made(plant, id)))
}
