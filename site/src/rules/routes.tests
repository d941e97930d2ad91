import ./model { is_step }
import ./plants { add_read, tangled_plant, with_pauses }

// A slow model, which tries every way on from the last stop.
fn every_route(plant: Plant, stops: [Id], product: Id) -> List<List<Id>> {
  last = stops[stops.size - 1]
  if last == product { return [stops] }
  var found = List<List<Id>>()
  for next in plant.holders(last) + plant.fried_in(last) {
    if stops.has(next) or not is_step(plant, last, next, true) { continue }
    found.append(every_route(plant, stops + [next], product))
  }

  found
}

test "every route is listed once, shortest first" (links: List<(u8, u8)>, pauses: u8) {
  plant = with_pauses(tangled_plant(links), each(0, pauses))
  (salt, snack) = (3, 9)
  found = routes(plant, salt, snack, true, 1000)
  expect found.map(it => it.stops).sorted() == every_route(plant, [salt], snack).sorted()
  lengths = found.map(it => it.stops.size)
  expect lengths == lengths.sorted()
  expect found.count(it => it.way == :recipe) == routes(plant, salt, snack, false, 1000).size
}

test "thirty products that all share six fryers give their first routes at once" {
  var plant = Plant()
  salt = add_read(edit plant, "Salt")
  for number in 0..30 { _ = plant.add("Snack {number}", :product([salt])) }
  snacks = plant.ids(:product)
  for number in 0..6 { _ = plant.add("Fryer {number}", :fryer(snacks)) }
  expect routes(plant, salt, snacks[0], true, 3).map(it => it.way) == [:recipe, :oil, :oil]
}

test "no route by recipes is left out for one through oil" (links: List<(u8, u8)>, pauses: u8) {
  plant = with_pauses(tangled_plant(links), each(0, pauses))
  (salt, snack, limit) = (3, 9, each(2, 4))
  all = every_route(plant, [salt], snack)
  deliberate = all.filter(stops => not stops.any(id => plant.kind(id) == :fryer))
  listed = recipes_first(plant, salt, snack, limit)
  expect Set.of(listed.map(it => it.stops)).size == min(limit, all.size)
  for at, route in listed {
    expect all.has(route.stops)
    expect (route.way == :recipe) == deliberate.has(route.stops)
    expect (route.way == :recipe) == (at < deliberate.size)
  }
}

test "no route goes between an idle product and its fryer, either way" {
  var plant = Plant()
  salt = add_read(edit plant, "Salt")
  chips = plant.add("Chips", :product([salt]))
  puffs = plant.add("Puffs", :product([salt]))
  mix = plant.add("Mix", :product([chips, puffs]))
  _ = plant.add("Fryer", :fryer([chips, puffs]))
  for id in [puffs, mix] { plant.set_paused(id, true) }
  expect routes(plant, salt, mix, true, 9).map(it => it.stops).sorted()
    == [[salt, chips, mix], [salt, puffs, mix]]
}
