import ./model { is_made }
import ./plant { Plant }
import ./plants { add_read, tangled_plant, with_pauses }
import ./trail { trail_of }

test "every link runs rightward between its items, and no two items overlap" (
  links: List<(u8, u8)>,
  pauses: u8,
) {
  layout = lay_out(trail_of(with_pauses(tangled_plant(links), each(0, pauses)), :milk))
  for path in layout.paths {
    (from, to) = (layout.places[path.link.from], layout.places[path.link.to])
    expect from.column < to.column and path.middles.size == to.column - from.column + 1
    expect path.middles.first() == from.middle and path.middles.last() == to.middle
  }

  for id, place in layout.places {
    expect place.height / 2 <= place.middle <= layout.height - place.height / 2
    for other_id, other in layout.places {
      if id == other_id or place.column != other.column { continue }
      expect (place.middle - other.middle).abs() > (place.height + other.height) / 2
    }
  }
}

test "the map has one link for each place that an item on it goes" (
  links: List<(u8, u8)>,
  pauses: u8,
) {
  plant = with_pauses(tangled_plant(links), each(0, pauses))
  layout = lay_out(trail_of(plant, :milk))
  expected = layout.places.keys().flat_map(
    id => plant.holders(id)
      .filter(holder => is_made(plant, holder))
      .map(holder => [id, holder].sorted())
  )
  expect layout.paths.map(it => [it.link.from, it.link.to].sorted()).sorted() == expected.sorted()
}

test "the trail starts near the top, however many products share a fryer" {
  var plant = Plant()
  whey = add_read(edit plant, "Whey", marks: [(:milk, :definite)])
  _ = plant.add("Puffs", :product([whey]))
  for number in 0..20 { _ = plant.add("Snack {number}", :product([])) }
  _ = plant.add("Fryer", :fryer(plant.ids(:product)))
  expect lay_out(trail_of(plant, :milk)).places[whey].top() < 150
}
