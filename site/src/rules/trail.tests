import ./model { is_made, steps_from }
import ./plants { tangled_plant, with_pauses }

const whey = 1
const flavoring = 2

fn expected_signs(plant: Plant, id: Id) -> List<Sign> {
  if not is_made(plant, id) { return [] }
  ways = [(whey, Sign.contains, Sign.oil), (flavoring, Sign.may_contain, Sign.may_oil)]
  ways
    .filter(it => steps_from(plant, it.0, true).has(id))
    .map(((source, deliberate, contact)) => if steps_from(plant, source, false).has(id) {
      deliberate
    } else {
      contact
    })
}

test "the map has every sign of every item, and no strand is weakened" (
  links: List<(u8, u8)>,
  pauses: u8,
) {
  plant = with_pauses(tangled_plant(links), each(0, pauses))
  trail = trail_of(plant, :milk)
  for id, _ in plant.items {
    signs: List<Sign> = trail.signs.get(id) else []
    expect signs == expected_signs(plant, id)
  }

  for link in trail.links {
    if plant.recipe(link.to).has(link.from) {
      expect link.strands == expected_signs(plant, link.from)
    } else {
      is_definite = steps_from(plant, whey, true).has(link.from)
      expect link.strands == [if is_definite { :oil } else { :may_oil }]
    }
  }
}
