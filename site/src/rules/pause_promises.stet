// What pausing must never do, proved for every plant.
import ./plant { Id, Plant }
import ./production { Chain, a_chain_shows_it, a_part_is_made, is_made, unpaused_is_made }
import ./statement { Mark, Statement }
import ./suggestions { is_called_for }
import ./trace { is_route, reaches }

fn with_pause(plant: Plant, product: Id, is_paused: Bool) -> Plant {
  var changed = plant
  changed.set_paused(product, is_paused)
  changed
}

// Every entry, verdict and approval is worked out from the plant, and so is the order of each list.
pub proof fn resuming_restores_the_plant(plant: Plant, product: Id) {
  require not plant.is_paused(product)
  claim identical(with_pause(with_pause(plant, product, true), product, false), plant)
}

// Nor does resuming. A statement has its marks, and a label its approval.
pub proof fn pausing_changes_nothing_entered(plant: Plant, product: Id, is_paused: Bool, id: Id) {
  spec after = with_pause(plant, product, is_paused)
  claim after.statement(id) == plant.statement(id)
  claim after.recipe(id) == plant.recipe(id) and after.fried_in(id) == plant.fried_in(id)
  claim identical(after.labels, plant.labels)
}

pub proof fn pausing_calls_for_the_same_marks(
  plant: Plant,
  product: Id,
  is_paused: Bool,
  statement: Statement,
  mark: Mark,
) {
  claim is_called_for(with_pause(plant, product, is_paused), statement, mark)
    == is_called_for(plant, statement, mark)
}

// Whatever is paused, nothing that's put in on purpose stops reaching its product.
pub proof fn pausing_hides_no_ingredient(
  plant: Plant,
  product: Id,
  is_paused: Bool,
  source: Id,
  to: Id,
) {
  claim reaches(with_pause(plant, product, is_paused), source, to, false)
    == reaches(plant, source, to, false)
}

spec fn is_in_something_unpaused(plant: Plant, id: Id) -> Bool {
  any whole: Id {
    not plant.is_paused(whole) and reaches(plant, id, whole, false)
  }
}

// Whatever is paused, oil still carries an allergen along any route whose products all end up in a
// pack. So a mix never loses the oil that its parts were fried in, and nor do their neighbors.
pub proof fn pausing_hides_no_oil_in_use(plant: Plant, route: [Id]) {
  require route.size > 0
  require every id in route {
    not plant.is_paused(id) or is_in_something_unpaused(plant, id)
  }

  require every at in 1..route.size {
    plant.recipe(route[at]).has(route[at - 1])
      or plant.fried_in(route[at]).has(route[at - 1])
      or plant.fried_in(route[at - 1]).has(route[at])
  }

  claim reaches(plant, route[0], route[route.size - 1], true)

  prove every id in route { is_made(plant, id) } by { what_is_packed_is_made(plant, id) }
}

// A product that isn't being made is on no route to one that's reviewed. So it puts nothing into
// oil, and doesn't link two fryers.
pub proof fn only_what_is_made_is_on_a_route(plant: Plant, route: [Id], source: Id, product: Id) {
  require is_route(plant, route, source, product, true) and not plant.is_paused(product)
  claim every id in route { is_made(plant, id) }

  unpaused_is_made(plant, source)
  if route.size > 1 {
    only_what_is_made_is_on_a_route(plant, route[1..], route[1], product)
    a_part_is_made(plant, source, route[1])
  }
}

proof fn what_is_packed_is_made(plant: Plant, id: Id) {
  claim if not plant.is_paused(id) or is_in_something_unpaused(plant, id) { is_made(plant, id) }

  unpaused_is_made(plant, id)
  prove every whole: Id, route: List<Id> {
    if not plant.is_paused(whole) and is_route(plant, route, id, whole, false) {
      is_made(plant, id)
    }
  } by {
    a_chain_shows_it(plant, id, Chain { ids: route })
  }
}
