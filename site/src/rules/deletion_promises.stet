// What deleting an item must never do to the others' routes, proved for every plant.
import ./item_edits { delete_item }
import ./plant { Id, Plant }
import ./production { is_made, unpaused_is_made }
import ./review { is_marked }
import ./statement { Mark }
import ./trace { is_route }

fn without(plant: Plant, removed: Id) -> Plant {
  var rest = plant
  delete_item(edit rest, removed)
  rest
}

// Deleting an item loses no allergen that had a way to the product without it, unless a paused
// product on that way was made only for that item, and so stops using its fryers.
pub proof fn deleting_keeps_other_routes(
  plant: Plant,
  removed: Id,
  source: Id,
  mark: Mark,
  route: [Id],
  product: Id,
  with_oil: Bool,
) {
  require without(plant, removed) returns _
  require is_marked(plant, source, mark)
  require is_route(plant, route, source, product, with_oil) and not route.has(removed)
  require if with_oil {
    every id in route {
      not plant.is_paused(id) or is_made(without(plant, removed), id)
    }
  }

  claim is_marked(without(plant, removed), source, mark)
  claim is_route(without(plant, removed), route, source, product, with_oil)

  rest = without(plant, removed)
  prove every holder: Id, member: Id {
    if holder != removed and member != removed {
      (if plant.recipe(holder).has(member) { rest.recipe(holder).has(member) })
        and (if plant.fried_in(holder).has(member) { rest.fried_in(holder).has(member) })
    }
  }

  prove every id in route { rest.is_paused(id) == plant.is_paused(id) }
  prove every id in route { not with_oil or is_made(rest, id) } by { unpaused_is_made(rest, id) }
}
