// Which products are being made, and so use their fryers.
import ./plant { Id, Plant }

// A paused product is idle, unless something that's being made has it in its recipe. A mix carries
// the oil that its parts were fried in, whether or not they're also sold by themselves.
pub fn idle_products(plant: Plant) -> Set<Id> {
  var idle = Set<Id>()
  for id, item in plant.items {
    if item.is_paused { idle.add(id) }
  }

  if idle.is_empty() { return idle }
  var waiting = plant.items.keys().filter(id => not idle.has(id))
  while waiting.pop() is some(made) {
    for part in plant.recipe(made) {
      if idle.swap_remove(part) { waiting.push(part) }
    }
  }

  idle
}

// Whether it goes by recipes into something that isn't paused, or isn't paused itself.
pub spec fn is_made(plant: Plant, id: Id) -> Bool {
  any chain: List<Id> { is_made_by(plant, id, chain) }
}

pub spec fn is_made_by(plant: Plant, id: Id, chain: [Id]) -> Bool {
  chain.size > 0
    and chain[0] == id
    and not plant.is_paused(chain[chain.size - 1])
    and every at in 1..chain.size { plant.recipe(chain[at]).has(chain[at - 1]) }
}

pub spec fn uses_fryer(plant: Plant, product: Id, fryer: Id) -> Bool {
  plant.fried_in(fryer).has(product) and is_made(plant, product)
}
