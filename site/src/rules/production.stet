// Which products are being made, and so use their fryers.
import ./plant { Id, Plant }

// A paused product is idle, unless something that's being made has it in its recipe. A mix carries
// the oil that its parts were fried in, whether or not they're also sold by themselves.
pub fn idle_products(plant: Plant) -> Set<Id> {
  claim every id: Id { result.has(id) == not is_made(plant, id) }

  var idle = Set<Id>()
  for id, item in plant.items {
    invariant every it: Id { idle.has(it) == (not _rest.has(it) and plant.is_paused(it)) }

    if item.is_paused { idle.add(id) }
  }

  prove every id: Id { idle.has(id) or is_made(plant, id) } by { unpaused_is_made(plant, id) }
  if idle.is_empty() { return idle }
  var waiting = plant.items.keys().filter(id => not idle.has(id))
  while waiting.pop() is some(made) {
    invariant is_sound(plant, idle, waiting)
    invariant every id: Id { waiting.has(id) or has_no_idle_part(plant, idle, id) }

    for tried, part in plant.recipe(made) {
      invariant is_sound(plant, idle, waiting) and not idle.has(made)
      invariant every id: Id {
        id == made or waiting.has(id) or has_no_idle_part(plant, idle, id)
      }

      invariant every id in plant.recipe(made)[..tried] { not idle.has(id) }

      proof a_part_is_made(plant, part, made)
      if idle.swap_remove(part) { waiting.push(part) }
    }
  }

  prove every id: Id, chain: Chain {
    if is_made_by(plant, id, chain.ids) { not idle.has(id) }
  } by {
    no_chain_is_idle(plant, idle, id, chain.ids)
  }

  idle
}

// Whether it goes by recipes into something that isn't paused, or isn't paused itself.
pub spec fn is_made(plant: Plant, id: Id) -> Bool {
  any chain: Chain { is_made_by(plant, id, chain.ids) }
}

// Unlike a list in code, this has no limit on its length, so a proof can always add to it.
pub spec data Chain { ids: List<Id> }

pub spec fn is_made_by(plant: Plant, id: Id, chain: [Id]) -> Bool {
  chain.size > 0
    and chain[0] == id
    and not plant.is_paused(chain[chain.size - 1])
    and every at in 1..chain.size { plant.recipe(chain[at]).has(chain[at - 1]) }
}

pub spec fn uses_fryer(plant: Plant, product: Id, fryer: Id) -> Bool {
  plant.fried_in(fryer).has(product) and is_made(plant, product)
}

// Only what's paused is idle, all the rest is made, and so is what's waiting to be looked into.
spec fn is_sound(plant: Plant, idle: Set<Id>, waiting: [Id]) -> Bool {
  (every id: Id {
    if idle.has(id) { plant.is_paused(id) } else { is_made(plant, id) }
  }) and every id in waiting { not idle.has(id) }
}

spec fn has_no_idle_part(plant: Plant, idle: Set<Id>, whole: Id) -> Bool {
  idle.has(whole) or every part in plant.recipe(whole) { not idle.has(part) }
}

pub proof fn unpaused_is_made(plant: Plant, id: Id) {
  claim plant.is_paused(id) or is_made(plant, id)

  a_chain_shows_it(plant, id, Chain { ids: [id] })
}

pub proof fn a_part_is_made(plant: Plant, part: Id, whole: Id) {
  claim if plant.recipe(whole).has(part) and is_made(plant, whole) { is_made(plant, part) }

  prove every chain: Chain {
    if plant.recipe(whole).has(part) and is_made_by(plant, whole, chain.ids) {
      is_made(plant, part)
    }
  } by {
    a_chain_shows_it(plant, part, Chain { ids: [part] + chain.ids })
  }
}

pub proof fn a_chain_shows_it(plant: Plant, id: Id, chain: Chain) {
  claim if is_made_by(plant, id, chain.ids) { is_made(plant, id) }
}

proof fn no_chain_is_idle(plant: Plant, idle: Set<Id>, id: Id, chain: [Id]) {
  require every it in idle { plant.is_paused(it) }
  require every whole: Id { has_no_idle_part(plant, idle, whole) }
  claim if is_made_by(plant, id, chain) { not idle.has(id) }

  if chain.size > 1 { no_chain_is_idle(plant, idle, chain[1], chain[1..]) }
}
