// Finds everything that can get into an item, through recipes and shared oil.
import ./plant { Id, Plant }
import ./production { idle_products, is_made, unpaused_is_made, uses_fryer }

// Whether what's in `from` gets straight into `to`. Oil works both ways: a product leaves traces in
// its fryer, and takes up whatever is there. One that isn't being made does neither.
pub spec fn feeds(plant: Plant, from: Id, to: Id, with_oil: Bool) -> Bool {
  plant.recipe(to).has(from)
    or (with_oil and (uses_fryer(plant, from, to) or uses_fryer(plant, to, from)))
}

pub spec fn is_route(plant: Plant, route: [Id], from: Id, to: Id, with_oil: Bool) -> Bool {
  route.size > 0
    and route[0] == from
    and route[route.size - 1] == to
    and every at in 1..route.size { feeds(plant, route[at - 1], route[at], with_oil) }
}

pub spec fn reaches(plant: Plant, from: Id, to: Id, with_oil: Bool) -> Bool {
  any route: List<Id> { is_route(plant, route, from, to, with_oil) }
}

fn feeders(
  plant: Plant,
  to: Id,
  with_oil: Bool,
  fryers: Map<Id, List<Id>>,
  idle: Set<Id>,
) -> List<Id> {
  proved require if with_oil { has_fryers(plant, fryers) }
  proved require if with_oil {
    every id: Id { idle.has(id) == not is_made(plant, id) }
  }

  claim every from: Id { result.has(from) == feeds(plant, from, to, with_oil) }

  proof unpaused_is_made(plant, to)
  if not with_oil or idle.has(to) { return plant.recipe(to) }
  plant.recipe(to) + plant.fried_in(to).filter(id => not idle.has(id)) + (fryers.get(to) else [])
}

spec fn has_feeders(
  plant: Plant,
  to: Id,
  with_oil: Bool,
  routes: Map<Id, List<Id>>,
  avoided: [Id],
) -> Bool {
  every from: Id {
    if feeds(plant, from, to, with_oil) { routes.has(from) or avoided.has(from) }
  }
}

// Returns the target and everything that has a route to it, each with one of its shortest routes.
// No route goes through an item that's `avoided`.
pub fn upstream(plant: Plant, target: Id, with_oil: Bool, avoided: [Id] = []) -> Map<Id, List<Id>> {
  claim every id, route in result { is_route(plant, route, id, target, with_oil) }
  claim if avoided.is_empty() {
    every id: Id { result.has(id) == reaches(plant, id, target, with_oil) }
  }

  fryers: Map<Id, List<Id>> = if with_oil { fryers_by_product(plant) } else { Map() }
  idle: Set<Id> = if with_oil { idle_products(plant) } else { Set() }
  var routes = Map<Id, List<Id>>()
  routes[target] = [target]
  var found: List<Id> = [target]
  var done = 0
  while done < found.size {
    invariant every id: Id { routes.has(id) == found.has(id) }
    invariant every at in 0..done { has_feeders(plant, found[at], with_oil, routes, avoided) }

    to = found[done]
    direct = feeders(plant, to, with_oil, fryers, idle)
    for tried, from in direct {
      invariant done < found.size and found[done] == to
      invariant every id: Id { routes.has(id) == found.has(id) }
      invariant every at in 0..done { has_feeders(plant, found[at], with_oil, routes, avoided) }
      invariant every id in direct[..tried] { routes.has(id) or avoided.has(id) }

      if routes.has(from) or avoided.has(from) { continue }
      routes[from] = [from] + routes[to]
      found.push(from)
    }

    done += 1
  }

  if avoided.is_empty() {
    prove every id: Id, route: List<Id> {
      if is_route(plant, route, id, target, with_oil) { routes.has(id) }
    } by {
      route_stays_inside(plant, routes, route, id, target, with_oil)
    }
  }

  routes
}

// If some items include all that feeds any of them, they include every route to any of them.
proof fn route_stays_inside(
  plant: Plant,
  routes: Map<Id, List<Id>>,
  route: [Id],
  from: Id,
  to: Id,
  with_oil: Bool,
) {
  require every id, _ in routes { has_feeders(plant, id, with_oil, routes, []) }
  claim if routes.has(to) and is_route(plant, route, from, to, with_oil) { routes.has(from) }

  if route.size > 1 {
    route_stays_inside(plant, routes, route[1..], route[1], to, with_oil)
  }
}

spec fn has_fryers(plant: Plant, by_product: Map<Id, List<Id>>) -> Bool {
  every product: Id, fryer: Id {
    is_listed(by_product, product, fryer) == plant.fried_in(fryer).has(product)
  }
}

spec fn is_listed(by_product: Map<Id, List<Id>>, product: Id, fryer: Id) -> Bool {
  by_product.get(product) is some(fryers) and fryers.has(fryer)
}

// Tracing needs the fryers of every item that it meets, so they're all found in one pass.
fn fryers_by_product(plant: Plant) -> Map<Id, List<Id>> {
  claim has_fryers(plant, result)

  var found = Map<Id, List<Id>>()
  for id, item in plant.items {
    invariant every product: Id, fryer: Id {
      is_listed(found, product, fryer)
        == (not _rest.has(fryer) and plant.fried_in(fryer).has(product))
    }

    :fryer(products) = item.body else continue
    list_fryer(edit found, id, products)
  }

  found
}

fn list_fryer(edit by_product: Map<Id, List<Id>>, added: Id, products: [Id]) {
  claim every product: Id, fryer: Id {
    is_listed(by_product, product, fryer)
      == (is_listed(old by_product, product, fryer) or (fryer == added and products.has(product)))
  }

  for product in products { by_product.get_or_insert(product, []).push(added) }
}
