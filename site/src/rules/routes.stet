// Lists the routes from an ingredient to a product.
import ./plant { Id, Plant }
import ./production { idle_products }
import ./review { Way }
import ./trace { upstream }

pub data Route { stops: List<Id>, way: Way }

// Returns up to `limit` routes, so that no deliberate one is left out for one through oil.
pub fn recipes_first(plant: Plant, source: Id, product: Id, limit: Size) -> List<Route> {
  var found = routes(plant, source, product, false, limit)
  found.append(routes(plant, source, product, true, limit).filter(it => it.way == :oil))
  found.truncate(limit)
  found
}

// Returns the routes that pass no item twice, shortest first. Products that share several fryers
// can have millions, so it stops at `limit`.
fn routes(plant: Plant, source: Id, product: Id, with_oil: Bool, limit: Int) -> List<Route> {
  var found = List<Route>()
  var begun: List<Beginning> = [Beginning { stops: [source], shortest: 0 }]
  while found.size < limit and begun.pop() is some(best) {
    if best.stops.last() == product {
      found.push(Route { stops: best.stops, way: way_of(plant, best.stops) })
      continue
    }

    begun.append(continuations(plant, best.stops, product, with_oil))
    begun.sort_by(it => (-it.shortest, it.stops.size))
  }

  found
}

// The first stops of a route, and how many stops it has if it's finished by the shortest way.
data Beginning { stops: List<Id>, shortest: Int }

// Each of these can still get to the product, so no time is spent on dead ends.
fn continuations(plant: Plant, stops: [Id], product: Id, with_oil: Bool) -> List<Beginning> {
  last = stops[stops.size - 1]
  onward = upstream(plant, product, with_oil, avoided: stops)
  next_stops(plant, last).filter_map(next => {
    Beginning { stops: stops + [next], shortest: stops.size + (try onward.get(next)).size }
  })
}

// An idle product neither goes into a fryer nor takes anything from one.
fn next_stops(plant: Plant, last: Id) -> List<Id> {
  idle = idle_products(plant)
  if idle.has(last) {
    return plant.holders(last).filter(id => plant.kind(id) != :fryer)
  }

  plant.holders(last) + plant.fried_in(last).filter(id => not idle.has(id))
}

fn way_of(plant: Plant, stops: [Id]) -> Way {
  if stops.any(id => plant.kind(id) == :fryer) { :oil } else { :recipe }
}
