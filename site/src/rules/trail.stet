// Everything that one allergen touches, as a graph that can be drawn from left to right.
import ./allergens { Allergen }
import ./plant { Id, Plant }
import ./production { idle_products }
import ./review { Finding, Sign, review }

// A link has a strand for each way in which the allergen travels along it.
pub data Link { from: Id, to: Id, strands: List<Sign> }

// The links have no cycle.
pub data Trail { signs: Map<Id, List<Sign>> = Map(), links: List<Link> = [] }

// A paused product that's still made stays on it, since the trail would break off without it.
pub fn trail_of(plant: Plant, allergen: Allergen) -> Trail {
  idle = idle_products(plant)
  var trail = Trail {}
  var distances = Map<Id, (Int, Int)>()
  for id, _ in plant.items {
    if idle.has(id) { continue }
    reviewed = review(plant, id, Set())
    findings = reviewed.findings.filter(it => it.mark.allergen == allergen)
    distances[id] = findings.map(it => distance(plant, it)).min() else continue
    trail.signs[id] = reviewed.signs(allergen)
  }

  for to, _ in distances {
    for from in plant.recipe(to) {
      if trail.signs.get(from) is some(strands) { trail.links.push(Link { from, to, strands }) }
    }
  }

  for fryer, fryers_distance in distances {
    for product in plant.fried_in(fryer) {
      if idle.has(product) { continue }
      if distances[product] < fryers_distance {
        trail.add_oil(product, fryer)
      } else {
        trail.add_oil(fryer, product)
      }
    }
  }

  trail
}

// Oil is drawn as flowing away from the definite marks if there are any, one fryer at a time.
fn distance(plant: Plant, finding: Finding) -> (Int, Int) {
  (Int(finding.mark.certainty), finding.route.count(id => plant.kind(id) == :fryer))
}

// Oil really goes both ways, so a link that would close a loop can be turned round.
fn Trail.add_oil(edit self, from: Id, to: Id) {
  is_definite = @signs[from].any(sign => sign is :contains | :oil)
  strands: List<Sign> = [if is_definite { :oil } else { :may_oil }]
  @links.push(
    if @leads(to, from) { Link { from: to, to: from, strands } } else { Link { from, to, strands } }
  )
}

fn Trail.leads(self, from: Id, to: Id) -> Bool {
  var seen = Set.of([from])
  var waiting: List<Id> = [from]
  while waiting.pop() is some(id) {
    for link in @links {
      if link.from != id or seen.has(link.to) { continue }
      seen.add(link.to)
      waiting.push(link.to)
    }
  }

  seen.has(to)
}
