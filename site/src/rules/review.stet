// Works out what the review table says about one product.
import json { Json }
import ./allergens { Allergen, Certainty }
import ./plant { Id, Plant }
import ./statement { Mark }
import ./trace { is_route, reaches, upstream }

// How an ingredient gets into a product: on purpose, or only by way of shared oil.
pub type Way = recipe | oil

// A marked phrase that reaches the product, and the most direct route that it takes.
pub data Finding { source: Id, mark: Mark, way: Way, route: List<Id> }

// What an entry in the table can show. It may show several at once, so none ever hides another.
pub table Sign | short: Str | label: Str {
  contains     | "Contains" | "Contains"
  oil          | "Oil"      | "Contact through shared oil"
  may_contain  | "May"      | "May contain"
  may_oil      | "Oil?"     | "Possible contact through shared oil"
  unknown      | "?"        | "Not known yet"
  clear        | "Clear"    | "Clear"
}

pub Sign is Json

pub table sign_for(way: Way, certainty: Certainty) -> Sign {
  :recipe | :definite => :contains
  :recipe | :possible => :may_contain
  :oil    | :definite => :oil
  :oil    | :possible => :may_oil
}

pub fn Finding.sign(self) -> Sign { sign_for(@way, @mark.certainty) }

// The gaps are the items that reach the product and can't be vouched for.
pub data Review { findings: List<Finding>, gaps: List<Id> }

pub fn Review.signs(self, allergen: Allergen) -> List<Sign> {
  claim every it in @findings {
    if it.mark.allergen == allergen { result.has(it.sign()) }
  }

  claim every sign in result {
    sign is :clear | :unknown
      or any it in @findings { it.mark.allergen == allergen and it.sign() == sign }
  }

  claim result.has(:clear)
    == (@gaps.is_empty() and every it in @findings { it.mark.allergen != allergen })

  found =
    Sign.all.filter(sign => @findings.any(it => it.mark.allergen == allergen and it.sign() == sign))
  if not found.is_empty() { return found }
  if @gaps.is_empty() { [:clear] } else { [:unknown] }
}

// The findings behind an entry, by their ingredient, with the strongest first.
pub fn Review.by_source(self, allergen: Allergen) -> Map<Id, List<Finding>> {
  var grouped = Map<Id, List<Finding>>()
  for finding in @findings
      .filter(it => it.mark.allergen == allergen)
      .sorted_by(it => Int(it.sign())) {
    grouped.get_or_insert(finding.source, []).push(finding)
  }

  grouped
}

// What's said of a product as a whole.
pub table Standing | label: Str {
  incomplete       | "Review incomplete"
  has_allergens    | "Allergens found"
  clear            | "Clear of all 14"
}

pub fn Review.standing(self) -> Standing {
  if not @gaps.is_empty() { return :incomplete }
  if @findings.is_empty() { :clear } else { :has_allergens }
}

pub spec fn is_marked(plant: Plant, source: Id, mark: Mark) -> Bool {
  plant.statement(source) is some(statement) and statement.marks.has(mark)
}

// `doubted` has the ingredients with suggestions that nobody has answered.
pub fn review(plant: Plant, product: Id, doubted: Set<Id>) -> Review {
  claim every it in result.findings {
    is_marked(plant, it.source, it.mark)
      and is_route(plant, it.route, it.source, product, it.way == :oil)
      and (it.way == :recipe) == reaches(plant, it.source, product, false)
  }

  claim every source: Id {
    every mark: Mark {
      if reaches(plant, source, product, true) and is_marked(plant, source, mark) {
        any it in result.findings { it.source == source and it.mark == mark }
      }
    }
  }

  claim every id: Id {
    result.gaps.has(id) == (reaches(plant, id, product, true) and is_gap(plant, id, doubted))
  }

  by_recipe = upstream(plant, product, false)
  by_any_way = upstream(plant, product, true)

  var findings = List<Finding>()
  for source, shortest in by_any_way {
    statement = plant.statement(source) else continue
    way: Way = if by_recipe.has(source) { :recipe } else { :oil }
    route = by_recipe.get(source) else shortest
    for mark in statement.marks { findings.push(Finding { source, mark, way, route }) }
  }

  Review { findings, gaps: by_any_way.keys().filter(id => is_gap(plant, id, doubted)) }
}

// An empty recipe is one that hasn't been entered yet, so it's no more known than unread words are.
fn is_gap(plant: Plant, id: Id, doubted: Set<Id>) -> Bool {
  if plant.statement(id) is some(statement) { return not statement.is_read or doubted.has(id) }
  plant.kind(id) != :fryer and plant.recipe(id).is_empty()
}
