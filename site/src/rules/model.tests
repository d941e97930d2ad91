// A slow model of all that's said about a generated plant. It's written from README.md, and calls
// none of the code that splits words, suggests, traces or reviews.
import ./allergens { Allergen }
import ./plant { Id, Plant }
import ./plants { Mention, mentions }
import ./statement { Mark }

// Spreads an item forward, and says how many steps it takes to each item that it gets into.
pub fn steps_from(plant: Plant, source: Id, with_oil: Bool) -> Map<Id, Int> {
  var steps = Map<Id, Int>()
  var latest: List<Id> = [source]
  for count in 0..plant.items.size {
    for id in latest { steps[id] = count }
    latest = plant.items.keys()
      .filter(to => not steps.has(to) and latest.any(from => is_step(plant, from, to, with_oil)))
    if latest.is_empty() { break }
  }

  steps
}

pub fn is_made(plant: Plant, id: Id) -> Bool {
  not plant.items[id].is_paused
    or plant.items.any(
      (whole, item) => item.body is :product(parts) and parts.has(id) and is_made(plant, whole)
    )
}

pub fn is_step(plant: Plant, from: Id, to: Id, with_oil: Bool) -> Bool {
  if plant.items[from].body is :fryer(products) {
    return with_oil and products.has(to) and is_made(plant, to)
  }

  match plant.items[to].body {
    :ingredient(_) => false
    :seasoning(parts) | :product(parts) => parts.has(from)
    :fryer(products) => with_oil and products.has(from) and is_made(plant, from)
  }
}

// What the phrase should be marked with, and whether as definite.
fn meanings(plant: Plant, mention: Mention) -> List<(Allergen, Bool)> {
  var found = mention.usual.map(allergen => (allergen, not mention.is_hedged))
  for id, _ in plant.items {
    statement = plant.statement(id) else continue
    for other in mentions(statement.text).filter(it => it.phrase == mention.phrase) {
      for mark in statement.marks.filter(it => it.span == other.span) {
        is_alike = other.is_hedged == mention.is_hedged
        found.push(
          (
            mark.allergen,
            if is_alike { mark.certainty == :definite } else { not mention.is_hedged },
          )
        )
      }
    }
  }

  found
}

pub fn suggested(plant: Plant, id: Id) -> Set<Mark> {
  statement = plant.statement(id) else return Set()
  var open = Set<Mark>()
  for mention in mentions(statement.text) {
    meant = meanings(plant, mention)
    for (allergen, _) in meant {
      definite = Mark { span: mention.span, allergen, certainty: :definite }
      possible = Mark { ..definite, certainty: :possible }
      if statement.marks.has(definite) { continue }
      if meant.has((allergen, true)) and not statement.dismissed.has(definite) {
        open.add(definite)
      } else if meant.has((allergen, false)) {
        if not (statement.marks + statement.dismissed).has(possible) { open.add(possible) }
      }
    }
  }

  open
}

pub fn badge(plant: Plant, id: Id) -> Text {
  statement = plant.statement(id) else panic("it's an ingredient")
  if not statement.is_read { return "Unread" }
  if suggested(plant, id).is_empty() { "Read" } else { "Check again" }
}

pub data Cited { source: Id, mark: Mark, by_oil: Bool }

// The words for it in the table, and in the CSV.
pub fn Cited.sign(self) -> (Text, Text) {
  match (@mark.certainty, @by_oil) {
    (:definite, false) => ("Contains", "Contains")
    (:definite, true) => ("Oil", "Contact through shared oil")
    (:possible, false) => ("May", "May contain")
    (:possible, true) => ("Oil?", "Possible contact through shared oil")
  }
}

pub data Review { cited: List<Cited> = [], gaps: List<Id> = [] }

pub fn reviews(plant: Plant) -> Map<Id, Review> {
  var found =
    Map.of(plant.ids(:product).filter(id => not plant.items[id].is_paused), id => (id, Review {}))
  for source, item in plant.items {
    (by_recipe, by_any_way) = (steps_from(plant, source, false), steps_from(plant, source, true))
    is_gap = match item.body {
      :ingredient(_) => badge(plant, source) != "Read"
      :seasoning(parts) | :product(parts) => parts.is_empty()
      :fryer(_) => false
    }

    for product, edit review in found {
      if not by_any_way.has(product) { continue }
      if is_gap { review.gaps.push(source) }
      for mark in (plant.statement(source) else continue).marks {
        review.cited.push(Cited { source, mark, by_oil: not by_recipe.has(product) })
      }
    }
  }

  found
}

pub fn Review.status(self) -> Text {
  if not @gaps.is_empty() { return "Review incomplete" }
  if @cited.is_empty() { "Clear of all 14" } else { "Allergens found" }
}

pub fn Review.entry(self, allergen: Allergen) -> Text {
  signs = @cited.filter(it => it.mark.allergen == allergen).map(it => it.sign().0)
  if signs.is_empty() {
    return if @gaps.is_empty() { "Clear" } else { "?" }
  }

  ["Contains", "Oil", "May", "Oil?"].filter(sign => signs.has(sign)).join(" ")
}
