// What the page says of the whole plant: which statements count as read, and each product's review.
import ./plant { Id, Plant }
import ./review { Review, review }
import ./suggestions { Suggestion }
import ./trace { reaches }

pub table Reading | label: Str {
  unread          | "Unread"
  doubted         | "Check again"
  done            | "Read"
}

// Returns none for anything but an ingredient.
pub fn reading_of(plant: Plant, id: Id, suggested: Map<Id, List<Suggestion>>) -> Reading? {
  if not (try plant.statement(id)).is_read { return :unread }
  if suggested.has(id) { :doubted } else { :done }
}

// Why an item holds a review back.
pub table GapCause | label: Str            | in_download: Str {
  unread           | Reading.unread.label  | "Still to be read"
  doubted          | Reading.doubted.label | "Still to be read"
  no_recipe        | "No recipe"           | "No recipe"
}

// This takes one of a review's gaps, so a statement that was read must have an open suggestion.
pub fn cause_of(plant: Plant, gap: Id) -> GapCause {
  statement = plant.statement(gap) else return :no_recipe
  if statement.is_read { :doubted } else { :unread }
}

pub fn review_products(plant: Plant, suggested: Map<Id, List<Suggestion>>) -> Map<Id, Review> {
  claim every id: Id {
    result.has(id) == (plant.kind(id) == :product and not plant.is_paused(id))
  }

  claim every id, it in result { it == review(plant, id, Set.of(suggested.keys())) }

  // The table and the badges agree on what's still to be read.
  claim every id, it in result {
    every source: Id {
      if reading_of(plant, source, suggested) is some(reading) {
        it.gaps.has(source) == (reading != :done and reaches(plant, source, id, true))
      }
    }
  }

  doubted = Set.of(suggested.keys())
  var reviews = Map<Id, Review>()
  for id in plant.unpaused_products() { reviews[id] = review(plant, id, doubted) }
  reviews
}
