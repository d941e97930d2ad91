// Compares each product's label with its review.
import ./allergens { Allergen, Certainty }
import ./label { Difference, Entries, Label, difference_between, needed_for }
import ./plant { Id, Plant }
import ./review { Review, Sign }

// In the order that products are listed.
pub table Verdict | label: Str {
  undeclared      | "Undeclared allergen"
  unconfirmed     | "Can't confirm yet"
  no_label        | "No label"
  over_declared   | "Over-declared"
  matches         | "Matches"
}

// All that's said of a product's label follows from these.
pub data Check { key product: Id, label: Label?, entries: Entries, gaps: List<Id> }

pub fn check_label(plant: Plant, product: Id, review: Review) -> Check {
  claim result.product == product and identical(result.label, plant.labels.get(product))
  claim result.gaps == review.gaps
  claim every allergen: Allergen { result.entries[allergen] == review.signs(allergen) }

  var entries = Map<Allergen, List<Sign>>()
  for allergen in Allergen.all { entries[allergen] = review.signs(allergen) }
  Check { product, label: plant.labels.get(product), entries, gaps: review.gaps }
}

// By their verdicts, and then as they were added.
pub fn check_labels(plant: Plant, reviews: Map<Id, Review>) -> List<Check> {
  claim every id, _ in reviews {
    any it in result { it.product == id }
  }

  claim every it in result {
    reviews.get(it.product) is some(review)
      and identical(it, check_label(plant, it.product, review))
  }

  reviews.map((id, review) => check_label(plant, id, review)).sorted_by(it => Int(it.verdict()))
}

pub fn Check.needed(self, allergen: Allergen) -> Certainty? { needed_for(@entries[allergen]) }

pub fn Check.declared(self, allergen: Allergen) -> Certainty? {
  (try @label).declared.get(allergen)
}

pub fn Check.difference(self, allergen: Allergen) -> Difference? {
  spec signs = @entries[allergen]
  spec is_definite = signs.has(:contains)
  spec is_found = is_definite or signs.has(:oil) or signs.has(:may_contain) or signs.has(:may_oil)
  spec declared = @label?.declared.get(allergen)
  claim (result == :missing) == (@label is not none and is_found and declared is none)
  claim (result == :too_weak) == (is_definite and declared == :possible)
  claim (result == :too_strong)
    == (@gaps.is_empty() and is_found and not is_definite and declared == :definite)
  claim (result == :not_needed) == (@gaps.is_empty() and not is_found and declared is not none)

  if @label is none { return none }
  found = try difference_between(@needed(allergen), @declared(allergen))

  // What's still unknown may turn out to need all that's declared.
  if found.is_undeclared or @gaps.is_empty() { found } else { none }
}

pub fn Check.verdict(self) -> Verdict {
  spec is_short = any it: Allergen { @difference(it) is some(:missing | :too_weak) }
  spec is_exact = every it: Allergen { @difference(it) is none }
  claim match result {
    :undeclared => is_short
    :unconfirmed => @label is not none and not is_short and not @gaps.is_empty()
    :no_label => @label is none
    :over_declared => @label is not none and @gaps.is_empty() and not is_short and not is_exact
    :matches => @label is not none and @gaps.is_empty() and is_exact
  }

  if @label is none { return :no_label }
  if Allergen.all.any(it => @difference(it) is some(found) and found.is_undeclared) {
    return :undeclared
  }

  if not @gaps.is_empty() { return :unconfirmed }
  if Allergen.all.any(it => @difference(it) is not none) { :over_declared } else { :matches }
}
