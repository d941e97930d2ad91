// Compares each product's label with its review.
import ./allergens { Allergen, Certainty }
import ./label { Difference, Entries, Label, difference_between, needed_for }
import ./plant { Id, Plant }
import ./review { Review, Sign }

// In the order that products are listed.
pub table Verdict | label: Str {
  undeclared      | "Undeclared allergen"
  unconfirmed     | "Can't confirm yet"
  no_label        | "No label"
  over_declared   | "Over-declared"
  matches         | "Matches"
}

// All that's said of a product's label follows from these.
pub data Check { key product: Id, label: Label?, entries: Entries, gaps: List<Id> }

pub fn check_label(plant: Plant, product: Id, review: Review) -> Check {
  Check {
    product,
    label: plant.labels.get(product),
    entries: Map.of(Allergen.all, allergen => (allergen, review.signs(allergen))),
    gaps: review.gaps,
  }
}

// By their verdicts, and then as they were added.
pub fn check_labels(plant: Plant, reviews: Map<Id, Review>) -> List<Check> {
  reviews.map((id, review) => check_label(plant, id, review)).sorted_by(it => Int(it.verdict()))
}

pub fn Check.needed(self, allergen: Allergen) -> Certainty? { needed_for(@entries[allergen]) }

pub fn Check.declared(self, allergen: Allergen) -> Certainty? {
  (try @label).declared.get(allergen)
}

pub fn Check.difference(self, allergen: Allergen) -> Difference? {
  if @label is none { return none }
  found = try difference_between(@needed(allergen), @declared(allergen))

  // What's still unknown may turn out to need all that's declared.
  if found.is_undeclared or @gaps.is_empty() { found } else { none }
}

pub fn Check.verdict(self) -> Verdict {
  if @label is none { return :no_label }
  if Allergen.all.any(it => @difference(it) is some(found) and found.is_undeclared) {
    return :undeclared
  }

  if not @gaps.is_empty() { return :unconfirmed }
  if Allergen.all.any(it => @difference(it) is not none) { :over_declared } else { :matches }
}
