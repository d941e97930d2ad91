// The brief's rules, proved of the signs in every entry of the table, for every plant.
import ./allergens { Allergen }
import ./plant { Id, Plant }
import ./review { Sign, is_marked, review }
import ./statement { Mark }
import ./trace { is_route, reaches }

// One entry of the table, with all that it's worked out from.
pub data Entry { plant: Plant, doubted: Set<Id>, product: Id, allergen: Allergen }

spec fn Entry.shows(self, sign: Sign) -> Bool {
  review(@plant, @product, @doubted).signs(@allergen).has(sign)
}

// Whether the entry says so, or the line under the product's name does.
spec fn Entry.is_called_clear(self) -> Bool {
  @shows(:clear) or review(@plant, @product, @doubted).standing() == :clear
}

spec fn Entry.is_called_incomplete(self) -> Bool {
  review(@plant, @product, @doubted).standing() == :incomplete
}

// A product is never clear while anything unread can reach it, by any route of any length.
pub proof fn unread_is_never_clear(entry: Entry, source: Id) {
  require review(entry.plant, entry.product, entry.doubted) returns _
  require reaches(entry.plant, source, entry.product, true)
  require entry.plant.statement(source) is some(statement)
    and (not statement.is_read or entry.doubted.has(source))
  claim not entry.is_called_clear() and entry.is_called_incomplete()
}

// Nor is it clear while it, or a seasoning or a product that reaches it, has no recipe.
pub proof fn no_recipe_is_never_clear(entry: Entry, source: Id) {
  require review(entry.plant, entry.product, entry.doubted) returns _
  require reaches(entry.plant, source, entry.product, true)
  require entry.plant.items.get(source) is some(item)
    and item.body is :seasoning(parts) | :product(parts)
    and parts.is_empty()
  claim not entry.is_called_clear() and entry.is_called_incomplete()
}

// A table that never said "Clear" would keep the other promises.
pub proof fn what_is_clear_says_so(entry: Entry) {
  require review(entry.plant, entry.product, entry.doubted) returns _
  require every id: Id {
    if reaches(entry.plant, id, entry.product, true) { entry.is_harmless(id) }
  }

  claim entry.shows(:clear)
}

spec fn Entry.is_harmless(self, id: Id) -> Bool {
  item = @plant.items.get(id) else return false
  match item.body {
    :ingredient(it) => it.statement.is_read
      and not @doubted.has(id)
      and every mark in it.statement.marks { mark.allergen != @allergen }
    :seasoning(parts) | :product(parts) => not parts.is_empty()
    :fryer(_) => true
  }
}

// Nobody with an allergy is told that a product is clear when a marked phrase can reach it.
pub proof fn marked_is_never_clear(entry: Entry, source: Id, mark: Mark) {
  require review(entry.plant, entry.product, entry.doubted) returns _
  require reaches(entry.plant, source, entry.product, true)
  require is_marked(entry.plant, source, mark) and mark.allergen == entry.allergen
  claim not entry.is_called_clear()
}

// A definite mark shows as definite, whatever else is marked. If it comes by recipes alone, it
// shows as an ingredient, whatever oil is shared.
pub proof fn no_mark_is_weakened(entry: Entry, source: Id, with_oil: Bool, mark: Mark) {
  require review(entry.plant, entry.product, entry.doubted) returns _
  require reaches(entry.plant, source, entry.product, with_oil)
  require is_marked(entry.plant, source, mark) and mark.allergen == entry.allergen
  claim match mark.certainty {
    :definite => entry.shows(:contains) or (with_oil and entry.shows(:oil))
    :possible => entry.shows(:may_contain) or (with_oil and entry.shows(:may_oil))
  }
}

// Each sign of an allergen rests on a phrase that's marked with that allergen and that certainty.
// "Contains" and "May contain" need a route with no oil in it.
pub proof fn every_sign_cites_a_phrase(entry: Entry, sign: Sign) {
  require review(entry.plant, entry.product, entry.doubted) returns _
  require entry.shows(sign) and sign is not :clear | :unknown
  claim any it in review(entry.plant, entry.product, entry.doubted).findings {
    is_marked(entry.plant, it.source, it.mark)
      and it.mark.allergen == entry.allergen
      and (it.mark.certainty == :definite) == (sign is :contains | :oil)
      and (it.way == :oil) == (sign is :oil | :may_oil)
      and is_route(entry.plant, it.route, it.source, entry.product, sign is :oil | :may_oil)
  }
}

// A deliberate ingredient is never passed off as contact through oil.
pub proof fn ingredients_are_not_contact(entry: Entry, source: Id) {
  require review(entry.plant, entry.product, entry.doubted) returns _
  require reaches(entry.plant, source, entry.product, false)
  claim every it in review(entry.plant, entry.product, entry.doubted).findings {
    if it.source == source { it.sign() is :contains | :may_contain }
  }
}
