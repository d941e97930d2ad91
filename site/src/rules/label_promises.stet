// The harm that a label must never do, proved from the plant itself to each product's verdict.
import ./allergens { Allergen }
import ./approving { approval_state, needs_attention }
import ./label_check { Check, check_label }
import ./overview { reading_of, review_products }
import ./plant { Id, Plant }
import ./promises { Entry, no_mark_is_weakened }
import ./review { Review, is_marked, review }
import ./statement { Mark }
import ./suggestions { Suggestion }
import ./trace { reaches }

// One product on the Labels screen, with all that it's worked out from.
pub data Pack { plant: Plant, suggested: Map<Id, List<Suggestion>>, product: Id }

fn Pack.check(self) -> Check {
  check_label(@plant, @product, review_products(@plant, @suggested)[@product])
}

fn Pack.review(self) -> Review { review(@plant, @product, Set.of(@suggested.keys())) }

spec fn is_passed(check: Check) -> Bool {
  check.verdict() is :matches | :over_declared or approval_state(check) == :approved
}

spec fn raises_alarm(check: Check) -> Bool {
  check.verdict() == :undeclared and needs_attention(check) and not is_passed(check)
}

// That includes a statement that says "Check again".
pub proof fn unread_is_never_passed(pack: Pack, source: Id) {
  require pack.check() returns _ and pack.review() returns _
  require reaches(pack.plant, source, pack.product, true)
  require reading_of(pack.plant, source, pack.suggested) is some(:unread | :doubted)
  claim not is_passed(pack.check())

  prove pack.check().gaps.has(source)
}

pub proof fn no_recipe_is_never_passed(pack: Pack, source: Id) {
  require pack.check() returns _ and pack.review() returns _
  require reaches(pack.plant, source, pack.product, true)
  require pack.plant.items.get(source) is some(item)
    and item.body is :seasoning(parts) | :product(parts)
    and parts.is_empty()
  claim not is_passed(pack.check())

  prove pack.check().gaps.has(source)

  a_gap_is_never_passed(pack.check())
}

// An allergen that can get into a pack, however unsure or indirect, is never left off it quietly.
pub proof fn an_omission_raises_the_alarm(pack: Pack, source: Id, mark: Mark) {
  require pack.check() returns _ and pack.review() returns _
  require reaches(pack.plant, source, pack.product, true) and is_marked(pack.plant, source, mark)
  require pack.plant.labels.get(pack.product) is some(label)
    and not label.declared.has(mark.allergen)
  claim raises_alarm(pack.check())

  a_mark_is_in_its_entry(pack, source, true, mark)
  a_shortfall_raises_the_alarm(pack.check(), mark.allergen)
}

// Nor is an allergen that's put in on purpose passed off as "May contain".
pub proof fn an_understatement_raises_the_alarm(pack: Pack, source: Id, mark: Mark) {
  require pack.check() returns _ and pack.review() returns _
  require reaches(pack.plant, source, pack.product, false) and is_marked(pack.plant, source, mark)
  require mark.certainty == :definite
  require pack.plant.labels.get(pack.product) is some(label)
    and label.declared.get(mark.allergen) != :definite
  claim raises_alarm(pack.check())

  a_mark_is_in_its_entry(pack, source, false, mark)
  a_shortfall_raises_the_alarm(pack.check(), mark.allergen)
}

// Two plants that differ only in their labels and approvals have the same findings and gaps.
pub proof fn labels_change_no_finding(one: Plant, other: Plant, product: Id, doubted: Set<Id>) {
  require identical(one.items, other.items)
  require review(one, product, doubted) returns _ and review(other, product, doubted) returns _

  spec (first, second) = (review(one, product, doubted), review(other, product, doubted))
  claim every id in first.gaps { second.gaps.has(id) }
  claim every it in first.findings {
    any same in second.findings {
      same.source == it.source and same.mark == it.mark and same.way == it.way
    }
  }
}

proof fn a_mark_is_in_its_entry(pack: Pack, source: Id, with_oil: Bool, mark: Mark) {
  require pack.check() returns _ and pack.review() returns _
  require reaches(pack.plant, source, pack.product, with_oil)
  require is_marked(pack.plant, source, mark)

  spec signs = pack.check().entries[mark.allergen]
  claim match mark.certainty {
    :definite => signs.has(:contains) or (with_oil and signs.has(:oil))
    :possible => signs.has(:may_contain) or signs.has(:may_oil)
  }

  doubted = Set.of(pack.suggested.keys())
  entry = Entry { plant: pack.plant, doubted, product: pack.product, allergen: mark.allergen }
  no_mark_is_weakened(entry, source, with_oil, mark)
}

proof fn a_gap_is_never_passed(check: Check) {
  require not check.gaps.is_empty()
  claim not is_passed(check)
}

// An approval can't hide it, since none is ever recorded for a label that falls short of its signs.
proof fn a_shortfall_raises_the_alarm(check: Check, allergen: Allergen) {
  require check.difference(allergen) is some(:missing | :too_weak)
  claim raises_alarm(check)
}
