// Builds plants with labels, for the other tests.
import random
import time { Date }
import ./allergens { Allergen, Certainty }
import ./approving { approve, check_now }
import ./label { Declared }
import ./label_check { Check, check_labels }
import ./model
import ./overview { review_products }
import ./plant { Plant }
import ./plants { generated_plant }
import ./suggestions { open_suggestions }

// Labels that were picked at random would all have something missing, so these start out right.
pub fn labelled_plant(seed: Int, products: Int = 4) -> Plant {
  var rng = random.new(seed)
  var plant = generated_plant(seed, products: products)
  if rng.below(3) > 0 { finish_reading(edit plant) }
  for product, review in model.reviews(plant) {
    if rng.below(6) == 0 { continue }
    var declared: Declared = Map()
    for it in review.cited { declared[it.mark.allergen] = :possible }
    for it in review.cited.filter(cited => cited.sign().0 == "Contains") {
      declared[it.mark.allergen] = :definite
    }

    for _ in 0..rng.below(3) { misprint(edit rng, edit declared) }
    plant.set_label(product, declared)
  }

  for id in plant.ids(:product) {
    if rng.below(4) > 0 {
      _ = approve(edit plant, check_now(plant, id), "=Ann, \"QA\" {id}", some_day())
    }
  }

  for _ in 0..rng.below(3) { disturb(edit rng, edit plant) }
  plant
}

pub fn some_day() -> Date { Date.of(2027, 1, 8) else panic("it's a date") }

// Makes one of the changes that can come after an approval.
fn disturb(edit rng: random.Rng, edit plant: Plant) {
  id = plant.items.keys()[rng.below(plant.items.size)]
  offered = plant.possible_members(id)
  if plant.labels.has(id) and rng.below(2) == 0 {
    var declared = copy plant.labels[id].declared
    misprint(edit rng, edit declared)
    plant.set_label(id, declared)
  } else if offered.is_empty() {
    plant.change_ingredient(id, it => it.statement.set_read(false))
  } else if rng.below(2) == 0 {
    plant.add_member(id, offered[rng.below(offered.size)])
  } else {
    plant.remove_member(id, plant.items[id].members().first() else return)
  }
}

// Without this, few reviews would be complete.
fn finish_reading(edit plant: Plant) {
  for id in plant.ids(:ingredient) {
    while model.suggested(plant, id).into_list().first() is some(open) {
      plant.change_ingredient(id, it => it.statement.dismiss(open))
    }

    plant.change_ingredient(id, it => it.statement.set_read(true))
  }
}

fn misprint(edit rng: random.Rng, edit declared: Declared) {
  if declared.is_empty() or rng.below(4) == 0 {
    declared[Allergen.all[rng.below(14)]] = Certainty.all[rng.below(2)]
    return
  }

  allergen = declared.keys()[rng.below(declared.size)]
  if rng.below(3) == 0 {
    _ = declared.swap_remove(allergen)
  } else {
    declared[allergen] = declared[allergen].other()
  }
}

pub fn checks_of(plant: Plant) -> List<Check> {
  check_labels(plant, review_products(plant, open_suggestions(plant)))
}
