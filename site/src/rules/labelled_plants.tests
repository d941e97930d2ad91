// Builds plants with labels, for the other tests.
import random
import ./allergens { Allergen, Certainty }
import ./label { Declared }
import ./model
import ./plant { Plant }
import ./plants { generated_plant }

// Labels that were picked at random would all have something missing, so these start out right.
pub fn labelled_plant(seed: Int, products: Int = 4) -> Plant {
  var rng = random.new(seed)
  var plant = generated_plant(seed, products: products)
  if rng.below(3) > 0 { finish_reading(edit plant) }
  for product, review in model.verdicts(plant) {
    if rng.below(6) == 0 { continue }
    var declared: Declared = Map()
    for it in review.cited { declared[it.mark.allergen] = :possible }
    for it in review.cited.filter(cited => cited.sign().0 == "Contains") {
      declared[it.mark.allergen] = :definite
    }

    for _ in 0..rng.below(3) { misprint(edit rng, edit declared) }
    plant.set_label(product, declared)
  }

  plant
}

// Without this, few reviews would be complete.
fn finish_reading(edit plant: Plant) {
  for id in plant.ids(:ingredient) {
    while model.suggested(plant, id).into_list().first() is some(open) {
      plant.change_ingredient(id, it => it.statement.dismiss(open))
    }

    plant.change_ingredient(id, it => it.statement.set_read(true))
  }
}

fn misprint(edit rng: random.Rng, edit declared: Declared) {
  if declared.is_empty() or rng.below(4) == 0 {
    declared[Allergen.all[rng.below(14)]] = Certainty.all[rng.below(2)]
    return
  }

  allergen = declared.keys()[rng.below(declared.size)]
  if rng.below(3) == 0 {
    _ = declared.swap_remove(allergen)
  } else {
    declared[allergen] = declared[allergen].other()
  }
}
