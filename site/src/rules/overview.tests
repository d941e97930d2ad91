import ./allergens { Allergen }
import ./model
import ./plants { generated_plant, with_pauses }
import ./suggestions { open_suggestions }

test "the suggestions, the badges and the signs agree with the model" (seed: Int, pauses: u8) {
  plant = with_pauses(generated_plant(seed), each(0, pauses))
  suggested = open_suggestions(plant)
  for id in plant.ids(:ingredient) {
    open: List<Suggestion> = suggested.get(id) else []
    expect Set.of(open.map(it => it.mark)) == model.suggested(plant, id)
    expect open.size == model.suggested(plant, id).size
    expect reading_of(plant, id, suggested)?.label == model.badge(plant, id)
  }

  reviews = review_products(plant, suggested)
  expect reviews.keys() == model.reviews(plant).keys()
  for id, modeled in model.reviews(plant) {
    expect reviews[id].standing().label == modeled.status()
    for allergen in Allergen.all {
      expect reviews[id].signs(allergen).map(it => it.short).join(" ") == modeled.entry(allergen)
    }
  }
}

test "a few generated plants are enough to meet every badge, status and sign" {
  var seen = Set<Text>()
  for seed in 0..20 {
    plant = generated_plant(seed)
    for id in plant.ids(:ingredient) { seen.add(model.badge(plant, id)) }
    for _, modeled in model.reviews(plant) {
      seen.add(modeled.status())
      for allergen in Allergen.all { seen.add(modeled.entry(allergen)) }
    }
  }

  for wanted in [
    "Unread", "Check again", "Read", "Review incomplete", "Allergens found", "Clear of all 14",
    "Contains", "Oil", "May", "Oil?", "Contains May", "?", "Clear",
  ] {
    expect seen.has(wanted)
  }
}
