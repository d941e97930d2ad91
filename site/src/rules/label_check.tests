import ./label_model
import ./labelled_plants { checks_of, labelled_plant }
import ./overview { review_products }
import ./plants { add_read }
import ./report { findings_csv }
import ./sample { declaring }
import ./suggestions { open_suggestions }

test "generated labels have the model's order, verdicts and differences" (seed: Int) {
  plant = labelled_plant(seed)
  (checks, sheets) = (checks_of(plant), label_model.sheets(plant))
  expect checks.map(it => (it.product, "{it.verdict().label}"))
    == sheets.map(it => (it.product, it.verdict))
  for at, check in checks {
    expect Allergen.all.map(it => "{check.difference(it)?.label else ""}")
      == sheets[at].lines.map(it => it.difference)
  }
}

test "the generated labels come to every verdict and every difference" {
  checks = List.filled_by(100, seed => labelled_plant(seed)).flat_map(plant => checks_of(plant))
  expect Verdict.all.all(verdict => checks.any(it => it.verdict() == verdict))
  for difference in Difference.all {
    expect checks.any(check => Allergen.all.any(it => check.difference(it) == difference))
  }
}

test "a label isn't too strong, or not needed, until nothing is unread and every recipe is there" {
  var plant = Plant()
  spice = add_read(edit plant, "Spice", marks: [(:milk, :possible)])
  is_unread = each(true, false)
  gap = if is_unread {
    plant.add_ingredient("New", "", "New")
  } else {
    plant.add("Rub", :seasoning([]))
  }

  chips = plant.add("Chips", :product([spice, gap]))
  plant.set_label(chips, declaring(contains: [:milk, :egg]))
  before = checks_of(plant)[0]
  expect before.verdict() == :unconfirmed and before.gaps == [gap]
  expect Allergen.all.all(it => before.difference(it) is none)

  plant.remove(gap)
  after = checks_of(plant)[0]
  expect after.verdict() == :over_declared
  expect after.difference(:milk) == :too_strong and after.difference(:egg) == :not_needed
}

test "an empty label on a product with no recipe can't be confirmed" {
  var plant = Plant()
  plant.set_label(plant.add("Chips", :product([])), declaring())
  expect checks_of(plant)[0].verdict() == :unconfirmed
}

test "labels change no suggestion, no finding and nothing in the findings' CSV" (seed: Int) {
  plant = labelled_plant(seed)
  var bare = copy plant
  for id, _ in plant.labels { bare.remove_label(id) }
  suggested = open_suggestions(plant)
  expect suggested == open_suggestions(bare)
  reviews = review_products(plant, suggested)
  expect reviews == review_products(bare, suggested)
  expect findings_csv(plant, reviews) == findings_csv(bare, reviews)
}
