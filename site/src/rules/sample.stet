// An invented snack maker, which the page shows until someone starts their own.
import ./allergens { Allergen, Certainty }
import ./label { Declared }
import ./plant { Id, Plant }
import ./statement { Mark, Span, Statement }

pub fn sample_plant() -> Plant {
  var plant = Plant()
  cheese = plant.add_ingredient(
    "Cheese powder",
    "Dale & Daughters",
    "Cheddar cheese (pasteurized milk, salt, cultures, enzymes [microbial rennet, lipase]), whey, "
      + "emulsifier (disodium phosphate), color (annatto [carrier: sunflower oil]). May contain soy.",
  )
  sign_off(
    edit plant,
    cheese,
    contains: [("Cheddar cheese", :milk), ("milk", :milk), ("whey", :milk)],
    may_contain: [("soy", :soy)],
  )

  masa = plant.add_ingredient(
    "Corn masa",
    "Molino Verde",
    "Whole white corn, lime. Milled on equipment that also processes wheat.",
  )
  sign_off(edit plant, masa, may_contain: [("wheat", :gluten)])

  onion = plant.add_ingredient(
    "Onion powder",
    "Harbor Spice",
    "Dried onion, anti-caking agent (E551). Packed in a facility that also handles celery.",
  )
  sign_off(edit plant, onion, may_contain: [("celery", :celery)])

  peanuts = plant.add_ingredient(
    "Peanuts",
    "Red Clay Farms",
    "Blanched peanuts. May contain traces of tree nuts.",
  )
  sign_off(edit plant, peanuts, contains: [("peanuts", :peanut)], may_contain: [
    ("tree nuts", :tree_nuts),
  ])

  soy_sauce = plant.add_ingredient(
    "Soy sauce powder",
    "Kuro Brewing",
    "Brewed sauce (water, soybeans, wheat, salt), maltodextrin, yeast extract. May contain sesame.",
  )
  sign_off(edit plant, soy_sauce, contains: [("soybeans", :soy), ("wheat", :gluten)], may_contain: [
    ("yeast extract", :gluten), ("sesame", :sesame),
  ])

  // This one is left for the visitor to read.
  smoke = plant.add_ingredient(
    "Smoke flavor",
    "Harbor Spice",
    "Maltodextrin, natural flavoring (hickory smoke, Worcestershire powder [vinegar (barley), "
      + "molasses, anchovies, tamarind], whey), cocoa butter, yeast extract. "
      + "Made on a shared line with mustard.",
  )

  kernels = plant.add_ingredient("Popping corn", "Molino Verde", "Whole yellow corn kernels.")
  potatoes = plant.add_ingredient("Potatoes", "Fenland Growers", "Potatoes (100%).")
  salt = plant.add_ingredient("Sea salt", "Harbor Spice", "Sea salt.")
  oil = plant.add_ingredient(
    "Sunflower oil",
    "Helio Oils",
    "High oleic sunflower oil, antioxidant (rosemary extract).",
  )
  for id in [kernels, potatoes, salt, oil] { sign_off(edit plant, id) }

  dust = plant.add("Nacho dust", :seasoning([cheese, onion, salt]))
  glaze = plant.add("Teriyaki glaze", :seasoning([soy_sauce, salt]))
  rub = plant.add("Barbecue rub", :seasoning([smoke, onion, salt]))

  nachos = plant.add("Nacho triangles", :product([masa, oil, dust]))
  chips = plant.add("Sea salt chips", :product([potatoes, oil, salt]))
  glazed = plant.add("Teriyaki peanuts", :product([peanuts, oil, glaze]))
  strips = plant.add("Tortilla strips", :product([masa, oil, salt]))
  _ = plant.add("Party mix", :product([chips, glazed]))
  barbecue = plant.add("Barbecue popcorn", :product([kernels, oil, rub]))
  salted = plant.add("Salted popcorn", :product([kernels, oil, salt]))

  _ = plant.add("Main fryer", :fryer([nachos, chips]))
  _ = plant.add("Batch kettle", :fryer([glazed, strips]))

  plant.set_label(nachos, declaring(contains: [:milk], may_contain: [:gluten, :soy, :celery]))
  plant.set_label(chips, declaring(may_contain: [:gluten, :soy, :celery]))
  plant.set_label(glazed, declaring(contains: [:soy, :peanut], may_contain: [
    :gluten, :tree_nuts, :sesame,
  ]))
  plant.set_label(strips, declaring(contains: [:peanut], may_contain: [
    :milk, :gluten, :soy, :tree_nuts, :sesame,
  ]))
  plant.set_label(barbecue, declaring(contains: [:milk], may_contain: [:celery]))
  plant.set_label(salted, declaring())
  plant
}

pub fn declaring(contains: [Allergen] = [], may_contain: [Allergen] = []) -> Declared {
  var declared: Declared = Map()
  for allergen in may_contain { declared[allergen] = :possible }
  for allergen in contains { declared[allergen] = :definite }
  declared
}

fn sign_off(
  edit plant: Plant,
  id: Id,
  contains: [(Str, Allergen)] = [],
  may_contain: [(Str, Allergen)] = [],
) {
  plant.change_ingredient(id, it => {
    for (phrase, allergen) in contains { mark(edit it.statement, phrase, allergen, :definite) }
    for (phrase, allergen) in may_contain { mark(edit it.statement, phrase, allergen, :possible) }
    it.statement.set_read(true)
  })
}

fn mark(edit statement: Statement, phrase: Str, allergen: Allergen, certainty: Certainty) {
  start = statement.text.bytes.find_bytes(phrase) else panic("the sample marks its own words")
  statement.add_mark(Mark { span: Span { start, end: start + phrase.size }, allergen, certainty })
}
