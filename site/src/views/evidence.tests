import test_tabs { css, open_tab }
import ../rules/allergens { Certainty }
import ../rules/model
import ../rules/plants { generated_plant }
import ../test_helpers/reading_back { on_card, outcome }
import ../test_helpers/screens { go_to }
import ../test_helpers/steps { add_item, add_to, open_plant, type_and_enter }

with test_tabs

test "an entry opens the supplier's exact words, with that allergen's phrases and their route" {
  tab = open_tab("/")
  tab.click("Milk in Sea salt chips")
  expect tab.texts(css(".verdict")) == ["Contact through shared oil"]
  expect tab.texts(css(".quotation")) == [
    "Cheddar cheese (pasteurized milk, salt, cultures, enzymes [microbial rennet, lipase]), whey, "
      + "emulsifier (disodium phosphate), color (annatto [carrier: sunflower oil]). May contain soy.",
  ]
  expect tab.is_visible("Dale & Daughters")
  expect tab.texts(css("mark")) == ["Cheddar cheese", "milk", "whey"]
  expect tab.texts(css(".by-oil li"))
    == ["Cheese powder", "Nacho dust", "Nacho triangles", "Main fryer", "Sea salt chips"]
  tab.click("Close")
  expect tab.count(css(".quotation")) == 0
}

test "definite contact and a possible ingredient each keep their own words and route" {
  tab = open_tab("/")
  tab.click("Gluten in Tortilla strips")
  expect tab.texts(css(".cited h3")) == ["Soy sauce powder", "Corn masa"]
  expect tab.texts(css(".cited .sign")) == ["Oil", "Oil?", "May"]
  expect tab.texts(css(".mark-definite")) == ["wheat"]
  expect tab.texts(css(".mark-possible")) == ["yeast extract", "wheat"]
  expect tab.texts(css(".by-recipe li")) == ["Corn masa", "Tortilla strips"]
}

test "an unknown entry opens what's unread" {
  tab = open_tab("/")
  tab.click("Egg in Barbecue popcorn")
  expect tab.texts(css(".verdict")) == ["Not known yet"]
  expect tab.texts(css(".gap .badge")) == ["Unread"]
  expect tab.texts(css(".gap li")) == ["Smoke flavor", "Barbecue rub", "Barbecue popcorn"]
}

test "a clear entry opens every statement that it rests on, including those in shared oil" {
  tab = open_tab("/")
  tab.click("Egg in Sea salt chips")
  expect tab.texts(css(".checked h3"))
    == ["Potatoes", "Sunflower oil", "Sea salt", "Corn masa", "Cheese powder", "Onion powder"]
}

test "a highlight's tag names its allergen, with a question mark if it's only possible" {
  tab = open_tab("/")
  (entry, tag) = each(("Peanut in Party mix", "Peanut"), ("Sesame in Party mix", "Sesame?"))
  tab.click(entry)
  expect tab.attribute(css(".tag"), "data-words") == tag
}

test "a generated plant's entry opens each phrase that it rests on, and each gap" (seed: Int) {
  set_time_limit(120s)
  plant = generated_plant(seed)
  reviews = model.reviews(plant)
  product = reviews.keys().max_by(id => reviews[id].cited.size) else panic("it has products")
  review = reviews[product]
  allergen = review.cited.first()?.mark.allergen else :milk
  cited = review.cited.filter(it => it.mark.allergen == allergen)

  tab = open_plant(plant)
  tab.click("{allergen.label} in {plant.name(product)}")
  sources = plant.ids(:ingredient).filter(id => cited.any(it => it.source == id))
  expect tab.texts(css(".cited h3")).sorted() == plant.names(sources).sorted()
  expect tab.texts(css(".gap h3")).sorted() == plant.names(review.gaps).sorted()
  for certainty in Certainty.all {
    phrases = cited
      .filter(it => it.mark.certainty == certainty)
      .filter_map(it => "{(try plant.statement(it.source)).phrase(it.mark.span)}")
    expect tab.texts(css(".cited .mark-{certainty.name}")).sorted() == phrases.sorted()
  }
}

test "an entry with many routes shows them all, a few at a time" {
  tab = open_tab("/recipes")
  for number in 1..=5 {
    add_item(tab, "fryer", "Vat {number}")
    for product in ["Nacho triangles", "Sea salt chips"] { add_to(tab, "Vat {number}", product) }
  }

  tab.click("Review")
  tab.click("Milk in Sea salt chips")
  expect tab.count(css(".route")) == 5
  tab.click("Show more routes")
  expect tab.count(css(".route")) == 6 and not tab.is_visible("Show more routes")
}

test "a missing recipe is a gap in the entry, on Labels and in the download, but not on Trails" {
  set_time_limit(120s)
  tab = open_tab("/")
  add_item(tab, "seasoning", "Dust")
  type_and_enter(tab, "Salted popcorn", "Dust")
  go_to(tab, :review)
  tab.click("Download findings")
  expect tab.downloads()[0]
    .text()
    .lines()
    .has("Salted popcorn,Review incomplete,,No recipe,,,Dust,,")

  tab.click("Egg in Salted popcorn")
  expect tab.texts(css(".verdict")) == ["Not known yet"]
  expect tab.texts(css(".gap h3, .gap .badge")) == ["Dust", "No recipe"]
  expect tab.texts(css(".gap li")) == ["Dust", "Salted popcorn"]
  tab.click(css(".gap a"))
  expect tab.address() == "/recipes"

  expect outcome(tab, "Salted popcorn") == "Can't confirm yet"
  expect on_card(tab, "Salted popcorn", ".gaps li") == ["Dust: No recipe"]
  tab.click("Dust")
  expect tab.address() == "/recipes"

  tab.click("Trails")
  expect tab.texts(css(".alert"))
    == ["1 statement is still to be read, so there may be more to find. Read Smoke flavor"]
}
