import json
import test_tabs { css, in_row, open_tab }
import ./rules/plant { Plant }
import ./rules/sample { sample_plant }
import ./test_helpers/reading_back { approval, approved_by_qa, outcome, row }
import ./test_helpers/steps { add_item, approve, declare, paste, type_and_enter }

with test_tabs

test "a wrong address leads back to the review" {
  tab = open_tab("/nowhere")
  tab.click("Go to the review")
  expect tab.address() == "/"
}

test "the example in README.md runs as shown" {
  set_time_limit(120s)
  tab = open_tab("/")
  expect tab.texts(in_row("Barbecue popcorn", css("small"))) == ["Review incomplete"]
  tab.click("Read Smoke flavor")

  expect tab.count(css(".suggestions q")) == 6
  for step in [
    "Accept barley: Contains gluten",
    "Accept anchovies: Contains fish",
    "Accept whey: Contains milk",
    "Accept yeast extract: May contain gluten",
    "Accept mustard: May contain mustard",
    "Dismiss butter: Contains milk",
    "Mark as read",
    "See the review",
  ] {
    tab.click(step)
  }

  expect row(tab, "Barbecue popcorn")
    == "Milk Contains, Gluten Contains May, Mustard May, Celery May, Fish Contains"
  tab.click("Fish in Barbecue popcorn")
  expect tab.texts(css("mark")) == ["anchovies"]
  expect tab.texts(css(".route li")) == ["Smoke flavor", "Barbecue rub", "Barbecue popcorn"]
  tab.click("Close")

  type_and_enter(tab, "Main fryer", "Barbecue popcorn")
  tab.click("Trails")
  tab.click("Fish")
  expect tab.texts(css(".box-product")).sorted()
    == ["Barbecue popcorn Contains", "Nacho triangles Oil", "Party mix Oil", "Sea salt chips Oil"]
  tab.click("Undo")

  expect outcome(tab, "Barbecue popcorn")
    == "Undeclared allergen, Gluten Missing, Mustard Missing, Fish Missing"
  declare(tab, "Barbecue popcorn", [
    ("Gluten", "Contains"), ("Fish", "Contains"), ("Mustard", "May contain"),
  ])
  expect outcome(tab, "Barbecue popcorn") == "Matches"
  approve(tab, "Barbecue popcorn")
  expect approval(tab, "Barbecue popcorn") == [approved_by_qa]
}

test "a plant is built from nothing, and its milk is followed into shared oil" {
  tab = open_tab("/")
  tab.click("Start your own")
  tab.click("Go to the statements")
  for (name, text) in [("Tang", "Salt, quark (dried)"), ("Corn", "Corn")] {
    paste(tab, name, text)
    if name == "Tang" {
      tab.click(css(".word", text: "quark"))
      tab.click("Milk")
    }

    tab.click("Mark as read")
  }

  tab.click("Recipes & oil")
  for (kind, name, members) in [
    ("seasoning", "Dust", "Tang"), ("product", "Puffs", "Corn Dust"), ("product", "Chips", "Corn"),
    ("fryer", "Vat", "Puffs Chips"),
  ] {
    add_item(tab, kind, name)
    for member in members.words() { type_and_enter(tab, name, member) }
  }

  tab.reload()
  expect row(tab, "Puffs") == "Milk Contains"
  expect row(tab, "Chips") == "Milk Oil"
  tab.click("Milk in Chips")
  expect tab.texts(css("mark")) == ["quark"]
}

test "random use of any screen never breaks the page" {
  set_time_limit(120s)
  open_tab(each("/", "/trails", "/statements", "/recipes", "/labels")).run_random_steps(40)
}

// It has 200 ingredients, 30 seasonings, 60 products and 5 fryers.
fn large_plant() -> Plant {
  sample = sample_plant()
  var plant = Plant()
  for at in 0..200 {
    _ = plant.add("Ingredient {at}", sample.items[at % 6 + 1].body)
  }

  for at in 0..30 {
    _ = plant.add("Seasoning {at}", :seasoning(List.filled_by(6, part => 6 * at + part + 1)))
  }

  for at in 0..60 {
    _ = plant.add("Snack {at}", :product([201 + at % 30, 181 + at % 20]))
  }

  for at in 0..5 {
    _ = plant.add("Fryer {at}", :fryer(List.filled_by(12, part => 231 + 11 * at + part)))
  }

  plant
}

test "a large plant is marked, paged and traced" {
  set_time_limit(120s)
  tab = open_tab("/")
  plant = large_plant()
  tab.store(:unsent, "plant", json.encode(plant))
  smoky = plant.find_named("Ingredient 5") else panic("it's the first copy of Smoke flavor")
  tab.visit("/statements/{smoky}")
  tab.click("Accept anchovies: Contains fish")
  expect row(tab, "Snack 0").contains("Fish Contains")
  expect row(tab, "Snack 1").contains("Fish Oil")
  tab.type("Find a product", "Snack 59")
  expect row(tab, "Snack 59").contains("Fish ?")
  tab.click("Trails")
  tab.click("Fish")
  expect tab.count(css(".box-product")) == 56
}

test "every screen fits a phone" {
  tab = open_tab(each("/", "/trails", "/statements", "/recipes", "/labels"))
  tab.resize(360, 740)
  expect not tab.overflows_horizontally(css("html"))
}

test "the links and the count fit the bar at any width" {
  tab = open_tab("/")
  for width in [320, 768, 769, 1024, 1025] {
    tab.resize(width, 740)
    count = tab.bounding_box(css(".label-count"))
    expect count.x + count.width <= F64(width)
    expect not tab.overflows_horizontally(css(".shell > header > nav"))
    expect not tab.overflows_horizontally(css("html"))
  }
}
