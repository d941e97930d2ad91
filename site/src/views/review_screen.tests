import csv
import json
import test_tabs { BrowserTab, css, in_row, open_tab, role }
import ../rules/model
import ../rules/plant { Plant }
import ../rules/plants { generated_plant, with_pauses }
import ../rules/report_model { expect_models_rows }
import ../rules/sample { sample_plant }
import ../test_helpers/reading_back { clear_count, paused_notice, row }
import ../test_helpers/steps { add_item, open_plant, pause }

with test_tabs

test "the sample's table is as worked out by hand" {
  tab = open_tab("/")
  expect row(tab, "Nacho triangles") == "Milk Contains, Gluten May, Soy May, Celery May"
  expect row(tab, "Sea salt chips") == "Milk Oil, Gluten Oil?, Soy Oil?, Celery Oil?"
  expect row(tab, "Teriyaki peanuts")
    == "Gluten Contains May Oil?, Soy Contains, Peanut Contains, Tree nuts May, Sesame May"
  expect row(tab, "Tortilla strips")
    == "Gluten Oil May Oil?, Soy Oil, Peanut Oil, Tree nuts Oil?, Sesame Oil?"
  expect row(tab, "Party mix")
    == "Milk Oil, Gluten Contains May Oil?, Soy Contains Oil?, Peanut Contains, Tree nuts May, Sesame May, Celery Oil?"
  expect row(tab, "Salted popcorn") == ""
  expect tab.texts(in_row("Salted popcorn", css("small"))) == ["Clear of all 14"]
}

test "a product with an unread ingredient shows what's known, and nothing as clear" {
  tab = open_tab("/")
  expect clear_count(tab, "Barbecue popcorn") == 0
  expect row(tab, "Barbecue popcorn").contains("Mustard ?, Celery May, Fish ?")
  expect tab.texts(in_row("Barbecue popcorn", css("small"))) == ["Review incomplete"]
}

test "a screen reader is told each of an entry's signs" {
  (entry, told) = each(
    ("Gluten in Party mix", "Contains, May contain, Possible contact through shared oil"),
    ("Egg in Barbecue popcorn", "Not known yet"),
    ("Egg in Salted popcorn", "Clear"),
  )
  expect open_tab("/").attribute(entry, "aria-description") == told
}

test "a search leaves each product with its own entries" {
  tab = open_tab("/")
  tab.type("Find a product", "salt")
  expect tab.texts(css(".matrix strong")) == ["Sea salt chips", "Salted popcorn"]
  expect clear_count(tab, "Salted popcorn") == 14
}

data Exported {
  product: Text,
  status: Text,
  allergen: Text,
  finding: Text,
  phrase: Text,
  source: Text,
}

Exported is csv.Csv {
  product as "Product"
  status as "Status"
  allergen as "Allergen"
  finding as "Finding"
  phrase as "Marked phrase"
  source as "Source"
}

test "the download cites a phrase for each finding, and lists what's unread or clear" {
  tab = open_tab("/")
  tab.click("Download findings")
  rows = csv.decode<Exported>(tab.downloads()[0].text(), ',')
    .filter(it => it.product is "Sea salt chips" | "Barbecue popcorn" | "Salted popcorn")
  expect rows.map(it => "{it.status}|{it.allergen}|{it.finding}|{it.phrase}|{it.source}") == [
    "Allergens found|Milk|Contact through shared oil|Cheddar cheese|Cheese powder",
    "Allergens found|Milk|Contact through shared oil|milk|Cheese powder",
    "Allergens found|Milk|Contact through shared oil|whey|Cheese powder",
    "Allergens found|Gluten|Possible contact through shared oil|wheat|Corn masa",
    "Allergens found|Soy|Possible contact through shared oil|soy|Cheese powder",
    "Allergens found|Celery|Possible contact through shared oil|celery|Onion powder",
    "Review incomplete|Celery|May contain|celery|Onion powder",
    "Review incomplete||Still to be read||Smoke flavor",
    "Clear of all 14||||",
  ]
}

test "each column is headed by its allergen, which leads to its trail" {
  tab = open_tab("/")
  expect tab.texts(css("th a")) == Allergen.all.map(it => "{it.label}")
  tab.click(css("th a", text: "Peanut"))
  expect tab.texts(css("h1")) == ["The Peanut trail"]
}

data Cited { route: Text, supplier: Text, words: Text }

Cited is csv.Csv {
  route as "Most direct route"
  supplier as "Supplier"
  words as "Supplier's words"
}

test "the download has each finding's route, supplier and whole statement" {
  tab = open_tab("/")
  tab.click("Download findings")
  expect csv.decode<Cited>(tab.downloads()[0].text(), ',').has(Cited {
    route: "Peanuts > Teriyaki peanuts > Batch kettle > Tortilla strips",
    supplier: "Red Clay Farms",
    words: "Blanched peanuts. May contain traces of tree nuts.",
  })
}

// Each row that's drawn, as its product, its status and its fourteen entries.
fn drawn_rows(tab: BrowserTab) -> List<List<Text>> {
  names = tab.texts(css(".matrix tr:has(.entry) strong"))
  statuses = tab.texts(css(".matrix small"))
  entries = tab.texts(css(".entry"))
  expect statuses.size == names.size and entries.size == 14 * names.size
  List.filled_by(names.size, at => [names[at], statuses[at]] + entries[14 * at..14 * at + 14])
}

fn models_table(plant: Plant) -> List<List<Text>> {
  model.reviews(plant).map((id, review) => {
    [plant.items[id].name, review.status()] + Allergen.all.map(allergen => review.entry(allergen))
  })
}

test "a generated plant's table, download and badges are as the model says" (seed: Int) {
  set_time_limit(120s)
  plant = generated_plant(seed)
  tab = open_plant(plant)
  expect drawn_rows(tab) == models_table(plant)
  tab.click("Download findings")
  expect_models_rows(plant, tab.downloads()[0].text())

  tab.click("Statements")
  listed = tab.texts(css(".shelf nav strong")).filter_map(name => plant.find_named(name))
  expect listed.sorted() == plant.ids(:ingredient)
  expect tab.texts(css(".shelf nav .badge")) == listed.map(id => model.badge(plant, id))
}

test "each product keeps its entries when a table is sorted and paged, and all are downloaded" {
  set_time_limit(120s)
  plant = generated_plant(each(1, 2), products: data_table.Query {}.page_size + 3)
  tab = open_plant(plant)
  tab.click(css("th button"))
  first_page = drawn_rows(tab)
  tab.click("Next page")
  drawn = first_page + drawn_rows(tab)
  expect drawn != models_table(plant) and drawn.sorted() == models_table(plant).sorted()
  tab.click("Download findings")
  expect_models_rows(plant, tab.downloads()[0].text())
}

test "all 60 products are printed from the second page, which stays on the screen" {
  set_time_limit(120s)
  var plant = sample_plant()
  for number in 1..=53 { _ = plant.add("Snack {number}", :product([])) }
  names = plant.names(plant.ids(:product))
  tab = open_plant(plant)
  tab.click("Next page")
  tab.set_printing(true)
  expect tab.texts(css(".matrix strong")) == names
  tab.set_printing(false)
  expect tab.texts(css(".matrix strong")) == names[25..50]
}

test "a printout says so when a search has left products out" {
  tab = open_tab("/")
  tab.type("Find a product", "popcorn")
  note = "This shows 2 of 7 products, from a search for “popcorn”."
  expect not tab.is_visible(note)
  tab.set_printing(true)
  expect tab.texts(css(".matrix strong")) == ["Barbecue popcorn", "Salted popcorn"]
  expect tab.is_visible(note)
}

test "a printout has all that the table's pages have, in their order, and counts what it lacks" {
  set_time_limit(120s)
  (products, search, sort_clicks) =
    each((25, "", 0), (26, "", 1), (101, "", 2), (60, "a", 2), (40, "plain", 1), (30, "zzz", 0))
  plant = generated_plant(products, products: products)
  tab = open_plant(plant)
  for _ in 0..sort_clicks { tab.click(css("th button")) }
  tab.type("Find a product", search)
  var paged = drawn_rows(tab)
  while tab.is_visible("Next page") and tab.is_enabled("Next page") {
    tab.click("Next page")
    paged += drawn_rows(tab)
  }

  matching = models_table(plant).filter(it => it[0].lower_ascii().contains(search))
  expect paged.sorted() == matching.sorted()

  on_screen = tab.screen()
  tab.set_printing(true)
  expect drawn_rows(tab) == paged
  note = "This shows {matching.size} of {products} products, from a search for “{search}”."
  expect tab.is_visible(note) == (matching.size < products)
  expect not tab.is_visible("Next page")
  tab.set_printing(false)
  expect tab.screen() == on_screen
}

test "a plant with no products prints its first steps" {
  tab = open_plant(Plant())
  tab.set_printing(true)
  expect tab.is_visible("Review every snack") and not tab.is_visible(role(:alert))
}

test "a generated plant's table and download leave out what's paused, as the model says" {
  set_time_limit(120s)
  seed = each(1..=8)
  plant = with_pauses(generated_plant(seed, products: 8), u8.wrap(29 * seed))
  tab = open_plant(plant)
  expect drawn_rows(tab) == models_table(plant)
  expect paused_notice(tab) == "{8 - models_table(plant).size} paused products are left out."
  tab.click("Download findings")
  expect_models_rows(plant, tab.downloads()[0].text())
}

test "a printout counts what's paused apart from what a search leaves out" {
  tab = open_tab("/")
  expect paused_notice(tab) is none
  pause(tab, "Salted popcorn")
  tab.click("Review")
  tab.type("Find a product", "popcorn")
  tab.set_printing(true)
  expect tab.texts(css(".matrix strong")) == ["Barbecue popcorn"]
  expect tab.is_visible("This shows 1 of 6 products, from a search for “popcorn”.")
  expect paused_notice(tab) == "1 paused product is left out."
}

test "the table isn't left on an empty page when another tab pauses its last product" {
  var plant = sample_plant()
  for number in 1..=19 { _ = plant.add("Snack {number}", :product([])) }
  tab = open_plant(plant)
  tab.click("Next page")
  expect tab.texts(css(".matrix strong")) == ["Snack 19"]
  pause(open_tab("/recipes"), "Snack 19")
  expect tab.count(css(".matrix strong")) == 25
}

test "a plant whose products are all paused says so, and doesn't ask for a first one" {
  tab = open_plant(with_pauses(sample_plant(), 0xff))
  expect paused_notice(tab) == "7 paused products are left out."
  expect tab.count(css(".entry")) == 0 and not tab.is_visible("Review every snack")
  tab.click("Labels")
  expect paused_notice(tab) == "7 paused products are left out."
  expect tab.count(css(".pack")) == 0 and not tab.is_visible("add a product")
  expect tab.count(css(".label-count")) == 0
  tab.click("7 paused products")
  expect tab.address() == "/recipes"
}

fn plant_of(products: Int) -> Plant {
  var plant = Plant()
  for number in 1..=products { _ = plant.add("Snack {number}", :product([])) }
  plant
}

test "ten rows of 25 are counted and paged, after a pause in another tab or an Undo" {
  set_time_limit(120s)
  is_paused = each(true, false)
  tab = open_plant(plant_of(if is_paused { 26 } else { 25 }))
  if not is_paused {
    add_item(tab, "product", "Snack 26")
    tab.click("Review")
  }

  tab.type("Rows per page", "10")
  if is_paused { pause(open_tab("/recipes"), "Snack 26") } else { tab.click("Undo") }
  expect tab.count(css(".matrix strong")) == 10 and tab.has_text(css("main"), "1–10 of 25")
  for _ in 0..2 { tab.click("Next page") }
  expect tab.texts(css(".matrix strong")) == List.filled_by(5, at => "Snack {21 + at}")
}

test "whenever Review shows fewer products than match, it counts them and reaches them all" {
  set_time_limit(120s)
  (page_size, search) = each((10, ""), (10, "1"), (25, ""), (50, ""))
  tab = open_plant(plant_of(26))
  tab.type("Rows per page", "{page_size}")
  tab.type("Find a product", search)
  for products in [25, 19, 11, 10, 1, 26] {
    plant = plant_of(products)
    tab.store(:unsent, "plant", json.encode(plant))
    while tab.is_visible("Previous page") and tab.is_enabled("Previous page") {
      tab.click("Previous page")
    }

    matching = plant.names(plant.ids(:product)).filter(name => name.contains(search))
    var reached = tab.texts(css(".matrix strong"))
    if reached != matching {
      expect tab.has_text(css("main"), "1–{reached.size} of {matching.size}")
    }

    while tab.is_visible("Next page") and tab.is_enabled("Next page") {
      tab.click("Next page")
      reached += tab.texts(css(".matrix strong"))
    }

    expect reached == matching
  }
}

test "Rows per page is offered from 26 products on, even once they all fit on one page" {
  set_time_limit(120s)
  tab = open_plant(plant_of(25))
  expect tab.count(css(".matrix strong")) == 25 and not tab.is_visible("Rows per page")
  tab.store(:unsent, "plant", json.encode(plant_of(26)))
  tab.type("Rows per page", "50")
  expect tab.count(css(".matrix strong")) == 26 and tab.is_visible("Rows per page")
  tab.type("Rows per page", "10")
  expect tab.count(css(".matrix strong")) == 10
}
