import csv
import test_tabs { css, in_row, open_tab }
import ./reading_back { clear_count, row }

with test_tabs

test "the sample's table is as worked out by hand" {
  tab = open_tab("/")
  expect row(tab, "Nacho triangles") == "Milk Contains, Gluten May, Soy May, Celery May"
  expect row(tab, "Sea salt chips") == "Milk Oil, Gluten Oil?, Soy Oil?, Celery Oil?"
  expect row(tab, "Teriyaki peanuts")
    == "Gluten Contains May Oil?, Soy Contains, Peanut Contains, Tree nuts May, Sesame May"
  expect row(tab, "Tortilla strips")
    == "Gluten Oil May Oil?, Soy Oil, Peanut Oil, Tree nuts Oil?, Sesame Oil?"
  expect row(tab, "Party mix")
    == "Milk Oil, Gluten Contains May Oil?, Soy Contains Oil?, Peanut Contains, Tree nuts May, Sesame May, Celery Oil?"
  expect row(tab, "Salted popcorn") == ""
  expect tab.texts(in_row("Salted popcorn", css("small"))) == ["Clear of all 14"]
}

test "a product with an unread ingredient shows what's known, and nothing as clear" {
  tab = open_tab("/")
  expect clear_count(tab, "Barbecue popcorn") == 0
  expect row(tab, "Barbecue popcorn").contains("Mustard ?, Celery May, Fish ?")
  expect tab.texts(in_row("Barbecue popcorn", css("small"))) == ["Review incomplete"]
}

test "a search leaves each product with its own entries" {
  tab = open_tab("/")
  tab.type("Find a product", "salt")
  expect tab.texts(css(".matrix strong")) == ["Sea salt chips", "Salted popcorn"]
  expect clear_count(tab, "Salted popcorn") == 14
}

data Exported {
  product: Text,
  status: Text,
  allergen: Text,
  finding: Text,
  phrase: Text,
  source: Text,
}

Exported is csv.Csv {
  product as "Product"
  status as "Status"
  allergen as "Allergen"
  finding as "Finding"
  phrase as "Marked phrase"
  source as "Source"
}

test "the download cites a phrase for each finding, and lists what's unread or clear" {
  tab = open_tab("/")
  tab.click("Download findings")
  rows = csv.decode<Exported>(tab.downloads()[0].text(), ',')
    .filter(it => it.product is "Sea salt chips" | "Barbecue popcorn" | "Salted popcorn")
  expect rows.map(it => "{it.status}|{it.allergen}|{it.finding}|{it.phrase}|{it.source}") == [
    "Allergens found|Milk|Contact through shared oil|Cheddar cheese|Cheese powder",
    "Allergens found|Milk|Contact through shared oil|milk|Cheese powder",
    "Allergens found|Milk|Contact through shared oil|whey|Cheese powder",
    "Allergens found|Gluten|Possible contact through shared oil|wheat|Corn masa",
    "Allergens found|Soy|Possible contact through shared oil|soy|Cheese powder",
    "Allergens found|Celery|Possible contact through shared oil|celery|Onion powder",
    "Review incomplete|Celery|May contain|celery|Onion powder",
    "Review incomplete||Still to be read||Smoke flavor",
    "Clear of all 14||||",
  ]
}

test "each column is headed by its allergen, which leads to its trail" {
  tab = open_tab("/")
  expect tab.texts(css("th a")) == Allergen.all.map(it => "{it.label}")
  tab.click(css("th a", text: "Peanut"))
  expect tab.texts(css("h1")) == ["The Peanut trail"]
}

data Cited { route: Text, supplier: Text, words: Text }

Cited is csv.Csv {
  route as "Most direct route"
  supplier as "Supplier"
  words as "Supplier's words"
}

test "the download has each finding's route, supplier and whole statement" {
  tab = open_tab("/")
  tab.click("Download findings")
  expect csv.decode<Cited>(tab.downloads()[0].text(), ',').has(Cited {
    route: "Peanuts > Teriyaki peanuts > Batch kettle > Tortilla strips",
    supplier: "Red Clay Farms",
    words: "Blanched peanuts. May contain traces of tree nuts.",
  })
}
