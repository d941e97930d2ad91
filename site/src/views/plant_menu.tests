import test_tabs { BrowserTab, css, open_tab }
import ../test_helpers/reading_back { row, warning_count }
import ../test_helpers/steps { choose, open_backup }

with test_tabs

test "a backup opens in another browser" {
  tab = open_tab("/statements")
  tab.click("Accept whey: Contains milk")
  choose(tab, "Download a backup")
  other = open_tab("/", browser: "laptop")
  open_backup(other, tab.downloads()[0].body)
  expect row(other, "Barbecue popcorn").starts_with("Milk Contains, Egg ?")
}

test "any other file is refused, and changes nothing" {
  tab = open_tab("/")
  open_backup(tab, each("", "[1, 2]", `{"items":[]}`))
  expect tab.is_visible("That isn't a backup from this page, or it's damaged.")
  tab.click("Cancel")
  expect tab.is_disabled("Undo")
}

test "starting over asks first, and can be undone" {
  tab = open_tab("/statements")
  tab.click("Accept whey: Contains milk")
  choose(tab, "Start from nothing")
  tab.click("Cancel")
  expect tab.texts(css("mark")) == ["whey"]
  choose(tab, "Start from nothing")
  tab.click("Replace")
  expect tab.count(css(".entry")) == 0
  tab.click("Undo")
  expect row(tab, "Barbecue popcorn").starts_with("Milk Contains")
}

test "a backup is refused if two items have one name" {
  tab = open_tab("/")
  open_backup(tab, json.encode(sample_plant()).replace("Salted popcorn", "Teriyaki peanuts"))
  expect tab.count(css(".matrix strong", text: "Teriyaki peanuts")) == 1
}

test "a backup takes just the names and wording that the form does, and saved work always opens" {
  set_time_limit(120s)
  (name, text) = each(
    ("Rock salt", "Salt"),
    ("Sea sált", "E220"),
    ("Rock salt", ""),
    ("Rock salt", " (). "),
    ("", "Salt"),
    ("\u{a0}", "Salt"),
    ("sea SALT ", "Salt"),
    ("Main fryer", "Salt"),
  )
  tab = open_tab("/statements")
  tab.click("Paste a statement")
  tab.type("Ingredient", name)
  tab.type("The supplier's exact words", text)
  is_refused = tab.is_disabled("Save")
  tab.click("Cancel")

  var plant = sample_plant()
  _ = plant.add_ingredient(name, "", text)
  open_backup(tab, json.encode(plant))
  expect (tab.stored(:unsent, "plant") is none) == is_refused

  tab.store(:unsent, "plant", json.encode(plant))
  tab.visit("/statements")
  expect tab.count(css(".shelf nav li")) == 11
}

test "neither the sample nor an empty plant is asked about before it's replaced" {
  tab = open_tab("/")
  for item in ["Start from nothing", "Load the sample"] {
    choose(tab, item)
    expect tab.count(css("dialog")) == 0
  }

  expect tab.count(css(".matrix strong")) == 7 and warning_count(tab) == "2"
  tab.click("Undo")
  expect tab.stored(:unsent, "plant") == json.encode(Plant())
  expect tab.is_visible("Review every snack")
}
