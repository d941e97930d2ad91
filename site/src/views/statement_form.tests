import test_tabs { BrowserTab, css, open_tab }
import ../test_helpers/reading_back { clear_count, row }
import ../test_helpers/sample_ids { statement_address }
import ../test_helpers/steps { reword }

with test_tabs

const cheese_powder = statement_address("Cheese powder")
const sea_salt = statement_address("Sea salt")

test "new wording keeps the marks that still apply, and has to be read again" {
  tab = open_tab(cheese_powder)
  tab.click(css(".word", text: "annatto"))
  reword(tab, "Cheese powder", "Aged Cheddar cheese (milk). Contains soy.")
  expect tab.texts(css("mark")) == ["Cheddar cheese", "milk", "soy"]
  expect tab.is_visible("Removed 1 mark whose words have changed.")
  expect tab.texts(css(".suggestions b")) == ["Contains soy"]
  expect tab.is_disabled("Milk")
  expect clear_count(tab, "Nacho triangles") == 0
}

test "a reordered statement loses no mark, and no allergen from the review" {
  tab = open_tab(statement_address("Corn masa"))
  reword(tab, "Corn masa", "Wheat is milled on the same equipment. Whole white corn, lime.")
  expect tab.texts(css("mark")) == ["Wheat"]
  expect row(tab, "Nacho triangles").contains("Gluten May,")
}

test "a new name or supplier leaves the statement read" {
  tab = open_tab(cheese_powder)
  tab.click("Edit Cheese powder")
  tab.type("Ingredient", "Cheddar powder")
  tab.type("Supplier (optional)", "Hill Dairy")
  tab.click("Save")
  expect tab.texts(css(".origin")) == ["Hill Dairy · Goes into Nacho dust"]
  expect tab.title() == "Cheddar powder · Allergen Trail"
  expect tab.texts(css("h2 .badge")) == ["Read"]
}

test "deleting an ingredient says where it's used, and can be undone" {
  tab = open_tab(cheese_powder)
  tab.click("Delete Cheese powder")
  expect tab.has_text(css("dialog"), "It will be taken out of Nacho dust")
  tab.click("Delete")
  expect tab.title() == "Smoke flavor · Allergen Trail"
  expect row(tab, "Nacho triangles") == "Gluten May, Celery May"
  tab.click("Undo")
  expect row(tab, "Nacho triangles").starts_with("Milk Contains")
}

test "a marked phrase that's an ingredient in the new wording is asked about, if no mark says so" {
  tab = open_tab(sea_salt)
  reword(
    tab,
    "Sea salt",
    each("Salt. May contain filberts.", "Filberts, salt, aroma (FILBERTS type)."),
  )
  tab.click(css(".word", showing: "ilberts"))
  tab.click("Tree nuts")
  reword(tab, "Sea salt", "Salt, aroma, filberts.")
  tab.reload()
  expect tab.texts(css(".suggestions b")) == ["Contains tree nuts"]
  expect tab.is_visible("Contains tree nuts · marked in the old wording")
  expect tab.is_disabled("Mark as read")
  tab.click("Accept filberts: Contains tree nuts")
  tab.click("Mark as read")
  expect row(tab, "Salted popcorn") == "Tree nuts Contains"
}

test "a form that was left open doesn't put old wording back over another tab's" {
  (first, second) = (open_tab(sea_salt), open_tab(sea_salt))
  first.click("Edit Sea salt")
  first.type("Supplier (optional)", "Saltworks")
  reword(second, "Sea salt", "Sea salt, peanuts.")
  second.click("Accept peanuts: Contains peanut")
  first.click("Save")
  expect second.texts(css("mark")) == ["peanuts"]
  expect first.value("Supplier (optional)") == "Saltworks"
}

test "Escape asks before it throws away what was typed" {
  tab = open_tab(sea_salt)
  tab.click("Paste a statement")
  tab.type("The supplier's exact words", "Wheat flour, salt.")
  tab.press("escape")
  tab.click("Keep editing")
  expect tab.value("The supplier's exact words") == "Wheat flour, salt."
  tab.press("escape")
  tab.click("Discard")
  expect tab.count(css("dialog")) == 0
}

type Exit = escape | back | reload

test "each other way out of a form asks first, just if some field has been changed" {
  set_time_limit(120s)
  tab = open_tab("/")
  tab.click("Statements")
  tab.click(each("Paste a statement", "Edit Smoke flavor"))
  field = each("", "Ingredient", "Supplier (optional)", "The supplier's exact words")
  if field != "" { tab.type(field, "Typed") }
  match each(Exit.all) {
    :escape => tab.press("escape")
    :back => tab.back()
    :reload => tab.reload()
  }

  questions = tab.browser_messages().size + tab.count(css("dialog", showing: "Keep editing"))
  expect questions == if field == "" { 0 } else { 1 }
}

test "nothing is asked after Save or Cancel" {
  tab = open_tab(sea_salt)
  tab.click(each("Paste a statement", "Edit Sea salt"))
  tab.type("Ingredient", "Rock salt")
  tab.type("The supplier's exact words", "Rock salt.")
  tab.click(each("Save", "Cancel"))
  tab.reload()
  expect tab.browser_messages() == []
}
