import test_tabs { css, open_tab }
import ../test_helpers/reading_back { clear_count, row }
import ../test_helpers/sample_ids { statement_address }
import ../test_helpers/steps { add_to, delete, rename }

with test_tabs

test "a new product isn't clear until it has a recipe" {
  tab = open_tab("/recipes")
  tab.click("Add a product")
  tab.type("Name", "Cheese puffs")
  tab.press("enter")
  expect tab.is_focused("Add to Cheese puffs")
  expect clear_count(tab, "Cheese puffs") == 0
  add_to(tab, "Cheese puffs", "Nacho dust")
  expect row(tab, "Cheese puffs") == "Milk Contains, Soy May, Celery May"
}

test "joining a fryer brings contact but no ingredient, and leaving takes it away" {
  tab = open_tab("/recipes")
  add_to(tab, "Main fryer", "Salted popcorn")
  expect row(tab, "Salted popcorn") == "Milk Oil, Gluten Oil?, Soy Oil?, Celery Oil?"
  tab.click("Recipes & oil")
  tab.click("Remove: Salted popcorn")
  expect clear_count(tab, "Salted popcorn") == 14
}

test "a renamed fryer keeps its products, and a deleted one passes nothing on" {
  tab = open_tab("/recipes")
  rename(tab, "Main fryer", "Line 1")
  tab.click("Delete Line 1")
  tab.click("Cancel")
  expect clear_count(tab, "Sea salt chips") == 10
  tab.click("Recipes & oil")
  delete(tab, "Line 1")
  expect clear_count(tab, "Sea salt chips") == 14
}

test "an item can't be given a name with nothing visible in it" {
  (address, opener, field) = each(
    ("/recipes", "Add a product", "Name"),
    ("/recipes", "Rename Main fryer", "Name"),
    (statement_address("Sea salt"), "Edit Sea salt", "Ingredient"),
  )
  tab = open_tab(address)
  tab.click(opener)
  tab.type(field, "\u{200b} \u{3164}")
  expect tab.is_disabled("Save")
  tab.type(field, "\u{200b}李")
  expect tab.is_enabled("Save")
}
