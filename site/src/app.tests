import test_tabs { css, open_tab, role }
import ./views/reading_back { row }

with test_tabs

test "a wrong address leads back to the review" {
  tab = open_tab("/nowhere")
  tab.click("Go to the review")
  expect tab.address() == "/"
}

test "a plant is built from nothing, and its milk is followed into shared oil" {
  tab = open_tab("/")
  tab.click("Start your own")
  tab.click("Go to the statements")
  for (name, text) in [("Tang", "Salt, quark (dried)"), ("Corn", "Corn")] {
    tab.click("Paste a statement")
    tab.type("Ingredient", name)
    tab.type("The supplier's exact words", text)
    tab.click("Save")
    if name == "Tang" {
      tab.click(css(".word", text: "quark"))
      tab.click("Milk")
    }

    tab.click("Mark as read")
  }

  tab.click("Recipes & oil")
  for (kind, name, members) in [
    ("seasoning", "Dust", "Tang"), ("product", "Puffs", "Corn Dust"), ("product", "Chips", "Corn"),
    ("fryer", "Vat", "Puffs Chips"),
  ] {
    tab.click("Add a {kind}")
    tab.type("Name", name)
    tab.click("Save")
    for member in members.words() {
      tab.type("Add to {name}", member)
      tab.press("enter")
    }
  }

  tab.reload()
  expect row(tab, "Puffs") == "Milk Contains"
  expect row(tab, "Chips") == "Milk Oil"
  tab.click("Milk in Chips")
  expect tab.texts(css("mark")) == ["quark"]
}

test "random use of any screen never breaks the page" {
  set_time_limit(120s)
  open_tab(each("/", "/trails", "/statements", "/recipes")).run_random_steps(40)
}
