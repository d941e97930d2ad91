// What pausing a product does, on every screen.
import csv
import test_tabs { BrowserTab, css, open_tab, role, wait }
import ../test_helpers/reading_back {
  approval, approved_by_qa, changed_since_qa, clear_count, members, outcome, paused_cards,
  paused_notice, row, says_changed_elsewhere, warning_count,
}
import ../test_helpers/sample_ids { statement_address }
import ../test_helpers/steps {
  add_to, approve, choose, declare, delete, open_backup, pause, rename, resume,
}

with test_tabs

fn reviewed(tab: BrowserTab) -> List<Text> {
  tab.click("Review")
  tab.texts(css(".matrix strong"))
}

test "pausing Nacho triangles takes it off every list, and its allergens out of the oil" {
  set_time_limit(120s)
  tab = open_tab("/recipes")
  pause(tab, "Nacho triangles")
  expect members(tab, "Main fryer") == ["Nacho triangles Paused", "Sea salt chips"]
  expect warning_count(tab) == "1"

  others: List<Text> = [
    "Sea salt chips", "Teriyaki peanuts", "Tortilla strips", "Party mix", "Barbecue popcorn",
    "Salted popcorn",
  ]
  expect reviewed(tab) == others and paused_notice(tab) == "1 paused product is left out."
  expect clear_count(tab, "Sea salt chips") == 14
  expect row(tab, "Party mix")
    == "Gluten Contains May Oil?, Soy Contains, Peanut Contains, Tree nuts May, Sesame May"
  tab.click("Download findings")

  expect outcome(tab, "Sea salt chips")
    == "Over-declared, Gluten Not needed, Soy Not needed, Celery Not needed"
  expect tab.texts(css(".pack h2")).sorted() == others.sorted()
  expect paused_notice(tab) == "1 paused product is left out."
  tab.click("Download labels")
  expect tab.downloads().map(it => it.text().contains("Nacho triangles")) == [false, false]
  expect csv.rows(tab.downloads()[1].text(), ',').size == 1 + 84

  tab.click("Trails")
  expect tab.texts(css(".stop .name")) == ["Cheese powder", "Nacho dust"]
}

test "a product that's resumed after a reload is back in its place, and still approved" {
  set_time_limit(120s)
  tab = open_tab("/")
  at_first = tab.texts(css(".matrix tr"))
  approve(tab, "Nacho triangles")
  pause(tab, "Nacho triangles")
  wait(48h)
  tab.reload()
  resume(tab, "Nacho triangles")
  expect reviewed(tab).first() == "Nacho triangles" and paused_notice(tab) is none
  expect tab.texts(css(".matrix tr")) == at_first
  expect approval(tab, "Nacho triangles") == [approved_by_qa] and warning_count(tab) == "2"
}

test "a pause ends the approval of a product that shared its oil, until that's undone" {
  set_time_limit(120s)
  tab = open_tab("/labels")
  declare(tab, "Sea salt chips", [("Milk", "May contain")])
  approve(tab, "Sea salt chips")
  expect warning_count(tab) == "1"
  pause(tab, "Nacho triangles")
  expect outcome(tab, "Sea salt chips").starts_with("Over-declared")
  expect approval(tab, "Sea salt chips") == [
    changed_since_qa,
    "Milk was Oil and is Clear",
    "Gluten was Oil? and is Clear",
    "Soy was Oil? and is Clear",
    "Celery was Oil? and is Clear",
  ]
  expect warning_count(tab) == "2"
  tab.click("Undo")
  expect approval(tab, "Sea salt chips") == [approved_by_qa] and warning_count(tab) == "1"
}

test "a paused product no longer links two fryers" {
  tab = open_tab("/recipes")
  add_to(tab, "Main fryer", "Tortilla strips")
  expect row(tab, "Nacho triangles").contains("Peanut Oil,")
  expect row(tab, "Teriyaki peanuts").starts_with("Milk Oil,")
  expect warning_count(tab) == "4"
  pause(tab, "Tortilla strips")
  expect row(tab, "Nacho triangles") == "Milk Contains, Gluten May, Soy May, Celery May"
  expect row(tab, "Teriyaki peanuts")
    == "Gluten Contains May, Soy Contains, Peanut Contains, Tree nuts May, Sesame May"
  expect warning_count(tab) == "2"
}

test "a recipe that's changed during a pause is judged once its product is resumed" {
  set_time_limit(120s)
  tab = open_tab("/labels")
  approve(tab, "Salted popcorn")
  pause(tab, "Salted popcorn")
  tab.type("Add to Salted popcorn", "Peanuts")
  tab.click(role(:option, "Peanuts"))
  expect warning_count(tab) == "2"
  resume(tab, "Salted popcorn")
  expect outcome(tab, "Salted popcorn") == "Undeclared allergen, Peanut Missing, Tree nuts Missing"
  expect approval(tab, "Salted popcorn").first() == changed_since_qa and warning_count(tab) == "3"
}

test "printouts say that two paused products are left out, and a backup keeps them paused" {
  set_time_limit(120s)
  tab = open_tab(statement_address("Smoke flavor"))
  suggested = tab.texts(css(".suggestions li"))
  popcorns: List<Text> = ["Barbecue popcorn", "Salted popcorn"]
  for name in popcorns { pause(tab, name) }

  for (screen, names) in [("Review", ".matrix strong"), ("Labels", ".pack h2")] {
    tab.click(screen)
    tab.set_printing(true)
    expect tab.texts(css(names)).sorted()
      == ["Nacho triangles", "Party mix", "Sea salt chips", "Teriyaki peanuts", "Tortilla strips"]
    expect paused_notice(tab) == "2 paused products are left out."
    tab.set_printing(false)
  }

  tab.visit(statement_address("Smoke flavor"))
  expect tab.texts(css(".reader h2 .badge")) == ["Unread"]
  expect not suggested.is_empty() and tab.texts(css(".suggestions li")) == suggested

  choose(tab, "Download a backup")
  choose(tab, "Start from nothing")
  tab.click("Replace")
  expect paused_cards(tab) == []
  open_backup(tab, tab.downloads()[0].body)
  expect paused_cards(tab) == popcorns
}

test "pausing and resuming are each one change, and only products have the button" {
  tab = open_tab("/recipes")
  expect tab.count(css("[data-tip='Pause']")) == 7 and paused_cards(tab) == []
  tab.focus("Pause Nacho triangles")
  tab.press("enter")
  expect paused_cards(tab) == ["Nacho triangles"] and tab.is_focused("Resume Nacho triangles")
  expect members(tab, "Main fryer") == ["Nacho triangles Paused", "Sea salt chips"]
  resume(tab, "Nacho triangles")
  expect paused_cards(tab) == []
  expect members(tab, "Main fryer") == ["Nacho triangles", "Sea salt chips"]
  tab.click("Undo")
  expect paused_cards(tab) == ["Nacho triangles"]
  tab.click("Undo")
  expect paused_cards(tab) == [] and tab.is_disabled("Undo")
}

test "a paused product can be renamed, given other parts and fryers, and deleted" {
  tab = open_tab("/recipes")
  pause(tab, "Nacho triangles")
  rename(tab, "Nacho triangles", "Nachos")
  tab.click("Remove: Nacho dust")
  add_to(tab, "Nachos", "Cheese powder")
  tab.click("Remove: Nachos")
  add_to(tab, "Batch kettle", "Nachos")
  expect paused_cards(tab) == ["Nachos"]
  expect members(tab, "Nachos") == ["Corn masa", "Sunflower oil", "Cheese powder"]
  expect members(tab, "Batch kettle") == ["Teriyaki peanuts", "Tortilla strips", "Nachos Paused"]
  expect not row(tab, "Tortilla strips").contains("Milk")
  resume(tab, "Nachos")
  expect row(tab, "Tortilla strips").starts_with("Milk Oil,")

  pause(tab, "Nachos")
  delete(tab, "Nachos")
  expect paused_cards(tab) == []
  expect members(tab, "Batch kettle") == ["Teriyaki peanuts", "Tortilla strips"]
}

test "a paused product that goes into a mix keeps its oil, and says so, until the mix is paused" {
  tab = open_tab("/")
  at_first = ["Party mix", "Tortilla strips"].map(name => row(tab, name))
  for name in ["Sea salt chips", "Teriyaki peanuts"] { pause(tab, name) }
  note = "It's still made for Party mix, so it still uses any fryer that lists it."
  expect tab.texts(css(".still-made")) == [note, note]
  expect members(tab, "Party mix") == ["Sea salt chips Paused", "Teriyaki peanuts Paused"]
  expect ["Party mix", "Tortilla strips"].map(name => row(tab, name)) == at_first
  pause(tab, "Party mix")
  expect tab.count(css(".still-made")) == 0
  expect row(tab, "Tortilla strips") == "Gluten May"
}

test "a dialog doesn't undo a pause that another tab has made since it opened" {
  (tab, other) = (open_tab("/recipes"), open_tab("/recipes"))
  (begin, finish) = each(("Rename", "Save"), ("Delete", "Delete"))
  tab.click("{begin} Salted popcorn")
  if begin == "Rename" { tab.type("Name", "Popcorn") }
  pause(other, "Salted popcorn")
  tab.click(finish)
  expect says_changed_elsewhere(tab)
  expect paused_cards(other) == ["Salted popcorn"]
}
