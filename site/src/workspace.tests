import json
import test_tabs { BrowserTab, css, open_tab }
import ./rules/sample { declaring }
import ./test_helpers/reading_back { says_changed_elsewhere }
import ./test_helpers/sample_ids { sample_id, statement_address }
import ./test_helpers/screens { go_to }
import ./test_helpers/steps { choose }

with test_tabs

// Each dialog that changes what's already there, with an item that it writes.
table Asking         | item: Str        | finish: Str {
  edit_statement     | "Popping corn"   | "Save"
  delete_statement   | "Popping corn"   | "Delete"
  delete_from_recipe | "Salted popcorn" | "Delete"
  rename_fryer       | "Main fryer"     | "Save"
  delete_fryer       | "Main fryer"     | "Delete"
  start_over         | "Cheese powder"  | "Replace"
}

fn begin(asking: Asking) -> BrowserTab {
  tab = open_tab(statement_address("Popping corn"))
  if asking is :rename_fryer | :delete_fryer { go_to(tab, :recipes) }
  match asking {
    :edit_statement => {
      tab.click("Edit Popping corn")
      tab.type("Supplier (optional)", "Hill Farm")
    }
    :delete_statement | :delete_from_recipe => tab.click("Delete Popping corn")
    :rename_fryer => {
      tab.click("Rename Main fryer")
      tab.type("Name", "Line 1")
    }
    :delete_fryer => tab.click("Delete Main fryer")
    :start_over => {
      tab.click("Mark as unread")
      choose(tab, "Start from nothing")
    }
  }

  tab
}

fn rename_in_another_tab(tab: BrowserTab, name: Str) -> Text {
  var plant = sample_plant()
  plant.rename(sample_id(name), "Changed meanwhile")
  tab.store(:unsent, "plant", json.encode(plant))
  json.encode(plant)
}

test "no dialog writes over an item that another tab has changed since it opened" {
  asking = each(Asking.all)
  tab = begin(asking)
  theirs = rename_in_another_tab(tab, asking.item)
  tab.click(asking.finish)
  expect tab.stored(:unsent, "plant") == theirs
  expect says_changed_elsewhere(tab)
}

test "a dialog goes ahead if another tab has only changed something else, and keeps that" {
  asking = each(Asking.all.filter(it => it != :start_over))
  tab = begin(asking)
  theirs = rename_in_another_tab(tab, "Cheese powder")
  tab.click(asking.finish)
  stored = tab.stored(:unsent, "plant") else panic("the plant was saved")
  expect stored != theirs and stored.contains("Changed meanwhile")
}

test "neither deleting a product nor starting over loses a label that another tab has just changed" {
  tab = open_tab("/recipes")
  tab.click("Remove: Smoke flavor")
  finish = each("Delete", "Replace")
  if finish == "Delete" {
    tab.click("Delete Salted popcorn")
  } else {
    choose(tab, "Start from nothing")
  }

  var theirs = sample_plant()
  theirs.remove_member(sample_id("Barbecue rub"), sample_id("Smoke flavor"))
  theirs.set_label(sample_id("Salted popcorn"), declaring(contains: [:milk]))
  tab.store(:unsent, "plant", json.encode(theirs))
  tab.click(finish)
  expect tab.stored(:unsent, "plant") == json.encode(theirs)
  expect says_changed_elsewhere(tab)
}

test "two tabs keep each other's marks, and neither can undo the other's" {
  (first, second) = (open_tab("/statements"), open_tab("/statements"))
  first.click("Accept barley: Contains gluten")
  second.click("Accept whey: Contains milk")
  expect first.texts(css("mark")) == ["barley", "whey"]
  expect first.is_disabled("Undo")
}

test "a click that races with another tab's new wording marks nothing" {
  tab = open_tab("/statements")
  tab.click("Accept barley: Contains gluten")
  marked = tab.stored(:unsent, "plant") else panic("the mark was saved")
  tab.store(:unsent, "plant", marked.replace("tamarind], whey", "tamarind], salt"), is_heard: false)
  tab.click("Accept whey: Contains milk")
  expect tab.texts(css("mark")) == ["barley"]
  expect tab.is_visible("Another tab has just made a change. Check it, and try again.")
}

test "just the last 100 changes can be undone" {
  set_time_limit(120s)
  tab = open_tab(statement_address("Sea salt"))
  for turn in 0..101 {
    tab.click(if turn % 2 == 0 { "Mark as unread" } else { "Mark as read" })
  }

  for _ in 0..100 { tab.click("Undo") }
  expect tab.is_disabled("Undo") and tab.texts(css("h2 .badge")) == ["Unread"]
}
