import json
import test_tabs { BrowserTab, css, open_tab }
import ./rules/sample { declaring }

with test_tabs

// Each dialog that changes what's already there, with an item that it writes.
table Asking         | address: Str    | item: Id | finish: Str {
  edit_statement     | "/statements/7" | 7        | "Save"
  delete_statement   | "/statements/7" | 7        | "Delete"
  delete_from_recipe | "/statements/7" | 20       | "Delete"
  rename_fryer       | "/recipes"      | 21       | "Save"
  delete_fryer       | "/recipes"      | 21       | "Delete"
  start_over         | "/statements/7" | 1        | "Replace"
}

fn begin(asking: Asking) -> BrowserTab {
  tab = open_tab(asking.address)
  match asking {
    :edit_statement => {
      tab.click("Edit Popping corn")
      tab.type("Supplier (optional)", "Hill Farm")
    }
    :delete_statement | :delete_from_recipe => tab.click("Delete Popping corn")
    :rename_fryer => {
      tab.click("Rename Main fryer")
      tab.type("Name", "Line 1")
    }
    :delete_fryer => tab.click("Delete Main fryer")
    :start_over => {
      tab.click("Mark as unread")
      tab.click("Backups and starting over")
      tab.click("Start from nothing")
    }
  }

  tab
}

fn rename_in_another_tab(tab: BrowserTab, id: Id) -> Text {
  var plant = sample_plant()
  plant.rename(id, "Changed meanwhile")
  tab.store(:unsent, "plant", json.encode(plant))
  json.encode(plant)
}

test "no dialog writes over an item that another tab has changed since it opened" {
  asking = each(Asking.all)
  tab = begin(asking)
  theirs = rename_in_another_tab(tab, asking.item)
  tab.click(asking.finish)
  expect tab.stored(:unsent, "plant") == theirs
  expect tab.is_visible(
    "Another tab has changed this since you began. Look at it, and start again."
  )
}

test "a dialog goes ahead if another tab has only changed something else, and keeps that" {
  asking = each(Asking.all.filter(it => it != :start_over))
  tab = begin(asking)
  theirs = rename_in_another_tab(tab, 1)
  tab.click(asking.finish)
  stored = tab.stored(:unsent, "plant") else panic("the plant was saved")
  expect stored != theirs and stored.contains("Changed meanwhile")
}

test "the browser asks before a reload loses marks that it had no room for" {
  tab = open_tab("/statements")
  tab.set_storage_full(true)
  tab.click("Accept barley: Contains gluten")
  tab.reload()
  expect tab.browser_messages() == ["Leave site?"]
}

test "leaving the page asks just when what's on the screen would be lost, and a link never does" {
  tab = open_tab("/statements")
  for step in [
    "Accept barley: Contains gluten",
    "Accept whey: Contains milk",
    each("Undo", "Accept anchovies: Contains fish"),
  ] {
    tab.set_storage_full(each(true, false))
    tab.click(step)
  }

  tab.click("Review")
  tab.back()
  shown = tab.texts(css("mark"))
  expect tab.browser_messages() == []
  tab.reload()
  expect (tab.browser_messages() == ["Leave site?"]) == (tab.texts(css("mark")) != shown)
}

test "neither deleting a product nor starting over loses a label that another tab has just changed" {
  tab = open_tab("/recipes")
  tab.click("Remove: Smoke flavor")
  finish = each("Delete", "Replace")
  if finish == "Delete" {
    tab.click("Delete Salted popcorn")
  } else {
    tab.click("Backups and starting over")
    tab.click("Start from nothing")
  }

  var theirs = sample_plant()
  theirs.remove_member(13, 6)
  theirs.set_label(20, declaring(contains: [:milk]))
  tab.store(:unsent, "plant", json.encode(theirs))
  tab.click(finish)
  expect tab.stored(:unsent, "plant") == json.encode(theirs)
  expect tab.is_visible(
    "Another tab has changed this since you began. Look at it, and start again."
  )
}
