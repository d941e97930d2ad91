// What becomes of a suggestion when the ingredient that raised it is revised or deleted.
import test_tabs { BrowserTab, css, in_row, open_tab }
import ../test_helpers/old_saves { sample_with_leftovers }
import ../test_helpers/reading_back { outcome, warning_count }
import ../test_helpers/screens { show_statement }
import ../test_helpers/steps { add_to, choose, delete, mark_by_hand, open_backup, paste, reword }

with test_tabs

// Nut paste was read with its filberts overlooked, and Topping's mark has raised a doubt.
fn doubt_nut_paste() -> BrowserTab {
  tab = open_tab("/statements")
  paste(tab, "Nut paste", "Sugar, filberts.")
  tab.click("Mark as read")
  add_to(tab, "Salted popcorn", "Nut paste")
  tab.click("Statements")
  paste(tab, "Topping", "Filberts, salt.")
  mark_by_hand(tab, "Filberts", "Contains", "Tree nuts")
  tab
}

// Its badge, and then each suggestion's phrase and mark.
fn asked_in(tab: BrowserTab, name: Str) -> List<Text> {
  show_statement(tab, name)
  tab.texts(css("h2 .badge, .suggestions q, .suggestions b"))
}

const doubted: List<Text> = ["Check again", "filberts", "Contains tree nuts"]

fn popcorns_standing(tab: BrowserTab) -> List<Text> {
  tab.click("Review")
  tab.texts(in_row("Salted popcorn", css("small")))
}

test "Check again outlasts the mark that raised it, a reload and a backup, until it's answered" {
  set_time_limit(120s)
  tab = doubt_nut_paste()
  if each(true, false) {
    reword(tab, "Topping", "Hazelnuts, salt.")
  } else {
    delete(tab, "Topping")
  }

  expect asked_in(tab, "Nut paste") == doubted
  expect outcome(tab, "Salted popcorn") == "Can't confirm yet"

  tab.reload()
  choose(tab, "Download a backup")
  other = open_tab("/", browser: "laptop")
  choose(other, "Start from nothing")
  open_backup(other, tab.downloads()[0].body)
  for it in [tab, other] {
    expect outcome(it, "Salted popcorn") == "Can't confirm yet"
    expect asked_in(it, "Nut paste") == doubted
  }

  tab.click("Accept filberts: Contains tree nuts")
  expect asked_in(tab, "Nut paste") == ["Read"]
  expect outcome(tab, "Salted popcorn") == "Undeclared allergen, Tree nuts Missing"
  expect warning_count(tab) == "3"

  other.click("Dismiss filberts: Contains tree nuts")
  expect asked_in(other, "Nut paste") == ["Read"]
  expect popcorns_standing(other) == ["Clear of all 14"]
  expect outcome(other, "Salted popcorn") == "Matches"
}

test "removing a mark by its ×, or undoing it, takes back what it suggested" {
  tab = doubt_nut_paste()
  tab.click(each("Remove Filberts: Contains tree nuts", "Undo"))
  expect asked_in(tab, "Nut paste") == ["Read"]
  expect popcorns_standing(tab) == ["Clear of all 14"]
}

test "an unread statement keeps what a deleted one suggested, and a later one doesn't get it" {
  tab = open_tab("/statements")
  before = asked_in(tab, "Smoke flavor")
  show_statement(tab, "Soy sauce powder")
  delete(tab, "Soy sauce powder")
  expect asked_in(tab, "Smoke flavor") == before
  expect tab.count(css(".suggestions q")) == 6
  expect tab.is_visible("Accept yeast extract: May contain gluten")
  paste(tab, "Stock", "Salt, yeast extract.")
  expect asked_in(tab, "Stock") == ["Unread"]
}

test "a suggestion says where its mark was, unless something else still calls for it" {
  tab = doubt_nut_paste()
  reword(tab, "Topping", "Hazelnuts, salt.")
  show_statement(tab, "Nut paste")
  expect tab.is_visible("Contains tree nuts · marked in the old wording of Topping")
  for name in ["Topping", "Cheese powder"] {
    show_statement(tab, name)
    delete(tab, name)
  }

  show_statement(tab, "Nut paste")
  expect tab.is_visible("Contains tree nuts · marked in an ingredient that was deleted")
  show_statement(tab, "Smoke flavor")
  expect tab.texts(in_row("whey", css("small"))) == ["Contains milk · a common word"]
}

test "a mark that outlasts a revision stays as certain elsewhere, and its × still takes that back" {
  tab = doubt_nut_paste()
  tab.click("Undo")
  reword(tab, "Topping", "Salt. May contain filberts.")
  mark_by_hand(tab, "filberts", "May contain", "Tree nuts")
  reword(tab, "Topping", each("Sugar. May contain filberts.", "Salt, filberts."))
  expect asked_in(tab, "Nut paste") == doubted
  show_statement(tab, "Topping")
  tab.click("Remove filberts: May contain tree nuts")
  expect asked_in(tab, "Nut paste") == ["Read"]
}

test "undoing the deletion and then the mark takes the suggestion back" {
  tab = doubt_nut_paste()
  delete(tab, "Topping")
  for _ in 0..2 { tab.click("Undo") }
  expect asked_in(tab, "Nut paste") == ["Read"]
}

test "an open form saves though another tab has left a suggestion, or changed where one is left" {
  tab = doubt_nut_paste()
  other = open_tab("/statements")
  if each(true, false) {
    tab.click("Edit Topping")
    tab.type("The supplier's exact words", "Hazelnuts, salt.")
    show_statement(other, "Nut paste")
    other.click("Mark as unread")
  } else {
    show_statement(tab, "Nut paste")
    tab.click("Edit Nut paste")
    tab.type("The supplier's exact words", "Honey, sugar, filberts.")
    show_statement(other, "Topping")
    delete(other, "Topping")
  }

  tab.click("Save")
  expect tab.count(css("dialog")) == 0
  expect asked_in(other, "Nut paste") == ["Unread", "filberts", "Contains tree nuts"]
}

test "what its own old wording and a deleted ingredient left both follow a statement's revisions" {
  set_time_limit(120s)
  tab = open_tab("/statements")
  match each("by hand", "save", "backup") {
    "save" => tab.store(:unsent, "plant", sample_with_leftovers)
    "backup" => open_backup(tab, sample_with_leftovers)
    else => {
      paste(tab, "Nut paste", "Quark, filberts.")
      mark_by_hand(tab, "Quark", "Contains", "Milk")
      paste(tab, "Topping", "Filberts, salt.")
      mark_by_hand(tab, "Filberts", "Contains", "Tree nuts")
      delete(tab, "Topping")
      show_statement(tab, "Nut paste")
      reword(tab, "Nut paste", "Filberts, quarks.")
    }
  }

  tab.reload()
  show_statement(tab, "Nut paste")
  expect tab.texts(css(".suggestions .phrase")) == [
    "Filberts Contains tree nuts · marked in an ingredient that was deleted",
    "quarks Contains milk · marked in the old wording",
  ]
  reword(tab, "Nut paste", "Salt. May contain filberts, quarks.")
  expect tab.texts(css(".suggestions .phrase")) == [
    "filberts May contain tree nuts · marked in an ingredient that was deleted",
    "quarks May contain milk · marked in the old wording",
  ]
}

test "a statement's own old wording is named before a mark elsewhere, and no × takes it back" {
  tab = open_tab("/statements")
  for name in ["Curd", "Dip"] {
    paste(tab, name, "Quark.")
    mark_by_hand(tab, "Quark", "Contains", "Milk")
  }

  reword(tab, "Dip", "Quarks.")
  asked: List<Text> = ["Quarks Contains milk · marked in the old wording"]
  expect tab.texts(css(".suggestions .phrase")) == asked
  show_statement(tab, "Curd")
  tab.click("Remove Quark: Contains milk")
  show_statement(tab, "Dip")
  expect tab.texts(css(".suggestions .phrase")) == asked
  tab.click("Accept Quarks: Contains milk")
  tab.click("Remove Quarks: Contains milk")
  expect tab.texts(css(".suggestions .phrase")) == asked
}
