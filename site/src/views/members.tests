import random
import test_tabs { css, open_tab, role }
import unicode
import ../rules/plant { Body, Plant }
import ../test_helpers/reading_back { members, row }
import ../test_helpers/steps { open_plant, paste, type_and_enter }

with test_tabs

test "a fryer is offered the products that it doesn't have, before anything is typed" {
  tab = open_tab("/recipes")
  tab.click("Add to Main fryer")
  expect tab.texts(role(:option))
    == ["Barbecue popcorn", "Party mix", "Salted popcorn", "Teriyaki peanuts", "Tortilla strips"]
}

test "a product isn't offered the mix that it goes into" {
  tab = open_tab("/recipes")
  (holder, offered) = each(("Sea salt chips", 0), ("Salted popcorn", 1))
  tab.type("Add to {holder}", "party")
  expect tab.count(role(:option)) == offered
}

test "Backspace and Delete only edit what's typed" {
  tab = open_tab("/recipes")
  for holder in ["Nacho triangles", "Main fryer"] {
    tab.type("Add to {holder}", "sa")
    tab.press("backspace")
    expect tab.value("Add to {holder}") == "s"
    for _ in 0..4 { tab.press("backspace") }
    tab.press("delete")
  }

  expect members(tab, "Nacho triangles") == ["Corn masa", "Sunflower oil", "Nacho dust"]
  expect members(tab, "Main fryer") == ["Nacho triangles", "Sea salt chips"]
  expect row(tab, "Nacho triangles").starts_with("Milk Contains,")
  expect row(tab, "Sea salt chips").starts_with("Milk Oil,")
}

// Tab is left out, since it's the way to leave a field.
const field_keys: List<Text> = [
  "backspace", "delete", "left", "right", "up", "down", "home", "end", "space", "enter", "escape",
  "s", "a", ",", "shift+backspace", "ctrl+backspace", "ctrl+delete", "ctrl+a", "ctrl+x", "ctrl+z",
]

// These keys need Chromium, where a tab is slow to open. So one tab takes many short runs, and each
// key has its turn to be the first in an empty field.
test "no run of keys in a field takes a member out, or strays onto a button" {
  set_time_limit(120s)
  (holder, seed) = each(("Nacho dust", 1), ("Nacho triangles", 2), ("Main fryer", 3))
  var rng = random.new(seed)
  (tab, field) = (open_tab("/recipes"), "Add to {holder}")
  for first in field_keys {
    tab.type(field, "")
    for key in [first] + List.filled_by(5, _ => field_keys[rng.below(field_keys.size)]) {
      before = members(tab, holder)
      tab.press(key)
      after = members(tab, holder)
      expect before.all(member => after.has(member))
      expect tab.is_focused(field)
    }
  }
}

test "a member is taken out by keyboard alone, with its own button, until Undo" {
  tab = open_tab("/recipes")
  tab.focus("Add to Nacho triangles")
  tab.press("shift+tab")
  expect tab.is_focused("Remove: Nacho dust")
  tab.press(each("enter", "space"))
  expect members(tab, "Nacho triangles") == ["Corn masa", "Sunflower oil"]
  expect tab.has_text(role(:status), "Removed: Nacho dust")
  expect row(tab, "Nacho triangles") == "Gluten May"
  expect row(tab, "Sea salt chips") == "Gluten Oil?"
  tab.click("Undo")
  expect row(tab, "Nacho triangles").starts_with("Milk Contains,")
  expect row(tab, "Sea salt chips").starts_with("Milk Oil,")
}

test "pressing a remove button twice takes out one member, which Ctrl+Z puts back" {
  tab = open_tab("/recipes")
  if each(true, false) {
    tab.double_click("Remove: Nacho triangles")
  } else {
    tab.focus("Remove: Nacho triangles")
    for _ in 0..2 { tab.press("enter") }
  }

  expect members(tab, "Main fryer") == ["Sea salt chips"]
  tab.press("ctrl+z")
  expect members(tab, "Main fryer") == ["Nacho triangles", "Sea salt chips"]
}

test "Enter adds what's named in full, or nothing if that's a member already" {
  set_time_limit(120s)
  tab = open_tab("/statements")
  paste(tab, "Milk powder", "Skimmed milk.")
  paste(tab, "Coconut milk powder", "Coconut.")
  tab.click("Recipes & oil")
  with_milk: List<Text> = ["Popping corn", "Sunflower oil", "Sea salt", "Milk powder Unread"]

  tab.type("Add to Salted popcorn", " milk powder")
  expect tab.texts(role(:option)) == ["Milk powder Unread", "Coconut milk powder Unread"]
  tab.press("enter")
  expect members(tab, "Salted popcorn") == with_milk

  type_and_enter(tab, "Salted popcorn", "Milk powder")
  expect members(tab, "Salted popcorn") == with_milk
  if each(true, false) {
    tab.click(role(:option))
  } else {
    for key in ["down", "enter"] { tab.press(key) }
  }

  type_and_enter(tab, "Salted popcorn", "Sea salt")
  expect members(tab, "Salted popcorn") == with_milk + ["Coconut milk powder Unread"]

  type_and_enter(tab, "Barbecue popcorn", "coco")
  expect members(tab, "Barbecue popcorn").last() == "Coconut milk powder Unread"
}

// Each of these is found by a search for another, and some differ only in an accent.
const nested_names: List<Text> = [
  "Milk", "A milk", "Milk 2", "Crème", "Creme", "Bitter crème", "Weiß", "Edelweiss", "Nut", "Donut",
]

test "a whole name and Enter add just that, once, however it's typed and whatever else matches" {
  set_time_limit(120s)
  (holder, member, seed) = each(
    (Body.seasoning([]), Body.seasoning([]), 1),
    (Body.product([]), Body.product([]), 2),
    (Body.fryer([]), Body.product([]), 3),
  )
  var rng = random.new(seed)
  var plant = Plant()
  _ = plant.add("Holder", holder)
  for name in nested_names { _ = plant.add(name, member) }
  tab = open_plant(plant)
  tab.click("Recipes & oil")

  var turns = nested_names + nested_names
  rng.shuffle(edit turns)
  var wanted = List<Text>()
  for name in turns {
    cased = [name, unicode.upper(name), unicode.lower(name)][rng.below(3)]
    space = ["", " ", "\u{a0}"][rng.below(3)]
    tab.type("Add to Holder", "{space}{cased}{space}")
    if not wanted.has(name) {
      expect tab.texts(role(:option)).first() == name
      wanted.push(name)
    }

    tab.press("enter")
    expect members(tab, "Holder") == wanted
  }
}

test "Enter adds the first option if nothing is typed, or what's named can't be added" {
  set_time_limit(120s)
  tab = open_tab("/recipes")
  tab.click("Add to Salted popcorn")
  tab.press("enter")
  expect members(tab, "Salted popcorn")
    == ["Popping corn", "Sunflower oil", "Sea salt", "Barbecue popcorn"]
  type_and_enter(tab, "Batch kettle", "Sea salt")
  expect members(tab, "Batch kettle") == ["Teriyaki peanuts", "Tortilla strips", "Sea salt chips"]
}

test "a field says so when nothing matches, and Enter changes nothing" {
  tab = open_tab("/recipes")
  tab.type("Add to Main fryer", "zzz")
  expect tab.is_visible("There's nothing like that to add.")
  tab.press("enter")
  expect members(tab, "Main fryer") == ["Nacho triangles", "Sea salt chips"]
  expect tab.is_disabled("Undo")
}
