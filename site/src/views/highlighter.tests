import test_tabs { BrowserTab, css, open_blank_tab, open_tab }
import ../rules/plant { Plant }
import ../test_helpers/reading_back { clear_count, row }
import ../test_helpers/sample_ids { statement_address }
import ../test_helpers/steps { open_plant }

with test_tabs

// It says "Dried onion, anti-caking agent (E551). Packed in a facility that also handles celery."
const onion_powder = statement_address("Onion powder")

fn word(text: Str) -> Text { css(".word", text: text) }
fn selected(tab: BrowserTab) -> List<Text> { tab.texts(css("#selected q")) }

test "a phrase is dragged over, in either direction, and its mark reaches the table" {
  tab = open_tab(onion_powder)
  (from, to) = each(("anti", "agent"), ("agent", "anti"))
  tab.drag(word(from), word(to))
  tab.click("May contain")
  tab.click("Lupin")
  expect tab.texts(css(".mark-possible")) == ["anti-caking agent", "celery"]
  expect tab.texts(css(".marks b")) == ["May contain lupin", "May contain celery"]
  expect row(tab, "Nacho triangles").ends_with("Lupin May")
  expect row(tab, "Sea salt chips").ends_with("Lupin Oil?")
}

test "a drag that ends outside the statement is over" {
  tab = open_tab(onion_powder)
  tab.hover(word("Dried"))
  tab.pointer_down()
  tab.hover(word("onion"))
  tab.hover(css("h1"))
  tab.pointer_up()
  tab.hover(word("agent"))
  expect selected(tab) == ["Dried onion"]
}

test "each new selection takes its certainty from the wording" {
  tab = open_tab(onion_powder)
  pressed = css(".tray [aria-pressed=true]")
  tab.click(word("celery"))
  expect tab.texts(pressed) == ["May contain"]
  tab.click("May contain")
  tab.click(word("onion"))
  expect tab.texts(pressed) == ["Contains"]
  tab.drag(word("Packed"), word("celery"))
  expect tab.texts(pressed) == ["May contain"]
  tab.drag(word("agent"), word("celery"))
  expect tab.texts(pressed) == ["Contains"]
}

test "a phrase is selected by the keys" {
  tab = open_tab(onion_powder)
  for key in ["right", "right", "shift+left", "shift+left"] { tab.press_in(css("#wording"), key) }
  expect selected(tab) == ["Dried onion"]
  tab.press("escape")
  expect tab.is_disabled("Milk")
}

test "a phrase is selected by a finger, a word at a time" {
  tab = open_blank_tab()
  tab.add_touch_screen()
  tab.visit(onion_powder)
  tab.tap(word("caking"))
  tab.tap("Add the word before")
  tab.tap("Add the word after")
  expect selected(tab) == ["anti-caking agent"]
}

test "marking a definite phrase as possible changes nothing, and says why" {
  tab = open_tab(statement_address("Cheese powder"))
  tab.click(word("whey"))
  tab.click("May contain")
  tab.click("Milk")
  expect tab.is_visible("That's already marked “Contains milk”. Remove that mark first.")
  expect tab.is_disabled("Undo")
}

test "a new mark reopens another statement that has the same phrase" {
  tab = open_tab(statement_address("Popping corn"))
  tab.click(word("corn"))
  tab.click("Lupin")
  expect clear_count(tab, "Tortilla strips") == 0
  tab.click("Statements")
  expect tab.texts(css("h2 .badge")) == ["Check again"]
  expect tab.is_visible("Contains lupin · marked in Popping corn")
  tab.click("Dismiss corn: Contains lupin")
  expect clear_count(tab, "Tortilla strips") == 9
}

test "the word that the keys have reached is never off the screen, or under the header or the tray" {
  set_time_limit(120s)
  var plant = Plant()
  id = plant.add_ingredient("Long", "", "salt,\n".repeat(60))
  tab = open_plant(plant)
  tab.resize(each(1280, 900, 390), 700)
  tab.visit("/statements/{id}")
  tab.focus(css("#wording"))
  for (key, times) in [("end", 1), ("left", 20), ("home", 1), ("right", 20)] {
    for _ in 0..times { tab.press(key) }
    box = tab.bounding_box(css(".word.selected"))
    expect 0.0 <= box.y <= 700.0 - box.height
    for cover in [".shell > header", ".tray"] {
      expect not box.overlaps(tab.bounding_box(css(cover)))
    }
  }
}
