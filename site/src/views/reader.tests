import test_tabs { BrowserTab, css, in_row, open_tab, wait }
import ../rules/plant { Plant }
import ../test_helpers/reading_back { clear_count, row }
import ../test_helpers/sample_ids { statement_address }
import ../test_helpers/screens { show_statement }
import ../test_helpers/steps { add_to, mark_by_hand, open_plant, paste }

with test_tabs

test "answering the suggestions isn't enough, until the statement is marked as read" {
  tab = open_tab("/statements")
  expect tab.texts(css(".suggestions q"))
    == ["barley", "anchovies", "whey", "butter", "yeast extract", "mustard"]
  expect tab.is_visible("May contain gluten · marked in Soy sauce powder")
  tab.click("Accept barley: Contains gluten")
  tab.click("Accept anchovies: Contains fish")
  tab.click("Accept whey: Contains milk")
  tab.click("Dismiss butter: Contains milk")
  tab.click("Dismiss yeast extract: May contain gluten")
  expect tab.is_disabled("Mark as read")
  tab.click("Accept mustard: May contain mustard")
  expect tab.texts(css("mark")) == ["barley", "anchovies", "whey", "mustard"]
  expect clear_count(tab, "Barbecue popcorn") == 0

  tab.click("Statements")
  tab.click("Mark as read")
  tab.click("See the review")
  tab.reload()
  expect row(tab, "Barbecue popcorn")
    == "Milk Contains, Gluten Contains, Mustard May, Celery May, Fish Contains"
}

test "a dismissed suggestion can be brought back, and a removed mark is suggested again" {
  tab = open_tab("/statements")
  tab.click("Dismiss butter: Contains milk")
  tab.click("Accept whey: Contains milk")
  expect tab.count(css(".suggestions q")) == 4
  tab.click("Bring back 1 dismissed")
  tab.click("Remove whey: Contains milk")
  expect tab.count(css(".suggestions q")) == 6
}

test "an unread statement takes Clear from a product that only shares oil with it" {
  tab = open_tab("/")
  expect clear_count(tab, "Sea salt chips") == 10
  tab.click("Milk in Sea salt chips")
  tab.click(css("h3 a"))
  tab.click("Mark as unread")
  expect clear_count(tab, "Sea salt chips") == 0
  tab.press("ctrl+z")
  expect clear_count(tab, "Sea salt chips") == 10
  tab.click("Redo")
  expect clear_count(tab, "Sea salt chips") == 0
}

test "a pasted statement opens unread, with a warning if it looks cut off" {
  tab = open_tab("/statements")
  paste(tab, "Batter", "Flour (wheat, <b>iron</b>")
  expect tab.texts(css(".quotation")) == ["Flour (wheat, <b>iron</b>"]
  expect tab.texts(css("h2 .badge")) == ["Unread"]
  expect tab.texts(css(".origin")) == ["Not in any recipe yet"]
  expect tab.is_visible("The brackets don't pair up. Was the whole statement pasted?")
  tab.click("Undo")
  expect tab.is_visible("That statement isn't here any more.")
}

test "a wrapped precaution is suggested and selected as possible, in the supplier's own lines" {
  tab = open_tab("/statements")
  text = "Salt, whey. May contain traces of milk,\nsoy and\nsesame."
  paste(tab, "Spice", text)
  expect tab.texts(css(".suggestions q")) == ["whey", "milk", "soy", "sesame"]
  expect tab.texts(css(".suggestions b"))
    == ["Contains milk", "May contain milk", "May contain soy", "May contain sesame"]
  tab.click(css(".word", text: "sesame"))
  expect tab.texts(css(".tray [aria-pressed=true]")) == ["May contain"]
  tab.click("Edit Spice")
  expect tab.value("The supplier's exact words") == text
}

test "a mark that the wording disagrees with is kept, and only a weaker one is questioned" {
  tab = open_tab("/statements")
  paste(tab, "Spice", "Whey. May contain milk,\nlupin.")
  tab.click("Accept milk: May contain milk")
  mark_by_hand(tab, "Whey", "May contain", "Milk")
  mark_by_hand(tab, "lupin", "Contains", "Lupin")
  tab.reload()
  expect tab.texts(css(".marks q")) == ["Whey", "milk", "lupin"]
  expect tab.texts(css(".marks b")) == ["May contain milk", "May contain milk", "Contains lupin"]
  expect tab.texts(css(".suggestions b")) == ["Contains milk"]
}

test "a statement needs some words and a name of its own" {
  tab = open_tab("/statements")
  tab.click("Paste a statement")
  (name, text) = each(("Batter", " (). "), (" ", "Flour"), ("sea SALT ", "Salt"))
  tab.type("The supplier's exact words", text)
  tab.type("Ingredient", name)
  expect tab.is_disabled("Save")
  tab.press("enter")
  tab.click("Cancel")
  expect tab.is_disabled("Undo")
}

test "the list is searched by wording too" {
  tab = open_tab("/statements")
  tab.type("Search statements", "WHEY")
  expect tab.texts(css(".shelf nav strong")) == ["Cheese powder", "Smoke flavor"]
}

test "a double click removes only one mark, as one change, at any width" {
  set_time_limit(120s)
  tab = open_tab(statement_address("Cheese powder"))
  tab.resize(each(390, 800, 1366, 1920), 768)
  tab.double_click("Remove Cheddar cheese: Contains milk")
  expect tab.texts(css("mark")) == ["milk", "whey", "soy"]
  tab.click("Undo")
  expect tab.texts(css("mark")) == ["Cheddar cheese", "milk", "whey", "soy"]

  for phrase in ["Cheddar cheese", "milk"] {
    wait(1s)
    tab.click("Remove {phrase}: Contains milk")
  }

  expect tab.texts(css("mark")) == ["whey", "soy"]
}

test "pressing any mark's × twice, by pointer or by key, removes that mark alone" {
  set_time_limit(120s)

  // Only some are suggested again once they're removed, which moves the list in a narrow window.
  text = "Quark, filberts, whey, aroma, shellfish."
  var plant = Plant()
  id = plant.add_ingredient("Paste", "", text)
  plant.change_ingredient(id, it => {
    for word in wording.words(text) {
      it.statement.add_mark(Mark { span: word.span, allergen: :milk, certainty: :definite })
    }

    first = wording.words(text)[0]
    it.statement.add_mark(Mark { span: first.span, allergen: :soy, certainty: :possible })
  })

  tab = open_plant(plant)
  tab.visit("/statements/{id}")
  tab.resize(each(390, 1366), 768)
  is_by_key = each(false, true)
  marks = tab.texts(css(".marks li"))
  expect marks.size == 6
  for at, aimed_at in marks {
    button = css(".marks li:nth-child({at + 1}) button")
    if is_by_key {
      tab.focus(button)
      for _ in 0..2 { tab.press("enter") }
    } else {
      tab.double_click(button)
    }

    expect tab.texts(css(".marks li")) == marks.filter(it => it != aimed_at)
    tab.press("ctrl+z")
    expect tab.texts(css(".marks li")) == marks and tab.is_disabled("Undo")
    wait(1s)
  }
}

test "the outline has a line for each item" {
  tab = open_tab(statement_address("Sunflower oil"))
  tab.click("Outline")
  expect tab.texts(css(".line"))
    == ["High oleic sunflower oil,", "antioxidant (", "rosemary extract)."]
}

test "Dismiss and Remove leave a phrase's other allergen, and its other copies" {
  tab = open_tab("/statements")
  paste(tab, "Stock", "Shellfish. May contain shellfish.")
  tab.click("Dismiss shellfish: May contain molluscs")
  expect tab.texts(css(".suggestions b"))
    == ["Contains crustaceans", "Contains molluscs", "May contain crustaceans"]
  tab.click("Accept shellfish: May contain crustaceans")
  tab.click("Accept Shellfish: Contains molluscs")
  tab.click("Accept Shellfish: Contains crustaceans")
  tab.click("Remove Shellfish: Contains crustaceans")
  expect tab.texts(css(".marks b")) == ["Contains molluscs", "May contain crustaceans"]
}

test "a dismissed May contain is asked again once the phrase is marked Contains elsewhere" {
  tab = open_tab("/statements")
  tab.click("Dismiss yeast extract: May contain gluten")
  tab.visit(statement_address("Soy sauce powder"))
  tab.click(css(".word", text: "yeast"))
  tab.click("Add the word after")
  tab.click("Gluten")
  tab.visit(statement_address("Smoke flavor"))
  expect tab.is_visible("Accept yeast extract: Contains gluten")
}

test "May contain is asked as soon as Contains is dismissed" {
  tab = open_tab("/statements")
  paste(tab, "Toffee", "Not suitable for vegans: made with milk.")
  if each(true, false) {
    mark_by_hand(tab, "milk", "Contains", "Milk")
  } else {
    tab.click("Accept milk as Contains milk instead")
  }

  paste(tab, "Icing", "Sugar. May contain milk.")
  tab.click("Dismiss milk: Contains milk")
  expect tab.texts(css(".suggestions b")) == ["May contain milk"]
  expect tab.is_disabled("Mark as read")
  tab.click("Accept milk: May contain milk")
  tab.click("Mark as read")
  add_to(tab, "Salted popcorn", "Icing")
  expect row(tab, "Salted popcorn") == "Milk May"
}

test "a dismissed Contains is asked as May contain once the phrase is marked that way elsewhere" {
  tab = open_tab("/statements")
  paste(tab, "Icing", "Sugar, lecithin.")
  mark_by_hand(tab, "lecithin", "Contains", "Soy")
  paste(tab, "Brine", "Salt, lecithin.")
  brine = tab.address()
  tab.click("Dismiss lecithin: Contains soy")
  tab.click("Mark as read")
  add_to(tab, "Salted popcorn", "Brine")
  expect clear_count(tab, "Salted popcorn") == 14

  tab.click("Statements")
  paste(tab, "Crumb", "Rice, lecithin.")
  mark_by_hand(tab, "lecithin", "May contain", "Soy")
  expect clear_count(tab, "Salted popcorn") == 0

  // This loads the page afresh, so the dismissal is one that was saved.
  tab.visit(brine)
  expect tab.texts(css("h2 .badge")) == ["Check again"]
  expect tab.texts(css(".suggestions b")) == ["May contain soy"]
  tab.click("Dismiss lecithin: May contain soy")
  expect clear_count(tab, "Salted popcorn") == 14
}

test "nothing more is asked after Contains is dismissed, if nothing calls for May contain" {
  tab = open_tab("/statements")
  paste(tab, "Fat", "Cocoa butter.")
  tab.click("Dismiss butter: Contains milk")
  expect tab.is_visible("There are none to answer.") and tab.is_enabled("Mark as read")
}

test "a double click on Dismiss doesn't dismiss the May contain that takes its place" {
  tab = open_tab("/statements")
  paste(tab, "Toffee", "Not suitable for vegans: made with milk.")
  mark_by_hand(tab, "milk", "Contains", "Milk")
  paste(tab, "Icing", "Sugar. May contain milk.")
  tab.double_click("Dismiss milk: Contains milk")
  expect tab.texts(css(".suggestions b")) == ["May contain milk"]
}

// The statement's marks, and its suggestions.
fn lists(tab: BrowserTab) -> (Text, Text) {
  (tab.texts(css(".marks b")).join(", "), tab.texts(css(".suggestions b")).join(", "))
}

test "a Contains that's accepted as May contain is marked and dismissed, in one change" {
  tab = open_tab("/statements")
  paste(tab, "Brine", "Salt. Traces of peanut may be present.")
  tab.click("Accept peanut as May contain peanut instead")
  expect lists(tab) == ("May contain peanut", "")
  tab.click("Undo")
  expect lists(tab) == ("", "Contains peanut")
  expect not tab.has_text(css(".suggestions"), "Bring back")
  tab.click("Redo")
  tab.click("Bring back 1 dismissed")
  expect lists(tab) == ("May contain peanut", "Contains peanut")
}

test "a May contain that's accepted as Contains is saved just as if it were marked by hand" {
  (tab, by_hand) = (open_tab("/statements"), open_tab("/statements", browser: "another"))
  for it in [tab, by_hand] {
    paste(it, "Brine", "Salt. Traces of filberts cannot be excluded.")
    mark_by_hand(it, "filberts", "May contain", "Tree nuts")
    paste(it, "Praline", "Sugar, filberts.")
    expect lists(it) == ("", "May contain tree nuts")
  }

  tab.click("Accept filberts as Contains tree nuts instead")
  expect lists(tab) == ("Contains tree nuts", "")
  mark_by_hand(by_hand, "filberts", "Contains", "Tree nuts")
  expect tab.stored(:unsent, "plant") == by_hand.stored(:unsent, "plant")
}

test "each button that accepts shows the certainty that it gives, on a phone too" {
  tab = open_tab("/statements")
  tab.resize(360, 740)
  (phrase, allergen) = each(("whey", "milk"), ("mustard", "mustard"))
  certainty = each("Contains", "May contain")
  button = in_row(phrase, css("button", text: certainty))
  box = tab.bounding_box(button)
  expect box.x >= 0.0 and box.x + box.width <= 360.0
  tab.click(button)
  expect tab.texts(css(".marks li")) == ["{phrase} {certainty} {allergen}"]
  expect not tab.texts(css(".suggestions q")).has(phrase)
}

test "a plural in -ies isn't found, and a precaution runs on past a bar" {
  tab = open_tab("/statements")
  paste(tab, "Crumb", "Sugar, pastries.")
  tab.click("Mark as read")
  paste(tab, "Shell", "Pastry, salt.")
  mark_by_hand(tab, "Pastry", "Contains", "Gluten")
  show_statement(tab, "Crumb")
  expect tab.texts(css("h2 .badge")) == ["Read"]
  paste(tab, "Bar", "May contain nuts | Allergens: milk")
  expect tab.texts(css(".suggestions b")) == ["May contain tree nuts", "May contain milk"]
}

test "Read the next opens the first statement that's still to be read" {
  tab = open_tab(statement_address("Corn masa"))
  tab.click("Mark as unread")
  show_statement(tab, "Sea salt")
  tab.click("Read the next")
  expect tab.address() == statement_address("Corn masa")
  tab.click("Mark as read")
  tab.click("Read the next")
  expect tab.address() == statement_address("Smoke flavor")
}
