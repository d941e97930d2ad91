import test_tabs { BrowserTab, css, open_tab, role, wait }
import ../test_helpers/reading_back {
  approval, approved_by_qa, changed_since_qa, on_card, outcome, says_changed_elsewhere,
}
import ../test_helpers/steps { approve, declare, delete, remove_label }

with test_tabs

test "a label is entered as one step, and lasts through a reload" {
  tab = open_tab("/labels")
  declare(tab, "Party mix", [
    ("Gluten", "Contains"), ("Soy", "Contains"), ("Peanut", "Contains"),
    ("Tree nuts", "May contain"), ("Sesame", "May contain"), ("Celery", "May contain"),
  ])
  expect outcome(tab, "Party mix") == "Undeclared allergen, Milk Missing"
  expect tab.is_focused("Edit the label of Party mix")
  tab.click("Undo")
  expect outcome(tab, "Party mix") == "No label"
  tab.click("Redo")
  tab.reload()
  expect on_card(tab, "Party mix", ".declarations p")
    == ["Contains: gluten, soy, peanut", "May contain: tree nuts, sesame, celery"]
}

test "the form starts from the label, and a declaration can be weakened or taken off" {
  tab = open_tab("/labels")
  declare(tab, "Tortilla strips", [("Milk", "Nothing"), ("Peanut", "May contain")])
  expect outcome(tab, "Tortilla strips") == "Matches"
}

test "Cancel changes nothing, in the form or before a removal" {
  tab = open_tab("/labels")
  tab.click("Edit the label of Salted popcorn")
  tab.type(role(:field, "Egg"), "Contains")
  tab.click("Cancel")
  tab.click("Remove the label of Salted popcorn")
  tab.click("Cancel")
  expect tab.is_disabled("Undo") and outcome(tab, "Salted popcorn") == "Matches"
}

test "a removed label isn't one that declares nothing" {
  tab = open_tab("/labels")
  remove_label(tab, "Salted popcorn")
  expect outcome(tab, "Salted popcorn") == "No label"
  declare(tab, "Salted popcorn", [])
  expect outcome(tab, "Salted popcorn") == "Matches"
}

test "a label isn't saved or removed over what another tab has done to it since" {
  (begin, finish) = each(("Edit", "Save"), ("Remove", "Remove"))
  (tab, other) = (open_tab("/labels"), open_tab("/labels"))
  tab.click("{begin} the label of Nacho triangles")
  declare(other, "Nacho triangles", [("Milk", "Nothing")])
  theirs = other.stored(:unsent, "plant")
  tab.click(finish)
  expect says_changed_elsewhere(tab) and tab.stored(:unsent, "plant") == theirs
}

test "a label isn't saved for a product that another tab has deleted" {
  (tab, other) = (open_tab("/labels"), open_tab("/recipes"))
  tab.click("Enter the label of Party mix")
  delete(other, "Party mix")
  tab.click("Save")
  expect says_changed_elsewhere(tab)
}

test "two tabs can each change a different label" {
  (tab, other) = (open_tab("/labels"), open_tab("/labels"))
  tab.click("Edit the label of Sea salt chips")
  tab.type(role(:field, "Milk"), "May contain")
  declare(other, "Teriyaki peanuts", [("Gluten", "Contains")])
  tab.click("Save")
  expect outcome(other, "Sea salt chips") == "Matches"
  expect outcome(tab, "Teriyaki peanuts") == "Matches"
}

test "on a phone, the form fits, and a saved label is followed to its new place" {
  tab = open_tab("/labels")
  tab.resize(360, 740)
  tab.click("Edit the label of Sea salt chips")
  expect not tab.overflows_horizontally(css("dialog"))
  tab.type(role(:field, "Milk"), "May contain")
  tab.click("Save")
  wait(1s)
  button = tab.bounding_box("Approve Sea salt chips")
  expect 0.0 < button.y and button.y + button.height < tab.bounding_box("Labels").y
}

// The review table, and the findings' CSV.
fn findings(tab: BrowserTab) -> (List<Text>, Text) {
  tab.click("Review")
  tab.click("Download findings")
  (tab.texts(css(".matrix tr")), tab.downloads().last()?.text() else panic("it was downloaded"))
}

test "changing and removing labels changes their approvals, and never the review" {
  set_time_limit(120s)
  tab = open_tab("/")
  at_first = findings(tab)
  approve(tab, "Nacho triangles")
  declare(tab, "Nacho triangles", [("Celery", "Contains")])
  expect outcome(tab, "Nacho triangles") == "Over-declared, Celery Too strong"
  expect approval(tab, "Nacho triangles")
    == [changed_since_qa, "Celery was declared “May contain” and is “Contains”"]
  expect findings(tab) == at_first

  remove_label(tab, "Nacho triangles")
  expect outcome(tab, "Nacho triangles") == "No label" and approval(tab, "Nacho triangles") == []
  expect findings(tab) == at_first
  for _ in 0..2 { tab.click("Undo") }
  expect approval(tab, "Nacho triangles") == [approved_by_qa]

  declare(tab, "Party mix", [
    ("Gluten", "Contains"), ("Soy", "Contains"), ("Peanut", "Contains"),
    ("Tree nuts", "May contain"), ("Sesame", "May contain"), ("Celery", "May contain"),
  ])
  expect outcome(tab, "Party mix") == "Undeclared allergen, Milk Missing"
  expect findings(tab) == at_first
}
