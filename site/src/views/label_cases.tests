// The owner's cases for labels, each from start to finish. The first is in labels_screen.tests.
import test_tabs { BrowserTab, css, open_tab, wait }
import ../test_helpers/old_saves { sample_before_labels }
import ../test_helpers/reading_back {
  approval, approved_by_qa, changed_since_qa, on_card, outcome, says_changed_elsewhere,
  warning_count,
}
import ../test_helpers/sample_ids { statement_address }
import ../test_helpers/screens { go_to }
import ../test_helpers/steps {
  add_to, approve, choose, declare, open_backup, paste, remove_label, rename, reword,
}

with test_tabs

test "reading Smoke flavor shows what Barbecue popcorn's label lacks" {
  tab = open_tab("/statements")
  tab.click("Accept barley: Contains gluten")
  expect warning_count(tab) == "3"
  expect outcome(tab, "Barbecue popcorn") == "Undeclared allergen, Gluten Missing"

  tab.click("Smoke flavor")
  for answer in [
    "Dismiss butter: Contains milk",
    "Accept anchovies: Contains fish",
    "Accept whey: Contains milk",
    "Accept yeast extract: May contain gluten",
    "Accept mustard: May contain mustard",
    "Mark as read",
  ] {
    tab.click(answer)
  }

  expect outcome(tab, "Barbecue popcorn")
    == "Undeclared allergen, Gluten Missing, Mustard Missing, Fish Missing"
  expect on_card(tab, "Barbecue popcorn", ".needs")
    == ["Contains", "May contain", "Contains"].map(it => "Needs “{it}”, declares nothing")
  declare(tab, "Barbecue popcorn", [
    ("Gluten", "Contains"), ("Fish", "Contains"), ("Mustard", "May contain"),
  ])
  expect outcome(tab, "Barbecue popcorn") == "Matches"
}

test "an approval outlasts a new name, and stands again once revised wording is read" {
  tab = open_tab("/labels")
  approve(tab, "Nacho triangles")
  rename(tab, "Nacho triangles", "Nachos")
  expect approval(tab, "Nachos") == [approved_by_qa]

  tab.visit(statement_address("Corn masa"))
  reword(
    tab,
    "Corn masa",
    "Whole yellow corn, lime. Milled on equipment that also processes wheat.",
  )
  expect outcome(tab, "Nachos") == "Can't confirm yet"
    and approval(tab, "Nachos") == [changed_since_qa]
  expect on_card(tab, "Nachos", ".gaps li") == ["Corn masa: Unread"]
  expect outcome(tab, "Tortilla strips") == "Can't confirm yet"
  expect warning_count(tab) == "3"

  wait(48h)
  tab.visit(statement_address("Corn masa"))
  tab.click("Mark as read")
  expect approval(tab, "Nachos") == [approved_by_qa]
}

test "joining a fryer ends an approval, until that's undone" {
  tab = open_tab("/labels")
  approve(tab, "Salted popcorn")
  add_to(tab, "Batch kettle", "Salted popcorn")
  expect warning_count(tab) == "3"
  expect outcome(tab, "Salted popcorn")
    == "Undeclared allergen, Gluten Missing, Soy Missing, Peanut Missing, Tree nuts Missing, Sesame Missing"
  expect on_card(tab, "Salted popcorn", ".needs")
    == List<Text>.filled(5, "Needs “May contain”, declares nothing")
  expect approval(tab, "Salted popcorn") == [
    changed_since_qa,
    "Gluten was Clear and is Oil Oil?",
    "Soy was Clear and is Oil",
    "Peanut was Clear and is Oil",
    "Tree nuts was Clear and is Oil?",
    "Sesame was Clear and is Oil?",
  ]
  expect warning_count(tab) == "3"
  tab.click("Undo")
  expect approval(tab, "Salted popcorn") == [approved_by_qa] and warning_count(tab) == "2"
}

test "a label that still matches has to be approved again if a sign changes" {
  tab = open_tab("/labels")
  declare(tab, "Sea salt chips", [("Milk", "May contain")])
  approve(tab, "Sea salt chips")
  expect warning_count(tab) == "1"
  add_to(tab, "Sea salt chips", "Corn masa")
  expect outcome(tab, "Sea salt chips") == "Matches" and warning_count(tab) == "2"
  expect approval(tab, "Sea salt chips") == [changed_since_qa, "Gluten was Oil? and is May"]
  approve(tab, "Sea salt chips")
  expect approval(tab, "Sea salt chips") == [approved_by_qa]
}

// The review table, and the findings' CSV.
fn findings(tab: BrowserTab) -> (List<Text>, Text) {
  tab.click("Review")
  tab.click("Download findings")
  (tab.texts(css(".matrix tr")), tab.downloads().last()?.text() else panic("it was downloaded"))
}

test "changing and removing labels changes their approvals, and never the review" {
  set_time_limit(120s)
  tab = open_tab("/")
  at_first = findings(tab)
  approve(tab, "Nacho triangles")
  declare(tab, "Nacho triangles", [("Celery", "Contains")])
  expect outcome(tab, "Nacho triangles") == "Over-declared, Celery Too strong"
  expect approval(tab, "Nacho triangles")
    == [changed_since_qa, "Celery was declared “May contain” and is “Contains”"]
  expect findings(tab) == at_first

  remove_label(tab, "Nacho triangles")
  expect outcome(tab, "Nacho triangles") == "No label" and approval(tab, "Nacho triangles") == []
  expect findings(tab) == at_first
  for _ in 0..2 { tab.click("Undo") }
  expect approval(tab, "Nacho triangles") == [approved_by_qa]

  declare(tab, "Party mix", [
    ("Gluten", "Contains"), ("Soy", "Contains"), ("Peanut", "Contains"),
    ("Tree nuts", "May contain"), ("Sesame", "May contain"), ("Celery", "May contain"),
  ])
  expect outcome(tab, "Party mix") == "Undeclared allergen, Milk Missing"
  expect findings(tab) == at_first
}

test "an open suggestion holds an approval back, and it lasts through a reload and a backup" {
  set_time_limit(120s)
  tab = open_tab("/labels")
  approve(tab, "Salted popcorn")
  tab.click("Statements")
  paste(tab, "Antioxidant", "Rosemary extract.")
  tab.click(css(".word", text: "Rosemary"))
  for step in ["Add the word after", "May contain", "Soy"] { tab.click(step) }
  expect approval(tab, "Salted popcorn") == [changed_since_qa]
  expect on_card(tab, "Salted popcorn", ".gaps li") == ["Sunflower oil: Check again"]
  expect not tab.texts(css(".outcome")).any(it => it is "Matches" | "Over-declared")

  tab.visit(statement_address("Sunflower oil"))
  tab.click("Dismiss rosemary extract: May contain soy")
  expect approval(tab, "Salted popcorn") == [approved_by_qa]
  tab.reload()
  expect approval(tab, "Salted popcorn") == [approved_by_qa]

  choose(tab, "Download a backup")
  choose(tab, "Start from nothing")
  expect tab.has_text(css("dialog"), "Labels and approvals go too.")
  tab.click("Replace")
  expect warning_count(tab) is none
  open_backup(tab, tab.downloads()[0].body)
  expect approval(tab, "Salted popcorn") == [approved_by_qa]
}

test "approving is refused once another tab has taken the product out of its fryer" {
  (tab, other) = (open_tab("/labels"), open_tab("/recipes"))
  tab.click("Approve Tortilla strips")
  tab.type("Your name", "QA")
  other.click("Remove: Tortilla strips")
  tab.click("Approve")
  expect says_changed_elsewhere(tab)
  tab.click("Cancel")
  expect approval(tab, "Tortilla strips") == [] and approval(other, "Tortilla strips") == []
}

test "a save or a backup from before there were labels opens with none" {
  tab = open_tab("/")
  if each("backup", "save") == "backup" {
    open_backup(tab, sample_before_labels)
  } else {
    tab.store(:unsent, "plant", sample_before_labels)
    tab.reload()
  }

  go_to(tab, :labels)
  expect tab.texts(css(".outcome")) == List<Text>.filled(7, "No label")
  expect warning_count(tab) is none
}
