import json
import test_tabs { BrowserTab, css, open_blank_tab, open_tab, role, wait }
import ../rules/sample { sample_plant }
import ../test_helpers/reading_back {
  approval, approved_by_qa, changed_since_qa, on_card, outcome, says_changed_elsewhere,
  warning_count,
}
import ../test_helpers/sample_ids { sample_id, statement_address }
import ../test_helpers/steps {
  add_to, approve, choose, declare, delete, open_backup, paste, pause, remove_label, rename, resume,
  reword,
}

with test_tabs

fn begin(product: Str) -> BrowserTab {
  tab = open_tab("/labels")
  tab.click("Approve {product}")
  tab.type("Your name", "QA")
  tab
}

test "a blank name approves nothing, by the button or by Enter" {
  tab = begin("Salted popcorn")
  tab.type("Your name", each("", " \u{a0}"))
  expect tab.is_disabled("Approve")
  tab.press("enter")
  tab.click("Cancel")
  expect approval(tab, "Salted popcorn") == [] and tab.is_disabled("Undo")
}

test "an approval has the day where she is, when she finishes" {
  // The test's clock starts at 9:00 UTC on March 1, which is 23:00 the day before in Honolulu.
  (delay, day) = each((0s, "Feb 28, 2027"), (2h, "Mar 1, 2027"))
  tab = open_blank_tab()
  tab.set_time_zone("Pacific/Honolulu")
  tab.visit("/labels")
  tab.click("Approve Salted popcorn")
  tab.type("Your name", " Ann Lee ")
  wait(delay)
  tab.press("enter")
  expect approval(tab, "Salted popcorn") == ["Approved by Ann Lee on {day}"]
}

test "a new approval takes the place of the last, and each can be undone" {
  tab = open_tab("/labels")
  approve(tab, "Tortilla strips", name: "Ann")
  wait(24h)
  approve(tab, "Tortilla strips", name: "Bo")
  expect approval(tab, "Tortilla strips") == ["Approved by Bo on Mar 2, 2027"]
  tab.click("Undo")
  expect approval(tab, "Tortilla strips") == ["Approved by Ann on Mar 1, 2027"]
  tab.click("Undo")
  expect approval(tab, "Tortilla strips") == []
}

test "a label that's removed and entered again has no approval" {
  tab = open_tab("/labels")
  approve(tab, "Salted popcorn")
  remove_label(tab, "Salted popcorn")
  declare(tab, "Salted popcorn", [])
  expect outcome(tab, "Salted popcorn") == "Matches" and approval(tab, "Salted popcorn") == []
}

test "deleting a product says that its label and approval go too, and Undo brings them back" {
  tab = open_tab("/labels")
  approve(tab, "Salted popcorn")
  tab.click("Recipes & oil")
  tab.click("Delete Salted popcorn")
  expect tab.has_text(css("dialog"), "Its label and any approval go too.")
  tab.click("Delete")
  expect not (tab.stored(:unsent, "plant") else "QA").contains("QA")
  tab.click("Undo")
  expect approval(tab, "Salted popcorn") == [approved_by_qa]
}

type Meddling = label | removal | entry | unread | approval | deletion

test "approving is refused, however often it's tried, once another tab has changed what it covers" {
  (tab, other) = (begin("Tortilla strips"), open_tab("/recipes"))
  match each(Meddling.all) {
    :label => declare(other, "Tortilla strips", [("Milk", "Nothing")])
    :removal => remove_label(other, "Tortilla strips")
    :entry => other.click("Remove: Peanuts")
    :unread => {
      other.visit(statement_address("Corn masa"))
      other.click("Mark as unread")
    }
    :approval => approve(other, "Tortilla strips", name: "Bo")
    :deletion => delete(other, "Tortilla strips")
  }

  theirs = other.stored(:unsent, "plant")
  for _ in 0..2 { tab.click("Approve") }
  expect says_changed_elsewhere(tab) and tab.stored(:unsent, "plant") == theirs
}

test "approving is refused even if this tab hasn't yet heard of the change" {
  tab = begin("Tortilla strips")
  var theirs = sample_plant()
  theirs.remove_member(sample_id("Batch kettle"), sample_id("Tortilla strips"))
  tab.store(:unsent, "plant", json.encode(theirs), is_heard: false)
  for _ in 0..2 { tab.click("Approve") }
  expect says_changed_elsewhere(tab) and tab.stored(:unsent, "plant") == json.encode(theirs)
}

test "approving goes ahead if another tab has changed only a name, a route or another label" {
  (tab, other) = (begin("Tortilla strips"), open_tab("/recipes"))
  rename(other, "Tortilla strips", "Strips")
  add_to(other, "Strips", "Potatoes")
  approve(other, "Salted popcorn", name: "Bo")
  tab.click("Approve")
  expect other.texts(css(".approval")) == [approved_by_qa, "Approved by Bo on Mar 1, 2027"]
  expect outcome(other, "Strips").starts_with("Over-declared")
}

test "approving is refused once another tab has paused the product, though no entry has changed" {
  (tab, other) = (begin("Salted popcorn"), open_tab("/recipes"))
  pause(other, "Salted popcorn")
  theirs = other.stored(:unsent, "plant")
  tab.click("Approve")
  expect says_changed_elsewhere(tab) and tab.stored(:unsent, "plant") == theirs
}

test "another tab's pause of another product refuses an approval just if it changes an entry" {
  (paused, is_refused) = each(("Nacho triangles", false), ("Tortilla strips", true))
  tab = open_tab("/labels")
  declare(tab, "Teriyaki peanuts", [("Gluten", "Contains")])
  tab.click("Approve Teriyaki peanuts")
  tab.type("Your name", "QA")
  other = open_tab("/recipes")
  pause(other, paused)
  tab.click("Approve")
  expect says_changed_elsewhere(tab) == is_refused
  expect approval(other, "Teriyaki peanuts").is_empty() == is_refused
}

test "a label that's being entered while another tab pauses its product is kept for later" {
  (tab, other) = (open_tab("/labels"), open_tab("/recipes"))
  tab.click("Edit the label of Salted popcorn")
  tab.type(role(:field, "Milk"), "Contains")
  pause(other, "Salted popcorn")
  tab.click("Save")
  expect tab.count(css(".pack")) == 6
  resume(other, "Salted popcorn")
  expect outcome(tab, "Salted popcorn") == "Over-declared, Milk Not needed"
}

test "a name with nothing visible in it approves nothing, and one character is enough" {
  tab = begin("Nacho triangles")
  for name in ["\u{200b}", "  \u{200b} \u{2060} "] {
    tab.type("Your name", name)
    expect tab.is_disabled("Approve")
    tab.press("enter")
    expect tab.count(css(".approval")) == 0
  }

  tab.type("Your name", "李")
  tab.click("Approve")
  expect approval(tab, "Nacho triangles") == ["Approved by 李 on Mar 1, 2027"]
}

test "an approval outlasts a new name, and stands again once revised wording is read" {
  tab = open_tab("/labels")
  approve(tab, "Nacho triangles")
  rename(tab, "Nacho triangles", "Nachos")
  expect approval(tab, "Nachos") == [approved_by_qa]

  tab.visit(statement_address("Corn masa"))
  reword(
    tab,
    "Corn masa",
    "Whole yellow corn, lime. Milled on equipment that also processes wheat.",
  )
  expect outcome(tab, "Nachos") == "Can't confirm yet"
    and approval(tab, "Nachos") == [changed_since_qa]
  expect on_card(tab, "Nachos", ".gaps li") == ["Corn masa: Unread"]
  expect outcome(tab, "Tortilla strips") == "Can't confirm yet"
  expect warning_count(tab) == "3"

  wait(48h)
  tab.visit(statement_address("Corn masa"))
  tab.click("Mark as read")
  expect approval(tab, "Nachos") == [approved_by_qa]
}

test "joining a fryer ends an approval, until that's undone" {
  tab = open_tab("/labels")
  approve(tab, "Salted popcorn")
  add_to(tab, "Batch kettle", "Salted popcorn")
  expect warning_count(tab) == "3"
  expect outcome(tab, "Salted popcorn")
    == "Undeclared allergen, Gluten Missing, Soy Missing, Peanut Missing, Tree nuts Missing, Sesame Missing"
  expect on_card(tab, "Salted popcorn", ".needs")
    == List<Text>.filled(5, "Needs “May contain”, declares nothing")
  expect approval(tab, "Salted popcorn") == [
    changed_since_qa,
    "Gluten was Clear and is Oil Oil?",
    "Soy was Clear and is Oil",
    "Peanut was Clear and is Oil",
    "Tree nuts was Clear and is Oil?",
    "Sesame was Clear and is Oil?",
  ]
  expect warning_count(tab) == "3"
  tab.click("Undo")
  expect approval(tab, "Salted popcorn") == [approved_by_qa] and warning_count(tab) == "2"
}

test "a label that still matches has to be approved again if a sign changes" {
  tab = open_tab("/labels")
  declare(tab, "Sea salt chips", [("Milk", "May contain")])
  approve(tab, "Sea salt chips")
  expect warning_count(tab) == "1"
  add_to(tab, "Sea salt chips", "Corn masa")
  expect outcome(tab, "Sea salt chips") == "Matches" and warning_count(tab) == "2"
  expect approval(tab, "Sea salt chips") == [changed_since_qa, "Gluten was Oil? and is May"]
  approve(tab, "Sea salt chips")
  expect approval(tab, "Sea salt chips") == [approved_by_qa]
}

test "an open suggestion holds an approval back, and it lasts through a reload and a backup" {
  set_time_limit(120s)
  tab = open_tab("/labels")
  approve(tab, "Salted popcorn")
  tab.click("Statements")
  paste(tab, "Antioxidant", "Rosemary extract.")
  tab.click(css(".word", text: "Rosemary"))
  for step in ["Add the word after", "May contain", "Soy"] { tab.click(step) }
  expect approval(tab, "Salted popcorn") == [changed_since_qa]
  expect on_card(tab, "Salted popcorn", ".gaps li") == ["Sunflower oil: Check again"]
  expect not tab.texts(css(".outcome")).any(it => it is "Matches" | "Over-declared")

  tab.visit(statement_address("Sunflower oil"))
  tab.click("Dismiss rosemary extract: May contain soy")
  expect approval(tab, "Salted popcorn") == [approved_by_qa]
  tab.reload()
  expect approval(tab, "Salted popcorn") == [approved_by_qa]

  choose(tab, "Download a backup")
  choose(tab, "Start from nothing")
  expect tab.has_text(css("dialog"), "Labels and approvals go too.")
  tab.click("Replace")
  expect warning_count(tab) is none
  open_backup(tab, tab.downloads()[0].body)
  expect approval(tab, "Salted popcorn") == [approved_by_qa]
}

test "approving is refused once another tab has taken the product out of its fryer" {
  (tab, other) = (open_tab("/labels"), open_tab("/recipes"))
  tab.click("Approve Tortilla strips")
  tab.type("Your name", "QA")
  other.click("Remove: Tortilla strips")
  tab.click("Approve")
  expect says_changed_elsewhere(tab)
  tab.click("Cancel")
  expect approval(tab, "Tortilla strips") == [] and approval(other, "Tortilla strips") == []
}
