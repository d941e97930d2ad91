import json
import test_tabs { BrowserTab, css, open_blank_tab, open_tab, role, wait }
import ../rules/allergens { Allergen }
import ../rules/sample { sample_plant }
import ../test_helpers/old_saves { sample_before_pausing }
import ../test_helpers/reading_back {
  approval, approved_by_qa, on_card, outcome, says_changed_elsewhere,
}
import ../test_helpers/sample_ids { sample_id, statement_address }
import ../test_helpers/steps {
  add_to, approve, declare, delete, open_backup, pause, remove_label, rename, resume,
}

with test_tabs

fn begin(product: Str) -> BrowserTab {
  tab = open_tab("/labels")
  tab.click("Approve {product}")
  tab.type("Your name", "QA")
  tab
}

test "a blank name approves nothing, by the button or by Enter" {
  tab = begin("Salted popcorn")
  tab.type("Your name", each("", " \u{a0}"))
  expect tab.is_disabled("Approve")
  tab.press("enter")
  tab.click("Cancel")
  expect approval(tab, "Salted popcorn") == [] and tab.is_disabled("Undo")
}

test "an approval has the day where she is, when she finishes" {
  // The test's clock starts at 9:00 UTC on March 1, which is 23:00 the day before in Honolulu.
  (delay, day) = each((0s, "Feb 28, 2027"), (2h, "Mar 1, 2027"))
  tab = open_blank_tab()
  tab.set_time_zone("Pacific/Honolulu")
  tab.visit("/labels")
  tab.click("Approve Salted popcorn")
  tab.type("Your name", " Ann Lee ")
  wait(delay)
  tab.press("enter")
  expect approval(tab, "Salted popcorn") == ["Approved by Ann Lee on {day}"]
}

test "a new approval takes the place of the last, and each can be undone" {
  tab = open_tab("/labels")
  approve(tab, "Tortilla strips", name: "Ann")
  wait(24h)
  approve(tab, "Tortilla strips", name: "Bo")
  expect approval(tab, "Tortilla strips") == ["Approved by Bo on Mar 2, 2027"]
  tab.click("Undo")
  expect approval(tab, "Tortilla strips") == ["Approved by Ann on Mar 1, 2027"]
  tab.click("Undo")
  expect approval(tab, "Tortilla strips") == []
}

test "a label that's removed and entered again has no approval" {
  tab = open_tab("/labels")
  approve(tab, "Salted popcorn")
  remove_label(tab, "Salted popcorn")
  declare(tab, "Salted popcorn", [])
  expect outcome(tab, "Salted popcorn") == "Matches" and approval(tab, "Salted popcorn") == []
}

test "deleting a product says that its label and approval go too, and Undo brings them back" {
  tab = open_tab("/labels")
  approve(tab, "Salted popcorn")
  tab.click("Recipes & oil")
  tab.click("Delete Salted popcorn")
  expect tab.has_text(css("dialog"), "Its label and any approval go too.")
  tab.click("Delete")
  expect not (tab.stored(:unsent, "plant") else "QA").contains("QA")
  tab.click("Undo")
  expect approval(tab, "Salted popcorn") == [approved_by_qa]
}

type Meddling = label | removal | entry | unread | approval | deletion

test "approving is refused, however often it's tried, once another tab has changed what it covers" {
  (tab, other) = (begin("Tortilla strips"), open_tab("/recipes"))
  match each(Meddling.all) {
    :label => declare(other, "Tortilla strips", [("Milk", "Nothing")])
    :removal => remove_label(other, "Tortilla strips")
    :entry => other.click("Remove: Peanuts")
    :unread => {
      other.visit(statement_address("Corn masa"))
      other.click("Mark as unread")
    }
    :approval => approve(other, "Tortilla strips", name: "Bo")
    :deletion => delete(other, "Tortilla strips")
  }

  theirs = other.stored(:unsent, "plant")
  for _ in 0..2 { tab.click("Approve") }
  expect says_changed_elsewhere(tab) and tab.stored(:unsent, "plant") == theirs
}

test "approving is refused even if this tab hasn't yet heard of the change" {
  tab = begin("Tortilla strips")
  var theirs = sample_plant()
  theirs.remove_member(sample_id("Batch kettle"), sample_id("Tortilla strips"))
  tab.store(:unsent, "plant", json.encode(theirs), is_heard: false)
  for _ in 0..2 { tab.click("Approve") }
  expect says_changed_elsewhere(tab) and tab.stored(:unsent, "plant") == json.encode(theirs)
}

test "approving goes ahead if another tab has changed only a name, a route or another label" {
  (tab, other) = (begin("Tortilla strips"), open_tab("/recipes"))
  rename(other, "Tortilla strips", "Strips")
  add_to(other, "Strips", "Potatoes")
  approve(other, "Salted popcorn", name: "Bo")
  tab.click("Approve")
  expect other.texts(css(".approval")) == [approved_by_qa, "Approved by Bo on Mar 1, 2027"]
  expect outcome(other, "Strips").starts_with("Over-declared")
}

test "approving is refused once another tab has paused the product, though no entry has changed" {
  (tab, other) = (begin("Salted popcorn"), open_tab("/recipes"))
  pause(other, "Salted popcorn")
  theirs = other.stored(:unsent, "plant")
  tab.click("Approve")
  expect says_changed_elsewhere(tab) and tab.stored(:unsent, "plant") == theirs
}

test "another tab's pause of another product refuses an approval just if it changes an entry" {
  (paused, is_refused) = each(("Nacho triangles", false), ("Tortilla strips", true))
  tab = open_tab("/labels")
  declare(tab, "Teriyaki peanuts", [("Gluten", "Contains")])
  tab.click("Approve Teriyaki peanuts")
  tab.type("Your name", "QA")
  other = open_tab("/recipes")
  pause(other, paused)
  tab.click("Approve")
  expect says_changed_elsewhere(tab) == is_refused
  expect approval(other, "Teriyaki peanuts").is_empty() == is_refused
}

test "a label that's being entered while another tab pauses its product is kept for later" {
  (tab, other) = (open_tab("/labels"), open_tab("/recipes"))
  tab.click("Edit the label of Salted popcorn")
  tab.type(role(:field, "Milk"), "Contains")
  pause(other, "Salted popcorn")
  tab.click("Save")
  expect tab.count(css(".pack")) == 6
  resume(other, "Salted popcorn")
  expect outcome(tab, "Salted popcorn") == "Over-declared, Milk Not needed"
}

test "a name with nothing visible in it approves nothing, and one character is enough" {
  tab = begin("Nacho triangles")
  for name in ["\u{200b}", "  \u{200b} \u{2060} "] {
    tab.type("Your name", name)
    expect tab.is_disabled("Approve")
    tab.press("enter")
    expect tab.count(css(".approval")) == 0
  }

  tab.type("Your name", "李")
  tab.click("Approve")
  expect approval(tab, "Nacho triangles") == ["Approved by 李 on Mar 1, 2027"]
}

test "an old save or backup still opens, though its approver and a product have invisible names" {
  entries = Allergen.all.map(it => "[\"{it.name}\",[\"clear\"]]").join(",")
  by_nobody =
    "\"name\":\"\u{200b}\",\"date\":\"2027-01-04\",\"declared\":[],\"entries\":[{entries}]"

  // Salted popcorn's is the only label that declares nothing.
  saved = sample_before_pausing
    .replace(`{"declared":[]}`, "\{\"declared\":[],\"approval\":\{{by_nobody}}}")
    .replace("Party mix", "\u{2060}")
  tab = open_tab("/")
  if each(true, false) { open_backup(tab, saved) } else { tab.store(:unsent, "plant", saved) }
  tab.reload()
  expect on_card(tab, "Salted popcorn", ".approval .badge") == ["Approved"]
  expect tab.count(css(".pack")) == 7 and not tab.is_visible("Party mix")
}
