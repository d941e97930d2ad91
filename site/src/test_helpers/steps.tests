// What a page test does to the plant, as the quality lead would do it.
import json
import test_tabs { BrowserTab, css, open_tab, role }
import ../rules/plant { Plant }
import ./reading_back { outcome }
import ./screens { go_to }

pub fn open_plant(plant: Plant) -> BrowserTab {
  tab = open_tab("/")
  tab.store(:unsent, "plant", json.encode(plant))
  tab.reload()
  tab
}

pub fn paste(tab: BrowserTab, name: Str, text: Str) {
  tab.click("Paste a statement")
  tab.type("Ingredient", name)
  tab.type("The supplier's exact words", text)
  tab.click("Save")
}

pub fn reword(tab: BrowserTab, name: Str, text: Str) {
  tab.click("Edit {name}")
  tab.type("The supplier's exact words", text)
  tab.click("Save")
}

pub fn mark_by_hand(tab: BrowserTab, word: Str, certainty: Str, allergen: Str) {
  tab.click(css(".word", text: word))
  tab.click(css(".tray .segmented button", text: certainty))
  tab.click(allergen)
}

// The kind is "seasoning", "product" or "fryer".
pub fn add_item(tab: BrowserTab, kind: Str, name: Str) {
  go_to(tab, :recipes)
  tab.click("Add a {kind}")
  tab.type("Name", name)
  tab.click("Save")
}

pub fn rename(tab: BrowserTab, name: Str, new_name: Str) {
  go_to(tab, :recipes)
  tab.click("Rename {name}")
  tab.type("Name", new_name)
  tab.click("Save")
}

// The item has to be on the screen.
pub fn delete(tab: BrowserTab, name: Str) {
  tab.click("Delete {name}")
  tab.click("Delete")
}

pub fn add_to(tab: BrowserTab, holder: Str, member: Str) {
  go_to(tab, :recipes)
  tab.type("Add to {holder}", member)
  tab.click(role(:option))
}

pub fn type_and_enter(tab: BrowserTab, holder: Str, typed: Str) {
  go_to(tab, :recipes)
  tab.type("Add to {holder}", typed)
  tab.press("enter")
}

pub fn pause(tab: BrowserTab, product: Str) {
  go_to(tab, :recipes)
  tab.click("Pause {product}")
}

pub fn resume(tab: BrowserTab, product: Str) {
  go_to(tab, :recipes)
  tab.click("Resume {product}")
}

// Each choice is an allergen and what's declared for it.
pub fn declare(tab: BrowserTab, product: Str, choices: [(Str, Str)]) {
  verb = if outcome(tab, product) == "No label" { "Enter" } else { "Edit" }
  tab.click("{verb} the label of {product}")
  for (allergen, declaration) in choices { tab.type(role(:field, allergen), declaration) }
  tab.click("Save")
}

pub fn remove_label(tab: BrowserTab, product: Str) {
  go_to(tab, :labels)
  tab.click("Remove the label of {product}")
  tab.click("Remove")
}

pub fn approve(tab: BrowserTab, product: Str, name: Str = "QA") {
  go_to(tab, :labels)
  tab.click("Approve {product}")
  tab.type("Your name", name)
  tab.click("Approve")
}

pub fn choose(tab: BrowserTab, item: Str) {
  tab.click("Backups and starting over")
  tab.click(item)
}

pub fn open_backup(tab: BrowserTab, contents: [u8]) {
  choose(tab, "Open a backup")
  tab.add_file("backup.json", "application/json", contents)
  tab.drop_files(css(".drop-zone"), ["backup.json"])
}
