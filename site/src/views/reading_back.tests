// Sets a plant up and reads the review table back, for the tests of every screen.
import json
import test_tabs { BrowserTab, css, in_row, open_tab, role }
import ../rules/allergens { Allergen }
import ../rules/plant { Plant }

pub fn open_plant(plant: Plant) -> BrowserTab {
  tab = open_tab("/")
  tab.store(:unsent, "plant", json.encode(plant))
  tab.reload()
  tab
}

pub fn add_to(tab: BrowserTab, holder: Str, member: Str) {
  if tab.address() != "/recipes" { tab.click("Recipes & oil") }
  tab.type("Add to {holder}", member)
  tab.click(role(:option))
}

pub fn pause(tab: BrowserTab, product: Str) {
  if tab.address() != "/recipes" { tab.click("Recipes & oil") }
  tab.click("Pause {product}")
}

pub fn resume(tab: BrowserTab, product: Str) {
  if tab.address() != "/recipes" { tab.click("Recipes & oil") }
  tab.click("Resume {product}")
}

// The products whose cards say "Paused".
pub fn paused_cards(tab: BrowserTab) -> List<Text> {
  if tab.address() != "/recipes" { tab.click("Recipes & oil") }
  names = tab.texts(css(".item:has(.badge) h3"))
  expect tab.texts(css(".item .badge")) == List<Text>.filled(names.size, "Paused")
  names
}

// The entries in a product's row that aren't clear, as in "Milk Contains, Soy May".
pub fn row(tab: BrowserTab, product: Str) -> Text {
  if tab.address() != "/" { tab.click("Review") }
  entries = tab.texts(in_row(product, css(".entry")))
  expect entries.size == 14
  var shown = List<Text>()
  for at, entry in entries {
    if entry != "Clear" { shown.push("{Allergen.all[at].label} {entry}") }
  }

  shown.join(", ")
}

pub fn clear_count(tab: BrowserTab, product: Str) -> Int {
  if tab.address() != "/" { tab.click("Review") }
  expect tab.count(in_row(product, css(".entry"))) == 14
  tab.count(in_row(product, css(".sign-clear")))
}

// What the screen that's showing says of paused products.
pub fn paused_notice(tab: BrowserTab) -> Text? { tab.texts(css(".paused-notice")).first() }
