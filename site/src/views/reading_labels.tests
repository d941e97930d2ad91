// Reads the Labels screen back, for the tests of labels.
import test_tabs { BrowserTab, css, role }

pub fn show_labels(tab: BrowserTab) {
  if tab.address() != "/labels" { tab.click("Labels") }
}

// The texts of some part of a product's card.
pub fn on_card(tab: BrowserTab, product: Str, part: Str) -> List<Text> {
  show_labels(tab)
  card = ".pack[aria-label='{product}']"
  expect tab.count(css(card)) == 1
  tab.texts(css("{card} {part}"))
}

// The verdict and the differences, as in "Undeclared allergen, Milk Missing".
pub fn outcome(tab: BrowserTab, product: Str) -> Text {
  (on_card(tab, product, ".outcome") + on_card(tab, product, ".finding")).join(", ")
}

// Each choice is an allergen and what's declared for it.
pub fn declare(tab: BrowserTab, product: Str, choices: [(Str, Str)]) {
  verb = if outcome(tab, product) == "No label" { "Enter" } else { "Edit" }
  tab.click("{verb} the label of {product}")
  for (allergen, declaration) in choices { tab.type(role(:field, allergen), declaration) }
  tab.click("Save")
}

pub fn remove_label(tab: BrowserTab, product: Str) {
  show_labels(tab)
  tab.click("Remove the label of {product}")
  tab.click("Remove")
}

pub fn approve(tab: BrowserTab, product: Str, name: Str = "QA") {
  show_labels(tab)
  tab.click("Approve {product}")
  tab.type("Your name", name)
  tab.click("Approve")
}

// The approval's line and the changes under it, or nothing if it has none.
pub fn approval(tab: BrowserTab, product: Str) -> List<Text> {
  on_card(tab, product, ".approval") + on_card(tab, product, ".changes li")
}

// The count on the link to Labels, on whichever screen is showing.
pub fn warning_count(tab: BrowserTab) -> Text? { tab.texts(css(".label-count b")).first() }
