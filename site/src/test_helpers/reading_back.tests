// What a page test reads from the page. These may go to another screen, but they change nothing.
import test_tabs { BrowserTab, css, in_row }
import ../rules/allergens { Allergen }
import ./screens { go_to }

// The products whose cards say "Paused".
pub fn paused_cards(tab: BrowserTab) -> List<Text> {
  go_to(tab, :recipes)
  names = tab.texts(css(".item:has(.badge) h3"))
  expect tab.texts(css(".item .badge")) == List<Text>.filled(names.size, "Paused")
  names
}

// The entries in a product's row that aren't clear, as in "Milk Contains, Soy May".
pub fn row(tab: BrowserTab, product: Str) -> Text {
  go_to(tab, :review)
  entries = tab.texts(in_row(product, css(".entry")))
  expect entries.size == 14
  var shown = List<Text>()
  for at, entry in entries {
    if entry != "Clear" { shown.push("{Allergen.all[at].label} {entry}") }
  }

  shown.join(", ")
}

pub fn clear_count(tab: BrowserTab, product: Str) -> Int {
  go_to(tab, :review)
  expect tab.count(in_row(product, css(".entry"))) == 14
  tab.count(in_row(product, css(".sign-clear")))
}

// What the screen that's showing says of paused products.
pub fn paused_notice(tab: BrowserTab) -> Text? { tab.texts(css(".paused-notice")).first() }

pub fn members(tab: BrowserTab, holder: Str) -> List<Text> {
  tab.texts(css(".item:has([aria-label='Add to {holder}']) .chip .member"))
}

// The texts of some part of a product's card.
pub fn on_card(tab: BrowserTab, product: Str, part: Str) -> List<Text> {
  go_to(tab, :labels)
  card = ".pack[aria-label='{product}']"
  expect tab.count(css(card)) == 1
  tab.texts(css("{card} {part}"))
}

// The verdict and the differences, as in "Undeclared allergen, Milk Missing".
pub fn outcome(tab: BrowserTab, product: Str) -> Text {
  (on_card(tab, product, ".outcome") + on_card(tab, product, ".finding")).join(", ")
}

// The line of an approval by QA on a test's first day, while it stands and once it doesn't.
pub const approved_by_qa = "Approved by QA on Mar 1, 2027"
pub const changed_since_qa = "Changed since approval Last signed by QA on Mar 1, 2027"

// The approval's line and the changes under it, or nothing if it has none.
pub fn approval(tab: BrowserTab, product: Str) -> List<Text> {
  on_card(tab, product, ".approval") + on_card(tab, product, ".changes li")
}

// The count on the link to Labels, on whichever screen is showing.
pub fn warning_count(tab: BrowserTab) -> Text? { tab.texts(css(".label-count b")).first() }

pub fn says_changed_elsewhere(tab: BrowserTab) -> Bool {
  tab.is_visible("Another tab has changed this since you began. Look at it, and start again.")
}
