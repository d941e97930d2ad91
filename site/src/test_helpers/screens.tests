// Gets a page test to the screen that it needs, by the page's own links.
import test_tabs { BrowserTab, css }

pub table Screen | link: Str       | address: Str {
  review         | "Review"        | "/"
  recipes        | "Recipes & oil" | "/recipes"
  labels         | "Labels"        | "/labels"
}

pub fn go_to(tab: BrowserTab, screen: Screen) {
  if tab.address() != screen.address { tab.click(screen.link) }
}

pub fn show_statement(tab: BrowserTab, name: Str) {
  tab.click("Statements")
  tab.click(css(".shelf nav a", showing: name))
}
