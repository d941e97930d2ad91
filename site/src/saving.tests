// What the page does with work that's old or damaged, or that the browser has no room for.
import json
import test_tabs { css, open_tab }
import ./rules/allergens { Allergen }
import ./rules/sample { sample_plant }
import ./test_helpers/old_saves { sample_before_labels, sample_before_pausing }
import ./test_helpers/reading_back { on_card, paused_cards, warning_count }
import ./test_helpers/screens { go_to }
import ./test_helpers/steps { open_backup, pause }

with test_tabs

test "a save or a backup from before there were labels opens with none" {
  tab = open_tab("/")
  if each("backup", "save") == "backup" {
    open_backup(tab, sample_before_labels)
  } else {
    tab.store(:unsent, "plant", sample_before_labels)
    tab.reload()
  }

  go_to(tab, :labels)
  expect tab.texts(css(".outcome")) == List<Text>.filled(7, "No label")
  expect warning_count(tab) is none
}

test "a save or a backup from before there were pauses opens with seven products, and none paused" {
  tab = open_tab("/recipes")
  pause(tab, "Party mix")
  if each("backup", "save") == "backup" {
    open_backup(tab, sample_before_pausing)
    tab.click("Replace")
  } else {
    tab.store(:unsent, "plant", sample_before_pausing)
    tab.reload()
  }

  go_to(tab, :review)
  expect tab.texts(css(".matrix strong")).size == 7 and not tab.is_visible("Download it")
  expect paused_cards(tab) == []
}

test "an old save or backup still opens, though its approver and a product have invisible names" {
  entries = Allergen.all.map(it => "[\"{it.name}\",[\"clear\"]]").join(",")
  by_nobody =
    "\"name\":\"\u{200b}\",\"date\":\"2027-01-04\",\"declared\":[],\"entries\":[{entries}]"

  // Salted popcorn's is the only label that declares nothing.
  saved = sample_before_pausing
    .replace(`{"declared":[]}`, "\{\"declared\":[],\"approval\":\{{by_nobody}}}")
    .replace("Party mix", "\u{2060}")
  tab = open_tab("/")
  if each(true, false) { open_backup(tab, saved) } else { tab.store(:unsent, "plant", saved) }
  tab.reload()
  expect on_card(tab, "Salted popcorn", ".approval .badge") == ["Approved"]
  expect tab.count(css(".pack")) == 7 and not tab.is_visible("Party mix")
}

test "the page says so when what was saved can't be read" {
  tab = open_tab("/")
  tab.store(:unsent, "plant", "damaged")
  tab.reload()
  expect tab.is_visible("What this browser had saved can't be read. Open a backup if you have one.")
}

test "the statements' screen doesn't pass the sample off as work that can't be read" {
  tab = open_tab("/statements")
  tab.store(:unsent, "plant", "damaged")
  tab.reload()
  expect tab.has_text(css("main"), "can't be read")
}

test "every screen hands over what can't be read, exactly as it was saved" {
  tab = open_tab(each("/", "/trails", "/statements", "/recipes", "/labels", "/nowhere"))
  expect not tab.is_visible("Download it")
  saved = json.encode(sample_plant())
  damaged = each(saved.first_bytes(500), saved.replace("Blanched peanuts", "Nuts"))
  tab.store(:unsent, "plant", damaged)
  tab.reload()
  tab.click("Download it")
  expect tab.downloads()[0].text() == damaged
}

test "marks stay on the screen while the browser has no room to save them" {
  tab = open_tab("/statements")
  tab.set_storage_full(true)
  tab.click("Accept barley: Contains gluten")
  tab.click("Accept whey: Contains milk")
  expect tab.texts(css("mark")) == ["barley", "whey"]
}

test "the browser asks before a reload loses marks that it had no room for" {
  tab = open_tab("/statements")
  tab.set_storage_full(true)
  tab.click("Accept barley: Contains gluten")
  tab.reload()
  expect tab.browser_messages() == ["Leave site?"]
}

test "leaving the page asks just when what's on the screen would be lost, and a link never does" {
  tab = open_tab("/statements")
  for step in [
    "Accept barley: Contains gluten",
    "Accept whey: Contains milk",
    each("Undo", "Accept anchovies: Contains fish"),
  ] {
    tab.set_storage_full(each(true, false))
    tab.click(step)
  }

  tab.click("Review")
  tab.back()
  shown = tab.texts(css("mark"))
  expect tab.browser_messages() == []
  tab.reload()
  expect (tab.browser_messages() == ["Leave site?"]) == (tab.texts(css("mark")) != shown)
}
