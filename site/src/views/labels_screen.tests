import csv
import test_tabs { css, open_tab }
import ../rules/label_model
import ../rules/labelled_plants { labelled_plant }
import ../rules/plant { Plant }
import ../rules/plants { with_pauses }
import ../test_helpers/reading_back { on_card, outcome, warning_count }
import ../test_helpers/screens { go_to }
import ../test_helpers/steps { approve, declare, open_plant }

with test_tabs

test "the sample's labels are listed by their verdicts, with their differences" {
  tab = open_tab("/labels")
  expect tab.texts(css(".pack h2")).map(name => "{name}: {outcome(tab, name)}") == [
    "Sea salt chips: Undeclared allergen, Milk Missing",
    "Teriyaki peanuts: Undeclared allergen, Gluten Too weak",
    "Barbecue popcorn: Can't confirm yet",
    "Party mix: No label",
    "Tortilla strips: Over-declared, Milk Not needed, Peanut Too strong",
    "Nacho triangles: Matches",
    "Salted popcorn: Matches",
  ]
  expect tab.texts(css(".needs")) == [
    "Needs “May contain”, declares nothing",
    "Needs “Contains”, declares “May contain”",
    "Needs nothing, declares “May contain”",
    "Needs “May contain”, declares “Contains”",
  ]
  expect tab.texts(css(".difference .signs")) == ["Oil", "Contains May Oil?", "Clear", "Oil"]
  expect on_card(tab, "Barbecue popcorn", ".gaps li") == ["Smoke flavor: Unread"]
  expect tab.count(css(".gaps")) == 1
  expect tab.texts(css(".pack h2")).filter(name => tab.is_visible("Approve {name}"))
    == ["Tortilla strips", "Nacho triangles", "Salted popcorn"]
  expect tab.count(css(".approval")) == 0 and warning_count(tab) == "2"
}

test "each card says what its pack declares" {
  expect open_tab("/labels").texts(css(".declarations p")) == [
    "May contain: gluten, soy, celery",
    "Contains: soy, peanut",
    "May contain: gluten, tree nuts, sesame",
    "Contains: milk",
    "May contain: celery",
    "Contains: peanut",
    "May contain: milk, gluten, soy, tree nuts, sesame",
    "Contains: milk",
    "May contain: gluten, soy, celery",
    "The label declares nothing.",
  ]
}

test "a difference opens just what its entry does" {
  entry = each("Milk in Sea salt chips", "Gluten in Teriyaki peanuts", "Milk in Tortilla strips")
  tab = open_tab("/")
  tab.click(entry)
  from_review = tab.texts(css(".evidence"))
  tab.click("Close")
  go_to(tab, :labels)
  tab.click(entry)
  expect tab.texts(css(".evidence")) == from_review
}

test "the chips' milk opens the words of Cheese powder, as contact through Main fryer" {
  tab = open_tab("/labels")
  tab.click("Milk in Sea salt chips")
  expect tab.texts(css(".cited h3")) == ["Cheese powder"]
  expect tab.texts(css(".verdict")) == ["Contact through shared oil"]
  expect tab.texts(css(".by-oil li")).has("Main fryer")
}

test "a plant with no products is sent to the recipes" {
  tab = open_plant(Plant())
  go_to(tab, :labels)
  tab.click("add a product")
  expect tab.address() == "/recipes"
}

test "a generated plant's labels are drawn as the model says" {
  set_time_limit(120s)
  seed = each(0..18)
  pauses = if seed < 12 { u8(0) } else { u8.wrap(29 * seed) }
  plant = with_pauses(labelled_plant(seed, products: 8), pauses)
  sheets = label_model.sheets(plant)
  tab = open_plant(plant)
  go_to(tab, :labels)
  expect tab.texts(css(".pack h2")) == plant.names(sheets.map(it => it.product))
  warned = sheets.count(
    it => it.verdict == "Undeclared allergen" or it.approval == "Changed since approval"
  )
  expect warning_count(tab) == if warned > 0 { "{warned}" } else { none }
  for sheet in sheets {
    card = "#pack-{sheet.product}"
    differing = sheet.lines.filter(it => it.difference != "")
    expect tab.texts(css("{card} .outcome")) == [sheet.verdict]
    expect tab.texts(css("{card} .finding")) == differing.map(it => "{it.allergen} {it.difference}")
    expect tab.texts(css("{card} .difference .signs")) == differing.map(it => it.signs)
    named = if sheet.verdict == "No label" { List<Text>() } else { plant.names(sheet.gaps) }
    expect tab.texts(css("{card} .gaps a")).sorted() == named.sorted()
    expect tab.texts(css("{card} .changes li")) == sheet.changes
    expect (tab.texts(css("{card} .approval b")).first() else "Not approved") == sheet.approval
    expect tab.is_visible("Approve {plant.name(sheet.product)}")
      == (sheet.verdict is "Matches" | "Over-declared")
  }
}

test "every screen has the count, which leads to Labels" {
  tab = open_tab(each("/", "/trails", "/statements", "/recipes", "/labels", "/nowhere"))
  warning = "2 products have an undeclared allergen or have changed since approval."
  expect warning_count(tab) == "2" and tab.attribute("Labels", "aria-description") == warning
  tab.click(css(".label-count"))
  expect tab.address() == "/labels" and tab.texts(css(".alert")) == [warning]
}

test "the count goes once there's nothing to warn of" {
  tab = open_tab("/labels")
  declare(tab, "Sea salt chips", [("Milk", "May contain")])
  expect tab.texts(css(".alert"))
    == ["1 product has an undeclared allergen or has changed since approval."]
  declare(tab, "Teriyaki peanuts", [("Gluten", "Contains")])
  expect warning_count(tab) is none and tab.count(css(".alert")) == 0
}

test "the download has a row for each product and allergen, with its approval" {
  tab = open_tab("/labels")
  approve(tab, "Tortilla strips")
  tab.click("Download labels")
  expect tab.downloads()[0].body.starts_with("\u{feff}")
  lines = csv.rows(tab.downloads()[0].text(), ',').map(cells => cells.join(","))
  expect lines.size == 1 + 98
  expect [0, 1, 17, 29, 43, 61].map(at => lines[at]) == [
    "Product,Allergen,Signs,Needed,Declared,Difference,Verdict,Approval,Approver,Approval date",
    "Sea salt chips,Milk,Oil,May contain,Nothing,Missing,Undeclared allergen,Not approved,,",
    "Teriyaki peanuts,Gluten,Contains May Oil?,Contains,May contain,Too weak,Undeclared allergen,Not approved,,",
    "Barbecue popcorn,Milk,?,Not known yet,Contains,,Can't confirm yet,Not approved,,",
    "Party mix,Milk,Oil,May contain,,,No label,Not approved,,",
    "Tortilla strips,Peanut,Oil,May contain,Contains,Too strong,Over-declared,Approved,QA,2027-03-01",
  ]
}

test "a printout has all that's said of 60 products, without the buttons" {
  set_time_limit(120s)
  tab = open_plant(labelled_plant(1, products: 60))
  go_to(tab, :labels)
  said = css(".pack :is(.about, .difference, .gaps, .changes)")
  on_screen = tab.texts(said)
  expect tab.is_visible("Download labels") and tab.texts(css(".pack .tools")).size == 60
  tab.set_printing(true)
  expect tab.texts(said) == on_screen and tab.texts(css(".pack h2")).size == 60
  expect not tab.is_visible("Download labels") and tab.texts(css(".pack .tools")).is_empty()
}

test "reading Smoke flavor shows what Barbecue popcorn's label lacks" {
  tab = open_tab("/statements")
  tab.click("Accept barley: Contains gluten")
  expect warning_count(tab) == "3"
  expect outcome(tab, "Barbecue popcorn") == "Undeclared allergen, Gluten Missing"

  tab.click("Smoke flavor")
  for answer in [
    "Dismiss butter: Contains milk",
    "Accept anchovies: Contains fish",
    "Accept whey: Contains milk",
    "Accept yeast extract: May contain gluten",
    "Accept mustard: May contain mustard",
    "Mark as read",
  ] {
    tab.click(answer)
  }

  expect outcome(tab, "Barbecue popcorn")
    == "Undeclared allergen, Gluten Missing, Mustard Missing, Fish Missing"
  expect on_card(tab, "Barbecue popcorn", ".needs")
    == ["Contains", "May contain", "Contains"].map(it => "Needs “{it}”, declares nothing")
  declare(tab, "Barbecue popcorn", [
    ("Gluten", "Contains"), ("Fish", "Contains"), ("Mustard", "May contain"),
  ])
  expect outcome(tab, "Barbecue popcorn") == "Matches"
}
