import test_tabs { css, open_tab, role, wait }
import ./reading_back { pause }

with test_tabs

test "the milk trail runs from the cheese, through the fryer, to the party mix" {
  tab = open_tab("/trails")
  expect tab.texts(css(".stop")) == [
    "Cheese powder “Cheddar cheese” “milk” “whey”",
    "Nacho dust Contains",
    "Nacho triangles Contains",
    "Sea salt chips Oil",
    "Party mix Oil",
    "Main fryer Oil",
  ]
  expect tab.count(css(".map .strand-contains")) == 2
  expect tab.count(css(".map .strand-oil")) == 3
  expect tab.count(css(".map .strand")) == 5
  tab.click("Party mix")
  expect tab.texts(css("#evidence-title")) == ["Milk in Party mix"]
}

test "each line is drawn from one box's edge to the next one's" {
  tab = open_tab("/trails")
  boxes = tab.bounding_boxes(css(".stop")).sorted_by(box => box.x)
  lines = tab.bounding_boxes(css(".map .strand")).sorted_by(line => line.x)
  expect lines.size == 5
  for at, line in lines {
    expect (line.x - boxes[at].x - boxes[at].width).abs() < 1.0
    expect (line.x + line.width - boxes[at + 1].x).abs() < 1.0
    expect (line.y - boxes[at].y - boxes[at].height / 2.0).abs() < 1.0
  }
}

test "a possible allergen is never drawn as definite" {
  tab = open_tab("/trails")
  tab.click("Celery")
  tab.reload()
  expect tab.count(css(".map .strand-may_contain")) == 4
  expect tab.count(css(".map .strand-may_oil")) == 3
  expect tab.count(css(".map .strand")) == 7
}

test "an empty trail still warns of what's unread" {
  tab = open_tab("/trails?allergen=fish")
  expect tab.is_visible("No phrase is marked for fish, so there's no trail to follow.")
  expect tab.texts(css(".unread-notice"))
    == ["1 statement is still to be read, so there may be more to find. Read Smoke flavor"]
}

test "the keyboard shows a box's whole name, which may have been cut short" {
  tab = open_tab("/trails")
  tab.focus("Sulphites")
  for name in ["Cheese powder", "Nacho dust", "Nacho triangles"] {
    tab.press("tab")
    wait(1s)
    expect tab.texts(role(:tooltip)) == [name]
  }
}

test "a paused product is on a trail only while it carries that trail into one that isn't" {
  tab = open_tab("/recipes")
  pause(tab, "Sea salt chips")
  tab.click("Trails")
  expect tab.texts(css(".box-product"))
    == ["Nacho triangles Contains", "Sea salt chips Paused Oil", "Party mix Oil"]
  expect tab.count(css(".map .strand")) == 5
  tab.click("Sea salt chips")
  expect tab.address() == "/recipes"

  pause(tab, "Party mix")
  tab.click("Trails")
  expect tab.texts(css(".box-product")) == ["Nacho triangles Contains"]
  expect tab.count(css(".map .strand")) == 3
}
