import test_tabs { BrowserTab, css, open_tab, role, wait }
import ../rules/plants { generated_plant, with_pauses }
import ../rules/sample { sample_plant }
import ../test_helpers/sample_ids { sample_id }
import ../test_helpers/steps { open_plant, pause }

with test_tabs

test "the milk trail runs from the cheese, through the fryer, to the party mix" {
  tab = open_tab("/trails")
  expect tab.texts(css(".stop")) == [
    "Cheese powder “Cheddar cheese” “milk” “whey”",
    "Nacho dust Contains",
    "Nacho triangles Contains",
    "Sea salt chips Oil",
    "Party mix Oil",
    "Main fryer Oil",
  ]
  expect tab.count(css(".map .strand-contains")) == 2
  expect tab.count(css(".map .strand-oil")) == 3
  expect tab.count(css(".map .strand")) == 5
  tab.click("Party mix")
  expect tab.texts(css("#evidence-title")) == ["Milk in Party mix"]
}

test "each line is drawn from one box's edge to the next one's" {
  tab = open_tab("/trails")
  boxes = tab.bounding_boxes(css(".stop")).sorted_by(box => box.x)
  lines = tab.bounding_boxes(css(".map .strand")).sorted_by(line => line.x)
  expect lines.size == 5
  for at, line in lines {
    expect (line.x - boxes[at].x - boxes[at].width).abs() < 1.0
    expect (line.x + line.width - boxes[at + 1].x).abs() < 1.0
    expect (line.y - boxes[at].y - boxes[at].height / 2.0).abs() < 1.0
  }
}

test "a possible allergen is never drawn as definite" {
  tab = open_tab("/trails")
  tab.click("Celery")
  tab.reload()
  expect tab.count(css(".map .strand-may_contain")) == 4
  expect tab.count(css(".map .strand-may_oil")) == 3
  expect tab.count(css(".map .strand")) == 7
}

test "an empty trail still warns of what's unread" {
  tab = open_tab("/trails?allergen=fish")
  expect tab.is_visible("No phrase is marked for fish, so there's no trail to follow.")
  expect tab.texts(css(".unread-notice"))
    == ["1 statement is still to be read, so there may be more to find. Read Smoke flavor"]
}

test "the keyboard shows a box's whole name, which may have been cut short" {
  tab = open_tab("/trails")
  tab.focus("Sulphites")
  for name in ["Cheese powder", "Nacho dust", "Nacho triangles"] {
    tab.press("tab")
    wait(1s)
    expect tab.texts(role(:tooltip)) == [name]
  }
}

test "a paused product is on a trail only while it carries that trail into one that isn't" {
  tab = open_tab("/recipes")
  pause(tab, "Sea salt chips")
  tab.click("Trails")
  expect tab.texts(css(".box-product"))
    == ["Nacho triangles Contains", "Sea salt chips Paused Oil", "Party mix Oil"]
  expect tab.count(css(".map .strand")) == 5
  tab.click("Sea salt chips")
  expect tab.address() == "/recipes"

  pause(tab, "Party mix")
  tab.click("Trails")
  expect tab.texts(css(".box-product")) == ["Nacho triangles Contains"]
  expect tab.count(css(".map .strand")) == 3
}

// What's inside the default margins of Letter and A4, lying on their sides, in pixels.
const papers: List<(Int, Int)> = [(979, 739), (1046, 718)]

// Prints the trail, and returns the boxes that are wholly on the paper, on a map or in a list.
fn printed_boxes(tab: BrowserTab, paper: (Int, Int)) -> List<Text> {
  tab.resize(paper.0, paper.1)
  tab.set_printing(true)
  boxes = css(".stop, .listed")
  (texts, places) = (tab.texts(boxes), tab.bounding_boxes(boxes))
  expect texts.size == places.size
  frame = tab.bounding_box(css("figure"))
  expect frame.x >= 0.0 and frame.x + frame.width <= F64(paper.0)
  var whole = List<Text>()
  for at, place in places {
    if place.x >= frame.x and place.x + place.width <= frame.x + frame.width {
      whole.push(texts[at])
    }
  }

  whole
}

const milk_boxes: List<Text> = [
  "Cheese powder “Cheddar cheese” “milk” “whey”",
  "Nacho dust Contains",
  "Nacho triangles Contains",
  "Main fryer Oil",
  "Sea salt chips Oil",
  "Party mix Oil",
]

test "the sample's milk and gluten trails are printed whole, on Letter and on A4" {
  set_time_limit(120s)
  paper = each(papers)
  tab = open_tab("/trails")
  expect printed_boxes(tab, paper).sorted() == milk_boxes.sorted()
  tab.set_printing(false)
  tab.click("Gluten")
  on_screen = tab.texts(css(".stop"))
  expect on_screen.size == 10 and printed_boxes(tab, paper).sorted() == on_screen.sorted()
}

test "a trail with twelve more products in a chain is printed whole" {
  set_time_limit(120s)
  var plant = sample_plant()
  var last = sample_id("Nacho triangles")
  for number in 1..=12 { last = plant.add("Mix {number}", :product([last])) }
  tab = open_plant(plant)
  tab.click("Trails")
  expect printed_boxes(tab, each(papers)).sorted()
    == (milk_boxes + List.filled_by(12, at => "Mix {at + 1} Contains")).sorted()
}

test "any trail's printout has each box uncut, says what leads to what, and leaves the screen alone" {
  set_time_limit(120s)
  (seed, products) = each((1, 1), (6, 2), (3, 4), (4, 8), (5, 30))
  var plant = with_pauses(generated_plant(seed, products: products), u8.wrap(16 * seed))
  for id in plant.items.keys() {
    if id % 3 == 0 { plant.rename(id, "{plant.name(id)} {"W".repeat(40 * seed)}") }
  }

  allergen = Allergen.all.max_by(it => trail_of(plant, it).links.size) else panic("there are 14")
  trail = trail_of(plant, allergen)
  expect not trail.links.is_empty()
  tab = open_plant(plant)
  tab.visit("/trails?allergen={allergen.name}")
  on_screen = tab.texts(css(".stop"))
  expect on_screen.size == trail.signs.size and not tab.is_visible(css(".listed"))

  // A map may shorten a name, so only the list counts as whole.
  printed = printed_boxes(tab, papers[seed % 2])
  expect printed.size == tab.texts(css(".stop, .listed")).size
  expect tab.texts(css(".listed")).sorted() == on_screen.sorted()
  expect not tab.overflows_horizontally(css("html, figure, figure li, .listed"))

  var links = List<(Text, Text)>()
  for at, name in tab.texts(css(".listed strong")) {
    for to in tab.texts(css("figure li:nth-child({at + 1}) .onward b")) { links.push((name, to)) }
  }

  expect links.sorted()
    == trail.links.map(it => ("{plant.name(it.from)}", "{plant.name(it.to)}")).sorted()
}

test "a map that fits the paper is printed above its list" {
  tab = open_tab("/trails?allergen=peanut")
  on_screen = tab.texts(css(".stop"))
  expect printed_boxes(tab, papers[0]).sorted() == (on_screen + on_screen).sorted()
}
