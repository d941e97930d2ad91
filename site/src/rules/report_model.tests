// Compares the findings' CSV with the slow model.
import csv
import ./model
import ./plant { Id, Plant }

const route_column = 5

// Reads a CSV back, and expects just the rows that the model gives, each with a true route.
pub fn expect_models_rows(plant: Plant, text: Str) {
  var written = csv.rows(text, ',').map(row => row.map(cell => csv.unescape_formula(cell)))
  expect written.remove(0).join("|")
    == "Product|Status|Allergen|Finding|Marked phrase|Most direct route|Source|Supplier|Supplier's words"

  // Routes can tie, so each is checked by itself.
  for edit row in written {
    route = row.remove(route_column)
    [product, _, allergen, finding, _, source, _, _] = row else panic("a row has nine cells")
    if allergen.is_empty() {
      expect route == ""
    } else {
      expect_shortest(plant, route, source, product, finding.ends_with("oil"))
    }
  }

  expect written.sorted() == models_rows(plant).sorted()
}

fn expect_shortest(plant: Plant, route: Str, source: Str, product: Str, by_oil: Bool) {
  names = route.split_text(" > ").list()
  expect names.first() == source and names.last() == product
  stops = names.map(name => plant.find_named(name) else panic("a route names the plant's items"))
  for at in 1..stops.size {
    expect model.is_step(plant, stops[at - 1], stops[at], by_oil)
  }

  expect model.steps_from(plant, stops[0], by_oil)[stops[stops.size - 1]] == stops.size - 1
}

fn models_rows(plant: Plant) -> List<List<Text>> {
  var expected = List<List<Text>>()
  for product, review in model.reviews(plant) {
    start: List<Text> = [plant.items[product].name, review.status()]
    for it in review.cited {
      source = described(plant, it.source)
      phrase = source[2][it.mark.span.start..it.mark.span.end]
      finding: List<Text> = [it.mark.allergen.label, it.sign().1, phrase]
      expected.push(start + finding + source)
    }

    for id in review.gaps {
      gap: List<Text> = [
        "",
        if plant.statement(id) is none { "No recipe" } else { "Still to be read" },
        "",
      ]
      expected.push(start + gap + described(plant, id))
    }

    if review == model.Review {} { expected.push(start + List<Text>.filled(6, "")) }
  }

  expected
}

fn described(plant: Plant, id: Id) -> List<Text> {
  item = plant.items[id]
  :ingredient(it) = item.body else return [item.name, "", ""]
  [item.name, it.supplier, it.statement.text]
}
