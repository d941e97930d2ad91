fn mark_phrase(edit plant: Plant, id: Id, phrase: Str, allergen: Allergen, certainty: Certainty) {
  plant.change_ingredient(id, it => {
    start = it.statement.text.bytes.find_bytes(phrase) else panic("the phrase is in the text")
    it.statement.add_mark(Mark {
      span: Span { start, end: start + phrase.size },
      allergen,
      certainty,
    })
  })
}

fn suggested(plant: Plant, id: Id) -> List<Text> {
  statement = plant.statement(id) else panic("it's an ingredient")
  open = open_suggestions(plant)
  suggestions = open.get(id) else return []
  suggestions.map(it => "{statement.phrase(it.mark.span)}: {it.mark.label()}")
}

fn plant_of(texts: [Str]) -> Plant {
  var plant = Plant()
  for text in texts { _ = plant.add_ingredient("Name", "Supplier", text) }
  plant
}

test "common words are suggested, as whole words" {
  plant = plant_of(["WHEY, nutmeg, buckwheat. May contain eggs."])
  expect suggested(plant, 1) == ["WHEY: Contains milk", "eggs: May contain egg"]
}

test "a marked phrase is suggested wherever else it's written" {
  var plant = plant_of(["natural flavor, salt, natural flavor", "Natural\nFlavors, natural color"])
  mark_phrase(edit plant, 1, "natural flavor", :celery, :possible)
  expect suggested(plant, 1) == ["natural flavor: May contain celery"]
  expect suggested(plant, 2) == ["Natural\nFlavors: May contain celery"]
  expect open_suggestions(plant)[2][0].taught_by == 1
}

test "a suggestion's certainty follows the wording around it" {
  var plant = plant_of(["May contain filberts", "Filberts", "Salt. May contain filberts"])
  mark_phrase(edit plant, 1, "filberts", :tree_nuts, :possible)
  expect suggested(plant, 2) == ["Filberts: Contains tree nuts"]
  expect suggested(plant, 3) == ["filberts: May contain tree nuts"]
  mark_phrase(edit plant, 1, "filberts", :tree_nuts, :definite)
  expect suggested(plant, 3) == ["filberts: Contains tree nuts"]
}

test "a possible mark doesn't answer a definite suggestion" {
  var plant = plant_of(["Whey"])
  mark_phrase(edit plant, 1, "Whey", :milk, :possible)
  expect suggested(plant, 1) == ["Whey: Contains milk"]
  mark_phrase(edit plant, 1, "Whey", :milk, :definite)
  expect open_suggestions(plant).size == 0
}

test "overlapping matches are one suggestion, which is dismissed in one place only" {
  var plant = plant_of(["milk powder", "Milk powder, milk"])
  mark_phrase(edit plant, 1, "milk powder", :milk, :definite)
  expect suggested(plant, 2) == ["Milk powder: Contains milk", "milk: Contains milk"]
  first = open_suggestions(plant)[2][0].mark
  plant.change_ingredient(2, it => it.statement.dismiss(first))
  expect suggested(plant, 2) == ["milk: Contains milk"]
}

test "dismissing a word doesn't dismiss a longer phrase that's marked later" {
  var plant = plant_of(["butter oil", "butter oil"])
  butter = open_suggestions(plant)[2][0].mark
  plant.change_ingredient(2, it => it.statement.dismiss(butter))
  mark_phrase(edit plant, 1, "butter oil", :milk, :definite)
  expect suggested(plant, 2) == ["butter oil: Contains milk"]
}
