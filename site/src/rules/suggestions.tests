import ./allergens { Allergen }
import ./sample { sample_plant }
import ./vocabulary { common_words }

fn mark_phrase(edit plant: Plant, id: Id, phrase: Str, allergen: Allergen, certainty: Certainty) {
  plant.change_ingredient(id, it => {
    start = it.statement.text.bytes.find_bytes(phrase) else panic("the phrase is in the text")
    it.statement.add_mark(Mark {
      span: Span { start, end: start + phrase.size },
      allergen,
      certainty,
    })
  })
}

fn suggested(plant: Plant, id: Id) -> List<Text> {
  statement = plant.statement(id) else panic("it's an ingredient")
  open = open_suggestions(plant)
  suggestions = open.get(id) else return []
  suggestions.map(it => "{statement.phrase(it.mark.span)}: {it.mark.label()}")
}

fn plant_of(texts: [Str]) -> Plant {
  var plant = Plant()
  for text in texts { _ = plant.add_ingredient("Name", "Supplier", text) }
  plant
}

test "common words are suggested, as whole words" {
  plant = plant_of(["WHEY, nutmeg, buckwheat. May contain eggs."])
  expect suggested(plant, 1) == ["WHEY: Contains milk", "eggs: May contain egg"]
}

test "a marked phrase is suggested wherever else it's written" {
  var plant = plant_of(["natural flavor, salt, natural flavor", "Natural\nFlavors, natural color"])
  mark_phrase(edit plant, 1, "natural flavor", :celery, :possible)
  expect suggested(plant, 1) == ["natural flavor: May contain celery"]
  expect suggested(plant, 2) == ["Natural\nFlavors: May contain celery"]
  expect open_suggestions(plant)[2][0].source == :mark_in(1)
}

test "a suggestion's certainty follows the wording around it" {
  var plant = plant_of(["May contain filberts", "Filberts", "Salt. May contain filberts"])
  mark_phrase(edit plant, 1, "filberts", :tree_nuts, :possible)
  expect suggested(plant, 2) == ["Filberts: Contains tree nuts"]
  expect suggested(plant, 3) == ["filberts: May contain tree nuts"]
  mark_phrase(edit plant, 1, "filberts", :tree_nuts, :definite)
  expect suggested(plant, 3) == ["filberts: Contains tree nuts"]
}

test "a possible mark doesn't answer a definite suggestion" {
  var plant = plant_of(["Whey"])
  mark_phrase(edit plant, 1, "Whey", :milk, :possible)
  expect suggested(plant, 1) == ["Whey: Contains milk"]
  mark_phrase(edit plant, 1, "Whey", :milk, :definite)
  expect open_suggestions(plant).size == 0
}

test "overlapping matches are one suggestion, which is dismissed in one place only" {
  var plant = plant_of(["milk powder", "Milk powder, milk"])
  mark_phrase(edit plant, 1, "milk powder", :milk, :definite)
  expect suggested(plant, 2) == ["Milk powder: Contains milk", "milk: Contains milk"]
  first = open_suggestions(plant)[2][0].mark
  plant.change_ingredient(2, it => it.statement.dismiss(first))
  expect suggested(plant, 2) == ["milk: Contains milk"]
}

test "dismissing a word doesn't dismiss a longer phrase that's marked later" {
  var plant = plant_of(["butter oil", "butter oil"])
  butter = open_suggestions(plant)[2][0].mark
  plant.change_ingredient(2, it => it.statement.dismiss(butter))
  mark_phrase(edit plant, 1, "butter oil", :milk, :definite)
  expect suggested(plant, 2) == ["butter oil: Contains milk"]
}

// The phrases that are suggested as definite, and as possible, for a text pasted into the sample.
fn pasted(text: Str) -> (Text, Text) {
  var plant = sample_plant()
  id = plant.add_ingredient("Name", "Supplier", text)
  var definite = List<Text>(), possible = List<Text>()
  for it in open_suggestions(plant)[id] {
    edit phrases = if it.mark.certainty == :definite { definite } else { possible }
    phrases.push(text[it.mark.span.start..it.mark.span.end])
  }

  (definite.join(", "), possible.join(", "))
}

test "a precaution goes on where its line wraps" {
  expect pasted("Salt, whey. May contain traces of milk,\nsoy and\nsesame.")
    == ("whey", "milk, soy, sesame")
  expect pasted(
    "Salt. May\ncontain egg. Manufactured in a facility that also processes\npeanuts and tree\nnuts."
  ) == ("", "egg, peanuts, tree\nnuts")
}

test "a phrase that's marked in a wrapped precaution is definite in a list of ingredients" {
  var plant = plant_of(["Salt. May contain traces of\nfilberts.", "Sugar, roasted filberts, salt."])
  mark_phrase(edit plant, 1, "filberts", :tree_nuts, :possible)
  expect suggested(plant, 2) == ["filberts: Contains tree nuts"]
}

test "a precaution takes in the bullets under its colon" {
  expect pasted("Salt.\nMay contain:\n- Milk\n- Soy\nWheat flour") == ("Wheat", "Milk, Soy")
}

test "any other line break ends a precaution, and a wrap doesn't revive one" {
  expect pasted("May contain peanuts\nWheat flour, whey") == ("Wheat, whey", "peanuts")
  expect pasted("May contain peanuts,\n\nwheat flour, whey") == ("wheat, whey", "peanuts")
  expect pasted("- Chocolate, may contain peanuts\n- wheat flour, whey")
    == ("wheat, whey", "peanuts")
  expect pasted("Spice (may contain mustard),\nwhey. May contain egg.\nwheat flour")
    == ("whey, wheat", "mustard, egg")
}

test "the dots of an abbreviation don't end a precaution" {
  expect pasted("May contain tree nuts (e.g. almonds, cashews) and sesame. Whey.")
    == ("Whey", "tree nuts, almonds, cashews, sesame")
}

test "a plant that processes an allergen, or a facility that contains one, is a precaution" {
  text = "Fried in plant oil, whey. Made in a plant that processes peanuts. "
    + "Packed in a facility that contains sesame. May contain soy and contains egg."
  expect pasted(text) == ("whey, egg", "peanuts, sesame, soy")
}

test "a precaution stays in its bracket, though the word before it could lead up to one" {
  expect pasted("Vitamin A (may contain soy), whey") == ("whey", "soy")
}

test "a question mark ends a precaution's sentence" {
  expect pasted("May contain soy?{each(" ", "\n")}whey") == ("whey", "soy")
}

// The proofs take the words as they're split, folded and stemmed, so this starts from the text.
test "each common word is found in any case, as a plural, and next to any punctuation" {
  between = each(" ", ",", "/", "-", "&", "*", "_", "(", "]", ":", "\t", "\r\n", "\u{a0}", "–", "“")
  for allergen in Allergen.all {
    for word in common_words(allergen).words() {
      for written in ["{word}", word.upper_ascii(), "{word.trim_suffix("s")}s"] {
        expect suggested(plant_of(["Salé{between}{written}{between}oil"]), 1)
          .has("{written}: Contains {allergen.label.lower_ascii()}")
      }
    }
  }
}

test "a word is found though a hyphen breaks it, or a number is stuck to it" {
  (text, wanted) = each(
    ("Roasted pea-\nnuts", "pea-\nnuts: Contains peanut"),
    ("May contain pea\u{ad}nuts", "pea\u{ad}nuts: May contain peanut"),
    ("Sugar, milk1, salt", "milk: Contains milk"),
    ("Preservative (E 220)", "E 220: Contains sulphites"),
  )
  expect suggested(plant_of([text]), 1).has(wanted)
}

const word_breaks: List<Text> = [
  "-\n",
  "- ",
  "-\r\n  ",
  "\u{2010}\n",
  "\u{ad}",
  "\u{ad}\n",
  "\u{200b}",
  "\u{2060}",
  "\u{feff}",
]

test "each common word is found wherever it's broken, with the certainty of its sentence" {
  inside = each(word_breaks)
  for allergen in Allergen.all {
    for word in common_words(allergen).words() {
      broken = List.filled_by(word.size - 1, at => "{word[..=at]}{inside}{word[at + 1..]}")
      found = suggested(plant_of(["{broken.join(", ")}. May contain {broken[0]}"]), 1)
      name = allergen.label.lower_ascii()
      for written in broken { expect found.has("{written}: Contains {name}") }
      expect found.has("{broken[0]}: May contain {name}")
    }
  }
}

test "each common word is found beside a number, and as half of a broken compound" {
  between = each(word_breaks + ["1", "25", "3.5"])
  for allergen in Allergen.all {
    for word in common_words(allergen).words() {
      // More digits would make it another E number.
      after = if word.starts_with("e2") and between[0].is_digit() { "" } else { between }
      expect suggested(plant_of(["Raw{between}{word}{after}based"]), 1)
        .has("{word}: Contains {allergen.label.lower_ascii()}")
    }
  }
}

test "an E number is the same however it's spaced" {
  spellings: List<Text> = ["E322", "E 322", "e-322", "E\u{a0}322", "E\n322"]
  (marked, other) = (each(spellings), each(spellings))
  var plant = plant_of([marked, other])
  mark_phrase(edit plant, 1, marked, :soy, :definite)
  expect suggested(plant, 2) == ["{other}: Contains soy"]
}

test "a marked phrase is suggested elsewhere, whichever copy of it is broken" {
  at = each(1..8)
  broken = "roast {"filberts"[..at]}{each(word_breaks)}{"filberts"[at..]}"
  for (marked, other) in [(broken[..], "roast filberts"), ("roast filberts", broken[..])] {
    var plant = plant_of([marked, other])
    mark_phrase(edit plant, 1, marked, :tree_nuts, :definite)
    expect suggested(plant, 2) == ["{other}: Contains tree nuts"]
  }
}

test "two words aren't taken for one" {
  between = each(" ", ", ", "\n", " - ", "\n- ", "-, ", "\u{ad}, ", " \u{200b}")
  expect suggested(plant_of(["Pea{between}nuts"]), 1) == ["nuts: Contains tree nuts"]
}

test "a precaution ends at a wide bracket or period, or a word processor's line break" {
  text =
    each("Spice（may contain soy）, Whey", "May contain soy。Whey", "May contain soy\u{2028}Whey")
  expect pasted(text) == ("Whey", "soy")
}
