import json
import random
import ./allergens { Allergen, Certainty }
import ./model
import ./plants { generated_plant }
import ./saves { plant_from_backup }
import ./statement { Span }
import ./suggestions { open_suggestions }
import ./wording

fn asked(plant: Plant, id: Id) -> List<Mark> {
  open = open_suggestions(plant)
  (open.get(id) else return []).map(it => it.mark)
}

test "the others are asked just what they would be if the old statement were still there" (
  seed: Int,
  choice: u8,
) {
  var plant = generated_plant(seed)
  ids = plant.ids(:ingredient)
  changed = ids[choice % ids.size]
  var with_old = copy plant
  match each("", "Corn.", "whey, salt, natural flavor.", "Corn. May contain salt, crème fraîche.") {
    "" => delete_item(edit plant, changed)
    text => {
      revise_statement(edit plant, changed, text)
      _ = with_old.add("Revised", plant.items[changed].body)
    }
  }

  // Dismissing one suggestion may bring up another.
  for id in ids.filter(it => it != changed) {
    loop {
      open = asked(plant, id)
      expect Set.of(open) == model.suggested(with_old, id)
      first = open.first() else break
      plant.change_ingredient(id, it => it.statement.dismiss(first))
      with_old.change_ingredient(id, it => it.statement.dismiss(first))
    }
  }

  // The model goes by the marks that are there now.
  later = plant.add_ingredient("Later", "", "salt, natural flavor. May contain crème fraîche.")
  expect Set.of(asked(plant, later)) == model.suggested(plant, later)
}

fn drawn_wording(edit rng: random.Rng) -> Text {
  var text = ""
  for _ in 0..=rng.below(4) {
    text += ["", "", "may contain "][rng.below(3)]
    text += ["filberts", "Filbert paste", "fil-\nberts", "fil berts", "E 322", "e322"][rng.below(6)]
    text += [", ", ". "][rng.below(2)]
  }

  text
}

// The marks are on one word or two, so they may overlap.
fn mark_at_random(edit plant: Plant, id: Id, edit rng: random.Rng) {
  words = wording.words((plant.statement(id) else panic("it's an ingredient")).text)
  first = rng.below(words.size)
  last = min(first + rng.below(2), words.size - 1)
  mark = Mark {
    span: Span { start: words[first].span.start, end: words[last].span.end },
    allergen: Allergen.all[rng.below(2)],
    certainty: Certainty.all[rng.below(2)],
  }

  plant.change_ingredient(id, it => it.statement.add_mark(mark))
}

test "no run of revisions and deletions closes or weakens a suggestion in another statement" (
  seed: Int,
) {
  var rng = random.new(seed)
  var plant = Plant()
  for _ in 0..4 {
    _ = plant.add_ingredient("Name", "", drawn_wording(edit rng))
  }

  while plant.items.size > 1 {
    changed = plant.items.keys()[rng.below(plant.items.size)]
    for _ in 0..rng.below(3) { mark_at_random(edit plant, changed, edit rng) }
    before = open_suggestions(plant)
    if rng.below(3) == 0 {
      delete_item(edit plant, changed)
    } else {
      revise_statement(edit plant, changed, drawn_wording(edit rng))
    }

    for id, open in before {
      if id == changed { continue }
      now = asked(plant, id)
      for was in open.map(it => it.mark) {
        expect now.any(
          it => it.allergen == was.allergen
            and it.span.overlaps(was.span)
            and (it.certainty == was.certainty or it.certainty == :definite)
        )
      }
    }
  }
}

const filberts = Mark {
  span: Span { start: 0, end: 8 },
  allergen: :tree_nuts,
  certainty: :definite,
}

const paste = 1

// Only the first has its filberts unmarked, and the second has been deleted.
fn plant_with_leftover() -> Plant {
  var plant = Plant()
  _ = plant.add_ingredient("Paste", "", "Filberts, sugar.")
  for name in ["Topping", "Praline"] {
    id = plant.add_ingredient(name, "", "Filberts.")
    plant.change_ingredient(id, it => it.statement.add_mark(filberts))
  }

  delete_item(edit plant, 2)
  remove_mark_and_its_leftovers(edit plant, 3, filberts)
  plant
}

test "a leftover isn't taken back by another ingredient's ×, and teaches no other statement" {
  plant = plant_with_leftover()
  expect asked(plant, paste) == [filberts] and asked(plant, 3) == []
}

test "a leftover follows its words through each revision, and is gone once they've left" {
  var plant = plant_with_leftover()
  for (text, wanted) in [
    ("Sugar, fil-\nberts.", "fil-\nberts definite"),
    ("Sugar. May contain filbert.", "filbert possible"),
    ("FILBERTS, salt, filberts.", "FILBERTS definite, filberts definite"),
    ("Sugar.", ""),
    ("Filberts, sugar.", ""),
  ] {
    revise_statement(edit plant, paste, text)
    open = asked(plant, paste).map(it => "{text[it.span.start..it.span.end]} {it.certainty.name}")
    expect open.join(", ") == wanted
  }
}

test "a leftover that was dismissed can be brought back, until its statement is revised" {
  var plant = plant_with_leftover()
  plant.change_ingredient(paste, it => it.statement.dismiss(filberts))
  is_revised = each(false, true)
  if is_revised { revise_statement(edit plant, paste, "Filberts, salt.") }
  plant.change_ingredient(paste, it => it.statement.restore_dismissed())
  expect asked(plant, paste).is_empty() == is_revised
}

test "a backup is refused if a leftover is outside its text" {
  saved = json.encode(plant_with_leftover())
  expect plant_from_backup(saved) == plant_with_leftover()
  expect plant_from_backup(saved.replace("Filberts, sugar.", "Sugar.")) is none
}
