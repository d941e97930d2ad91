import random
import ./allergens { Allergen, Certainty }
import ./plant { Ingredient, Plant }
import ./suggestions { open_suggestions }

fn marked_after(text: Str) -> List<Text> {
  var statement = Statement("Salt, milk powder, sugar")
  statement.add_mark(Mark {
    span: Span { start: 6, end: 17 },
    allergen: :milk,
    certainty: :definite,
  })

  fresh = revised(statement, text)
  fresh.marks.map(mark => "{fresh.phrase(mark.span)}")
}

expect marked_after("Crème, salt, MILK POWDER (2%), sugar") == ["MILK POWDER"]
expect marked_after("Salt, milk chocolate powder, sugar") == []
expect marked_after("Salt, milk") == []
expect marked_after("Salt") == []

test "a mark moves to the same phrase whenever it's there, and never to another" (
  choices: List<u8>,
) {
  words = ["salt", "milk", "powder", "sugar"]
  text = choices.map(choice => words[choice % 4]).join(" ")
  expect marked_after(text).all(phrase => phrase == "milk powder")
  expect marked_after(text).size == if text.contains("milk powder") { 1 } else { 0 }
}

// Revises a statement whose marks are written <so> if they're definite, and «so» if possible.
fn revise(written: Str, text: Str) -> Text {
  var plain = "", start = 0, marks = List<Mark>()
  for char in written.chars {
    match char {
      '<' | '«' => start = plain.size
      '>' | '»' => marks.push(Mark {
        span: Span { start, end: plain.size },
        allergen: :milk,
        certainty: if char == '>' { :definite } else { :possible },
      })
      else => plain.push_char(char)
    }
  }

  var statement = Statement(plain)
  for mark in marks { statement.add_mark(mark) }
  fresh = revised(statement, text)
  var shown = "", done = 0
  for mark in fresh.marks.sorted_by(it => it.span.start) {
    phrase = fresh.phrase(mark.span)
    shown += text[done..mark.span.start]
    shown += if mark.certainty == :definite { "<{phrase}>" } else { "«{phrase}»" }
    done = mark.span.end
  }

  shown + text[done..]
}

test "a mark follows its phrase when the list is reordered, or a similar one is added" {
  expect revise("Salt, sugar, <quark>", "Quark, salt, sugar") == "<Quark>, salt, sugar"
  expect revise("Salt, <milk powder>, sugar", "Salt, milk fat, milk powder, starch")
    == "Salt, milk fat, <milk powder>, starch"
}

test "a mark doesn't jump to another copy of its phrase that was there before" {
  expect revise("<Butter>, salt, cocoa butter", "Salt, cocoa butter") == "Salt, cocoa butter"
  expect revise("<Butter>, salt, cocoa butter, oil", "Salt, cocoa butter, oil, butter")
    == "Salt, cocoa butter, oil, <butter>"
  expect revise("<Milk>, salt. May contain «milk»", "Salt. May contain milk")
    == "Salt. May contain «milk»"
}

test "a dropped precaution doesn't leave its weaker mark on an ingredient that has moved" {
  expect revise("<Quark>, salt. May contain «quark»", "Salt, quark") == "Salt, <quark>"
}

test "copies of a phrase that have all moved keep their own marks" {
  expect revise(
    "Salt, oil, corn, rice, <whey>, aroma («whey»)",
    "Whey, aroma (whey), salt, oil, corn, rice",
  ) == "<Whey>, aroma («whey»), salt, oil, corn, rice"
}

test "however a list is shuffled, cut or added to, each item that stays keeps its mark" (
  seed: Int,
) {
  var rng = random.new(seed)
  var items: List<Text> = [
    "<milk powder>", "milk thistle", "«milk aroma»", "<crème fraîche>", "onion powder", "<quark>",
    "salt",
  ]
  rng.shuffle(edit items)
  was: List<Text> = items[rng.below(3)..]
  rng.shuffle(edit items)
  now = items[rng.below(3)..]
  expect revise(was.join(", "), unmarked(now.join("; ")))
    == now.map(item => if was.has(item) { item } else { unmarked(item) }).join("; ")
}

fn unmarked(written: Str) -> Text {
  written.replace("<", "").replace(">", "").replace("«", "").replace("»", "")
}

// What's suggested for the last of these statements, in a plant that has no others.
fn suggested_for_last(statements: [Statement]) -> Set<Mark> {
  var plant = Plant()
  ids = statements.map(statement => plant.add("Name", :ingredient(Ingredient {
    supplier: "",
    statement,
  })))

  suggested = open_suggestions(plant)
  Set.of((suggested.get(ids[ids.size - 1]) else return Set()).map(it => it.mark))
}

fn drawn_wording(edit rng: random.Rng) -> Text {
  var text = ""
  for _ in 0..=rng.below(6) {
    text += ["", "", "may contain "][rng.below(3)]
    text += ["quark", "Filberts", "filbert", "whey"][rng.below(4)]
    text += [", ", ". "][rng.below(2)]
  }

  text
}

test "a revision asks all that a fresh paste would, unless a kept mark answers it" (seed: Int) {
  var rng = random.new(seed)
  var before = Statement(drawn_wording(edit rng))
  for word in wording.words(before.text) {
    if rng.below(2) == 0 { continue }
    (allergen, certainty) = (Allergen.all[rng.below(2)], Certainty.all[rng.below(2)])
    before.add_mark(Mark { span: word.span, allergen, certainty })
  }

  text = "Salt, {drawn_wording(edit rng)}"
  once = revised(before, text)

  // She may put a slip right before she answers anything.
  for after in [once, revised(once, "{text}sugar")] {
    asked = suggested_for_last([after])
    for mark in suggested_for_last([before, Statement(text)]) {
      expect [mark, Mark { ..mark, certainty: :definite }].any(
        it => asked.has(it) or after.marks.has(it)
      )
    }
  }
}

test "a May contain that waits behind a dismissed Contains outlasts a second revision" {
  var before = Statement("Quark, quark")
  listed = Mark { span: Span { start: 0, end: 5 }, allergen: :milk, certainty: :definite }
  before.add_mark(listed)
  before.add_mark(Mark { ..listed, span: Span { start: 7, end: 12 }, certainty: :possible })

  // The plural is another phrase, so neither mark is kept.
  var once = revised(before, "Quarks")
  plural = Mark { ..listed, span: Span { start: 0, end: 6 } }
  once.dismiss(plural)
  for after in [once, revised(once, "Quarks, salt")] {
    expect suggested_for_last([after]) == Set.of([Mark { ..plural, certainty: :possible }])
  }
}
