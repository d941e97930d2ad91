// Builds plants for the other tests.
import random
import ./allergens { Allergen, Certainty }
import ./plant { Body, Id, Ingredient, Plant }
import ./statement { Mark, Span, Statement }

// Adds an ingredient that has been read, and whose whole statement has each of these marks.
pub fn add_read(edit plant: Plant, text: Str, marks: [(Allergen, Certainty)] = []) -> Id {
  id = plant.add_ingredient(text, "A supplier", text)
  plant.change_ingredient(id, it => {
    for (allergen, certainty) in marks {
      it.statement.add_mark(Mark { span: Span { start: 0, end: text.size }, allergen, certainty })
    }

    it.statement.set_read(true)
  })

  id
}

// Eleven items, tangled together by as many of the links as the page would allow.
pub fn tangled_plant(links: [(u8, u8)]) -> Plant {
  var plant = Plant()
  _ = add_read(edit plant, "Whey", marks: [(:milk, :definite)])
  _ = add_read(edit plant, "Flavoring", marks: [(:milk, :possible)])
  salt = add_read(edit plant, "Salt")
  _ = plant.add_ingredient("Unread", "A supplier", "Who knows")
  _ = plant.add("Rub", :seasoning([salt]))
  for number in 1..=4 { _ = plant.add("Snack {number}", :product([salt])) }
  for number in 1..=2 { _ = plant.add("Fryer {number}", :fryer([])) }

  holders = plant.ids(:fryer) + plant.ids(:product) + plant.ids(:seasoning)
  for (holder_choice, member_choice) in links {
    holder = holders[holder_choice % holders.size]
    members = plant.items[holder].members()
    offered = plant.possible_members(holder).filter(id => not members.has(id))
    if offered.is_empty() { continue }
    plant.set_members(holder, members + [offered[member_choice % offered.size]])
  }

  plant
}

// Each bit of `pauses` pauses every eighth product, so 0 leaves the plant as it is.
pub fn with_pauses(take plant: Plant, pauses: u8) -> Plant {
  for at, id in plant.ids(:product) { plant.set_paused(id, (pauses >> (at % 8)) & 1 == 1) }
  plant
}

// What a generated statement is written from, with what the vocabulary takes each to mean. No two
// phrases share a word.
const phrases: List<(Text, List<Allergen>)> = [
  ("whey", [:milk]),
  ("eggs", [:egg]),
  ("E220", [:sulphites]),
  ("shellfish", [:crustaceans, :molluscs]),
  ("crème fraîche", []),
  ("natural flavor", []),
  ("salt", []),
]

// A phrase, where it stands in a generated statement.
pub data Mention { phrase: Text, span: Span, is_hedged: Bool, usual: List<Allergen> }

pub fn mentions(text: Str) -> List<Mention> {
  precaution = text.bytes.find_bytes("May contain") else text.size
  var found = List<Mention>()
  for start in 0..text.size {
    for (phrase, usual) in phrases {
      if not text.bytes[start..].starts_with(phrase) { continue }
      span = Span { start, end: start + phrase.size }
      found.push(Mention { phrase, span, is_hedged: start > precaution, usual })
    }
  }

  found
}

// A plant that's partway through its review, with names and wording that are awkward in a CSV.
pub fn generated_plant(seed: Int, products: Int = 4) -> Plant {
  var rng = random.new(seed)
  var plant = Plant()
  var blanks = List.filled(products, Body.product([]))
    + List.filled(2, Body.seasoning([]))
    + List.filled(2, Body.fryer([]))
  for _ in 0..6 {
    blanks.push(:ingredient(Ingredient {
      supplier: odd_name(edit rng),
      statement: generated_statement(edit rng),
    }))
  }

  rng.shuffle(edit blanks)
  for number, body in blanks { _ = plant.add("{odd_name(edit rng)} {number}", body) }
  for holder in plant.items.keys() {
    var offered = plant.possible_members(holder)
    rng.shuffle(edit offered)
    offered.truncate([0, 1, 1, 2, 2, 2, 2, 3][rng.below(8)])
    plant.set_members(holder, offered)
  }

  plant.remove(plant.ids(:ingredient)[0])
  plant
}

fn odd_name(edit rng: random.Rng) -> Text {
  ["Plain", "Salt, \"hot\"", "=Piñata", "<b>A & B"][rng.below(4)]
}

fn generated_statement(edit rng: random.Rng) -> Statement {
  // Without some plain ones, hardly any product would be clear of everything.
  if rng.below(4) == 0 {
    var plain = Statement("Corn.")
    plain.set_read(true)
    return plain
  }

  var text = "{["", "- ", "\"Best\" "][rng.below(3)]}{some_phrases(edit rng)}."
  if rng.below(2) == 0 { text += "\nMay contain {some_phrases(edit rng)}." }
  var statement = Statement(text)
  for mention in mentions(text) {
    var allergens = copy mention.usual
    if rng.below(6) == 0 { allergens.push(Allergen.all[rng.below(14)]) }
    for allergen in allergens {
      // Now and then the reader disagrees with the wording, or leaves a phrase unanswered.
      is_possible = mention.is_hedged != (rng.below(12) == 0)
      mark = Mark {
        span: mention.span,
        allergen,
        certainty: if is_possible { :possible } else { :definite },
      }

      match rng.below(16) {
        0 => {}
        1..=4 => statement.dismiss(mark)
        else => statement.add_mark(mark)
      }

      // She may also have turned it down when it was offered as "Contains".
      if is_possible and rng.below(3) == 0 {
        statement.dismiss(Mark { ..mark, certainty: :definite })
      }
    }
  }

  statement.set_read(rng.below(8) > 0)
  statement
}

fn some_phrases(edit rng: random.Rng) -> Text {
  List.filled_by(1 + rng.below(2), _ => phrases[rng.below(phrases.size)].0).join(", ")
}
