// Draws whole statements, to check how far their precautions reach.
import random
import unicode
import ./allergens { Certainty }
import ./plant { Plant }
import ./statement { Mark, Span }
import ./suggestions { open_suggestions }
import ./typesetting { typeset }
import ./wording

const line_breaks: List<Text> = ["\n", "\r\n", " \n", "\n  ", "\t \r\n\t", "\u{a0}\n\u{a0}"]

fn pick(edit rng: random.Rng, choices: [Text]) -> Text { choices[rng.below(choices.size)] }

// The words of a precaution, up to its first allergen.
fn opening(edit rng: random.Rng) -> Text {
  place = pick(edit rng, ["Made in a plant", "Packed in a facility", "Made on a shared line"])
  link = pick(edit rng, ["that", "which"])
  verb = pick(edit rng, ["also handles", "processes", "contains"])
  cue = pick(edit rng, ["May contain", "may also contain traces of", "Not suitable if you avoid"])
  var text: Text = if rng.below(2) == 0 { cue } else { "{place} {link} {verb}" }
  text += pick(edit rng, ["", "", " pulses, e.g.", " pulses, i.e.,", " seeds (e.g. flax) and"])
  if rng.below(4) == 0 { text.upper_ascii() } else { text }
}

// Turns about half of the spaces that follow a comma, or come before a small letter, into breaks.
fn wrapped(edit rng: random.Rng, text: Str) -> Text {
  chars = text.char_list()
  var out = ""
  for at, char in chars {
    may_break = char == ' '
      and 0 < at < chars.size - 1
      and not chars[at - 1].is_space()
      and not chars[at + 1].is_space()
      and (chars[at - 1] == ',' or chars[at + 1] is 'a'..='z' | 'é')
    out += if may_break and rng.below(2) == 0 { pick(edit rng, line_breaks) } else { "{char}" }
  }

  out
}

// What's suggested in the text and in two other statements, once its first "filberts" is marked.
fn all_suggested(text: Str, certainty: Certainty) -> List<Text> {
  var plant = Plant()
  first = plant.add_ingredient("First", "", text)
  _ = plant.add_ingredient("Second", "", "Sugar, filberts.")
  _ = plant.add_ingredient("Third", "", "May contain filberts.")
  if text.bytes.find_bytes("filberts") is some(start) {
    mark = Mark { span: Span { start, end: start + 8 }, allergen: :tree_nuts, certainty }
    plant.change_ingredient(first, it => it.statement.add_mark(mark))
  }

  var found = List<Text>()
  for id, suggestions in open_suggestions(plant) {
    statement = plant.statement(id) else panic("it's an ingredient")
    for it in suggestions {
      phrase = unicode.words(statement.phrase(it.mark.span)).join(" ")
      found.push("{id} {phrase}: {it.mark.label()}")
    }
  }

  found
}

fn any_wording(edit rng: random.Rng) -> Text {
  phrases = List.filled_by(5, _ => opening(edit rng)) + [
    "milk", "Soy", "tree nuts", "filberts", "épeautre", "2% whey", "and", "contains", "Ingredients",
  ]

  var text = ""
  for _ in 0..12 {
    text += pick(edit rng, phrases)
    text += pick(edit rng, [" ", " ", ", ", ", ", ": ", ". ", "; ", " (", "), ", ":\n- ", "\n• "])
  }

  text
}

test "wrapping any wording changes nothing that's suggested, taught or first offered" (seed: u32) {
  var rng = random.new(seed)
  text = any_wording(edit rng)
  broken = wrapped(edit rng, text)
  for certainty in Certainty.all {
    expect all_suggested(broken, certainty) == all_suggested(text, certainty)
  }

  expect wording.words(broken).map(it => it.is_hedged)
    == wording.words(text).map(it => it.is_hedged)
}

// A precaution that names soy three times, in a sentence or as bullets.
fn soy_precaution(edit rng: random.Rng) -> Text {
  var text = opening(edit rng)
  has_bullets = rng.below(3) == 0
  if has_bullets { text += ":" }
  for at in 0..3 {
    newline = pick(edit rng, line_breaks)
    text += if has_bullets {
      newline + pick(edit rng, ["- ", "* ", "• ", "-", "•\t"])
    } else if at == 0 {
      pick(edit rng, [" ", ": ", ":{newline}"])
    } else {
      pick(edit rng, [" and ", ", ", ",{newline}"])
    }

    text += pick(edit rng, ["soy", "Soy", "dried soy flour", "beans (soy, lima)", "_SOY_"])
  }

  text
}

// A precaution and something that ends it, followed by whey as an ingredient.
fn precaution_then_whey(edit rng: random.Rng) -> Text {
  precaution = soy_precaution(edit rng)
  newline = pick(edit rng, line_breaks)
  blank_line = newline + pick(edit rng, line_breaks)
  var choices: List<Text> = [
    "{precaution}. whey",
    "{precaution}; whey",
    "{precaution}! whey",
    "{precaution}.{newline}- whey",
    "{precaution} and contains whey",
    "{precaution} and, besides that, contains whey",
    "{precaution} and vitamin E. G. Dale's whey",
    "{precaution} and rice.g. whey",
    "{precaution}, e.g.. whey",
    "{precaution}, e.g.{newline}Whey",
    "{precaution}. Made in plant oil, whey",
    "{precaution}. Stevia plant (which contains sugar), whey",
    "{precaution}, ingredients:{newline}- whey",
    "Spice ({precaution}), whey",
    "Spice [{precaution}]:{newline}- whey",
    "{precaution}{newline}Whey",
    "{precaution}{newline}Épice, whey",
    "{precaution}{newline}2% whey",
    "{precaution}{newline}(whey)",
    "{precaution}{newline}Salt{newline}- whey",
    "{precaution}{blank_line}whey",
    "{precaution},{blank_line}whey",
    "{precaution}:{blank_line}- whey",
  ]

  if not ["-", "*", "•"].any(bullet => precaution.contains(bullet)) {
    choices.push("Coating:{newline}- Salt, {precaution}{newline}- whey")
  }

  pick(edit rng, choices)
}

test "what a precaution names is possible, and an ingredient after it is definite" (seed: u32) {
  var rng = random.new(seed)
  for _ in 0..5 {
    plain = "{precaution_then_whey(edit rng)}, {precaution_then_whey(edit rng)}"
    text = wrapped(edit rng, plain)
    once = List<Text>.filled(3, "1 soy: may contain soy") + ["1 whey: contains milk"]
    expect all_suggested(text, :possible).map(it => it.lower_ascii()) == once + once
  }
}

test "a precaution touches no word outside its sentence, its paragraph or its bracket" (seed: u32) {
  var rng = random.new(seed)
  neighbors: List<Text> = ["whey", "vitamin A", "oats, milled", "Packed in", "soy plant", "that"]
  walls: List<(Text, Text)> = [
    (". ", ". "), ("! ", "! "), ("? ", "? "), ("\n\n", ",\n\n"), (":\r\n \r\n", ":\r\n \r\n- "),
    (" (", "), "), (" [", "] "), (",\n\{", "}\n"), (" ([", "], "),
  ]

  for (left, right) in walls {
    before = wrapped(edit rng, pick(edit rng, neighbors) + left)
    inside = wrapped(edit rng, soy_precaution(edit rng))
    after = wrapped(edit rng, right + pick(edit rng, neighbors))
    precaution = Span { start: before.size, end: before.size + inside.size }
    for word in wording.words(before + inside + after) {
      expect word.is_hedged == precaution.includes(word.span)
    }
  }
}

table other_forms(char: Char) -> Str {
  '(' or '[' => "（［\u{ff5b}【〔"
  ')' or ']' => "）］\u{ff5d}】〕"
  ';'        => "；。．"
  '!'        => "！？"
  ','        => "，、"
  ':'        => "："
  '\n'       => "\u{b}\u{c}\u{85}\u{2028}\u{2029}"
  else       => ""
}

test "precautions and brackets are read alike, whichever keyboard typed them" (seed: u32) {
  var rng = random.new(seed)
  for drawn in [any_wording(edit rng), precaution_then_whey(edit rng), "May contain soy!whey"] {
    // A wide comma has its space built in, so it only stands for one that's followed by a space.
    text = drawn.replace(",:", ", :")
    var retyped = ""
    for char in text.chars {
      forms = other_forms(char).char_list() + [char]
      retyped.push_char(forms[rng.below(forms.size)])
    }

    expect wording.words(retyped).map(it => (it.folded, it.is_hedged))
      == wording.words(text).map(it => (it.folded, it.is_hedged))
    expect wording.brackets_pair_up(retyped) == wording.brackets_pair_up(text)
    expect typeset(retyped, [], [], true).map(line => line.depth)
      == typeset(text, [], [], true).map(line => line.depth)
  }
}
