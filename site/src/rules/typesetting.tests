fn text_of(runs: [Run]) -> Text { runs.flat_map(run => run.pieces).map(it => it.text).join("") }

test "the pieces spell the supplier's exact words" (
  text: Text,
  marks: List<Mark>,
  is_outline: Bool,
) {
  expect text_of(typeset(text, marks, [], is_outline).flat_map(line => line.runs)) == text
}

test "an outline indents each item by its brackets" {
  lines = typeset("Cheese 2.5% (milk, enzymes [rennet]), salt. May contain soy", [], [], true)
  expect lines.map(line => "{line.depth} {text_of(line.runs).trim()}")
    == ["0 Cheese 2.5% (", "1 milk,", "1 enzymes [", "2 rennet]),", "0 salt.", "0 May contain soy"]
}

test "where marks overlap, the definite one is drawn, and each is named once" {
  outer = Mark { span: Span { start: 0, end: 13 }, allergen: :gluten, certainty: :possible }
  inner = Mark { span: Span { start: 4, end: 7 }, allergen: :soy, certainty: :definite }
  runs = typeset("dry soy sauce.", [outer, inner], [], false)[0].runs
  expect runs.map(run => text_of([run])) == ["dry ", "soy", " sauce", "."]
  expect runs.map(run => run.strongest()) == [some(outer), inner, outer, none]
  expect runs.flat_map(run => run.ending()) == [inner, outer]
}
