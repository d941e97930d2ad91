fn marked_after(text: Str) -> List<Text> {
  var statement = Statement("Salt, milk powder, sugar")
  statement.add_mark(Mark {
    span: Span { start: 6, end: 17 },
    allergen: :milk,
    certainty: :definite,
  })

  fresh = revised(statement, text)
  fresh.marks.map(mark => "{fresh.phrase(mark.span)}")
}

expect marked_after("Crème, salt, MILK POWDER (2%), sugar") == ["MILK POWDER"]
expect marked_after("Salt, milk chocolate powder, sugar") == []
expect marked_after("Salt, milk") == []
expect marked_after("Salt") == []

test "a mark only ever moves to the same phrase" (choices: List<u8>) {
  words = ["salt", "milk", "powder", "sugar"]
  text = choices.map(choice => words[choice % 4]).join(" ")
  expect marked_after(text).all(phrase => phrase == "milk powder")
}
