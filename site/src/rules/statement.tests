import ./leftovers { LeftBy }

const whey = Mark { span: Span { start: 6, end: 10 }, allergen: :milk, certainty: :definite }
const maybe_whey = Mark { ..whey, certainty: :possible }

test "a phrase that's marked both ways is definite, whichever came first" {
  var statement = Statement("Salt, whey")
  for mark in each([whey, maybe_whey], [maybe_whey, whey], [whey, whey]) {
    statement.add_mark(mark)
  }

  expect statement.marks == [whey]
  expect statement.phrase(whey.span) == "whey"
}

test "one phrase can carry two allergens, and lose one" {
  var statement = Statement("Salt, whey")
  soy = Mark { ..maybe_whey, allergen: :soy }
  statement.add_mark(soy)
  statement.add_mark(whey)
  expect statement.marks == [soy, whey]
  statement.remove_mark(whey)
  expect statement.marks == [soy]
}

test "a saved statement is refused if a mark isn't on its words" {
  var statement = Statement("Salt, whey")
  statement.add_mark(whey)
  saved = json.encode(statement)
  expect json.try_decode<Statement>(saved) == statement
  expect json.try_decode<Statement>(saved.replace("Salt, whey", each("Salt", "Salt,éwhey"))) is none
}

expect json.try_decode<Statement>(`{"text":"Salt","marks":[],"dismissed":[],"is_read":false}`)
  == Statement("Salt")

test "both kinds of leftover are saved as they always were, and refused if they're off its words" {
  var statement = Statement("Salt, whey")
  (left_by, saved_as) = each(
    (LeftBy.own_wording, `"recalled":[MARK],"leftovers":[]`),
    (LeftBy.other_ingredient(7), `"recalled":[],"leftovers":[{"mark":MARK,"taught_by":7}]`),
  )
  statement.add_leftovers([Leftover { mark: whey, left_by }])
  saved = json.encode(statement)
  expect saved.contains(saved_as.replace("MARK", json.encode(whey)))
  expect json.try_decode<Statement>(saved) == statement
  expect json.try_decode<Statement>(saved.replace("Salt, whey", "Salt")) is none
}
