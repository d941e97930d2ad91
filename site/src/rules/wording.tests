fn hedged(text: Str) -> Text {
  words(text).filter(word => word.is_hedged).map(word => word.folded).join(" ")
}

expect words("Crème fraîche (_MILK_), E322").map(word => word.folded)
  == ["creme", "fraiche", "milk", "e322"]

expect words("é, b").map(word => (word.span.start, word.span.end)) == [(0, 2), (4, 5)]
expect words(" (). ").is_empty()

expect hedged("Wheat. MAY CONTAIN: soy, egg. Milk") == "may contain soy egg"
expect hedged("Spice (may contain mustard), whey") == "may contain mustard"
expect hedged("Spice (may contain mustard) (whey)") == "may contain mustard"
expect hedged("May contain nuts (almond, pecan) and soy") == "may contain nuts almond pecan and soy"
expect hedged("Made in a facility that handles egg") == "made in a facility that handles egg"
expect hedged("Made in Italy from milk") == ""
expect hedged("May contain soy and contains milk") == "may contain soy and"
expect hedged("May contain soy\nWhey") == "may contain soy"
expect hedged("Contains traces of milk. Packed in May") == ""

expect hedged("May contain soy or\népeautre") == "may contain soy or epeautre"
expect hedged("May contain soy,\n- egg\n- whey") == "may contain soy egg"
expect hedged("May contain:\nSoy\n- Whey") == "may contain soy"
expect hedged("Made in a plant\nwhich\ncontains egg") == "made in a plant which contains egg"
expect hedged("Mustard plant\n\nthat was dried") == ""
expect hedged("May contain café.g. Whey") == "may contain cafe"

expect brackets_pair_up("a (b [c], d)")
expect not brackets_pair_up("a (b [c], d") and not brackets_pair_up("a) (b")

test "every word can be marked, and they come in order" (text: Text) {
  var previous_end = 0
  for word in words(text) {
    expect word.span.is_phrase_of(text) and word.span.start >= previous_end
    previous_end = word.span.end
  }
}
