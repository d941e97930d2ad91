test "every mended word can be marked, and they come in order" (pieces: List<Text>) {
  text = pieces.join(each("-\n", "\u{ad}", "1", " E 2"))
  var previous_end = 0
  for word in mended(text, wording.words(text)) {
    expect word.span.is_phrase_of(text) and word.span.start >= previous_end
    previous_end = word.span.end
  }
}
