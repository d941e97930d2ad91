// Splits a statement into words, and notices which of them are precautionary.
import text_search
import unicode
import ./statement { Span }

// `folded` is in lower case, without accents. A hedged word is in a precaution, such as "may
// contain peanuts".
pub data Word { span: Span, folded: Text, is_hedged: Bool = false }

// "Traces of" isn't here, since "contains traces of milk" is definite.
const precaution_cues: List<Text> = [
  "may contain", "may also contain", "might contain", "may include", "possible traces",
  "facility", "facilities", "factory", "equipment", "shared line", "shared lines", "same line",
  "also handles", "also processes", "also packs", "not suitable", "cannot guarantee",
  "cross contact", "cross contamination",
]

// Words that belong to a precaution when they lead up to its cue, as in "packed in a facility".
const lead_ins: List<Text> = [
  "made", "manufactured", "milled", "packaged", "packed", "prepared", "processed", "produced",
  "at", "in", "on", "a", "the", "same", "shared",
]

// How a byte changes the depth of brackets.
pub table depth_change(byte: u8) -> Int {
  '(' or '[' or '{' => 1
  ')' or ']' or '}' => -1
  else              => 0
}

// Where it's unclear how far a precaution goes, it ends early, so that the doubt leads to
// "contains" and not to "may contain".
pub fn words(text: Str) -> List<Word> {
  var found = split_words(text)

  // How many brackets have been opened within the precaution that's under way.
  var hedge_depth: Int? = none
  for at in 0..found.size {
    if at > 0 and hedge_depth is some(depth) {
      hedge_depth = depth_after(text[found[at - 1].span.end..found[at].span.start], depth)
    }

    if found[at].folded is "contains" | "ingredients" { hedge_depth = none }
    if hedge_depth is none and begins_precaution(found[at..]) { hedge_depth = 0 }
    found[at].is_hedged = hedge_depth is not none
  }

  found
}

// Returns none if the punctuation ends the sentence, or the brackets that the precaution began in.
fn depth_after(punctuation: Str, before: Int) -> Int? {
  var depth = before
  for byte in punctuation.bytes {
    depth += depth_change(byte)
    if depth < 0 or byte is '.' | ';' | '!' | '\n' { return none }
  }

  depth
}

fn begins_precaution(rest: [Word]) -> Bool {
  for at, word in rest {
    if begins_with_cue(rest[at..]) { return true }
    if not lead_ins.has(word.folded) { break }
  }

  false
}

fn begins_with_cue(rest: [Word]) -> Bool {
  precaution_cues.any(cue => {
    if not cue.starts_with(rest[0].folded) { return false }
    length = cue.count(" ") + 1
    length <= rest.size and rest[..length].map(word => word.folded).join(" ") == cue
  })
}

fn split_words(text: Str) -> List<Word> {
  var found = List<Word>()
  var rest = text
  loop {
    (_, from_word) = unicode.split_prefix_where(rest, char => not is_in_word(char))
    (word, after) = unicode.split_prefix_where(from_word, is_in_word)
    if word.is_empty() { return found }
    span = Span { start: text.size - from_word.size, end: text.size - after.size }
    found.push(Word { span, folded: text_search.fold(word) })
    rest = after
  }
}

// Plain text often has underscores in place of bold, as in "_milk_".
fn is_in_word(char: Char) -> Bool { char != '_' and unicode.is_word_char(char) }

// Brackets that don't pair up often mean that a paste was cut short.
pub fn brackets_pair_up(text: Str) -> Bool {
  var depth = 0
  for byte in text.bytes {
    depth += depth_change(byte)
    if depth < 0 { return false }
  }

  depth == 0
}
