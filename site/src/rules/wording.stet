// Splits a statement into words, and notices which of them are precautionary.
import text_search
import unicode
import ./statement { Span }

// `folded` is in lower case, without accents. A hedged word is in a precaution, such as "may
// contain peanuts".
pub data Word { span: Span, folded: Text, is_hedged: Bool = false }

// "Traces of" isn't here, since "contains traces of milk" is definite.
const precaution_cues: List<Text> = [
  "may contain", "may also contain", "might contain", "may include", "possible traces",
  "facility", "facilities", "factory", "equipment", "shared line", "shared lines", "same line",
  "also handles", "also processes", "also packs", "not suitable", "cannot guarantee",
  "cross contact", "cross contamination",
]

// Words that belong to a precaution when they lead up to its cue, as in "packed in a facility".
const lead_ins: List<Text> = [
  "made", "manufactured", "milled", "packaged", "packed", "prepared", "processed", "produced",
  "at", "in", "on", "a", "the", "same", "shared",
]

table ascii_form(char: Char) -> Char {
  '（' or '［' or '\u{ff5b}' or '【' or '〔' => '('
  '）' or '］' or '\u{ff5d}' or '】' or '〕' => ')'
  '。' or '．'                               => '.'
  '，' or '、'                               => ','
  '：'                                       => ':'
  '；'                                       => ';'
  '！'                                       => '!'
  '？'                                       => '?'
  '\u{b}' or '\u{c}' or '\u{85}' or '\u{2028}' or '\u{2029}' => '\n'
  else                                       => char
}

// Puts wide punctuation and odd line breaks in ASCII. They're padded with spaces, so that every
// word stays where it was.
pub fn plainly_punctuated(text: Str) -> Text {
  var plain = ""
  for (at, char) in unicode.char_indices(text) {
    while plain.size < at { plain.push(' ') }
    plain.push_char(ascii_form(char))
  }

  plain + " ".repeat(text.size - plain.size)
}

// How a byte changes the depth of brackets.
pub table depth_change(byte: u8) -> Int {
  '(' or '[' or '{' => 1
  ')' or ']' or '}' => -1
  else              => 0
}

// A precaution that's under way.
data Precaution {
  // How many brackets have been opened within it.
  depth: Int = 0,
  // Whether it has reached a list of bullets under a colon.
  has_bullets: Bool = false,
}

// Where it's unclear how far a precaution goes, it ends early, so that the doubt leads to
// "contains" and not to "may contain".
pub fn words(written: Str) -> List<Word> {
  text = plainly_punctuated(written)
  var found = split_words(text)
  var precaution: Precaution? = none
  for at in 0..found.size {
    if at > 0 and precaution is some(open) {
      precaution = open.carried(text, found[at - 1], found[at])
    }

    if precaution is none and begins_precaution(text, found[at..]) { precaution = Precaution {} }
    found[at].is_hedged = precaution is not none
  }

  found
}

// Carries a precaution from one word to the next. Returns none if it ends between them.
fn Precaution.carried(self, text: Str, from: Word, to: Word) -> Precaution? {
  if to.folded == "ingredients" { return none }
  if to.folded == "contains" and not (from.is_that_or_which() and are_joined(text, from, to)) {
    return none
  }

  var depth = @depth, has_bullets = @has_bullets
  for at in from.span.end..to.span.start {
    depth += depth_change(text[at])
    if depth < 0 or ends_sentence(text, at) { return none }
    if text[at] != '\n' { continue }
    match line_break_at(text, at) {
      :wrap => {}
      :first_bullet => has_bullets = true
      :bullet if has_bullets => {}
      :bullet | :end => return none
    }
  }

  Precaution { depth, has_bullets }
}

fn ends_sentence(text: Str, at: Int) -> Bool {
  if text[at] == '.' { not is_abbreviation_dot(text, at) } else { text[at] is ';' | '!' | '?' }
}

// Whether this dot is either of those in "e.g." or "i.e.".
fn is_abbreviation_dot(text: Str, at: Int) -> Bool {
  [at - 1, at - 3].any(start => {
    letters = text.slice(start, start + 4) else return false
    (_, word_before) = unicode.split_suffix_where(text[..start], is_in_word)
    letters.lower_ascii() is "e.g." | "i.e." and word_before.is_empty()
  })
}

// A wrap only made a sentence fit the supplier's page, so it counts as a space.
type LineBreak = wrap | first_bullet | bullet | end

fn line_break_at(text: Str, at: Int) -> LineBreak {
  var above = unicode.trim(text[..at].cut_last('\n').1 else text[..at])
  var below = unicode.trim(text[at + 1..].cut('\n').0)
  (some(last), some(first)) = (above.next_back(), below.next_char()) else return :end
  is_bullet = first is '-' | '*' | '•'
  if last == ':' and is_bullet { return :first_bullet }
  if last is ',' | ':' or unicode.is_lower(first) { return :wrap }
  if is_bullet { :bullet } else { :end }
}

fn begins_precaution(text: Str, rest: [Word]) -> Bool {
  for at, word in rest {
    if at > 0 and are_walled_apart(text, rest[at - 1], word) { break }
    if begins_with_cue(rest[at..]) or begins_with_plant_that(text, rest[at..]) { return true }
    if not lead_ins.has(word.folded) { break }
  }

  false
}

// Whether a bracket, a sentence's end or a blank line is between two words. A lead-in can't cross
// one, so the precaution in "vitamin A (may contain soy)" begins inside its bracket.
fn are_walled_apart(text: Str, from: Word, to: Word) -> Bool {
  for at in from.span.end..to.span.start {
    if depth_change(text[at]) != 0 or ends_sentence(text, at) { return true }
  }

  text[from.span.end..to.span.start].count("\n") > 1
}

fn begins_with_cue(rest: [Word]) -> Bool {
  precaution_cues.any(cue => {
    if not cue.starts_with(rest[0].folded) { return false }
    length = cue.count(" ") + 1
    length <= rest.size and rest[..length].map(word => word.folded).join(" ") == cue
  })
}

// Unlike a cue, this allows no punctuation, since "stevia plant (which…)" isn't a factory.
fn begins_with_plant_that(text: Str, rest: [Word]) -> Bool {
  [first, second, ..] = rest else return false
  first.folded == "plant" and second.is_that_or_which() and are_joined(text, first, second)
}

fn Word.is_that_or_which(self) -> Bool { @folded is "that" | "which" }

// Whether there's only a space between two words, or a line break that counts as one.
fn are_joined(text: Str, from: Word, to: Word) -> Bool {
  between = text[from.span.end..to.span.start]
  if not unicode.trim(between).is_empty() { return false }
  offset = between.bytes.find('\n') else return true
  line_break_at(text, from.span.end + offset) == :wrap
}

fn split_words(text: Str) -> List<Word> {
  var found = List<Word>()
  var rest = text
  loop {
    (_, from_word) = unicode.split_prefix_where(rest, char => not is_in_word(char))
    (word, after) = unicode.split_prefix_where(from_word, is_in_word)
    if word.is_empty() { return found }
    span = Span { start: text.size - from_word.size, end: text.size - after.size }
    found.push(Word { span, folded: text_search.fold(word) })
    rest = after
  }
}

// Plain text often has underscores in place of bold, as in "_milk_".
fn is_in_word(char: Char) -> Bool { char != '_' and unicode.is_word_char(char) }

// Brackets that don't pair up often mean that a paste was cut short.
pub fn brackets_pair_up(text: Str) -> Bool {
  var depth = 0
  for byte in plainly_punctuated(text).bytes {
    depth += depth_change(byte)
    if depth < 0 { return false }
  }

  depth == 0
}
