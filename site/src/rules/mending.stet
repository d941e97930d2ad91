// Reads a statement a second way, undoing what typesetting may have done to its words. It's only
// ever used beside the first, since "pea- nuts" and "wheat- based" are broken alike.
import text_search
import unicode
import ./statement { Span }
import ./wording { Word }

// Joins the halves of a broken word, and parts a word from a number, as in the footnoted "milk1".
pub fn mended(text: Str, words: [Word]) -> List<Word> {
  var found = List<Word>()
  for part in words.flat_map(word => letters_and_numbers(text, word)) {
    if found.last() is some(last) and belong_together(text, last, part) {
      edit whole = found[found.size - 1]
      whole.span.end = part.span.end
      whole.folded += part.folded
    } else {
      found.push(part)
    }
  }

  found
}

fn letters_and_numbers(text: Str, word: Word) -> List<Word> {
  if not word.folded.bytes.any(byte => byte.is_digit()) { return [word] }
  var parts = List<Word>()
  var start = word.span.start
  for end in word.span.start + 1..=word.span.end {
    if end < word.span.end and text[end].is_digit() == text[end - 1].is_digit() { continue }
    parts.push(Word {
      ..word,
      span: Span { start, end },
      folded: text_search.fold(text[start..end]),
    })

    start = end
  }

  parts
}

const soft_hyphen = '\u{ad}'

fn belong_together(text: Str, left: Word, right: Word) -> Bool {
  between = text[left.span.end..right.span.start].char_list()
  is_e_number = left.folded == "e" and text[right.span.start].is_digit()
  if is_e_number and between.all(char => is_hyphen(char) or is_blank(char)) { return true }

  first = between.first() else return false
  is_line_end = (is_hyphen(first) or first == soft_hyphen) and between.size > 1
  between.all(unicode.is_default_ignorable) or (is_line_end and between[1..].all(is_blank))
}

fn is_hyphen(char: Char) -> Bool { char is '-' | '\u{2010}' | '\u{2011}' }

fn is_blank(char: Char) -> Bool { unicode.trim("{char}").is_empty() }
