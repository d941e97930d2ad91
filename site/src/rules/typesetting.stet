// Cuts a statement into lines and highlighted runs, without changing a character of it.
import unicode
import ./statement { Mark, Span }
import ./wording { depth_change, plainly_punctuated }

// A word, with its place among the statement's words, or else one character between two words.
pub data Piece { span: Span, text: Text, word: Int? }

// Neighboring pieces that are under the same marks and suggestions.
pub data Run { span: Span, pieces: List<Piece>, marks: List<Mark>, suggested: List<Mark> }

// The marks that end here, and so are named here.
pub fn Run.ending(self) -> List<Mark> { @marks.filter(mark => mark.span.end <= @span.end) }

// The mark whose highlighter is used. A possible one never covers up a definite one.
pub fn Run.strongest(self) -> Mark? { @marks.min_by(mark => Int(mark.certainty)) }

// `depth` is how many brackets are open where the line begins.
pub data Line { depth: Int, runs: List<Run> = [] }

// An outline has a line for each item of the statement. Otherwise it's all one line.
pub fn typeset(text: Str, marks: [Mark], suggested: [Mark], is_outline: Bool) -> List<Line> {
  var lines: List<Line> = [Line { depth: 0 }]
  var depth = 0
  var punctuation = ""
  for piece in pieces(text) {
    if piece.word is some(index) {
      if is_outline and index > 0 and separates_items(punctuation) { lines.push(Line { depth }) }
      punctuation = ""
    } else {
      plain = plainly_punctuated(piece.text)
      depth = max(0, depth + depth_change(plain[0]))
      punctuation += plain
    }

    lines[lines.size - 1].add(
      piece,
      marks.filter(mark => mark.span.overlaps(piece.span)),
      suggested.filter(mark => mark.span.overlaps(piece.span)),
    )
  }

  lines
}

// A comma or a period needs a space after it, so that "2.5%" stays whole.
fn separates_items(punctuation: Str) -> Bool {
  [", ", "; ", ". ", "\n", "(", "[", "\{"].any(separator => punctuation.contains(separator))
}

fn Line.add(edit self, piece: Piece, take marks: List<Mark>, take suggested: List<Mark>) {
  if @runs.last() is some(last) and last.marks == marks and last.suggested == suggested {
    edit run = @runs[@runs.size - 1]
    run.span.end = piece.span.end
    run.pieces.push(piece)
  } else {
    @runs.push(Run { span: piece.span, pieces: [piece], marks, suggested })
  }
}

fn pieces(text: Str) -> List<Piece> {
  var found = List<Piece>()
  var done = 0
  for index, word in wording.words(text) {
    found.append(characters(text, done, word.span.start))
    found.push(Piece { span: word.span, text: text[word.span.start..word.span.end], word: index })
    done = word.span.end
  }

  found + characters(text, done, text.size)
}

fn characters(text: Str, from: Int, to: Int) -> List<Piece> {
  var found = List<Piece>()
  for (offset, char) in unicode.char_indices(text[from..to]) {
    start = from + offset
    found.push(Piece {
      span: Span { start, end: start + "{char}".size },
      text: "{char}",
      word: none,
    })
  }

  found
}
