// Brings a statement up to date when its supplier changes the wording.
import diff
import ./statement { Mark, Span, Statement }
import ./wording { Word }

// Keeps each mark whose phrase is still there, word for word. Dismissals aren't kept, since new
// wording around a phrase can change what it means.
pub fn revised(statement: Statement, text: Str) -> Statement {
  claim result.text == text
  claim if text == statement.text { result == statement } else { not result.is_read }

  if text == statement.text { return statement }
  var fresh = Statement(text)
  for mark in moved_marks(statement, text) { fresh.add_mark(mark) }
  fresh
}

fn moved_marks(statement: Statement, text: Str) -> List<Mark> {
  (before, after) = (wording.words(statement.text), wording.words(text))
  places = aligned(before, after)
  statement.marks.filter_map(mark => Mark {
    ..mark,
    span: try moved_span(mark.span, before, after, places),
  })
}

// Says where each of the old words is among the new ones, for those that have stayed in order.
fn aligned(before: [Word], after: [Word]) -> List<Size?> {
  var places: List<Size?> = List.filled(before.size, none)
  for change in diff.items(before.map(word => word.folded), after.map(word => word.folded)) {
    if change is :same(was, now) { places[was] = now }
  }

  places
}

fn moved_span(span: Span, before: [Word], after: [Word], places: [Size?]) -> Span? {
  first = try before.find_where(word => word.span.overlaps(span))
  last = try before.find_last_where(word => word.span.overlaps(span))
  phrase = before[first..=last]
  (was, now) = (copies(phrase, before), copies(phrase, after))

  // An ingredient is looked for among the ingredients first, and a precaution among the
  // precautions.
  is_hedged = before[first].is_hedged
  alike = paired(
    first,
    was.filter(at => before[at].is_hedged == is_hedged),
    now.filter(at => after[at].is_hedged == is_hedged),
    places,
  )
  start = alike else try paired(first, was, now, places)
  Span { start: after[start].span.start, end: after[start + phrase.size - 1].span.end }
}

// The words at which the phrase begins.
fn copies(phrase: [Word], words: [Word]) -> List<Size> {
  var starts = List<Size>()
  for at in 0..words.size {
    if begins_with(words[at..], phrase) { starts.push(at) }
  }

  starts
}

fn begins_with(words: [Word], phrase: [Word]) -> Bool {
  if phrase.size > words.size { return false }
  for at, word in phrase {
    if words[at].folded != word.folded { return false }
  }

  true
}

// Says which of a phrase's new copies the marked one has become. Those that stayed in order keep
// their places, and the rest pair up in turn.
fn paired(marked: Size, was: [Size], now: [Size], places: [Size?]) -> Size? {
  var spare: List<Size> = copy now
  var moved = List<Size>()
  for start in was {
    if places[start] is some(place) and spare.find(place) is some(at) {
      if start == marked { return place }
      spare.remove(at)
    } else {
      moved.push(start)
    }
  }

  spare.get(try moved.find(marked))
}
