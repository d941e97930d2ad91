// Brings a statement up to date when its supplier changes the wording.
import diff
import ./statement { Mark, Span, Statement }
import ./wording { Word }

// Keeps each mark whose phrase is still there, word for word. Dismissals aren't kept, since new
// wording around a phrase can change what it means.
pub fn revised(statement: Statement, text: Str) -> Statement {
  claim result.text == text
  claim if text == statement.text { result == statement } else { not result.is_read }

  if text == statement.text { return statement }
  var fresh = Statement(text)
  for mark in moved_marks(statement, text) { fresh.add_mark(mark) }
  fresh
}

fn moved_marks(statement: Statement, text: Str) -> List<Mark> {
  (before, after) = (wording.words(statement.text), wording.words(text))
  var places: List<Size?> = List.filled(before.size, none)
  for change in diff.items(before.map(word => word.folded), after.map(word => word.folded)) {
    if change is :same(was, now) { places[was] = now }
  }

  statement.marks.filter_map(mark => Mark {
    ..mark,
    span: try moved_span(mark.span, before, after, places),
  })
}

// `places` says where each of the old words is among the new ones.
fn moved_span(span: Span, before: [Word], after: [Word], places: [Size?]) -> Span? {
  first = try before.find_where(word => word.span.overlaps(span))
  last = try before.find_last_where(word => word.span.overlaps(span))
  shift = (try places[first]) - first
  for at in first..=last {
    if places[at] != at + shift { return none }
  }

  Span { start: after[first + shift].span.start, end: after[last + shift].span.end }
}
