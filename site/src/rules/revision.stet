// Brings a statement up to date when its supplier changes the wording.
import diff
import ./leftovers { carried_over, forgets_no_mark }
import ./statement { Mark, Span, Statement }
import ./wording { Word }

// The words that a span touches.
spec fn phrase_under(span: Span, words: [Word]) -> [Word] {
  first = words.find_where(word => word.span.overlaps(span)) else return []
  last = words.find_last_where(word => word.span.overlaps(span)) else return []
  words[first..=last]
}

spec fn is_written_at(phrase: [Word], words: [Word], at: Int) -> Bool {
  0 <= at
    and at + phrase.size <= words.size
    and every i in 0..phrase.size { words[at + i].folded == phrase[i].folded }
}

spec fn times_written(phrase: [Word], words: [Word]) -> Int {
  range_list(0, words.size).count(at => is_written_at(phrase, words, at))
}

// Whether the phrase is written at least as often as it was, anywhere in the new wording.
spec fn is_still_there(span: Span, before: [Word], after: [Word]) -> Bool {
  phrase = phrase_under(span, before)
  phrase.size > 0 and times_written(phrase, after) >= times_written(phrase, before)
}

spec fn is_same_phrase(was: Span, before: [Word], now: Span, after: [Word]) -> Bool {
  phrase = phrase_under(was, before)
  phrase.size > 0 and any at in 0..after.size {
    is_written_at(phrase, after, at)
      and now.start == after[at].span.start
      and now.end == after[at + phrase.size - 1].span.end
  }
}

spec fn is_carried(was: Mark, before: Str, now: Mark, after: Str) -> Bool {
  now.allergen == was.allergen
    and is_same_phrase(was.span, wording.words(before), now.span, wording.words(after))
}

// Keeps each mark whose phrase is still there, word for word. Dismissals aren't kept, since new
// wording around a phrase can change what it means. For the same reason, all that the old marks
// suggest is put to the reader, unless a kept one answers it.
pub fn revised(statement: Statement, text: Str) -> Statement {
  claim result.text == text
  claim if text == statement.text { result == statement } else { not result.is_read }
  claim text == statement.text or result.dismissed.is_empty()
  claim text == statement.text or forgets_no_mark(statement, text, result.leftovers)

  // No mark on an unchanged phrase is lost or weakened.
  claim text == statement.text or every was in statement.marks {
    if is_still_there(was.span, wording.words(statement.text), wording.words(text)) {
      any now in result.marks {
        is_carried(was, statement.text, now, text)
          and (now.certainty == was.certainty or now.certainty == :definite)
      }
    }
  }

  // None is made up, or put on other words.
  claim text == statement.text or every now in result.marks {
    any was in statement.marks {
      is_carried(was, statement.text, now, text) and now.certainty == was.certainty
    }
  }

  if text == statement.text { return statement }
  var fresh = Statement(text)
  fresh.add_leftovers(carried_over(statement, text))
  moved = moved_marks(statement, text)
  for done, mark in moved {
    invariant every it in moved[..done] {
      fresh.marks.has(it) or fresh.marks.has(Mark { ..it, certainty: :definite })
    }

    fresh.add_mark(mark)
  }

  fresh
}

fn moved_marks(statement: Statement, text: Str) -> List<Mark> {
  claim every was in statement.marks {
    if is_still_there(was.span, wording.words(statement.text), wording.words(text)) {
      any now in result {
        is_carried(was, statement.text, now, text) and now.certainty == was.certainty
      }
    }
  }

  claim every now in result {
    any was in statement.marks {
      is_carried(was, statement.text, now, text) and now.certainty == was.certainty
    }
  }

  (before, after) = (wording.words(statement.text), wording.words(text))
  places = aligned(before, after)
  statement.marks.filter_map(mark => Mark {
    ..mark,
    span: try moved_span(mark.span, before, after, places),
  })
}

// Says where each of the old words is among the new ones, for those that have stayed in order.
fn aligned(before: [Word], after: [Word]) -> List<Size?> {
  var places: List<Size?> = List.filled(before.size, none)
  for change in diff.items(before.map(word => word.folded), after.map(word => word.folded)) {
    if change is :same(was, now) { places[was] = now }
  }

  places
}

fn moved_span(span: Span, before: [Word], after: [Word], places: [Size?]) -> Span? {
  claim if result is some(moved) {
    is_same_phrase(span, before, moved, after)
  } else {
    not is_still_there(span, before, after)
  }

  first = try before.find_where(word => word.span.overlaps(span))
  last = try before.find_last_where(word => word.span.overlaps(span))
  phrase = before[first..=last]
  (was, now) = (copies(phrase, before), copies(phrase, after))

  // An ingredient is looked for among the ingredients first, and a precaution among the
  // precautions.
  is_hedged = before[first].is_hedged
  alike = paired(
    first,
    was.filter(at => before[at].is_hedged == is_hedged),
    now.filter(at => after[at].is_hedged == is_hedged),
    places,
  )
  start = alike else try paired(first, was, now, places)
  Span { start: after[start].span.start, end: after[start + phrase.size - 1].span.end }
}

// The words at which the phrase begins.
fn copies(phrase: [Word], words: [Word]) -> List<Size> {
  claim result.size == times_written(phrase, words)
  claim every at: Size {
    result.has(at) == (at < words.size and is_written_at(phrase, words, at))
  }

  var starts = List<Size>()
  for at in 0..words.size {
    if begins_with(words[at..], phrase) { starts.push(at) }
  }

  starts
}

fn begins_with(words: [Word], phrase: [Word]) -> Bool {
  if phrase.size > words.size { return false }
  for at, word in phrase {
    if words[at].folded != word.folded { return false }
  }

  true
}

// Says which of a phrase's new copies the marked one has become. Those that stayed in order keep
// their places, and the rest pair up in turn.
fn paired(marked: Size, was: [Size], now: [Size], places: [Size?]) -> Size? {
  claim if result is some(start) {
    now.has(start)
  } else {
    now.size < was.size or not was.has(marked)
  }

  var spare: List<Size> = copy now
  var moved = List<Size>()
  for done, start in was {
    invariant spare.size - moved.size == now.size - done
    invariant if was[..done].has(marked) { moved.has(marked) }

    if places[start] is some(place) and spare.find(place) is some(at) {
      if start == marked { return place }
      spare.remove(at)
    } else {
      moved.push(start)
    }
  }

  spare.get(try moved.find(marked))
}
