// Suggests marks, going by those that the reader has made and by a short vocabulary.
import ./allergens { Certainty }
import ./leftovers { Leftover }
import ./lessons { Lesson, Lessons, Source, is_taught, knows, lessons_in, split_statements, stem }
import ./mending { mended }
import ./plant { Id, Plant }
import ./statement { Mark, Span, Statement }
import ./wording { Word }

pub data Suggestion { mark: Mark, source: Source }

// A mark speaks for another of its allergen that it touches, unless it's the less certain one.
pub spec fn speaks_for(mark: Mark, other: Mark) -> Bool {
  mark.allergen == other.allergen
    and mark.span.start < other.span.end
    and other.span.start < mark.span.end
    and not (mark.certainty == :possible and other.certainty == :definite)
}

// A suggestion is answered by a mark on any of its words, or by a dismissal of them all that has
// its own certainty. Turning down "Contains" doesn't say that the allergen can't be there.
pub spec fn is_answered(statement: Statement, suggested: Mark) -> Bool {
  (any mark in statement.marks { speaks_for(mark, suggested) }) or any mark in statement.dismissed {
    speaks_for(mark, suggested)
      and mark.certainty == suggested.certainty
      and mark.span.start <= suggested.span.start
      and suggested.span.end <= mark.span.end
  }
}

pub spec fn is_asked(open: [Suggestion], mark: Mark) -> Bool {
  any it in open { it.mark == mark or speaks_for(it.mark, mark) }
}

// Whether a common word calls for this mark, or a phrase that's marked anywhere in the plant, or
// one that was marked before this statement or another was revised or deleted.
pub spec fn is_called_for(plant: Plant, statement: Statement, mark: Mark) -> Bool {
  (any it in statement.leftovers { it.mark == mark }) or any lesson: Lesson, at: Size {
    is_taught(plant, lesson) and calls_for(lesson, wording.words(statement.text), at, mark)
  }
}

// Whether the lesson's phrase begins at this word, and the mark is what it means there.
pub spec fn calls_for(lesson: Lesson, words: [Word], at: Int, mark: Mark) -> Bool {
  end = at + lesson.stems.size
  0 <= at < end <= words.size
    and words.map(word => stem(word.folded))[at..end] == lesson.stems
    and mark.span.start == words[at].span.start
    and mark.span.end == words[end - 1].span.end
    and mark.allergen == lesson.allergen
    and if words[at].is_hedged == lesson.was_hedged {
      mark.certainty == lesson.certainty
    } else {
      (mark.certainty == :possible) == words[at].is_hedged
    }
}

// Each mark that's called for in this item's statement is answered, or else is put to the reader.
pub spec fn leaves_nothing_out(plant: Plant, suggested: Map<Id, List<Suggestion>>, id: Id) -> Bool {
  statement = plant.statement(id) else return true
  every mark: Mark {
    if is_called_for(plant, statement, mark) and not is_answered(statement, mark) {
      suggested.get(id) is some(open) and is_asked(open, mark)
    }
  }
}

// Has only the ingredients for which there's something to suggest.
pub fn open_suggestions(plant: Plant) -> Map<Id, List<Suggestion>> {
  claim every id: Id { leaves_nothing_out(plant, result, id) }
  claim every id, open in result {
    plant.statement(id) is some(statement)
      and not open.is_empty()
      and every it in open { not is_answered(statement, it.mark) }
  }

  words_by_id = split_statements(plant)
  lessons = lessons_in(plant, words_by_id)
  var open = Map<Id, List<Suggestion>>()
  for id, words in words_by_id {
    invariant every done, _ in words_by_id {
      _rest.has(done) or leaves_nothing_out(plant, open, done)
    }

    statement = plant.statement(id) else continue
    suggestions =
      unanswered(statement, all_matches(lessons, statement.text, words) + left_over_in(statement))
    if not suggestions.is_empty() { open[id] = suggestions }
  }

  open
}

fn left_over_in(statement: Statement) -> List<Suggestion> {
  claim every left in statement.leftovers {
    any it in result { it.mark == left.mark }
  }

  statement.leftovers.map(it => Suggestion { mark: it.mark, source: :old_mark(it.left_by) })
}

pub fn suggested_in(text: Str, lessons: Lessons) -> List<Mark> {
  claim every lesson: Lesson, at: Size, mark: Mark {
    if knows(lessons, lesson) and calls_for(lesson, wording.words(text), at, mark) {
      result.has(mark)
    }
  }

  all_matches(lessons, text, wording.words(text)).map(it => it.mark)
}

// "Peanuts" is only possible after "may contain", but it's definite in a list of ingredients.
table certainty_here(taught: Certainty, was_hedged: Bool, is_hedged: Bool) -> Certainty {
  _ | true  | false => :definite
  _ | false | true  => :possible
  _ | _     | _     => taught
}

fn all_matches(lessons: Lessons, text: Str, words: [Word]) -> List<Suggestion> {
  matches(lessons, words) + matches(lessons, mended(text, words))
}

fn matches(lessons: Lessons, words: [Word]) -> List<Suggestion> {
  claim every lesson: Lesson, at: Size, mark: Mark {
    if knows(lessons, lesson) and calls_for(lesson, words, at, mark) {
      any it in result { it.mark == mark }
    }
  }

  stems = words.map(word => stem(word.folded))
  var found = List<Suggestion>()
  for at, word in words {
    known = lessons.get(stems[at]) else continue
    for tried, lesson in known {
      invariant every other: Lesson, start: Size, mark: Mark {
        if start < at and knows(lessons, other) and calls_for(other, words, start, mark) {
          any it in found { it.mark == mark }
        }
      }

      invariant every mark: Mark {
        every other in known[..tried] {
          if calls_for(other, words, at, mark) {
            any it in found { it.mark == mark }
          }
        }
      }

      end = at + lesson.stems.size
      if end > words.size or stems[at..end] != lesson.stems { continue }
      mark = Mark {
        span: Span { start: word.span.start, end: words[end - 1].span.end },
        allergen: lesson.allergen,
        certainty: certainty_here(lesson.certainty, lesson.was_hedged, word.is_hedged),
      }

      found.push(Suggestion { mark, source: lesson.source })
    }
  }

  found
}

// Where matches overlap, a definite one wins, then a longer one, and then the one of lower rank.
fn unanswered(statement: Statement, take found: List<Suggestion>) -> List<Suggestion> {
  claim every it in old found { is_answered(statement, it.mark) or is_asked(result, it.mark) }
  claim every it in result { not is_answered(statement, it.mark) }

  found.sort_by(
    it => (Int(it.mark.certainty), it.mark.span.start - it.mark.span.end, rank(it.source))
  )
  var kept = List<Suggestion>()
  for suggestion in found {
    is_covered = has_answer(statement, suggestion.mark)
      or kept.any(other => covers(other.mark, suggestion.mark))
    if not is_covered { kept.push(credited(suggestion, statement)) }
  }

  kept.sorted_by(it => it.mark.span.start)
}

table rank(source: Source) -> Int {
  :mark_in(_) or :old_mark(:own_wording) => 0
  :common_word                           => 1
  :old_mark(:other_ingredient(_))        => 2
}

// If a mark and the statement's own old wording suggest the very same thing, the wording is named.
fn credited(suggestion: Suggestion, statement: Statement) -> Suggestion {
  claim result.mark == suggestion.mark

  own = Leftover { mark: suggestion.mark, left_by: :own_wording }
  is_tie = suggestion.source is :mark_in(_) and statement.leftovers.has(own)
  if is_tie { Suggestion { ..suggestion, source: :old_mark(:own_wording) } } else { suggestion }
}

pub fn has_answer(statement: Statement, suggested: Mark) -> Bool {
  statement.marks.any(mark => covers(mark, suggested))
    or statement.dismissed.any(
      mark => mark.certainty == suggested.certainty
        and covers(mark, suggested)
        and mark.span.includes(suggested.span)
    )
}

// A possible mark never stands in for a definite one.
fn covers(mark: Mark, suggested: Mark) -> Bool {
  mark.allergen == suggested.allergen
    and mark.span.overlaps(suggested.span)
    and (mark.certainty == :definite or suggested.certainty == :possible)
}
