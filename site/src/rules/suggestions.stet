// Suggests marks, going by those that the reader has made and by a short vocabulary.
import ./allergens { Certainty }
import ./lessons {
  Lesson, Lessons, is_taught, knows, lessons_from, lessons_in, split_statements, stem, teaches,
}
import ./mending { mended }
import ./plant { Id, Plant }
import ./statement { Leftover, Mark, Span, Statement }
import ./wording { Word }

// `taught_by` is the ingredient in which the same phrase was marked, or none for a common word.
pub data Suggestion { mark: Mark, taught_by: Id?, is_left_over: Bool = false }

// A mark speaks for another of its allergen that it touches, unless it's the less certain one.
pub spec fn speaks_for(mark: Mark, other: Mark) -> Bool {
  mark.allergen == other.allergen
    and mark.span.start < other.span.end
    and other.span.start < mark.span.end
    and not (mark.certainty == :possible and other.certainty == :definite)
}

// A suggestion is answered by a mark on any of its words, or by a dismissal of them all that has
// its own certainty. Turning down "Contains" doesn't say that the allergen can't be there.
pub spec fn is_answered(statement: Statement, suggested: Mark) -> Bool {
  (any mark in statement.marks { speaks_for(mark, suggested) }) or any mark in statement.dismissed {
    speaks_for(mark, suggested)
      and mark.certainty == suggested.certainty
      and mark.span.start <= suggested.span.start
      and suggested.span.end <= mark.span.end
  }
}

pub spec fn is_asked(open: [Suggestion], mark: Mark) -> Bool {
  any it in open { it.mark == mark or speaks_for(it.mark, mark) }
}

// Whether a common word calls for this mark, or a phrase that's marked anywhere in the plant, or
// one that was marked before this statement or another was revised or deleted.
pub spec fn is_called_for(plant: Plant, statement: Statement, mark: Mark) -> Bool {
  statement.recalled.has(mark)
    or (any it in statement.leftovers { it.mark == mark })
    or any lesson: Lesson, at: Size {
      is_taught(plant, lesson) and calls_for(lesson, wording.words(statement.text), at, mark)
    }
}

// Whether the lesson's phrase begins at this word, and the mark is what it means there.
pub spec fn calls_for(lesson: Lesson, words: [Word], at: Int, mark: Mark) -> Bool {
  end = at + lesson.stems.size
  0 <= at < end <= words.size
    and words.map(word => stem(word.folded))[at..end] == lesson.stems
    and mark.span.start == words[at].span.start
    and mark.span.end == words[end - 1].span.end
    and mark.allergen == lesson.allergen
    and if words[at].is_hedged == lesson.was_hedged {
      mark.certainty == lesson.certainty
    } else {
      (mark.certainty == :possible) == words[at].is_hedged
    }
}

// Each mark that's called for in this item's statement is answered, or else is put to the reader.
pub spec fn leaves_nothing_out(plant: Plant, suggested: Map<Id, List<Suggestion>>, id: Id) -> Bool {
  statement = plant.statement(id) else return true
  every mark: Mark {
    if is_called_for(plant, statement, mark) and not is_answered(statement, mark) {
      suggested.get(id) is some(open) and is_asked(open, mark)
    }
  }
}

// Has only the ingredients for which there's something to suggest.
pub fn open_suggestions(plant: Plant) -> Map<Id, List<Suggestion>> {
  claim every id: Id { leaves_nothing_out(plant, result, id) }
  claim every id, open in result {
    plant.statement(id) is some(statement)
      and not open.is_empty()
      and every it in open { not is_answered(statement, it.mark) }
  }

  words_by_id = split_statements(plant)
  lessons = lessons_in(plant, words_by_id)
  var open = Map<Id, List<Suggestion>>()
  for id, words in words_by_id {
    invariant every done, _ in words_by_id {
      _rest.has(done) or leaves_nothing_out(plant, open, done)
    }

    statement = plant.statement(id) else continue
    suggestions =
      unanswered(statement, all_matches(lessons, statement.text, words) + saved_in(statement, id))
    if not suggestions.is_empty() { open[id] = suggestions }
  }

  open
}

// What earlier marks have left with this ingredient's statement.
fn saved_in(statement: Statement, id: Id) -> List<Suggestion> {
  claim every mark in statement.recalled {
    any it in result { it.mark == mark }
  }

  claim every left in statement.leftovers {
    any it in result { it.mark == left.mark }
  }

  statement.recalled.map(mark => Suggestion { mark, taught_by: id })
    + statement.leftovers.map(it => Suggestion {
      mark: it.mark,
      taught_by: it.taught_by,
      is_left_over: true,
    })
}

// What a statement's marks suggest for its next wording. Those that were recalled for this one, and
// still await an answer, are passed on too.
pub fn recall(statement: Statement, text: Str) -> List<Mark> {
  claim recalls_all(statement, text, result)

  marks = statement.marks + statement.recalled.filter(mark => not has_answer(statement, mark))
  suggested_in(text, lessons_from(marks, statement.text))
}

// The leftovers that still await an answer follow their words into the next wording.
pub fn moved_leftovers(statement: Statement, text: Str) -> List<Leftover> {
  var by_teacher = Map<Id, List<Mark>>()
  for it in statement.leftovers {
    if not has_answer(statement, it.mark) {
      by_teacher.get_or_insert(it.taught_by, []).push(it.mark)
    }
  }

  var moved = List<Leftover>()
  for taught_by, marks in by_teacher {
    for mark in suggested_in(text, lessons_from(marks, statement.text)) {
      moved.push(Leftover { mark, taught_by })
    }
  }

  moved
}

pub fn suggested_in(text: Str, lessons: Lessons) -> List<Mark> {
  claim every lesson: Lesson, at: Size, mark: Mark {
    if knows(lessons, lesson) and calls_for(lesson, wording.words(text), at, mark) {
      result.has(mark)
    }
  }

  all_matches(lessons, text, wording.words(text)).map(it => it.mark)
}

pub spec fn recalls_all(statement: Statement, text: Str, recalled: [Mark]) -> Bool {
  every lesson: Lesson, at: Size, mark: Mark {
    every was in statement.marks {
      if teaches(was, wording.words(statement.text), lesson)
          and calls_for(lesson, wording.words(text), at, mark) {
        recalled.has(mark)
      }
    }
  }
}

// "Peanuts" is only possible after "may contain", but it's definite in a list of ingredients.
table certainty_here(taught: Certainty, was_hedged: Bool, is_hedged: Bool) -> Certainty {
  _ | true  | false => :definite
  _ | false | true  => :possible
  _ | _     | _     => taught
}

fn all_matches(lessons: Lessons, text: Str, words: [Word]) -> List<Suggestion> {
  matches(lessons, words) + matches(lessons, mended(text, words))
}

fn matches(lessons: Lessons, words: [Word]) -> List<Suggestion> {
  claim every lesson: Lesson, at: Size, mark: Mark {
    if knows(lessons, lesson) and calls_for(lesson, words, at, mark) {
      any it in result { it.mark == mark }
    }
  }

  stems = words.map(word => stem(word.folded))
  var found = List<Suggestion>()
  for at, word in words {
    known = lessons.get(stems[at]) else continue
    for tried, lesson in known {
      invariant every other: Lesson, start: Size, mark: Mark {
        if start < at and knows(lessons, other) and calls_for(other, words, start, mark) {
          any it in found { it.mark == mark }
        }
      }

      invariant every mark: Mark {
        every other in known[..tried] {
          if calls_for(other, words, at, mark) {
            any it in found { it.mark == mark }
          }
        }
      }

      end = at + lesson.stems.size
      if end > words.size or stems[at..end] != lesson.stems { continue }
      mark = Mark {
        span: Span { start: word.span.start, end: words[end - 1].span.end },
        allergen: lesson.allergen,
        certainty: certainty_here(lesson.certainty, lesson.was_hedged, word.is_hedged),
      }

      found.push(Suggestion { mark, taught_by: lesson.taught_by })
    }
  }

  found
}

// Where matches overlap, a definite one wins, then a longer one, and then one of the reader's own,
// unless that's a leftover.
fn unanswered(statement: Statement, take found: List<Suggestion>) -> List<Suggestion> {
  claim every it in old found { is_answered(statement, it.mark) or is_asked(result, it.mark) }
  claim every it in result { not is_answered(statement, it.mark) }

  found.sort_by(
    it => (
      Int(it.mark.certainty),
      it.mark.span.start - it.mark.span.end,
      it.is_left_over,
      it.taught_by is none,
    )
  )
  var kept = List<Suggestion>()
  for suggestion in found {
    is_covered = has_answer(statement, suggestion.mark)
      or kept.any(other => covers(other.mark, suggestion.mark))
    if not is_covered { kept.push(suggestion) }
  }

  kept.sorted_by(it => it.mark.span.start)
}

pub fn has_answer(statement: Statement, suggested: Mark) -> Bool {
  statement.marks.any(mark => covers(mark, suggested))
    or statement.dismissed.any(
      mark => mark.certainty == suggested.certainty
        and covers(mark, suggested)
        and mark.span.includes(suggested.span)
    )
}

// A possible mark never stands in for a definite one.
fn covers(mark: Mark, suggested: Mark) -> Bool {
  mark.allergen == suggested.allergen
    and mark.span.overlaps(suggested.span)
    and (mark.certainty == :definite or suggested.certainty == :possible)
}
