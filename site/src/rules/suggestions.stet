// Suggests marks, going by those that the reader has made and by a short vocabulary.
import ./allergens { Allergen, Certainty }
import ./plant { Id, Plant }
import ./statement { Mark, Span, Statement }
import ./vocabulary { common_words }
import ./wording { Word }

// `taught_by` is the ingredient in which the same phrase was marked, or none for a common word.
pub data Suggestion { mark: Mark, taught_by: Id? }

// A phrase to look for, and what it meant where it was marked.
data Lesson {
  stems: List<Text>,
  allergen: Allergen,
  certainty: Certainty = :definite,
  was_hedged: Bool = false,
  taught_by: Id? = none,
}

// Lessons by their first stem.
type Lessons = Map<Text, List<Lesson>>

// A mark speaks for another of its allergen that it touches, unless it's the less certain one.
pub spec fn speaks_for(mark: Mark, other: Mark) -> Bool {
  mark.allergen == other.allergen
    and mark.span.start < other.span.end
    and other.span.start < mark.span.end
    and not (mark.certainty == :possible and other.certainty == :definite)
}

// A suggestion is answered by a mark on any of its words, or by a dismissal of them all.
pub spec fn is_answered(statement: Statement, suggested: Mark) -> Bool {
  (any mark in statement.marks { speaks_for(mark, suggested) }) or any mark in statement.dismissed {
    speaks_for(mark, suggested)
      and mark.span.start <= suggested.span.start
      and suggested.span.end <= mark.span.end
  }
}

pub spec fn is_asked(open: [Suggestion], mark: Mark) -> Bool {
  any it in open { it.mark == mark or speaks_for(it.mark, mark) }
}

// Has only the ingredients for which there's something to suggest.
pub fn open_suggestions(plant: Plant) -> Map<Id, List<Suggestion>> {
  var lessons = common_lessons()
  var words_by_id = Map<Id, List<Word>>()
  for id, _ in plant.items {
    statement = plant.statement(id) else continue
    words = wording.words(statement.text)
    for mark in statement.marks { learn(edit lessons, mark, words, id) }
    words_by_id[id] = words
  }

  var open = Map<Id, List<Suggestion>>()
  for id, words in words_by_id {
    statement = plant.statement(id) else continue
    suggestions = unanswered(statement, matches(lessons, words))
    if not suggestions.is_empty() { open[id] = suggestions }
  }

  open
}

// This lets "egg" and "eggs" match.
fn stem(folded: Str) -> Text { folded.trim_suffix("s") }

fn common_lessons() -> Lessons {
  var lessons: Lessons = Map()
  for allergen in Allergen.all {
    for word in common_words(allergen).words() {
      lessons.get_or_insert(stem(word), []).push(Lesson { stems: [stem(word)], allergen })
    }
  }

  lessons
}

fn learn(edit lessons: Lessons, mark: Mark, words: [Word], source: Id) {
  phrase = words.filter(word => word.span.overlaps(mark.span))
  first = phrase.first() else return
  lesson = Lesson {
    stems: phrase.map(word => stem(word.folded)),
    allergen: mark.allergen,
    certainty: mark.certainty,
    was_hedged: first.is_hedged,
    taught_by: source,
  }

  edit known = lessons.get_or_insert(stem(first.folded), [])
  is_known = known.any(
    other => other.taught_by is not none and Lesson { ..other, taught_by: source } == lesson
  )
  if not is_known { known.push(lesson) }
}

// "Peanuts" is only possible after "may contain", but it's definite in a list of ingredients.
table certainty_here(taught: Certainty, was_hedged: Bool, is_hedged: Bool) -> Certainty {
  _ | true  | false => :definite
  _ | false | true  => :possible
  _ | _     | _     => taught
}

fn matches(lessons: Lessons, words: [Word]) -> List<Suggestion> {
  stems = words.map(word => stem(word.folded))
  var found = List<Suggestion>()
  for at, word in words {
    for lesson in (lessons.get(stems[at]) else continue) {
      end = at + lesson.stems.size
      if end > words.size or stems[at..end] != lesson.stems { continue }
      mark = Mark {
        span: Span { start: word.span.start, end: words[end - 1].span.end },
        allergen: lesson.allergen,
        certainty: certainty_here(lesson.certainty, lesson.was_hedged, word.is_hedged),
      }

      found.push(Suggestion { mark, taught_by: lesson.taught_by })
    }
  }

  found
}

// Where matches overlap, a definite one wins, then a longer one, and then one of the reader's own.
fn unanswered(statement: Statement, take found: List<Suggestion>) -> List<Suggestion> {
  claim every it in old found { is_answered(statement, it.mark) or is_asked(result, it.mark) }
  claim every it in result { not is_answered(statement, it.mark) }

  found.sort_by(
    it => (Int(it.mark.certainty), it.mark.span.start - it.mark.span.end, it.taught_by is none)
  )
  var kept = List<Suggestion>()
  for suggestion in found {
    is_covered = statement.marks.any(mark => covers(mark, suggestion.mark))
      or statement.dismissed.any(
        mark => covers(mark, suggestion.mark) and mark.span.includes(suggestion.mark.span)
      )
      or kept.any(other => covers(other.mark, suggestion.mark))
    if not is_covered { kept.push(suggestion) }
  }

  kept.sorted_by(it => it.mark.span.start)
}

// A possible mark never stands in for a definite one.
fn covers(mark: Mark, suggested: Mark) -> Bool {
  mark.allergen == suggested.allergen
    and mark.span.overlaps(suggested.span)
    and (mark.certainty == :definite or suggested.certainty == :possible)
}
