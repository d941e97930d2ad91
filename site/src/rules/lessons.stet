// Gathers the phrases to look for, from a short vocabulary and from the reader's own marks.
import ./allergens { Allergen, Certainty }
import ./leftovers { LeftBy }
import ./mending { mended }
import ./plant { Id, Plant }
import ./statement { Mark, Statement }
import ./vocabulary { common_words }
import ./wording { Word }

// Why a phrase is suggested: the vocabulary, a mark that an ingredient has now, or one that it had.
pub type Source = common_word | mark_in(Id) | old_mark(LeftBy)

// A phrase to look for, and what it meant where it was marked.
pub data Lesson {
  stems: List<Text>,
  allergen: Allergen,
  certainty: Certainty = :definite,
  was_hedged: Bool = false,
  source: Source,
}

// Lessons by their first stem.
pub type Lessons = Map<Text, List<Lesson>>

// This lets "egg" and "eggs" match.
pub fn stem(folded: Str) -> Text { folded.trim_suffix("s") }

// Whether the vocabulary or some mark gives this lesson.
pub spec fn is_taught(plant: Plant, lesson: Lesson) -> Bool {
  match lesson.source {
    :common_word => is_common(lesson)
    :mark_in(id) => plant.statement(id) is some(statement)
      and any mark in statement.marks { teaches(mark, wording.words(statement.text), lesson) }
    :old_mark(_) => false
  }
}

spec fn is_common(lesson: Lesson) -> Bool {
  any word in common_words(lesson.allergen).words().remaining() {
    names(word, lesson.allergen, lesson)
  }
}

spec fn names(word: Str, allergen: Allergen, lesson: Lesson) -> Bool {
  lesson.stems.size == 1
    and lesson.stems[0] == stem(word)
    and lesson.allergen == allergen
    and lesson.certainty == :definite
    and not lesson.was_hedged
}

pub spec fn teaches(mark: Mark, words: [Word], lesson: Lesson) -> Bool {
  phrase = words.filter(word => word.span.overlaps(mark.span))
  phrase.size > 0
    and lesson.stems == phrase.map(word => stem(word.folded))
    and lesson.allergen == mark.allergen
    and lesson.certainty == mark.certainty
    and lesson.was_hedged == phrase[0].is_hedged
}

// Its source doesn't matter.
pub spec fn knows(lessons: Lessons, lesson: Lesson) -> Bool {
  lesson.stems.size > 0 and lessons.get(lesson.stems[0]) is some(known) and any it in known {
    it.stems == lesson.stems
      and it.allergen == lesson.allergen
      and it.certainty == lesson.certainty
      and it.was_hedged == lesson.was_hedged
  }
}

pub spec fn has_all_words(plant: Plant, words_by_id: Map<Id, List<Word>>) -> Bool {
  every id: Id {
    if plant.statement(id) is some(statement) {
      words_by_id.get(id) is some(words) and words == wording.words(statement.text)
    }
  }
}

pub fn split_statements(plant: Plant) -> Map<Id, List<Word>> {
  claim has_all_words(plant, result)

  var words_by_id = Map<Id, List<Word>>()
  for id, _ in plant.items {
    if plant.statement(id) is some(statement) { words_by_id[id] = wording.words(statement.text) }
  }

  words_by_id
}

pub fn lessons_in(plant: Plant, words_by_id: Map<Id, List<Word>>) -> Lessons {
  proved require has_all_words(plant, words_by_id)
  claim every lesson: Lesson {
    if is_taught(plant, lesson) { knows(result, lesson) }
  }

  var lessons = common_lessons()
  for id, words in words_by_id {
    invariant every it: Lesson {
      if is_taught(plant, it) {
        knows(lessons, it) or (it.source is :mark_in(teacher) and _rest.has(teacher))
      }
    }

    if plant.statement(id) is some(statement) {
      learn_all(edit lessons, statement.marks, words, :mark_in(id))
      learn_all(edit lessons, statement.marks, mended(statement.text, words), :mark_in(id))
    }
  }

  lessons
}

fn common_lessons() -> Lessons {
  claim every lesson: Lesson {
    if is_common(lesson) { knows(result, lesson) }
  }

  var lessons: Lessons = Map()
  for at, allergen in Allergen.all {
    words = common_words(allergen).words().list()
    for done, word in words {
      invariant every it: Lesson {
        if is_common(it) and Int(it.allergen) < at { knows(lessons, it) }
      }

      invariant every it: Lesson {
        every other in words[..done] {
          if names(other, allergen, it) { knows(lessons, it) }
        }
      }

      learn_word(edit lessons, word, allergen)
    }
  }

  lessons
}

fn learn_word(edit lessons: Lessons, word: Str, allergen: Allergen) {
  claim every it: Lesson {
    if names(word, allergen, it) { knows(lessons, it) }
  }

  claim every it: Lesson {
    if knows(old lessons, it) { knows(lessons, it) }
  }

  lessons.get_or_insert(stem(word), [])
    .push(Lesson { stems: [stem(word)], allergen, source: :common_word })
}

// What these marks teach, by both ways of reading their text.
pub fn lessons_from(marks: [Mark], text: Str, source: Source) -> Lessons {
  claim every it: Lesson {
    every mark in marks {
      if teaches(mark, wording.words(text), it) { knows(result, it) }
    }
  }

  var lessons: Lessons = Map()
  words = wording.words(text)
  learn_all(edit lessons, marks, words, source)
  learn_all(edit lessons, marks, mended(text, words), source)
  lessons
}

fn learn_all(edit lessons: Lessons, marks: [Mark], words: [Word], source: Source) {
  claim every it: Lesson {
    every mark in marks {
      if teaches(mark, words, it) { knows(lessons, it) }
    }
  }

  claim every it: Lesson {
    if knows(old lessons, it) { knows(lessons, it) }
  }

  for mark in marks { learn(edit lessons, mark, words, source) }
}

fn learn(edit lessons: Lessons, mark: Mark, words: [Word], source: Source) {
  claim every it: Lesson {
    if teaches(mark, words, it) { knows(lessons, it) }
  }

  claim every it: Lesson {
    if knows(old lessons, it) { knows(lessons, it) }
  }

  lesson = lesson_of(mark, words, source) else return

  // A mark on a common word is kept beside it, so that a suggestion can name its teacher.
  edit known = lessons.get_or_insert(lesson.stems[0], [])
  is_known =
    known.any(other => other.source != :common_word and Lesson { ..other, source } == lesson)
  if not is_known { known.push(lesson) }
}

fn lesson_of(mark: Mark, words: [Word], source: Source) -> Lesson? {
  claim every it: Lesson {
    teaches(mark, words, it) == (result == Lesson { ..it, source })
  }

  phrase = words.filter(word => word.span.overlaps(mark.span))
  first = try phrase.first()
  Lesson {
    stems: phrase.map(word => stem(word.folded)),
    allergen: mark.allergen,
    certainty: mark.certainty,
    was_hedged: first.is_hedged,
    source,
  }
}

// The marks that taught something which the new wording's marks don't. One that's kept may be
// among them, if it has moved into a precaution or out of one.
pub fn lost_marks(before: Statement, after: Statement, source: Source) -> List<Mark> {
  claim every lesson: Lesson {
    every was in before.marks {
      if teaches(was, wording.words(before.text), lesson) {
        result.has(was)
          or any now in after.marks { teaches(now, wording.words(after.text), lesson) }
      }
    }
  }

  (was, now) = (taught_by_each(before, source), taught_by_each(after, source))
  var lost = List<Mark>()
  for at, mark in before.marks {
    invariant every done in 0..at { lost.has(before.marks[done]) or now.has(was[done]) }

    if not now.has(was[at]) { lost.push(mark) }
  }

  lost
}

fn taught_by_each(statement: Statement, source: Source) -> List<(Lesson?, Lesson?)> {
  words = wording.words(statement.text)
  whole_words = mended(statement.text, words)
  statement.marks.map(
    mark => (lesson_of(mark, words, source), lesson_of(mark, whole_words, source))
  )
}
