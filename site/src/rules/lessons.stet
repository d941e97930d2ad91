// Gathers the phrases to look for, from a short vocabulary and from the reader's own marks.
import ./allergens { Allergen, Certainty }
import ./mending { mended }
import ./plant { Id, Plant }
import ./statement { Mark }
import ./vocabulary { common_words }
import ./wording { Word }

// A phrase to look for, and what it meant where it was marked.
pub data Lesson {
  stems: List<Text>,
  allergen: Allergen,
  certainty: Certainty = :definite,
  was_hedged: Bool = false,
  taught_by: Id? = none,
}

// Lessons by their first stem.
pub type Lessons = Map<Text, List<Lesson>>

// This lets "egg" and "eggs" match.
pub fn stem(folded: Str) -> Text { folded.trim_suffix("s") }

// Whether the vocabulary or some mark gives this lesson.
pub spec fn is_taught(plant: Plant, lesson: Lesson) -> Bool {
  source = lesson.taught_by else return is_common(lesson)
  plant.statement(source) is some(statement)
    and any mark in statement.marks { teaches(mark, wording.words(statement.text), lesson) }
}

spec fn is_common(lesson: Lesson) -> Bool {
  any word in common_words(lesson.allergen).words().remaining() {
    names(word, lesson.allergen, lesson)
  }
}

spec fn names(word: Str, allergen: Allergen, lesson: Lesson) -> Bool {
  lesson.stems.size == 1
    and lesson.stems[0] == stem(word)
    and lesson.allergen == allergen
    and lesson.certainty == :definite
    and not lesson.was_hedged
}

pub spec fn teaches(mark: Mark, words: [Word], lesson: Lesson) -> Bool {
  phrase = words.filter(word => word.span.overlaps(mark.span))
  phrase.size > 0
    and lesson.stems == phrase.map(word => stem(word.folded))
    and lesson.allergen == mark.allergen
    and lesson.certainty == mark.certainty
    and lesson.was_hedged == phrase[0].is_hedged
}

// It doesn't matter who taught it.
pub spec fn knows(lessons: Lessons, lesson: Lesson) -> Bool {
  lesson.stems.size > 0 and lessons.get(lesson.stems[0]) is some(known) and any it in known {
    it.stems == lesson.stems
      and it.allergen == lesson.allergen
      and it.certainty == lesson.certainty
      and it.was_hedged == lesson.was_hedged
  }
}

pub spec fn has_all_words(plant: Plant, words_by_id: Map<Id, List<Word>>) -> Bool {
  every id: Id {
    if plant.statement(id) is some(statement) {
      words_by_id.get(id) is some(words) and words == wording.words(statement.text)
    }
  }
}

pub fn split_statements(plant: Plant) -> Map<Id, List<Word>> {
  claim has_all_words(plant, result)

  var words_by_id = Map<Id, List<Word>>()
  for id, _ in plant.items {
    if plant.statement(id) is some(statement) { words_by_id[id] = wording.words(statement.text) }
  }

  words_by_id
}

pub fn lessons_in(plant: Plant, words_by_id: Map<Id, List<Word>>) -> Lessons {
  proved require has_all_words(plant, words_by_id)
  claim every lesson: Lesson {
    if is_taught(plant, lesson) { knows(result, lesson) }
  }

  var lessons = common_lessons()
  for id, words in words_by_id {
    invariant every it: Lesson {
      if is_taught(plant, it) {
        knows(lessons, it) or (it.taught_by is some(source) and _rest.has(source))
      }
    }

    if plant.statement(id) is some(statement) {
      learn_all(edit lessons, statement.marks, words, id)
      learn_all(edit lessons, statement.marks, mended(statement.text, words), id)
    }
  }

  lessons
}

fn common_lessons() -> Lessons {
  claim every lesson: Lesson {
    if is_common(lesson) { knows(result, lesson) }
  }

  var lessons: Lessons = Map()
  for at, allergen in Allergen.all {
    words = common_words(allergen).words().list()
    for done, word in words {
      invariant every it: Lesson {
        if is_common(it) and Int(it.allergen) < at { knows(lessons, it) }
      }

      invariant every it: Lesson {
        every other in words[..done] {
          if names(other, allergen, it) { knows(lessons, it) }
        }
      }

      learn_word(edit lessons, word, allergen)
    }
  }

  lessons
}

fn learn_word(edit lessons: Lessons, word: Str, allergen: Allergen) {
  claim every it: Lesson {
    if names(word, allergen, it) { knows(lessons, it) }
  }

  claim every it: Lesson {
    if knows(old lessons, it) { knows(lessons, it) }
  }

  lessons.get_or_insert(stem(word), []).push(Lesson { stems: [stem(word)], allergen })
}

pub fn learn_all(edit lessons: Lessons, marks: [Mark], words: [Word], source: Id?) {
  claim every it: Lesson {
    every mark in marks {
      if teaches(mark, words, it) { knows(lessons, it) }
    }
  }

  claim every it: Lesson {
    if knows(old lessons, it) { knows(lessons, it) }
  }

  for mark in marks { learn(edit lessons, mark, words, source) }
}

fn learn(edit lessons: Lessons, mark: Mark, words: [Word], source: Id?) {
  claim every it: Lesson {
    if teaches(mark, words, it) { knows(lessons, it) }
  }

  claim every it: Lesson {
    if knows(old lessons, it) { knows(lessons, it) }
  }

  phrase = words.filter(word => word.span.overlaps(mark.span))
  first = phrase.first() else return
  lesson = Lesson {
    stems: phrase.map(word => stem(word.folded)),
    allergen: mark.allergen,
    certainty: mark.certainty,
    was_hedged: first.is_hedged,
    taught_by: source,
  }

  // A mark on a common word is kept beside it, so that a suggestion can name its teacher.
  edit known = lessons.get_or_insert(stem(first.folded), [])
  is_known = known.any(
    other => (other.taught_by is none) == (source is none)
      and Lesson { ..other, taught_by: source } == lesson
  )
  if not is_known { known.push(lesson) }
}
