// What an unanswered suggestion does, proved from the plant itself to the table and the badges.
import ./allergens { Allergen, Certainty }
import ./item_edits { awaits_answer, delete_item, revise_statement }
import ./lessons { Lesson, is_taught, stem, teaches }
import ./overview { reading_of, review_products }
import ./plant { Id, Plant }
import ./revision { revised }
import ./statement { Mark, Statement }
import ./suggestions { calls_for, is_answered, is_called_for, leaves_nothing_out, open_suggestions }
import ./trace { reaches }
import ./vocabulary { common_words }
import ./wording

// The statement isn't shown as read, and no product that it reaches is called clear of anything.
spec fn is_held_back(plant: Plant, source: Id) -> Bool {
  suggested = open_suggestions(plant)
  reading_of(plant, source, suggested) != :done
    and every product, review in review_products(plant, suggested) {
      if reaches(plant, source, product, true) {
        review.standing() == :incomplete
          and every allergen: Allergen { not review.signs(allergen).has(:clear) }
      }
    }
}

pub proof fn unanswered_is_never_clear(plant: Plant, source: Id, mark: Mark) {
  require open_suggestions(plant) returns _
  require review_products(plant, open_suggestions(plant)) returns _
  require plant.statement(source) is some(statement)
    and is_called_for(plant, statement, mark)
    and not is_answered(statement, mark)
  claim is_held_back(plant, source)

  // The mark is put to the reader.
  prove leaves_nothing_out(plant, open_suggestions(plant), source)

  // So the statement is among those that the badges and the table treat as unread.
  prove open_suggestions(plant).has(source)
}

// A word such as "whey", outside a precaution, takes a definite answer of its own. No possible mark
// or dismissal will do, nor one for another allergen, nor one on other words.
pub proof fn a_listed_allergen_needs_a_definite_answer(
  plant: Plant,
  source: Id,
  statement: Statement,
  at: Size,
  allergen: Allergen,
) {
  require open_suggestions(plant) returns _
  require review_products(plant, open_suggestions(plant)) returns _
  require plant.statement(source) == statement
  require wording.words(statement.text) returns _
  require wording.words(statement.text).get(at) is some(word)
    and not word.is_hedged
    and common_words(allergen).words().remaining().has(word.folded)
    and every it in statement.marks + statement.dismissed {
      it.certainty == :possible or it.allergen != allergen or not it.span.overlaps(word.span)
    }

  claim is_held_back(plant, source)

  listed = wording.words(statement.text)[at]
  lesson = Lesson { stems: [stem(listed.folded)], allergen, source: :common_word }
  mark = Mark { span: listed.span, allergen, certainty: :definite }
  prove is_taught(plant, lesson)
  unanswered_is_never_clear(plant, source, mark)
}

// A supplier's "may contain milk" holds its products back until those words are marked, or that
// very warning is turned down. It makes no difference what has been dismissed as "Contains".
pub proof fn a_precaution_needs_an_answer_of_its_own(
  plant: Plant,
  source: Id,
  statement: Statement,
  at: Size,
  allergen: Allergen,
) {
  require open_suggestions(plant) returns _
  require review_products(plant, open_suggestions(plant)) returns _
  require plant.statement(source) == statement
  require wording.words(statement.text) returns _
  require wording.words(statement.text).get(at) is some(word)
    and word.is_hedged
    and common_words(allergen).words().remaining().has(word.folded)
    and (every it in statement.marks { it.allergen != allergen or not it.span.overlaps(word.span) })
    and every it in statement.dismissed {
      it.certainty == :definite or it.allergen != allergen or not it.span.overlaps(word.span)
    }

  claim is_held_back(plant, source)

  warned = wording.words(statement.text)[at]
  lesson = Lesson { stems: [stem(warned.folded)], allergen, source: :common_word }
  mark = Mark { span: warned.span, allergen, certainty: :possible }
  prove is_taught(plant, lesson)
  unanswered_is_never_clear(plant, source, mark)
}

// What an old mark calls for in the new wording has to be answered, whatever became of that mark.
// So a precaution that has turned into an ingredient can't stay "May contain" unasked.
pub proof fn revising_forgets_no_lesson(
  before: Statement,
  text: Str,
  plant: Plant,
  source: Id,
  lesson: Lesson,
  at: Size,
  mark: Mark,
) {
  require open_suggestions(plant) returns _
  require review_products(plant, open_suggestions(plant)) returns _
  require revised(before, text) returns _
  require text != before.text and plant.statement(source) == revised(before, text)
  require any was in before.marks { teaches(was, wording.words(before.text), lesson) }
  require calls_for(lesson, wording.words(text), at, mark)
  require not is_answered(revised(before, text), mark)
  claim is_held_back(plant, source)

  unanswered_is_never_clear(plant, source, mark)
}

// The changed item is deleted if it has no new text.
fn after_changing(plant: Plant, changed: Id, text: Text?) -> Plant {
  var after = plant
  if text is some(it) {
    revise_statement(edit after, changed, it)
  } else {
    delete_item(edit after, changed)
  }

  after
}

// No change to one item gets another's statement shown as read, or its products as clear, without
// an answer.
pub proof fn changing_one_item_clears_no_other(
  plant: Plant,
  changed: Id,
  text: Text?,
  source: Id,
  mark: Mark,
) {
  require after_changing(plant, changed, text) returns _
  require open_suggestions(after_changing(plant, changed, text)) returns _
  require review_products(
    after_changing(plant, changed, text),
    open_suggestions(after_changing(plant, changed, text)),
  ) returns _
  require source != changed and awaits_answer(plant, source, mark)
  claim is_held_back(after_changing(plant, changed, text), source)

  unanswered_is_never_clear(after_changing(plant, changed, text), source, mark)
}

fn after_dismissing(statement: Statement, suggested: Mark) -> Statement {
  var answered = statement
  answered.dismiss(suggested)
  answered
}

// Dismissing answers nothing outside its phrase, for another allergen, or of the other certainty.
pub proof fn dismissing_answers_no_more(statement: Statement, dismissed: Mark, other: Mark) {
  require after_dismissing(statement, dismissed) returns _
  require not dismissed.span.includes(other.span)
    or other.allergen != dismissed.allergen
    or other.certainty != dismissed.certainty
  claim is_answered(after_dismissing(statement, dismissed), other) == is_answered(statement, other)
}

fn after_accepting(statement: Statement, suggested: Mark, certainty: Certainty) -> Statement {
  require suggested.span.is_phrase_of(statement.text)

  var answered = statement
  answered.accept(suggested, certainty)
  answered
}

// One click settles a suggestion, whichever certainty it's accepted with.
pub proof fn accepting_answers(statement: Statement, suggested: Mark, certainty: Certainty) {
  require suggested.span.is_phrase_of(statement.text)
  require after_accepting(statement, suggested, certainty) returns _
  claim is_answered(after_accepting(statement, suggested, certainty), suggested)
}

// No answer to a suggestion removes a "Contains" mark, or turns it into "May contain".
pub proof fn answering_keeps_what_is_definite(
  statement: Statement,
  suggested: Mark,
  certainty: Certainty,
  kept: Mark,
) {
  require suggested.span.is_phrase_of(statement.text)
  require after_accepting(statement, suggested, certainty) returns _
  require after_dismissing(statement, suggested) returns _
  require statement.marks.has(kept) and kept.certainty == :definite
  claim after_accepting(statement, suggested, certainty).marks.has(kept)
  claim after_dismissing(statement, suggested).marks.has(kept)
}
