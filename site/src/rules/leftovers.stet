// A leftover is a suggestion that has outlasted its mark. It's kept in the statement that it's
// about, follows its words through that statement's revisions, and teaches no other statement.
import ./lessons { Lesson, Lessons, knows, lessons_from, teaches }
import ./plant { Id, Plant }
import ./statement { Mark, Statement }
import ./suggestions { calls_for, has_answer, is_answered, suggested_in }
import ./wording

pub data Leftover { mark: Mark, left_by: LeftBy }

// Where the mark was. A statement's own leftovers differ from the others in three ways.
// - They come with a revision, so they're part of what she entered (`Statement.as_entered`). The
//   others arrive when another ingredient is revised or deleted.
// - No × takes them back (`Statement.take_back`).
// - They're named first as the reason for a suggestion, and the others last (suggestions.stet).
pub type LeftBy = own_wording | other_ingredient(Id)

// The leftovers of a statement's next wording. They come from all its marks, and from the leftovers
// that still await an answer.
pub fn carried_over(statement: Statement, text: Str) -> List<Leftover> {
  claim forgets_no_mark(statement, text, result)

  var marks_by_origin = Map<LeftBy, List<Mark>>()
  marks_by_origin[:own_wording] = statement.marks
  for it in statement.leftovers {
    invariant marks_by_origin.get(:own_wording) is some(own)
      and every mark in statement.marks { own.has(mark) }

    if not has_answer(statement, it.mark) {
      marks_by_origin.get_or_insert(it.left_by, []).push(it.mark)
    }
  }

  var carried = List<Leftover>()
  for left_by, marks in marks_by_origin {
    invariant _rest.has(:own_wording) or forgets_no_mark(statement, text, carried)

    lessons = lessons_from(marks, statement.text, :old_mark(left_by))
    carried.append(suggested_in(text, lessons).map(mark => Leftover { mark, left_by }))
  }

  carried
}

// Whether the leftovers have all that the statement's marks call for in the new text.
pub spec fn forgets_no_mark(statement: Statement, text: Str, leftovers: [Leftover]) -> Bool {
  every lesson: Lesson, at: Size, mark: Mark {
    every was in statement.marks {
      if teaches(was, wording.words(statement.text), lesson)
          and calls_for(lesson, wording.words(text), at, mark) {
        leftovers.has(Leftover { mark, left_by: :own_wording })
      }
    }
  }
}

// Whether the statement has gained each unanswered mark that the lessons call for, and lost
// nothing.
spec fn has_inherited(before: Statement, after: Statement, lessons: Lessons) -> Bool {
  after.as_entered() == before.as_entered()
    and (every it in before.leftovers { after.leftovers.has(it) })
    and every lesson: Lesson, at: Size, mark: Mark {
      if knows(lessons, lesson) and calls_for(lesson, wording.words(before.text), at, mark) {
        is_answered(before, mark) or any it in after.leftovers { it.mark == mark }
      }
    }
}

pub spec fn others_have_inherited(
  before: Plant,
  after: Plant,
  changed: Id,
  lessons: Lessons,
) -> Bool {
  every id: Id {
    if id != changed and before.statement(id) is some(was) {
      after.statement(id) is some(now) and has_inherited(was, now, lessons)
    }
  }
}

// The lessons are about to be lost, so each other statement keeps what they're asking of it.
pub fn leave_suggestions(edit plant: Plant, taught_by: Id, lessons: Lessons) {
  claim identical(plant.labels, (old plant).labels)
  claim every id: Id { plant.entered(id) == (old plant).entered(id) }
  claim others_have_inherited(old plant, plant, taught_by, lessons)

  if lessons.size == 0 { return }
  ids = plant.items.keys()
  for at, id in ids {
    invariant every it: Id { plant.entered(it) == (old plant).entered(it) }
    invariant every it: Id {
      if it != taught_by and (old plant).statement(it) is some(was) {
        plant.statement(it) is some(now)
          and if ids[..at].has(it) { has_inherited(was, now, lessons) } else { now == was }
      }
    }

    if id == taught_by { continue }
    plant.change_ingredient(id, it => inherit(edit it.statement, taught_by, lessons))
  }
}

fn inherit(edit statement: Statement, taught_by: Id, lessons: Lessons) {
  claim has_inherited(old statement, statement, lessons)

  left_by = LeftBy.other_ingredient(taught_by)
  open = suggested_in(statement.text, lessons).filter(mark => not has_answer(statement, mark))
  statement.add_leftovers(open.map(mark => Leftover { mark, left_by }))
  prove every mark in open { statement.leftovers.has(Leftover { mark, left_by }) }
}
