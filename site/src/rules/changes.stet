// The changes to one item that bear on what's suggested in the others.
import ./lessons { Lesson, Lessons, is_taught, knows, lessons_from, lost_marks, teaches }
import ./plant { Id, Plant }
import ./revision { revised }
import ./statement { Leftover, Mark, Statement }
import ./suggestions { calls_for, has_answer, is_answered, is_called_for, suggested_in }
import ./wording

pub spec fn awaits_answer(plant: Plant, id: Id, mark: Mark) -> Bool {
  plant.statement(id) is some(statement)
    and is_called_for(plant, statement, mark)
    and not is_answered(statement, mark)
}

spec fn settles_nothing_else(before: Plant, after: Plant, changed: Id) -> Bool {
  every id: Id, mark: Mark {
    if id != changed and awaits_answer(before, id, mark) { awaits_answer(after, id, mark) }
  }
}

spec fn keeps_other_entries(before: Plant, after: Plant, changed: Id) -> Bool {
  after.labels == before.labels
    and every id: Id { id == changed or after.entered(id) == before.entered(id) }
}

pub fn revise_statement(edit plant: Plant, id: Id, text: Str) {
  claim settles_nothing_else(old plant, plant, id)
  claim keeps_other_entries(old plant, plant, id)
  claim if (old plant).statement(id) is some(was) { plant.statement(id) == revised(was, text) }

  was = copy (plant.statement(id) else return)
  now = revised(was, text)
  lost = lessons_from(lost_marks(was, now), was.text)
  prove every lesson: Lesson {
    every mark in was.marks {
      if teaches(mark, wording.words(was.text), lesson) {
        knows(lost, lesson)
          or any kept in now.marks { teaches(kept, wording.words(now.text), lesson) }
      }
    }
  }

  leave_suggestions(edit plant, id, lost)
  plant.change_ingredient(id, it => it.statement = now)
  prove plant.statement(id) is some(it) and identical(it, now)
  proof inheriting_is_enough(old plant, plant, id, lost)
}

pub fn delete_item(edit plant: Plant, removed: Id) {
  claim settles_nothing_else(old plant, plant, removed)
  claim every id: Id {
    plant.items.has(id) == (id != removed and (old plant).items.has(id))
  }

  claim every id, item in plant.items {
    item.as_entered().is_without(removed, (old plant).items[id].as_entered())
  }

  claim not plant.labels.has(removed) and plant.has_other_labels_of(old plant, removed)

  lost: Lessons = if plant.statement(removed) is some(was) {
    lessons_from(was.marks, was.text)
  } else {
    Map()
  }

  leave_suggestions(edit plant, removed, lost)
  plant.remove(removed)
  proof inheriting_is_enough(old plant, plant, removed, lost)
}

// Whether the statement has gained each unanswered mark that the lessons call for, and lost
// nothing.
spec fn has_inherited(before: Statement, after: Statement, lessons: Lessons) -> Bool {
  after.as_entered() == before.as_entered()
    and (every it in before.leftovers { after.leftovers.has(it) })
    and every lesson: Lesson, at: Size, mark: Mark {
      if knows(lessons, lesson) and calls_for(lesson, wording.words(before.text), at, mark) {
        is_answered(before, mark) or any it in after.leftovers { it.mark == mark }
      }
    }
}

spec fn others_have_inherited(before: Plant, after: Plant, changed: Id, lessons: Lessons) -> Bool {
  every id: Id {
    if id != changed and before.statement(id) is some(was) {
      after.statement(id) is some(now) and has_inherited(was, now, lessons)
    }
  }
}

proof fn inheriting_is_enough(before: Plant, after: Plant, changed: Id, lost: Lessons) {
  require others_have_inherited(before, after, changed, lost)
  require every lesson: Lesson {
    if lesson.taught_by == changed and is_taught(before, lesson) {
      is_taught(after, lesson) or knows(lost, lesson)
    }
  }

  claim settles_nothing_else(before, after, changed)

  prove every lesson: Lesson {
    if is_taught(before, lesson) { is_taught(after, lesson) or knows(lost, lesson) }
  }
}

// The lessons are about to be lost, so each other statement keeps what they're asking of it.
fn leave_suggestions(edit plant: Plant, taught_by: Id, lessons: Lessons) {
  claim identical(plant.labels, (old plant).labels)
  claim every id: Id { plant.entered(id) == (old plant).entered(id) }
  claim others_have_inherited(old plant, plant, taught_by, lessons)

  if lessons.size == 0 { return }
  ids = plant.items.keys()
  for at, id in ids {
    invariant every it: Id { plant.entered(it) == (old plant).entered(it) }
    invariant every it: Id {
      if it != taught_by and (old plant).statement(it) is some(was) {
        plant.statement(it) is some(now)
          and if ids[..at].has(it) { has_inherited(was, now, lessons) } else { now == was }
      }
    }

    if id == taught_by { continue }
    plant.change_ingredient(id, it => inherit(edit it.statement, taught_by, lessons))
  }
}

fn inherit(edit statement: Statement, taught_by: Id, lessons: Lessons) {
  claim has_inherited(old statement, statement, lessons)

  open = suggested_in(statement.text, lessons).filter(mark => not has_answer(statement, mark))
  statement.add_leftovers(open.map(mark => Leftover { mark, taught_by }))
  prove every mark in open { statement.leftovers.has(Leftover { mark, taught_by }) }
}

// A mark that outlasted a revision may have left suggestions behind then, and they go with it.
pub fn remove_mark(edit plant: Plant, marked: Id, mark: Mark) {
  claim keeps_other_entries(old plant, plant, marked)
  claim if (old plant).statement(marked) is some(was) {
    plant.statement(marked) is some(now)
      and every it: Mark { now.marks.has(it) == (it != mark and was.marks.has(it)) }
  }

  lessons = lessons_from([mark], (plant.statement(marked) else return).text)
  plant.change_ingredient(marked, it => it.statement.remove_mark(mark))
  for id in plant.ids(:ingredient) {
    plant.change_ingredient(id, it => {
      if it.statement.leftovers.any(left => left.taught_by == marked) {
        it.statement.take_back(marked, suggested_in(it.statement.text, lessons))
      }
    })
  }
}
