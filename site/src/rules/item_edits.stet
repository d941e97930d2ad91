// Revising, deleting and removing a mark, as the page does them. Each loses marks in one item, and
// so decides which leftovers the other statements have.
import ./leftovers { leave_suggestions, others_have_inherited }
import ./lessons { Lesson, Lessons, Source, is_taught, knows, lessons_from, lost_marks, teaches }
import ./plant { Id, Plant }
import ./revision { revised }
import ./statement { Mark }
import ./suggestions { is_answered, is_called_for, suggested_in }
import ./wording

pub spec fn awaits_answer(plant: Plant, id: Id, mark: Mark) -> Bool {
  plant.statement(id) is some(statement)
    and is_called_for(plant, statement, mark)
    and not is_answered(statement, mark)
}

spec fn settles_nothing_else(before: Plant, after: Plant, changed: Id) -> Bool {
  every id: Id, mark: Mark {
    if id != changed and awaits_answer(before, id, mark) { awaits_answer(after, id, mark) }
  }
}

spec fn keeps_other_entries(before: Plant, after: Plant, changed: Id) -> Bool {
  after.labels == before.labels
    and every id: Id { id == changed or after.entered(id) == before.entered(id) }
}

pub fn revise_statement(edit plant: Plant, id: Id, text: Str) {
  claim settles_nothing_else(old plant, plant, id)
  claim keeps_other_entries(old plant, plant, id)
  claim if (old plant).statement(id) is some(was) { plant.statement(id) == revised(was, text) }

  was = copy (plant.statement(id) else return)
  now = revised(was, text)
  source = Source.old_mark(:other_ingredient(id))
  lost = lessons_from(lost_marks(was, now, source), was.text, source)
  prove every lesson: Lesson {
    every mark in was.marks {
      if teaches(mark, wording.words(was.text), lesson) {
        knows(lost, lesson)
          or any kept in now.marks { teaches(kept, wording.words(now.text), lesson) }
      }
    }
  }

  leave_suggestions(edit plant, id, lost)
  plant.change_ingredient(id, it => it.statement = now)
  prove plant.statement(id) is some(it) and identical(it, now)
  proof inheriting_is_enough(old plant, plant, id, lost)
}

pub fn delete_item(edit plant: Plant, removed: Id) {
  claim settles_nothing_else(old plant, plant, removed)
  claim every id: Id {
    plant.items.has(id) == (id != removed and (old plant).items.has(id))
  }

  claim every id, item in plant.items {
    item.as_entered().is_without(removed, (old plant).items[id].as_entered())
  }

  claim not plant.labels.has(removed) and plant.has_other_labels_of(old plant, removed)

  lost: Lessons = if plant.statement(removed) is some(was) {
    lessons_from(was.marks, was.text, :old_mark(:other_ingredient(removed)))
  } else {
    Map()
  }

  leave_suggestions(edit plant, removed, lost)
  plant.remove(removed)
  proof inheriting_is_enough(old plant, plant, removed, lost)
}

proof fn inheriting_is_enough(before: Plant, after: Plant, changed: Id, lost: Lessons) {
  require others_have_inherited(before, after, changed, lost)
  require every lesson: Lesson {
    if lesson.source == :mark_in(changed) and is_taught(before, lesson) {
      is_taught(after, lesson) or knows(lost, lesson)
    }
  }

  claim settles_nothing_else(before, after, changed)

  prove every lesson: Lesson {
    if is_taught(before, lesson) { is_taught(after, lesson) or knows(lost, lesson) }
  }
}

// A mark that outlasted a revision may have left suggestions behind then, and they go with it.
pub fn remove_mark_and_its_leftovers(edit plant: Plant, marked: Id, mark: Mark) {
  claim keeps_other_entries(old plant, plant, marked)
  claim if (old plant).statement(marked) is some(was) {
    plant.statement(marked) is some(now)
      and every it: Mark { now.marks.has(it) == (it != mark and was.marks.has(it)) }
  }

  lessons = lessons_from([mark], (plant.statement(marked) else return).text, :mark_in(marked))
  plant.change_ingredient(marked, it => it.statement.remove_mark(mark))
  for id in plant.ids(:ingredient) {
    plant.change_ingredient(id, it => {
      if it.statement.leftovers.any(left => left.left_by == :other_ingredient(marked)) {
        it.statement.take_back(marked, suggested_in(it.statement.text, lessons))
      }
    })
  }
}
