// The changes to one item that bear on what's suggested in the others.
import ./plant { Id, Plant }
import ./revision { revised }
import ./statement { Mark }
import ./suggestions { is_answered, is_called_for }

pub spec fn awaits_answer(plant: Plant, id: Id, mark: Mark) -> Bool {
  plant.statement(id) is some(statement)
    and is_called_for(plant, statement, mark)
    and not is_answered(statement, mark)
}

spec fn settles_nothing_else(before: Plant, after: Plant, changed: Id) -> Bool {
  every id: Id, mark: Mark {
    if id != changed and awaits_answer(before, id, mark) { awaits_answer(after, id, mark) }
  }
}

pub fn revise_statement(edit plant: Plant, id: Id, text: Str) {
  claim settles_nothing_else(old plant, plant, id)

  plant.change_ingredient(id, it => it.statement = revised(it.statement, text))
}

pub fn delete_item(edit plant: Plant, id: Id) {
  claim settles_nothing_else(old plant, plant, id)

  plant.remove(id)
}
