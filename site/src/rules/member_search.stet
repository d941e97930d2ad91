// What the field of a recipe or a fryer offers for what's typed in it, and what Enter adds.
import text_search
import unicode
import ./plant { Id, Plant }

// The matches that the holder may have and doesn't yet. One that's named in full comes first, and
// the rest are in the order of the alphabet.
pub fn offered_members(plant: Plant, holder: Id, typed: Str) -> List<Id> {
  members = (plant.items.get(holder) else return []).members()
  plant.possible_members(holder)
    .filter(id => not members.has(id))
    .filter(id => is_named(plant, id, typed) or text_search.contains(plant.name(id), typed.trim()))
    .sorted_by(id => (not is_named(plant, id, typed), text_search.fold(plant.name(id))))
}

// Enter adds the first match, unless a member is named in full. The matches are then other items,
// so she has to choose one.
pub fn enter_adds_first(plant: Plant, holder: Id, typed: Str) -> Bool {
  members = (plant.items.get(holder) else return true).members()
  not members.any(id => is_named(plant, id, typed))
}

fn is_named(plant: Plant, id: Id, typed: Str) -> Bool {
  unicode.name_key(plant.name(id)) == unicode.name_key(typed)
}
