// Checks saved work or a backup as it's opened.
import json
import unicode
import ./names { is_a_saved_name }
import ./plant { Plant }
import ./wording

// Returns none unless its marks, recipes and labels are ones that the page could have made.
pub fn plant_from_save(text: Str) -> Plant? {
  plant = try json.try_decode<Plant>(text)
  if plant.labels.any((id, _) => plant.kind(id) != :product) { return none }
  for id, item in plant.items {
    if item.members().is_empty() { continue }
    allowed = plant.possible_members(id)
    if not item.members().all(member => allowed.has(member)) { return none }
    if Set.of(item.members()).size != item.members().size { return none }
  }

  plant
}

// In a backup, each item also needs a name of its own, and each statement some words. Saved work
// opens without those, since the forms can mend it.
pub fn plant_from_backup(text: Str) -> Plant? {
  plant = try plant_from_save(text)
  var names = Set<Text>()
  for id, item in plant.items {
    if not is_a_saved_name(item.name) or not names.add(unicode.name_key(item.name)) { return none }
    if plant.statement(id) is some(it) and wording.words(it.text).is_empty() { return none }
  }

  plant
}
