// The plant that's being worked on, and all that follows from it.
import storage
import ./rules/plant { Id, Plant }
import ./rules/review { review }
import ./rules/sample { sample_plant }
import ./rules/suggestions { open_suggestions }

// The area `:unsent` keeps the latest marks even if the browser is killed.
live saved = storage.slot("plant", sample_plant(), from_text: Plant.from_json, area: :unsent)

pub live current = @saved.value
pub live suggested = open_suggestions(@current)
pub live doubted = Set.of(@suggested.keys())
pub live reviews = Map.of(@current.ids(:product), id => (id, review(@current, id, @doubted)))

pub table Reading | label: Str {
  unread          | "Unread"
  doubted         | "Check again"
  done            | "Read"
}

// Returns none for anything but an ingredient.
pub fn reading(id: Id) -> Reading? {
  if not (try @current.statement(id)).is_read { return :unread }
  if @doubted.has(id) { :doubted } else { :done }
}
