import ./labelled_plants { checks_of, labelled_plant }
import ./plants { with_pauses }
import ./suggestions { open_suggestions }

test "pausing changes no suggestion, and resuming brings back every entry and approval" (
  seed: Int,
  pauses: u8,
) {
  plant = labelled_plant(seed)
  paused = with_pauses(plant, pauses)
  expect open_suggestions(paused) == open_suggestions(plant)
  expect checks_of(with_pauses(paused, 0)) == checks_of(plant)
}
