// Keeps a dialog from writing over what another tab has done since it opened.
import ./plant { Plant }

// Whether going from `now` to `next` would change an item or a label that's no longer as it was in
// `seen`. What other ingredients have left in a statement doesn't count, since no dialog shows that
// or writes over it.
pub fn would_overwrite(seen: Plant, now: Plant, next: Plant) -> Bool {
  (now.items.keys() + next.items.keys()).any(id => {
    (next.entered(id) != now.entered(id) and seen.entered(id) != now.entered(id))
      or (next.labels.get(id) != now.labels.get(id) and seen.labels.get(id) != now.labels.get(id))
  })
}
