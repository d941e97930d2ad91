// The plant that's being worked on, and all that follows from it.
import storage
import text_search
import time { Date }
import extra/undo
import widgets/toasts
import ./rules/approving
import ./rules/label_check { Check, check_labels }
import ./rules/overview { Reading, reading_of, review_products }
import ./rules/plant { Id, Plant }
import ./rules/production { idle_products }
import ./rules/sample { sample_plant }
import ./rules/saves { plant_from_save }
import ./rules/statement { Statement }
import ./rules/suggestions { open_suggestions }
import ./rules/two_tabs { would_overwrite }

var history = undo.History<Plant>.new(max_steps: 100)

// The area `:unsent` keeps the latest marks even if the browser is killed.
live saved = storage.slot(
  "plant",
  sample_plant(),
  from_text: plant_from_save,
  area: :unsent,
  on.outside_change: @history.clear(),
)

pub live current = @saved.value
pub live is_sample = @current == sample_plant()
pub live is_damaged = @saved.is_unreadable
pub live is_unsaved = @saved.has_failed
pub live paused_count = @current.items.count((_, item) => item.is_paused)
pub live idle = idle_products(@current)
pub live suggested = open_suggestions(@current)
pub live reviews = review_products(@current, @suggested)
pub live checks = check_labels(@current, @reviews)

// Every screen shows this, and a plant with no labels needn't be traced for it.
pub live labels_to_check = if @current.labels.is_empty() {
  0
} else {
  @checks.count(approving.needs_attention)
}

pub live ingredients =
  @current.ids(:ingredient).sorted_by(id => text_search.fold(@current.name(id)))

pub live to_read = @ingredients.filter(id => reading(id) != :done)
pub live can_undo = @history.can_undo()
pub live can_redo = @history.can_redo()

pub fn saved_text() -> Text? { Storage.get(:unsent, "plant") }

pub fn reading(id: Id) -> Reading? { reading_of(@current, id, @suggested) }

// Makes a change as one step that can be undone. Returns false if it wasn't made.
pub fn change(make_change: fn(edit Plant)) -> ignorable Bool {
  var next = plant_on_screen() else return false
  make_change(edit next)
  if next != @current {
    @history.record(@current)
    @saved.set(next)
  }

  true
}

// The same for a dialog, which shows the plant as it was `seen` when the dialog opened.
pub fn change_since(seen: Plant, make_change: fn(edit Plant)) -> Bool {
  change_unless_stale(next => {
    make_change(edit next)
    not would_overwrite(seen, @current, next)
  })
}

// Refuses if the product's label or entries aren't as they were `seen` when the dialog opened.
pub fn approve(seen: Check, name: Str, date: Date) -> Bool {
  change_unless_stale(next => approving.approve(edit next, seen, name, date))
}

// `try_change` works on a copy, and returns false if another tab has changed what it relied on.
fn change_unless_stale(try_change: fn(edit Plant) -> Bool) -> Bool {
  var next = copy @current
  if try_change(edit next) { return change(plant => plant = copy next) }
  say_changed_elsewhere()
  false
}

pub fn say_changed_elsewhere() {
  toasts.show(
    "Another tab has changed this since you began. Look at it, and start again.",
    kind: :warning,
  )
}

pub fn change_statement(id: Id, make_change: fn(edit Statement)) {
  change(plant => plant.change_ingredient(id, it => make_change(edit it.statement)))
}

pub fn undo_step() {
  var next = plant_on_screen() else return
  if @history.undo(edit next) { @saved.set(next) }
}

pub fn redo_step() {
  var next = plant_on_screen() else return
  if @history.redo(edit next) { @saved.set(next) }
}

// Returns none if another tab has changed the plant since it was drawn. Going on might erase that
// tab's work, or sign off words that nobody has seen.
fn plant_on_screen() -> Plant? {
  drawn = copy @current
  @saved.read_again()
  if @current == drawn { return drawn }
  @history.clear()
  toasts.show("Another tab has just made a change. Check it, and try again.", kind: :warning)
  none
}
