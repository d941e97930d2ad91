// Takes a new statement, or new details for an old one.
import router
import unicode
import widgets/dialog
import widgets/toasts
import ../rules/item_edits { revise_statement }
import ../rules/plant { Id }
import ../rules/wording
import ../workspace
import ./items { NameField, is_usable_name }

const discard_question = "Discard what you've typed?"

pub view StatementForm(id: Id? = none, on.close) {
  var seen = workspace.current
  live saved = workspace.current.ingredient(try id)
  var name: Text = if id is some(known) { workspace.current.name(known) } else { "" }
  var supplier: Text = @saved?.supplier else ""
  var text: Text = @saved?.statement.text else ""
  live is_complete = is_usable_name(@name, id) and not wording.words(@text).is_empty()
  var fields_at_first = (@name, @supplier, @text)
  live is_changed = (@name, @supplier, @text) != @fields_at_first

  task guard_typing {
    run while @is_changed

    await router.ask_before_leaving(discard_question)
  }

  action escape() {
    skip if running

    if @is_changed {
      is_agreed = await dialog.confirm(
        discard_question,
        accept: "Discard",
        decline: "Keep editing",
        is_destructive: true,
      )
      if not is_agreed { return }
    }

    await on.close()
  }

  fn add() {
    var added: Id = 0
    if not workspace.change(
      plant => added = plant.add_ingredient(unicode.trim(@name), unicode.trim(@supplier), @text)
    ) {
      return
    }

    on.close()
    router.push("/statements/{added}")
  }

  fn update(known: Id) {
    marks_before = @saved?.statement.marks.size else 0
    is_made = workspace.change_since(@seen, plant => {
      plant.rename(known, unicode.trim(@name))
      plant.change_ingredient(known, it => it.supplier = unicode.trim(@supplier))
      revise_statement(edit plant, known, @text)
    })

    if not is_made { return }

    lost = marks_before - (@saved?.statement.marks.size else 0)
    if lost > 0 {
      toasts.show(
        "Removed {lost.with_noun("mark", "marks")} whose words have changed.",
        kind: :warning,
      )
    }

    on.close()
  }

  fn save() {
    if not @is_complete { return }
    if id is some(known) { update(known) } else { add() }
  }

  // A stray click outside an AlertDialog doesn't throw away what was pasted.
  <dialog.AlertDialog aria-labelledby="form-title" on.close={escape()}>
    <h2 id="form-title">
      if id is none { "Paste a statement" } else { "Edit the statement" }
    </h2>
    <form on.submit={save()}>
      <NameField label="Ingredient" owner={id} name={edit @name}/>
      <label>"Supplier (optional)" <input value={edit @supplier}/></label>
      <label>
        "The supplier's exact words"
        <textarea style.min-height="9rem" value={edit @text}></textarea>
      </label>
      if @saved is some(saved) and saved.statement.text != @text {
        <p class="alert warning">
          "New wording has to be read again. Marks on unchanged phrases are kept."
        </p>
      }
      <footer>
        <button type="button" on.click={on.close()}>"Cancel"</button>
        <button class="primary" disabled={not @is_complete}>"Save"</button>
      </footer>
    </form>
  </dialog.AlertDialog>
}
