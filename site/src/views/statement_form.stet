import router
import unicode
import widgets/dialog
import ../rules/wording
import ../workspace
import ../rules/plant

pub view StatementForm(on.close) {
  var name = ""
  var supplier = ""
  var text = ""
  live is_name_taken = workspace.current.find_named(@name) is not none
  live is_complete = not unicode.trim(@name).is_empty()
    and not @is_name_taken
    and not wording.words(@text).is_empty()

  fn save() {
    if not @is_complete { return }
    var id: plant.Id = 0
    if not workspace.change(
      plant => id = plant.add_ingredient(unicode.trim(@name), unicode.trim(@supplier), @text)
    ) {
      return
    }

    on.close()
    router.push("/statements/{id}")
  }

  // A stray click outside an AlertDialog doesn't throw away what was pasted.
  <dialog.AlertDialog aria-labelledby="form-title" on.close={on.close()}>
    <h2 id="form-title">"Paste a statement"</h2>
    <form on.submit={save()}>
      <label>"Ingredient" <input autofocus placeholder="Cheese powder" value={edit @name}/></label>
      if @is_name_taken {
        <p class="danger" role="alert">"Something else already has that name."</p>
      }
      <label>"Supplier (optional)" <input value={edit @supplier}/></label>
      <label>
        "The supplier's exact words"
        <textarea style.min-height="9rem" value={edit @text}></textarea>
      </label>
      <footer>
        <button type="button" on.click={on.close()}>"Cancel"</button>
        <button class="primary" disabled={not @is_complete}>"Save"</button>
      </footer>
    </form>
  </dialog.AlertDialog>
}
