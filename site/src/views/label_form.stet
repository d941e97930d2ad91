// Entering, changing and removing what a pack declares.
import widgets/dialog
import ../rules/allergens { Allergen, Certainty }
import ../rules/label { Declared }
import ../rules/plant { Id }
import ../workspace
import ./signs { AllergenName }

pub view LabelForm(product: Id, on.close) {
  var seen = workspace.current
  var declared: Declared = workspace.current.labels.get(product)?.declared else Map()

  fn declare(allergen: Allergen, declaration: Certainty?) {
    if declaration is some(certainty) {
      @declared[allergen] = certainty
    } else {
      _ = @declared.swap_remove(allergen)
    }
  }

  fn save() {
    if workspace.current.kind(product) != :product { return workspace.say_changed_elsewhere() }
    if not workspace.change_since(@seen, plant => plant.set_label(product, @declared)) { return }
    on.close()

    // A new verdict moves its card.
    Window.scroll_into_view("pack-{product}")
  }

  // A stray click outside an AlertDialog doesn't throw away what was entered.
  <dialog.AlertDialog aria-labelledby="label-title" on.close={on.close()}>
    <h2 id="label-title">"The label of {@seen.name(product)}"</h2>
    <form on.submit={save()}>
      <p class="muted">"Enter what the pack itself declares."</p>
      <div class="choices">
        for allergen in Allergen.all {
          <label class.is-declared={@declared.has(allergen)}>
            <AllergenName allergen={allergen}/>
            <select value={@declared.get(allergen)} on.change={declare(allergen, value)}>
              <option value="">"Nothing"</option>
              for certainty in Certainty.all {
                <option value={certainty.name}>{certainty.label}</option>
              }
            </select>
          </label>
        }
      </div>
      <footer>
        <button type="button" on.click={on.close()}>"Cancel"</button>
        <button class="primary">"Save"</button>
      </footer>
    </form>
  </dialog.AlertDialog>
}

pub fn ask_to_remove_label(product: Id) {
  seen = copy workspace.current
  is_agreed = await dialog.confirm(
    "Remove the label of {seen.name(product)}?",
    detail: "Any approval goes with it. You can undo this.",
    accept: "Remove",
    is_destructive: true,
  )
  if is_agreed {
    _ = workspace.change_since(seen, plant => plant.remove_label(product))
  }
}
