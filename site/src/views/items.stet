// Linking, naming and deleting, which are the same for every kind of item.
import unicode
import widgets/dialog
import ../rules/item_edits { delete_item }
import ../rules/names { is_a_name }
import ../rules/plant { Id }
import ../workspace

// The screen on which the item is read or changed.
pub fn address_of(id: Id) -> Href {
  if workspace.current.kind(id) == :ingredient { "/statements/{id}" } else { "/recipes" }
}

// Routes are told by names alone, so no two items may have the same one.
fn is_taken(name: Str, owner: Id?) -> Bool {
  workspace.current.find_named(name) is some(other) and other != owner
}

pub fn is_usable_name(name: Str, owner: Id?) -> Bool {
  is_a_name(name) and not is_taken(name, owner)
}

pub view NameField(label: Str, owner: Id?, edit name: Text) {
  <label>{label} <input autofocus autocomplete="off" value={edit @name}/></label>
  if is_taken(@name, owner) {
    <p class="danger" role="alert">"Something else already has that name."</p>
  }
}

pub view NameDialog(title: Str, owner: Id? = none, on.save: Text, on.close) {
  var name: Text = if owner is some(id) { workspace.current.name(id) } else { "" }
  live is_usable = is_usable_name(@name, owner)

  <dialog.Dialog aria-labelledby="name-title" on.close={on.close()}>
    <h2 id="name-title">{title}</h2>
    <form on.submit={if @is_usable { on.save(unicode.trim(@name)) }}>
      <NameField label="Name" owner={owner} name={edit @name}/>
      <footer>
        <button type="button" on.click={on.close()}>"Cancel"</button>
        <button class="primary" disabled={not @is_usable}>"Save"</button>
      </footer>
    </form>
  </dialog.Dialog>
}

// Returns whether it was deleted.
pub fn ask_to_delete(id: Id) -> Bool {
  seen = copy workspace.current
  holders = seen.names(seen.holders(id))
  detail = if holders.is_empty() {
    "You can undo this."
  } else {
    "It will be taken out of {holders.join(", ")}, along with any allergens that it carries."
  }

  is_agreed = await dialog.confirm(
    "Delete {seen.name(id)}?",
    detail: if seen.labels.has(id) {
      "Its label and any approval go too. {detail}"
    } else {
      detail
    },
    accept: "Delete",
    is_destructive: true,
  )
  is_agreed and workspace.change_since(seen, plant => delete_item(edit plant, id))
}
