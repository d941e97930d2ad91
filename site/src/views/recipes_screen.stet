// Says what goes into each product and seasoning, and which products share oil.
import icons { Icon }
import text_search
import unicode
import widgets/combobox
import widgets/dialog
import ../rules/plant { Body, Id, Kind, Plant }
import ../workspace
import ./frame { Frame }
import ./items { NameField, ask_to_delete, is_usable_name }
import ./signs { KindIcon }

view RecipesScreen() at "/recipes" in Frame {
  <title>"Recipes & oil · Allergen Trail"</title>
  <header>
    <hgroup>
      <h1>"Recipes & oil"</h1>
      <p>"Say what goes into each product, and which products share oil."</p>
    </hgroup>
  </header>
  if workspace.ingredients.is_empty() {
    <p class="alert">
      <span>
        "Recipes are made from ingredients, so "
        <a href="/statements">"paste a statement"</a>
        " first."
      </span>
    </p>
  }
  <div class="groups">
    <Group title="Seasonings" blank={:seasoning([])}>
      "Blends that you mix yourself. One that you buy ready-made is an ingredient."
    </Group>
    <Group title="Products" blank={:product([])}>
      "List the frying oil too. A product can go into another, such as a mix."
    </Group>
    <Group title="Shared oil" blank={:fryer([])}>
      "Whatever is in one of a fryer's products can reach all the others."
    </Group>
  </div>
}

// `blank` is what a new item in this group starts as.
view Group(title: Str, blank: Body, children: view()) {
  var is_adding = false
  live ids = workspace.current.ids(blank.kind())

  fn add(name: Str) {
    var added: Id = 0
    if not workspace.change(plant => added = plant.add(name, blank)) { return }
    @is_adding = false
    Window.focus("members-{added}")
  }

  noun = blank.kind().name

  <section class="group group-{noun}" tabindex="-1">
    <div class="row">
      <h2><KindIcon kind={blank.kind()}/>{title}</h2>
      <button class="small end" on.click={@is_adding = true}>
        <Icon name={icons.plus}/>"Add a {noun}"
      </button>
    </div>
    <p class="muted">children()</p>
    for id in @ids { <ItemCard id={id}/> }
    if @ids.is_empty() { <p class="empty">"There are no {noun}s yet."</p> }
  </section>
  if @is_adding {
    <NameDialog title="Add a {noun}" on.save={add(value)} on.close={@is_adding = false}/>
  }
}

view ItemCard(id: Id) {
  // The plant as it was when she began to rename this.
  var renaming_from: Plant? = none

  fn rename(name: Str) {
    seen = @renaming_from else return
    if workspace.change_since(seen, plant => plant.rename(id, name)) { @renaming_from = none }
  }

  item = workspace.current.items.get(id) else return

  <div class="item">
    <div class="row">
      <h3>{item.name}</h3>
      if item.is_paused { <span class="badge">"Paused"</span> }
      if item.kind() == :product { <PauseButton product={id}/> }
      <button
        class="ghost icon small"
        aria-label="Rename {item.name}"
        data-tip="Rename"
        on.click={@renaming_from = workspace.current}
      >
        <Icon name={icons.pencil}/>
      </button>
      <button
        class="ghost icon small"
        aria-label="Delete {item.name}"
        data-tip="Delete"
        on.click={_ = await ask_to_delete(id)}
      >
        <Icon name={icons.trash_2}/>
      </button>
    </div>
    <Members holder={id} members={item.members()}/>
    if item.is_paused { <StillMade product={id}/> }
  </div>
  if @renaming_from is not none {
    <NameDialog
      title="Rename {item.name}"
      owner={id}
      on.save={rename(value)}
      on.close={@renaming_from = none}
    />
  }
}

view PauseButton(product: Id) {
  is_paused = workspace.current.is_paused(product)
  verb = if is_paused { "Resume" } else { "Pause" }

  <button
    class="ghost icon small"
    aria-label="{verb} {workspace.current.name(product)}"
    data-tip={verb}
    on.click={workspace.change(plant => plant.set_paused(product, not is_paused))}
  >
    if is_paused { <Icon name={icons.play}/> } else { <Icon name={icons.pause}/> }
  </button>
}

view StillMade(product: Id) {
  if workspace.idle.has(product) { return }

  plant = workspace.current
  wholes =
    plant.holders(product).filter(id => plant.kind(id) == :product and not workspace.idle.has(id))

  <p class="still-made">
    "It's still made for {plant.names(wholes).join(", ")}, so it still uses any fryer that lists it."
  </p>
}

// This looks like a MultiSelect, but that has keys in its field that take members out.
view Members(holder: Id, members: [Id]) {
  var announcement = ""

  fn add(id: Id) {
    if not workspace.change(plant => plant.add_member(holder, id)) { return }
    @announcement = "Added: {workspace.current.name(id)}"
  }

  fn remove(id: Id) {
    if not workspace.change(plant => plant.remove_member(holder, id)) { return }
    @announcement = "Removed: {workspace.current.name(id)}"
  }

  <div
    class="multi-select"
    role="presentation"
    tabindex="-1"
    on.click={if event.target_is_self { Window.focus("members-{holder}") }}
  >
    for id in members {
      <span class="chip">
        <Member id={id}/>
        <button
          type="button"
          class="chip-remove"
          aria-label="Remove: {workspace.current.name(id)}"
          on.click={remove(id)}
        >
          "×"
        </button>
      </span>
    }
    <MemberField holder={holder} members={members} on.pick={add(value)}/>
    <span class="sr-only" role="status">{@announcement}</span>
  </div>
}

view MemberField(holder: Id, members: [Id], on.pick: Id) {
  // This is none until the field is used, since a large plant has many fields and many options.
  var search: Text? = none
  live offered: List<Id> = if @search is some(typed) {
    workspace.current.possible_members(holder)
      .filter(id => not members.has(id))
      .filter(
        id => is_named(id, typed) or text_search.contains(workspace.current.name(id), typed.trim())
      )
      .sorted_by(id => (not is_named(id, typed), text_search.fold(workspace.current.name(id))))
  } else {
    []
  }

  // If she has named a member, no option starts out active, so Enter adds nothing.
  live names_member = @search is some(typed) and members.any(id => is_named(id, typed))
  live list = combobox.choices(
    @offered,
    mode: if @names_member { :suggest } else { :auto_highlight },
    on.pick: pick(value),
  )

  fn pick(id: Id) {
    @search = ""
    on.pick(id)
  }

  // An Enter that adds nothing leaves the list open, since she may want one of its matches.
  fn press(key: KeyEvent) {
    if key.key == "Enter" and @names_member and @list.active is none { return }
    _ = @list.press(key)
  }

  <input
    type="text"
    role="combobox"
    id="members-{holder}"
    aria-label="Add to {workspace.current.name(holder)}"
    aria-autocomplete="list"
    aria-controls={@list.id}
    aria-expanded={@list.is_showing}
    aria-activedescendant={@list.active_id}
    autocomplete="off"
    placeholder="Add…"
    value={@search else ""}
    on.focus={if @search is none { @search = "" }}
    on.click={@list.open()}
    on.input={
      @search = value
      @list.start_over()
    }
    on.keydown={press(event)}
    on.blur={@list.close()}
  />
  <combobox.Listbox
    list={@list}
    no_options={if @search is none | some("") { "" } else { "There's nothing like that to add." }}
  >
    view row(id) { <Member id={id}/> }
  </combobox.Listbox>
}

fn is_named(id: Id, typed: Str) -> Bool {
  unicode.name_key(workspace.current.name(id)) == unicode.name_key(typed)
}

view Member(id: Id) {
  <span class="member">
    <KindIcon kind={workspace.current.kind(id)}/>
    {workspace.current.name(id)}
    if workspace.reading(id) is some(reading) and reading != :done { <em>{reading.label}</em> }
    if workspace.current.is_paused(id) { <em class="paused">"Paused"</em> }
  </span>
}

view NameDialog(title: Str, owner: Id? = none, on.save: Text, on.close) {
  var name: Text = if owner is some(id) { workspace.current.name(id) } else { "" }
  live is_usable = is_usable_name(@name, owner)

  <dialog.Dialog aria-labelledby="name-title" on.close={on.close()}>
    <h2 id="name-title">{title}</h2>
    <form on.submit={if @is_usable { on.save(unicode.trim(@name)) }}>
      <NameField label="Name" owner={owner} name={edit @name}/>
      <footer>
        <button type="button" on.click={on.close()}>"Cancel"</button>
        <button class="primary" disabled={not @is_usable}>"Save"</button>
      </footer>
    </form>
  </dialog.Dialog>
}
