// The members of a recipe or a fryer, and the field that adds one.
import widgets/combobox
import ../rules/member_search { enter_adds_first, offered_members }
import ../rules/plant { Id }
import ../workspace
import ./signs { KindIcon }

// This looks like a MultiSelect, but that has keys in its field that take members out.
pub view Members(holder: Id, members: [Id]) {
  var announcement = ""

  fn add(id: Id) {
    if not workspace.change(plant => plant.add_member(holder, id)) { return }
    @announcement = "Added: {workspace.current.name(id)}"
  }

  fn remove(id: Id) {
    if not workspace.change(plant => plant.remove_member(holder, id)) { return }
    @announcement = "Removed: {workspace.current.name(id)}"
  }

  <div
    class="multi-select"
    role="presentation"
    tabindex="-1"
    on.click={if event.target_is_self { Window.focus("members-{holder}") }}
  >
    for id in members {
      <span class="chip">
        <Member id={id}/>
        <button
          type="button"
          class="chip-remove"
          aria-label="Remove: {workspace.current.name(id)}"
          on.click={remove(id)}
        >
          "×"
        </button>
      </span>
    }
    <MemberField holder={holder} on.pick={add(value)}/>
    <span class="sr-only" role="status">{@announcement}</span>
  </div>
}

view MemberField(holder: Id, on.pick: Id) {
  // This is none until the field is used, since a large plant has many fields and many options.
  var search: Text? = none
  live offered: List<Id> = if @search is some(typed) {
    offered_members(workspace.current, holder, typed)
  } else {
    []
  }

  live needs_choice =
    @search is some(typed) and not enter_adds_first(workspace.current, holder, typed)
  live list = combobox.choices(
    @offered,
    mode: if @needs_choice { :suggest } else { :auto_highlight },
    on.pick: pick(value),
  )

  fn pick(id: Id) {
    @search = ""
    on.pick(id)
  }

  // An Enter that adds nothing leaves the list open, since she may want one of its matches.
  fn press(key: KeyEvent) {
    if key.key == "Enter" and @needs_choice and @list.active is none { return }
    _ = @list.press(key)
  }

  <input
    type="text"
    role="combobox"
    id="members-{holder}"
    aria-label="Add to {workspace.current.name(holder)}"
    aria-autocomplete="list"
    aria-controls={@list.id}
    aria-expanded={@list.is_showing}
    aria-activedescendant={@list.active_id}
    autocomplete="off"
    placeholder="Add…"
    value={@search else ""}
    on.focus={if @search is none { @search = "" }}
    on.click={@list.open()}
    on.input={
      @search = value
      @list.start_over()
    }
    on.keydown={press(event)}
    on.blur={@list.close()}
  />
  <combobox.Listbox
    list={@list}
    no_options={if @search is none | some("") { "" } else { "There's nothing like that to add." }}
  >
    view row(id) { <Member id={id}/> }
  </combobox.Listbox>
}

view Member(id: Id) {
  <span class="member">
    <KindIcon kind={workspace.current.kind(id)}/>
    {workspace.current.name(id)}
    if workspace.reading(id) is some(reading) and reading != :done { <em>{reading.label}</em> }
    if workspace.current.is_paused(id) { <em class="paused">"Paused"</em> }
  </span>
}
