// Says what goes into each product and seasoning, and which products share oil.
import icons { Icon }
import ../rules/plant { Body, Id, Kind, Plant }
import ../workspace
import ./frame { Frame }
import ./items { NameDialog, ask_to_delete }
import ./members { Members }
import ./signs { KindIcon }

view RecipesScreen() at "/recipes" in Frame {
  <title>"Recipes & oil · Allergen Trail"</title>
  <header>
    <hgroup>
      <h1>"Recipes & oil"</h1>
      <p>"Say what goes into each product, and which products share oil."</p>
    </hgroup>
  </header>
  if workspace.ingredients.is_empty() {
    <p class="alert">
      <span>
        "Recipes are made from ingredients, so "
        <a href="/statements">"paste a statement"</a>
        " first."
      </span>
    </p>
  }
  <div class="groups">
    <Group title="Seasonings" blank={:seasoning([])}>
      "Blends that you mix yourself. One that you buy ready-made is an ingredient."
    </Group>
    <Group title="Products" blank={:product([])}>
      "List the frying oil too. A product can go into another, such as a mix."
    </Group>
    <Group title="Shared oil" blank={:fryer([])}>
      "Whatever is in one of a fryer's products can reach all the others."
    </Group>
  </div>
}

// `blank` is what a new item in this group starts as.
view Group(title: Str, blank: Body, children: view()) {
  var is_adding = false
  live ids = workspace.current.ids(blank.kind())

  fn add(name: Str) {
    var added: Id = 0
    if not workspace.change(plant => added = plant.add(name, blank)) { return }
    @is_adding = false
    Window.focus("members-{added}")
  }

  noun = blank.kind().name

  <section class="group group-{noun}" tabindex="-1">
    <div class="row">
      <h2><KindIcon kind={blank.kind()}/>{title}</h2>
      <button class="small end" on.click={@is_adding = true}>
        <Icon name={icons.plus}/>"Add a {noun}"
      </button>
    </div>
    <p class="muted">children()</p>
    for id in @ids { <ItemCard id={id}/> }
    if @ids.is_empty() { <p class="empty">"There are no {noun}s yet."</p> }
  </section>
  if @is_adding {
    <NameDialog title="Add a {noun}" on.save={add(value)} on.close={@is_adding = false}/>
  }
}

view ItemCard(id: Id) {
  // The plant as it was when she began to rename this.
  var renaming_from: Plant? = none

  fn rename(name: Str) {
    seen = @renaming_from else return
    if workspace.change_since(seen, plant => plant.rename(id, name)) { @renaming_from = none }
  }

  item = workspace.current.items.get(id) else return

  <div class="item">
    <div class="row">
      <h3>{item.name}</h3>
      if item.is_paused { <span class="badge">"Paused"</span> }
      if item.kind() == :product { <PauseButton product={id}/> }
      <button
        class="ghost icon small"
        aria-label="Rename {item.name}"
        data-tip="Rename"
        on.click={@renaming_from = workspace.current}
      >
        <Icon name={icons.pencil}/>
      </button>
      <button
        class="ghost icon small"
        aria-label="Delete {item.name}"
        data-tip="Delete"
        on.click={_ = await ask_to_delete(id)}
      >
        <Icon name={icons.trash_2}/>
      </button>
    </div>
    <Members holder={id} members={item.members()}/>
    if item.is_paused { <StillMade product={id}/> }
  </div>
  if @renaming_from is not none {
    <NameDialog
      title="Rename {item.name}"
      owner={id}
      on.save={rename(value)}
      on.close={@renaming_from = none}
    />
  }
}

view PauseButton(product: Id) {
  is_paused = workspace.current.is_paused(product)
  verb = if is_paused { "Resume" } else { "Pause" }

  <button
    class="ghost icon small"
    aria-label="{verb} {workspace.current.name(product)}"
    data-tip={verb}
    on.click={workspace.change(plant => plant.set_paused(product, not is_paused))}
  >
    if is_paused { <Icon name={icons.play}/> } else { <Icon name={icons.pause}/> }
  </button>
}

view StillMade(product: Id) {
  if workspace.idle.has(product) { return }

  plant = workspace.current
  wholes =
    plant.holders(product).filter(id => plant.kind(id) == :product and not workspace.idle.has(id))

  <p class="still-made">
    "It's still made for {plant.names(wholes).join(", ")}, so it still uses any fryer that lists it."
  </p>
}
