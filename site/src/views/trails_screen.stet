// A map of where one allergen goes.
import ../rules/allergens { Allergen }
import ../rules/plant { Id }
import ../rules/review { Sign }
import ../rules/trail { Trail, trail_of }
import ../rules/trail_layout { Layout, LinkPath, lay_out }
import ../workspace
import ./evidence { Evidence }
import ./frame { Frame }
import ./items { address_of }
import ./notices { UnreadNotice }
import ./signs { AllergenName, KindIcon, SignBadge }

// The map stretches sideways to fit, so these are only in proportion.
const box_width = 160
const column_step = 205

const strand_spacing = 5

// The largest map that fits under the heading, on Letter or A4. Its height is in pixels.
const printed_columns = 4
const printed_height = 400

view TrailsScreen(edit allergen: Allergen = :milk) at "/trails" in Frame {
  var opened: Id? = none
  live trail = trail_of(workspace.current, @allergen)
  live layout = lay_out(@trail)
  live fits_paper = @layout.columns <= printed_columns and @layout.height <= printed_height

  <title>"Trails · Allergen Trail"</title>
  <header>
    <hgroup>
      <h1>"The " <AllergenName allergen={@allergen}/> " trail"</h1>
      <p>"From the supplier's words to every snack that they reach."</p>
    </hgroup>
  </header>
  <div class="pens" role="group" aria-label="Allergen to follow">
    for choice in Allergen.all {
      <button
        class="pen"
        style.--hue={choice.hue}
        aria-pressed={choice == @allergen}
        on.click={@allergen = choice}
      >
        {choice.label}
      </button>
    }
  </div>
  if @trail.signs.size == 0 {
    <p class="empty">
      "No phrase is marked for {@allergen.label.lower_ascii()}, so there's no trail to follow."
    </p>
  } else {
    <figure class.too-large={not @fits_paper} style.--hue={@allergen.hue}>
      <div class="scroller">
        <TrailMap trail={@trail} layout={@layout} allergen={@allergen} on.open={@opened = value}/>
      </div>
      <TrailList trail={@trail} layout={@layout} allergen={@allergen}/>
      <StrandKey/>
    </figure>
  }
  <UnreadNotice/>
  if @opened is some(product) {
    <Evidence product={product} allergen={@allergen} on.close={@opened = none}/>
  }
}

view TrailMap(trail: Trail, layout: Layout, allergen: Allergen, on.open: Id) {
  live width = max(0, layout.columns - 1) * column_step + box_width

  <div class="map" style.height="{layout.height}px" style.--width="{@width}px">
    <svg viewBox="0 0 {@width} {layout.height}" preserveAspectRatio="none" aria-hidden="true">
      for path in layout.paths key (path.link.from, path.link.to) {
        strands = path.link.strands
        for at, sign in strands key at {
          <path
            class="strand strand-{sign.name}"
            d={curve(path, (2 * at + 1 - strands.size) * strand_spacing / 2)}
          />
        }
      }
    </svg>
    for id, place in layout.places {
      <div
        class="stop"
        style.left="{F64(100 * place.column * column_step) / F64(@width)}%"
        style.width="{F64(100 * box_width) / F64(@width)}%"
        style.top="{place.top()}px"
        style.height="{place.height}px"
      >
        <Stop
          id={id}
          allergen={allergen}
          signs={trail.signs.get(id) else []}
          on.open={on.open(id)}
        />
      </div>
    }
  </div>
}

// It bends between two columns, and runs level through any that it passes.
fn curve(path: LinkPath, offset: Int) -> Text {
  var steps = List<Text>()
  for at in 1..path.middles.size {
    right = (path.first_column + at) * column_step
    left = right - column_step + box_width
    (from, to) = (path.middles[at - 1] + offset, path.middles[at] + offset)
    bend = (left + right) / 2
    steps.push("{left} {from} C {bend} {from} {bend} {to} {right} {to}")
  }

  "M {steps.join(" L ")}"
}

view Stop(id: Id, allergen: Allergen, signs: [Sign], on.open) {
  item = workspace.current.items.get(id) else return

  <div class="box box-{item.kind().name}">
    <div class="name">
      <KindIcon kind={item.kind()}/>
      if item.kind() == :product and not item.is_paused {
        <button class="plain" data-tip={item.name} on.click={on.open()}>{item.name}</button>
      } else {
        <a href={address_of(id)} data-tip={item.name}>{item.name}</a>
      }
    </div>
    if item.is_paused { <span class="badge paused">"Paused"</span> }
    <PhrasesOrSigns id={id} allergen={allergen} signs={signs}/>
  </div>
}

view PhrasesOrSigns(id: Id, allergen: Allergen, signs: [Sign]) {
  if workspace.current.statement(id) is some(statement) {
    marks = statement.marks.filter(mark => mark.allergen == allergen)
    <p class="phrases">{marks.map(mark => "“{statement.phrase(mark.span)}”").join(" ")}</p>
  } else {
    <div class="signs">
      for sign in signs { <SignBadge sign={sign}/> }
    </div>
  }
}

// This is for paper, which can't scroll a map or show the rest of a shortened name.
view TrailList(trail: Trail, layout: Layout, allergen: Allergen) {
  plant = workspace.current
  ids = layout.places.keys().sorted_by(id => (layout.places[id].column, layout.places[id].middle))

  <ul aria-label="What leads to what">
    for id in ids {
      onward = trail.links.filter(link => link.from == id).map(link => link.to)
      <li>
        <div class="listed">
          <span><KindIcon kind={plant.kind(id)}/><strong>{plant.name(id)}</strong></span>
          if plant.is_paused(id) { <span class="badge">"Paused"</span> }
          <PhrasesOrSigns id={id} allergen={allergen} signs={trail.signs[id]}/>
        </div>
        if not onward.is_empty() {
          <p class="onward">
            "Leads to "
            for at, to in onward key to {
              if at > 0 { "; " }
              <b>{plant.name(to)}</b>
            }
          </p>
        }
      </li>
    }
  </ul>
}

view StrandKey() {
  <figcaption>
    for sign in Sign.all if sign is not :unknown | :clear {
      <span>
        <svg width="34" height="6" aria-hidden="true">
          <path class="strand strand-{sign.name}" d="M 0 3 H 34"/>
        </svg>
        {sign.label}
      </span>
    }
  </figcaption>
}
