import icons { Icon }
import ../rules/allergens { Allergen }
import ../rules/plant { Id, Kind }
import ../rules/review { Sign }
import ../workspace

// Signs differ in their words and their fill as well as their color, so they survive a photocopy.
pub view SignBadge(sign: Sign) {
  <span class="sign sign-{sign.name}">
    if sign is :oil | :may_oil { <Icon name={icons.droplet}/> }
    {sign.short}
  </span>
}

pub view Signs(signs: [Sign]) {
  <span class="signs">
    for sign in signs { <SignBadge sign={sign}/> }
  </span>
}

pub view Legend() {
  <ul class="legend" aria-label="What the signs mean">
    for sign in Sign.all {
      <li><SignBadge sign={sign}/>{meaning(sign)}</li>
    }
  </ul>
}

table meaning(sign: Sign) -> Str {
  :contains    => "A deliberate ingredient contains it"
  :oil         => "It's in oil shared with another product"
  :may_contain => "A deliberate ingredient may carry it"
  :may_oil     => "It may be in the shared oil"
  :unknown     => "Something is unread, or has no recipe"
  :clear       => "All is read, and no mark reaches it"
}

pub view AllergenName(allergen: Allergen) {
  <span class="allergen-name" style.--hue={allergen.hue}>{allergen.label}</span>
}

pub view KindIcon(kind: Kind?) {
  match kind {
    some(:ingredient) => <Icon name={icons.file_text}/>
    some(:seasoning) => <Icon name={icons.blend}/>
    some(:product) => <Icon name={icons.package}/>
    some(:fryer) => <Icon name={icons.droplet}/>
    none => {}
  }
}

pub view ReadingBadge(id: Id) {
  reading = workspace.reading(id) else return

  <span class="badge" class.success={reading == :done} class.warning={reading != :done}>
    {reading.label}
  </span>
}
