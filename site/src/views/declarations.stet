// A label, in words.
import ../rules/allergens { Allergen, Certainty }
import ../rules/label { Declared }

pub view Declarations(declared: Declared) {
  <div class="declarations">
    if declared.is_empty() { <p>"The label declares nothing."</p> }
    for certainty in Certainty.all {
      names =
        Allergen.all.filter(it => declared.get(it) == certainty).map(it => it.label.lower_ascii())
      if not names.is_empty() { <p><b>"{certainty.label}:"</b>" {names.join(", ")}"</p> }
    }
  </div>
}

pub fn quoted(declaration: Certainty?) -> Text {
  if declaration is some(certainty) { "“{certainty.label}”" } else { "nothing" }
}
