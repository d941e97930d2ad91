// The allergens that the page follows, and how sure a supplier is of one.
import json { Json }

// These are the fourteen of EU and UK labeling, which take in the nine of US labeling. The hue is
// that of the allergen's highlighter.
pub table Allergen | label: Str    | hue: Int {
  milk             | "Milk"        | 245
  egg              | "Egg"         | 100
  gluten           | "Gluten"      | 78
  soy              | "Soy"         | 150
  peanut           | "Peanut"      | 45
  tree_nuts        | "Tree nuts"   | 15
  sesame           | "Sesame"      | 320
  mustard          | "Mustard"     | 112
  celery           | "Celery"      | 132
  fish             | "Fish"        | 210
  crustaceans      | "Crustaceans" | 355
  molluscs         | "Molluscs"    | 270
  lupin            | "Lupin"       | 295
  sulphites        | "Sulphites"   | 180
}

pub Allergen is Json

pub table Certainty | label: Str {
  definite          | "Contains"
  possible          | "May contain"
}

pub Certainty is Json

pub table Certainty.other(self) -> Certainty {
  :definite => :possible
  :possible => :definite
}
