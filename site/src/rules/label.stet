// What a product's pack declares, what it has to, and who approved it.
import json { Json }
import time { Date }
import ./allergens { Allergen, Certainty }
import ./names { is_a_saved_name }
import ./review { Sign }

// An allergen that the pack doesn't mention is left out.
pub type Declared = Map<Allergen, Certainty>

pub data Label is Json { declared: Declared, approval: Approval? = none }

// A product's row of the review table.
pub type Entries = Map<Allergen, List<Sign>> where Allergen.all.all(allergen => it.has(allergen))

// What a pack has to declare for an entry with these signs.
pub fn needed_for(signs: [Sign]) -> Certainty? {
  if signs.has(:contains) { return :definite }
  if signs.any(sign => sign is :oil | :may_contain | :may_oil) { :possible } else { none }
}

pub table Difference | label: Str   | is_undeclared: Bool {
  missing            | "Missing"    | true
  too_weak           | "Too weak"   | true
  too_strong         | "Too strong" | false
  not_needed         | "Not needed" | false
}

pub table difference_between(needed: Certainty?, declared: Certainty?) -> Difference? {
  some(_)         | none            => :missing
  some(:definite) | some(:possible) => :too_weak
  some(:possible) | some(:definite) => :too_strong
  none            | some(_)         => :not_needed
  _               | _               => none
}

// Who approved a label and when, with the label and the signs as they were then.
pub data Approval is Json { name: Text, date: Date, declared: Declared, entries: Entries }
  // So not even a backup that was edited by hand can pass off an undeclared allergen as approved.
  where declares_enough(declared, entries) and is_a_saved_name(name)

pub fn declares_enough(declared: Declared, entries: Entries) -> Bool {
  Allergen.all.all(allergen => {
    found = difference_between(needed_for(entries[allergen]), declared.get(allergen))
    found is not some(:missing | :too_weak)
  })
}
