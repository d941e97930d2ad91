// Approving a label, and whether that approval still stands.
import time { Date }
import unicode
import ./allergens { Allergen, Certainty }
import ./label { Approval, is_a_name }
import ./label_check { Check, check_label }
import ./plant { Id, Plant }
import ./review { Sign, review }
import ./suggestions { open_suggestions }

pub table ApprovalState | label: Str {
  not_approved          | "Not approved"
  approved              | "Approved"
  changed               | "Changed since approval"
}

pub fn approval_state(check: Check) -> ApprovalState {
  approval = check.label?.approval else return :not_approved
  is_as_recorded = Allergen.all.all(it => {
    check.declared(it) == approval.declared.get(it) and check.entries[it] == approval.entries[it]
  })

  if is_as_recorded and check.gaps.is_empty() { :approved } else { :changed }
}

pub type Change =
  | declaration(allergen: Allergen, was: Certainty?, now: Certainty?)
  | signs(allergen: Allergen, was: List<Sign>, now: List<Sign>)

pub fn changes_since_approval(check: Check) -> List<Change> {
  approval = check.label?.approval else return []
  var changes = List<Change>()
  for allergen in Allergen.all {
    if approval.declared.get(allergen) != check.declared(allergen) {
      changes.push(
        :declaration(allergen, approval.declared.get(allergen), check.declared(allergen))
      )
    }

    // One unread statement turns every Clear to "?", which would bury the changes that matter.
    (was, now) = (approval.entries[allergen], check.entries[allergen])
    if was != now and not (was == [:clear] and now == [:unknown]) {
      changes.push(:signs(allergen, was, now))
    }
  }

  changes
}

pub fn can_be_approved(check: Check) -> Bool { check.verdict() is :matches | :over_declared }

pub fn check_now(plant: Plant, product: Id) -> Check {
  check_label(plant, product, review(plant, product, Set.of(open_suggestions(plant).keys())))
}

// `seen` is what the approver was shown. Returns false if that's out of date or can't be approved,
// or if the name is blank.
pub fn approve(edit plant: Plant, seen: Check, name: Str, date: Date) -> Bool {
  now = check_now(plant, seen.product)
  label = now.label else return false
  trimmed = unicode.trim(name)
  if now != seen or not can_be_approved(now) or not is_a_name(trimmed) { return false }
  plant.set_approval(seen.product, Approval {
    name: trimmed,
    date,
    declared: label.declared,
    entries: now.entries,
  })

  true
}

pub fn needs_attention(check: Check) -> Bool {
  check.verdict() == :undeclared or approval_state(check) == :changed
}
