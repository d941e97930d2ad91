// Approving a label, and whether that approval still stands.
import time { Date }
import unicode
import ./allergens { Allergen, Certainty }
import ./label { Approval }
import ./label_check { Check, check_label }
import ./names { is_a_name }
import ./plant { Id, Plant }
import ./review { Sign, review }
import ./suggestions { open_suggestions }

pub table ApprovalState | label: Str {
  not_approved          | "Not approved"
  approved              | "Approved"
  changed               | "Changed since approval"
}

pub fn approval_state(check: Check) -> ApprovalState {
  claim (result == :not_approved) == (check.label?.approval is none)
  claim if check.label is some(label) and label.approval is some(recorded) {
    (result == :approved)
      == (check.gaps.is_empty() and every it: Allergen {
        label.declared.get(it) == recorded.declared.get(it)
          and check.entries[it] == recorded.entries[it]
      })
  }

  approval = check.label?.approval else return :not_approved
  is_as_recorded = Allergen.all.all(it => {
    check.declared(it) == approval.declared.get(it) and check.entries[it] == approval.entries[it]
  })

  if is_as_recorded and check.gaps.is_empty() { :approved } else { :changed }
}

pub type Change =
  | declaration(allergen: Allergen, was: Certainty?, now: Certainty?)
  | signs(allergen: Allergen, was: List<Sign>, now: List<Sign>)

pub fn changes_since_approval(check: Check) -> List<Change> {
  approval = check.label?.approval else return []
  var changes = List<Change>()
  for allergen in Allergen.all {
    if approval.declared.get(allergen) != check.declared(allergen) {
      changes.push(
        :declaration(allergen, approval.declared.get(allergen), check.declared(allergen))
      )
    }

    // One unread statement turns every Clear to "?", which would bury the changes that matter.
    (was, now) = (approval.entries[allergen], check.entries[allergen])
    if was != now and not (was == [:clear] and now == [:unknown]) {
      changes.push(:signs(allergen, was, now))
    }
  }

  changes
}

pub fn can_be_approved(check: Check) -> Bool { check.verdict() is :matches | :over_declared }

pub fn check_now(plant: Plant, product: Id) -> Check {
  check_label(plant, product, review(plant, product, Set.of(open_suggestions(plant).keys())))
}

// `seen` is what the approver was shown. Returns false if that's out of date or can't be approved,
// if the product has been paused, or if the name is blank.
pub fn approve(edit plant: Plant, seen: Check, name: Str, date: Date) -> Bool {
  claim result
    == (check_now(old plant, seen.product) == seen
      and not (old plant).is_paused(seen.product)
      and seen.verdict() is :matches | :over_declared
      and is_a_name(unicode.trim(name)))
  claim result or identical(plant, old plant)
  claim identical(plant.items, old plant.items)
    and plant.has_other_labels_of(old plant, seen.product)
  claim if result {
    seen.label is some(shown)
      and plant.labels.get(seen.product) is some(label)
      and label.declared == shown.declared
      and label.approval is some(it)
      and it.name == unicode.trim(name)
      and (any char in it.name.char_list() {
        not char.is_space() and not unicode.is_default_ignorable(char)
      })
      and it.date == date
      and it.declared == shown.declared
      and it.entries == seen.entries
  }

  label = seen.label else return false
  trimmed = unicode.trim(name)
  if not can_be_approved(seen) or not is_a_name(trimmed) { return false }
  if plant.is_paused(seen.product) or check_now(plant, seen.product) != seen { return false }
  approval = Approval { name: trimmed, date, declared: label.declared, entries: seen.entries }
  plant.set_approval(seen.product, approval)
  true
}

pub fn needs_attention(check: Check) -> Bool {
  check.verdict() == :undeclared or approval_state(check) == :changed
}
