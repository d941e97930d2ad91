// A slow model of all that's said about a label. It's written from the ticket, in the words that
// the page shows, and calls none of the code that checks a label.
import ./allergens { Allergen }
import ./model
import ./plant { Id, Plant }

const verdicts_in_order: List<Text> = [
  "Undeclared allergen",
  "Can't confirm yet",
  "No label",
  "Over-declared",
  "Matches",
]

pub data Line { allergen: Text, signs: Text, needed: Text, declared: Text, difference: Text }

pub data Sheet {
  product: Id,
  verdict: Text,
  gaps: List<Id>,
  lines: List<Line>,
  approval: Text,
  changes: List<Text>,
}

pub fn sheets(plant: Plant) -> List<Sheet> {
  all = model.reviews(plant).map((id, review) => sheet(plant, id, review))
  verdicts_in_order.flat_map(verdict => all.filter(it => it.verdict == verdict))
}

fn sheet(plant: Plant, product: Id, review: model.Review) -> Sheet {
  lines = Allergen.all.map(allergen => line(plant, product, review, allergen))
  verdict: Text = if lines.any(it => it.difference is "Missing" | "Too weak") {
    "Undeclared allergen"
  } else if not plant.labels.has(product) {
    "No label"
  } else if not review.gaps.is_empty() {
    "Can't confirm yet"
  } else if lines.all(it => it.difference == "") {
    "Matches"
  } else {
    "Over-declared"
  }

  var approval: Text = "Not approved"
  var changes = List<Text>()
  if plant.labels.get(product)?.approval is some(recorded) {
    for at, now in lines {
      declared = recorded.declared.get(Allergen.all[at])?.label else "Nothing"
      signs = recorded.entries[Allergen.all[at]].map(it => it.short).join(" ")
      if declared != now.declared {
        changes.push("{now.allergen} was declared {said(declared)} and is {said(now.declared)}")
      }

      if signs != now.signs and "{signs} {now.signs}" != "Clear ?" {
        changes.push("{now.allergen} was {signs} and is {now.signs}")
      }
    }

    approval = if changes.is_empty() and review.gaps.is_empty() {
      "Approved"
    } else {
      "Changed since approval"
    }
  }

  Sheet { product, verdict, gaps: review.gaps, lines, approval, changes }
}

fn said(declared: Str) -> Text {
  if declared == "Nothing" { "nothing" } else { "“{declared}”" }
}

fn line(plant: Plant, product: Id, review: model.Review, allergen: Allergen) -> Line {
  signs = review.entry(allergen)
  needed: Text = match signs {
    "Clear" => "Nothing"
    "?" => "Not known yet"
    else => if signs.starts_with("Contains") { "Contains" } else { "May contain" }
  }

  declared: Text = if plant.labels.get(product) is some(label) {
    label.declared.get(allergen)?.label else "Nothing"
  } else {
    ""
  }

  is_complete = review.gaps.is_empty()
  difference: Text = match "{needed}/{declared}" {
    "Contains/Nothing" | "May contain/Nothing" => "Missing"
    "Contains/May contain" => "Too weak"
    "May contain/Contains" if is_complete => "Too strong"
    "Nothing/Contains" | "Nothing/May contain" => "Not needed"
    else => ""
  }

  Line { allergen: allergen.label, signs, needed, declared, difference }
}
