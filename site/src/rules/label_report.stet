// Writes the labels for a spreadsheet, with a row for each product and allergen.
import csv
import ./allergens { Allergen }
import ./approving { approval_state }
import ./label_check { Check }
import ./plant { Plant }

const headings: List<Text> = [
  "Product", "Allergen", "Signs", "Needed", "Declared", "Difference", "Verdict", "Approval",
  "Approver", "Approval date",
]

pub fn labels_csv(plant: Plant, checks: [Check]) -> Text {
  var writer = csv.Writer.for_people(',')
  writer.write_row(headings)
  for check in checks {
    outcome = product_cells(check)
    for allergen in Allergen.all {
      var row: List<Text> = [plant.name(check.product)]
      row.append(entry_cells(check, allergen))
      row.extend(outcome)
      writer.write_row(row)
    }
  }

  // Excel needs this mark to read UTF-8.
  "\u{feff}{writer.take_text()}"
}

fn entry_cells(check: Check, allergen: Allergen) -> List<Text> {
  signs = check.entries[allergen]
  [
    allergen.label,
    signs.map(sign => sign.short).join(" "),
    if signs.has(:unknown) {
      "Not known yet"
    } else {
      check.needed(allergen)?.label else "Nothing"
    },
    if check.label is none { "" } else { check.declared(allergen)?.label else "Nothing" },
    check.difference(allergen)?.label else "",
  ]
}

fn product_cells(check: Check) -> List<Text> {
  (verdict, state) = (check.verdict().label, approval_state(check).label)
  approval = check.label?.approval else return [verdict, state, "", ""]
  [verdict, state, approval.name, "{approval.date}"]
}
