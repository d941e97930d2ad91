// Writes the review for a spreadsheet, with a row for each finding and each gap.
import csv
import ./overview { cause_of }
import ./plant { Id, Plant }
import ./review { Review }

const headings: List<Text> = [
  "Product", "Status", "Allergen", "Finding", "Marked phrase", "Most direct route", "Source",
  "Supplier", "Supplier's words",
]

pub fn findings_csv(plant: Plant, reviews: Map<Id, Review>) -> Text {
  var writer = csv.Writer.for_people(',')
  writer.write_row(headings)
  for product, review in reviews {
    for row in rows(plant, review) {
      start: List<Text> = [plant.name(product), review.standing().label]
      writer.write_row(start + row)
    }
  }

  // Excel needs this mark to read UTF-8.
  "\u{feff}{writer.take_text()}"
}

fn rows(plant: Plant, review: Review) -> List<List<Text>> {
  var found = List<List<Text>>()
  for it in review.findings.sorted_by(it => (Int(it.mark.allergen), Int(it.sign()))) {
    statement = plant.statement(it.source) else panic("a finding cites a statement")
    cells: List<Text> = [
      it.mark.allergen.label,
      it.sign().label,
      statement.phrase(it.mark.span),
      plant.names(it.route).join(" > "),
    ]
    found.push(cells + source_cells(plant, it.source))
  }

  for id in review.gaps {
    cells: List<Text> = ["", cause_of(plant, id).in_download, "", ""]
    found.push(cells + source_cells(plant, id))
  }

  // A clear product has a row too, so that it isn't taken for one that was left out.
  if found.is_empty() { found.push(["", "", "", "", "", "", ""]) }
  found
}

fn source_cells(plant: Plant, id: Id) -> List<Text> {
  ingredient = plant.ingredient(id) else return [plant.name(id), "", ""]
  [plant.name(id), ingredient.supplier, ingredient.statement.text]
}
