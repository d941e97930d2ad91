import ./label_model
import ./labelled_plants { checks_of, labelled_plant }
import ./plants { with_pauses }

test "the labels' CSV has the model's rows, and no cell that would run as a formula" (
  seed: Int,
  pauses: u8,
) {
  plant = with_pauses(labelled_plant(seed), each(0, pauses))
  var expected = List<List<Text>>()
  for sheet in label_model.sheets(plant) {
    signed: List<Text> = if plant.labels.get(sheet.product)?.approval is some(it) {
      [it.name, "2027-01-08"]
    } else {
      ["", ""]
    }

    for it in sheet.lines {
      cells: List<Text> = [
        plant.name(sheet.product), it.allergen, it.signs, it.needed, it.declared, it.difference,
        sheet.verdict, sheet.approval,
      ]
      expected.push(cells + signed)
    }
  }

  text = labels_csv(plant, checks_of(plant))
  rows = csv.rows(text, ',')
  expect text.starts_with("\u{feff}")
  expect rows[1..].map(row => row.map(cell => csv.unescape_formula(cell))) == expected
  expect not rows.any(row => row.any(cell => cell.starts_with("=")))
}
