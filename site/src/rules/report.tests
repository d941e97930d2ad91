import ./overview { review_products }
import ./plants { generated_plant, with_pauses }
import ./report_model { expect_models_rows }
import ./suggestions { open_suggestions }

test "the CSV has each finding and gap once, and no cell that would run as a formula" (
  seed: Int,
  pauses: u8,
) {
  plant = with_pauses(generated_plant(seed), each(0, pauses))
  text = findings_csv(plant, review_products(plant, open_suggestions(plant)))
  expect_models_rows(plant, text)
  expect text.starts_with("\u{feff}")
  for row in csv.rows(text, ',') {
    expect not row.any(cell => cell.starts_with("=") or cell.starts_with("-"))
  }
}
