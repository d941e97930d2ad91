import json
import unicode
import ../test_helpers/sample_ids { sample_id }
import ./label_model
import ./labelled_plants { labelled_plant, some_day }
import ./plants { add_read }
import ./sample { declaring, sample_plant }
import ./saves { plant_from_backup, plant_from_save }

const masa = sample_id("Corn masa")
const nachos = sample_id("Nacho triangles")

fn approved_sample() -> Plant {
  var plant = sample_plant()
  expect approve(edit plant, check_now(plant, nachos), " QA ", some_day())
  plant
}

test "just the model's Matches and Over-declared can be approved, and are then Approved" (
  seed: Int,
) {
  plant = labelled_plant(seed)
  for sheet in label_model.sheets(plant) {
    seen = check_now(plant, sheet.product)
    expect approval_state(seen).label == sheet.approval
    expect changes_since_approval(seen).size == sheet.changes.size

    var after = copy plant
    is_made = approve(edit after, seen, "Bo", some_day())
    expect is_made == (sheet.verdict is "Matches" | "Over-declared")
    if is_made {
      expect approval_state(check_now(after, sheet.product)) == :approved
      expect after.labels[sheet.product].approval?.name == "Bo"
    } else {
      expect after == plant
    }

    expect plant_from_backup(json.encode(after)) == after
  }
}

test "the generated labels come to every state of approval" {
  sheets = List.filled_by(100, seed => labelled_plant(seed)).flat_map(it => label_model.sheets(it))
  expect ApprovalState.all.all(state => sheets.any(it => it.approval == state.label))
  expect sheets.any(it => it.changes.any(change => change.contains("was declared")))
  expect sheets.any(it => it.changes.any(change => change.contains("was Clear")))
}

test "a blank name approves nothing" {
  var plant = sample_plant()
  expect not approve(
    edit plant,
    check_now(plant, nachos),
    each("", " \t", "\u{a0}\u{3000}"),
    some_day(),
  )
}

test "no character that draws nothing is a name, and a name may have any of them in it" {
  set_time_limit(120s)

  // These three are symbols to Unicode: the empty Braille cell, a null notehead and a placeholder.
  var invisible: List<Char> = ['\u{2800}', '\u{1d159}', '\u{fffc}']
  for property in ["Default_Ignorable_Code_Point", "White_Space", "Cc", "Cf"] {
    ranges = unicode.property_ranges(property) else panic("it's one of Unicode's")
    for range in ranges.chunks(2) {
      for code in range[0]..=range[1] { invisible.push(Char(code)) }
    }
  }

  var plant = sample_plant()
  seen = check_now(plant, nachos)
  for char in invisible {
    expect not approve(edit plant, seen, "{char} {char}", some_day())
  }

  all = invisible.map(char => "{char}").join("")
  expect approve(edit plant, seen, "{all}{each("A", "李", "م", "7", "?", "🌽")}{all}", some_day())
}

test "a label that's changed back is approved again, in whatever order it's entered" {
  var plant = approved_sample()
  plant.set_label(nachos, declaring(contains: [:milk], may_contain: [:gluten, :soy]))
  expect changes_since_approval(check_now(plant, nachos))
    == [:declaration(:celery, :possible, none)]
  plant.set_label(nachos, declaring(contains: [:milk], may_contain: [:celery, :soy, :gluten]))
  expect approval_state(check_now(plant, nachos)) == :approved
}

test "an unread statement ends an approval, and refuses one, even where no sign changes" {
  var plant = Plant()
  everything =
    add_read(edit plant, "Everything", marks: Allergen.all.map(it => (it, Certainty.definite)))
  snack = plant.add("Snack", :product([everything]))
  plant.set_label(snack, declaring(contains: Allergen.all))
  expect approve(edit plant, check_now(plant, snack), "QA", some_day())
  seen = check_now(plant, snack)

  plant.change_ingredient(everything, it => it.statement.set_read(false))
  now = check_now(plant, snack)
  expect now.entries == seen.entries and approval_state(now) == :changed
  expect not approve(edit plant, seen, "QA", some_day())
}

test "a sign that turns to \"?\" is listed, unless it was Clear" {
  var plant = approved_sample()
  plant.change_ingredient(masa, it => it.statement.remove_mark(copy it.statement.marks[0]))
  expect changes_since_approval(check_now(plant, nachos))
    == [:signs(:gluten, [:may_contain], [:unknown])]
}

test "a save is refused if its approval is one that the page couldn't have made" {
  saved = json.encode(approved_sample())
  (was, edited) = each(
    (`"name":"QA"`, `"name":" "`),
    (`["egg",["clear"]],`, ""),
    (`["egg",["clear"]]`, `["egg",["oil"]]`),
    (`["milk","definite"]`, `["milk","possible"]`),
  )
  expect plant_from_save(saved) is not none and saved.contains(was)
  expect plant_from_save(saved.replace(was, edited)) is none
}
