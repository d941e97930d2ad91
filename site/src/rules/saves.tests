import ../test_helpers/old_saves { sample_before_pausing }
import ./sample { sample_plant }

test "a backup may have an invisible name, but not one that's empty or all spaces" {
  (name, opens) = each(("\u{200b}", true), ("", false), (" \u{a0}", false), ("\u{feff}", false))
  var plant = Plant()
  _ = plant.add(name, :fryer([]))
  expect plant_from_save(json.encode(plant)) == plant
  expect (plant_from_backup(json.encode(plant)) == plant) == opens
}

expect plant_from_save("\{}") is none

test "a backup from before there were pauses opens as the sample, with none" {
  expect plant_from_backup(sample_before_pausing) == sample_plant()
  expect not sample_plant().items.any((_, item) => item.is_paused)
}
