// Finds the sample's items by their names.
import ../rules/plant { Id }
import ../rules/sample { sample_plant }

pub fn sample_id(name: Str) -> Id {
  sample_plant().find_named(name) else panic("it's in the sample")
}

pub fn statement_address(ingredient: Str) -> Text { "/statements/{sample_id(ingredient)}" }
