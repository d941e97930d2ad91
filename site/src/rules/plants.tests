// Builds plants for the other tests.
import ./allergens { Allergen, Certainty }
import ./plant { Id, Plant }
import ./statement { Mark, Span }

// Adds an ingredient that has been read, and whose whole statement has each of these marks.
pub fn add_read(edit plant: Plant, text: Str, marks: [(Allergen, Certainty)] = []) -> Id {
  id = plant.add_ingredient(text, "A supplier", text)
  plant.change_ingredient(id, it => {
    for (allergen, certainty) in marks {
      it.statement.add_mark(Mark { span: Span { start: 0, end: text.size }, allergen, certainty })
    }

    it.statement.set_read(true)
  })

  id
}

// Eleven items, tangled together by as many of the links as the page would allow.
pub fn tangled_plant(links: [(u8, u8)]) -> Plant {
  var plant = Plant()
  _ = add_read(edit plant, "Whey", marks: [(:milk, :definite)])
  _ = add_read(edit plant, "Flavoring", marks: [(:milk, :possible)])
  salt = add_read(edit plant, "Salt")
  _ = plant.add_ingredient("Unread", "A supplier", "Who knows")
  _ = plant.add("Rub", :seasoning([salt]))
  for number in 1..=4 { _ = plant.add("Snack {number}", :product([salt])) }
  for number in 1..=2 { _ = plant.add("Fryer {number}", :fryer([])) }

  holders = plant.ids(:fryer) + plant.ids(:product) + plant.ids(:seasoning)
  for (holder_choice, member_choice) in links {
    holder = holders[holder_choice % holders.size]
    members = plant.items[holder].members()
    offered = plant.possible_members(holder).filter(id => not members.has(id))
    if offered.is_empty() { continue }
    plant.set_members(holder, members + [offered[member_choice % offered.size]])
  }

  plant
}
