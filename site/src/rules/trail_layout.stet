// Places a trail's items in columns, and finds each link a path that runs behind none of them.
import ./plant { Id }
import ./review { Sign }
import ./trail { Link, Trail }

// Heights are in pixels, and `middle` is measured from the top of the map.
pub data Place { column: Int, middle: Int, height: Int }

pub fn Place.top(self) -> Int { @middle - @height / 2 }

// `middles` has the link's height in each column, from its first item's to its last one's.
pub data LinkPath { link: Link, first_column: Int, middles: List<Int> }

pub data Layout { places: Map<Id, Place>, paths: List<LinkPath>, columns: Int, height: Int }

// A column has items, and lanes for the links that pass by. Links that look alike and come from the
// same item share a lane.
data Slot { column: Int, id: Id, lane: List<Sign> = [] }

const gap = 16

// No column rises above this, or a busy fryer would push the start of the trail off the screen.
const ceiling = -150

pub fn lay_out(trail: Trail) -> Layout {
  column_of = assign_columns(trail)
  columns = (column_of.values().max() else -1) + 1
  chains = trail.links.map(link => slots_along(link, column_of))

  var feeders = Map<Slot, List<Slot>>()
  for id, column in column_of { feeders[Slot { column, id }] = [] }
  for chain in chains {
    for at in 1..chain.size { feeders.get_or_insert(chain[at], []).push(chain[at - 1]) }
  }

  var places = Map<Slot, Place>()
  for column in 0..columns { place_column(edit places, column, feeders, trail) }
  top = places.values().map(it => it.top()).min() else 0
  for slot in places.keys() { places[slot].middle -= top }

  Layout {
    places: Map.of(column_of.keys(), id => (id, places[Slot { column: column_of[id], id }])),
    paths: trail.links.map(link => LinkPath {
      link,
      first_column: column_of[link.from],
      middles: slots_along(link, column_of).map(slot => places[slot].middle),
    }),
    columns,
    height: places.values().map(it => it.middle + it.height / 2).max() else 0,
  }
}

// Each item goes just to the right of all that feeds it.
fn assign_columns(trail: Trail) -> Map<Id, Int> {
  var column_of = Map.of(trail.signs.keys(), id => (id, 0))
  for _ in 0..trail.signs.size {
    backward = trail.links.filter(link => column_of[link.to] <= column_of[link.from])
    if backward.is_empty() { break }
    for link in backward {
      column_of[link.to] = max(column_of[link.to], column_of[link.from] + 1)
    }
  }

  column_of
}

fn slots_along(link: Link, column_of: Map<Id, Int>) -> List<Slot> {
  (first, last) = (column_of[link.from], column_of[link.to])
  var slots: List<Slot> = [Slot { column: first, id: link.from }]
  for column in first + 1..last {
    slots.push(Slot { column, id: link.from, lane: link.strands })
  }

  slots + [Slot { column: last, id: link.to }]
}

// Each slot wants to be level with what feeds it. Crowded ones are pushed down, and then the whole
// column is raised to share that out.
fn place_column(
  edit places: Map<Slot, Place>,
  column: Int,
  feeders: Map<Slot, List<Slot>>,
  trail: Trail,
) {
  slots = feeders.keys().filter(slot => slot.column == column)
  wanted = Map.of(slots, slot => (slot, mean(feeders[slot].map(it => places[it].middle))))
  var next_top: Int? = none
  for slot in slots.sorted_by(it => wanted[it]) {
    height = slot_height(slot, trail)
    middle = if next_top is some(top) { max(wanted[slot], top + height / 2) } else { wanted[slot] }
    places[slot] = Place { column, middle, height }
    next_top = middle + height / 2 + gap
  }

  pushed = mean(slots.map(slot => places[slot].middle - wanted[slot]))
  headroom = (slots.map(slot => places[slot].top()).min() else 0) - ceiling
  for slot in slots { places[slot].middle -= min(pushed, headroom) }
}

// An item has room for two signs on a line.
fn slot_height(slot: Slot, trail: Trail) -> Int {
  if not slot.lane.is_empty() { return 16 }
  if trail.signs[slot.id].size > 2 { 92 } else { 72 }
}

fn mean(numbers: [Int]) -> Int {
  if numbers.is_empty() { 0 } else { numbers.sum() / numbers.size }
}
