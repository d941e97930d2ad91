// What a snack maker buys, mixes, makes and fries, and what goes into what.
import json { Json }
import unicode
import ./label { Approval, Declared, Label }
import ./statement { Statement }

pub type Id = Size

pub data Ingredient is Json { supplier: Text, statement: Statement }

pub type Body =
  | ingredient(Ingredient)
  | seasoning(recipe: List<Id>)
  | product(recipe: List<Id>)
  | fryer(products: List<Id>)

pub Body is Json

pub type Kind = ingredient | seasoning | product | fryer

pub data Item is Json { name: Text, body: Body, is_paused: Bool = false }
  where not is_paused or body is :product(_)

pub fn Item.kind(self) -> Kind { @body.kind() }

pub fn Body.kind(self) -> Kind {
  match self {
    :ingredient(_) => :ingredient
    :seasoning(_) => :seasoning
    :product(_) => :product
    :fryer(_) => :fryer
  }
}

// A recipe's parts, or the products that share a fryer's oil.
pub fn Item.members(self) -> [Id] {
  match @body {
    :ingredient(_) => []
    :seasoning(ids) | :product(ids) | :fryer(ids) => ids
  }
}

// This leaves out what other ingredients have suggested in its statement.
pub fn Item.as_entered(self) -> Item {
  :ingredient(it) = @body else return self
  Item { ..self, body: :ingredient(Ingredient { ..it, statement: it.statement.as_entered() }) }
}

fn Item.set_members(edit self, take members: List<Id>) {
  match edit @body {
    :ingredient(_) => {}
    :seasoning(ids) | :product(ids) | :fryer(ids) => ids = members
  }
}

// A product can be part of another, as in a party mix, or chips that are seasoned after frying.
table kind_may_hold(holder: Kind, member: Kind) -> Bool {
  :seasoning or :product | :ingredient or :seasoning => true
  :product or :fryer     | :product                  => true
  _                      | _                         => false
}

pub type Plant {
  pub readonly items: Map<Id, Item>,
  next_id: Id,
  // Only products have these.
  pub readonly labels: Map<Id, Label> = Map(),
}
  // A new item never takes the place of an old one.
  claim every id, _ in @items { id < @next_id }

pub Plant is Json

pub fn Plant.new() -> Plant { Plant { items: Map(), next_id: 1 } }

pub fn Plant.name(self, id: Id) -> Str { @items.get(id)?.name else "A deleted item" }

pub fn Plant.names(self, ids: [Id]) -> List<Text> { ids.map(id => "{@name(id)}") }

pub fn Plant.kind(self, id: Id) -> Kind? { @items.get(id)?.kind() }

// In the order that they were added.
pub fn Plant.ids(self, kind: Kind) -> List<Id> { @items.keys().filter(id => @kind(id) == kind) }

pub fn Plant.is_paused(self, id: Id) -> Bool { @items.get(id) is some(item) and item.is_paused }

pub fn Plant.unpaused_products(self) -> List<Id> {
  claim every id: Id {
    result.has(id) == (@kind(id) == :product and not @is_paused(id))
  }

  @ids(:product).filter(id => not @is_paused(id))
}

pub fn Plant.ingredient(self, id: Id) -> read Ingredient? {
  if (try @items.get(id)).body is :ingredient(ingredient) { ingredient } else { none }
}

pub fn Plant.statement(self, id: Id) -> read Statement? { (try @ingredient(id)).statement }

// What's put into a seasoning or a product on purpose. Anything else has no recipe.
pub fn Plant.recipe(self, id: Id) -> [Id] {
  claim if @kind(id) is some(:seasoning | :product) {
    result == @items[id].members()
  } else {
    result.is_empty()
  }

  item = @items.get(id) else return []
  if item.body is :seasoning(parts) | :product(parts) { parts } else { [] }
}

pub fn Plant.fried_in(self, fryer: Id) -> [Id] {
  claim if @kind(fryer) == :fryer { result == @items[fryer].members() } else { result.is_empty() }

  item = @items.get(fryer) else return []
  if item.body is :fryer(products) { products } else { [] }
}

// The recipes and the fryers that name this item.
pub fn Plant.holders(self, member: Id) -> List<Id> {
  @items.keys().filter(id => @items[id].members().has(member))
}

pub fn Plant.find_named(self, name: Str) -> Id? {
  wanted = unicode.name_key(name)
  @items.keys().first_where(id => unicode.name_key(@name(id)) == wanted)
}

pub fn Plant.entered(self, id: Id) -> Item? { @items.get(id)?.as_entered() }

pub spec fn Plant.differs_only_at(self, before: Plant, changed: Id) -> Bool {
  @labels == before.labels
    and every id: Id { id == changed or @items.get(id) == before.items.get(id) }
}

pub fn Plant.add(edit self, name: Str, take body: Body) -> Id {
  claim not (old @items).has(result) and @differs_only_at(old self, result)
  claim @items.get(result) is some(item) and item.name == name and item.body == old body

  id = @next_id
  @next_id += 1
  @items[id] = Item { name, body }
  id
}

pub fn Plant.add_ingredient(edit self, name: Str, supplier: Str, text: Str) -> Id {
  claim not (old @items).has(result) and @differs_only_at(old self, result)
  claim @statement(result) is some(it) and it.text == text and not it.is_read

  @add(name, :ingredient(Ingredient { supplier, statement: Statement(text) }))
}

pub fn Plant.rename(edit self, id: Id, name: Str) {
  claim @differs_only_at(old self, id)
  claim @items.get(id)?.body == (old @items).get(id)?.body
  claim if @items.get(id) is some(item) { item.name == name }

  if edit @items.get(id) is some(item) { item.name = name }
}

// Only a product can be paused.
pub fn Plant.set_paused(edit self, product: Id, is_paused: Bool) {
  claim @differs_only_at(old self, product)
  claim if (old self).kind(product) == :product {
    @items.get(product) == Item { ..(old @items)[product], is_paused }
  } else {
    identical(self, old self)
  }

  if edit @items.get(product) is some(item) {
    if item.kind() == :product { item.is_paused = is_paused }
  }
}

pub fn Plant.change_ingredient(edit self, id: Id, change: fn(edit Ingredient)) {
  claim @differs_only_at(old self, id) and @kind(id) == (old self).kind(id)

  if edit @items.get(id) is some(item) {
    if edit item.body is :ingredient(ingredient) { change(edit ingredient) }
  }
}

pub fn Plant.set_members(edit self, holder: Id, take members: List<Id>) {
  claim @differs_only_at(old self, holder) and @kind(holder) == (old self).kind(holder)
  claim if @items.get(holder) is some(item) and item.kind() != :ingredient {
    item.members() == old members
  }

  if edit @items.get(holder) is some(item) { item.set_members(members) }
}

// Nothing is listed twice, since such a plant wouldn't open again.
pub fn Plant.add_member(edit self, holder: Id, member: Id) {
  claim @differs_only_at(old self, holder)
  claim if (old @items).get(holder) is some(was) and was.kind() != :ingredient {
    @items.get(holder) is some(item)
      and if was.members().has(member) {
        item.members() == was.members()
      } else {
        item.members() == was.members() + [member]
      }
  }

  item = @items.get(holder) else return
  if not item.members().has(member) { @set_members(holder, item.members() + [member]) }
}

pub fn Plant.remove_member(edit self, holder: Id, member: Id) {
  claim @differs_only_at(old self, holder)
  claim if (old @items).get(holder) is some(was) {
    @items.get(holder) is some(item) and item.is_without(member, was)
  }

  if edit @items.get(holder) is some(item) { item.take_out(member) }
}

// Whether this is the item that it was, with all its other members in their order.
pub spec fn Item.is_without(self, removed: Id, was: Item) -> Bool {
  @name == was.name
    and @kind() == was.kind()
    and @is_paused == was.is_paused
    and @members() == was.members().filter(id => id != removed)
    and (was.kind() != :ingredient or @body == was.body)
}

fn Item.take_out(edit self, removed: Id) {
  claim @is_without(removed, old self)

  @set_members(@members().filter(id => id != removed))
}

// It's also taken out of every recipe and fryer, and its label goes with it.
pub fn Plant.remove(edit self, removed: Id) {
  claim every id: Id { @items.has(id) == (id != removed and (old @items).has(id)) }
  claim every id, item in @items { item.is_without(removed, (old @items)[id]) }
  claim not @labels.has(removed) and @has_other_labels_of(old self, removed)

  @remove_label(removed)
  @items.retain((id, _) => id != removed)
  for _, edit item in @items { item.take_out(removed) }
}

pub spec fn Plant.has_other_labels_of(self, before: Plant, changed: Id) -> Bool {
  every id: Id { id == changed or @labels.get(id) == before.labels.get(id) }
}

// An approval is kept, since it stands again if the label is changed back.
pub fn Plant.set_label(edit self, product: Id, declared: Declared) {
  claim identical(@items, old @items) and @has_other_labels_of(old self, product)
  claim if @kind(product) == :product { @labels.get(product)?.declared == declared }
  claim @labels.get(product)?.approval == (old @labels).get(product)?.approval

  if @kind(product) != :product { return }
  @labels.get_or_insert(product, Label { declared }).declared = declared
}

pub fn Plant.set_approval(edit self, product: Id, approval: Approval) {
  require @labels.has(product)
  claim identical(@items, old @items) and @has_other_labels_of(old self, product)
  claim @labels.get(product) == Label { declared: (old @labels)[product].declared, approval }

  @labels[product].approval = approval
}

pub fn Plant.remove_label(edit self, product: Id) {
  claim identical(@items, old @items) and @has_other_labels_of(old self, product)
  claim not @labels.has(product)

  @labels.retain((id, _) => id != product)
}

// The items that a recipe or a fryer may have. Nothing can be part of itself, however indirectly.
pub fn Plant.possible_members(self, holder: Id) -> List<Id> {
  kind = @kind(holder) else return []
  ruled_out = @with_all_holders(holder)
  @items.keys().filter(id => kind_may_hold(kind, @items[id].kind()) and not ruled_out.has(id))
}

fn Plant.with_all_holders(self, id: Id) -> Set<Id> {
  var found = Set.of([id])
  var waiting: List<Id> = [id]
  while waiting.pop() is some(member) {
    for holder in @holders(member) {
      if found.has(holder) { continue }
      found.add(holder)
      waiting.push(holder)
    }
  }

  found
}
