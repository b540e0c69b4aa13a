// Orders the keyed lists that a submission declares. Each field gets a rank, which follows from its
// position unless it's an item that has to move, and then the table is sorted by rank.

part of ownership

// A declared item. `position` is where the table has it, and `list` is where it has its list.
data Item { list: Size, position: Size, standing: Standing }

// An item that was in the record already is `joint` if another writer still owns it once the
// declaration is accepted, and is otherwise the writer's `own`.
type Standing = joint | own | new

// Returns this table, which `earlier` became by accepting the declaration, with the writer's items
// in order.
fn Table.reordered(take self, earlier: Table, writer: Str, declaration: Declaration) -> Table {
  ranks = field_ranks(@fields.size, @declared_items(earlier, writer, declaration))
  if ranks.is_sorted() { self } else { @sorted_by(ranks) }
}

// Returns the items of all the declaration's keyed lists, in their declared order.
fn Table.declared_items(self, earlier: Table, writer: Str, declaration: Declaration) -> List<Item> {
  var items = List<Item>()
  for path, _ in declaration.values {
    if path.last() is some(:item(_)) { items.push(@item_at(path, earlier, writer)) }
  }

  items
}

fn Table.item_at(self, path: [Step], earlier: Table, writer: Str) -> Item {
  list = @fields.position(path[..path.size - 1]) else panic("a declared list is missing")
  position = @fields.position(path) else panic("a declared item is missing")
  is_joint = @fields.value_at(position).owners.any(owner => owner != writer)
  standing: Standing = if is_joint {
    :joint
  } else if earlier.fields.has(path) {
    :own
  } else {
    :new
  }

  Item { list, position, standing }
}

// This leaves a rank free on each side of a position, for the new items that go next to it.
fn rank_at(position: Size) -> Int { 2 * position }

// Returns the rank of the field at each position of a table.
fn field_ranks(field_count: Size, items: [Item]) -> List<Int> {
  var ranks = List.filled_by(field_count, position => rank_at(position))
  for _, list in items.group_by(item => item.list) {
    for at, rank in item_ranks(list) { ranks[list[at].position] = rank }
  }

  ranks
}

// Returns the ranks of one list's items. New items may get the same rank, since the table has those
// in their declared order already.
fn item_ranks(items: [Item]) -> List<Int> {
  var ranks = traded_ranks(items)
  move_new_ahead(edit ranks, items)
  keep_new_behind_own(edit ranks, items)
  ranks
}

// Returns the items' ranks once the writer's own have traded places.
fn traded_ranks(items: [Item]) -> List<Int> {
  places = items.filter(item => item.standing == :own).map(item => item.position).sorted()
  var ranks = List<Int>(), taken = 0
  for item in items {
    if item.standing == :own {
      ranks.push(rank_at(places[taken]))
      taken += 1
    } else {
      ranks.push(rank_at(item.position))
    }
  }

  ranks
}

// Moves each new item up from the end, to just ahead of the next one that's declared. If that one
// is joint, it may have to go further, to stay ahead of the writer's later items.
fn move_new_ahead(edit ranks: [Int], items: [Item]) {
  var ahead_of_next = Int.max_value(), ceiling = Int.max_value()
  for at, item in reverse items {
    if item.standing == :new { ranks[at] = min(ranks[at], min(ahead_of_next, ceiling)) }
    ahead_of_next = if item.standing == :new { ranks[at] } else { ranks[at] - 1 }
    if item.standing != :joint { ceiling = ahead_of_next }
  }
}

// Moves each new item back behind any of the writer's own that are declared before it. Otherwise
// the same declaration would make them trade places next time.
fn keep_new_behind_own(edit ranks: [Int], items: [Item]) {
  var floor = Int.min_value()
  for at, item in items {
    match item.standing {
      :joint => {}
      :own => floor = ranks[at] + 1
      :new => ranks[at] = max(ranks[at], floor)
    }
  }
}

// Fields of the same rank keep their order. They're moved, since copies would raise a submission's
// peak memory by a third.
fn Table.sorted_by(take self, ranks: [Int]) -> Table {
  var entries = (take @fields).into_list(), fields = Map<FieldPath, Field>()
  fields.reserve(entries.size)
  for position in ranks.sorted_indexes((a, b) => a < b) {
    (path, field) = replace(edit entries[position], ([], Field { value: :object, owners: Set() }))
    fields.put(path, field)
  }

  Table { fields }
}
