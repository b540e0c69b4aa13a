// Orders the keyed lists that a submission declares. Each field gets a rank, which follows from its
// position unless it's an item that has to move, and then the table is sorted by rank.

part of ownership

// A declared item. `position` is where the table has it, and `list` is where it has its list.
data Item { list: Size, position: Size, standing: Standing }

// Whether another writer owns an item too, once the declaration is accepted.
type Standing = joint | own

// Returns this table, which has just accepted the declaration, with the writer's items in order.
fn Table.reordered(take self, writer: Str, declaration: Declaration) -> Table {
  ranks = field_ranks(@fields.size, @declared_items(writer, declaration))
  if ranks.is_sorted() { self } else { @sorted_by(ranks) }
}

// Returns the items of all the declaration's keyed lists, in their declared order.
fn Table.declared_items(self, writer: Str, declaration: Declaration) -> List<Item> {
  var items = List<Item>()
  for path, _ in declaration.values {
    if path.last() is some(:item(_)) { items.push(@item_at(path, writer)) }
  }

  items
}

fn Table.item_at(self, path: [Step], writer: Str) -> Item {
  list = @fields.position(path[..path.size - 1]) else panic("a declared list is missing")
  position = @fields.position(path) else panic("a declared item is missing")
  is_joint = @fields.value_at(position).owners.any(owner => owner != writer)
  Item { list, position, standing: if is_joint { :joint } else { :own } }
}

// Returns the rank of the field at each position of a table.
fn field_ranks(field_count: Size, items: [Item]) -> List<Int> {
  var ranks = List.filled_by(field_count, position => Int(position))
  for _, list in items.group_by(item => item.list) {
    for at, rank in traded_ranks(list) { ranks[list[at].position] = rank }
  }

  ranks
}

// Returns the ranks of one list's items, once the writer's own have traded places.
fn traded_ranks(items: [Item]) -> List<Int> {
  places = items.filter(item => item.standing == :own).map(item => item.position).sorted()
  var ranks = List<Int>(), taken = 0
  for item in items {
    if item.standing == :own {
      ranks.push(places[taken])
      taken += 1
    } else {
      ranks.push(item.position)
    }
  }

  ranks
}

// Fields of the same rank keep their order.
fn Table.sorted_by(self, ranks: [Int]) -> Table {
  var fields = Map<FieldPath, Field>()
  for position in ranks.sorted_indexes((a, b) => a < b) {
    fields[@fields.key_at(position)] = @fields.value_at(position)
  }

  Table { fields }
}
