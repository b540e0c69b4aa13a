// Orders the keyed lists that a submission declares. A field's position is its index in the table,
// and its target is the position that it should be at or next to. That's where it is already,
// unless it's an item that has to move. The table is then sorted by target.

part of ownership

// A declared item. `list` is the path of its list, and `position` is where the table has the item.
data Item { list: [Step], position: Size, standing: Standing }

// An item that was in the record already is `shared` if another writer still owns it once the
// declaration is accepted, and is otherwise the writer's `own`.
type Standing = shared | own | new

// What a field is sorted by: its target, and then, for a declared item, its index in the declared
// list. An item that has to go next to another gets the same target, and that index breaks the tie.
type Rank = (Int, Int)

// Returns this table, which `earlier` became by accepting the declaration, with the writer's items
// in order.
fn Table.reordered(take self, earlier: Table, writer: Str, declaration: Declaration) -> Table {
  proved require @has_all_of(declaration), @is_ready_to_order(earlier, declaration)
  claim never panics
  claim result.has_fields_of(old self)
  claim result.needs_no_reordering(writer, declaration)
  claim result.moves_only_own_items(old self, writer)
  claim if (old self).needs_no_reordering(writer, declaration) and earlier.has_all_of(declaration) {
    result.is_same_as(old self)
  }

  spec before = self
  items = @declared_items(earlier, writer, declaration)
  proof items_are_distinct_with_new_behind(self, items, earlier, writer, declaration)
  ranks = field_ranks(@fields.size, items)
  sorted = @sorted_by(ranks)
  proof own_items_are_ordered(before, sorted, ranks, items, earlier, writer, declaration)
  proof only_own_items_move(before, sorted, ranks, items, earlier, writer, declaration)
  proof all_items_are_ordered(before, sorted, ranks, items, earlier, writer, declaration)
  proof items_are_settled(before, items, earlier, writer, declaration)
  sorted
}

// Returns the items of all the declaration's keyed lists, in their declared order.
fn Table.declared_items(self, earlier: Table, writer: Str, declaration: Declaration) -> List<Item> {
  from declaration

  proved require @has_all_of(declaration)
  claim never panics
  claim @has_items(result, earlier, writer, declaration)

  var items = List<Item>()
  spec var done = 0
  for path, _ in declaration.values {
    invariant done == declaration.values.size - _rest.size()

    // There's an Item for each item among the paths so far.
    invariant @describes_all(items, item_paths(declaration.values.keys()[..done]), earlier, writer)

    if path.last() is some(:item(_)) { items.push(@item_at(path, earlier, writer)) }
    spec done += 1
  }

  items
}

fn Table.item_at(self, path: [Step], earlier: Table, writer: Str) -> Item {
  from path

  proved require @fields.has(path), path.last() is some(:item(_))
  claim never panics
  claim @describes(result, path, earlier, writer)

  position = @fields.position(path) else panic("a declared item is missing")
  is_shared = @fields.value_at(position).owners.any(owner => owner != writer)
  standing: Standing = if is_shared {
    :shared
  } else if earlier.fields.has(path) {
    :own
  } else {
    :new
  }

  Item { list: path[..path.size - 1], position, standing }
}

// Returns the rank of the field at each position of a table.
fn field_ranks(field_count: Size, items: [Item]) -> List<Rank> {
  proved require are_distinct_with_new_behind(items),
    every item in items { item.position < field_count }
  claim never panics
  claim result.size == field_count
  claim are_ranked_as_declared(result, items) and leaves_other_ranks(result, items)
  claim if are_all_lists_settled(items) {
    every position, rank in result { rank.0 == position }
  }

  var ranks: List<Rank> = List.filled_by(field_count, position => (position, 0))
  lists = items.group_by(item => item.list)
  for id, list in lists {
    invariant ranks.size == field_count and leaves_other_ranks(ranks, items)
    invariant if are_all_lists_settled(items) {
      every position, rank in ranks { rank.0 == position }
    }

    invariant every j in 0..items.size {
      every i in 0..j {
        if must_be_as_declared(items, items[i], items[j]) and not _rest.has(items[i].list) {
          goes_before(ranks, items[i].position, items[j].position)
        }
      }
    }

    prove list == items.filter(item => item.list == id)
    proof one_list_of(items, id, list)
    rank_list(edit ranks, list)
  }

  ranks
}

// Gives one list's items their ranks, among those of all the table's fields.
fn rank_list(edit ranks: [Rank], items: [Item]) {
  proved require are_distinct_with_new_behind(items),
    every item in items { item.position < ranks.size }
  proved require every a in items {
    every b in items { a.list == b.list }
  }

  claim never panics
  claim are_ranked_as_declared(ranks, items)
  claim every item in items {
    if item.standing == :shared or are_all_lists_settled(items) {
      ranks[item.position].0 == item.position
    }
  }

  claim every position, rank in ranks {
    rank == (old ranks)[position] or any item in items { item.position == position }
  }

  targets = item_targets(items)
  for at, item in items {
    invariant every done in 0..at { ranks[items[done].position] == (targets[done], done) }

    ranks[item.position] = (targets[at], at)
  }
}

// Returns the targets of one list's items, by the three steps that README.md gives.
fn item_targets(items: [Item]) -> List<Int> {
  proved require are_distinct_with_new_behind(items)
  claim never panics
  claim result.size == items.size
  claim every at, item in items {
    if item.standing == :shared or is_settled_list(items) { result[at] == item.position }
  }

  claim unshared_targets_rise_from(result, items, 0)
  claim if is_in_table_order(items, :shared) { all_targets_rise_from(result, 0) }

  var targets = traded_targets(items)
  if positions_of(:shared, items).is_sorted() { pass_shared_items(edit targets, items) }
  move_new_items_up(edit targets, items)
  targets
}

fn positions_of(standing: Standing, items: [Item]) -> List<Size> {
  items.filter(item => item.standing == standing).map(item => item.position)
}

// Returns the items' targets once the writer's own have traded positions.
fn traded_targets(items: [Item]) -> List<Int> {
  proved require are_distinct_with_new_behind(items)
  claim never panics
  claim result.size == items.size and own_targets_rise(result, items)
  claim every at, item in items {
    if item.standing != :own or is_in_table_order(items, :own) { result[at] == item.position }
  }

  positions = positions_of(:own, items).sorted()
  var targets = List<Int>(), taken = 0
  proof positions_rise(items, positions)
  for at, item in items {
    invariant targets.size == at and taken == own_count(items, at)
    invariant every done in 0..at {
      if items[done].standing == :own {
        own_count(items, done) < taken
          and positions.get(own_count(items, done)) is some(position)
          and targets[done] == position
      } else {
        targets[done] == items[done].position
      }
    }

    if item.standing == :own {
      targets.push(positions[taken])
      taken += 1
    } else {
      targets.push(item.position)
    }
  }

  targets
}

// Moves each of the writer's own items that's on the wrong side of a shared one to just past it.
fn pass_shared_items(edit targets: [Int], items: [Item]) {
  proved require are_distinct_with_new_behind(items),
    is_in_table_order(items, :shared),
    own_targets_rise(targets, items)
  proved require every at, item in items { item.standing == :own or targets[at] == item.position }
  claim never panics
  claim moves_only(:own, targets, old targets, items) and old_targets_rise(targets, items)
  claim if all_targets_rise_from(old targets, 0) { targets == old targets }

  // The first pass puts each behind the shared item that's declared before it.
  var floor = Int.min_value()
  for at, item in items {
    invariant are_raised_until(at, floor, targets, old targets, items)

    if item.standing == :shared { floor = item.position }
    if item.standing == :own { targets[at] = max(targets[at], floor) }
  }

  // The second puts each ahead of the one that's declared after it.
  spec raised = targets
  var ceiling = Int.max_value()
  for at, item in reverse items {
    invariant are_lowered_from(at, ceiling, targets, raised, items)

    if item.standing == :shared { ceiling = item.position }
    if item.standing == :own { targets[at] = min(targets[at], ceiling) }
  }
}

// Moves each new item up from the end, to just ahead of the next one that's declared, or as near as
// it can while the writer's items stay in order. If they didn't, submitting again would move them.
fn move_new_items_up(edit targets: [Int], items: [Item]) {
  proved require own_targets_rise(targets, items)
  claim never panics
  claim moves_only(:new, targets, old targets, items)
    and unshared_targets_rise_from(targets, items, 0)
  claim if old_targets_rise(old targets, items) { all_targets_rise_from(targets, 0) }

  floors = floors_of(targets, items)
  var next = Int.max_value(), ceiling = Int.max_value()
  for at, item in reverse items {
    // The later items are in order, and there's room below the ceiling for the earlier ones.
    invariant moves_only(:new, targets, old targets, items)
      and unshared_targets_rise_from(targets, items, at)
    invariant every later in at..items.size {
      items[later].standing == :shared or ceiling <= targets[later]
    }

    invariant every earlier in 0..at {
      floors[earlier] <= ceiling
        and if items[earlier].standing == :own { targets[earlier] <= ceiling }
    }

    // If the old items are all in order, nothing keeps a new one from the next.
    invariant if old_targets_rise(old targets, items) {
      all_targets_rise_from(targets, at)
        and next <= ceiling
        and (every later in at..items.size { next <= targets[later] })
        and every earlier in 0..at {
          floors[earlier] <= next and (items[earlier].standing == :new or targets[earlier] <= next)
        }
    }

    if item.standing == :new {
      targets[at] = min(targets[at], next).clamp(floors[at], ceiling)
    }

    next = targets[at]
    if item.standing != :shared { ceiling = next }
  }
}

// Returns, for each item, the target of the last of the writer's own that's declared before it.
fn floors_of(targets: [Int], items: [Item]) -> List<Int> {
  proved require own_targets_rise(targets, items)
  claim never panics
  claim result.size == items.size and are_floors(result, targets, items)
  claim if old_targets_rise(targets, items) {
    every at, item in items { item.standing == :new or result[at] <= targets[at] }
  }

  var floors = List<Int>(), floor = Int.min_value()
  for at, item in items {
    invariant every later in at..items.size {
      if items[later].standing == :own
          or (items[later].standing == :shared and old_targets_rise(targets, items)) {
        floor <= targets[later]
      }
    }

    floors.push(floor)
    if item.standing == :own { floor = targets[at] }
  }

  floors
}

// The fields are moved, since copies would raise a submission's peak memory by a third.
fn Table.sorted_by(take self, ranks: [Rank]) -> Table {
  proved require ranks.size == @fields.size
  claim never panics
  claim result.has_fields_of(old self) and result.is_ranked(old self, ranks)
  claim if ranks.is_sorted() { result.is_same_as(old self) }

  if ranks.is_sorted() { return self }

  spec before = self
  var entries = (take @fields).into_list(), fields = Map<FieldPath, Field>()
  fields.reserve(entries.size)
  order = ranks.sorted_indexes((a, b) => a < b)
  for at, position in order {
    invariant entries.size == order.size and fields.size == at
    invariant every done in 0..at {
      fields.key_at(done) == before.fields.key_at(order[done])
        and identical(fields.value_at(done), before.fields.value_at(order[done]))
    }

    invariant every later in at..order.size {
      entries[order[later]].0 == before.fields.key_at(order[later])
        and identical(entries[order[later]].1, before.fields.value_at(order[later]))
    }

    (path, field) = replace(edit entries[position], ([], Field { value: :object, owners: Set() }))
    fields.put(path, field)
  }

  proof same_fields(before.fields, fields, order)
  Table { fields }
}

// The claims on order are written in terms of these definitions, which are of two kinds.
//
// What comes out as declared:
// - `has_own_items_as_declared` holds of every list. `has_unshared_lists_as_declared` is what it
//   comes to in a list that has no other writer.
// - `has_lists_as_declared_if_shared_are` says more of a list whose shared items are in their
//   declared order. `has_lists_as_declared_if_shared_were` is the same rule as a writer would put
//   it, by the order that they had before. The two agree because shared items never move.
// - `needs_no_reordering` is the first of each pair, which look at one table alone. A submission
//   leaves it true, and moves nothing if it's true already. So repeating one changes nothing.
//
// What keeps its earlier order:
// - `keeps_order_except_own_items` covers everything else. `keeps_order_of_others_fields` is the
//   part of it that other writers rely on.

// Whether, in each keyed list, the items that `writer` alone owns are in their declared order.
pub spec fn Table.has_own_items_as_declared(self, writer: Str, declaration: Declaration) -> Bool {
  every_pair(declaration.values.keys(), (a, b) => @precedes_if_own(a, b, writer))
}

// Whether each declared keyed list that has no other owner has just the declared items, in order.
pub spec fn Table.has_unshared_lists_as_declared(
  self,
  writer: Str,
  declaration: Declaration,
) -> Bool {
  every list, value in declaration.values {
    if list.size > 0 and value == :keyed_list and not @has_other_owner(list, writer) {
      contents_of(list, @fields.keys()) == contents_of(list, declaration.values.keys())
    }
  }
}

// Whether each keyed list has all of its declared items in their declared order, if it has the
// shared ones among them in that order.
pub spec fn Table.has_lists_as_declared_if_shared_are(
  self,
  writer: Str,
  declaration: Declaration,
) -> Bool {
  every list: FieldPath {
    if @has_shared_items_as_declared(list, writer, declaration) {
      @has_all_items_as_declared(list, declaration)
    }
  }
}

// Whether each has them in that order if `earlier` had the shared ones in it.
pub spec fn Table.has_lists_as_declared_if_shared_were(
  self,
  earlier: Table,
  writer: Str,
  declaration: Declaration,
) -> Bool {
  every list: FieldPath {
    if every_pair(declaration.values.keys(), (a, b) => {
      if @are_shared_items_of(list, a, b, writer) { earlier.precedes(a, b) }
    }) {
      @has_all_items_as_declared(list, declaration)
    }
  }
}

// Whether the items are in their declared order, as far as `writer` has a say in that.
pub spec fn Table.needs_no_reordering(self, writer: Str, declaration: Declaration) -> Bool {
  @has_own_items_as_declared(writer, declaration)
    and @has_lists_as_declared_if_shared_are(writer, declaration)
}

// Whether the fields that stayed are in their earlier order, followed by the new ones as declared,
// apart from the items that `writer` alone owns.
pub spec fn Table.keeps_order_except_own_items(
  self,
  earlier: Table,
  writer: Str,
  declaration: Declaration,
) -> Bool {
  every_pair(
    earlier.kept_then_new(writer, declaration),
    (a, b) => @is_own_item(a, writer) or @is_own_item(b, writer) or @precedes(a, b),
  )
}

// Whether the fields that other writers still own are in their earlier order.
pub spec fn Table.keeps_order_of_others_fields(self, earlier: Table, writer: Str) -> Bool {
  every_pair(
    earlier.fields.keys().filter(path => @has_other_owner(path, writer)),
    (a, b) => @precedes(a, b),
  )
}

// Those are built from these.

pub spec fn Table.precedes(self, first: [Step], second: [Step]) -> Bool {
  @fields.position(first) is some(a) and @fields.position(second) is some(b) and a < b
}

// Whether this is an item of a keyed list, and nobody but `writer` owns it.
pub spec fn Table.is_own_item(self, path: [Step], writer: Str) -> Bool {
  path.last() is some(:item(_)) and not @has_other_owner(path, writer)
}

pub spec fn Table.precedes_if_own(self, a: [Step], b: [Step], writer: Str) -> Bool {
  if @is_own_item(a, writer) and @is_own_item(b, writer) and a[..a.size - 1] == b[..b.size - 1] {
    @precedes(a, b)
  }
}

pub spec fn Table.has_shared_items_as_declared(
  self,
  list: [Step],
  writer: Str,
  declaration: Declaration,
) -> Bool {
  every_pair(declaration.values.keys(), (a, b) => {
    if @are_shared_items_of(list, a, b, writer) { @precedes(a, b) }
  })
}

pub spec fn Table.has_all_items_as_declared(self, list: [Step], declaration: Declaration) -> Bool {
  every_pair(declaration.values.keys(), (a, b) => not are_items_of(list, a, b) or @precedes(a, b))
}

pub spec fn Table.are_shared_items_of(
  self,
  list: [Step],
  a: [Step],
  b: [Step],
  writer: Str,
) -> Bool {
  are_items_of(list, a, b) and @has_other_owner(a, writer) and @has_other_owner(b, writer)
}

pub spec fn are_items_of(list: [Step], a: [Step], b: [Step]) -> Bool {
  a.last() is some(:item(_))
    and a[..a.size - 1] == list
    and b.last() is some(:item(_))
    and b[..b.size - 1] == list
}

pub spec fn contents_of(list: [Step], paths: [FieldPath]) -> [FieldPath] {
  paths.filter(path => is_directly_in(list, path))
}

pub spec fn is_directly_in(list: [Step], path: [Step]) -> Bool {
  path.size == list.size + 1 and path[..list.size] == list
}

// Whether this holds of each element and each later one.
pub spec fn every_pair<T: Exact>(list: [T], holds: fn(T, T) -> Bool) -> Bool {
  every j in 0..list.size {
    every i in 0..j { holds(list[i], list[j]) }
  }
}
