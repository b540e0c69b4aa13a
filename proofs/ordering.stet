// What the proofs in ordering.stet need, and a reader of the package's claims doesn't.

part of ownership

// These are about the targets of one list's items.

spec fn is_in_table_order(items: [Item], standing: Standing) -> Bool {
  every j in 0..items.size {
    every i in 0..j {
      if items[i].standing == standing and items[j].standing == standing {
        items[i].position < items[j].position
      }
    }
  }
}

// Whether each item has its own position, and a new one's is behind all that are declared earlier.
spec fn are_distinct_with_new_behind(items: [Item]) -> Bool {
  items.all_distinct(item => item.position)
    and every_pair(items, (a, b) => b.standing != :new or a.position < b.position)
}

// Whether none of one list's items has to move.
spec fn is_settled_list(items: [Item]) -> Bool {
  (every item in items { item.standing != :new })
    and is_in_table_order(items, :own)
    and if is_in_table_order(items, :shared) {
      every_pair(items, (a, b) => a.position < b.position)
    }
}

// Targets that rise may be equal, since the declared order breaks a tie.
spec fn own_targets_rise(targets: [Int], items: [Item]) -> Bool {
  targets.size == items.size and every j in 0..items.size {
    every i in 0..j {
      if items[i].standing == :own and items[j].standing == :own { targets[i] <= targets[j] }
    }
  }
}

spec fn all_targets_rise_from(targets: [Int], start: Int) -> Bool {
  every j in 0..targets.size {
    every i in 0..j { i < start or targets[i] <= targets[j] }
  }
}

// Whether the old items have rising targets, and each new one is behind the earlier shared ones.
spec fn old_targets_rise(targets: [Int], items: [Item]) -> Bool {
  targets.size == items.size and every j in 0..items.size {
    every i in 0..j {
      if items[i].standing == :shared or (items[i].standing == :own and items[j].standing != :new) {
        targets[i] <= targets[j]
      }
    }
  }
}

spec fn moves_only(standing: Standing, targets: [Int], before: [Int], items: [Item]) -> Bool {
  targets.size == items.size
    and before.size == items.size
    and every at, item in items { item.standing == standing or targets[at] == before[at] }
}

// Whether the writer's own items before `end` are behind the earlier old ones, and none was moved
// further than `floor`.
spec fn are_raised_until(
  end: Int,
  floor: Int,
  targets: [Int],
  before: [Int],
  items: [Item],
) -> Bool {
  0 <= end <= items.size
    and moves_only(:own, targets, before, items)
    and (every later in end..items.size {
      targets[later] == before[later]
        and if items[later].standing == :shared or all_targets_rise_from(before, 0) {
          floor <= targets[later]
        }
    })
    and (every done in 0..end {
      (if items[done].standing == :shared { targets[done] <= floor })
        and before[done] <= targets[done] <= max(before[done], floor)
    })
    and every j in 0..end {
      every i in 0..j {
        if items[i].standing != :new and items[j].standing == :own { targets[i] <= targets[j] }
      }
    }
}

// Whether those from `start` on are also ahead of the later old ones, and none was moved further
// than `ceiling`.
spec fn are_lowered_from(
  start: Int,
  ceiling: Int,
  targets: [Int],
  before: [Int],
  items: [Item],
) -> Bool {
  0 <= start <= items.size
    and moves_only(:own, targets, before, items)
    and (every earlier in 0..start {
      targets[earlier] == before[earlier]
        and if items[earlier].standing == :shared or all_targets_rise_from(before, 0) {
          targets[earlier] <= ceiling
        }
    })
    and (every done in start..items.size {
      (if items[done].standing == :shared { ceiling <= targets[done] })
        and min(before[done], ceiling) <= targets[done] <= before[done]
    })
    and every j in start..items.size {
      every i in 0..j {
        if items[j].standing != :new
            and (items[i].standing == :shared or (items[i].standing == :own and i >= start)) {
          targets[i] <= targets[j]
        }
      }
    }
}

// Whether the writer's own and new items from `start` on have rising targets.
spec fn unshared_targets_rise_from(targets: [Int], items: [Item], start: Int) -> Bool {
  targets.size == items.size and every j in 0..items.size {
    every i in 0..j {
      if i >= start and items[i].standing != :shared and items[j].standing != :shared {
        targets[i] <= targets[j]
      }
    }
  }
}

// Whether the floors never fall, and each of the writer's own items is between its and the next.
spec fn are_floors(floors: [Int], targets: [Int], items: [Item]) -> Bool {
  floors.size <= items.size and targets.size == items.size and every j in 0..floors.size {
    (if items[j].standing == :own { floors[j] <= targets[j] }) and every i in 0..j {
      floors[i] <= floors[j] and if items[i].standing == :own { targets[i] <= floors[j] }
    }
  }
}

spec fn own_count(items: [Item], end: Int) -> Int {
  if 0 <= end <= items.size { items[..end].count(item => item.standing == :own) } else { 0 }
}

proof fn positions_rise(items: [Item], positions: [Size]) {
  spec own = items.filter(item => item.standing == :own)

  require are_distinct_with_new_behind(items),
    is_permutation(positions, own.map(item => item.position))
  require positions.sorted((a, b) => a < b)

  claim positions.strictly_sorted((a, b) => a < b)
  claim every at, item in items {
    item.standing != :own or own_count(items, at) < positions.size
  }

  claim if is_in_table_order(items, :own) {
    every at, item in items {
      if item.standing == :own { positions.get(own_count(items, at)) == item.position }
    }
  }

  index_in_filter(items, item => item.standing == :own)
  if is_in_table_order(items, :own) {
    permutation_sorted(positions, own.map(item => item.position), (a, b) => a < b)
  }
}

// These are about the ranks of all a table's fields.

spec fn has_shared_in_order(items: [Item], list: [Step]) -> Bool {
  every_pair(items, (a, b) => {
    if a.list == list and b.list == list and a.standing == :shared and b.standing == :shared {
      a.position < b.position
    }
  })
}

// Whether these two of the items have to be in their declared order.
spec fn must_be_as_declared(items: [Item], a: Item, b: Item) -> Bool {
  a.list == b.list
    and ((a.standing != :shared and b.standing != :shared) or has_shared_in_order(items, a.list))
}

// Whether sorting puts the field at position `a` before the one at `b`.
spec fn goes_before(ranks: [Rank], a: Int, b: Int) -> Bool {
  0 <= a < ranks.size and 0 <= b < ranks.size and ranks[a] < ranks[b]
}

// Whether sorting gives their declared order to each two items that have to be in it.
spec fn are_ranked_as_declared(ranks: [Rank], items: [Item]) -> Bool {
  every j in 0..items.size {
    every i in 0..j {
      if must_be_as_declared(items, items[i], items[j]) {
        goes_before(ranks, items[i].position, items[j].position)
      }
    }
  }
}

spec fn leaves_other_ranks(ranks: [Rank], items: [Item]) -> Bool {
  every position, rank in ranks {
    rank.0 == position
      or any item in items { item.position == position and item.standing != :shared }
  }
}

// The same as `is_settled_list`, for the items of any number of lists together.
spec fn are_all_lists_settled(items: [Item]) -> Bool {
  every j in 0..items.size {
    items[j].standing != :new and every i in 0..j {
      if must_be_as_declared(items, items[i], items[j]) { items[i].position < items[j].position }
    }
  }
}

proof fn one_list_of(items: [Item], id: [Step], list: [Item]) {
  require are_distinct_with_new_behind(items), list == items.filter(item => item.list == id)
  claim are_distinct_with_new_behind(list)
  claim has_shared_in_order(list, id) == has_shared_in_order(items, id)
  claim if are_all_lists_settled(items) { are_all_lists_settled(list) }
  claim every item in list { item.list == id and items.has(item) }
  claim every j in 0..items.size {
    every i in 0..j {
      if items[i].list == id and items[j].list == id {
        any b in 0..list.size {
          any a in 0..b { list[a] == items[i] and list[b] == items[j] }
        }
      }
    }
  }
}

// These tie items and ranks to a table.

spec fn item_paths(paths: [FieldPath]) -> [FieldPath] {
  paths.filter(path => path.last() is some(:item(_)))
}

spec fn Table.describes(self, item: Item, path: [Step], earlier: Table, writer: Str) -> Bool {
  path.size > 0
    and path[..path.size - 1] == item.list
    and @fields.position(path) == item.position
    and (item.standing == :shared) == @has_other_owner(path, writer)
    and (item.standing == :shared or (item.standing == :own) == earlier.fields.has(path))
}

spec fn Table.describes_all(
  self,
  items: [Item],
  paths: [FieldPath],
  earlier: Table,
  writer: Str,
) -> Bool {
  items.size == paths.size
    and every at in 0..items.size { @describes(items[at], paths[at], earlier, writer) }
}

spec fn Table.has_items(
  self,
  items: [Item],
  earlier: Table,
  writer: Str,
  declaration: Declaration,
) -> Bool {
  @describes_all(items, item_paths(declaration.values.keys()), earlier, writer)
}

spec fn Table.has_all_of(self, declaration: Declaration) -> Bool {
  every path, _ in declaration.values { @fields.has(path) }
}

// Whether each field that `earlier` lacks is behind all those that are declared before it.
spec fn Table.is_ready_to_order(self, earlier: Table, declaration: Declaration) -> Bool {
  every_pair(declaration.values.keys(), (a, b) => earlier.fields.has(b) or @precedes(a, b))
}

spec fn Table.has_fields_of(self, other: Table) -> Bool {
  @fields.size == other.fields.size
    and every path: FieldPath { identical(@fields.get(path), other.fields.get(path)) }
}

spec fn Table.is_ranked(self, before: Table, ranks: [Rank]) -> Bool {
  every a in 0..before.fields.size {
    every b in 0..before.fields.size {
      if goes_before(ranks, a, b) { @precedes(before.fields.key_at(a), before.fields.key_at(b)) }
    }
  }
}

spec fn Table.moves_only_own_items(self, before: Table, writer: Str) -> Bool {
  every_pair(
    before.fields.keys(),
    (a, b) => @is_own_item(a, writer) or @is_own_item(b, writer) or @precedes(a, b),
  )
}

proof fn same_fields(before: Map<FieldPath, Field>, after: Map<FieldPath, Field>, order: [Int]) {
  require before.size == order.size, after.size == order.size
  require every position in 0..order.size { order.has(position) }
  require every at, position in order {
    0 <= position < before.size
      and after.key_at(at) == before.key_at(position)
      and identical(after.value_at(at), before.value_at(position))
  }

  claim every path: FieldPath { identical(after.get(path), before.get(path)) }

  prove every path: FieldPath { identical(after.get(path), before.get(path)) } by {
    if before.position(path) is some(position) { prove order.has(position) }
  }
}

proof fn ready_to_order(earlier: Table, merged: Table, writer: Str, declaration: Declaration) {
  require merged.fields.keys() == earlier.kept_then_new(writer, declaration)
  claim merged.is_ready_to_order(earlier, declaration)

  keys_are_in_order(merged)
}

proof fn same_order(table: Table, same: Table, writer: Str, declaration: Declaration) {
  require same.is_same_as(table)
  claim same.needs_no_reordering(writer, declaration)
    == table.needs_no_reordering(writer, declaration)

  prove every path: FieldPath {
    same.fields.position(path) == table.fields.position(path)
      and same.has_other_owner(path, writer) == table.has_other_owner(path, writer)
  }
}

proof fn keys_are_in_order(table: Table) {
  claim every_pair(table.fields.keys(), (a, b) => table.precedes(a, b))
}

proof fn items_are_distinct_with_new_behind(
  table: Table,
  items: [Item],
  earlier: Table,
  writer: Str,
  declaration: Declaration,
) {
  require table.has_items(items, earlier, writer, declaration),
    table.is_ready_to_order(earlier, declaration)
  claim are_distinct_with_new_behind(items)
    and every item in items { item.position < table.fields.size }

  pairs_of_filter(
    declaration.values.keys(),
    path => path.last() is some(:item(_)),
    (a, b) => a != b and (earlier.fields.has(b) or table.precedes(a, b)),
  )
}

proof fn shared_order_agrees_with_table(
  table: Table,
  items: [Item],
  list: [Step],
  earlier: Table,
  writer: Str,
  declaration: Declaration,
) {
  require table.has_items(items, earlier, writer, declaration)
  claim has_shared_in_order(items, list)
    == table.has_shared_items_as_declared(list, writer, declaration)
}

proof fn items_are_settled(
  table: Table,
  items: [Item],
  earlier: Table,
  writer: Str,
  declaration: Declaration,
) {
  require table.has_items(items, earlier, writer, declaration)
  claim if table.needs_no_reordering(writer, declaration) and earlier.has_all_of(declaration) {
    are_all_lists_settled(items)
  }

  pairs_of_filter(
    declaration.values.keys(),
    path => path.last() is some(:item(_)),
    (a, b) => table.precedes_if_own(a, b, writer),
  )
  prove every item in items {
    if table.needs_no_reordering(writer, declaration) and has_shared_in_order(items, item.list) {
      every_pair(
        items,
        (a, b) => a.list != item.list or b.list != item.list or a.position < b.position,
      )
    }
  } by {
    shared_order_agrees_with_table(table, items, item.list, earlier, writer, declaration)
    pairs_of_filter(
      declaration.values.keys(),
      path => path.last() is some(:item(_)),
      (a, b) => not are_items_of(item.list, a, b) or table.precedes(a, b),
    )
  }
}

proof fn own_items_are_ordered(
  before: Table,
  after: Table,
  ranks: [Rank],
  items: [Item],
  earlier: Table,
  writer: Str,
  declaration: Declaration,
) {
  require before.has_items(items, earlier, writer, declaration),
    are_ranked_as_declared(ranks, items)
  require after.has_fields_of(before), after.is_ranked(before, ranks)
  claim after.has_own_items_as_declared(writer, declaration)

  prove every_pair(
    item_paths(declaration.values.keys()),
    (a, b) => after.precedes_if_own(a, b, writer),
  )
}

proof fn shared_items_were_in_order(
  before: Table,
  after: Table,
  list: [Step],
  writer: Str,
  declaration: Declaration,
) {
  require after.has_fields_of(before), after.moves_only_own_items(before, writer)
  require after.has_shared_items_as_declared(list, writer, declaration)
  claim before.has_shared_items_as_declared(list, writer, declaration)

  prove every a: FieldPath {
    every b: FieldPath {
      if after.has_other_owner(a, writer)
          and after.has_other_owner(b, writer)
          and after.precedes(a, b) {
        before.precedes(a, b)
      }
    }
  }
}

proof fn all_items_are_ordered(
  before: Table,
  after: Table,
  ranks: [Rank],
  items: [Item],
  earlier: Table,
  writer: Str,
  declaration: Declaration,
) {
  require before.has_items(items, earlier, writer, declaration),
    are_ranked_as_declared(ranks, items)
  require after.has_fields_of(before), after.is_ranked(before, ranks)
  require after.moves_only_own_items(before, writer)
  claim after.has_lists_as_declared_if_shared_are(writer, declaration)

  prove every list: FieldPath {
    if after.has_shared_items_as_declared(list, writer, declaration) {
      after.has_all_items_as_declared(list, declaration)
    }
  } by {
    shared_items_were_in_order(before, after, list, writer, declaration)
    shared_order_agrees_with_table(before, items, list, earlier, writer, declaration)
    prove every_pair(
      item_paths(declaration.values.keys()),
      (a, b) => not are_items_of(list, a, b) or after.precedes(a, b),
    )
  }
}

proof fn only_own_items_move(
  before: Table,
  after: Table,
  ranks: [Rank],
  items: [Item],
  earlier: Table,
  writer: Str,
  declaration: Declaration,
) {
  require before.has_items(items, earlier, writer, declaration), leaves_other_ranks(ranks, items)
  require after.has_fields_of(before),
    after.is_ranked(before, ranks),
    ranks.size == before.fields.size
  claim after.moves_only_own_items(before, writer)
}

// These follow from what `Table.submit` claims.

pub proof fn unshared_lists_are_as_declared(table: Table, writer: Str, declaration: Declaration) {
  require table.follows(writer, declaration), table.has_own_items_as_declared(writer, declaration)
  claim table.has_unshared_lists_as_declared(writer, declaration)

  prove every list, value in declaration.values {
    if list.size > 0 and value == :keyed_list and not table.has_other_owner(list, writer) {
      contents_of(list, table.fields.keys()) == contents_of(list, declaration.values.keys())
    }
  } by {
    list_is_as_declared(table, list, writer, declaration)
  }
}

proof fn list_is_as_declared(table: Table, list: FieldPath, writer: Str, declaration: Declaration) {
  spec items = contents_of(list, table.fields.keys())
  spec declared = contents_of(list, declaration.values.keys())

  require table.follows(writer, declaration), table.has_own_items_as_declared(writer, declaration)
  require list.size > 0,
    table.value_at(list) == :keyed_list,
    not table.has_other_owner(list, writer)

  claim items == declared

  prove every path, _ in table.fields {
    if is_directly_in(list, path) {
      table.is_own_item(path, writer) and declaration.values.has(path)
    }
  }

  keys_are_in_order(table)
  pairs_of_filter(
    table.fields.keys(),
    path => is_directly_in(list, path),
    (a, b) => table.precedes(a, b),
  )
  prove every_pair(declared, (a, b) => table.precedes(a, b))
  prove every path in items { declared.has(path) }
  prove every path in declared { items.has(path) }
  same_members_sorted(items, declared, (a, b) => table.precedes(a, b))
}

pub proof fn others_keep_their_order(
  before: Table,
  after: Table,
  writer: Str,
  declaration: Declaration,
) {
  require after.keeps_order_except_own_items(before, writer, declaration)
  require after.takes_only_overwritten(before, writer, declaration)
  claim after.keeps_order_of_others_fields(before, writer)

  prove every path in before.fields.keys() {
    if after.has_other_owner(path, writer) { before.is_kept(path, writer, declaration) }
  }

  pairs_of_join(
    before.fields.keys().filter(path => before.is_kept(path, writer, declaration)),
    declaration.values.keys().filter(path => not before.fields.has(path)),
    (a, b) => after.is_own_item(a, writer) or after.is_own_item(b, writer) or after.precedes(a, b),
  )
  pairs_of_filter(
    before.fields.keys(),
    path => before.is_kept(path, writer, declaration),
    (a, b) => after.is_own_item(a, writer) or after.is_own_item(b, writer) or after.precedes(a, b),
  )
  pairs_of_filter(
    before.fields.keys(),
    path => after.has_other_owner(path, writer),
    (a, b) => after.precedes(a, b),
  )
}

proof fn shared_items_stay_in_order(
  before: Table,
  after: Table,
  writer: Str,
  declaration: Declaration,
) {
  require after.keeps_order_of_others_fields(before, writer),
    after.has_lists_as_declared_if_shared_are(writer, declaration)
  claim after.has_lists_as_declared_if_shared_were(before, writer, declaration)

  pairs_of_filter(
    before.fields.keys(),
    path => after.has_other_owner(path, writer),
    (a, b) => after.precedes(a, b),
  )
}

// These are about any list.

proof fn index_in_filter<T: Exact>(xs: [T], keep: fn(T) -> Bool) {
  claim every at, x in xs {
    if keep(x) {
      xs[..at].count(keep) < xs.filter(keep).size
        and identical(xs.filter(keep)[xs[..at].count(keep)], x)
    }
  }

  claim every j in 0..xs.size {
    every i in 0..j {
      if keep(xs[i]) { xs[..i].count(keep) < xs[..j].count(keep) }
    }
  }
}

proof fn pairs_of_filter<T: Exact>(xs: [T], keep: fn(T) -> Bool, holds: fn(T, T) -> Bool) {
  claim every_pair(xs.filter(keep), holds)
    == every_pair(xs, (a, b) => not keep(a) or not keep(b) or holds(a, b))

  if xs.size > 0 { pairs_of_filter(xs[..xs.size - 1], keep, holds) }
}

proof fn pairs_of_join<T: Exact>(xs: [T], ys: [T], holds: fn(T, T) -> Bool) {
  require every_pair(xs + ys, holds)
  claim every_pair(xs, holds) and every_pair(ys, holds)
}
