// Rebuilds a table from a record and the ownership that was saved with it.

import json
import ./fields { FieldPath, Step, spell_path }
import ./keys { KeyedList, keyed_list_at }
import ./ownership { Field, Table, Unsound }
import ./reading { read_declaration }

pub data Mismatch { path: Text, problem: Problem }

pub table Problem     | description: Str {
  no_owner            | "has no owner"
  unnamed_owner       | "has an owner whose name is empty"
  not_in_record       | "isn't a field of the record"
  container_not_owned | "has an owner who doesn't own everything around it"
  key_not_owned       | "has an owner who doesn't own its key"
}

pub Mismatch is Shown {
  fn text(self) -> Text { "{@path} {@problem.description}" }
}

pub fn restore_table(
  record: Str,
  ownership: Map<Text, List<Text>>,
  keyed_lists: [KeyedList],
) -> Table fails Mismatch | json.Error {
  var fields = Map<FieldPath, Field>(), paths = Set<Text>()
  for path, value in read_declaration(record, keyed_lists).values {
    spelled = spell_path(path)
    owners = ownership.get(spelled) else fail mismatch(path, :no_owner)
    if owners.has("") { fail mismatch(path, :unnamed_owner) }
    fields[path] = Field { value, owners: Set.of(owners) }
    paths.add(spelled)
  }

  for path, _ in ownership {
    if not paths.has(path) { fail Mismatch { path, problem: :not_in_record } }
  }

  table = Table.of(fields) catch Unsound(unsound) {
    fail match unsound {
      :unowned(path) => mismatch(path, :no_owner)
      :not_enclosed(path) => mismatch(path, :container_not_owned)
    }
  }

  check_keys(table, keyed_lists)
  table
}

// If an item's owner didn't own its key, the key could be removed and the item left behind.
fn check_keys(table: Table, keyed_lists: [KeyedList]) fails Mismatch {
  for path, item in table.fields {
    if path.last() is not some(:item(_)) { continue }
    list = keyed_list_at(keyed_lists, path) else panic("an item isn't in a keyed list")
    for name in list.key {
      key = table.fields[copy path + [Step.member(name)]]
      if not key.owners.has_all(item.owners) { fail mismatch(path, :key_not_owned) }
    }
  }
}

fn mismatch(path: [Step], problem: Problem) -> Mismatch {
  Mismatch { path: spell_path(path), problem }
}
