// Rebuilds a table from a record and the ownership that was saved with it.

part proofs/restoring

import json
import ./declaration { Declaration }
import ./fields { FieldPath, Step, path_spelling, spell_path }
import ./keys { keyed_list_at, list_for }
import ./listing { Ownership, is_owned_by, lists_owners }
import ./ownership { Field, Table, Unsound, is_sound }
import ./reading { read_with_margin }
import ./rules { Rules }

pub data Mismatch { path: Text, problem: Problem }

pub table Problem     | description: Str {
  no_owner            | "has no owner"
  unnamed_owner       | "has an owner whose name is empty"
  not_in_record       | "isn't a field of the record"
  container_not_owned | "has an owner who doesn't own everything around it"
  key_not_owned       | "has an owner who doesn't own its key"
}

pub Mismatch is Shown {
  fn text(self) -> Text { "{@path} {@problem.description}" }
}

pub fn restore_table(record: Str, ownership: Ownership, rules: Rules) -> Table
    fails Mismatch | json.Error {
  claim (fails json.Error { .. }) == (read_record(record, ownership, rules) fails)
  claim if succeeds {
    read_record(record, ownership, rules) returns declared
      and fits(result, declared, ownership, rules)
  }

  // It isn't refused if there's any table that it could have come from.
  claim if read_record(record, ownership, rules) returns declared {
    every table: Table {
      if fits(table, declared, ownership, rules) { succeeds }
    }
  }

  declared = read_record(record, ownership, rules)
  fields = pair_with_owners(declared, ownership)
  prove every source: Table {
    if fits(source, declared, ownership, rules) { is_sound(fields) }
  } by {
    sound_if_paired(source, fields, declared, ownership)
  }

  table = Table.of(fields) catch Unsound(unsound) {
    fail match unsound {
      :unowned(path) => mismatch(path, :no_owner)
      :not_enclosed(path) => mismatch(path, :container_not_owned)
    }
  }

  prove every source: Table {
    if fits(source, declared, ownership, rules) { owners_own_keys(table, rules) }
  } by {
    keys_owned_if_paired(source, table, declared, ownership, rules)
  }

  check_keys(table, rules)
  table
}

// A record that fits has just the paths that its ownership lists.
pub fn read_record(record: Str, ownership: Ownership, rules: Rules) -> Declaration
    fails json.Error {
  read_with_margin(record, rules, ownership.map((path, _) => path.size).sum())
}

// Gives each of a record's fields its owners.
fn pair_with_owners(record: Declaration, ownership: Ownership) -> Map<FieldPath, Field>
    fails Mismatch {
  claim if succeeds { is_pairing(result, record, ownership) }
  claim every table: Table {
    if is_pairing(table.fields, record, ownership) { succeeds }
  }

  var fields = Map<FieldPath, Field>(), paths = Set<Text>()
  for path, value in record.values {
    invariant every each: FieldPath {
      fields.get(each)?.value == if _rest.has(each) { none } else { record.values.get(each) }
    }

    invariant every each, field in fields {
      not field.owners.has("") and any spelled, owners in ownership {
        spelled == path_spelling(each) and is_owned_by(field, owners) and paths.has(spelled)
      }
    }

    invariant every spelled in paths {
      any each, _ in fields { spelled == path_spelling(each) }
    }

    spelled = spell_path(path)
    owners = ownership.get(spelled) else fail mismatch(path, :no_owner)
    if owners.has("") { fail mismatch(path, :unnamed_owner) }
    fields[path] = Field { value, owners: Set.of(owners) }
    paths.add(spelled)
  }

  for path, _ in ownership {
    if not paths.has(path) { fail Mismatch { path, problem: :not_in_record } }
  }

  fields
}

// If an item's owner didn't own its key, the key could be removed and the item left behind. An
// item that's owned whole has its key in its value.
fn check_keys(table: Table, rules: Rules) fails Mismatch {
  claim succeeds == owners_own_keys(table, rules)

  for path, item in table.fields {
    if path.last() is not some(:item(_)) or item.value is :whole(_) { continue }
    list = keyed_list_at(rules.keyed_lists, path) else panic("an item isn't in a keyed list")
    for name in list.key {
      key = table.fields[copy path + [Step.member(name)]]
      if not key.owners.has_all(item.owners) { fail mismatch(path, :key_not_owned) }
    }
  }
}

fn mismatch(path: [Step], problem: Problem) -> Mismatch {
  Mismatch { path: spell_path(path), problem }
}

// The claims are written in terms of these definitions.

// Whether the table has just the record's fields, with the owners that `ownership` lists, and each
// of those owners has a name and owns the keys of its items.
pub spec fn fits(table: Table, record: Declaration, ownership: Ownership, rules: Rules) -> Bool {
  is_pairing(table.fields, record, ownership) and owners_own_keys(table, rules)
}

pub spec fn is_pairing(
  fields: Map<FieldPath, Field>,
  record: Declaration,
  ownership: Ownership,
) -> Bool {
  (every path: FieldPath { fields.get(path)?.value == record.values.get(path) })
    and lists_owners(ownership, fields)
    and every _, field in fields { not field.owners.has("") }
}

pub spec fn owners_own_keys(table: Table, rules: Rules) -> Bool {
  every path, item in table.fields {
    if path.last() is some(:item(_))
        and item.value is not :whole(_)
        and list_for(rules.keyed_lists, path) is some(list) {
      every name in list.key {
        every owner in item.owners {
          table.fields.get(path + [Step.member(name)]) is some(key) and key.owners.has(owner)
        }
      }
    }
  }
}
