// Lists a table's owners by the spelling of each field's path, which is how callers see and save
// them. restoring.stet goes the other way.

import ./fields { FieldPath, path_spelling, spell_path }
import ./ownership { Field, Table }

pub type Ownership = Map<Text, List<Text>>

pub fn list_owners(table: Table) -> Ownership {
  claim lists_owners(result, table.fields)
  claim is_ascending(result.keys()) and every _, owners in result { is_ascending(owners) }

  var rows = table.fields.map((path, field) => row_of(path, field))
  rows.sort()
  prove rows.all_distinct(row => row.0)
  prove every at in 1..rows.size { rows[at - 1].0 < rows[at].0 }
  spec sorted = rows

  // Map.of_pairs would do, but it claims nothing about the order.
  var ownership = Ownership()
  for at, (spelled, owners) in take rows {
    invariant ownership.size == at and every done in 0..at {
      ownership.key_at(done) == sorted[done].0 and ownership.value_at(done) == sorted[done].1
    }

    ownership[spelled] = owners
  }

  ownership
}

fn row_of(path: FieldPath, field: Field) -> (Text, List<Text>) {
  claim result.0 == path_spelling(path) and is_owned_by(field, result.1) and is_ascending(result.1)

  (spell_path(path), field.owners.keys().sorted())
}

// The claims are written in terms of these definitions.

// Whether `ownership` has a row for each field, with just its owners, and no other rows.
pub spec fn lists_owners(ownership: Ownership, fields: Map<FieldPath, Field>) -> Bool {
  (every path, field in fields {
    any spelled, owners in ownership {
      spelled == path_spelling(path) and is_owned_by(field, owners)
    }
  })
    and every spelled, _ in ownership {
      any path, _ in fields { spelled == path_spelling(path) }
    }
}

pub spec fn is_owned_by(field: Field, owners: [Text]) -> Bool {
  every owner: Text { field.owners.has(owner) == owners.has(owner) }
}

// Whether these are sorted, with none repeated.
pub spec fn is_ascending(texts: [Text]) -> Bool { texts.strictly_sorted((a, b) => a < b) }
