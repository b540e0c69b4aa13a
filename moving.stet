// Matches a record that new rules have read with what its writers' parts add up to under them.

import ./declaration { Declaration }
import ./fields { FieldPath, path_spelling, spell_path }
import ./ownership { Field, Table }

pub data PartsDiffer { path: Text }

pub PartsDiffer is Shown {
  fn text(self) -> Text {
    "under the new rules, the writers' parts differ from the record at {@path}"
  }
}

// Returns the record's fields, in its order, with the owners that they have in `parts`.
pub fn with_owners_from(record: Declaration, parts: Table) -> Table fails PartsDiffer {
  claim succeeds == adds_up(parts, record)
  claim if succeeds { is_laid_out_as(result, record) }
  claim if succeeds {
    every path: FieldPath { identical(result.fields.get(path), parts.fields.get(path)) }
  }

  claim if fails PartsDiffer(refusal) {
    any path: FieldPath {
      refusal.path == path_spelling(path) and parts.value_at(path) != record.values.get(path)
    }
  }

  var fields = Map<FieldPath, Field>()
  for path, value in record.values {
    invariant fields.keys() == record.values.keys()[..record.values.size - _rest.size()]
    invariant every each: FieldPath {
      if record.values.has(each) and not _rest.has(each) {
        identical(fields.get(each), parts.fields.get(each))
          and parts.value_at(each) == record.values.get(each)
      } else {
        not fields.has(each)
      }
    }

    if parts.fields.get(path)?.value != value { fail PartsDiffer { path: spell_path(path) } }
    fields[path] = parts.fields[path]
  }

  for path, _ in parts.fields {
    if not record.values.has(path) { fail PartsDiffer { path: spell_path(path) } }
  }

  Table.of(fields) catch _ { panic("a table's fields are unsound in another order") }
}

// The claims are written in terms of these definitions.

// Whether the table has just the record's fields, with their values.
pub spec fn adds_up(table: Table, record: Declaration) -> Bool {
  every path: FieldPath { table.value_at(path) == record.values.get(path) }
}

// Whether it also has them in the record's order.
pub spec fn is_laid_out_as(table: Table, record: Declaration) -> Bool {
  adds_up(table, record) and table.fields.keys() == record.values.keys()
}
