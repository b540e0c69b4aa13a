// Matches a record that new rules have read with what its writers' parts add up to under them.

import ./declaration { Declaration }
import ./fields { FieldPath, spell_path }
import ./ownership { Field, Table }

pub data PartsDiffer { path: Text }

pub PartsDiffer is Shown {
  fn text(self) -> Text {
    "under the new rules, the writers' parts differ from the record at {@path}"
  }
}

// Returns the record's fields, in its order, with the owners that they have in `parts`.
pub fn with_owners_from(record: Declaration, parts: Table) -> Table fails PartsDiffer {
  var fields = Map<FieldPath, Field>()
  for path, value in record.values {
    if parts.fields.get(path)?.value != value { fail PartsDiffer { path: spell_path(path) } }
    fields[path] = parts.fields[path]
  }

  for path, _ in parts.fields {
    if not record.values.has(path) { fail PartsDiffer { path: spell_path(path) } }
  }

  Table.of(fields) catch _ { panic("a table's fields are unsound in another order") }
}
