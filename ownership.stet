// The rules of ownership, on a record that has been taken apart into fields.

import ./declaration { Declaration }
import ./fields { FieldPath, Step, Value }

pub data Field { value: Value, owners: Set<Text> }

// The fields are in the order that they entered the record.
pub type Table { pub readonly fields: Map<FieldPath, Field> }

pub fn Table.new() -> Table { Table { fields: Map() } }

// Returns the fields that this declaration would take from other writers.
pub fn Table.conflicts(self, writer: Str, declaration: Declaration) -> List<FieldPath> {
  var paths = List<FieldPath>()
  for path, field in @fields {
    if field.owners.any(owner => owner != writer) and declaration.rules_out(path, field.value) {
      paths.push(path)
    }
  }

  paths
}

// Returns the table with this declaration in place of the writer's last one, whatever conflicts.
pub fn Table.overridden(self, writer: Str, declaration: Declaration) -> Table {
  var fields = Map<FieldPath, Field>()
  for path, field in @fields {
    if field_after(path, field, writer, declaration) is some(kept) { fields[path] = kept }
  }

  for path, value in declaration.values {
    if not fields.has(path) { fields[path] = Field { value, owners: only(writer) } }
  }

  Table { fields }
}

// Returns what becomes of a field that's already in the record, or none if it's removed.
fn field_after(path: [Step], field: Field, writer: Str, declaration: Declaration) -> Field? {
  var owners = if declaration.rules_out(path, field.value) { Set<Text>() } else { field.owners }
  if declaration.values.get(path) is some(value) {
    owners.add(writer)
    return Field { value, owners }
  }

  owners.swap_remove(writer)
  if owners.is_empty() { none } else { Field { value: field.value, owners } }
}

fn only(writer: Str) -> Set<Text> {
  var owners = Set<Text>()
  owners.add(writer)
  owners
}
