// Finds the other writers' fields that stand in a declaration's way.

part of ownership

// The other writers' fields that kept a declaration from being accepted.
pub data Blocked { paths: List<FieldPath> }

// Returns the fields that this declaration would take from other writers.
fn Table.conflicts(self, writer: Str, declaration: Declaration) -> List<FieldPath> {
  claim every path: FieldPath {
    result.has(path) == @is_in_the_way(path, writer, declaration)
  }

  claim result.all_distinct(path => path)

  var paths = List<FieldPath>()
  for path, field in @fields {
    proof ruled_out_if_overwritten(self, path, declaration)
    if field.owners.any(owner => owner != writer) and declaration.rules_out(path, field.value) {
      paths.push(path)
    }
  }

  paths
}

// The claims on conflicts are written in terms of these definitions.

// Whether the record and the declaration both have this field, with different values.
pub spec fn Table.differs(self, path: [Step], declaration: Declaration) -> Bool {
  @fields.get(path) is some(field)
    and declaration.values.get(path) is some(value)
    and value != field.value
}

// Whether the declaration changes the value of this field, or of one around it.
pub spec fn Table.is_overwritten(self, path: [Step], declaration: Declaration) -> Bool {
  @differs(path, declaration) or any depth in 1..path.size { @differs(path[..depth], declaration) }
}

// Whether the declaration gives another writer's field a different value.
pub spec fn Table.has_conflict(self, writer: Str, declaration: Declaration) -> Bool {
  any path, _ in @fields {
    @has_other_owner(path, writer) and @differs(path, declaration)
  }
}

// Whether another writer would lose this field if the declaration were accepted.
pub spec fn Table.is_in_the_way(self, path: [Step], writer: Str, declaration: Declaration) -> Bool {
  @has_other_owner(path, writer) and @is_overwritten(path, declaration)
}
