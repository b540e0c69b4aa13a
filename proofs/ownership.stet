// What the proofs in ownership.stet and conflicts.stet need, and a reader of their claims doesn't.

part of ownership

// Whether `after` is what an accepted declaration has to leave at this path.
spec fn Table.becomes(
  self,
  path: [Step],
  after: Field?,
  writer: Str,
  declaration: Declaration,
) -> Bool {
  field = after
    else return not declaration.values.has(path)
      and (not @has_other_owner(path, writer) or @is_overwritten(path, declaration))

  not field.owners.is_empty()
    and some(field.value) == (declaration.values.get(path) else @value_at(path))
    and field.owners.has(writer) == declaration.values.has(path)
    and every other: Text {
      other == writer
        or field.owners.has(other)
          == (@owns(other, path) and not @is_overwritten(path, declaration))
    }
}

// The code asks the declaration alone what the claims ask by comparing it with the record.
proof fn ruled_out_if_overwritten(table: Table, path: FieldPath, declaration: Declaration) {
  require table.fields.has(path)
  claim declaration.rules_out(path, table.fields[path].value)
    == table.is_overwritten(path, declaration)
}

// Whoever still owns a field after a submission still owns each field around it.
proof fn stays_enclosed(
  table: Table,
  path: FieldPath,
  depth: Int,
  inner: Field,
  around: Field?,
  writer: Text,
  declaration: Declaration,
) {
  require 1 <= depth < path.size
  require table.becomes(path, inner, writer, declaration)
  require table.becomes(path[..depth], around, writer, declaration)
  claim encloses(around, path[depth], inner)

  prove every shallower in 1..depth { path[..depth][..shallower] == path[..shallower] }
  prove if table.is_overwritten(path[..depth], declaration) {
    table.is_overwritten(path, declaration)
  }
}

// If another writer's field is overwritten, then it or one around it, which is theirs too, differs.
proof fn overwriting_is_differing(
  table: Table,
  path: FieldPath,
  writer: Text,
  declaration: Declaration,
) {
  require table.is_in_the_way(path, writer, declaration)
  claim table.has_conflict(writer, declaration)
}
