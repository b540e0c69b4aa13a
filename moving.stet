// The steps of `move_to`. Under the new rules, the writers' parts give the owners, and the record
// gives the order. The two have to agree on every field.

part of fieldowners

// Submits each writer's part to an empty record that has these rules.
fn SharedRecord.sum_of_parts(self, rules: Rules, max_path_bytes: Size) -> SharedRecord
    fails Conflicts | json.Error {
  claim if succeeds {
    result.rules == rules and result.table.has_only_writers(@table.writers())
  }

  claim if succeeds {
    every writer in @table.writers() {
      read_declaration(@owned_by(writer), rules, max_path_bytes) returns part
        and result.table.follows(writer, part)
    }
  }

  var sum = SharedRecord { rules, table: Table.new() }
  writers = @table.writers()
  for at, writer in writers {
    invariant identical(sum.rules, rules) and sum.table.has_only_writers(writers[..at])
    invariant every done in 0..at {
      read_declaration(@owned_by(writers[done]), rules, max_path_bytes) returns part
        and sum.table.follows(writers[done], part)
    }

    sum = sum.with_part(writer, @owned_by(writer), max_path_bytes)
  }

  sum
}

fn SharedRecord.with_part(self, writer: Str, part: Str, max_path_bytes: Size) -> SharedRecord
    fails Conflicts | json.Error {
  claim if succeeds {
    identical(result.rules, @rules) and keeps_others_parts(result.table, @table, writer)
  }

  claim if succeeds {
    read_declaration(part, @rules, max_path_bytes) returns declared
      and result.table.follows(writer, declared)
  }

  sum = @submit(writer, part, force: false, max_path_bytes) catch refusal {
    match refusal {
      Conflicts(conflicts) => fail conflicts
      UnnamedWriter(_) => panic("a field's owner has no name")
      json.Error(error) => {
        // The error's path counts the items of the part, so it's no use without the writer's name.
        fail json.Error { ..error, reason: "{error.reason}, in the part that {writer} owns" }
      }
    }
  }

  proof if read_declaration(part, @rules, max_path_bytes) returns declared {
    others_are_undisturbed(@table, sum.table, writer, declared)
  }

  sum
}

// Reads the record under the rules of `parts`. If the move is to succeed, it has just their paths,
// so those set the limit on how much is read.
fn SharedRecord.reread_for(self, parts: SharedRecord) -> Declaration fails json.Error {
  path_bytes = parts.table.fields.map((path, _) => spell_path(path).size).sum()
  read_with_margin(@record(), parts.rules, path_bytes)
}

// Returns the fields of `parts` in the record's order, provided that they add up to the record.
fn lay_out_as(parts: Table, record: Declaration) -> Table fails PartsDiffer {
  claim succeeds == adds_up(parts, record)
  claim if succeeds { is_laid_out_as(result, record) }
  claim if succeeds {
    every path: FieldPath { identical(result.fields.get(path), parts.fields.get(path)) }
  }

  claim if fails PartsDiffer(refusal) {
    any path: FieldPath {
      refusal.path == path_spelling(path) and parts.value_at(path) != record.values.get(path)
    }
  }

  var fields = Map<FieldPath, Field>()
  for path, value in record.values {
    invariant fields.keys() == record.values.keys()[..record.values.size - _rest.size()]
    invariant every each: FieldPath {
      if record.values.has(each) and not _rest.has(each) {
        identical(fields.get(each), parts.fields.get(each))
          and parts.value_at(each) == record.values.get(each)
      } else {
        not fields.has(each)
      }
    }

    if parts.fields.get(path)?.value != value { fail PartsDiffer { path: spell_path(path) } }
    fields[path] = parts.fields[path]
  }

  for path, _ in parts.fields {
    if not record.values.has(path) { fail PartsDiffer { path: spell_path(path) } }
  }

  Table.of(fields) catch _ { panic("a table's fields are unsound in another order") }
}

// The claims are written in terms of these definitions.

// Whether the table has just the record's fields, with their values.
spec fn adds_up(table: Table, record: Declaration) -> Bool {
  every path: FieldPath { table.value_at(path) == record.values.get(path) }
}

// Whether it also has them in the record's order.
spec fn is_laid_out_as(table: Table, record: Declaration) -> Bool {
  adds_up(table, record) and table.fields.keys() == record.values.keys()
}

// Whether nobody but `writer` has gained a field, and the others' declarations are still in effect.
spec fn keeps_others_parts(table: Table, earlier: Table, writer: Str) -> Bool {
  (every path, field in table.fields {
    every owner in field.owners { owner == writer or earlier.owns(owner, path) }
  })
    and every other: Text {
      every part: Declaration {
        if other != writer and earlier.follows(other, part) { table.follows(other, part) }
      }
    }
}

proof fn others_are_undisturbed(
  before: Table,
  after: Table,
  writer: Str,
  declaration: Declaration,
) {
  require after.takes_only_overwritten(before, writer, declaration)
  require after.keeps_others_fields(before, writer)
  claim keeps_others_parts(after, before, writer)
}
