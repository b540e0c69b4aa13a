// The rules of ownership, on a record that has been taken apart into fields. Conflicts, order, and
// sets and whole objects each have a part, with the definitions that their claims use.

part conflicts, ordering, sets_and_wholes, proofs/ordering, proofs/ownership

import ./declaration { Declaration }
import ./fields { FieldPath, Step, Value }
import ./rules { Rules }

pub data Field { value: Value, owners: Set<Text> }

// The fields that are directly inside each object or list are in the record's order.
pub type Table { pub readonly fields: Map<FieldPath, Field> }
  // Every field has an owner.
  claim every _, field in @fields { not field.owners.is_empty() }
  // A field's owners also own everything around it, and that has room for it.
  claim every path, field in @fields {
    every depth in 1..path.size { encloses(@fields.get(path[..depth]), path[depth], field) }
  }

// A field that has no owner, or has one who doesn't own everything around it.
pub type Unsound = unowned(FieldPath) | not_enclosed(FieldPath)

pub fn Table.new() -> Table { Table { fields: Map() } }

// Makes a table from fields that come from outside.
pub fn Table.of(take fields: Map<FieldPath, Field>) -> Table fails Unsound {
  claim if succeeds { identical(result.fields, old fields) }
  claim succeeds == is_sound(old fields)

  for path, field in fields {
    if field.owners.is_empty() { fail :unowned(path) }
    if not is_enclosed(fields, path, field) { fail :not_enclosed(path) }
  }

  Table { fields }
}

fn is_enclosed(fields: Map<FieldPath, Field>, path: [Step], field: Field) -> Bool {
  every depth in 1..path.size {
    fields.get(path[..depth]) is some(outer)
      and outer.value == path[depth].container()
      and outer.owners.has_all(field.owners)
  }
}

// Returns everyone who owns a field, sorted.
pub fn Table.writers(self) -> List<Text> {
  claim @has_only_writers(result) and result.all_distinct(writer => writer)
  claim every writer in result {
    any _, field in @fields { field.owners.has(writer) }
  }

  var writers = Set<Text>()
  for _, field in @fields { writers.add_all(field.owners) }
  writers.keys().sorted()
}

// Returns the table with this declaration in place of the writer's last one.
pub fn Table.submit(self, writer: Str, declaration: Declaration, force: Bool) -> Table
    fails Blocked {
  // It's refused just when it's unforced, and gives another writer's field a different value.
  claim fails == (not force and @has_conflict(writer, declaration))

  // A refusal lists the other writers' fields that would be overwritten, and no others.
  claim if fails Blocked(blocked) {
    every path: FieldPath {
      blocked.paths.has(path) == @is_in_the_way(path, writer, declaration)
    }
  }

  claim if fails Blocked(blocked) { blocked.paths.all_distinct(path => path) }

  // Without force, no other writer loses a field or sees its value change.
  claim if succeeds and not force { result.keeps_others_fields(self, writer) }

  // The record has all that was declared, and the writer owns that and nothing else.
  claim if succeeds { result.follows(writer, declaration) }

  // Other writers gain nothing. Even by force, they lose only what's overwritten.
  claim if succeeds { result.takes_only_overwritten(self, writer, declaration) }

  // A field that's left out stays as it is while another writer owns it, and otherwise goes.
  claim if succeeds { result.drops_only_abandoned(self, writer, declaration) }

  // The items that the writer alone owns are in their declared order. So are all those that it
  // declares in a list, if the record had the shared ones in that order.
  claim if succeeds { result.needs_no_reordering(writer, declaration) }
  claim if succeeds {
    result.has_lists_as_declared_if_shared_were(self, writer, declaration)
  }

  // Apart from those, the fields that stay keep their order, and new ones follow as declared.
  claim if succeeds {
    result.keeps_order_except_own_items(self, writer, declaration)
  }

  // A declaration whose fields are in effect already is accepted, and changes at most their order.
  // If that's in effect too, it changes nothing.
  claim if @follows(writer, declaration) {
    succeeds
      and result.fields == @fields
      and if @needs_no_reordering(writer, declaration) { result.is_same_as(self) }
  }

  if not force {
    paths = @conflicts(writer, declaration)
    if not paths.is_empty() {
      proof overwriting_is_differing(self, paths[0], writer, declaration)
      fail Blocked { paths }
    }
  }

  merged = @overridden(writer, declaration)
  proof ready_to_order(self, merged, writer, declaration)
  proof if @follows(writer, declaration) { same_order(self, merged, writer, declaration) }
  ordered = merged.reordered(self, writer, declaration)
  proof others_keep_their_order(self, ordered, writer, declaration)
  proof shared_items_stay_in_order(self, ordered, writer, declaration)
  ordered
}

// Returns the table with this declaration in place of the writer's last one, whatever conflicts.
fn Table.overridden(self, writer: Str, declaration: Declaration) -> Table {
  claim every path: FieldPath { @becomes(path, result.fields.get(path), writer, declaration) }
  claim if @follows(writer, declaration) { result.is_same_as(self) }
  claim result.fields.keys() == @kept_then_new(writer, declaration)

  var fields = Map<FieldPath, Field>()
  spec var done = 0
  for path, _ in @fields {
    invariant done == @fields.size - _rest.size()
    invariant if @follows(writer, declaration) {
      fields.size + _rest.size() == @fields.size and every at in 0..fields.size {
        fields.key_at(at) == @fields.key_at(at)
          and identical(fields.value_at(at), @fields.value_at(at))
      }
    }

    invariant every each: FieldPath {
      if @fields.has(each) and not _rest.has(each) {
        @becomes(each, fields.get(each), writer, declaration)
      } else {
        not fields.has(each)
      }
    }

    invariant fields.keys()
      == @fields.keys()[..done].filter(each => @is_kept(each, writer, declaration))

    spec before = fields.keys()
    if @field_after(path, writer, declaration) is some(kept) { fields[path] = kept }
    prove @fields.keys()[..done + 1] == @fields.keys()[..done] + [path]
    prove fields.has(path) == @is_kept(path, writer, declaration)
    prove fields.keys() == if fields.has(path) { before + [path] } else { before }
    spec done += 1
  }

  spec kept = fields.keys()
  for path, _ in declaration.values {
    invariant if @follows(writer, declaration) {
      fields.size == @fields.size and every at in 0..fields.size {
        fields.key_at(at) == @fields.key_at(at)
          and identical(fields.value_at(at), @fields.value_at(at))
      }
    }

    invariant every each: FieldPath {
      if @fields.has(each) or not _rest.has(each) {
        @becomes(each, fields.get(each), writer, declaration)
      } else {
        not fields.has(each)
      }
    }

    invariant fields.keys()
      == kept + declaration.values.keys()[..declaration.values.size - _rest.size()]
        .filter(each => not @fields.has(each))

    if not @fields.has(path) and @field_after(path, writer, declaration) is some(added) {
      fields[path] = added
    }
  }

  prove every path, field in fields {
    every depth in 1..path.size { encloses(fields.get(path[..depth]), path[depth], field) }
  } by {
    stays_enclosed(self, path, depth, field, fields.get(path[..depth]), writer, declaration)
  }

  Table { fields }
}

// Returns the field at this path once the declaration is accepted, or none if there won't be one.
fn Table.field_after(self, path: [Step], writer: Str, declaration: Declaration) -> Field? {
  claim @becomes(path, result, writer, declaration)
  claim if @follows(writer, declaration) { identical(result, @fields.get(path)) }

  var owners = Set<Text>()
  if @fields.get(path) is some(field) and not declaration.rules_out(path, field.value) {
    owners = field.owners
  }

  if declaration.values.get(path) is some(value) {
    owners.add(writer)
    return Field { value, owners }
  }

  owners.swap_remove(writer)
  if owners.is_empty() { none } else { Field { value: @fields[path].value, owners } }
}

// The claims are written in terms of these definitions.

// Whether `around` can be stepped into by `step`, and is owned by all of the inner field's owners.
pub spec fn encloses(around: Field?, step: Step, inner: Field) -> Bool {
  around is some(outer)
    and outer.value == step.container()
    and every owner in inner.owners { outer.owners.has(owner) }
}

// Whether these fields meet the claims on Table.
pub spec fn is_sound(fields: Map<FieldPath, Field>) -> Bool {
  every path, field in fields {
    not field.owners.is_empty()
      and every depth in 1..path.size { encloses(fields.get(path[..depth]), path[depth], field) }
  }
}

pub spec fn Table.value_at(self, path: [Step]) -> Value? { @fields.get(path)?.value }

pub spec fn Table.owns(self, writer: Str, path: [Step]) -> Bool {
  @fields.get(path) is some(field) and field.owners.has(writer)
}

pub spec fn Table.has_only_writers(self, writers: [Text]) -> Bool {
  every _, field in @fields {
    every owner in field.owners { writers.has(owner) }
  }
}

pub spec fn Table.has_other_owner(self, path: [Step], writer: Str) -> Bool {
  @fields.get(path) is some(field) and any owner in field.owners { owner != writer }
}

// Whether everyone but `writer` owns just what they did, less what the declaration overwrote.
pub spec fn Table.takes_only_overwritten(
  self,
  earlier: Table,
  writer: Str,
  declaration: Declaration,
) -> Bool {
  every path: FieldPath {
    every other: Text {
      other == writer
        or @owns(other, path)
          == (earlier.owns(other, path) and not earlier.is_overwritten(path, declaration))
    }
  }
}

// Whether each field that wasn't declared is as it was if it has another owner, and gone if it
// hasn't or was overwritten.
pub spec fn Table.drops_only_abandoned(
  self,
  earlier: Table,
  writer: Str,
  declaration: Declaration,
) -> Bool {
  every path: FieldPath {
    if not declaration.values.has(path) {
      if earlier.has_other_owner(path, writer) and not earlier.is_overwritten(path, declaration) {
        @value_at(path) == earlier.value_at(path)
      } else {
        not @fields.has(path)
      }
    }
  }
}

// Whether everyone but `writer` still owns all that they did, with the same values.
pub spec fn Table.keeps_others_fields(self, earlier: Table, writer: Str) -> Bool {
  every path, field in earlier.fields {
    every owner in field.owners {
      owner == writer or (@owns(owner, path) and @value_at(path) == field.value)
    }
  }
}

// Whether the record has all of the declaration, and the writer owns that and nothing else.
pub spec fn Table.follows(self, writer: Str, declaration: Declaration) -> Bool {
  (every path, value in declaration.values { @value_at(path) == value and @owns(writer, path) })
    and every path, field in @fields {
      if field.owners.has(writer) { declaration.values.has(path) }
    }
}

// Whether a field of the record is still there once the declaration is accepted.
pub spec fn Table.is_kept(self, path: [Step], writer: Str, declaration: Declaration) -> Bool {
  declaration.values.has(path)
    or (@has_other_owner(path, writer) and not @is_overwritten(path, declaration))
}

// The fields that stay, in their order, and then the new ones as declared.
pub spec fn Table.kept_then_new(self, writer: Str, declaration: Declaration) -> [FieldPath] {
  @fields.keys().filter(path => @is_kept(path, writer, declaration))
    + declaration.values.keys().filter(path => not @fields.has(path))
}

// Whether both have the same fields in the same order, with the same values and owners.
pub spec fn Table.is_same_as(self, other: Table) -> Bool {
  identical(@fields.entry_list(), other.fields.entry_list())
}
