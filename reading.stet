// Takes a JSON object apart into the fields that it declares.

part proofs/reading

import json
import json/grammar
import ./declaration { Declaration }
import ./defaults { completed_json, default_of, default_spelling }
import ./faults { fault_in }
import ./fields { FieldPath, Step, Value, spell_path }
import ./json_text {
  is_declared_by, is_scalar, is_spelled, is_value_at, is_whole_text, key_at, normalized, offset_of,
  position_of,
}
import ./keys { KeyedList, keyed_list_at, list_for, set_entry, step_to }
import ./places { is_at_any }
import ./rules { Rules }
import ./spelling { KeyValue, spell_value, value_spelling, values_are_spelled_apart }

pub fn read_declaration(text: Str, rules: Rules, max_path_bytes: Size) -> Declaration
    fails json.Error {
  claim if succeeds { is_declared_by(result, text, rules) }
  claim if succeeds {
    every path, value in result.values { rules.allows(path, value) }
  }

  claim if succeeds { result.path_bytes() <= max_path_bytes }

  // Unlike `parse`, this refuses what's over 100 levels deep.
  document = json.parse_with(text, json.Options {}) catch _ { fail fault_in(text) }

  // Half a pair is read as U+FFFD, so two different names could end up as one field.
  if json.has_lone_surrogate(text) { fail fault_in(text) }
  if document.root().value() is not :object(_) { fail document.root().error("must be an object") }

  proof mark_is_no_surrogate(text)
  var reader = Reader { rules, max_path_bytes }
  spec empty = reader.declaration
  reader.read_members(document.root())
  proof if reader.is_at(document.root()) {
    read_to_the_end(reader, document.root(), member_count(document.root()), empty)
  }

  reader.declaration
}

// Reading some way past the paths that are expected lets a refusal say where the record differs.
const margin_bytes = 32_000_000

// Reads a record whose paths should add up to `expected_path_bytes`. It may hold many declarations,
// so the limit on one of them doesn't apply.
pub fn read_with_margin(record: Str, rules: Rules, expected_path_bytes: Int) -> Declaration
    fails json.Error {
  read_declaration(record, rules, expected_path_bytes + margin_bytes)
}

// `path` leads to the value that's being read.
type Reader {
  rules: read Rules,
  max_path_bytes: Size,
  declaration: Declaration = Declaration.new(),
  path_bytes: Size = 0,
  path: FieldPath = [],
}
  // The limit holds as each field is read, so a declaration that's refused doesn't cost more
  // either.
  claim @path_bytes == @declaration.path_bytes() and @path_bytes <= @max_path_bytes

fn Reader.read_members(edit self, object: json.Node) fails json.Error {
  spec is_on_track = (old self).is_entering(object) and not (old @rules).is_whole_at(old @path)

  claim if succeeds { @is_back_at(old self) }
  claim if succeeds and is_on_track { @has_read(object, member_count(object), old @declaration) }

  spec var count = 0
  for member in object.entries() {
    invariant @is_back_at(old self)
    invariant if is_on_track { are_members_after(_rest, object, count) }
    invariant if is_on_track { @has_read(object, count, old @declaration) }

    @path.push(:member(member.name))

    // allow(may-not-terminate): each call goes one level down a document of at most 100.
    @read_field(member.value)
    _ = @path.pop()
    spec count += 1
  }
}

fn Reader.read_items(edit self, list: json.Node, keyed: KeyedList) fails json.Error {
  spec is_on_track = (old self).is_entering(list)
    and (old self).has_no_defaults()
    and list_for(old @rules.keyed_lists, old @path) == keyed

  claim if succeeds { @is_back_at(old self) }
  claim if succeeds and is_on_track { @has_read_inside(list, old @declaration) }

  spec var count = 0
  for item in list.items() {
    invariant @is_back_at(old self)
    invariant if is_on_track { are_items_after(_rest, list, count) }
    invariant if is_on_track { @has_read(list, count, old @declaration) }

    @path.push(step_to(keyed, item))
    @read_item(item, keyed)
    _ = @path.pop()
    spec count += 1
  }

  proof if is_on_track { read_to_the_end(self, list, count, old @declaration) }
}

fn Reader.read_item(edit self, item: json.Node, keyed: KeyedList) fails json.Error {
  spec is_on_track = (old self).is_at(item)
    and json.is_object_at(item.document_text(), item.offset())
    and (old @rules).list_around(old @path) == keyed

  claim if succeeds { @is_back_at(old self) }
  claim if succeeds { not (old @declaration).values.has(@path) }
  claim if succeeds and is_on_track { @has_read_all(item, old @declaration) }

  if is_at_any(@rules.whole_objects, @path) {
    @declare(item, :whole(json.normalize(completed_json(keyed, item))))
    proof nothing_to_read(self, item)
  } else {
    @declare(item, :object)
    spec entered = @declaration
    @read_members(item)
    spec written = self
    @declare_defaults(item, keyed)
    proof if is_on_track { defaults_complete_item(written, self, item, keyed, entered) }
  }
}

// Declares each of an item's defaults that wasn't among its members.
fn Reader.declare_defaults(edit self, item: json.Node, keyed: KeyedList) fails json.Error {
  claim if succeeds { @is_back_at(old self) }
  claim if succeeds { @has_filled_in(keyed, keyed.key, old @declaration) }

  for done, name in keyed.key {
    // Only the members so far have been filled in.
    invariant @has_filled_in(keyed, keyed.key[..done], old @declaration)

    value = default_of(keyed, name) else continue
    @path.push(:member(name))
    if not @declaration.values.has(@path) { @declare(item.at(name), :whole(spell_value(value))) }
    _ = @path.pop()
  }
}

fn Reader.read_entries(edit self, set: json.Node) fails json.Error {
  spec is_on_track = (old self).is_entering(set)
    and (old self).has_no_defaults()
    and (old @rules).has_set_at(old @path)

  claim if succeeds { @is_back_at(old self) }
  claim if succeeds and is_on_track { @has_read_inside(set, old @declaration) }

  spec var count = 0
  for node in set.items() {
    invariant @is_back_at(old self)
    invariant if is_on_track { are_items_after(_rest, set, count) }
    invariant if is_on_track { @has_read(set, count, old @declaration) }

    entry = set_entry(node)

    // The claims find an entry by its spelling, which no other entry has.
    prove every other: KeyValue {
      if value_spelling(other) == value_spelling(entry) { other == entry }
    } by {
      values_are_spelled_apart(other, entry)
    }

    @path.push(:entry(entry))
    @declare(node, :whole(spell_value(entry)))
    proof nothing_to_read(self, node)
    _ = @path.pop()
    spec count += 1
  }

  proof if is_on_track { read_to_the_end(self, set, count, old @declaration) }
}

fn Reader.read_field(edit self, node: json.Node) fails json.Error {
  spec is_on_track = (old self).is_at(node) and (old @path).last() is some(:member(_))

  claim if succeeds { @is_back_at(old self) }
  claim if succeeds { not (old @declaration).values.has(@path) }
  claim if succeeds and is_on_track { @has_read_all(node, old @declaration) }

  if node.value() is :object(_) and not is_at_any(@rules.whole_objects, @path) {
    @declare(node, :object)
    spec entered = @declaration
    @read_members(node)
    proof if is_on_track { read_to_the_end(self, node, member_count(node), entered) }
  } else if node.value() is :list(_) and keyed_list_at(@rules.keyed_lists, @path) is some(keyed) {
    @declare(node, :keyed_list)
    @read_items(node, keyed)
  } else if node.value() is :list(_) and is_at_any(@rules.sets, @path) {
    @declare(node, :set)
    @read_entries(node)
  } else {
    @declare(node, :whole(whole_value(node)))
    proof nothing_to_read(self, node)
  }
}

fn whole_value(node: json.Node) -> Text fails json.Error {
  claim if succeeds and is_whole_text(node) {
    result == normalized(json.compact_text_at(node.document_text(), node.offset()))
  }

  json.normalize(node.json())
}

fn Reader.declare(edit self, node: json.Node, take value: Value) fails json.Error {
  claim if succeeds { @is_back_at(old self) }
  claim if succeeds {
    not (old @declaration).values.has(@path) and @has_nothing_inside()
  }

  claim if succeeds {
    every other: FieldPath {
      @declaration.values.get(other)
        == if other == @path { some(old value) } else { (old @declaration).values.get(other) }
    }
  }

  proof if @path.size > 0 and not @declaration.values.has(@path) {
    nothing_inside_undeclared(@declaration, @path)
  }

  path_bytes = @path_bytes + spell_path(@path).size
  if path_bytes > @max_path_bytes {
    fail node.error("takes the fields' paths past max_path_bytes, which is {@max_path_bytes}")
  }

  // The parser has refused repeated names, so only an entry or an item can be declared twice.
  if not @declaration.add(@path, value) {
    if @path.last() is some(:entry(_)) { fail node.error("is the same as an earlier entry") }
    fail node.error("has the same key as an earlier item")
  }

  @path_bytes = path_bytes
}
