// Puts a table's fields back together as a JSON object.

part proofs/writing

import json
import ./fields { FieldPath, Step, Value }
import ./ownership { Field, Table }

// Writes the fields that `owner` owns, or all of them if that's none.
pub fn write_record(table: Table, owner: Str?) -> Text {
  spec entries = table.fields.entry_list()

  claim result == record_json(entries, owner)

  var top = List<Size>(), inside = List.filled(table.fields.size, List<Size>())
  for position in 0..table.fields.size {
    invariant top == children_before(entries, owner, [], position)
    invariant inside.size == entries.size and every at, entry in entries {
      if entry.key.size > 0 {
        inside[at] == children_before(entries, owner, entry.key, position)
      }
    }

    if owner is some(name) and not table.fields.value_at(position).owners.has(name) { continue }
    path = table.fields.key_at(position)
    if path.size == 1 {
      top.push(position)
    } else {
      parent = table.fields.position(path[..path.size - 1]) else panic("a field has no parent")
      inside[parent].push(position)
    }
  }

  proof children_are_written(entries, owner, [], entries.size)
  var out = ""
  Layout { table, owner, inside }.write_value(:object, top, edit out)
  out
}

// `inside` has, for each position in the table, the positions of the fields directly inside it.
// Only the claims read `owner`.
type Layout { table: read Table, owner: Str?, inside: [List<Size>] }
  claim @inside.size == @table.fields.size and every at, entry in @table.fields.entry_list() {
    if entry.key.size > 0 {
      @inside[at]
        == children_before(@table.fields.entry_list(), @owner, entry.key, @table.fields.size)
    }
  }

fn Layout.write_value(self, value: Value, contents: [Size], edit out: Text) {
  proved require @are_fields(contents)
  claim out
    == old out + value_json(value, contents_json(@table.fields.entry_list(), @owner, contents))

  match value {
    // allow(may-not-terminate): each call is for a longer path, and none has over 100 steps.
    :object => @write_contents('{', contents, '}', edit out)
    :keyed_list | :set => @write_contents('[', contents, ']', edit out)
    :whole(text) => out.add(text)
  }
}

fn Layout.write_contents(self, open: Ascii, contents: [Size], close: Ascii, edit out: Text) {
  proved require @are_fields(contents)
  claim out
    == old out + [open] + contents_json(@table.fields.entry_list(), @owner, contents) + [close]

  out.push(open)
  for index, position in contents {
    invariant out
      == old out + [open] + contents_json(@table.fields.entry_list(), @owner, contents[..index])

    if index > 0 { out.push(',') }
    if @table.fields.key_at(position).last() is some(:member(name)) {
      json.quote_into(edit out, name)
      out.push(':')
    }

    proof children_are_written(
      @table.fields.entry_list(),
      @owner,
      @table.fields.key_at(position),
      @table.fields.size,
    )
    @write_value(@table.fields.value_at(position).value, @inside[position], edit out)
  }

  out.push(close)
}

type Ascii = u8 where it < 128

// The claims are written in terms of these definitions, which are a plain way to write a record.

pub type Entry = MapEntry<FieldPath, Field>

pub spec fn record_json(entries: [Entry], owner: Str?) -> [u8] {
  value_json(:object, fields_json(entries, owner, [], entries.size).join(","))
}

// The JSON of each of the first `count` fields that's directly inside `path` and has this owner.
pub spec fn fields_json(entries: [Entry], owner: Str?, path: [Step], count: Int) -> [[u8]] {
  decreases (max(total_depth(entries) - path.size, 0), max(count, 0))

  entry = entries.get(count - 1) else return []
  earlier = fields_json(entries, owner, path, count - 1)
  if not is_shown_in(path, entry, owner) { return earlier }

  contents = fields_json(entries, owner, entry.key, entries.size).join(",")
  earlier + [label(entry.key) + value_json(entry.value.value, contents)]
}

pub spec fn is_shown_in(path: [Step], entry: Entry, owner: Str?) -> Bool {
  entry.key.size == path.size + 1
    and entry.key[..path.size] == path
    and if owner is some(name) { entry.value.owners.has(name) }
}

pub spec fn label(path: [Step]) -> [u8] {
  if path.last() is some(:member(name)) { json.quoted(name) + [':'] } else { [] }
}

pub spec fn value_json(value: Value, contents: [u8]) -> [u8] {
  match value {
    :object => ['{'] + contents + ['}']
    :keyed_list | :set => ['['] + contents + [']']
    :whole(text) => text.bytes
  }
}

// No path is longer than this, which shows that `fields_json` ends.
pub spec fn total_depth(entries: [Entry]) -> Int {
  claim every entry in entries { entry.key.size <= result }

  entries.sum(entry => entry.key.size)
}
