// Takes a JSON object apart into the fields that it declares.

import json
import ./declaration { Declaration }
import ./fields { FieldPath, Value }
import ./keys { KeyedList, keyed_list_at, step_to }

pub fn read_declaration(text: Str, keyed_lists: [KeyedList]) -> Declaration fails json.Error {
  // Unlike `parse`, this refuses what's over 100 levels deep.
  document = json.parse_with(text, json.Options {})

  // Half a pair is read as U+FFFD, so two different names could end up as one field.
  if json.has_lone_surrogate(text) { fail document.root().error("has half a surrogate pair") }

  var reader = Reader { keyed_lists }
  reader.read_members(document.root())
  reader.declaration
}

// `path` leads to the value that's being read.
type Reader {
  keyed_lists: [KeyedList],
  declaration: Declaration = Declaration.new(),
  path: FieldPath = [],
}

fn Reader.read_members(edit self, object: json.Node) fails json.Error {
  for member in object.entries() {
    @path.push(:member(member.name))

    // allow(may-not-terminate): each call goes one level down a document of at most 100.
    @read_field(member.value)
    _ = @path.pop()
  }
}

fn Reader.read_items(edit self, list: json.Node, keyed: KeyedList) fails json.Error {
  for item in list.items() {
    @path.push(step_to(keyed, item))
    @read_field(item)
    _ = @path.pop()
  }
}

fn Reader.read_field(edit self, node: json.Node) fails json.Error {
  if node.value() is :object(_) {
    @declare(node, :object)
    @read_members(node)
  } else if node.value() is :list(_) and keyed_list_at(@keyed_lists, @path) is some(keyed) {
    @declare(node, :keyed_list)
    @read_items(node, keyed)
  } else {
    @declare(node, :whole(json.normalize(node.json())))
  }
}

fn Reader.declare(edit self, node: json.Node, take value: Value) fails json.Error {
  // The parser has refused repeated names, so only an item can be declared twice.
  if not @declaration.add(@path, value) { fail node.error("has the same key as an earlier item") }
}
