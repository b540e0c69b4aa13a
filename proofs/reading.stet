// What the reader has declared at each point of its walk through a document.

part of reading

// Whether `inner` is `outer`, or is inside it.
spec fn is_within(inner: [Step], outer: [Step]) -> Bool {
  inner.size >= outer.size and inner[..outer.size] == outer
}

spec fn Reader.is_at(self, node: json.Node) -> Bool {
  is_whole_text(node) and offset_of(node.document_text(), @rules, @path) == node.offset()
}

spec fn Reader.is_entering(self, node: json.Node) -> Bool { @is_at(node) and @has_nothing_inside() }

spec fn Reader.is_back_at(self, start: Reader) -> Bool {
  @path == start.path and identical(@rules, start.rules) and @max_path_bytes == start.max_path_bytes
}

// Whether `rest` has an object's members after the first `count`.
spec fn are_members_after(rest: json.Members, object: json.Node, count: Int) -> Bool {
  names = json.name_offsets(object.document_text(), object.offset())
  0 <= count <= names.size
    and rest.remaining_offsets() == names[count..]
    and rest.document_text() == object.document_text()
    and rest.is_in_fully_parsed_doc()
    and not rest.last_duplicate_wins()
}

// Whether `rest` has a list's items after the first `count`.
spec fn are_items_after(rest: json.Items, list: json.Node, count: Int) -> Bool {
  items = json.item_offsets(list.document_text(), list.offset())
  0 <= count <= items.size
    and rest.remaining_offsets() == items[count..]
    and rest.document_text() == list.document_text()
    and rest.is_in_fully_parsed_doc()
    and not rest.last_duplicate_wins()
}

spec fn Reader.has_nothing_inside(self) -> Bool {
  every path: FieldPath {
    if is_within(path, @path) and path.size > @path.size { not @declaration.values.has(path) }
  }
}

// Whether it has read the first `count` members or items of `node`, and changed nothing else.
spec fn Reader.has_read(self, node: json.Node, count: Int, before: Declaration) -> Bool {
  text = node.document_text()
  every path: FieldPath {
    if is_within(path, @path) and path.size > @path.size {
      if position_of(text, @rules, @path, node.offset(), path[@path.size]) is some(position)
          and position < count {
        is_value_at(text, @rules, path, @declaration.values.get(path))
      } else {
        not @declaration.values.has(path)
      }
    } else {
      @declaration.values.get(path) == before.values.get(path)
    }
  }
}

// Whether it has read all that's inside `node`, and changed nothing else.
spec fn Reader.has_read_inside(self, node: json.Node, before: Declaration) -> Bool {
  every path: FieldPath {
    if is_within(path, @path) and path.size > @path.size {
      is_value_at(node.document_text(), @rules, path, @declaration.values.get(path))
    } else {
      @declaration.values.get(path) == before.values.get(path)
    }
  }
}

// Whether it has read `node` and all that's inside it, and changed nothing else.
spec fn Reader.has_read_all(self, node: json.Node, before: Declaration) -> Bool {
  every path: FieldPath {
    if is_within(path, @path) {
      is_value_at(node.document_text(), @rules, path, @declaration.values.get(path))
    } else {
      @declaration.values.get(path) == before.values.get(path)
    }
  }
}

proof fn read_to_the_end(reader: Reader, node: json.Node, count: Int, before: Declaration) {
  require reader.is_at(node), reader.has_read(node, count, before)
  require every step: Step {
    if position_of(node.document_text(), reader.rules, reader.path, node.offset(), step)
        is some(position) {
      position < count
    }
  }

  claim reader.has_read_inside(node, before)

  // If a step leads nowhere, neither does a path that goes through it.
  spec text = node.document_text()
  prove every path: FieldPath {
    if is_within(path, reader.path)
        and path.size > reader.path.size
        and position_of(text, reader.rules, reader.path, node.offset(), path[reader.path.size])
          is none {
      offset_of(text, reader.rules, path) is none
    }
  }
}

// A value that's owned whole has no fields inside it.
proof fn nothing_to_read(reader: Reader, node: json.Node) {
  claim if reader.is_entering(node)
      and not json.is_object_at(node.document_text(), node.offset())
      and (not json.is_list_at(node.document_text(), node.offset())
        or list_for(reader.rules.keyed_lists, reader.path) is none) {
    reader.has_read_inside(node, reader.declaration)
  } by {
    read_to_the_end(reader, node, 0, reader.declaration)
  }
}

proof fn nothing_inside_undeclared(declaration: Declaration, outer: FieldPath) {
  require outer.size > 0, not declaration.values.has(outer)
  claim every path: FieldPath {
    if is_within(path, outer) { not declaration.values.has(path) }
  }

  prove every path, _ in declaration.values {
    if outer.size < path.size {
      declaration.values.get(path[..outer.size]) == path[outer.size].container()
    }
  }
}

// The parser skips a byte-order mark, which has no escapes in it.
proof fn mark_is_no_surrogate(text: [u8]) {
  claim grammar.lone_surrogate_from(json.without_bom(text), 0)
    == grammar.lone_surrogate_from(text, 0)

  if text.starts_with("\u{feff}") { surrogates_shift(text, 0) }
}

proof fn surrogates_shift(text: [u8], at: Int) {
  require text.size >= 3, at >= 0
  claim grammar.lone_surrogate_from(text[3..], at) == grammar.lone_surrogate_from(text, at + 3)
}
