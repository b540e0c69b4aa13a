// What the reader has declared at each point of its walk through a document.

part of reading

// Whether `inner` is `outer`, or is inside it.
spec fn is_within(inner: [Step], outer: [Step]) -> Bool {
  inner.size >= outer.size and inner[..outer.size] == outer
}

spec fn Reader.is_at(self, node: json.Node) -> Bool {
  is_whole_text(node) and offset_of(node.document_text(), @rules, @path) == node.offset()
}

spec fn Reader.is_entering(self, node: json.Node) -> Bool { @is_at(node) and @has_nothing_inside() }

spec fn Reader.is_back_at(self, start: Reader) -> Bool {
  @path == start.path and identical(@rules, start.rules) and @max_path_bytes == start.max_path_bytes
}

// Whether `rest` has an object's members after the first `count`.
spec fn are_members_after(rest: json.Members, object: json.Node, count: Int) -> Bool {
  names = json.name_offsets(object.document_text(), object.offset())
  0 <= count <= names.size
    and rest.remaining_offsets() == names[count..]
    and rest.document_text() == object.document_text()
    and rest.is_in_fully_parsed_doc()
    and not rest.last_duplicate_wins()
}

// Whether `rest` has a list's items after the first `count`.
spec fn are_items_after(rest: json.Items, list: json.Node, count: Int) -> Bool {
  items = json.item_offsets(list.document_text(), list.offset())
  0 <= count <= items.size
    and rest.remaining_offsets() == items[count..]
    and rest.document_text() == list.document_text()
    and rest.is_in_fully_parsed_doc()
    and not rest.last_duplicate_wins()
}

spec fn Reader.has_nothing_inside(self) -> Bool {
  every path: FieldPath {
    if is_within(path, @path) and path.size > @path.size { not @declaration.values.has(path) }
  }
}

// Whether it has read the first `count` members or items of `node`, and changed nothing else.
spec fn Reader.has_read(self, node: json.Node, count: Int, before: Declaration) -> Bool {
  text = node.document_text()
  every path: FieldPath {
    if is_within(path, @path) and path.size > @path.size {
      if position_of(text, @rules, @path, node.offset(), path[@path.size]) is some(position)
          and position < count {
        is_value_at(text, @rules, path, @declaration.values.get(path))
      } else {
        not @declaration.values.has(path)
      }
    } else {
      @declaration.values.get(path) == before.values.get(path)
    }
  }
}

// Whether it has read all that's inside `node`, and changed nothing else.
spec fn Reader.has_read_inside(self, node: json.Node, before: Declaration) -> Bool {
  every path: FieldPath {
    if is_within(path, @path) and path.size > @path.size {
      is_value_at(node.document_text(), @rules, path, @declaration.values.get(path))
    } else {
      @declaration.values.get(path) == before.values.get(path)
    }
  }
}

// Whether it has read `node` and all that's inside it, and changed nothing else.
spec fn Reader.has_read_all(self, node: json.Node, before: Declaration) -> Bool {
  every path: FieldPath {
    if is_within(path, @path) {
      is_value_at(node.document_text(), @rules, path, @declaration.values.get(path))
    } else {
      @declaration.values.get(path) == before.values.get(path)
    }
  }
}

// Whether it has added the defaults of those of `names` that were missing, and changed nothing
// else.
spec fn Reader.has_filled_in(self, list: KeyedList, names: [Text], before: Declaration) -> Bool {
  every path: FieldPath {
    if is_within(path, @path)
        and path.size == @path.size + 1
        and path[@path.size] is :member(name)
        and names.has(name)
        and not before.values.has(path) {
      is_spelled(@declaration.values.get(path), default_spelling(list, name))
    } else {
      @declaration.values.get(path) == before.values.get(path)
    }
  }
}

// Whether no default is a field directly inside the value that's being read.
spec fn Reader.has_no_defaults(self) -> Bool {
  @rules.list_around(@path) is none or @rules.is_whole_at(@path)
}

spec fn member_count(object: json.Node) -> Int {
  json.name_offsets(object.document_text(), object.offset()).size
}

// If a step leads nowhere, neither does a path that goes through it.
proof fn leads_nowhere(text: [u8], rules: Rules, outer: [Step], at: Int, path: [Step]) {
  require offset_of(text, rules, outer) == at, is_within(path, outer), path.size > outer.size
  require position_of(text, rules, outer, at, path[outer.size]) is none
  claim offset_of(text, rules, path) is none
  claim path.size == outer.size + 1 or offset_of(text, rules, path[..path.size - 1]) is none

  if path.size > outer.size + 1 { leads_nowhere(text, rules, outer, at, path[..path.size - 1]) }
}

// Whether this path goes into `node` by a step that the text doesn't have.
spec fn Reader.is_unwritten(self, node: json.Node, path: [Step]) -> Bool {
  is_within(path, @path)
    and path.size > @path.size
    and position_of(node.document_text(), @rules, @path, node.offset(), path[@path.size]) is none
}

proof fn read_to_the_end(reader: Reader, node: json.Node, count: Int, before: Declaration) {
  require reader.is_at(node), reader.has_read(node, count, before), reader.has_no_defaults()
  require every step: Step {
    if position_of(node.document_text(), reader.rules, reader.path, node.offset(), step)
        is some(position) {
      position < count
    }
  }

  claim reader.has_read_inside(node, before)

  spec text = node.document_text()
  prove every path: FieldPath {
    if reader.is_unwritten(node, path) { is_value_at(text, reader.rules, path, none) }
  } by {
    leads_nowhere(text, reader.rules, reader.path, node.offset(), path)
  }
}

// An item's fields are its members, and then the defaults that it leaves out.
proof fn defaults_complete_item(
  written: Reader,
  filled: Reader,
  item: json.Node,
  list: KeyedList,
  before: Declaration,
) {
  require written.is_at(item), json.is_object_at(item.document_text(), item.offset())
  require written.rules.list_around(written.path) == list,
    not written.rules.is_whole_at(written.path)
  require written.has_read(item, member_count(item), before)
  require filled.is_back_at(written), filled.has_filled_in(list, list.key, written.declaration)
  claim filled.has_read_inside(item, before)

  spec text = item.document_text()
  prove every path: FieldPath {
    if written.is_unwritten(item, path) {
      is_value_at(text, written.rules, path, filled.declaration.values.get(path))
    }
  } by {
    leads_nowhere(text, written.rules, written.path, item.offset(), path)
  }
}

// A value that's owned whole has no fields inside it.
proof fn nothing_to_read(reader: Reader, node: json.Node) {
  claim if reader.is_entering(node)
      and reader.has_no_defaults()
      and (not json.is_object_at(node.document_text(), node.offset())
        or reader.rules.is_whole_at(reader.path))
      and (not json.is_list_at(node.document_text(), node.offset())
        or (list_for(reader.rules.keyed_lists, reader.path) is none
          and not reader.rules.has_set_at(reader.path))) {
    reader.has_read_inside(node, reader.declaration)
  } by {
    read_to_the_end(reader, node, 0, reader.declaration)
  }
}

proof fn nothing_inside_undeclared(declaration: Declaration, outer: FieldPath) {
  require outer.size > 0, not declaration.values.has(outer)
  claim every path: FieldPath {
    if is_within(path, outer) { not declaration.values.has(path) }
  }

  prove every path, _ in declaration.values {
    if outer.size < path.size {
      declaration.values.get(path[..outer.size]) == path[outer.size].container()
    }
  }
}

// The parser skips a byte-order mark, which has no escapes in it.
proof fn mark_is_no_surrogate(text: [u8]) {
  claim grammar.lone_surrogate_from(json.without_bom(text), 0)
    == grammar.lone_surrogate_from(text, 0)

  if text.starts_with("\u{feff}") { surrogates_shift(text, 0) }
}

proof fn surrogates_shift(text: [u8], at: Int) {
  require text.size >= 3, at >= 0
  claim grammar.lone_surrogate_from(text[3..], at) == grammar.lone_surrogate_from(text, at + 3)
}
