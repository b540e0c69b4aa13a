// What a JSON text declares, in terms of offsets into it. The claims about reading are written in
// these terms, and none of this runs.

import json
import ./declaration { Declaration }
import ./fields { FieldPath, Step, Value }
import ./keys { list_for }
import ./rules { Rules }
import ./spelling { name_spelling, value_spelling }

// The library claims nothing of `normalize`, so a proof only knows that it was called on this text.
pub spec fn normalized(source: [u8]) -> [u8] {
  opaque

  if source.size <= 1 << 48 and json.normalize(source) returns text { text.bytes } else { [] }
}

// The string, number or boolean at offset `at`, as it's spelled in a key.
pub spec fn scalar_spelling(text: [u8], at: Int) -> [u8] {
  if json.text_at(text, at) is some(string) { return json.quoted(string) }
  if json.number_at(text, at) is some(number) { return normalized(number) }
  if json.bool_at(text, at) == true { "true".bytes } else { "false".bytes }
}

// The key of the item at offset `at`, as it's spelled in a path.
pub spec fn key_at(text: [u8], at: Int, names: [Text]) -> [u8] {
  names
    .map(
      name => name_spelling(name)
        + ['=']
        + scalar_spelling(text, json.first_member_offset(text, at, name))
    )
    .join(",")
}

// Whether the library's claims tie this node, and all that's inside it, to its document's text.
pub spec fn is_readable(node: json.Node) -> Bool {
  node.is_in_fully_parsed_doc() and not node.last_duplicate_wins()
}

// Which member, item or entry a step leads to, in the value that has this path and offset.
pub spec fn position_of(text: [u8], rules: Rules, path: [Step], at: Int, step: Step) -> Int? {
  match step {
    :member(name) => {
      if rules.is_whole_at(path) { return none }
      json.name_offsets(text, at).find_where(each => json.text_at(text, each) == some(name.bytes))
    }
    :item(key) => {
      list = try list_for(rules.keyed_lists, path)
      json.item_offsets(text, at).find_where(each => key_at(text, each, list.key) == key.text)
    }
    :entry(entry) => {
      if not rules.has_set_at(path) { return none }
      json.item_offsets(text, at)
        .find_where(each => scalar_spelling(text, each) == value_spelling(entry))
    }
  }
}

// The offset of the value that a path leads to.
pub spec fn offset_of(text: [u8], rules: Rules, path: [Step]) -> Int? {
  last = path.last() else return json.top_value_offset(text)
  outer = try offset_of(text, rules, path[..path.size - 1])
  position = try position_of(text, rules, path[..path.size - 1], outer, last)
  match last {
    :member(_) => json.value_offset_of(text, json.name_offsets(text, outer)[position])
    :item(_) | :entry(_) => json.item_offsets(text, outer)[position]
  }
}

// Whether `value` is what the text has at this path, or is none if the text has nothing there.
pub spec fn is_value_at(text: [u8], rules: Rules, path: [Step], value: Value?) -> Bool {
  at = offset_of(text, rules, path) else return value is none
  if path.last() is some(:entry(entry)) {
    return value is some(:whole(whole)) and whole == value_spelling(entry)
  }

  if json.is_object_at(text, at) and not rules.is_whole_at(path) { return value == :object }
  if json.is_list_at(text, at) and list_for(rules.keyed_lists, path) is not none {
    return value == :keyed_list
  }

  if json.is_list_at(text, at) and rules.has_set_at(path) { return value == :set }
  value is some(:whole(whole)) and whole == normalized(json.compact_text_at(text, at))
}

// Whether the declaration has every field of the text, with its value, and no others.
pub spec fn is_declared_by(declaration: Declaration, text: [u8], rules: Rules) -> Bool {
  not declaration.values.has(FieldPath()) and every path: FieldPath {
    if path.size > 0 {
      is_value_at(json.without_bom(text), rules, path, declaration.values.get(path))
    }
  }
}
