// What a JSON text declares, in terms of offsets into it. The claims about reading are written in
// these terms, and none of this runs.

import json
import json/grammar
import ./declaration { Declaration }
import ./defaults { default_spelling }
import ./fields { FieldPath, Step, Value }
import ./keys { KeyedList, list_for }
import ./rules { Rules }
import ./spelling { name_spelling, value_spelling }

// The library claims nothing of `normalize`, so a proof only knows that it was called on this text.
pub spec fn normalized(source: [u8]) -> [u8] {
  opaque

  if source.size <= 1 << 48 and json.normalize(source) returns text { text.bytes } else { [] }
}

// The string, number or boolean at offset `at`, as it's spelled in a key.
pub spec fn scalar_spelling(text: [u8], at: Int) -> [u8] {
  if json.text_at(text, at) is some(string) { return json.quoted(string) }
  if json.number_at(text, at) is some(number) { return normalized(number) }
  if json.bool_at(text, at) == true { "true".bytes } else { "false".bytes }
}

// The default that the item at offset `at` gets for this member, if it has no such member.
pub spec fn filled_in_at(text: [u8], at: Int, list: KeyedList, name: Str) -> [u8]? {
  if json.first_member_offset(text, at, name) < 0 { default_spelling(list, name) } else { none }
}

// One member of the key of the item at offset `at`, whether it's written or filled in.
pub spec fn key_value_at(text: [u8], at: Int, list: KeyedList, name: Str) -> [u8] {
  filled_in_at(text, at, list, name)
    else scalar_spelling(text, json.first_member_offset(text, at, name))
}

// The key of the item at offset `at`, as it's spelled in a path.
pub spec fn key_at(text: [u8], at: Int, list: KeyedList) -> [u8] {
  list.key.map(name => name_spelling(name) + ['='] + key_value_at(text, at, list, name)).join(",")
}

// The item at offset `at`, ending with the default for each of `names` that it leaves out.
pub spec fn completed_text_at(text: [u8], at: Int, list: KeyedList, names: [Text]) -> [u8] {
  name = names.last() else return json.compact_text_at(text, at)
  object = completed_text_at(text, at, list, names[..names.size - 1])
  value = filled_in_at(text, at, list, name) else return object
  start = if object == `{}`.bytes { `{`.bytes } else { object[..max(object.size - 1, 0)] + [','] }
  start + json.quoted(name) + [':'] + value + ['}']
}

// Whether the library's claims tie this node, and all that's inside it, to its document's text.
pub spec fn is_readable(node: json.Node) -> Bool {
  node.is_in_fully_parsed_doc() and not node.last_duplicate_wins()
}

pub spec fn is_whole_text(node: json.Node) -> Bool {
  is_readable(node) and not grammar.lone_surrogate_from(node.document_text(), 0)
}

pub spec fn is_scalar(node: json.Node) -> Bool {
  json.text_at(node.document_text(), node.offset()) is not none
    or json.number_at(node.document_text(), node.offset()) is not none
    or json.bool_at(node.document_text(), node.offset()) is not none
}

// Which member, item or entry a step leads to, in the value that has this path and offset.
pub spec fn position_of(text: [u8], rules: Rules, path: [Step], at: Int, step: Step) -> Int? {
  match step {
    :member(name) => {
      if rules.is_whole_at(path) { return none }
      json.name_offsets(text, at).find_where(each => json.text_at(text, each) == some(name.bytes))
    }
    :item(key) => {
      list = try list_for(rules.keyed_lists, path)
      json.item_offsets(text, at).find_where(each => key_at(text, each, list) == key.text)
    }
    :entry(entry) => {
      if not rules.has_set_at(path) { return none }
      json.item_offsets(text, at)
        .find_where(each => scalar_spelling(text, each) == value_spelling(entry))
    }
  }
}

// The offset of the value that a path leads to.
pub spec fn offset_of(text: [u8], rules: Rules, path: [Step]) -> Int? {
  last = path.last() else return json.top_value_offset(text)
  outer = try offset_of(text, rules, path[..path.size - 1])
  position = try position_of(text, rules, path[..path.size - 1], outer, last)
  match last {
    :member(_) => json.value_offset_of(text, json.name_offsets(text, outer)[position])
    :item(_) | :entry(_) => json.item_offsets(text, outer)[position]
  }
}

// The default for this path, if it leads to a member of an item that the text has, and that isn't
// owned whole.
pub spec fn default_at(text: [u8], rules: Rules, path: [Step]) -> [u8]? {
  some(:member(name)) = path.last() else return none
  item = path[..path.size - 1]
  if rules.is_whole_at(item) or offset_of(text, rules, item) is none { return none }
  default_spelling(try rules.list_around(item), name)
}

pub spec fn is_spelled(value: Value?, spelled: [u8]?) -> Bool {
  text = spelled else return value is none
  value is some(:whole(whole)) and whole == text
}

// Whether `value` is what the text has at this path. Where the text has nothing, that's the path's
// default, or else none.
pub spec fn is_value_at(text: [u8], rules: Rules, path: [Step], value: Value?) -> Bool {
  at = offset_of(text, rules, path) else return is_spelled(value, default_at(text, rules, path))
  if path.last() is some(:entry(entry)) { return is_spelled(value, value_spelling(entry)) }
  if json.is_object_at(text, at) and not rules.is_whole_at(path) { return value == :object }
  if json.is_list_at(text, at) and list_for(rules.keyed_lists, path) is not none {
    return value == :keyed_list
  }

  if json.is_list_at(text, at) and rules.has_set_at(path) { return value == :set }
  if rules.list_around(path) is some(list) {
    return is_spelled(value, normalized(completed_text_at(text, at, list, list.key)))
  }

  is_spelled(value, normalized(json.compact_text_at(text, at)))
}

// Whether the declaration has every field of the text, with its value, and no others.
pub spec fn is_declared_by(declaration: Declaration, text: [u8], rules: Rules) -> Bool {
  not declaration.values.has(FieldPath()) and every path: FieldPath {
    if path.size > 0 {
      is_value_at(json.without_bom(text), rules, path, declaration.values.get(path))
    }
  }
}
