// Which lists are keyed, and how their items, and the entries of sets, are told apart.

part proofs/keys

import json
import ./defaults { KeyDefault, default_spelling, filled_in }
import ./fields { Step }
import ./json_text { is_readable, is_scalar, key_at, key_value_at, scalar_spelling }
import ./places { Place, is_at, leads_to, member_names }
import ./spelling { Key, KeyMember, KeyValue, keys_are_spelled_apart }

pub data KeyedList { at: Place, key: List<Text>, defaults: List<(Text, KeyDefault)> = [] }
  where not at.is_empty() and not key.is_empty() and defaults.all(((name, _)) => key.has(name))

// Returns the first of `lists` that's at this path.
pub fn keyed_list_at(lists: [KeyedList], path: [Step]) -> read KeyedList? {
  from lists
  claim result == list_for(lists, path)

  lists.first_where(list => is_at(list.at, path))
}

// Returns the step to an item. Two items get the same step just when their keys' values are equal.
pub fn step_to(list: KeyedList, item: json.Node) -> Step fails json.Error {
  claim if succeeds and is_readable(item) {
    result is :item(key) and key.text == key_at(item.document_text(), item.offset(), list)
  }

  if item.value() is not :object(_) { fail item.error("must be an object, as its list is keyed") }

  members = key_members(list, item)
  proof key_is_joined(members)
  :item(Key.of(members))
}

fn key_members(list: KeyedList, item: json.Node) -> List<KeyMember> fails json.Error {
  claim if succeeds {
    result.size == list.key.size and every at, name in list.key {
      result[at].name == name and result[at].value == member_value(list, item, name)
    }
  }

  claim if succeeds and is_readable(item) {
    every member in result {
      spelling.value_spelling(member.value)
        == key_value_at(item.document_text(), item.offset(), list, member.name)
    }
  }

  list.key.map(name => KeyMember { name, value: member_value(list, item, name) })
}

fn member_value(list: KeyedList, item: json.Node, name: Str) -> KeyValue fails json.Error {
  // A default never replaces what's written, even a null, and no other member may be left out.
  claim if succeeds
      and (item.at(name).value() is not :missing or default_spelling(list, name) is none) {
    result == key_value(item.at(name))
  }

  claim if succeeds and is_readable(item) {
    spelling.value_spelling(result) == key_value_at(item.document_text(), item.offset(), list, name)
  }

  filled_in(list, item, name) else key_value(item.at(name))
}

// An object or a list might have fields of its own, which other writers could add to, and so change
// the item's key. A null usually means that the writer had no key to give.
pub fn key_value(member: json.Node) -> KeyValue fails json.Error {
  claim match member.value() {
    :text(text) => succeeds and result is :text(kept) and kept == text
    :bool(flag) => succeeds and result == :bool(flag)
    :number(written) => if succeeds { result is :number(kept) and kept == json.normalize(written) }
    else => fails
  }

  claim if succeeds and member.is_parsed() {
    spelling.value_spelling(result) == scalar_spelling(member.document_text(), member.offset())
  }

  match member.value() {
    :text(text) => :text(text)
    :bool(flag) => :bool(flag)
    :number(written) => :number(json.normalize(written))
    else => fail member.error("must be a string, a number or a boolean, as it's the item's key")
  }
}

pub fn set_entry(node: json.Node) -> KeyValue fails json.Error {
  claim if succeeds { result == key_value(node) }
  claim if succeeds and node.is_parsed() { is_scalar(node) }

  if node.value() is not :text(_) | :number(_) | :bool(_) {
    fail node.error("must be a string, a number or a boolean, as its list is a set")
  }

  key_value(node)
}

// Two items are taken for the same one just when they agree on every member of the key.
pub proof fn keys_tell_items_apart(list: KeyedList, a: json.Node, b: json.Node) {
  claim if step_to(list, a) returns to_a and step_to(list, b) returns to_b {
    (to_a == to_b)
      == every name in list.key { member_value(list, a, name) == member_value(list, b, name) }
  }

  if key_members(list, a) returns of_a and key_members(list, b) returns of_b {
    keys_are_spelled_apart(of_a, of_b)
  }
}

// The claims are written in terms of these definitions.

// The first of `lists` that leads to this path, whichever items the path goes through.
pub spec fn list_for(lists: [KeyedList], path: [Step]) -> KeyedList? {
  lists.first_where(list => leads_to(list.at, member_names(path)))
}
