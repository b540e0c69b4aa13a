// What an item gets for the members of its key that it leaves out.

import json
import ./json_text { completed_text_at, filled_in_at, is_readable, is_whole_text, normalized }
import ./keys { KeyedList }
import ./spelling { KeyValue, spell_value, value_spelling }

pub type KeyDefault = text(Text) | number(JsonNumber) | bool(Bool)

// A number is given as text so that it's never rounded. It may be in any of JSON's spellings.
pub type JsonNumber = Text where json.Number.of(it) is not none

pub fn default_of(list: KeyedList, name: Str) -> KeyValue? fails json.Error {
  claim if succeeds {
    default_spelling(list, name)
      == if result is some(value) { some(value_spelling(value)) } else { none }
  }

  given = try list.defaults.first_where(each => each.0 == name)
  match given.1 {
    :text(text) => :text(text)
    :number(written) => :number(json.normalize(written))
    :bool(flag) => :bool(flag)
  }
}

// Returns a member's default, if it has one and the item leaves it out. A null isn't left out.
pub fn filled_in(list: KeyedList, item: json.Node, name: Str) -> KeyValue? fails json.Error {
  claim if succeeds and is_readable(item) {
    filled_in_at(item.document_text(), item.offset(), list, name)
      == if result is some(value) { some(value_spelling(value)) } else { none }
  }

  value = try default_of(list, name)
  if item.at(name).value() is :missing { value } else { none }
}

// Returns an item's JSON, with the defaults that it leaves out added at the end.
pub fn completed_json(list: KeyedList, item: json.Node) -> Text fails json.Error {
  claim if succeeds and is_whole_text(item) {
    result == completed_text_at(item.document_text(), item.offset(), list, list.key)
  }

  var object = item.json()
  for done, name in list.key {
    invariant if is_whole_text(item) {
      object == completed_text_at(item.document_text(), item.offset(), list, list.key[..done])
    }

    value = filled_in(list, item, name) else continue
    separator = if object == `{}` { "" } else { "," }
    object.truncate(object.size - 1)
    object.add("{separator}{json.quote(name)}:{spell_value(value)}}")
  }

  object
}

// The claims are written in terms of this definition.

// The first default that a list gives this member, as JSON.
pub spec fn default_spelling(list: KeyedList, name: Str) -> [u8]? {
  given = try list.defaults.first_where(each => each.0 == name)
  match given.1 {
    :text(text) => json.quoted(text)
    :number(written) => normalized(written)
    :bool(flag) => if flag { "true".bytes } else { "false".bytes }
  }
}
