// How a member's name, an item's key and a set's entry are spelled in a path.

part proofs/spelling

import json

// An item's key, which is spelled like name="web",port=80. Only the text is kept, since each field
// inside the item has a copy.
pub type Key { pub readonly text: Text }
  claim is_key_spelling(@text)

pub data KeyMember { name: Text, value: KeyValue }

// What a member of a key can hold, and what an entry of a set can be.
pub type KeyValue = text(Text) | number(Numeral) | bool(Bool)

// A number as `json.normalize` spells it. That function claims nothing, so this is checked as the
// program runs.
pub type Numeral = Text where it.bytes.all(byte => byte is '0'..='9' | '-' | '+' | '.' | 'e')

pub fn Key.of(members: [KeyMember]) -> Key {
  claim result.text == key_spelling(members)

  var text = ""
  for index, member in members {
    if index > 0 { text.push(',') }
    text.add(spell_name(member.name))
    text.push('=')
    spell_value_into(edit text, member.value)
  }

  Key { text }
}

// Spells a value as JSON, which is how a path has it too.
pub fn spell_value(value: KeyValue) -> Text {
  claim result == value_spelling(value)

  var text = ""
  spell_value_into(edit text, value)
  text
}

fn spell_value_into(edit text: Text, value: KeyValue) {
  claim text == old text + value_spelling(value)

  match value {
    :text(string) => json.quote_into(edit text, string)
    :number(numeral) => text.add(numeral)
    :bool(flag) => text.add(if flag { "true" } else { "false" })
  }
}

// Quotes a member's name unless it's a plain word.
pub fn spell_name(name: Str) -> Text {
  claim result == name_spelling(name)

  is_plain = name.bytes.all(byte => byte.is_letter() or byte.is_digit() or byte is '_' | '-')
  if is_plain and not name.is_empty() { name } else { json.quote(name) }
}

// No two keys are spelled alike.
pub proof fn keys_are_spelled_apart(a: [KeyMember], b: [KeyMember]) {
  claim (key_spelling(a) == key_spelling(b)) == (a == b)

  if key_spelling(a) == key_spelling(b) { key_ends_clearly(a, [], b, []) }
}

// No two values are spelled alike.
pub proof fn values_are_spelled_apart(a: KeyValue, b: KeyValue) {
  claim (value_spelling(a) == value_spelling(b)) == (a == b)

  if value_spelling(a) == value_spelling(b) { value_ends_clearly(a, [']'], b, [']']) }
}

// The claims are written in terms of these definitions.

pub spec fn is_word_byte(byte: u8) -> Bool { byte is 'a'..='z' | 'A'..='Z' | '0'..='9' | '_' | '-' }

pub spec fn is_word(name: [u8]) -> Bool {
  name.size > 0 and every byte in name { is_word_byte(byte) }
}

pub spec fn name_spelling(name: [u8]) -> [u8] {
  if is_word(name) { name } else { json.quoted(name) }
}

pub spec fn value_spelling(value: KeyValue) -> [u8] {
  match value {
    :text(text) => json.quoted(text)
    :number(numeral) => numeral.bytes
    :bool(flag) => if flag { "true".bytes } else { "false".bytes }
  }
}

pub spec fn member_spelling(member: KeyMember) -> [u8] {
  name_spelling(member.name) + ['='] + value_spelling(member.value)
}

pub spec fn key_spelling(members: [KeyMember]) -> [u8] {
  last = members.last() else return []
  if members.size == 1 { return member_spelling(last) }
  key_spelling(members[..members.size - 1]) + [','] + member_spelling(last)
}

pub spec fn is_key_spelling(text: [u8]) -> Bool {
  opaque

  any members: List<KeyMember> { text == key_spelling(members) }
}
