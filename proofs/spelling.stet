// Each of these shows that a reader could tell where one part of a path ends, and what it stands
// for: if two texts are equal, so are the parts that they start with, and what follows those.

part of spelling

pub spec fn ends_word(rest: [u8]) -> Bool { rest.size == 0 or not is_word_byte(rest[0]) }

pub spec fn ends_value(rest: [u8]) -> Bool { rest.size > 0 and rest[0] is ',' | ']' }

proof fn quoted_ends_clearly(a: [u8], after_a: [u8], b: [u8], after_b: [u8]) {
  require json.quoted(a) + after_a == json.quoted(b) + after_b
  claim a == b and after_a == after_b

  json.quote_round_trip([], a, after_a)
  json.quote_round_trip([], b, after_b)
}

proof fn name_starts_clearly(name: [u8]) {
  claim name_spelling(name).size > 0
  claim if is_word(name) {
    is_word_byte(name_spelling(name)[0])
  } else {
    name_spelling(name)[0] == '"'
  }
}

pub proof fn name_ends_clearly(a: [u8], after_a: [u8], b: [u8], after_b: [u8]) {
  require name_spelling(a) + after_a == name_spelling(b) + after_b
  require ends_word(after_a), ends_word(after_b)
  claim a == b and after_a == after_b

  // The first byte says whether it's quoted, and a word ends at the first byte that isn't its own.
  name_starts_clearly(a)
  name_starts_clearly(b)  // The same byte starts both, so both are quoted or neither is.
  if not is_word(a) { quoted_ends_clearly(a, after_a, b, after_b) }
}

pub proof fn value_ends_clearly(a: KeyValue, after_a: [u8], b: KeyValue, after_b: [u8]) {
  require value_spelling(a) + after_a == value_spelling(b) + after_b
  require ends_value(after_a), ends_value(after_b)
  claim a == b and after_a == after_b

  if a is :text(x) and b is :text(y) { quoted_ends_clearly(x, after_a, y, after_b) }
}

proof fn member_ends_clearly(a: KeyMember, after_a: [u8], b: KeyMember, after_b: [u8]) {
  require member_spelling(a) + after_a == member_spelling(b) + after_b
  require ends_value(after_a), ends_value(after_b)
  claim a == b and after_a == after_b

  spec rest_a = value_spelling(a.value) + after_a
  spec rest_b = value_spelling(b.value) + after_b
  name_ends_clearly(a.name, ['='] + rest_a, b.name, ['='] + rest_b)
  value_ends_clearly(a.value, after_a, b.value, after_b)
}

// What follows a key's first member.
spec fn after_first(members: [KeyMember]) -> [u8] {
  if members.size <= 1 { [] } else { [','] + key_spelling(members[1..]) }
}

proof fn key_from_front(members: [KeyMember]) {
  require members.size > 0
  claim key_spelling(members) == member_spelling(members[0]) + after_first(members)

  if members.size > 1 { key_from_front(members[..members.size - 1]) }
}

proof fn key_ends_clearly(a: [KeyMember], after_a: [u8], b: [KeyMember], after_b: [u8]) {
  require key_spelling(a) + [']'] + after_a == key_spelling(b) + [']'] + after_b
  claim a == b and after_a == after_b
  decreases a.size

  if a.size > 0 {
    // Their first members are the same, and a comma says whether there are more.
    key_from_front(a)
    if b.size > 0 { key_from_front(b) }
    spec rest_a = after_first(a) + [']'] + after_a
    spec rest_b = after_first(b) + [']'] + after_b
    member_ends_clearly(a[0], rest_a, b[0], rest_b)
    if a.size > 1 { key_ends_clearly(a[1..], after_a, b[1..], after_b) }
  }
}

pub proof fn key_text_ends_clearly(a: Key, after_a: [u8], b: Key, after_b: [u8]) {
  require a.text + [']'] + after_a == b.text + [']'] + after_b
  claim a == b and after_a == after_b

  prove every of_a: List<KeyMember> {
    every of_b: List<KeyMember> {
      if a.text == key_spelling(of_a) and b.text == key_spelling(of_b) {
        a.text == b.text and after_a == after_b
      }
    }
  } by {
    key_ends_clearly(of_a, after_a, of_b, after_b)
  }
}

pub proof fn key_starts_clearly(key: Key) {
  claim key.text.size == 0 or key.text[0] != '='

  // A key starts with a name, which starts with a quote or a word's byte.
  prove every members: List<KeyMember> {
    if members.size > 0 {
      key_spelling(members).size > 0 and key_spelling(members)[0] != '='
    }
  }
}
