// What a JSON text declares, in terms of offsets into it. The claims about reading are written in
// these terms, and none of this runs.

import json
import ./spelling { name_spelling }

// The library claims nothing of `normalize`, so a proof knows only that it's a function of its
// text.
pub spec fn normalized(source: [u8]) -> [u8] {
  opaque

  if source.size <= 1 << 48 and json.normalize(source) returns text { text.bytes } else { [] }
}

pub spec fn scalar_spelling(text: [u8], at: Int) -> [u8] {
  if json.text_at(text, at) is some(string) { return json.quoted(string) }
  if json.number_at(text, at) is some(number) { return normalized(number) }
  if json.bool_at(text, at) == true { "true".bytes } else { "false".bytes }
}

// The key of the item at offset `at`, as it's spelled in a path.
pub spec fn key_at(text: [u8], at: Int, names: [Text]) -> [u8] {
  names
    .map(
      name => name_spelling(name)
        + ['=']
        + scalar_spelling(text, json.first_member_offset(text, at, name))
    )
    .join(",")
}

pub spec fn is_readable(node: json.Node) -> Bool {
  node.is_in_fully_parsed_doc() and not node.last_duplicate_wins()
}
