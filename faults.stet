// The json library doesn't say where a name is repeated, a surrogate pair is cut in half or the
// nesting is too deep. This finds out, once a text has been refused.

import json

const lenient = json.Options { allow_duplicates: true, keep_deeper_raw: true }

// Says where and why the text is invalid, which it has to be.
pub fn fault_in(text: Str) -> json.Error {
  document = json.parse_with(text, lenient) catch error { return error }
  check_value(document.root()) catch error { return error }
  panic("a text was refused, but has no fault")
}

fn check_value(node: json.Node) fails json.Error {
  match node.value() {
    // allow(may-not-terminate): each call goes one level down, and stops at what was left raw.
    :list(items) => for item in items { check_value(item) }
    :object(members) => {
      for member in members { check_value(member.value) }
      check_names(node)
    }
    :text(_) if json.has_lone_surrogate(node.json()) => fail node.error("has half a surrogate pair")
    :raw => {
      error = node.error("is nested too deeply: the limit is {lenient.max_depth} levels")
      fail json.Error { ..error, cause: :too_deep }
    }
    else => {}
  }
}

// The object's values have been checked, so any half of a pair is in a name.
fn check_names(object: json.Node) fails json.Error {
  if json.has_lone_surrogate(object.json()) {
    fail object.error("has a name with half a surrogate pair")
  }

  var names = Set<Text>()
  for member in object.entries() {
    if names.has(member.name) {
      fail json.Error { ..member.value.error("appears twice"), cause: :duplicate_name }
    }

    names.add(member.name)
  }
}
