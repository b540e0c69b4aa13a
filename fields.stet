// How a field is named, and what it can hold. A record is taken apart into one field for each
// member and each item of a keyed list, at any depth.

import json

// An item is named by its key, which is spelled like name="web",port=80.
pub type Step = member(Text) | item(Text)

// The steps from the top of the record down to a field.
pub type FieldPath = List<Step>

// An object and a keyed list are fields too, but their contents are fields of their own. So two
// writers agree on an object whatever each puts in it. Anything else is owned whole, and is kept as
// normalized JSON, so that two values are equal exactly when their texts are.
pub type Value = object | keyed_list | whole(Text)

// Returns what a field has to hold for this step to lead into it.
pub fn Step.container(self) -> Value {
  match self {
    :member(_) => :object
    :item(_) => :keyed_list
  }
}

// Spells a path for callers, as in containers[name="web"].image. No two paths are spelled alike.
pub fn spell_path(path: [Step]) -> Text {
  var text = ""
  for index, step in path {
    match step {
      :member(name) => {
        if index > 0 { text.push('.') }
        text.add(spell_name(name))
      }
      :item(key) => text.add("[{key}]")
    }
  }

  text
}

// Quotes a member's name unless it's a plain word.
pub fn spell_name(name: Str) -> Text {
  is_plain = name.bytes.all(byte => byte.is_letter() or byte.is_digit() or byte is '_' | '-')
  if is_plain and not name.is_empty() { name } else { json.quote(name) }
}

expect spell_path([:member("pods"), :item("id=1"), :member("max-cpu")]) == "pods[id=1].max-cpu"
expect spell_path([:member("a.b"), :member(""), :member(`"`)]) == `"a.b".""."\""`
