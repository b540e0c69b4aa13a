// How a field is named, and what it can hold. A record is taken apart into one field for each
// member and each item of a keyed list, at any depth.

import ./spelling { Key, KeyMember, spell_name }

pub type Step = member(Text) | item(Key)

// The steps from the top of the record down to a field.
pub type FieldPath = List<Step>

// An object and a keyed list are fields too, but their contents are fields of their own. So two
// writers agree on an object whatever each puts in it. Anything else is owned whole, and is kept as
// normalized JSON, so that two values are equal exactly when their texts are.
pub type Value = object | keyed_list | whole(Text)

// Returns what a field has to hold for this step to lead into it.
pub fn Step.container(self) -> Value {
  match self {
    :member(_) => :object
    :item(_) => :keyed_list
  }
}

// Spells a path for callers, as in containers[name="web"].image. No two paths are spelled alike.
pub fn spell_path(path: [Step]) -> Text {
  var text = ""
  for index, step in path {
    match step {
      :member(name) => {
        if index > 0 { text.push('.') }
        text.add(spell_name(name))
      }
      :item(key) => text.add("[{key.text}]")
    }
  }

  text
}

expect spell_path([
  :member("pods"),
  :item(Key.of([KeyMember { name: "id", value: :number("1") }])),
  :member("max-cpu"),
]) == "pods[id=1].max-cpu"

expect spell_path([:member("a.b"), :member(""), :member(`"`)]) == `"a.b".""."\""`
