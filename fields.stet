// How a field is named, and what it can hold. A record is taken apart into one field for each
// member, each item of a keyed list and each entry of a set, at any depth.

part proofs/fields

import ./spelling {
  Key, KeyMember, KeyValue, name_spelling, spell_name, spell_value, value_spelling,
}

pub type Step = member(Text) | item(Key) | entry(KeyValue)

// The steps from the top of the record down to a field.
pub type FieldPath = List<Step>

// An object, a keyed list and a set are fields too, but their contents are fields of their own. So
// two writers agree on an object whatever each puts in it. Anything else is owned whole, and so is
// an object if the rules say so. It's kept as normalized JSON, so that two values are equal exactly
// when their texts are.
pub type Value = object | keyed_list | set | whole(Text)

// Returns what a field has to hold for this step to lead into it.
pub fn Step.container(self) -> Value {
  // The claims on tables and declarations call this, so it has its own.
  claim (result == :object) == (self is :member(_))
  claim (result == :keyed_list) == (self is :item(_))
  claim (result == :set) == (self is :entry(_))

  match self {
    :member(_) => :object
    :item(_) => :keyed_list
    :entry(_) => :set
  }
}

// Spells a path for callers, as in containers[name="web"].image. No two paths are spelled alike.
pub fn spell_path(path: [Step]) -> Text {
  claim result == path_spelling(path)

  var text = ""
  for index, step in path {
    match step {
      :member(name) => {
        if index > 0 { text.push('.') }
        text.add(spell_name(name))
      }
      :item(key) => text.add("[{key.text}]")
      :entry(entry) => text.add("[={spell_value(entry)}]")
    }
  }

  text
}

expect spell_path([
  :member("pods"),
  :item(Key.of([KeyMember { name: "id", value: :number("1") }])),
  :member("max-cpu"),
]) == "pods[id=1].max-cpu"

expect spell_path([:member("a.b"), :member(""), :member(`"`)]) == `"a.b".""."\""`

// No two paths are spelled alike.
pub proof fn paths_are_spelled_apart(a: [Step], b: [Step]) {
  about path_spelling(a), path_spelling(b)
  claim (path_spelling(a) == path_spelling(b)) == (a == b)

  if path_spelling(a) == path_spelling(b) {
    path_from_steps(a)
    path_from_steps(b)
    steps_are_spelled_apart(a, b)
  }
}

// The claims are written in terms of these definitions.

pub spec fn step_spelling(step: Step) -> [u8] {
  match step {
    :member(name) => ['.'] + name_spelling(name)
    :item(key) => ['['] + key.text + [']']
    :entry(entry) => ['[', '='] + value_spelling(entry) + [']']
  }
}

// A path doesn't start with a dot.
pub spec fn path_spelling(path: [Step]) -> [u8] {
  opaque

  last = path.last() else return []
  if path.size == 1 and last is :member(name) { return name_spelling(name) }
  path_spelling(path[..path.size - 1]) + step_spelling(last)
}
