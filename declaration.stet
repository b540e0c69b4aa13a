// The fields that one writer submits.

import ./fields { FieldPath, Step, Value, path_spelling }

pub type Declaration { pub readonly values: Map<FieldPath, Value> }
  // Declaring a field declares everything around it.
  claim every path, _ in @values {
    every depth in 1..path.size { @values.get(path[..depth]) == path[depth].container() }
  }

pub fn Declaration.new() -> Declaration { Declaration { values: Map() } }

// Declares a field inside one that's already declared. Returns false, and changes nothing, if the
// field is declared already.
pub fn Declaration.add(edit self, path: [Step], take value: Value) -> Bool {
  require not path.is_empty()
  require path.size == 1 or @values.get(path[..path.size - 1]) == path[path.size - 1].container()
  claim result == not (old @values).has(path)
  claim every other: FieldPath {
    @values.get(other)
      == if result and other == path { some(old value) } else { (old @values).get(other) }
  }

  if @values.has(path) { return false }
  @values[path] = value
  true
}

// Whether a record that follows this declaration can't have `value` at `path`. That's so if it
// declares another value there, or something further up that has no room for the field.
pub fn Declaration.rules_out(self, path: [Step], value: Value) -> Bool {
  if @values.get(path) is some(declared) { return declared != value }

  any depth in 1..path.size {
    @values.get(path[..depth]) is some(declared) and declared != path[depth].container()
  }
}

// The size of all its fields' paths together, as an ownership table spells them.
pub spec fn Declaration.path_bytes(self) -> Int {
  @values.keys().sum(path => path_spelling(path).size)
}

// Whether something around this path is declared as a kind of value that the path can't go through.
pub spec fn Declaration.has_no_room_for(self, path: [Step]) -> Bool {
  any depth in 1..path.size {
    @values.get(path[..depth]) is some(declared) and declared != path[depth].container()
  }
}
