// Why no two paths are spelled alike: a reader could tell where each step ends.

part of fields

// Spells a path from the front, with a dot before its first member too.
spec fn steps_spelling(path: [Step]) -> [u8] {
  claim if path.size == 0 { result.size == 0 } else { result.size > 0 and result[0] is '.' | '[' }

  first = path.first() else return []
  step_spelling(first) + steps_spelling(path[1..])
}

proof fn steps_from_back(path: [Step]) {
  require path.size > 0
  claim steps_spelling(path)
    == steps_spelling(path[..path.size - 1]) + step_spelling(path[path.size - 1])

  if path.size > 1 { steps_from_back(path[1..]) }
}

// A path's spelling shows whether a dot was left off its front.
proof fn path_from_steps(path: [Step]) {
  claim (path_spelling(path).size == 0) == (path.size == 0)
  claim if path.size > 0 {
    (path_spelling(path)[0] == '[') == (path[0] is not :member(_))
  }

  claim steps_spelling(path)
    == if path.first() is some(:member(_)) {
      ['.'] + path_spelling(path)
    } else {
      path_spelling(path)
    }

  if path.size > 0 {
    path_from_steps(path[..path.size - 1])
    steps_from_back(path)
  }
}

proof fn step_ends_clearly(a: Step, after_a: [u8], b: Step, after_b: [u8]) {
  require step_spelling(a) + after_a == step_spelling(b) + after_b
  require spelling.ends_word(after_a), spelling.ends_word(after_b)
  claim a == b and after_a == after_b

  if a is :member(x) and b is :member(y) { spelling.name_ends_clearly(x, after_a, y, after_b) }

  if a is :item(x) and b is :item(y) { spelling.key_text_ends_clearly(x, after_a, y, after_b) }

  if a is :entry(x) and b is :entry(y) {
    spelling.value_ends_clearly(x, [']'] + after_a, y, [']'] + after_b)
  }

  // An entry starts with an equals sign, and a key doesn't.
  if a is :item(key) { spelling.key_starts_clearly(key) }
  if b is :item(key) { spelling.key_starts_clearly(key) }
}

proof fn steps_are_spelled_apart(a: [Step], b: [Step]) {
  require steps_spelling(a) == steps_spelling(b)
  claim a == b

  if a.size > 0 {
    step_ends_clearly(a[0], steps_spelling(a[1..]), b[0], steps_spelling(b[1..]))
    steps_are_spelled_apart(a[1..], b[1..])
  }
}
