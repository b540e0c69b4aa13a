fn path_of(dotted: Str) -> FieldPath { dotted.split('.').map(name => Step.member(name)) }

// Reads a list such as "a a.b=1", in which a path with no value is an object.
fn declared(list: Str) -> Declaration {
  var declaration = Declaration.new()
  for word in list.words() {
    (path, json) = word.cut('=')
    value: Value = if json is some(text) { :whole(text) } else { :object }
    expect declaration.add(path_of(path), value)
  }

  declaration
}

fn Table.after(self, writer: Str, list: Str) -> Table { @overridden(writer, declared(list)) }

fn Table.has(self, path: Str, value: Value, owners: [Text]) -> Bool {
  @fields.get(path_of(path)) == Field { value, owners: Set.of(owners) }
}

test "writers who agree share a field, until the last lets go" {
  var table = Table.new().after("ann", "a=1").after("bot", "a=1")
  expect table.has("a", :whole("1"), ["ann", "bot"])
  table = table.after("ann", "")
  expect table.has("a", :whole("1"), ["bot"])
  expect table.after("bot", "").fields.is_empty()
}

test "only another writer's field can conflict" {
  table = Table.new().after("ann", "a=1 b=1").after("bot", "b=1 c=1")
  expect table.conflicts("ann", declared("a=2 b=2 c=1 d=2")) == [path_of("b")]
  expect table.conflicts("ann", declared("")).is_empty()
}

test "replacing an object takes everything inside it" {
  table = Table.new().after("ann", "a a.b a.b.c=1 d=1")
  expect table.conflicts("bot", declared("a=1")) == ["a", "a.b", "a.b.c"].map(path_of)

  replaced = table.after("bot", "a=1")
  expect replaced.fields.keys() == ["a", "d"].map(path_of)
  expect replaced.has("a", :whole("1"), ["bot"]) and replaced.has("d", :whole("1"), ["ann"])
}

test "a conflict is refused unless it's forced" {
  table = Table.new().after("ann", "a=1 b=1")
  expect table.submit("bot", declared("a=1 b=2"), false) fails Blocked { paths: [path_of("b")] }

  forced = table.submit("bot", declared("a=1 b=2"), true)
  expect forced.has("a", :whole("1"), ["ann", "bot"]) and forced.has("b", :whole("2"), ["bot"])
}
