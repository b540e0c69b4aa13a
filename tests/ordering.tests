import fieldowners { KeyedList, Place, SharedRecord }
import ./helpers { owners }

const keyed_lists: List<KeyedList> = [KeyedList { at: ["env"], key: ["name"] }]

// Returns a declaration with an item for each word.
fn env(names: Str) -> Text {
  `{"env":[` + names.words().map(name => "\{\"name\":\"{name}\"}").join(",") + "]}"
}

// Items are ordered alike whether or not they're owned whole.
fn each_whole_objects() -> List<Place> {
  if each(false, true) { [["env"]] } else { [] }
}

fn empty() -> SharedRecord {
  SharedRecord.new(keyed_lists, whole_objects: each_whole_objects())
}

test "a list that only I write takes my order, and keeps its owners" {
  before = empty().submit("ann", env("a b c"))
  after = before.submit("ann", env("c a b"))
  expect after.record() == env("c a b") and after.owned_by("ann") == env("c a b")
  expect after.ownership().entry_list() == before.ownership().entry_list()
}

test "my items trade places around another writer's, whether or not I share those" {
  config = empty().submit("ann", env("a")).submit("bot", env("x")).submit("ann", env("a b"))
  expect config.submit("ann", env(each("b a", "x b a", "b a x"))).record() == env("b x a")
}

test "a record is restored in its saved order, and a removed item leaves no place to trade" {
  whole_objects = each_whole_objects()
  saved = SharedRecord.new(keyed_lists, [], whole_objects)
    .submit("ann", env("a"))
    .submit("bot", env("x"))
    .submit("ann", env("a b c"))
  expect saved.record() == env("a x b c")

  config = SharedRecord.restore(saved.record(), saved.ownership(), keyed_lists, [], whole_objects)
  expect config.record() == env("a x b c")
  expect config.submit("ann", env("c b")).record() == env("x c b")
}

test "shared items don't move, even by force" {
  var config = empty().submit("ann", env("a b"))
  for force in [false, true] {
    config = config.submit("bot", env("b a"), force)
    expect config.record() == env("a b")
    expect owners(config, `env[name="a"]`) == "ann bot"
    expect owners(config, `env[name="b"]`) == "ann bot"
  }
}

test "items that were shared take my order when I next submit" {
  config = empty().submit("ann", env("a b")).submit("bot", env("b a")).submit("ann", `{}`)
  expect config.record() == env("a b")
  expect config.submit("bot", env("b a")).record() == env("b a")
}

test "a whole item that I take by force trades places with my others" {
  config = SharedRecord.new(keyed_lists, whole_objects: [["env"]])
    .submit("bot", env("t x"))
    .submit("ann", env("a"))
    .submit("ann", `{"env":[{"name":"a"},{"name":"t","value":1}]}`, force: true)
  expect config.record() == `{"env":[{"name":"a"},{"name":"x"},{"name":"t","value":1}]}`
}
