import fieldowners { KeyedList, SharedRecord }
import ./helpers { Rules, apart_or_whole, env, has_same_order, owners, plain_order, rows }

const keyed_lists: List<KeyedList> = [KeyedList { at: ["env"], key: ["name"] }]

// Items are ordered alike whether or not they're owned whole.
fn empty() -> SharedRecord {
  SharedRecord.new(keyed_lists, whole_objects: apart_or_whole(["env"]))
}

test "a list that only I write takes my order, and keeps its owners" {
  before = empty().submit("ann", env("a b c"))
  after = before.submit("ann", env("c a b"))
  expect after.record() == env("c a b") and after.owned_by("ann") == env("c a b")
  expect after.ownership().entry_list() == before.ownership().entry_list()
}

test "my items trade places around another writer's, and then pass it if I share it" {
  config = empty().submit("ann", env("a")).submit("bot", env("x")).submit("ann", env("a b"))
  expect config.submit("ann", env("b a")).record() == env("b x a")

  declaration = env(each("b x a", "x b a", "b a x"))
  expect config.submit("ann", declaration).record() == declaration
}

test "a record is restored in its saved order, and a removed item leaves no place to trade" {
  rules = Rules { keyed_lists, whole_objects: apart_or_whole(["env"]) }
  saved =
    rules.empty_record().submit("ann", env("a")).submit("bot", env("x")).submit("ann", env("a b c"))
  expect saved.record() == env("a x b c")

  config = rules.restored(saved)
  expect config.record() == env("a x b c")
  expect config.submit("ann", env("c b")).record() == env("x c b")
}

test "shared items don't move, even by force" {
  var config = empty().submit("ann", env("a b"))
  for force in [false, true] {
    config = config.submit("bot", env("b a"), force)
    expect config.record() == env("a b")
    expect owners(config, `env[name="a"]`) == "ann bot"
    expect owners(config, `env[name="b"]`) == "ann bot"
  }
}

test "items that were shared take my order when I next submit" {
  config = empty().submit("ann", env("a b")).submit("bot", env("b a")).submit("ann", `{}`)
  expect config.record() == env("a b")
  expect config.submit("bot", env("b a")).record() == env("b a")
}

test "my order is taken only once I declare what's still shared in the record's order" {
  var config = empty().submit("ann", env("a b c")).submit("bot", env("a b"))
  config = config.submit("ann", env("c b a"))
  expect config.record() == env("a b c")
  config = config.submit("bot", env("b"))
  expect config.record() == env("a b c")
  expect config.submit("ann", env("c b a")).record() == env("c b a")
}

test "a whole item that I take by force trades places with my others" {
  config = SharedRecord.new(keyed_lists, whole_objects: [["env"]])
    .submit("bot", env("t x"))
    .submit("ann", env("a"))
    .submit("ann", `{"env":[{"name":"a"},{"name":"t","value":1}]}`, force: true)
  expect config.record() == `{"env":[{"name":"a"},{"name":"x"},{"name":"t","value":1}]}`
}

test "a new item can go above the one that needs it" {
  config = empty().submit("ann", env("URL")).submit("ann", env("HOST URL"))
  expect config.record() == env("HOST URL")
}

test "each new item goes just ahead of the next that I declare, or else last" {
  config = empty().submit("ann", env("a")).submit("bot", env("x")).submit("ann", env("a b"))
  expect config.record() == env("a x b")
  expect config.submit("ann", env("b m n a z")).record() == env("b x m n a z")
}

test "a new item goes just ahead of a shared one, and stays there" {
  config = empty()
    .submit("ann", env("a b"))
    .submit("bot", env("b a"))
    .submit("bot", env("b a"), force: true)
    .submit("bot", env("n b"))
  expect config.record() == env("a n b")
  expect config.submit("ann", `{}`).record() == env("n b")
}

test "a new item gets to a shared one, unless two that I share are declared in another order" {
  // If they are, it goes only as near as the order of my own items allows.
  (record, bots, declared, if_in_order, if_swapped) = each(
    ("a x s", "x s", "n s a", "x n s a", "n a x s"),
    ("x a s", "x s", "n s a", "x n s a", "x n a s"),
    ("s a x", "s x", "a n s", "a n s x", "s a n x"),
    ("s a x", "s x", "a m n s", "a m n s x", "s a m n x"),
    ("s a x b t", "s x t", "b m s n t a", "b m s x n t a", "s b m x n a t"),
    ("s t", "s t", "m t n s", "m n s t", "m n s t"),
  )

  (pair, declared_pair, expected) =
    each(("", "", if_in_order), (" u v", " u v", if_in_order), (" u v", " v u", if_swapped))
  declaration = env(declared + declared_pair)
  config = empty()
    .submit("ann", env(record + pair))
    .submit("bot", env(bots + pair))
    .submit("ann", declaration, force: each(false, true))
  expect config.record() == env(expected + pair)
  expect config.submit("ann", declaration).record() == config.record()
}

test "my items, old or new, go on the side of a shared one that I declare, and stay there" {
  (first, second) = each(("HOST URL Z", "Z HOST URL"), ("URL A", "A HOST URL"))
  config = empty()
    .submit("ann", env(first))
    .submit("bot", env("URL"))
    .submit("ann", env(second), force: each(false, true))
  expect config.record() == env(second)

  anns_again = config.submit("ann", env(second))
  for again in [anns_again, anns_again.submit("bot", env("URL"))] {
    expect again.record() == config.record() and rows(again) == rows(config)
  }
}

test "another writer's member in one of my items doesn't stop me swapping it with another" {
  before = SharedRecord.new(keyed_lists)
    .submit("ann", env("a b"))
    .submit("bot", `{"env":[{"name":"a","mesh":true}]}`)
  after = before.submit("ann", env("b a"))
  expect after.record() == `{"env":[{"name":"b"},{"name":"a","mesh":true}]}`
  expect rows(after) == rows(before)
}

test "items on the wrong side of a shared one move just past it, and land in my order" {
  var config =
    empty().submit("ann", env("a")).submit("bot", env("x s y")).submit("ann", env("a s b c"))
  expect config.record() == env("a x s y b c")
  config = config.submit("ann", env("c n b a s"))
  expect config.record() == env("c x n b a s y")
  expect config.submit("ann", env("s a b")).record() == env("x s a b y")
}

test "my item moves behind one that I begin to share, before a new one is placed" {
  config = empty().submit("ann", env("a")).submit("bot", env("x s"))
  expect config.submit("ann", env("n s a")).record() == env("x n s a")
}

test "my items only trade places if I declare the shared ones in another order" {
  config = empty().submit("bot", env("s t")).submit("ann", env("s t a"))
  expect config.submit("ann", env("a t s")).record() == env("s t a")
}

test "each list, at any depth, is judged by the order of its own shared items" {
  lists = keyed_lists + [KeyedList { at: ["env", "env"], key: ["name"] }]
  config = SharedRecord.new(lists)
    .submit("bot", with_env_in_s("s t", "s t"))
    .submit("ann", with_env_in_s("s t a", "s t a"))
  expect config.submit("ann", with_env_in_s("a t s", "a s t")).record()
    == with_env_in_s("s t a", "a s t")
  expect config.submit("ann", with_env_in_s("a s t", "a t s")).record()
    == with_env_in_s("a s t", "s t a")
}

fn with_env_in_s(outer: Str, inner: Str) -> Text {
  env(outer).replace(`"s"}`, `"s",` + env(inner)[1..])
}

test "a list inside a shared item is ordered too, but members and entries keep their places" {
  lists = [
    KeyedList { at: ["containers"], key: ["name"] },
    KeyedList { at: ["containers", "env"], key: ["name"] },
  ]

  config = SharedRecord.new(lists, sets: [["tags"]], whole_objects: [["containers", "env"]])
    .submit("ann", `{"tags":["b"],"containers":[{"name":"web","env":[{"name":"URL"}]}]}`)
    .submit("bot", `{"containers":[{"name":"web","env":[{"name":"TRACE"}]}]}`)
    .submit(
      "ann",
      `{"containers":[{"env":[{"name":"HOST"},{"name":"URL"}],"name":"web"}],"tags":["a","b"]}`,
    )

  expect config.record()
    == `{"tags":["b","a"],"containers":[{"name":"web",`
      + `"env":[{"name":"HOST"},{"name":"URL"},{"name":"TRACE"}]}]}`
}

// Returns every list of up to `length` of these names, with none repeated.
fn arrangements(names: [Text], length: Size) -> List<List<Text>> {
  if length == 0 { return [[]] }
  [List<Text>()] + names.flat_map(first => {
    arrangements(names.filter(name => name != first), length - 1).map(rest => [first] + rest)
  })
}

test "every short declaration is ordered as the plain way has it, whichever items are shared" {
  record: List<Text> = ["a", "b", "c"]
  bots = record.filter(_ => each(false, true))
  before = SharedRecord.new(keyed_lists)
    .submit("ann", env(record.join(" ")))
    .submit("bot", env(bots.join(" ")))

  for declared in arrangements(record + ["m", "n"], 5) {
    kept = record.filter(name => declared.has(name) or bots.has(name))
    expected = plain_order(kept, declared, bots)
    after = before.submit("ann", env(declared.join(" ")))
    expect after.record() == env(expected.join(" "))

    expect has_same_order(expected, bots)
    if has_same_order(declared, bots) { expect has_same_order(expected, declared) }
    if bots.is_empty() { expect expected == declared }
    expect after.submit("ann", env(declared.join(" "))).record() == after.record()
    expect after.submit("ann", after.owned_by("ann")).record() == after.record()
  }
}

test "an item that moves takes its fields along, and each list inside it has its own order" {
  lists = [KeyedList { at: ["a"], key: ["id"] }, KeyedList { at: ["a", "b"], key: ["id"] }]
  first = `{"a":[{"id":1,"b":[{"id":1},{"id":2}]},{"id":2,"b":[{"id":2},{"id":1}]}]}`
  second = `{"a":[{"id":2,"b":[{"id":1},{"id":3},{"id":2}]},{"id":3,"b":[{"id":2},{"id":1}]},`
    + `{"id":1,"b":[{"id":2},{"id":1},{"id":3}]}]}`
  expect SharedRecord.new(lists).submit("ann", first).submit("ann", second).record() == second
}

type Writer = ann | bot | cat
type Name = a | b | c | d | e | f | g

// An item is owned whole, so giving it another value conflicts or takes it.
data Submission { writer: Writer, items: List<(Name, Bool)>, is_restored: Bool }

fn names_in(record: Str) -> List<Text> {
  record.split_text(`"name":"`).list()[1..].map(rest => Text(rest.cut('"').0))
}

test "longer lists are ordered as the plain way has it, as writers share and take items" (
  submissions: List<Submission>,
) {
  rules = Rules { keyed_lists, whole_objects: [["env"]] }
  var config = rules.empty_record()
  for submission in submissions {
    writer = submission.writer.name
    items = Map.of_pairs(submission.items)
      .map((name, value) => "\{\"name\":\"{name.name}\",\"value\":{value}}")
    declaration = `{"env":[` + items.join(",") + "]}"

    before = names_in(config.record())
    config = config.submit(writer, declaration, force: true)
    (declared, after) = (names_in(declaration), names_in(config.record()))
    theirs = after.filter(name => owners(config, "env[name=\"{name}\"]") != writer)
    expect after == plain_order(before.filter(name => after.has(name)), declared, theirs)

    expect has_same_order(before, theirs)
    if has_same_order(declared, theirs) { expect has_same_order(after, declared) }
    if theirs.is_empty() { expect after == declared }
    expect config.submit(writer, declaration).record() == config.record()

    if submission.is_restored {
      config = rules.restored(config)
      expect names_in(config.record()) == after
    }
  }
}
