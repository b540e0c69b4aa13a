import fieldowners { KeyedList, Mismatch, MismatchProblem, Ownership, SharedRecord }
import json
import ./helpers { Rules, conflicts }

fn keyed_lists() -> List<KeyedList> { [KeyedList { at: ["pods"], key: ["id"] }] }

fn sample() -> SharedRecord {
  SharedRecord.new(keyed_lists())
    .submit("ann", `{"pods": [{"id": 2, "image": "web"}, {"id": 1}]}`)
    .submit("bot", `{"pods": [{"id": 2, "cpu": 4}]}`)
}

test "a record and its ownership can be saved as JSON, and used again" {
  saved = json.encode(sample().ownership())
  config = SharedRecord.restore(
    json.pretty(sample().record()),
    json.decode<Ownership>(saved),
    keyed_lists(),
  )
  expect config.record() == sample().record() and json.encode(config.ownership()) == saved
  expect conflicts(config, "ann", `{"pods": [{"id": 2, "cpu": 8}]}`) == "pods[id=2].cpu: bot"
}

test "ownership that no submissions could have led to is refused" {
  damages: List<(Str, List<Text>, Mismatch)> = [
    ("pods[id=2].cpu", [], Mismatch { path: "pods[id=2].cpu", problem: :no_owner }),
    ("pods", ["ann", "bot", ""], Mismatch { path: "pods", problem: :unnamed_owner }),
    ("pods[id=3]", ["ann"], Mismatch { path: "pods[id=3]", problem: :not_in_record }),
    ("pods", ["ann"], Mismatch { path: "pods[id=2]", problem: :container_not_owned }),
    ("pods[id=2].id", ["ann"], Mismatch { path: "pods[id=2]", problem: :key_not_owned }),
  ]

  for (path, owners, expected) in damages {
    var ownership = sample().ownership()
    ownership[path] = owners
    expect SharedRecord.restore(sample().record(), ownership, keyed_lists()) fails Mismatch {
      path: expected.path,
      problem: expected.problem,
    }
  }
}

test "a field that was added behind the table's back is refused" {
  expect SharedRecord.restore(`{"a": 1}`, Map()) fails Mismatch { path: "a", problem: :no_owner }
  expect "{Mismatch { path: "a", problem: :no_owner }}" == "a has no owner"
}

test "a record is refused if its items were keyed differently" {
  expect Rules {}.restored(sample()) fails Mismatch { path: "pods[id=1]", problem: :not_in_record }

  by_cpu = Rules { keyed_lists: [KeyedList { at: ["pods"], key: ["cpu"] }] }
  expect by_cpu.restored(sample()) fails json.Error { path: "pods[1].cpu", .. }
}

test "an item's owner has to own every member of its key" {
  lists = [KeyedList { at: ["a"], key: ["id"] }, KeyedList { at: ["a", "b"], key: ["x", "y", "z"] }]
  declaration = `{"a": [{"id": 1, "b": [{"x": 1, "y": 1, "z": 1}, {"x": 2, "y": 2, "z": 2}]}]}`
  config = SharedRecord.new(lists).submit("ann", declaration).submit("bot", declaration)
  item = each("a[id=1].b[x=1,y=1,z=1]", "a[id=1].b[x=2,y=2,z=2]")

  var ownership = config.ownership()
  ownership["{item}.{each("x", "y", "z")}"] = [each("ann", "bot")]
  expect SharedRecord.restore(config.record(), ownership, lists) fails Mismatch {
    path: item,
    problem: :key_not_owned,
  }
}

test "of all ownerships of a small record, just those that submissions lead to are accepted" {
  lists = [KeyedList { at: ["a"], key: ["x", "y"] }]
  record = `{"a":[{"x":1,"y":2,"z":3}]}`
  parts = [`{}`, `{"a":[]}`, `{"a":[{"x":1,"y":2}]}`, record]

  var reachable = List<Ownership>()
  for anns in parts {
    for bots in parts {
      config = SharedRecord.new(lists).submit("ann", anns).submit("bot", bots)
      if config.record() == record { reachable.push(config.ownership()) }
    }
  }

  // Each field has two bits of `choice`, which pick its owners.
  choices: List<List<Text>> = [[], ["ann"], ["bot"], ["ann", "bot"]]
  paths = reachable[0].keys()
  for choice in 0..4.pow(paths.size) {
    var ownership = Ownership()
    for index, path in paths { ownership[path] = choices[(choice >> (2 * index)) & 3] }
    if reachable.has(ownership) {
      expect SharedRecord.restore(record, ownership, lists).ownership() == ownership
    } else {
      expect SharedRecord.restore(record, ownership, lists) fails Mismatch { .. }
    }
  }
}

test "a value that was edited by hand belongs to the field's owners" {
  edited = sample().record().replace(`"cpu":4`, `"cpu":8`)
  config = SharedRecord.restore(edited, sample().ownership(), keyed_lists())
  expect config.owned_by("bot") == `{"pods":[{"id":2,"cpu":8}]}`
  expect conflicts(config, "ann", `{"pods": [{"id": 2, "cpu": 4}]}`) == "pods[id=2].cpu: bot"
}

test "an ownership from another save is accepted if it has the same paths" {
  earlier = SharedRecord.new().submit("ann", `{"n":2}`)
  later = earlier.submit("bot", `{"n":5}`, force: true)
  expect SharedRecord.restore(later.record(), earlier.ownership()).owned_by("ann") == `{"n":5}`
}

test "a record of the greatest depth, with an item at the bottom, can be restored" {
  lists = [KeyedList { at: List.filled(98, Text("a")), key: ["id"] }]
  record = `{"a":`.repeat(98) + `[{"id":1}]` + "}".repeat(98)
  config = SharedRecord.new(lists).submit("ann", record)
  expect config.ownership().size == 100
  expect Rules { keyed_lists: lists }.restored(config).record() == record
}
