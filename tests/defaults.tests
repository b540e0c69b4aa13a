import fieldowners { KeyDefault, KeyedList, Mismatch, SharedRecord }
import json
import sim
import tasks
import ./helpers { Rules, apart_or_whole, owners, rows }

const ports: List<KeyedList> = [
  KeyedList { at: ["ports"], key: ["port", "protocol"], defaults: [("protocol", :text("TCP"))] },
]

test "an item that leaves out a member of its key gets the default" {
  config = SharedRecord.new(ports)
    .submit("ann", `{"ports":[{"port":53,"name":"dns"}]}`)
    .submit("bot", `{"ports":[{"port":53,"protocol":"TCP"},{"port":53,"protocol":"UDP"}]}`)
  expect config.record()
    == `{"ports":[{"port":53,"name":"dns","protocol":"TCP"},{"port":53,"protocol":"UDP"}]}`
  expect owners(config, `ports[port=53,protocol="TCP"].protocol`) == "ann bot"
  expect config.submit("bot", `{}`).record()
    == `{"ports":[{"port":53,"name":"dns","protocol":"TCP"}]}`
}

test "equal keys, a null and a missing member with no default are still refused" {
  (declaration, path) = each(
    (`{"ports":[{"port":53},{"port":53,"protocol":"TCP"}]}`, "ports[1]"),
    (`{"ports":[{"port":53,"protocol":null}]}`, "ports[0].protocol"),
    (`{"ports":[{"protocol":"TCP"}]}`, "ports[0].port"),
  )

  empty = SharedRecord.new(ports, whole_objects: apart_or_whole(["*"]))
  expect empty.submit("ann", declaration) fails json.Error { path: path, .. }
}

test "an item that's owned whole gets its default too" {
  config = SharedRecord.new(ports, whole_objects: [["ports"]])
    .submit("ann", `{"ports":[{"target":8080,"port":80}]}`)
    .submit("bot", `{"ports":[{"port":80,"protocol":"TCP","target":8080}]}`)
  expect config.record() == `{"ports":[{"port":80,"protocol":"TCP","target":8080}]}`
  expect rows(config) == ["ports: ann bot", `ports[port=80,protocol="TCP"]: ann bot`]
}

test "several defaults go in the key's order, and may make up a whole item" {
  defaults: List<(Text, KeyDefault)> = [
    ("x", :bool(true)),
    (`"`, :text("\n")),
    ("z", :number("8.0E1")),
  ]
  lists = [KeyedList { at: ["a"], key: ["z", "x", `"`], defaults }]
  expect SharedRecord.new(lists).submit("ann", `{"a":[{"b":{}}]}`).record()
    == `{"a":[{"b":{},"z":80,"x":true,"\"":"\n"}]}`
  expect SharedRecord.new(lists, whole_objects: [["a"]]).submit("ann", `{"a":[{ }]}`).record()
    == `{"a":[{"\"":"\n","x":true,"z":80}]}`

  // Only an object in the list is an item.
  empty = SharedRecord.new(lists, whole_objects: apart_or_whole(["*"]))
  expect empty.submit("ann", `{"a":{}}`).record() == `{"a":{}}`
  expect empty.submit("ann", `{"a":[null]}`) fails json.Error { path: "a[0]", .. }
}

test "leaving out any default agrees with writing it out" (text: Text, digits: Int, power: i16) {
  number = "{digits}.50E{power}"
  (value, written) = each(
    (KeyDefault.text(text), json.quote(text)),
    (KeyDefault.number(number), number),
    (KeyDefault.bool(false), Text("false")),
  )

  lists = [KeyedList { at: ["a"], key: ["k"], defaults: [("k", value)] }]
  empty = SharedRecord.new(lists, whole_objects: apart_or_whole(["*"]))
  (short, long) = (`{"a":[{"z":1}]}`, `{"a":[{"z":1,"k":` + written + "}]}")
  (left_out, written_out) = (empty.submit("ann", short), empty.submit("ann", long))
  expect left_out.record() == written_out.record() and rows(left_out) == rows(written_out)
  expect rows(left_out.submit("bot", long)) == rows(written_out.submit("bot", short))
}

test "a member that a rule repeats is filled in once, with its first default" {
  defaults: List<(Text, KeyDefault)> = [("k", :number("1")), ("k", :number("2"))]
  lists = [KeyedList { at: ["a"], key: ["k", "k"], defaults }]
  config = SharedRecord.new(lists, whole_objects: apart_or_whole(["*"])).submit("ann", `{"a":[{}]}`)
  expect config.record() == `{"a":[{"k":1}]}`
}

test "only the first keyed list that matches gives defaults" {
  empty = SharedRecord.new([KeyedList { at: ["*"], key: ["port", "protocol"] }] + ports)
  expect empty.submit("ann", `{"ports":[{"port":53}]}`) fails json.Error {
    path: "ports[0].protocol",
    ..,
  }
}

test "a record that's being restored gets its defaults" {
  whole_objects = apart_or_whole(["*"])
  short = `{"ports":[{"port":53}]}`
  config = SharedRecord.new(ports, [], whole_objects).submit("ann", short)
  restored = SharedRecord.restore(short, config.ownership(), ports, [], whole_objects)
  expect restored.record() == `{"ports":[{"port":53,"protocol":"TCP"}]}`
  expect rows(restored) == rows(config)
}

test "a restored item's owner has to own its default" {
  short = `{"ports":[{"port":53}]}`
  var ownership = SharedRecord.new(ports).submit("ann", short).submit("bot", short).ownership()
  ownership[`ports[port=53,protocol="TCP"].protocol`] = ["ann"]
  expect SharedRecord.restore(short, ownership, ports) fails Mismatch {
    problem: :key_not_owned,
    ..,
  }
}

test "a default counts toward the limit on paths" {
  empty = SharedRecord.new(ports, whole_objects: apart_or_whole(["*"]))
  paths = empty.submit("ann", `{"ports":[{"port":53,"protocol":"TCP"}]}`).ownership().keys()
  size = paths.join("").size
  short = `{"ports":[{"port":53}]}`
  expect empty.submit("ann", short, max_path_bytes: size) succeeds
  expect empty.submit("ann", short, max_path_bytes: size - 1) fails json.Error { .. }
}

test "an item at the greatest depth can be restored with its default" {
  lists = [KeyedList { at: List.filled(98, Text("a")), key: ["k"], defaults: [("k", :bool(true))] }]
  config = SharedRecord.new(lists).submit("ann", `{"a":`.repeat(98) + `[{}]` + "}".repeat(98))
  expect Rules { keyed_lists: lists }.restored(config).ownership().size == 100
}

test "a default outside the key, or a number that isn't one, is the caller's bug" {
  sim.allow_panics(1)
  (name, number) =
    each(("other", "1"), ("k", "null"), ("k", "[1]"), ("k", `"1"`), ("k", "1e"), ("k", ""))
  expect tasks.isolated(() => KeyedList {
    at: ["a"],
    key: ["k"],
    defaults: [(name, :number(number))],
  }) fails tasks.StopReport { .. }
}
