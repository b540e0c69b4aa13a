import fieldowners { KeyedList, Mismatch, Place, SharedRecord }
import json
import sim
import tasks
import ./helpers { Rules, awkward_texts, complaint, conflicts, owners, rows }

test "writers each keep their entries in a set" {
  both = SharedRecord.new(sets: [["finalizers"]])
    .submit("backup", `{"finalizers":["backup","audit"]}`)
    .submit("mesh", `{"finalizers":["mesh","audit"]}`)
  expect both.record() == `{"finalizers":["backup","audit","mesh"]}`
  expect rows(both) == [
    `finalizers: backup mesh`,
    `finalizers[="audit"]: backup mesh`,
    `finalizers[="backup"]: backup`,
    `finalizers[="mesh"]: mesh`,
  ]
  expect both.owned_by("mesh") == `{"finalizers":["audit","mesh"]}`

  forced = both.submit("mesh", `{"finalizers":[]}`, force: true)
  expect forced.record() == `{"finalizers":["backup","audit"]}`

  emptied = forced.submit("backup", `{}`)
  expect emptied.record() == `{"finalizers":[]}` and rows(emptied) == ["finalizers: mesh"]
}

fn open_ports() -> SharedRecord {
  SharedRecord.new(sets: [["open"]]).submit("ann", `{"open":[80.0,"80",true]}`)
}

test "entries are compared and spelled as in keys" {
  expect open_ports().record() == `{"open":[80,"80",true]}`
  expect open_ports().ownership().keys() == ["open", `open[="80"]`, "open[=80]", "open[=true]"]

  config = open_ports().submit("bot", `{"open":["true","\u00380",8E1,false]}`)
  expect config.record() == `{"open":[80,"80",true,"true",false]}`
  expect config.owned_by("bot") == `{"open":[80,"80","true",false]}`
}

test "a repeated entry, or one of another kind, is refused by its position" {
  wrong_kind = "must be a string, a number or a boolean, as its list is a set"
  (entry, reason) = each(
    ("443.0", "is the same as an earlier entry"),
    ("null", wrong_kind),
    ("[]", wrong_kind),
    (`{}`, wrong_kind),
  )

  declaration = "\{\"open\":[443,{entry}]}"
  expect open_ports().submit("bot", declaration) fails json.Error { path: "open[1]", .. }
  expect complaint(open_ports(), declaration) == "\"open[1]\": {reason}"
}

test "another kind of value conflicts with a set and all of its entries" {
  replacement = each(`{"open":"all"}`, `{"open":null}`, `{"open":{}}`)
  expect conflicts(open_ports(), "bot", replacement)
    == `open: ann; open[="80"]: ann; open[=80]: ann; open[=true]: ann`

  forced = open_ports().submit("bot", replacement, force: true)
  expect forced.record() == replacement and rows(forced) == ["open: bot"]
}

test "sets may be inside keyed items, and are restored only under their rules" {
  lists = [KeyedList { at: ["containers"], key: ["name"] }]
  sets: List<Place> = [["*"], ["containers", "*"]]
  config = SharedRecord.new(lists, sets)
    .submit("ann", `{"tags":["prod"],"containers":[{"name":"web","caps":["NET"]}]}`)
    .submit("bot", `{"containers":[{"name":"web","caps":["TIME"]}]}`)
  record = `{"tags":["prod"],"containers":[{"name":"web","caps":["NET","TIME"]}]}`
  expect config.record() == record
  expect owners(config, `containers[name="web"].caps[="TIME"]`) == "bot"

  restored = Rules { keyed_lists: lists, sets }.restored(config)
  expect restored.record() == record and rows(restored) == rows(config)
  expect restored.submit("ann", `{}`).record() == `{"containers":[{"name":"web","caps":["TIME"]}]}`
  expect Rules { keyed_lists: lists }.restored(config) fails Mismatch { .. }

  var struck = config.ownership()
  struck[`containers[name="web"].caps`] = ["ann"]
  expect SharedRecord.restore(record, struck, lists, sets) fails Mismatch {
    path: `containers[name="web"].caps[="TIME"]`,
    problem: :container_not_owned,
  }
}

test "every short string is an entry of its own" {
  texts = awkward_texts(3)
  record = "\{\"a\":{json.encode(texts)}}"
  config = SharedRecord.new(sets: [["a"]]).submit("ann", record)
  expect config.record() == record and config.ownership().size == 1 + texts.size
  expect Rules { sets: [["a"]] }.restored(config).record() == record
}

test "the limits on paths and depth cover sets" {
  empty = SharedRecord.new(sets: [["a"], List.filled(99, Text("a")), List.filled(100, Text("a"))])
  size = `a`.size + `a[="b"]`.size
  expect empty.submit("ann", `{"a":["b"]}`, max_path_bytes: size) succeeds
  expect empty.submit("ann", `{"a":["b"]}`, max_path_bytes: size - 1) fails json.Error { .. }

  deepest = `{"a":`.repeat(99) + "[1]" + "}".repeat(99)
  expect empty.submit("ann", deepest).ownership().size == 100
  expect empty.submit("ann", "\{\"a\":{deepest}}") fails json.Error { cause: :too_deep, .. }
}

test "an empty place for a set is the caller's bug" {
  sim.allow_panics(2)
  sets: List<Place> = [["a"], []]
  expect tasks.isolated(() => SharedRecord.new(sets: sets)) fails tasks.StopReport { .. }
  expect tasks.isolated(
    () => SharedRecord.restore(`{}`, Map(), sets: sets)
  ) fails tasks.StopReport { .. }
}
