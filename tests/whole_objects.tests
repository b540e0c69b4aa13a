import fieldowners { KeyedList, Mismatch, Place, SharedRecord }
import json
import sim
import tasks
import ./helpers { conflicts, rows }

test "an object that's owned whole is one field, with no set inside it" {
  anns = SharedRecord.new(sets: [["selector", "zones"]], whole_objects: [["selector"]])
    .submit("ann", `{"selector":{"zones":["a","a"],"app":"web"}}`)
  expect anns.record() == `{"selector":{"app":"web","zones":["a","a"]}}`
  expect rows(anns) == ["selector: ann"]

  both = anns.submit("bot", anns.record())
  expect rows(both) == ["selector: ann bot"]
  expect conflicts(both, "cat", `{"selector":{"app":"web"}}`) == "selector: ann bot"

  forced = both.submit("cat", `{"selector":{"app":"web"}}`, force: true)
  expect forced.record() == `{"selector":{"app":"web"}}` and forced.owned_by("ann") == `{}`
}

test "no list is keyed inside an object that's owned whole" {
  config = SharedRecord.new([KeyedList { at: ["a", "b"], key: ["id"] }], whole_objects: [["a"]])
  expect rows(config.submit("ann", `{"a":{"b":[{},7]}}`)) == ["a: ann"]
}

const volumes: List<KeyedList> = [KeyedList { at: ["volumes"], key: ["name"] }]

fn whole_volumes() -> SharedRecord { SharedRecord.new(volumes, whole_objects: [["volumes"]]) }

test "each item of a keyed list may be owned whole" {
  anns = whole_volumes().submit("ann", `{"volumes":[{"name":"data","emptyDir":{}}]}`)
  bots = `{"volumes":[{"name":"certs","secret":"tls"},{"name":"data","claim":"fast"}]}`
  expect conflicts(anns, "bot", bots) == `volumes[name="data"]: ann`

  forced = anns.submit("bot", bots, force: true)
  expect forced.record()
    == `{"volumes":[{"name":"certs","secret":"tls"},{"claim":"fast","name":"data"}]}`
  expect rows(forced)
    == ["volumes: ann bot", `volumes[name="certs"]: bot`, `volumes[name="data"]: bot`]
  expect forced.owned_by("ann") == `{"volumes":[]}`
}

test "a star stands for a member of each item, and not for the items" {
  config = SharedRecord.new(volumes, whole_objects: [["volumes", "*"]])
    .submit("ann", `{"volumes":[{"name":"data","emptyDir":{"medium":"Memory"}}]}`)
    .submit("bot", `{"volumes":[{"name":"data","claim":"fast"}]}`)
  expect config.record()
    == `{"volumes":[{"name":"data","emptyDir":{"medium":"Memory"},"claim":"fast"}]}`
  expect conflicts(config, "cat", `{"volumes":[{"name":"data","emptyDir":{}}]}`)
    == `volumes[name="data"].emptyDir: ann`
}

test "an item that's owned whole still needs a key of its own" {
  (item, path) =
    each((`7`, "volumes[1]"), (`{"name":"a","b":1}`, "volumes[1]"), (`{}`, "volumes[1].name"))
  declaration = `{"volumes":[{"name":"a"},` + item + "]}"
  expect whole_volumes().submit("ann", declaration) fails json.Error { path: path, .. }
}

test "other values at a place that's owned whole are unaffected" {
  config = SharedRecord.new(sets: [["set"]], whole_objects: [["*"]])
    .submit("ann", `{"set":[1],"list":[1,1],"null":null}`)
    .submit("bot", `{"set":[2]}`)
  expect rows(config) == ["list: ann", "null: ann", "set: ann bot", "set[=1]: ann", "set[=2]: bot"]
}

test "an ownership is restored only if it agrees on what's owned whole" {
  record = each(`{"volumes":[{"name":"data"}]}`, `{"volumes":{"name":"data"}}`)
  whole = whole_volumes().submit("ann", record).ownership()
  apart = SharedRecord.new(volumes).submit("ann", record).ownership()
  places: List<Place> = [["volumes"]]
  expect SharedRecord.restore(record, whole, volumes, whole_objects: places).ownership() == whole
  expect SharedRecord.restore(record, whole, volumes) fails Mismatch { problem: :no_owner, .. }
  expect SharedRecord.restore(record, apart, volumes, whole_objects: places) fails Mismatch {
    problem: :not_in_record,
    ..,
  }
}

test "an object that's owned whole has one path, but all of its depth counts" {
  empty = SharedRecord.new(whole_objects: [["a"]])
  deepest = `{"a":`.repeat(100) + "1" + "}".repeat(100)
  expect empty.submit("ann", deepest, max_path_bytes: 1).record() == deepest
  expect empty.submit("ann", deepest, max_path_bytes: 0) fails json.Error { .. }
  expect empty.submit("ann", "\{\"a\":{deepest}}") fails json.Error { cause: :too_deep, .. }
}

test "an empty place for a whole object is the caller's bug" {
  sim.allow_panics(1)
  expect tasks.isolated(() => SharedRecord.new(whole_objects: [[]])) fails tasks.StopReport { .. }
}
