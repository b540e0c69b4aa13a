// Moves a saved record to new rules, as README.md says to.

import fieldowners {
  Conflict, Conflicts, KeyedList, Mismatch, Ownership, PartsDiffer, SharedRecord,
}
import json
import ./helpers { Rules, apart_or_whole, env, rows }

// This was saved before there were sets, whole objects or defaults.
const saved_record = `{"tags":["x"],"ports":[{"port":80}],"selector":{"b":1,"a":2}}`

const saved_ownership = `{"ports":["ann"],"ports[port=80]":["ann"],"ports[port=80].port":["ann"],`
  + `"selector":["bot"],"selector.a":["bot"],"selector.b":["bot"],"tags":["ann","bot"]}`

const old_lists: List<KeyedList> = [KeyedList { at: ["ports"], key: ["port"] }]

const new_lists: List<KeyedList> = [
  KeyedList { at: ["ports"], key: ["port", "protocol"], defaults: [("protocol", :text("TCP"))] },
]

const new_rules = Rules { keyed_lists: new_lists, sets: [["tags"]], whole_objects: [["selector"]] }

fn saved() -> SharedRecord {
  SharedRecord.restore(saved_record, json.decode<Ownership>(saved_ownership), old_lists)
}

// Returns what the caller of a refused move is told.
fn refusal(before: SharedRecord, keyed_lists: List<KeyedList>) -> Text {
  _ = before.move_to(keyed_lists) catch failure {
    return match failure {
      Conflicts(conflicts) => conflicts.text()
      PartsDiffer(difference) => difference.text()
      json.Error(error) => error.public_message()
    }
  }

  ""
}

test "an old save loads under its own rules, and not under rules that change its paths" {
  expect saved().record() == saved_record and json.encode(saved().ownership()) == saved_ownership
  expect SharedRecord.restore(saved_record, saved().ownership(), old_lists, sets: [
    ["tags"],
  ]) fails Mismatch { path: `tags[="x"]`, problem: :no_owner }
}

test "a default for a member that's already in the key needs no move" {
  lists = [KeyedList { at: ["ports"], key: ["port"], defaults: [("port", :number("443"))] }]
  expect SharedRecord.restore(saved_record, saved().ownership(), lists).record() == saved_record
}

test "each writer keeps what it owned under the new rules" {
  expect new_rules.moved(saved()).record()
    == `{"tags":["x"],"ports":[{"port":80,"protocol":"TCP"}],"selector":{"a":2,"b":1}}`
  expect rows(new_rules.moved(saved())) == [
    `ports: ann`,
    `ports[port=80,protocol="TCP"]: ann`,
    `ports[port=80,protocol="TCP"].port: ann`,
    `ports[port=80,protocol="TCP"].protocol: ann`,
    `selector: bot`,
    `tags: ann bot`,
    `tags[="x"]: ann bot`,
  ]
}

test "a blended object can't become whole, nor a list with a repeat a set" {
  blended = saved().submit("cat", `{"selector":{"c":3}}`)
  expect new_rules.moved(blended) fails Conflicts {
    fields: [Conflict { path: "selector", owners: ["bot"] }],
  }

  repeating = SharedRecord.new().submit("ann", `{"tags":["x","x"]}`)
  expect new_rules.moved(repeating) fails json.Error { path: "tags[1]", .. }
}

test "a longer key can't split an item, so its owners have to agree on that key first" {
  whole_port = `{"ports":[{"port":53,"protocol":"UDP","open":true}]}`
  before = SharedRecord.new(old_lists)
    .submit("ann", `{"ports":[{"port":53,"protocol":"UDP"}]}`)
    .submit("bot", `{"ports":[{"port":53,"open":true}]}`)
  expect refusal(before, new_lists)
    == "under the new rules, the writers' parts differ from the record at "
      + `ports[port=53,protocol="UDP"].open`

  after = before.submit("bot", whole_port).move_to(new_lists)
  expect after.record() == whole_port
  expect rows(after) == [
    `ports: ann bot`,
    `ports[port=53,protocol="UDP"]: ann bot`,
    `ports[port=53,protocol="UDP"].open: bot`,
    `ports[port=53,protocol="UDP"].port: ann bot`,
    `ports[port=53,protocol="UDP"].protocol: ann bot`,
  ]
}

test "a list whose rule didn't change keeps its order and its owners" {
  lists = [KeyedList { at: ["env"], key: ["name"] }]
  empty = SharedRecord.new(lists)
  before = each(
    empty.submit("zed", env("HOST URL")).submit("ann", env("URL")).submit("bot", env("HOST")),
    empty.submit("zed", env("HOST")).submit("ann", env("URL")),
  )

  after = before.move_to(lists, sets: [["tags"]])
  expect after.record() == env("HOST URL") and rows(after) == rows(before)
}

test "a move only fills in defaults and sorts what's owned whole, and can then be saved" {
  zeds = `{"tags":["b","a"],"selector":{"y":1,"x":2},`
    + `"ports":[{"port":443},{"port":80,"protocol":"TCP"}]}`
  anns = `{"n":1,"ports":[{"port":80,"open":true}]}`
  after = new_rules.moved(SharedRecord.new(old_lists).submit("zed", zeds).submit("ann", anns))
  expect after.record()
    == `{"tags":["b","a"],"selector":{"x":2,"y":1},`
      + `"ports":[{"port":443,"protocol":"TCP"},{"port":80,"protocol":"TCP","open":true}],"n":1}`
  expect rows(after).has(`ports[port=80,protocol="TCP"].protocol: ann zed`)

  restored = new_rules.restored(after)
  expect restored.record() == after.record() and rows(restored) == rows(after)
}

test "an item can't be split by a writer who only has its key, or when it becomes whole" {
  before = SharedRecord.new(old_lists)
    .submit("ann", `{"ports":[{"port":53,"protocol":"UDP"}]}`)
    .submit("bot", `{"ports":[{"port":53}]}`)
  expect before.move_to(new_lists, [], apart_or_whole(["ports"])) fails PartsDiffer {
    path: `ports[port=53,protocol="TCP"]`,
  }
}

test "a shorter key can't merge two items" {
  before = SharedRecord.new(new_lists)
    .submit("ann", `{"ports":[{"port":53,"protocol":"UDP"}]}`)
    .submit("bot", `{"ports":[{"port":53}]}`)
  expect refusal(before, old_lists) == "ports[port=53].protocol is owned by ann"
}

test "a move is refused if the new rules can read each part, but not the record" {
  before = SharedRecord.new(old_lists)
    .submit("ann", `{"ports":[{"port":1,"a":1}]}`)
    .submit("bot", `{"ports":[{"port":1,"b":1},{"port":2,"a":1,"b":1}]}`)
  lists = [
    KeyedList {
      at: ["ports"],
      key: ["a", "b"],
      defaults: [("a", :number("0")), ("b", :number("0"))],
    },
  ]
  expect refusal(before, lists) == `"ports[1]": has the same key as an earlier item`
}

test "an invalid part's error says whose it is" {
  before = SharedRecord.new(old_lists)
    .submit("ann", `{"ports":[{"port":53,"name":"dns"},{"port":80,"name":"web"}]}`)
    .submit("bot", `{"ports":[{"port":80}]}`)
  expect refusal(before, [KeyedList { at: ["ports"], key: ["name"] }])
    == `"ports[0].name": must be a string, a number or a boolean, as it's the item's key, `
      + "in the part that bot owns"
}

test "the limit on paths is for each part, as it is for each declaration" {
  before = SharedRecord.new().submit("ann", `{"ab":1}`).submit("bot", `{"cd":2}`)
  expect before.move_to(max_path_bytes: 2).record() == before.record()
  expect before.move_to(max_path_bytes: 1) fails json.Error { .. }
}

test "later submissions follow the new rules, even if the record was empty" {
  after = new_rules.moved(SharedRecord.new())
    .submit("ann", `{"tags":["a"]}`)
    .submit("bot", `{"tags":["b"]}`)
  expect after.record() == `{"tags":["a","b"]}`
}

test "an object that's no longer owned whole is shared member by member" {
  after = SharedRecord.new(whole_objects: [["selector"]])
    .submit("ann", `{"selector":{"y":1,"x":2}}`)
    .submit("bot", `{"selector":{"x":2,"y":1}}`)
    .move_to()
  expect after.record() == `{"selector":{"x":2,"y":1}}`
  expect rows(after) == ["selector: ann bot", "selector.x: ann bot", "selector.y: ann bot"]

  narrowed = after.submit("ann", `{"selector":{"x":2}}`)
  expect narrowed.record() == after.record()
  expect narrowed.submit("bot", `{}`).record() == `{"selector":{"x":2}}`
}

test "a writer's usual declaration may conflict after a move" {
  bots = `{"tags":["b","a"]}`
  after = SharedRecord.new(sets: [["tags"]])
    .submit("ann", `{"tags":["a","b"]}`)
    .submit("bot", bots)
    .move_to()
  expect after.record() == `{"tags":["a","b"]}` and rows(after) == ["tags: ann bot"]
  expect after.submit("bot", bots) fails Conflicts {
    fields: [Conflict { path: "tags", owners: ["ann"] }],
  }
}

test "a writer's usual declaration may mean something else after a move" {
  anns = `{"ports":[{"port":53}]}`
  udp_by_default = [KeyedList { ..new_lists[0], defaults: [("protocol", :text("UDP"))] }]
  after = SharedRecord.new(new_lists).submit("ann", anns).move_to(udp_by_default)
  expect after.record() == `{"ports":[{"port":53,"protocol":"TCP"}]}`
  expect after.submit("ann", anns).record() == `{"ports":[{"port":53,"protocol":"UDP"}]}`
}

test "a move takes the parts in the order of their writers' names" {
  before = SharedRecord.new()
    .submit("zed", `{"selector":{"z":1}}`)
    .submit("bot", `{"selector":{"b":1}}`)
    .submit("ann", `{"selector":{"a":1}}`)
  expect before.move_to(whole_objects: [["selector"]]) fails Conflicts {
    fields: [Conflict { path: "selector", owners: ["ann"] }],
  }
}

test "a list can be keyed later" {
  declaration = `{"pods":[{"id":1},{"id":2}]}`
  unkeyed = SharedRecord.new().submit("ann", declaration).submit("bot", declaration)
  keyed = unkeyed.move_to([KeyedList { at: ["pods"], key: ["id"] }])
  expect keyed.record() == declaration and keyed.ownership()["pods[id=2]"] == ["ann", "bot"]
}

test "what writers own may not fit a list that's keyed another way, or no longer keyed" {
  before = SharedRecord.new([KeyedList { at: ["pods"], key: ["id"] }])
    .submit("ann", `{"pods": [{"id": 2, "image": "web"}, {"id": 1}]}`)
    .submit("bot", `{"pods": [{"id": 2, "cpu": 4}]}`)
  expect before.move_to() fails Conflicts { fields: [Conflict { path: "pods", owners: ["ann"] }] }

  // Ann's part is refused first. Once she drops her item that has no image, Bot's is.
  by_image = [KeyedList { at: ["pods"], key: ["image"] }]
  expect before.move_to(by_image) fails json.Error { path: "pods[1].image", .. }

  mended = before.submit("ann", `{"pods": [{"id": 2, "image": "web"}]}`)
  expect mended.move_to(by_image) fails json.Error { path: "pods[0].image", .. }
}
