// Moves a saved record to new rules, as README.md says to.

import fieldowners { Conflict, Conflicts, KeyedList, Mismatch, Ownership, SharedRecord }
import json
import ./helpers { rows }

// This was saved before there were sets, whole objects or defaults.
const saved_record = `{"tags":["x"],"ports":[{"port":80}],"selector":{"b":1,"a":2}}`

const saved_ownership = `{"ports":["ann"],"ports[port=80]":["ann"],"ports[port=80].port":["ann"],`
  + `"selector":["bot"],"selector.a":["bot"],"selector.b":["bot"],"tags":["ann","bot"]}`

const old_lists: List<KeyedList> = [KeyedList { at: ["ports"], key: ["port"] }]

fn saved() -> SharedRecord {
  SharedRecord.restore(saved_record, json.decode<Ownership>(saved_ownership), old_lists)
}

fn moved(before: SharedRecord) -> SharedRecord {
  lists = [
    KeyedList { at: ["ports"], key: ["port", "protocol"], defaults: [("protocol", :text("TCP"))] },
  ]
  var after = SharedRecord.new(lists, sets: [["tags"]], whole_objects: [["selector"]])
  for writer in Set.of(before.ownership().values().flat_map(owners => owners)) {
    after = after.submit(writer, before.owned_by(writer))
  }

  after
}

test "an old save loads under its own rules, and not under rules that change its paths" {
  expect saved().record() == saved_record and json.encode(saved().ownership()) == saved_ownership
  expect SharedRecord.restore(saved_record, saved().ownership(), old_lists, sets: [
    ["tags"],
  ]) fails Mismatch { path: `tags[="x"]`, problem: :no_owner }
}

test "a default for a member that's already in the key needs no move" {
  lists = [KeyedList { at: ["ports"], key: ["port"], defaults: [("port", :number("443"))] }]
  expect SharedRecord.restore(saved_record, saved().ownership(), lists).record() == saved_record
}

test "each writer keeps what it owned under the new rules" {
  expect moved(saved()).record()
    == `{"tags":["x"],"ports":[{"port":80,"protocol":"TCP"}],"selector":{"a":2,"b":1}}`
  expect rows(moved(saved())) == [
    `ports: ann`,
    `ports[port=80,protocol="TCP"]: ann`,
    `ports[port=80,protocol="TCP"].port: ann`,
    `ports[port=80,protocol="TCP"].protocol: ann`,
    `selector: bot`,
    `tags: ann bot`,
    `tags[="x"]: ann bot`,
  ]
}

test "a blended object can't become whole, nor a list with a repeat a set" {
  blended = saved().submit("cat", `{"selector":{"c":3}}`)
  expect moved(blended) fails Conflicts { fields: [Conflict { path: "selector", owners: ["bot"] }] }

  repeating = SharedRecord.new().submit("ann", `{"tags":["x","x"]}`)
  expect moved(repeating) fails json.Error { path: "tags[1]", .. }
}
