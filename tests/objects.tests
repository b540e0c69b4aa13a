import fieldowners { Conflicts, SharedRecord, UnnamedWriter }
import json
import ./helpers { Rules, conflicts, owners }

test "writers maintain different parts of one object" {
  config = SharedRecord.new()
    .submit("ann", `{"limits": {"cpu": 1}, "name": "web"}`)
    .submit("bot", `{"limits": {"memory": 2}}`)
  expect config.record() == `{"limits":{"cpu":1,"memory":2},"name":"web"}`
  expect json.encode(config.ownership())
    == `{"limits":["ann","bot"],"limits.cpu":["ann"],"limits.memory":["bot"],"name":["ann"]}`
  expect config.submit("ann", `{}`).record() == `{"limits":{"memory":2}}`
}

test "a shared field is removed only when its last owner lets go" {
  both = SharedRecord.new().submit("bot", `{"a": {"b": 1}}`).submit("ann", `{"a": {"b": 1}}`)
  expect owners(both, "a.b") == "ann bot"

  one = both.submit("bot", `{}`)
  expect one.record() == `{"a":{"b":1}}` and owners(one, "a.b") == "ann"

  nobody = one.submit("ann", `{}`)
  expect nobody.record() == `{}` and nobody.ownership().is_empty()
}

test "a writer may change its own field, but not one that it shares" {
  config = SharedRecord.new().submit("ann", `{"a": 1, "b": 1}`).submit("bot", `{"b": 1}`)
  expect config.submit("ann", `{"a": {"c": 2}, "b": 1}`).record() == `{"a":{"c":2},"b":1}`
  expect conflicts(config, "ann", `{"a": 2, "b": 2}`) == "b: bot"
}

test "a refusal names every field in the way, with its other owners" {
  config = SharedRecord.new().submit("cat", `{"a": {"b": 1}, "c": 1}`).submit("bot", `{"a": {}}`)
  expect conflicts(config, "ann", `{"a": null, "c": {"d": 1}, "e": 1}`)
    == "a: bot cat; a.b: cat; c: cat"

  _ = config.submit("ann", `{"a": 1}`) catch Conflicts(refusal) {
    expect "{refusal}" == "a is owned by bot, cat; a.b is owned by cat"
    return
  }

  expect false
}

test "conflicts are sorted by path, whatever order the fields were added in" {
  config = SharedRecord.new().submit("ann", `{"b": 1, "a": {"z": 1}, "a-": 1, "B": 1, "c d": 1}`)
  expect conflicts(config, "bot", `{"a-": 2, "c d": 2, "b": 2, "B": 2, "a": 2}`)
    == `"c d": ann; B: ann; a: ann; a-: ann; a.z: ann; b: ann`
}

test "writers whose names only look alike are different writers" {
  other = each("Ann", "ann ", " ann", " ")
  config = SharedRecord.new().submit("ann", `{"a": 1}`).submit(other, `{"b": 1}`)
  expect config.record() == `{"a":1,"b":1}` and config.owned_by(other) == `{"b":1}`
  expect owners(config, "b") == other and conflicts(config, other, `{"a": 2}`) == "a: ann"
  expect Rules {}.restored(config).ownership() == config.ownership()
}

test "force takes the fields that conflict, and shares those that agree" {
  config = SharedRecord.new()
    .submit("ann", `{"a": 1, "b": 1, "c": 1}`)
    .submit("bot", `{"a": 2, "b": 1}`, force: true)
  expect config.record() == `{"a":2,"b":1,"c":1}`
  expect ["a", "b", "c"].map(path => owners(config, path)) == ["bot", "ann bot", "ann"]

  // The old value doesn't come back, and its old owner can't put it back unforced.
  expect config.submit("bot", `{}`).record() == `{"b":1,"c":1}`
  expect conflicts(config, "ann", `{"a": 1}`) == "a: bot"
}

test "a list is one field, and null is a value" {
  config = SharedRecord.new().submit("ann", `{"args": [1, 2], "proxy": null}`)
  expect config.record() == `{"args":[1,2],"proxy":null}`
  expect conflicts(config, "bot", `{"args": [2, 1], "proxy": false}`) == "args: ann; proxy: ann"
}

test "values agree however they're spelled, and are never rounded" {
  config = SharedRecord.new()
    .submit("ann", `{"a": 1.0, "b": [{"y": "\u00e9", "x": 2e1}], "c": 9007199254740993}`)
  expect config.record() == `{"a":1,"b":[{"x":20,"y":"é"}],"c":9007199254740993}`
  expect owners(config.submit("bot", `{"\u0061": 1, "b": [{"x": 20, "y": "é"}]}`), "a") == "ann bot"
  expect conflicts(config, "bot", `{"a": "1", "c": 9007199254740992}`) == "a: ann; c: ann"
}

test "a name with a dot isn't mistaken for a path" {
  config = SharedRecord.new().submit("ann", `{"a.b": 1}`).submit("bot", `{"a": {"b": 2}}`)
  expect owners(config, `"a.b"`) == "ann" and owners(config, "a.b") == "bot"
}

test "an invalid declaration or an empty name is refused" {
  invalid =
    each("", `{"a":`, "[]", "null", `{"a":1,"a":1}`, `{"a":[{"b":1,"b":2}]}`, `{"\ud83d":1}`)
  expect SharedRecord.new().submit("ann", invalid, force: true) fails json.Error { .. }
  expect SharedRecord.new().submit("", `{}`) fails UnnamedWriter {}
}

fn nested(levels: Size) -> Text { `{"a":`.repeat(levels) + "1" + "}".repeat(levels) }

test "a declaration may be 100 levels deep" {
  expect SharedRecord.new().submit("ann", nested(100)).record() == nested(100)
  expect SharedRecord.new().submit("ann", nested(each(101, 100_000))) fails json.Error {
    cause: :too_deep,
    ..,
  }
}

test "any JSON value comes back with the same meaning" (sample: json.Sample) {
  declaration = json.from_members([("a", sample.tree())]).json()
  expect json.equals(SharedRecord.new().submit("ann", declaration).record(), declaration)
}

test "values that only look alike conflict" {
  (first, second) = each(
    (`"Web"`, `"web"`),
    (`"a b"`, `"ab"`),
    (`"null"`, `null`),
    (`0.1`, `0.10000000000000001`),
    (`[]`, `{}`),
    (`[1, 1]`, `[1]`),
    (`[{"b": null}]`, `[{}]`),
  )

  config = SharedRecord.new().submit("ann", "\{\"a\": {first}}")
  expect conflicts(config, "bot", "\{\"a\": {second}}") == "a: ann"
}

test "a declaration may start with a byte-order mark" {
  expect SharedRecord.new().submit("ann", "\u{feff}" + ` {"a": 1}`).record() == `{"a":1}`
}

test "any JSON value agrees with what the record made of it" (sample: json.Sample) {
  config = SharedRecord.new().submit("ann", json.from_members([("a", sample.tree())]).json())
  both = config.submit("bot", config.record())
  expect both.record() == config.record() and both.owned_by("bot") == config.record()
}

test "an integer of over 21 digits comes back with an exponent" {
  (declared, stored) = each(
    ("999999999999999999999", "999999999999999999999"),
    ("1000000000000000000000", "1e+21"),
    ("1000000000000000000001", "1.000000000000000000001e+21"),
  )

  expect SharedRecord.new().submit("ann", "\{\"a\":{declared}}").record() == "\{\"a\":{stored}}"
}
