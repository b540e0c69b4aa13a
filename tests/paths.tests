// `ownership` and `restore` know a field only by its path's spelling, so no two may share one.

import fieldowners { KeyedList, SharedRecord }
import json
import ./helpers { Rules, awkward_texts, owners, uniform_object }

test "a name is quoted unless it's all ASCII letters, digits, dashes and underscores" {
  plain = "abcdefghijklmnopqrstuvwxyzABCDEFGHIJKLMNOPQRSTUVWXYZ0123456789-_"
  for code in 0..=255 {
    character = "{Char(u8(code))}"
    for name in [character, "a{character}", "{character}a"] {
      expected = if plain.contains(character) { name } else { json.quote(name) }
      expect SharedRecord.new().submit("ann", uniform_object([name], "1")).ownership().keys()
        == [expected]
    }
  }
}

test "a member that's named like another field's path is a field of its own" {
  keyed_lists = [KeyedList { at: ["pods"], key: ["id"] }]
  anns = SharedRecord.new(keyed_lists).submit("ann", `{"pods": [{"id": 1}], "a b": {"": 1}}`)
  lookalikes: List<Text> = ["pods[id=1]", "pods[id=1].id", `"a b"`, `"a b".""`]
  expect anns.ownership().keys().sorted() == (lookalikes + [Text("pods")]).sorted()

  config = anns.submit("bot", uniform_object(lookalikes, "2"))
  restored = Rules { keyed_lists }.restored(config)
  for path in lookalikes {
    expect owners(config, path) == "ann" and owners(config, json.quote(path)) == "bot"
  }

  expect restored.submit("ann", `{}`).record() == uniform_object(lookalikes, "2")
}

test "the name of a key is quoted like any other" {
  config = SharedRecord.new([KeyedList { at: ["a"], key: ["k=1].b[k", "", "plain"] }])
    .submit("ann", `{"a": [{"plain": 3, "": 2, "k=1].b[k": 1}]}`)
  expect owners(config, `a["k=1].b[k"=1,""=2,plain=3]`) == "ann"
}

test "every pair of short names makes a path of its own" {
  names = awkward_texts(2)
  config = SharedRecord.new().submit("ann", uniform_object(names, uniform_object(names, "1")))
  expect config.ownership().size == names.size + names.size * names.size
  expect Rules {}.restored(config).record() == config.record()
}
