// Each field has its whole path, in memory and in `ownership`. So without a limit on paths, a long
// name with many fields inside it would cost the square of its declaration's size.

import fieldowners { KeyedList, SharedRecord }
import json
import ./helpers { Rules, complaint }

fn keyed_lists() -> List<KeyedList> { [KeyedList { at: ["pods"], key: ["id"] }] }

test "a long name or key can't be multiplied by the fields inside it" {
  long = "1".repeat(20_000)
  members = List.filled_by(2_000, name => "\"{name}\":1").join(",")
  declaration = each(
    `{"` + long + `":{` + members + "}}",
    `{"pods":[{"id":"` + long + `",` + members + "}]}",
    `{"pods":[{"id":` + long + "," + members + "}]}",
    (`{"` + long[..400] + `":`).repeat(50) + `{` + members + "}".repeat(51),
  )

  expect SharedRecord.new(keyed_lists()).submit("ann", declaration) fails json.Error { .. }
  expect SharedRecord.restore(declaration, Map(), keyed_lists()) fails json.Error { .. }
}

test "the limit is on the bytes of all the paths, as `ownership` spells them" {
  (declaration, paths) = each(
    (`{"a":1,"bc":2}`, `a bc`),
    (`{"a":{"é":[{"whole":1}]}}`, `a a."é"`),
    (`{"pods":[{"id":"web"}]}`, `pods pods[id="web"] pods[id="web"].id`),
  )

  size = paths.replace(" ", "").size
  empty = SharedRecord.new(keyed_lists())
  force = each(false, true)
  expect empty.submit("ann", declaration, force, size).ownership().keys().join(" ") == paths
  expect empty.submit("ann", declaration, force, size - 1) fails json.Error { .. }
}

test "one writer's fields don't count against another's limit" {
  config =
    SharedRecord.new().submit("ann", `{"name":1}`).submit("bot", `{"b":2}`, max_path_bytes: 1)
  expect config.record() == `{"name":1,"b":2}`
}

// Returns a declaration with this many fields inside a name of a million bytes.
fn inside_long_name(count: Size) -> Text {
  members = List.filled_by(count, name => "\"{name}\":1").join(",")
  `{"` + "a".repeat(1_000_000) + `":{` + members + "}}"
}

test "by default the limit is 32 MB, and a refusal names it" {
  expect SharedRecord.new().submit("ann", inside_long_name(30)) succeeds
  expect complaint(SharedRecord.new(), inside_long_name(31))
    .ends_with("takes the fields' paths past max_path_bytes, which is 32000000")
}

test "a record that was saved is restored, however far past the default limit" {
  config = SharedRecord.new().submit("ann", inside_long_name(40), max_path_bytes: 50_000_000)
  expect Rules {}.restored(config).record() == inside_long_name(40)
}

test "a record that's past the default limit is moved only with a higher one" {
  config = SharedRecord.new().submit("ann", inside_long_name(40), max_path_bytes: 50_000_000)
  expect config.move_to() fails json.Error { .. }
  expect config.move_to(max_path_bytes: 50_000_000).record() == inside_long_name(40)
}

test "a move reads the record until it has 32 MB more of paths than the parts add up to" {
  // Bot's part gets the short default as its key, but in the record its members are under Ann's.
  members = List.filled_by(40, name => "\"{name}\":1").join(",")
  anns = `{"pods":[{"id":1,"name":"` + "a".repeat(1_000_000) + `"}]}`
  bots = `{"pods":[{"id":1,` + members + "}]}"
  by_name = [KeyedList { at: ["pods"], key: ["name"], defaults: [("name", :text("b"))] }]
  parts = SharedRecord.new(by_name).submit("ann", anns).submit("bot", bots)
  limit = parts.ownership().keys().join("").size + 32_000_000

  before = SharedRecord.new(keyed_lists()).submit("ann", anns).submit("bot", bots)
  reason = "takes the fields' paths past max_path_bytes, which is {limit}"
  expect before.move_to(by_name) fails json.Error { reason: reason, .. }
}
