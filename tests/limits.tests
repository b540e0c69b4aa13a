// Each field has its whole path, in memory and in `ownership`. So without a limit on paths, a long
// name with many fields inside it would cost the square of its declaration's size.

import fieldowners { KeyedList, SharedRecord }
import json

fn keyed_lists() -> List<KeyedList> { [KeyedList { at: ["pods"], key: ["id"] }] }

test "a long name or key can't be multiplied by the fields inside it" {
  long = "1".repeat(20_000)
  members = List.filled_by(2_000, name => "\"{name}\":1").join(",")
  declaration = each(
    `{"` + long + `":{` + members + "}}",
    `{"pods":[{"id":"` + long + `",` + members + "}]}",
    `{"pods":[{"id":` + long + "," + members + "}]}",
    (`{"` + long[..400] + `":`).repeat(50) + `{` + members + "}".repeat(51),
  )

  expect SharedRecord.new(keyed_lists()).submit("ann", declaration) fails json.Error { .. }
  expect SharedRecord.restore(declaration, Map(), keyed_lists()) fails json.Error { .. }
}
