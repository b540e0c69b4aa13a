// The writer of an invalid declaration is told where the fault is, and why it's one.

import fieldowners { SharedRecord }
import ./helpers { complaint }

test "a complaint says where and why" {
  (declaration, expected) = each(
    (`{"limits": {"cpu": 1, "cpu": 2}}`, `"limits.cpu": appears twice`),
    (`{"args": [1, {"a": 1, "\u0061": 2}]}`, `"args[1].a": appears twice`),
    (`{"notes": ["\ud83d\ude00", "\\ud83d", "\ud83d"]}`, `"notes[2]": has half a surrogate pair`),
    (`{"labels": {"\ud83d": 1, "\ud83e": 2}}`, `"labels": has a name with half a surrogate pair`),
    (`null`, `must be an object`),
    (`[]`, `must be an object`),
    (`{"a": }`, `must be JSON, but has a syntax error at byte 6`),
  )

  expect complaint(SharedRecord.new(), declaration) == expected
}
