// The writer of an invalid declaration is told where the fault is, and why it's one.

import fieldowners { KeyedList, SharedRecord }
import json
import ./helpers { complaint }

test "a complaint says where and why" {
  (declaration, expected) = each(
    (`{"limits": {"cpu": 1, "cpu": 2}}`, `"limits.cpu": appears twice`),
    (`{"args": [1, {"a": 1, "\u0061": 2}]}`, `"args[1].a": appears twice`),
    (`{"notes": ["\ud83d\ude00", "\\ud83d", "\ud83d"]}`, `"notes[2]": has half a surrogate pair`),
    (`{"labels": {"\ud83d": 1, "\ud83e": 2}}`, `"labels": has a name with half a surrogate pair`),
    (`null`, `must be an object`),
    (`[]`, `must be an object`),
    (`{"a": }`, `must be JSON, but has a syntax error at byte 6`),
  )

  expect complaint(SharedRecord.new(), declaration) == expected
}

type Wrapper = member | list | keyed_list

// Puts a value inside these, outermost first, each among values that are valid. Returns the JSON,
// and the path from there to the value.
fn wrapped(value: Str, wrappers: [Wrapper]) -> (Text, Text) {
  var text: Text = value, path = ""
  for wrapper in reverse wrappers {
    (before, after, step) = match wrapper {
      :member => (`{"a": {"b": 1}, "b": `, `, "c": "\\ud83d"}`, `.b`)
      :list => (`{"d": ["\ud83d\ude00", `, `, []]}`, `.d[1]`)
      :keyed_list => (`{"p": [{"id": 1}, {"id": 2, "e": `, `}]}`, `.p[1].e`)
    }

    text = before + text + after
    path = step + path
  }

  (text, path)
}

// An error's path is cut short at about 100 bytes.
type Wrappers = List<Wrapper> where 1 <= it.size <= 12

test "whatever the fault is, and wherever it is, the error has its path" (wrappers: Wrappers) {
  (value, inner_path, cause) = each(
    (`{"x": 1, "y": 1, "x": 1}`, ".x", json.Cause.duplicate_name),
    (`"\ud83d"`, "", json.Cause.invalid),
    (`"\ude00 and more"`, "", json.Cause.invalid),
    (`{"x": 1, "\ud83d": 1}`, "", json.Cause.invalid),
  )

  config = SharedRecord.new([KeyedList { at: ["p"], key: ["id"] }])
  expect config.submit("ann", wrapped("1", wrappers).0) succeeds

  (declaration, outer_path) = wrapped(value, wrappers)
  expected = outer_path[1..] + inner_path
  expect config.submit("ann", declaration) fails json.Error { path: expected, cause: cause, .. }
}

test "the error for too much nesting has the path that leads into it" (wrappers: Wrappers) {
  (open, close) = each(("[", "]"), (`{"x":`, "}"))
  (declaration, path) = wrapped(open.repeat(100) + "1" + close.repeat(100), wrappers)
  message = complaint(SharedRecord.new(), declaration)
  expect message.starts_with("\"{path[1..]}")
  expect message.ends_with("is nested too deeply: the limit is 100 levels")
}
