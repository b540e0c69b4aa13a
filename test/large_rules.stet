// Two writers share large sets, and large keyed lists whose keys have a default. Then a large
// list is moved to such a key.

import fieldowners { KeyedList, Place, SharedRecord }
import ./checks { check }

const count = 100_000

// Returns a declaration of one list, with each of these numbers in place of the pattern's N.
fn list_of(pattern: Str, first: Int, size: Size) -> Text {
  items = List.filled_by(size, at => pattern.replace("N", "{first + at}"))
  `{"a":[` + items.join(",") + "]}"
}

// Half of each writer's list is in the other's too.
fn share(lists: List<KeyedList>, whole_objects: List<Place>, written: Str, stored: Str) {
  sets: List<Place> = [["a"]]
  both = SharedRecord.new(lists, sets, whole_objects)
    .submit("ann", list_of(written, 0, count))
    .submit("bot", list_of(stored, count / 2, count))
  check(both.record() == list_of(stored, 0, count + count / 2), "each {written} is merged")

  restored = SharedRecord.restore(both.record(), both.ownership(), lists, sets, whole_objects)
  left = restored.submit("ann", `{}`).record()
  check(left == list_of(stored, count / 2, count), "each {written} stays while it has an owner")
}

fn main() {
  share([], [], "N.0", "N")

  lists = [KeyedList { at: ["a"], key: ["id", "on"], defaults: [("on", :bool(true))] }]
  share(lists, [], `{"id":N}`, `{"id":N,"on":true}`)
  share(lists, [["a"]], `{"z":1,"id":N}`, `{"id":N,"on":true,"z":1}`)

  moved = SharedRecord.new([KeyedList { at: ["a"], key: ["id"] }])
    .submit("zed", list_of(`{"id":N}`, 0, count))
    .submit("ann", list_of(`{"id":N}`, count / 2, count))
    .move_to(lists)
  expected = list_of(`{"id":N,"on":true}`, 0, count + count / 2)
  check(moved.record() == expected, "a move only fills in the default")
}
