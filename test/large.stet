// Two writers share a keyed list of 100,000 items, which makes 400,001 fields. Then they
// share the same list as one value.

import fieldowners { KeyedList, SharedRecord }
import ./checks { check }

const item_count = 100_000

// Returns a declaration in which each item has these members after its key.
fn pods(members: Str) -> Text {
  items = List.filled_by(item_count, id => "\{\"id\":{id},{members}}")
  `{"pods":[` + items.join(",") + "]}"
}

fn main() {
  keyed_lists = [KeyedList { at: ["pods"], key: ["id"] }]
  both = SharedRecord.new(keyed_lists).submit("ann", pods(`"a":1`)).submit("bot", pods(`"b":2`))
  check(both.record() == pods(`"a":1,"b":2`), "the items are merged")

  ownership = both.ownership()
  check(ownership.size == 4 * item_count + 1, "every field has owners")

  restored = SharedRecord.restore(both.record(), ownership, keyed_lists)
  forced = restored.submit("bot", pods(`"a":3`), force: true)
  check(forced.record() == pods(`"a":3`), "force takes one member of each item")
  check(forced.submit("bot", `{}`).submit("ann", `{}`).record() == `{}`, "nothing is left behind")

  whole = SharedRecord.new().submit("ann", pods(`"z":1`)).submit("bot", pods(`"z":1.0`))
  check(whole.record() == pods(`"z":1`), "a large value is kept whole")
  check(whole.ownership()["pods"] == ["ann", "bot"], "writers who agree on a large value share it")
}
