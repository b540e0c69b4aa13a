// A writer reverses a keyed list of 50,000 items, and puts a new item ahead of each. Another
// writer tries the same on items that it only shares. Then the first moves its own past shared
// ones.

import fieldowners { KeyedList, SharedRecord }
import ./checks { check }

const count = 50_000

fn env(names: [Text]) -> Text {
  `{"env":[` + names.map(name => "\{\"name\":\"{name}\"}").join(",") + "]}"
}

fn with_new_ahead(names: [Text]) -> List<Text> { names.flat_map(name => ["new-{name}", name]) }

fn main() {
  names = List.filled_by(count, at => "{at}")
  reversed = env(with_new_ahead(names.reversed()))
  anns = SharedRecord.new([KeyedList { at: ["env"], key: ["name"] }]).submit("ann", env(names))
  check(anns.submit("ann", reversed).record() == reversed, "the list takes its only writer's order")

  mixed = env(with_new_ahead(names))
  check(anns.submit("bot", mixed).record() == mixed, "each new item goes ahead of a shared one")

  bunched = env(names.reversed().map(name => "new-{name}") + names)
  check(anns.submit("bot", reversed).record() == bunched, "neither writer's order is lost")

  evens = List.filled_by(count / 2, at => "{2 * at}")
  odds = List.filled_by(count / 2, at => "{2 * at + 1}").reversed()
  half_shared = anns.submit("bot", env(evens))
  for declared in [env(odds + evens), env(evens + odds)] {
    check(
      half_shared.submit("ann", declared).record() == declared,
      "her items pass the shared ones",
    )
  }
}
