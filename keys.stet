// Which lists are keyed, and how their items are told apart.

import json
import ./fields { Step, spell_name }

// `at` names only members, so it passes through the items along the way.
pub data KeyedList { at: List<Text>, key: List<Text> }
  where not at.is_empty() and not key.is_empty()

// Returns the first of `lists` that's at this path.
pub fn keyed_list_at(lists: [KeyedList], path: [Step]) -> read KeyedList? {
  from lists

  lists.first_where(list => is_at(list, path))
}

fn is_at(list: KeyedList, path: [Step]) -> Bool {
  var matched = 0
  for step in path {
    :member(name) = step else continue
    wanted = list.at.get(matched) else return false
    if wanted != "*" and wanted != name { return false }
    matched += 1
  }

  matched == list.at.size
}

// Returns the step to an item. Two items get the same step just when their keys' values are equal.
pub fn step_to(list: KeyedList, item: json.Node) -> Step fails json.Error {
  if item.value() is not :object(_) { fail item.error("must be an object, as its list is keyed") }

  :item(list.key.map(name => "{spell_name(name)}={spell_key(item.at(name))}").join(","))
}

// An object or a list might have fields of its own, which other writers could add to, and so change
// the item's key. A null usually means that the writer had no key to give.
fn spell_key(member: json.Node) -> Text fails json.Error {
  if member.value() is not (:text(_) | :number(_) | :bool(_)) {
    fail member.error("must be a string, a number or a boolean, as it's the item's key")
  }

  json.normalize(member.json())
}
