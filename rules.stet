// The rules that decide how a record is taken apart into fields.

import ./fields { Step, Value }
import ./keys { KeyedList, list_for }
import ./places { Place, covers }
import ./spelling { value_spelling }

pub data Rules { keyed_lists: List<KeyedList>, sets: List<Place>, whole_objects: List<Place> }
  where sets.all(place => not place.is_empty()) and whole_objects.all(place => not place.is_empty())

// The claims are written in terms of these definitions.

// Whether a list at this path is a set.
pub spec fn Rules.has_set_at(self, path: [Step]) -> Bool {
  covers(@sets, path) and list_for(@keyed_lists, path) is none
}

// Whether an object at this path, which may be a keyed list's item, is owned whole.
pub spec fn Rules.is_whole_at(self, path: [Step]) -> Bool { covers(@whole_objects, path) }

// The keyed list that this path leads to an item of.
pub spec fn Rules.list_around(self, path: [Step]) -> KeyedList? {
  if path.last() is some(:item(_)) { list_for(@keyed_lists, path) } else { none }
}

// Whether a record may have this value at this path. An entry holds just what its path says, so
// writers can't disagree on it. An object that's owned whole has no room for fields.
pub spec fn Rules.allows(self, path: [Step], value: Value) -> Bool {
  if path.last() is some(:entry(entry)) {
    return value is :whole(text) and text == value_spelling(entry)
  }

  value != :object or not @is_whole_at(path)
}
