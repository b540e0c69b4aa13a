// How a rule says where in a record it applies.

import ./fields { Step }

// The names of the members that lead to a value, where "*" stands for any one. It names only
// members, so it passes through the items along the way, and an item is at its list's place.
pub type Place = List<Text>

pub fn is_at_any(places: [Place], path: [Step]) -> Bool {
  claim result == covers(places, path)

  places.any(place => is_at(place, path))
}

pub fn is_at(place: Place, path: [Step]) -> Bool {
  claim result == leads_to(place, member_names(path))

  var matched = 0
  for depth, step in path {
    invariant matched == member_names(path[..depth]).size and matched <= place.size
    invariant every at in 0..matched {
      place[at] == "*" or place[at] == member_names(path[..depth])[at]
    }

    :member(name) = step else continue
    wanted = place.get(matched) else return false
    if wanted != "*" and wanted != name { return false }
    matched += 1
  }

  matched == place.size
}

// The claims are written in terms of these definitions.

pub spec fn member_names(path: [Step]) -> [Text] {
  last = path.last() else return []
  earlier = member_names(path[..path.size - 1])
  if last is :member(name) { earlier + [name] } else { earlier }
}

pub spec fn leads_to(place: Place, names: [Text]) -> Bool {
  place.size == names.size and every at, wanted in place { wanted == "*" or wanted == names[at] }
}

pub spec fn covers(places: [Place], path: [Step]) -> Bool {
  any place in places { leads_to(place, member_names(path)) }
}
