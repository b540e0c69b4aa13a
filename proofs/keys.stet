part of keys

proof fn names_of_prefix(path: [Step], depth: Int) {
  require 0 <= depth <= path.size
  claim member_names(path[..depth]).is_prefix_of(member_names(path))

  if depth < path.size { names_of_prefix(path[..path.size - 1], depth) }
}

proof fn key_is_joined(members: [KeyMember]) {
  claim spelling.key_spelling(members)
    == members.map(member => spelling.member_spelling(member)).join(",")

  if members.size > 0 { key_is_joined(members[..members.size - 1]) }
}
