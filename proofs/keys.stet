part of keys

proof fn names_of_prefix(path: [Step], depth: Int) {
  require 0 <= depth <= path.size
  claim member_names(path[..depth]).is_prefix_of(member_names(path))

  if depth < path.size { names_of_prefix(path[..path.size - 1], depth) }
}
