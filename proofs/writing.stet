// The code first finds the positions of the fields inside each one. These tie those to the JSON.

part of writing

// The positions of the fields that `fields_json` writes.
spec fn children_before(entries: [Entry], owner: Str?, path: [Step], count: Int) -> [Int] {
  claim every at in result { 0 <= at < entries.size and entries[at].key.size > 0 }

  entry = entries.get(count - 1) else return []
  earlier = children_before(entries, owner, path, count - 1)
  if is_shown_in(path, entry, owner) { earlier + [count - 1] } else { earlier }
}

spec fn field_json(entries: [Entry], owner: Str?, at: Int) -> [u8] {
  entry = entries.get(at) else return []
  contents = fields_json(entries, owner, entry.key, entries.size).join(",")
  label(entry.key) + value_json(entry.value.value, contents)
}

spec fn contents_json(entries: [Entry], owner: Str?, positions: [Int]) -> [u8] {
  positions.map(at => field_json(entries, owner, at)).join(",")
}

spec fn Layout.are_fields(self, positions: [Size]) -> Bool {
  every at in positions {
    at < @table.fields.size and @table.fields.key_at(at).size > 0
  }
}

proof fn children_are_written(entries: [Entry], owner: Str?, path: [Step], count: Int) {
  claim children_before(entries, owner, path, count).map(at => field_json(entries, owner, at))
    == fields_json(entries, owner, path, count)

  if 0 < count <= entries.size { children_are_written(entries, owner, path, count - 1) }
}
