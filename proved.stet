// Laws about more than one submission. This file is only here for its proofs.

import ./fieldowners { KeyedList, Place, SharedRecord, listed_alike, only_one_listing }

// Once a declaration is accepted, it's accepted again, with or without force, and changes nothing,
// down to the JSON and the ownership that users read.
pub fn resubmitting_changes_nothing(
  config: SharedRecord,
  writer: Str,
  declaration: Str,
  force: Bool,
  force_again: Bool,
  max_path_bytes: Size,
) -> ProofOnly<Bool> {
  claim result

  once = config.submit(writer, declaration, force, max_path_bytes) catch _ {
    return proof_only(true)
  }

  twice = once.submit(writer, declaration, force_again, max_path_bytes) catch _ {
    return proof_only(false)
  }

  is_same_record = twice.record() == once.record()
  (before, after) = (once.ownership(), twice.ownership())
  proof listed_alike(once, twice, before)
  proof only_one_listing(twice, before, after)
  proof_only(is_same_record and after == before and twice.is_same_as(once))
}

// If a saved ownership is restored at all, everyone owns what they did, whatever record it's given.
pub fn restoring_keeps_ownership(
  config: SharedRecord,
  record: Str,
  keyed_lists: List<KeyedList>,
  sets: List<Place>,
  whole_objects: List<Place>,
) -> Bool {
  claim result

  saved = config.ownership()
  restored = SharedRecord.restore(record, saved, keyed_lists, sets, whole_objects) catch _ {
    return true
  }

  after = restored.ownership()
  proof only_one_listing(restored, saved, after)
  after == saved
}
