// Laws about more than one submission. This file is only here for its proofs.

import ./declaration { Declaration }
import ./fieldowners { SharedRecord }
import ./ownership { Table }

// Once a declaration is accepted, it's accepted again, with or without force, and changes nothing.
pub proof fn twice_is_once(
  table: Table,
  writer: Text,
  declaration: Declaration,
  force: Bool,
  force_again: Bool,
) {
  claim if table.submit(writer, declaration, force) returns once {
    once.submit(writer, declaration, force_again) succeeds
      and once.submit(writer, declaration, force_again).is_same_as(once)
  }
}

// The same holds of the call that users make.
pub fn resubmitting_changes_nothing(
  config: SharedRecord,
  writer: Str,
  declaration: Str,
  force: Bool,
  force_again: Bool,
) -> ProofOnly<Bool> {
  claim result

  once = config.submit(writer, declaration, force) catch _ { return proof_only(true) }
  twice = once.submit(writer, declaration, force_again) catch _ { return proof_only(false) }
  proof_only(twice.is_same_as(once))
}
