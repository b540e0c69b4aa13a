// Laws about more than one submission. This file is only here for its proofs.

import ./declaration { Declaration }
import ./ownership { Table }

// Once a declaration is accepted, it's accepted again, with or without force, and changes nothing.
pub proof fn twice_is_once(
  table: Table,
  writer: Text,
  declaration: Declaration,
  force: Bool,
  force_again: Bool,
) {
  claim if table.submit(writer, declaration, force) returns once {
    once.submit(writer, declaration, force_again) succeeds
      and once.submit(writer, declaration, force_again).is_same_as(once)
  }
}
