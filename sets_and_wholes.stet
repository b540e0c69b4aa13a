// What's claimed of sets, and of objects that are owned whole. A submission has no code for either,
// since these follow from how reading.stet takes them apart into fields.

part of ownership

// Whether the rules allow each field's value at its path.
pub spec fn Table.obeys(self, rules: Rules) -> Bool {
  every path, field in @fields { rules.allows(path, field.value) }
}

// Whether everyone but `writer` still has their entries, except where force left no room for one.
pub spec fn Table.keeps_others_entries(
  self,
  earlier: Table,
  writer: Str,
  declaration: Declaration,
  force: Bool,
) -> Bool {
  every path, field in earlier.fields {
    if path.last() is some(:entry(_)) and not (force and declaration.has_no_room_for(path)) {
      every owner in field.owners { owner == writer or @owns(owner, path) }
    }
  }
}

// Writers can't disagree on an entry, so it's only overwritten along with something around it.
pub proof fn entries_stay(
  before: Table,
  after: Table,
  writer: Str,
  declaration: Declaration,
  force: Bool,
  rules: Rules,
) {
  require before.obeys(rules), every path, value in declaration.values { rules.allows(path, value) }
  require after.takes_only_overwritten(before, writer, declaration)
  require force or after.keeps_others_fields(before, writer)
  claim after.keeps_others_entries(before, writer, declaration, force)
}

// Whether no object that's owned whole has fields inside it, and each of its owners has either just
// declared its value, or owned that value already.
pub spec fn Table.blends_nothing_whole(
  self,
  earlier: Table,
  writer: Str,
  declaration: Declaration,
  rules: Rules,
) -> Bool {
  every path, field in @fields {
    if rules.is_whole_at(path) {
      field.value != :object and every owner in field.owners {
        if owner == writer {
          declaration.values.get(path) == field.value
        } else {
          earlier.owns(owner, path) and earlier.value_at(path) == field.value
        }
      }
    }
  }
}

pub proof fn nothing_is_blended(
  before: Table,
  after: Table,
  writer: Str,
  declaration: Declaration,
  rules: Rules,
) {
  require after.obeys(rules), after.follows(writer, declaration)
  require after.takes_only_overwritten(before, writer, declaration)
  require after.drops_only_abandoned(before, writer, declaration)
  claim after.blends_nothing_whole(before, writer, declaration, rules)
}
