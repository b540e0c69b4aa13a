// Why an ownership isn't refused if some sound table has it.

part of restoring

// A record and an ownership leave no choice of fields. So if a sound table has them, they're sound.
proof fn only_one_pairing(
  table: Table,
  fields: Map<FieldPath, Field>,
  record: Declaration,
  ownership: Ownership,
) {
  require is_pairing(table.fields, record, ownership), is_pairing(fields, record, ownership)
  claim every path: FieldPath { fields.get(path) == table.fields.get(path) }
}

proof fn sound_if_paired(
  table: Table,
  fields: Map<FieldPath, Field>,
  record: Declaration,
  ownership: Ownership,
) {
  require is_pairing(table.fields, record, ownership), is_pairing(fields, record, ownership)
  claim is_sound(fields)

  only_one_pairing(table, fields, record, ownership)
}

proof fn keys_owned_if_paired(
  table: Table,
  other: Table,
  record: Declaration,
  ownership: Ownership,
  rules: Rules,
) {
  require fits(table, record, ownership, rules), is_pairing(other.fields, record, ownership)
  claim owners_own_keys(other, rules)

  only_one_pairing(table, other.fields, record, ownership)
}
