// Ties the spelling of a key's members to `key_at`, which reads them from the JSON text.

part of keys

proof fn key_is_joined(members: [KeyMember]) {
  claim spelling.key_spelling(members)
    == members.map(member => spelling.member_spelling(member)).join(",")

  if members.size > 0 { key_is_joined(members[..members.size - 1]) }
}
