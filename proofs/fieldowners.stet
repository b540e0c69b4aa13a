// What proved.stet needs to know of `ownership`: that its claims leave it only one result.

part of fieldowners

internal spec fn SharedRecord.is_listed_in(self, ownership: Ownership) -> Bool {
  lists_owners(ownership, @table.fields) and every _, owners in ownership { is_ascending(owners) }
}

internal proof fn only_one_listing(config: SharedRecord, a: Ownership, b: Ownership) {
  require config.is_listed_in(a), config.is_listed_in(b)
  claim a == b

  listing_is_within(config, a, b)  // `b` has all of `a`'s rows.
  listing_is_within(config, b, a)  // And it has no others.
}

proof fn listing_is_within(config: SharedRecord, a: Ownership, b: Ownership) {
  require config.is_listed_in(a), config.is_listed_in(b)
  claim every spelled, owners in a { b.get(spelled) == owners }

  prove every spelled, owners in a { b[spelled] == owners } by {
    only_one_order(owners, b[spelled])
  }
}

proof fn only_one_order(a: [Text], b: [Text]) {
  require is_ascending(a), is_ascending(b), every owner: Text { a.has(owner) == b.has(owner) }
  claim a == b

  // Without this, the search is slow.
  same_members_sorted(a, b, (x, y) => x < y)
}

internal proof fn listed_alike(config: SharedRecord, same: SharedRecord, ownership: Ownership) {
  require same.is_same_as(config), config.is_listed_in(ownership)
  claim same.is_listed_in(ownership)
}
