# Notes

## Open questions
- **Does anyone own the order of a keyed list?** The spec doesn't say. We assume not, so that writers who list the same items differently neither conflict nor keep reordering them. A list whose order matters should be left unkeyed.
- **May a forced submission remove fields that it doesn't name?** If it replaces an object or a keyed list with another kind of value, what was inside has nowhere to go. We assume that it may. Without force, each such field of another writer's is reported as a conflict.
- **Should a value come back as its writer spelled it?** We store one spelling for each value. So `1.0` comes back as `1`, and an integer of over 21 digits gets an exponent, which Python rounds to a float and `json.decode<i128>` refuses. The alternative is to compare by meaning but keep the first owner's spelling.
- **Is 32 MB of paths the right default limit for one declaration?** The spec has no limit, but without one, 1 MB of JSON can need 50 GB. Doing without it would take an ownership table that's nested, in place of one with a whole path in each row.

## What must always hold
1. Nobody changes or removes my field, or takes it from me, unless they force it.
2. A submission that conflicts changes nothing, and tells me every field that's in the way. One that doesn't conflict is never refused as a conflict.
3. Once my submission is accepted, the record has everything that I declared, and I own that and nothing else.
4. A field that I leave out goes if I was its last owner, and stays as it is if I wasn't.
5. Forcing takes only the fields that conflict. Those that we agree on stay shared.
6. Submitting the same declaration twice leaves the record and its ownership unchanged.
7. Every field has an owner, who also owns the objects and list items around it, so nothing that I own is lost when someone else lets go.
8. Items with different keys are different items, however alike the keys look, and whoever owns an item owns all of its key.
9. No two fields have the same path, so a saved ownership gives each field back to its own owners.

## Other rules
- A writer that shares a field can't change it unforced, any more than a stranger can.
- A field that was taken by force doesn't go back to its old owner or value when the new owner lets go.
- An object or a keyed list stays, even when it's empty, for as long as someone owns it.
- A string in a key is compared exactly, so case, spaces and Unicode's different forms of one letter all matter.
- Objects inside a list that's owned whole come back with their members sorted by name.
- Writers' names are compared exactly, and are taken on trust.
- If several `KeyedList`s match a list, the first decides its key. One with an empty `at` or `key` is the caller's bug, and panics.
- A value that isn't a list is allowed where a keyed list could be, and is treated as it would be anywhere else.
- A declaration that repeats a member's name, or has half a surrogate pair, is refused. An error's path is cut short at about 100 bytes.
- `max_path_bytes` is for one declaration, so a record may have more. `restore` takes a record with any amount that its ownership lists, and fails with `json.Error` once it has read 32 MB more than that.
- `restore` refuses a field that has no owner, but can't tell that a value was edited by hand. The edited value belongs to the field's owners.
- To change which lists are keyed, submit each writer's `owned_by` to a new record, since `restore` refuses the old ownership. That's refused if a writer's items lack the new key, and conflicts if writers have different parts of a list that's no longer keyed. Forcing it then drops the others' items, so merge those by hand.
- The message of `Conflicts` has paths, with their items' keys, and owners, but no other values.
