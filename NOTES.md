# Notes

## Open questions
None.

## What must always hold
1. Nobody changes or removes my field, or takes it from me, unless they force it.
2. A submission that conflicts changes nothing, and tells me every field that's in the way. One that doesn't conflict is never refused as a conflict.
3. Once my submission is accepted, the record has everything that I declared, and I own that and nothing else.
4. A field that I leave out goes if I was its last owner, and stays as it is if I wasn't.
5. Forcing takes only the fields that conflict. Those that we agree on stay shared.
6. Submitting the same declaration twice leaves the record and its ownership unchanged.
7. Every field has an owner, who also owns the objects and list items around it, so nothing that I own is lost when someone else lets go.
8. Items with different keys are different items, however alike the keys look, and whoever owns an item owns all of its key.
9. No two fields have the same path, so a saved ownership gives each field back to its own owners.
10. My entry stays in a set until I leave it out, whatever entries others add or drop, even by force. Only forcing another kind of value over the set, or over something around it, takes it from me.
11. An object that's owned whole always equals what each of its owners last had accepted for it. It's never a blend.
12. Leaving out a key's default and writing it out give the same fields, values, owners and conflicts.
13. Once my submission is accepted, the items of a keyed list that I alone own are in the order that I declared. So a list that only I write is in exactly that order.
14. Items that other writers still own keep their order among themselves, whatever I submit.
15. Moving to new rules is refused, or it leaves my record with the same items, entries and values, in the same order, apart from defaults and the sorting inside what's owned whole.
16. If I declare the items that I share in the record's order, then all the items that I declare in that list come out in my order.

## Other rules
- A writer that shares a field can't change it unforced, any more than a stranger can.
- A field that was taken by force doesn't go back to its old owner or value when the new owner lets go.
- The order of a keyed list or a set never conflicts.
- Whether I alone own an item is judged after my submission. So a whole item that I take by force trades places with my others, and isn't new. Another writer's item counts as shared the first time that I declare it.
- If two new items can't both go just ahead of the items that follow them, the one that's declared later does. So if others own [s, t], my [m, t, n, s] leaves [m, n, s, t].
- Forcing another kind of value over an object, a keyed list or a set removes what was inside. Without force, each such field of another writer's is a conflict.
- An object, a keyed list or a set stays, even when it's empty, for as long as someone owns it.
- A string in a key is compared exactly, so case, spaces and Unicode's different forms of one letter all matter.
- Objects inside a list that's owned whole come back with their members sorted by name.
- Writers' names are compared exactly, and are taken on trust.
- If several `KeyedList`s match a list, the first decides its key and its defaults. If it gives a member several defaults, the first counts.
- An empty place or `key` is the caller's bug, and panics. So does a default for a member that isn't in the key, or a `:number` default that isn't a JSON number. A default of any other kind doesn't compile.
- A place that's owned whole covers both an object there and the items of a keyed list there, whether it names them or matches them by `"*"`.
- A default that's filled in counts toward `max_path_bytes`, as if it had been written.
- A value that isn't a list is allowed where a keyed list could be, and is treated as it would be anywhere else.
- A declaration that repeats a member's name, or has half a surrogate pair, is refused. An error's path is cut short at about 100 bytes.
- `max_path_bytes` is for one declaration, so a record may have more. `restore` takes a record with any amount that its ownership lists, and fails with `json.Error` once it has read 32 MB more than that.
- `restore` refuses a field that has no owner, but can't tell that a value was edited by hand. The edited value belongs to the field's owners.
- A saved record doesn't say what its rules were. `restore` accepts other rules if they give it the same paths, as with a new default for a member that's already in the key.
- A move takes the writers' parts in the order of their names, and reports the first that's invalid or conflicts with earlier ones. An invalid part's error names its writer, and its path counts the items of that part.
- If the parts are valid and don't conflict, but the new rules can't read the record, a move fails with `json.Error`, and not `PartsDiffer`. That includes a record with over 32 MB more of paths than its parts add up to.
- The messages of `Conflicts` and `PartsDiffer` have paths, with their items' keys and their sets' entries, and a conflict's owners, but no other values.
