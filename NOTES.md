# Notes

## What must always hold
1. Nobody changes or removes my field, or takes it from me, unless they force it, even if they share it. Forcing takes only the fields that conflict, and those that we agree on stay shared.
2. A submission that conflicts changes nothing, and tells me every field that's in the way. One that doesn't conflict is never refused as a conflict.
3. Once my submission is accepted, the record has everything that I declared, and I own that and nothing else.
4. A field that I leave out goes if I was its last owner, and stays as it is if I wasn't.
5. Submitting the same declaration twice leaves the record and its ownership unchanged.
6. Every field has an owner, who also owns the objects and list items around it, and all of those items' keys. So nothing that I own is lost when someone else lets go.
7. Items with different keys are different items, however alike the keys look, and no two fields have the same path. So a saved ownership gives each field back to its own owners.
8. My entry stays in a set until I leave it out, whatever entries others add or drop, even by force. Only forcing another kind of value over the set, or over something around it, takes it from me.
9. An object that's owned whole always equals what each of its owners last had accepted for it. It's never a blend.
10. Leaving out a key's default and writing it out give the same fields, values, owners and conflicts.
11. Once my submission is accepted, the items of a keyed list that I alone own are in the order that I declared. So are all the items that I declared there, if I declared the shared ones in the record's order. A list that only I write is therefore in exactly my order.
12. Items that other writers still own keep their order among themselves, whatever I submit.
13. Moving to new rules is refused, or it leaves my record with the same items, entries and values, in the same order, apart from defaults and the sorting inside what's owned whole.

## Other rules
- Writers' names are compared exactly, and are taken on trust.
- Forcing another kind of value over an object, a keyed list or a set removes what was inside. Without force, each such field of another writer's is a conflict.
- An object, a keyed list or a set stays, even when it's empty, for as long as someone owns it.
- A value that isn't a list is allowed where a keyed list could be, and is treated as it would be anywhere else.
- Whether I alone own an item is judged after my submission. So a whole item that I take by force trades positions with my others, and isn't new.
- If two new items can't both go just ahead of the items that follow them, the one that's declared later does. So if others own [s, t], my [m, t, n, s] leaves [m, n, s, t].
- Only the first `KeyedList` that matches a list gives it defaults. If it gives a member several, the first counts.
- An empty `key` is the caller's bug, and panics. So does a `:number` default that isn't a JSON number.
- A declaration that repeats a member's name, or has half a surrogate pair, is refused. An error's path is cut short at about 100 bytes.
- `max_path_bytes` is for one declaration, including the defaults that are filled in, so a record may have more. `restore` and `move_to` fail with `json.Error` once they have read 32 MB more of paths than the ownership lists, or than the parts add up to.
- A saved record doesn't say what its rules were. `restore` accepts other rules if they give it the same paths, as with a new default for a member that's already in the key.
- A move takes the writers' parts in the order of their names, and reports the first that's invalid or conflicts with earlier ones. An invalid part's error names its writer, and its path counts the items of that part. Only then is the record read, and if the new rules can't read it, the move fails with `json.Error`, and not `PartsDiffer`.
