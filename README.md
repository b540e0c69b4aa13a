# fieldowners
This Stet package lets several writers, such as a person and a few tools, maintain one JSON record without overwriting each other's work. Each writer submits a *declaration* under its own name, which is a JSON object with all of the fields that it cares about. The package merges those into the record, and tracks who owns each field.
- Writers who declare the same value share the field.
- A writer lets go of a field by leaving it out. The field is removed when its last owner lets go.
- A submission that would change another writer's field is refused whole, unless it's forced.

## Getting started
To see it work, run `stet run demo/main.stet` in this folder. That prints a few submissions and what came of each.

To use it in your own Stet project, run `stet add DIR acme/fieldowners` there, where DIR is this folder. Each example on this page is a whole program, which you can save as src/main.stet and start with `stet run`. In this one, the `KeyedList` says that containers are told apart by their names, so that each can have its own owners.

```stet
import acme/fieldowners { Conflicts, KeyedList, SharedRecord }

fn main() {
  keyed_lists = [KeyedList { at: ["containers"], key: ["name"] }]
  var config = SharedRecord.new(keyed_lists)
  config = config.submit("ann", `{"replicas": 2, "containers": [{"name": "web"}]}`)
  config = config.submit("injector", `{"containers": [{"name": "proxy"}]}`)

  config = config.submit("scaler", `{"replicas": 5}`) catch Conflicts(conflicts) {
    Console.print("{conflicts}")  // replicas is owned by ann
    config
  }

  // Replicas are the scaler's job, so it takes them over.
  config = config.submit("scaler", `{"replicas": 5}`, force: true)

  // Ann lets go of everything, and only what was hers alone is removed.
  config = config.submit("ann", `{}`)
  Console.print(config.record())  // {"replicas":5,"containers":[{"name":"proxy"}]}
  Console.print("{config.ownership()[`containers[name="proxy"]`]}")  // ["injector"]

  // Save these two together, and carry on later.
  config = SharedRecord.restore(config.record(), config.ownership(), keyed_lists)
}
```

| Call | What it returns |
|-|-|
| `SharedRecord.new(keyed_lists, sets, whole_objects)` | It returns an empty record with these [rules](#fields-and-rules), each of which may be left out. To adopt an existing record, submit it under some writer's name. |
| `submit(writer, declaration, force, max_path_bytes)` | It returns the updated SharedRecord. The old one is left alone, so a dry run just drops the result. |
| `record()` | It returns the record as JSON. |
| `ownership()` | It returns a Map from each field's path to its owners, which `json.encode` can save. |
| `owned_by(writer)` | It returns the writer's *part*, which is the JSON of all that it owns, to edit and submit again. |
| `SharedRecord.restore(record, ownership, keyed_lists, sets, whole_objects)` | Given the same rules, it returns the SharedRecord that those came from, in its saved order. |
| `move_to(keyed_lists, sets, whole_objects, max_path_bytes)` | It returns the same record under [new rules](#moving-a-record-to-new-rules), which replace all of its old ones. |

`submit` fails with `Conflicts`, whose `fields` have the `path` and `owners` of all that force would take. It fails with `json.Error` for an invalid declaration, whose `public_message()` says where and why, and with `UnnamedWriter` for an empty name. `restore` fails with `Mismatch` if the ownership doesn't fit the record.

A SharedRecord is a plain value, and the package does no I/O. If writers run at the same time, put your load, submit and save under one lock or transaction.

## Fields and rules
A *field* is a piece of the record that has its own owners, and its *path* names it in conflicts and in `ownership()`. With no rules, these are the fields:
- **Each member of an object is a field,** such as `limits.cpu`. A name that isn't a plain word is quoted, as in `labels."app.io/name"`. The object is a field too, which everyone who declares it shares.
- **A list is one field,** and so is a null, which is an ordinary value and not a deletion.

Three kinds of rule change that:
- **In a keyed list, each item is a field,** such as `containers[name="web"]`, and so is each of its members. An item is known by its *key*, which is the values of the members that the rule names. Each item has to be an object with a different key, made of strings, numbers or booleans.
- **In a set, each entry is a field,** such as `finalizers[="backup"]` or `open[=80]`. The set is a field too, even when it's empty. Its entries have to be different strings, numbers or booleans. A list that also matches a `KeyedList` is keyed.
- **An object that's owned whole is one field,** and comes back with its members sorted by name. No rule applies inside it. If the rule matches a keyed list, each item is one field, which still needs its key. Any other value there, including a set, is unaffected.

A rule says where it applies by a `Place`, which is the names of the members that lead there. A place passes through keyed items, and `"*"` stands for any one member. So `KeyedList { at: ["containers", "ports"], key: ["port", "protocol"] }` keys the ports of every container by two members. An empty place panics.

A member of a key may have a default, which is a string, a number or a boolean, written as `:text("TCP")`, `:number("80")` or `:bool(true)`. An item that leaves the member out is read as though it ended with it, so the member is in the record and the writer owns it. A null there is still refused. A default for a member that isn't in the key panics.

```stet
import acme/fieldowners { Conflicts, KeyedList, Place, SharedRecord }

fn main() {
  keyed_lists = [
    KeyedList { at: ["volumes"], key: ["name"] },
    KeyedList { at: ["ports"], key: ["port", "protocol"], defaults: [("protocol", :text("TCP"))] },
  ]
  sets: List<Place> = [["finalizers"]]
  whole_objects: List<Place> = [["volumes"]]
  empty = SharedRecord.new(keyed_lists, sets, whole_objects)

  // Each tool keeps its own entry in a set.
  both = empty
    .submit("backup", `{"finalizers": ["backup"]}`)
    .submit("mesh", `{"finalizers": ["mesh"]}`)
  Console.print(both.record())  // {"finalizers":["backup","mesh"]}
  Console.print(both.submit("mesh", `{}`).record())  // {"finalizers":["backup"]}

  // A volume is owned whole, so two sources for it conflict.
  anns = empty.submit("ann", `{"volumes": [{"name": "data", "emptyDir": {}}]}`)
  _ = anns.submit("bot", `{"volumes": [{"name": "data", "claim": "fast"}]}`) catch Conflicts(found) {
    Console.print("{found}")  // volumes[name="data"] is owned by ann
  }

  // A port with no protocol gets the default.
  dns = empty.submit("ann", `{"ports": [{"port": 53}]}`)
  Console.print(dns.record())  // {"ports":[{"port":53,"protocol":"TCP"}]}
}
```

Values are compared by meaning and stored in one spelling, so `1.0` agrees with `1` and comes back as `1`. Strings are compared exactly, in a key too, so case, spaces and Unicode's different forms of one letter all matter.

## The order of a keyed list
An item is *shared* if you declare it and another writer owns it too. An accepted submission orders each keyed list that it declares, at any depth, once the items that it removes are gone:
1. The items that you alone own take your declared order. They trade positions among themselves, around the other items.
2. Any of those that's on the wrong side of an item that you share moves just far enough to be where you declared it, so it ends up just ahead of or just behind a shared item. Several that land together take your order.
3. Each new item goes just ahead of the item that follows it in your declaration. One that nothing follows goes last.

So if the list is [a, x, b], where `x` is another writer's, your [b, m, n, a, z] leaves [b, x, m, n, a, z]. If it's [a, x, s, y, b], where `y` is theirs too and you share `s`, your [b, a, s] leaves [b, x, a, s, y].

You can count on these rules:
- **A list that only you write comes out in exactly the order that you declare.**
- **If you declare the items that you share in the record's order, all the items that you declare in that list come out in your order.**
- **Items that other writers still own keep their order among themselves,** whatever you submit.
- The order of a keyed list or a set never conflicts, and force has no say in it.

**You can't reorder the items that you share.** If you declare them in another order than the record has, your submission is still accepted, with no warning, but step 2 is skipped for that whole list. Your own items may then end up on either side of any shared one, and a new item goes only as near to the next as it can while the items that you alone own, new ones included, stay in your order. So if the list is [s, t, a], and you share `s` and `t`, your [a, t, s] changes nothing. Once an item's other owners let go, it takes your order the next time that you submit.

The members of an object and the entries of a set keep their order, and new ones go last.

## Moving a record to new rules
`restore` refuses a saved ownership under rules that give the record other paths. So restore it under its old rules, move it to all of the new ones, and save that:

```stet
import acme/fieldowners { KeyedList, Ownership, SharedRecord }
import json

fn main() {
  // These were saved when ports were keyed by their number alone.
  record = `{"ports":[{"port":53}]}`
  saved = `{"ports":["ann"],"ports[port=53]":["ann"],"ports[port=53].port":["ann"]}`
  old_lists = [KeyedList { at: ["ports"], key: ["port"] }]
  before = SharedRecord.restore(record, json.decode<Ownership>(saved), old_lists)

  new_lists = [
    KeyedList { at: ["ports"], key: ["port", "protocol"], defaults: [("protocol", :text("TCP"))] },
  ]
  after = before.move_to(new_lists)
  Console.print(after.record())  // {"ports":[{"port":53,"protocol":"TCP"}]}
  Console.print("{after.ownership()[`ports[port=53,protocol="TCP"]`]}")  // ["ann"]
}
```

**A move is refused, or it leaves the same items, entries and values, in the same order,** except that defaults are filled in, and members are sorted inside anything that's now owned whole. Each writer owns just what its own part, as `owned_by` returned it, declares under the new rules. Submitting those parts to a new record yourself isn't safe, since that can split an item or reorder a list.

| A move fails with | If, under the new rules | For example |
|-|-|-|
| `json.Error` | A part or the record is invalid, or one part's paths exceed `max_path_bytes`. | Items lack a new key or share one, or a new set has a repeat or another kind of entry. |
| `Conflicts` | Two parts conflict. | Writers had different pieces of an object or a list that's now one field. |
| `PartsDiffer` | The parts don't add up to the record. Its `path` is a field where they differ. | A key gains `protocol`, which defaults to TCP, and one owner of a UDP port leaves it out. |

To get past a refusal, have those writers submit parts that agree, still under the old rules, and move the record again.

## Limits
- **`restore` can't tell that a value was edited by hand, or that the ownership is from another save with the same paths.** The value then belongs to whoever the ownership lists, so always save the two together.
- **A forced field goes when its new owner lets go,** and doesn't return to its old owner or its old value.
- **A refusal's paths show keys and a set's entries, which may reach a log.** So keep secrets out of both. The messages of `Conflicts` and `PartsDiffer` have no other values, apart from the names of a conflict's owners.
- **An item that its author drops stays, with its key, while anyone else has a member in it.** If Ann drops her container `web`, to which a tool added `mesh`, the list still has `{"name":"web","mesh":true}`.
- **`"*"` stands for a member, and never for a list's items.** To have each volume owned whole, write `["volumes"]`. The place `["volumes", "*"]` means the objects inside each volume.
- **Members are sorted inside a list that's one field,** even if it has only one writer. So `[{"b":1,"a":2}]` comes back as `[{"a":2,"b":1}]`.
- **A move judges what each writer owns now. Its usual declaration may conflict or mean something else afterwards.** Writers who list a set's entries in different orders conflict once it's a plain list. And if a default changes from TCP to UDP, a declaration that leaves it out then names another port.
- **An integer of over 21 digits comes back with an exponent,** as in `1e+21`. No number is rounded here, but many readers round or refuse that one, so make such an id a string.
- **A declaration may be 100 levels deep, and its paths may add up to `max_path_bytes`,** which is 32 MB by default. Past either limit, it's refused with `json.Error`.

Time and memory grow with the total length of the record's paths, in which a long name or key counts again for each field inside it. A submission takes about 1 ms on 1,000 fields, and 0.6 s on 400,000, or about half as long again if it moves items. `move_to` takes about as long as a submission from each writer, and then a save and a restore. Fields that are 100 levels deep take about 60 times as long, and 10 KB each. So if you don't trust your writers, also limit their number, and the size of their names and declarations.

## What's proved, and what's only tested
In short, the rules of ownership are proved. Without force, nobody changes or takes another writer's field. A field that's left out goes only with its last owner, unless something around it is replaced by force. Repeating an accepted submission straight away changes nothing. The items that a writer alone owns take its order, and other writers' items keep theirs. A move that succeeds has just the fields that the new rules read from the record.

Much of what concerns JSON text is only tested: which texts are refused, that each value is kept intact, that items are read in the order in which they were written, and that a saved record reads back as it was written. So are the wording of messages, just where an item lands among other writers' items, and that a move succeeds whenever it should.

The proofs cover every call that returns. That no call panics or runs forever isn't proved. To check it all, run `stet prove --thorough` and then `stet test --thorough --scripts`. The rest of this page gives the details.

### Submitting
These are claimed of `submit` in fieldowners.stet, with ownership.stet, conflicts.stet, sets_and_wholes.stet and proved.stet behind it.
- Without force, no other writer loses a field or sees its value change.
- Given a writer's name and a declaration that can be read, a submission is refused exactly when it's unforced and gives another writer's field a different value.
- The refusal lists those fields and other writers' fields inside them, once each and sorted, with their other owners. It lists no others.
- An accepted declaration is all in the record, and its writer owns that and nothing else.
- Even by force, other writers lose only the fields that get a different value, and what was inside those.
- A field that's left out keeps its value while another writer owns it, unless something around it is replaced by force. With no other owner, it's removed.
- Another writer's entry stays in its set, and stays theirs, unless another kind of value is forced over the set or over something around it.
- An object that's owned whole has no fields inside it. After each submission, every owner of it has either just declared that value, or owned that same value before. So it's never a blend.
- Repeating an accepted submission straight away, with the same `max_path_bytes`, succeeds and changes neither `record()` nor `ownership()`.
- Every field has an owner, and its owners own everything around it.

### Order
These are claimed of `submit` too, and defined in ordering.stet. They are proved for the order in which a declaration's fields were read. That this is the order of its JSON text, with an item's defaults last, is only tested.
- In each keyed list that's declared, the items that the writer alone owns are in their declared order. If the list has no other owner, it has just the declared items, in that order.
- If the items that the writer shares in a list are declared in the order that the record had, all the items that it declares there come out in its order.
- Items that other writers still own keep their order among themselves.
- An object's members and a set's entries keep their order, and new ones go last.
- A submission that only reorders its writer's members, keyed items or set entries is accepted, and changes no value or owner.

### Moving
These are claimed of `move_to`, whose steps are in moving.stet.
- A moved record has just the fields and values that the new rules find in the old `record()`, in the order in which they were read.
- Each writer owns just what its old part declares under the new rules, and the record has that part's values. Nobody else owns anything.

### What goes in
These are defined in json_text.stet, rules.stet, keys.stet, defaults.stet and spelling.stet.
- Each member, keyed item and set entry of an accepted declaration becomes a field, unless it's inside something owned whole. The field's value is read from that place in the text.
- The only other fields are the defaults that items leave out. An item that's owned whole has those in its value.
- An accepted declaration's paths add up to no more than `max_path_bytes`.
- A list is keyed by the first `KeyedList` that matches it. If none does, it's a set exactly when it's at a set's place.
- Two items of a list are the same item exactly when every member of their keys is equal, once defaults are filled in. Two entries are the same exactly when they're equal. Strings are compared exactly, and a string never equals a number or a boolean.

### What comes out
These are defined in fields.stet, writing.stet, listing.stet and restoring.stet.
- No two paths are spelled alike.
- `ownership()` has a row for each field, with just its owners, and no other rows. Rows and owners are sorted.
- `record()` writes out every field and no others, each inside its parent, in the record's order. `owned_by` does the same for one writer's fields.
- `restore` returns the fields of the JSON that it's given, with the owners that it's given. If that JSON can be read, it fails with `Mismatch` exactly when a field has no owner, a row has no field, or an owner has no name or doesn't own what's around its field or all of its item's key.

### Where the proofs stop
- Values are stored and compared as `json.normalize` spells them. That goes for a member's string, number, boolean or null, for anything owned whole, and for a number in a key or a set. It's only tested that this keeps a value intact, with no number rounded, and that two values are spelled alike just when they're equal.
- That a number in a key or a set is spelled with only digits, signs, a point and an "e" is checked on every call.
- Which JSON is refused, and what the error says, is only tested. That includes refusing two items with one key or two equal entries, and accepting a valid declaration that's within the limit. Also only tested are the defaults of `force` and `max_path_bytes`, the path and problem in a `Mismatch`, and the wording of messages.
- It's only tested that leaving out a default and writing it out give the same values, and so the same owners and conflicts.
- Apart from the orders above, just where a writer's own items go among those that others own is only tested. That covers which positions they trade, how far one moves to pass a shared item, and how near a new item gets to the one that follows it.
- It's only tested that a move succeeds whenever the parts add up to the record, and that one to the same rules changes nothing. That a move keeps the values and order of the old record's text also rests on `record()` reading back as it was written, which is covered below.
- It's only tested that an item keeps its key through later submissions.
- It's only tested that `record()` is valid JSON which reads back as the same fields. So it's also only tested that `restore` accepts what was saved and keeps its order, and that `owned_by` is safe to submit again.

Besides examples, the tests run generated submissions from three writers against a plain model, with names and keys that are easily confused, under each mix of the rules (tests/model.tests). They move generated records between mixes of the rules (tests/drawn_moves.tests). They also try every short string of awkward characters as a key, an entry and a name, and every ownership of a small record by two writers.
