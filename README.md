# fieldowners
Lets several writers, such as a person and a few tools, maintain one JSON record. Each submits all of the fields that it cares about, under its own name, and the package tracks who owns each one.
- Writers who declare the same value share the field.
- A writer lets go of a field by leaving it out. It's removed when its last owner lets go.
- A submission that would change another writer's field is refused whole, unless it's forced.

Add it to a Stet project with `stet add DIR acme/fieldowners`, where DIR is this folder.

```stet
import acme/fieldowners { Conflicts, KeyedList, SharedRecord }

fn main() {
  keyed_lists = [KeyedList { at: ["containers"], key: ["name"] }]
  var config = SharedRecord.new(keyed_lists)
  config = config.submit("ann", `{"replicas": 2, "containers": [{"name": "web"}]}`)
  config = config.submit("injector", `{"containers": [{"name": "proxy"}]}`)

  config = config.submit("scaler", `{"replicas": 5}`) catch Conflicts(conflicts) {
    Console.print("{conflicts}")  // replicas is owned by ann
    config
  }

  // Replicas are the scaler's job, so it takes them over.
  config = config.submit("scaler", `{"replicas": 5}`, force: true)

  // Ann lets go of everything, and only what was hers alone is removed.
  config = config.submit("ann", `{}`)
  Console.print(config.record())  // {"replicas":5,"containers":[{"name":"proxy"}]}
  Console.print("{config.ownership()[`containers[name="proxy"]`]}")  // ["injector"]

  // Save these two together, and carry on later.
  config = SharedRecord.restore(config.record(), config.ownership(), keyed_lists)
}
```

demo/main.stet is a longer example.

| Call | What it returns |
|-|-|
| `SharedRecord.new(keyed_lists)` | An empty record. To adopt an existing one, submit it under some writer's name. |
| `submit(writer, declaration, force, max_path_bytes)` | The updated SharedRecord. The old one is left alone, so a dry run just drops the result. |
| `record()` | The record, as JSON. |
| `ownership()` | A Map from each field's path to its owners, which `json.encode` can save. |
| `owned_by(writer)` | The part of the record that a writer owns, as JSON, to edit and submit again. |
| `SharedRecord.restore(record, ownership, keyed_lists)` | The SharedRecord that those came from. |

`submit` fails with `Conflicts`, whose `fields` have the `path` and `owners` of all that force would take. It fails with `json.Error` for an invalid declaration, whose `public_message()` says where and why, and with `UnnamedWriter` for an empty name. `restore` fails with `Mismatch` if the ownership doesn't fit the record.

A SharedRecord is a plain value, and the package does no I/O. If writers run at the same time, put your load, submit and save under one lock or transaction.

## What counts as a field
- **Each member of an object,** such as `limits.cpu`. A name that isn't a plain word is quoted, as in `labels."app.io/name"`. The object is a field too, which everyone who declares it shares.
- **Each item of a keyed list,** such as `containers[name="web"]`, and each of its members. `KeyedList { at: ["containers", "ports"], key: ["port", "protocol"] }` keys the ports of every container by two members. In `at`, `"*"` stands for any one member. Each item has to be an object with a different key, made of strings, numbers or booleans. Items keep their places, and new ones go at the end, so don't key a list whose order matters.
- **Any other list is one field,** and so is a null, which is an ordinary value and not a deletion.

Values are compared by meaning and stored in one spelling, so `1.0` agrees with `1` and comes back as `1`. No number is rounded, but an integer of over 21 digits comes back with an exponent, as in `1e+21`, which many readers round or refuse. So make such an id a string. A declaration may be 100 levels deep.

Time and memory grow with the total length of the record's paths, in which a long name or key counts again for each field inside it. So a declaration is refused with `json.Error` if its paths add up to more than `max_path_bytes`, which is 32 MB by default. A submission takes about 1 ms on 1,000 fields, and 0.6 s on 400,000. Fields that are 100 levels deep take about 60 times as long, and 10 KB each. So if you don't trust your writers, also limit their number, and the size of their names and declarations.

## What's proved
These are proved of the calls above, for every call that returns. That none of them panics or runs forever isn't proved.

**Submitting** (fieldowners.stet, ownership.stet and proved.stet)
- Without force, no other writer loses a field or sees its value change.
- Given a writer's name and a declaration that can be read, a submission is refused exactly when it's unforced and gives another writer's field a different value.
- The refusal lists those fields and other writers' fields inside them, once each and sorted, with their other owners. It lists no others.
- An accepted declaration is all in the record, and its writer owns that and nothing else.
- Even by force, other writers lose only the fields that get a different value, and what was inside those.
- A field that's left out keeps its value while another writer owns it, unless something around it is replaced by force. With no other owner, it's removed.
- The fields that stay keep their order, and new ones go after them.
- Submitting an accepted declaration again, with the same limit, succeeds, and `record()` and `ownership()` return what they did.
- Every field has an owner, and its owners own everything around it.

**What goes in** (json_text.stet, keys.stet and spelling.stet)
- A declaration that's accepted has a field for each member and keyed item of its JSON text, with the value that the text has there, and no other fields.
- Its paths add up to no more than `max_path_bytes`.
- A list is keyed by the first `KeyedList` that matches it.
- Two items of a list are the same item exactly when every member of their keys is equal. Strings are compared exactly, and a string never equals a number or a boolean.

**What comes out** (fields.stet, writing.stet and restoring.stet)
- No two paths are spelled alike.
- `ownership()` has a row for each field, with just its owners, and no other rows. Rows and owners are sorted.
- `record()` is what a plain, slow writer makes of the fields: each one inside its parent, in the order that they're kept. `owned_by` is the same for one writer's fields.
- `restore` returns the fields of the JSON that it's given, with the owners that it's given. If that JSON can be read, it fails with `Mismatch` exactly when a field has no owner, a row has no field, or an owner has no name or doesn't own what's around its field or all of its item's key.

**Where the proofs stop**
- Two numbers, or two values that are owned whole, count as equal when `json.normalize` spells them alike. That this means the same value is only tested. That a number in a key has only digits, signs, a point and an "e" is checked on every call.
- Which JSON is refused, and what the error says, is only tested. That includes refusing two items with one key, and accepting a valid declaration that's within the limit. Also only tested are the defaults of `force` and `max_path_bytes`, the path and problem in a `Mismatch`, and the wording of messages.
- It's only tested that a declaration's new fields are in the order of its text, and that an item keeps its key through later submissions.
- It's only tested that `record()` is valid JSON which reads back as the same fields. So the same goes for `restore` accepting what was saved, and for `owned_by` being safe to submit again.

Besides examples, the tests run generated submissions from three writers against a plain model, with names and keys that are easily confused (tests/model.tests). They also try every short string of awkward characters as a key and as a name, and every ownership of a small record by two writers.
