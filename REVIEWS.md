# Reviews

## 2027-01-07, at 5d934fa
**No bug found.** All of this went through the public calls, from a caller that isn't committed:
- 100,000 submissions from three writers agreed with a separately written model on the record's text, the owners, the conflicts and `owned_by`. They mixed the rules at random, with nested lists, `"*"`, awkward names and respelled values. 15,000 saves and restores, and 15,000 resubmissions of `owned_by`, changed nothing.
- Every declaration of up to six items, three of them new at most, on a list of four with each choice of shared items (26,032 cases). Each new item was just ahead of the next, or as near as the writer's own order allows.
- 200,000 damaged JSON texts were accepted or refused as a strict second parser had it, and the accepted ones kept their values. Huge exponents, byte-order marks, half surrogate pairs, names repeated by escapes and 99 to 100,000 levels caused no panic.
- `restore` refused a record that was cut short, a row with no field, and an item whose owner lacked its key.
- Time grew about in step with size for shuffled and half-shared lists, many small lists, sets, wide objects, long numbers and a fault at the end of a text. The slowest call was 4.4 s, to save and restore 1.2 million fields. 2,000 writers on one item took 1.6 s in all.

### For the owner to decide
These follow README.md, NOTES.md or a ticket, so they aren't bugs. But each was seen, gives no warning, and could hurt a user. `env` is keyed by `name`, and lists are written as in TICKET.md.

1. **A new item can land below the item that needs it.** ann submits [URL, A], and bot [URL]. ann's [A, HOST, URL] leaves [URL, A, HOST], so `$(HOST)` in URL is broken, as in the ticket's complaint. This is the open question in NOTES.md. Should a writer be told that it didn't get its order?
2. **Trading places can break an order that was right, and is still declared.** The record is [HOST, URL, Z], all ann's, and bot shares URL. ann's [Z, HOST, URL] leaves [Z, URL, HOST].
3. **Adding one member to an item pins it.** ann submits [a, b], and bot `{"env":[{"name":"a","mesh":true}]}`. ann's [b, a] is accepted and leaves [a, b], even by force.
4. **Moving to new rules can reorder a list that they don't touch.** zed submits [HOST, URL], ann [URL] and bot [HOST]. README.md's recipe, with one unrelated rule added, leaves [URL, HOST]. zed can't put that right, even by force, while the items are shared.
5. **`restore` takes a record and an ownership from different saves, if their paths match.** `{"n":5}`, as bot might have forced it, loads with the older `{"n":["ann"]}`. ann's `{}` then removes `n`.
6. **A forced field vanishes when its new owner lets go.** ann submits `{"n":2}`, and bot forces `{"n":5}` and then submits `{}`. The record is `{}`, though ann never left `n` out.
7. **A set's entries show in conflicts, and so may reach a log.** With a set at `tokens`, ann submits `{"tokens":["s3cret"]}`. bot's `{"tokens":null}` is refused with the path `tokens[="s3cret"]`.
8. **A long integer comes back with an exponent.** `{"id":1234567890123456789012}` becomes `{"id":1.234567890123456789012e+21}`, which many readers round.

## 2027-01-07, a second review, at 51e4dd8
**No bug found.** This looked where the first didn't, mostly from a separate project that got the package by `stet add`:
- README.md's two programs printed what it says. `stet prove deps` passed there, and `stet release` on a copy of the package.
- 6,000 saves written by three earlier versions were restored with the same record and ownership, byte for byte.
- 30,000 small records were moved between random rules by README.md's recipe. 12,983 moves were refused, and 16,919 changed nothing but order and defaults. The other 98 changed the record, and each of those added a member with a default to a key (9, below).
- 40,000 pairs of respelled numbers, with exponents around 2^31, 2^63 and up to 10^40, matched exact arithmetic as values, keys, entries and defaults.
- Every Unicode character survived a save as a name, a value, a key and an entry, and was shared with a writer that escaped it. An ownership table that was submitted as a declaration came back unchanged.
- 10,404 texts near the depth limit, most with several faults at once, were accepted or refused as a second parser had it, with no panic.
- No call took over 2.1 s on 200,000 look-alike names, conflicts or defaulted items, a 30 MB string, or 6,000 rules. 4,000 writers with an item each took 4.8 s in all.

### For the owner to decide
As above, these follow the documents, but each was seen, gives no warning, and could hurt a user.

9. **Moving to a longer key can split one item in two.** `ports` is keyed by `port`. ann submits `{"ports":[{"port":53,"protocol":"UDP"}]}`, and bot `{"ports":[{"port":53,"open":true}]}`, which makes one open UDP port. README.md's recipe, with `protocol` added to the key and defaulting to `"TCP"`, succeeds and leaves `{"ports":[{"port":53,"protocol":"UDP"},{"port":53,"open":true,"protocol":"TCP"}]}`. So UDP is no longer open, and a TCP port that wasn't there is. That's what bot's declaration means under the new rules, but README.md doesn't list it among the things that a move can do.
10. **An item that its author removes stays as a stub.** `containers` is keyed by `name`. ann submits `{"containers":[{"name":"web","image":"w:1"}]}`, and bot `{"containers":[{"name":"web","mesh":true}]}`. ann renames hers to `app`, and the list still has `{"name":"web","mesh":true}`, with no image.
11. **A place that uses `"*"` for a list's items doesn't cover them.** With `volumes` keyed by `name` and `whole_objects: [["volumes", "*"]]`, README.md's two sources for one volume are both accepted, and blend into `{"name":"data","emptyDir":{},"claim":"fast"}`.
12. **Members are sorted inside a list that's owned whole, even with one writer.** `{"servers":[{"routes":{"/api":"a","/":"b"}}]}` comes back with `"/"` first, which matters to a reader that takes the first match.
13. **A small declaration can take a lot of memory within the default limit.** 1.5 MB, with 150,000 members at depth 100, peaked at 1.5 GB, and made another writer's `{"n":1}` take 0.5 s. A writer's name of 10 KB on 50,000 fields took 500 MB.
14. **A hand edit is overwritten without a conflict.** `{"n":9}`, edited from `{"n":2}`, is restored with `{"n":["ann"]}`. ann's usual `{"n":2}` then undoes it.
