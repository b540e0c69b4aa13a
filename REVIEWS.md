# Reviews

## 2027-01-07, at 5d934fa
**No bug found.** All of this went through the public calls, from a caller that isn't committed:
- 100,000 submissions from three writers agreed with a separately written model on the record's text, the owners, the conflicts and `owned_by`. They mixed the rules at random, with nested lists, `"*"`, awkward names and respelled values. 15,000 saves and restores, and 15,000 resubmissions of `owned_by`, changed nothing.
- Every declaration of up to six items, three of them new at most, on a list of four with each choice of shared items (26,032 cases). Each new item was just ahead of the next, or as near as the writer's own order allows.
- 200,000 damaged JSON texts were accepted or refused as a strict second parser had it, and the accepted ones kept their values. Huge exponents, byte-order marks, half surrogate pairs, names repeated by escapes and 99 to 100,000 levels caused no panic.
- `restore` refused a record that was cut short, a row with no field, and an item whose owner lacked its key.
- Time grew about in step with size for shuffled and half-shared lists, many small lists, sets, wide objects, long numbers and a fault at the end of a text. The slowest call was 4.4 s, to save and restore 1.2 million fields. 2,000 writers on one item took 1.6 s in all.

### For the owner to decide
These follow README.md, NOTES.md or a ticket, so they aren't bugs. But each was seen, gives no warning, and could hurt a user. `env` is keyed by `name`, and lists are written as in TICKET.md.

1. **A new item can land below the item that needs it.** ann submits [URL, A], and bot [URL]. ann's [A, HOST, URL] leaves [URL, A, HOST], so `$(HOST)` in URL is broken, as in the ticket's complaint. This is the open question in NOTES.md. Should a writer be told that it didn't get its order?
2. **Trading places can break an order that was right, and is still declared.** The record is [HOST, URL, Z], all ann's, and bot shares URL. ann's [Z, HOST, URL] leaves [Z, URL, HOST].
3. **Adding one member to an item pins it.** ann submits [a, b], and bot `{"env":[{"name":"a","mesh":true}]}`. ann's [b, a] is accepted and leaves [a, b], even by force.
4. **Moving to new rules can reorder a list that they don't touch.** zed submits [HOST, URL], ann [URL] and bot [HOST]. README.md's recipe, with one unrelated rule added, leaves [URL, HOST]. zed can't put that right, even by force, while the items are shared.
5. **`restore` takes a record and an ownership from different saves, if their paths match.** `{"n":5}`, as bot might have forced it, loads with the older `{"n":["ann"]}`. ann's `{}` then removes `n`.
6. **A forced field vanishes when its new owner lets go.** ann submits `{"n":2}`, and bot forces `{"n":5}` and then submits `{}`. The record is `{}`, though ann never left `n` out.
7. **A set's entries show in conflicts, and so may reach a log.** With a set at `tokens`, ann submits `{"tokens":["s3cret"]}`. bot's `{"tokens":null}` is refused with the path `tokens[="s3cret"]`.
8. **A long integer comes back with an exponent.** `{"id":1234567890123456789012}` becomes `{"id":1.234567890123456789012e+21}`, which many readers round.
