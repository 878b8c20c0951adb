# Notes

## Open questions
None.

## Rules that must always hold
1. The best and worst items are the first and last of the contents, sorted by priority and then by
   arrival. A preview, a drain and an array that's taken back follow the same order.
2. A full queue admits a newcomer only if it outranks the worst item, and that's the one that goes.
   A queue with room turns nobody away, whichever array it's now on.
3. A handle refers to its own item until that leaves the queue, or a shrink gives it a new handle.
   After that, it never finds, changes or removes anything in that queue, however that's shrunk and
   grown. Nor does it in a later queue that's made on, moves onto or shrinks onto any slot from
   `into_slots`, `drain`, a move or a shrink. The only exceptions are the limits on handles in
   README.md, which the owner has settled, and which README.md has to give.
4. No item is lost or doubled. Each is still queued, or has been handed back once, and never both.
   So a drain leaves every item in the array, and a queue whose array is taken back holds nothing.
5. A batch has the same outcome as adding its items one at a time. A sweep asks about each item
   once, and has the same outcome as single removals and priority changes with the same answers.
6. A walk shows exactly what's queued, and a preview exactly what the pops would give. Neither
   changes anything.
7. A move keeps the same items in the same order, each with the handle that it had. If it's refused,
   it changes nothing, in the queue or in the array that was offered.
8. A shrink works for any capacity. The best items stay, and keep their order of arrival, and the
   caller gets the rest.
9. No call on a queue allocates.

## Other rules
- A queue with no slots is allowed, and refuses everything.
- `Queue.new` drops any values that its slots hold.
- An item in a batch may be reported as admitted, and then evicted by a later one in the same batch.
- The handle in a preview's place that has never been filled finds nothing in any queue.
- A sweep hands an item back as soon as the rule has removed it, before it asks about the next.
