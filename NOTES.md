# Notes

## Open questions
None.

## Rules that must always hold
1. The best and worst items are the first and last of the contents, sorted by priority and then by
   arrival.
2. A full queue admits a newcomer only if it outranks the worst item, and that's the one that goes.
   A queue with room turns nobody away.
3. A handle refers to its own item for as long as that's queued, or until a shrink gives the item a
   new one. After that, it never finds, changes or removes anything in that queue, however that's
   shrunk and grown, or in a later one on any slot from `into_slots`, `drain`, a move or a shrink.
   That's so whether the later queue was made on the slot, or moved or shrank onto it. The limits
   that the owner has settled are below.
4. No item is lost or doubled. Each is still queued, or has been handed back once, and never both.
   So once a queue's array has been taken back, the queue holds nothing.
5. Loading a batch has the same outcome as adding its items one at a time.
6. Draining leaves every item in the array, in order from best to worst.
7. The queue never allocates, and that includes a walk, a preview, a sweep, a move and a shrink.
8. A sweep leaves the queue as single removals and priority changes with the same answers would.
   Each item is asked about once, and is then either still queued or handed back once.
9. A walk shows exactly what's queued, and a preview exactly what the pops would give. Neither
   changes anything.
10. After a move, the queue holds the same items in the same order, and each is found by the handle
    that it had. It turns nobody away until the new capacity is reached.
11. A refused move changes nothing, in the queue or in the array that was offered.
12. A shrink works for any capacity. The best items stay, and keep their order of arrival, and the
    caller gets the rest.

## Other rules
The owner has settled these:
- A handle is only for the queue that gave it out, and later queues on its slots. Queues have no
  ids, and README.md has to warn of that.
- A queue may be copied on purpose, but taking its array back never copies it.
- A copy is another queue, even under the old name, and only handles from before the copy may be
  used with it. README.md has to give that limit.
- A queue that's newly made on an array with no slots can't know of earlier queues. README.md has to
  give that limit.
- A value that's left in a drained slot is dropped when the queue next fills that slot, or when the
  array is given back or dropped. README.md has to say so, and show how to take the values out.
- A move onto a used array may be refused, to keep old handles dead.
- A handle from after a move isn't for a queue on the old array.
- A slot that's put among those that another queue's drain lent no longer guards its first queue's
  handles.
- The smallest priority is the best.
- A reprioritized item keeps its arrival, whether `reprioritize` or a sweep changed it.
- The queue takes over the caller's array.
- The root's keys may live in the `Queue` itself, and a node may have four children.

The rest:
- A queue with no slots is allowed, and refuses everything.
- `Queue.new` drops any values that its slots hold, and so does a move that's accepted.
- An item in a batch may be reported as admitted, and then evicted by a later one in the same batch.
- The places of a preview are of this package's own type, since it needs working space in them. The
  handle in a place that has never been filled finds nothing in any queue.
- A sweep hands an item back as soon as the rule has removed it, before it asks about the next.
