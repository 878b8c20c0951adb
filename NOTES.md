# Notes

## Open questions
- **Should a queue reject a handle from another queue?** SPEC.md says that a handle to a removed
  item never affects another. Here that holds within a queue, and in later queues on its slots. But
  two queues on fresh arrays give out the same handles, so an old one from the first can remove a
  live job from the second. Telling them apart needs an id for each queue, which the caller would
  pass to `Queue.new`, or which would come from the Random port. A handle would have to hold it too.
- **Should it be possible to copy a queue?** Here it is, if its values can be copied, and Stet does
  it without being asked. `into_slots` on a queue that's used again later allocates a second array,
  and leaves every item queued as well. A `unique type` would make that a compile error, but would
  rule out a copy that's wanted too.
- **Which end is the urgent one?** SPEC.md doesn't say. Here the smallest priority is the best, as
  with a deadline, and a priority is an Int.
- **Does a reprioritized item arrive again?** Here it doesn't. It keeps its first arrival, so among
  its new equals it goes ahead of those that were added after it.
- **How does a caller supply the array?** A Stet record can't hold a writable borrow, so the queue
  takes over a List of slots that the caller has made. Passing the array to every call would also
  allow one on the stack, but any slip with it between calls would break the rules below.
- **Must every key be in the array, with two at each node?** Here every value is in the array, and
  so is every node but the root. For speed, the root holds the best and worst few keys in the
  `Queue` itself, and a node has four children. Each node still encloses everything beneath it.

## Rules that must always hold
1. The best and worst items are the first and last of the contents, sorted by priority and then by
   arrival.
2. A full queue admits a newcomer only if it outranks the worst item, and that's the one that goes.
   A queue with room turns nobody away.
3. A handle refers to its own item for as long as that's queued. After that, it never finds, changes
   or removes anything in that queue, or in a later one on any slot from `into_slots` or `drain`.
4. No item is lost or doubled. Each is still queued, or has been handed back once.
5. Loading a batch has the same outcome as adding its items one at a time.
6. Draining leaves every item in the array, in order from best to worst.
7. The queue never allocates.

## Other rules
- A queue with no slots is allowed, and refuses everything.
- `Queue.new` drops any values that its slots hold.
- A value that's left in a drained slot is dropped when the queue next fills that slot, or when the
  array is given back or dropped.
- An item in a batch may be reported as admitted, and then evicted by a later one in the same batch.
- A copy of a queue is a separate queue. Handles from before the copy work in both.
