# twoends
This package is for a bounded work queue, which has to serve its most urgent job and discard its
least urgent one. It's a priority queue that gives up either its best or its worst item. It lives in
one array that you supply, and it never allocates.

A priority is an Int, and **the smallest is the best**. Among equals, the earliest arrival is the
best and the latest is the worst. A value can be of any type that owns its data and may be dropped,
so it can't be one that's `must finish`.

## Adding and serving jobs
Add the package with `stet add DIR my/twoends`, where DIR is this folder. Then make a queue, which
takes over the array that you give it. This is demo/serving.stet:

```stet
import my/twoends { Queue }

fn main() {
  var jobs = Queue<Text>.new(twoends.empty_slots(2))
  backup = jobs.add(60, "backup").handle() else panic("an empty queue has room")
  _ = jobs.add(90, "cleanup")

  // The queue is full, so its least urgent job makes way for a more urgent one.
  if jobs.add(5, "alert") is :replaced(_, evicted) { Console.print("dropped {evicted.value}") }

  _ = jobs.reprioritize(backup, 1)
  while jobs.pop_best() is some(job) { Console.print("{job.priority} {job.value}") }
}
```

That prints `dropped cleanup`, `1 backup` and `5 alert`. demo/main.stet is a longer example, which
also loads a batch and drains the queue.

| Call | What it does | Time |
|-|-|-|
| `Queue.new(slots)` | Makes an empty queue in a List of up to 2^32 slots | O(capacity) |
| `add(priority, value)` | Returns `:added(handle)`. A full queue returns `:replaced(handle, evicted)` if the newcomer's priority is smaller than the worst item's, or else `:refused(item)` | O(log n) |
| `best()`, `worst()` | Show an item's handle, priority and value | O(1) |
| `pop_best()`, `pop_worst()`, `remove(handle)` | Take an item out and return it | O(log n) |
| `get(handle)`, `has(handle)` | Show a handle's item, or say whether it's still queued | O(log n), and usually a step or two |
| `reprioritize(handle, priority)` | Returns the old priority. The item keeps its handle and its arrival | O(log n) |
| `size`, `capacity()`, `is_empty()`, `is_full()` | Say how many items there are, and how much room | O(1) |
| `load(batch, report)` | Has the outcome of adding a copy of each item in turn, and tells `report` what became of each | O(k + log² n) for the k that fit, and as `add` for the rest |
| `load_by(count, item_at, report)` | Does the same for items that are made on demand and not copied | The same |

A call returns none if the queue is empty, or if its handle's item has left.

## Seeing and sweeping what's queued
| Call | What it does | Time |
|-|-|-|
| `walk()` | Returns an iterator that shows each item's handle, priority and value once, in no promised order | O(n) |
| `preview(end, edit places)` | Fills k places with the handles and priorities that k pops at the `:best` or `:worst` end would give, and returns how many it filled | O(k log n) |
| `sweep(rule, hand_back)` | Asks `rule` whether to keep, reprioritize or remove each item. Returns how many were `removed`, and how many `changed` priority | O(n) |

With these, you needn't keep handles to cancel, expire or age jobs. This is demo/aging.stet:

```stet
import my/twoends { Entry, Queue, Upcoming, Verdict }

data Job { name: Text, queued_at: Int, expires_at: Int }

fn review(job: Entry<Job>, now: Int) -> Verdict {
  if job.value.expires_at <= now { return :remove }
  if now - job.value.queued_at >= 30 { :reprioritize(job.priority - 50) } else { :keep }
}

fn main() {
  var jobs = Queue<Job>.new(twoends.empty_slots(100))
  _ = jobs.add(60, Job { name: "backup", queued_at: 0, expires_at: 500 })
  _ = jobs.add(5, Job { name: "alert", queued_at: 10, expires_at: 20 })
  _ = jobs.add(30, Job { name: "invoice", queued_at: 35, expires_at: 90 })

  swept =
    jobs.sweep(job => review(job, 40), (_, take item) => Console.print("expired {item.value.name}"))

  Console.print("{swept.removed} removed, {swept.changed} aged")
  for job in jobs.walk() {
    if job.value.expires_at < 100 { Console.print("{job.value.name} expires soon") }
  }

  var next = [Upcoming<Job>.empty(); 10]
  count = jobs.preview(:best, edit next)
  for place in next[..count] {
    job = jobs.get(place.handle) else panic("a previewed job is queued")
    Console.print("{place.priority} {job.value.name}")
  }
}
```

That prints `expired alert`, `1 removed, 1 aged`, `invoice expires soon`, `10 backup` and
`30 invoice`.

- A sweep asks its rule about each item once, in no promised order. An item that gets a new priority
  keeps its arrival, and isn't counted if the priority is the one it had. An item that's removed
  goes to `hand_back`, with the handle that it had.
- The rule and `hand_back` may each keep state, but Stet won't let one change a variable that the
  other uses. Neither can fail or use the queue, so to add an item again, collect it and add it
  after the sweep.
- A sweep puts the whole queue in order again, even if nothing changed. For just a few items whose
  handles you have, `remove` and `reprioritize` are quicker.
- A preview fills an array or a List of `Upcoming` places, which you can use again. It also uses
  them as working space, so read only as many as it returns.
- A preview and a walk only read the queue. All three calls work with values that can't be copied.

## Emptying a queue
| Call | What it does | Time |
|-|-|-|
| `drain()` | Empties the queue, and lends you its array, sorted in place from best to worst | O(n log n) |
| `into_slots()` | Sorts in the same way, and gives you the whole array back. The queue is left with no items and no slots | O(capacity + n log n) |

`into_slots` changes the queue, so that has to be a `var` or an `edit` parameter. Afterward it
refuses every newcomer, until `move_to` gives it another array.

You can read a slot's `priority` and `value()`, or take its item out with `take_item()`. **A drained
value that's left in its slot isn't dropped** until the queue next fills that slot, gives its array
back (by `into_slots`, a move or a shrink) or is itself dropped. A quiet queue may never fill the
slot, so a connection or a file can stay open for as long as the queue lives. To close each at once,
take it out. This is demo/closing.stet:

```stet
import my/twoends { Queue }

unique type Connection { number: Int } cleanup Console.print("closed {number}")

fn close_all(edit waiting: Queue<Connection>) {
  for edit slot in waiting.drain() {
    item = slot.take_item() else panic("a drained slot holds an item")
    Console.print("turning away {item.value.number}")
  }  // Each item is dropped here, which closes its connection.
}

fn main() {
  var waiting = Queue<Connection>.new(twoends.empty_slots(4))
  for number in 1..=3 { _ = waiting.add(number, Connection { number }) }
  close_all(edit waiting)
  Console.print("{waiting.size} waiting")
}
```

That prints `turning away 1` and `closed 1`, the same for 2 and 3, and then `0 waiting`.

## Changing the capacity
| Call | What it does | Time |
|-|-|-|
| `move_to(slots)` | Moves the queue onto an array that's at least as long. Returns `:moved(old_slots)` or `:refused(slots)` | O(new capacity) |
| `shrink_to(slots)` | Puts the best items that fit on a smaller array. Returns the old array, which holds the rest | O(both capacities + n log n) |

The new array's length becomes the capacity, and any values that it held are dropped. The old array
comes back at its full length, for you to drop or use again.

### Growing
After a move, each item has the same priority, value, handle and place among its equals, and every
slot of the old array is empty. This is demo/growing.stet, which doubles a queue that's full:

```stet
import my/twoends { Queue }

const max_jobs = 1_000_000

// At the limit the queue stays as it is, and `add` evicts or refuses as usual.
fn make_room(edit jobs: Queue<Text>) {
  if not jobs.is_full() or jobs.capacity() >= max_jobs { return }
  capacity = (2 * jobs.capacity()).clamp(1, max_jobs)
  match jobs.move_to(twoends.empty_slots(capacity)) {
    :moved(old_slots) => Console.print("grew from {old_slots.size} to {capacity}")
    :refused(_) => panic("a new array that's longer is always accepted")
  }
}

fn main() {
  var jobs = Queue<Text>.new(twoends.empty_slots(1))
  backup = jobs.add(60, "backup").handle() else panic("an empty queue has room")
  for name in ["alert", "invoice"] {
    make_room(edit jobs)
    _ = jobs.add(5, name)
  }

  _ = jobs.reprioritize(backup, 1)
  for job in jobs.drain() { Console.print("{job.priority} {job.value()}") }
}
```

That prints `grew from 1 to 2`, `grew from 2 to 4`, `1 backup`, `5 alert` and `5 invoice`.

A move is refused in just three cases. The queue is then unchanged, and your array comes back as it
was.
- The array has fewer slots than the queue's own, however few items are queued.
- It has more than `max_capacity`, which is 2^32.
- It has a slot from an earlier queue, and one of that queue's handles might find an item in this
  one. "Using an array again", below, says when that is.

### Shrinking
Call `shrink_to` with the smaller array, and then take the items that didn't fit out of the old one.
That works for any capacity, down to 0, and for values that can't be copied. This is
demo/shrinking.stet:

```stet
import my/twoends { Queue }

fn main() {
  var jobs = Queue<Text>.new(twoends.empty_slots(8))
  backup = jobs.add(60, "backup").handle() else panic("an empty queue has room")
  _ = jobs.add(90, "cleanup")
  _ = jobs.add(5, "alert")

  var old_slots = jobs.shrink_to(twoends.empty_slots(2))
  for edit slot in old_slots {
    if slot.take_item() is some(job) { Console.print("no room for {job.value}") }
  }

  if not jobs.has(backup) { Console.print("backup has a new handle") }
  while jobs.pop_best() is some(job) { Console.print("{job.priority} {job.value}") }
}
```

That prints `no room for cleanup`, `backup has a new handle`, `5 alert` and `60 backup`.

- The best items stay, with their priorities and their order of arrival, but with new handles.
- The old array holds the rest of the items, from best to worst, with empty slots before and after
  them. If you drop it, you drop them.
- A shrink is never refused. The new array may have been used before, and needn't be smaller. Like
  `Queue.new`, the call panics on more than 2^32 slots.

## What a handle is good for
A handle finds its own item for as long as that's queued, through changes of priority, sweeps and
moves. Once the item has left, the handle never finds anything again. **A shrink ends every handle**
in the same way, however the queue later grows or shrinks. It gives each item that stays a new one,
which `walk` shows.

**Use a handle only with the queue that it came from.** Another queue may take it for one of its
own, and act on the wrong item. So to change the capacity while old handles are about, use `move_to`
or `shrink_to`, and don't start a new queue on a fresh array.

### Copying a queue
You can copy a queue whose values can be copied, as in `saved = copy jobs`. **A copy is another
queue, even under the old name, and only handles from before the copy may be used with it.** So if
you roll back by `jobs = saved`, throw away the handles that were given out since. The copy can't
know of them, and one could find or remove another job.

### Using an array again
The slots that you get from `into_slots`, `drain`, a move or a shrink guard against the handles that
their queue had given out until then. Those handles find nothing in a later queue that's made on,
moves onto or shrinks onto any of those slots.

`Queue.new` and `shrink_to` take a used array at any time. A move keeps its items' handles, so it's
refused if the earlier queue may have given out one of the same. A queue numbers its items as it
admits them, so that's when any queued item has a number that the earlier queue had already passed.
It never happens with an array from `empty_slots`, or to a queue that's empty. It does happen if a
queue is offered its own old array, until the items that it had there have left.

The guard has these limits:
- Taking the items out of a used array leaves its guard in place. A move accepts it once you've
  replaced each slot by `Slot.empty()`, but **that gives up the guard against the array's old
  handles**, which may then find the wrong item.
- A new queue learns of earlier ones only from its slots. So **one that's made on an array with no
  slots can't know of earlier queues**, and their handles may find its items once it has grown.
- A handle from after a move or a shrink isn't for a later queue on the old array.
- A slot that you put among those that another queue's drain lent no longer guards against its first
  queue's handles.

## What's proved
rules.stet has a plain queue, which is just a list that's sorted by priority and then by arrival.
Each call is proved to return what that would, and to leave the same items, in a queue of any size.
So:
- `best()`, `worst()` and the pops give the first or the last item of that list.
- `add` turns nobody away while there's room. A full queue admits a newcomer exactly when its
  priority is smaller than the worst item's, and hands that item back. A refused newcomer is handed
  back, and the queue is unchanged. Nothing is thrown out while something less urgent stays.
- `add`'s handle finds the newcomer. `get`, `has`, `remove` and `reprioritize` act on their handle's
  item, or do nothing if it has left. Every other item keeps its priority and its value.
- After any series of calls, a handle finds its own value or nothing, and once it finds nothing it
  never finds anything again. That holds after a drain, a move or a shrink too.
- When `into_slots`, `drain`, a move or a shrink hands you a queue's slots, the handles that it gave
  out before that call find nothing in a queue that's made on, moves onto or shrinks onto any of
  those slots. That's proved for a slot that you reuse just as you got it.
- `load` leaves the same queue as adding its items one at a time, and reports on each once, in
  order, with what `add` would have returned.
- A walk shows every queued item once, with its handle, priority and value, and shows nothing else.
- A preview returns the smaller of k and n, and shows the handles and priorities that pops at that
  end then give, in the same order. That it and a walk change nothing is checked by the compiler.
- A sweep asks about each item once, and shows it as it was. It leaves the same queue as single
  removals and priority changes with the same answers, and hands back just the removed items, once
  each, with their priorities and handles. Its two counts are right.
- After a move, the queue holds the same items in the same order, and each handle finds what it did.
  It turns nobody away until the new capacity is reached. The old array comes back at its full
  length, with every slot empty.
- A move is refused in exactly the three cases above, and then changes neither the queue nor the
  array. A new array of an allowed length is always accepted.
- A shrink to any capacity keeps as many of the best items as fit, with their priorities, their
  values and their order of arrival. Each of the others is in the old array once, from best to
  worst, and nothing else is. No handle from before the shrink finds anything.
- `drain` and `into_slots` give every item once, from best to worst. A drained queue still works,
  whatever you do to the slots that it lent. Neither leaves any item queued, even in a queue that a
  function was only lent.

These are proved about how a call runs:
- No call on a queue allocates or loops forever. `empty_slots` allocates the array.
- No call on a queue panics, unless it and the earlier queues on its slots have admitted 2^63 - 1
  items, or the stack has no room for the sort in `drain`, `into_slots` or a shrink, which recurses.
  A shrink counts as admitting the items that stay. `Queue.new` and `shrink_to` do panic on more
  than 2^32 slots, and so does `value()` on a slot that's empty.
- A batch takes at most one rebuild, which starts where the old heap ends. It calls `add` at most
  once for each item that there's no room for, and 128 + 4b times more, where b is the number of
  bits in the queue's size.
- A drain's quicksort splits the array at most 66 levels deep, whatever the order of the items.

## Where the proofs stop
- They're for the types of value that this package uses, such as Int, Text and u32. Each claim in
  proved.stet is for just one: Int for `load`, `sweep` and a series of calls, and Text for the rest.
- The proofs about how a call runs leave out the closures that you pass, and the copies that `load`
  makes of values such as Text.
- `load_by` is proved to leave the same queue as single adds if its closures change nothing and use
  no port. With others, that's only tested. What it reports is proved only for `load`.
- A sweep is proved for the sample rules in proved.stet, and not for yours. One of them keeps state,
  and can give any series of answers. If a rule keeps state, two things are only tested: the count
  of changed priorities, and what a handle finds after a series of calls that includes the sweep.
- That a move or a shrink drops the values in the new array is only tested. It's proved that none of
  them becomes an item. When a drained value is dropped is only tested too.
- That old handles still find nothing in a new queue on a slot, once you've called `take_item()` on
  that, is only tested.
- That a move accepts a used array whose slots you've replaced by `Slot.empty()` is only tested.
- Nothing is promised about a handle from any other queue, or in the cases that "What a handle is
  good for" warns of.
- The times in the tables of calls are only tested, and the figures for memory and speed are only
  measured.

A call's claims are at the top of its body. Those about `drain` or about several calls are in
proved.stet, and proofs/ has the lemmas. To read a file without them, run
`stet doc heap.stet --code`.

## What's tested as well
tests/model.tests compares every call with a second plain list, which shares nothing with
rules.stet. test/busy.stet compares a busy queue with a plain sorted set. test/large.stet and
test/sweeps.stet run the everyday calls, sweeps and a drain on a million items, as test/huge.stet
does on more than 2^24. test/sweeps.stet also checks that walks and sweeps are quick once such a
queue is nearly empty. test/moves.stet doubles a queue from one slot to a million, and then moves it
past 2^24. test/shrinks.stet halves a queue of a million slots.

test/times.stet times the calls on 2^10 items and on 2^18, with six patterns of priority. It catches
a call that slows down in step with the queue's size, but not one that's a few times slower or that
gains a factor of log n.

## Memory and speed
A slot takes 23 bytes, those of a `T?` and any padding. That's 32 bytes for a u32 or an Int, and 48
for a Text. The `Queue` itself takes about 3 KB, whatever its capacity. A preview's place takes 56
bytes.

A lookup starts from where its key once was, so the n in its time is the most items that the queue
has held. In a queue of more than 2^24 slots, looking up a handle may take one search for each 2^24
of them. A drain does such a lookup for each item. A walk, a preview and a sweep do none, so their n
is just the number of items that are queued now.

A call that changes one item takes about 50 to 100 ns in a queue of a thousand items, and up to
about 400 ns in one of a million. An occasional call does the work of a few dozen. bench/README.md
has the measurements.

## Reading the code
Start with twoends.stet, which has the everyday calls and lists the other parts. Each part begins by
saying how it works. The array is an interval heap whose nodes have four children (heap.stet), under
a wider root whose keys are kept in the `Queue` itself (tree.stet). Only keys move, and a value
stays in its slot (homes.stet). marks.stet has the guard against old handles.

| Tests in | What it has | Run by |
|-|-|-|
| twoends.tests | Examples of the everyday calls | `stet test` |
| tests/ | Tests that use the package as a caller does, with a file for each topic | `stet test` |
| heap.tests and the like | Tests of the insides of the part that has the same name | `stet test` |
| demo/ | The examples, each with a test of what it prints | `stet test` |
| test/ | Scripts, which are programs that are built with optimization, for large queues and for timing | `stet test --scripts` |
