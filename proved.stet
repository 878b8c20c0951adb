// This file is only here for its proofs, and the package's users can't import it.
import ./twoends { Admission, End, Entry, Handle, Item, Queue, Queued, Slot, Upcoming, Verdict }

// Makes every call that the queue has. The values are Texts, so that copying one would allocate.
pub fn use_every_call(
  take queue: Queue<Text>,
  take value: Text,
  edit batch: [Text],
  priority: Int,
  handle: Handle<Text>,
  end: End,
  verdicts: [Verdict],
  take slots: List<Slot<Text>>,
  take fewer_slots: List<Slot<Text>>,
) -> Queue<Text> {
  require fewer_slots.size <= twoends.max_capacity
  claim never allocates
  claim terminates
  claim never panics except [twoends.arrivals_ran_out, "deep recursion"]

  _ = queue.add(priority, value).handle()
  queue.load_by(
    batch.size,
    i => Item { priority: i, value: replace(edit batch[i], Text()) },
    (_, take _) => {},
  )
  _ = (queue.capacity(), queue.is_empty(), queue.is_full(), queue.has(handle))
  _ = (queue.best(), queue.worst(), queue.get(handle))
  for entry in queue.walk() { _ = entry.value.size }
  var next = [Upcoming<Text>.empty(); 100]
  _ = queue.preview(end, edit next)
  _ = queue.sweep(entry => verdicts.get(entry.priority) else :keep, (_, take _) => {})
  _ = queue.move_to(slots)
  _ = queue.shrink_to(fewer_slots)
  _ = queue.reprioritize(handle, priority)
  _ = queue.remove(handle)
  _ = queue.pop_best()
  _ = queue.pop_worst()
  for edit slot in queue.drain() { _ = slot.take_item() }
  Queue.new(queue.into_slots())
}

// `load` copies its values, so it's free of allocation only if they're plain.
pub fn load_numbers(edit queue: Queue<Int>, batch: [Item<Int>]) {
  claim never allocates
  claim terminates
  claim never panics except [twoends.arrivals_ran_out]

  queue.load(batch, (_, take _) => {})
}

// No item that a handle can find is better than the best, or worse than the worst.
pub fn lies_between_the_ends(queue: Queue<Text>, handle: Handle<Text>) -> Bool {
  claim result

  entry = queue.get(handle) else return true
  queue.best() is some(best)
    and queue.worst() is some(worst)
    and best.priority <= entry.priority <= worst.priority
}

// A newcomer never goes ahead of an equal that's already waiting.
pub fn waits_its_turn(edit queue: Queue<Text>, waiting: Handle<Text>, take value: Text) -> Bool {
  claim result

  priority = queue.get(waiting)?.priority else return true
  newcomer = queue.add(priority, value).handle() else return true
  proof unfold queue.plain.is_valid()
  queue.has(waiting) and queue.best()?.handle != newcomer
}

// `drain` lends a place, so it can't have claims of its own. Each slot that it lends has the item
// of that rank, and it leaves the queue empty.
pub fn drain_and_take(edit queue: Queue<Text>, rank: Size) -> Item<Text>? {
  claim result == (old queue.plain).items.get(rank)?.item and queue.is_empty()

  edit drained = queue.drain()
  if rank < drained.size { drained[rank].take_item() } else { none }
}

// It lends no slot too many, and the queue keeps all its room.
pub fn drain_and_count(edit queue: Queue<Text>) -> Size {
  claim result == old queue.size and queue.capacity() == old queue.capacity()

  queue.drain().size
}

// Once a queue's array has been taken back, its items are in the array and no longer in the queue,
// even if the queue was only lent. Nothing is copied.
pub fn take_array_back(edit queue: Queue<Text>) -> List<Slot<Text>> {
  claim every index, queued in (old queue.plain).items {
    index < result.size and result[index].holds(queued.item)
  }

  claim queue.is_empty()
  claim never allocates

  queue.into_slots()
}

// `load` reports on each item once, in order, and says just what `add` would have returned.
pub fn load_and_list(edit queue: Queue<Int>, batch: [Item<Int>]) -> List<(Int, Admission<Int>)> {
  spec before = old queue.plain
  claim result.size == batch.size
  claim every k in 0..batch.size {
    result[k] == (k, before.after_offers(batch, k).offer(batch[k]).admission)
  }

  var reports = List<(Int, Admission<Int>)>()
  prove range_list(0, batch.size).map(k => batch[k]) == batch
  queue.load(batch, (index, take admission) => {
    invariant reports.size == index
    invariant every k in 0..index {
      reports[k] == (k, before.after_offers(batch, k).offer(batch[k]).admission)
    }

    reports.push((index, admission))
  })

  reports
}

// A walk shows each item once, with its own handle, priority and value.
pub fn walk_and_list(queue: Queue<Text>) -> List<Entry<Text>> {
  claim is_permutation(queue.listing(), queue.plain.items) and result.size == queue.size
  claim every index, entry in result { twoends.shows(entry, queue.listing()[index]) }

  var entries = List<Entry<Text>>()
  for entry in queue.walk() {
    invariant entries.size <= queue.size
      and identical(_rest.remaining(), queue.listing()[entries.size..])

    entries.push(entry)
  }

  entries
}

// Pops at one end give just the items that a preview showed, in that order. If it left a place
// unfilled, they then find the queue empty.
pub fn pops_match_preview(
  edit queue: Queue<Text>,
  end: End,
  edit places: [Upcoming<Text>],
) -> Bool {
  spec items = (old queue.plain).items
  claim result

  count = queue.preview(end, edit places)
  for turn, place in places[..count] {
    invariant identical(
      queue.plain.items,
      if end == :best { items[turn..] } else { items[..items.size - turn] },
    )

    next = if end == :best { queue.best() } else { queue.worst() }
    if next?.handle != place.handle { return false }
    item = if end == :best { queue.pop_best() } else { queue.pop_worst() }
    if item?.priority != place.priority { return false }
  }

  count == places.size or queue.is_empty()
}

// The handle in a place that a preview has never filled finds nothing.
pub fn empty_place_finds_nothing(queue: Queue<Text>) -> Bool {
  claim result

  not queue.has(Upcoming<Text>.empty().handle)
}

// Whether or not a move is accepted, a handle finds just what it did before.
pub fn move_keeps_handle(
  edit queue: Queue<Text>,
  take slots: List<Slot<Text>>,
  handle: Handle<Text>,
) -> Bool {
  claim result

  before =
    queue.get(handle).map(entry => Item<Text> { priority: entry.priority, value: entry.value })
  _ = queue.move_to(slots)
  queue.get(handle).map(entry => Item<Text> { priority: entry.priority, value: entry.value })
    == before
}

// Any queue can move onto a new array that's long enough, and then has room for that many items.
pub fn grow_and_fill(edit queue: Queue<Text>, capacity: Size, item: Item<Text>) -> Bool {
  require queue.capacity() <= capacity <= twoends.max_capacity
  claim result and queue.size == capacity

  if queue.move_to(twoends.empty_slots(capacity)) is :refused(_) { return false }
  while queue.size < capacity {
    if queue.add(item.priority, item.value) is not :added(_) { return false }
  }

  true
}

// After a shrink and then a move onto a new array, an earlier handle doesn't find a newcomer or an
// item that stayed, even if the queue had no slots in between.
pub fn shrink_and_grow(
  edit queue: Queue<Text>,
  handle: Handle<Text>,
  fewer: Size,
  more: Size,
  item: Item<Text>,
) -> Bool {
  require fewer <= more <= twoends.max_capacity
  claim result

  if not queue.has(handle) { return true }
  _ = queue.shrink_to(twoends.empty_slots(fewer))
  if queue.move_to(twoends.empty_slots(more)) is :refused(_) { return false }
  _ = queue.add(item.priority, item.value)
  not queue.has(handle)
}

// An item and its handle, as a caller might note them down.
pub type Note = (Handle<Int>, Item<Int>)

spec fn note_of(queued: Queued<Int>) -> Note { (queued.handle, queued.item) }

// Of some items and their verdicts, the ones from `first` on that are to be removed, last first.
spec fn removals(items: [Queued<Int>], verdicts: [Verdict], first: Int) -> List<Note> {
  decreases max(items.size - first, 0)

  if not (0 <= first < min(items.size, verdicts.size)) { return [] }
  later = removals(items, verdicts, first + 1)
  if verdicts[first] is :remove { later + [note_of(items[first])] } else { later }
}

// This rule keeps state, and may give any series of verdicts. It's asked about each item once, and
// shown it as it was. Each item that it removes is handed back once, and the queue ends up as the
// same single calls would leave it.
pub fn sweep_and_list(edit queue: Queue<Int>, verdicts: [Verdict]) -> (List<Note>, List<Note>) {
  spec items = (old queue).listing()
  spec before = old queue.plain
  require verdicts.size == queue.size
  claim is_permutation(items, before.items) and result.0.size == items.size
  claim every k in 0..items.size { result.0[k] == note_of(items[items.size - 1 - k]) }
  claim result.1 == removals(items, verdicts, 0)
  claim identical(queue.plain, before.after_verdicts(items, verdicts, 0))

  var asked = List<Note>(), gone = List<Note>()
  _ = queue.sweep(
    entry => {
      // The rule is asked about the listing from its last item to its first.
      invariant asked.size <= items.size
        and every k in 0..asked.size { asked[k] == note_of(items[items.size - 1 - k]) }
      invariant gone == removals(items, verdicts, items.size - asked.size)
      invariant identical(
        queue.plain,
        before.after_verdicts(items, verdicts, items.size - asked.size),
      )

      asked.push((entry.handle, Item { priority: entry.priority, value: entry.value }))
      verdicts[verdicts.size - asked.size]
    },
    (handle, take item) => gone.push((handle, item)),
  )

  (asked, gone)
}

// An array for a later queue, with the old queue's slot number `reused` among any others at all. So
// it may be the old array, or one that has been cut down, added to or shuffled. The later queue is
// `mover`, with whatever it holds, if that's allowed to move there. Otherwise it's a new one.
pub data NewArray {
  before: List<Slot<Int>>,
  reused: Size,
  after: List<Slot<Int>>,
  mover: Queue<Int>?,
}

fn NewArray.queue_on(self, old_slots: [Slot<Int>]) -> Queue<Int> {
  require @reused < old_slots.size

  slots = @before + [old_slots[@reused]] + @after
  var mover = @mover else return Queue.new(slots)
  if mover.move_to(slots) is :refused(returned) { Queue.new(returned) } else { mover }
}

pub type Change =
  | add(Item<Int>)
  | load(List<Item<Int>>)
  | pop_best
  | pop_worst
  | remove(Handle<Int>)
  | reprioritize(Handle<Int>, Int)
  | sweep(Map<Int, Verdict>)
  | drain
  | into_slots
  | move(List<Slot<Int>>)
  | shrink(List<Slot<Int>>)
  | reuse_returned_slots(NewArray)
  | reuse_drained_slots(NewArray)
  | reuse_slots_left_by_move(List<Slot<Int>>, NewArray)
  | reuse_slots_left_by_shrink(List<Slot<Int>>, NewArray)

fn make_change(edit queue: Queue<Int>, change: Change) {
  claim queue.plain.follows(old queue.plain)

  match change {
    :add(item) => _ = queue.add(item.priority, item.value)
    :load(batch) => queue.load(batch, (_, take _) => {})
    :pop_best => _ = queue.pop_best()
    :pop_worst => _ = queue.pop_worst()
    :remove(handle) => _ = queue.remove(handle)
    :reprioritize(handle, priority) => _ = queue.reprioritize(handle, priority)
    :sweep(verdicts) =>
      _ = queue.sweep(entry => verdicts.get(entry.value) else :keep, (_, take _) => {})
    :drain => queue.drain().reverse()
    :into_slots => _ = queue.into_slots()
    :move(slots) => _ = queue.move_to(slots)
    :shrink(slots) => _ = queue.shrink_to(slots)
    :reuse_returned_slots(array) => if array.reused < queue.capacity() {
      queue = array.queue_on(queue.into_slots())
    }
    :reuse_drained_slots(array) => if array.reused < queue.size {
      queue = array.queue_on(queue.drain())
    }
    :reuse_slots_left_by_move(slots, array) => if array.reused < queue.capacity() {
      if queue.move_to(slots) is :moved(old_slots) { queue = array.queue_on(old_slots) }
    }
    :reuse_slots_left_by_shrink(slots, array) => if array.reused < queue.capacity() {
      queue = array.queue_on(queue.shrink_to(slots))
    }
  }
}

fn make_changes(edit queue: Queue<Int>, changes: [Change]) {
  claim queue.plain.follows(old queue.plain)

  for change in changes { make_change(edit queue, change) }
}

// After any calls at all, a handle finds its own value or nothing. Once it finds nothing, no
// further calls make it find anything.
pub fn handle_stays_true(
  edit queue: Queue<Int>,
  handle: Handle<Int>,
  changes: [Change],
  later_changes: [Change],
) -> Bool {
  claim result

  value: Int = queue.get(handle)?.value else return true
  make_changes(edit queue, changes)
  if queue.get(handle) is some(entry) { return entry.value == value }
  make_changes(edit queue, later_changes)
  not queue.has(handle)
}
