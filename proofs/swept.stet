// Why a sweep does to each item just what its verdict says.

part of twoends

// Whether the items from `first` on have had their verdicts, and the earlier ones are as they were.
spec fn PlainQueue.is_swept_from(
  self,
  items: [Queued<T>],
  verdicts: [Verdict],
  first: Int,
) -> Bool {
  opaque

  verdicts.size == items.size and every i in 0..items.size {
    identical(
      @get(items[i].handle),
      if i < first { some(items[i].item) } else { verdicts[i].outcome(items[i].item) },
    )
  }
}

proof fn sweep_can_start<T: Owned>(queue: Queue<T>, verdicts: [Verdict]) {
  spec items = queue.listing()

  require verdicts.size == queue.size

  claim queue.plain.is_swept_from(items, verdicts, queue.size)
}

proof fn verdict_spares_the_rest<T: Owned>(
  plain: PlainQueue<T>,
  items: [Queued<T>],
  verdicts: [Verdict],
  at: Int,
) {
  spec after = plain.after_verdict(items[at].handle, verdicts[at])

  require 0 <= at < items.size,
    verdicts.size == items.size,
    items.all_distinct(queued => queued.handle)
  require plain.is_valid(), plain.is_swept_from(items, verdicts, at + 1)

  claim after.is_swept_from(items, verdicts, at)

  if plain.index_of(items[at].handle) is some(index) {
    if verdicts[at] is :reprioritize(priority) {
      new_priority_spares_the_rest(plain, index, priority)
    }
  }
}

// A key's hint still leads to it when it gets a new priority.
proof fn key_changes_in_place(heap: Layout, size: Int, position: Int, priority: Int) {
  spec key = Key { ..heap.keys[position], priority }
  spec filled = Filled { end: size }
  spec after = heap.set(position, key)

  require heap.is_linked(filled), 0 <= position < size

  claim after.is_linked(filled) and after.table(filled) == with_key(heap.table(filled), key)
}
