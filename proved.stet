// This file is only here for its proofs, and the package's users can't import it.
import ./twoends { Handle, Item, Queue }

// Makes every call that the queue has. The values are Texts, so that copying one would allocate.
pub fn use_every_call(
  take queue: Queue<Text>,
  take value: Text,
  edit batch: [Text],
  priority: Int,
  handle: Handle<Text>,
) -> Queue<Text> {
  claim never allocates
  claim terminates

  _ = queue.add(priority, value).handle()
  queue.load_by(
    batch.size,
    i => Item { priority: i, value: replace(edit batch[i], Text()) },
    (_, take _) => {},
  )
  _ = (queue.capacity(), queue.is_empty(), queue.is_full(), queue.has(handle))
  _ = (queue.best(), queue.worst(), queue.get(handle))
  _ = queue.reprioritize(handle, priority)
  _ = queue.remove(handle)
  _ = queue.pop_best()
  _ = queue.pop_worst()
  for edit slot in queue.drain() { _ = slot.take_item() }
  Queue.new(queue.into_slots())
}

// `load` copies its values, so it's free of allocation only if they're plain.
pub fn load_numbers(edit queue: Queue<Int>, batch: [Item<Int>]) {
  claim never allocates
  claim terminates

  queue.load(batch, (_, take _) => {})
}
