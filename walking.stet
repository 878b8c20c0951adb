// Goes through a queue's items in the order that their keys are stored.

part of twoends

// Shows each queued item once, in no promised order, as in `for entry in queue.walk()`. A whole
// walk takes O(n) time.
pub fn Queue.walk(self) -> Walk<T> {
  claim identical(result.remaining(), @listing()) and is_permutation(@listing(), @plain.items)
  claim never panics

  proof listing_has_each_item_once(self)
  Walk { queue: self, done: 0 }
}

// An iterator over a queue's items, which `Queue.walk` returns.
pub type Walk<T: Owned> { queue: read Queue<T>, done: Size }

// The items that are still to be shown.
pub spec fn Walk.remaining(self) -> [Queued<T>] { @queue.listing()[min(@done, @queue.size)..] }

pub Walk<T: Owned> is Iterator {
  fn next(edit self) -> Entry<T>? {
    spec before = (old self).remaining()
    claim shows(result, before.first()) and identical(@remaining(), before[min(1, before.size)..])
    claim never panics

    if @done >= @queue.size { return none }
    proof nth_item_is_stored(@queue, @done)
    key = @queue.tree.key_at(@queue.slots, @queue.tree.nth_place(@done))
    @done += 1
    entry_of(@queue.slots, key)
  }
}

// Counts through the heap, then the low run, and then the high one.
inline fn Tree.nth_place(self, number: Size) -> Place {
  if number < @heap_size { return :in_heap(number) }
  index = number - @heap_size
  if index < @runs[low].size { :in_run(low, index) } else { :in_run(high, index - @runs[low].size) }
}
