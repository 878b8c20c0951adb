// Goes through a queue's items in the order that their keys are stored.

part of twoends

// An iterator over a queue's items, which `Queue.walk` returns.
pub type Walk<T: Owned> { queue: read Queue<T>, done: Size }

pub Walk<T: Owned> is Iterator {
  fn next(edit self) -> Entry<T>? {
    if @done >= @queue.size { return none }
    key = @queue.tree.key_at(@queue.slots, @queue.tree.nth_place(@done))
    @done += 1
    entry_of(@queue.slots, key)
  }
}

// Counts through the heap, then the low run, and then the high one.
inline fn Tree.nth_place(self, number: Size) -> Place {
  if number < @heap_size { return :in_heap(number) }
  index = number - @heap_size
  if index < @runs[low].size { :in_run(low, index) } else { :in_run(high, index - @runs[low].size) }
}
