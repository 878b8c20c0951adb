// What each change to a plain queue means for someone who holds a handle.

part of twoends

proof fn removal_spares_the_rest<T: Owned>(plain: PlainQueue<T>, index: Int) {
  spec after = plain.without(index)

  require plain.is_valid(), 0 <= index < plain.items.size

  claim after.differs_from(plain, plain.items[index].handle, none) and after.follows(plain)
}

proof fn inclusion_spares_the_rest<T: Owned>(plain: PlainQueue<T>, queued: Queued<T>) {
  spec after = plain.including(queued)

  require plain.is_valid(), plain.can_include(queued.handle)

  claim after.differs_from(plain, queued.handle, queued.item)
}

proof fn new_priority_spares_the_rest<T: Owned>(plain: PlainQueue<T>, index: Int, priority: Int) {
  spec after = plain.reprioritized(index, priority)
  spec was = plain.items[index]

  require plain.is_valid(), 0 <= index < plain.items.size

  claim after.differs_from(plain, was.handle, Item { ..was.item, priority })
    and after.follows(plain)

  removal_spares_the_rest(plain, index)
  now = Queued { handle: was.handle, item: Item { ..was.item, priority } }
  inclusion_spares_the_rest(plain.without(index), now)
}

proof fn newcomer_spares_the_rest<T: Owned>(plain: PlainQueue<T>, item: Item<T>) {
  spec after = plain.admitting(item)

  require plain.is_valid(), plain.vacant.size > 0, plain.next_arrival <= Int.max_value()

  claim after.differs_from(plain, plain.next_handle(), item) and after.follows(plain)
  claim after.next_arrival == plain.next_arrival + 1
}

proof fn follows_in_turn<T: Owned>(
  first: PlainQueue<T>,
  second: PlainQueue<T>,
  third: PlainQueue<T>,
) {
  about second.follows(first), third.follows(second)

  require second.follows(first), third.follows(second)

  claim third.follows(first)
}

proof fn follows_itself<T: Owned>(plain: PlainQueue<T>) {
  about plain.is_valid()
  claim plain.follows(plain)
}
