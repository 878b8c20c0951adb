// What each change to a plain queue means for someone who holds a handle.

part of twoends

proof fn handle_gets_its_item<T: Owned>(plain: PlainQueue<T>, index: Int) {
  require plain.is_valid(), 0 <= index < plain.items.size
  claim plain.index_of(plain.items[index].handle) == index
  claim plain.items[index].handle.arrival < plain.next_arrival

  unfold plain.is_valid()
}

proof fn removal_spares_the_rest<T: Owned>(plain: PlainQueue<T>, index: Int) {
  spec after = plain.without(index)

  require plain.is_valid(), 0 <= index < plain.items.size

  claim after.differs_from(plain, plain.items[index].handle, none) and after.follows(plain)

  without_is_valid(plain, index)
  without_shifts_items(plain, index)
  gone = plain.items[index].handle
  handle_gets_its_item(plain, index)
  prove every other: Handle<T> {
    identical(after.get(other), if other == gone { none } else { plain.get(other) })
  } by {
    if after.index_of(other) is some(i) {
      handle_gets_its_item(plain, if i < index { i } else { i + 1 })
    }

    if plain.index_of(other) is some(i) and i != index {
      handle_gets_its_item(after, if i < index { i } else { i - 1 })
    }
  }

  unfold after.follows(plain)
}

proof fn inclusion_spares_the_rest<T: Owned>(plain: PlainQueue<T>, queued: Queued<T>) {
  spec after = plain.including(queued)

  require plain.is_valid(), plain.can_include(queued.handle)

  claim after.differs_from(plain, queued.handle, queued.item)

  including_is_valid(plain, queued)
  including_shifts_items(plain, queued)
  index = plain.place_for(queued)
  handle_gets_its_item(after, index)
  prove every other: Handle<T> {
    identical(
      after.get(other),
      if other == queued.handle { some(queued.item) } else { plain.get(other) },
    )
  } by {
    if plain.index_of(other) is some(i) {
      handle_gets_its_item(after, if i < index { i } else { i + 1 })
    }

    if after.index_of(other) is some(i) and i != index {
      handle_gets_its_item(plain, if i < index { i } else { i - 1 })
    }
  }
}

proof fn new_priority_spares_the_rest<T: Owned>(plain: PlainQueue<T>, index: Int, priority: Int) {
  spec after = plain.reprioritized(index, priority)
  spec was = plain.items[index]

  require plain.is_valid(), 0 <= index < plain.items.size

  claim after.differs_from(plain, was.handle, Item { ..was.item, priority })
    and after.follows(plain)

  without_is_valid(plain, index)
  without_shifts_items(plain, index)
  handle_gets_its_item(plain, index)
  removal_spares_the_rest(plain, index)
  now = Queued { handle: was.handle, item: Item { ..was.item, priority } }
  including_shifts_items(plain.without(index), now)
  inclusion_spares_the_rest(plain.without(index), now)
  unfold after.follows(plain)
}

proof fn newcomer_spares_the_rest<T: Owned>(plain: PlainQueue<T>, item: Item<T>) {
  spec after = plain.admitting(item)

  require plain.is_valid(), plain.vacant.size > 0, plain.next_arrival <= Int.max_value()

  claim after.differs_from(plain, plain.next_handle(), item) and after.follows(plain)
  claim after.next_arrival == plain.next_arrival + 1

  later = PlainQueue { ..plain, next_arrival: plain.next_arrival + 1 }
  queued = Queued { handle: plain.next_handle(), item }
  prove later.is_valid() and later.can_include(queued.handle) by {
    unfold plain.is_valid()
    unfold later.is_valid()
  }

  including_shifts_items(later, queued)
  inclusion_spares_the_rest(later, queued)
  unfold after.follows(plain)
}

proof fn follows_in_turn<T: Owned>(
  first: PlainQueue<T>,
  second: PlainQueue<T>,
  third: PlainQueue<T>,
) {
  about second.follows(first), third.follows(second)

  require second.follows(first), third.follows(second)

  claim third.follows(first)

  unfold second.follows(first)
  unfold third.follows(second)
  unfold third.follows(first)
}

proof fn follows_itself<T: Owned>(plain: PlainQueue<T>) {
  about plain.is_valid()
  claim plain.follows(plain)

  unfold plain.follows(plain)
}
