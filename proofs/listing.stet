// Why counting through the tree's keys meets each item once, as a walk and a sweep do.

part of twoends

// The key at `nth_place`.
spec fn Tree.nth_key(self, heap: Layout, number: Int) -> Key {
  (index, low_size) = (number - @heap_size, @runs[low].size)
  key = if index < 0 {
    heap.keys.get(number)
  } else if index < low_size {
    @runs[low].keys.get(index)
  } else {
    @runs[high].keys.get(index - low_size)
  }

  key else Key { priority: 0, arrival: 0, home: 0 }
}

proof fn nth_key_is_listed(tree: Tree, heap: Layout, number: Int) {
  require tree.is_linked(heap), 0 <= number < tree.count()
  claim lists(tree.table(heap), tree.nth_key(heap, number))
}

proof fn nth_keys_differ(tree: Tree, heap: Layout, first: Int, second: Int) {
  require tree.is_linked(heap), 0 <= first < second < tree.count()
  claim tree.nth_key(heap, first).home != tree.nth_key(heap, second).home

  nth_key_is_in_its_part(tree, heap, first)
}

proof fn nth_key_is_in_its_part(tree: Tree, heap: Layout, number: Int) {
  spec view = tree.view(heap, low)
  spec index = number - tree.heap_size
  spec key = tree.nth_key(heap, number)

  require tree.is_linked(heap), 0 <= number < tree.count()

  claim if index < 0 { lists(view.heap_table(), key) }
  claim if 0 <= index < tree.runs[low].size { lists(view.near_table(), key) }
  claim if index >= tree.runs[low].size { lists(view.far_table(), key) }
}

// The item that has a key, in a queue that isn't empty.
spec fn PlainQueue.item_with(self, key: Key) -> Queued<T> {
  require @items.size > 0

  @items[@index_of(key.handle()) else 0]
}

// The items in the order that their keys are stored.
pub spec fn Queue.listing(self) -> List<Queued<T>> {
  opaque

  claim result.size == @plain.items.size

  range_list(0, @plain.items.size)
    .map(number => @plain.item_with(@tree.nth_key(layout(@slots), number)))
}

proof fn nth_item_is_stored<T: Owned>(queue: Queue<T>, number: Int) {
  spec queued = queue.listing()[number]

  require 0 <= number < queue.size

  claim queued.key() == queue.tree.nth_key(layout(queue.slots), number)
  claim queued.handle.home < queue.slots.size
    and identical(values(queue.slots)[queued.handle.home], some(queued.item.value))
  claim queue.plain.index_of(queued.handle) is some(index)
    and identical(queue.plain.items[index], queued)

  nth_key_is_listed(queue.tree, layout(queue.slots), number)
}

proof fn listing_has_each_item_once<T: Owned>(queue: Queue<T>) {
  spec listing = queue.listing()

  claim listing.all_distinct(queued => queued.handle)
  claim is_permutation(listing, queue.plain.items)

  prove every j in 0..listing.size {
    every i in 0..j { listing[i].handle != listing[j].handle }
  } by {
    nth_item_is_stored(queue, i)
    nth_item_is_stored(queue, j)
    nth_keys_differ(queue.tree, layout(queue.slots), i, j)
  }

  enough_items_are_all(listing, queue.plain.items)
}

// If there are as many different items from a list as it has, they're the whole of it.
proof fn enough_items_are_all<T: Owned>(picked: [Queued<T>], items: [Queued<T>]) {
  require picked.size == items.size, picked.all_distinct(queued => queued.handle)
  require every i in 0..picked.size { items.count_of(picked[i]) > 0 }
  decreases picked.size
  claim is_permutation(picked, items)

  if picked.size > 0 {
    last = picked[picked.size - 1]
    if items.find_where(queued => identical(queued, last)) is some(index) {
      enough_items_are_all(picked[..picked.size - 1], items.without(index))
    }
  }
}
