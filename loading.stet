// Adds a batch of items. Those that fit are appended out of order, and then share one rebuild.

part of twoends

// Adds copies of a batch of items, with the same outcome as calling `add` on each in turn. `report`
// is given each one's index and what became of it, in order.
//
// The k items that there's room for take O(k + log² n) time, whatever their order. After those,
// each that evicts another takes O(log n), and each that's refused takes O(1).
pub fn Queue.load<T: Owned + Copy>(
  edit self,
  batch: [Item<T>],
  report: fn(Int, take Admission<T>),
) {
  claim identical(@plain, (old @plain).after_offers(batch, batch.size))

  @load_by(batch.size, index => batch[index], report)
}

// Like `load`, but calls `item_at` once for each index below `count`, in order. So the batch needs
// no list, and its values aren't copied.
pub fn Queue.load_by(
  edit self,
  count: Size,
  item_at: fn(Int) -> Item<T>,
  report: fn(Int, take Admission<T>),
) {
  spec batch = range_list(0, count).map(number => item_at(number))
  claim identical(@plain, (old @plain).after_offers(batch, count))

  // Unless there are only a few, the items that fit share one rebuild. It starts where the old heap
  // ends, so it doesn't visit the whole of that.
  spec overflow = max(0, count - (old @capacity() - old @size))
  spec few = 128 + 4 * (old @size).bit_width()
  claim Queue.add.calls.size <= few + overflow except [item_at, report]
  claim rebuild.calls.size <= 1 except [item_at, report]
  claim before rebuild(_, first, _) { first == old @tree.heap_size } except [item_at, report]

  proof queue_is_sound(self)
  start = @tree.heap_size
  fitting = min(count, @capacity() - @size)

  // A rebuild works on the root's keys and on every level of the heap, so a few items don't pay.
  in_bulk = if fitting > @size - start + 4 * start.bit_width() { fitting } else { 0 }
  if in_bulk > 0 {
    for index in 0..in_bulk {
      invariant identical(@plain, (old @plain).after_offers(batch, index))
      invariant @plain.follows(old @plain) and @slots.size == old @slots.size
      invariant @tree.count() == @size == old @size + index and @tree.heap_size == start + index
      invariant @tree.is_loading(@slots, @homes, @plain) and is_heap(keys_in(@slots), start)

      Item { priority, value } = item_at(index)
      spec item = Item { priority, value }
      proof offer_finds_room(@plain, @tree.table(layout(@slots)), values(@slots), item)
      @plain = proof_only(@plain.admitting(item))
      key = @homes.move_in(edit @slots, @size, priority, value)
      @size += 1
      @tree.append_newcomer(edit @slots, key, proof_only(start))
      report(index, :added(key.handle()))
    }

    @tree.reorder(edit @slots, start)
  }

  for index in in_bulk..count {
    invariant identical(@plain, (old @plain).after_offers(batch, index))
    invariant @plain.follows(old @plain) and @slots.size == old @slots.size

    Item { priority, value } = item_at(index)
    report(index, @add(priority, value))
  }
}
