// Why items that are appended out of order leave the same queue as single adds would.

part of twoends

// Whether a tree and its slots hold a plain queue's items, in any order.
spec fn Tree.is_loading<T: Owned>(
  self,
  slots: [Slot<T>],
  homes: Homes,
  plain: PlainQueue<T>,
) -> Bool {
  plain.is_valid()
    and plain.next_arrival == homes.next_arrival
    and @is_linked(layout(slots))
    and plain.is_stored(@table(layout(slots)), values(slots))
    and lists_vacant(keys_in(slots), @count(), homes.used, plain.vacant)
}

proof fn offer_finds_room<T: Owned>(
  plain: PlainQueue<T>,
  table: Table,
  contents: [T?],
  item: Item<T>,
) {
  spec after = plain.admitting(item)
  spec queued = Queued { handle: plain.next_handle(), item }

  require plain.is_valid(), plain.is_stored(table, contents)
  require plain.vacant.size > 0, plain.next_arrival <= Int.max_value()

  claim identical(plain.offer(item), Offer { admission: :added(queued.handle), queue: after })
  claim after.is_valid() and after.follows(plain)
  claim after.vacant == plain.vacant[1..] and after.next_arrival == plain.next_arrival + 1
  claim is_vacant(table, plain.vacant[0])
  claim after.is_stored(
    with_key(table, queued.key()),
    contents.with_item_at(plain.vacant[0], some(item.value)),
  )
}
