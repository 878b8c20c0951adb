// A bounded priority queue that gives up its best or its worst item. It's an interval heap in one
// array, which the caller supplies, and it never allocates.
//
// The smallest priority is the best. Of two items with the same priority, the one that arrived
// first is the better.

pub module

// This file has the queue and its everyday calls. These parts have the other calls.
part walking, previewing, sweeping, loading, draining, resizing

// How the items are stored and kept in order.
part slots, homes, marks, keys, tree, heap, popping, sorting, candidates

// The plain queue that the claims compare each call with.
part rules

// The lemmas about the heap, and about the root above it.
part proofs/layout, proofs/order, proofs/rebuilding, proofs/tables, proofs/hints, proofs/holes
part proofs/runs, proofs/root

// The lemmas about items and their handles.
part proofs/items, proofs/handles

// The lemmas about walks and previews, about sweeps and batches, and about drains and resizing.
part proofs/listing, proofs/candidates, proofs/search, proofs/previewed
part proofs/swept, proofs/loaded
part proofs/drained, proofs/ranked, proofs/moved, proofs/shrunk

import u128 { U128 }

// Homes are stored in 32 bits, to keep a slot small.
pub const max_capacity = 1 << 32

// An item that's outside the queue.
pub data Item<T: Owned> { priority: Int, value: T }

// Refers to an item until that leaves the queue or a shrink gives it a new handle, and to nothing
// after that. Use it only with the queue that it came from, since another would take it for one of
// its own. A copy of a queue is another queue, which knows only the handles from before the copy.
//
// The arrival alone identifies the item (marks.stet), and the home says where to look for it.
pub type Handle<T> { arrival: Int, home: u32 }

Handle is Equal

// A look at an item that's still in the queue.
pub data Entry<T: Owned> { handle: Handle<T>, priority: Int, value: read T }

// What became of a newcomer. If the queue was full, one item comes back.
pub type Admission<T: Owned> =
  | added(Handle<T>)
  | replaced(Handle<T>, Item<T>)  // The newcomer's handle, and the item that it evicted.
  | refused(Item<T>)              // The newcomer itself.

// The newcomer's handle, if it got in.
pub fn Admission.handle(self) -> Handle<T>? {
  match self {
    :added(handle) | :replaced(handle, _) => handle
    :refused(_) => none
  }
}

pub type Queue<T: Owned> {
  slots: List<Slot<T>>,
  tree: Tree,
  pub readonly size: Size,
  homes: Homes,
  // The same items, as a sorted list. The claims on each call say what it does to this.
  pub readonly plain: ProofOnly<PlainQueue<T>>,
} where size <= homes.used <= slots.size <= max_capacity
  claim @plain.is_valid() and @plain.next_arrival == @homes.next_arrival
  claim @plain.items.size == @size and @tree.count() == @size
  claim lists_vacant(keys_in(@slots), @size, @homes.used, @plain.vacant)
  // A drained queue relies on nothing in its slots, so a caller may do anything with them.
  claim @homes.used == 0 or @tree.stores(@slots, @plain)
  // The capacity changes only with the array, and no call lets a handle pass to another item.
  // `drain` can't have claims, so it's covered in proved.stet.
  claim every method except [drain, into_slots, move_to, shrink_to] {
    @capacity() == old @capacity()
  }
  claim every method except [drain] { @plain.follows(old @plain) }

// Makes an empty queue, with room for an item in each slot. It drops whatever the slots hold.
pub fn Queue.new(take slots: List<Slot<T>>) -> Queue<T> {
  require slots.size <= max_capacity
  claim result.size == 0 and result.capacity() == old slots.size
  claim identical(result.plain, empty_queue<T>(slots.size, result.homes.next_arrival))
  claim every slot in slots { slot.arrival <= result.homes.next_arrival }
  claim result.homes.next_arrival == 0
    or slots.any(slot => slot.arrival == result.homes.next_arrival)
  claim never panics

  next_arrival = first_safe_arrival(edit slots, drops_values: true)
  tree = Tree.new()
  Queue {
    plain: proof_only(empty_queue<T>(slots.size, next_arrival)),
    slots,
    tree,
    size: 0,
    homes: Homes { used: 0, next_arrival },
  }
}

pub fn Queue.capacity(self) -> Size { @slots.size }
pub fn Queue.is_empty(self) -> Bool { @size == 0 }
pub fn Queue.is_full(self) -> Bool { @size == @slots.size }

// The item with the smallest priority, or the earliest of several.
pub fn Queue.best(self) -> Entry<T>? {
  claim shows(result, @plain.items.first())
  claim never panics

  if @is_empty() { none } else { @entry_at_end(low) }
}

// The item with the largest priority, or the latest of several.
pub fn Queue.worst(self) -> Entry<T>? {
  claim shows(result, @plain.items.last())
  claim never panics

  if @is_empty() { none } else { @entry_at_end(high) }
}

// A handle's item, or none if it has left the queue. It takes O(log n) time at worst.
pub fn Queue.get(self, handle: Handle<T>) -> Entry<T>? {
  claim (result is not none) == @has(handle)
  claim if result is some(entry) { entry.handle.arrival == handle.arrival }
  claim shows(result, @plain.index_of(handle).map(index => @plain.items[index]))
  claim never panics

  proof queue_is_sound(self)
  proof if @plain.index_of(handle) is some(index) {
    item_is_stored(@plain, @table(), values(@slots), index)
  }

  entry_of(@slots, @tree.key_at(@slots, try @place_of(handle)))
}

pub fn Queue.has(self, handle: Handle<T>) -> Bool {
  claim result == (@plain.get(handle) is not none)
  claim never panics

  @place_of(handle) is not none
}

// Adds an item, in O(log n) time. A full queue admits it only if its priority is smaller than the
// worst item's, and then evicts that one. A tie goes to the item that's already there.
pub inline fn Queue.add(edit self, priority: Int, take value: T) -> Admission<T> {
  // This defines the call.
  spec offer = (old @plain).offer(Item { priority, value: old value })
  claim identical(result, offer.admission) and identical(@plain, offer.queue)

  // The rest say what a caller sees. They don't use `offer`, so they'd catch a slip in it.
  claim (result is :added(_)) == (old @size < old @capacity())
  claim (result is :replaced(_, _))
    == (old @size == old @capacity()
      and (old self).worst() is some(worst)
      and priority < worst.priority)
  claim if result is :replaced(_, evicted) {
    (old self).worst() is some(worst)
      and evicted.priority == worst.priority
      and identical(evicted.value, worst.value)
  }

  claim if result is :refused(item) {
    identical(self, old self) and item.priority == priority and identical(item.value, old value)
  }

  claim @size == min(old @size + 1, old @capacity()) and @capacity() == old @capacity()

  // The newcomer's handle is a new one, and finds it. Only an evicted item's handle loses anything.
  claim if result.handle() is some(handle) {
    not (old @plain).has_issued(handle)
      and @plain.has_issued(handle)
      and identical(@plain.get(handle), some(Item { priority, value }))
  }

  claim every other: Handle<T> {
    is_evicted = result is :replaced(_, _) and (old @plain).items.last()?.handle == other
    result.handle() == other
      or identical(@plain.get(other), if is_evicted { none } else { (old @plain).get(other) })
  }

  // Nothing is thrown out while something less urgent stays.
  claim if result is (:replaced(_, item) | :refused(item)) {
    every kept in @plain.items { kept.item.priority <= item.priority }
  }

  claim never panics except [arrivals_ran_out]

  proof offer_keeps_the_best(@plain, Item { priority, value })
  if not @is_full() {
    :added(@admit(priority, value))
  } else if @size > 0 and priority < @key_at_end(high).priority {
    evicted = @pop(high)
    :replaced(@admit(priority, value), evicted)
  } else {
    :refused(Item { priority, value })
  }
}

// Removes and returns the best item, in O(log n) time.
pub inline fn Queue.pop_best(edit self) -> Item<T>? {
  claim identical(result, (old @plain).items.first()?.item)
  claim identical(@plain, if old @size == 0 { old @plain } else { (old @plain).without(0) })
  claim if (old @plain).items.first() is some(gone) {
    @plain.differs_from(old @plain, gone.handle, none)
  }

  claim never panics

  if @is_empty() { none } else { @pop(low) }
}

// Removes and returns the worst item, in O(log n) time.
pub inline fn Queue.pop_worst(edit self) -> Item<T>? {
  claim identical(result, (old @plain).items.last()?.item)
  claim identical(
    @plain,
    if old @size == 0 { old @plain } else { (old @plain).without(old @size - 1) },
  )
  claim if (old @plain).items.last() is some(gone) {
    @plain.differs_from(old @plain, gone.handle, none)
  }

  claim never panics

  if @is_empty() { none } else { @pop(high) }
}

// Removes and returns a handle's item, in O(log n) time. Returns none if it had already left.
pub inline fn Queue.remove(edit self, handle: Handle<T>) -> Item<T>? {
  // These two define the call.
  claim identical(result, (old @plain).get(handle))
  claim if (old @plain).index_of(handle) is some(index) {
    identical(@plain, (old @plain).without(index))
  } else {
    identical(@plain, old @plain)
  }

  // The rest say what a caller sees. They don't use `without`, so they'd catch a slip in it.
  claim (result is not none) == (old self).has(handle)
  claim if result is none { identical(self, old self) } else { @size == old @size - 1 }
  claim @plain.differs_from(old @plain, handle, none)
  claim never panics

  proof queue_is_sound(self)
  place = try @place_of(handle)
  key = @tree.key_at(@slots, place)
  spec index = @plain.index_of(handle) else never
  proof item_leaves(@plain, @table(), values(@slots), index)
  @plain = proof_only(@plain.without(index))
  @tree.remove(edit @slots, place)
  @size -= 1
  proof spare_position_is_free(@tree, layout(@slots), key.home)
  move_out(edit @slots, @size, key)
}

// Changes an item's priority in O(log n) time, and returns its old one. The item keeps its handle
// and its arrival. Returns none, and changes nothing, if it has left the queue.
pub inline fn Queue.reprioritize(edit self, handle: Handle<T>, priority: Int) -> Int? {
  // These two define the call.
  claim result == (old @plain).get(handle)?.priority
  claim if (old @plain).index_of(handle) is some(index) {
    identical(@plain, (old @plain).reprioritized(index, priority))
  } else {
    identical(@plain, old @plain)
  }

  // The rest say what a caller sees. They don't use `reprioritized`, so they'd catch a slip in it.
  claim (result is not none) == (old self).has(handle)
  claim if result is none { identical(self, old self) } else { @size == old @size }
  claim if (old @plain).get(handle) is some(item) {
    @plain.differs_from(old @plain, handle, Item { ..item, priority })
  }

  claim never panics

  place = try @place_of(handle)
  key = @tree.key_at(@slots, place)
  spec index = @plain.index_of(handle) else never
  proof item_changes_rank(@plain, @table(), values(@slots), index, priority)
  proof new_priority_spares_the_rest(@plain, index, priority)
  @plain = proof_only(@plain.reprioritized(index, priority))
  @tree.replace(edit @slots, place, Key { ..key, priority })
  key.priority
}

inline fn Queue.admit(edit self, priority: Int, take value: T) -> Handle<T> {
  spec item = Item { priority, value: old value }
  require not @is_full()
  claim result == (old @plain).next_handle() and identical(@plain, (old @plain).admitting(item))
  claim @size == old @size + 1
  claim @plain.differs_from(old @plain, result, item)
    and @plain.next_arrival == (old @plain).next_arrival + 1
  claim never panics except [arrivals_ran_out]

  proof queue_is_sound(self)
  proof newcomer_joins(@plain, @table(), values(@slots), item)
  proof newcomer_spares_the_rest(@plain, item)
  @plain = proof_only(@plain.admitting(item))
  key = @homes.move_in(edit @slots, @size, priority, value)
  @size += 1
  @tree.insert(edit @slots, key)
  key.handle()
}

inline fn Queue.pop(edit self, side: Side) -> Item<T> {
  spec index = (old @plain).end_index(side)
  require not @is_empty()
  claim identical(result, (old @plain).items[index].item)
    and identical(@plain, (old @plain).without(index))
  claim @size == old @size - 1
  claim @plain.differs_from(old @plain, (old @plain).items[index].handle, none)
  claim @plain.next_arrival == (old @plain).next_arrival
  claim never panics

  spec (table, contents) = (@table(), values(@slots))
  key = @tree.pop(edit @slots, side)
  proof nearest_key_is_at_end(@plain, table, contents, key, side)
  proof item_leaves(@plain, table, contents, index)
  @plain = proof_only(@plain.without(index))
  @size -= 1
  proof spare_position_is_free(@tree, layout(@slots), key.home)
  move_out(edit @slots, @size, key)
}

// Once an item has left, its home is vacant or belongs to a newer item. Either way, it has no key
// in the tree with this arrival.
inline fn Queue.place_of(self, handle: Handle<T>) -> Place? {
  claim if @plain.index_of(handle) is some(index) {
    result is some(place) and @tree.key_in(layout(@slots), place) == @plain.items[index].key()
  } else {
    result is none
  }

  claim never panics

  proof queue_is_sound(self)
  if handle.home >= @slots.size { return none }
  place = try @tree.find(@slots, handle.home)
  proof placed_key_is_listed(@tree, layout(@slots), place)
  if @tree.key_at(@slots, place).arrival == handle.arrival { place } else { none }
}

inline fn Queue.key_at_end(self, side: Side) -> Key {
  proved require @size > 0
  claim result == @plain.items[@plain.end_index(side)].key()
  claim never panics

  key = @tree.end(side)
  proof end_is_nearest(@tree, layout(@slots), side)
  proof nearest_key_is_at_end(@plain, @table(), values(@slots), key, side)
  key
}

inline fn Queue.entry_at_end(self, side: Side) -> Entry<T> {
  proved require @size > 0
  claim shows(result, @plain.items[@plain.end_index(side)])
  claim never panics

  entry_of(@slots, @key_at_end(side))
}

fn entry_of<T: Owned>(slots: [Slot<T>], key: Key) -> Entry<T> {
  value = slots[key.home].content else panic("a queued item's home holds its value")
  Entry { handle: key.handle(), priority: key.priority, value }
}

fn Key.handle<T>(self) -> Handle<T> { Handle { arrival: @arrival, home: @home } }
