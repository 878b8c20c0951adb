// A bounded priority queue that gives up its best or its worst item. It's an interval heap in one
// array, which the caller supplies, and it never allocates.
//
// The smallest priority is the best. Of two items with the same priority, the one that arrived
// first is the better.

pub module

part keys, heap, popping, tree, rules
part proofs/layout, proofs/order, proofs/rebuilding, proofs/tables, proofs/hints, proofs/holes
part proofs/runs, proofs/root

import sorted
import u128 { U128 }

// Homes are stored in 32 bits, to keep a slot small.
pub const max_capacity = 1 << 32

// An item that's outside the queue.
pub data Item<T: Owned> { priority: Int, value: T }

// Refers to an item for as long as it's queued, and to nothing after that. Use it only with the
// queue that it came from, since another would take it for one of its own.
//
// A queue never gives out the same arrival twice, so that alone identifies the item. The home says
// where to look for it.
pub type Handle<T> { arrival: Int, home: u32 }

Handle is Equal

// A look at an item that's still in the queue.
pub data Entry<T: Owned> { handle: Handle<T>, priority: Int, value: read T }

// What became of a newcomer. If the queue was full, one item comes back.
pub type Admission<T: Owned> =
  | added(Handle<T>)
  | replaced(Handle<T>, Item<T>)  // The newcomer's handle, and the item that it evicted.
  | refused(Item<T>)              // The newcomer itself.

// The newcomer's handle, if it got in.
pub fn Admission.handle(self) -> Handle<T>? {
  match self {
    :added(handle) | :replaced(handle, _) => handle
    :refused(_) => none
  }
}

// Room for one item. It takes 23 bytes, and those of a `T?`, so with an Int it's just 32.
//
// In a queue, a slot does two unrelated jobs. It's a position in the heap, and it's the home of
// some item's value, which stays put while that item's key moves about. In a slot that a caller can
// see, the priority and the value are those of one item.
pub type Slot<T: Owned> {
  // The key at this position. These aren't a Key, whose padding would make a slot larger.
  pub readonly priority: Int,
  arrival: Int,
  home: u32,
  // The item whose home this is, and where its key is.
  hint_low: u16,
  hint_high: u8,
  content: T?,
}

pub fn Slot.empty() -> Slot<T> {
  Slot { priority: 0, arrival: 0, home: 0, hint_low: 0, hint_high: 0, content: none }
}

// The value of the item that a drain left here.
pub fn Slot.value(self) -> read T {
  require not @is_empty()

  @content else never
}

// Moves the item out of a slot, or returns none if it's empty.
pub fn Slot.take_item(edit self) -> Item<T>? {
  Item { priority: @priority, value: try @content.take() }
}

pub fn Slot.is_empty(self) -> Bool { @content is none }

// Allocates an array for `Queue.new`.
pub fn empty_slots<T: Owned>(count: Size) -> List<Slot<T>> {
  List.filled_by(count, _ => Slot<T>.empty())
}

pub type Queue<T: Owned> {
  slots: List<Slot<T>>,
  tree: Tree,
  pub readonly size: Size,
  // The homes below this have been given out. Those that are vacant again are listed in the `home`
  // fields of the positions `size..homes_used`, which the heap isn't using.
  homes_used: Size,
  next_arrival: Int,
} where size <= homes_used <= slots.size <= max_capacity

// Makes an empty queue, with room for an item in each slot. It drops whatever the slots hold.
pub fn Queue.new(take slots: List<Slot<T>>) -> Queue<T> {
  require slots.size <= max_capacity
  claim result.size == 0 and result.capacity() == old slots.size

  // Arrivals carry on from the array's last queue, so that none of that one's handles works here.
  var next_arrival = 0
  for edit slot in slots {
    next_arrival = max(next_arrival, slot.arrival)
    slot.content = none
  }

  Queue { slots, tree: Tree.new(), size: 0, homes_used: 0, next_arrival }
}

// Gives the array back. It starts with the queue's items, from best to worst, and the rest of its
// slots are empty.
pub fn Queue.into_slots(take self) -> List<Slot<T>> {
  count = @sort_and_empty()
  for edit slot in @slots[count..] { slot.content = none }

  // Every slot has the number, since the caller may build a queue on only some of them.
  for edit slot in @slots { slot.arrival = @next_arrival }
  @slots
}

pub fn Queue.capacity(self) -> Size { @slots.size }
pub fn Queue.is_empty(self) -> Bool { @size == 0 }
pub fn Queue.is_full(self) -> Bool { @size == @slots.size }

// The item with the smallest priority, or the earliest of several.
pub fn Queue.best(self) -> Entry<T>? {
  if @is_empty() { none } else { @entry_of(@tree.end(low)) }
}

// The item with the largest priority, or the latest of several.
pub fn Queue.worst(self) -> Entry<T>? {
  if @is_empty() { none } else { @entry_of(@tree.end(high)) }
}

// A handle's item, or none if it has left the queue. It takes O(log n) time at worst.
pub fn Queue.get(self, handle: Handle<T>) -> Entry<T>? {
  claim (result is not none) == @has(handle)
  claim if result is some(entry) { entry.handle.arrival == handle.arrival }

  @entry_of(@tree.key_at(@slots, try @place_of(handle)))
}

pub fn Queue.has(self, handle: Handle<T>) -> Bool { @place_of(handle) is not none }

// Adds an item, in O(log n) time. A full queue admits it only if its priority is smaller than the
// worst item's, and then evicts that one. A tie goes to the item that's already there.
pub inline fn Queue.add(edit self, priority: Int, take value: T) -> Admission<T> {
  claim (result is :added(_)) == (old @size < old @capacity())
  claim (result is :replaced(_, _))
    == (old @size == old @capacity()
      and (old self).worst() is some(worst)
      and priority < worst.priority)
  claim if result is :replaced(_, evicted) {
    (old self).worst() is some(worst)
      and evicted.priority == worst.priority
      and identical(evicted.value, worst.value)
  }

  claim if result is :refused(item) {
    identical(self, old self) and item.priority == priority and identical(item.value, old value)
  }

  claim @size == min(old @size + 1, old @capacity()) and @capacity() == old @capacity()
  tested claim if (old self).is_sound() { @is_sound() and @revives_nothing(old self) }

  // Nothing is thrown out while something less urgent stays.
  tested claim if (old self).is_sound() and result is (:replaced(_, item) | :refused(item)) {
    every key in @keys() { key.priority <= item.priority }
  }

  if not @is_full() {
    key = @move_in(priority, value)
    @tree.insert(edit @slots, key)
    :added(key.handle())
  } else if @size > 0 and priority < @tree.end(high).priority {
    @replace_worst(priority, value)
  } else {
    :refused(Item { priority, value })
  }
}

// Adds copies of a batch of items, with the same outcome as calling `add` on each in turn. `report`
// is given each one's index and what became of it, in order.
//
// The k items that there's room for take O(k + log² n) time, whatever their order. After those,
// each that evicts another takes O(log n), and each that's refused takes O(1).
pub fn Queue.load<T: Owned + Copy>(
  edit self,
  batch: [Item<T>],
  report: fn(Int, take Admission<T>),
) {
  @load_by(batch.size, index => batch[index], report)
}

// Like `load`, but calls `item_at` once for each index below `count`, in order. So the batch needs
// no list, and its values aren't copied.
pub fn Queue.load_by(
  edit self,
  count: Size,
  item_at: fn(Int) -> Item<T>,
  report: fn(Int, take Admission<T>),
) {
  tested claim if (old self).is_sound() { @is_sound() and @revives_nothing(old self) }

  start = @tree.heap_size
  fitting = min(count, @capacity() - @size)

  // A rebuild works on the root's keys and on every level of the heap, so a few items don't pay.
  in_bulk = if fitting > @size - start + 4 * start.bit_width() { fitting } else { 0 }
  for index in 0..in_bulk {
    Item { priority, value } = item_at(index)
    key = @move_in(priority, value)
    @tree.append(edit @slots, key)
    report(index, :added(key.handle()))
  }

  if in_bulk > 0 { @tree.reorder(edit @slots, start) }
  for index in in_bulk..count {
    Item { priority, value } = item_at(index)
    report(index, @add(priority, value))
  }
}

// Removes and returns the best item, in O(log n) time.
pub inline fn Queue.pop_best(edit self) -> Item<T>? {
  if @is_empty() { none } else { @pop(low) }
}

// Removes and returns the worst item, in O(log n) time.
pub inline fn Queue.pop_worst(edit self) -> Item<T>? {
  if @is_empty() { none } else { @pop(high) }
}

// Removes and returns a handle's item, in O(log n) time. Returns none if it had already left.
pub inline fn Queue.remove(edit self, handle: Handle<T>) -> Item<T>? {
  claim (result is not none) == (old self).has(handle)
  claim if result is none { identical(self, old self) } else { @size == old @size - 1 }
  tested claim if (old self).is_sound() { @is_sound() and @revives_nothing(old self) }

  place = try @place_of(handle)
  key = @tree.key_at(@slots, place)
  @tree.remove(edit @slots, place)
  @vacate(key)
}

// Changes an item's priority in O(log n) time, and returns its old one. The item keeps its handle
// and its arrival. Returns none, and changes nothing, if it has left the queue.
pub inline fn Queue.reprioritize(edit self, handle: Handle<T>, priority: Int) -> Int? {
  claim (result is not none) == (old self).has(handle)
  claim if result is none { identical(self, old self) } else { @size == old @size }
  tested claim if (old self).is_sound() { @is_sound() and @revives_nothing(old self) }

  place = try @place_of(handle)
  key = @tree.key_at(@slots, place)
  @tree.replace(edit @slots, place, Key { ..key, priority })
  key.priority
}

// Empties the queue, and returns the start of its array, which now holds the items from best to
// worst. It takes O(n log n) time. A value that isn't taken out of its slot is dropped when the
// queue next fills that slot.
pub fn Queue.drain(edit self) -> edit [Slot<T>] {
  count = @sort_and_empty()
  @slots[..count]
}

// Returns how many items there were.
fn Queue.sort_and_empty(edit self) -> Size {
  count = @size
  @tree.append_runs(edit @slots)
  gather_values(edit @slots, count)

  // This is several times faster than a heapsort, which jumps all over a large array.
  sorted.sort_unstable(edit @slots[..count], (a, b) => a.key().outranks(b.key()))
  @tree.heap_size = 0
  @size = 0
  @homes_used = 0
  count
}

// How many slots ahead `gather_values` asks for the two scattered slots that each one needs.
const gather_lookahead = 16

// Brings each value to the slot that has its key, so that a slot can then be moved as a whole.
fn gather_values<T: Owned>(edit slots: [Slot<T>], size: Size) {
  require size <= slots.size

  for position in 0..size {
    if position + gather_lookahead < size {
      slots.prefetch(slots[position + gather_lookahead].home)
      slots.prefetch(slots[position + gather_lookahead].hint())
    }

    home = slots[position].home
    if home == position { continue }
    slots.edit_two(position, home, (edit a, edit b) => swap(edit a.content, edit b.content))

    // If this slot was the home of an item further on, that item has now moved to the other slot.
    if find_key(slots, size, u32(position)) is some(displaced) {
      slots[displaced].home = home
      set_hint(edit slots, home, displaced)
    }

    slots[position].home = u32(position)
  }
}

// Once an item has left, its home is vacant or belongs to a newer item. Either way, it has no key
// in the tree with this arrival.
inline fn Queue.place_of(self, handle: Handle<T>) -> Place? {
  if handle.home >= @slots.size { return none }
  place = try @tree.find(@slots, handle.home)
  if @tree.key_at(@slots, place).arrival == handle.arrival { place } else { none }
}

fn Queue.entry_of(self, key: Key) -> Entry<T> {
  value = @slots[key.home].content else panic("a queued item's home holds its value")
  Entry { handle: key.handle(), priority: key.priority, value }
}

fn Key.handle<T>(self) -> Handle<T> { Handle { arrival: @arrival, home: @home } }

// Gives a value a home. The caller has to put the key in the tree.
inline fn Queue.move_in(edit self, priority: Int, take value: T) -> Key {
  require not @is_full()

  home = if @size < @homes_used { @slots[@size].home } else { u32(@size) }
  @homes_used = max(@homes_used, @size + 1)
  @size += 1
  @slots[home].content = value
  @new_key(priority, home)
}

// The newcomer takes over the worst item's home.
inline fn Queue.replace_worst(edit self, priority: Int, take value: T) -> Admission<T> {
  require not @is_empty()

  worst = @tree.pop(edit @slots, high)
  evicted = @move_out(worst)
  @slots[worst.home].content = value
  key = @new_key(priority, worst.home)
  @tree.insert(edit @slots, key)
  :replaced(key.handle(), evicted)
}

// Empties an item's home. The caller has to take the key out of the tree.
inline fn Queue.move_out(edit self, key: Key) -> Item<T> {
  value = @slots[key.home].content.take() else panic("a queued item's home holds its value")
  Item { priority: key.priority, value }
}

inline fn Queue.new_key(edit self, priority: Int, home: u32) -> Key {
  @next_arrival += 1
  Key { priority, arrival: @next_arrival - 1, home }
}

inline fn Queue.pop(edit self, side: Side) -> Item<T> {
  require not @is_empty()
  tested claim if (old self).is_sound() { @is_sound() and @revives_nothing(old self) }

  @vacate(@tree.pop(edit @slots, side))
}

// Returns the item of a key that has left the tree, and lists its home as vacant.
inline fn Queue.vacate(edit self, key: Key) -> Item<T> {
  @size -= 1
  @slots[@size].home = key.home
  @move_out(key)
}
