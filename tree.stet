// The queue's keys, in order. They form one tree, whose root is wider than the nodes beneath it.
//
// Where an ordinary node has a low and a high key, the root has a short sorted run of each: the
// best few keys, and the worst few. The two still enclose everything beneath them, which is the
// heap in the array.
//
// In a busy queue most newcomers belong at one end, and soon leave by it. Those never enter the
// heap, where each would have to climb every level, and leave a hole to be sunk again.

part of twoends

// The most keys that a run holds. A full run spills half of them into the heap.
const run_capacity = 64

// How many keys an empty run takes from the heap.
const refill_size = 32

type RunSize = Int where 0 <= it <= run_capacity

// The keys at one end, from the innermost to the outermost, so that a pop moves none.
type Run { keys: [Key; run_capacity], size: RunSize }

// The runs are indexed by their Side. Neither is empty unless the heap is.
type Tree { runs: [Run; 2], heap_size: Size }

// Where a key is.
type Place = in_run(Side, Size) | in_heap(Size)

fn Tree.new() -> Tree {
  run = Run { keys: [Key { priority: 0, arrival: 0, home: 0 }; run_capacity], size: 0 }
  Tree { runs: [run; 2], heap_size: 0 }
}

// The best or the worst key, of a tree that isn't empty.
inline fn Tree.end(self, side: Side) -> Key {
  size = @runs[side].size
  if size > 0 { @runs[side].keys[size - 1] } else { @runs[opposite(side)].keys[0] }
}

inline fn Tree.key_at<T: Owned>(self, slots: [Slot<T>], place: Place) -> Key {
  match place {
    :in_run(side, index) => @runs[side].keys[index]
    :in_heap(position) => slots[position].key()
  }
}

// The place of a home's key, or none if it has no key. For a key in a run, a home's hint counts
// through the low run and then the high one.
inline fn Tree.find<T: Owned>(self, slots: [Slot<T>], home: u32) -> Place? {
  if slots[home].is_empty() { return none }
  hint = slots[home].hint()
  if hint < 2 * run_capacity {
    side = hint / run_capacity
    for index in hint % run_capacity..@runs[side].size {
      if @runs[side].keys[index].home == home { return :in_run(side, index) }
    }
  }

  :in_heap(try find_key(slots, @heap_size, home))
}

// Writes a key in a run, and tells its home where it now is.
inline fn Tree.put<T: Owned>(edit self, edit slots: [Slot<T>], side: Side, index: Size, key: Key) {
  @runs[side].keys[index] = key
  set_hint(edit slots, key.home, side * run_capacity + index)
}

inline fn Tree.insert<T: Owned>(edit self, edit slots: [Slot<T>], key: Key) {
  if @belongs_in_run(low, key) {
    @insert_in_run(edit slots, low, key)
  } else if @belongs_in_run(high, key) {
    @insert_in_run(edit slots, high, key)
  } else if @heap_size > 0 {
    @insert_in_heap(edit slots, key)
  } else {
    // The key is between the runs, so either can take it. A short queue never uses the heap.
    @insert_in_run(edit slots, if @runs[low].size <= @runs[high].size { low } else { high }, key)
  }
}

inline fn Tree.belongs_in_run(self, side: Side, key: Key) -> Bool {
  @runs[side].size > 0 and key.is_beyond(@runs[side].keys[0], side)
}

inline fn Tree.insert_in_run<T: Owned>(edit self, edit slots: [Slot<T>], side: Side, key: Key) {
  var index: Size = @runs[side].size
  @runs[side].size += 1
  while index > 0 and @runs[side].keys[index - 1].is_beyond(key, side) {
    @runs[side].keys[index] = @runs[side].keys[index - 1]
    index -= 1
  }

  @put(edit slots, side, index, key)
  if @runs[side].size == run_capacity { @spill(edit slots, side) }
}

inline fn Tree.insert_in_heap<T: Owned>(edit self, edit slots: [Slot<T>], key: Key) {
  @heap_size += 1
  fill_leaf(edit slots, @heap_size, @heap_size - 1, key)
}

// Removes the best or the worst key, from a tree that isn't empty.
inline fn Tree.pop<T: Owned>(edit self, edit slots: [Slot<T>], side: Side) -> Key {
  if @runs[side].size == 0 { @share_run(edit slots, side) }
  @runs[side].size -= 1
  key = @runs[side].keys[@runs[side].size]
  if @runs[side].size == 0 and @heap_size > 0 { @restock(edit slots) }
  key
}

inline fn Tree.remove<T: Owned>(edit self, edit slots: [Slot<T>], place: Place) {
  match place {
    :in_run(side, index) => {
      @remove_from_run(edit slots, side, index, 1)
      if @runs[side].size == 0 and @heap_size > 0 { @restock(edit slots) }
    }
    :in_heap(position) => {
      remove_key(edit slots, @heap_size, position)
      @heap_size -= 1
    }
  }
}

// Replaces the key at a place with one that may belong anywhere.
inline fn Tree.replace<T: Owned>(edit self, edit slots: [Slot<T>], place: Place, key: Key) {
  if place is :in_heap(position)
      and @runs[low].keys[0].outranks(key)
      and key.outranks(@runs[high].keys[0]) {
    replace_key(edit slots, @heap_size, position, key)
  } else {
    @remove(edit slots, place)
    @insert(edit slots, key)
  }
}

inline fn Tree.remove_from_run<T: Owned>(
  edit self,
  edit slots: [Slot<T>],
  side: Side,
  start: Size,
  count: Size,
) {
  @runs[side].size -= count
  for index in start..@runs[side].size {
    @put(edit slots, side, index, @runs[side].keys[index + count])
  }
}

// Moves the inner half of a full run to the heap.
fn Tree.spill<T: Owned>(edit self, edit slots: [Slot<T>], side: Side) {
  for index in 0..run_capacity / 2 { @insert_in_heap(edit slots, @runs[side].keys[index]) }
  @remove_from_run(edit slots, side, 0, run_capacity / 2)
  @restock(edit slots)
}

// Gives an empty run the inner half of the other, when there's nothing between them.
fn Tree.share_run<T: Owned>(edit self, edit slots: [Slot<T>], side: Side) {
  other = opposite(side)
  count = (@runs[other].size + 1) / 2
  for index in 0..count {
    @put(edit slots, side, count - 1 - index, @runs[other].keys[index])
  }

  @runs[side].size = count
  @remove_from_run(edit slots, other, 0, count)
}

// Gives each empty run some keys from the heap.
fn Tree.restock<T: Owned>(edit self, edit slots: [Slot<T>]) {
  if @runs[low].size == 0 { @refill(edit slots, low) }
  if @runs[high].size == 0 { @refill(edit slots, high) }
}

inline fn Tree.refill<T: Owned>(edit self, edit slots: [Slot<T>], side: Side) {
  count = min(refill_size, @heap_size)
  pop_keys(edit slots, @heap_size, side, edit @runs[side].keys[..count])
  for index in 0..count { @put(edit slots, side, index, @runs[side].keys[index]) }
  @heap_size -= count
  @runs[side].size = count
}

// Puts a key at the end of the heap, out of order.
inline fn Tree.append<T: Owned>(edit self, edit slots: [Slot<T>], key: Key) {
  put_key(edit slots, @heap_size, key)
  @heap_size += 1
}

// Empties both runs onto the end of the heap, out of order.
fn Tree.append_runs<T: Owned>(edit self, edit slots: [Slot<T>]) {
  for side in 0..2 {
    for index in 0..@runs[side].size { @append(edit slots, @runs[side].keys[index]) }
    @runs[side].size = 0
  }
}

// Restores the order, after keys have been appended to a heap that had `start` of them.
fn Tree.reorder<T: Owned>(edit self, edit slots: [Slot<T>], start: Size) {
  @append_runs(edit slots)
  rebuild(edit slots, start, @heap_size)
  @restock(edit slots)
}
