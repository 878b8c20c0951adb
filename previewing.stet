// Finds the keys that pops would take from one end, without moving any.
//
// A run is in order already, but the heap has to be searched. No key in a family can be next until
// the node above has shown its key for that end. So each family that's been reached puts forward
// one candidate, and the nearest of those comes next.

part of twoends

// An end of the queue.
pub type End = best | worst

// Fills the first places with the handles and priorities of the items that pops at one end would
// give, in that order, and returns how many it filled. It may write anything in the rest. For k
// places it takes O(k log n) time at worst.
pub fn Queue.preview(self, end: End, edit places: [Upcoming<T>]) -> Size {
  claim result == min(places.size, @size)
  claim every turn in 0..result {
    queued = @plain.items[if end == :best { turn } else { @size - 1 - turn }]
    places[turn].handle == queued.handle and places[turn].priority == queued.item.priority
  }

  claim never panics

  side = if end == :best { low } else { high }
  count = min(places.size, @size)
  proof queue_is_sound(self)
  proof items_are_the_order(@plain, @table(), values(@slots), side)
  @tree.preview(@slots, side, edit places[..count], proof_only(@plain.keys_from(side)))
  count
}

// A place in the array that `Queue.preview` fills.
pub type Upcoming<T> {
  pub readonly handle: Handle<T>,
  pub readonly priority: Int,
  // Room for one of the search's candidates, which has nothing to do with the item above.
  candidate: Candidate,
}

// A place that hasn't been filled. No item has a negative arrival, so its handle finds nothing.
pub fn Upcoming.empty() -> Upcoming<T> {
  claim result.handle.arrival < 0

  key = Key { priority: 0, arrival: -1, home: 0 }
  Upcoming { handle: key.handle(), priority: 0, candidate: Candidate { key, position: 0 } }
}

// The nearest key that a family has yet to show, and its position in the heap.
type Candidate { key: Key, position: Size }

inline fn show<T>(edit places: [Upcoming<T>], index: Size, key: Key, order: ProofOnly<List<Key>>) {
  proved require index < places.size, order.get(index) == key, show_keys(places, order, index)
  claim show_keys(places, order, index + 1) and candidates_in(places) == candidates_in(old places)
  claim never panics

  edit place = places[index]
  place.handle = key.handle()
  place.priority = key.priority
}

// Fills all the places from one end of a tree, which has at least that many keys.
fn Tree.preview<T: Owned>(
  self,
  slots: [Slot<T>],
  side: Side,
  edit places: [Upcoming<T>],
  order: ProofOnly<List<Key>>,
) {
  proved require @is_sound(layout(slots)), is_order(order, @table(layout(slots)), side)
  proved require places.size <= order.size, order.size == @count()
  claim show_keys(places, order, places.size)
  claim never panics

  proof order_has_three_parts(self, layout(slots), side, order)
  (near_size, heap_end) = (@runs[side].size, @runs[side].size + @heap_size)
  for index in 0..min(near_size, places.size) {
    show(edit places, index, @runs[side].keys[near_size - 1 - index], order)
  }

  if near_size < min(heap_end, places.size) {
    search_heap(slots, @heap_size, side, @runs[side].keys[0], edit places, near_size, order)
  }

  for index in heap_end..places.size {
    invariant show_keys(places, order, min(index, places.size))

    show(edit places, index, @runs[opposite(side)].keys[index - heap_end], order)
  }
}

// Fills the places from `start` on, until they or the heap's keys run out. `previous` is the key
// that was shown before those.
//
// Each key that's shown takes one candidate away and adds at most two, so there are never more
// candidates than places that have been filled.
fn search_heap<T: Owned>(
  slots: [Slot<T>],
  size: Size,
  side: Side,
  previous: Key,
  edit places: [Upcoming<T>],
  start: Size,
  order: ProofOnly<List<Key>>,
) {
  spec in_heap = order[start..start + size]
  proved require is_heap(keys_in(slots), size), is_linked(slots, size), size > 0
  proved require 0 < start < places.size,
    start + size <= order.size,
    show_keys(places, order, start)
  proved require is_order(in_heap, heap_table(slots, size), side)
  proved require previous == order[start - 1],
    distance(previous, side) < distance(order[start], side)
  claim show_keys(places, order, min(start + size, places.size))
  claim never panics

  spec outset = Search { keys: keys_in(slots), size, side, previous }
  var candidates = Candidates { size: 0, side }
  first = next_in_family(slots, size, 0, previous, side)
  proof search_can_start(layout(slots), outset, in_heap)
  candidates.add(edit places, first)
  proof first_family_has_the_candidate(outset, first, candidates.list(places))
  for index in start..min(start + size, places.size) {
    spec search = Search { ..outset, previous: order[index - 1] }

    invariant show_keys(places, order, index)
      and candidates.size <= index
      and candidates.side == side
    invariant search.has_candidates(candidates.list(places))

    spec before = candidates.list(places)
    spec next = next_in_order(keys_in(slots), size, order[index])
    proof turn_is_next(layout(slots), search, in_heap, index - start)
    proof next_is_a_candidate(search, before, next)
    Candidate { key, position } = candidates.pop(edit places)
    proof nearest_candidate_is_next(search, before, next, Candidate { key, position })
    show(edit places, index, key, order)
    sibling = next_in_family(slots, size, position - position % family_size, key, side)
    child = if side_of(position) == side {
      next_in_family(slots, size, children_of(position), key, side)
    } else {
      none
    }

    candidates.add(edit places, sibling)
    candidates.add(edit places, child)
    proof search_goes_on(search, before, next, sibling, child, candidates.list(places))
  }
}

// The nearest of a family's keys that come after `previous`, or none if it has no more.
fn next_in_family<T: Owned>(
  slots: [Slot<T>],
  size: Size,
  family: Size,
  previous: Key,
  side: Side,
) -> Candidate? {
  spec search = Search { keys: keys_in(slots), size, side, previous }
  proved require size <= slots.size
  claim search.finds(result, family, family + 8)
  claim never panics

  var nearest: Candidate? = none
  for position in family..min(family + family_size, size) {
    invariant search.finds(nearest, family, position)

    key = slots[position].key()
    if not previous.is_beyond(key, side) { continue }
    if nearest is some(other) and other.key.is_beyond(key, side) { continue }
    nearest = Candidate { key, position }
  }

  nearest
}
