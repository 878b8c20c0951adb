// Finds the keys that pops would take from one end, without moving any.
//
// A run is in order already, but the heap has to be searched. No key in a family can be next until
// the node above has shown its key for that end. So each family that's been reached puts forward
// one candidate, and the nearest of those comes next.

part of twoends

// A place in the array that `Queue.preview` fills.
pub type Upcoming<T> {
  pub readonly handle: Handle<T>,
  pub readonly priority: Int,
  // Room for one of the search's candidates, which has nothing to do with the item above.
  candidate: Candidate,
}

// A place that hasn't been filled. No item has a negative arrival, so its handle finds nothing.
pub fn Upcoming.empty() -> Upcoming<T> {
  key = Key { priority: 0, arrival: -1, home: 0 }
  Upcoming { handle: key.handle(), priority: 0, candidate: Candidate { key, position: 0 } }
}

// The nearest key that a family has yet to show, and its position in the heap.
type Candidate { key: Key, position: Size }

inline fn show<T>(edit places: [Upcoming<T>], index: Size, key: Key) {
  edit place = places[index]
  place.handle = key.handle()
  place.priority = key.priority
}

// Fills all the places from one end of a tree, which has at least that many keys.
fn Tree.preview<T: Owned>(self, slots: [Slot<T>], side: Side, edit places: [Upcoming<T>]) {
  (near_size, heap_end) = (@runs[side].size, @runs[side].size + @heap_size)
  for index in 0..min(near_size, places.size) {
    show(edit places, index, @runs[side].keys[near_size - 1 - index])
  }

  if near_size < min(heap_end, places.size) {
    search_heap(slots, @heap_size, side, @runs[side].keys[0], edit places, near_size)
  }

  for index in heap_end..places.size {
    show(edit places, index, @runs[opposite(side)].keys[index - heap_end])
  }
}

// Fills the places from `start` on, until they or the heap's keys run out. `previous` is the key
// that was shown before those.
//
// Each key that's shown takes one candidate away and adds at most two, so there are never more
// candidates than places that have been filled.
fn search_heap<T: Owned>(
  slots: [Slot<T>],
  size: Size,
  side: Side,
  previous: Key,
  edit places: [Upcoming<T>],
  start: Size,
) {
  var candidates = Candidates { size: 0, side }
  candidates.add(edit places, next_in_family(slots, size, 0, previous, side))
  for index in start..min(start + size, places.size) {
    Candidate { key, position } = candidates.pop(edit places)
    show(edit places, index, key)
    family = position - position % family_size
    candidates.add(edit places, next_in_family(slots, size, family, key, side))
    if side_of(position) == side {
      candidates.add(edit places, next_in_family(slots, size, children_of(position), key, side))
    }
  }
}

// The nearest of a family's keys that come after `previous`, or none if it has no more.
fn next_in_family<T: Owned>(
  slots: [Slot<T>],
  size: Size,
  family: Size,
  previous: Key,
  side: Side,
) -> Candidate? {
  var nearest: Candidate? = none
  for position in family..min(family + family_size, size) {
    key = slots[position].key()
    if not previous.is_beyond(key, side) { continue }
    if nearest is some(other) and other.key.is_beyond(key, side) { continue }
    nearest = Candidate { key, position }
  }

  nearest
}
