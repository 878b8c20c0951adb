// Sorts whole slots in place. `sorted.sort_unstable` would do, but it doesn't claim to leave them
// in order, and its claim to lose none couldn't be proved for slots.
//
// It's a quicksort, which is several times faster than a heapsort on a large array.

part of twoends

// A range this short is sorted by insertion.
const short_range = 8

// In a range this long, the pivot is picked from nine slots and not three.
const long_range = 128

fn sort_slots<T: Owned>(edit slots: [Slot<T>]) {
  proved require slots.size <= max_capacity
  claim is_permutation(slots, old slots) and is_sorted(slots)
  claim never panics except ["deep recursion"]

  quicksort(edit slots, 2 * slots.size.bit_width())
}

// `sort_slots` goes by the priority first, so the arrival takes its place for a while.
fn sort_by_arrival<T: Owned>(edit slots: [Slot<T>]) {
  proved require slots.size <= max_capacity
  claim is_permutation(slots, old slots) and is_by_arrival(slots)
  claim never panics except ["deep recursion"]

  swap_priority_and_arrival(edit slots)
  spec flipped = slots
  sort_slots(edit slots)
  proof permutation_map(slots, flipped, slot => slot.flipped())
  prove identical(flipped.map(slot => slot.flipped()), old slots)
  swap_priority_and_arrival(edit slots)
}

fn swap_priority_and_arrival<T: Owned>(edit slots: [Slot<T>]) {
  claim identical(slots, (old slots).map(slot => slot.flipped()))
  claim never panics

  for edit slot in slots { swap(edit slot.priority, edit slot.arrival) }
}

// After `splits` levels of bad pivots, a heapsort takes over.
fn quicksort<T: Owned>(edit slots: [Slot<T>], splits: Size) {
  // No order of the slots can make the recursion deep, or the sort quadratic.
  proved require splits <= 66
  decreases splits
  claim is_permutation(slots, old slots) and is_sorted(slots)
  claim never panics except ["deep recursion"]

  if slots.size <= short_range { return insertion_sort(edit slots) }
  if splits == 0 { return heapsort(edit slots) }
  middle = partition(edit slots)

  // allow(deep-input): `splits` starts at 66 or less.
  quicksort(edit slots[..middle], splits - 1)
  quicksort(edit slots[middle + 1..], splits - 1)
}

fn insertion_sort<T: Owned>(edit slots: [Slot<T>]) {
  claim is_permutation(slots, old slots) and is_sorted(slots)
  claim never panics
  proved require slots.size <= short_range

  for end in 0..slots.size {
    // The slots before `end` are in order.
    invariant is_permutation(slots, old slots) and is_sorted(slots[..end])

    var at = end
    while at > 0 and slots[at].outranks(slots[at - 1]) {
      invariant 0 <= at <= end
        and is_permutation(slots, old slots)
        and is_sorted_but_one(slots, end + 1, at)

      slots.swap(at - 1, at)
      at -= 1
    }
  }
}

// Moves the slots that outrank a pivot ahead of it, and returns where it ends up. It swaps every
// slot, since that's faster than a branch which can't be predicted.
fn partition<T: Owned>(edit slots: [Slot<T>]) -> Size {
  require slots.size > 0
  claim is_permutation(slots, old slots) and is_split(slots, result)
  claim never panics

  last = slots.size - 1
  slots.swap(pick_pivot(slots), last)
  pivot = slots[last].key()
  var ahead: Size = 0
  for at in 0..last {
    invariant is_permutation(slots, old slots) and ahead <= at
    invariant slots[last].key() == pivot
      and every i in 0..at { (rank(slots[i].key()) < rank(pivot)) == (i < ahead) }

    is_ahead = slots[at].key().outranks(pivot)
    slots.swap(ahead, at)
    ahead += Int(is_ahead)
  }

  slots.swap(ahead, last)
  ahead
}

fn pick_pivot<T: Owned>(slots: [Slot<T>]) -> Size {
  require slots.size > 0
  claim result < slots.size
  claim never panics

  if slots.size < long_range { return median(slots, 0, slots.size / 2, slots.size - 1) }
  step = slots.size / 9
  median(
    slots,
    median(slots, 0, step, 2 * step),
    median(slots, 3 * step, 4 * step, 5 * step),
    median(slots, 6 * step, 7 * step, 8 * step),
  )
}

inline fn median<T: Owned>(slots: [Slot<T>], a: Size, b: Size, c: Size) -> Size {
  require max(a, max(b, c)) < slots.size
  claim result < slots.size
  claim never panics

  (better, worse) = if slots[a].outranks(slots[b]) { (a, b) } else { (b, a) }
  if slots[c].outranks(slots[better]) {
    better
  } else if slots[c].outranks(slots[worse]) {
    c
  } else {
    worse
  }
}

fn heapsort<T: Owned>(edit slots: [Slot<T>]) {
  claim is_permutation(slots, old slots) and is_sorted(slots)
  claim never panics

  for start in reverse 0..slots.size / 2 {
    invariant is_permutation(slots, old slots) and has_worst_on_top(slots, start, slots.size)

    sift_down(edit slots, start, slots.size)
  }

  for end in reverse 0..slots.size {
    invariant has_worst_on_top(slots, 0, end) and is_final_from(slots, end)

    prove every at in 0..=end { rank(slots[at].key()) <= rank(slots[0].key()) } by {
      top_is_worst(slots, end + 1, at)
    }

    slots.swap(0, end)
    sift_down(edit slots, 0, end)
  }
}

// Sinks a slot in a binary heap of the first `end`, which has the worst on top.
fn sift_down<T: Owned>(edit slots: [Slot<T>], start: Size, end: Size) {
  require end <= slots.size
  claim is_permutation(slots, old slots)
  claim never panics
  proved require has_worst_on_top(slots, start + 1, end)
  claim has_worst_on_top(slots, start, end)
  claim if is_final_from(old slots, end) { is_final_from(slots, end) }

  var at: Int = start
  while 2 * at + 1 < end {
    decreases end - at
    invariant is_permutation(slots, old slots) and is_sifting(slots, start, at, end)

    left = 2 * at + 1
    child = left + Int(left + 1 < end and slots[left].outranks(slots[left + 1]))
    if not slots[at].outranks(slots[child]) { return }
    slots.swap(at, child)
    at = child
  }
}

inline fn Slot.outranks(self, other: Slot<T>) -> Bool { @key().outranks(other.key()) }
