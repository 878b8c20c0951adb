// Real drains seldom run out of splits, which is when the heapsort takes over.
test "slots are sorted, however few splits the quicksort may make" {
  (splits, step) = (each(0, 2, 20), each(0, 1, -1, 7919))
  for size in [0, 1, 2, 9, 10, 33, 127, 128, 500] {
    var slots = empty_slots<Int>(size)
    for number in 0..size {
      key = Key { priority: number * step % 501, arrival: number, home: u32(number) }
      put_key(edit slots, number, key)
    }

    in_order = slots.map(slot => (slot.priority, slot.arrival)).sorted()
    quicksort(edit slots, splits)
    expect slots.map(slot => (slot.priority, slot.arrival)) == in_order
  }
}
