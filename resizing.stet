// Puts a running queue on another array, by a move or a shrink.

part of twoends

// What became of a move. Either way, one array comes back.
pub type Move<T: Owned> =
  | moved(List<Slot<T>>)    // The queue's old array, with every slot empty.
  | refused(List<Slot<T>>)  // The array that was offered, as it was.

// Moves the queue onto another array, in O(slots.size) time, and drops whatever that held. Each
// item keeps its priority, its value, its arrival and its handle.
//
// It's refused if the array has fewer slots than the queue's own, or more than `max_capacity`. It's
// also refused if an earlier queue on these slots may have given out a queued item's handle, which
// can't happen with a new array or an empty queue.
pub fn Queue.move_to(edit self, take slots: List<Slot<T>>) -> Move<T> {
  spec offered = old slots
  claim (result is :moved(_))
    == (old @capacity() <= offered.size <= max_capacity and not (old @plain).clashes_with(offered))
  claim if result is :refused(returned) {
    identical(self, old self) and identical(returned, offered)
  }

  claim identical(@plain.items, (old @plain).items) and @size == old @size
  claim if result is :moved(returned) {
    @capacity() == offered.size and returned.size == old @capacity() and every slot in returned {
      slot.is_empty() and slot.arrival == (old @plain).next_arrival
    }
  }

  // Arrivals carry on from this queue or the array's last one, whichever had got further.
  claim if result is :moved(_) {
    every slot in offered { slot.arrival <= @plain.next_arrival }
  }

  claim @plain.next_arrival == (old @plain).next_arrival
    or offered.any(slot => slot.arrival == @plain.next_arrival)
  claim never panics

  if not (@capacity() <= slots.size <= max_capacity) { return :refused(slots) }
  first_safe = first_safe_arrival(edit slots, drops_values: false)
  if @has_arrival_before(first_safe) { return :refused(slots) }

  // Every key, hint and value keeps its index. Past `used` there's only what a drain left behind.
  drop_values(edit slots)
  for index in 0..@homes.used { swap(edit @slots[index], edit slots[index]) }
  proof items_move(old self, slots, max(@homes.next_arrival, first_safe))
  var old_slots = @homes.change_array(edit @slots, slots, first_safe)
  @plain = proof_only(@plain.moved(@slots.size, @homes.next_arrival))
  drop_values(edit old_slots)
  :moved(old_slots)
}

// Puts the queue on a smaller array, and drops whatever that held. The best items stay, in their
// order of arrival. They get new handles, and no earlier handle finds anything again. Returns the
// old array, which holds the items that didn't fit, from best to worst. Its other slots are empty.
pub fn Queue.shrink_to(edit self, take slots: List<Slot<T>>) -> List<Slot<T>> {
  spec before = old @plain
  spec offered = old slots
  require slots.size <= max_capacity
  claim @capacity() == offered.size and @size == min(old @size, offered.size)
  claim @plain.keeps_the_best_of(before)
  claim result.size == old @capacity() and every index, slot in result {
    if @size <= index < old @size { slot.holds(before.items[index].item) } else { slot.is_empty() }
  }

  // No earlier handle finds anything, whether it's this queue's or from the array's last one.
  claim every queued in @plain.items {
    not before.has_issued(queued.handle)
      and every slot in offered { slot.arrival <= queued.handle.arrival }
  }

  claim every slot in offered { slot.arrival <= @plain.next_arrival }
  claim every slot in result { slot.arrival == before.next_arrival }
  claim never panics except [arrivals_ran_out, "deep recursion"]

  count = @sort_and_empty()
  drop_values(edit @slots[count..])

  // The marks will overwrite the arrivals, so first put the items that stay in that order.
  kept = min(count, slots.size)
  spec ranked = @slots[..kept]
  sort_by_arrival(edit @slots[..kept])
  spec arrived = @slots[..kept]
  prove every i in 0..kept { slot_of(arrived, before.items[i]) >= 0 } by {
    prove ranked[i].matches(before.items[i])
    prove arrived.count_of(ranked[i]) > 0
  }

  first_safe = first_safe_arrival(edit slots, drops_values: true)
  var old_slots = @homes.change_array(edit @slots, slots, first_safe)
  @plain = proof_only(empty_queue<T>(@slots.size, @homes.next_arrival))
  spec first = @plain.next_arrival
  @admit_all(edit old_slots[..kept])
  proof shrunk_queue_matches(before, arrived, @plain, first)
  old_slots
}

// Fills an empty queue with the items that it takes from some slots, in turn.
fn Queue.admit_all(edit self, edit slots: [Slot<T>]) {
  spec first = old @plain.next_arrival
  proved require @size == 0, slots.size <= @capacity(), every slot in slots { not slot.is_empty() }
  claim @plain.has_admitted(old slots, slots.size, first)
    and every slot in slots { slot.is_empty() }
  claim never panics except [arrivals_ran_out]

  for index in 0..slots.size {
    invariant @plain.follows(old @plain) and @capacity() == old @capacity()
    invariant @plain.has_admitted(old slots, index, first)
    invariant every other in 0..slots.size {
      if other < index {
        slots[other].is_empty()
      } else {
        identical(slots[other], (old slots)[other])
      }
    }

    item = slots[index].take_item() else panic("each slot holds an item")
    proof another_is_admitted(@plain, old slots, index, first, item)
    _ = @admit(item.priority, item.value)
  }
}
