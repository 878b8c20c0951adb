// Changes or removes any number of items in one pass, and then rebuilds the heap once.

part of twoends

// What a sweep's rule says to do with an item.
pub type Verdict = keep | reprioritize(Int) | remove

// How many items a sweep removed, and how many it left with a different priority.
pub data Swept { removed: Size, changed: Size }

// Asks `rule` about each queued item once, in no promised order, and does what it says. That has
// the same outcome as `reprioritize` and `remove`, but takes O(n) time however many items change.
// `hand_back` is given each item that's removed, and the handle that it had.
pub fn Queue.sweep(
  edit self,
  rule: fn(Entry<T>) -> Verdict,
  hand_back: fn(Handle<T>, take Item<T>),
) -> Swept {
  spec items = (old self).listing()
  spec verdicts = items.map(queued => rule(queued.entry()))
  claim identical(@plain, (old @plain).after_verdicts(items, verdicts, 0))
  claim every index, queued in items {
    identical(@plain.get(queued.handle), verdicts[index].outcome(queued.item))
  }

  claim result.removed == old @size - @size
  claim result.removed == (old @plain).items.count(queued => rule(queued.entry()) is :remove)
  claim result.changed
    == (old @plain).items.count(queued => rule(queued.entry()).changes(queued.item.priority))

  proof sweep_can_start(self)
  proof nothing_is_swept_yet(self, verdicts)
  count = @size
  var changed: Size = 0
  @tree.append_runs(edit @slots)

  // This goes backward, so the key that fills a gap is one that has had its turn.
  for position in reverse 0..count {
    invariant @plain.follows(old @plain) and @slots.size == old @slots.size
    invariant @tree.count() == @size and @tree.heap_size == @size and position <= @size <= count
    invariant is_sweeping(@slots, @size, @homes, @plain)
    invariant every earlier in 0..position { keys_in(@slots)[earlier] == items[earlier].key() }
    invariant identical(@plain, (old @plain).after_verdicts(items, verdicts, position))
    invariant @plain.is_swept_from(items, verdicts, position)
    invariant count - @size == items[position..].count(queued => rule(queued.entry()) is :remove)
    invariant changed
      == items[position..].count(queued => rule(queued.entry()).changes(queued.item.priority))

    proof verdict_spares_the_rest(@plain, items, verdicts, position)
    proof key_has_its_item(@plain, layout(@slots), values(@slots), @size, position)
    key = @slots[position].key()
    prove identical(@plain.item_with(key), items[position])
    verdict = rule(entry_of(@slots, key))
    proof verdict_is_stored(@plain, layout(@slots), values(@slots), @size, position, verdict)
    @plain = proof_only(@plain.after_verdict(key.handle(), verdict))
    match verdict {
      :keep => {}
      :reprioritize(priority) => {
        set_key(edit @slots, position, Key { ..key, priority })
        changed += Int(priority != key.priority)
      }
      :remove => {
        @size -= 1
        hand_back(key.handle(), @tree.sweep_out(edit @slots, position, key))
      }
    }
  }

  proof heap_is_all(@tree, layout(@slots))
  if @size > 0 { @tree.reorder(edit @slots, 0) }
  Swept { removed: count - @size, changed }
}

// Takes an item out of a heap that's out of order, given its key and where that is.
inline fn Tree.sweep_out<T: Owned>(
  edit self,
  edit slots: [Slot<T>],
  position: Size,
  key: Key,
) -> Item<T> {
  spec table = heap_table(old slots, old @heap_size)
  proved require is_linked(slots, @heap_size),
    position < @heap_size,
    keys_in(slots)[position] == key
  proved require key.home < slots.size, values(slots)[key.home] is not none
  claim is_linked(slots, @heap_size) and heap_table(slots, @heap_size) == without_key(table, key)
  claim identical(values(slots), values(old slots).with_item_at(key.home, none))
  claim keys_in(slots)[@heap_size].home == key.home and every other in 0..slots.size {
    other == position or other == @heap_size or keys_in(slots)[other] == keys_in(old slots)[other]
  }

  @swap_remove(edit slots, position)
  spec shorter = layout(slots)
  item = move_out(edit slots, @heap_size, key)
  proof heap_is_the_same(shorter, Filled { end: @heap_size }, layout(slots), Filled {
    end: @heap_size,
  })

  item
}
