// Changes or removes any number of items in one pass, and then rebuilds the heap once.

part of twoends

// What a sweep's rule says to do with an item.
pub type Verdict = keep | reprioritize(Int) | remove

// How many items a sweep removed, and how many it left with a different priority.
pub data Swept { removed: Size, changed: Size }

// Asks `rule` about each queued item once, in no promised order, and does what it says. That has
// the same outcome as `reprioritize` and `remove`, but takes O(n) time however many items change.
// `hand_back` is given each item that's removed, and the handle that it had.
pub fn Queue.sweep(
  edit self,
  rule: fn(Entry<T>) -> Verdict,
  hand_back: fn(Handle<T>, take Item<T>),
) -> Swept {
  spec items = (old self).listing()
  spec verdicts = items.map(queued => rule(queued.entry()))
  claim identical(@plain, (old @plain).after_verdicts(items, verdicts, 0))
  claim every index, queued in items {
    identical(@plain.get(queued.handle), verdicts[index].outcome(queued.item))
  }

  claim result.removed == old @size - @size
  claim result.removed == (old @plain).items.count(queued => rule(queued.entry()) is :remove)
  claim result.changed
    == (old @plain).items.count(queued => rule(queued.entry()).changes(queued.item.priority))

  proof {
    queue_is_sound(self)
    listing_has_each_item_once(self)
  }

  proof sweep_can_start(self, verdicts)
  prove every number in 0..@size {
    items[number].key() == @tree.nth_key(layout(@slots), number)
  } by {
    nth_item_is_stored(self, number)
  }

  count = @size
  var changed: Size = 0
  @tree.append_runs(edit @slots)

  // This goes backward, so the key that fills a gap is one that has had its turn.
  for position in reverse 0..count {
    invariant @plain.follows(old @plain) and @slots.size == old @slots.size
    invariant is_linked(@slots, @size)
      and @plain.is_stored(heap_table(@slots, @size), values(@slots))
    invariant lists_vacant(keys_in(@slots), @size, @homes.used, @plain.vacant)
    invariant @tree.count() == @size and @tree.heap_size == @size and position <= @size <= count
    invariant every earlier in 0..position { keys_in(@slots)[earlier] == items[earlier].key() }
    invariant identical(@plain, (old @plain).after_verdicts(items, verdicts, position))
    invariant @plain.is_swept_from(items, verdicts, position)
    invariant count - @size == items[position..].count(queued => rule(queued.entry()) is :remove)
    invariant changed
      == items[position..].count(queued => rule(queued.entry()).changes(queued.item.priority))

    key = @slots[position].key()
    spec (table, contents) = (heap_table(@slots, @size), values(@slots))
    proof key_is_listed(keys_in(@slots), Filled { end: @size }, @slots.size, position)
    proof listed_key_has_an_item(@plain, table, contents, key)
    proof verdict_spares_the_rest(@plain, items, verdicts, position)
    spec index = @plain.index_of(key.handle()) else never
    prove identical(@plain.items[index], items[position])
    match rule(entry_of(@slots, key)) {
      :keep => {}
      :reprioritize(priority) => {
        proof item_changes_rank(@plain, table, contents, index, priority)
        proof new_priority_spares_the_rest(@plain, index, priority)
        proof key_changes_in_place(layout(@slots), @size, position, priority)
        @plain = proof_only(@plain.reprioritized(index, priority))
        set_key(edit @slots, position, Key { ..key, priority })
        changed += Int(priority != key.priority)
      }
      :remove => {
        proof item_leaves(@plain, table, contents, index)
        proof removal_spares_the_rest(@plain, index)
        @plain = proof_only(@plain.without(index))
        @tree.swap_remove(edit @slots, position)
        @size -= 1
        spec shorter = layout(@slots)
        hand_back(key.handle(), move_out(edit @slots, @size, key))
        proof heap_is_the_same(shorter, Filled { end: @size }, layout(@slots), Filled {
          end: @size,
        })
      }
    }
  }

  proof heap_is_all(@tree, layout(@slots))
  if @size > 0 { @tree.reorder(edit @slots, 0) }
  Swept { removed: count - @size, changed }
}
