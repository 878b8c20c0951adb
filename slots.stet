// The slots of the array that a caller supplies.

part of twoends

// Room for one item. It takes 23 bytes, and those of a `T?`, so with an Int it's just 32.
//
// In a queue, a slot does two unrelated jobs. It's a position in the heap, and it's the home of
// some item's value, which stays put while that item's key moves about. In a slot that a caller can
// see, the priority and the value are those of one item, and the arrival is a mark (marks.stet).
pub type Slot<T: Owned> {
  // The key at this position. These aren't a Key, whose padding would make a slot larger.
  pub readonly priority: Int,
  arrival: Int,
  home: u32,
  // The item whose home this is, and where its key is.
  hint_low: u16,
  hint_high: u8,
  content: T?,
}

// A slot that no queue has used. Putting it in place of a used one gives up that slot's guard
// against old handles.
pub fn Slot.empty() -> Slot<T> {
  Slot { priority: 0, arrival: 0, home: 0, hint_low: 0, hint_high: 0, content: none }
}

// The value of the item that a drain, `into_slots` or a shrink left here.
pub fn Slot.value(self) -> read T {
  require not @is_empty()
  claim identical(@content, some(result))

  @content else never
}

// Moves the item out of a slot, or returns none if it's empty.
pub fn Slot.take_item(edit self) -> Item<T>? {
  claim if result is some(item) { (old self).holds(item) } else { (old self).is_empty() }
  claim @is_empty()

  Item { priority: @priority, value: try @content.take() }
}

pub fn Slot.is_empty(self) -> Bool { @content is none }

// Allocates an array for `Queue.new`, a move or a shrink.
pub fn empty_slots<T: Owned>(count: Size) -> List<Slot<T>> {
  claim result.size == count and every slot in result { slot.is_empty() and slot.arrival == 0 }

  List.filled_by(count, _ => Slot<T>.empty())
}

inline fn drop_values<T: Owned>(edit slots: [Slot<T>]) {
  for edit slot in slots { slot.content = none }
}
