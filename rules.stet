// A plain queue, which is just a sorted list. Each call on a Queue is proved to do what this does.
// None of it is compiled.

part of twoends

pub spec data Queued<T: Owned> { handle: Handle<T>, item: Item<T> }

pub spec fn Queued.outranks(self, other: Queued<T>) -> Bool {
  @item.priority < other.item.priority
    or (@item.priority == other.item.priority and @handle.arrival < other.handle.arrival)
}

// The items are in order from best to worst. A newcomer's handle is made of the next arrival and
// the first vacant home.
pub spec data PlainQueue<T: Owned> { items: List<Queued<T>>, vacant: List<u32>, next_arrival: Int }

// Whether the items are in order, and no arrival or home is used twice.
pub spec fn PlainQueue.is_valid(self) -> Bool {
  opaque

  claim if result { @next_arrival >= 0 }

  @next_arrival >= 0
    and (every i in 0..@items.size { 0 <= @items[i].handle.arrival < @next_arrival })
    and (every j in 0..@items.size {
      every i in 0..j {
        @items[i].outranks(@items[j])
          and @items[i].handle.arrival != @items[j].handle.arrival
          and @items[i].handle.home != @items[j].handle.home
      }
    })
    and (every j in 0..@vacant.size {
      every i in 0..j { @vacant[i] != @vacant[j] }
    })
    and every i in 0..@items.size {
      every j in 0..@vacant.size { @items[i].handle.home != @vacant[j] }
    }
}

pub spec fn empty_queue<T: Owned>(capacity: Int, next_arrival: Int) -> PlainQueue<T> {
  PlainQueue {
    items: [],
    vacant: range_list(0, capacity).map(home => u32.of(home) else 0),
    next_arrival,
  }
}

pub spec fn PlainQueue.index_of(self, handle: Handle<T>) -> Int? {
  @items.find_where(queued => queued.handle == handle)
}

pub spec fn PlainQueue.get(self, handle: Handle<T>) -> Item<T>? {
  @items[try @index_of(handle)].item
}

// Takes an item out, and frees its home.
pub spec fn PlainQueue.without(self, index: Int) -> PlainQueue<T> {
  opaque

  require 0 <= index < @items.size

  PlainQueue { ..self, items: @items.without(index), vacant: [@items[index].handle.home] + @vacant }
}

// Puts an item ahead of the first one that it outranks, and uses up a home.
pub spec fn PlainQueue.including(self, queued: Queued<T>) -> PlainQueue<T> {
  opaque

  index = @place_for(queued)
  PlainQueue {
    ..self,
    items: @items[..index] + [queued] + @items[index..],
    vacant: @vacant[min(1, @vacant.size)..],
  }
}

pub spec fn PlainQueue.place_for(self, queued: Queued<T>) -> Int {
  @items.find_where(other => queued.outranks(other)) else @items.size
}

// A real queue panics before its arrivals run out, so the clamp never changes one.
pub spec fn PlainQueue.next_handle(self) -> Handle<T> {
  Handle { arrival: @next_arrival.clamp(0, Int.max_value()), home: @vacant.first() else 0 }
}

pub spec fn PlainQueue.admitting(self, item: Item<T>) -> PlainQueue<T> {
  (PlainQueue { ..self, next_arrival: @next_arrival + 1 }).including(Queued {
    handle: @next_handle(),
    item,
  })
}

// What becomes of a newcomer, and the queue that this leaves.
pub spec data Offer<T: Owned> { admission: Admission<T>, queue: PlainQueue<T> }

pub spec fn PlainQueue.offer(self, item: Item<T>) -> Offer<T> {
  opaque

  if not @vacant.is_empty() {
    Offer { admission: :added(@next_handle()), queue: @admitting(item) }
  } else if @items.last() is some(worst) and item.priority < worst.item.priority {
    rest = @without(@items.size - 1)
    Offer { admission: :replaced(rest.next_handle(), worst.item), queue: rest.admitting(item) }
  } else {
    Offer { admission: :refused(item), queue: self }
  }
}

// The queue once the first `count` items of a batch have been offered, one at a time.
pub spec fn PlainQueue.after_offers(self, batch: [Item<T>], count: Int) -> PlainQueue<T> {
  if 0 < count <= batch.size {
    @after_offers(batch, count - 1).offer(batch[count - 1]).queue
  } else {
    self
  }
}

pub spec fn PlainQueue.reprioritized(self, index: Int, priority: Int) -> PlainQueue<T> {
  require 0 <= index < @items.size

  Queued { handle, item } = @items[index]
  @without(index).including(Queued { handle, item: Item { ..item, priority } })
}

// The same items with more room. The extra homes are used after those that were already vacant.
pub spec fn PlainQueue.moved(self, capacity: Int, next_arrival: Int) -> PlainQueue<T> {
  extra = range_list(@items.size + @vacant.size, capacity).map(home => u32.of(home) else 0)
  PlainQueue { items: @items, vacant: @vacant + extra, next_arrival }
}

// Whether an earlier queue on some slots may have given out the handle of an item that's here.
pub spec fn PlainQueue.clashes_with(self, slots: [Slot<T>]) -> Bool {
  any slot in slots {
    any queued in @items { queued.handle.arrival < slot.arrival }
  }
}

// Whether the items are the first of another queue's, in the same order, and in the same order of
// arrival. Their handles may differ.
pub spec fn PlainQueue.keeps_the_best_of(self, before: PlainQueue<T>) -> Bool {
  @items.size <= before.items.size and every i in 0..@items.size {
    identical(@items[i].item, before.items[i].item) and every j in 0..@items.size {
      (@items[i].handle.arrival < @items[j].handle.arrival)
        == (before.items[i].handle.arrival < before.items[j].handle.arrival)
    }
  }
}

// The queue after the single call, if any, that a verdict stands for.
pub spec fn PlainQueue.after_verdict(self, handle: Handle<T>, verdict: Verdict) -> PlainQueue<T> {
  index = @index_of(handle) else return self
  match verdict {
    :keep => self
    :reprioritize(priority) => @reprioritized(index, priority)
    :remove => @without(index)
  }
}

// The queue once the items from `first` on have had their verdicts, one at a time from the last.
pub spec fn PlainQueue.after_verdicts(
  self,
  items: [Queued<T>],
  verdicts: [Verdict],
  first: Int,
) -> PlainQueue<T> {
  decreases max(items.size - first, 0)

  if 0 <= first < min(items.size, verdicts.size) {
    @after_verdicts(items, verdicts, first + 1).after_verdict(items[first].handle, verdicts[first])
  } else {
    self
  }
}

// What a verdict leaves of an item.
pub spec fn Verdict.outcome<T: Owned>(self, item: Item<T>) -> Item<T>? {
  match self {
    :keep => item
    :reprioritize(priority) => Item { ..item, priority }
    :remove => none
  }
}

pub spec fn Verdict.changes(self, priority: Int) -> Bool {
  self is :reprioritize(other) and other != priority
}

// What a rule is shown of an item.
pub spec fn Queued.entry(self) -> Entry<T> {
  Entry { handle: @handle, priority: @item.priority, value: @item.value }
}

// Whether one handle now gets `item`, and every other gets just what it did before.
pub spec fn PlainQueue.differs_from(
  self,
  before: PlainQueue<T>,
  handle: Handle<T>,
  item: Item<T>?,
) -> Bool {
  every other: Handle<T> {
    identical(@get(other), if other == handle { item } else { before.get(other) })
  }
}

// Whether a handle's turn to be given out has passed.
pub spec fn PlainQueue.has_issued(self, handle: Handle<T>) -> Bool {
  handle.arrival < @next_arrival
}

// Whether each handle from before still has the same value or none, so that none has come back.
pub spec fn PlainQueue.follows(self, before: PlainQueue<T>) -> Bool {
  opaque

  @next_arrival >= before.next_arrival and every handle: Handle<T> {
    if before.has_issued(handle) and @get(handle) is some(item) {
      identical(before.get(handle)?.value, some(item.value))
    }
  }
}

// Whether an entry is a look at an item, or both are none.
pub spec fn shows<T: Owned>(entry: Entry<T>?, queued: Queued<T>?) -> Bool {
  if entry is some(seen) and queued is some(Queued { handle, item }) {
    seen.handle == handle and seen.priority == item.priority and identical(seen.value, item.value)
  } else {
    entry is none and queued is none
  }
}

pub spec fn Slot.holds(self, item: Item<T>) -> Bool {
  @priority == item.priority and identical(@content, some(item.value))
}
