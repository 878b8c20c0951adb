// A preview's candidates. They're a binary heap with the nearest on top, which is kept in the
// caller's places, since a preview may neither allocate nor write to the queue.

part of twoends

// The heap is in the first `size` places.
type Candidates { size: Size, side: Side }

fn Candidates.add<T>(edit self, edit places: [Upcoming<T>], found: Candidate?) {
  spec before = (old self).list(old places)
  proved require @size < places.size, @is_heap(candidates_in(places))
  claim @size == old @size + Int(found is not none) and @side == old @side
  claim @is_heap(candidates_in(places)) and show_the_same(old places, places)
  claim every other: Candidate {
    @list(places).count_of(other) == before.count_of(other) + Int(found == other)
  }

  claim never panics

  candidate = found else return
  var at = @size
  set_candidate(edit places, at, candidate)
  @size += 1
  prove @list(places) == before + [candidate]
  while at > 0 and @is_nearer(places, at, (at - 1) / 2) {
    decreases at
    invariant at < @size and @is_heap_but_one(candidates_in(places), rising: at, sinking: -1)

    // The swaps lose no candidate, and leave what the places show alone.
    invariant is_permutation(@list(places), before + [candidate])
      and show_the_same(old places, places)

    spec list = @list(places)
    swap_candidates(edit places, at, (at - 1) / 2)
    prove @list(places) == list.swapped(at, (at - 1) / 2)
    at = (at - 1) / 2
  }
}

// Takes out the nearest candidate, of at least one.
fn Candidates.pop<T>(edit self, edit places: [Upcoming<T>]) -> Candidate {
  spec before = (old self).list(old places)
  proved require @size > 0, @is_heap(candidates_in(places))
  claim @size == old @size - 1 and @side == old @side
  claim @is_heap(candidates_in(places)) and show_the_same(old places, places)
  claim before.has(result)
    and every other in before { distance(result.key, @side) <= distance(other.key, @side) }
  claim every other: Candidate {
    @list(places).count_of(other) + Int(other == result) == before.count_of(other)
  }

  claim never panics

  prove every index in 0..@size {
    distance(before[0].key, @side) <= distance(before[index].key, @side)
  } by {
    top_is_nearest(self, candidates_in(places), index)
  }

  top = places[0].candidate
  @size -= 1
  swap_candidates(edit places, 0, @size)
  spec rest = @list(places)
  prove rest + [top] == before.swapped(0, @size)
  var at: Size = 0
  while 2 * at + 1 < @size {
    decreases @size - at
    invariant @is_heap_but_one(candidates_in(places), rising: -1, sinking: at)
    invariant is_permutation(@list(places), rest) and show_the_same(old places, places)

    left = 2 * at + 1
    child = left + Int(left + 1 < @size and @is_nearer(places, left + 1, left))
    if not @is_nearer(places, child, at) { break }
    spec list = @list(places)
    swap_candidates(edit places, at, child)
    prove @list(places) == list.swapped(at, child)
    at = child
  }

  prove every other: Candidate {
    @list(places).count_of(other) + Int(other == top) == before.count_of(other)
  } by {
    permutation_count_of(rest + [top], before, other)
  }

  top
}

inline fn Candidates.is_nearer<T>(self, places: [Upcoming<T>], first: Size, second: Size) -> Bool {
  places[first].candidate.key.is_beyond(places[second].candidate.key, @side)
}

inline fn set_candidate<T>(edit places: [Upcoming<T>], index: Size, candidate: Candidate) {
  proved require index < places.size
  claim candidates_in(places) == candidates_in(old places).with_item_at(index, candidate)
  claim show_the_same(old places, places)
  claim never panics

  places[index].candidate = candidate
}

inline fn swap_candidates<T>(edit places: [Upcoming<T>], first: Size, second: Size) {
  proved require first < places.size, second < places.size
  claim candidates_in(places) == candidates_in(old places).swapped(first, second)
  claim show_the_same(old places, places)
  claim never panics

  (a, b) = (places[first].candidate, places[second].candidate)
  set_candidate(edit places, first, b)
  set_candidate(edit places, second, a)
}
