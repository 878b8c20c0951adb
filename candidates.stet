// A preview's candidates. They're a binary heap with the nearest on top, which is kept in the
// caller's places, since a preview may neither allocate nor write to the queue.

part of twoends

// The heap is in the first `size` places.
type Candidates { size: Size, side: Side }

fn Candidates.add<T>(edit self, edit places: [Upcoming<T>], found: Candidate?) {
  candidate = found else return
  var at = @size
  set_candidate(edit places, at, candidate)
  @size += 1
  while at > 0 and @is_nearer(places, at, (at - 1) / 2) {
    swap_candidates(edit places, at, (at - 1) / 2)
    at = (at - 1) / 2
  }
}

// Takes out the nearest candidate, of at least one.
fn Candidates.pop<T>(edit self, edit places: [Upcoming<T>]) -> Candidate {
  @size -= 1
  swap_candidates(edit places, 0, @size)
  var at = 0
  while 2 * at + 1 < @size {
    left = 2 * at + 1
    child = left + Int(left + 1 < @size and @is_nearer(places, left + 1, left))
    if not @is_nearer(places, child, at) { break }
    swap_candidates(edit places, at, child)
    at = child
  }

  places[@size].candidate
}

inline fn Candidates.is_nearer<T>(self, places: [Upcoming<T>], first: Size, second: Size) -> Bool {
  places[first].candidate.key.is_beyond(places[second].candidate.key, @side)
}

inline fn set_candidate<T>(edit places: [Upcoming<T>], index: Size, candidate: Candidate) {
  places[index].candidate = candidate
}

inline fn swap_candidates<T>(edit places: [Upcoming<T>], first: Size, second: Size) {
  (a, b) = (places[first].candidate, places[second].candidate)
  set_candidate(edit places, first, b)
  set_candidate(edit places, second, a)
}
