// Why the nearest of a preview's candidates is always on top.

part of twoends

spec fn candidates_in<T>(places: [Upcoming<T>]) -> List<Candidate> {
  opaque

  claim result.size == places.size

  places.map(place => place.candidate)
}

proof fn place_has_its_candidate<T>(places: [Upcoming<T>], index: Int) {
  about candidates_in(places), places[index]

  require 0 <= index < places.size

  claim candidates_in(places)[index] == places[index].candidate
}

// Whether the places show just what they did.
spec fn show_the_same<T>(before: [Upcoming<T>], after: [Upcoming<T>]) -> Bool {
  after.size == before.size and every index in 0..before.size {
    after[index].handle == before[index].handle and after[index].priority == before[index].priority
  }
}

spec fn Candidates.list<T>(self, places: [Upcoming<T>]) -> [Candidate] {
  candidates_in(places)[..min(@size, places.size)]
}

spec fn Candidates.is_heap(self, all: [Candidate]) -> Bool { @is_heap_but_one(all, -1, -1) }

// Whether the candidates are a binary heap, apart from one that may belong higher or lower. -1
// stands for none.
spec fn Candidates.is_heap_but_one(self, all: [Candidate], rising: Int, sinking: Int) -> Bool {
  @size <= all.size and every upper in 0..@size {
    every lower in 0..@size {
      if (is_child(lower, upper) and lower != rising and upper != sinking)
          or (is_child(max(rising, sinking), upper) and is_child(lower, max(rising, sinking))) {
        distance(all[upper].key, @side) <= distance(all[lower].key, @side)
      }
    }
  }
}

proof fn top_is_nearest(candidates: Candidates, all: [Candidate], at: Int) {
  require candidates.is_heap(all), 0 <= at < candidates.size
  decreases at
  claim distance(all[0].key, candidates.side) <= distance(all[at].key, candidates.side)

  if at > 0 { top_is_nearest(candidates, all, (at - 1) / 2) }
}
