// What the scripts share. It has no `main`, so it isn't run as one.
import twoends { Item }

// A value that can't be copied.
pub unique type Job { pub number: Int }

// A priority, and the item's number, which is both its value and its arrival.
pub type Rank = (Int, Int)

pub fn check(is_true: Bool, problem: Str) {
  if not is_true { panic("{problem}") }
}

pub fn matches(item: Item<u32>?, rank: Rank) -> Bool {
  item == Item { priority: rank.0, value: u32(rank.1) }
}
