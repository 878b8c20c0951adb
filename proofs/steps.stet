// Why each call keeps to its limit on steps. A step is roughly one pass of a loop.

part of twoends

proof fn bits_grow(a: Int, b: Int) {
  about bits(a), bits(b)

  decreases max(b, 0)

  claim if a <= b { bits(a) <= bits(b) }
  claim if 2 * a <= b and b > 0 { bits(a) < bits(b) }

  unfold bits(a)
  unfold bits(b)
  if b > 0 {
    bits_grow(a / 2, b / 2)
    bits_grow(a, b / 2)
  }
}

proof fn bits_is_bit_width(number: Size) {
  decreases number
  claim bits(number) == number.bit_width()

  unfold bits(number)
  if number > 0 { bits_is_bit_width(number / 2) }
}

// Settling a family takes steps in proportion to this, which grows with its height.
spec fn weight(family: Int, size: Int) -> Int { max(bits(size) - bits(family), 0) + 3 }

spec fn weight_before(end: Int, size: Int) -> Int {
  decreases max(end, 0)

  if end <= 0 { 0 } else { weight_before(end - 1, size) + weight(end - 1, size) }
}

spec fn weight_of(start: Int, end: Int, size: Int) -> Int {
  weight_before(end, size) - weight_before(start, size)
}

proof fn first_is_heaviest(start: Int, end: Int, size: Int) {
  require 0 <= start <= end
  decreases end
  claim 0 <= weight_of(start, end, size) <= (end - start) * weight(start, size)

  if start < end { first_is_heaviest(start, end - 1, size) }
}

// Half of the families are as light as the last, a quarter weigh one more, and so on.
proof fn most_families_are_light(start: Int, end: Int, size: Int) {
  require 0 <= start <= end <= size
  decreases end
  claim weight_of(start, end, size) <= (end - start) * (weight(end, size) + 2)

  if start < end {
    half = max(start, end / 2)
    prove bits(end) == bits(end / 2) + 1 by { unfold bits(end) }
    first_is_heaviest(half, end, size)
    prove weight_of(half, end, size) <= (end - half) * (weight(end, size) + 1)
    if start < half {
      most_families_are_light(start, half, size)
      prove weight(half, size) == weight(end, size) + 1
    }
  }
}

proof fn new_families_are_light(start: Int, size: Int) {
  spec end = (size - 1) / 8 + 1

  require 0 <= start < size

  claim weight_of(start / 8, end, size) <= size - start + 16

  most_families_are_light(start / 8, end, size)
  prove bits(size) <= bits(size / 8) + 3 by { unfold bits(size) 3 }
  prove weight(end, size) <= 6
  prove weight_of(start / 8, end, size) <= (end - start / 8) * 8
}

proof fn children_weigh_double(start: Int, end: Int, size: Int) {
  require 0 <= start <= end
  decreases end
  claim 2 * weight_of(start, end, size) <= weight_of(4 * start + 1, 4 * end + 1, size)

  if start < end {
    children_weigh_double(start, end - 1, size)
    prove bits(4 * end) <= bits(end / 2) + 3 by { unfold bits(4 * end) 3 }
    prove weight(end - 1, size) <= 2 * weight(4 * end, size)
    unfold weight_before(4 * end + 1, size) 4
  }
}

// Apart from its first and last families, each level of a rebuild weighs half as much as the one
// before.
proof fn next_level_is_lighter(first: Int, last: Int, size: Int) {
  spec start = (first - 1) / 4
  spec final = min((last - 1) / 4, first - 1)

  require 0 <= first <= last

  claim weight_of(first, last + 1, size) >= 0
  claim first == 0
    or 2 * weight_of(start, final + 1, size)
      <= weight_of(first, last + 1, size) + 4 * (bits(size) + 3)

  first_is_heaviest(first, last + 1, size)
  if first > 0 and start < final {
    children_weigh_double(start + 1, final, size)
    first_is_heaviest(first, 4 * start + 5, size)
    first_is_heaviest(4 * final + 1, last + 1, size)
  }
}

spec fn rebuild_steps(new_keys: Int, size: Int) -> Int {
  288 * new_keys + 600 * (bits(size) + 3) * (bits(size) + 3)
}

// What one key costs to take out of a heap, or to put in.
spec fn key_steps(size: Int) -> Int { 18 * bits(size) + 72 }

// The limit on a load covers a rebuild, and it also covers adding a few items one at a time.
proof fn loading_is_quick(fitting: Int, extra: Int, capacity: Int) {
  spec each_add = 2 * change_steps(capacity) + 1
  spec limit = load_steps(fitting, extra, capacity)

  require fitting >= 0, extra >= 0

  claim fitting + rebuild_steps(fitting + 126, capacity) + change_steps(capacity) + extra * each_add
    <= limit
  claim if fitting <= 126 + 4 * bits(capacity) { (fitting + extra) * each_add <= limit }
}
