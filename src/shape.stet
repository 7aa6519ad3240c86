// The terms in which claims number an array's elements. A shape is a count for each axis, and an
// element's position is its place in the order of indexes, in which the last changes fastest.

pub spec fn product(counts: [Int]) -> Int {
  claim if every count in counts { count >= 0 } { result >= 0 }
  claim (result == 0) == counts.has(0)

  if counts.size == 0 { return 1 }
  last = counts.size - 1
  product(counts[..last]) * counts[last]
}

pub spec fn is_index(counts: [Int], index: [Int]) -> Bool {
  index.size == counts.size and every k in 0..counts.size { 0 <= index[k] < counts[k] }
}

pub spec fn position(counts: [Int], index: [Int]) -> Int {
  require index.size == counts.size

  if counts.size == 0 { return 0 }
  last = counts.size - 1
  position(counts[..last], index[..last]) * counts[last] + index[last]
}

pub spec fn index_at(counts: [Int], p: Int) -> [Int] {
  claim result.size == counts.size

  if counts.size == 0 { return [] }
  last = counts.size - 1
  count = max(counts[last], 1)
  index_at(counts[..last], p / count) + [p % count]
}

pub proof fn index_has_a_position(counts: [Int], index: [Int]) {
  require is_index(counts, index)
  claim 0 <= position(counts, index) < product(counts)
  claim index_at(counts, position(counts, index)) == index

  if counts.size > 0 {
    last = counts.size - 1
    row = position(counts[..last], index[..last])
    index_has_a_position(counts[..last], index[..last])
    index_splits(row, index[last], counts[last])
    mul_monotonic(row + 1, product(counts[..last]), counts[last])
  }
}

pub proof fn position_has_an_index(counts: [Int], p: Int) {
  require every count in counts { count >= 0 }, 0 <= p < product(counts)
  claim is_index(counts, index_at(counts, p))
  claim position(counts, index_at(counts, p)) == p

  if counts.size > 0 {
    last = counts.size - 1
    prove counts[last] >= 1
    prove 0 <= p / counts[last] < product(counts[..last])
    position_has_an_index(counts[..last], p / counts[last])
    prove index_at(counts, p)[..last] == index_at(counts[..last], p / counts[last])
  }
}

pub proof fn last_position(counts: [Int], index: [Int]) {
  require index.size == counts.size, every k in 0..counts.size { index[k] == counts[k] - 1 }
  claim position(counts, index) + 1 == product(counts)

  if counts.size > 0 {
    last_position(counts[..counts.size - 1], index[..counts.size - 1])
  }
}

// Carrying a one to axis k gives the next index.
pub proof fn next_position(counts: [Int], index: [Int], next: [Int], k: Int) {
  require index.size == counts.size, next.size == counts.size, 0 <= k < counts.size
  require every j in 0..k { next[j] == index[j] }, next[k] == index[k] + 1
  require every j in k + 1..counts.size { next[j] == 0 and index[j] == counts[j] - 1 }
  claim position(counts, next) == position(counts, index) + 1

  last = counts.size - 1
  if k == last {
    prove next[..last] == index[..last]
  } else {
    next_position(counts[..last], index[..last], next[..last], k)
  }
}

pub proof fn product_join(a: [Int], b: [Int]) { claim product(a + b) == product(a) * product(b) }

pub proof fn product_from(counts: [Int], k: Int) {
  require 0 <= k < counts.size
  claim product(counts[k..]) == counts[k] * product(counts[k + 1..])

  product_join([counts[k]], counts[k + 1..])
  prove counts[k..] == [counts[k]] + counts[k + 1..]
}
