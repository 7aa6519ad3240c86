// The terms in which claims number an array's elements. A shape is a count for each axis, and an
// element's position is its place in the order of indexes, in which the last changes fastest.

pub spec fn product(counts: [Int]) -> Int {
  claim if every count in counts { count >= 0 } { result >= 0 }
  claim (result == 0) == counts.has(0)

  if counts.size == 0 { return 1 }
  last = counts.size - 1
  product(counts[..last]) * counts[last]
}

// The number of elements, with each empty axis counted as 1.
pub spec fn bulk(counts: [Int]) -> Int {
  claim result >= 1
  claim if every count in counts { count >= 0 } { product(counts) <= result }

  if counts.size == 0 { return 1 }
  last = counts.size - 1
  bulk(counts[..last]) * max(counts[last], 1)
}

pub spec fn is_index(counts: [Int], index: [Int]) -> Bool {
  index.size == counts.size and every k in 0..counts.size { 0 <= index[k] < counts[k] }
}

pub spec fn position(counts: [Int], index: [Int]) -> Int {
  require index.size == counts.size

  if counts.size == 0 { return 0 }
  last = counts.size - 1
  position(counts[..last], index[..last]) * counts[last] + index[last]
}

pub spec fn index_at(counts: [Int], p: Int) -> [Int] {
  claim result.size == counts.size

  if counts.size == 0 { return [] }
  last = counts.size - 1
  count = max(counts[last], 1)
  index_at(counts[..last], p / count) + [p % count]
}

pub spec fn broadcasts(small: [Int], large: [Int]) -> Bool {
  small.size == large.size and every k in 0..small.size { small[k] == 1 or small[k] == large[k] }
}

// The index of the element that a broadcast repeats at this one.
pub spec fn index_in(small: [Int], index: [Int]) -> [Int] {
  claim result.size == index.size
  claim every k in 0..index.size {
    result[k] == if small.get(k) == 1 { 0 } else { index[k] }
  }

  range_list(0, index.size).map(k => if small.get(k) == 1 { 0 } else { index[k] })
}

// The same for positions.
pub spec fn position_in(small: [Int], large: [Int], p: Int) -> Int {
  opaque

  require small.size == large.size

  position(small, index_in(small, index_at(large, p)))
}

// For each of a large shape's elements, the position of the small one's that's broadcast to it.
pub spec fn positions_in(small: [Int], large: [Int]) -> [Int] {
  opaque

  require small.size == large.size
  claim result.size == max(product(large), 0)
  claim every p in 0..result.size { result[p] == position_in(small, large, p) }

  range_list(0, product(large)).map(p => position_in(small, large, p))
}

// A shape or an index, without the listed axes.
pub spec fn without_axes(items: [Int], axes: [u8]) -> [Int] {
  claim result.size <= items.size

  if items.size == 0 { return [] }
  last = items.size - 1
  without_axes(items[..last], axes) + if lists(axes, last) { [] } else { [items[last]] }
}

pub spec fn lists(axes: [u8], k: Int) -> Bool {
  any axis in axes { axis == k }
}

// For each element of a shape, the position of its index once the axes have been taken away.
pub spec fn positions_without(counts: [Int], axes: [u8]) -> [Int] {
  opaque

  claim result.size == max(product(counts), 0)
  claim every p in 0..result.size {
    result[p] == position_without(counts, axes, index_at(counts, p))
  }

  range_list(0, product(counts)).map(p => position_without(counts, axes, index_at(counts, p)))
}

spec fn position_without(counts: [Int], axes: [u8], index: [Int]) -> Int {
  require index.size == counts.size

  proof same_axes_are_kept(counts, index, axes)

  position(without_axes(counts, axes), without_axes(index, axes))
}

// Whether a shape has each of the axes, none is listed twice, and they leave the shape `kept`.
pub spec fn reduces_to(counts: [Int], axes: [u8], kept: [Int]) -> Bool {
  (every axis in axes { axis < counts.size })
    and axes.all_distinct(axis => axis)
    and without_axes(counts, axes) == kept
}

// The values that belong to an owner, given the owner of each.
pub spec fn group(values: [Int], owners: [Int], owner: Int) -> [Int] {
  require owners.size == values.size

  if values.size == 0 { return [] }
  last = values.size - 1
  group(values[..last], owners[..last], owner)
    + if owners[last] == owner { [values[last]] } else { [] }
}

// How many of the first owners have any values.
pub spec fn count_groups(values: [Int], owners: [Int], owner_count: Int) -> Int {
  opaque

  require owners.size == values.size

  range_list(0, owner_count).count(owner => group(values, owners, owner).size != 0)
}

// How many times a broadcast repeats each element.
pub spec fn repeats(small: [Int], large: [Int]) -> Int {
  require small.size == large.size

  if small.size == 0 { return 1 }
  last = small.size - 1
  repeats(small[..last], large[..last]) * if small[last] == 1 { large[last] } else { 1 }
}

// The owners, with -1 for each element at which the mask has a hole, so that it's in no group.
pub spec fn without_holes(owners: [Int], masks: [Int], hole: Int?) -> [Int] {
  opaque

  claim result.size == owners.size
  claim every q in 0..owners.size {
    result[q] == if masks.get(q) == hole { -1 } else { owners[q] }
  }

  range_list(0, owners.size).map(q => if masks.get(q) == hole { -1 } else { owners[q] })
}

pub proof fn index_has_a_position(counts: [Int], index: [Int]) {
  require is_index(counts, index)
  claim 0 <= position(counts, index) < product(counts)
  claim index_at(counts, position(counts, index)) == index

  if counts.size > 0 {
    last = counts.size - 1
    index_has_a_position(counts[..last], index[..last])
  }
}

pub proof fn position_has_an_index(counts: [Int], p: Int) {
  require every count in counts { count >= 0 }, 0 <= p < product(counts)
  claim is_index(counts, index_at(counts, p))
  claim position(counts, index_at(counts, p)) == p

  if counts.size > 0 {
    last = counts.size - 1
    position_has_an_index(counts[..last], p / counts[last])
  }
}

pub proof fn last_position(counts: [Int], index: [Int]) {
  require index.size == counts.size, every k in 0..counts.size { index[k] == counts[k] - 1 }
  claim position(counts, index) + 1 == product(counts)

  if counts.size > 0 {
    last_position(counts[..counts.size - 1], index[..counts.size - 1])
  }
}

// Carrying a one to axis k gives the next index.
pub proof fn next_position(counts: [Int], index: [Int], next: [Int], k: Int) {
  require index.size == counts.size, next.size == counts.size, 0 <= k < counts.size
  require every j in 0..k { next[j] == index[j] }, next[k] == index[k] + 1
  require every j in k + 1..counts.size { next[j] == 0 and index[j] == counts[j] - 1 }
  claim position(counts, next) == position(counts, index) + 1

  last = counts.size - 1
  if k == last {} else {
    next_position(counts[..last], index[..last], next[..last], k)
  }
}

pub proof fn product_join(a: [Int], b: [Int]) { claim product(a + b) == product(a) * product(b) }

pub proof fn product_from(counts: [Int], k: Int) {
  require 0 <= k < counts.size
  claim product(counts[k..]) == counts[k] * product(counts[k + 1..])
}

pub proof fn bulk_without(counts: [Int], k: Int) {
  require 0 <= k < counts.size
  claim bulk(counts) == bulk(counts.without(k)) * max(counts[k], 1)
  claim bulk(counts.without(k) + [1]) == bulk(counts.without(k))

  last = counts.size - 1
  if k == last {} else { bulk_without(counts[..last], k) }
}

pub proof fn bulk_in_any_order(a: [Int], b: [Int]) {
  require is_permutation(a, b)
  decreases b.size
  claim bulk(a) == bulk(b)

  if b.size > 0 {
    last = b.size - 1
    k = a.find(b[last]) else 0
    bulk_in_any_order(a.without(k), b[..last])
    bulk_without(a, k)
  }
}

pub proof fn bulk_grows(a: [Int], b: [Int]) {
  require a.size <= b.size, every k in 0..a.size { a[k] <= max(b[k], 1) }
  decreases b.size
  claim bulk(a) <= bulk(b)

  if a.size < b.size {
    bulk_grows(a, b[..b.size - 1])
  } else if a.size > 0 {
    last = a.size - 1
    bulk_grows(a[..last], b[..last])
  }
}

pub proof fn product_of_ones(counts: [Int]) {
  require every count in counts { count == 1 }
  claim product(counts) == 1
}

pub proof fn product_grows_with_counts(a: [Int], b: [Int]) {
  require a.size == b.size, every k in 0..a.size { 0 <= a[k] <= b[k] }
  claim product(a) <= product(b)

  if a.size > 0 {
    last = a.size - 1
    product_grows_with_counts(a[..last], b[..last])
  }
}

// A broadcast leaves out no element.
pub proof fn every_element_is_repeated(small: [Int], large: [Int], p: Int) {
  require broadcasts(small, large), every count in large { count >= 1 }, 0 <= p < product(small)
  claim positions_in(small, large).has(p)

  index = index_at(small, p)
  position_has_an_index(small, p)
  index_has_a_position(large, index)
  prove index_in(small, index) == index
}

pub proof fn repeats_fill_the_shape(small: [Int], large: [Int]) {
  require broadcasts(small, large)
  claim product(large) == product(small) * repeats(small, large)

  if small.size > 0 {
    repeats_fill_the_shape(small[..small.size - 1], large[..small.size - 1])
  }
}

// How many of a large shape's first elements have the small one's element p broadcast to them.
spec fn repeats_among(small: [Int], large: [Int], p: Int, first: Int) -> Int {
  require small.size == large.size
  decreases first

  if first <= 0 { return 0 }
  repeats_among(small, large, p, first - 1) + Int(position_in(small, large, first - 1) == p)
}

// A row is the elements along the last axis.
proof fn position_in_row(small: [Int], large: [Int], row: Int, column: Int) {
  spec last = large.size - 1

  require broadcasts(small, large), last >= 0, row >= 0, 0 <= column < large[last]

  claim position_in(small, large, row * large[last] + column)
    == position_in(small[..last], large[..last], row) * small[last]
      + if small[last] == 1 { 0 } else { column }
}

proof fn repeats_in_row(small: [Int], large: [Int], p: Int, row: Int, columns: Int) {
  spec last = large.size - 1

  require broadcasts(small, large), last >= 0, small[last] >= 1, p >= 0
  require row >= 0, 0 <= columns <= large[last]
  decreases columns

  claim repeats_among(small, large, p, row * large[last] + columns)
    == repeats_among(small, large, p, row * large[last])
      + if position_in(small[..last], large[..last], row) != p / small[last] {
        0
      } else if small[last] == 1 {
        columns
      } else {
        Int(p % small[last] < columns)
      }

  if columns > 0 {
    repeats_in_row(small, large, p, row, columns - 1)
    position_in_row(small, large, row, columns - 1)
  }
}

proof fn repeats_in_rows(small: [Int], large: [Int], p: Int, rows: Int) {
  spec last = large.size - 1

  require broadcasts(small, large), last >= 0, small[last] >= 1, large[last] >= 0, p >= 0, rows >= 0
  decreases rows

  claim repeats_among(small, large, p, rows * large[last])
    == repeats_among(small[..last], large[..last], p / small[last], rows)
      * if small[last] == 1 { large[last] } else { 1 }

  if rows > 0 {
    repeats_in_rows(small, large, p, rows - 1)
    repeats_in_row(small, large, p, rows - 1, large[last])
  }
}

proof fn repeats_in_all(small: [Int], large: [Int], p: Int) {
  require broadcasts(small, large), every count in large { count >= 0 }, 0 <= p < product(small)
  claim repeats_among(small, large, p, product(large)) == repeats(small, large)

  if small.size > 0 {
    last = small.size - 1
    repeats_in_all(small[..last], large[..last], p / small[last])
    repeats_in_rows(small, large, p, product(large[..last]))
  }
}

proof fn repeats_are_listed(small: [Int], large: [Int], p: Int, first: Int) {
  require small.size == large.size, 0 <= first <= product(large)
  decreases first
  claim positions_in(small, large)[..first].count_of(p) == repeats_among(small, large, p, first)

  if first > 0 { repeats_are_listed(small, large, p, first - 1) }
}

pub proof fn every_element_is_repeated_alike(small: [Int], large: [Int], p: Int) {
  require broadcasts(small, large), every count in large { count >= 0 }, 0 <= p < product(small)
  claim positions_in(small, large).count_of(p) == repeats(small, large)

  repeats_in_all(small, large, p)
  repeats_are_listed(small, large, p, product(large))
}

pub proof fn group_size(values: [Int], owners: [Int], owner: Int) {
  require owners.size == values.size
  claim group(values, owners, owner).size == owners.count_of(owner)
}

pub proof fn single_axis_is_nothing(counts: [Int], index: [Int], k: Int) {
  require index.size == counts.size, 0 <= k < counts.size, counts[k] == 1, index[k] == 0
  claim position(counts, index) == position(counts.without(k), index.without(k))
  claim product(counts) == product(counts.without(k))

  last = counts.size - 1
  if k == last {} else { single_axis_is_nothing(counts[..last], index[..last], k) }
}

pub proof fn kept_axes_grow(counts: [Int], axes: [u8], k: Int) {
  require 0 <= k <= counts.size
  claim without_axes(counts[..k], axes).is_prefix_of(without_axes(counts, axes))
  claim k - without_axes(counts[..k], axes).size <= counts.size - without_axes(counts, axes).size

  if k < counts.size { kept_axes_grow(counts[..counts.size - 1], axes, k) }
}

proof fn one_more_axis(counts: [Int], axes: [u8], axis: u8) {
  claim without_axes(counts, axes + [axis]).size
    == without_axes(counts, axes).size
      - if axis < counts.size and not lists(axes, axis) { 1 } else { 0 }

  if counts.size > 0 { one_more_axis(counts[..counts.size - 1], axes, axis) }
}

// Only an axis that's listed again takes nothing away.
pub proof fn each_axis_takes_one(counts: [Int], axes: [u8]) {
  require every axis in axes { axis < counts.size }
  decreases axes.size
  claim without_axes(counts, axes).size + axes.size >= counts.size
  claim (without_axes(counts, axes).size + axes.size == counts.size)
    == axes.all_distinct(axis => axis)

  if axes.size > 0 {
    last = axes.size - 1
    each_axis_takes_one(counts, axes[..last])
    one_more_axis(counts, axes[..last], axes[last])
  }
}

proof fn same_axes_are_kept(a: [Int], b: [Int], axes: [u8]) {
  require a.size == b.size
  claim without_axes(a, axes).size == without_axes(b, axes).size
}

spec fn has_ones_at(small: [Int], large: [Int], axes: [u8]) -> Bool {
  small.size == large.size and every k in 0..small.size {
    small[k] == if lists(axes, k) { 1 } else { large[k] }
  }
}

proof fn one_position_is_kept(small: [Int], large: [Int], axes: [u8], index: [Int]) {
  require has_ones_at(small, large, axes), is_index(large, index)
  claim position(small, index_in(small, index)) == position_without(large, axes, index)

  if large.size > 0 {
    last = large.size - 1
    one_position_is_kept(small[..last], large[..last], axes, index[..last])
    same_axes_are_kept(large[..last], index[..last], axes)
    prove index_in(small, index)[..last] == index_in(small[..last], index[..last])
  }
}

// Taking axes away groups the elements as broadcasting along those axes does.
pub proof fn positions_are_kept(small: [Int], large: [Int], axes: [u8]) {
  require has_ones_at(small, large, axes), every count in large { count >= 0 }
  claim positions_in(small, large) == positions_without(large, axes)

  prove every p in 0..product(large) {
    positions_in(small, large)[p] == positions_without(large, axes)[p]
  } by {
    position_has_an_index(large, p)
    one_position_is_kept(small, large, axes, index_at(large, p))
  }
}

pub proof fn count_is_at_most_bulk(counts: [Int], k: Int) {
  require 0 <= k < counts.size
  claim counts[k] <= bulk(counts)
}

pub proof fn parts_are_at_most_bulk(counts: [Int], k: Int) {
  require 0 <= k <= counts.size, every count in counts { count >= 0 }
  claim 0 <= product(counts[..k]) <= bulk(counts) and 0 <= product(counts[k..]) <= bulk(counts)
}
