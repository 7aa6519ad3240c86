// Lemmas about splitting and joining axes.

part of view

// How far from the start the element at a position is.
spec fn offset_at(axes: [Axis], p: Int) -> Int {
  if axes.size == 0 { return 0 }
  last = axes.size - 1
  count = max(axes[last].count, 1)
  offset_at(axes[..last], p / count) + p % count * axes[last].stride
}

spec fn have_elements(axes: [Axis]) -> Bool {
  every axis in axes { axis.count >= 1 }
}

spec fn size_of(axes: [Axis]) -> Int {
  claim if have_elements(axes) { result >= 1 }

  if axes.size == 0 { return 1 }
  last = axes.size - 1
  size_of(axes[..last]) * axes[last].count
}

// Whether two lists of axes reach the same cells, in the same order.
spec fn are_alike(a: [Axis], b: [Axis]) -> Bool {
  opaque

  size_of(a) == size_of(b) and every p in 0..size_of(a) { offset_at(a, p) == offset_at(b, p) }
}

// Whether one axis can stand for two.
spec fn is_join(whole: Axis, outer: Axis, inner: Axis) -> Bool {
  outer.count >= 1
    and inner.count >= 1
    and whole.count == outer.count * inner.count
    and (inner.count == 1 or inner.stride == whole.stride)
    and (outer.count == 1 or outer.stride == inner.count * whole.stride)
}

// Whether the old axes that are left, the run and the new axes from k on can stand for the source.
spec fn is_partly_regrouped(source: [Axis], left: Int, run: Axis, slots: [Axis], k: Int) -> Bool {
  opaque

  0 <= left <= source.size
    and 0 <= k <= slots.size
    and have_elements(source)
    and have_elements(slots)
    and run.count >= 1
    and size_of(source[..left]) * run.count == size_of(slots[..k])
    and are_alike(source, source[..left] + [run] + slots[k..])
}

proof fn size_is_the_product(axes: [Axis]) {
  claim size_of(axes) == product(axes.map(axis => axis.count))

  if axes.size > 0 { size_is_the_product(axes[..axes.size - 1]) }
}

proof fn size_grows(axes: [Axis], k: Int) {
  require have_elements(axes), 0 <= k <= axes.size
  claim size_of(axes[..k]) <= size_of(axes)

  if k < axes.size { size_grows(axes[..axes.size - 1], k) }
}

proof fn offset_at_is_offset(axes: [Axis], p: Int, rest: [Int]) {
  claim offset_at(axes, p) == offset(axes, index_at(axes.map(axis => axis.count), p) + rest)

  if axes.size > 0 {
    last = axes.size - 1
    count = max(axes[last].count, 1)
    offset_at_is_offset(axes[..last], p / count, [p % count] + rest)
  }
}

proof fn addresses_are_offsets(view: View) {
  claim view.addresses().size == size_of(view.slots)
  claim every p in 0..view.addresses().size {
    view.addresses()[p] == view.start + offset_at(view.slots, p)
  }

  size_is_the_product(view.slots)
  prove every p in 0..view.addresses().size {
    view.addresses()[p] == view.start + offset_at(view.slots, p)
  } by {
    address_is_offset(view, index_at(view.counts(), p))
    offset_at_is_offset(view.slots, p, [])
  }
}

proof fn first_offset(axes: [Axis]) {
  claim offset_at(axes, 0) == 0

  if axes.size > 0 { first_offset(axes[..axes.size - 1]) }
}

proof fn offset_in_row(axes: [Axis], axis: Axis, row: Int, column: Int) {
  require row >= 0, 0 <= column < axis.count
  claim offset_at(axes + [axis], row * axis.count + column)
    == offset_at(axes, row) + column * axis.stride
}

proof fn size_with(axes: [Axis], axis: Axis) {
  claim size_of(axes + [axis]) == size_of(axes) * axis.count
}

proof fn alike_with_one_more(a: [Axis], b: [Axis], axis: Axis) {
  require are_alike(a, b), axis.count >= 1
  claim are_alike(a + [axis], b + [axis])
}

proof fn alike_with_more(a: [Axis], b: [Axis], rest: [Axis]) {
  require are_alike(a, b), have_elements(rest)
  decreases rest.size
  claim are_alike(a + rest, b + rest)

  if rest.size > 0 {
    last = rest.size - 1
    alike_with_more(a, b, rest[..last])
    alike_with_one_more(a + rest[..last], b + rest[..last], rest[last])
  }
}

proof fn alike_with_one_less(a: [Axis], x: Axis, b: [Axis], y: Axis) {
  require are_alike(a + [x], b + [y]), x.count == y.count >= 1
  claim are_alike(a, b)

  size_with(a, x)
  size_with(b, y)
  prove every row in 0..size_of(a) { offset_at(a, row) == offset_at(b, row) } by {
    offset_in_row(a, x, row, 0)
    offset_in_row(b, y, row, 0)
  }
}

proof fn alike_with_less(a: [Axis], xs: [Axis], b: [Axis], ys: [Axis]) {
  require are_alike(a + xs, b + ys), xs.size == ys.size
  require every k in 0..xs.size { xs[k].count == ys[k].count >= 1 }
  decreases xs.size
  claim are_alike(a, b)

  if xs.size > 0 {
    last = xs.size - 1
    alike_with_one_less(a + xs[..last], xs[last], b + ys[..last], ys[last])
    alike_with_less(a, xs[..last], b, ys[..last])
  }
}

proof fn joined_offset(axes: [Axis], whole: Axis, outer: Axis, inner: Axis, p: Int) {
  require is_join(whole, outer, inner), p >= 0
  claim offset_at(axes + [outer] + [inner], p) == offset_at(axes + [whole], p)

  (row, j) = (p / inner.count, p % inner.count)
  (block, i) = (row / outer.count, row % outer.count)
  prove p == block * whole.count + (i * inner.count + j)
  offset_in_row(axes, whole, block, i * inner.count + j)
  prove i * outer.stride == i * inner.count * whole.stride
}

proof fn join_is_alike(axes: [Axis], whole: Axis, outer: Axis, inner: Axis, rest: [Axis]) {
  require is_join(whole, outer, inner), have_elements(rest)
  claim are_alike(axes + [outer] + [inner] + rest, axes + [whole] + rest)

  prove every p in 0..size_of(axes + [whole]) {
    offset_at(axes + [outer] + [inner], p) == offset_at(axes + [whole], p)
  } by {
    joined_offset(axes, whole, outer, inner, p)
  }

  alike_with_more(axes + [outer] + [inner], axes + [whole], rest)
}

proof fn padding_is_alike(axes: [Axis], padding: [Axis]) {
  require every axis in padding { axis == unused }
  decreases padding.size
  claim are_alike(axes + padding, axes)

  if padding.size > 0 {
    last = padding.size - 1
    padding_is_alike(axes, padding[..last])
  }
}

// The position of the element that's highest in memory, or lowest.
spec fn corner(axes: [Axis], is_highest: Bool) -> Int {
  if axes.size == 0 { return 0 }
  last = axes.size - 1
  corner(axes[..last], is_highest) * axes[last].count
    + if (axes[last].stride > 0) == is_highest { axes[last].count - 1 } else { 0 }
}

proof fn corner_is_an_element(axes: [Axis], is_highest: Bool) {
  require have_elements(axes)
  claim 0 <= corner(axes, is_highest) < size_of(axes)
  claim offset_at(axes, corner(axes, is_highest))
    == if is_highest { total_above(axes) } else { total_below(axes) }

  if axes.size > 0 {
    last = axes.size - 1
    axis = axes[last]
    column = if (axis.stride > 0) == is_highest { axis.count - 1 } else { 0 }
    corner_is_an_element(axes[..last], is_highest)
    offset_in_row(axes[..last], axis, corner(axes[..last], is_highest), column)
  }
}

proof fn offset_at_is_bounded(axes: [Axis], p: Int) {
  require have_elements(axes), p >= 0
  claim total_below(axes) <= offset_at(axes, p) <= total_above(axes)

  if axes.size > 0 {
    last = axes.size - 1
    offset_at_is_bounded(axes[..last], p / axes[last].count)
  }
}

proof fn alike_extents(a: [Axis], b: [Axis]) {
  require are_alike(a, b), have_elements(a), have_elements(b)
  claim total_below(a) <= total_below(b) and total_above(b) <= total_above(a)

  corner_is_an_element(b, false)
  corner_is_an_element(b, true)
  offset_at_is_bounded(a, corner(b, false))
  offset_at_is_bounded(a, corner(b, true))
}

proof fn alike_addresses(a: View, b: View) {
  require not a.is_empty()
  claim (a.addresses() == b.addresses()) == (a.start == b.start and are_alike(a.slots, b.slots))

  addresses_are_offsets(a)
  addresses_are_offsets(b)
  first_offset(a.slots)
  first_offset(b.slots)
}

// Whether an axis has elements, and one step past its end is still in range.
spec fn Axis.is_short(self) -> Bool {
  @count >= 1 and -max_address <= @count * @stride <= max_address
}

proof fn lengths_are_short(view: View, k: Int) {
  require 0 <= k < max_rank, not view.is_empty()
  claim view.slots[k].is_short()

  axes_are_within_totals(view.slots)
}

proof fn split_is_short(run: Axis, count: Int) {
  require run.is_short(), count >= 1, run.count % count == 0
  claim run.count / count >= 1 and run.count / count * count == run.count
  claim run.count / count * (count * run.stride) == run.count * run.stride
  claim -max_address <= run.stride <= max_address
  claim -max_address <= count * run.stride <= max_address
}

// The steps of `regroup`.

proof fn regrouping_starts(source: View, shaped: View) {
  require not source.is_empty(), product(source.counts()) == product(shaped.counts())
  claim is_partly_regrouped(source.slots, source.rank, unused, shaped.slots, shaped.rank)

  (a, b) = (source.slots[..], shaped.slots[..])
  size_is_the_product(b)
  prove a == a[..source.rank] + a[source.rank..] and b == b[..shaped.rank] + b[shaped.rank..]
  padding_is_alike(a[..source.rank], a[source.rank..])
  padding_is_alike(b[..shaped.rank], b[shaped.rank..])
  padding_is_alike(a[..source.rank], [unused] + b[shaped.rank..])
}

// If the run doesn't hold a whole number of the next new axis, there's an old one left to take in.
proof fn run_can_grow(source: [Axis], left: Int, run: Axis, slots: [Axis], k: Int) {
  require 0 <= k < slots.size, is_partly_regrouped(source, left, run, slots, k + 1)
  require run.count % slots[k].count != 0
  claim 0 < left <= source.size and source[left - 1].count * run.count <= size_of(slots)

  // With none left, the run would hold all the new axes that remain.
  prove size_of(slots[..k + 1]) % slots[k].count == 0

  size_grows(slots, k + 1)
}

proof fn run_grows(source: [Axis], left: Int, run: Axis, whole: Axis, slots: [Axis], k: Int) {
  require 0 <= left < source.size, is_partly_regrouped(source, left + 1, run, slots, k)
  require is_join(whole, source[left], run)
  claim is_partly_regrouped(source, left, whole, slots, k)

  join_is_alike(source[..left], whole, source[left], run, slots[k..])
}

proof fn run_splits(
  source: [Axis],
  left: Int,
  run: Axis,
  slots: [Axis],
  k: Int,
  rest: Axis,
  next: [Axis],
) {
  require 0 <= k < slots.size, is_partly_regrouped(source, left, run, slots, k + 1)
  require next == slots.with_item_at(k, Axis { ..slots[k], stride: run.stride })
  require is_join(run, rest, next[k])
  claim is_partly_regrouped(source, left, rest, next, k)

  size_with(next[..k], slots[k])
  prove size_of(source[..left]) * rest.count * slots[k].count == size_of(next[..k]) * slots[k].count
  join_is_alike(source[..left], run, rest, next[k], slots[k + 1..])
}

proof fn regrouping_ends(source: [Axis], left: Int, run: Axis, slots: [Axis]) {
  require is_partly_regrouped(source, left, run, slots, 0)
  claim are_alike(source, slots)
  claim total_below(source) <= total_below(slots) and total_above(slots) <= total_above(source)

  spent = source[..left] + [run]
  first_offset(spent)
  alike_with_more(spent, [], slots)
  alike_extents(source, slots)
}

// The step from the end of a run to the next element differs from the run's own steps. So a row of
// another shape can't go across it.
proof fn gap_ends_a_row(a: [Axis], outer: Axis, run: Axis, b: [Axis], row: Axis) {
  require have_elements(a), outer.count > 1, run.count > 1, row.count >= 1
  require are_alike(a + [outer] + [run], b + [row]), run.count % row.count != 0
  claim outer.stride == run.count * run.stride

  (number, column) = (run.count / row.count, run.count % row.count)
  prove run.count < size_of(a + [outer] + [run])
  first_offset(a)
  first_offset(b)
  offset_in_row(a + [outer], run, 0, 1)
  offset_in_row(b, row, 0, 1)

  // Both shapes begin with the same step, and the row takes that again at the end of the run.
  prove row.stride == run.stride
  offset_in_row(a + [outer], run, 0, run.count - 1)
  offset_in_row(b, row, number, column - 1)
  offset_in_row(a, outer, 0, 1)
  offset_in_row(a + [outer], run, 1, 0)
  offset_in_row(b, row, number, column)
}

proof fn gap_rules_out(source: [Axis], left: Int, run: Axis, slots: [Axis], k: Int, other: [Axis]) {
  require 0 <= left < source.size, 0 <= k < slots.size
  require is_partly_regrouped(source, left + 1, run, slots, k + 1), run.count % slots[k].count != 0
  require source[left].count > 1, run.count > 1, are_alike(source, other)
  require other.size == slots.size, every j in 0..slots.size { other[j].count == slots[j].count }
  claim source[left].stride == run.count * run.stride

  front = source[..left] + [source[left]] + [run]
  prove source[..left + 1] + [run] == front
  prove are_alike(front + slots[k + 1..], source)
  alike_with_less(front, slots[k + 1..], other[..k] + [other[k]], other[k + 1..])
  gap_ends_a_row(source[..left], source[left], run, other[..k], other[k])
}

// If the run can't take in the next old axis, no view at all would do.
proof fn no_view_fits(source: View, counts: [Int], left: Int, run: Axis, slots: [Axis], k: Int) {
  require 0 <= left < max_rank, 0 <= k < slots.size, slots.size == max_rank, not source.is_empty()
  require every j in 0..max_rank { slots[j].count == (counts.get(j) else 1) }
  require is_partly_regrouped(source.slots, left + 1, run, slots, k + 1)
  require run.count % slots[k].count != 0, source.slots[left].count > 1, run.count > 1
  require source.slots[left].stride != run.count * run.stride
  claim not source.can_regroup(counts)

  prove every other: View {
    if other.counts()[..other.rank] == counts { other.addresses() != source.addresses() }
  } by {
    alike_addresses(source, other)
    if are_alike(source.slots, other.slots) {
      gap_rules_out(source.slots, left, run, slots, k, other.slots)
    }
  }
}

proof fn regrouping_keeps_size(source: View, counts: [Int]) {
  claim if source.can_regroup(counts) {
    is_shape(counts) and product(counts) == product(source.counts())
  }

  prove every other: View {
    if other.counts()[..other.rank] == counts {
      is_shape(counts) and product(counts) == other.addresses().size
    }
  } by {
    size_is_the_shapes(other)
    shape.bulk_grows(counts, other.counts())
  }
}
