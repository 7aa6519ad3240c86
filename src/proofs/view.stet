// Lemmas about a view's addresses.

part of view

// How far from the start the given axes take an index.
internal spec fn offset(axes: [Axis], index: [Int]) -> Int {
  require axes.size <= index.size

  if axes.size == 0 { return 0 }
  last = axes.size - 1
  offset(axes[..last], index) + index[last] * axes[last].stride
}

proof fn address_is_offset(view: View, index: [Int]) {
  require index.size == max_rank
  claim view.address(index) == view.start + offset(view.slots, index)

  unfold offset(view.slots, index) 9
}

proof fn offset_after_change(axes: [Axis], index: [Int], k: Int, axis: Axis, position: Int) {
  require axes.size <= index.size, 0 <= k < axes.size
  claim offset(axes.with_item_at(k, axis), index) - index[k] * axis.stride
    == offset(axes, index.with_item_at(k, position)) - position * axes[k].stride

  last = axes.size - 1
  if k == last {
    same_offsets(
      axes.with_item_at(k, axis)[..last],
      index,
      axes[..last],
      index.with_item_at(k, position),
    )
  } else {
    offset_after_change(axes[..last], index, k, axis, position)
    prove axes.with_item_at(k, axis)[..last] == axes[..last].with_item_at(k, axis)
  }
}

proof fn reversed_address(view: View, reversed: View, k: Int, index: [Int]) {
  require index.size == max_rank, 0 <= k < max_rank

  spec (whole, last) = (view.slots[k], view.slots[k].count - 1)

  require reversed.start == view.start + last * whole.stride
  require reversed.slots[..] == view.slots.with_item_at(k, Axis { ..whole, stride: -whole.stride })

  claim reversed.address(index) == view.address(index.with_item_at(k, last - index[k]))

  address_is_offset(reversed, index)
  address_is_offset(view, index.with_item_at(k, last - index[k]))
  offset_after_change(view.slots, index, k, reversed.slots[k], last - index[k])
}

proof fn offset_is_bounded(axes: [Axis], index: [Int]) {
  require axes.size <= index.size, every k in 0..axes.size { 0 <= index[k] < axes[k].count }
  claim total_below(axes) <= offset(axes, index) <= total_above(axes)

  if axes.size > 0 {
    last = axes.size - 1
    offset_is_bounded(axes[..last], index)
  }
}

proof fn step_is_bounded(axis: Axis, position: Int) {
  require 0 <= position < axis.count
  claim axis.below() <= position * axis.stride <= axis.above()
}

// Steps that begin and end on an axis stay on it.
proof fn part_is_bounded(whole: Axis, first: Int, part: Axis, step: Int) {
  require first >= 0, step >= 1, part.count >= 1, first + (part.count - 1) * step < whole.count
  require part.count == 1 or part.stride == whole.stride * step
  claim whole.below() <= first * whole.stride + part.below()
  claim first * whole.stride + part.above() <= whole.above()

  step_is_bounded(whole, first)
}

proof fn windows_cover(whole: Axis, windows: Axis, across: Axis) {
  require windows.count >= 1, across.count >= 1, windows.count + across.count == whole.count + 1
  require windows.stride == whole.stride, across.stride == whole.stride
  claim windows.below() + across.below() == whole.below()
  claim windows.above() + across.above() == whole.above()
}

proof fn totals_after_change(axes: [Axis], k: Int, axis: Axis) {
  require 0 <= k < axes.size
  claim total_below(axes.with_item_at(k, axis))
    == total_below(axes) - axes[k].below() + axis.below()
  claim total_above(axes.with_item_at(k, axis))
    == total_above(axes) - axes[k].above() + axis.above()
}

proof fn totals_without(axes: [Axis], k: Int) {
  require 0 <= k < axes.size
  claim total_below(axes.without(k) + [unused]) == total_below(axes) - axes[k].below()
  claim total_above(axes.without(k) + [unused]) == total_above(axes) - axes[k].above()
}

proof fn packed_corners(view: View, k: Int) {
  require 0 <= k <= max_rank, view.is_packed(), not view.is_empty()
  claim total_below(view.slots[..k]) == 0
  claim total_above(view.slots[..k]) == product(view.counts()) - product(view.counts()[k..])

  if k > 0 {
    packed_corners(view, k - 1)
    shape.product_from(view.counts(), k - 1)
    prove product(view.counts()[k..]) >= 1
    prove view.slots[k - 1].above() == (view.counts()[k - 1] - 1) * product(view.counts()[k..])
  }
}

proof fn packed_offset(view: View, index: [Int], k: Int) {
  require 0 <= k <= max_rank, view.is_packed(), view.has(index)
  claim offset(view.slots[..k], index)
    == position(view.counts()[..k], index[..k]) * product(view.counts()[k..])

  if k > 0 {
    packed_offset(view, index, k - 1)
    shape.product_from(view.counts(), k - 1)
  }
}

proof fn same_extents(a: [Axis], b: [Axis]) {
  require a.size == b.size
  require every k in 0..a.size { a[k] == b[k] or (a[k].is_still() and b[k].is_still()) }
  claim total_below(a) == total_below(b) and total_above(a) == total_above(b)

  if a.size > 0 {
    last = a.size - 1
    same_extents(a[..last], b[..last])
  }
}

spec fn Axis.is_still(self) -> Bool { @count == 1 or @stride == 0 }

pub proof fn zero_strides_repeat(large: View, small: View) {
  require small.broadcasts_to(large), small.start == large.start
  require every k in 0..max_rank {
    large.strides()[k] == if small.counts()[k] == 1 { 0 } else { small.strides()[k] }
      or large.counts()[k] == 1
  }

  claim large.repeats(small)

  prove every p in 0..large.addresses().size {
    small.addresses().get(shape.position_in(small.counts(), large.counts(), p))
      == large.addresses()[p]
  } by {
    index = index_at(large.counts(), p)
    source = shape.index_in(small.counts(), index)
    shape.position_has_an_index(large.counts(), p)
    address_is_listed(small, source)
    address_is_offset(small, source)
    same_offsets(small.slots, source, large.slots, index)
  }
}

proof fn same_offsets(a: [Axis], a_index: [Int], b: [Axis], b_index: [Int]) {
  require a.size == b.size, a.size <= a_index.size, b.size <= b_index.size
  require every k in 0..a.size { a_index[k] * a[k].stride == b_index[k] * b[k].stride }
  claim offset(a, a_index) == offset(b, b_index)
}

proof fn step_is_listed(view: View, k: Int) {
  require not view.is_empty(), 0 <= k < max_rank, view.slots[k].count > 1

  spec next = [0, 0, 0, 0, 0, 0, 0, 0].with_item_at(k, 1)
  claim view.addresses().get(position(view.counts(), next)) == view.start + view.slots[k].stride

  address_is_listed(view, next)
  prove view.address(next) == view.start + view.slots[k].stride by { cases k }
}

proof fn same_steps_same_addresses(a: View, b: View) {
  require a.counts() == b.counts(), not a.is_empty()

  spec have_same_steps = a.start == b.start and every k in 0..max_rank {
    a.slots[k].count == 1 or a.slots[k].stride == b.slots[k].stride
  }

  claim (a.addresses() == b.addresses()) == have_same_steps

  if have_same_steps {
    prove every p in 0..a.addresses().size { a.addresses()[p] == b.addresses()[p] } by {
      index = index_at(a.counts(), p)
      shape.position_has_an_index(a.counts(), p)
      address_is_offset(a, index)
      address_is_offset(b, index)
      same_offsets(a.slots, index, b.slots, index)
    }
  }

  // The first element gives the start, and the next along each axis gives that stride.
  if a.addresses() == b.addresses() {
    first = [0, 0, 0, 0, 0, 0, 0, 0]
    address_is_listed(a, first)
    address_is_listed(b, first)
    prove every k in 0..max_rank {
      a.slots[k].count == 1 or a.slots[k].stride == b.slots[k].stride
    } by {
      if a.slots[k].count > 1 {
        step_is_listed(a, k)
        step_is_listed(b, k)
      }
    }
  }
}

proof fn offset_without(axes: [Axis], index: [Int], k: Int) {
  require axes.size <= index.size, 0 <= k < axes.size, index[k] == 0
  claim offset(axes, index) == offset(axes.without(k), index.without(k) + [0])

  last = axes.size - 1
  if k == last {} else { offset_without(axes[..last], index, k) }
}

proof fn single_axis_keeps_addresses(longer: View, view: View, k: Int) {
  require 0 <= k < max_rank, longer.start == view.start, longer.slots[k].count == 1
  require view.slots[..] == longer.slots.without(k) + [unused]
  claim longer.addresses() == view.addresses()

  (counts, last) = (longer.counts(), max_rank - 1)
  prove view.counts() == counts.without(k) + [1] and view.counts()[..last] == counts.without(k)
  prove view.slots[..last] == longer.slots.without(k)
  shape.single_axis_is_nothing(counts, counts.map(_ => 0), k)
  prove every p in 0..product(counts) { longer.addresses()[p] == view.addresses()[p] } by {
    index = index_at(counts, p)
    shorter = index.without(k) + [0]
    shape.position_has_an_index(counts, p)
    shape.single_axis_is_nothing(counts, index, k)
    prove shorter[..last] == index.without(k)
    prove position(view.counts(), shorter) == p
    address_is_listed(view, shorter)
    address_is_offset(view, shorter)
    address_is_offset(longer, index)
    offset_without(longer.slots, index, k)
  }
}

proof fn padding_is_nothing(axes: [Axis], slots: [Axis]) {
  require axes.size <= slots.size
  require every k in 0..slots.size {
    slots[k] == if k < axes.size { axes[k] } else { unused }
  }

  decreases slots.size
  claim total_below(slots) == total_below(axes) and total_above(slots) == total_above(axes)
  claim bulk(slots.map(slot => slot.count)) == bulk(axes.map(axis => axis.count))

  if slots.size > axes.size {
    last = slots.size - 1
    padding_is_nothing(axes, slots[..last])
  }
}

proof fn size_is_the_shapes(view: View) {
  claim product(view.counts()) == product(view.counts()[..view.rank])

  shape.product_join(view.counts()[..view.rank], view.counts()[view.rank..])
  shape.product_of_ones(view.counts()[view.rank..])
}

proof fn axes_are_within_totals(axes: [Axis]) {
  claim every axis in axes {
    total_below(axes) <= axis.below() and axis.above() <= total_above(axes)
  }

  claim every axis in axes {
    axis.count < 2 or axis.below() <= axis.stride <= axis.above()
  }

  if axes.size > 0 {
    last = axes.size - 1
    axes_are_within_totals(axes[..last])
  }
}

proof fn reaches_are_short(view: View) {
  claim every axis in view.slots {
    -max_address <= max(axis.count - 1, 0) * axis.stride <= max_address
  }

  axes_are_within_totals(view.slots)
}

// This covers the shapes that are empty too.
proof fn packed_axes_are_short(axes: [Axis]) {
  spec counts = axes.map(axis => axis.count)

  require axes.size == max_rank, every count in counts { count >= 0 }, bulk(counts) <= max_elements
  require every k in 0..max_rank {
    axes[k] == unused or axes[k].stride == product(counts[k + 1..])
  }

  claim total_below(axes) == 0 and total_above(axes) <= max_rank * max_elements
  claim every k in 0..max_rank { 0 <= axes[k].stride <= max_elements }

  prove every k in 0..max_rank {
    0 <= axes[k].stride <= max_elements and axes[k].below() == 0 and axes[k].above() <= max_elements
  } by {
    shape.product_from(counts, k)
    shape.parts_are_at_most_bulk(counts, k)
    shape.parts_are_at_most_bulk(counts, k + 1)
  }
}
