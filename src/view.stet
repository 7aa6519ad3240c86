// Array descriptors. Nothing here can see the memory that they describe.

part proofs/regroup, proofs/view

import ./shape { bulk, index_at, is_index, lists, position, product, reduces_to, without_axes }
import ./trap { Trap }

pub const max_rank = 8

// The most that a List can hold. A view that repeats cells could otherwise have more elements than
// an Int can count.
pub const max_elements = 1 << 48

// No address or stride is larger than this, even in an empty view, so their arithmetic can't
// overflow.
pub const max_address = 1 << 57

pub type Rank = Int where 0 <= it <= max_rank

// One dimension: how many elements it has, and how many cells lie from each to the next.
pub data Axis { count: Int, stride: Int }

// What fills a descriptor's spare slots. It adds nothing to a size or to an address.
const unused = Axis { count: 1, stride: 0 }

// An array descriptor. Element [i, j] is in the cell at start + i * first stride + j * second
// stride.
pub type View { pub readonly start: Int, pub readonly rank: Rank, slots: [Axis; max_rank] }
  claim every k in 0..max_rank { @slots[k].count >= 0 }
  claim every k in @rank..max_rank { @slots[k] == unused }
  claim bulk(@counts()) <= max_elements
  claim 0 <= @bottom() and @top() <= max_address and @top() - @bottom() < 1 << 56
  claim every k in 0..max_rank { -max_address <= @slots[k].stride <= max_address }

// Checks a descriptor that comes from outside, against a memory of the given number of cells.
pub fn describe(start: Int, axes: [Axis], memory_size: Size) -> View fails Trap {
  claim never panics
  claim if succeeds { result.is_inside(memory_size) }
  claim succeeds == is_describable(start, axes, memory_size)
  claim if succeeds { result.is_described_by(start, axes) }

  if axes.size > max_rank { fail :too_many_axes }
  var slots = [unused; max_rank]
  for k, axis in axes {
    invariant every j in 0..max_rank {
      slots[j] == if j < k { axes[j] } else { unused }
    }

    slots[k] = axis
  }

  spec given = slots
  proof padding_is_nothing(axes, slots)
  check_counts(slots)

  // A stride that's never followed could be any number, so it's set to 0 to keep later arithmetic
  // in range. The same goes for the start of an empty view.
  is_empty = axes.any(axis => axis.count == 0)
  spec counts = slots.map(slot => slot.count)
  for edit slot in slots {
    if is_empty or slot.count == 1 { slot.stride = 0 }
  }

  prove slots.map(slot => slot.count) == counts

  if is_empty {
    prove every slot in slots { slot.below() == 0 and slot.above() == 0 }
    return View { start: 0, rank: axes.size, slots }
  }

  proof same_extents(slots, given)
  var lowest = i128(start), highest = i128(start)
  for k, slot in slots {
    invariant lowest == start + total_below(slots[..k]), highest == start + total_above(slots[..k])
    invariant start - k * (1 << 112) <= lowest, highest <= start + k * (1 << 112)

    proof shape.count_is_at_most_bulk(counts, k)
    prove slot.count >= 1
    prove slot.below() == min((slot.count - 1) * slot.stride, 0)
    prove slot.above() == max((slot.count - 1) * slot.stride, 0)
    reach = i128(slot.count - 1) * i128(slot.stride)
    if reach < 0 { lowest += reach } else { highest += reach }
  }

  if lowest < 0 or highest >= memory_size { fail :outside_memory }
  proof axes_are_within_totals(slots)
  View { start, rank: axes.size, slots }
}

// Describes consecutive cells, in which the last index changes fastest.
pub fn packed(start: Size, shape: [Int]) -> View fails Trap {
  claim never panics
  claim if succeeds { result.is_packed_at(start) }
  claim succeeds == is_shape(shape)
  claim if succeeds {
    result.counts()[..result.rank] == shape and product(result.counts()) == product(shape)
  }

  // A shape may be any length, so this comes before it's copied.
  if shape.size > max_rank { fail :too_many_axes }
  axes = shape.map(count => Axis { count, stride: 0 })
  prove axes.map(axis => axis.count) == shape
  prove every axis in axes { axis.below() == 0 and axis.above() == 0 }
  view = describe(0, axes, 1).packed_at(start)
  proof size_is_the_shapes(view)
  view
}

// The same shape, in consecutive cells.
internal fn View.packed_at(self, start: Size) -> View {
  claim never panics
  claim result.rank == @rank and result.counts() == @counts() and result.is_packed_at(start)

  var slots = @slots, stride = 1
  for k in reverse 0..@rank {
    invariant stride == product(@counts()[k..])
    invariant every j in k..@rank { slots[j].stride == product(@counts()[j + 1..]) }

    proof shape.product_from(@counts(), k)
    proof shape.parts_are_at_most_bulk(@counts(), k)
    slots[k].stride = stride
    stride *= slots[k].count
  }

  prove slots.map(slot => slot.count) == @counts()
  proof packed_axes_are_short(slots)
  view = View { start, rank: @rank, slots }
  proof if not view.is_empty() { packed_corners(view, max_rank) }
  view
}

fn check_counts(slots: [Axis; max_rank]) fails Trap {
  claim never panics
  spec counts = slots.map(slot => slot.count)
  claim succeeds
    == ((every k in 0..max_rank { slots[k].count >= 0 }) and bulk(counts) <= max_elements)

  if slots.any(slot => slot.count < 0) { fail :negative_count }

  // An empty axis doesn't excuse the others, since a reduction can take it away.
  var size = 1
  for k, slot in slots {
    invariant size == bulk(counts[..k]), size <= max_elements

    proof shape.bulk_grows(counts[..k + 1], counts)
    prove (slot.count > max_elements / size) == (size * slot.count > max_elements)
    if slot.count > max_elements / size { fail :too_many_elements }
    size *= max(slot.count, 1)
  }
}

pub fn View.axes(self) -> [Axis] { @slots[..@rank] }

pub fn View.shape(self) -> List<Int> {
  claim result == @counts()[..@rank]

  @axes().map(axis => axis.count)
}

pub fn View.has_shape_of(self, other: View) -> Bool {
  claim result == (@shape() == other.shape())

  @rank == other.rank and @rank.all_below(k => @slots[k].count == other.slots[k].count)
}

// Whether two views of one shape show the same cells in the same order. They may still differ in a
// stride that's never followed.
internal fn View.has_cells_of(self, other: View) -> Bool {
  proved require @counts() == other.counts(), not @is_empty()
  claim never panics
  claim result == (@addresses() == other.addresses())

  proof same_steps_same_addresses(self, other)
  @start == other.start
    and max_rank.all_below(k => @slots[k].count == 1 or @slots[k].stride == other.slots[k].stride)
}

// The number of elements. A view with no axes has one.
pub fn View.size(self) -> Size {
  claim never panics
  claim result == product(@counts())
  claim (result == 0) == @is_empty()

  var size = 1
  for k, axis in @axes() {
    invariant size == product(@counts()[..k])

    proof shape.parts_are_at_most_bulk(@counts(), k + 1)
    size *= axis.count
  }

  proof size_is_the_shapes(self)
  size
}

// The lowest address of any element, if there is one.
pub fn View.lowest(self) -> Int {
  claim never panics
  claim result == @bottom()

  proof reaches_are_short(self)
  @start + @slots.sum(axis => min(axis.reach(), 0))
}

// The highest address of any element, if there is one.
pub fn View.highest(self) -> Int {
  claim never panics
  claim result == @top()

  proof reaches_are_short(self)
  @start + @slots.sum(axis => max(axis.reach(), 0))
}

// The number of cells from the lowest element to the highest, with both included.
pub fn View.span(self) -> Size {
  claim never panics
  claim result == @top() - @bottom() + 1

  @highest() - @lowest() + 1
}

// How far the last element is from the first.
fn Axis.reach(self) -> Int { max(@count - 1, 0) * @stride }

// Keeps `count` elements of an axis: the one at `first`, and then every `step`th.
pub fn View.slice(self, axis: u8, first: Int, count: Int, step: Int) -> View fails Trap {
  claim never panics
  claim succeeds == (axis < @rank and is_in_range(first, count, step, @counts()[axis]))
  claim if succeeds {
    result.rank == @rank and result.counts() == @counts().with_item_at(axis, count)
  }

  claim if succeeds {
    every index: Index {
      if 0 <= index[axis] < count {
        result.address(index) == @address(index.with_item_at(axis, first + index[axis] * step))
      }
    }
  }

  claim if succeeds { result.lies_within(self) }

  whole = @axis(axis)
  if count < 0 or step < 1 or first < 0 or first > whole.count { fail :out_of_range }
  if count > 0 and i128(first) + i128(count - 1) * i128(step) >= whole.count { fail :out_of_range }

  proof {
    axes_are_within_totals(@slots)
    if count > 0 { step_is_bounded(whole, first) }
    if count > 1 { step_is_bounded(whole, step) }
  }

  var view = self
  if count > 0 { view.start += first * whole.stride }
  view.slots[axis] = Axis { count, stride: if count > 1 { whole.stride * step } else { 0 } }
  proof {
    totals_after_change(@slots, axis, view.slots[axis])
    if count > 0 { part_is_bounded(whole, first, view.slots[axis], step) }
    shape.bulk_grows(view.slots.map(slot => slot.count), @counts())
  }

  view
}

// Exchanges two axes.
pub fn View.transpose(self, axis: u8, other: u8) -> View fails Trap {
  claim never panics
  claim succeeds == (axis < @rank and other < @rank)
  claim if succeeds {
    result.rank == @rank and result.counts() == swapped(@counts(), axis, other)
  }

  claim if succeeds {
    every index: Index {
      result.address(index) == @address(swapped(index, axis, other))
    }
  }

  claim if succeeds { result.lies_within(self) }

  var view = self
  (first, second) = (@axis(axis), @axis(other))
  view.slots[axis] = second
  view.slots[other] = first
  proof {
    totals_after_change(@slots, axis, second)
    totals_after_change(@slots.with_item_at(axis, second), other, first)
    shape.bulk_in_any_order(view.slots.map(slot => slot.count), @counts())
  }

  view
}

// Runs an axis from its last element to its first.
pub fn View.reverse(self, axis: u8) -> View fails Trap {
  claim never panics
  claim succeeds == (axis < @rank)
  claim if succeeds { result.rank == @rank and result.counts() == @counts() }
  claim if succeeds {
    every index: Index {
      if 0 <= index[axis] < @counts()[axis] {
        result.address(index)
          == @address(index.with_item_at(axis, @counts()[axis] - 1 - index[axis]))
      }
    }
  }

  claim if succeeds { result.lies_within(self) }

  whole = @axis(axis)
  proof reaches_are_short(self)
  var view = self
  view.start += whole.reach()
  view.slots[axis].stride = -whole.stride

  // Stating the algebra by itself keeps the search short.
  prove every index: Index {
    if 0 <= index[axis] < whole.count {
      view.address(index) == @address(index.with_item_at(axis, whole.count - 1 - index[axis]))
    }
  } by {
    reversed_address(self, view, axis, index)
  }

  proof totals_after_change(@slots, axis, view.slots[axis])
  prove view.slots.map(slot => slot.count) == @counts()
  view
}

// Keeps one position of an axis and drops the axis, as when taking a row from a grid.
pub fn View.pick(self, axis: u8, position: Int) -> View fails Trap {
  claim never panics
  claim succeeds == (axis < @rank and 0 <= position < @counts()[axis])
  claim if succeeds {
    result.rank == @rank - 1 and result.counts() == @counts().without(axis) + [1]
  }

  claim if succeeds {
    every index: Index {
      if index[axis] == position { result.address(index.without(axis) + [0]) == @address(index) }
    }
  } by {
    cases axis
  }

  claim if succeeds { result.lies_within(self) }

  dropped = @axis(axis)
  if not (0 <= position < dropped.count) { fail :out_of_range }

  var slots = [unused; max_rank]
  for k in 0..max_rank - 1 {
    slots[k] = if k < axis { @slots[k] } else { @slots[k + 1] }
  }

  proof {
    prove slots[..] == @slots.without(axis) + [unused]
    totals_without(@slots, axis)
    step_is_bounded(dropped, position)
    axes_are_within_totals(@slots)
    prove slots.map(slot => slot.count) == @counts().without(axis) + [1]
    shape.bulk_without(@counts(), axis)
  }

  View { start: @start + position * dropped.stride, rank: @rank - 1, slots }
}

// Inserts an axis along which the whole view repeats.
pub fn View.broadcast(self, axis: u8, count: Int) -> View fails Trap {
  claim never panics
  claim succeeds == @can_broadcast(axis, count)
  claim if succeeds {
    result.rank == @rank + 1
      and result.counts()[axis] == count
      and result.counts().without(axis) + [1] == @counts()
  }

  claim if succeeds {
    every index: Index { result.address(index) == @address(index.without(axis) + [0]) }
  } by {
    cases axis
  }

  claim if succeeds { result.lies_within(self) }
  claim if succeeds and count == 1 {
    result.addresses() == @addresses() and result.bottom() == @bottom() and result.top() == @top()
  }

  if axis > @rank { fail :no_such_axis }
  if @rank == max_rank { fail :too_many_axes }

  var slots = @slots
  for k in 1..max_rank {
    if k > axis { slots[k] = @slots[k - 1] }
  }

  slots[axis] = Axis { count, stride: 0 }
  prove @slots[..] == slots.without(axis) + [unused]
  prove @counts() == slots.map(slot => slot.count).without(axis) + [1]
  proof shape.bulk_without(slots.map(slot => slot.count), axis)
  check_counts(slots)
  proof {
    totals_without(slots, axis)
    prove slots[axis].below() == 0 and slots[axis].above() == 0
  }

  view = View { start: @start, rank: @rank + 1, slots }
  proof if count == 1 { single_axis_keeps_addresses(view, self, axis) }
  view
}

// Slides a window along an axis. That axis then chooses a window, and a new last one runs across
// it.
pub fn View.window(self, axis: u8, width: Int) -> View fails Trap {
  claim never panics
  claim succeeds == @has_windows(axis, width)
  claim if succeeds {
    axis < @rank and 1 <= width <= @counts()[axis] and result.rank == @rank + 1
  }

  claim if succeeds {
    result.counts()
      == @counts().with_item_at(axis, @counts()[axis] - width + 1).with_item_at(@rank, width)
  }

  claim if succeeds {
    every index: Index {
      result.address(index) == @address(index.with_item_at(axis, index[axis] + index[@rank]))
    }
  }

  claim if succeeds { result.lies_within(self) }

  whole = @axis(axis)
  if not (1 <= width <= whole.count) { fail :out_of_range }
  if @rank == max_rank { fail :too_many_axes }

  var slots = @slots
  slots[axis].count = whole.count - width + 1
  slots[@rank] = Axis { count: width, stride: whole.stride }
  prove slots.map(slot => slot.count)
    == @counts().with_item_at(axis, whole.count - width + 1).with_item_at(@rank, width)
  check_counts(slots)
  proof {
    totals_after_change(@slots, axis, slots[axis])
    totals_after_change(@slots.with_item_at(axis, slots[axis]), @rank, slots[@rank])
    windows_cover(whole, slots[axis], slots[@rank])
  }

  View { start: @start, rank: @rank + 1, slots }
}

// Shows the same elements, in the same order, in another shape. This fails if they wouldn't be
// evenly spaced along each new axis, since then only a copy could have that shape.
pub fn View.regroup(self, counts: [Int]) -> View fails Trap {
  claim never panics
  claim succeeds == @can_regroup(counts)
  claim if product(counts) != product(@counts()) { fails }
  claim if succeeds {
    result.counts()[..result.rank] == counts and result.addresses() == @addresses()
  }

  claim if succeeds { result.is_empty() or result.lies_within(self) }

  proof regrouping_keeps_size(self, counts)
  shaped = packed(0, counts)
  if shaped.size() != @size() { fail :shape_mismatch }
  if shaped.size() == 0 { return shaped }

  // The new axes are split off `run`, starting with the last. Whenever one doesn't divide it, the
  // run takes in the last of the old axes that are left.
  var slots = shaped.slots, run = unused, left = @rank
  proof regrouping_starts(self, shaped)
  for k in reverse 0..shaped.rank {
    invariant is_partly_regrouped(@slots, left, run, slots, k), run.is_short()

    count = slots[k].count
    prove slots.map(slot => slot.count) == shaped.counts()
    proof size_is_the_product(slots)
    while run.count % count != 0 {
      // Taking in an old axis moves no element.
      invariant is_partly_regrouped(@slots, left, run, slots, k + 1), run.is_short()
      decreases left

      proof run_can_grow(@slots, left, run, slots, k)
      left -= 1
      proof lengths_are_short(self, left)
      longer = joined(@slots[left], run) else {
        proof no_view_fits(self, counts, left, run, slots, k)
        fail :needs_copy
      }

      proof run_grows(@slots, left, run, longer, slots, k + 1)
      run = longer
    }

    spec (before, whole) = (slots, run)
    proof split_is_short(run, count)
    slots[k].stride = run.stride
    run = Axis { count: run.count / count, stride: count * run.stride }
    proof run_splits(@slots, left, whole, before, k, run, slots)
  }

  proof regrouping_ends(@slots, left, run, slots)
  view = View { start: @start, rank: shaped.rank, slots }
  proof alike_addresses(self, view)
  view
}

// One axis that has the elements of these two, or none if they aren't evenly spaced.
fn joined(outer: Axis, inner: Axis) -> Axis? {
  proved require outer.is_short(), inner.is_short(), outer.count * inner.count <= max_elements
  claim never panics
  claim if result is some(whole) {
    is_join(whole, outer, inner) and whole.is_short()
  } else {
    outer.count > 1 and inner.count > 1 and outer.stride != inner.count * inner.stride
  }

  if inner.count == 1 { return outer }
  if outer.count > 1 and outer.stride != inner.count * inner.stride { return none }
  Axis { count: outer.count * inner.count, stride: inner.stride }
}

// Checks a reduction's shapes, and gives its destination an axis of 1 for each that's reduced.
pub fn lined_up(destination: View, source: View, axes: [u8]) -> View fails Trap {
  claim never panics
  claim succeeds == reduces_to(source.shape(), axes, destination.shape())
  claim if succeeds {
    result.rank == source.rank and every k in 0..max_rank {
      result.counts()[k] == if lists(axes, k) { 1 } else { source.counts()[k] }
    }
  }

  claim if succeeds {
    result.addresses() == destination.addresses()
      and result.bottom() == destination.bottom()
      and result.top() == destination.top()
      and result.lies_within(destination)
  }

  if axes.any(axis => axis >= source.rank) { fail :no_such_axis }
  counts = source.shape()
  var kept = List<Int>()
  for k, count in counts {
    invariant kept == without_axes(counts[..k], axes)

    prove counts[..k + 1][..k] == counts[..k]
    if not axes.has(u8(k)) { kept.push(count) }
  }

  proof shape.each_axis_takes_one(counts, axes)
  if kept.size + axes.size != source.rank { fail :repeated_axis }
  if kept != destination.shape() { fail :shape_mismatch }

  var totals = destination
  for k in 0..source.rank {
    spec added = k - without_axes(counts[..k], axes).size

    invariant totals.rank == kept.size + added, totals.rank >= k
    invariant every j in 0..k {
      totals.counts()[j] == if lists(axes, j) { 1 } else { counts[j] }
    }

    invariant every j in k..totals.rank { totals.counts()[j] == kept[j - added] }
    invariant totals.addresses() == destination.addresses(), totals.lies_within(destination)

    prove counts[..k + 1][..k] == counts[..k]
    proof shape.kept_axes_grow(counts, axes, k + 1)
    if axes.has(u8(k)) { totals = totals.broadcast(u8(k), 1) }
  }

  totals
}

// Shortens each axis along which the view only repeats to one element.
internal fn View.without_broadcasts(self) -> View {
  proved require not @is_empty()
  claim never panics
  claim result.start == @start and result.rank == @rank and result.strides() == @strides()
  claim every k in 0..max_rank {
    result.counts()[k] == if @strides()[k] == 0 { 1 } else { @counts()[k] }
  }

  claim result.bottom() == @bottom() and result.top() == @top() and not result.is_empty()

  var slots = @slots
  for edit slot in slots {
    if slot.stride == 0 { slot.count = 1 }
  }

  proof {
    shape.bulk_grows(slots.map(slot => slot.count), @counts())
    same_extents(slots, @slots)
  }

  View { ..self, slots }
}

// Repeats each axis that has one element, until it's as long as the other view's.
internal fn View.broadcast_like(self, other: View) -> View {
  proved require @broadcasts_to(other)
  claim never panics
  claim result.rank == @rank and result.counts() == other.counts()
  claim result.bottom() == @bottom() and result.top() == @top()
  claim result.repeats(self)

  var slots = @slots
  for k in 0..@rank {
    if slots[k].count == 1 { slots[k] = Axis { count: other.slots[k].count, stride: 0 } }
  }

  prove slots.map(slot => slot.count) == other.counts()
  view = View { ..self, slots }
  proof {
    same_extents(slots, @slots)
    zero_strides_repeat(view, self)
  }

  view
}

// A line of all the cells from the lowest element to the highest.
internal fn View.spanned(self) -> View {
  proved require @top() < max_elements
  claim never panics
  claim result.is_packed_at(@bottom()) and result.top() == @top() and not result.is_empty()

  var slots = [unused; max_rank]
  slots[0] = Axis { count: @span(), stride: 1 }
  spec counts = slots.map(slot => slot.count)
  proof {
    unfold bulk(counts) 9
    prove every k in 1..max_rank + 1 { product(counts[k..]) == 1 } by {
      shape.product_of_ones(counts[k..])
    }
  }

  proof packed_axes_are_short(slots)
  view = View { start: @lowest(), rank: 1, slots }
  proof packed_corners(view, max_rank)
  view
}

internal fn View.shifted(self, distance: Int) -> View {
  proved require 0 <= @bottom() + distance, @top() + distance <= max_address
  claim never panics
  claim result.rank == @rank and result.counts() == @counts()
  claim result.bottom() == @bottom() + distance and result.top() == @top() + distance
  claim every p in 0..@addresses().size { result.addresses()[p] == @addresses()[p] + distance }

  View { ..self, start: @start + distance }
}

fn View.axis(self, axis: u8) -> Axis fails Trap {
  if axis >= @rank { fail :no_such_axis }
  @slots[axis]
}

// The claims above are written in these terms.

// An element's position on each axis. Numbers past a view's rank make no difference.
pub type Index = [Int; max_rank]

pub spec fn View.address(self, index: [Int]) -> Int {
  require index.size == max_rank

  var address = @start
  for k in 0..max_rank { address += index[k] * @slots[k].stride }
  address
}

// The shape, padded with ones.
pub spec fn View.counts(self) -> [Int] { @slots.map(slot => slot.count) }

pub spec fn View.strides(self) -> [Int] { @slots.map(slot => slot.stride) }

// Whether the view has an element at this index.
pub spec fn View.has(self, index: [Int]) -> Bool { is_index(@counts(), index) }

// The address of each element, in the order of their indexes. The last index changes fastest.
pub spec fn View.addresses(self) -> [Int] {
  opaque

  claim result.size == product(@counts())
  claim every p in 0..result.size { result[p] == @address(index_at(@counts(), p)) }

  range_list(0, product(@counts())).map(p => @address(index_at(@counts(), p)))
}

// The view's elements, in the same order.
pub spec fn View.values_in(self, cells: [Int]) -> [Int] {
  opaque

  require @is_inside(cells.size)
  claim result.size == @addresses().size
  claim every p in 0..result.size { cells.get(@addresses()[p]) == result[p] }

  proof addresses_are_between_corners(self)

  @addresses().map(address => cells[address])
}

// Whether memory is as it was, outside this view.
pub spec fn View.has_every_change(self, before: [Int], after: [Int]) -> Bool {
  after.size == before.size and every address in 0..before.size {
    after[address] == before[address] or @addresses().has(address)
  }
}

// Whether two elements are in the same cell.
pub spec fn View.has_repeats(self) -> Bool {
  any q in 0..@addresses().size {
    any p in 0..q { @addresses()[p] == @addresses()[q] }
  }
}

pub spec fn View.is_empty(self) -> Bool {
  any k in 0..max_rank { @slots[k].count == 0 }
}

// The address of the corner that's lowest in memory.
pub spec fn View.bottom(self) -> Int { @start + total_below(@slots) }

pub spec fn View.top(self) -> Int { @start + total_above(@slots) }

spec fn total_below(axes: [Axis]) -> Int { axes.sum(axis => axis.below()) }

spec fn total_above(axes: [Axis]) -> Int { axes.sum(axis => axis.above()) }

spec fn Axis.below(self) -> Int {
  opaque

  claim result <= 0

  min(max(@count - 1, 0) * @stride, 0)
}

spec fn Axis.above(self) -> Int {
  opaque

  claim result >= 0

  max(max(@count - 1, 0) * @stride, 0)
}

// Whether every element is in a memory of this size, as `elements_are_between_corners` shows.
pub spec fn View.is_inside(self, memory_size: Int) -> Bool {
  @is_empty() or (0 <= @bottom() and @top() < memory_size)
}

// Whether both have elements, and neither lies wholly below the other.
pub spec fn View.meets(self, other: View) -> Bool {
  not @is_empty() and not other.is_empty() and @bottom() <= other.top() and other.bottom() <= @top()
}

pub spec fn View.lies_within(self, other: View) -> Bool {
  other.bottom() <= @bottom() and @top() <= other.top() and if other.is_empty() { @is_empty() }
}

// Whether each axis steps over all the elements of the axes after it.
pub spec fn View.is_packed(self) -> Bool {
  every k in 0..max_rank {
    @slots[k].count == 1 or @slots[k].stride == product(@counts()[k + 1..])
  }
}

// Whether the shapes are the same, but for axes on which this view has one element.
pub spec fn View.broadcasts_to(self, other: View) -> Bool {
  @rank == other.rank and shape.broadcasts(@counts(), other.counts())
}

// Whether this view shows the other's elements, repeated along the axes on which that has one.
pub spec fn View.repeats(self, other: View) -> Bool {
  every p in 0..@addresses().size {
    other.addresses().get(shape.position_in(other.counts(), @counts(), p)) == @addresses()[p]
  }
}

pub spec fn View.is_packed_at(self, start: Int) -> Bool {
  @start == start
    and @is_packed()
    and (@is_empty() or (@bottom() == start and @top() == start + product(@counts()) - 1))
}

pub proof fn elements_are_between_corners(view: View, index: [Int]) {
  require view.has(index)
  claim view.bottom() <= view.address(index) <= view.top()

  address_is_offset(view, index)
  offset_is_bounded(view.slots, index)
}

// The claims about reshaping go by index, and those about arithmetic by `addresses`. They agree.
pub proof fn address_is_listed(view: View, index: [Int]) {
  require view.has(index)
  claim view.addresses().get(position(view.counts(), index)) == view.address(index)

  shape.index_has_a_position(view.counts(), index)
}

pub proof fn addresses_are_between_corners(view: View) {
  claim every address in view.addresses() { view.bottom() <= address <= view.top() }

  prove every p in 0..view.addresses().size {
    view.bottom() <= view.addresses()[p] <= view.top()
  } by {
    shape.position_has_an_index(view.counts(), p)
    elements_are_between_corners(view, index_at(view.counts(), p))
  }
}

// A packed view's elements follow one another in memory.
pub proof fn packed_addresses(view: View) {
  require view.is_packed()
  claim every p in 0..view.addresses().size { view.addresses()[p] == view.start + p }

  prove every p in 0..view.addresses().size { view.addresses()[p] == view.start + p } by {
    index = index_at(view.counts(), p)
    shape.position_has_an_index(view.counts(), p)
    address_is_offset(view, index)
    packed_offset(view, index, max_rank)
  }
}

// Whether these counts are within the limits on a view.
pub spec fn is_shape(counts: [Int]) -> Bool {
  counts.size <= max_rank
    and (every count in counts { count >= 0 })
    and bulk(counts) <= max_elements
}

// Whether the axes have a good shape, and either no elements or both far corners in memory.
pub spec fn is_describable(start: Int, axes: [Axis], memory_size: Int) -> Bool {
  counts = axes.map(axis => axis.count)
  is_shape(counts)
    and (counts.has(0)
      or (0 <= start + total_below(axes) and start + total_above(axes) < memory_size))
}

// Whether the view has these counts, and this start and these strides wherever they matter.
pub spec fn View.is_described_by(self, start: Int, axes: [Axis]) -> Bool {
  @rank == axes.size
    and (every k in 0..@rank { @slots[k].count == axes[k].count })
    and (@is_empty()
      or (@start == start and every k in 0..@rank { axes[k].count == 1 or @slots[k] == axes[k] }))
}

pub spec fn View.can_broadcast(self, axis: Int, count: Int) -> Bool {
  axis <= @rank < max_rank and count >= 0 and bulk(@counts()) * count <= max_elements
}

pub spec fn View.has_windows(self, axis: Int, width: Int) -> Bool {
  0 <= axis < @rank < max_rank
    and 1 <= width <= @counts()[axis]
    and bulk(@counts().with_item_at(axis, @counts()[axis] - width + 1).with_item_at(@rank, width))
      <= max_elements
}

// Whether there's any view at all that has this shape, and the same cells in the same order.
pub spec fn View.can_regroup(self, counts: [Int]) -> Bool {
  opaque

  any other: View {
    other.counts()[..other.rank] == counts and other.addresses() == @addresses()
  }
}

// Whether a slice asks only for elements that an axis has. An empty one may start at its very end.
pub spec fn is_in_range(first: Int, count: Int, step: Int, available: Int) -> Bool {
  end = if count == 0 { first } else { first + (count - 1) * step + 1 }
  count >= 0 and step >= 1 and first >= 0 and end <= available
}

spec fn swapped(items: [Int], a: Int, b: Int) -> [Int] {
  require 0 <= a < items.size, 0 <= b < items.size

  items.with_item_at(a, items[b]).with_item_at(b, items[a])
}
