fn axis(count: Int, stride: Int) -> Axis { Axis { count, stride } }

test "a packed grid has one row after another" {
  grid = packed(10, [3, 4])
  expect grid.axes() == [axis(3, 4), axis(4, 1)]
  expect grid.size() == 12 and grid.lowest() == 10 and grid.highest() == 21
}

test "a view with no axes is one cell" {
  expect describe(4, [], 5).size() == 1
  expect describe(each(-1, 5), [], 5) fails :outside_memory
}

test "a view may touch both ends of memory, and go no further" {
  axes = [axis(3, -4), axis(4, 1)]
  view = describe(8, axes, 12)
  expect view.lowest() == 0 and view.highest() == 11
  expect describe(each(7, 9), axes, 12) fails :outside_memory
}

test "an empty view is in bounds wherever it starts" {
  expect describe(-99, [axis(0, 1), axis(5, Int.max_value())], 0).shape() == [0, 5]
}

test "a reach that would wrap around to a good address is refused" {
  expect describe(0, [axis(5, 1 << 62)], 10) fails :outside_memory
  expect describe(0, [axis(2, Int.min_value()), axis(2, Int.min_value())], 10) fails :outside_memory
}

test "a shape is refused if it's past any of its limits" {
  expect packed(0, [1; 8]).rank == 8
  expect packed(0, [1; 9]) fails :too_many_axes
  expect describe(0, [axis(1, 0); 9], 1) fails :too_many_axes
  expect packed(0, [-2, -2]) fails :negative_count
  expect describe(0, [axis(1 << 24, 0), axis(1 << 24, 0)], 1).size() == 1 << 48
  expect describe(0, [axis(1 << 24, 0), axis((1 << 24) + 1, 0)], 1) fails :too_many_elements
  expect packed(0, [0, 1 << 40, 1 << 40]) fails :too_many_elements
}

test "any descriptor is refused or is inside memory" (start: Int, axes: List<Axis>, size: u16) {
  view = describe(start, axes, size) catch _ { return }
  expect view.size() == 0 or 0 <= view.lowest() <= view.highest() < size
}

test "a slice, a transpose and a reverse give the views that were worked by hand" {
  grid = packed(100, [4, 6])
  columns = grid.slice(axis: 1, first: 1, count: 3, step: 2)
  expect columns.start == 101 and columns.axes() == [axis(4, 6), axis(3, 2)]
  turned = columns.transpose(0, 1)
  expect turned.start == 101 and turned.axes() == [axis(3, 2), axis(4, 6)]
  flipped = turned.reverse(1)
  expect flipped.start == 119 and flipped.axes() == [axis(3, 2), axis(4, -6)]
}

test "a slice may reach the last element, and go no further" {
  line = packed(0, [7])
  expect line.slice(0, 0, 3, 3).highest() == 6
  expect line.slice(0, 1, 3, 3) fails :out_of_range
  expect line.slice(0, 7, 0, 1).size() == 0
  expect line.slice(0, each(-1, 8), 0, 1) fails :out_of_range
  expect line.slice(0, 0, -1, 1) fails :out_of_range
  expect line.slice(0, 3, 2, each(0, -1)) fails :out_of_range
}

test "a huge step is harmless if it's never taken, and can't wrap around if it is" {
  grid = packed(0, [7, 7])
  expect grid.slice(0, 2, 1, Int.max_value()).reverse(0).start == 14
  expect grid.slice(0, 0, 5, 1 << 62) fails :out_of_range
}

test "an axis has to exist" {
  grid = packed(0, [2, 2])
  missing: u8 = each(2, 8, 255)
  expect grid.slice(missing, 0, 1, 1) fails :no_such_axis
  expect grid.transpose(0, missing) fails :no_such_axis
  expect grid.reverse(missing) fails :no_such_axis
  expect grid.pick(missing, 0) fails :no_such_axis
  expect grid.window(missing, 1) fails :no_such_axis
}

test "a pick keeps one row or one column" {
  grid = packed(100, [4, 6])
  expect grid.pick(0, 3) == packed(118, [6])
  column = grid.pick(1, 5)
  expect column.start == 105 and column.axes() == [axis(4, 6)]
  expect grid.pick(0, each(-1, 4)) fails :out_of_range
}

test "a broadcast can go before or after the other axes" {
  line = packed(0, [3])
  expect line.broadcast(0, 5).axes() == [axis(5, 0), axis(3, 1)]
  expect line.broadcast(1, 5).axes() == [axis(3, 1), axis(5, 0)]
  expect line.broadcast(2, 5) fails :no_such_axis
  expect line.broadcast(0, -1) fails :negative_count
}

test "windows stay inside their axis" {
  grid = packed(0, [4, 6])
  expect grid.window(0, 3).axes() == [axis(2, 6), axis(6, 1), axis(3, 6)]
  expect grid.window(0, 4).shape() == [1, 6, 4]
  expect grid.window(0, each(0, 5)) fails :out_of_range
}

test "a new axis can't take a view past the limits" {
  full = packed(0, [1; 8])
  expect full.broadcast(8, 2) fails :too_many_axes
  expect full.window(0, 1) fails :too_many_axes
  long = packed(0, [1 << 40])
  expect long.broadcast(0, 1 << 40) fails :too_many_elements
  expect long.window(0, 1 << 39) fails :too_many_elements
}

test "any axis can be split, whatever its stride" {
  columns = packed(100, [4, 9]).slice(axis: 1, first: 1, count: 4, step: 2).reverse(0)
  squares = columns.regroup([2, 2, 2, 2])
  expect squares.start == 128
  expect squares.axes() == [axis(2, -18), axis(2, -9), axis(2, 4), axis(2, 2)]
}

test "axes are joined if each step of one goes on where the next ends" {
  // Every other column is evenly spaced if the rows have an even length.
  expect packed(0, [4, 6]).slice(1, 0, 3, 2).regroup([12]).axes() == [axis(12, 2)]
  expect packed(0, [4, 5]).slice(1, 0, 3, 2).regroup([12]) fails :needs_copy

  grid = packed(0, [2, 3])
  expect grid.reverse(0).reverse(1).regroup([3, 2]).axes() == [axis(3, -2), axis(2, -1)]
  expect grid.reverse(each(0, 1)).regroup([3, 2]) fails :needs_copy
  expect grid.transpose(0, 1).regroup([6]) fails :needs_copy
}

test "the stride of an axis of 1 never stands in the way" {
  expect packed(0, [2, 3]).broadcast(1, 1).regroup([6]) == packed(0, [6])
  expect packed(0, [4, 6]).slice(1, 2, 1, 1).regroup([4]).axes() == [axis(4, 6)]
}

test "repeats are joined with repeats, and with nothing else" {
  rows = packed(0, [3]).broadcast(0, 2).broadcast(0, 5)
  expect rows.regroup([10, 3]).axes() == [axis(10, 0), axis(3, 1)]
  expect rows.regroup([5, 6]) fails :needs_copy
}

test "the largest views are regrouped without overflow" {
  expect packed(0, [1 << 48]).regroup([64; 8]) == packed(0, [64; 8])
  expect packed(0, [64; 8]).regroup([1 << 48]) == packed(0, [1 << 48])
  far = (1 << 56) - 1
  wide = describe(0, [axis(2, far), axis(1 << 47, 0)], 1 << 56)
  expect wide.regroup([1, 2, 1, 1 << 47]).highest() == far
  expect wide.regroup([1 << 47, 2]) fails :needs_copy
}
