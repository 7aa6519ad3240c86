// The terms in which claims say which cells nested loops visit, and in what order.

part proofs/route

import ./shape { is_index, position, product }
import ./view { max_elements }

// An address, or a stride, for each of four operands. With fewer, the last one is repeated, so a
// mask that comes last is always in `mask`. In a reduction, `to` is a total and `left` its input.
pub spec data Point { to: Int, left: Int, right: Int, mask: Int }

pub spec fn point(numbers: [Int]) -> Point {
  require numbers.size >= 1

  last = numbers.size - 1
  Point {
    to: numbers[0],
    left: numbers[min(1, last)],
    right: numbers[min(2, last)],
    mask: numbers[min(3, last)],
  }
}

pub spec fn Point.moved(self, stride: Point, times: Int) -> Point {
  Point {
    to: @to + times * stride.to,
    left: @left + times * stride.left,
    right: @right + times * stride.right,
    mask: @mask + times * stride.mask,
  }
}

pub spec fn Point.scaled(self, times: Int) -> Point {
  Point { to: times * @to, left: times * @left, right: times * @right, mask: times * @mask }
}

// With the first two of that many operands exchanged.
pub spec fn Point.exchanged(self, operands: Int) -> Point {
  if operands == 2 {
    Point { to: @left, left: @to, right: @to, mask: @to }
  } else {
    Point { to: @left, left: @to, right: @right, mask: @mask }
  }
}

// One loop of a nest.
pub spec data Level { count: Int, stride: Point }

pub spec fn Level.backward(self) -> Level { Level { count: @count, stride: @stride.scaled(-1) } }

pub spec fn counts_of(levels: [Level]) -> [Int] { levels.map(level => level.count) }

// The points of one pass through a loop.
pub spec fn run(start: Point, stride: Point, count: Int) -> [Point] {
  decreases count
  claim result.size == max(count, 0)
  claim every i in 0..count { result[i] == start.moved(stride, i) }

  if count <= 0 {
    []
  } else {
    run(start, stride, count - 1) + [start.moved(stride, count - 1)]
  }
}

// A run from each of the starts in turn.
pub spec fn runs(starts: [Point], stride: Point, count: Int) -> [Point] {
  claim result.size == starts.size * max(count, 0)

  if starts.size == 0 { return [] }
  runs(starts[..starts.size - 1], stride, count) + run(starts[starts.size - 1], stride, count)
}

// Every point that the loops visit, in order. The last level is the innermost.
pub spec fn route(start: Point, levels: [Level]) -> [Point] {
  if levels.size == 0 { return [start] }
  inner = levels[levels.size - 1]
  runs(route(start, levels[..levels.size - 1]), inner.stride, inner.count)
}

// The route if loop k only makes some groups of its passes, with each group as the innermost loop.
pub spec fn grouped(
  start: Point,
  levels: [Level],
  k: Int,
  first: Int,
  groups: Int,
  group_size: Int,
) -> [Point] {
  opaque

  require 0 <= k < levels.size

  stride = levels[k].stride
  outer = levels.with_item_at(k, Level { count: groups, stride: stride.scaled(group_size) })
  route(start.moved(stride, first), outer + [Level { count: group_size, stride }])
}

// Where the loops are, when each has made the number of passes that the index gives.
pub spec fn reached(start: Point, levels: [Level], index: [Int]) -> Point {
  require levels.size <= index.size

  if levels.size == 0 { return start }
  last = levels.size - 1
  reached(start, levels[..last], index).moved(levels[last].stride, index[last])
}

// The last point of a route.
pub spec fn far_end(start: Point, levels: [Level]) -> Point {
  if levels.size == 0 { return start }
  last = levels.size - 1
  far_end(start, levels[..last]).moved(levels[last].stride, levels[last].count - 1)
}

// Whether every address is in a memory of this size.
pub spec fn are_inside(points: [Point], size: Int) -> Bool {
  every each in points {
    0 <= each.to < size
      and 0 <= each.left < size
      and 0 <= each.right < size
      and 0 <= each.mask < size
  }
}

// Whether the destination's address is over `gap` higher at each point than at the ones before.
pub spec fn climbs_by(points: [Point], gap: Int) -> Bool {
  every q in 0..points.size {
    every p in 0..q { points[p].to + gap < points[q].to }
  }
}

pub spec fn climbs(points: [Point]) -> Bool { climbs_by(points, 0) }

// Whether no two points have the same destination.
pub spec fn are_distinct(points: [Point]) -> Bool {
  every q in 0..points.size {
    every p in 0..q { points[p].to != points[q].to }
  }
}

// Whether the points could be a view's elements in a real memory.
pub spec fn are_realistic(points: [Point]) -> Bool {
  opaque

  points.size <= max_elements and are_inside(points, max_elements)
}
