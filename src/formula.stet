// What an elementwise instruction computes, and what it means to have read every input first.

import ./instruction { Operator }
import ./route { Point, are_inside }

pub type Operation =
  | constant(Int)
  | same
  // The number, if there is one, takes the place of the right operand.
  | combined(Operator, Int?)

// If there's a hole, the last operand is a mask, and the elements where it equals that are skipped.
pub data Formula { operation: Operation, hole: Int? }

pub inline fn Formula.new(operation: Operation, hole: Int? = none) -> Formula {
  Formula { operation, hole }
}

// The kernels pass an operation that's known when they're built, so no loop has to test it.
pub inline fn Operation.compute(self, left: Int, right: Int) -> Int {
  proved require @accepts(right)
  claim never panics
  claim result == @of(left, right)

  match self {
    :constant(value) => value
    :same => left
    :combined(operator, value) => apply(operator, left, value else right)
  }
}

pub inline fn apply(operator: Operator, a: Int, b: Int) -> Int {
  proved require operator is not :divide or b != 0
  claim never panics
  claim result == operator.applied(a, b)

  match operator {
    :add => a +% b
    :subtract => a -% b
    :multiply => a *% b
    // The only quotient that overflows is the least Int over -1.
    :divide => if b == -1 { 0 -% a } else { a / b }
    :min => min(a, b)
    :max => max(a, b)
    :less => Int(a < b)
    :equal => Int(a == b)
  }
}

pub spec fn Operation.of(self, left: Int, right: Int) -> Int {
  match self {
    :constant(value) => value
    :same => left
    :combined(operator, value) => operator.applied(left, value else right)
  }
}

pub spec fn Operation.sources(self) -> Int {
  match self {
    :constant(_) => 0
    :same | :combined(_, some(_)) => 1
    :combined(_, none) => 2
  }
}

pub spec fn Operation.accepts(self, right: Int) -> Bool {
  if self is :combined(:divide, value) { (value else right) != 0 } else { true }
}

// Without a hole there's no mask, and every element is selected.
pub spec fn selects(hole: Int?, mask: Int) -> Bool {
  if hole is some(skipped) { mask != skipped } else { true }
}

// How many of a mask's elements are selected.
pub spec fn count_selected(hole: Int?, masks: [Int]) -> Int {
  opaque

  claim 0 <= result <= masks.size, hole is not none or result == masks.size

  if hole is some(skipped) { masks.count(mask => mask != skipped) } else { masks.size }
}

// The mask's element at each point.
pub spec fn masks_at(cells: [Int], points: [Point]) -> [Int] {
  points.map(each => cells.get(each.mask) else 0)
}

// What's left in a cell that had `held` in it.
pub spec fn Formula.of(self, held: Int, left: Int, right: Int, mask: Int) -> Int {
  if selects(@hole, mask) { @operation.of(left, right) } else { held }
}

// How many views it works on, counting the destination and any mask.
pub spec fn Formula.operands(self) -> Int { 1 + @operation.sources() + Int(@hole is not none) }

pub spec fn Formula.accepts(self, right: Int, mask: Int) -> Bool {
  if selects(@hole, mask) { @operation.accepts(right) }
}

// Whether no point writes a cell that a later one reads or writes.
pub spec fn are_safe(points: [Point]) -> Bool {
  every q in 0..points.size {
    every p in 0..q {
      points[p].to != points[q].to
        and points[p].to != points[q].left
        and points[p].to != points[q].right
        and points[p].to != points[q].mask
    }
  }
}

// Whether the points can be worked out in turn.
pub spec fn Formula.can_write(self, cells: [Int], points: [Point]) -> Bool {
  opaque

  are_inside(points, cells.size)
    and are_safe(points)
    and every each in points { @accepts(cells[each.right], cells[each.mask]) }
}

// Whether each point's destination has the result for the cells as they were before any was
// written, and no other cell has changed.
pub spec fn Formula.has_written(self, before: [Int], after: [Int], points: [Point]) -> Bool {
  opaque

  after.size == before.size
    and are_inside(points, before.size)
    and (every each in points {
      after[each.to]
        == @of(before[each.to], before[each.left], before[each.right], before[each.mask])
    })
    and every address in 0..before.size {
      after[address] == before[address] or any each in points { each.to == address }
    }
}

pub proof fn Formula.nothing_is_written(self, cells: [Int]) { claim @has_written(cells, cells, []) }

pub proof fn Formula.point_is_inside(self, cells: [Int], points: [Point], p: Int) {
  require @can_write(cells, points), 0 <= p < points.size
  claim are_inside([points[p]], cells.size)
}

// Writing the first points leaves the next ones their inputs.
pub proof fn Formula.can_go_on(
  self,
  before: [Int],
  now: [Int],
  points: [Point],
  done: Int,
  next: Int,
) {
  require 0 <= done <= next <= points.size
  require @can_write(before, points), @has_written(before, now, points[..done])
  claim @can_write(now, points[done..next])
  claim masks_at(now, points[done..next]) == masks_at(before, points[done..next])
}

pub proof fn Formula.has_gone_on(
  self,
  before: [Int],
  middle: [Int],
  now: [Int],
  points: [Point],
  done: Int,
  next: Int,
) {
  require 0 <= done <= next <= points.size, @can_write(before, points)
  require @has_written(before, middle, points[..done])
  require @has_written(middle, now, points[done..next])
  claim @has_written(before, now, points[..next])
}

pub proof fn Formula.written_in_any_order(
  self,
  before: [Int],
  after: [Int],
  a: [Point],
  b: [Point],
) {
  require is_permutation(a, b), @has_written(before, after, a)
  claim @has_written(before, after, b)
}

pub proof fn selected_in_both(hole: Int?, cells: [Int], a: [Point], b: [Point]) {
  claim count_selected(hole, masks_at(cells, a + b))
    == count_selected(hole, masks_at(cells, a)) + count_selected(hole, masks_at(cells, b))
}

pub proof fn one_more_mask(hole: Int?, cells: [Int], points: [Point], p: Int) {
  require 0 <= p < points.size
  claim count_selected(hole, masks_at(cells, points[..p + 1]))
    == count_selected(hole, masks_at(cells, points[..p]))
      + Int(selects(hole, cells.get(points[p].mask) else 0))
}
