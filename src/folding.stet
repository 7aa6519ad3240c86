// The running totals that reductions keep, and how those come to hold the right results.

import ./formula { Formula, selects }
import ./instruction { Operator, Reduction }
import ./route { Point, are_distinct, are_inside }
import ./traffic { Traffic }

// How a running total takes in its inputs.
pub type Fold =
  | sum
  | min
  | max
  // A mean's sum, which watches for a huge input: one that's further from 0 than the threshold. If
  // there's none, the sum hasn't wrapped.
  | watched_sum(threshold: Threshold)

pub type Threshold = Int where it >= 0

// What a pass over a reduction's inputs cost, and whether any of them was huge.
pub data Pass { traffic: Traffic = Traffic {}, met_huge: Bool = false }

pub fn Pass.add(edit self, more: Pass) {
  @traffic.add(more.traffic)
  if more.met_huge { @met_huge = true }
}

// An address, or a stride, for each operand of a reduction's nest. Without a mask, `mask` is
// unused.
pub data Operands { total: Int, input: Int, mask: Int }

pub inline fn Operands.new<n>(numbers: [Int; n]) -> Operands {
  Operands { total: numbers[0], input: numbers[1], mask: numbers[n - 1] }
}

// The running total that a reduction needs, if each has at most that many inputs. A count needs
// none.
pub fn fold_for(reduction: Reduction, inputs_each: Int) -> Fold? {
  proved require inputs_each >= 1

  match reduction {
    :sum => :sum
    :min => :min
    :max => :max
    :count => none
    :mean => :watched_sum(Int.max_value() / inputs_each)
  }
}

// What each total starts from.
pub fn Fold.identity(self) -> Int {
  match self {
    :sum | :watched_sum(_) => 0
    :min => Int.max_value()
    :max => Int.min_value()
  }
}

pub inline fn Fold.operator(self) -> Operator {
  claim result == operator_of(self)

  match self {
    :sum | :watched_sum(_) => :add
    :min => :min
    :max => :max
  }
}

// Only a watched sum finds anything huge.
pub inline fn Fold.is_huge(self, value: Int) -> Bool {
  claim never panics
  claim result == exceeds(value, threshold_of(self))

  // One comparison is faster than two.
  self is :watched_sum(threshold) and u64.wrap(value +% threshold) > 2 * u64(threshold)
}

// The rest of this file is only for claims.

// The reduction whose result a finished total is.
pub spec fn reduction_of(fold: Fold) -> Reduction {
  match fold {
    :sum | :watched_sum(_) => :sum
    :min => :min
    :max => :max
  }
}

pub spec fn operator_of(fold: Fold) -> Operator {
  match fold {
    :sum | :watched_sum(_) => :add
    :min => :min
    :max => :max
  }
}

pub spec fn threshold_of(fold: Fold?) -> Int? {
  if fold is some(:watched_sum(threshold)) { threshold } else { none }
}

pub spec fn exceeds(value: Int, threshold: Int?) -> Bool {
  threshold is some(most) and (value > most or value < -most)
}

// Whether any of the points takes a huge element to its total.
pub spec fn brings_huge(cells: [Int], points: [Point], threshold: Int?) -> Bool {
  any each in points { exceeds(cells.get(each.left) else 0, threshold) }
}

// Whether any of the values is selected and huge. With no hole, the masks are ignored.
pub spec fn has_huge(values: [Int], masks: [Int], hole: Int?, threshold: Int?) -> Bool {
  opaque

  any p in 0..values.size {
    selects(hole, masks.get(p) else 0) and exceeds(values[p], threshold)
  }
}

// Whether a reduction of the values to that many totals is a mean that has to start again.
pub spec fn restarts(
  reduction: Reduction,
  values: [Int],
  masks: [Int],
  hole: Int?,
  totals: Int,
) -> Bool {
  reduction is :mean
    and 1 <= totals <= values.size
    and has_huge(values, masks, hole, Int.max_value() / (values.size / totals))
}

pub spec fn folded(operator: Operator, first: Int, values: [Int]) -> Int {
  if values.size == 0 { return first }
  last = values.size - 1
  operator.applied(folded(operator, first, values[..last]), values[last])
}

// The elements that the points take to the total at this address, in order.
pub spec fn inputs(cells: [Int], points: [Point], address: Int) -> [Int] {
  points.filter(each => each.to == address).map(each => cells.get(each.left) else 0)
}

// Whether the points are in memory, and none of their inputs is a total.
pub spec fn can_fold(points: [Point], size: Int) -> Bool {
  are_inside(points, size) and every a in points {
    every b in points { a.to != b.left }
  }
}

// Whether each cell has had its inputs folded into it. One that has none is as it was.
pub spec fn has_folded(operator: Operator, before: [Int], after: [Int], points: [Point]) -> Bool {
  opaque

  after.size == before.size and every address in 0..before.size {
    after[address] == folded(operator, before[address], inputs(before, points, address))
  }
}

proof fn folded_in_two(operator: Operator, first: Int, a: [Int], b: [Int]) {
  claim folded(operator, first, a + b) == folded(operator, folded(operator, first, a), b)
}

pub proof fn no_inputs(cells: [Int], points: [Point], address: Int) {
  require every each in points { each.to != address }
  claim inputs(cells, points, address) == []
}

proof fn same_inputs(a: [Int], b: [Int], points: [Point], address: Int) {
  require every each in points { a.get(each.left) == b.get(each.left) }
  claim inputs(a, points, address) == inputs(b, points, address)
}

pub proof fn inputs_in_any_order(cells: [Int], a: [Point], b: [Point], address: Int) {
  require is_permutation(a, b)
  claim is_permutation(inputs(cells, a, address), inputs(cells, b, address))
  claim inputs(cells, a, address).size == inputs(cells, b, address).size
}

// Folding the first points leaves the next ones their inputs.
pub proof fn brings_huge_on(
  fold: Fold,
  before: [Int],
  middle: [Int],
  points: [Point],
  done: Int,
  next: Int,
) {
  spec threshold = threshold_of(fold)

  require 0 <= done <= next <= points.size, can_fold(points, before.size)
  require has_folded(operator_of(fold), before, middle, points[..done])

  claim brings_huge(before, points[..next], threshold)
    == (brings_huge(before, points[..done], threshold)
      or brings_huge(middle, points[done..next], threshold))
}

pub proof fn has_folded_on(
  operator: Operator,
  before: [Int],
  middle: [Int],
  now: [Int],
  points: [Point],
  done: Int,
  next: Int,
) {
  require 0 <= done <= next <= points.size, can_fold(points, before.size)
  require has_folded(operator, before, middle, points[..done])
  require has_folded(operator, middle, now, points[done..next])
  claim has_folded(operator, before, now, points[..next])

  (earlier, later) = (points[..done], points[done..next])
  prove every each in later { middle[each.left] == before[each.left] }

  prove every address in 0..before.size {
    now[address] == folded(operator, before[address], inputs(before, points[..next], address))
  } by {
    same_inputs(middle, before, later, address)
    prove inputs(before, earlier + later, address)
      == inputs(before, earlier, address) + inputs(before, later, address)
    folded_in_two(
      operator,
      before[address],
      inputs(before, earlier, address),
      inputs(before, later, address),
    )
  }
}

// A run whose points all go to one total.
pub proof fn one_total(
  operator: Operator,
  cells: [Int],
  points: [Point],
  address: Int,
  total: Int,
) {
  require 0 <= address < cells.size, every each in points { each.to == address }
  require total == folded(operator, cells[address], points.map(each => cells.get(each.left) else 0))
  claim has_folded(operator, cells, cells.with_item_at(address, total), points)
}

// A run whose points each go to a total of their own, which is also the formula's left operand.
pub proof fn separate_totals(
  operator: Operator,
  before: [Int],
  after: [Int],
  points: [Point],
  updates: [Point],
) {
  require are_distinct(points), updates.size == points.size
  require every p in 0..points.size {
    updates[p]
      == Point { to: points[p].to, left: points[p].to, right: points[p].left, mask: points[p].left }
  }

  require Formula(:combined(operator, none)).has_written(before, after, updates)
  claim has_folded(operator, before, after, points)

  prove every address in 0..before.size {
    after[address] == folded(operator, before[address], inputs(before, points, address))
  }
}

pub proof fn folding_reduces(fold: Fold, values: [Int]) {
  require every value in values { Int.min_value() <= value <= Int.max_value() }
  require reduction_of(fold) is :sum or values.size > 0
  claim reduction_of(fold).gives(values, folded(operator_of(fold), fold.identity(), values))

  if values.size > 0 {
    last = values.size - 1
    if reduction_of(fold) is :sum or last > 0 { folding_reduces(fold, values[..last]) }
  }
}

pub proof fn order_is_nothing(fold: Fold, a: [Int], b: [Int], total: Int) {
  require is_permutation(a, b), reduction_of(fold).gives(a, total)
  claim reduction_of(fold).gives(b, total)
}

pub proof fn sum_becomes_mean(values: [Int], most_inputs: Int, sum: Int) {
  require 0 < values.size <= most_inputs, Reduction.sum.gives(values, sum)
  require every value in values { not exceeds(value, Int.max_value() / most_inputs) }
  claim Reduction.mean.gives(values, Operator.divide.applied(sum, values.size))

  threshold = Int.max_value() / most_inputs
  prove -threshold * values.size <= values.sum() <= threshold * values.size
}
