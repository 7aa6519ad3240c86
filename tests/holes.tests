// Masked instructions, on small grids with holes.

import fathom { Array, Axis, Instruction, Machine, Operator, Reduction, Traffic }
import ./helpers { cell, grid, holding, hole, line, take_counts }

fn soundings() -> Array { grid([[510, hole, 640], [585, hole, hole]]) }

test "the tides come off a grid that's its own mask, with no copy" {
  var machine = holding([soundings(), line([20, 40])])
  machine.execute(:broadcast(1, 1, axis: 1, count: 3))
  machine.execute(:masked_combine(:subtract, 0, 0, 1, mask: 0, hole: hole))
  expect machine.read(0).values == [490, hole, 620, 545, hole, hole]
  expect machine.traffic == Traffic { reads: 12, writes: 3, inner_loops: 2 }
}

test "a comparison's result is a mask" {
  var machine = holding([line([510, 640, 585]), line([0, 0, 0])])
  machine.execute(:combine_value(:less, 1, 0, 600))
  machine.execute(:masked_combine_value(:add, 0, 0, 100, mask: 1, hole: 0))
  expect machine.read(0).values == [610, 640, 685]
}

test "a zero among the divisors traps only if it's selected" {
  var machine = holding([line([1, 1, 1]), line([1095, 77, -7]), line([2, 0, 2]), line([1, 1, 0])])
  before = machine
  expect machine.execute(
    :masked_combine(:divide, 0, 1, 2, mask: 3, hole: 0)
  ) fails :division_by_zero
  expect machine == before

  machine.execute(:masked_combine(:divide, 0, 1, 2, mask: 2, hole: 0))
  expect machine.read(0).values == [547, 1, -3]
  expect machine.traffic == Traffic { reads: 12, writes: 2, inner_loops: 2 }
}

test "dividing by the number 0 traps, even if nothing is selected" {
  var machine = holding([line([hole])])
  expect machine.execute(
    :masked_combine_value(:divide, 0, 0, 0, mask: 0, hole: hole)
  ) fails :division_by_zero
}

test "a mask is checked before any divisor" {
  var machine = holding([line([8, 6]), line([2, 0]), line([1, 1, 1]), line([8, 6])])
  before = machine
  expect machine.execute(:masked_combine(:divide, 0, 0, 1, mask: 2, hole: 0)) fails :shape_mismatch
  expect machine.execute(
    :masked_combine(:divide, 0, 0, 1, mask: 3, hole: 0)
  ) fails :division_by_zero
  expect machine.execute(
    :masked_combine_value(:divide, 0, 0, 0, mask: 4, hole: 0)
  ) fails :empty_register
  expect machine == before
}

test "both sources and the mask can each need a copy" {
  var machine = Machine.new([1, hole, 3, 4, 50, 600])
  machine.execute(:describe(0, 0, [Axis { count: 4, stride: 1 }]))
  for register in u8(1)..4 {
    machine.execute(:describe(register, 6 - register, [Axis { count: 4, stride: -1 }]))
  }

  machine.execute(:masked_combine(:add, 0, 1, 2, mask: 3, hole: hole))
  expect machine.cells() == [650, 54, 3, 3 + hole, 50, 600]
  expect machine.traffic == Traffic { reads: 22, writes: 15, temporary_writes: 12, inner_loops: 4 }
}

test "a fill doesn't take what it has written for its mask" {
  var machine = Machine.new([1, 0, 0, 1, 0])
  machine.execute(:describe(0, 1, [Axis { count: 4, stride: 1 }]))
  machine.execute(:describe(1, 0, [Axis { count: 4, stride: 1 }]))
  machine.execute(:masked_fill(0, 9, mask: 1, hole: 0))
  expect machine.cells() == [1, 9, 0, 1, 9]
  expect machine.traffic == Traffic { reads: 4, writes: 2, inner_loops: 1 }
}

test "a row is mirrored in place, around its mirror's holes" {
  var machine = holding([line([500, hole, 700, 800])])
  machine.execute(:reverse(1, 0, axis: 0))
  machine.execute(:masked_move(0, 1, mask: 1, hole: hole))
  expect machine.cells() == [800, 700, 700, 500]
}

test "a mask has to be there, and to have the destination's shape" {
  var machine = holding([line([1, 2]), line([3, 4]), line([1, 1, 1])])
  before = machine
  expect machine.execute(:masked_fill(0, 9, mask: 2, hole: 0)) fails :shape_mismatch
  expect machine.execute(:masked_move(0, 1, mask: 2, hole: 0)) fails :shape_mismatch
  expect machine.execute(:masked_move(0, 1, mask: 3, hole: 0)) fails :empty_register
  expect machine == before
}

test "a destination can't repeat a cell, even if nothing is selected" {
  var machine = holding([line([hole])])
  machine.execute(:broadcast(0, 0, axis: 0, count: 2))
  expect machine.execute(:masked_fill(0, 9, mask: 0, hole: hole)) fails :repeated_destination
}

test "each reduction of the columns leaves out the holes" {
  (reduction, empty, expected) = each(
    (Reduction.min, hole, [510, hole, 640]),
    (Reduction.max, hole, [585, hole, 640]),
    (Reduction.sum, hole, [1095, hole, 640]),
    (Reduction.mean, hole, [547, hole, 640]),
    (Reduction.count, 0, [2, 0, 1]),
    (Reduction.count, hole, [2, hole, 1]),
  )

  var machine = holding([soundings(), line([7, 7, 7])])
  machine.execute(:masked_reduce(reduction, 1, 0, [0], mask: 0, hole: hole, empty: empty))
  expect machine.read(1).values == expected
}

test "a masked count takes one temporary array, and a masked minimum takes two" {
  var machine = holding([soundings(), line([7, 7, 7])])
  machine.execute(:masked_reduce(:count, 1, 0, [0], mask: 0, hole: hole, empty: 0))
  expect machine.read(1).values == [2, 0, 1]
  expect take_counts(edit machine) == (14, 11, 6)
  machine.execute(:masked_reduce(:min, 1, 0, [0], mask: 0, hole: hole, empty: hole))
  expect machine.read(1).values == [510, hole, 640]
  expect take_counts(edit machine) == (20, 17, 12)
}

test "the rows' means can replace a row, and the mask has the source's shape" {
  var machine = holding([grid([[5, 6], [hole, hole]])])
  machine.execute(:pick(1, 0, axis: 0, position: 1))
  before = machine
  expect machine.execute(
    :masked_reduce(:mean, 1, 0, [1], mask: 1, hole: hole, empty: -1)
  ) fails :shape_mismatch
  expect machine.execute(
    :masked_reduce(:mean, 1, 0, [1], mask: 2, hole: hole, empty: -1)
  ) fails :empty_register
  expect machine == before

  machine.execute(:masked_reduce(:mean, 1, 0, [1], mask: 0, hole: hole, empty: -1))
  expect machine.cells() == [5, 6, 5, -1]
  expect machine.traffic == Traffic { reads: 14, writes: 11, temporary_writes: 8, inner_loops: 6 }
}

test "a masked reduction of no elements is empty, and doesn't trap" {
  var machine = holding([grid([[], []]), line([7, 7])])
  machine.execute(:masked_reduce(each(Reduction.all), 1, 0, [1], mask: 0, hole: hole, empty: hole))
  expect machine.read(1).values == [hole, hole]
}

fn masked_total(reduction: Reduction, values: [Int], empty: Int) -> Int {
  var machine = holding([line(values), cell(7)])
  machine.execute(:masked_reduce(reduction, 1, 0, [0], mask: 0, hole: hole, empty: empty))
  machine.read(1).values[0]
}

test "a total isn't empty just because it ends where it began" {
  expect masked_total(:min, [Int.max_value(), hole], empty: 0) == Int.max_value()
  expect masked_total(:max, [hole, Int.min_value()], empty: 0) == Int.min_value()
  expect masked_total(:sum, [5, hole, -5], empty: hole) == 0
}

test "what the sources hold at a skipped element makes no difference" (
  elements: List<(Int, Int, Bool)>,
  operator: Operator,
  reduction: Reduction,
) {
  instruction = each(
    Instruction.masked_move(0, 1, 3, 0),
    Instruction.masked_combine(operator, 0, 1, 2, 3, 0),
    Instruction.masked_combine_value(operator, 0, 1, -1, 3, 0),
    Instruction.masked_reduce(reduction, 4, 1, [0], 3, 0, hole),
  )

  outcomes = [1, 0, hole, Int.min_value(), Int.max_value()].map(junk => {
    var machine = holding([
      line(elements.map(_ => 7)),
      line(elements.map(((left, _, is_selected)) => if is_selected { left } else { junk })),
      line(elements.map(((_, right, is_selected)) => if is_selected { right } else { junk })),
      line(elements.map(((_, _, is_selected)) => Int(is_selected))),
      cell(7),
    ])

    var has_trapped = false
    machine.execute(instruction) catch _ { has_trapped = true }
    (has_trapped, machine.read(0), machine.read(4), machine.traffic)
  })

  expect outcomes.all(outcome => outcome == outcomes[0])
}
