// Masked instructions, worked by hand.

import fathom { Array, Axis, Machine, Traffic }

const hole = -9999

fn line(values: [Int]) -> Array { Array { shape: [values.size], values } }

// A machine with the arrays in its first registers.
fn holding(arrays: [Array]) -> Machine {
  var machine = Machine.new()
  for register, array in arrays { machine.load(u8(register), array) }
  machine
}

fn grid() -> Array {
  Array { shape: [2, 3], values: [510, hole, 640, 585, hole, hole] }
}

test "the tides come off a grid that's its own mask, with no copy" {
  var machine = holding([grid(), line([20, 40])])
  machine.execute(:broadcast(1, 1, axis: 1, count: 3))
  machine.execute(:masked_combine(:subtract, 0, 0, 1, mask: 0, hole: hole))
  expect machine.read(0).values == [490, hole, 620, 545, hole, hole]
  expect machine.traffic == Traffic { reads: 12, writes: 3, inner_loops: 2 }
}

test "a comparison's result is a mask" {
  var machine = holding([line([510, 640, 585]), line([0, 0, 0])])
  machine.execute(:combine_value(:less, 1, 0, 600))
  machine.execute(:masked_combine_value(:add, 0, 0, 100, mask: 1, hole: 0))
  expect machine.read(0).values == [610, 640, 685]
}

test "a zero among the divisors traps only if it's selected" {
  var machine = holding([line([1, 1, 1]), line([1095, 77, -7]), line([2, 0, 2]), line([1, 1, 0])])
  before = machine
  expect machine.execute(
    :masked_combine(:divide, 0, 1, 2, mask: 3, hole: 0)
  ) fails :division_by_zero
  expect machine == before

  machine.execute(:masked_combine(:divide, 0, 1, 2, mask: 2, hole: 0))
  expect machine.read(0).values == [547, 1, -3]
  expect machine.traffic == Traffic { reads: 12, writes: 2, inner_loops: 2 }
}

test "dividing by the number 0 traps, even if nothing is selected" {
  var machine = holding([line([hole])])
  expect machine.execute(
    :masked_combine_value(:divide, 0, 0, 0, mask: 0, hole: hole)
  ) fails :division_by_zero
}

test "both sources and the mask can each need a copy" {
  var machine = holding([line([1, hole, 3, 4])])
  machine.execute(:reverse(1, 0, axis: 0))
  machine.execute(:masked_combine(:add, 0, 1, 1, mask: 1, hole: hole))
  expect machine.cells() == [8, 6, 3, 2]
  expect machine.traffic == Traffic { reads: 22, writes: 15, temporary_writes: 12, inner_loops: 4 }
}

test "a fill doesn't take what it has written for its mask" {
  var machine = Machine.new([1, 0, 0, 1, 0])
  machine.execute(:describe(0, 1, [Axis { count: 4, stride: 1 }]))
  machine.execute(:describe(1, 0, [Axis { count: 4, stride: 1 }]))
  machine.execute(:masked_fill(0, 9, mask: 1, hole: 0))
  expect machine.cells() == [1, 9, 0, 1, 9]
  expect machine.traffic == Traffic { reads: 4, writes: 2, inner_loops: 1 }
}

test "a row is mirrored in place, around its mirror's holes" {
  var machine = holding([line([500, hole, 700, 800])])
  machine.execute(:reverse(1, 0, axis: 0))
  machine.execute(:masked_move(0, 1, mask: 1, hole: hole))
  expect machine.cells() == [800, 700, 700, 500]
}

test "a mask has to be there, and to have the destination's shape" {
  var machine = holding([line([1, 2]), line([3, 4]), line([1, 1, 1])])
  before = machine
  expect machine.execute(:masked_fill(0, 9, mask: 2, hole: 0)) fails :shape_mismatch
  expect machine.execute(:masked_move(0, 1, mask: 2, hole: 0)) fails :shape_mismatch
  expect machine.execute(:masked_move(0, 1, mask: 3, hole: 0)) fails :empty_register
  expect machine == before
}

test "a destination can't repeat a cell, even if nothing is selected" {
  var machine = holding([line([hole])])
  machine.execute(:broadcast(0, 0, axis: 0, count: 2))
  expect machine.execute(:masked_fill(0, 9, mask: 0, hole: hole)) fails :repeated_destination
}
