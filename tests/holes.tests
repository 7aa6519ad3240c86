// Masked instructions, worked by hand.

import fathom { Array, Axis, Machine, Traffic }

const hole = -9999

fn line(values: [Int]) -> Array { Array { shape: [values.size], values } }

// A machine with the arrays in its first registers.
fn holding(arrays: [Array]) -> Machine {
  var machine = Machine.new()
  for register, array in arrays { machine.load(u8(register), array) }
  machine
}

test "a fill doesn't take what it has written for its mask" {
  var machine = Machine.new([1, 0, 0, 1, 0])
  machine.execute(:describe(0, 1, [Axis { count: 4, stride: 1 }]))
  machine.execute(:describe(1, 0, [Axis { count: 4, stride: 1 }]))
  machine.execute(:masked_fill(0, 9, mask: 1, hole: 0))
  expect machine.cells() == [1, 9, 0, 1, 9]
  expect machine.traffic == Traffic { reads: 4, writes: 2, inner_loops: 1 }
}

test "a row is mirrored in place, around its mirror's holes" {
  var machine = holding([line([500, hole, 700, 800])])
  machine.execute(:reverse(1, 0, axis: 0))
  machine.execute(:masked_move(0, 1, mask: 1, hole: hole))
  expect machine.cells() == [800, 700, 700, 500]
}

test "a mask has to be there, and to have the destination's shape" {
  var machine = holding([line([1, 2]), line([3, 4]), line([1, 1, 1])])
  before = machine
  expect machine.execute(:masked_fill(0, 9, mask: 2, hole: 0)) fails :shape_mismatch
  expect machine.execute(:masked_move(0, 1, mask: 2, hole: 0)) fails :shape_mismatch
  expect machine.execute(:masked_move(0, 1, mask: 3, hole: 0)) fails :empty_register
  expect machine == before
}

test "a destination can't repeat a cell, even if nothing is selected" {
  var machine = holding([line([hole])])
  machine.execute(:broadcast(0, 0, axis: 0, count: 2))
  expect machine.execute(:masked_fill(0, 9, mask: 0, hole: hole)) fails :repeated_destination
}
