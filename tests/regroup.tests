// Regrouping, on small lines and grids.

import fathom { Array, Traffic, Trap }
import ./helpers { grid, holding, hole, line, trap_of }

const six: List<Int> = [1, 2, 3, 4, 5, 6]

test "a line becomes a grid, then another in its own register, and then the line again" {
  var machine = holding([line(six)])
  machine.execute(:regroup(1, 0, [2, 3]))
  expect machine.read(1) == Array { shape: [2, 3], values: six }
  machine.execute(:regroup(1, 1, [3, 2]))
  expect machine.read(1) == Array { shape: [3, 2], values: six }
  machine.execute(:regroup(2, 1, [6]))
  expect machine.read(2) == machine.read(0)
  expect machine.cells() == six and machine.traffic == Traffic {}
}

test "a grid with holes is cut into squares, which are their own mask" {
  soundings = grid([
    [500, 690, 910, 930],
    [510, 680, 920, 940],
    [hole, hole, 930, 580],
    [hole, hole, 940, hole],
  ])

  var machine = holding([soundings])
  machine.allocate(2, [2, 2])
  machine.execute(:regroup(1, 0, [2, 2, 2, 2]))
  machine.execute(:masked_reduce(:min, 2, 1, [1, 3], mask: 1, hole: hole, empty: hole))
  expect machine.read(2).values == [500, 910, hole, 580]
  machine.execute(:masked_reduce(:mean, 2, 1, [1, 3], mask: 1, hole: hole, empty: hole))
  expect machine.read(2).values == [595, 925, hole, 816]
}

test "writing to a regrouped view changes its source" {
  var machine = holding([grid([[1, 2], [3, 4], [5, 6]])])
  machine.load(2, Array { shape: [4], values: [30, 40, 50, 60] })
  machine.execute(:slice(1, 0, axis: 0, first: 1, count: 2, step: 1))
  machine.execute(:regroup(1, 1, [4]))
  expect machine.read(1).values == [3, 4, 5, 6]
  machine.execute(:move(1, 2))
  expect machine.read(0) == Array { shape: [3, 2], values: [1, 2, 30, 40, 50, 60] }
}

test "a reversed line stays reversed" {
  var machine = holding([line(six)])
  machine.execute(:reverse(1, 0, axis: 0))
  machine.execute(:regroup(2, 1, [2, 1, 3]))
  expect machine.read(2) == Array { shape: [2, 1, 3], values: [6, 5, 4, 3, 2, 1] }
}

test "one element can have no axes, or several" {
  var machine = holding([grid([[7]])])
  machine.execute(:regroup(1, 0, []))
  expect machine.read(1) == Array { shape: [], values: [7] }
  machine.execute(:regroup(2, 1, [1, 1, 1]))
  expect machine.read(2) == Array { shape: [1, 1, 1], values: [7] }
}

test "no elements can take any shape that has none, within the limits" {
  var machine = holding([grid([[], []])])
  machine.execute(:regroup(1, 0, [0, 5]))
  expect machine.read(1) == Array { shape: [0, 5], values: [] }
  expect machine.execute(:regroup(1, 0, [])) fails :shape_mismatch
  expect machine.execute(:regroup(1, 0, [2])) fails :shape_mismatch
  expect machine.execute(:regroup(1, 0, [0, 1 << 40, 1 << 40])) fails :too_many_elements
}

test "bad counts trap after an empty source does, and leave the register as it was" {
  cases: List<(List<Int>, Trap)> = [
    ([4, 2], :shape_mismatch),
    ([6, 0], :shape_mismatch),
    ([-2, -3], :negative_count),
    ([6, 1, 1, 1, 1, 1, 1, 1, 1], :too_many_axes),
    ([-6, 1, 1, 1, 1, 1, 1, 1, 1], :too_many_axes),
    ([4294967296, 4294967296], :too_many_elements),
    ([4294967296, 4294967296, -1], :negative_count),
  ]

  var machine = holding([line(six)])
  machine.allocate(1, [2])
  before = machine
  to: u8 = each(0, 1, 2)
  for (counts, expected) in cases {
    expect trap_of(() => machine.execute(:regroup(to, 0, counts))) == expected
    expect machine.execute(:regroup(to, 9, counts)) fails :empty_register
    expect machine == before
  }
}

test "a transposed grid has to be copied before it can be a line" {
  var machine = holding([grid([[1, 2, 3], [4, 5, 6]])])
  machine.allocate(1, [3, 2])
  machine.execute(:transpose(0, 0, 0, 1))
  before = machine
  expect machine.execute(:regroup(1, 0, [6])) fails :needs_copy
  expect machine.execute(:regroup(1, 0, [7])) fails :shape_mismatch
  expect machine == before

  machine.run(fathom.encode([:move(1, 0), :regroup(1, 1, [6])]))
  expect machine.read(1) == Array { shape: [6], values: [1, 4, 2, 5, 3, 6] }
}
