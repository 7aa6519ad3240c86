// Means, of ordinary readings and of those whose sum doesn't fit in a cell.

import fathom { Array, Instruction, Reduction, Traffic }
import ./helpers { cell, grid, holding, hole, line, take_counts }

const most = Int.max_value()
const least = Int.min_value()

test "a mean rounds toward zero, and a count reads nothing" {
  var machine = holding([grid([[-3, -4], [3, 4]]), line([0, 0])])
  machine.execute(:reduce(:mean, 1, 0, [1]))
  expect machine.read(1).values == [-3, 3]
  expect machine.take_traffic() == Traffic { reads: 8, writes: 6, inner_loops: 4 }
  machine.execute(:reduce(:count, 1, 0, [1]))
  expect machine.read(1).values == [2, 2]
  expect machine.take_traffic() == Traffic { writes: 2, inner_loops: 1 }
}

test "the rows of a 2 x 0 grid have counts but no means, and its columns need neither" {
  var machine = holding([grid([[], []]), line([7, 7])])
  expect machine.execute(:reduce(:mean, 1, 0, [1])) fails :nothing_to_reduce
  machine.execute(:reduce(:count, 1, 0, [1]))
  expect machine.read(1).values == [0, 0]
  machine.allocate(2, [0])
  machine.execute(:reduce(each(Reduction.all), 2, 0, [0]))
}

test "a mean divides the exact sum, even if that's just too large for a cell" {
  var machine = holding([line([most, 1]), cell(0)])
  machine.execute(:reduce(:mean, 1, 0, [0]))
  expect machine.read(1).values == [1 << 62]
}

test "a mean is the exact sum over the count, rounded toward zero" {
  cases: List<(List<Int>, Int)> = [
    (List.filled(6, 1799000000000000000), 1799000000000000000),
    (List.filled(6000, 1799000000000000), 1799000000000000),
    ([most, most], most),
    ([most, most - 1], most - 1),
    ([least, least], least),
    ([least, least + 1], least + 1),
    ([most, most, least, least], 0),
  ]

  instruction = each(
    Instruction.reduce(:mean, 1, 0, [0]),
    Instruction.masked_reduce(:mean, 1, 0, [0], mask: 0, hole: hole, empty: hole),
  )

  for (values, mean) in cases {
    var machine = holding([line(values), cell(0)])
    machine.execute(instruction)
    expect machine.read(1).values == [mean]
  }
}

test "a sum wraps at 64 bits, unlike a mean" {
  var machine = holding([line([most, most]), cell(0)])
  machine.execute(:reduce(:sum, 1, 0, [0]))
  expect machine.read(1).values == [-2]
}

test "the means of huge columns can replace the first row" {
  rest: List<Int> = [most, hole, hole, most - 3, hole, 641]
  var machine = holding([Array { shape: [3, 3], values: [most, hole, 500] + rest }])
  machine.execute(:pick(1, 0, axis: 0, position: 0))
  machine.execute(:masked_reduce(:mean, 1, 0, [0], mask: 0, hole: hole, empty: hole))
  expect machine.cells() == [most - 1, hole, 570] + rest
}

test "a plain mean of huge columns replaces the first row, and its temporary arrays stay hidden" {
  var machine = holding([grid([[most, 10], [most - 2, 21]])])
  machine.execute(:pick(1, 0, axis: 0, position: 0))
  machine.execute(:reduce(:mean, 1, 0, [0]))
  expect machine.read(1).values == [most - 1, 15]
  expect take_counts(edit machine) == (32, 28, 26)
  machine.load(2, line([7]))
  expect machine.cells() == [most - 1, 15, most - 2, 21, 7]
}

test "a plain mean of huge readings has temporary arrays, even if nothing overlaps" {
  var machine = holding([line([most, most]), cell(0)])
  machine.execute(:reduce(:mean, 1, 0, [0]))
  expect machine.traffic.temporary_writes == 10
}

test "a masked mean that starts again still leaves out the holes" {
  var machine = holding([line([least, hole, least + 3]), cell(0)])
  machine.execute(:masked_reduce(:mean, 1, 0, [0], mask: 0, hole: hole, empty: hole))
  expect machine.read(1).values == [least + 2]
  expect take_counts(edit machine) == (22, 15, 14)
}

test "the flags beside the depths can be their mask" {
  pairs: List<Int> = [510, 1, 730, 0, 640, 1, 585, 1, 690, 1, 720, 0]
  var machine = holding([Array { shape: [2, 3, 2], values: pairs }, cell(0)])
  machine.execute(:pick(2, 0, axis: 2, position: 0))
  machine.execute(:pick(3, 0, axis: 2, position: 1))
  machine.execute(:masked_reduce(:mean, 1, 2, [0, 1], mask: 3, hole: 0, empty: hole))
  expect machine.read(1).values == [606]
  expect take_counts(edit machine) == (15, 6, 4)
}

test "the row means of every other column leave out the holes, and the columns between" {
  var machine =
    holding([grid([[500, 1, hole, 2, 521, 3], [hole, 4, hole, 5, hole, 6]]), line([0, 0])])
  machine.execute(:slice(0, 0, axis: 1, first: 0, count: 3, step: 2))
  machine.execute(:masked_reduce(:mean, 1, 0, [1], mask: 0, hole: hole, empty: hole))
  expect machine.read(1).values == [510, hole]
  expect take_counts(edit machine) == (16, 11, 8)
}

test "one flag can leave a whole row out of a mean" {
  var machine =
    holding([grid([[500, 510, 520], [900, 910, 920], [600, 610, 621]]), cell(0), line([1, 0, 1])])
  machine.execute(:broadcast(2, 2, axis: 1, count: 3))
  machine.execute(:masked_reduce(:mean, 1, 0, [0, 1], mask: 2, hole: 0, empty: hole))
  expect machine.read(1).values == [560]
  expect take_counts(edit machine) == (24, 10, 8)
}

test "a masked mean of every other reading starts again if they're huge" {
  var machine = holding([line([most, 0, hole, 0, most - 2, 0]), cell(0)])
  machine.execute(:slice(0, 0, axis: 0, first: 0, count: 3, step: 2))
  machine.execute(:masked_reduce(:mean, 1, 0, [0], mask: 0, hole: hole, empty: hole))
  expect machine.read(1).values == [most - 1]
  expect take_counts(edit machine) == (22, 15, 14)
}

fn traffic_of(instruction: Instruction, values: [Int]) -> Traffic {
  var machine = holding([line(values), cell(0)])
  machine.execute(instruction)
  machine.traffic
}

test "a mean costs more only if a total made of one of its readings would overflow" {
  mean = Instruction.reduce(:mean, 1, 0, [0])
  edge = each(1, -1) * (most / 3)
  expect traffic_of(mean, [edge, edge, edge]) == Traffic { reads: 5, writes: 3, inner_loops: 3 }
  expect traffic_of(mean, [0, 0, edge + edge.sign()])
    == Traffic { reads: 20, writes: 16, temporary_writes: 13, inner_loops: 8 }
}

test "a huge reading costs nothing if it's skipped" {
  mean = Instruction.masked_reduce(:mean, 1, 0, [0], mask: 0, hole: least, empty: 0)
  expect traffic_of(mean, [510, least, 640])
    == Traffic { reads: 10, writes: 6, temporary_writes: 4, inner_loops: 5 }
}
