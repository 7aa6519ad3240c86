// Inputs that are the very same view share one temporary copy.

import fathom { Traffic }
import ./helpers { grid, holding, hole, line, take_counts }

test "a grid that's its own mask is transposed in place with one copy" {
  var machine = holding([grid([[1, hole], [3, 4]])])
  machine.execute(:transpose(1, 0, 0, 1))
  machine.execute(:masked_move(0, 1, mask: 1, hole: hole))
  expect machine.cells() == [1, 3, 3, 4]
  expect machine.traffic == Traffic { reads: 11, writes: 7, temporary_writes: 4, inner_loops: 3 }
}

test "one view in three registers is copied once" {
  var machine = holding([grid([[1, 2], [3, 4]])])
  for register in u8(1)..4 { machine.execute(:transpose(register, 0, 0, 1)) }
  machine.execute(:masked_combine(:add, 0, 1, 2, mask: 3, hole: hole))
  expect machine.cells() == [2, 6, 4, 8]
  expect machine.traffic == Traffic { reads: 16, writes: 8, temporary_writes: 4, inner_loops: 3 }
}

test "two copies serve three inputs, if the mask is the same view as the first" {
  var machine = holding([grid([[10, 25], [hole, 47]])])
  machine.execute(:transpose(1, 0, 0, 1))
  machine.execute(:reverse(2, 0, axis: 1))
  machine.execute(:transpose(3, 0, 0, 1))
  machine.execute(:masked_combine(:add, 0, 1, 2, mask: 3, hole: hole))
  expect machine.read(0) == grid([[35, 25], [72, -9952]])
  expect take_counts(edit machine) == (18, 11, 8)
}

test "a line's reverse is squared into it with one copy" {
  var machine = holding([line([1, 2, 3])])
  machine.execute(:reverse(1, 0, axis: 0))
  machine.execute(:combine(:multiply, 0, 1, 1))
  expect machine.cells() == [9, 4, 1]
  expect machine.traffic == Traffic { reads: 9, writes: 6, temporary_writes: 3, inner_loops: 2 }
}

test "a stride that's never followed doesn't make a view another one" {
  var machine = holding([grid([[1, 2, 3]])])
  machine.execute(:reverse(1, 0, axis: 1))
  machine.execute(:slice(2, 1, axis: 0, first: 0, count: 1, step: 1))
  expect machine.view(1).axes() != machine.view(2).axes()
  machine.execute(:combine(:multiply, 0, 1, 2))
  expect machine.cells() == [9, 4, 1]
  expect machine.traffic == Traffic { reads: 9, writes: 6, temporary_writes: 3, inner_loops: 2 }
}
