// Means of readings whose sum doesn't fit in a cell.

import fathom { Array, Instruction, Machine, Traffic }

const hole = -9999
const most = Int.max_value()
const least = Int.min_value()

// Register 0 holds the readings, and register 1 a cell for their total.
fn with_line(values: [Int]) -> Machine {
  var machine = Machine.new()
  machine.load(0, Array { shape: [values.size], values })
  machine.allocate(1, [])
  machine
}

test "a mean is the exact sum over the count, rounded toward zero" {
  cases: List<(List<Int>, Int)> = [
    (List.filled(6, 1799000000000000000), 1799000000000000000),
    (List.filled(6000, 1799000000000000), 1799000000000000),
    ([most, most], most),
    ([most, most - 1], most - 1),
    ([least, least], least),
    ([least, least + 1], least + 1),
    ([most, most, least, least], 0),
  ]

  instruction = each(
    Instruction.reduce(:mean, 1, 0, [0]),
    Instruction.masked_reduce(:mean, 1, 0, [0], mask: 0, hole: hole, empty: hole),
  )

  for (values, mean) in cases {
    var machine = with_line(values)
    machine.execute(instruction)
    expect machine.read(1).values == [mean]
  }
}

test "a sum still wraps" {
  var machine = with_line([most, most])
  machine.execute(:reduce(:sum, 1, 0, [0]))
  expect machine.read(1).values == [-2]
}

test "the means of huge columns can replace the first row" {
  rest: List<Int> = [most, hole, hole, most - 3, hole, 641]
  var machine = Machine.new()
  machine.load(0, Array { shape: [3, 3], values: [most, hole, 500] + rest })
  machine.execute(:pick(1, 0, axis: 0, position: 0))
  machine.execute(:masked_reduce(:mean, 1, 0, [0], mask: 0, hole: hole, empty: hole))
  expect machine.cells() == [most - 1, hole, 570] + rest
}

fn traffic_of(instruction: Instruction, values: [Int]) -> Traffic {
  var machine = with_line(values)
  machine.execute(instruction)
  machine.traffic
}

test "a mean costs more only if a total made of one of its readings would overflow" {
  mean = Instruction.reduce(:mean, 1, 0, [0])
  edge = each(1, -1) * (most / 3)
  expect traffic_of(mean, [edge, edge, edge]) == Traffic { reads: 5, writes: 3, inner_loops: 3 }
  expect traffic_of(mean, [0, 0, edge + edge.sign()])
    == Traffic { reads: 20, writes: 16, temporary_writes: 13, inner_loops: 8 }
}

test "a huge reading costs nothing if it's skipped" {
  mean = Instruction.masked_reduce(:mean, 1, 0, [0], mask: 0, hole: least, empty: 0)
  expect traffic_of(mean, [510, least, 640])
    == Traffic { reads: 10, writes: 6, temporary_writes: 4, inner_loops: 5 }
}
