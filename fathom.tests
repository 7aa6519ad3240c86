// The machine's methods and its plain instructions, worked by hand.

import sim
import ./tests/helpers { grid, holding }

fn with_grid() -> Machine { holding([grid([[1, 2, 3], [4, 5, 6]])]) }

test "each way to reshape a grid shows the right readings, and moves none" {
  cases: List<(Instruction, List<Int>, List<Int>)> = [
    (:describe(1, 5, [Axis { count: 3, stride: -2 }]), [3], [6, 4, 2]),
    (:slice(1, 0, axis: 1, first: 0, count: 2, step: 2), [2, 2], [1, 3, 4, 6]),
    (:slice(1, 0, axis: 0, first: 2, count: 0, step: 1), [0, 3], []),
    (:transpose(1, 0, axis: 0, other: 1), [3, 2], [1, 4, 2, 5, 3, 6]),
    (:reverse(1, 0, axis: 1), [2, 3], [3, 2, 1, 6, 5, 4]),
    (:pick(1, 0, axis: 1, position: 2), [2], [3, 6]),
    (:broadcast(1, 0, axis: 1, count: 2), [2, 2, 3], [1, 2, 3, 1, 2, 3, 4, 5, 6, 4, 5, 6]),
    (:window(1, 0, axis: 1, width: 2), [2, 2, 2], [1, 2, 2, 3, 4, 5, 5, 6]),
    (:regroup(1, 0, [3, 1, 2]), [3, 1, 2], [1, 2, 3, 4, 5, 6]),
  ]

  for (reshape, shape, values) in cases {
    var machine = with_grid()
    machine.execute(reshape)
    expect machine.read(1) == Array { shape, values }
    expect machine.cells() == [1, 2, 3, 4, 5, 6]
  }
}

test "a slice that traps leaves its register as it was" {
  var machine = with_grid()
  expect machine.execute(:slice(0, 0, axis: 1, first: 1, count: 3, step: 1)) fails :out_of_range
  expect machine.execute(:reverse(0, 255, axis: 0)) fails :empty_register
  expect machine == with_grid()
}

test "arrays are loaded one after another, if their values fill their shapes" {
  var machine = with_grid()
  expect machine.load(1, Array { shape: [2, 2], values: [1, 2, 3] }) fails :shape_mismatch
  machine.allocate(1, [2])
  machine.load(255, Array { shape: [], values: [9] })
  expect machine.cells() == [1, 2, 3, 4, 5, 6, 0, 0, 9]
  expect machine.read(1).values == [0, 0] and machine.read(255).values == [9]
}

test "a damaged header's shape is refused, and changes nothing" {
  var machine = with_grid()
  expect machine.allocate(0, [each(1 << 48, (1 << 28) + 1)]) fails :too_large_to_allocate
  expect machine == with_grid()
}

test "a host can give its own limit for allocating, and an empty array is within it" {
  var machine = Machine.new()
  machine.allocate(0, [2, 3], limit: 6)
  expect machine.allocate(0, [7], limit: 6) fails :too_large_to_allocate
  machine.allocate(1, [0, 1000], limit: 6)
  machine.allocate(2, [1 << 48, 0])
  expect machine.cells() == [0; 6] and machine.view(0).shape() == [2, 3]
}

test "a shape with no axes needs a limit of 1, and a negative limit refuses even an empty array" {
  var machine = Machine.new()
  machine.allocate(0, [0], limit: 0)
  expect machine.allocate(0, [], limit: 0) fails :too_large_to_allocate
  machine.allocate(0, [], limit: 1)
  expect machine.allocate(0, [0], limit: -1) fails :too_large_to_allocate
}

test "a bad shape has its own trap, whatever the limit" {
  var machine = Machine.new()
  limit: Int? = each(6, none)
  expect machine.allocate(0, [-1], limit) fails :negative_count
  expect machine.allocate(0, [(1 << 48) + 1], limit) fails :too_many_elements
  expect machine.allocate(0, [10; 9], limit) fails :too_many_axes
}

test "a whole grid is filled in one inner loop" {
  var machine = with_grid()
  machine.execute(:transpose(0, 0, 0, 1))
  machine.execute(:fill(0, 7))
  expect machine.traffic == Traffic { writes: 6, inner_loops: 1 }
  expect machine.cells() == [7; 6]
}

test "a fill that's long enough for vector code sets every element" {
  var machine = Machine.new()
  machine.allocate(0, [35])
  machine.execute(:fill(0, 7))
  expect machine.cells() == [7; 35]
}

test "shifting a line either way needs no copy" {
  (size, distance) = (each(1, 7, 8, 9, 40), each(1, 7, 8, 9))
  (to, from) = each((0, distance), (distance, 0))
  var expected = List.filled_by(size + distance, i => i)
  var machine = Machine.new(expected)
  machine.execute(:describe(0, to, [Axis { count: size, stride: 1 }]))
  machine.execute(:describe(1, from, [Axis { count: size, stride: 1 }]))
  machine.execute(:move(0, 1))
  expect machine.traffic == Traffic { reads: size, writes: size, inner_loops: 1 }
  expected.copy_items(from, to, size)
  expect machine.cells() == expected
}

test "mirroring in place goes through a copy, which can't be seen afterward" {
  var machine = with_grid()
  machine.execute(:reverse(1, 0, axis: 1))
  machine.execute(:move(0, 1))
  expect machine.take_traffic()
    == Traffic { reads: 12, writes: 12, temporary_writes: 6, inner_loops: 3 }
  expect machine.execute(:describe(2, start: 6, axes: [])) fails :outside_memory
  machine.allocate(2, [1])
  expect machine.cells() == [3, 2, 1, 6, 5, 4, 0] and machine.traffic == Traffic {}
}

test "part of a grid is transposed in tiles, even in place or by a reduction" {
  var machine = Machine.new()
  machine.allocate(0, [300, 301])
  machine.allocate(1, [300, 300])
  machine.execute(:slice(0, 0, axis: 1, first: 0, count: 300, step: 1))
  machine.execute(:transpose(2, 0, 0, 1))

  // Tiles cut each of the 300 rows into two runs. The rest write the copy back, or clear totals.
  (instruction, rest) = each((Instruction.move(0, 2), 300), (Instruction.reduce(:sum, 1, 2, []), 1))
  machine.execute(instruction)
  expect machine.traffic.inner_loops == 600 + rest
}

test "a broadcast source is copied without its repeats" {
  var machine = with_grid()
  machine.execute(:pick(1, 0, axis: 1, position: 1))
  machine.execute(:broadcast(1, 1, axis: 1, count: 3))
  machine.execute(:move(0, 1))
  expect machine.traffic.temporary_writes == 2
  expect machine.cells() == [2, 2, 2, 5, 5, 5]
}

test "shapes have to match axis for axis, and a destination can't repeat a cell" {
  var machine = with_grid()
  machine.execute(:transpose(1, 0, 0, 1))
  machine.execute(:broadcast(2, 0, axis: 2, count: 1))
  machine.execute(:window(3, 0, axis: 1, width: 2))
  expect machine.execute(:move(0, each(1, 2))) fails :shape_mismatch
  expect machine.execute(:fill(3, 0)) fails :repeated_destination
  expect machine.cells() == [1, 2, 3, 4, 5, 6]
}

test "filling six cells is cheap, even if their axes weave across a large memory" {
  var machine = Machine.new(List.filled(1_000_000, 0))
  axes = [Axis { count: 3, stride: 200_000 }, Axis { count: 2, stride: 300_000 }]
  machine.execute(:describe(0, 0, axes[..]))
  allocated = sim.bytes_allocated(() => machine.execute(:fill(0, 7)))
  expect machine.cells().sum() == 42
  expect allocated < 4096
}

test "each operator gives the results that were worked by hand" {
  cases: List<(Operator, List<Int>)> = [
    (:add, [9, -5, 4]),
    (:subtract, [5, -9, 0]),
    (:multiply, [14, -14, 4]),
    (:divide, [3, -3, 1]),
    (:min, [2, -7, 2]),
    (:max, [7, 2, 2]),
    (:less, [0, 1, 0]),
    (:equal, [0, 0, 1]),
  ]

  for (operator, expected) in cases {
    var machine = Machine.new()
    machine.load(0, Array { shape: [3], values: [7, -7, 2] })
    machine.load(1, Array { shape: [3], values: [2, 2, 2] })
    machine.execute(:combine(operator, to: 1, left: 0, right: 1))
    machine.execute(:combine_value(operator, to: 0, left: 0, value: 2))
    expect machine.cells() == expected + expected
  }
}

test "arithmetic wraps at 64 bits" {
  var machine = Machine.new()
  machine.load(0, Array { shape: [9], values: List.filled(9, Int.max_value()) })
  machine.execute(:combine_value(:add, 0, 0, 1))
  machine.execute(:combine_value(each(:multiply, :divide), 0, 0, -1))
  expect machine.cells() == [Int.min_value(); 9]
}

test "if two sources need opposite directions, only one is copied" {
  var machine = Machine.new([1, 10, 100, 1000, 10000])
  for start in 0..3 {
    machine.execute(:describe(u8(start), start, [Axis { count: 3, stride: 1 }]))
  }

  machine.execute(:combine(:add, to: 1, left: 0, right: 2))
  expect machine.cells() == [1, 101, 1010, 10100, 10000]
  expect machine.traffic == Traffic { reads: 9, writes: 6, temporary_writes: 3, inner_loops: 2 }
}

test "a zero in the last divisor traps before the first quotient is written" {
  var machine = with_grid()
  machine.load(1, Array { shape: [2, 3], values: [2, 2, 2, 2, 2, 0] })
  before = machine
  expect machine.execute(:combine(:divide, 0, 0, 1)) fails :division_by_zero
  expect machine.execute(:combine_value(:divide, 0, 0, 0)) fails :division_by_zero
  expect machine == before

  // The search for a zero reads the divisor once more.
  machine.execute(:combine(:divide, 1, 1, 0))
  expect machine.traffic == Traffic { reads: 18, writes: 6, inner_loops: 2 }
}

test "a reduction totals the rows, the columns or the whole of a grid" {
  cases: List<(Reduction, List<u8>, Array)> = [
    (:sum, [0], Array { shape: [3], values: [5, 7, 9] }),
    (:sum, [1], Array { shape: [2], values: [6, 15] }),
    (:min, [1], Array { shape: [2], values: [1, 4] }),
    (:max, [1, 0], Array { shape: [], values: [6] }),
  ]

  for (reduction, axes, expected) in cases {
    var machine = with_grid()
    machine.allocate(1, expected.shape)
    machine.execute(:fill(1, 99))
    machine.execute(:reduce(reduction, 1, 0, axes))
    expect machine.read(1) == expected
  }
}

test "a whole grid is totaled in one inner loop, after one that clears the total" {
  var machine = with_grid()
  machine.allocate(1, [])
  machine.execute(:reduce(:sum, 1, 0, [0, 1]))
  expect machine.traffic == Traffic { reads: 7, writes: 2, inner_loops: 2 }
}

test "the rows' totals can replace one of the columns" {
  var machine = with_grid()
  machine.execute(:pick(1, 0, axis: 1, position: 0))
  machine.execute(:reduce(:sum, 1, 0, [1]))
  expect machine.cells() == [6, 2, 3, 15, 5, 6]
  expect machine.traffic == Traffic { reads: 10, writes: 6, temporary_writes: 4, inner_loops: 4 }
}

test "a reduction with the wrong axes traps" {
  var machine = with_grid()
  machine.allocate(1, [3])
  before = machine
  expect machine.execute(:reduce(:min, 1, 0, [1])) fails :shape_mismatch
  expect machine.execute(:reduce(:min, 1, 0, [0, 0])) fails :repeated_axis
  expect machine.execute(:reduce(:min, 1, 0, [0, 2])) fails :no_such_axis
  expect machine == before
}

test "the largest broadcast is counted at once" {
  var machine = with_grid()
  machine.execute(:describe(0, 0, [Axis { count: 1 << 48, stride: 0 }]))
  machine.execute(:describe(1, 0, []))
  machine.execute(:reduce(:count, 1, 0, [0]))
  expect machine.read(1).values == [1 << 48]
}

test "no elements have a sum of zero, and no minimum or maximum" {
  var machine = with_grid()
  machine.allocate(1, [2, 0, 3])
  expect machine.execute(:reduce(each(:min, :max), 0, 1, [1])) fails :nothing_to_reduce
  machine.execute(:reduce(:sum, 0, 1, [1]))
  expect machine.cells() == [0; 6]
}

test "a program stops at its first trap" {
  var machine = with_grid()
  code = encode([:fill(0, 7), :pick(1, 0, axis: 0, position: 2), :fill(0, 8)])
  expect machine.run(code) fails Trapped { position: 1, trap: :out_of_range }
  expect machine.cells() == [7; 6] and machine.traffic.writes == 6
}

test "none of a damaged program runs" {
  var machine = with_grid()
  expect machine.run(encode([:fill(0, 7)]) + [0xff]) fails Malformed.unknown_code(3)
  expect machine == with_grid()
}

test "a program can't crash its host by leaving a huge view to read" {
  var machine = with_grid()
  machine.run(encode([:broadcast(0, 0, axis: 0, count: 1 << 40)]))
  expect machine.read(0) fails :too_large_to_read
}

test "a small machine's views can be read up to 2^24 elements, or to the host's own limit" {
  most = 1 << 24
  var machine = with_grid()
  machine.execute(:describe(1, 0, [Axis { count: most, stride: 0 }]))
  machine.execute(:describe(2, 0, [Axis { count: most + 1, stride: 0 }]))
  expect machine.read(1).values.size == most
  expect machine.read(2) fails :too_large_to_read
  expect machine.read(2, limit: most + 1).values.size == most + 1
  expect machine.read(0, limit: 5) fails :too_large_to_read
}

test "a view as large as memory can be read, however large that is" {
  size = (1 << 24) + 1
  var machine = Machine.new()
  machine.allocate(0, [size])
  machine.execute(:describe(1, 0, [Axis { count: size + 1, stride: 0 }]))
  expect machine.read(0).values.size == size
  expect machine.read(1) fails :too_large_to_read
}

// Each reshapes register 0 in place, so that generated numbers of any size pile up in one view.
type Reshape =
  | describe(Int, [Axis; 2])
  | slice(Int, Int, Int)
  | transpose
  | reverse
  | pick(Int)
  | broadcast(Int)
  | window(Int)
  | regroup(List<Int>)

test "no numbers make the machine panic, take a view outside memory or fill the host's" (
  steps: List<(Reshape, Bool)>,
) {
  var machine = with_grid()
  for (reshape, is_second) in steps {
    axis = u8(Int(is_second))
    instruction: Instruction = match reshape {
      :describe(start, axes) => :describe(0, start, axes[..])
      :slice(first, count, step) => :slice(0, 0, axis, first, count, step)
      :transpose => :transpose(0, 0, axis, axis + 1)
      :reverse => :reverse(0, 0, axis)
      :pick(position) => :pick(0, 0, axis, position)
      :broadcast(count) => :broadcast(0, 0, axis, count)
      :window(width) => :window(0, 0, axis, width)
      :regroup(counts) => :regroup(0, 0, counts)
    }

    machine.run(encode([
      instruction,
      :reverse(1, 0, 0),
      :combine(:add, 0, 0, 1),
    ])) catch Trapped(_) {}
    shown = machine.view(0)
    expect shown.size() == 0 or 0 <= shown.lowest() <= shown.highest() < 6
  }

  allocated = sim.bytes_allocated(() => {
    _ = machine.read(0) catch :too_large_to_read {}
  })

  expect allocated < 129 << 20
}
