// Runs the same instructions on the real processor and on the plain one.

import fathom { Axis, Instruction, Reduction, Trapped }
import random
import ../src/samples { crossing_views, maybe_empty_shape, strided, tangled_view, tidy_view }
import ./generators {
  random_axes, random_hole, random_instruction, random_masked, random_operator, random_regrouping,
  random_view,
}
import ./helpers { trap_of }
import ./pair { Pair }

test "arithmetic on views that overlap is as if every input was read first" (seed: u64) {
  var rng = random.new(seed)
  shape = maybe_empty_shape(edit rng)
  views = List.filled_by(3, _ => random_view(edit rng, shape))
  var pair = Pair.new(edit rng, views)
  pair.execute(:combine(random_operator(edit rng), 0, 1, 2))
  pair.execute(:move(2, 1))
  pair.execute(:combine(random_operator(edit rng), 1, 1, 0))
  pair.execute(:combine_value(random_operator(edit rng), 2, 0, rng.below(9) - 4))
  pair.compare_registers()
}

test "a mask is read before anything is written, whatever it overlaps" (seed: u64) {
  var rng = random.new(seed)
  shape = maybe_empty_shape(edit rng)
  (views, hole) = (List.filled_by(4, _ => random_view(edit rng, shape)), random_hole(edit rng))
  var pair = Pair.new(edit rng, views, hole)
  for _ in 0..4 {
    pair.execute(random_masked(edit rng, u8(rng.below(4)), hole))
  }
}

test "inputs that are the same view are copied at most once, whichever they are" (seed: u64) {
  var rng = random.new(seed)
  shape = maybe_empty_shape(edit rng)
  choices = List.filled_by(2, _ => random_view(edit rng, shape))
  views = [tidy_view(edit rng, shape)] + List.filled_by(3, _ => choices[rng.below(2)])
  hole = random_hole(edit rng)
  var pair = Pair.new(edit rng, views, hole)

  // This shows the same cells, but may change the strides that are never followed.
  pair.execute(:regroup(2, 2, shape))
  pair.execute(:combine(random_operator(edit rng), 0, 1, 2))
  pair.execute(:masked_combine(random_operator(edit rng), 0, 1, 2, 3, hole))
  pair.execute(random_masked(edit rng, 0, hole))
}

// The copy of a broadcast or a window is small enough that two would get past the limit above.
test "a view that's every input takes just the copy that a move of it does" (seed: u64) {
  var rng = random.new(seed)
  shape = maybe_empty_shape(edit rng)
  source = tangled_view(edit rng, shape)
  pair = Pair.new(edit rng, [tidy_view(edit rng, shape), source, source, source])
  instructions: List<Instruction> = [
    :move(0, 1),
    :combine(:add, 0, 1, 2),
    :masked_move(0, 1, 2, 0),
    :masked_combine_value(:add, 0, 1, 7, 2, 0),
    :masked_combine(:add, 0, 1, 2, 3, 0),
  ]

  copies = instructions.map(instruction => {
    var machine = copy pair.real
    machine.execute(instruction)
    machine.traffic.temporary_writes
  })

  expect copies.all(size => size == copies[0])
}

test "a reduction into its own source is as if every input was read first" (
  seed: u64,
  reduction: Reduction,
) {
  var rng = random.new(seed)
  shape = maybe_empty_shape(edit rng)
  (axes, kept) = random_axes(edit rng, shape)
  views = [random_view(edit rng, kept), random_view(edit rng, shape)]
  var pair = Pair.new(edit rng, views)
  pair.execute(:reduce(reduction, 0, 1, axes))
}

test "a masked reduction reads all its inputs first, even if its source is its mask" (
  seed: u64,
  reduction: Reduction,
  empty: Int,
) {
  var rng = random.new(seed)
  (shape, hole) = (maybe_empty_shape(edit rng), random_hole(edit rng))
  (axes, kept) = random_axes(edit rng, shape)
  views = [random_view(edit rng, kept), random_view(edit rng, shape), random_view(edit rng, shape)]
  var pair = Pair.new(edit rng, views, hole)
  pair.execute(:masked_reduce(reduction, 0, 1, axes, each(1, 2), hole, empty))
}

// Memory has ordinary readings, and a few or many that are at the edge of what a cell can sum.
test "a mean is the true mean, however large its inputs are and whatever they overlap" (seed: u64) {
  var rng = random.new(seed)
  (shape, hole) = (maybe_empty_shape(edit rng), random_hole(edit rng))
  (axes, kept) = random_axes(edit rng, shape)
  views = [random_view(edit rng, kept), random_view(edit rng, shape), random_view(edit rng, shape)]
  var pair = Pair.new(edit rng, views, if rng.below(2) == 0 { hole } else { none })
  inputs = max(views[1].size() / max(views[0].size(), 1), 2)
  edges = [Int.max_value(), Int.min_value()].flat_map(
    end => List.filled_by(3, k => end / inputs + k - 1) + [end]
  )

  (edge, percent) = (edges[rng.below(edges.size)], [3, 50, 100][rng.below(3)])
  is_mixed = rng.below(2) == 0
  for address in 0..pair.plain.cells.size {
    if rng.below(100) >= percent { continue }
    pair.execute(:describe(3, address, []))
    pair.execute(:fill(3, if is_mixed { edges[rng.below(edges.size)] } else { edge }))
  }

  pair.execute(
    each(
      Instruction.reduce(:mean, 0, 1, axes),
      Instruction.masked_reduce(:mean, 0, 1, axes, 1, hole, -1),
      Instruction.masked_reduce(:mean, 0, 1, axes, 2, hole, -1),
    )
  )
}

test "a view is regrouped whenever a descriptor can show its cells in that shape" (seed: u64) {
  var rng = random.new(seed)
  shape = maybe_empty_shape(edit rng)
  var pair = Pair.new(edit rng, [random_view(edit rng, shape)])
  for _ in 0..8 {
    pair.execute(
      :regroup(u8(rng.below(2)), 0, random_regrouping(edit rng, pair.plain.view(0).shape))
    )
    pair.compare_registers()
  }
}

test "a small grid with any strides is regrouped to three axes whenever a descriptor allows it" {
  var rng = random.new(1)
  (rows, columns) = each((2, 3), (3, 2), (2, 4), (4, 3))
  counts = List.filled_by(rows * columns, i => i + 1)
  var pair = Pair.new(edit rng, [strided(0, [(60, 1)])])
  for row_stride in -8..=8 {
    for column_stride in -2..=2 {
      pair.execute(:describe(0, 30, [
        Axis { count: rows, stride: row_stride },
        Axis { count: columns, stride: column_stride },
      ]))
      for first in counts {
        for second in counts.filter(count => counts.size % (first * count) == 0) {
          pair.execute(:regroup(1, 0, [first, second, counts.size / (first * second)]))
          pair.compare_registers()
        }
      }
    }
  }
}

test "a regrouped view is a source, a mask or a destination like any other" (
  seed: u64,
  reduction: Reduction,
) {
  var rng = random.new(seed)
  (shape, hole) = (maybe_empty_shape(edit rng), random_hole(edit rng))
  counts = random_regrouping(edit rng, shape)
  (axes, kept) = random_axes(edit rng, counts)

  // Each of the first four keeps a view of the right shape if its regrouping traps.
  views = List.filled_by(4, _ => tidy_view(edit rng, counts))
    + List.filled_by(4, _ => random_view(edit rng, shape))
    + [tidy_view(edit rng, kept)]
  var pair = Pair.new(edit rng, views, hole)
  for register in u8(0)..4 { pair.execute(:regroup(register, register + 4, counts)) }
  pair.execute(:combine(random_operator(edit rng), 0, 1, 2))
  pair.execute(random_masked(edit rng, 3, hole))
  pair.execute(:reduce(reduction, 8, 0, axes))
  pair.execute(:masked_reduce(reduction, 8, 1, axes, 2, hole, -1))
}

test "a random program on a small array agrees with the plain processor" (seed: u64) {
  var rng = random.new(seed)
  shape = List.filled(rng.below(4), 2 + rng.below(2))
  views = List.filled_by(3, _ => random_view(edit rng, shape))
  var pair = Pair.new(edit rng, views)
  for _ in 0..20 {
    pair.execute(random_instruction(edit rng, rank: 3))
    pair.compare_registers()
  }
}

test "a random program on any shape agrees with the plain processor" (seed: u64) {
  var rng = random.new(seed)
  shape = maybe_empty_shape(edit rng)
  views = List.filled_by(3, _ => random_view(edit rng, shape))
  var pair = Pair.new(edit rng, views)
  for _ in 0..8 { pair.execute(random_instruction(edit rng, shape.size + 1)) }
  pair.compare_registers()
}

test "binary code runs in order, as far as its first trap" (seed: u64) {
  var rng = random.new(seed)
  shape = List.filled(rng.below(4), 2 + rng.below(2))
  views = List.filled_by(4, _ => tidy_view(edit rng, shape))
  var pair = Pair.new(edit rng, views)

  // Most random instructions trap, so most of those are left out, to make the programs longer.
  var program = List<Instruction>(), stepped = copy pair.real, expected: Trapped? = none
  for _ in 0..30 {
    instruction = random_instruction(edit rng, rank: 3)
    if expected is none and trap_of(() => stepped.execute(instruction)) is some(trap) {
      if rng.below(20) > 0 { continue }
      expected = Trapped { position: program.size, trap }
    }

    program.push(instruction)
  }

  var trapped: Trapped? = none
  pair.real.run(fathom.encode(program)) catch Trapped(found) { trapped = found }
  expect trapped == expected
  expect pair.real.cells() == stepped.cells() and pair.real.traffic == stepped.traffic
  for register in u8(0)..4 { expect pair.real.view(register) == stepped.view(register) }
}

test "unmasked instructions that go through the tiles agree with the plain processor" (
  seed: u64,
  reduction: Reduction,
) {
  var rng = random.new(seed)
  (along, across) = crossing_views(edit rng)
  totals = random_view(edit rng, along.shape()[1..])
  var pair = Pair.new(edit rng, [along, across, random_view(edit rng, along.shape()), totals])
  pair.execute(match rng.below(4) {
    0 => :move(0, 1)
    1 => :combine_value(random_operator(edit rng), 0, 1, rng.below(9) - 4)
    2 => :combine(random_operator(edit rng), 0, 1, u8(rng.below(3)))
    else => :combine(random_operator(edit rng), 0, u8(rng.below(3)), 1)
  })

  pair.execute(:reduce(reduction, 3, 1, [0]))
  pair.compare_registers()
}

test "masked instructions that go through the tiles agree with the plain processor" (
  seed: u64,
  reduction: Reduction,
) {
  var rng = random.new(seed)
  (along, across) = crossing_views(edit rng)
  (shape, hole) = (along.shape(), random_hole(edit rng))
  (axes, kept) = random_axes(edit rng, shape)
  views = [along, across, across, random_view(edit rng, shape), tidy_view(edit rng, kept)]
  var pair = Pair.new(edit rng, views, hole)
  pair.execute(random_masked(edit rng, 0, hole))
  pair.execute(:masked_reduce(reduction, 4, u8(rng.below(2)), axes, u8(rng.below(4)), hole, -1))
}

test "a transpose that's larger than a tile agrees with the plain processor" {
  var rng = random.new(1)
  (rows, columns) = each((3, 512), (257, 259))
  across = strided(each(1, 70_000), [(rows, 1), (columns, rows)])
  var pair = Pair.new(edit rng, [strided(0, [(rows, columns), (columns, 1)]), across])
  pair.execute(:combine(:subtract, 0, 0, 1))
  pair.compare_registers()
}

// The first tile would overwrite the cell that the first row reads last.
test "a transpose that has to go upward isn't tiled" {
  var rng = random.new(1)
  views = [strided(0, [(3, 600), (257, 1)]), strided(1966, [(3, 1), (257, -2)])]
  var pair = Pair.new(edit rng, views)
  pair.execute(:move(0, 1))
}
