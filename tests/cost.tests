// What an instruction costs the host depends on how many elements its views have, and not on how
// far apart they lie.

import fathom { Axis, Instruction, Machine, Operator, Reduction }
import random
import sim
import ../src/samples { crossing_views, random_shape, tangled_view }

test "an instruction allocates in proportion to its elements" (
  seed: u64,
  operator: Operator,
  reduction: Reduction,
) {
  var rng = random.new(seed)
  shape = random_shape(edit rng)
  views = List.filled_by(3, _ => tangled_view(edit rng, shape))
  spread = [1, 30, 1000][rng.below(3)]
  var machine = Machine.new(List.filled(spread * views.sum(each => each.highest()) + 1, 1))
  for k, each in views {
    axes = each.axes().map(axis => Axis { ..axis, stride: spread * axis.stride })
    machine.execute(:describe(u8(k), spread * each.start, axes))
  }

  machine.execute(:broadcast(3, 1, axis: 0, count: 2)) catch :too_many_axes {}
  instructions: List<Instruction> = [
    :fill(0, 7),
    :move(0, 1),
    :combine(operator, 0, 1, 2),
    :combine_value(operator, 0, 1, 7),
    :reduce(reduction, 0, 3, [0]),
    :masked_fill(0, 7, 1, 0),
    :masked_move(0, 1, 2, 0),
    :masked_combine(operator, 0, 1, 2, 1, 0),
    :masked_combine_value(operator, 0, 1, 7, 2, 0),
    :masked_reduce(reduction, 0, 3, [0], 3, 0, 7),
  ]

  for instruction in instructions {
    // The room for temporary arrays is kept, so the first time pays for it.
    machine.execute(instruction) catch _ {}
    allocated = sim.bytes_allocated(() => machine.execute(instruction) catch _ {})
    expect allocated <= 4096 + 256 * views[0].size()
  }
}

// A run that crosses more rows than that no longer fits in the host's cache.
test "a transpose starts an inner loop for every 256 elements, unless it needs a direction" (
  seed: u64,
  reduction: Reduction,
) {
  var rng = random.new(seed)
  (along, across) = crossing_views(edit rng)
  var machine = Machine.new(List.filled(max(along.highest(), across.highest()) + 1, 1))
  machine.execute(:describe(0, along.start, along.axes()))
  machine.execute(:describe(1, across.start, across.axes()))
  (to, from) = each((u8(0), u8(1)), (u8(1), u8(0)))
  instruction = each(
    Instruction.move(to, from),
    Instruction.combine(:add, to, to, from),
    Instruction.reduce(reduction, to, from, []),
    Instruction.masked_fill(to, 7, from, 0),
    Instruction.masked_move(to, from, to, 0),
    Instruction.masked_combine(:add, to, to, to, from, 0),
    Instruction.masked_reduce(reduction, to, to, [], from, 0, 7),
  )

  machine.execute(instruction)

  // A plain count doesn't walk its source, so it has nothing to tile.
  if instruction is :reduce(:count, ..) {
    expect machine.traffic.reads == 0
    return
  }

  overlaps = across.lowest() <= along.highest() and along.lowest() <= across.highest()
  needs_direction = overlaps and machine.traffic.temporary_writes == 0
  expect needs_direction or 256 * machine.traffic.inner_loops >= along.size()
}
