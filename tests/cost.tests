// What an instruction costs the host depends on how many elements its views have, and not on how
// far apart they lie.

import fathom { Axis, Instruction, Machine, Operator, Reduction }
import random
import sim
import ../src/samples { random_shape, tangled_view }

test "an instruction allocates in proportion to its elements" (
  seed: u64,
  operator: Operator,
  reduction: Reduction,
) {
  var rng = random.new(seed)
  shape = random_shape(edit rng)
  views = List.filled_by(3, _ => tangled_view(edit rng, shape))
  spread = [1, 30, 1000][rng.below(3)]
  var machine = Machine.new(List.filled(spread * views.sum(each => each.highest()) + 1, 1))
  for k, each in views {
    axes = each.axes().map(axis => Axis { ..axis, stride: spread * axis.stride })
    machine.execute(:describe(u8(k), spread * each.start, axes))
  }

  machine.execute(:broadcast(3, 1, axis: 0, count: 2)) catch :too_many_axes {}
  instructions: List<Instruction> = [
    :fill(0, 7),
    :move(0, 1),
    :combine(operator, 0, 1, 2),
    :combine_value(operator, 0, 1, 7),
    :reduce(reduction, 0, 3, [0]),
  ]

  for instruction in instructions {
    // The room for temporary arrays is kept, so the first time pays for it.
    machine.execute(instruction) catch _ {}
    allocated = sim.bytes_allocated(() => machine.execute(instruction) catch _ {})
    expect allocated <= 4096 + 256 * views[0].size()
  }
}
