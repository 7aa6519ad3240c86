// Times a masked mean beside a masked sum of the same views, so that the host's own speed cancels
// out. A mean only adds a watch for huge inputs, which costs about a fifth more.

import fathom { Array, Instruction, Machine, Reduction }

const side = 256
const most_ratio = 1.6

fn time(edit machine: Machine, reduction: Reduction) -> Duration {
  start = Clock.monotonic()
  machine.execute(:masked_reduce(reduction, 1, 2, [0, 1], mask: 3, hole: 0, empty: 0))
  Clock.monotonic() - start
}

fn main() {
  var machine = Machine.new()
  values = List.filled_by(side * side * 2, i => i * 7919 % 20_000)
  machine.load(0, Array { shape: [side, side, 2], values })
  machine.allocate(1, [])
  machine.execute(:pick(2, 0, axis: 2, position: 0))
  machine.execute(:pick(3, 0, axis: 2, position: 1))

  // Other work on the host only adds time, so the best of many short turns is steady.
  var sum = 24h, mean = 24h
  for _ in 0..2000 {
    sum = min(sum, time(edit machine, :sum))
    mean = min(mean, time(edit machine, :mean))
  }

  Console.print("depths beside their flags: the mean takes {mean}, and the sum {sum}")
  if mean.float_seconds() > most_ratio * sum.float_seconds() { panic("that mean is too slow") }
}
