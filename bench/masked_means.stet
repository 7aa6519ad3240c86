// Times a masked mean beside a masked sum of the same views, so that the host's own speed cancels
// out. However the source and the mask lie in memory, a mean only adds a watch for huge inputs,
// which costs about a fifth more.

import fathom { Axis, Machine, Reduction }

const most_ratio = 1.6

// The grids are small enough for the host's cache, or waiting for memory would hide a slow loop.
const side = 200
const pitch = 2 * side + 1

const totals: u8 = 0
const source: u8 = 1
const mask: u8 = 2

// The strides of a grid's two axes.
table Layout   | down: Int | across: Int {
  adjacent     | pitch     | 1
  thinned      | pitch     | 2
  mirrored     | pitch     | -1
  transposed   | 1         | pitch
  one_a_row    | pitch     | 0
  one_a_column | 0         | 1
}

fn Layout.axes(self) -> List<Axis> {
  [Axis { count: side, stride: @down }, Axis { count: side, stride: @across }]
}

data Job { source: Layout, mask: Layout, axes: List<u8> }

// A job, and its best times so far.
data Timing { job: Job, sum: Duration = 24h, mean: Duration = 24h }

fn time(edit machine: Machine, job: Job, reduction: Reduction) -> Duration {
  machine.execute(:describe(source, side, job.source.axes()))
  machine.execute(:describe(mask, side + 1, job.mask.axes()))
  kept = List.filled(2 - job.axes.size, Axis { count: side, stride: 1 })
  machine.execute(:describe(totals, (side + 1) * pitch, kept))

  start = Clock.monotonic()
  machine.execute(:masked_reduce(reduction, totals, source, job.axes, mask, hole: 0, empty: 0))
  Clock.monotonic() - start
}

fn main() -> u8 {
  var machine = Machine.new(List.filled_by((side + 2) * pitch, i => i * 7919 % 20_000))
  var timings = List<Timing>()
  choices_of_axes: List<List<u8>> = [[0], [1], [0, 1]]
  for source_layout in Layout.all {
    for mask_layout in Layout.all {
      for axes in choices_of_axes {
        timings.push(Timing { job: Job { source: source_layout, mask: mask_layout, axes } })
      }
    }
  }

  // Other work on the host only adds time, so the best of many short turns is steady.
  for _ in 0..300 {
    for edit timing in timings {
      timing.sum = min(timing.sum, time(edit machine, timing.job, :sum))
      timing.mean = min(timing.mean, time(edit machine, timing.job, :mean))
    }
  }

  slow = timings.filter(each => each.mean.float_seconds() > most_ratio * each.sum.float_seconds())
  for each in slow {
    Console.print("{each.job}: the mean takes {each.mean}, and the sum {each.sum}")
  }

  Console.print("{slow.size} of {timings.size} masked means are too slow")
  if slow.is_empty() { 0 } else { 1 }
}
