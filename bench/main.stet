// Times typical instructions on square grids. The argument is the length of a side.

import fathom { Array, Instruction, Machine, Reduction }

// Three grids of depths and one of timestamps, a line and a cell, and two spare registers.
const a: u8 = 0
const b: u8 = 1
const out: u8 = 2
const line: u8 = 3
const cell: u8 = 4
const x: u8 = 5
const y: u8 = 6
const times: u8 = 7

fn jobs(side: Int) -> List<(Text, List<Instruction>)> {
  [
    ("add two grids", [:combine(:add, out, a, b)]),
    ("add a row to each row", [:broadcast(x, line, 0, side), :combine(:add, out, a, x)]),
    ("divide by a number", [:combine_value(:divide, out, a, 9)]),
    (
      "shift down in place",
      [:slice(x, out, 0, 1, side - 1, 1), :slice(y, out, 0, 0, side - 1, 1), :move(x, y)],
    ),
    ("mirror in place", [:reverse(x, out, 1), :move(out, x)]),
    ("copy a transpose", [:transpose(x, a, 0, 1), :move(out, x)]),
    ("add a transpose", [:transpose(x, a, 0, 1), :combine(:add, out, b, x)]),
    ("sum everything", [:reduce(:sum, cell, a, [0, 1])]),
    ("least of each column", [:reduce(:min, line, a, [0])]),
    ("least of each 3 x 3", neighborhoods(:min, side, width: 3, step: 1)),
    ("least of each 4 x 4 bin", neighborhoods(:min, side, width: 4, step: 4)),
    ("mean of all", [:reduce(:mean, cell, a, [0, 1])]),
    ("column means", [:reduce(:mean, line, a, [0])]),
    ("mean of each 3 x 3", neighborhoods(:mean, side, width: 3, step: 1)),
    ("mean of each 4 x 4 bin", neighborhoods(:mean, side, width: 4, step: 4)),
    ("mean of huge readings", [:reduce(:mean, cell, times, [0, 1])]),
    ("masked add", [:masked_combine(:add, out, a, b, a, 0)]),
    ("masked mean of all", [:masked_reduce(:mean, cell, a, [0, 1], a, 0, 0)]),
    (
      "masked mean of pairs",
      [
        :slice(x, a, 1, 0, side / 2, 2),
        :slice(y, a, 1, 1, side / 2, 2),
        :masked_reduce(:mean, cell, x, [0, 1], y, 0, 0),
      ],
    ),
    (
      "mean of flagged rows",
      [
        :pick(x, b, 1, 0),
        :broadcast(x, x, 1, side),
        :masked_reduce(:mean, cell, a, [0, 1], x, 0, 0),
      ],
    ),
    ("masked column means", [:masked_reduce(:mean, line, a, [0], a, 0, 0)]),
    ("masked 4 x 4 bins", neighborhoods(:min, side, width: 4, step: 4, hole: 0)),
    ("masked 4 x 4 means", neighborhoods(:mean, side, width: 4, step: 4, hole: 0)),
  ]
}

fn neighborhoods(
  reduction: Reduction,
  side: Int,
  width: Int,
  step: Int,
  hole: Int? = none,
) -> List<Instruction> {
  count = (side - width) / step + 1
  [
    :window(x, a, 0, width),
    :window(x, x, 1, width),
    :slice(x, x, 0, 0, count, step),
    :slice(x, x, 1, 0, count, step),
    :slice(y, out, 0, 0, count, 1),
    :slice(y, y, 1, 0, count, 1),
    if hole is some(missing) {
      :masked_reduce(reduction, y, x, [2, 3], x, missing, missing)
    } else {
      :reduce(reduction, y, x, [2, 3])
    },
  ]
}

// Prints the best of five times.
fn time<E>(name: Str, work: fn() fails E) fails E {
  var best = 24h
  for _ in 0..5 {
    start = Clock.monotonic()
    work()
    best = min(best, Clock.monotonic() - start)
  }

  Console.print("{name.pad_end(24)}{(best.float_seconds() * 1000.0).to_fixed(3).pad_start(10)} ms")
}

fn main() -> u8 {
  side = if Env.args() is [argument] { argument.to_int() else 0 } else { 4000 }
  if side < 4 {
    Log.line("a side has to be a number, and at least 4")
    return 2
  }

  var machine = Machine.new()
  for grid in [a, b, out] {
    values = List.filled_by(side * side, i => (i * 7919 + grid) % 20_000)
    machine.load(grid, Array { shape: [side, side], values })
  }

  machine.allocate(times, [side, side])
  machine.execute(:combine_value(:add, times, a, 1799000000000000000))
  machine.allocate(line, [side])
  machine.allocate(cell, [])
  for (name, program) in jobs(side) {
    code = fathom.encode(program)
    time(name, () => machine.run(code))
  }

  0
}
