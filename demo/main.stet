// Turns a boat's raw soundings into a harbor chart. Depths are in centimetres.

import fathom { Array, Instruction, Machine }

// Marks a place where the sounder got no echo.
const hole = -9999

// The registers.
const depths: u8 = 0
const tides: u8 = 1
const least: u8 = 2
const mean: u8 = 3
const shoals: u8 = 4
const shoal_count: u8 = 5
const x: u8 = 6
const y: u8 = 7

const program: List<Instruction> = [
  // The boat sailed every other line backward, so those rows are mirrored in place.
  :slice(to: x, from: depths, axis: 0, first: 1, count: 2, step: 2),
  :reverse(to: y, from: x, axis: 1),
  :move(to: x, from: y),
  // Each line's tide comes off its soundings. The grid is its own mask, so the holes stay holes.
  :broadcast(to: x, from: tides, axis: 1, count: 6),
  :masked_combine(:subtract, to: depths, left: depths, right: x, mask: depths, hole: hole),
  // The charts show the least and the mean depth in each square of 2 by 2.
  :regroup(to: x, from: depths, counts: [2, 2, 3, 2]),
  :masked_reduce(:min, to: least, from: x, axes: [1, 3], mask: x, hole: hole, empty: hole),
  :masked_reduce(:mean, to: mean, from: x, axes: [1, 3], mask: x, hole: hole, empty: hole),
  // Anything under 6 m needs dredging. A hole keeps the 0 that it was allocated with.
  :masked_combine_value(:less, to: shoals, left: depths, value: 600, mask: depths, hole: hole),
  :reduce(:sum, to: shoal_count, from: shoals, axes: [0, 1]),
]

const survey_lines = [
  [520, 710, 930, 950, hole, hole],
  [hole, hole, 980, 960, 730, 550],
  [hole, 770, 990, 640, 820, 610],
  [690, 860, hole, 1020, 810, 620],
]

fn print_grid(title: Str, grid: Array) {
  Console.print(title)
  for row in grid.values.chunks(grid.shape[1]) {
    Console.print(
      row.map(depth => (if depth == hole { "-" } else { "{depth}" }).pad_start(5)).join("")
    )
  }
}

fn main() {
  var machine = Machine.new()
  machine.load(depths, Array {
    shape: [4, 6],
    values: survey_lines.flat_map(line => copy line[..]),
  })

  machine.load(tides, Array { shape: [4], values: [20, 40, 60, 80] })
  machine.allocate(least, [2, 3])
  machine.allocate(mean, [2, 3])
  machine.allocate(shoals, [4, 6])
  machine.allocate(shoal_count, [])

  code = fathom.encode(program)
  machine.run(code)

  print_grid("Corrected soundings:", machine.read(depths))
  print_grid("Least depths:", machine.read(least))
  print_grid("Mean depths:", machine.read(mean))
  Console.print("{machine.read(shoal_count).values[0]} soundings are under 6 m.")
  traffic = machine.traffic
  Console.print("{code.size} bytes of code made {traffic.reads} reads and {traffic.writes} writes.")
}
