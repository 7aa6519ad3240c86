// Turns a boat's raw soundings into a harbor chart. Depths are in centimetres.

import fathom { Array, Instruction, Machine }

// The registers.
const depths: u8 = 0
const tides: u8 = 1
const chart: u8 = 2
const shoals: u8 = 3
const shoal_count: u8 = 4
const x: u8 = 5
const y: u8 = 6

const program: List<Instruction> = [
  // The boat sailed every other line backward, so those rows are mirrored in place.
  :slice(to: x, from: depths, axis: 0, first: 1, count: 2, step: 2),
  :reverse(to: y, from: x, axis: 1),
  :move(to: x, from: y),
  // Each line's tide comes off all of its soundings.
  :broadcast(to: x, from: tides, axis: 1, count: 6),
  :combine(:subtract, to: depths, left: depths, right: x),
  // The chart shows the least depth in each square of 2 by 2.
  :window(to: x, from: depths, axis: 0, width: 2),
  :window(to: x, from: x, axis: 1, width: 2),
  :slice(to: x, from: x, axis: 0, first: 0, count: 2, step: 2),
  :slice(to: x, from: x, axis: 1, first: 0, count: 3, step: 2),
  :reduce(:min, to: chart, from: x, axes: [2, 3]),
  // Anything under 6 m needs dredging.
  :combine_value(:less, to: shoals, left: depths, value: 600),
  :reduce(:sum, to: shoal_count, from: shoals, axes: [0, 1]),
]

const survey_lines = [
  [520, 710, 930, 950, 760, 540],
  [570, 790, 980, 960, 730, 550],
  [580, 770, 990, 640, 820, 610],
  [690, 860, 1040, 1020, 810, 620],
]

fn print_grid(title: Str, grid: Array) {
  Console.print(title)
  for row in grid.values.chunks(grid.shape[1]) {
    Console.print(row.map(depth => "{depth}".pad_start(5)).join(""))
  }
}

fn main() {
  var machine = Machine.new()
  machine.load(depths, Array {
    shape: [4, 6],
    values: survey_lines.flat_map(line => copy line[..]),
  })

  machine.load(tides, Array { shape: [4], values: [20, 40, 60, 80] })
  machine.allocate(chart, [2, 3])
  machine.allocate(shoals, [4, 6])
  machine.allocate(shoal_count, [])

  code = fathom.encode(program)
  machine.run(code)

  print_grid("Corrected soundings:", machine.read(depths))
  print_grid("Least depths:", machine.read(chart))
  Console.print("{machine.read(shoal_count).values[0]} soundings are under 6 m.")
  traffic = machine.traffic
  Console.print("{code.size} bytes of code made {traffic.reads} reads and {traffic.writes} writes.")
}
