// The real processor and the plain one, side by side.

import fathom { Instruction, Machine, Traffic, View }
import random { Rng }
import ./helpers { trap_of }
import ./plain { PlainMachine }
import ./traffic_formulas { check_traffic }

pub data Pair { real: Machine, plain: PlainMachine }

// Both machines, with the views in their first registers, and random numbers in memory. If
// there's a hole, it's in a few of the cells, or in most.
pub fn Pair.new(edit rng: Rng, views: [View], hole: Int? = none) -> Pair {
  scale = if rng.below(4) == 0 { 0x1234_5678_9abc_def1 } else { 1 }
  spread = if rng.below(4) == 0 { 3 } else { 1_000_000 }
  size = (views.map(each => each.highest()).max() else 0) + 1 + rng.below(3)
  var cells = List.filled_by(size, _ => (rng.below(2 * spread) - spread) *% scale)
  if hole is some(missing) {
    percent = [5, 50, 90][rng.below(3)]
    for edit cell in cells {
      if rng.below(100) < percent { cell = missing }
    }
  }

  var pair = Pair { real: Machine.new(cells), plain: PlainMachine { cells } }
  for k, each in views { pair.execute(:describe(u8(k), each.start, each.axes())) }
  pair
}

// Carries out an instruction on both, and checks its trap, all of memory and its traffic.
pub fn Pair.execute(edit self, instruction: Instruction) {
  trap = trap_of(() => @real.execute(instruction))
  traffic = @real.take_traffic()

  // The formulas look at the inputs, so this comes before the plain one overwrites them.
  if trap is none {
    check_traffic(@plain, @real, instruction, traffic)
  } else {
    expect traffic == Traffic {}
  }

  expect trap_of(() => @plain.execute(instruction)) == trap
  expect @real.cells() == @plain.cells
}

pub fn Pair.compare_registers(self) {
  for register, listed in @plain.registers {
    array = @real.read(register)
    expect array.shape == listed.shape
    expect array.values == listed.addresses.map(address => @plain.cells[address])
  }
}
