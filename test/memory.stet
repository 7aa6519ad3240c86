// Runs 30 MB of code, whole and damaged, and checks how far the process's peak memory rises.

import fathom { Array, Machine }
import unix { Process }

const code_size = 30_000_000

fn peak_memory() -> Int {
  :ok(_, _, bytes) = Process.resource_usage() else panic("the peak memory can't be read")
  bytes
}

// Runs the code on the line [5]. The outcome is the failure's message, and then the line's value.
fn check(code: [u8], expected: Str) {
  var machine = Machine.new(), outcome = "it ran"
  machine.load(0, Array { shape: [1], values: [5] })
  before = peak_memory()
  machine.run(code) catch error { outcome = "{error}" }
  rise = peak_memory() - before
  outcome.add(", leaving {machine.cells()[0]}")
  Console.print("{outcome}, and the peak rose by {rise} bytes")
  if outcome != expected { panic("that outcome is wrong") }
  if rise > code.size { panic("that's more than the code's size") }
}

fn main() {
  // There's one buffer, which never moves, so that making the code leaves no peak to hide under.
  var code = List<u8>()
  code.reserve(code_size + 16)
  code.extend([0x10, 0, 9])
  for _ in 0..code_size / 3 { code.extend([0x11, 0, 0]) }
  code.push(0xff)
  check(code, "the instruction at byte 30000003 has an unknown operation, leaving 5")
  check(code[..code.size - 1], "it ran, leaving 9")

  // The same fill, and a regroup whose length is 30 million in LEB128.
  code.truncate(3)
  code.extend([0x08, 0, 0, 0x80, 0x87, 0xa7, 0x0e])
  code.grow_by(code_size, 1)
  check(code, "instruction 1 trapped: a view can't have more than 8 axes, leaving 9")
  check(code[..code.size - 1], "the instruction at byte 3 is incomplete, leaving 5")

  // A reduction with as many axes.
  code.truncate(3)
  code.extend([0x14, 0, 0, 0, 0x80, 0x87, 0xa7, 0x0e])
  code.grow_by(code_size, 0)
  check(code, "instruction 1 trapped: an axis is listed twice, leaving 9")
}
