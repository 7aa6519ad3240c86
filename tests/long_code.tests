// Code of no instructions or of many, or with a very long list, whole and damaged.

import fathom { Axis, Instruction, Machine, Malformed, Trap, Trapped }
import random
import sim
import tasks
import ./helpers { cell, grid, holding, line }

fn column_and_cell() -> Machine { holding([grid([[5], [6]]), cell(0)]) }

// Each instruction that has a list.
fn with_list(items: [Int], from: u8) -> List<Instruction> {
  axes = items.map(item => u8.wrap(item))
  [
    :describe(2, 0, items.map(count => Axis { count, stride: 0 })),
    :regroup(2, from, items),
    :reduce(:sum, 1, from, axes),
    :masked_reduce(:sum, 1, from, axes, 0, 0, 0),
  ]
}

// The code as it is, cut short, and with an unknown operation or an overlong number at its end.
fn damaged(code: [u8]) -> List<List<u8>> {
  [copy code, copy code[..code.size - 1], code + [0xff], concat([code, [0x10, 0], [0xff; 11]])]
}

fn expect_to_run_in_little_memory(code: [u8]) {
  for version in damaged(code) {
    tasks.isolated(limits: tasks.Limits { memory: 64 << 10 }, () => {
      var machine = column_and_cell()
      machine.run(version) catch _ {}
    })
  }
}

test "any instruction, many times over, runs in little memory" (instruction: Instruction) {
  once = fathom.encode([instruction])
  expect_to_run_in_little_memory(
    List.filled_by(20_000 / once.size * once.size, i => once[i % once.size])
  )
}

test "any instruction with a very long list runs in little memory" {
  for instruction in with_list(List.filled(200_000, 1), from: 0) {
    expect_to_run_in_little_memory(fathom.encode([instruction]))

    // Nor is the list copied if the host executes the instruction itself.
    var machine = column_and_cell()
    expect sim.bytes_allocated(() => machine.execute(instruction) catch _ {}) < 4096
  }
}

fn outcome_of<E: Shown>(work: fn() fails E) -> Text {
  work() catch error { return "{error}" }
  "it ran"
}

test "code with lists of any length ends just as its decoded instructions do" (seed: u64) {
  var rng = random.new(seed)
  var items = List.filled_by(rng.below(14), _ => rng.below(2))
  if rng.below(2) == 0 {
    items.insert(rng.below(items.size + 1), [2, -1, 1 << 60][rng.below(3)])
  }

  for instruction in with_list(items, from: u8(rng.below(3))) {
    for code in damaged(fathom.encode([:fill(0, 9), instruction, :fill(0, 8)])) {
      var ran = column_and_cell(), stepped = column_and_cell()
      expected = outcome_of(() => {
        for position, next in fathom.decode(code) {
          stepped.execute(next) catch trap { fail Trapped { position, trap } }
        }
      })

      expect outcome_of(() => ran.run(code)) == expected and ran == stepped
    }
  }
}

test "the last of twelve axes decides how a reduction traps" {
  (last, trap) = each((u8(0), Trap.repeated_axis), (u8(1), Trap.no_such_axis))
  var machine = holding([line([5]), cell(0)])
  code = fathom.encode([:fill(0, 9), :reduce(:sum, 1, 0, List.filled(11, u8(0)) + [last])])
  var found: Trapped? = none
  machine.run(code) catch Trapped(trapped) { found = trapped }
  expect found == Trapped { position: 1, trap }
  expect machine.read(0).values == [9]
}

test "code with no bytes changes nothing, and nor does code with an overlong number" {
  var machine = holding([line([5])])
  before = machine
  machine.run([])
  expect machine == before

  code = concat([[0x10, 0, 9, 0x10, 0], [0xff; 10], [1]])
  expect machine.run(code) fails Malformed.number_too_large(3)
  expect machine == before
}
