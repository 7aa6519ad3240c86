// Random operands and instructions. The shapes and views that they start from are in
// src/samples.tests, since the tests in src/ use those too.

import fathom { Instruction, Operator, Reduction, View }
import random { Rng }
import ../src/samples { tangled_view, tidy_view }

pub fn random_view(edit rng: Rng, shape: [Int]) -> View {
  if rng.below(4) == 0 { tangled_view(edit rng, shape) } else { tidy_view(edit rng, shape) }
}

pub fn random_operator(edit rng: Rng) -> Operator { Operator.all[rng.below(Operator.all.size)] }

pub fn random_hole(edit rng: Rng) -> Int {
  [0, 0, -9999, Int.min_value(), Int.max_value()][rng.below(5)]
}

// Some axes to reduce, and the shape that they leave.
pub fn random_axes(edit rng: Rng, shape: [Int]) -> (List<u8>, List<Int>) {
  var axes = List<u8>(), kept = List<Int>()
  for k, count in shape {
    if rng.below(2) == 0 { axes.push(u8(k)) } else { kept.push(count) }
  }

  rng.shuffle(edit axes)
  (axes, kept)
}

// A random shape that has as many elements as this one, and up to eight axes.
pub fn random_regrouping(edit rng: Rng, shape: [Int]) -> List<Int> {
  var counts = copy shape
  for _ in 0..rng.below(6) {
    k = rng.below(counts.size + 1)
    if k + 1 < counts.size and rng.below(2) == 0 {
      counts[k] *= counts.remove(k + 1)
    } else if counts.size < 8 {
      // This splits axis k, or adds an axis of 1 at the end.
      whole = counts.get(k) else 1
      factors = List.filled_by(max(whole, 3), i => i + 1).filter(factor => whole % factor == 0)
      factor = factors[rng.below(factors.size)]
      if k < counts.size { counts[k] = whole / factor }
      counts.insert(k, factor)
    }
  }

  counts
}

// A masked fill, move or combination, whose inputs are in the first four registers.
pub fn random_masked(edit rng: Rng, to: u8, hole: Int) -> Instruction {
  (from, mask, number) = (u8(rng.below(4)), u8(rng.below(4)), rng.below(5) - 1)
  match rng.below(5) {
    0 => :masked_fill(to, number, mask, hole)
    1 => :masked_move(to, from, mask, hole)
    2 => :masked_combine_value(random_operator(edit rng), to, from, number, mask, hole)
    3 => :masked_combine(random_operator(edit rng), to, from, u8(rng.below(4)), mask, hole)
    else => :masked_combine(:divide, to, from, mask, mask, hole)
  }
}

// Its numbers are small, and often just out of range. The axes that it names are below `rank`.
pub fn random_instruction(edit rng: Rng, rank: Int) -> Instruction {
  (to, from, axis) = (u8(rng.below(4)), u8(rng.below(4)), u8(rng.below(rank)))
  number = rng.below(5) - 1
  (reduction, axes) = (
    Reduction.all[rng.below(Reduction.all.size)],
    List.filled_by(axis % 3, _ => u8(rng.below(rank))),
  )
  match rng.below(15) {
    0 => :slice(to, from, axis, number, rng.below(4) - 1, rng.below(3))
    1 => :transpose(to, from, axis, u8(rng.below(rank)))
    2 => :reverse(to, from, axis)
    3 => :pick(to, from, axis, number)
    4 => :broadcast(to, from, axis, number)
    5 => :window(to, from, axis, number)
    6 => :fill(to, number)
    7 => :move(to, from)
    8 => :combine(random_operator(edit rng), to, from, u8(rng.below(4)))
    9 => :combine_value(random_operator(edit rng), to, from, number)
    10 | 11 => random_masked(edit rng, to, hole: rng.below(3) - 1)
    12 => :masked_reduce(reduction, to, from, axes, u8(rng.below(4)), rng.below(3) - 1, number)
    13 => :regroup(to, from, List.filled_by(rng.below(4), _ => rng.below(6) - 1))
    else => :reduce(reduction, to, from, axes)
  }
}
