// The instruction set.

import ./shape { group }
import ./view { Axis }

pub type Register = u8

// Arithmetic wraps at 64 bits, division rounds toward zero, and a comparison gives 1 or 0.
pub type Operator = add | subtract | multiply | divide | min | max | less | equal

// A sum wraps too. A mean is the exact sum, divided by the count and rounded toward zero.
pub type Reduction = sum | min | max | count | mean

pub type Instruction =
  // These put a view in the register `to`, and touch no memory.
  | describe(to: Register, start: Int, axes: List<Axis>)
  | slice(to: Register, from: Register, axis: u8, first: Int, count: Int, step: Int)
  | transpose(to: Register, from: Register, axis: u8, other: u8)
  | reverse(to: Register, from: Register, axis: u8)
  | pick(to: Register, from: Register, axis: u8, position: Int)
  | broadcast(to: Register, from: Register, axis: u8, count: Int)
  | window(to: Register, from: Register, axis: u8, width: Int)
  | regroup(to: Register, from: Register, counts: List<Int>)
  // These write the elements of the view that's in `to`, and change no register.
  | fill(to: Register, value: Int)
  | move(to: Register, from: Register)
  | combine(operator: Operator, to: Register, left: Register, right: Register)
  | combine_value(operator: Operator, to: Register, left: Register, value: Int)
  // The view in `to` has the shape of the one in `from`, without the listed axes.
  | reduce(reduction: Reduction, to: Register, from: Register, axes: List<u8>)
  // These do the same, but skip each element at which the view in `mask` equals `hole`.
  | masked_fill(to: Register, value: Int, mask: Register, hole: Int)
  | masked_move(to: Register, from: Register, mask: Register, hole: Int)
  | masked_combine(
    operator: Operator,
    to: Register,
    left: Register,
    right: Register,
    mask: Register,
    hole: Int,
  )
  | masked_combine_value(
    operator: Operator,
    to: Register,
    left: Register,
    value: Int,
    mask: Register,
    hole: Int,
  )
  // The mask has the shape of `from`, and a total that has no selected input becomes `empty`.
  | masked_reduce(
    reduction: Reduction,
    to: Register,
    from: Register,
    axes: List<u8>,
    mask: Register,
    hole: Int,
    empty: Int,
  )

// What an operator gives, in exact arithmetic. A divisor of zero traps before it gets here.
pub spec fn Operator.applied(self, a: Int, b: Int) -> Int {
  opaque

  match self {
    :add => wrapped(a + b)
    :subtract => wrapped(a - b)
    :multiply => wrapped(a * b)
    :divide => if b == 0 { 0 } else { wrapped(a / b) }
    :min => if a < b { a } else { b }
    :max => if a > b { a } else { b }
    :less => if a < b { 1 } else { 0 }
    :equal => if a == b { 1 } else { 0 }
  }
}

// What a reduction gives for some elements. No elements have no minimum, maximum or mean.
pub spec fn Reduction.gives(self, values: [Int], total: Int) -> Bool {
  match self {
    :sum => total == wrapped(values.sum())
    :min => values.has(total) and every value in values { total <= value }
    :max => values.has(total) and every value in values { total >= value }
    :count => total == values.size
    :mean => values.size > 0 and total == values.sum() / values.size
  }
}

// The same for several totals, given which of them each value belongs to.
pub spec fn Reduction.gives_each(self, values: [Int], owners: [Int], totals: [Int]) -> Bool {
  owners.size == values.size
    and every p in 0..totals.size { @gives(group(values, owners, p), totals[p]) }
}

// The same, but a total that has no values is `empty`.
pub spec fn Reduction.gives_each_or(
  self,
  empty: Int,
  values: [Int],
  owners: [Int],
  totals: [Int],
) -> Bool {
  owners.size == values.size and every p in 0..totals.size {
    if group(values, owners, p).size == 0 {
      totals[p] == empty
    } else {
      @gives(group(values, owners, p), totals[p])
    }
  }
}

// The signed 64-bit number that has the same low bits.
pub spec fn wrapped(number: Int) -> Int {
  remainder = (number + (1 << 63)) % (1 << 64)
  (if remainder < 0 { remainder + (1 << 64) } else { remainder }) - (1 << 63)
}
