// The instruction set.

import ./view { Axis }

pub type Register = u8

// Arithmetic wraps at 64 bits, division rounds toward zero, and a comparison gives 1 or 0.
pub type Operator = add | subtract | multiply | divide | min | max | less | equal

pub type Reduction = sum | min | max

pub type Instruction =
  // These put a view in the register `to`, and touch no memory.
  | describe(to: Register, start: Int, axes: List<Axis>)
  | slice(to: Register, from: Register, axis: u8, first: Int, count: Int, step: Int)
  | transpose(to: Register, from: Register, axis: u8, other: u8)
  | reverse(to: Register, from: Register, axis: u8)
  | pick(to: Register, from: Register, axis: u8, position: Int)
  | broadcast(to: Register, from: Register, axis: u8, count: Int)
  | window(to: Register, from: Register, axis: u8, width: Int)
  // These write the elements of the view that's in `to`, and change no register.
  | fill(to: Register, value: Int)
  | move(to: Register, from: Register)
  | combine(operator: Operator, to: Register, left: Register, right: Register)
  | combine_value(operator: Operator, to: Register, left: Register, value: Int)
  // The view in `to` has the shape of the one in `from`, without the listed axes.
  | reduce(reduction: Reduction, to: Register, from: Register, axes: List<u8>)
