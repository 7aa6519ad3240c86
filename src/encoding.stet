// The binary form of a program, which is its instructions one after another.
//
// An instruction is an opcode byte, and then its fields in the order that Instruction declares
// them. A register, an axis's number, an operator and a reduction each take a byte. An Int is in
// signed LEB128, and a list is its length in unsigned LEB128 and then its items.

import cursor { Cursor }
import leb128
import ./instruction { Instruction, Operator, Reduction }
import ./view { Axis, max_rank }

// How much of an instruction's lists to keep. Every item is read and checked either way.
type Lists = whole | cut_short

// A list this long is too long for any view, so the items after these can be dropped.
const short_list_size = max_rank + 1

// Each case has the offset of the instruction that couldn't be decoded.
pub type Malformed = truncated(Size) | unknown_code(Size) | number_too_large(Size)

Malformed is Shown {
  fn text(self) -> Text {
    match self {
      :truncated(offset) => "the instruction at byte {offset} is incomplete"
      :unknown_code(offset) => "the instruction at byte {offset} has an unknown operation"
      :number_too_large(offset) => "the instruction at byte {offset} has a number of over 64 bits"
    }
  }
}

pub fn encode(program: [Instruction]) -> List<u8> {
  var code = List<u8>()
  for instruction in program { put_instruction(edit code, instruction) }
  code
}

fn put_instruction(edit code: List<u8>, instruction: Instruction) {
  match instruction {
    :describe(to, start, axes) => {
      put(edit code, [0x01, to], [start])
      leb128.put(edit code, u64(axes.size))
      for axis in axes { put(edit code, [], [axis.count, axis.stride]) }
    }
    :slice(to, from, axis, first, count, step) =>
      put(edit code, [0x02, to, from, axis], [first, count, step])
    :transpose(to, from, axis, other) => put(edit code, [0x03, to, from, axis, other], [])
    :reverse(to, from, axis) => put(edit code, [0x04, to, from, axis], [])
    :pick(to, from, axis, position) => put(edit code, [0x05, to, from, axis], [position])
    :broadcast(to, from, axis, count) => put(edit code, [0x06, to, from, axis], [count])
    :window(to, from, axis, width) => put(edit code, [0x07, to, from, axis], [width])
    :regroup(to, from, counts) => {
      put(edit code, [0x08, to, from], [])
      leb128.put(edit code, u64(counts.size))
      put(edit code, [], counts)
    }
    :fill(to, value) => put(edit code, [0x10, to], [value])
    :move(to, from) => put(edit code, [0x11, to, from], [])
    :combine(operator, to, left, right) =>
      put(edit code, [0x12, u8(Int(operator)), to, left, right], [])
    :combine_value(operator, to, left, value) =>
      put(edit code, [0x13, u8(Int(operator)), to, left], [value])
    :reduce(reduction, to, from, axes) => {
      put(edit code, [0x14, u8(Int(reduction)), to, from], [])
      cursor.put_length_prefixed(edit code, axes)
    }
    :masked_fill(to, value, mask, hole) => {
      put(edit code, [0x20, to], [value])
      put(edit code, [mask], [hole])
    }
    :masked_move(to, from, mask, hole) => put(edit code, [0x21, to, from, mask], [hole])
    :masked_combine(operator, to, left, right, mask, hole) =>
      put(edit code, [0x22, u8(Int(operator)), to, left, right, mask], [hole])
    :masked_combine_value(operator, to, left, value, mask, hole) => {
      put(edit code, [0x23, u8(Int(operator)), to, left], [value])
      put(edit code, [mask], [hole])
    }
    :masked_reduce(reduction, to, from, axes, mask, hole, empty) => {
      put(edit code, [0x24, u8(Int(reduction)), to, from], [])
      cursor.put_length_prefixed(edit code, axes)
      put(edit code, [mask], [hole, empty])
    }
  }
}

fn put(edit code: List<u8>, bytes: [u8], numbers: [Int]) {
  code.extend(bytes)
  for number in numbers { leb128.put_signed(edit code, number) }
}

pub fn decode(code: [u8]) -> List<Instruction> fails Malformed {
  claim never panics
  claim terminates

  var offset: Size = 0, program = List<Instruction>()
  while offset < code.size {
    decreases code.size - offset

    (instruction, end) = instruction_at(code, offset, lists: :whole)
    program.push(instruction)
    offset = end
  }

  program
}

// Fails just as `decode` would, but keeps no instruction.
pub fn check(code: [u8]) fails Malformed {
  claim never panics
  claim terminates
  claim succeeds == is_whole_from(code, 0)

  var offset: Size = 0
  while offset < code.size {
    invariant is_whole_from(code, 0) == is_whole_from(code, offset)
    decreases code.size - offset

    offset = runnable_at(code, offset).1
  }
}

// The instruction at an offset, and where it ends. A list that's longer than any view's rank is cut
// short, so that it can't fill the host's memory. It's still too long, and traps as the whole
// would.
pub fn runnable_at(code: [u8], offset: Size) -> (Instruction, Size) fails Malformed {
  require offset <= code.size
  claim never panics
  claim terminates
  claim if succeeds { offset < result.1 <= code.size }

  instruction_at(code, offset, lists: :cut_short)
}

fn instruction_at(code: [u8], offset: Size, lists: Lists) -> (Instruction, Size) fails Malformed {
  require offset <= code.size
  claim never panics
  claim terminates
  claim if succeeds { offset < result.1 <= code.size }

  var input = cursor.new(code[offset..])
  next = next_instruction(edit input, lists) catch error {
    fail match error.kind {
      :truncated => Malformed.truncated(offset)
      :too_large => Malformed.number_too_large(offset)
    }
  }

  (next else fail :unknown_code(offset), code.size - input.remaining())
}

// Returns none for an unknown opcode, operator or reduction.
fn next_instruction(edit input: Cursor, lists: Lists) -> Instruction? {
  match input.u8() {
    0x01 => :describe(input.u8(), input.signed_varint(), next_list(edit input, lists, next_axis))
    0x02 => :slice(
      input.u8(),
      input.u8(),
      input.u8(),
      input.signed_varint(),
      input.signed_varint(),
      input.signed_varint(),
    )
    0x03 => :transpose(input.u8(), input.u8(), input.u8(), input.u8())
    0x04 => :reverse(input.u8(), input.u8(), input.u8())
    0x05 => :pick(input.u8(), input.u8(), input.u8(), input.signed_varint())
    0x06 => :broadcast(input.u8(), input.u8(), input.u8(), input.signed_varint())
    0x07 => :window(input.u8(), input.u8(), input.u8(), input.signed_varint())
    0x08 => :regroup(input.u8(), input.u8(), next_list(edit input, lists, next_count))
    0x10 => :fill(input.u8(), input.signed_varint())
    0x11 => :move(input.u8(), input.u8())
    0x12 => :combine(try Operator.all.get(input.u8()), input.u8(), input.u8(), input.u8())
    0x13 => :combine_value(
      try Operator.all.get(input.u8()),
      input.u8(),
      input.u8(),
      input.signed_varint(),
    )
    0x14 => :reduce(
      try Reduction.all.get(input.u8()),
      input.u8(),
      input.u8(),
      next_axis_numbers(edit input, lists),
    )
    0x20 => :masked_fill(input.u8(), input.signed_varint(), input.u8(), input.signed_varint())
    0x21 => :masked_move(input.u8(), input.u8(), input.u8(), input.signed_varint())
    0x22 => :masked_combine(
      try Operator.all.get(input.u8()),
      input.u8(),
      input.u8(),
      input.u8(),
      input.u8(),
      input.signed_varint(),
    )
    0x23 => :masked_combine_value(
      try Operator.all.get(input.u8()),
      input.u8(),
      input.u8(),
      input.signed_varint(),
      input.u8(),
      input.signed_varint(),
    )
    0x24 => :masked_reduce(
      try Reduction.all.get(input.u8()),
      input.u8(),
      input.u8(),
      next_axis_numbers(edit input, lists),
      input.u8(),
      input.signed_varint(),
      input.signed_varint(),
    )
    else => none
  }
}

// The list grows only as its items are read, so a false length can't fill the host's memory.
fn next_list<T: Plain, E>(
  edit input: Cursor,
  lists: Lists,
  next_item: fn(edit Cursor) -> T fails E,
) -> List<T> {
  var items = List<T>()
  for _ in 0..input.varint() {
    item = next_item(edit input)
    if lists is :whole or items.size < short_list_size { items.push(item) }
  }

  items
}

fn next_axis(edit input: Cursor) -> Axis {
  Axis { count: input.signed_varint(), stride: input.signed_varint() }
}

fn next_count(edit input: Cursor) -> Int { input.signed_varint() }

// The greatest of those that are dropped stands in for them all, since it decides whether the
// reduction traps for an axis that isn't there, or for one that's listed twice.
fn next_axis_numbers(edit input: Cursor, lists: Lists) -> List<u8> {
  axes = input.length_prefixed()
  if lists is :whole { return copy axes }
  var kept = copy axes.first_items(short_list_size)
  if axes[kept.size..].max() is some(greatest) { kept.push(greatest) }
  kept
}

// The most bytes that a List can hold, and so that any real code can have.
const max_code_size = 1 << 48

// Whether one instruction after another can be read, from this offset to the end.
pub spec fn is_whole_from(code: [u8], offset: Int) -> Bool {
  decreases code.size - offset

  // A list in a proof may be any length, but `runnable_at` can only be given a real one.
  if code.size > max_code_size { return true }
  if not (0 <= offset < code.size) { return true }
  (_, end) = runnable_at(code, offset) catch _ { return false }
  is_whole_from(code, end)
}
