// An emulator for a processor whose operands are array descriptors.
//
// Memory is a row of cells, each of which holds an Int. A register holds a View, which says where
// an array starts, and the count and the stride of each of its axes.

pub module

import ./src/encoding
import ./src/instruction
import ./src/kernel
import ./src/memory { Memory }
import ./src/overlap
import ./src/trap
import ./src/view { Index }

pub type Axis = view.Axis
pub type Instruction = instruction.Instruction
pub type Malformed = encoding.Malformed
pub type Operator = instruction.Operator
pub type Rank = view.Rank
pub type Reduction = instruction.Reduction
pub type Register = instruction.Register
pub type Traffic = kernel.Traffic
pub type Trap = trap.Trap
pub type View = view.View

const register_count = 256

// An array outside the machine. The last index changes fastest, so a grid's values go row by row.
pub data Array { shape: List<Int>, values: List<Int> }

// A trap, and the position in its program of the instruction that caused it, counting from 0.
pub data Trapped { position: Size, trap: Trap }

Trapped is Shown {
  fn text(self) -> Text { "instruction {@position} trapped: {@trap}" }
}

// Turns a program into the binary code that Machine.run takes.
pub fn encode(program: [Instruction]) -> List<u8> { encoding.encode(program) }

// Turns binary code back into instructions, to list them or to execute them one at a time.
pub fn decode(code: [u8]) -> List<Instruction> fails Malformed { encoding.decode(code) }

pub type Machine {
  memory: Memory,
  registers: List<View?>,
  // The total for the instructions since the last call of take_traffic.
  pub readonly traffic: Traffic = Traffic {},
} where registers.size == register_count
  // No view reaches outside memory.
  claim every register in @registers {
    if register is some(held) { held.is_inside(@memory.size) }
  }

// Makes a machine whose registers are empty, and whose memory is the given cells.
pub fn Machine.new(take cells: List<Int> = []) -> Machine {
  Machine { memory: Memory.new(cells), registers: List.filled(register_count, none) }
}

// Adds an array to the end of memory, and puts a view of it in a register.
pub fn Machine.load(edit self, to: Register, array: Array) fails Trap {
  claim if fails { identical(self, old self) }

  placed = view.packed(@cells().size, array.shape)
  if placed.size() != array.values.size { fail :shape_mismatch }
  @memory.append(array.values)
  @registers[to] = placed
}

// Adds an array of zeros to the end of memory, and puts a view of it in a register.
pub fn Machine.allocate(edit self, to: Register, shape: [Int]) fails Trap {
  claim if fails { identical(self, old self) }

  placed = view.packed(@cells().size, shape)
  @memory.append_zeros(placed.size())
  @registers[to] = placed
}

// Copies out the array that a register describes. One that repeats cells can be far larger than
// memory, so look at its view's size first if you don't trust the program that made it.
pub fn Machine.read(self, from: Register) -> Array fails Trap {
  claim succeeds == (@registers[from] is not none)
  claim if succeeds {
    result.shape == @view(from).shape() and result.values == @values(from)
  }

  source = @view(from)
  Array { shape: source.shape(), values: @memory.gather(source) }
}

// The descriptor in a register.
pub fn Machine.view(self, register: Register) -> View fails Trap {
  // Every element of a view is in memory.
  claim if succeeds {
    every index: Index {
      if result.has(index) { 0 <= result.address(index) < @cells().size }
    }
  }

  held = @registers[register] else fail :empty_register
  prove every index: Index {
    if held.has(index) { held.bottom() <= held.address(index) <= held.top() }
  } by {
    view.elements_are_between_corners(held, index)
  }

  held
}

// All of memory.
pub fn Machine.cells(self) -> [Int] { @memory.contents() }

// Returns the traffic so far, and starts counting again from zero.
pub fn Machine.take_traffic(edit self) -> Traffic { replace(edit @traffic, Traffic {}) }

// Runs binary code. If any of it is malformed, none of it runs. If an instruction traps, those
// before it stay done.
pub fn Machine.run(edit self, code: [u8]) fails Malformed | Trapped {
  claim if fails Malformed(_) { identical(self, old self) }

  for position, instruction in decode(code) {
    @execute(instruction) catch trap { fail Trapped { position, trap } }
  }
}

// Carries out one instruction. If it traps, nothing has changed.
pub fn Machine.execute(edit self, instruction: Instruction) fails Trap {
  claim if fails { identical(self, old self) }
  claim if only_reshapes(instruction) {
    identical(@memory, old @memory) and @traffic == old @traffic
  } else {
    @registers == old @registers
  }

  claim if (old self).has_mismatch(instruction) { fails }
  claim if instruction is :slice(_, from, axis, first, count, step) {
    succeeds
      == (old @registers[from] is some(source)
        and axis < source.rank
        and view.is_in_range(first, count, step, source.counts()[axis]))
  }

  claim if succeeds { @holds_result_of(instruction, old self) }

  match instruction {
    :describe(to, start, axes) => @registers[to] = view.describe(start, axes, @cells().size)
    :slice(to, from, axis, first, count, step) =>
      @registers[to] = @view(from).slice(axis, first, count, step)
    :transpose(to, from, axis, other) => @registers[to] = @view(from).transpose(axis, other)
    :reverse(to, from, axis) => @registers[to] = @view(from).reverse(axis)
    :pick(to, from, axis, position) => @registers[to] = @view(from).pick(axis, position)
    :broadcast(to, from, axis, count) => @registers[to] = @view(from).broadcast(axis, count)
    :window(to, from, axis, width) => @registers[to] = @view(from).window(axis, width)
    :fill(to, value) => @traffic.add(@memory.write([@destination(to)], :constant(value)))
    :move(to, from) => @traffic.add(@memory.write([@destination(to), @source(from, to)], :same))
    :combine(operator, to, left, right) => {
      (destination, first, second) = (@destination(to), @source(left, to), @source(right, to))
      if operator is :divide {
        @traffic.add(@memory.check_nonzero(second) else fail :division_by_zero)
      }

      @traffic.add(@memory.write([destination, first, second], :combined(operator, none)))
    }
    :combine_value(operator, to, left, value) => {
      (destination, first) = (@destination(to), @source(left, to))
      if operator is :divide and value == 0 { fail :division_by_zero }
      @traffic.add(@memory.write([destination, first], :combined(operator, value)))
    }
    :reduce(reduction, to, from, axes) => {
      (destination, source) = (@destination(to), @view(from))
      totals = lined_up(destination, source, axes)
      if reduction is not :sum and source.size() == 0 and totals.size() > 0 {
        fail :nothing_to_reduce
      }

      @traffic.add(@memory.reduce(reduction, totals, source))
    }
  }
}

fn Machine.destination(self, register: Register) -> View fails Trap {
  destination = @view(register)

  // Of two results for the same cell, one would be lost without a word.
  if overlap.repeats_a_cell(destination) { fail :repeated_destination }
  destination
}

fn Machine.source(self, register: Register, destination: Register) -> View fails Trap {
  source = @view(register)
  if not source.has_shape_of(@view(destination)) { fail :shape_mismatch }
  source
}

// Checks a reduction's shapes, and gives its destination an axis of 1 for each that's reduced.
fn lined_up(destination: View, source: View, axes: [u8]) -> View fails Trap {
  if axes.any(axis => axis >= source.rank) { fail :no_such_axis }
  var kept = List<Int>()
  for k, count in source.shape() {
    if not axes.has(u8(k)) { kept.push(count) }
  }

  if kept.size + axes.size != source.rank { fail :repeated_axis }
  if kept != destination.shape() { fail :shape_mismatch }

  var totals = destination
  for axis in axes.sorted() { totals = totals.broadcast(axis, 1) }
  totals
}

// The elements of a register's view, in the order of their indexes.
pub spec fn Machine.values(self, register: Register) -> [Int] {
  if @registers[register] is some(held) { held.values_in(@cells()) } else { [] }
}

pub spec fn only_reshapes(instruction: Instruction) -> Bool {
  instruction is :describe(..)
    | :slice(..)
    | :transpose(..)
    | :reverse(..)
    | :pick(..)
    | :broadcast(..)
    | :window(..)
}

// Whether an instruction works element by element on views of different shapes.
pub spec fn Machine.has_mismatch(self, instruction: Instruction) -> Bool {
  match instruction {
    :move(to, from) | :combine_value(_, to, from, _) => @shapes_differ(to, from)
    :combine(_, to, left, right) => @shapes_differ(to, left) or @shapes_differ(to, right)
    else => false
  }
}

spec fn Machine.shapes_differ(self, a: Register, b: Register) -> Bool {
  @registers[a] is some(first) and @registers[b] is some(second) and first.shape() != second.shape()
}

// Ties each reshaping instruction to the method of View whose claims say where its elements are.
pub spec fn Machine.holds_result_of(self, instruction: Instruction, before: Machine) -> Bool {
  (match instruction {
    :slice(to, from, axis, first, count, step) =>
      @view(to) == before.view(from).slice(axis, first, count, step)
    :transpose(to, from, axis, other) => @view(to) == before.view(from).transpose(axis, other)
    :reverse(to, from, axis) => @view(to) == before.view(from).reverse(axis)
    :pick(to, from, axis, position) => @view(to) == before.view(from).pick(axis, position)
    :broadcast(to, from, axis, count) => @view(to) == before.view(from).broadcast(axis, count)
    :window(to, from, axis, width) => @view(to) == before.view(from).window(axis, width)
    else => true
  }) catch _ {
    false
  }
}
