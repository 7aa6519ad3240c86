// An emulator for a processor whose operands are array descriptors.
//
// Memory is a row of cells, each of which holds an Int. A register holds a View, which says where
// an array starts, and the count and the stride of each of its axes.
//
// The claims here are what callers can rely on. src/vocabulary.stet defines their terms.

pub module

part src/vocabulary

import ./src/encoding
import ./src/folding
import ./src/formula { Formula }
import ./src/instruction
import ./src/memory { Memory }
import ./src/overlap
import ./src/shape { product, reduces_to }
import ./src/traffic
import ./src/trap
import ./src/view { Index }

pub type Axis = view.Axis
pub type Instruction = instruction.Instruction
pub type Malformed = encoding.Malformed
pub type Operator = instruction.Operator
pub type Rank = view.Rank
pub type Reduction = instruction.Reduction
pub type Register = instruction.Register
pub type Traffic = traffic.Traffic
pub type Trap = trap.Trap
pub type View = view.View

const register_count = 256

// How many elements `read` will copy by default, however small memory is. They take 128 MiB.
const default_read_limit = 1 << 24

// How many elements `allocate` will add by default. They take 2 GiB.
const default_allocate_limit = 1 << 28

// An array outside the machine. The last index changes fastest, so a grid's values go row by row.
pub data Array { shape: List<Int>, values: List<Int> }

// A trap, and the position in its program of the instruction that caused it, counting from 0.
pub data Trapped { position: Size, trap: Trap }

Trapped is Shown {
  fn text(self) -> Text { "instruction {@position} trapped: {@trap}" }
}

// Turns a program into the binary code that Machine.run takes.
pub fn encode(program: [Instruction]) -> List<u8> { encoding.encode(program) }

// Turns binary code back into instructions, to list them or to execute them one at a time. The
// list may take 24 times the code's size, so use Machine.run on code that might be very long.
pub fn decode(code: [u8]) -> List<Instruction> fails Malformed { encoding.decode(code) }

pub type Machine {
  memory: Memory,
  registers: List<View?>,
  // The total for the instructions since the last call of take_traffic.
  pub readonly traffic: Traffic = Traffic {},
} where registers.size == register_count
  // No view reaches outside memory.
  claim every register in @registers {
    if register is some(held) { held.is_inside(@memory.size) }
  }

// Makes a machine whose registers are empty, and whose memory is the given cells.
pub fn Machine.new(take cells: List<Int> = []) -> Machine {
  Machine { memory: Memory.new(cells), registers: List.filled(register_count, none) }
}

// Adds an array to the end of memory, and puts a view of it in a register.
pub fn Machine.load(edit self, to: Register, array: Array) fails Trap {
  claim never panics
  claim if fails { identical(self, old self) }
  claim succeeds == (view.is_shape(array.shape) and product(array.shape) == array.values.size)
  claim if succeeds { @has_added(to, array.shape, array.values, old self) }

  placed = view.packed(@cells().size, array.shape)
  proof view.packed_addresses(placed)
  if placed.size() != array.values.size { fail :shape_mismatch }
  @memory.append(array.values)
  @registers[to] = placed
}

// Adds an array of zeros to the end of memory, and puts a view of it in a register. A shape may
// come from a damaged file, so this fails if it has more than `limit` elements. The default is
// 2^28.
pub fn Machine.allocate(edit self, to: Register, shape: [Int], limit: Int? = none) fails Trap {
  claim never panics
  claim if fails { identical(self, old self) }
  claim succeeds == (view.is_shape(shape) and product(shape) <= (limit else (1 << 28)))
  claim if succeeds {
    @has_added(to, shape, range_list(0, product(shape)).map(_ => 0), old self)
  }

  // Whatever shape it's given, it takes at most 2 GiB more of the host's memory, unless the host
  // asks for more.
  claim if limit is none { 8 * (@cells().size - (old self).cells().size) <= 2 << 30 }

  placed = view.packed(@cells().size, shape)
  if placed.size() > (limit else default_allocate_limit) { fail :too_large_to_allocate }
  @memory.append_zeros(placed.size())
  @registers[to] = placed
}

// Copies out the array that a register describes. One that repeats cells can be far larger than
// memory, so this fails if it has more than `limit` elements. The default is 2^24, or the size of
// memory if that's larger.
pub fn Machine.read(self, from: Register, limit: Int? = none) -> Array fails Trap {
  claim never panics
  claim succeeds
    == (@registers[from] is not none
      and @values(from).size <= (limit else max(1 << 24, @cells().size)))
  claim if succeeds {
    result.shape == @view(from).shape() and result.values == @values(from)
  }

  // Whatever a program has left in the register, its copy takes at most 128 MiB, or as much as
  // memory does, unless the host asks for more.
  claim if succeeds and limit is none {
    8 * result.values.size <= max(128 << 20, 8 * @cells().size)
  }

  source = @view(from)
  if source.size() > (limit else max(default_read_limit, @cells().size)) { fail :too_large_to_read }
  Array { shape: source.shape(), values: @memory.gather(source) }
}

// The descriptor in a register.
pub fn Machine.view(self, register: Register) -> View fails Trap {
  // Every element of a view is in memory.
  claim if succeeds {
    every index: Index {
      if result.has(index) { 0 <= result.address(index) < @cells().size }
    }
  }

  held = @registers[register] else fail :empty_register
  prove every index: Index {
    if held.has(index) { held.bottom() <= held.address(index) <= held.top() }
  } by {
    view.elements_are_between_corners(held, index)
  }

  held
}

// All of memory.
pub fn Machine.cells(self) -> [Int] { @memory.contents() }

// Returns the traffic so far, and starts counting again from zero.
pub fn Machine.take_traffic(edit self) -> Traffic { replace(edit @traffic, Traffic {}) }

// Runs binary code. If any of it is malformed, none of it runs. If an instruction traps, those
// before it stay done.
pub fn Machine.run(edit self, code: [u8]) fails Malformed | Trapped {
  claim never panics except [Traffic.add]
  claim terminates
  claim if fails Malformed(_) { identical(self, old self) }

  // The code is read twice, since a list of its instructions would be many times its size.
  encoding.check(code)
  var offset: Size = 0, position: Size = 0
  while offset < code.size {
    invariant encoding.is_whole_from(code, offset), position <= offset
    decreases code.size - offset

    (instruction, end) = encoding.runnable_at(code, offset)
    @execute(instruction) catch trap { fail Trapped { position, trap } }
    (offset, position) = (end, position + 1)
  }
}

// Carries out one instruction. If it traps, nothing has changed.
pub fn Machine.execute(edit self, instruction: Instruction) fails Trap {
  claim never panics except [Traffic.add]
  claim terminates
  claim if fails { identical(self, old self) }
  claim if only_reshapes(instruction) {
    identical(@memory, old @memory) and @traffic == old @traffic
  } else {
    @registers == old @registers
  }

  claim @keeps_other_registers(target(instruction), old self)

  // It traps for mismatched shapes, a slice that's out of range and each other listed fault, and
  // never for anything else.
  claim fails == (old self).must_refuse(instruction)

  // A reshaping instruction leaves the view that was asked for.
  claim if succeeds { @holds_result_of(instruction, old self) }

  // A regrouped view has the shape that was given, and its source's readings in the same order.
  claim if succeeds and instruction is :regroup(to, from, counts) {
    @registers[to] is some(held)
      and held.shape() == counts
      and @values(to) == (old self).values(from)
  }

  // However its operands overlap, an instruction has the result of reading all its inputs first.
  claim if succeeds { @has_computed(instruction, old self) }

  // A masked fill, move or combination leaves a skipped element's cell as it was.
  claim if succeeds { @keeps_skipped(instruction, old self) }

  // It writes no cell outside its destination.
  claim if @registers[target(instruction)] is some(destination) {
    destination.has_every_change((old self).cells(), @cells())
  }

  // The counts go up by its inputs, its results and its temporary arrays.
  claim if succeeds { @has_counted(instruction, old self) }

  match instruction {
    :describe(to, start, axes) => @registers[to] = view.describe(start, axes, @cells().size)
    :slice(to, from, axis, first, count, step) =>
      @registers[to] = @view(from).slice(axis, first, count, step)
    :transpose(to, from, axis, other) => @registers[to] = @view(from).transpose(axis, other)
    :reverse(to, from, axis) => @registers[to] = @view(from).reverse(axis)
    :pick(to, from, axis, position) => @registers[to] = @view(from).pick(axis, position)
    :broadcast(to, from, axis, count) => @registers[to] = @view(from).broadcast(axis, count)
    :window(to, from, axis, width) => @registers[to] = @view(from).window(axis, width)
    :regroup(to, from, counts) => @registers[to] = @view(from).regroup(counts)
    :fill(to, value) => @traffic.add(@memory.write([@destination(to)], Formula(:constant(value))))
    :move(to, from) =>
      @traffic.add(@memory.write([@destination(to), @source(from, to)], Formula(:same)))
    :combine(operator, to, left, right) => {
      (destination, first, second) = (@destination(to), @source(left, to), @source(right, to))
      if operator is :divide {
        @traffic.add(@memory.check_nonzero([second]) else fail :division_by_zero)
      }

      @traffic.add(@memory.write([destination, first, second], Formula(:combined(operator, none))))
    }
    :combine_value(operator, to, left, value) => {
      (destination, first) = (@destination(to), @source(left, to))
      if operator is :divide and value == 0 { fail :division_by_zero }
      @traffic.add(@memory.write([destination, first], Formula(:combined(operator, value))))
    }
    :reduce(..) | :masked_reduce(..) => @reduce(instruction)
    :masked_fill(to, value, mask, hole) => {
      views = [@destination(to), @source(mask, to)]
      @traffic.add(@memory.write(views, Formula(:constant(value), hole)))
    }
    :masked_move(to, from, mask, hole) => {
      views = [@destination(to), @source(from, to), @source(mask, to)]
      @traffic.add(@memory.write(views, Formula(:same, hole)))
    }
    :masked_combine(operator, to, left, right, mask, hole) => {
      views = [@destination(to), @source(left, to), @source(right, to), @source(mask, to)]
      if operator is :divide {
        @traffic.add(@memory.check_nonzero([views[2], views[3]], hole) else fail :division_by_zero)
      }

      @traffic.add(@memory.write(views, Formula(:combined(operator, none), hole)))
    }
    :masked_combine_value(operator, to, left, value, mask, hole) => {
      views = [@destination(to), @source(left, to), @source(mask, to)]
      if operator is :divide and value == 0 { fail :division_by_zero }
      @traffic.add(@memory.write(views, Formula(:combined(operator, value), hole)))
    }
  }
}

fn Machine.reduce(edit self, instruction: Instruction) fails Trap {
  proved require instruction is :reduce(..) | :masked_reduce(..)
  claim never panics except [Traffic.add]
  claim fails == (old self).must_refuse(instruction)
  claim if fails { identical(self, old self) } else { @has_reduced(instruction, old self) }

  :reduce(reduction, to, from, axes) | :masked_reduce(reduction, to, from, axes, ..) =
    instruction else never
  (destination, source) = (@destination(to), @view(from))
  totals = view.lined_up(destination, source, axes)
  proof shape.positions_are_kept(totals.counts(), source.counts(), axes)
  if instruction is :masked_reduce(_, _, _, _, mask, hole, empty) {
    selector = @source(mask, from)
    prove memory.selected_owners(totals, source, selector.values_in(@cells()), hole)
      == @owners(from, axes, mask, hole)
    @traffic.add(@memory.reduce(reduction, [totals, source, selector], hole, empty))
    prove @has_counted(instruction, old self)
  } else {
    if reduction is :min | :max | :mean and source.size() == 0 and totals.size() > 0 {
      fail :nothing_to_reduce
    }

    @traffic.add(@memory.reduce(reduction, [totals, source]))
    prove @has_counted(instruction, old self)
  }

  prove totals.values_in(@cells()) == destination.values_in(@cells())
}

fn Machine.destination(self, register: Register) -> View fails Trap {
  claim never panics
  claim succeeds == @is_writable(register)
  claim if succeeds { @registers[register] == result }

  destination = @view(register)

  // Of two results for the same cell, one would be lost without a word.
  if overlap.repeats_a_cell(destination) { fail :repeated_destination }
  destination
}

fn Machine.source(self, register: Register, like: Register) -> View fails Trap {
  claim never panics
  claim succeeds
    == (@registers[register] is not none
      and @registers[like] is not none
      and not @shapes_differ(like, register))
  claim if succeeds {
    @registers[register] == result
      and @registers[like] is some(other)
      and result.rank == other.rank
      and result.counts() == other.counts()
  }

  source = @view(register)
  if not source.has_shape_of(@view(like)) { fail :shape_mismatch }
  source
}
