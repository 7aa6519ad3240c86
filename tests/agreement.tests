// Runs the same instructions on the real processor and on the plain one.

import fathom { Instruction, Machine, Operator, Reduction, Traffic, Trap, Trapped, View }
import random { Rng }
import ../src/samples { crossing_views, maybe_empty_shape, strided, tangled_view, tidy_view }
import ./plain { PlainMachine }

type Pair { real: Machine, plain: PlainMachine }

// Both machines, with the views in their first registers, and random numbers in memory. If
// there's a hole, it's in a few of the cells, or in most.
fn Pair.new(edit rng: Rng, views: [View], hole: Int? = none) -> Pair {
  scale = if rng.below(4) == 0 { 0x1234_5678_9abc_def1 } else { 1 }
  spread = if rng.below(4) == 0 { 3 } else { 1_000_000 }
  size = (views.map(each => each.highest()).max() else 0) + 1 + rng.below(3)
  var cells = List.filled_by(size, _ => (rng.below(2 * spread) - spread) *% scale)
  if hole is some(missing) {
    percent = [5, 50, 90][rng.below(3)]
    for edit cell in cells {
      if rng.below(100) < percent { cell = missing }
    }
  }

  var pair = Pair { real: Machine.new(cells), plain: PlainMachine { cells } }
  for k, each in views { pair.execute(:describe(u8(k), each.start, each.axes())) }
  pair
}

fn Pair.execute(edit self, instruction: Instruction) {
  selected = @count_selected(instruction)
  expected = trap_of(() => @plain.execute(instruction))
  expect trap_of(() => @real.execute(instruction)) == expected
  expect @real.cells() == @plain.cells
  traffic = @real.take_traffic()
  if expected is none {
    @check_traffic(instruction, selected, traffic)
  } else {
    expect traffic == Traffic {}
  }
}

// How many elements an instruction's mask selects, if it has one.
fn Pair.count_selected(self, instruction: Instruction) -> Int {
  (mask, hole) = match instruction {
    :masked_fill(_, _, mask, hole) | :masked_move(_, _, mask, hole) => (mask, hole)
    :masked_combine(_, _, _, _, mask, hole) | :masked_combine_value(_, _, _, _, mask, hole) =>
      (mask, hole)
    else => return 0
  }

  listed = @plain.registers.get(mask) else return 0
  listed.addresses.count(address => @plain.cells[address] != hole)
}

// Beyond its temporary arrays, an instruction reads each input and writes each result once.
fn Pair.check_traffic(self, instruction: Instruction, selected: Int, traffic: Traffic) {
  (to, passes) = match instruction {
    :fill(to, _) => (to, 0)
    :move(to, _) | :combine_value(_, to, _, _) => (to, 1)
    :combine(operator, to, _, _) => (to, if operator is :divide { 3 } else { 2 })
    :reduce(:count, to, _, _) => (to, 0)
    :reduce(reduction, to, from, axes) =>
      return @check_reduction_traffic(reduction, to, from, axes, traffic)
    :masked_fill(to, _, mask, _) => return @check_masked_traffic(to, [mask], selected, traffic)
    :masked_combine(operator, to, left, right, mask, _) => {
      // The search for a zero reads the mask, and the divisors that it selects.
      search = if operator is :divide { @size(to) + selected } else { 0 }
      rest = Traffic { ..traffic, reads: traffic.reads - search }
      return @check_masked_traffic(to, [left, right, mask], selected, rest)
    }
    :masked_move(to, from, mask, _) | :masked_combine_value(_, to, from, _, mask, _) =>
      return @check_masked_traffic(to, [from, mask], selected, traffic)
    else => return
  }

  expect traffic.writes == @size(to) + traffic.temporary_writes
  expect traffic.reads == passes * @size(to) + traffic.temporary_writes
  expect traffic.temporary_writes <= min(passes, 2) * @size(to)
}

// The last input is the mask, which is read throughout. The rest are read where they're selected.
fn Pair.check_masked_traffic(self, to: u8, inputs: [u8], selected: Int, traffic: Traffic) {
  expect traffic.writes == selected + traffic.temporary_writes
  expect traffic.reads == @size(to) + (inputs.size - 1) * selected + traffic.temporary_writes

  written = @plain.view(to).addresses
  others = inputs.map(input => copy @plain.view(input).addresses).filter(each => each != written)
  expect traffic.temporary_writes <= others.count(each => ranges_meet(each, written)) * @size(to)
}

// Each total is cleared, and then read and written once for each update. If the two ranges of
// addresses meet, all of that is in a temporary array, which is then copied to the destination. A
// mean then divides each total where it is.
fn Pair.check_reduction_traffic(
  self,
  reduction: Reduction,
  to: u8,
  from: u8,
  axes: [u8],
  traffic: Traffic,
) {
  updates = @size(from) / folded_at_once(@real.view(from), axes)
  is_temporary = ranges_meet(@plain.view(to).addresses, @plain.view(from).addresses)
  copies = if is_temporary { @size(to) } else { 0 }
  divisions = if reduction is :mean { @size(to) } else { 0 }
  expect traffic.reads == @size(from) + updates + copies + divisions
  expect traffic.writes == @size(to) + updates + copies + divisions
  expect traffic.temporary_writes == if is_temporary { @size(to) + updates } else { 0 }
}

// How many elements go into one update of a total. It takes in the source's finest axis if that's
// reduced, and each reduced axis that continues it.
fn folded_at_once(source: View, axes: [u8]) -> Int {
  var finest_first = List.filled_by(source.rank, k => k).filter(k => source.axes()[k].count > 1)
  finest_first.sort_by(k => (source.axes()[k].stride.abs(), -source.axes()[k].count, -k))
  var elements = 1
  for k in finest_first {
    (axis, finest) = (source.axes()[k], source.axes()[finest_first[0]])
    if not axes.has(u8(k)) or axis.stride.abs() != finest.stride.abs() * elements { break }
    elements *= axis.count
  }

  elements
}

fn ranges_meet(a: [Int], b: [Int]) -> Bool {
  (lowest, highest) = (b.min() else return false, b.max() else return false)
  a.any(address => lowest <= address) and a.any(address => address <= highest)
}

fn Pair.size(self, register: u8) -> Int { @plain.view(register).addresses.size }

fn Pair.compare_registers(self) {
  for register, listed in @plain.registers {
    array = @real.read(register)
    expect array.shape == listed.shape
    expect array.values == listed.addresses.map(address => @plain.cells[address])
  }
}

fn trap_of(action: fn() fails Trap) -> Trap? {
  action() catch trap { return trap }
  none
}

fn random_view(edit rng: Rng, shape: [Int]) -> View {
  if rng.below(4) == 0 { tangled_view(edit rng, shape) } else { tidy_view(edit rng, shape) }
}

fn random_operator(edit rng: Rng) -> Operator { Operator.all[rng.below(Operator.all.size)] }

fn random_hole(edit rng: Rng) -> Int {
  [0, 0, -9999, Int.min_value(), Int.max_value()][rng.below(5)]
}

// A masked fill, move or combination, whose inputs are in the first four registers.
fn random_masked(edit rng: Rng, to: u8, hole: Int) -> Instruction {
  (from, mask, number) = (u8(rng.below(4)), u8(rng.below(4)), rng.below(5) - 1)
  match rng.below(5) {
    0 => :masked_fill(to, number, mask, hole)
    1 => :masked_move(to, from, mask, hole)
    2 => :masked_combine_value(random_operator(edit rng), to, from, number, mask, hole)
    3 => :masked_combine(random_operator(edit rng), to, from, u8(rng.below(4)), mask, hole)
    else => :masked_combine(:divide, to, from, mask, mask, hole)
  }
}

// Its numbers are small, and often just out of range. The axes that it names are below `rank`.
fn random_instruction(edit rng: Rng, rank: Int) -> Instruction {
  (to, from, axis) = (u8(rng.below(4)), u8(rng.below(4)), u8(rng.below(rank)))
  number = rng.below(5) - 1
  match rng.below(13) {
    0 => :slice(to, from, axis, number, rng.below(4) - 1, rng.below(3))
    1 => :transpose(to, from, axis, u8(rng.below(rank)))
    2 => :reverse(to, from, axis)
    3 => :pick(to, from, axis, number)
    4 => :broadcast(to, from, axis, number)
    5 => :window(to, from, axis, number)
    6 => :fill(to, number)
    7 => :move(to, from)
    8 => :combine(random_operator(edit rng), to, from, u8(rng.below(4)))
    9 => :combine_value(random_operator(edit rng), to, from, number)
    10 | 11 => random_masked(edit rng, to, hole: rng.below(3) - 1)
    else => :reduce(
      Reduction.all[rng.below(Reduction.all.size)],
      to,
      from,
      List.filled_by(axis % 3, _ => u8(rng.below(rank))),
    )
  }
}

test "arithmetic on views that overlap is as if every input was read first" (seed: u64) {
  var rng = random.new(seed)
  shape = maybe_empty_shape(edit rng)
  views = List.filled_by(3, _ => random_view(edit rng, shape))
  var pair = Pair.new(edit rng, views)
  pair.execute(:combine(random_operator(edit rng), 0, 1, 2))
  pair.execute(:move(2, 1))
  pair.execute(:combine(random_operator(edit rng), 1, 1, 0))
  pair.execute(:combine_value(random_operator(edit rng), 2, 0, rng.below(9) - 4))
  pair.compare_registers()
}

test "a mask is read first too, whatever it overlaps" (seed: u64) {
  var rng = random.new(seed)
  shape = maybe_empty_shape(edit rng)
  (views, hole) = (List.filled_by(4, _ => random_view(edit rng, shape)), random_hole(edit rng))
  var pair = Pair.new(edit rng, views, hole)
  for _ in 0..4 {
    pair.execute(random_masked(edit rng, u8(rng.below(4)), hole))
  }
}

test "a reduction into its own source is as if every input was read first" (
  seed: u64,
  reduction: Reduction,
) {
  var rng = random.new(seed)
  shape = maybe_empty_shape(edit rng)
  var axes = List<u8>(), kept = List<Int>()
  for k, count in shape {
    if rng.below(2) == 0 { axes.push(u8(k)) } else { kept.push(count) }
  }

  rng.shuffle(edit axes)
  views = [random_view(edit rng, kept), random_view(edit rng, shape)]
  var pair = Pair.new(edit rng, views)
  pair.execute(:reduce(reduction, 0, 1, axes))
}

test "a random program has the same traps, memory and views" (seed: u64) {
  var rng = random.new(seed)
  shape = List.filled(rng.below(4), 2 + rng.below(2))
  views = List.filled_by(3, _ => random_view(edit rng, shape))
  var pair = Pair.new(edit rng, views)
  for _ in 0..20 {
    pair.execute(random_instruction(edit rng, rank: 3))
    pair.compare_registers()
  }
}

test "so does one that starts from any shape" (seed: u64) {
  var rng = random.new(seed)
  shape = maybe_empty_shape(edit rng)
  views = List.filled_by(3, _ => random_view(edit rng, shape))
  var pair = Pair.new(edit rng, views)
  for _ in 0..8 { pair.execute(random_instruction(edit rng, shape.size + 1)) }
  pair.compare_registers()
}

test "binary code runs in order, as far as its first trap" (seed: u64) {
  var rng = random.new(seed)
  shape = List.filled(rng.below(4), 2 + rng.below(2))
  views = List.filled_by(4, _ => tidy_view(edit rng, shape))
  var pair = Pair.new(edit rng, views)

  // Most random instructions trap, so most of those are left out, to make the programs longer.
  var program = List<Instruction>(), stepped = copy pair.real, expected: Trapped? = none
  for _ in 0..30 {
    instruction = random_instruction(edit rng, rank: 3)
    if expected is none and trap_of(() => stepped.execute(instruction)) is some(trap) {
      if rng.below(20) > 0 { continue }
      expected = Trapped { position: program.size, trap }
    }

    program.push(instruction)
  }

  var trapped: Trapped? = none
  pair.real.run(fathom.encode(program)) catch Trapped(found) { trapped = found }
  expect trapped == expected
  expect pair.real.cells() == stepped.cells() and pair.real.traffic == stepped.traffic
  for register in u8(0)..4 { expect pair.real.view(register) == stepped.view(register) }
}

test "instructions that go through the tiles" (seed: u64, reduction: Reduction) {
  var rng = random.new(seed)
  (along, across) = crossing_views(edit rng)
  totals = random_view(edit rng, along.shape()[1..])
  var pair = Pair.new(edit rng, [along, across, random_view(edit rng, along.shape()), totals])
  pair.execute(match rng.below(4) {
    0 => :move(0, 1)
    1 => :combine_value(random_operator(edit rng), 0, 1, rng.below(9) - 4)
    2 => :combine(random_operator(edit rng), 0, 1, u8(rng.below(3)))
    else => :combine(random_operator(edit rng), 0, u8(rng.below(3)), 1)
  })

  pair.execute(:reduce(reduction, 3, 1, [0]))
  pair.compare_registers()
}

test "masked instructions that go through the tiles" (seed: u64) {
  var rng = random.new(seed)
  (along, across) = crossing_views(edit rng)
  hole = random_hole(edit rng)
  var pair = Pair.new(edit rng, [along, across, across, random_view(edit rng, along.shape())], hole)
  pair.execute(random_masked(edit rng, 0, hole))
}

test "transposes that are larger than a tile" {
  var rng = random.new(1)
  (rows, columns) = each((3, 512), (257, 259))
  across = strided(each(1, 70_000), [(rows, 1), (columns, rows)])
  var pair = Pair.new(edit rng, [strided(0, [(rows, columns), (columns, 1)]), across])
  pair.execute(:combine(:subtract, 0, 0, 1))
  pair.compare_registers()
}

// The first tile would overwrite the cell that the first row reads last.
test "a transpose that has to go upward isn't tiled" {
  var rng = random.new(1)
  views = [strided(0, [(3, 600), (257, 1)]), strided(1966, [(3, 1), (257, -2)])]
  var pair = Pair.new(edit rng, views)
  pair.execute(:move(0, 1))
}
