// Runs the same instructions on the real processor and on the plain one.

import fathom { Axis, Instruction, Machine, Operator, Reduction, Traffic, Trap, Trapped, View }
import random { Rng }
import ../src/samples { crossing_views, maybe_empty_shape, strided, tangled_view, tidy_view }
import ./helpers { trap_of }
import ./plain { PlainMachine, groups }

type Pair { real: Machine, plain: PlainMachine }

// Both machines, with the views in their first registers, and random numbers in memory. If
// there's a hole, it's in a few of the cells, or in most.
fn Pair.new(edit rng: Rng, views: [View], hole: Int? = none) -> Pair {
  scale = if rng.below(4) == 0 { 0x1234_5678_9abc_def1 } else { 1 }
  spread = if rng.below(4) == 0 { 3 } else { 1_000_000 }
  size = (views.map(each => each.highest()).max() else 0) + 1 + rng.below(3)
  var cells = List.filled_by(size, _ => (rng.below(2 * spread) - spread) *% scale)
  if hole is some(missing) {
    percent = [5, 50, 90][rng.below(3)]
    for edit cell in cells {
      if rng.below(100) < percent { cell = missing }
    }
  }

  var pair = Pair { real: Machine.new(cells), plain: PlainMachine { cells } }
  for k, each in views { pair.execute(:describe(u8(k), each.start, each.axes())) }
  pair
}

fn Pair.execute(edit self, instruction: Instruction) {
  selection = @selection(instruction)
  is_huge = @is_huge_mean(instruction, selection)
  expected = trap_of(() => @plain.execute(instruction))
  expect trap_of(() => @real.execute(instruction)) == expected
  expect @real.cells() == @plain.cells
  traffic = @real.take_traffic()
  if expected is none {
    @check_traffic(instruction, selection, is_huge, traffic)
  } else {
    expect traffic == Traffic {}
  }
}

// Which elements an instruction's mask selects, if it has one.
fn Pair.selection(self, instruction: Instruction) -> List<Bool> {
  (mask, hole) = match instruction {
    :masked_fill(_, _, mask, hole) | :masked_move(_, _, mask, hole) => (mask, hole)
    :masked_combine(_, _, _, _, mask, hole) | :masked_combine_value(_, _, _, _, mask, hole) =>
      (mask, hole)
    :masked_reduce(_, _, _, _, mask, hole, _) => (mask, hole)
    else => return []
  }

  listed = @plain.registers.get(mask) else return []
  listed.addresses.map(address => @plain.cells[address] != hole)
}

// Whether it's a mean with a selected input so large that a total made only of that would overflow.
fn Pair.is_huge_mean(self, instruction: Instruction, selection: [Bool]) -> Bool {
  :reduce(:mean, to, from, _) | :masked_reduce(:mean, to, from, ..) = instruction else return false
  totals = @plain.registers.get(to) else return false
  source = @plain.registers.get(from) else return false
  inputs = source.addresses.size / max(totals.addresses.size, 1)
  source.addresses.size.any_below(at => {
    sum = i128(@plain.cells[source.addresses[at]]) * inputs
    selection.get(at) != false and max(sum, -sum) > Int.max_value()
  })
}

// Beyond its temporary arrays, an instruction reads each input and writes each result once.
fn Pair.check_traffic(
  self,
  instruction: Instruction,
  selection: [Bool],
  is_huge: Bool,
  traffic: Traffic,
) {
  selected = selection.count(is_selected => is_selected)
  (to, sources): (u8, List<u8>) = match instruction {
    :fill(to, _) | :reduce(:count, to, _, _) => (to, [])
    :move(to, from) | :combine_value(_, to, from, _) => (to, [from])
    // Divisors are read twice.
    :combine(:divide, to, left, right) => (to, [left, right, right])
    :combine(_, to, left, right) => (to, [left, right])
    :reduce(reduction, to, from, axes) =>
      return @check_reduction_traffic(reduction, to, from, axes, is_huge, traffic)
    :masked_fill(to, _, mask, _) => return @check_masked_traffic(to, [mask], selected, traffic)
    :masked_combine(operator, to, left, right, mask, _) => {
      // The search for a zero reads the mask, and the divisors that it selects.
      search = if operator is :divide { @size(to) + selected } else { 0 }
      rest = Traffic { ..traffic, reads: traffic.reads - search }
      return @check_masked_traffic(to, [left, right, mask], selected, rest)
    }
    :masked_move(to, from, mask, _) | :masked_combine_value(_, to, from, _, mask, _) =>
      return @check_masked_traffic(to, [from, mask], selected, traffic)
    :masked_reduce(reduction, to, from, axes, mask, _, _) => {
      inputs = groups(@plain.view(to), @plain.view(from), axes)
        .map(group => group.count(at => selection[at]))
      updates = masked_updates(@real.view(from), @real.view(mask), axes, selected)
      return check_tallying_traffic(reduction, selection.size, inputs, updates, is_huge, traffic)
    }
    else => return
  }

  expect traffic.writes == @size(to) + traffic.temporary_writes
  expect traffic.reads == sources.size * @size(to) + traffic.temporary_writes
  expect traffic.temporary_writes <= @may_copy(to, sources)
}

// The last input is the mask, which is read throughout. The rest are read where they're selected.
fn Pair.check_masked_traffic(self, to: u8, inputs: [u8], selected: Int, traffic: Traffic) {
  expect traffic.writes == selected + traffic.temporary_writes
  expect traffic.reads == @size(to) + (inputs.size - 1) * selected + traffic.temporary_writes
  expect traffic.temporary_writes <= @may_copy(to, inputs)
}

// One copy for each different view that overlaps the destination, however many inputs show it.
fn Pair.may_copy(self, to: u8, inputs: [u8]) -> Int {
  written = @plain.view(to).addresses
  views = Set.of(inputs.map(input => copy @plain.view(input).addresses))
  views.count(each => each != written and ranges_meet(each, written)) * @size(to)
}

// Each total is cleared, and then read and written once for each update. If the two ranges of
// addresses meet, all of that is in a temporary array, which is then copied to the destination. A
// mean then divides each total where it is, or starts again if it has a huge input.
fn Pair.check_reduction_traffic(
  self,
  reduction: Reduction,
  to: u8,
  from: u8,
  axes: [u8],
  is_huge: Bool,
  traffic: Traffic,
) {
  updates = @size(from) / folded_at_once(@real.view(from), @real.view(from), axes)
  is_temporary = ranges_meet(@plain.view(to).addresses, @plain.view(from).addresses)
  if is_huge {
    expect traffic.reads == 5 * @size(from) + updates + 4 * @size(to)
    expect traffic.writes == 3 * @size(from) + updates + 6 * @size(to)
    expect traffic.temporary_writes
      == 3 * @size(from) + 4 * @size(to) + if is_temporary { @size(to) + updates } else { 0 }
    return
  }

  copies = if is_temporary { @size(to) } else { 0 }
  divisions = if reduction is :mean { @size(to) } else { 0 }
  expect traffic.reads == @size(from) + updates + copies + divisions
  expect traffic.writes == @size(to) + updates + copies + divisions
  expect traffic.temporary_writes == if is_temporary { @size(to) + updates } else { 0 }
}

// The README's counts for a masked reduction, given how many selected inputs each total has.
fn check_tallying_traffic(
  reduction: Reduction,
  elements: Int,
  inputs: [Int],
  updates: Int,
  is_huge: Bool,
  traffic: Traffic,
) {
  (totals, filled) = (inputs.size, inputs.count(count => count > 0))
  if elements == 0 {
    expect traffic == Traffic { writes: totals, inner_loops: traffic.inner_loops }
    return
  }

  if is_huge {
    expect traffic.reads == 2 * elements + 5 * inputs.sum() + 2 * updates + 4 * totals
    expect traffic.temporary_writes == 3 * inputs.sum() + 2 * updates + 6 * totals
    expect traffic.writes == traffic.temporary_writes + totals
    return
  }

  expect traffic.reads == match reduction {
    :sum | :min | :max => elements + inputs.sum() + 2 * updates + totals + filled
    :mean => elements + inputs.sum() + 2 * updates + totals + 2 * filled
    :count => elements + updates + totals + filled
  }

  expect traffic.temporary_writes == (if reduction is :count { 1 } else { 2 }) * (totals + updates)
  expect traffic.writes == traffic.temporary_writes + totals + filled
}

// One for each selected input, or for each run if it all goes to one total. A run is cut into tiles
// if it crosses the mask.
fn masked_updates(source: View, mask: View, axes: [u8], selected: Int) -> Int {
  finest = finest_first(source).first() else return source.size()
  if not axes.has(u8(finest)) { return selected }

  run = folded_at_once(source, mask, axes)
  step = mask.axes()[finest].stride.abs()
  crosses = mask.axes().any(axis => axis.count > 1 and 0 < axis.stride.abs() < step)
  source.size() / run * if crosses { run.ceil_div(256) } else { 1 }
}

// How many elements go into one update of a total. It takes in the source's finest axis if that's
// reduced, and each reduced axis that continues it, in both the source and the mask.
fn folded_at_once(source: View, mask: View, axes: [u8]) -> Int {
  order = finest_first(source)
  var elements = 1
  for k in order {
    continues = [source, mask].all(
      each => upward_stride(each, source, k) == upward_stride(each, source, order[0]) * elements
    )
    if not axes.has(u8(k)) or not continues { break }
    elements *= source.axes()[k].count
  }

  elements
}

fn finest_first(source: View) -> List<Int> {
  var order = List.filled_by(source.rank, k => k).filter(k => source.axes()[k].count > 1)
  order.sort_by(k => (source.axes()[k].stride.abs(), -source.axes()[k].count, -k))
  order
}

// A view's stride, when the axis is walked so as to go upward in the source.
fn upward_stride(of: View, source: View, k: Int) -> Int {
  if source.axes()[k].stride < 0 { -of.axes()[k].stride } else { of.axes()[k].stride }
}

fn ranges_meet(a: [Int], b: [Int]) -> Bool {
  (lowest, highest) = (b.min() else return false, b.max() else return false)
  a.any(address => lowest <= address) and a.any(address => address <= highest)
}

fn Pair.size(self, register: u8) -> Int { @plain.view(register).addresses.size }

fn Pair.compare_registers(self) {
  for register, listed in @plain.registers {
    array = @real.read(register)
    expect array.shape == listed.shape
    expect array.values == listed.addresses.map(address => @plain.cells[address])
  }
}

fn random_view(edit rng: Rng, shape: [Int]) -> View {
  if rng.below(4) == 0 { tangled_view(edit rng, shape) } else { tidy_view(edit rng, shape) }
}

fn random_operator(edit rng: Rng) -> Operator { Operator.all[rng.below(Operator.all.size)] }

fn random_hole(edit rng: Rng) -> Int {
  [0, 0, -9999, Int.min_value(), Int.max_value()][rng.below(5)]
}

// Some axes to reduce, and the shape that they leave.
fn random_axes(edit rng: Rng, shape: [Int]) -> (List<u8>, List<Int>) {
  var axes = List<u8>(), kept = List<Int>()
  for k, count in shape {
    if rng.below(2) == 0 { axes.push(u8(k)) } else { kept.push(count) }
  }

  rng.shuffle(edit axes)
  (axes, kept)
}

// A random shape that has as many elements as this one, and up to eight axes.
fn random_regrouping(edit rng: Rng, shape: [Int]) -> List<Int> {
  var counts = copy shape
  for _ in 0..rng.below(6) {
    k = rng.below(counts.size + 1)
    if k + 1 < counts.size and rng.below(2) == 0 {
      counts[k] *= counts.remove(k + 1)
    } else if counts.size < 8 {
      // This splits axis k, or adds an axis of 1 at the end.
      whole = counts.get(k) else 1
      factors = List.filled_by(max(whole, 3), i => i + 1).filter(factor => whole % factor == 0)
      factor = factors[rng.below(factors.size)]
      if k < counts.size { counts[k] = whole / factor }
      counts.insert(k, factor)
    }
  }

  counts
}

// A masked fill, move or combination, whose inputs are in the first four registers.
fn random_masked(edit rng: Rng, to: u8, hole: Int) -> Instruction {
  (from, mask, number) = (u8(rng.below(4)), u8(rng.below(4)), rng.below(5) - 1)
  match rng.below(5) {
    0 => :masked_fill(to, number, mask, hole)
    1 => :masked_move(to, from, mask, hole)
    2 => :masked_combine_value(random_operator(edit rng), to, from, number, mask, hole)
    3 => :masked_combine(random_operator(edit rng), to, from, u8(rng.below(4)), mask, hole)
    else => :masked_combine(:divide, to, from, mask, mask, hole)
  }
}

// Its numbers are small, and often just out of range. The axes that it names are below `rank`.
fn random_instruction(edit rng: Rng, rank: Int) -> Instruction {
  (to, from, axis) = (u8(rng.below(4)), u8(rng.below(4)), u8(rng.below(rank)))
  number = rng.below(5) - 1
  (reduction, axes) = (
    Reduction.all[rng.below(Reduction.all.size)],
    List.filled_by(axis % 3, _ => u8(rng.below(rank))),
  )
  match rng.below(15) {
    0 => :slice(to, from, axis, number, rng.below(4) - 1, rng.below(3))
    1 => :transpose(to, from, axis, u8(rng.below(rank)))
    2 => :reverse(to, from, axis)
    3 => :pick(to, from, axis, number)
    4 => :broadcast(to, from, axis, number)
    5 => :window(to, from, axis, number)
    6 => :fill(to, number)
    7 => :move(to, from)
    8 => :combine(random_operator(edit rng), to, from, u8(rng.below(4)))
    9 => :combine_value(random_operator(edit rng), to, from, number)
    10 | 11 => random_masked(edit rng, to, hole: rng.below(3) - 1)
    12 => :masked_reduce(reduction, to, from, axes, u8(rng.below(4)), rng.below(3) - 1, number)
    13 => :regroup(to, from, List.filled_by(rng.below(4), _ => rng.below(6) - 1))
    else => :reduce(reduction, to, from, axes)
  }
}

test "arithmetic on views that overlap is as if every input was read first" (seed: u64) {
  var rng = random.new(seed)
  shape = maybe_empty_shape(edit rng)
  views = List.filled_by(3, _ => random_view(edit rng, shape))
  var pair = Pair.new(edit rng, views)
  pair.execute(:combine(random_operator(edit rng), 0, 1, 2))
  pair.execute(:move(2, 1))
  pair.execute(:combine(random_operator(edit rng), 1, 1, 0))
  pair.execute(:combine_value(random_operator(edit rng), 2, 0, rng.below(9) - 4))
  pair.compare_registers()
}

test "a mask is read first too, whatever it overlaps" (seed: u64) {
  var rng = random.new(seed)
  shape = maybe_empty_shape(edit rng)
  (views, hole) = (List.filled_by(4, _ => random_view(edit rng, shape)), random_hole(edit rng))
  var pair = Pair.new(edit rng, views, hole)
  for _ in 0..4 {
    pair.execute(random_masked(edit rng, u8(rng.below(4)), hole))
  }
}

test "inputs that are the same view are copied at most once, whichever they are" (seed: u64) {
  var rng = random.new(seed)
  shape = maybe_empty_shape(edit rng)
  choices = List.filled_by(2, _ => random_view(edit rng, shape))
  views = [tidy_view(edit rng, shape)] + List.filled_by(3, _ => choices[rng.below(2)])
  hole = random_hole(edit rng)
  var pair = Pair.new(edit rng, views, hole)

  // This shows the same cells, but may change the strides that are never followed.
  pair.execute(:regroup(2, 2, shape))
  pair.execute(:combine(random_operator(edit rng), 0, 1, 2))
  pair.execute(:masked_combine(random_operator(edit rng), 0, 1, 2, 3, hole))
  pair.execute(random_masked(edit rng, 0, hole))
}

// The copy of a broadcast or a window is small enough that two would get past the limit above.
test "a view that's every input takes just the copy that a move of it does" (seed: u64) {
  var rng = random.new(seed)
  shape = maybe_empty_shape(edit rng)
  source = tangled_view(edit rng, shape)
  pair = Pair.new(edit rng, [tidy_view(edit rng, shape), source, source, source])
  instructions: List<Instruction> = [
    :move(0, 1),
    :combine(:add, 0, 1, 2),
    :masked_move(0, 1, 2, 0),
    :masked_combine_value(:add, 0, 1, 7, 2, 0),
    :masked_combine(:add, 0, 1, 2, 3, 0),
  ]

  copies = instructions.map(instruction => {
    var machine = copy pair.real
    machine.execute(instruction)
    machine.traffic.temporary_writes
  })

  expect copies.all(size => size == copies[0])
}

test "a reduction into its own source is as if every input was read first" (
  seed: u64,
  reduction: Reduction,
) {
  var rng = random.new(seed)
  shape = maybe_empty_shape(edit rng)
  (axes, kept) = random_axes(edit rng, shape)
  views = [random_view(edit rng, kept), random_view(edit rng, shape)]
  var pair = Pair.new(edit rng, views)
  pair.execute(:reduce(reduction, 0, 1, axes))
}

test "so is a masked one, whose source may be its mask" (
  seed: u64,
  reduction: Reduction,
  empty: Int,
) {
  var rng = random.new(seed)
  (shape, hole) = (maybe_empty_shape(edit rng), random_hole(edit rng))
  (axes, kept) = random_axes(edit rng, shape)
  views = [random_view(edit rng, kept), random_view(edit rng, shape), random_view(edit rng, shape)]
  var pair = Pair.new(edit rng, views, hole)
  pair.execute(:masked_reduce(reduction, 0, 1, axes, each(1, 2), hole, empty))
}

// Memory has ordinary readings, and a few or many that are at the edge of what a cell can sum.
test "a mean is the true mean, however large its inputs are and whatever they overlap" (seed: u64) {
  var rng = random.new(seed)
  (shape, hole) = (maybe_empty_shape(edit rng), random_hole(edit rng))
  (axes, kept) = random_axes(edit rng, shape)
  views = [random_view(edit rng, kept), random_view(edit rng, shape), random_view(edit rng, shape)]
  var pair = Pair.new(edit rng, views, if rng.below(2) == 0 { hole } else { none })
  inputs = max(views[1].size() / max(views[0].size(), 1), 2)
  edges = [Int.max_value(), Int.min_value()].flat_map(
    end => List.filled_by(3, k => end / inputs + k - 1) + [end]
  )

  (edge, percent) = (edges[rng.below(edges.size)], [3, 50, 100][rng.below(3)])
  is_mixed = rng.below(2) == 0
  for address in 0..pair.plain.cells.size {
    if rng.below(100) >= percent { continue }
    pair.execute(:describe(3, address, []))
    pair.execute(:fill(3, if is_mixed { edges[rng.below(edges.size)] } else { edge }))
  }

  pair.execute(
    each(
      Instruction.reduce(:mean, 0, 1, axes),
      Instruction.masked_reduce(:mean, 0, 1, axes, 1, hole, -1),
      Instruction.masked_reduce(:mean, 0, 1, axes, 2, hole, -1),
    )
  )
}

test "a view is regrouped whenever a descriptor can show its cells in that shape" (seed: u64) {
  var rng = random.new(seed)
  shape = maybe_empty_shape(edit rng)
  var pair = Pair.new(edit rng, [random_view(edit rng, shape)])
  for _ in 0..8 {
    pair.execute(
      :regroup(u8(rng.below(2)), 0, random_regrouping(edit rng, pair.plain.view(0).shape))
    )
    pair.compare_registers()
  }
}

test "so is a small grid with any strides, in each shape that has three axes" {
  var rng = random.new(1)
  (rows, columns) = each((2, 3), (3, 2), (2, 4), (4, 3))
  counts = List.filled_by(rows * columns, i => i + 1)
  var pair = Pair.new(edit rng, [strided(0, [(60, 1)])])
  for row_stride in -8..=8 {
    for column_stride in -2..=2 {
      pair.execute(:describe(0, 30, [
        Axis { count: rows, stride: row_stride },
        Axis { count: columns, stride: column_stride },
      ]))
      for first in counts {
        for second in counts.filter(count => counts.size % (first * count) == 0) {
          pair.execute(:regroup(1, 0, [first, second, counts.size / (first * second)]))
          pair.compare_registers()
        }
      }
    }
  }
}

test "a regrouped view is a source, a mask or a destination like any other" (
  seed: u64,
  reduction: Reduction,
) {
  var rng = random.new(seed)
  (shape, hole) = (maybe_empty_shape(edit rng), random_hole(edit rng))
  counts = random_regrouping(edit rng, shape)
  (axes, kept) = random_axes(edit rng, counts)

  // Each of the first four keeps a view of the right shape if its regrouping traps.
  views = List.filled_by(4, _ => tidy_view(edit rng, counts))
    + List.filled_by(4, _ => random_view(edit rng, shape))
    + [tidy_view(edit rng, kept)]
  var pair = Pair.new(edit rng, views, hole)
  for register in u8(0)..4 { pair.execute(:regroup(register, register + 4, counts)) }
  pair.execute(:combine(random_operator(edit rng), 0, 1, 2))
  pair.execute(random_masked(edit rng, 3, hole))
  pair.execute(:reduce(reduction, 8, 0, axes))
  pair.execute(:masked_reduce(reduction, 8, 1, axes, 2, hole, -1))
}

test "a random program has the same traps, memory and views" (seed: u64) {
  var rng = random.new(seed)
  shape = List.filled(rng.below(4), 2 + rng.below(2))
  views = List.filled_by(3, _ => random_view(edit rng, shape))
  var pair = Pair.new(edit rng, views)
  for _ in 0..20 {
    pair.execute(random_instruction(edit rng, rank: 3))
    pair.compare_registers()
  }
}

test "so does one that starts from any shape" (seed: u64) {
  var rng = random.new(seed)
  shape = maybe_empty_shape(edit rng)
  views = List.filled_by(3, _ => random_view(edit rng, shape))
  var pair = Pair.new(edit rng, views)
  for _ in 0..8 { pair.execute(random_instruction(edit rng, shape.size + 1)) }
  pair.compare_registers()
}

test "binary code runs in order, as far as its first trap" (seed: u64) {
  var rng = random.new(seed)
  shape = List.filled(rng.below(4), 2 + rng.below(2))
  views = List.filled_by(4, _ => tidy_view(edit rng, shape))
  var pair = Pair.new(edit rng, views)

  // Most random instructions trap, so most of those are left out, to make the programs longer.
  var program = List<Instruction>(), stepped = copy pair.real, expected: Trapped? = none
  for _ in 0..30 {
    instruction = random_instruction(edit rng, rank: 3)
    if expected is none and trap_of(() => stepped.execute(instruction)) is some(trap) {
      if rng.below(20) > 0 { continue }
      expected = Trapped { position: program.size, trap }
    }

    program.push(instruction)
  }

  var trapped: Trapped? = none
  pair.real.run(fathom.encode(program)) catch Trapped(found) { trapped = found }
  expect trapped == expected
  expect pair.real.cells() == stepped.cells() and pair.real.traffic == stepped.traffic
  for register in u8(0)..4 { expect pair.real.view(register) == stepped.view(register) }
}

test "instructions that go through the tiles" (seed: u64, reduction: Reduction) {
  var rng = random.new(seed)
  (along, across) = crossing_views(edit rng)
  totals = random_view(edit rng, along.shape()[1..])
  var pair = Pair.new(edit rng, [along, across, random_view(edit rng, along.shape()), totals])
  pair.execute(match rng.below(4) {
    0 => :move(0, 1)
    1 => :combine_value(random_operator(edit rng), 0, 1, rng.below(9) - 4)
    2 => :combine(random_operator(edit rng), 0, 1, u8(rng.below(3)))
    else => :combine(random_operator(edit rng), 0, u8(rng.below(3)), 1)
  })

  pair.execute(:reduce(reduction, 3, 1, [0]))
  pair.compare_registers()
}

test "masked instructions that go through the tiles" (seed: u64, reduction: Reduction) {
  var rng = random.new(seed)
  (along, across) = crossing_views(edit rng)
  (shape, hole) = (along.shape(), random_hole(edit rng))
  (axes, kept) = random_axes(edit rng, shape)
  views = [along, across, across, random_view(edit rng, shape), tidy_view(edit rng, kept)]
  var pair = Pair.new(edit rng, views, hole)
  pair.execute(random_masked(edit rng, 0, hole))
  pair.execute(:masked_reduce(reduction, 4, u8(rng.below(2)), axes, u8(rng.below(4)), hole, -1))
}

test "transposes that are larger than a tile" {
  var rng = random.new(1)
  (rows, columns) = each((3, 512), (257, 259))
  across = strided(each(1, 70_000), [(rows, 1), (columns, rows)])
  var pair = Pair.new(edit rng, [strided(0, [(rows, columns), (columns, 1)]), across])
  pair.execute(:combine(:subtract, 0, 0, 1))
  pair.compare_registers()
}

// The first tile would overwrite the cell that the first row reads last.
test "a transpose that has to go upward isn't tiled" {
  var rng = random.new(1)
  views = [strided(0, [(3, 600), (257, 1)]), strided(1966, [(3, 1), (257, -2)])]
  var pair = Pair.new(edit rng, views)
  pair.execute(:move(0, 1))
}
