// The README's traffic counts, worked out without the core's code or its claims. In each function,
// `plain` is the plain processor as it was before the instruction.

import fathom { Instruction, Machine, Reduction, Traffic, View }
import ./plain { PlainMachine, groups }

// Beyond its temporary arrays, an instruction reads each input and writes each result once. The
// real machine is only asked for its strides, which decide how many updates a reduction makes.
pub fn check_traffic(
  plain: PlainMachine,
  real: Machine,
  instruction: Instruction,
  traffic: Traffic,
) {
  selection = selection_of(plain, instruction)
  is_huge = is_huge_mean(plain, instruction, selection)
  selected = selection.count(is_selected => is_selected)
  (to, sources): (u8, List<u8>) = match instruction {
    :fill(to, _) | :reduce(:count, to, _, _) => (to, [])
    :move(to, from) | :combine_value(_, to, from, _) => (to, [from])
    // Divisors are read twice.
    :combine(:divide, to, left, right) => (to, [left, right, right])
    :combine(_, to, left, right) => (to, [left, right])
    :reduce(reduction, to, from, axes) =>
      return check_reduction_traffic(plain, real, reduction, to, from, axes, is_huge, traffic)
    :masked_fill(to, _, mask, _) =>
      return check_masked_traffic(plain, to, [mask], selected, traffic)
    :masked_combine(operator, to, left, right, mask, _) => {
      // The search for a zero reads the mask, and the divisors that it selects.
      search = if operator is :divide { size_of(plain, to) + selected } else { 0 }
      rest = Traffic { ..traffic, reads: traffic.reads - search }
      return check_masked_traffic(plain, to, [left, right, mask], selected, rest)
    }
    :masked_move(to, from, mask, _) | :masked_combine_value(_, to, from, _, mask, _) =>
      return check_masked_traffic(plain, to, [from, mask], selected, traffic)
    :masked_reduce(reduction, to, from, axes, mask, _, _) => {
      inputs = groups(plain.view(to), plain.view(from), axes)
        .map(group => group.count(at => selection[at]))
      updates = masked_updates(real.view(from), real.view(mask), axes, selected)
      return check_tallying_traffic(reduction, selection.size, inputs, updates, is_huge, traffic)
    }
    else => return
  }

  expect traffic.writes == size_of(plain, to) + traffic.temporary_writes
  expect traffic.reads == sources.size * size_of(plain, to) + traffic.temporary_writes
  expect traffic.temporary_writes <= may_copy(plain, to, sources)
}

// The last input is the mask, which is read throughout. The rest are read where they're selected.
fn check_masked_traffic(
  plain: PlainMachine,
  to: u8,
  inputs: [u8],
  selected: Int,
  traffic: Traffic,
) {
  expect traffic.writes == selected + traffic.temporary_writes
  expect traffic.reads
    == size_of(plain, to) + (inputs.size - 1) * selected + traffic.temporary_writes
  expect traffic.temporary_writes <= may_copy(plain, to, inputs)
}

// Which elements an instruction's mask selects, if it has one.
fn selection_of(plain: PlainMachine, instruction: Instruction) -> List<Bool> {
  (mask, hole) = match instruction {
    :masked_fill(_, _, mask, hole) | :masked_move(_, _, mask, hole) => (mask, hole)
    :masked_combine(_, _, _, _, mask, hole) | :masked_combine_value(_, _, _, _, mask, hole) =>
      (mask, hole)
    :masked_reduce(_, _, _, _, mask, hole, _) => (mask, hole)
    else => return []
  }

  listed = plain.registers.get(mask) else return []
  listed.addresses.map(address => plain.cells[address] != hole)
}

// Whether it's a mean with a selected input so large that a total made only of that would overflow.
fn is_huge_mean(plain: PlainMachine, instruction: Instruction, selection: [Bool]) -> Bool {
  :reduce(:mean, to, from, _) | :masked_reduce(:mean, to, from, ..) = instruction else return false
  totals = plain.registers.get(to) else return false
  source = plain.registers.get(from) else return false
  inputs = source.addresses.size / max(totals.addresses.size, 1)
  source.addresses.size.any_below(at => {
    sum = i128(plain.cells[source.addresses[at]]) * inputs
    selection.get(at) != false and max(sum, -sum) > Int.max_value()
  })
}

// One copy for each different view that overlaps the destination, however many inputs show it.
fn may_copy(plain: PlainMachine, to: u8, inputs: [u8]) -> Int {
  written = plain.view(to).addresses
  views = Set.of(inputs.map(input => copy plain.view(input).addresses))
  views.count(each => each != written and ranges_meet(each, written)) * size_of(plain, to)
}

// Each total is cleared, and then read and written once for each update. If the two ranges of
// addresses meet, all of that is in a temporary array, which is then copied to the destination. A
// mean then divides each total where it is, or starts again if it has a huge input.
fn check_reduction_traffic(
  plain: PlainMachine,
  real: Machine,
  reduction: Reduction,
  to: u8,
  from: u8,
  axes: [u8],
  is_huge: Bool,
  traffic: Traffic,
) {
  (elements, totals) = (size_of(plain, from), size_of(plain, to))
  updates = elements / folded_at_once(real.view(from), real.view(from), axes)
  is_temporary = ranges_meet(plain.view(to).addresses, plain.view(from).addresses)
  if is_huge {
    expect traffic.reads == 5 * elements + updates + 4 * totals
    expect traffic.writes == 3 * elements + updates + 6 * totals
    expect traffic.temporary_writes
      == 3 * elements + 4 * totals + if is_temporary { totals + updates } else { 0 }
    return
  }

  copies = if is_temporary { totals } else { 0 }
  divisions = if reduction is :mean { totals } else { 0 }
  expect traffic.reads == elements + updates + copies + divisions
  expect traffic.writes == totals + updates + copies + divisions
  expect traffic.temporary_writes == if is_temporary { totals + updates } else { 0 }
}

// The README's counts for a masked reduction, given how many selected inputs each total has.
fn check_tallying_traffic(
  reduction: Reduction,
  elements: Int,
  inputs: [Int],
  updates: Int,
  is_huge: Bool,
  traffic: Traffic,
) {
  (totals, filled) = (inputs.size, inputs.count(count => count > 0))
  if elements == 0 {
    expect traffic == Traffic { writes: totals, inner_loops: traffic.inner_loops }
    return
  }

  if is_huge {
    expect traffic.reads == 2 * elements + 5 * inputs.sum() + 2 * updates + 4 * totals
    expect traffic.temporary_writes == 3 * inputs.sum() + 2 * updates + 6 * totals
    expect traffic.writes == traffic.temporary_writes + totals
    return
  }

  expect traffic.reads == match reduction {
    :sum | :min | :max => elements + inputs.sum() + 2 * updates + totals + filled
    :mean => elements + inputs.sum() + 2 * updates + totals + 2 * filled
    :count => elements + updates + totals + filled
  }

  expect traffic.temporary_writes == (if reduction is :count { 1 } else { 2 }) * (totals + updates)
  expect traffic.writes == traffic.temporary_writes + totals + filled
}

// One for each selected input, or for each run if it all goes to one total. A run is cut into tiles
// if it crosses the mask.
fn masked_updates(source: View, mask: View, axes: [u8], selected: Int) -> Int {
  finest = finest_first(source).first() else return source.size()
  if not axes.has(u8(finest)) { return selected }

  run = folded_at_once(source, mask, axes)
  step = mask.axes()[finest].stride.abs()
  crosses = mask.axes().any(axis => axis.count > 1 and 0 < axis.stride.abs() < step)
  source.size() / run * if crosses { run.ceil_div(256) } else { 1 }
}

// How many elements go into one update of a total. It takes in the source's finest axis if that's
// reduced, and each reduced axis that continues it, in both the source and the mask.
fn folded_at_once(source: View, mask: View, axes: [u8]) -> Int {
  order = finest_first(source)
  var elements = 1
  for k in order {
    continues = [source, mask].all(
      each => upward_stride(each, source, k) == upward_stride(each, source, order[0]) * elements
    )
    if not axes.has(u8(k)) or not continues { break }
    elements *= source.axes()[k].count
  }

  elements
}

fn finest_first(source: View) -> List<Int> {
  var order = List.filled_by(source.rank, k => k).filter(k => source.axes()[k].count > 1)
  order.sort_by(k => (source.axes()[k].stride.abs(), -source.axes()[k].count, -k))
  order
}

// A view's stride, when the axis is walked so as to go upward in the source.
fn upward_stride(of: View, source: View, k: Int) -> Int {
  if source.axes()[k].stride < 0 { -of.axes()[k].stride } else { of.axes()[k].stride }
}

fn ranges_meet(a: [Int], b: [Int]) -> Bool {
  (lowest, highest) = (b.min() else return false, b.max() else return false)
  a.any(address => lowest <= address) and a.any(address => address <= highest)
}

fn size_of(plain: PlainMachine, register: u8) -> Int { plain.view(register).addresses.size }
