// The cells, and the operations on them. Nothing here can trap, so the machine checks first that
// the shapes match, that the destination repeats no cell and that no divisor is zero.

import ./instruction { Operator, Reduction }
import ./kernel { Traffic }
import ./nest { Nest, all_visits, together }
import ./overlap { Order }
import ./route { point }
import ./folding { identity }
import ./view { View }

// The cells from `size` on are room for temporary arrays, which is kept for the next instruction.
pub type Memory { cells: List<Int>, pub readonly size: Size }
  claim @size <= @cells.size

pub fn Memory.new(take cells: List<Int>) -> Memory { Memory { size: cells.size, cells } }

pub fn Memory.contents(self) -> [Int] { @cells[..@size] }

pub fn Memory.append(edit self, values: [Int]) {
  @cells.truncate(@size)
  @cells.extend(values)
  @size = @cells.size
}

pub fn Memory.append_zeros(edit self, count: Size) {
  @cells.truncate(@size)
  @cells.grow_by(count, 0)
  @size = @cells.size
}

// Returns a view's elements in the order of their indexes.
pub fn Memory.gather(self, from: View) -> List<Int> {
  proved require from.is_inside(@size)
  claim result == from.values_in(@contents())

  var values = List.filled(from.size(), 0)
  if values.is_empty() { return values }

  views = [from.packed_at(0), from]
  parts = nest.in_memory_order(views).tiled()
  spec (wanted, visits) = (from.values_in(@contents()), all_visits(parts))
  proof {
    view.packed_addresses(views[0])
    view.addresses_are_between_corners(from)
    permutation_has_same_items(visits, together(views))
  }

  prove every visit in visits {
    0 <= visit.to < values.size
      and 0 <= visit.left < @size
      and wanted[visit.to] == @cells[visit.left]
  }

  for k, part in parts {
    invariant values.size == wanted.size
    invariant every visit in all_visits(parts[..k]) { values.get(visit.to) == wanted.get(visit.to) }

    proof nest.part_is_among(parts, k)
    @gather_part(part, edit values, proof_only(wanted))
  }

  prove parts[..parts.size] == parts
  prove every p in 0..values.size { values[p] == wanted[p] } by {
    prove visits.has(together(views)[p])
  }

  values
}

fn Memory.gather_part(self, part: Nest<2>, edit values: [Int], wanted: ProofOnly<List<Int>>) {
  proved require values.size == wanted.size
  proved require every visit in part.visits() {
    0 <= visit.to < values.size
      and 0 <= visit.left < @size
      and wanted[visit.to] == @cells[visit.left]
  }

  claim every visit in part.visits() { values[visit.to] == wanted[visit.to] }
  claim every p in 0..values.size { values[p] == (old values)[p] or values[p] == wanted[p] }

  run = part.inner()
  spec (visits, before) = (part.visits(), values)
  part.each_run((number, at) => {
    invariant 0 <= number * run.count <= visits.size
    invariant every p in 0..number * run.count { values[visits[p].to] == wanted[visits[p].to] }
    invariant every p in 0..values.size { values[p] == before[p] or values[p] == wanted[p] }

    proof route.run_is_next(part.run_starts(), point(run.strides), run.count, number)
    spec first = number * run.count
    for i in 0..run.count {
      invariant every p in 0..first + i { values[visits[p].to] == wanted[visits[p].to] }
      invariant every p in 0..values.size { values[p] == before[p] or values[p] == wanted[p] }

      prove visits[first + i] == point(at).moved(point(run.strides), i)
      values[at[0] + i * run.strides[0]] = @cells[at[1] + i * run.strides[1]]
    }
  })
}

pub fn Memory.fill(edit self, to: View, value: Int) -> Traffic {
  @write([to], (edit cells, walk) => kernel.fill(edit cells, walk, value))
}

pub fn Memory.move(edit self, to: View, from: View) -> Traffic {
  @write([to, from], (edit cells, walk) => kernel.move(edit cells, walk))
}

pub fn Memory.combine(edit self, operator: Operator, to: View, left: View, right: View) -> Traffic {
  @write([to, left, right], (edit cells, walk) => kernel.combine(edit cells, walk, operator))
}

pub fn Memory.combine_value(
  edit self,
  operator: Operator,
  to: View,
  left: View,
  value: Int,
) -> Traffic {
  @write([to, left], (edit cells, walk) => kernel.combine_value(edit cells, walk, operator, value))
}

// The views have one shape, except that `to` has a count of 1 on each axis that's reduced.
pub fn Memory.reduce(edit self, reduction: Reduction, to: View, from: View) -> Traffic {
  if from.size() == 0 { return @fill(to, identity(reduction)) }

  // Each total is written before its inputs are read, so no direction is safe if they overlap.
  is_direct = overlap.are_apart(to, from)
  totals = if is_direct { to } else { to.packed_at(@size) }
  @cells.grow_to(totals.highest() + 1, 0)

  // The source is the larger, so it chooses the order.
  walk = nest.exchanged(nest.in_memory_order([from, totals.broadcast_like(from)]))
  var traffic = @fill(totals, identity(reduction))
  traffic.add(kernel.accumulate(edit @cells, walk, reduction))
  if not is_direct {
    traffic.temporary_writes = traffic.writes
    traffic.add(@move(to, totals))
  }

  traffic
}

// Returns the traffic of reading a whole view, or none if it has a zero.
pub fn Memory.check_nonzero(self, from: View) -> Traffic? {
  if from.size() == 0 { return Traffic {} }
  kernel.check_nonzero(@cells, nest.in_memory_order([from]))
}

// Runs a kernel on a destination and its sources, with the result of reading every source first.
fn Memory.write<n>(
  edit self,
  views: [View; n],
  run_kernel: fn(edit [Int], Nest<n>) -> Traffic,
) -> Traffic {
  var traffic = Traffic {}
  if views[0].size() == 0 { return traffic }

  var operands = views, order = Order.any_order, free = @size
  for k in 1..n {
    match overlap.safe_order(views[0], views[k]) {
      some(:any_order) => {}
      some(needed) if order is :any_order or order == needed => order = needed
      else => operands[k] = @copy_aside(views[k], edit free, edit traffic)
    }
  }

  var walk = nest.in_memory_order(operands)
  if order is :downward { walk.reverse() }
  parts: List<Nest<n>> = if order is :any_order { walk.tiled() } else { [walk] }
  for part in parts { traffic.add(run_kernel(edit @cells, part)) }
  traffic
}

// Copies a source to the temporary cells that start at `free`, and returns the view to read
// instead.
fn Memory.copy_aside(edit self, source: View, edit free: Size, edit traffic: Traffic) -> View {
  var from = source.without_broadcasts(), to = from.packed_at(free)
  var replacement = to.broadcast_like(source)

  // Windows share their cells and a whole grid has no gaps, so those are cheaper to copy as a line.
  if source.span() <= from.size() {
    from = source.spanned()
    to = from.packed_at(free)
    replacement = source.shifted(free - from.start)
  }

  free += to.size()
  @cells.grow_to(free, 0)
  copying = kernel.move(edit @cells, nest.in_memory_order([to, from]))
  traffic.add(Traffic { ..copying, temporary_writes: copying.writes })
  replacement
}
