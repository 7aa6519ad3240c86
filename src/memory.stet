// The cells, and the operations on them. Nothing here can trap, so the machine checks first that
// the shapes match, that the destination repeats no cell and that no selected divisor is zero.
//
// This file has the elementwise operations, and reducing.stet has the reductions.

part reducing, proofs/memory, proofs/reducing

import ./averaging
import ./folding {
  Fold, Pass, brings_huge, can_fold, exceeds, has_folded, has_huge, inputs, operator_of,
  reduction_of, restarts, threshold_of,
}
import ./formula { Formula, count_selected, masks_at, selected_in_both, selects }
import ./instruction { Operator, Reduction }
import ./kernel
import ./nest { Nest, all_visits, have_one_shape, nth, together }
import ./overlap { Order }
import ./route { Point, are_inside, point }
import ./shape
import ./tallying
import ./traffic { Traffic, most_copied }
import ./view { View }

// The cells from `size` on are room for temporary arrays, which is kept for the next instruction.
pub type Memory { cells: List<Int>, pub readonly size: Size }
  claim @size <= @cells.size

pub fn Memory.new(take cells: List<Int>) -> Memory { Memory { size: cells.size, cells } }

pub fn Memory.contents(self) -> [Int] { @cells[..@size] }

pub fn Memory.append(edit self, values: [Int]) {
  @cells.truncate(@size)
  @cells.extend(values)
  @size = @cells.size
}

pub fn Memory.append_zeros(edit self, count: Size) {
  @cells.truncate(@size)
  @cells.grow_by(count, 0)
  @size = @cells.size
}

// Returns a view's elements in the order of their indexes.
pub fn Memory.gather(self, from: View) -> List<Int> {
  proved require from.is_inside(@size)
  claim never panics
  claim result == from.values_in(@contents())

  var values = List.filled(from.size(), 0)
  if values.is_empty() { return values }

  views = [from.packed_at(0), from]
  parts = nest.in_memory_order(views).tiled()
  spec (wanted, visits) = (from.values_in(@contents()), all_visits(parts))
  proof {
    view.packed_addresses(views[0])
    permutation_has_same_items(visits, together(views))
  }

  prove every visit in visits {
    0 <= visit.to < values.size
      and 0 <= visit.left < @size
      and wanted[visit.to] == @cells[visit.left]
  }

  for k, part in parts {
    invariant every visit in all_visits(parts[..k]) { values.get(visit.to) == wanted.get(visit.to) }

    proof nest.part_is_among(parts, k)
    @gather_part(part, edit values, proof_only(wanted))
  }

  prove every p in 0..values.size { values[p] == wanted[p] } by {
    prove visits.has(together(views)[p])
  }

  values
}

fn Memory.gather_part(self, part: Nest<2>, edit values: [Int], wanted: ProofOnly<List<Int>>) {
  proved require values.size == wanted.size
  proved require every visit in part.visits() {
    0 <= visit.to < values.size
      and 0 <= visit.left < @size
      and wanted[visit.to] == @cells[visit.left]
  }

  claim never panics
  claim every visit in part.visits() { values[visit.to] == wanted[visit.to] }
  claim every p in 0..values.size { values[p] == (old values)[p] or values[p] == wanted[p] }

  run = part.inner()
  spec (visits, before) = (part.visits(), values)
  part.each_run((number, at) => {
    // The runs so far have their values.
    invariant every p in 0..number * run.count { values[visits[p].to] == wanted[visits[p].to] }

    // No value has been replaced by a wrong one.
    invariant every p in 0..values.size { values[p] == before[p] or values[p] == wanted[p] }
    invariant 0 <= number * run.count <= visits.size

    proof route.run_is_next(part.run_starts(), point(run.strides), run.count, number)
    spec first = number * run.count
    prove visits[first] == point(at) and 0 <= at[0] < values.size and 0 <= at[1] < @size
    for i in 0..run.count {
      // So has this run, up to here.
      invariant every p in 0..first + i { values[visits[p].to] == wanted[visits[p].to] }
      invariant every p in 0..values.size { values[p] == before[p] or values[p] == wanted[p] }

      prove visits[first + i] == point(at).moved(point(run.strides), i)
      values[at[0] + i * run.strides[0]] = @cells[at[1] + i * run.strides[1]]
    }
  })
}

// Returns the traffic of reading the first view, or none if it has a zero. If there's a hole, the
// second view is a mask, and only the selected elements are read.
pub fn Memory.check_nonzero<n>(self, views: [View; n], hole: Int? = none) -> Traffic? {
  proved require n == 1 + Int(hole is not none),
    have_one_shape(views),
    every each in views { each.is_inside(@size) }
  spec values = views[0].values_in(@contents())
  spec masks = views[n - 1].values_in(@contents())
  claim never panics except [Traffic.add]
  claim (result is none) == any p in 0..values.size { selects(hole, masks[p]) and values[p] == 0 }
  claim if result is some(traffic) { traffic.counts_checking(hole, masks) }

  if views[0].size() == 0 { return Traffic {} }
  walk = nest.in_memory_order(views)
  proof {
    visits_are_inside(views, walk.visits(), @size)
    zeros_are_visited(views, hole, walk.visits(), @cells, @size)
    masks_are_visited(views, hole, walk.visits(), @cells)
    prove nth(views, 3).values_in(@cells) == masks
  }

  kernel.check_nonzero(@cells, walk, hole)
}

// Writes a formula's results to the first view, as if the others had all been read first.
pub fn Memory.write<n>(edit self, views: [View; n], formula: Formula) -> Traffic {
  proved require formula.operands() == n, can_work_on(views, formula, @contents())
  claim never panics except [Traffic.add]
  claim @size == old @size, has_results(views, formula, (old self).contents(), @contents())
  claim result.counts_writing(
    n,
    formula.hole,
    nth(views, 3).values_in((old self).contents()),
    result.temporary_writes,
  )
  claim 0 <= result.temporary_writes <= most_copied(views, n)

  var traffic = Traffic {}
  if views[0].size() == 0 { return traffic }

  spec before = @contents()
  var operands = views, order = Order.any_order, free = @size
  for k in 1..n {
    invariant @size == before.size, @size <= free <= @cells.size, @cells[..@size] == before
    invariant free <= k * @size, operands[0] == views[0]
    invariant every j in 0..n { stands_for(operands[j], @cells[..free], views[j], before) }
    invariant every j in k..n { operands[j] == views[j] }
    invariant every j in 1..k { order.suits(views[0], operands[j]) }
    invariant order is :any_order or nest.can_climb(views[0])
    invariant traffic.writes <= most_copied(views, k)

    match overlap.safe_order(views[0], views[k]) {
      some(:any_order) => {}
      some(needed) if order is :any_order or order == needed => order = needed
      else => if views[1..k].find_where(other => other.has_cells_of(views[k])) is some(twin) {
        // An earlier source is the same view, so its copy serves for both.
        prove views[1 + twin].values_in(before) == views[k].values_in(before)
        operands[k] = operands[1 + twin]
      } else {
        spec (earlier, used) = (operands, @cells[..free])
        operands[k] = @copy_aside(views[k], edit free, edit traffic)
        proof order.suits_what_is_apart(views[0], operands[k])
        prove every j in 0..n { stands_for(earlier[j], @cells[..free], views[j], before) }
      }
    }
  }

  spec ready = @cells
  proof stand_ins_can_be_worked_on(views, operands, formula, before, ready, free)
  traffic.add(@write_in_order(operands, order, formula))
  proof stand_ins_have_the_results(views, operands, formula, before, ready, @cells, free)
  traffic
}

// The same, given an order that suits every source. The views may be in temporary cells.
fn Memory.write_in_order<n>(
  edit self,
  views: [View; n],
  order: Order,
  formula: Formula,
) -> Traffic {
  proved require formula.operands() == n,
    can_work_on(views, formula, @cells),
    not views[0].is_empty()
  proved require order is :any_order or nest.can_climb(views[0])
  proved require every k in 1..n { order.suits(views[0], views[k]) }
  claim never panics except [Traffic.add]
  claim @size == old @size, has_results(views, formula, old @cells, @cells)
  claim result.counts_writing(n, formula.hole, nth(views, 3).values_in(old @cells), copies: 0)

  var walk = nest.in_memory_order(views)
  if order is :downward { walk.reverse() }
  spec untiled = walk.visits()
  parts: List<Nest<n>> = if order is :any_order { walk.tiled() } else { [walk] }

  spec (before, visits) = (@cells, all_visits(parts))
  proof {
    if order is not :any_order { prove visits == untiled }
    walk_can_write(views, order, formula, before, visits)
    masks_are_visited(views, formula.hole, visits, before)
  }

  var traffic = Traffic {}
  for k, part in parts {
    invariant formula.has_written(before, @cells, all_visits(parts[..k]))
    invariant traffic.counts_writing(
      n,
      formula.hole,
      masks_at(before, all_visits(parts[..k])),
      copies: 0,
    )

    spec (middle, done, next) =
      (@cells, all_visits(parts[..k]).size, all_visits(parts[..k + 1]).size)
    proof {
      nest.part_is_among(parts, k)
      prove visits[..done] == all_visits(parts[..k]) and visits[done..next] == part.visits()
      formula.can_go_on(before, middle, visits, done, next)
      selected_in_both(formula.hole, before, all_visits(parts[..k]), part.visits())
    }

    traffic.add(kernel.write(edit @cells, part, formula))
    proof formula.has_gone_on(before, middle, @cells, visits, done, next)
  }

  proof walk_has_results(views, formula, before, @cells, visits)
  traffic
}

// Copies a source to the temporary cells that start at `free`, and returns the view to read
// instead.
fn Memory.copy_aside(edit self, source: View, edit free: Size, edit traffic: Traffic) -> View {
  proved require source.is_inside(@size), not source.is_empty(), @size <= free <= @cells.size
  proved require traffic.counts_copying()
  claim never panics except [Traffic.add]
  claim @size == old @size, old free < free <= min(@cells.size, old free + @size)
  claim @cells[..old free] == (old @cells)[..old free]
  claim result.bottom() >= old free,
    stands_for(result, @cells[..free], source, (old self).contents())
  claim traffic.counts_copying(), traffic.writes <= old traffic.writes + source.addresses().size

  spec (before, start) = (@contents(), free)
  var from = source.without_broadcasts(), to = from.packed_at(free)
  var replacement = to.broadcast_like(source)
  proof {
    view.zero_strides_repeat(source, from)
    shape.product_grows_with_counts(from.counts(), source.counts())
  }

  // Windows share their cells and a whole grid has no gaps, so those are cheaper to copy as a line.
  is_line = source.span() <= from.size()
  if is_line {
    from = source.spanned()
    to = from.packed_at(free)
    replacement = source.shifted(free - from.start)
  }

  free += to.size()
  @cells.grow_to(free, 0)
  spec grown = @cells
  proof {
    view.packed_addresses(to)
    Order.any_order.suits_what_is_apart(to, from)
  }

  copying = @write_in_order([to, from], :any_order, Formula(:same))
  proof {
    is_copied(to, from, grown, @cells)
    if is_line {
      line_stands_for(replacement, @cells[..free], source, before, from, start)
    }

    if not is_line {
      repeat_stands_for(replacement, to, @cells[..free], source, from, before)
    }
  }

  traffic.add(Traffic { ..copying, temporary_writes: copying.writes })
  replacement
}

// The claims above are written in these terms.

// Whether the views have one shape and are in these cells, the first repeats none, and no selected
// divisor is zero.
pub spec fn can_work_on(views: [View], formula: Formula, cells: [Int]) -> Bool {
  have_one_shape(views)
    and (every each in views { each.is_inside(cells.size) })
    and not views[0].has_repeats()
    and every p in 0..views[0].addresses().size {
      formula.accepts(nth(views, 2).values_in(cells)[p], nth(views, 3).values_in(cells)[p])
    }
}

// Whether each element of the first view is the formula of what the views held before, and no
// other cell has changed.
pub spec fn has_results(views: [View], formula: Formula, before: [Int], after: [Int]) -> Bool {
  have_one_shape(views)
    and (every each in views { each.is_inside(before.size) })
    and views[0].has_every_change(before, after)
    and every p in 0..views[0].addresses().size {
      views[0].values_in(after)[p] == formula.of(
        views[0].values_in(before)[p],
        nth(views, 1).values_in(before)[p],
        nth(views, 2).values_in(before)[p],
        nth(views, 3).values_in(before)[p],
      )
    }
}
