// The cells, and the operations on them. Nothing here can trap, so the machine checks first that
// the shapes match, that the destination repeats no cell and that no selected divisor is zero.

part proofs/memory

import ./averaging
import ./formula { Formula, count_selected, masks_at, selected_in_both, selects }
import ./instruction { Operator, Reduction }
import ./kernel { Pass }
import ./nest { Nest, all_visits, have_one_shape, nth, together }
import ./overlap { Order }
import ./route { Point, are_inside, point }
import ./folding {
  Fold, Limit, brings_huge, can_fold, exceeds, folded, has_folded, has_huge, identity, inputs,
  operator_of, restarts,
}
import ./traffic { Traffic, most_copied }
import ./view { View }
import ./shape
import ./tallying

// The cells from `size` on are room for temporary arrays, which is kept for the next instruction.
pub type Memory { cells: List<Int>, pub readonly size: Size }
  claim @size <= @cells.size

pub fn Memory.new(take cells: List<Int>) -> Memory { Memory { size: cells.size, cells } }

pub fn Memory.contents(self) -> [Int] { @cells[..@size] }

pub fn Memory.append(edit self, values: [Int]) {
  @cells.truncate(@size)
  @cells.extend(values)
  @size = @cells.size
}

pub fn Memory.append_zeros(edit self, count: Size) {
  @cells.truncate(@size)
  @cells.grow_by(count, 0)
  @size = @cells.size
}

// Returns a view's elements in the order of their indexes.
pub fn Memory.gather(self, from: View) -> List<Int> {
  proved require from.is_inside(@size)
  claim never panics
  claim result == from.values_in(@contents())

  var values = List.filled(from.size(), 0)
  if values.is_empty() { return values }

  views = [from.packed_at(0), from]
  parts = nest.in_memory_order(views).tiled()
  spec (wanted, visits) = (from.values_in(@contents()), all_visits(parts))
  proof {
    view.packed_addresses(views[0])
    permutation_has_same_items(visits, together(views))
  }

  prove every visit in visits {
    0 <= visit.to < values.size
      and 0 <= visit.left < @size
      and wanted[visit.to] == @cells[visit.left]
  }

  for k, part in parts {
    invariant every visit in all_visits(parts[..k]) { values.get(visit.to) == wanted.get(visit.to) }

    proof nest.part_is_among(parts, k)
    @gather_part(part, edit values, proof_only(wanted))
  }

  prove every p in 0..values.size { values[p] == wanted[p] } by {
    prove visits.has(together(views)[p])
  }

  values
}

fn Memory.gather_part(self, part: Nest<2>, edit values: [Int], wanted: ProofOnly<List<Int>>) {
  proved require values.size == wanted.size
  proved require every visit in part.visits() {
    0 <= visit.to < values.size
      and 0 <= visit.left < @size
      and wanted[visit.to] == @cells[visit.left]
  }

  claim never panics
  claim every visit in part.visits() { values[visit.to] == wanted[visit.to] }
  claim every p in 0..values.size { values[p] == (old values)[p] or values[p] == wanted[p] }

  run = part.inner()
  spec (visits, before) = (part.visits(), values)
  part.each_run((number, at) => {
    // The runs so far have their values.
    invariant every p in 0..number * run.count { values[visits[p].to] == wanted[visits[p].to] }

    // No value has been replaced by a wrong one.
    invariant every p in 0..values.size { values[p] == before[p] or values[p] == wanted[p] }
    invariant 0 <= number * run.count <= visits.size

    proof route.run_is_next(part.run_starts(), point(run.strides), run.count, number)
    spec first = number * run.count
    prove visits[first] == point(at) and 0 <= at[0] < values.size and 0 <= at[1] < @size
    for i in 0..run.count {
      // So has this run, up to here.
      invariant every p in 0..first + i { values[visits[p].to] == wanted[visits[p].to] }
      invariant every p in 0..values.size { values[p] == before[p] or values[p] == wanted[p] }

      prove visits[first + i] == point(at).moved(point(run.strides), i)
      values[at[0] + i * run.strides[0]] = @cells[at[1] + i * run.strides[1]]
    }
  })
}

// The views have one shape, except that `to` has a count of 1 on each axis that's reduced.
pub fn Memory.reduce(edit self, reduction: Reduction, to: View, from: View) -> Traffic {
  proved require to.is_inside(@size),
    from.is_inside(@size),
    to.broadcasts_to(from),
    not to.has_repeats()
  proved require reduction is :sum | :count or to.is_empty() or not from.is_empty()
  spec values = from.values_in((old self).contents())
  claim never panics except [Traffic.add]
  claim @size == old @size, to.has_every_change((old self).contents(), @contents())
  claim has_totals(reduction, to, @contents(), from, (old self).contents())
  claim if restarts(reduction, values, values, none, to.addresses().size) {
    result.counts_restarting(values.size, to.addresses().size, to.meets(from))
  } else {
    result.counts_reducing(reduction, values.size, to.addresses().size, to.meets(from))
  }

  if to.size() == 0 { return Traffic {} }

  // Without a mask, every total has the same number of inputs.
  count = from.size() / to.size()
  spec before = @contents()
  proof groups_have_one_size(to, from, before, count)
  match reduction {
    :sum | :min | :max => @fold(reduction, to, from, limit: none).traffic
    :count => {
      traffic = @write([to], Formula(:constant(count)))
      proof is_filled(to, count, before, @contents())
      traffic
    }
    :mean => {
      pass = @fold(:sum, to, from, folding.limit_for(count))
      var traffic = pass.traffic
      if pass.met_huge {
        traffic.add(@average(to, from, mask: from, hole: none, empty: 0))
        return traffic
      }

      spec summed = @contents()
      traffic.add(@write([to, to], Formula(:combined(:divide, count))))
      proof sums_become_means(to, from, count, before, summed, @contents())
      traffic
    }
  }
}

// If it meets a huge input, the totals are left unfinished, and the source is as it was.
fn Memory.fold(edit self, reduction: Fold, to: View, from: View, limit: Limit?) -> Pass {
  proved require to.is_inside(@size),
    from.is_inside(@size),
    to.broadcasts_to(from),
    not to.has_repeats()
  proved require reduction is :sum or (not from.is_empty() and limit is none)
  spec values = from.values_in((old self).contents())
  claim never panics except [Traffic.add]
  claim @size == old @size, to.has_every_change((old self).contents(), @contents())
  claim result.met_huge == has_huge(values, values, none, limit)
  claim if result.met_huge {
    from.values_in(@contents()) == values
      and result.traffic.counts_stopping(values.size, to.addresses().size, to.meets(from))
  } else {
    has_totals(reduction, to, @contents(), from, (old self).contents())
      and result.traffic.counts_reducing(
        reduction,
        values.size,
        to.addresses().size,
        to.meets(from),
      )
  }

  spec before = @contents()
  if from.size() == 0 {
    traffic = @write([to], Formula(:constant(identity(reduction))))
    proof is_filled(to, identity(reduction), before, @contents())
    return Pass { traffic }
  }

  // Each total is written before its inputs are read, so no direction is safe if they overlap.
  if overlap.are_apart(to, from) {
    spec ready = @cells
    pass = @fold_apart(reduction, to, from, limit)
    prove from.values_in(ready) == from.values_in(before)
    prove to.values_in(@cells) == to.values_in(@contents())
    proof is_untouched(from, to, before, @contents())
    return pass
  }

  totals = to.packed_at(@size)
  @cells.grow_to(totals.highest() + 1, 0)
  spec grown = @cells
  proof {
    view.packed_addresses(totals)
    Order.any_order.suits_what_is_apart(to, totals)
    prove from.values_in(grown) == from.values_in(before)
  }

  var pass = @fold_apart(reduction, totals, from, limit)
  pass.traffic.temporary_writes = pass.traffic.writes
  if pass.met_huge { return pass }

  spec reduced = @cells
  pass.traffic.add(@write_in_order([to, totals], :any_order, Formula(:same)))
  proof is_copied(to, totals, reduced, @cells)
  pass
}

// The same for views that are apart, and may be in temporary cells.
fn Memory.fold_apart(edit self, reduction: Fold, totals: View, from: View, limit: Limit?) -> Pass {
  proved require totals.is_inside(@cells.size), from.is_inside(@cells.size), not from.is_empty()
  proved require totals.broadcasts_to(from), not totals.has_repeats()
  proved require totals.top() < from.bottom() or from.top() < totals.bottom()
  proved require reduction is :sum or limit is none
  claim never panics except [Traffic.add]
  claim result.met_huge
    == has_huge(from.values_in(old @cells), from.values_in(old @cells), none, limit)
  claim @size == old @size, totals.has_every_change(old @cells, @cells)
  claim has_totals(reduction, totals, @cells, from, old @cells)
  claim result.traffic.counts_reducing(
    reduction,
    from.addresses().size,
    totals.addresses().size,
    false,
  )

  spec before = @cells
  var pass = Pass {
    traffic: @write_in_order([totals], :any_order, Formula(:constant(identity(reduction)))),
  }

  // The source is the larger, so it chooses the order.
  repeated = totals.broadcast_like(from)
  parts = nest.in_memory_order([from, repeated]).tiled()
  spec (cleared, visits) = (@cells, exchanged_visits(parts))
  proof {
    view.addresses_are_between_corners(totals)
    view.addresses_are_between_corners(from)
    prove from.values_in(cleared) == from.values_in(before)
    walk_can_fold(from, repeated, visits, cleared.size)
    huge_inputs_are_visited(from, repeated, visits, cleared, limit)
  }

  pass.add(accumulate_parts(edit @cells, parts, reduction, limit))
  proof walk_has_totals(reduction, totals, repeated, from, visits, cleared, @cells)
  pass
}

// Folds each part in turn. In these nests the source comes first, and then the totals.
fn accumulate_parts(edit cells: [Int], parts: [Nest<2>], reduction: Fold, limit: Limit?) -> Pass {
  spec visits = exchanged_visits(parts)
  spec operator = operator_of(reduction)
  proved require can_fold(visits, cells.size), reduction is :sum or limit is none
  claim never panics except [Traffic.add]
  claim has_folded(operator, old cells, cells, visits), result.traffic.counts_folding(visits.size)
  claim result.met_huge == brings_huge(old cells, visits, limit)

  spec before = cells
  var pass = Pass {}
  for k, part in parts {
    // The totals and the counts hold just what the parts so far have brought them.
    invariant has_folded(operator, before, cells, exchanged_visits(parts[..k]))
    invariant pass.traffic.counts_folding(all_visits(parts[..k]).size)

    walk = nest.exchanged(part)
    spec (middle, done, next) =
      (cells, all_visits(parts[..k]).size, all_visits(parts[..k + 1]).size)
    proof {
      nest.part_is_among(parts, k)
      prove visits[..done] == exchanged_visits(parts[..k]) and visits[done..next] == walk.visits()
      folding.brings_huge_on(operator, before, middle, visits, done, next, limit)
    }

    pass.add(kernel.accumulate(edit cells, walk, reduction, limit))
    proof folding.has_folded_on(operator, before, middle, cells, visits, done, next)
  }

  pass
}

// Writes the means of inputs of any size, by way of three temporary arrays. If there's no hole, the
// mask is ignored.
fn Memory.average(edit self, to: View, from: View, mask: View, hole: Int?, empty: Int) -> Traffic {
  proved require to.is_inside(@size), from.is_inside(@size), mask.is_inside(@size)
  proved require to.broadcasts_to(from), have_one_shape([from, mask]), not to.has_repeats()
  proved require not from.is_empty()
  spec values = from.values_in((old self).contents())
  spec masks = mask.values_in((old self).contents())
  spec selected = count_selected(hole, masks)
  spec totals = to.addresses().size
  claim never panics except [Traffic.add]
  claim @size == old @size, to.has_every_change((old self).contents(), @contents())
  claim Reduction.mean.gives_each_or(
    empty,
    values,
    selected_owners(to, from, masks, hole),
    to.values_in(@contents()),
  )
  claim result.reads == (if hole is none { 0 } else { values.size }) + 4 * (selected + totals),
    result.temporary_writes == 3 * selected + 4 * totals,
    result.writes == result.temporary_writes + totals

  spec before = @contents()
  (highs, lows, end) = (@size + to.size(), @size + 2 * to.size(), @size + 3 * to.size())
  @cells.grow_to(end, 0)
  positions = to.packed_at(0)
  views = [from, positions.broadcast_like(from), mask]
  parts = nest.in_memory_order(views).tiled()
  spec visits = all_visits(parts)
  proof {
    walk_can_tally(views, visits, @size, to.addresses().size)
    masks_are_visited(views, hole, visits, before)
  }

  var traffic = averaging.average(
    @cells[..@size],
    edit @cells[@size..highs],
    edit @cells[highs..lows],
    edit @cells[lows..end],
    parts,
    hole,
    empty,
  )
  traffic.temporary_writes = traffic.writes
  means = to.packed_at(@size)
  spec averaged = @cells
  proof {
    walk_has_means(positions, views, hole, empty, visits, before, averaged[@size..highs])
    view.packed_addresses(means)
    Order.any_order.suits_what_is_apart(to, means)
    prove means.values_in(averaged) == averaged[@size..highs]
  }

  traffic.add(@write_in_order([to, means], :any_order, Formula(:same)))
  proof is_copied(to, means, averaged, @cells)
  prove to.values_in(@cells) == to.values_in(@contents())
  traffic
}

// Like `reduce`, for the elements that a mask selects. A total that has none becomes `empty`.
pub fn Memory.reduce_selected(
  edit self,
  reduction: Reduction,
  to: View,
  from: View,
  mask: View,
  hole: Int,
  empty: Int,
) -> Traffic {
  proved require to.is_inside(@size), from.is_inside(@size), mask.is_inside(@size)
  proved require to.broadcasts_to(from), have_one_shape([from, mask]), not to.has_repeats()
  spec values = from.values_in((old self).contents())
  spec masks = mask.values_in((old self).contents())
  spec owners = selected_owners(to, from, masks, hole)
  claim never panics except [Traffic.add]
  claim @size == old @size, to.has_every_change((old self).contents(), @contents())
  claim reduction.gives_each_or(empty, values, owners, to.values_in(@contents()))
  claim if restarts(reduction, values, masks, hole, to.addresses().size) {
    result.counts_masked_restarting(values.size, count_selected(hole, masks), to.addresses().size)
  } else {
    result.counts_masked_reducing(
      reduction,
      values.size,
      count_selected(hole, masks),
      to.addresses().size,
      shape.count_groups(values, owners, to.addresses().size),
    )
  }

  if from.size() == 0 {
    traffic = @write([to], Formula(:constant(empty)))
    return traffic
  }

  // The destination isn't touched until everything has been read, so it may overlap anything.
  count = from.size() / to.size()
  proof groups_have_one_size(to, from, @contents(), count)
  limit = if reduction is :mean { folding.limit_for(count) } else { none }
  pass = @tally(folding.fold_for(reduction), to, from, mask, hole, limit)
  var traffic = Traffic { ..pass.traffic, temporary_writes: pass.traffic.writes }
  if pass.met_huge {
    traffic.add(@average(to, from, mask, hole, empty))
    return traffic
  }

  spec (tallies, totals) = (@spare(0, to), @spare(1, to))
  traffic.add(@write_totals(reduction, to, empty))
  proof if reduction is :mean {
    groups_are_small(
      values,
      shape.positions_in(to.counts(), from.counts()),
      masks,
      hole,
      to.addresses().size,
      count,
    )
  }

  proof finished_totals_are_right(
    reduction,
    count,
    empty,
    values,
    owners,
    tallies,
    totals,
    to.values_in(@contents()),
  )
  traffic
}

// Makes two temporary arrays of the destination's size, for the tallies and then the totals.
fn Memory.tally(
  edit self,
  fold: Fold?,
  to: View,
  from: View,
  mask: View,
  hole: Int,
  limit: Limit?,
) -> Pass {
  proved require from.is_inside(@size), mask.is_inside(@size), not from.is_empty()
  proved require to.broadcasts_to(from), have_one_shape([from, mask]), limit is none or fold == :sum
  spec masks = mask.values_in((old self).contents())
  claim never panics except [Traffic.add]
  claim result.met_huge == has_huge(from.values_in((old self).contents()), masks, hole, limit)
  claim @size == old @size, @contents() == (old self).contents(), @has_spares(to)
  claim are_tallied(
    fold,
    from.values_in((old self).contents()),
    selected_owners(to, from, masks, hole),
    @spare(0, to),
    @spare(1, to),
  )
  claim tallying.counts_tallying(
    result.traffic,
    fold is not none,
    hole,
    masks,
    cleared: to.addresses().size,
  )

  spec before = @contents()
  (middle, end) = (@size + to.size(), @size + 2 * to.size())
  @cells.grow_to(end, 0)
  positions = to.packed_at(0)
  views = [from, positions.broadcast_like(from), mask]
  parts = nest.in_memory_order(views).tiled()
  spec visits = all_visits(parts)
  proof {
    walk_can_tally(views, visits, @size, to.addresses().size)
    masks_are_visited(views, hole, visits, before)
    huge_selections_are_visited(views, hole, visits, before, limit)
  }

  pass = tallying.tally(
    @cells[..@size],
    edit @cells[@size..middle],
    edit @cells[middle..end],
    parts,
    fold,
    hole,
    limit,
  )
  proof walk_is_tallied(fold, positions, views, hole, visits, before, @spare(0, to), @spare(1, to))
  pass
}

// Writes a masked reduction's results, from the two arrays that `tally` made.
fn Memory.write_totals(edit self, reduction: Reduction, to: View, empty: Int) -> Traffic {
  proved require to.is_inside(@size), not to.is_empty(), not to.has_repeats(), @has_spares(to)
  spec size = to.addresses().size
  spec filled = count_selected(0, (old self).spare(0, to))
  claim never panics except [Traffic.add]
  claim @size == old @size, to.has_every_change((old self).contents(), @contents())
  claim are_finished(
    reduction,
    empty,
    (old self).spare(0, to),
    (old self).spare(1, to),
    to.values_in(@contents()),
  )
  claim result.reads == size + (if reduction is :mean { 2 * filled } else { filled }),
    result.writes == size + filled,
    result.temporary_writes == 0

  (tallies, totals) = (to.packed_at(@size), to.packed_at(@size + to.size()))
  spec before = @cells
  var traffic = @write_in_order([to], :any_order, Formula(:constant(empty)))
  spec emptied = @cells
  proof {
    is_filled(to, empty, before, emptied)
    spare_is_unchanged(tallies, to, before, emptied)
    spare_is_unchanged(totals, to, before, emptied)
    Order.any_order.suits_what_is_apart(to, tallies)
    Order.any_order.suits_what_is_apart(to, totals)
  }

  // With a hole of 0, the tallies select the totals that have an input.
  traffic.add(match reduction {
    :sum | :min | :max =>
      @write_in_order([to, totals, tallies], :any_order, Formula(:same, hole: 0))
    :count => @write_in_order([to, tallies, tallies], :any_order, Formula(:same, hole: 0))
    :mean => @write_in_order(
      [to, totals, tallies, tallies],
      :any_order,
      Formula(:combined(:divide, none), hole: 0),
    )
  })

  prove to.values_in(@cells) == to.values_in(@contents())
  traffic
}

// Returns the traffic of reading the first view, or none if it has a zero. If there's a hole, the
// second view is a mask, and only the selected elements are read.
pub fn Memory.check_nonzero<n>(self, views: [View; n], hole: Int? = none) -> Traffic? {
  proved require n == 1 + Int(hole is not none),
    have_one_shape(views),
    every each in views { each.is_inside(@size) }
  spec values = views[0].values_in(@contents())
  spec masks = views[n - 1].values_in(@contents())
  claim never panics except [Traffic.add]
  claim (result is none) == any p in 0..values.size { selects(hole, masks[p]) and values[p] == 0 }
  claim if result is some(traffic) { traffic.counts_checking(hole, masks) }

  if views[0].size() == 0 { return Traffic {} }
  walk = nest.in_memory_order(views)
  proof {
    visits_are_inside(views, walk.visits(), @size)
    zeros_are_visited(views, hole, walk.visits(), @cells, @size)
    masks_are_visited(views, hole, walk.visits(), @cells)
    prove nth(views, 3).values_in(@cells) == masks
  }

  kernel.check_nonzero(@cells, walk, hole)
}

// Writes a formula's results to the first view, as if the others had all been read first.
pub fn Memory.write<n>(edit self, views: [View; n], formula: Formula) -> Traffic {
  proved require formula.operands() == n, can_work_on(views, formula, @contents())
  claim never panics except [Traffic.add]
  claim @size == old @size, has_results(views, formula, (old self).contents(), @contents())
  claim result.counts_writing(
    n,
    formula.hole,
    nth(views, 3).values_in((old self).contents()),
    result.temporary_writes,
  )
  claim 0 <= result.temporary_writes <= most_copied(views, n)

  var traffic = Traffic {}
  if views[0].size() == 0 { return traffic }

  spec before = @contents()
  var operands = views, order = Order.any_order, free = @size
  for k in 1..n {
    invariant @size == before.size, @size <= free <= @cells.size, @cells[..@size] == before
    invariant free <= k * @size, operands[0] == views[0]
    invariant every j in 0..n { stands_for(operands[j], @cells[..free], views[j], before) }
    invariant every j in k..n { operands[j] == views[j] }
    invariant every j in 1..k { order.suits(views[0], operands[j]) }
    invariant order is :any_order or nest.can_climb(views[0])
    invariant traffic.writes <= most_copied(views, k)

    match overlap.safe_order(views[0], views[k]) {
      some(:any_order) => {}
      some(needed) if order is :any_order or order == needed => order = needed
      else => if views[1..k].find_where(other => other.has_cells_of(views[k])) is some(twin) {
        // An earlier source is the same view, so its copy serves for both.
        prove views[1 + twin].values_in(before) == views[k].values_in(before)
        operands[k] = operands[1 + twin]
      } else {
        spec (earlier, used) = (operands, @cells[..free])
        operands[k] = @copy_aside(views[k], edit free, edit traffic)
        proof order.suits_what_is_apart(views[0], operands[k])
        prove every j in 0..n { stands_for(earlier[j], @cells[..free], views[j], before) }
      }
    }
  }

  spec ready = @cells
  proof stand_ins_can_be_worked_on(views, operands, formula, before, ready, free)
  traffic.add(@write_in_order(operands, order, formula))
  proof stand_ins_have_the_results(views, operands, formula, before, ready, @cells, free)
  traffic
}

// The same, given an order that suits every source. The views may be in temporary cells.
fn Memory.write_in_order<n>(
  edit self,
  views: [View; n],
  order: Order,
  formula: Formula,
) -> Traffic {
  proved require formula.operands() == n,
    can_work_on(views, formula, @cells),
    not views[0].is_empty()
  proved require order is :any_order or nest.can_climb(views[0])
  proved require every k in 1..n { order.suits(views[0], views[k]) }
  claim never panics except [Traffic.add]
  claim @size == old @size, has_results(views, formula, old @cells, @cells)
  claim result.counts_writing(n, formula.hole, nth(views, 3).values_in(old @cells), copies: 0)

  var walk = nest.in_memory_order(views)
  if order is :downward { walk.reverse() }
  spec untiled = walk.visits()
  parts: List<Nest<n>> = if order is :any_order { walk.tiled() } else { [walk] }

  spec (before, visits) = (@cells, all_visits(parts))
  proof {
    if order is not :any_order { prove visits == untiled }
    walk_can_write(views, order, formula, before, visits)
    masks_are_visited(views, formula.hole, visits, before)
  }

  var traffic = Traffic {}
  for k, part in parts {
    invariant formula.has_written(before, @cells, all_visits(parts[..k]))
    invariant traffic.counts_writing(
      n,
      formula.hole,
      masks_at(before, all_visits(parts[..k])),
      copies: 0,
    )

    spec (middle, done, next) =
      (@cells, all_visits(parts[..k]).size, all_visits(parts[..k + 1]).size)
    proof {
      nest.part_is_among(parts, k)
      prove visits[..done] == all_visits(parts[..k]) and visits[done..next] == part.visits()
      formula.can_go_on(before, middle, visits, done, next)
      selected_in_both(formula.hole, before, all_visits(parts[..k]), part.visits())
    }

    traffic.add(kernel.write(edit @cells, part, formula))
    proof formula.has_gone_on(before, middle, @cells, visits, done, next)
  }

  proof walk_has_results(views, formula, before, @cells, visits)
  traffic
}

// Copies a source to the temporary cells that start at `free`, and returns the view to read
// instead.
fn Memory.copy_aside(edit self, source: View, edit free: Size, edit traffic: Traffic) -> View {
  proved require source.is_inside(@size), not source.is_empty(), @size <= free <= @cells.size
  proved require traffic.counts_copying()
  claim never panics except [Traffic.add]
  claim @size == old @size, old free < free <= min(@cells.size, old free + @size)
  claim @cells[..old free] == (old @cells)[..old free]
  claim result.bottom() >= old free,
    stands_for(result, @cells[..free], source, (old self).contents())
  claim traffic.counts_copying(), traffic.writes <= old traffic.writes + source.addresses().size

  spec (before, start) = (@contents(), free)
  var from = source.without_broadcasts(), to = from.packed_at(free)
  var replacement = to.broadcast_like(source)
  proof {
    view.zero_strides_repeat(source, from)
    shape.product_grows_with_counts(from.counts(), source.counts())
  }

  // Windows share their cells and a whole grid has no gaps, so those are cheaper to copy as a line.
  is_line = source.span() <= from.size()
  if is_line {
    from = source.spanned()
    to = from.packed_at(free)
    replacement = source.shifted(free - from.start)
  }

  free += to.size()
  @cells.grow_to(free, 0)
  spec grown = @cells
  proof {
    view.packed_addresses(to)
    Order.any_order.suits_what_is_apart(to, from)
  }

  copying = @write_in_order([to, from], :any_order, Formula(:same))
  proof {
    is_copied(to, from, grown, @cells)
    if is_line {
      line_stands_for(replacement, @cells[..free], source, before, from, start)
    }

    if not is_line {
      repeat_stands_for(replacement, to, @cells[..free], source, from, before)
    }
  }

  traffic.add(Traffic { ..copying, temporary_writes: copying.writes })
  replacement
}

// The claims above are written in these terms.

// Whether the views have one shape and are in these cells, the first repeats none, and no selected
// divisor is zero.
pub spec fn can_work_on(views: [View], formula: Formula, cells: [Int]) -> Bool {
  have_one_shape(views)
    and (every each in views { each.is_inside(cells.size) })
    and not views[0].has_repeats()
    and every p in 0..views[0].addresses().size {
      formula.accepts(nth(views, 2).values_in(cells)[p], nth(views, 3).values_in(cells)[p])
    }
}

// Whether each element of the first view is the formula of what the views held before, and no
// other cell has changed.
pub spec fn has_results(views: [View], formula: Formula, before: [Int], after: [Int]) -> Bool {
  have_one_shape(views)
    and (every each in views { each.is_inside(before.size) })
    and views[0].has_every_change(before, after)
    and every p in 0..views[0].addresses().size {
      views[0].values_in(after)[p] == formula.of(
        views[0].values_in(before)[p],
        nth(views, 1).values_in(before)[p],
        nth(views, 2).values_in(before)[p],
        nth(views, 3).values_in(before)[p],
      )
    }
}

// Whether each element of `to` is the reduction of the elements of `from` that it's broadcast to.
pub spec fn has_totals(
  reduction: Reduction,
  to: View,
  after: [Int],
  from: View,
  before: [Int],
) -> Bool {
  to.is_inside(after.size)
    and from.is_inside(before.size)
    and reduction.gives_each(
      from.values_in(before),
      shape.positions_in(to.counts(), from.counts()),
      to.values_in(after),
    )
}

// The position in `to` of each element's total, or -1 if the element is skipped.
pub spec fn selected_owners(to: View, from: View, masks: [Int], hole: Int?) -> [Int] {
  shape.without_holes(shape.positions_in(to.counts(), from.counts()), masks, hole)
}

spec fn exchanged_visits(parts: [Nest<2>]) -> [Point] {
  all_visits(parts).map(visit => visit.exchanged())
}
