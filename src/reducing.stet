// Memory's reductions.

part of memory

// The views have one shape, except that `to` has a count of 1 on each axis that's reduced.
pub fn Memory.reduce(edit self, reduction: Reduction, to: View, from: View) -> Traffic {
  proved require to.is_inside(@size),
    from.is_inside(@size),
    to.broadcasts_to(from),
    not to.has_repeats()
  proved require reduction is :sum | :count or to.is_empty() or not from.is_empty()
  spec values = from.values_in((old self).contents())
  claim never panics except [Traffic.add]
  claim @size == old @size, to.has_every_change((old self).contents(), @contents())
  claim has_totals(reduction, to, @contents(), from, (old self).contents())
  claim if restarts(reduction, values, values, none, to.addresses().size) {
    result.counts_restarting(values.size, to.addresses().size, to.meets(from))
  } else {
    result.counts_reducing(reduction, values.size, to.addresses().size, to.meets(from))
  }

  spec before = @contents()
  if from.size() == 0 {
    traffic = @write([to], Formula(:constant(0)))
    proof is_filled(to, 0, before, @contents())
    return traffic
  }

  // Without a mask, every total has the same number of inputs.
  count = from.size() / to.size()
  proof groups_have_one_size(to, from, before, count)
  fold = folding.fold_for(reduction, count) else {
    traffic = @write([to], Formula(:constant(count)))
    proof is_filled(to, count, before, @contents())
    return traffic
  }

  pass = @fold(fold, to, from)
  var traffic = pass.traffic
  if pass.met_huge {
    traffic.add(@average([to, from], hole: none, empty: 0))
  } else if reduction is :mean {
    spec summed = @contents()
    traffic.add(@write([to, to], Formula(:combined(:divide, count))))
    proof sums_become_means(to, from, count, before, summed, @contents())
  }

  traffic
}

// If it meets a huge input, the totals are left unfinished, and the source is as it was.
fn Memory.fold(edit self, fold: Fold, to: View, from: View) -> Pass {
  proved require to.is_inside(@size),
    from.is_inside(@size),
    to.broadcasts_to(from),
    not to.has_repeats()
  proved require not from.is_empty()
  spec values = from.values_in((old self).contents())
  claim never panics except [Traffic.add]
  claim @size == old @size, to.has_every_change((old self).contents(), @contents())
  claim result.met_huge == has_huge(values, values, none, threshold_of(fold))
  claim if result.met_huge {
    from.values_in(@contents()) == values
      and result.traffic.counts_stopping(values.size, to.addresses().size, to.meets(from))
  } else {
    has_totals(reduction_of(fold), to, @contents(), from, (old self).contents())
      and result.traffic.counts_reducing(
        reduction_of(fold),
        values.size,
        to.addresses().size,
        to.meets(from),
      )
  }

  spec before = @contents()

  // Each total is written before its inputs are read, so no direction is safe if they overlap.
  if overlap.are_apart(to, from) {
    spec ready = @cells
    pass = @fold_apart(fold, to, from)
    prove from.values_in(ready) == from.values_in(before)
    prove to.values_in(@cells) == to.values_in(@contents())
    proof is_untouched(from, to, before, @contents())
    return pass
  }

  totals = to.packed_at(@size)
  @cells.grow_to(totals.highest() + 1, 0)
  spec grown = @cells
  proof {
    view.packed_addresses(totals)
    Order.any_order.suits_what_is_apart(to, totals)
    prove from.values_in(grown) == from.values_in(before)
  }

  var pass = @fold_apart(fold, totals, from)
  pass.traffic.temporary_writes = pass.traffic.writes
  if pass.met_huge { return pass }

  spec reduced = @cells
  pass.traffic.add(@write_in_order([to, totals], :any_order, Formula(:same)))
  proof is_copied(to, totals, reduced, @cells)
  pass
}

// The same for views that are apart, and may be in temporary cells.
fn Memory.fold_apart(edit self, fold: Fold, totals: View, from: View) -> Pass {
  proved require totals.is_inside(@cells.size), from.is_inside(@cells.size), not from.is_empty()
  proved require totals.broadcasts_to(from), not totals.has_repeats()
  proved require totals.top() < from.bottom() or from.top() < totals.bottom()
  claim never panics except [Traffic.add]
  claim result.met_huge
    == has_huge(from.values_in(old @cells), from.values_in(old @cells), none, threshold_of(fold))
  claim @size == old @size, totals.has_every_change(old @cells, @cells)
  claim has_totals(reduction_of(fold), totals, @cells, from, old @cells)
  claim result.traffic.counts_reducing(
    reduction_of(fold),
    from.addresses().size,
    totals.addresses().size,
    false,
  )

  spec before = @cells
  var pass = Pass {
    traffic: @write_in_order([totals], :any_order, Formula(:constant(fold.identity()))),
  }

  repeated = totals.broadcast_like(from)
  parts = nest.in_source_order([repeated, from])
  spec (cleared, visits) = (@cells, all_visits(parts))
  proof {
    view.addresses_are_between_corners(totals)
    view.addresses_are_between_corners(from)
    prove from.values_in(cleared) == from.values_in(before)
    walk_can_fold(from, repeated, visits, cleared.size)
    huge_inputs_are_visited(from, repeated, visits, cleared, threshold_of(fold))
  }

  pass.add(accumulate_parts(edit @cells, parts, fold))
  proof walk_has_totals(fold, totals, repeated, from, visits, cleared, @cells)
  pass
}

// Folds each part in turn.
fn accumulate_parts(edit cells: [Int], parts: [Nest<2>], fold: Fold) -> Pass {
  spec visits = all_visits(parts)
  spec operator = operator_of(fold)
  proved require can_fold(visits, cells.size)
  claim never panics except [Traffic.add]
  claim has_folded(operator, old cells, cells, visits), result.traffic.counts_folding(visits.size)
  claim result.met_huge == brings_huge(old cells, visits, threshold_of(fold))

  spec before = cells
  var pass = Pass {}
  for k, part in parts {
    // The totals and the counts hold just what the parts so far have brought them.
    invariant has_folded(operator, before, cells, all_visits(parts[..k]))
    invariant pass.traffic.counts_folding(all_visits(parts[..k]).size)

    spec (middle, done, next) =
      (cells, all_visits(parts[..k]).size, all_visits(parts[..k + 1]).size)
    proof {
      nest.part_is_among(parts, k)
      prove visits[..done] == all_visits(parts[..k]) and visits[done..next] == part.visits()
      folding.brings_huge_on(fold, before, middle, visits, done, next)
    }

    pass.add(kernel.accumulate(edit cells, part, fold))
    proof folding.has_folded_on(operator, before, middle, cells, visits, done, next)
  }

  pass
}

// Writes the means of inputs of any size, by way of three temporary arrays.
fn Memory.average<n>(edit self, views: [View; n], hole: Int?, empty: Int) -> Traffic {
  proved require n == 2 + Int(hole is not none), can_reduce(views, @size), not views[1].is_empty()
  spec values = views[1].values_in((old self).contents())
  spec masks = views[n - 1].values_in((old self).contents())
  spec selected = count_selected(hole, masks)
  spec totals = views[0].addresses().size
  claim never panics except [Traffic.add]
  claim @size == old @size, views[0].has_every_change((old self).contents(), @contents())
  claim Reduction.mean.gives_each_or(
    empty,
    values,
    selected_owners(views[0], views[1], masks, hole),
    views[0].values_in(@contents()),
  )
  claim result.reads == (if hole is none { 0 } else { values.size }) + 4 * (selected + totals),
    result.temporary_writes == 3 * selected + 4 * totals,
    result.writes == result.temporary_writes + totals

  to = views[0]
  parts = @prepare_spares(views, count: 3)
  (highs, lows, end) = (@size + to.size(), @size + 2 * to.size(), @size + 3 * to.size())
  spec (before, visits) = (@contents(), all_visits(parts))
  proof selection_is_visited(views, hole, visits, before)
  var traffic = averaging.average(
    @cells[..@size],
    edit @cells[@size..highs],
    edit @cells[highs..lows],
    edit @cells[lows..end],
    parts,
    hole,
    empty,
  )
  traffic.temporary_writes = traffic.writes
  means = to.packed_at(@size)
  spec averaged = @cells
  proof {
    walk_has_means(views, hole, empty, visits, before, averaged[@size..highs])
    view.packed_addresses(means)
    Order.any_order.suits_what_is_apart(to, means)
    prove means.values_in(averaged) == averaged[@size..highs]
  }

  traffic.add(@write_in_order([to, means], :any_order, Formula(:same)))
  proof is_copied(to, means, averaged, @cells)
  prove to.values_in(@cells) == to.values_in(@contents())
  traffic
}

// Makes room after memory for some temporary arrays of the destination's size. Returns a walk that
// takes each input to its total's position in such an array.
fn Memory.prepare_spares<n>(edit self, views: [View; n], count: Int) -> List<Nest<n>> {
  proved require can_reduce(views, @size), not views[1].is_empty(), 2 <= count <= 3
  spec totals = views[0].addresses().size
  claim never panics
  claim @size == old @size,
    @contents() == (old self).contents(),
    @size + count * totals <= @cells.size
  claim is_permutation(all_visits(result), placements(views))
  claim tallying.are_in_range(all_visits(result), @size, totals)

  @cells.grow_to(@size + count * views[0].size(), 0)
  positions = views[0].packed_at(0)
  var operands = views
  operands[0] = positions.broadcast_like(views[1])
  parts = nest.in_source_order(operands)
  proof {
    walk_can_tally(operands, all_visits(parts), @size, totals)
    positions_are_placements(views, positions, operands)
  }

  parts
}

// Like `reduce`, for the elements that a mask selects. A total that has none becomes `empty`.
pub fn Memory.reduce_selected(
  edit self,
  reduction: Reduction,
  to: View,
  from: View,
  mask: View,
  hole: Int,
  empty: Int,
) -> Traffic {
  proved require to.is_inside(@size), from.is_inside(@size), mask.is_inside(@size)
  proved require to.broadcasts_to(from), have_one_shape([from, mask]), not to.has_repeats()
  spec values = from.values_in((old self).contents())
  spec masks = mask.values_in((old self).contents())
  spec owners = selected_owners(to, from, masks, hole)
  claim never panics except [Traffic.add]
  claim @size == old @size, to.has_every_change((old self).contents(), @contents())
  claim reduction.gives_each_or(empty, values, owners, to.values_in(@contents()))
  claim if restarts(reduction, values, masks, hole, to.addresses().size) {
    result.counts_masked_restarting(values.size, count_selected(hole, masks), to.addresses().size)
  } else {
    result.counts_masked_reducing(
      reduction,
      values.size,
      count_selected(hole, masks),
      to.addresses().size,
      shape.count_groups(values, owners, to.addresses().size),
    )
  }

  if from.size() == 0 {
    traffic = @write([to], Formula(:constant(empty)))
    return traffic
  }

  // The destination isn't touched until everything has been read, so it may overlap anything.
  count = from.size() / to.size()
  proof groups_have_one_size(to, from, @contents(), count)
  pass = @tally(folding.fold_for(reduction, count), to, from, mask, hole)
  var traffic = Traffic { ..pass.traffic, temporary_writes: pass.traffic.writes }
  if pass.met_huge {
    traffic.add(@average([to, from, mask], hole, empty))
    return traffic
  }

  spec (tallies, totals) = (@spare(0, to), @spare(1, to))
  traffic.add(@write_totals(reduction, to, empty))
  proof if reduction is :mean {
    groups_are_small(
      values,
      shape.positions_in(to.counts(), from.counts()),
      masks,
      hole,
      to.addresses().size,
      count,
    )
  }

  proof finished_totals_are_right(
    reduction,
    count,
    empty,
    values,
    owners,
    tallies,
    totals,
    to.values_in(@contents()),
  )
  traffic
}

// Makes two temporary arrays of the destination's size, for the tallies and then the totals.
fn Memory.tally(edit self, fold: Fold?, to: View, from: View, mask: View, hole: Int) -> Pass {
  proved require can_reduce([to, from, mask], @size), not from.is_empty()
  spec masks = mask.values_in((old self).contents())
  claim never panics except [Traffic.add]
  claim result.met_huge
    == has_huge(from.values_in((old self).contents()), masks, hole, threshold_of(fold))
  claim @size == old @size, @contents() == (old self).contents(), @has_spares(to)
  claim are_tallied(
    fold,
    from.values_in((old self).contents()),
    selected_owners(to, from, masks, hole),
    @spare(0, to),
    @spare(1, to),
  )
  claim tallying.counts_tallying(
    result.traffic,
    fold is not none,
    hole,
    masks,
    cleared: to.addresses().size,
  )

  views = [to, from, mask]
  parts = @prepare_spares(views, count: 2)
  (middle, end) = (@size + to.size(), @size + 2 * to.size())
  spec (before, visits) = (@contents(), all_visits(parts))
  proof {
    selection_is_visited(views, hole, visits, before)
    huge_selections_are_visited(views, hole, visits, before, threshold_of(fold))
  }

  pass = tallying.tally(
    @cells[..@size],
    edit @cells[@size..middle],
    edit @cells[middle..end],
    parts,
    fold,
    hole,
  )
  proof walk_is_tallied(fold, views, hole, visits, before, @spare(0, to), @spare(1, to))
  pass
}

// Writes a masked reduction's results, from the two arrays that `tally` made.
fn Memory.write_totals(edit self, reduction: Reduction, to: View, empty: Int) -> Traffic {
  proved require to.is_inside(@size), not to.is_empty(), not to.has_repeats(), @has_spares(to)
  spec size = to.addresses().size
  spec filled = count_selected(0, (old self).spare(0, to))
  claim never panics except [Traffic.add]
  claim @size == old @size, to.has_every_change((old self).contents(), @contents())
  claim are_finished(
    reduction,
    empty,
    (old self).spare(0, to),
    (old self).spare(1, to),
    to.values_in(@contents()),
  )
  claim result.reads == size + (if reduction is :mean { 2 * filled } else { filled }),
    result.writes == size + filled,
    result.temporary_writes == 0

  (tallies, totals) = (to.packed_at(@size), to.packed_at(@size + to.size()))
  spec before = @cells
  var traffic = @write_in_order([to], :any_order, Formula(:constant(empty)))
  spec emptied = @cells
  proof {
    is_filled(to, empty, before, emptied)
    spare_is_unchanged(tallies, to, before, emptied)
    spare_is_unchanged(totals, to, before, emptied)
    Order.any_order.suits_what_is_apart(to, tallies)
    Order.any_order.suits_what_is_apart(to, totals)
  }

  // With a hole of 0, the tallies select the totals that have an input.
  traffic.add(match reduction {
    :sum | :min | :max =>
      @write_in_order([to, totals, tallies], :any_order, Formula(:same, hole: 0))
    :count => @write_in_order([to, tallies, tallies], :any_order, Formula(:same, hole: 0))
    :mean => @write_in_order(
      [to, totals, tallies, tallies],
      :any_order,
      Formula(:combined(:divide, none), hole: 0),
    )
  })

  prove to.values_in(@cells) == to.values_in(@contents())
  traffic
}

// The claims above are written in these terms.

// Whether the views are a reduction's destination, its source and any mask, in a memory of this
// size.
pub spec fn can_reduce(views: [View], size: Int) -> Bool {
  2 <= views.size <= 3
    and (every each in views { each.is_inside(size) })
    and views[0].broadcasts_to(views[1])
    and have_one_shape([views[1], nth(views, 3)])
    and not views[0].has_repeats()
}

// For each of a source's elements in order, the position of its total, its own address and that of
// its mask.
spec fn placements(views: [View]) -> [Point] {
  opaque

  require views.size >= 2, have_one_shape([views[1], nth(views, 3)])
  claim result.size == views[1].addresses().size
  claim every p in 0..result.size { result[p] == placement(views, p) }

  range_list(0, views[1].addresses().size).map(p => placement(views, p))
}

spec fn placement(views: [View], p: Int) -> Point {
  require views.size >= 2,
    have_one_shape([views[1], nth(views, 3)]),
    0 <= p < views[1].addresses().size

  mask = nth(views, 3).addresses()[p]
  Point {
    to: shape.positions_in(views[0].counts(), views[1].counts())[p],
    left: views[1].addresses()[p],
    right: mask,
    mask,
  }
}

// Whether each element of `to` is the reduction of the elements of `from` that it's broadcast to.
pub spec fn has_totals(
  reduction: Reduction,
  to: View,
  after: [Int],
  from: View,
  before: [Int],
) -> Bool {
  to.is_inside(after.size)
    and from.is_inside(before.size)
    and reduction.gives_each(
      from.values_in(before),
      shape.positions_in(to.counts(), from.counts()),
      to.values_in(after),
    )
}

// The position in `to` of each element's total, or -1 if the element is skipped.
pub spec fn selected_owners(to: View, from: View, masks: [Int], hole: Int?) -> [Int] {
  shape.without_holes(shape.positions_in(to.counts(), from.counts()), masks, hole)
}
