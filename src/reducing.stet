// Memory's reductions.
//
// Each makes one pass, with a running total in one cell for each result. That's `reduce_all`, or
// with a mask `reduce_selected`. If a mean meets an input so large that its sum may have wrapped,
// the pass leaves its inputs as they were, and `average` starts again with wider sums.

part of memory

// Reduces the second view into the first. They have one shape, except that the first has a count of
// 1 on each axis that's reduced. If there's a hole, the third view is a mask. A total that has no
// input becomes `empty`, which without a mask is the 0 of a sum or a count.
pub fn Memory.reduce<n>(
  edit self,
  reduction: Reduction,
  views: [View; n],
  hole: Int? = none,
  empty: Int = 0,
) -> Traffic {
  proved require n == 2 + Int(hole is not none), can_reduce(views, @size)
  proved require hole is not none
    or (empty == 0
      and (reduction is :sum | :count or views[0].is_empty() or not views[1].is_empty()))
  spec values = views[1].values_in((old self).contents())
  spec masks = views[n - 1].values_in((old self).contents())
  spec owners = selected_owners(views[0], views[1], masks, hole)
  spec selected = count_selected(hole, masks)
  spec totals = views[0].addresses().size
  spec has_restarted = restarts(reduction, values, masks, hole, totals)
  claim never panics except [Traffic.add]
  claim @size == old @size, views[0].has_every_change((old self).contents(), @contents())
  claim if hole is none {
    has_totals(reduction, views[0], @contents(), views[1], (old self).contents())
  } else {
    reduction.gives_each_or(empty, values, owners, views[0].values_in(@contents()))
  }

  claim if hole is none {
    if has_restarted {
      result.counts_restarting(values.size, totals, views[0].meets(views[1]))
    } else {
      result.counts_reducing(reduction, values.size, totals, views[0].meets(views[1]))
    }
  }

  claim if hole is not none {
    if has_restarted {
      result.counts_masked_restarting(values.size, selected, totals)
    } else {
      filled = shape.count_groups(values, owners, totals)
      result.counts_masked_reducing(reduction, values.size, selected, totals, filled)
    }
  }

  (to, from) = (views[0], views[1])
  spec before = @contents()
  elements = from.size()
  if elements == 0 {
    traffic = @write([to], Formula(:constant(empty)))
    proof is_filled(to, empty, before, @contents())
    proof if to.addresses().size > 0 { groups_have_one_size(to, from, before, 0) }
    return traffic
  }

  inputs_each = elements / to.size()
  proof groups_have_one_size(to, from, before, inputs_each)
  fold = folding.fold_for(reduction, inputs_each)
  pass = match hole {
    none => @reduce_all(reduction, fold, to, from, inputs_each)
    some(skipped) => @reduce_selected(reduction, fold, to, from, views[n - 1], skipped, empty)
  }

  var traffic = pass.traffic
  if pass.met_huge { traffic.add(@average(views, hole, empty)) }
  traffic
}

// The pass of a reduction that has no mask.
fn Memory.reduce_all(
  edit self,
  reduction: Reduction,
  fold: Fold?,
  to: View,
  from: View,
  inputs_each: Int,
) -> Pass {
  spec values = from.values_in((old self).contents())
  spec totals = to.addresses().size
  proved require can_reduce([to, from], @size), not from.is_empty(), not to.is_empty()
  proved require inputs_each == from.addresses().size / totals, inputs_each >= 1
  proved require fold == folding.fold_for(reduction, inputs_each)
  claim never panics except [Traffic.add]
  claim @size == old @size, to.has_every_change((old self).contents(), @contents())
  claim result.met_huge == restarts(reduction, values, values, none, totals)
  claim if result.met_huge {
    from.values_in(@contents()) == values
      and result.traffic.counts_stopping(values.size, totals, to.meets(from))
  } else {
    has_totals(reduction, to, @contents(), from, (old self).contents())
      and result.traffic.counts_reducing(reduction, values.size, totals, to.meets(from))
  }

  spec before = @contents()
  proof groups_have_one_size(to, from, before, inputs_each)

  // A count needs no running total, since every total has the same number of inputs.
  running = fold else {
    traffic = @write([to], Formula(:constant(inputs_each)))
    return Pass { traffic }
  }

  var pass = @fold(running, to, from)
  if reduction is :mean and not pass.met_huge {
    spec summed = @contents()
    pass.traffic.add(@write([to, to], Formula(:combined(:divide, inputs_each))))
    proof sums_become_means(to, from, inputs_each, before, summed, @contents())
  }

  pass
}

// Folds each input into its total. If it meets a huge one, the totals are left unfinished, and the
// source is as it was.
fn Memory.fold(edit self, fold: Fold, to: View, from: View) -> Pass {
  proved require can_reduce([to, from], @size), not from.is_empty()
  spec values = from.values_in((old self).contents())
  claim never panics except [Traffic.add]
  claim @size == old @size, to.has_every_change((old self).contents(), @contents())
  claim result.met_huge == has_huge(values, values, none, threshold_of(fold))
  claim if result.met_huge {
    from.values_in(@contents()) == values
      and result.traffic.counts_stopping(values.size, to.addresses().size, to.meets(from))
  } else {
    has_totals(reduction_of(fold), to, @contents(), from, (old self).contents())
      and result.traffic.counts_reducing(
        reduction_of(fold),
        values.size,
        to.addresses().size,
        to.meets(from),
      )
  }

  spec before = @contents()

  // Each total is written before its inputs are read, so no direction is safe if they overlap.
  if overlap.are_apart(to, from) {
    spec ready = @cells
    pass = @fold_apart(fold, to, from)
    prove from.values_in(ready) == from.values_in(before)
    prove to.values_in(@cells) == to.values_in(@contents())
    proof is_untouched(from, to, before, @contents())
    return pass
  }

  totals = to.packed_at(@size)
  @cells.grow_to(totals.highest() + 1, 0)
  spec grown = @cells
  proof {
    view.packed_addresses(totals)
    Order.any_order.suits_what_is_apart(to, totals)
    prove from.values_in(grown) == from.values_in(before)
  }

  var pass = @fold_apart(fold, totals, from)
  pass.traffic.temporary_writes = pass.traffic.writes
  if pass.met_huge { return pass }

  spec reduced = @cells
  pass.traffic.add(@write_in_order([to, totals], :any_order, Formula(:same)))
  proof is_copied(to, totals, reduced, @cells)
  pass
}

// The same for views that are apart, and may be in temporary cells.
fn Memory.fold_apart(edit self, fold: Fold, totals: View, from: View) -> Pass {
  proved require totals.is_inside(@cells.size), from.is_inside(@cells.size), not from.is_empty()
  proved require totals.broadcasts_to(from), not totals.has_repeats()
  proved require totals.top() < from.bottom() or from.top() < totals.bottom()
  claim never panics except [Traffic.add]
  claim result.met_huge
    == has_huge(from.values_in(old @cells), from.values_in(old @cells), none, threshold_of(fold))
  claim @size == old @size, totals.has_every_change(old @cells, @cells)
  claim has_totals(reduction_of(fold), totals, @cells, from, old @cells)
  claim result.traffic.counts_reducing(
    reduction_of(fold),
    from.addresses().size,
    totals.addresses().size,
    false,
  )

  spec before = @cells
  var pass = Pass {
    traffic: @write_in_order([totals], :any_order, Formula(:constant(fold.identity()))),
  }

  repeated = totals.broadcast_like(from)
  parts = nest.in_source_order([repeated, from])
  spec (cleared, visits) = (@cells, all_visits(parts))
  proof {
    view.addresses_are_between_corners(totals)
    view.addresses_are_between_corners(from)
    prove from.values_in(cleared) == from.values_in(before)
    walk_can_fold(from, repeated, visits, cleared.size)
    huge_inputs_are_visited(from, repeated, visits, cleared, threshold_of(fold))
  }

  pass.add(accumulate_parts(edit @cells, parts, fold))
  proof walk_has_totals(fold, totals, repeated, from, visits, cleared, @cells)
  pass
}

// Folds each part in turn.
fn accumulate_parts(edit cells: [Int], parts: [Nest<2>], fold: Fold) -> Pass {
  spec visits = all_visits(parts)
  spec operator = operator_of(fold)
  proved require can_fold(visits, cells.size)
  claim never panics except [Traffic.add]
  claim has_folded(operator, old cells, cells, visits), result.traffic.counts_folding(visits.size)
  claim result.met_huge == brings_huge(old cells, visits, threshold_of(fold))

  spec before = cells
  var pass = Pass {}
  for k, part in parts {
    // The totals and the counts hold just what the parts so far have brought them.
    invariant has_folded(operator, before, cells, all_visits(parts[..k]))
    invariant pass.traffic.counts_folding(all_visits(parts[..k]).size)

    spec (middle, done, next) =
      (cells, all_visits(parts[..k]).size, all_visits(parts[..k + 1]).size)
    proof {
      nest.part_is_among(parts, k)
      folding.brings_huge_on(fold, before, middle, visits, done, next)
    }

    pass.add(kernel.accumulate(edit cells, part, fold))
    proof folding.has_folded_on(operator, before, middle, cells, visits, done, next)
  }

  pass
}

// The pass of a masked reduction. The destination isn't touched until everything has been read, so
// it may overlap anything.
fn Memory.reduce_selected(
  edit self,
  reduction: Reduction,
  fold: Fold?,
  to: View,
  from: View,
  mask: View,
  hole: Int,
  empty: Int,
) -> Pass {
  spec values = from.values_in((old self).contents())
  spec masks = mask.values_in((old self).contents())
  spec owners = selected_owners(to, from, masks, hole)
  spec size = to.addresses().size
  spec inputs_each = from.addresses().size / max(size, 1)
  proved require can_reduce([to, from, mask], @size), not from.is_empty(), not to.is_empty()
  proved require inputs_each >= 1, fold == folding.fold_for(reduction, inputs_each)
  claim never panics except [Traffic.add]
  claim @size == old @size, to.has_every_change((old self).contents(), @contents())
  claim result.met_huge == restarts(reduction, values, masks, hole, size)
  claim if result.met_huge {
    @contents() == (old self).contents()
      and tallying.counts_tallying(result.traffic, true, hole, masks, cleared: size)
      and result.traffic.temporary_writes == result.traffic.writes
  } else {
    reduction.gives_each_or(empty, values, owners, to.values_in(@contents()))
      and result.traffic.counts_masked_reducing(
        reduction,
        values.size,
        count_selected(hole, masks),
        size,
        shape.count_groups(values, owners, size),
      )
  }

  proof groups_have_one_size(to, from, @contents(), inputs_each)
  var pass = @tally(fold, to, from, mask, hole)
  pass.traffic.temporary_writes = pass.traffic.writes
  if pass.met_huge { return pass }

  spec (tallies, totals) = (@spare(0, to), @spare(1, to))
  pass.traffic.add(@write_totals(reduction, to, empty))
  proof {
    if reduction is :mean {
      positions = shape.positions_in(to.counts(), from.counts())
      groups_are_small(values, positions, masks, hole, size, inputs_each)
    }

    results = to.values_in(@contents())
    finished_totals_are_right(
      reduction, inputs_each, empty, values, owners, tallies, totals, results,
    )
  }

  pass
}

// Makes two temporary arrays of the destination's size, for the tallies and then the totals.
fn Memory.tally(edit self, fold: Fold?, to: View, from: View, mask: View, hole: Int) -> Pass {
  proved require can_reduce([to, from, mask], @size), not from.is_empty()
  spec masks = mask.values_in((old self).contents())
  claim never panics except [Traffic.add]
  claim result.met_huge
    == has_huge(from.values_in((old self).contents()), masks, hole, threshold_of(fold))
  claim @size == old @size, @contents() == (old self).contents(), @has_spares(to)
  claim are_tallied(
    fold,
    from.values_in((old self).contents()),
    selected_owners(to, from, masks, hole),
    @spare(0, to),
    @spare(1, to),
  )
  claim tallying.counts_tallying(
    result.traffic,
    fold is not none,
    hole,
    masks,
    cleared: to.addresses().size,
  )

  parts = @prepare_spares([to, from, mask], count: 2)
  size = to.size()
  (middle, end) = (@size + size, @size + 2 * size)
  spec (views, before, visits) = ([to, from, mask], @contents(), all_visits(parts))
  proof {
    selection_is_visited(views, hole, visits, before)
    huge_selections_are_visited(views, hole, visits, before, threshold_of(fold))
  }

  pass = tallying.tally(
    @cells[..@size],
    edit @cells[@size..middle],
    edit @cells[middle..end],
    parts,
    fold,
    hole,
  )
  proof walk_is_tallied(fold, views, hole, visits, before, @spare(0, to), @spare(1, to))
  pass
}

// Writes a masked reduction's results, from the two arrays that `tally` made.
fn Memory.write_totals(edit self, reduction: Reduction, to: View, empty: Int) -> Traffic {
  proved require to.is_inside(@size), not to.is_empty(), not to.has_repeats(), @has_spares(to)
  spec size = to.addresses().size
  spec filled = count_selected(0, (old self).spare(0, to))
  claim never panics except [Traffic.add]
  claim @size == old @size, to.has_every_change((old self).contents(), @contents())
  claim are_finished(
    reduction,
    empty,
    (old self).spare(0, to),
    (old self).spare(1, to),
    to.values_in(@contents()),
  )
  claim result.reads == size + (if reduction is :mean { 2 * filled } else { filled }),
    result.writes == size + filled,
    result.temporary_writes == 0

  (tallies, totals) = (to.packed_at(@size), to.packed_at(@size + to.size()))
  spec before = @cells
  var traffic = @write_in_order([to], :any_order, Formula(:constant(empty)))
  spec emptied = @cells
  proof {
    is_filled(to, empty, before, emptied)
    spare_is_unchanged(tallies, to, before, emptied)
    spare_is_unchanged(totals, to, before, emptied)
    Order.any_order.suits_what_is_apart(to, tallies)
    Order.any_order.suits_what_is_apart(to, totals)
  }

  // With a hole of 0, the tallies select the totals that have an input.
  traffic.add(match reduction {
    :sum | :min | :max =>
      @write_in_order([to, totals, tallies], :any_order, Formula(:same, hole: 0))
    :count => @write_in_order([to, tallies, tallies], :any_order, Formula(:same, hole: 0))
    :mean => @write_in_order(
      [to, totals, tallies, tallies],
      :any_order,
      Formula(:combined(:divide, none), hole: 0),
    )
  })

  prove to.values_in(@cells) == to.values_in(@contents())
  traffic
}

// Writes the means of inputs of any size, by way of three temporary arrays.
fn Memory.average<n>(edit self, views: [View; n], hole: Int?, empty: Int) -> Traffic {
  proved require n == 2 + Int(hole is not none), can_reduce(views, @size), not views[1].is_empty()
  spec values = views[1].values_in((old self).contents())
  spec masks = views[n - 1].values_in((old self).contents())
  spec selected = count_selected(hole, masks)
  spec totals = views[0].addresses().size
  claim never panics except [Traffic.add]
  claim @size == old @size, views[0].has_every_change((old self).contents(), @contents())
  claim Reduction.mean.gives_each_or(
    empty,
    values,
    selected_owners(views[0], views[1], masks, hole),
    views[0].values_in(@contents()),
  )
  claim result.reads == (if hole is none { 0 } else { values.size }) + 4 * (selected + totals),
    result.temporary_writes == 3 * selected + 4 * totals,
    result.writes == result.temporary_writes + totals

  to = views[0]
  parts = @prepare_spares(views, count: 3)
  size = to.size()
  (highs, lows, end) = (@size + size, @size + 2 * size, @size + 3 * size)
  spec (before, visits) = (@contents(), all_visits(parts))
  proof selection_is_visited(views, hole, visits, before)
  var traffic = averaging.average(
    @cells[..@size],
    edit @cells[@size..highs],
    edit @cells[highs..lows],
    edit @cells[lows..end],
    parts,
    hole,
    empty,
  )
  traffic.temporary_writes = traffic.writes
  means = to.packed_at(@size)
  spec averaged = @cells
  proof {
    walk_has_means(views, hole, empty, visits, before, averaged[@size..highs])
    view.packed_addresses(means)
    Order.any_order.suits_what_is_apart(to, means)
    prove means.values_in(averaged) == averaged[@size..highs]
  }

  traffic.add(@write_in_order([to, means], :any_order, Formula(:same)))
  proof is_copied(to, means, averaged, @cells)
  traffic
}

// Makes room after memory for some temporary arrays of the destination's size. Returns a walk that
// takes each input to its total's position in such an array.
inline fn Memory.prepare_spares<n>(edit self, take views: [View; n], count: Int) -> List<Nest<n>> {
  proved require can_reduce(views, @size), not views[1].is_empty(), 2 <= count <= 3
  spec totals = (old views)[0].addresses().size
  claim never panics
  claim @size == old @size,
    @contents() == (old self).contents(),
    @size + count * totals <= @cells.size
  claim is_permutation(all_visits(result), placements(old views))
  claim tallying.are_in_range(all_visits(result), @size, totals)

  @cells.grow_to(@size + count * views[0].size(), 0)
  positions = views[0].packed_at(0)
  spec given = views
  views[0] = positions.broadcast_like(views[1])
  spec operands = views
  parts = nest.in_source_order(views)
  proof {
    walk_can_tally(operands, all_visits(parts), @size, totals)
    positions_are_placements(given, positions, operands)
  }

  parts
}

// The claims above are written in these terms.

// Whether the views are a reduction's destination, its source and any mask, in a memory of this
// size.
pub spec fn can_reduce(views: [View], size: Int) -> Bool {
  2 <= views.size <= 3
    and (every each in views { each.is_inside(size) })
    and views[0].broadcasts_to(views[1])
    and have_one_shape([views[1], nth(views, 3)])
    and not views[0].has_repeats()
}

// For each of a source's elements in order, the position of its total, its own address and that of
// its mask.
spec fn placements(views: [View]) -> [Point] {
  opaque

  require views.size >= 2, have_one_shape([views[1], nth(views, 3)])
  claim result.size == views[1].addresses().size
  claim every p in 0..result.size { result[p] == placement(views, p) }

  range_list(0, views[1].addresses().size).map(p => placement(views, p))
}

spec fn placement(views: [View], p: Int) -> Point {
  require views.size >= 2,
    have_one_shape([views[1], nth(views, 3)]),
    0 <= p < views[1].addresses().size

  mask = nth(views, 3).addresses()[p]
  Point {
    to: shape.positions_in(views[0].counts(), views[1].counts())[p],
    left: views[1].addresses()[p],
    right: mask,
    mask,
  }
}

// Whether each element of `to` is the reduction of the elements of `from` that it's broadcast to.
pub spec fn has_totals(
  reduction: Reduction,
  to: View,
  after: [Int],
  from: View,
  before: [Int],
) -> Bool {
  to.is_inside(after.size)
    and from.is_inside(before.size)
    and reduction.gives_each(
      from.values_in(before),
      shape.positions_in(to.counts(), from.counts()),
      to.values_in(after),
    )
}

// The position in `to` of each element's total, or -1 if the element is skipped.
pub spec fn selected_owners(to: View, from: View, masks: [Int], hole: Int?) -> [Int] {
  shape.without_holes(shape.positions_in(to.counts(), from.counts()), masks, hole)
}
