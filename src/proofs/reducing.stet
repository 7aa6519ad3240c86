// Lemmas that take a reduction's totals from a walk's visits to the views.

part of memory

proof fn walk_can_fold(from: View, repeated: View, visits: [Point], size: Int) {
  require have_one_shape([from, repeated]), from.is_inside(size), repeated.is_inside(size)
  require repeated.top() < from.bottom() or from.top() < repeated.bottom()
  require is_permutation(visits, together([repeated, from]))
  claim can_fold(visits, size), visits.size == from.addresses().size

  view.addresses_are_between_corners(repeated)
}

proof fn huge_inputs_are_visited(
  from: View,
  repeated: View,
  visits: [Point],
  cells: [Int],
  threshold: Int?,
) {
  require have_one_shape([from, repeated]), from.is_inside(cells.size)
  require is_permutation(visits, together([repeated, from]))

  spec values = from.values_in(cells)
  claim brings_huge(cells, visits, threshold) == has_huge(values, values, none, threshold)

  points = together([repeated, from])
  prove every p in 0..values.size { cells.get(points[p].left) == values[p] }
}

proof fn is_untouched(from: View, to: View, before: [Int], after: [Int]) {
  require from.is_inside(before.size), to.has_every_change(before, after)
  require to.top() < from.bottom() or from.top() < to.bottom()
  claim from.values_in(after) == from.values_in(before)

  view.addresses_are_between_corners(to)
}

proof fn inputs_are_a_group(
  cells: [Int],
  points: [Point],
  address: Int,
  values: [Int],
  owners: [Int],
  owner: Int,
) {
  require values.size == points.size, owners.size == points.size
  require every q in 0..points.size {
    cells.get(points[q].left) == values[q] and (points[q].to == address) == (owners[q] == owner)
  }

  claim inputs(cells, points, address) == shape.group(values, owners, owner)
  claim if owners.has(owner) { shape.group(values, owners, owner).size > 0 }

  if points.size > 0 {
    last = points.size - 1
    inputs_are_a_group(cells, points[..last], address, values[..last], owners[..last], owner)
  }
}

proof fn walk_has_totals(
  fold: Fold,
  totals: View,
  repeated: View,
  from: View,
  visits: [Point],
  before: [Int],
  after: [Int],
) {
  require have_one_shape([from, repeated]), totals.broadcasts_to(from), repeated.repeats(totals)
  require totals.is_inside(before.size), from.is_inside(before.size), not from.is_empty()
  require not totals.has_repeats(),
    every each in totals.values_in(before) { each == fold.identity() }
  require every cell in before { Int.min_value() <= cell <= Int.max_value() }
  require is_permutation(visits, together([repeated, from]))
  require has_folded(operator_of(fold), before, after, visits)
  claim totals.has_every_change(before, after),
    has_totals(reduction_of(fold), totals, after, from, before)

  (points, values) = (together([repeated, from]), from.values_in(before))
  owners = shape.positions_in(totals.counts(), from.counts())
  unfold has_folded(operator_of(fold), before, after, visits)
  prove every q in 0..points.size { totals.addresses().get(owners[q]) == points[q].to }
  prove every each in points { totals.addresses().has(each.to) }
  prove every address in 0..before.size {
    after[address] == before[address] or totals.addresses().has(address)
  } by {
    // A cell that isn't a total has nothing folded into it.
    if not totals.addresses().has(address) { folding.no_inputs(before, visits, address) }
  }

  prove every p in 0..totals.addresses().size {
    reduction_of(fold).gives(shape.group(values, owners, p), totals.values_in(after)[p])
  } by {
    address = totals.addresses()[p]
    prove before.get(address) == totals.values_in(before)[p]
    shape.every_element_is_repeated(totals.counts(), from.counts(), p)
    inputs_are_a_group(before, points, address, values, owners, p)
    folding.inputs_in_any_order(before, visits, points, address)
    folding.folding_reduces(fold, inputs(before, visits, address))
    folding.order_is_nothing(
      fold,
      inputs(before, visits, address),
      inputs(before, points, address),
      after[address],
    )
  }
}

proof fn groups_have_one_size(to: View, from: View, cells: [Int], count: Int) {
  require to.broadcasts_to(from), from.is_inside(cells.size), to.addresses().size > 0
  require count == from.addresses().size / to.addresses().size

  spec owners = shape.positions_in(to.counts(), from.counts())
  claim from.is_empty() or count >= 1
  claim every p in 0..to.addresses().size {
    shape.group(from.values_in(cells), owners, p).size == count
  }

  shape.repeats_fill_the_shape(to.counts(), from.counts())
  prove count == shape.repeats(to.counts(), from.counts())
  prove every p in 0..to.addresses().size {
    shape.group(from.values_in(cells), owners, p).size == count
  } by {
    shape.every_element_is_repeated_alike(to.counts(), from.counts(), p)
    shape.group_size(from.values_in(cells), owners, p)
  }
}

// Whether there are at most `count` inputs, none of which is huge for that many.
spec fn are_small(group: [Int], count: Int) -> Bool {
  1 <= count
    and group.size <= count
    and every value in group { not exceeds(value, Int.max_value() / count) }
}

proof fn group_is_within(
  values: [Int],
  owners: [Int],
  all_owners: [Int],
  owner: Int,
  threshold: Int,
) {
  require owners.size == values.size, all_owners.size == values.size
  require every q in 0..values.size {
    if owners[q] == owner { all_owners[q] == owner and not exceeds(values[q], threshold) }
  }

  claim shape.group(values, owners, owner).size <= shape.group(values, all_owners, owner).size
  claim every value in shape.group(values, owners, owner) { not exceeds(value, threshold) }

  if values.size > 0 {
    last = values.size - 1
    group_is_within(values[..last], owners[..last], all_owners[..last], owner, threshold)
  }
}

proof fn groups_are_small(
  values: [Int],
  owners: [Int],
  masks: [Int],
  hole: Int?,
  totals: Int,
  count: Int,
) {
  require owners.size == values.size, masks.size == values.size, count >= 1
  require every p in 0..totals { shape.group(values, owners, p).size == count }
  require not has_huge(values, masks, hole, Int.max_value() / count)

  spec selected = shape.without_holes(owners, masks, hole)
  claim every p in 0..totals { are_small(shape.group(values, selected, p), count) } by {
    group_is_within(values, selected, owners, p, Int.max_value() / count)
  }
}

proof fn sums_become_means(
  to: View,
  from: View,
  count: Int,
  before: [Int],
  summed: [Int],
  after: [Int],
) {
  spec (values, owners) = (from.values_in(before), shape.positions_in(to.counts(), from.counts()))

  require has_totals(:sum, to, summed, from, before), 1 <= count <= Int.max_value()
  require has_results([to, to], Formula(:combined(:divide, count)), summed, after)
  require every p in 0..to.addresses().size {
    shape.group(from.values_in(before), owners, p).size == count
  }

  require not has_huge(values, values, none, Int.max_value() / count)

  claim has_totals(:mean, to, after, from, before)

  groups_are_small(values, owners, values, none, to.addresses().size, count)
  prove shape.without_holes(owners, values, none) == owners
  prove every p in 0..to.addresses().size {
    Reduction.mean.gives(shape.group(from.values_in(before), owners, p), to.values_in(after)[p])
  } by {
    folding.sum_becomes_mean(
      shape.group(from.values_in(before), owners, p),
      count,
      to.values_in(summed)[p],
    )
  }
}

// Whether there's room after memory for two arrays of a view's size.
spec fn Memory.has_spares(self, like: View) -> Bool {
  @size + 2 * like.addresses().size <= @cells.size
}

// The first or the second of them.
spec fn Memory.spare(self, k: Int, like: View) -> [Int] {
  require @has_spares(like), 0 <= k <= 1

  start = if k == 0 { @size } else { @size + like.addresses().size }
  @cells[start..start + like.addresses().size]
}

proof fn spare_is_unchanged(spare: View, to: View, before: [Int], after: [Int]) {
  require spare.is_packed_at(spare.start), not spare.is_empty(), spare.is_inside(before.size)
  require to.top() < spare.start, to.has_every_change(before, after)
  claim spare.values_in(after) == before[spare.start..spare.start + spare.addresses().size]

  view.packed_addresses(spare)
  view.addresses_are_between_corners(to)
}

// Whether each tally is the size of a group, and each total that has inputs is their fold.
spec fn are_tallied(
  fold: Fold?,
  values: [Int],
  owners: [Int],
  tallies: [Int],
  totals: [Int],
) -> Bool {
  opaque

  owners.size == values.size and totals.size == tallies.size and every t in 0..tallies.size {
    tallies[t] == shape.group(values, owners, t).size
      and if fold is some(running) and tallies[t] > 0 {
        reduction_of(running).gives(shape.group(values, owners, t), totals[t])
      }
  }
}

spec fn are_finished(
  reduction: Reduction,
  empty: Int,
  tallies: [Int],
  totals: [Int],
  results: [Int],
) -> Bool {
  totals.size == tallies.size and results.size == tallies.size and every t in 0..tallies.size {
    results[t]
      == if tallies[t] == 0 {
        empty
      } else {
        match reduction {
          :sum | :min | :max => totals[t]
          :count => tallies[t]
          :mean => Operator.divide.applied(totals[t], tallies[t])
        }
      }
  }
}

proof fn finished_totals_are_right(
  reduction: Reduction,
  count: Int,
  empty: Int,
  values: [Int],
  owners: [Int],
  tallies: [Int],
  totals: [Int],
  results: [Int],
) {
  require count >= 1,
    are_tallied(folding.fold_for(reduction, count), values, owners, tallies, totals)
  require are_finished(reduction, empty, tallies, totals, results)
  require reduction is not :mean
    or every t in 0..tallies.size { are_small(shape.group(values, owners, t), count) }
  claim reduction.gives_each_or(empty, values, owners, results)
  claim count_selected(0, tallies) == shape.count_groups(values, owners, tallies.size)

  prove every t in 0..tallies.size {
    if reduction is :mean and tallies[t] > 0 {
      Reduction.mean.gives(shape.group(values, owners, t), results[t])
    }
  } by {
    if reduction is :mean and tallies[t] > 0 {
      folding.sum_becomes_mean(shape.group(values, owners, t), count, totals[t])
    }
  }
}

proof fn walk_can_tally(views: [View], visits: [Point], size: Int, totals: Int) {
  require 2 <= views.size <= 3, have_one_shape(views), is_permutation(visits, together(views))
  require views[0].is_inside(totals), views[1].is_inside(size), nth(views, 3).is_inside(size)
  claim tallying.are_in_range(visits, size, totals)

  view.addresses_are_between_corners(views[0])
}

proof fn positions_are_placements(views: [View], positions: View, operands: [View]) {
  require 2 <= views.size <= 3, operands.size == views.size, have_one_shape(operands)
  require operands[1] == views[1], nth(operands, 3) == nth(views, 3)
  require positions.is_packed_at(0),
    positions.counts() == views[0].counts(),
    operands[0].repeats(positions)
  claim together(operands) == placements(views)

  view.packed_addresses(positions)
}

proof fn selection_is_visited(views: [View], hole: Int?, visits: [Point], cells: [Int]) {
  require can_reduce(views, cells.size), is_permutation(visits, placements(views))
  claim visits.size == views[1].addresses().size
  claim count_selected(hole, masks_at(cells, visits))
    == count_selected(hole, nth(views, 3).values_in(cells))

  prove masks_at(cells, placements(views)) == nth(views, 3).values_in(cells)
}

proof fn huge_selections_are_visited(
  views: [View],
  hole: Int,
  visits: [Point],
  cells: [Int],
  threshold: Int?,
) {
  require can_reduce(views, cells.size), is_permutation(visits, placements(views))

  spec (values, masks) = (views[1].values_in(cells), nth(views, 3).values_in(cells))
  claim tallying.selects_huge(cells, visits, hole, threshold)
    == has_huge(values, masks, hole, threshold)

  points = placements(views)
  prove every p in 0..values.size {
    cells.get(points[p].left) == values[p] and cells.get(points[p].mask) == masks[p]
  }

  prove tallying.selects_huge(cells, visits, hole, threshold)
    == tallying.selects_huge(cells, points, hole, threshold)
}

proof fn selected_inputs_are_a_group(
  cells: [Int],
  points: [Point],
  hole: Int?,
  values: [Int],
  owners: [Int],
  owner: Int,
) {
  require values.size == points.size, owners.size == points.size
  require every q in 0..points.size {
    cells.get(points[q].left) == values[q]
      and (points[q].to == owner and (cells.get(points[q].mask) else 0) != hole)
        == (owners[q] == owner)
  }

  claim tallying.selected_inputs(cells, points, hole, owner) == shape.group(values, owners, owner)

  if points.size > 0 {
    last = points.size - 1
    selected_inputs_are_a_group(cells, points[..last], hole, values[..last], owners[..last], owner)
  }
}

// The walk brings each total just its own selected inputs, in some order.
proof fn group_is_visited(views: [View], hole: Int?, visits: [Point], cells: [Int], t: Int) {
  require can_reduce(views, cells.size), is_permutation(visits, placements(views)), t >= 0

  spec (values, masks) = (views[1].values_in(cells), nth(views, 3).values_in(cells))
  spec owners = selected_owners(views[0], views[1], masks, hole)
  spec found = tallying.selected_inputs(cells, visits, hole, t)
  claim is_permutation(found, shape.group(values, owners, t))
  claim found.size == shape.group(values, owners, t).size

  points = placements(views)
  selected_inputs_are_a_group(cells, points, hole, values, owners, t)

  // The walk only puts those points in another order.
  tallying.inputs_in_any_order(cells, visits, points, hole, t)
}

proof fn walk_is_tallied(
  fold: Fold?,
  views: [View],
  hole: Int,
  visits: [Point],
  cells: [Int],
  tallies: [Int],
  totals: [Int],
) {
  require can_reduce(views, cells.size), is_permutation(visits, placements(views))
  require totals.size == tallies.size
  require every cell in cells { Int.min_value() <= cell <= Int.max_value() }
  require every t in 0..tallies.size {
    tallying.is_tallied(
      fold,
      tallying.selected_inputs(cells, visits, hole, t),
      tallies[t],
      totals[t],
    )
  }

  spec values = views[1].values_in(cells)
  spec owners = selected_owners(views[0], views[1], nth(views, 3).values_in(cells), hole)
  claim are_tallied(fold, values, owners, tallies, totals)

  prove every t in 0..tallies.size {
    tallies[t] == shape.group(values, owners, t).size
      and if fold is some(running) and tallies[t] > 0 {
        reduction_of(running).gives(shape.group(values, owners, t), totals[t])
      }
  } by {
    found = tallying.selected_inputs(cells, visits, hole, t)
    group_is_visited(views, hole, visits, cells, t)
    if fold is some(running) and tallies[t] > 0 {
      folding.folding_reduces(running, found)
      folding.order_is_nothing(running, found, shape.group(values, owners, t), totals[t])
    }
  }
}

proof fn walk_has_means(
  views: [View],
  hole: Int?,
  empty: Int,
  visits: [Point],
  cells: [Int],
  means: [Int],
) {
  require can_reduce(views, cells.size), is_permutation(visits, placements(views))
  require every t in 0..means.size {
    means[t] == averaging.mean_or(empty, tallying.selected_inputs(cells, visits, hole, t))
  }

  spec values = views[1].values_in(cells)
  spec owners = selected_owners(views[0], views[1], nth(views, 3).values_in(cells), hole)
  claim Reduction.mean.gives_each_or(empty, values, owners, means)

  prove every t in 0..means.size {
    means[t] == averaging.mean_or(empty, shape.group(values, owners, t))
  } by {
    group_is_visited(views, hole, visits, cells, t)
  }
}
