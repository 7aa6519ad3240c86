// Lemmas that take a result from a walk's visits to the views, and from copies to their sources.

part of memory

proof fn visits_are_inside(views: [View], visits: [Point], size: Int) {
  require have_one_shape(views), every each in views { each.is_inside(size) }
  require is_permutation(visits, together(views))
  claim are_inside(visits, size), visits.size == views[0].addresses().size

  view.addresses_are_between_corners(views[0])
  view.addresses_are_between_corners(nth(views, 1))
  view.addresses_are_between_corners(nth(views, 2))
  view.addresses_are_between_corners(nth(views, 3))
  prove are_inside(together(views), size)
  permutation_size(visits, together(views))
}

proof fn zeros_are_visited(views: [View], hole: Int?, visits: [Point], cells: [Int], size: Int) {
  require 0 <= size <= cells.size,
    have_one_shape(views),
    every each in views { each.is_inside(size) }
  require is_permutation(visits, together(views)), are_inside(visits, size)

  spec (values, masks) = (views[0].values_in(cells[..size]), nth(views, 3).values_in(cells[..size]))
  claim visits.any(visit => selects(hole, cells[visit.mask]) and cells[visit.to] == 0)
    == any p in 0..values.size { selects(hole, masks[p]) and values[p] == 0 }

  prove every p in 0..values.size {
    cells.get(together(views)[p].to) == values[p] and cells.get(together(views)[p].mask) == masks[p]
  }
}

proof fn masks_are_visited(views: [View], hole: Int?, visits: [Point], cells: [Int]) {
  require have_one_shape(views),
    nth(views, 3).is_inside(cells.size),
    is_permutation(visits, together(views))
  claim visits.size == views[0].addresses().size
  claim count_selected(hole, masks_at(cells, visits))
    == count_selected(hole, nth(views, 3).values_in(cells))

  prove masks_at(cells, together(views)) == nth(views, 3).values_in(cells)
}

proof fn walk_can_write(
  views: [View],
  order: Order,
  formula: Formula,
  cells: [Int],
  visits: [Point],
) {
  require can_work_on(views, formula, cells),
    every k in 1..views.size { order.suits(views[0], views[k]) }
  require is_permutation(visits, together(views)), order.is_followed_by(visits)
  claim formula.can_write(cells, visits), visits.size == views[0].addresses().size

  visits_are_inside(views, visits, cells.size)
  order.is_safe(views, visits)
  prove every p in 0..visits.size {
    cells.get(together(views)[p].right) == nth(views, 2).values_in(cells)[p]
      and cells.get(together(views)[p].mask) == nth(views, 3).values_in(cells)[p]
  }
}

proof fn walk_has_results(
  views: [View],
  formula: Formula,
  before: [Int],
  after: [Int],
  visits: [Point],
) {
  require can_work_on(views, formula, before), is_permutation(visits, together(views))
  require formula.has_written(before, after, visits)
  claim has_results(views, formula, before, after)

  formula.written_in_any_order(before, after, visits, together(views))
  unfold formula.has_written(before, after, together(views))
  prove every p in 0..views[0].addresses().size {
    views[0].values_in(after)[p] == formula.of(
      views[0].values_in(before)[p],
      nth(views, 1).values_in(before)[p],
      nth(views, 2).values_in(before)[p],
      nth(views, 3).values_in(before)[p],
    )
  } by {
    prove after[together(views)[p].to] == views[0].values_in(after)[p]
  }
}

// Whether a view shows in `cells` what the source did in `before`.
spec fn stands_for(stand_in: View, cells: [Int], source: View, before: [Int]) -> Bool {
  stand_in.rank == source.rank
    and stand_in.counts() == source.counts()
    and stand_in.is_inside(cells.size)
    and source.is_inside(before.size)
    and stand_in.values_in(cells) == source.values_in(before)
}

proof fn stand_ins_can_be_worked_on(
  views: [View],
  operands: [View],
  formula: Formula,
  before: [Int],
  cells: [Int],
  free: Int,
) {
  require can_work_on(views, formula, before), operands.size == views.size, operands[0] == views[0]
  require 0 <= free <= cells.size,
    every j in 0..views.size { stands_for(operands[j], cells[..free], views[j], before) }
  claim can_work_on(operands, formula, cells)
  claim nth(operands, 3).values_in(cells) == nth(views, 3).values_in(before)

  prove nth(operands, 2).values_in(cells) == nth(operands, 2).values_in(cells[..free])
  prove nth(operands, 3).values_in(cells) == nth(operands, 3).values_in(cells[..free])
}

proof fn stand_ins_have_the_results(
  views: [View],
  operands: [View],
  formula: Formula,
  before: [Int],
  ready: [Int],
  after: [Int],
  free: Int,
) {
  require have_one_shape(views), operands.size == views.size, operands[0] == views[0]
  require before.size <= free <= ready.size, ready[..before.size] == before
  require every j in 0..views.size { stands_for(operands[j], ready[..free], views[j], before) }
  require has_results(operands, formula, ready, after)
  claim has_results(views, formula, before, after[..before.size])

  prove nth(operands, 1).values_in(ready) == nth(operands, 1).values_in(ready[..free])
  prove nth(operands, 2).values_in(ready) == nth(operands, 2).values_in(ready[..free])
  prove nth(operands, 3).values_in(ready) == nth(operands, 3).values_in(ready[..free])
  prove views[0].values_in(ready) == views[0].values_in(before)
  prove views[0].values_in(after[..before.size]) == views[0].values_in(after)
}

proof fn is_copied(to: View, from: View, before: [Int], after: [Int]) {
  require has_results([to, from], Formula(:same), before, after)
  claim to.values_in(after) == from.values_in(before)
  claim every address in 0..before.size {
    after[address] == before[address] or to.bottom() <= address <= to.top()
  }

  view.addresses_are_between_corners(to)
}

proof fn line_stands_for(
  moved: View,
  cells: [Int],
  source: View,
  before: [Int],
  line: View,
  start: Int,
) {
  require source.is_inside(before.size), not source.is_empty(), line.is_packed_at(source.bottom())
  require not line.is_empty(), line.top() == source.top(), start >= 0
  require moved.rank == source.rank, moved.counts() == source.counts(), moved.is_inside(cells.size)
  require every p in 0..source.addresses().size {
    moved.addresses()[p] == source.addresses()[p] + start - source.bottom()
  }

  require every q in 0..line.addresses().size { cells.get(start + q) == line.values_in(before)[q] }
  claim stands_for(moved, cells, source, before)

  view.packed_addresses(line)
  view.addresses_are_between_corners(source)
  prove every p in 0..source.addresses().size {
    moved.values_in(cells)[p] == source.values_in(before)[p]
  }
}

proof fn repeat_stands_for(
  wide: View,
  to: View,
  cells: [Int],
  source: View,
  from: View,
  before: [Int],
) {
  require stands_for(to, cells, from, before),
    wide.is_inside(cells.size),
    source.is_inside(before.size)
  require wide.rank == source.rank,
    wide.counts() == source.counts(),
    wide.repeats(to),
    source.repeats(from)
  claim stands_for(wide, cells, source, before)

  prove every p in 0..source.addresses().size {
    wide.values_in(cells)[p] == source.values_in(before)[p]
  } by {
    q = shape.position_in(from.counts(), source.counts(), p)
    prove to.values_in(cells)[q] == from.values_in(before)[q]
  }
}

proof fn is_filled(to: View, value: Int, before: [Int], after: [Int]) {
  require has_results([to], Formula(:constant(value)), before, after)
  claim every each in to.values_in(after) { each == value }
}
