// What the tallies and the totals hold, as a walk goes on.

part of tallying

spec data Ledger { tallies: List<Int>, totals: List<Int> }

// Whether the points are in range, and too few to make a tally overflow.
spec fn Ledger.can_take(self, points: [Point], cells: Int) -> Bool {
  @totals.size == @tallies.size
    and are_in_range(points, cells, @tallies.size)
    and points.size <= max_elements
    and every t in 0..@tallies.size { 0 <= @tallies[t] <= max_elements - points.size }
}

// With more inputs in one tally, and a new value for its total if there's a fold.
spec fn Ledger.updated(self, t: Int, found: Int, fold: Fold?, total: Int) -> Ledger {
  require 0 <= t < @tallies.size, t < @totals.size

  Ledger {
    tallies: @tallies.with_item_at(t, @tallies[t] + found),
    totals: if fold is none { @totals } else { @totals.with_item_at(t, total) },
  }
}

// With each selected point taken in turn.
spec fn Ledger.after(self, fold: Fold?, cells: [Int], points: [Point], hole: Int) -> Ledger {
  claim result.tallies.size == @tallies.size and result.totals.size == @totals.size
  claim every t in 0..@tallies.size {
    @tallies[t] <= result.tallies[t] <= @tallies[t] + points.size
  }

  if points.size == 0 { return self }
  last = points.size - 1
  (earlier, t) = (@after(fold, cells, points[..last], hole), points[last].to)
  if (cells.get(points[last].mask) else 0) == hole
      or not (0 <= t < min(@tallies.size, @totals.size)) {
    return earlier
  }

  total = if fold is some(running) {
    operator_of(running).applied(earlier.totals[t], cells.get(points[last].left) else 0)
  } else {
    0
  }

  earlier.updated(t, 1, fold, total)
}

proof fn Ledger.after_both(self, fold: Fold?, cells: [Int], a: [Point], b: [Point], hole: Int) {
  claim @after(fold, cells, a + b, hole) == @after(fold, cells, a, hole).after(fold, cells, b, hole)

  if b.size > 0 {
    last = b.size - 1
    @after_both(fold, cells, a, b[..last], hole)
  }
}

proof fn Ledger.has_inputs_after(
  self,
  fold: Fold?,
  cells: [Int],
  points: [Point],
  hole: Int,
  t: Int,
) {
  require 0 <= t < @tallies.size, @totals.size == @tallies.size

  spec (now, inputs) = (@after(fold, cells, points, hole), selected_inputs(cells, points, hole, t))
  claim now.tallies[t] == @tallies[t] + inputs.size
  claim if fold is some(running) {
    now.totals[t] == folded(operator_of(running), @totals[t], inputs)
  }

  if points.size > 0 {
    last = points.size - 1
    @has_inputs_after(fold, cells, points[..last], hole, t)
    one_more_input(cells, points, hole, t)
  }
}

pub proof fn one_more_input(cells: [Int], points: [Point], hole: Int?, t: Int) {
  require points.size > 0

  spec last = points.size - 1
  spec earlier = selected_inputs(cells, points[..last], hole, t)
  claim selected_inputs(cells, points, hole, t)
    == if points[last].to == t and (cells.get(points[last].mask) else 0) != hole {
      earlier + [cells.get(points[last].left) else 0]
    } else {
      earlier
    }
}

pub proof fn inputs_in_any_order(cells: [Int], a: [Point], b: [Point], hole: Int?, t: Int) {
  require is_permutation(a, b)
  claim is_permutation(selected_inputs(cells, a, hole, t), selected_inputs(cells, b, hole, t))
  claim selected_inputs(cells, a, hole, t).size == selected_inputs(cells, b, hole, t).size
}
