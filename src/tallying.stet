// The loops of a masked reduction. Beside each running total it keeps a tally of that total's
// selected inputs, since no value of the total itself could show that it has none.
//
// In each nest, the operands are the position of each element's total, the source and the mask.

part proofs/tallying

import ./folding { Fold, Operands, Pass, exceeds, folded, operator_of, threshold_of }
import ./formula { apply, count_selected, masks_at }
import ./nest { Loop, Nest, all_visits }
import ./route { Point, point }
import ./traffic { Traffic }
import ./view { max_elements }

// Works out each total and its tally. With no fold there are only tallies, and no input is read.
pub fn tally(
  cells: [Int],
  edit tallies: [Int],
  edit totals: [Int],
  parts: [Nest<3>],
  fold: Fold?,
  hole: Int,
) -> Pass {
  spec visits = all_visits(parts)
  proved require totals.size == tallies.size,
    are_in_range(visits, cells.size, tallies.size),
    visits.size <= max_elements
  claim never panics except [Traffic.add]
  claim result.met_huge == selects_huge(cells, visits, hole, threshold_of(fold))
  claim every t in 0..tallies.size {
    is_tallied(fold, selected_inputs(cells, visits, hole, t), tallies[t], totals[t])
  }

  claim counts_tallying(
    result.traffic,
    fold is not none,
    hole,
    masks_at(cells, visits),
    cleared: tallies.size,
  )

  tallies.fill(0)
  var pass = Pass { traffic: Traffic { writes: tallies.size, inner_loops: 1 } }
  if fold is some(running) {
    totals.fill(running.identity())
    pass.traffic.add(Traffic { writes: totals.size, inner_loops: 1 })
  }

  spec cleared = Ledger { tallies, totals }
  for k, part in parts {
    // The tallies, the totals and the counts hold just what the parts so far have brought them.
    invariant Ledger { tallies, totals } == cleared.after(fold, cells, all_visits(parts[..k]), hole)
    invariant pass.met_huge == selects_huge(cells, all_visits(parts[..k]), hole, threshold_of(fold))
    invariant counts_tallying(
      pass.traffic,
      fold is not none,
      hole,
      masks_at(cells, all_visits(parts[..k])),
      tallies.size,
    )

    proof {
      nest.part_is_among(parts, k)
      cleared.after_both(fold, cells, all_visits(parts[..k]), part.visits(), hole)
      formula.selected_in_both(hole, cells, all_visits(parts[..k]), part.visits())
    }

    pass.add(tally_part(cells, edit tallies, edit totals, part, fold, hole))
  }

  prove every t in 0..tallies.size {
    is_tallied(fold, selected_inputs(cells, visits, hole, t), tallies[t], totals[t])
  } by {
    cleared.has_inputs_after(fold, cells, visits, hole, t)
  }

  pass
}

// Chooses the fold outside the loops, so that each gets loops of its own.
fn tally_part(
  cells: [Int],
  edit tallies: [Int],
  edit totals: [Int],
  walk: Nest<3>,
  fold: Fold?,
  hole: Int,
) -> Pass {
  proved require Ledger { tallies, totals }.can_take(walk.visits(), cells.size)
  claim never panics
  claim result.met_huge == selects_huge(cells, walk.visits(), hole, threshold_of(fold))
  claim Ledger { tallies, totals }
    == (old Ledger { tallies, totals }).after(fold, cells, walk.visits(), hole)
  claim counts_tallying(
    result.traffic,
    fold is not none,
    hole,
    masks_at(cells, walk.visits()),
    cleared: 0,
  )

  // The compiler only looks briefly for guards to remove, and gives up before the last arms. A
  // watched sum has the most to gain, so it comes early.
  match fold {
    none => tally_runs(cells, edit tallies, edit totals, walk, none, hole)
    some(:watched_sum(threshold)) =>
      tally_runs(cells, edit tallies, edit totals, walk, :watched_sum(threshold), hole)
    some(:sum) => tally_runs(cells, edit tallies, edit totals, walk, :sum, hole)
    some(:min) => tally_runs(cells, edit tallies, edit totals, walk, :min, hole)
    some(:max) => tally_runs(cells, edit tallies, edit totals, walk, :max, hole)
  }
}

inline fn tally_runs(
  cells: [Int],
  edit tallies: [Int],
  edit totals: [Int],
  walk: Nest<3>,
  fold: Fold?,
  hole: Int,
) -> Pass {
  proved require Ledger { tallies, totals }.can_take(walk.visits(), cells.size)
  claim never panics
  claim result.met_huge == selects_huge(cells, walk.visits(), hole, threshold_of(fold))
  claim Ledger { tallies, totals }
    == (old Ledger { tallies, totals }).after(fold, cells, walk.visits(), hole)
  claim counts_tallying(
    result.traffic,
    fold is not none,
    hole,
    masks_at(cells, walk.visits()),
    cleared: 0,
  )

  run = walk.inner()
  step = Operands(run.strides)
  has_one_total = step.total == 0
  spec (before, visits) = (Ledger { tallies, totals }, walk.visits())
  var elements = 0, selected = 0, updates = 0, runs = 0, met_huge = false
  walk.each_run((number, at) => {
    // The tallies, the totals and the counts hold just what the runs so far have brought them.
    invariant elements == number * run.count, 0 <= runs <= elements <= visits.size
    invariant Ledger { tallies, totals } == before.after(fold, cells, visits[..elements], hole)
    invariant selected == count_selected(hole, masks_at(cells, visits[..elements]))
    invariant met_huge == selects_huge(cells, visits[..elements], hole, threshold_of(fold))
    invariant min(selected, 1) <= updates <= elements

    proof {
      walk.run_is_next(run, number, at)
      before.after_both(fold, cells, visits[..elements], run.visits_from(at), hole)
      formula.selected_in_both(hole, cells, visits[..elements], run.visits_from(at))
    }

    found = if not has_one_total {
      tally_into_each(cells, edit tallies, edit totals, at, run, fold, hole)
    } else if fold is some(:watched_sum(_)) and step.input == 1 and step.mask == 1 {
      // The two calls share one loop, but are compiled apart. This one has no guards to keep it
      // from using vector instructions. A mean needs those, or its watch for huge inputs would make
      // it over three times as slow.
      tally_into_one(cells, edit tallies, edit totals, at, run, fold, hole, are_adjacent: true)
    } else {
      tally_into_one(cells, edit tallies, edit totals, at, run, fold, hole, are_adjacent: false)
    }

    if found.huge > 0 { met_huge = true }
    selected += found.selected
    updates += if has_one_total { 1 } else { found.selected }
    elements += run.count
    runs += 1
  })

  prove visits[..elements] == visits
  (inputs, writes) = if fold is none { (0, updates) } else { (selected, 2 * updates) }
  Pass {
    traffic: Traffic { reads: elements + inputs + writes, writes, inner_loops: runs },
    met_huge,
  }
}

// How many of a run's elements are selected, and how many of those are huge. Counting the huge ones
// is faster than setting a flag, which takes a branch.
data Found { selected: Int, huge: Int }

// One operand's elements in a run.
data Strip { cells: [Int], start: Int, step: Int }

// Adjacent elements get a slice of their own, so that one guard here covers every index.
inline fn Strip.new(cells: [Int], start: Int, step: Int, count: Int, are_adjacent: Bool) -> Strip {
  if are_adjacent {
    Strip { cells: cells[start..start + count], start: 0, step: 1 }
  } else {
    Strip { cells, start, step }
  }
}

inline fn Strip.at(self, i: Int) -> Int { @cells[@start + i * @step] }

// A whole run goes into one total, so that stays in the host's registers.
inline fn tally_into_one(
  cells: [Int],
  edit tallies: [Int],
  edit totals: [Int],
  at: [Int; 3],
  run: Loop<3>,
  fold: Fold?,
  hole: Int,
  are_adjacent: Bool,
) -> Found {
  spec visits = run.visits_from(at)
  proved require run.count >= 1,
    Operands(run.strides).total == 0,
    Ledger { tallies, totals }.can_take(visits, cells.size)
  proved require not are_adjacent
    or (Operands(run.strides).input == 1 and Operands(run.strides).mask == 1)
  claim never panics
  claim Ledger { tallies, totals }
    == (old Ledger { tallies, totals }).after(fold, cells, visits, hole)
  claim result.selected == count_selected(hole, masks_at(cells, visits))
  claim (result.huge > 0) == selects_huge(cells, visits, hole, threshold_of(fold))

  (start, step) = (Operands(at), Operands(run.strides))
  spec before = Ledger { tallies, totals }
  prove visits[0] == point(at)
  inputs = Strip(cells, start.input, step.input, run.count, are_adjacent)
  masks = Strip(cells, start.mask, step.mask, run.count, are_adjacent)
  t = start.total
  var found = 0, huge = 0, total = if fold is none { 0 } else { totals[t] }
  for i in 0..run.count {
    // Storing the tally and the total now would account for the run up to here.
    invariant before.updated(t, found, fold, total) == before.after(fold, cells, visits[..i], hole)
    invariant found == count_selected(hole, masks_at(cells, visits[..i]))
    invariant 0 <= huge <= i,
      (huge > 0) == selects_huge(cells, visits[..i], hole, threshold_of(fold))

    prove visits[..i + 1] == visits[..i] + [visits[i]]
    prove visits[..i + 1][..i] == visits[..i]
      and visits[i] == point(at).moved(point(run.strides), i)

    // This loads nothing. It makes the input's guard unconditional, so the compiler can test that
    // before the loop, which frees the registers that a mean needs for its watch. Without those,
    // the loop takes up to twice as long, depending on where its code lands.
    if fold is some(:watched_sum(_)) { _ = inputs.at(i) }
    if masks.at(i) == hole { continue }
    found += 1
    if fold is some(running) {
      value = inputs.at(i)
      total = apply(running.operator(), total, value)
      huge += Int(running.is_huge(value))
    }
  }

  tallies[t] += found
  if fold is not none { totals[t] = total }
  Found { selected: found, huge }
}

// The same, if each element of the run has a total of its own.
inline fn tally_into_each(
  cells: [Int],
  edit tallies: [Int],
  edit totals: [Int],
  at: [Int; 3],
  run: Loop<3>,
  fold: Fold?,
  hole: Int,
) -> Found {
  spec visits = run.visits_from(at)
  proved require run.count >= 1, Ledger { tallies, totals }.can_take(visits, cells.size)
  claim never panics
  claim Ledger { tallies, totals }
    == (old Ledger { tallies, totals }).after(fold, cells, visits, hole)
  claim result.selected == count_selected(hole, masks_at(cells, visits))
  claim (result.huge > 0) == selects_huge(cells, visits, hole, threshold_of(fold))

  (start, step) = (Operands(at), Operands(run.strides))
  spec before = Ledger { tallies, totals }
  prove visits[0] == point(at)
  var found = 0, huge = 0
  for i in 0..run.count {
    invariant Ledger { tallies, totals } == before.after(fold, cells, visits[..i], hole)
    invariant found == count_selected(hole, masks_at(cells, visits[..i]))

    prove visits[..i + 1] == visits[..i] + [visits[i]]
    prove visits[..i + 1][..i] == visits[..i]
      and visits[i] == point(at).moved(point(run.strides), i)
    if cells[start.mask + i * step.mask] == hole { continue }
    found += 1
    t = start.total + i * step.total
    tallies[t] += 1
    if fold is some(running) {
      value = cells[start.input + i * step.input]
      totals[t] = apply(running.operator(), totals[t], value)
      huge += Int(running.is_huge(value))
    }
  }

  Found { selected: found, huge }
}

// The claims above are written in these terms.

pub spec fn are_in_range(points: [Point], cells: Int, totals: Int) -> Bool {
  every each in points {
    0 <= each.to < totals and 0 <= each.left < cells and 0 <= each.mask < cells
  }
}

// The selected elements that the points take to the total at this position, in order.
pub spec fn selected_inputs(cells: [Int], points: [Point], hole: Int?, total: Int) -> [Int] {
  points
    .filter(each => each.to == total and (cells.get(each.mask) else 0) != hole)
    .map(each => cells.get(each.left) else 0)
}

pub spec fn selects_huge(cells: [Int], points: [Point], hole: Int, threshold: Int?) -> Bool {
  any each in points {
    (cells.get(each.mask) else 0) != hole and exceeds(cells.get(each.left) else 0, threshold)
  }
}

// Whether a tally has counted these inputs, and any total has had them folded into it.
pub spec fn is_tallied(fold: Fold?, inputs: [Int], count: Int, total: Int) -> Bool {
  count == inputs.size
    and if fold is some(running) {
      total == folded(operator_of(running), running.identity(), inputs)
    }
}

// Whether this is the traffic of clearing some tallies, reading a mask, and updating the tallies.
// If there are totals too, the same goes for them, and each selected input is read.
pub spec fn counts_tallying(
  traffic: Traffic,
  has_totals: Bool,
  hole: Int,
  masks: [Int],
  cleared: Int,
) -> Bool {
  selected = count_selected(hole, masks)
  if has_totals {
    updates = traffic.writes / 2 - cleared
    min(selected, 1) <= updates <= masks.size
      and traffic.reads == masks.size + selected + 2 * updates
      and traffic.writes == 2 * (cleared + updates)
  } else {
    updates = traffic.writes - cleared
    min(selected, 1) <= updates <= masks.size and traffic.reads == masks.size + updates
  }
}
