// The loops of a masked reduction. Beside each running total it keeps a tally of that total's
// selected inputs, since no value of the total itself could show that it has none.
//
// In each nest, the operands are the source, the position of each element's total, and the mask.

import ./folding { Fold, folded, identity, operator_of }
import ./formula { apply, count_selected, masks_at }
import ./instruction { Operator }
import ./kernel { Traffic }
import ./nest { Loop, Nest, all_visits }
import ./route { Point, point }
import ./view { max_elements }

// Works out each total and its tally. With no fold there are only tallies, and no input is read.
pub fn tally(
  cells: [Int],
  edit tallies: [Int],
  edit totals: [Int],
  parts: [Nest<3>],
  fold: Fold?,
  hole: Int,
) -> Traffic {
  spec visits = all_visits(parts)
  proved require totals.size == tallies.size,
    are_in_range(visits, cells.size, tallies.size),
    visits.size <= max_elements
  claim never panics except [Traffic.add]
  claim every t in 0..tallies.size {
    tallies[t] == selected_inputs(cells, visits, hole, t).size
      and if fold is some(reduction) {
        totals[t] == folded(
          operator_of(reduction),
          identity(reduction),
          selected_inputs(cells, visits, hole, t),
        )
      }
  }

  claim counts_tallying(
    result,
    fold is not none,
    hole,
    masks_at(cells, visits),
    cleared: tallies.size,
  )

  tallies.fill(0)
  var traffic = Traffic { writes: tallies.size, inner_loops: 1 }
  if fold is some(reduction) {
    totals.fill(identity(reduction))
    traffic.add(Traffic { writes: totals.size, inner_loops: 1 })
  }

  for part in parts {
    traffic.add(match fold {
      none => tally_part(cells, edit tallies, edit totals, part, none, hole)
      some(:sum) => tally_part(cells, edit tallies, edit totals, part, :add, hole)
      some(:min) => tally_part(cells, edit tallies, edit totals, part, :min, hole)
      some(:max) => tally_part(cells, edit tallies, edit totals, part, :max, hole)
      else => never
    })
  }

  traffic
}

inline fn tally_part(
  cells: [Int],
  edit tallies: [Int],
  edit totals: [Int],
  walk: Nest<3>,
  operator: Operator?,
  hole: Int,
) -> Traffic {
  run = walk.inner()
  var selected = 0, updates = 0, runs = 0
  walk.each_run((_, at) => {
    found = tally_run(cells, edit tallies, edit totals, at, run, operator, hole)
    selected += found
    updates += if run.strides[1] == 0 { 1 } else { found }
    runs += 1
  })

  (inputs, writes) = if operator is none { (0, updates) } else { (selected, 2 * updates) }
  Traffic { reads: runs * run.count + inputs + writes, writes, inner_loops: runs }
}

// Returns how many of the run's elements are selected.
inline fn tally_run(
  cells: [Int],
  edit tallies: [Int],
  edit totals: [Int],
  at: [Int; 3],
  run: Loop<3>,
  operator: Operator?,
  hole: Int,
) -> Int {
  var found = 0

  // If a whole run goes into one total, that stays in the host's registers.
  if run.strides[1] == 0 {
    var total = if operator is none { 0 } else { totals[at[1]] }
    for i in 0..run.count {
      if cells[at[2] + i * run.strides[2]] == hole { continue }
      found += 1
      if operator is some(op) { total = apply(op, total, cells[at[0] + i * run.strides[0]]) }
    }

    tallies[at[1]] += found
    if operator is not none { totals[at[1]] = total }
  } else {
    for i in 0..run.count {
      if cells[at[2] + i * run.strides[2]] == hole { continue }
      found += 1
      t = at[1] + i * run.strides[1]
      tallies[t] += 1
      if operator is some(op) {
        totals[t] = apply(op, totals[t], cells[at[0] + i * run.strides[0]])
      }
    }
  }

  found
}

// The claims above are written in these terms.

pub spec fn are_in_range(points: [Point], cells: Int, totals: Int) -> Bool {
  every each in points {
    0 <= each.to < cells and 0 <= each.left < totals and 0 <= each.mask < cells
  }
}

// The selected elements that the points take to the total at this position, in order.
pub spec fn selected_inputs(cells: [Int], points: [Point], hole: Int, total: Int) -> [Int] {
  points
    .filter(each => each.left == total and cells.get(each.mask) != hole)
    .map(each => cells.get(each.to) else 0)
}

// Whether this is the traffic of clearing some tallies, reading a mask, and updating the tallies.
// If there are totals too, the same goes for them, and each selected input is read.
pub spec fn counts_tallying(
  traffic: Traffic,
  has_totals: Bool,
  hole: Int,
  masks: [Int],
  cleared: Int,
) -> Bool {
  selected = count_selected(hole, masks)
  (arrays, inputs) = if has_totals { (2, selected) } else { (1, 0) }
  updates = traffic.writes / arrays - cleared
  min(selected, 1) <= updates <= masks.size
    and traffic.reads == masks.size + inputs + arrays * updates
    and traffic.writes == arrays * (cleared + updates)
}
