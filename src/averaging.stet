// The loops of a mean whose sums may not fit in a cell. Each sum is kept in two, which hold any sum
// of a view's elements.
//
// In each nest, the operands are the position of each element's mean and the source. If there's a
// hole, a mask comes after those.

part proofs/averaging

import ./folding { Operands }
import ./formula { count_selected, masks_at }
import ./nest { Loop, Nest, all_visits }
import ./route { Point, point }
import ./tallying { are_in_range, selected_inputs }
import ./traffic { Traffic }
import ./view { max_elements }

// A sum is its high cell times this, plus its low cell.
const radix: i128 = 1 << 64

// Works out each mean, or `empty` if it has no selected input. Until the end, `means` holds
// tallies.
pub fn average<n>(
  cells: [Int],
  edit means: [Int],
  edit highs: [Int],
  edit lows: [Int],
  parts: [Nest<n>],
  hole: Int?,
  empty: Int,
) -> Traffic {
  spec visits = all_visits(parts)
  spec selected = count_selected(hole, masks_at(cells, visits))
  proved require n == 2 + Int(hole is not none), highs.size == means.size, lows.size == means.size
  proved require are_in_range(visits, cells.size, means.size), visits.size <= max_elements
  claim never panics except [Traffic.add]
  claim every t in 0..means.size {
    means[t] == mean_or(empty, selected_inputs(cells, visits, hole, t))
  }

  claim result.reads == (if hole is none { 0 } else { visits.size }) + 4 * selected + 3 * means.size
  claim result.writes == 3 * selected + 4 * means.size

  var traffic = add_up(cells, edit means, edit highs, edit lows, parts, hole)
  spec tallies = means
  for t in 0..means.size {
    // The means from here on still hold their tallies.
    invariant every u in t..means.size { means[u] == tallies[u] }

    prove is_summed(selected_inputs(cells, visits, hole, t), tallies[t], highs[t], lows[t])
    means[t] = mean_of(means[t], highs[t], lows[t]) else empty
  }

  traffic.add(Traffic { reads: 3 * means.size, writes: means.size, inner_loops: 1 })
  traffic
}

// Counts and sums each mean's selected inputs.
fn add_up<n>(
  cells: [Int],
  edit tallies: [Int],
  edit highs: [Int],
  edit lows: [Int],
  parts: [Nest<n>],
  hole: Int?,
) -> Traffic {
  spec visits = all_visits(parts)
  proved require n == 2 + Int(hole is not none),
    highs.size == tallies.size,
    lows.size == tallies.size
  proved require are_in_range(visits, cells.size, tallies.size), visits.size <= max_elements
  claim never panics except [Traffic.add]
  claim every t in 0..tallies.size {
    is_summed(selected_inputs(cells, visits, hole, t), tallies[t], highs[t], lows[t])
  }

  claim counts_adding(result, hole, masks_at(cells, visits), cleared: tallies.size)

  tallies.fill(0)
  highs.fill(0)
  lows.fill(0)
  spec cleared = Sums { tallies, highs, lows }
  var traffic = Traffic { writes: 3 * tallies.size, inner_loops: 3 }
  for k, part in parts {
    spec done = all_visits(parts[..k])

    // The sums and the counts hold just what the parts so far have brought them.
    invariant Sums { tallies, highs, lows }.has_gained(cleared, cells, done, hole)
    invariant counts_adding(traffic, hole, masks_at(cells, done), cleared: tallies.size)

    spec middle = Sums { tallies, highs, lows }
    proof {
      nest.part_is_among(parts, k)
      formula.selected_in_both(hole, cells, done, part.visits())
    }

    traffic.add(add_part(cells, edit tallies, edit highs, edit lows, part, hole))
    proof Sums { tallies, highs, lows }.gains_both(
      cleared,
      middle,
      cells,
      done,
      part.visits(),
      hole,
    )
  }

  traffic
}

fn add_part<n>(
  cells: [Int],
  edit tallies: [Int],
  edit highs: [Int],
  edit lows: [Int],
  walk: Nest<n>,
  hole: Int?,
) -> Traffic {
  spec visits = walk.visits()
  spec before = old Sums { tallies, highs, lows }
  proved require n == 2 + Int(hole is not none),
    Sums { tallies, highs, lows }.can_take(visits, cells.size)
  claim never panics
  claim Sums { tallies, highs, lows }.has_gained(before, cells, visits, hole)
  claim counts_adding(result, hole, masks_at(cells, visits), cleared: 0)

  run = walk.inner()
  var elements = 0, selected = 0, runs = 0
  walk.each_run((number, at) => {
    // The sums and the counts hold just what the runs so far have brought them.
    invariant elements == number * run.count, 0 <= runs <= elements <= visits.size

    // Each sum is exact.
    invariant Sums { tallies, highs, lows }.has_gained(before, cells, visits[..elements], hole)
    invariant selected == count_selected(hole, masks_at(cells, visits[..elements]))

    spec (middle, done, next) =
      (Sums { tallies, highs, lows }, visits[..elements], run.visits_from(at))
    proof {
      walk.run_is_next(run, number, at)
      middle.has_room_left(before, cells, done, next, hole)
    }

    selected += add_run(cells, edit tallies, edit highs, edit lows, at, run, hole)
    proof Sums { tallies, highs, lows }.gains_both(before, middle, cells, done, next, hole)
    elements += run.count
    runs += 1
  })

  prove visits[..elements] == visits
  masks = if hole is none { 0 } else { elements }
  Traffic { reads: masks + 4 * selected, writes: 3 * selected, inner_loops: runs }
}

// Returns how many elements are selected.
inline fn add_run<n>(
  cells: [Int],
  edit tallies: [Int],
  edit highs: [Int],
  edit lows: [Int],
  at: [Int; n],
  run: Loop<n>,
  hole: Int?,
) -> Int {
  spec visits = run.visits_from(at)
  spec before = old Sums { tallies, highs, lows }
  proved require n == 2 + Int(hole is not none), run.count >= 1
  proved require Sums { tallies, highs, lows }.can_take(visits, cells.size)
  claim never panics
  claim Sums { tallies, highs, lows }.has_gained(before, cells, visits, hole)
  claim result == count_selected(hole, masks_at(cells, visits))

  (start, step) = (Operands(at), Operands(run.strides))
  prove visits[0] == point(at)
  var found = 0
  for i in 0..run.count {
    invariant Sums { tallies, highs, lows }.has_gained(before, cells, visits[..i], hole)
    invariant found == count_selected(hole, masks_at(cells, visits[..i]))

    spec middle = Sums { tallies, highs, lows }
    prove visits[..i + 1] == visits[..i] + [visits[i]]
      and visits[i] == point(at).moved(point(run.strides), i)
    proof middle.has_room_left(before, cells, visits[..i], [visits[i]], hole)

    if n == 2 or cells[start.mask + i * step.mask] != hole {
      t = start.total + i * step.total
      (high, low) = added(highs[t], lows[t], cells[start.input + i * step.input])
      highs[t] = high
      lows[t] = low
      tallies[t] += 1
      found += 1
    }

    proof {
      Sums { tallies, highs, lows }.gains_one(middle, cells, visits[i], hole)
      Sums { tallies, highs, lows }.gains_both(
        before,
        middle,
        cells,
        visits[..i],
        [visits[i]],
        hole,
      )
    }
  }

  found
}

// The high and the low cell of a sum, with one more input.
inline fn added(high: Int, low: Int, value: Int) -> (Int, Int) {
  proved require -max_elements <= high <= max_elements
  claim never panics
  claim result.0 * radix + result.1 == high * radix + low + value

  sum = low +% value
  (high + Int((i128(low) + value - sum) >> 64), sum)
}

inline fn mean_of(tally: Int, high: Int, low: Int) -> Int? {
  proved require is_in_reach(tally, high * radix + low), tally <= max_elements
  claim never panics
  claim (result is none) == (tally == 0)
  claim if result is some(mean) { mean == (high * radix + low) / tally }

  if tally == 0 { none } else { Int((i128(high) * radix + low) / tally) }
}

// The claims above are written in these terms.

pub spec fn mean_or(empty: Int, inputs: [Int]) -> Int {
  if inputs.size == 0 { empty } else { inputs.sum() / inputs.size }
}

// Whether that many cells could have this sum.
spec fn is_in_reach(tally: Int, sum: Int) -> Bool {
  tally * Int.min_value() <= sum <= tally * Int.max_value()
}

spec fn is_summed(inputs: [Int], tally: Int, high: Int, low: Int) -> Bool {
  tally == inputs.size
    and tally <= max_elements
    and high * radix + low == inputs.sum()
    and is_in_reach(tally, inputs.sum())
}

// Whether this is the traffic of clearing some sums, reading any mask, and adding each selected
// input to its three cells.
spec fn counts_adding(traffic: Traffic, hole: Int?, masks: [Int], cleared: Int) -> Bool {
  selected = count_selected(hole, masks)
  traffic.reads == (if hole is none { 0 } else { masks.size }) + 4 * selected
    and traffic.writes == 3 * (cleared + selected)
}
