// The loops of a mean whose sums may not fit in a cell. Each sum is kept in two, which hold any sum
// of a view's elements.
//
// In each nest, the operands are the source, the position of each element's mean, and the mask. If
// there's no hole, the mask is ignored.

import ./kernel { Traffic }
import ./nest { Nest }

// A sum is its high cell times this, plus its low cell.
const radix: i128 = 1 << 64

// Works out each mean, or `empty` if it has no selected input. Until the end, `means` holds
// tallies.
pub fn average(
  cells: [Int],
  edit means: [Int],
  edit highs: [Int],
  edit lows: [Int],
  parts: [Nest<3>],
  hole: Int?,
  empty: Int,
) -> Traffic {
  means.fill(0)
  highs.fill(0)
  lows.fill(0)
  var traffic = Traffic { writes: 3 * means.size, inner_loops: 3 }
  for part in parts {
    traffic.add(add_part(cells, edit means, edit highs, edit lows, part, hole))
  }

  for t in 0..means.size {
    (tally, sum) = (means[t], joined(highs[t], lows[t]))
    means[t] = if tally == 0 { empty } else { Int(sum / tally) }
  }

  traffic.add(Traffic { reads: 3 * means.size, writes: means.size, inner_loops: 1 })
  traffic
}

fn add_part(
  cells: [Int],
  edit tallies: [Int],
  edit highs: [Int],
  edit lows: [Int],
  walk: Nest<3>,
  hole: Int?,
) -> Traffic {
  run = walk.inner()
  var elements = 0, selected = 0, runs = 0
  walk.each_run((_, at) => {
    for i in 0..run.count {
      if hole is some(skipped) and cells[at[2] + i * run.strides[2]] == skipped { continue }
      t = at[1] + i * run.strides[1]
      sum = joined(highs[t], lows[t]) + cells[at[0] + i * run.strides[0]]
      lows[t] = Int.wrap(sum)
      highs[t] = Int((sum - lows[t]) >> 64)
      tallies[t] += 1
      selected += 1
    }

    elements += run.count
    runs += 1
  })

  masks = if hole is none { 0 } else { elements }
  Traffic { reads: masks + 4 * selected, writes: 3 * selected, inner_loops: runs }
}

inline fn joined(high: Int, low: Int) -> i128 { i128(high) * radix + low }
