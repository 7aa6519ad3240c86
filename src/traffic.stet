// The counts of memory traffic, and the README's table of them in the terms that claims use.

import ./formula { count_selected }
import ./instruction { Reduction }
import ./view { View }

// The work that instructions did, counted in elements.
pub data Traffic {
  reads: Int = 0,
  writes: Int = 0,
  // How many of the writes went to a temporary array, for operands that overlap, for a masked
  // reduction, or for a mean whose inputs are so large that their sum might not fit in a cell.
  temporary_writes: Int = 0,
  // How many times an inner loop was started. Merging axes makes this smaller.
  inner_loops: Int = 0,
}

pub fn Traffic.add(edit self, more: Traffic) {
  @reads += more.reads
  @writes += more.writes
  @temporary_writes += more.temporary_writes
  @inner_loops += more.inner_loops
}

// The rest of this file is only for claims.

// The reads and writes since an earlier total, or none if a count can't hold one of them.
pub spec fn Traffic.since(self, earlier: Traffic) -> Traffic? {
  reads = @reads - earlier.reads
  writes = @writes - earlier.writes
  temporary_writes = @temporary_writes - earlier.temporary_writes
  if not (is_count(reads) and is_count(writes) and is_count(temporary_writes)) { return none }
  Traffic { reads, writes, temporary_writes }
}

spec fn is_count(number: Int) -> Bool { Int.min_value() <= number <= Int.max_value() }

// Whether this is the traffic of writing some elements, and reading each from that many sources.
pub spec fn Traffic.counts(self, elements: Int, sources: Int) -> Bool {
  @reads == elements * sources and @writes == elements and @temporary_writes == 0
}

// Whether this is the traffic of reading some inputs, writing some results, and copying at most
// that many elements aside.
pub spec fn Traffic.counts_elementwise(self, inputs: Int, results: Int, may_copy: Int) -> Bool {
  0 <= @temporary_writes <= may_copy
    and @reads == inputs + @temporary_writes
    and @writes == results + @temporary_writes
}

// Whether all of it is from making temporary copies.
pub spec fn Traffic.counts_copying(self) -> Bool {
  @temporary_writes >= 0 and @reads == @temporary_writes and @writes == @temporary_writes
}

// Whether this is the traffic of a formula on that many operands, whose last has these elements. A
// mask is read throughout, and the others only where they're selected.
pub spec fn Traffic.counts_writing(
  self,
  operands: Int,
  hole: Int?,
  masks: [Int],
  copies: Int,
) -> Bool {
  selected = count_selected(hole, masks)
  inputs = if hole is none {
    selected * (operands - 1)
  } else {
    masks.size + selected * (operands - 2)
  }

  @reads == inputs + copies and @writes == selected + copies and @temporary_writes == copies
}

// Whether this is the traffic of reading any mask, and the divisors that it selects.
pub spec fn Traffic.counts_checking(self, hole: Int?, masks: [Int]) -> Bool {
  @reads == count_selected(hole, masks) + (if hole is none { 0 } else { masks.size })
    and @writes == 0
    and @temporary_writes == 0
}

// Whether this is the traffic of folding elements into totals. Each update reads a total and writes
// it.
pub spec fn Traffic.counts_folding(self, elements: Int) -> Bool {
  @reads == elements + @writes
    and min(elements, 1) <= @writes <= elements
    and @temporary_writes == 0
}

// A whole reduction also clears its totals, and copies them out if they're temporary. A mean then
// divides each where it is, and a count only writes them.
pub spec fn Traffic.counts_reducing(
  self,
  reduction: Reduction,
  elements: Int,
  totals: Int,
  is_temporary: Bool,
) -> Bool {
  if reduction is :count { return @counts(totals, sources: 0) }
  copies = if is_temporary { totals } else { 0 }
  divisions = if reduction is :mean { totals } else { 0 }
  updates = @writes - totals - copies - divisions
  min(elements, 1) <= updates <= elements
    and @reads == elements + updates + copies + divisions
    and @temporary_writes == if is_temporary { totals + updates } else { 0 }
}

// A mean that meets a huge input stops once it has its totals, and doesn't copy them out.
pub spec fn Traffic.counts_stopping(self, elements: Int, totals: Int, is_temporary: Bool) -> Bool {
  updates = @writes - totals
  1 <= updates <= elements
    and @reads == elements + updates
    and @temporary_writes == if is_temporary { @writes } else { 0 }
}

// It then starts again, and this is its traffic in all.
pub spec fn Traffic.counts_restarting(
  self,
  elements: Int,
  totals: Int,
  is_temporary: Bool,
) -> Bool {
  updates = @writes - 3 * elements - 6 * totals
  1 <= updates <= elements
    and @reads == 5 * elements + updates + 4 * totals
    and @temporary_writes
      == 3 * elements + 4 * totals + if is_temporary { totals + updates } else { 0 }
}

// The same for a masked mean.
pub spec fn Traffic.counts_masked_restarting(
  self,
  elements: Int,
  selected: Int,
  totals: Int,
) -> Bool {
  // Each update writes a tally and a total.
  updates = (@temporary_writes - 3 * selected - 6 * totals) / 2
  min(selected, 1) <= updates <= elements
    and @temporary_writes == 3 * selected + 2 * updates + 6 * totals
    and @writes == @temporary_writes + totals
    and @reads == 2 * elements + 5 * selected + 2 * updates + 4 * totals
}

// A masked reduction keeps a temporary tally for each total, and unless it's a count, a temporary
// total too. It then writes `empty` throughout, reads the tallies, and finishes the `filled` totals
// that have an input.
pub spec fn Traffic.counts_masked_reducing(
  self,
  reduction: Reduction,
  elements: Int,
  selected: Int,
  totals: Int,
  filled: Int,
) -> Bool {
  if elements == 0 { return @counts(totals, sources: 0) }
  updates = (if reduction is :count { @temporary_writes } else { @temporary_writes / 2 }) - totals
  min(selected, 1) <= updates <= elements
    and @temporary_writes
      == (if reduction is :count { totals + updates } else { 2 * (totals + updates) })
    and @writes == @temporary_writes + totals + filled
    and @reads == match reduction {
      :sum | :min | :max => elements + selected + 2 * updates + totals + filled
      :mean => elements + selected + 2 * updates + totals + 2 * filled
      :count => elements + updates + totals + filled
    }
}

// The most that the copies of up to three inputs can take, for the views before `count`. The first
// view is the destination.
pub spec fn most_copied(views: [View], count: Int) -> Int {
  copy_limit(views, 1, count) + copy_limit(views, 2, count) + copy_limit(views, 3, count)
}

// An input has no copy unless its range of addresses meets the destination's, and it isn't the very
// same view. Nor has it one if an earlier input shows the same cells in the same order.
spec fn copy_limit(views: [View], k: Int, count: Int) -> Int {
  if 0 <= k < count <= views.size
      and views[0].meets(views[k])
      and views[0] != views[k]
      and (every j in 1..k { views[j].addresses() != views[k].addresses() }) {
    views[0].addresses().size
  } else {
    0
  }
}
